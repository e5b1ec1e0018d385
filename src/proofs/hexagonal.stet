// The operations of 6/mmm keep a spacing on hexagonal axes.
part of symmetry

// The first two rows and their sum are each h, k or h + k, with either sign.
spec fn is_hexagonal(operation: Operation) -> Bool {
  [first, second, third] = operation
  first.l == 0
    and second.l == 0
    and third.h == 0
    and third.k == 0
    and third.l.abs() == 1
    and is_in_hexagon(first.h, first.k)
    and is_in_hexagon(second.h, second.k)
    and is_in_hexagon(first.h + second.h, first.k + second.k)
}

spec fn is_in_hexagon(h: Int, k: Int) -> Bool { h.abs() <= 1 and k.abs() <= 1 and h + k != 0 }

// Whether h, k and h + k are the image's in some order, and l is too, if signs are ignored.
spec fn is_turned(triple: Hkl, image: Hkl) -> Bool {
  (h, k, i) = (triple.h.abs(), triple.k.abs(), (triple.h + triple.k).abs())
  (p, q, r) = (image.h.abs(), image.k.abs(), (image.h + image.k).abs())
  triple.l.abs() == image.l.abs()
    and ((h == p and ((k == q and i == r) or (k == r and i == q)))
      or (h == q and ((k == p and i == r) or (k == r and i == p)))
      or (h == r and ((k == p and i == q) or (k == q and i == p))))
}

proof fn turn_reorders_indices(operation: Operation, triple: Hkl, image: Hkl) {
  require is_hexagonal(operation), is_image(image, operation, triple)
  claim is_turned(triple, image)
}

proof fn turn_keeps_spacing(cell: Cell, triple: Hkl, image: Hkl, d: F64) {
  require cell.lengths[0] == cell.lengths[1], are_hexagonal(cell.cosines), is_turned(triple, image)
  require cell.has_spacing(image, d, 1e-12)
  claim cell.has_spacing(triple, d, 2e-12)

  [a, b, c] = cell.lengths
  prove identical(a, b)
  (u, v, w) = (share(image.h, a, d), share(image.k, a, d), share(image.l, c, d))
  t = share(image.h + image.k, a, d)
  shares_add_up(image.h, image.k, a, d)
  sum_on_hexagonal_axes(u, v, t, w, cell.cosines)
  third_share_is_at_most_one(
    u,
    v,
    t,
    w,
    textbook_sum(u, v, w, cell.cosines),
    volume_squared(cell.cosines),
  )

  (own_u, own_v, own_w) = (share(triple.h, a, d), share(triple.k, a, d), share(triple.l, c, d))
  own_t = share(triple.h + triple.k, a, d)
  turn_reorders_shares(triple, image, a, c, d)
  reordering_keeps_hexagonal_sum(u, v, t, w, own_u, own_v, own_t, own_w)
  shares_add_up(triple.h, triple.k, a, d)
  sum_on_hexagonal_axes(own_u, own_v, own_t, own_w, cell.cosines)
  short_chain(
    volume_squared(cell.cosines),
    textbook_sum(u, v, w, cell.cosines),
    hexagonal_sum(u, v, t, w),
    hexagonal_sum(own_u, own_v, own_t, own_w),
    textbook_sum(own_u, own_v, own_w, cell.cosines),
  )
}

proof fn short_chain(volume: F64, a: F64, b: F64, c: F64, d: F64) {
  require volume.abs() <= 10.0, (a - volume).abs() <= 1e-12
  require (a - b).abs() <= 1e-13, (b - c).abs() <= 1e-13, (d - c).abs() <= 1e-13
  claim (d - volume).abs() <= 2e-12
}

// On hexagonal axes, the textbook's sum treats h, k and h + k alike.
spec fn hexagonal_sum(u: F64, v: F64, t: F64, w: F64) -> F64 {
  (u * u + v * v + t * t) / 2.0 + 0.75 * (w * w)
}

proof fn sum_on_hexagonal_axes(u: F64, v: F64, t: F64, w: F64, cosines: [Cosine; 3]) {
  require are_hexagonal(cosines), are_small(u, v, w), (t - (u + v)).abs() <= 4e-15
  claim (textbook_sum(u, v, w, cosines) - hexagonal_sum(u, v, t, w)).abs() <= 1e-13
  claim (volume_squared(cosines) - 0.75).abs() <= 1e-14

  sum_for_hexagonal_cosines(u, v, w, cosines[0], cosines[1], cosines[2])
  square_of_third(u, v, t)
}

proof fn sum_for_hexagonal_cosines(u: F64, v: F64, w: F64, a: F64, b: F64, g: F64) {
  require are_small(u, v, w), a == 0.0, b == 0.0, (g + 0.5).abs() <= 1e-15
  claim (sum_for_cosines(u, v, w, a, b, g) - (u * u + v * v + u * v + 0.75 * (w * w))).abs()
    <= 3e-14
}

proof fn square_of_third(u: F64, v: F64, t: F64) {
  require u.abs() <= 1.01, v.abs() <= 1.01, (t - (u + v)).abs() <= 4e-15
  claim (u * u + v * v + u * v - (u * u + v * v + t * t) / 2.0).abs() <= 3e-14
}

proof fn third_share_is_at_most_one(u: F64, v: F64, t: F64, w: F64, sum: F64, volume: F64) {
  require are_small(u, v, w), (t - (u + v)).abs() <= 4e-15, (volume - 0.75).abs() <= 1e-14
  require (sum - volume).abs() <= 1e-12, (sum - hexagonal_sum(u, v, t, w)).abs() <= 1e-13
  claim t.abs() <= 1.0 + 1e-12

  prove (u - v) * (u - v) >= 0.0
}

proof fn shares_add_up(h: Index, k: Index, edge: Length, d: F64) {
  require 1e-26 <= d <= 1e8, share(h, edge, d).abs() <= 1.01, share(k, edge, d).abs() <= 1.01
  claim (share(h + k, edge, d) - (share(h, edge, d) + share(k, edge, d))).abs() <= 4e-15

  rounding.scaled_sum(F64(h), F64(k), F64(h + k), edge, d)
}

spec fn are_same_size(share: F64, other: F64) -> Bool {
  other.abs() <= 1.0 + 2e-12 and (share * share - other * other).abs() <= 1e-14
}

spec fn are_reordered(u: F64, v: F64, t: F64, p: F64, q: F64, r: F64) -> Bool {
  (are_same_size(u, p)
      and ((are_same_size(v, q) and are_same_size(t, r))
        or (are_same_size(t, q) and are_same_size(v, r))))
    or (are_same_size(v, p)
      and ((are_same_size(u, q) and are_same_size(t, r))
        or (are_same_size(t, q) and are_same_size(u, r))))
    or (are_same_size(t, p)
      and ((are_same_size(u, q) and are_same_size(v, r))
        or (are_same_size(v, q) and are_same_size(u, r))))
}

proof fn turn_reorders_shares(triple: Hkl, image: Hkl, a: Length, c: Length, d: F64) {
  require is_turned(triple, image), 1e-26 <= d <= 1e8

  spec (u, v, t) = (share(image.h, a, d), share(image.k, a, d), share(image.h + image.k, a, d))

  require u.abs() <= 1.0 + 1e-12, v.abs() <= 1.0 + 1e-12, t.abs() <= 1.0 + 1e-12
  require share(image.l, c, d).abs() <= 1.0 + 1e-12

  claim are_reordered(
    u,
    v,
    t,
    share(triple.h, a, d),
    share(triple.k, a, d),
    share(triple.h + triple.k, a, d),
  )
  claim are_same_size(share(image.l, c, d), share(triple.l, c, d))

  matches_one(triple.h, image, a, d)
  matches_one(triple.k, image, a, d)
  matches_one(triple.h + triple.k, image, a, d)
  sign_keeps_size(image.l, triple.l, c, d)
}

proof fn matches_one(index: Int, image: Hkl, edge: Length, d: F64) {
  require index.abs() <= 2_000_000_000, 1e-26 <= d <= 1e8
  claim keeps_size(image.h, index, edge, d),
    keeps_size(image.k, index, edge, d),
    keeps_size(image.h + image.k, index, edge, d)

  // The reason is the same for each of the three.
  sign_keeps_size(image.h, index, edge, d)
  sign_keeps_size(image.k, index, edge, d)
  sign_keeps_size(image.h + image.k, index, edge, d)
}

spec fn keeps_size(index: Int, other: Int, edge: Length, d: F64) -> Bool {
  if index.abs() == other.abs() and share(index, edge, d).abs() <= 1.0 + 1e-12 {
    are_same_size(share(index, edge, d), share(other, edge, d))
  }
}

proof fn sign_keeps_size(index: Int, other: Int, edge: Length, d: F64) {
  require index.abs() <= 2_000_000_000, other.abs() <= 2_000_000_000, 1e-26 <= d <= 1e8
  claim keeps_size(index, other, edge, d)

  if index.abs() == other.abs() and share(index, edge, d).abs() <= 1.0 + 1e-12 {
    sign: Sign = if index == other { 1 } else { -1 }
    share_of_negative(other, index, sign, edge, edge, d)
    near_is_same_size(share(index, edge, d), share(other, edge, d), sign == 1)
  }
}

proof fn near_is_same_size(u: F64, other: F64, is_kept: Bool) {
  require u.abs() <= 1.0 + 1e-12, (u - signed(is_kept, other)).abs() <= 2e-15
  claim are_same_size(u, other)
}

proof fn reordering_keeps_hexagonal_sum(
  u: F64,
  v: F64,
  t: F64,
  w: F64,
  p: F64,
  q: F64,
  r: F64,
  s: F64,
) {
  require are_small(u, v, t), w.abs() <= 1.01, are_reordered(u, v, t, p, q, r), are_same_size(w, s)
  claim (hexagonal_sum(u, v, t, w) - hexagonal_sum(p, q, r, s)).abs() <= 1e-13
}
