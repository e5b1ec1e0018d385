// The operations of 6/mmm keep a spacing on hexagonal axes, in any setting.
part of symmetry

// The four indices that a triple or a row has in the usual setting, if signs are ignored.
spec data Hkil { h: Int, k: Int, i: Int, l: Int }

spec fn four_indices(triple: Hkl, setting: HexagonalSetting) -> Hkil {
  (h, k) = (index_at(triple, setting.a), index_at(triple, setting.b))
  Hkil { h, k, i: h + with_sign(setting.b_sign, k), l: index_at(triple, setting.c) }
}

// In the usual setting, the first two rows and their sum are each h, k or h + k, with either sign.
spec fn is_hexagonal(operation: Operation, setting: HexagonalSetting) -> Bool {
  HexagonalSetting { a, b, c, b_sign } = setting
  (first, second, third) = (operation[a], operation[b], operation[c])
  (first_h, first_k) = (index_at(first, a), with_sign(b_sign, index_at(first, b)))
  (second_h, second_k) = (with_sign(b_sign, index_at(second, a)), index_at(second, b))
  index_at(first, c) == 0
    and index_at(second, c) == 0
    and index_at(third, a) == 0
    and index_at(third, b) == 0
    and index_at(third, c).abs() == 1
    and is_in_hexagon(first_h, first_k)
    and is_in_hexagon(second_h, second_k)
    and is_in_hexagon(first_h + second_h, first_k + second_k)
}

spec fn is_in_hexagon(h: Int, k: Int) -> Bool { h.abs() <= 1 and k.abs() <= 1 and h + k != 0 }

// Whether h, k and i are the image's in some order, and l is too, if signs are ignored.
spec fn is_turned(own: Hkil, image: Hkil) -> Bool {
  (h, k, i) = (own.h.abs(), own.k.abs(), own.i.abs())
  (p, q, r) = (image.h.abs(), image.k.abs(), image.i.abs())
  own.l.abs() == image.l.abs()
    and ((h == p and ((k == q and i == r) or (k == r and i == q)))
      or (h == q and ((k == p and i == r) or (k == r and i == p)))
      or (h == r and ((k == p and i == q) or (k == q and i == p))))
}

proof fn turn_reorders_indices(
  operation: Operation,
  setting: HexagonalSetting,
  triple: Hkl,
  image: Hkl,
) {
  require is_hexagonal(operation, setting), is_image(image, operation, triple)
  claim is_turned(four_indices(triple, setting), four_indices(image, setting))
}

spec fn shares_of(cell: Cell, triple: Hkl, d: F64) -> [F64; 3] {
  [
    share(triple.h, cell.lengths[0], d),
    share(triple.k, cell.lengths[1], d),
    share(triple.l, cell.lengths[2], d),
  ]
}

proof fn shares_in_setting(cell: Cell, setting: HexagonalSetting, triple: Hkl, d: F64) {
  require cell.is_hexagonal_in(setting)

  spec (shares, indices) = (shares_of(cell, triple, d), four_indices(triple, setting))
  claim identical(shares[setting.a], share(indices.h, cell.lengths[setting.a], d))
  claim identical(shares[setting.b], share(indices.k, cell.lengths[setting.a], d))
  claim identical(shares[setting.c], share(indices.l, cell.lengths[setting.c], d))
}

proof fn turn_keeps_spacing(
  cell: Cell,
  setting: HexagonalSetting,
  triple: Hkl,
  image: Hkl,
  d: F64,
) {
  require cell.is_hexagonal_in(setting),
    is_turned(four_indices(triple, setting), four_indices(image, setting))
  require cell.has_spacing(image, d, 1e-12)
  claim cell.has_spacing(triple, d, 2e-12)

  (a, c) = (cell.lengths[setting.a], cell.lengths[setting.c])
  (turned, shares) = (four_indices(image, setting), shares_of(cell, image, d))
  (u, v, t, w) =
    (share(turned.h, a, d), share(turned.k, a, d), share(turned.i, a, d), share(turned.l, c, d))
  sum = textbook_sum(shares[0], shares[1], shares[2], cell.cosines)
  shares_in_setting(cell, setting, image, d)
  prove u.abs() <= 1.0 + 1e-12, v.abs() <= 1.0 + 1e-12, w.abs() <= 1.0 + 1e-12
  shares_add_up(turned.h, turned.k, setting.b_sign, a, d)
  sum_on_hexagonal_axes(cell, setting, shares, t)
  third_share_is_at_most_one(u, v, setting.b_sign == 1, t, w, sum, volume_squared(cell.cosines))

  (own, own_shares) = (four_indices(triple, setting), shares_of(cell, triple, d))
  (own_u, own_v, own_t, own_w) =
    (share(own.h, a, d), share(own.k, a, d), share(own.i, a, d), share(own.l, c, d))
  turn_reorders_shares(own, turned, a, c, d)
  reordering_keeps_hexagonal_sum(u, v, t, w, own_u, own_v, own_t, own_w)
  shares_in_setting(cell, setting, triple, d)
  prove own_u.abs() <= 1.0 + 2e-12, own_v.abs() <= 1.0 + 2e-12, own_w.abs() <= 1.0 + 2e-12
  prove own_shares[0].abs() <= 1.0 + 2e-12,
    own_shares[1].abs() <= 1.0 + 2e-12,
    own_shares[2].abs() <= 1.0 + 2e-12
  shares_add_up(own.h, own.k, setting.b_sign, a, d)
  sum_on_hexagonal_axes(cell, setting, own_shares, own_t)
  short_chain(
    volume_squared(cell.cosines),
    sum,
    hexagonal_sum(u, v, t, w),
    hexagonal_sum(own_u, own_v, own_t, own_w),
    textbook_sum(own_shares[0], own_shares[1], own_shares[2], cell.cosines),
  )
}

proof fn short_chain(volume: F64, a: F64, b: F64, c: F64, d: F64) {
  require volume.abs() <= 10.0, (a - volume).abs() <= 1e-12
  require (a - b).abs() <= 2e-13, (b - c).abs() <= 1e-13, (d - c).abs() <= 2e-13
  claim (d - volume).abs() <= 2e-12
}

// On hexagonal axes, the textbook's sum treats h, k and i alike.
spec fn hexagonal_sum(u: F64, v: F64, t: F64, w: F64) -> F64 {
  (u * u + v * v + t * t) / 2.0 + 0.75 * (w * w)
}

proof fn sum_on_hexagonal_axes(cell: Cell, setting: HexagonalSetting, shares: [F64; 3], t: F64) {
  spec (u, v, w) = (shares[setting.a], shares[setting.b], shares[setting.c])

  require cell.is_hexagonal_in(setting), are_small(shares[0], shares[1], shares[2])
  require (t - (u + signed(setting.b_sign == 1, v))).abs() <= 8e-15

  claim (
    textbook_sum(shares[0], shares[1], shares[2], cell.cosines) - hexagonal_sum(u, v, t, w)
  ).abs() <= 2e-13
  claim (volume_squared(cell.cosines) - 0.75).abs() <= 1e-14 by {
    cases setting.c
    cases setting.b_sign == 1
  }

  HexagonalSetting { a, b, c, b_sign } = setting
  cosines = cell.cosines
  reordering_keeps_sum(shares, cosines, a, b, c)
  sum_for_hexagonal_cosines(u, v, t, w, cosines[a], cosines[b], cosines[c], b_sign)
  two_steps(
    textbook_sum(shares[0], shares[1], shares[2], cosines),
    sum_for_cosines(u, v, w, cosines[a], cosines[b], cosines[c]),
    hexagonal_sum(u, v, t, w),
  )
}

proof fn two_steps(a: F64, b: F64, c: F64) {
  require c.abs() <= 10.0, (b - a).abs() <= 1e-13, (b - c).abs() <= 9e-14
  claim (a - c).abs() <= 2e-13
}

proof fn sum_for_hexagonal_cosines(
  u: F64,
  v: F64,
  t: F64,
  w: F64,
  a: Cosine,
  b: Cosine,
  g: Cosine,
  sign: Sign,
) {
  require are_small(u, v, w),
    are_hexagonal(a, b, g, sign),
    (t - (u + signed(sign == 1, v))).abs() <= 8e-15
  claim (sum_for_cosines(u, v, w, a, b, g) - hexagonal_sum(u, v, t, w)).abs() <= 9e-14 by {
    cases sign == 1
  }

  prove (
    sum_for_cosines(u, v, w, a, b, g) - (u * u + v * v + signed(sign == 1, u * v) + 0.75 * (w * w))
  ).abs() <= 3e-14 by {
    cases sign == 1
  }

  square_of_third(u, v, sign == 1, t)
}

proof fn square_of_third(u: F64, v: F64, is_kept: Bool, t: F64) {
  require u.abs() <= 1.01, v.abs() <= 1.01, (t - (u + signed(is_kept, v))).abs() <= 8e-15
  claim (u * u + v * v + signed(is_kept, u * v) - (u * u + v * v + t * t) / 2.0).abs() <= 4e-14
}

proof fn third_share_is_at_most_one(
  u: F64,
  v: F64,
  is_kept: Bool,
  t: F64,
  w: F64,
  sum: F64,
  volume: F64,
) {
  require are_small(u, v, w),
    (t - (u + signed(is_kept, v))).abs() <= 8e-15,
    (volume - 0.75).abs() <= 1e-14
  require (sum - volume).abs() <= 1e-12, (sum - hexagonal_sum(u, v, t, w)).abs() <= 2e-13
  claim t.abs() <= 1.0 + 1e-12

  prove (u - v) * (u - v) >= 0.0
  prove (u + v) * (u + v) >= 0.0
}

proof fn shares_add_up(h: Index, k: Index, sign: Sign, edge: Length, d: F64) {
  require 1e-26 <= d <= 1e8, share(h, edge, d).abs() <= 1.001, share(k, edge, d).abs() <= 1.001
  claim (
    share(h + with_sign(sign, k), edge, d)
      - (share(h, edge, d) + signed(sign == 1, share(k, edge, d)))
  ).abs() <= 8e-15 by {
    cases sign == 1
  }

  usual_k = with_sign(sign, k)
  share_of_negative(usual_k, k, sign, edge, edge, d)
  rounding.scaled_sum(F64(h), F64(usual_k), F64(h + usual_k), edge, d)
}

spec fn are_same_size(share: F64, other: F64) -> Bool {
  other.abs() <= 1.0 + 2e-12 and (share * share - other * other).abs() <= 1e-14
}

spec fn are_reordered(u: F64, v: F64, t: F64, p: F64, q: F64, r: F64) -> Bool {
  (are_same_size(u, p)
      and ((are_same_size(v, q) and are_same_size(t, r))
        or (are_same_size(t, q) and are_same_size(v, r))))
    or (are_same_size(v, p)
      and ((are_same_size(u, q) and are_same_size(t, r))
        or (are_same_size(t, q) and are_same_size(u, r))))
    or (are_same_size(t, p)
      and ((are_same_size(u, q) and are_same_size(v, r))
        or (are_same_size(v, q) and are_same_size(u, r))))
}

spec fn are_bounded(indices: Hkil) -> Bool {
  max(indices.h.abs(), indices.k.abs()) <= 2_000_000_000
    and max(indices.i.abs(), indices.l.abs()) <= 2_000_000_000
}

proof fn turn_reorders_shares(own: Hkil, image: Hkil, a: Length, c: Length, d: F64) {
  require is_turned(own, image), are_bounded(own), are_bounded(image), 1e-26 <= d <= 1e8

  spec (u, v, t) = (share(image.h, a, d), share(image.k, a, d), share(image.i, a, d))

  require u.abs() <= 1.0 + 1e-12, v.abs() <= 1.0 + 1e-12, t.abs() <= 1.0 + 1e-12
  require share(image.l, c, d).abs() <= 1.0 + 1e-12

  claim are_reordered(u, v, t, share(own.h, a, d), share(own.k, a, d), share(own.i, a, d))
  claim are_same_size(share(image.l, c, d), share(own.l, c, d))

  matches_one(own.h, image, a, d)
  matches_one(own.k, image, a, d)
  matches_one(own.i, image, a, d)
  sign_keeps_size(image.l, own.l, c, d)
}

proof fn matches_one(index: Int, image: Hkil, edge: Length, d: F64) {
  require index.abs() <= 2_000_000_000, are_bounded(image), 1e-26 <= d <= 1e8
  claim keeps_size(image.h, index, edge, d),
    keeps_size(image.k, index, edge, d),
    keeps_size(image.i, index, edge, d)

  // The reason is the same for each of the three.
  sign_keeps_size(image.h, index, edge, d)
  sign_keeps_size(image.k, index, edge, d)
  sign_keeps_size(image.i, index, edge, d)
}

spec fn keeps_size(index: Int, other: Int, edge: Length, d: F64) -> Bool {
  if index.abs() == other.abs() and share(index, edge, d).abs() <= 1.0 + 1e-12 {
    are_same_size(share(index, edge, d), share(other, edge, d))
  }
}

proof fn sign_keeps_size(index: Int, other: Int, edge: Length, d: F64) {
  require index.abs() <= 2_000_000_000, other.abs() <= 2_000_000_000, 1e-26 <= d <= 1e8
  claim keeps_size(index, other, edge, d)

  if index.abs() == other.abs() and share(index, edge, d).abs() <= 1.0 + 1e-12 {
    sign: Sign = if index == other { 1 } else { -1 }
    share_of_negative(other, index, sign, edge, edge, d)
    near_is_same_size(share(index, edge, d), share(other, edge, d), sign == 1)
  }
}

proof fn near_is_same_size(u: F64, other: F64, is_kept: Bool) {
  require u.abs() <= 1.0 + 1e-12, (u - signed(is_kept, other)).abs() <= 2e-15
  claim are_same_size(u, other)
}

proof fn reordering_keeps_hexagonal_sum(
  u: F64,
  v: F64,
  t: F64,
  w: F64,
  p: F64,
  q: F64,
  r: F64,
  s: F64,
) {
  require are_small(u, v, t), w.abs() <= 1.01, are_reordered(u, v, t, p, q, r), are_same_size(w, s)
  claim (hexagonal_sum(u, v, t, w) - hexagonal_sum(p, q, r, s)).abs() <= 1e-13
}
