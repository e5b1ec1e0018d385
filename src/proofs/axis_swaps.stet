// Reordering and reversing the axes keeps a spacing, if it gives the same edges and angles.
part of symmetry

// Each row picks a different axis, and the edges and angles that result are the cell's own.
spec fn swaps_like_axes(operation: Operation, cell: Cell) -> Bool {
  (a, b, c) = (position(operation[0]), position(operation[1]), position(operation[2]))
  (x, y, z) = (sign_of(operation[0]), sign_of(operation[1]), sign_of(operation[2]))
  is_axis(operation[0])
    and is_axis(operation[1])
    and is_axis(operation[2])
    and a != b
    and b != c
    and a != c
    and cell.lengths[a] == cell.lengths[0]
    and cell.lengths[b] == cell.lengths[1]
    and cell.lengths[c] == cell.lengths[2]
    and keeps_angles(cell.cosines, a, b, c, x, y, z)
}

spec fn keeps_angles(
  cosines: [Cosine; 3],
  a: Position,
  b: Position,
  c: Position,
  x: Sign,
  y: Sign,
  z: Sign,
) -> Bool {
  signed(y == z, cosines[a]) == cosines[0]
    and signed(x == z, cosines[b]) == cosines[1]
    and signed(x == y, cosines[c]) == cosines[2]
}

spec fn is_axis(row: Hkl) -> Bool { row.h.abs() + row.k.abs() + row.l.abs() == 1 }

spec fn position(row: Hkl) -> Position {
  if row.h != 0 { 0 } else if row.k != 0 { 1 } else { 2 }
}

spec fn sign_of(row: Hkl) -> Sign {
  if row.h + row.k + row.l > 0 { 1 } else { -1 }
}

spec fn index_at(triple: Hkl, at: Position) -> Int {
  if at == 0 { triple.h } else if at == 1 { triple.k } else { triple.l }
}

proof fn swap_is_like_axes(
  cell: Cell,
  a: Position,
  b: Position,
  c: Position,
  x: Sign,
  y: Sign,
  z: Sign,
) {
  require a != b, b != c, a != c
  require cell.lengths[a] == cell.lengths[0],
    cell.lengths[b] == cell.lengths[1],
    cell.lengths[c] == cell.lengths[2]
  require F64(y * z) * cell.cosines[a] == cell.cosines[0]
  require F64(x * z) * cell.cosines[b] == cell.cosines[1]
  require F64(x * y) * cell.cosines[c] == cell.cosines[2]
  claim swaps_like_axes([axis(a, x), axis(b, y), axis(c, z)], cell)

  times_signs(y, z, cell.cosines[a])
  times_signs(x, z, cell.cosines[b])
  times_signs(x, y, cell.cosines[c])
}

proof fn times_signs(x: Sign, y: Sign, cosine: Cosine) {
  claim F64(x * y) * cosine == signed(x == y, cosine) by {
    cases x == 1
    cases y == 1
  }
}

proof fn picks_an_index(row: Hkl, triple: Hkl) {
  require is_axis(row)
  claim times(row, triple) == with_sign(sign_of(row), index_at(triple, position(row)))
}

proof fn swap_keeps_spacing(
  cell: Cell,
  triple: Hkl,
  image: Hkl,
  d: F64,
  a: Position,
  b: Position,
  c: Position,
  x: Sign,
  y: Sign,
  z: Sign,
) {
  require a != b, b != c, a != c, keeps_angles(cell.cosines, a, b, c, x, y, z)
  require cell.lengths[a] == cell.lengths[0],
    cell.lengths[b] == cell.lengths[1],
    cell.lengths[c] == cell.lengths[2]
  require image.h == with_sign(x, index_at(triple, a)),
    image.k == with_sign(y, index_at(triple, b)),
    image.l == with_sign(z, index_at(triple, c))
  require cell.has_spacing(image, d, 1e-12)
  claim cell.has_spacing(triple, d, 2e-12)

  lengths = cell.lengths
  shares = [
    share(triple.h, lengths[0], d),
    share(triple.k, lengths[1], d),
    share(triple.l, lengths[2], d),
  ]
  share_of_negative(index_at(triple, a), image.h, x, lengths[a], lengths[0], d)
  share_of_negative(index_at(triple, b), image.k, y, lengths[b], lengths[1], d)
  share_of_negative(index_at(triple, c), image.l, z, lengths[c], lengths[2], d)
  swap_keeps_equation(
    share(image.h, lengths[0], d),
    share(image.k, lengths[1], d),
    share(image.l, lengths[2], d),
    shares,
    cell.cosines,
    a,
    b,
    c,
    x,
    y,
    z,
  )
}

proof fn swap_keeps_equation(
  u: F64,
  v: F64,
  w: F64,
  shares: [F64; 3],
  cosines: [Cosine; 3],
  a: Position,
  b: Position,
  c: Position,
  x: Sign,
  y: Sign,
  z: Sign,
) {
  require a != b, b != c, a != c, keeps_angles(cosines, a, b, c, x, y, z)
  require u.abs() <= 1.0 + 1e-12, v.abs() <= 1.0 + 1e-12, w.abs() <= 1.0 + 1e-12
  require (u - signed(x == 1, shares[a])).abs() <= 2e-15
  require (v - signed(y == 1, shares[b])).abs() <= 2e-15
  require (w - signed(z == 1, shares[c])).abs() <= 2e-15
  require (textbook_sum(u, v, w, cosines) - volume_squared(cosines)).abs() <= 1e-12
  claim shares[0].abs() <= 1.0 + 2e-12,
    shares[1].abs() <= 1.0 + 2e-12,
    shares[2].abs() <= 1.0 + 2e-12
  claim (textbook_sum(shares[0], shares[1], shares[2], cosines) - volume_squared(cosines)).abs()
    <= 2e-12

  prove shares[a].abs() <= 1.0 + 2e-12 by { cases x == 1 }
  prove shares[b].abs() <= 1.0 + 2e-12 by { cases y == 1 }
  prove shares[c].abs() <= 1.0 + 2e-12 by { cases z == 1 }

  cell.sum_is_near(
    u,
    v,
    w,
    signed(x == 1, shares[a]),
    signed(y == 1, shares[b]),
    signed(z == 1, shares[c]),
    cosines,
  )
  (p, q, r) = (shares[a], shares[b], shares[c])
  equal_cosines_give_equal_sums(
    signed(x == 1, p),
    signed(y == 1, q),
    signed(z == 1, r),
    cosines,
    signed(y == z, cosines[a]),
    signed(x == z, cosines[b]),
    signed(x == y, cosines[c]),
  )
  reversing_keeps_sum(p, q, r, cosines[a], cosines[b], cosines[c], x == 1, y == 1, z == 1)
  reordering_keeps_sum(shares, cosines, a, b, c)
  prove (y == z) == ((y == 1) == (z == 1)),
    (x == z) == ((x == 1) == (z == 1)),
    (x == y) == ((x == 1) == (y == 1))
  chain(
    volume_squared(cosines),
    textbook_sum(u, v, w, cosines),
    textbook_sum(signed(x == 1, p), signed(y == 1, q), signed(z == 1, r), cosines),
    sum_for_cosines(
      signed(x == 1, p),
      signed(y == 1, q),
      signed(z == 1, r),
      signed(y == z, cosines[a]),
      signed(x == z, cosines[b]),
      signed(x == y, cosines[c]),
    ),
    sum_for_cosines(p, q, r, cosines[a], cosines[b], cosines[c]),
    textbook_sum(shares[0], shares[1], shares[2], cosines),
  )
}

// A few steps from a solution of the equation, each of which only rounds, lead to another.
proof fn chain(volume: F64, a: F64, b: F64, c: F64, d: F64, e: F64) {
  require volume.abs() <= 10.0, (a - volume).abs() <= 1e-12, (a - b).abs() <= 4e-13
  require (b - c).abs() <= 1e-13, (c - d).abs() <= 1e-13, (d - e).abs() <= 1e-13
  claim (e - volume).abs() <= 2e-12
}

proof fn equal_cosines_give_equal_sums(
  u: F64,
  v: F64,
  w: F64,
  cosines: [Cosine; 3],
  a: F64,
  b: F64,
  g: F64,
) {
  require are_small(u, v, w), a == cosines[0], b == cosines[1], g == cosines[2]
  claim (textbook_sum(u, v, w, cosines) - sum_for_cosines(u, v, w, a, b, g)).abs() <= 1e-13
}

proof fn reversing_keeps_sum(
  u: F64,
  v: F64,
  w: F64,
  a: F64,
  b: F64,
  g: F64,
  x: Bool,
  y: Bool,
  z: Bool,
) {
  require are_small(u, v, w), are_small(a, b, g)
  claim (
    sum_for_cosines(
      signed(x, u),
      signed(y, v),
      signed(z, w),
      signed(y == z, a),
      signed(x == z, b),
      signed(x == y, g),
    ) - sum_for_cosines(u, v, w, a, b, g)
  ).abs() <= 1e-13 by {
    cases x
    cases y
    cases z
  }
}

proof fn reordering_keeps_sum(
  shares: [F64; 3],
  cosines: [Cosine; 3],
  a: Position,
  b: Position,
  c: Position,
) {
  require a != b, b != c, a != c, are_small(shares[0], shares[1], shares[2])
  claim (
    sum_for_cosines(shares[a], shares[b], shares[c], cosines[a], cosines[b], cosines[c])
      - textbook_sum(shares[0], shares[1], shares[2], cosines)
  ).abs() <= 1e-13

  every_order_keeps_sum(shares[0], shares[1], shares[2], cosines[0], cosines[1], cosines[2])
}

proof fn every_order_keeps_sum(u: F64, v: F64, w: F64, a: F64, b: F64, g: F64) {
  require are_small(u, v, w), are_small(a, b, g)

  spec sum = sum_for_cosines(u, v, w, a, b, g)
  claim (sum_for_cosines(u, v, w, a, b, g) - sum).abs() <= 1e-13
  claim (sum_for_cosines(u, w, v, a, g, b) - sum).abs() <= 1e-13
  claim (sum_for_cosines(v, u, w, b, a, g) - sum).abs() <= 1e-13
  claim (sum_for_cosines(v, w, u, b, g, a) - sum).abs() <= 1e-13
  claim (sum_for_cosines(w, u, v, g, a, b) - sum).abs() <= 1e-13
  claim (sum_for_cosines(w, v, u, g, b, a) - sum).abs() <= 1e-13
}
