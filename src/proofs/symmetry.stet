// Why each operation keeps the spacing: it only reorders the terms of the textbook's equation.
part of symmetry

import ../cell {
  Cosine, Length, Position, Sign, are_hexagonal, share, sum_for_cosines, textbook_sum,
  volume_squared,
}
import ../miller { Index }
import ./rounding

spec fn is_image(image: Hkl, operation: Operation, triple: Hkl) -> Bool {
  image.h == times(operation[0], triple)
    and image.k == times(operation[1], triple)
    and image.l == times(operation[2], triple)
}

spec fn times(row: Hkl, triple: Hkl) -> Int {
  row.h * triple.h + row.k * triple.k + row.l * triple.l
}

// The row picks one index, or adds two.
spec fn is_short(row: Hkl) -> Bool {
  row.h.abs() <= 1
    and row.k.abs() <= 1
    and row.l.abs() <= 1
    and (row.h == 0 or row.k == 0 or row.l == 0)
}

spec fn keeps_cell(operation: Operation, cell: Cell) -> Bool {
  swaps_like_axes(operation, cell)
    or (cell.hexagonal_setting() is some(setting) and is_hexagonal(operation, setting))
}

proof fn image_has_same_spacing(cell: Cell, operation: Operation, triple: Hkl, image: Hkl, d: F64) {
  require keeps_cell(operation, cell), is_image(image, operation, triple), not triple.is_origin()
  claim not image.is_origin()
  claim if cell.has_spacing(image, d, 1e-12) { cell.has_spacing(triple, d, 2e-12) }

  if swaps_like_axes(operation, cell) {
    (a, b, c) = (position(operation[0]), position(operation[1]), position(operation[2]))
    (x, y, z) = (sign_of(operation[0]), sign_of(operation[1]), sign_of(operation[2]))
    picks_an_index(operation[0], triple)
    picks_an_index(operation[1], triple)
    picks_an_index(operation[2], triple)
    if cell.has_spacing(image, d, 1e-12) {
      swap_keeps_spacing(cell, triple, image, d, a, b, c, x, y, z)
    }
  } else if cell.hexagonal_setting() is some(setting) {
    turn_reorders_indices(operation, setting, triple, image)
    if cell.has_spacing(image, d, 1e-12) { turn_keeps_spacing(cell, setting, triple, image, d) }
  }
}

spec fn signed(is_kept: Bool, x: F64) -> F64 {
  if is_kept { x } else { -x }
}

spec fn with_sign(sign: Sign, n: Int) -> Int {
  if sign == 1 { n } else { -n }
}

spec fn are_small(u: F64, v: F64, w: F64) -> Bool {
  u.abs() <= 1.01 and v.abs() <= 1.01 and w.abs() <= 1.01
}

proof fn share_of_negative(
  index: Int,
  other: Int,
  sign: Sign,
  edge: Length,
  same_edge: Length,
  d: F64,
) {
  require index.abs() <= 2_000_000_000,
    other == with_sign(sign, index),
    edge == same_edge,
    1e-26 <= d <= 1e8
  require share(other, same_edge, d).abs() <= 1.001
  claim (share(other, same_edge, d) - signed(sign == 1, share(index, edge, d))).abs() <= 2e-15 by {
    cases sign == 1
    cases index >= 0
  }
}
