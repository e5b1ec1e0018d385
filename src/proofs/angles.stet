// Which angles are 90° and 120° to twelve decimal places, and what their cosines are.
part of cell

proof fn near_right_angle(angle: Angle) {
  claim if is_same_angle(angle, 90.0) { (angle - 90.0).abs() <= never_same_beyond }
  claim if (angle - 90.0).abs() <= always_same_within { is_same_angle(angle, 90.0) }
}

proof fn near_120_degrees(angle: Angle) {
  claim if is_same_angle(angle, 120.0) { (angle - 120.0).abs() <= never_same_beyond }
  claim if (angle - 120.0).abs() <= always_same_within { is_same_angle(angle, 120.0) }
}

// R's rule is never applied to spacings that were worked out for some other lattice.
pub proof fn accepted_axes_are_hexagonal(cell: Cell) {
  require cell.has_hexagonal_axes()
  claim cell.is_hexagonal_in(HexagonalSetting { a: 0, b: 1, c: 2, b_sign: 1 })

  cosine_of_right_angle(cell.angles[0])
  cosine_of_right_angle(cell.angles[1])
  prove identical(short_of_right(cell.angles[2]), -30.0)
  prove identical(cosine(cell.angles[2]), cosine(120.0))
}

proof fn cosine_of_right_angle(angle: Angle) {
  claim if is_same_angle(angle, 90.0) { cosine(angle) == 0.0 }
}
