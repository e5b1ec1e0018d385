// The unit cell, and the spacing of its lattice planes.
part proofs/cell, proofs/angles

import ./miller { Hkl, Index }

// In ångströms. The range is far wider than any crystal needs, and keeps every square finite.
pub type Length = F64 where 0.001 <= it <= 1_000_000.0, "has to be from 0.001 to 1,000,000 Å"
pub type Angle = F64 where 0.0 < it < 180.0, "has to be above 0 and below 180 degrees"

pub type Cosine = F64 where -1.0 <= it <= 1.0

// One of the three axes, and which way it points.
pub type Position = Int where 0 <= it <= 2
pub type Sign = Int where it == 1 or it == -1

// A flat cell's squared volume can round to a little above zero, so this much counts as none.
const flat_volume_squared = 1e-9

pub type Cell {
  pub readonly lengths: [Length; 3],  // a, b and c
  pub readonly angles: [Angle; 3],    // α, β and γ
  pub readonly cosines: [Cosine; 3],

  // With a along x and b in the xy plane, the direction of b is (cos γ, sin γ, 0), and that of c is
  // (cos β, c_along_y, c_along_z).
  sin_gamma: F64,
  c_along_y: F64,
  c_along_z: F64,
}
  claim @cosines[0] == cosine(@angles[0])
    and @cosines[1] == cosine(@angles[1])
    and @cosines[2] == cosine(@angles[2])
  claim volume_squared(@cosines) > 1e-9
  claim are_axes(@cosines, @sin_gamma, @c_along_y, @c_along_z)

// The three angles don't enclose any volume.
pub data ImpossibleAngles {}

pub fn Cell.new(lengths: [Length; 3], angles: [Angle; 3]) -> Cell {
  claim fails == (volume_squared([cosine(angles[0]), cosine(angles[1]), cosine(angles[2])]) <= 1e-9)
  claim if succeeds { result.lengths == lengths and result.angles == angles }

  cosines = [cosine(angles[0]), cosine(angles[1]), cosine(angles[2])]
  [x, y, z] = cosines
  if 1.0 - x * x - y * y - z * z + 2.0 * x * y * z <= flat_volume_squared {
    fail ImpossibleAngles {}
  }

  // Each direction's last part is whatever gives it a length of one. That holds even in a nearly
  // flat cell, whose volume has few correct digits.
  sin_gamma = ((1.0 - z) * (1.0 + z)).sqrt()
  c_along_y = (x - y * z) / sin_gamma
  c_along_z = (1.0 - y * y - c_along_y * c_along_y).sqrt()
  proof axes_fit(cosines, sin_gamma, c_along_y, c_along_z)
  Cell { lengths, angles, cosines, sin_gamma, c_along_y, c_along_z }
}

// Symmetry is found by comparing cosines, so a right angle has to give exactly zero, and two angles
// that add up to 180° exact opposites.
fn cosine(degrees: F64) -> Cosine { short_of_right(degrees).to_radians().sin() }

// 90° less the angle, to twelve decimal places. As floats, 47.7 and 132.3 aren't quite the same
// distance from 90, but to twelve places they are.
fn short_of_right(degrees: F64) -> F64 { ((90.0 - degrees) * 1e12).round() / 1e12 }

// So angles count as the same up to half a unit in the twelfth place. Rounding blurs that line, and
// claims use these bounds on either side of it, in degrees.
pub const always_same_within = 4.9e-13
pub const never_same_beyond = 5.1e-13

// The usual setting, which is the one that R centring is defined on.
pub fn Cell.has_hexagonal_axes(self) -> Bool {
  claim if result { are_near_hexagonal(@lengths, @angles, never_same_beyond) }
  claim if are_near_hexagonal(@lengths, @angles, always_same_within) { result }

  proof near_right_angle(@angles[0])
  proof near_right_angle(@angles[1])
  proof near_120_degrees(@angles[2])
  @lengths[0] == @lengths[1]
    and is_same_angle(@angles[0], 90.0)
    and is_same_angle(@angles[1], 90.0)
    and is_same_angle(@angles[2], 120.0)
}

fn is_same_angle(angle: Angle, other: Angle) -> Bool {
  short_of_right(angle) == short_of_right(other)
}

// Whether a equals b, and the angles are within so many degrees of 90, 90 and 120.
pub spec fn are_near_hexagonal(lengths: [Length; 3], angles: [Angle; 3], degrees: F64) -> Bool {
  lengths[0] == lengths[1]
    and (angles[0] - 90.0).abs() <= degrees
    and (angles[1] - 90.0).abs() <= degrees
    and (angles[2] - 120.0).abs() <= degrees
}

// Where a hexagonal cell has the axes that are usually a, b and c. If a and b meet at 60°, then b
// has to be reversed to give the usual 120°, and its sign is -1.
pub data HexagonalSetting { a: Position, b: Position, c: Position, b_sign: Sign }
  where a != b and b != c and a != c

pub fn Cell.hexagonal_setting(self) -> HexagonalSetting? {
  claim if result is some(setting) { @is_hexagonal_in(setting) }

  for (a, b, c) in [(0, 1, 2), (1, 2, 0), (2, 0, 1)] {
    if @lengths[a] != @lengths[b] or @cosines[a] != 0.0 or @cosines[b] != 0.0 { continue }
    if @cosines[c] == cosine(120.0) { return HexagonalSetting { a, b, c, b_sign: 1 } }
    if @cosines[c] == cosine(60.0) { return HexagonalSetting { a, b, c, b_sign: -1 } }
  }

  none
}

pub spec fn Cell.is_hexagonal_in(self, setting: HexagonalSetting) -> Bool {
  HexagonalSetting { a, b, c, b_sign } = setting
  @lengths[a] == @lengths[b] and are_hexagonal(@cosines[a], @cosines[b], @cosines[c], b_sign)
}

pub spec fn are_hexagonal(alpha: Cosine, beta: Cosine, gamma: Cosine, b_sign: Sign) -> Bool {
  alpha == 0.0
    and beta == 0.0
    and (if b_sign == 1 { gamma + 0.5 } else { gamma - 0.5 }).abs() <= 1e-15
}

// The distance d between the planes hkl, in ångströms. It's infinite for 0 0 0.
pub fn Cell.spacing(self, triple: Hkl) -> F64 {
  // It solves the textbook's equation for a triclinic cell.
  claim if not triple.is_origin() { @has_spacing(triple, result, 1e-12) }

  [a, b, c] = @lengths
  [_, cos_beta, cos_gamma] = @cosines

  // The reciprocal lattice vector. Unlike the textbook's formula, a sum of squares can't round to
  // below zero in a very oblique cell.
  x = F64(triple.h) / a
  y = (F64(triple.k) / b - x * cos_gamma) / @sin_gamma
  z = (F64(triple.l) / c - x * cos_beta - y * @c_along_y) / @c_along_z
  spacing = 1.0 / (x * x + y * y + z * z).sqrt()
  proof if not triple.is_origin() {
    per_angstrom_range(triple.h, a)
    per_angstrom_range(triple.k, b)
    per_angstrom_range(triple.l, c)
    solves_equation(self, x, F64(triple.k) / b, F64(triple.l) / c, y, z, spacing)
  }

  spacing
}

// Whether the planes hkl are d apart. The textbook's equation is 1/d² = S(h/a, k/b, l/c) / V², for
// the volume V of a cell with edges of 1, and here both sides are multiplied by d²V². The planes
// also cut each edge into as many parts as its index, and no part can be shorter than d.
pub spec fn Cell.has_spacing(self, triple: Hkl, d: F64, tolerance: F64) -> Bool {
  u = share(triple.h, @lengths[0], d)
  v = share(triple.k, @lengths[1], d)
  w = share(triple.l, @lengths[2], d)
  1e-26 <= d <= 1e8
    and u.abs() <= 1.0 + tolerance
    and v.abs() <= 1.0 + tolerance
    and w.abs() <= 1.0 + tolerance
    and (textbook_sum(u, v, w, @cosines) - volume_squared(@cosines)).abs() <= tolerance
}

// The fraction by which rounding may move a spacing or a sine. It's 1e-11 in a cell with right
// angles, and grows as the cell flattens.
pub spec fn Cell.slack(self) -> F64 { 1e-11 / volume_squared(@cosines) }

// The equation has only one solution, so `has_spacing` pins a spacing down.
pub proof fn spacing_is_unique(cell: Cell, triple: Hkl, d: F64, other: F64) {
  require cell.has_spacing(triple, d, 2e-12), cell.has_spacing(triple, other, 2e-12)
  claim 9e-12 <= cell.slack() <= 0.011
  claim other * (1.0 - 0.6 * cell.slack()) <= d

  volume_is_at_most_one(cell.cosines)
  if d < other { smaller_solution_is_near(cell, triple, d, other) }
  ratio_is_near_one(d, other, volume_squared(cell.cosines))
}

// How much of an edge's part the spacing is, when the edge is cut into `index` parts.
pub spec fn share(index: Int, edge: Length, d: F64) -> F64 { F64(index) / edge * d }

pub spec fn textbook_sum(u: F64, v: F64, w: F64, cosines: [Cosine; 3]) -> F64 {
  sum_for_cosines(u, v, w, cosines[0], cosines[1], cosines[2])
}

pub spec fn sum_for_cosines(u: F64, v: F64, w: F64, a: F64, b: F64, g: F64) -> F64 {
  (1.0 - a * a) * u * u
    + (1.0 - b * b) * v * v
    + (1.0 - g * g) * w * w
    + 2.0 * ((a * b - g) * u * v + (b * g - a) * v * w + (a * g - b) * u * w)
}

pub spec fn volume_squared(cosines: [Cosine; 3]) -> F64 {
  [a, b, g] = cosines
  1.0 - a * a - b * b - g * g + 2.0 * a * b * g
}

// Whether b's and c's directions have a length of one, and have the angle α between them.
spec fn are_axes(cosines: [Cosine; 3], b_y: F64, c_y: F64, c_z: F64) -> Bool {
  [cos_alpha, c_x, b_x] = cosines
  1e-5 <= b_y <= 1.01
    and c_y.abs() <= 1.01
    and 1e-5 <= c_z <= 1.01
    and (b_x * b_x + b_y * b_y - 1.0).abs() <= 2e-15
    and (c_x * c_x + c_y * c_y + c_z * c_z - 1.0).abs() <= 2e-15
    and (b_x * c_x + b_y * c_y - cos_alpha).abs() <= 2e-15
}
