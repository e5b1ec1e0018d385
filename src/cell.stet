// The unit cell, and the spacing of its lattice planes.
import ./miller { Hkl }

// In ångströms. The range is far wider than any crystal needs, and keeps every square finite.
pub type Length = F64 where 0.001 <= it <= 1_000_000.0, "has to be from 0.001 to 1,000,000 Å"
pub type Angle = F64 where 0.0 < it < 180.0, "has to be above 0 and below 180 degrees"

// A flat cell's squared volume can round to a little above zero, so this much counts as none.
const flat_volume_squared = 1e-9

pub type Cell {
  pub readonly lengths: [Length; 3],  // a, b and c
  pub readonly angles: [Angle; 3],    // α, β and γ
  pub readonly cosines: [F64; 3],
  sin_gamma: F64,
  unit_volume: F64,  // The volume that the cell would have with edges of length 1.
}

// The three angles don't enclose any volume.
pub data ImpossibleAngles {}

pub fn Cell.new(lengths: [Length; 3], angles: [Angle; 3]) -> Cell {
  cosines = [cosine(angles[0]), cosine(angles[1]), cosine(angles[2])]
  [x, y, z] = cosines
  volume_squared = 1.0 - x * x - y * y - z * z + 2.0 * x * y * z
  if volume_squared <= flat_volume_squared { fail ImpossibleAngles {} }
  Cell {
    lengths,
    angles,
    cosines,
    sin_gamma: angles[2].to_radians().sin(),
    unit_volume: volume_squared.sqrt(),
  }
}

// This goes by the sine so that a right angle gives exactly zero.
fn cosine(degrees: F64) -> F64 { (90.0 - degrees).to_radians().sin() }

pub fn Cell.has_hexagonal_axes(self) -> Bool {
  @lengths[0] == @lengths[1] and @angles == [90.0, 90.0, 120.0]
}

// The distance d between the planes hkl, in ångströms. It's infinite for 0 0 0.
pub fn Cell.spacing(self, triple: Hkl) -> F64 {
  [a, b, c] = @lengths
  [cos_alpha, cos_beta, cos_gamma] = @cosines

  // The reciprocal lattice vector, with a along x and b in the xy plane. Unlike the textbook's
  // formula, a sum of squares can't round to below zero in a very oblique cell.
  x = F64(triple.h) / a
  y = (F64(triple.k) / b - x * cos_gamma) / @sin_gamma
  c_along_y = (cos_alpha - cos_beta * cos_gamma) / @sin_gamma
  z = (F64(triple.l) / c - x * cos_beta - y * c_along_y) * @sin_gamma / @unit_volume
  1.0 / (x * x + y * y + z * z).sqrt()
}
