// Formulas as the textbooks give them, for tests to compare against. They call none of the program.
import ./miller { Hkl }

// The spacing in a triclinic cell.
pub fn spacing(lengths: [F64; 3], angles: [F64; 3], triple: Hkl) -> F64 {
  [a, b, c] = lengths
  [cos_a, cos_b, cos_g] =
    angles.map(angle => angle.to_radians().cos()) else panic("there are three")
  [sin_a, sin_b, sin_g] =
    angles.map(angle => angle.to_radians().sin()) else panic("there are three")
  (h, k, l) = (F64(triple.h), F64(triple.k), F64(triple.l))
  volume = a * b * c
    * (1.0 - cos_a * cos_a - cos_b * cos_b - cos_g * cos_g + 2.0 * cos_a * cos_b * cos_g).sqrt()
  sum = (b * c * sin_a * h).powi(2)
    + (a * c * sin_b * k).powi(2)
    + (a * b * sin_g * l).powi(2)
    + 2.0 * h * k * a * b * c * c * (cos_a * cos_b - cos_g)
    + 2.0 * k * l * a * a * b * c * (cos_b * cos_g - cos_a)
    + 2.0 * h * l * a * b * b * c * (cos_g * cos_a - cos_b)
  volume / sum.sqrt()
}

// The reflection conditions for each centring, as in the International Tables.
pub fn is_allowed(letter: Str, triple: Hkl) -> Bool {
  Hkl { h, k, l } = triple
  match letter {
    "P" => true
    "A" => (k + l).floor_mod(2) == 0
    "B" => (h + l).floor_mod(2) == 0
    "C" => (h + k).floor_mod(2) == 0
    "I" => (h + k + l).floor_mod(2) == 0
    "F" => [h, k, l].count(index => index.floor_mod(2) == 1) is 0 | 3
    "R" => (-h + k + l).floor_mod(3) == 0
    else => panic("not a centring")
  }
}

// All that the student gives the command.
pub data Setup {
  lengths: [F64; 3],
  angles: [F64; 3],
  centring: Text = "P",
  ka1: F64 = 1.540562,
  ka2: F64 = 1.54439,
  kb: F64? = none,
  radius: F64,
}

pub fn Setup.spacing(self, triple: Hkl) -> F64 { spacing(@lengths, @angles, triple) }

// A setup whose list has every reflection with a ring at any of the wavelengths.
pub fn Setup.at_shortest(self) -> Setup {
  kb = @kb else return self
  Setup { ..self, ka1: kb, ka2: kb, kb: none }
}

// Every allowed triple with a Kα1 ring. This looks half as far again as a ring's indices can go.
pub fn Setup.reflections(self) -> List<Hkl> {
  [max_h, max_k, max_l] =
    @lengths.map(edge => Int(3.0 * edge / @ka1) + 2) else panic("there are three")
  var found = List<Hkl>()
  for h in -max_h..=max_h {
    for k in -max_k..=max_k {
      for l in -max_l..=max_l {
        triple = Hkl { h, k, l }
        if (h, k, l) == (0, 0, 0) or not is_allowed(@centring, triple) { continue }
        if two_theta(@ka1, @spacing(triple)) is not none { found.push(triple) }
      }
    }
  }

  found
}

// The angle between the beam and a diffracted ray, in radians.
pub fn two_theta(wavelength: F64, distance: F64) -> F64? {
  sine = wavelength / (2.0 * distance)
  if sine > 1.0 { none } else { 2.0 * sine.asin() }
}
