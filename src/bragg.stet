// Bragg's law, for the two wavelengths of a Kα doublet, and for Kβ.
import ./cell { Length }

pub data Beam { alpha1: Length, alpha2: Length, beta: Length? = none }
  where alpha1 <= alpha2, "the Kα2 wavelength can't be shorter than the Kα1 wavelength",
    beta is not some(length) or length < alpha1,
    "the Kβ wavelength has to be shorter than the Kα1 wavelength"

// What a measured ring is: one half of a split doublet, a whole one that isn't split, or a Kβ line.
pub table Component | label: Str {
  alpha1            | "a1"
  alpha2            | "a2"
  unsplit           | "mean"
  beta              | "b"
}

// A sine that's exactly one on paper can come out this far above it.
const rounding = 1e-12

// The Bragg angles θ of a reflection's rings, in radians. Close to 90°, only Kα1 has a ring.
pub type Doublet { pub readonly alpha1: F64, pub readonly alpha2: F64? }
  // The Kα2 ring is never at a smaller angle than the Kα1 ring.
  claim if @alpha2 is some(angle) { not (angle < @alpha1) }

// Returns none for Kβ if it wasn't given.
pub fn Beam.wavelength(self, component: Component) -> Length? {
  claim if component is :alpha1 { result == @alpha1 }
  claim if component is :alpha2 { result == @alpha2 }
  claim if component is :beta { result == @beta }
  claim if component is :unsplit {
    result is some(mean) and (mean - (2.0 * @alpha1 + @alpha2) / 3.0).abs() <= 1e-14 * @alpha2
  }

  // So a family with a ring at any wavelength but Kβ has one for Kα1, and is listed.
  claim if component is not :beta { result is some(length) and length >= @alpha1 }

  match component {
    :alpha1 => @alpha1
    :alpha2 => @alpha2
    :beta => @beta

    // This is (2 Kα1 + Kα2) / 3, in a form that can't round to below Kα1, where the list ends.
    :unsplit => @alpha1 + (@alpha2 - @alpha1) / 3.0
  }
}

// Whether sin θ = λ / 2d is at most one.
pub fn diffracts(wavelength: Length, spacing: F64) -> Bool {
  wavelength / (2.0 * spacing) <= 1.0 + rounding
}

// Returns none if the planes are too close together to give a ring.
pub fn Beam.doublet(self, spacing: F64) -> Doublet? {
  // A ring exists exactly when its sine is at most one.
  claim (result is not none) == (@alpha1 / (2.0 * spacing) <= 1.000_000_000_001)
  claim if result is some(doublet) {
    (doublet.alpha2 is not none) == (@alpha2 / (2.0 * spacing) <= 1.000_000_000_001)
  }

  // Each angle is the one that Bragg's law gives, unless Kα2's was held at Kα1's.
  claim if result is some(doublet) {
    identical(doublet.alpha1, bragg_angle(@alpha1, spacing))
      and if doublet.alpha2 is some(theta) {
        own = bragg_angle(@alpha2, spacing)
        identical(theta, if own < doublet.alpha1 { doublet.alpha1 } else { own })
      }
  }

  alpha1 = try angle(@alpha1, spacing)

  // asin doesn't promise to keep the order of two sines that differ only in their last bits.
  alpha2 = angle(@alpha2, spacing).map(theta => if theta < alpha1 { alpha1 } else { theta })
  Doublet { alpha1, alpha2 }
}

// θ in radians, or none if its sine is above one.
pub fn angle(wavelength: Length, spacing: F64) -> F64? {
  if not diffracts(wavelength, spacing) { return none }
  min(wavelength / (2.0 * spacing), 1.0).asin()
}

// The spacing of the planes whose ring is at θ.
pub fn spacing_at(wavelength: Length, theta: F64) -> F64 { wavelength / (2.0 * theta.sin()) }

pub spec fn bragg_angle(wavelength: Length, spacing: F64) -> F64 {
  min(wavelength / (2.0 * spacing), 1.0).asin()
}
