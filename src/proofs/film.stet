// The steps from a pixel back to Bragg's law.
part of film

import ../bragg { Beam, Doublet }

// Zero can have either sign.
const from_zero = F32(0).pow(contrast)
const from_negative_zero = (-F32(0)).pow(contrast)

proof fn no_exposure_adds_no_density(level: F32) {
  claim if level == 0.0 { identical(level.pow(contrast), from_zero) }

  prove if level == 0.0 { identical(level, F32(0)) or identical(level, -F32(0)) }
  prove identical(F32(0).pow(contrast), from_zero)
  prove identical((-F32(0)).pow(contrast), from_negative_zero)
}

proof fn doublet_is_on_ring(camera: Camera, beam: Beam, spacing: F64, doublet: Doublet, arc: F64) {
  require beam.doublet(spacing) is some(found) and identical(doublet, found)
  require exposure.has_ring_near(camera, doublet, arc, 0.5)
  claim is_on_ring(camera, beam.alpha1, spacing, arc)
    or is_on_ring(camera, beam.alpha2, spacing, arc)
}
