// How much radiation reaches the film at each distance from the exit hole.
import math { pi }
import shading { exp }
import ./camera { Camera }
import ./pattern { Family }

const samples_per_mm = 100.0

// Each line is a Gaussian of this standard deviation, which is 0.21 mm wide at half its height. A
// doublet looks split once its rings are further apart than that.
const line_sigma_mm: F32 = 0.09
const line_reach = 45  // Five deviations, in samples.

// The tube gives twice as much Kα1 as Kα2.
const alpha1_weight = 2
const alpha2_weight = 1

pub type Exposure { levels: List<F32> }

pub fn Exposure.new(camera: Camera, families: [Family]) -> Exposure {
  var intensities = List.filled(sample_at(camera.arc(pi / 2.0)) + 1, 0)
  for family in families {
    doublet = family.doublet
    intensities[sample_at(camera.arc(doublet.alpha1))] += alpha1_weight * family.multiplicity()
    if doublet.alpha2 is some(theta) {
      intensities[sample_at(camera.arc(theta))] += alpha2_weight * family.multiplicity()
    }
  }

  var levels = broaden(intensities)
  if levels.max() is some(strongest) and strongest > 0.0 {
    for edit level in levels { level /= strongest }
  }

  Exposure { levels }
}

// From 0 where there's no ring, to 1 at the strongest. The arc is one that the camera gave.
pub fn Exposure.at(self, arc: F64) -> F32 { @levels[sample_at(arc)] }

fn sample_at(arc: F64) -> Int {
  (arc * samples_per_mm).round().to_int() else panic("an arc is a finite length")
}

// Gives each line its width. Lines that overlap add up.
fn broaden(intensities: [Int]) -> List<F32> {
  var levels = List.filled(intensities.size, F32(0))
  for centre, intensity in intensities {
    if intensity == 0 { continue }
    for at in max(centre - line_reach, 0)..min(centre + line_reach + 1, levels.size) {
      deviations = F32(at - centre) / (line_sigma_mm * F32(samples_per_mm))
      levels[at] += F32(intensity) * exp(-deviations * deviations / 2)
    }
  }

  levels
}
