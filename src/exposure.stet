// How much radiation reaches the film at each distance from the exit hole.
part proofs/exposure

import math { pi }
import shading { exp }
import ./bragg { Doublet }
import ./camera { Camera }
import ./pattern { Family }

const samples_per_mm = 100.0

// Each line is a Gaussian of this standard deviation, which is 0.21 mm wide at half its height. A
// doublet looks split once its rings are further apart than that.
const line_sigma_mm: F32 = 0.09
const line_reach = 45  // Five deviations, in samples.

// The tube gives twice as much Kα1 as Kα2.
const alpha1_weight = 2
const alpha2_weight = 1

pub type Exposure { levels: List<F32> }

pub fn Exposure.new(camera: Camera, families: [Family]) -> Exposure {
  claim result.shows_only(camera, families)

  // The lines that are given their width are those of all the families.
  claim before broaden(lines) { lines == intensities(camera, families) }
  claim broaden returned _

  lines = intensities(camera, families)
  var levels = broaden(lines)
  prove every at in 0..lines.size {
    if has_line_near(lines, at) {
      any family in families { has_ring_near(camera, family.doublet, F64(at) / 100.0, 0.46) }
    }
  } by {
    line_is_a_ring(camera, families, lines, at)
  }

  if levels.max() is some(strongest) and strongest > 0.0 {
    for edit level in levels { level /= strongest }
  }

  Exposure { levels }
}

// Whether the film is unexposed everywhere but within a line's reach of these families' rings.
pub spec fn Exposure.shows_only(self, camera: Camera, families: [Family]) -> Bool {
  @levels.size <= 4_000_000 and every at, level in @levels {
    level == 0.0
      or any family in families { has_ring_near(camera, family.doublet, F64(at) / 100.0, 0.46) }
  }
}

pub spec fn has_ring_near(camera: Camera, doublet: Doublet, arc: F64, mm: F64) -> Bool {
  (camera.arc(doublet.alpha1) - arc).abs() <= mm
    or (doublet.alpha2 is some(theta) and (camera.arc(theta) - arc).abs() <= mm)
}

// From 0 where there's no ring, to 1 at the strongest. The arc is one that the camera gave.
pub fn Exposure.at(self, arc: F64) -> F32 { @levels[sample_at(arc)] }

// The same as `shows_only`, for the level that `at` gives.
pub proof fn exposed_only_near_rings(
  exposure: Exposure,
  camera: Camera,
  families: [Family],
  arc: F64,
) {
  require exposure.shows_only(camera, families)
  claim if exposure.at(arc) returns level and level != 0.0 {
    any family in families { has_ring_near(camera, family.doublet, arc, 0.5) }
  }

  if exposure.at(arc) returns level and level != 0.0 {
    sample_stands_for_arc(camera, families, arc, sample_at(arc))
  }
}

// The rings' intensities at each sample, before the lines are given any width.
fn intensities(camera: Camera, families: [Family]) -> List<Int> {
  claim result.size <= 4_000_000

  // No ring is past the last sample.
  claim every family in families { fits(camera, family.doublet, result.size) }

  // Every ring is there, in proportion to its multiplicity, with Kα1 twice as strong as Kα2.
  claim every at, total in result {
    total == families.sum(family => intensity_at(camera, family, at))
  }

  var totals = List.filled(sample_at(camera.arc(pi / 2.0)) + 1, 0)
  for done, family in families {
    invariant every each in families[..done] { fits(camera, each.doublet, totals.size) }
    invariant every at, total in totals {
      total == families[..done].sum(each => intensity_at(camera, each, at))
    }

    doublet = family.doublet
    totals[sample_at(camera.arc(doublet.alpha1))] += alpha1_weight * family.multiplicity()
    if doublet.alpha2 is some(theta) {
      totals[sample_at(camera.arc(theta))] += alpha2_weight * family.multiplicity()
    }
  }

  totals
}

spec fn intensity_at(camera: Camera, family: Family, at: Int) -> Int {
  first = falls_on(camera.arc(family.doublet.alpha1), at)
  second = family.doublet.alpha2 is some(theta) and falls_on(camera.arc(theta), at)
  (if first { 2 * family.members.size } else { 0 }) + (if second { family.members.size } else { 0 })
}

spec fn fits(camera: Camera, doublet: Doublet, samples: Int) -> Bool {
  has_sample(camera.arc(doublet.alpha1), samples)
    and if doublet.alpha2 is some(theta) { has_sample(camera.arc(theta), samples) }
}

spec fn has_sample(arc: F64, samples: Int) -> Bool {
  (arc * 100.0).round().to_int() is some(nearest) and 0 <= nearest < samples
}

// Whether this is the sample nearest to the arc.
spec fn falls_on(arc: F64, at: Int) -> Bool {
  (arc * 100.0).round().to_int() is some(nearest) and nearest == at
}

fn sample_at(arc: F64) -> Int {
  (arc * samples_per_mm).round().to_int() else panic("an arc is a finite length")
}

// Gives each line its width. Lines that overlap add up.
fn broaden(lines: [Int]) -> List<F32> {
  claim result.size == lines.size
  claim every at, level in result { level == 0.0 or has_line_near(lines, at) }

  var levels = List.filled(lines.size, F32(0))
  for centre, intensity in lines {
    if intensity == 0 { continue }
    for at in max(centre - line_reach, 0)..min(centre + line_reach + 1, levels.size) {
      deviations = F32(at - centre) / (line_sigma_mm * F32(samples_per_mm))
      levels[at] += F32(intensity) * exp(-deviations * deviations / 2)
    }
  }

  levels
}

spec fn has_line_near(lines: [Int], at: Int) -> Bool {
  any centre, intensity in lines { intensity != 0 and (centre - at).abs() <= 45 }
}
