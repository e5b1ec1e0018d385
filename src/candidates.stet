// The families that readings are compared with at each wavelength, and what a reading finds there.
part proofs/candidates

import ./bragg { Beam, Component }
import ./camera { Arc, Camera }
import ./cell { Length }
import ./centring { Centring }
import ./pattern { Experiment, Family }
import ./readings { Reading }
import ./rings { Nearest, Rings, Tolerance }

// Kβ is shorter than Kα1, so it reaches families that aren't listed. The list serves every other
// wavelength.
pub type Candidates { beam: Beam, listed: [Family], at_beta: List<Family>? }

// What one reading finds among the rings at its wavelength.
pub data Lookup {
  spacing: F64,  // the reading's own, by Bragg's law
  near_count: Size,
  nearest: Nearest?,
  centrings: List<Centring>,  // those that allow any triple of a near family
}

// `listed` are the experiment's own families. Kβ's are only searched for if a reading needs them,
// and it fails if that's too many triples.
pub fn Candidates.new(experiment: Experiment, listed: [Family], readings: [Reading]) -> Candidates {
  claim if succeeds {
    identical(result.beam, experiment.beam) and identical(result.listed, listed)
  }

  // Kβ's are all the families that the same cell and centring would list if it were the only line.
  claim if succeeds
      and experiment.beam.beta is some(wavelength)
      and any reading in readings { reading.component is :beta } {
    experiment.at_wavelength(wavelength) returns beta_only
      and result.at_beta is some(families)
      and identical(families, beta_only.families())
  }

  var at_beta: List<Family>? = none
  if experiment.beam.beta is some(wavelength)
      and readings.any(reading => reading.component is :beta) {
    at_beta = experiment.at_wavelength(wavelength).families()
  }

  Candidates { beam: experiment.beam, listed, at_beta }
}

// The readings are the ones that these candidates were made for.
pub fn Candidates.look_up(
  self,
  readings: [Reading],
  camera: Camera,
  tolerance: Tolerance,
) -> List<Lookup> {
  claim result.size == readings.size
  claim every at, lookup in result {
    @probe(readings[at], camera) is some(probe) and lookup.is_right_about(probe, tolerance)
  }

  by_component = Component.all.map(component => @rings(component, camera))
  readings.map(reading => {
    (some(wavelength), some(rings)) = (
      @beam.wavelength(reading.component),
      by_component[Int(reading.component)],
    ) else panic("a reading that's marked b has Kβ")
    Lookup(reading.arc, rings, wavelength, camera, tolerance)
  })
}

fn Lookup.new(
  arc: Arc,
  rings: Rings,
  wavelength: Length,
  camera: Camera,
  tolerance: Tolerance,
) -> Lookup {
  claim every families: [Family] {
    if rings.are_of(families, camera, wavelength) {
      result.is_right_about(Probe { arc, families, wavelength, camera }, tolerance)
    }
  }

  near = rings.near(arc, tolerance)
  Lookup {
    spacing: bragg.spacing_at(wavelength, camera.theta(arc)),
    near_count: near.size,
    nearest: rings.nearest(arc),
    centrings: Centring.all.filter(centring => near.any(ring => allows_any(centring, ring.family))),
  }
}

fn Candidates.rings(self, component: Component, camera: Camera) -> Rings? {
  claim if result is some(rings) {
    @beam.wavelength(component) is some(length)
      and @families_for(component) is some(families)
      and rings.are_of(families, camera, length)
  }

  wavelength = try @beam.wavelength(component)
  if component is not :beta { return Rings(@listed, camera, wavelength) }
  Rings(try @at_beta, camera, wavelength)
}

fn allows_any(centring: Centring, family: Family) -> Bool {
  family.members.any(triple => centring.allows(triple))
}
