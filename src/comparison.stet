// Compares a cell's rings with the ones that were measured on a film.
part proofs/comparison

import ./bragg { Beam, Component }
import ./camera { Camera }
import ./centring { Centring }
import ./pattern { Experiment, Family }
import ./readings { Reading }
import ./rings { Nearest, Rings, Tolerance }
import ./unseen { Unseen }

pub data Measurements { readings: List<Reading>, tolerance: Tolerance }

pub type Verdict = indexed | forbidden | unexplained

pub data Row {
  reading: Reading,
  spacing: F64,  // the reading's own, by Bragg's law
  verdict: Verdict,
  nearest: Nearest?,  // of the allowed rings, or of P's if the reading is forbidden
  near_count: Size,   // of allowed families
}

pub data Comparison {
  rows: List<Row>,
  fits: List<Centring>,  // those that would index every reading
  unseen: Unseen,
}

// `families` are the experiment's own, which the caller has already found. It fails if a reading is
// Kβ, and there are too many triples to search at that wavelength.
pub fn Comparison.new(
  experiment: Experiment,
  camera: Camera,
  families: [Family],
  measurements: Measurements,
) -> Comparison {
  require measurements.readings.all(reading => experiment.beam.has(reading.component))

  // Kβ is no reason to fail unless a reading is marked with it.
  claim succeeds or any reading in measurements.readings { reading.component is :beta }

  // There's a row for each reading, in order.
  claim if succeeds { result.rows.size == measurements.readings.size }
  claim if succeeds {
    every at, row in result.rows { row.reading == measurements.readings[at] }
  }

  // A reading is indexed exactly when an allowed ring is near it, and none is nearer than the one
  // named.
  claim if succeeds {
    families_at_beta(experiment, measurements) returns at_beta and every row in result.rows {
      row.is_right_about(
        candidates(row.reading.component, families, at_beta),
        camera,
        experiment.beam,
        measurements.tolerance,
      )
    }
  }

  // Any other is forbidden exactly when one of P's is near, and then it names the nearest of those.
  claim if succeeds and experiment.centring is not :primitive {
    families_at_beta(experiment.as_primitive(), measurements) returns at_beta
      and every row in result.rows {
        row.is_right_about_p(
          candidates(row.reading.component, experiment.as_primitive().families(), at_beta),
          camera,
          experiment.beam,
          measurements.tolerance,
        )
      }
  }

  claim if succeeds and experiment.centring is :primitive {
    every row in result.rows { row.verdict is not :forbidden }
  }

  at_beta = families_at_beta(experiment, measurements)
  allowed = RingSets(families, at_beta, camera, experiment.beam)
  if experiment.centring is :primitive {
    comparison = compare(experiment, camera, families, allowed, allowed, measurements)
    proof rows_are_right(
      comparison.rows, allowed, allowed, families, at_beta, families, at_beta, camera,
      experiment.beam, measurements.tolerance,
    )
    return comparison
  }

  primitive_families = experiment.as_primitive().families()
  primitive_at_beta = families_at_beta(experiment.as_primitive(), measurements)
  primitive = RingSets(primitive_families, primitive_at_beta, camera, experiment.beam)
  comparison = compare(experiment, camera, families, allowed, primitive, measurements)
  proof rows_are_right(
    comparison.rows, allowed, primitive, families, at_beta, primitive_families, primitive_at_beta,
    camera, experiment.beam, measurements.tolerance,
  )
  comparison
}

fn Measurements.has_beta(self) -> Bool { @readings.any(reading => reading.component is :beta) }

// Kβ is shorter than Kα1, so it reaches families that aren't listed. They're only looked for if a
// reading needs them.
fn families_at_beta(experiment: Experiment, measurements: Measurements) -> List<Family> {
  // They're all the families that the same cell and centring would list if Kβ were the only line.
  claim if succeeds and any reading in measurements.readings { reading.component is :beta } {
    experiment.beam.beta is some(wavelength)
      and experiment.at_wavelength(wavelength) returns at_beta
      and identical(result, at_beta.families())
  }

  if not measurements.has_beta() { return [] }
  experiment.at_wavelength(experiment.beam.wavelength(:beta)).families()
}

fn compare(
  experiment: Experiment,
  camera: Camera,
  families: [Family],
  allowed: RingSets,
  primitive: RingSets,
  measurements: Measurements,
) -> Comparison {
  claim result.rows.size == measurements.readings.size
  claim every at, row in result.rows { row.reading == measurements.readings[at] }
  claim every row in result.rows {
    row.follows(
      allowed.of(row.reading.component),
      primitive.of(row.reading.component),
      measurements.tolerance,
    )
  }

  rows = measurements.readings.map(reading => {
    Reading { arc, component } = reading
    spacing = bragg.spacing_at(experiment.beam.wavelength(component), camera.theta(arc))
    judge(reading, spacing, allowed.of(component), primitive.of(component), measurements.tolerance)
  })

  fits = Centring.all.filter(centring => {
    centring.is_defined_on(experiment.cell) and indexes_all(centring, primitive, measurements)
  })

  unseen = Unseen(families, camera, experiment.beam, measurements.readings, measurements.tolerance)
  Comparison { rows, fits, unseen }
}

fn judge(
  reading: Reading,
  spacing: F64,
  allowed: Rings,
  primitive: Rings,
  tolerance: Tolerance,
) -> Row {
  claim result.reading == reading and result.follows(allowed, primitive, tolerance)

  near_count = allowed.near(reading.arc, tolerance).size
  verdict: Verdict = if near_count > 0 {
    :indexed
  } else if primitive.near(reading.arc, tolerance).is_empty() {
    :unexplained
  } else {
    :forbidden
  }

  nearest = if verdict is :forbidden {
    primitive.nearest(reading.arc)
  } else {
    allowed.nearest(reading.arc)
  }

  Row { reading, spacing, verdict, nearest, near_count }
}

// P's families hold every centring's reflections, though a centring may allow only a part of one.
fn indexes_all(centring: Centring, primitive: RingSets, measurements: Measurements) -> Bool {
  measurements.readings.all(reading => {
    near = primitive.of(reading.component).near(reading.arc, measurements.tolerance)
    near.any(ring => ring.family.members.any(triple => centring.allows(triple)))
  })
}

pub fn Comparison.count(self, verdict: Verdict) -> Size {
  @rows.count(row => row.verdict == verdict)
}

// The mean size of the indexed readings' misses, or none if there are no such readings.
pub fn Comparison.mean_miss(self) -> F64? {
  misses = @rows.filter(row => row.verdict is :indexed).filter_map(row => row.nearest?.miss)
  if misses.is_empty() { return none }
  misses.sum(miss => miss.abs()) / F64(misses.size)
}

// Some families' rings, at each wavelength that a reading can have.
type RingSets { alpha1: Rings, alpha2: Rings, unsplit: Rings, beta: Rings }

fn RingSets.new(families: [Family], at_beta: [Family], camera: Camera, beam: Beam) -> RingSets {
  claim result.are_of(families, at_beta, camera, beam)

  RingSets {
    alpha1: Rings(families, camera, beam.wavelength(:alpha1)),
    alpha2: Rings(families, camera, beam.wavelength(:alpha2)),
    unsplit: Rings(families, camera, beam.wavelength(:unsplit)),
    beta: if beam.beta is some(wavelength) {
      Rings(at_beta, camera, wavelength)
    } else {
      Rings.empty()
    },
  }
}

fn RingSets.of(self, component: Component) -> read Rings {
  match component {
    :alpha1 => @alpha1
    :alpha2 => @alpha2
    :unsplit => @unsplit
    :beta => @beta
  }
}
