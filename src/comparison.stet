// Compares a cell's rings with the ones that were measured on a film.
part proofs/comparison

import ./camera { Camera }
import ./candidates { Candidates, Lookup }
import ./centring { Centring }
import ./pattern { Experiment, Family }
import ./readings { Reading }
import ./rings { Nearest, Tolerance }
import ./unseen { Unseen }

pub data Measurements { readings: List<Reading>, tolerance: Tolerance }

pub type Verdict = indexed | forbidden | unexplained

pub data Row {
  reading: Reading,
  spacing: F64,  // the reading's own, by Bragg's law
  verdict: Verdict,
  nearest: Nearest?,  // of the allowed rings, or of P's if the reading is forbidden
  near_count: Size,   // of allowed families
}

pub data Comparison {
  rows: List<Row>,
  fits: List<Centring>,  // those that would index every reading
  unseen: Unseen,
}

// `families` are the experiment's own, which the caller has already found. It fails if a reading is
// Kβ, and there are too many triples to search at that wavelength.
pub fn Comparison.new(
  experiment: Experiment,
  camera: Camera,
  families: [Family],
  measurements: Measurements,
) -> Comparison {
  require measurements.readings.all(
    reading => experiment.beam.wavelength(reading.component) is not none
  )

  // Kβ is no reason to fail unless a reading is marked with it.
  claim succeeds or any reading in measurements.readings { reading.component is :beta }

  // There's a row for each reading, in order.
  claim if succeeds { result.rows.size == measurements.readings.size }
  claim if succeeds {
    every at, row in result.rows { row.reading == measurements.readings[at] }
  }

  // A reading is indexed exactly when an allowed ring is near it, and none is nearer than the one
  // named.
  claim if succeeds {
    Candidates(experiment, families, measurements.readings) returns allowed
      and every row in result.rows {
        allowed.probe(row.reading, camera) is some(probe)
          and row.is_right_about(probe, measurements.tolerance)
      }
  }

  // Any other is forbidden exactly when one of P's is near, and then it names the nearest of those.
  claim if succeeds and experiment.centring is not :primitive {
    as_p = experiment.as_primitive()
    Candidates(as_p, as_p.families(), measurements.readings) returns primitive
      and every row in result.rows {
        primitive.probe(row.reading, camera) is some(probe)
          and row.is_right_about_p(probe, measurements.tolerance)
      }
  }

  claim if succeeds and experiment.centring is :primitive {
    every row in result.rows { row.verdict is not :forbidden }
  }

  Measurements { readings, tolerance } = measurements
  allowed = Candidates(experiment, families, readings).look_up(readings, camera, tolerance)

  // A cell that's given as P isn't searched again, since a large one takes seconds.
  primitive = if experiment.centring is :primitive {
    copy allowed
  } else {
    as_p = experiment.as_primitive()
    Candidates(as_p, as_p.families(), readings).look_up(readings, camera, tolerance)
  }

  rows = List.filled_by(readings.size, at => judge(readings[at], allowed[at], primitive[at]))

  // P's families hold every centring's reflections.
  fits = Centring.all.filter(centring => {
    centring.is_defined_on(experiment.cell)
      and primitive.all(lookup => lookup.centrings.has(centring))
  })

  Comparison { rows, fits, unseen: Unseen(families, camera, experiment.beam, readings, tolerance) }
}

fn judge(reading: Reading, allowed: Lookup, primitive: Lookup) -> Row {
  verdict: Verdict = if allowed.near_count > 0 {
    :indexed
  } else if primitive.near_count > 0 {
    :forbidden
  } else {
    :unexplained
  }

  nearest = if verdict is :forbidden { primitive.nearest } else { allowed.nearest }
  Row { reading, spacing: allowed.spacing, verdict, nearest, near_count: allowed.near_count }
}

pub fn Comparison.count(self, verdict: Verdict) -> Size {
  @rows.count(row => row.verdict == verdict)
}

// The mean size of the indexed readings' misses, or none if there are no such readings.
pub fn Comparison.mean_miss(self) -> F64? {
  misses = @rows.filter(row => row.verdict is :indexed).filter_map(row => row.nearest?.miss)
  if misses.is_empty() { return none }
  misses.sum(miss => miss.abs()) / F64(misses.size)
}
