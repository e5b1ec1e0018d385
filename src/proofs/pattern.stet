// Why the search's bounds lose no reflection, and why a leader can decide for its whole family.
part of pattern

import ../cell { Length, share }
import ../miller { Index }

spec fn reaches(bound: Bound, edge: Length, beam: Beam) -> Bool {
  2.0 * edge / beam.alpha1 <= F64(bound)
}

proof fn limit_reaches(bound: Bound, edge: Length, beam: Beam) {
  require index_limit(edge, beam).to_int(0, max_triples) == bound
  claim reaches(bound, edge, beam)

  most = 2.0 * edge / beam.alpha1
  prove 0.0 <= most <= 3e9
  whole = Int(most)
  prove most.floor() == F64(whole)
  prove F64(whole) + 1.0 == F64(whole + 1)
  prove bound == whole + 1
}

proof fn ring_is_within_bound(index: Index, bound: Bound, edge: Length, beam: Beam, d: F64) {
  require reaches(bound, edge, beam), 1e-26 <= d <= 1e8, share(index, edge, d).abs() <= 1.0 + 1e-12
  require beam.alpha1 / (2.0 * d) <= 1.0
  claim index.abs() <= bound

  parts_are_few(F64(index), F64(bound), edge, beam.alpha1, d)
}

// The planes cut the edge into parts of at least d, and a ring needs d to be at least λ / 2.
proof fn parts_are_few(index: F64, bound: F64, edge: Length, wavelength: Length, d: F64) {
  require index.abs() <= 1e9, 0.0 <= bound <= 2e7, 1e-26 <= d <= 1e8
  require 2.0 * edge / wavelength <= bound, (index / edge * d).abs() <= 1.0 + 1e-12
  require wavelength / (2.0 * d) <= 1.0
  claim index.abs() <= bound + 0.5

  prove wavelength <= 2.0 * d * (1.0 + 1e-14)
  prove index.abs() * d <= edge * (1.0 + 2e-12) by { cases index >= 0.0 }
  prove index.abs() * wavelength <= 2.0 * edge * (1.0 + 3e-12) by { cases index >= 0.0 }
  prove index.abs() <= 2.0 * edge / wavelength * (1.0 + 4e-12) by { cases index >= 0.0 }
}

proof fn sines_agree(wavelength: Length, own: F64, leaders: F64, slack: F64) {
  require 1e-26 <= own <= 1e8, 1e-26 <= leaders <= 1e8, 9e-12 <= slack <= 0.011
  require own * (1.0 - 0.6 * slack) <= leaders, leaders * (1.0 - 0.6 * slack) <= own
  claim if wavelength / (2.0 * own) <= 1.0 - slack {
    wavelength / (2.0 * leaders) <= 1.000_000_000_001
  }

  claim if wavelength / (2.0 * leaders) <= 1.000_000_000_001 {
    wavelength / (2.0 * own) <= 1.0 + slack
  }

  if wavelength / (2.0 * leaders) <= 1.000_000_000_001 {
    prove wavelength / (2.0 * own) * (1.0 - 0.6 * slack) <= 1.0 + 1.1e-12
    undo_shrinking(wavelength / (2.0 * own), slack)
  }
}

proof fn undo_shrinking(sine: F64, slack: F64) {
  require 0.0 <= sine <= 1e33, 9e-12 <= slack <= 0.011, sine * (1.0 - 0.6 * slack) <= 1.0 + 1.1e-12
  claim sine <= 1.0 + slack
}

proof fn leaders_decide_rightly(experiment: Experiment) {
  claim every triple: Hkl {
    if experiment.is_reflection(triple)
        and experiment.sine(triple) <= 1.0 - experiment.cell.slack() {
      experiment.should_list(triple)
    }
  } by {
    ring_is_found(experiment, triple)
  }

  claim every triple: Hkl {
    if experiment.should_list(triple) { experiment.sine(triple) <= 1.0 + experiment.cell.slack() }
  } by {
    found_has_ring(experiment, triple)
  }
}

proof fn found_has_ring(experiment: Experiment, triple: Hkl) {
  require experiment.should_list(triple)
  claim experiment.sine(triple) <= 1.0 + experiment.cell.slack()

  leader_agrees(experiment, triple, experiment.symmetry.leader(triple))
}

proof fn ring_is_found(experiment: Experiment, triple: Hkl) {
  require experiment.is_reflection(triple), experiment.sine(triple) <= 1.0 - experiment.cell.slack()
  claim experiment.should_list(triple)

  (lengths, bounds, beam) = (experiment.cell.lengths, experiment.bounds, experiment.beam)
  d = experiment.cell.spacing(triple)
  cell.spacing_is_unique(experiment.cell, triple, d, d)
  ring_is_within_bound(triple.h, bounds[0], lengths[0], beam, d)
  ring_is_within_bound(triple.k, bounds[1], lengths[1], beam, d)
  ring_is_within_bound(triple.l, bounds[2], lengths[2], beam, d)
  leader_agrees(experiment, triple, experiment.symmetry.leader(triple))
}

proof fn leader_agrees(experiment: Experiment, triple: Hkl, leader: Hkl) {
  require not triple.is_origin(), experiment.symmetry.relates(triple, leader)

  spec (own, leaders, slack) =
    (experiment.sine(triple), experiment.sine(leader), experiment.cell.slack())
  claim if own <= 1.0 - slack { leaders <= 1.000_000_000_001 }
  claim if leaders <= 1.000_000_000_001 { own <= 1.0 + slack }

  (d, leaders_d) = (experiment.cell.spacing(triple), experiment.cell.spacing(leader))
  symmetry.shares_leaders_spacing(experiment.symmetry, experiment.cell, triple, leader)
  cell.spacing_is_unique(experiment.cell, triple, d, leaders_d)
  cell.spacing_is_unique(experiment.cell, triple, leaders_d, d)
  sines_agree(experiment.beam.alpha1, d, leaders_d, slack)
}
