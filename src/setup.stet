// Turns the options into an experiment, or says why they don't make one.
import ./bragg { Beam }
import ./cell { Cell }
import ./failure { Failure }
import ./options { Options }
import ./pattern { Experiment }

pub fn set_up(options: Options) -> Experiment {
  // Each option ends up where its name says.
  claim if succeeds {
    (result.cell.lengths[0], result.cell.lengths[1], result.cell.lengths[2]) == options.lengths
      and (result.cell.angles[0], result.cell.angles[1], result.cell.angles[2]) == options.angles
      and result.centring == options.centring
      and (result.beam.alpha1, result.beam.alpha2) == (options.ka1, options.ka2)
      and result.beam.beta == options.kb
  }

  // R is refused on other axes.
  claim if is_r_on_other_axes(options) { fails :bad_input(_) }

  // Its axes are no reason to refuse any other centring, or R where they fit.
  claim if options.centring is not :rhombohedral
      or has_axes_for_r(options, cell.always_same_within) {
    succeeds == is_searchable(options)
  }

  (a, b, c) = options.lengths
  (alpha, beta, gamma) = options.angles
  unit_cell = Cell([a, b, c], [alpha, beta, gamma]) catch _ {
    fail Failure.bad_input(
      "those angles make no cell: each has to be less than the other two together, and their sum less than 360"
    )
  }

  if not options.centring.is_defined_on(unit_cell) {
    fail Failure.bad_input(
      "R needs hexagonal axes, with a = b and angles of 90, 90 and 120: a cell on rhombohedral axes is given as P"
    )
  }

  Experiment(unit_cell, options.centring, Beam {
    alpha1: options.ka1,
    alpha2: options.ka2,
    beta: options.kb,
  }) catch too_many {
    fail Failure.bad_input("{too_many}: are the lengths and wavelengths all in ångströms?")
  }
}

pub spec fn is_r_on_other_axes(options: Options) -> Bool {
  options.centring is :rhombohedral and not has_axes_for_r(options, cell.never_same_beyond)
}

spec fn has_axes_for_r(options: Options, tolerance: F64) -> Bool {
  (a, b, c) = options.lengths
  (alpha, beta, gamma) = options.angles
  cell.are_near_hexagonal([a, b, c], [alpha, beta, gamma], tolerance)
}

// Whether the angles make a cell, and it doesn't have too many triples.
spec fn is_searchable(options: Options) -> Bool {
  (a, b, c) = options.lengths
  (alpha, beta, gamma) = options.angles
  Cell([a, b, c], [alpha, beta, gamma]) returns unit_cell
    and Experiment(unit_cell, options.centring, Beam {
      alpha1: options.ka1,
      alpha2: options.ka2,
    }) returns _
}
