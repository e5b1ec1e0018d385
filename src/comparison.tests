import ./cell { Cell }
import ./centring { Centring }
import ./readings
import ./samples { cube, small_camera, unfiltered_copper }

fn compared(unit_cell: Cell, centring: Centring, measured: Str) -> Comparison {
  experiment = Experiment(unit_cell, centring, unfiltered_copper)
  parsed = readings.parse(measured, small_camera, unfiltered_copper)
  measurements = Measurements { readings: parsed, tolerance: 0.1 }
  Comparison(experiment, small_camera, experiment.families(), measurements)
}

fn aluminium(centring: Centring, measured: Str) -> Comparison {
  compared(cube(4.0495), centring, measured)
}

fn Row.described(self) -> Text {
  nearest = @nearest else return "{@verdict}"
  names = nearest.names.map(name => "{name}").join(", ")
  "{@verdict}, {@near_count} near, {nearest.miss.to_fixed(2)} from {names}"
}

test "a reading is indexed, forbidden or unexplained" {
  expect aluminium(:body, "22.40\n19.30\n19.40").rows.map(row => row.described()) == [
    "indexed, 1 near, 0.02 from 2 0 0",
    "forbidden, 0 near, 0.05 from 1 1 1",

    // P's 111 is nearer, but an unexplained reading goes by the allowed rings.
    "unexplained, 0 near, -2.98 from 2 0 0",
  ]
}

test "each reading is compared at its own wavelength" {
  rows = aluminium(:all_faces, "81.25 a1\n81.25 a2\n81.25").rows
  expect rows.map(row => row.described()) == [
    "indexed, 2 near, -0.02 from 5 1 1, 3 3 3",
    "unexplained, 0 near, -1.00 from 5 1 1, 3 3 3",
    "unexplained, 0 near, -0.33 from 5 1 1, 3 3 3",
  ]
  expect rows.map(row => row.spacing.to_fixed(5)) == ["0.77936", "0.78130", "0.78001"]
}

test "only a reading that's marked b is compared at Kβ" {
  expect aluminium(:all_faces, "34.75 b\n34.75\n19.25 b").rows.map(row => row.described()) == [
    "indexed, 1 near, -0.01 from 3 1 1",
    "forbidden, 0 near, -0.08 from 3 0 0, 2 2 1",
    "unexplained, 0 near, -0.86 from 2 0 0",
  ]
}

test "Kβ reaches families that are past the end of the list" {
  // The list ends at 511 and 333. For Kβ, 520 is at 67.78 mm and 440 at 76.52.
  expect aluminium(:all_faces, "76.5 b\n67.8 b\n85 b").rows.map(row => row.described()) == [
    "indexed, 1 near, -0.02 from 4 4 0",
    "forbidden, 0 near, 0.02 from 5 2 0, 4 3 2",
    "unexplained, 0 near, 8.48 from 4 4 0",
  ]
  expect aluminium(:all_faces, "19.25\n76.5 b").letters() == "P A B C F"
}

test "a cell with an empty list may index a Kβ reading" {
  rows = compared(cube(0.75), :primitive, "68.15 b\n68.15").rows
  expect rows.map(row => row.described()) == ["indexed, 1 near, -0.00 from 1 0 0", "unexplained"]
}

test "a forbidden reading's families are P's, and an indexed one's are the centring's" {
  // A lowers the cube's symmetry, so that 200 and 020 are two families.
  expect aluminium(:a_face, "22.40").rows[0].described()
    == "indexed, 2 near, 0.02 from 2 0 0, 0 2 0"
  expect aluminium(:body, "34.85").rows[0].described()
    == "forbidden, 0 near, 0.02 from 3 0 0, 2 2 1"
}

test "a cell with no allowed rings has no nearest, unless P's is near" {
  rows = compared(cube(1.0), :body, "50.46\n30").rows
  expect rows.map(row => row.described()) == ["forbidden, 0 near, 0.02 from 1 0 0", "unexplained"]
}

test "the mean miss is of the indexed readings alone, whichever way they miss" {
  comparison = aluminium(:body, "19.30\n22.38\n32.60\n39.15\n41.25\n30")
  expect Verdict.all.map(verdict => comparison.count(verdict)) == [3, 2, 1]
  expect comparison.mean_miss()?.to_fixed(3) == "0.011"
  expect aluminium(:body, "19.30").mean_miss() is none
}

fn Comparison.letters(self) -> Text { @fits.map(centring => centring.letter).join(" ") }

test "the centrings that fit don't depend on the one that's given" {
  given = each(Centring.primitive, Centring.body, Centring.all_faces)
  expect aluminium(given, "19.30\n22.38").letters() == "P A B C F"
  expect aluminium(given, "19.30\n30").letters() == ""
}

test "a centring fits if it allows any triple of a near family, and not just its name" {
  // This is 110. A allows 011 alone of its kind, B 101 and C 110.
  expect aluminium(:primitive, "15.62").letters() == "P A B C I"
}

test "R fits only on axes where it's accepted" {
  // The reading is 003, whatever γ is.
  (gamma, letters) = each((120.0, "P C R"), (120.0001, "P C"), (60.0, "P C"))
  expect compared(Cell([2.0, 2.0, 17.06], [90.0, 90.0, gamma]), :primitive, "7.79").letters()
    == letters
}
