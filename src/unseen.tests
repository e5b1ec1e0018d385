import ./cell { Cell }
import ./readings
import ./samples { cube, families_of, right_angled, small_camera, unfiltered_copper }

fn unseen_in(cell: Cell, measured: Str) -> Text {
  parsed = readings.parse(measured, small_camera, unfiltered_copper)
  unseen = Unseen(families_of(cell), small_camera, unfiltered_copper, parsed, 0.1)
  "{unseen.count}: {unseen.first_names.map(name => "{name}").join(", ")}"
}

test "a family is unseen if it's near no reading, up to the largest" {
  // The first rings are at 11.10, 15.80, 19.49 and 22.65 mm.
  expect unseen_in(cube(4.0), "22.4\n15.75") == "2: 1 0 0, 1 1 1"
  expect unseen_in(cube(4.0), "11.1") == "0: "
}

test "a ring inside the exit hole doesn't count as unseen" {
  // The rings are at 1.47, 2.94 and 4.42 mm.
  expect unseen_in(right_angled([30.0, 0.5, 0.5]), "5") == "2: 2 0 0, 3 0 0"
}

test "a reading sees a family only at its own wavelength, but Kα1's arc decides what's in range" {
  // The only family is at 74.34 mm for Kα1, 74.51 unsplit and 74.86 for Kα2.
  expect unseen_in(cube(0.8), each("74.4 a1", "74.55", "74.9 a2", "74.3 a2")) == "0: "
  expect unseen_in(cube(0.8), each("74.4 a2", "74.9", "74.55 a1")) == "1: 1 0 0"
}

test "a Kβ reading sees a family too, and may be the largest" {
  // The first rings are at 11.10, 15.80 and 19.49 mm for Kα1, and 10.02, 14.25 and 17.54 for Kβ.
  expect unseen_in(cube(4.0), "10.0 b\n17.55 b") == "1: 1 1 0"
  expect unseen_in(cube(4.0), "10.0\n15.85 b") == "2: 1 0 0, 1 1 0"
}

test "ten unseen families are named, and a shared ring is put in order before the cut" {
  // Here h00 shares its ring with 0 2h 0. The first reading is 010, so the cut is after 2 2 0,
  // whose ring 1 4 0 shares.
  expect unseen_in(right_angled([4.0, 8.0, 0.5]), "5.53\n26")
    == "11: 1 0 0, 0 2 0, 1 1 0, 1 2 0, 0 3 0, 1 3 0, 2 0 0, 0 4 0, 2 1 0, 2 2 0"
}
