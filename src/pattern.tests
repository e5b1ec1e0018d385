import ./cell { Length }
import ./samples { Shape, copper, cube, families_of, setup_of }
import ./textbook

// The first families, each with its multiplicity.
fn first_lines(cell: Cell, centring: Centring, count: Size) -> Text {
  families = families_of(cell, centring)
  families.first_items(count).map(family => "{family.leader}: {family.multiplicity()}").join(", ")
}

test "multiplicities are the textbook's" {
  expect first_lines(cube(4.05), :all_faces, 5)
    == "1 1 1: 8, 2 0 0: 6, 2 2 0: 12, 3 1 1: 24, 2 2 2: 8"
  expect first_lines(cube(3.16), :body, 9)
    == "1 1 0: 12, 2 0 0: 6, 2 1 1: 24, 2 2 0: 12, 3 1 0: 24, 2 2 2: 8, 3 2 1: 48, 4 0 0: 6"
  expect first_lines(Shape.hexagonal.cell(), :primitive, 6)
    == "0 0 1: 2, 1 0 0: 6, 0 0 2: 2, 1 0 1: 12, 1 0 2: 12, 0 0 3: 2"

  corundum = Cell([4.759, 4.759, 12.99], [90.0, 90.0, 120.0])
  expect first_lines(corundum, :rhombohedral, 5)
    == "0 0 3: 2, 1 0 1: 6, 0 1 2: 6, 1 0 4: 6, 1 1 0: 6"
}

test "hexagonal multiplicities hold with γ = 60°, or with b as the sixfold axis" {
  expect first_lines(Cell([3.2, 3.2, 5.3], [90.0, 90.0, 60.0]), :primitive, 4)
    == "0 0 1: 2, 1 1 0: 6, 0 0 2: 2, 1 1 1: 12"
  expect first_lines(Cell([3.2, 5.3, 3.2], [90.0, 120.0, 90.0]), :primitive, 4)
    == "0 1 0: 2, 1 0 0: 6, 0 2 0: 2, 1 1 0: 12"
}

test "rhombohedral multiplicities hold with an axis reversed, though the angles aren't whole" {
  siderite = Cell([5.8, 5.8, 5.8], [47.7, 132.3, 132.3])
  expect first_lines(siderite, :primitive, 3) == "-1 1 1: 2, 1 0 0: 6, 0 1 1: 6"
}

test "333 and 511 share a ring, but are two families" {
  families = families_of(cube(4.05), :all_faces)
  sharing = families.filter(family => family.spacing.is_near(4.05 / 27.0.sqrt(), 1e-9))
  expect sharing.map(family => family.multiplicity()).sorted() == [8, 24]
}

test "a family whose sine is exactly one is listed whole, with no Kα2 ring" {
  // The cube's 300 and 221 are both at the limit.
  families = families_of(cube(1.5 * copper.alpha1), :primitive)
  expect families.last_items(2).sum(family => family.multiplicity()) == 30
  expect families.last_items(2).all(family => family.doublet.alpha2 is none)
}

test "a cell that's too small has no rings, and one that's too large is refused" {
  expect families_of(cube(0.77), :primitive).is_empty()
  expect Experiment(cube(100.0), :primitive, copper) succeeds
  expect Experiment(cube(each(110.0, 1e6)), :primitive, copper) fails TooManyReflections {}
}

// Tries many more triples than could give a ring.
fn expect_textbook_families(unit_cell: Cell, centring: Centring) {
  setup = setup_of(unit_cell)
  spacing_of = Map.of(small_triples(), triple => (triple, setup.spacing(triple)))
  expected = spacing_of.keys().filter(triple => {
    textbook.is_allowed(centring.letter, triple) and 2.0 * spacing_of[triple] >= copper.alpha1
  })

  families = families_of(unit_cell, centring)
  listed = families.flat_map(family => family.members)
  expect Set.of(listed) == Set.of(expected)
  expect listed.size == expected.size
  for at, family in families {
    expect family.members.has(family.leader)
    expect family.multiplicity() == Set.of(family.members).size
    expect family.members.all(triple => spacing_of[triple].is_near(family.spacing, 1e-9))
    expect (2.0 * family.spacing * family.doublet.alpha1.sin()).is_near(copper.alpha1, 1e-9)
    expect (family.doublet.alpha2 is not none) == (2.0 * family.spacing >= copper.alpha2)
    expect at == 0 or families[at - 1].spacing >= family.spacing
  }
}

fn small_triples() -> List<Hkl> {
  var triples = List<Hkl>()
  for h in -11..=11 {
    for k in -11..=11 {
      for l in -11..=11 {
        if (h, k, l) != (0, 0, 0) { triples.push(hkl(h, k, l)) }
      }
    }
  }

  triples
}

test "each shape and centring lists just the textbook's reflections" {
  expect_textbook_families(each(Shape.all).cell(), each(Centring.all))
}

// With so few choices, edges and angles are often equal, in every position.
table Edge | length: Length {
  tiny     | 0.6
  short    | 2.9
  long     | 6.1
}

table Corner | angle: cell.Angle {
  sharp      | 60.0
  acute      | 75.0
  right      | 90.0
  obtuse     | 105.0
  wide       | 120.0
}

test "cells in unusual settings list just the textbook's reflections" (
  edges: [Edge; 3],
  corners: [Corner; 3],
  centring: Centring,
) {
  unit_cell = Cell(
    [edges[0].length, edges[1].length, edges[2].length],
    [corners[0].angle, corners[1].angle, corners[2].angle],
  ) catch cell.ImpossibleAngles {} {
    angles = corners.map(corner => corner.angle).sorted()
    expect angles.sum() == 360.0 or angles[2] == angles[0] + angles[1]
    return
  }

  expect_textbook_families(unit_cell, centring)
}

// These have indices in the hundreds, or spacings far below their edges.
test "long cells and nearly flat ones list just the textbook's reflections" {
  (lengths, angles): ([Length; 3], [cell.Angle; 3]) = each(
    ([400.0, 1.1, 0.9], [80.0, 100.0, 65.0]),
    ([0.9, 400.0, 1.1], [90.0, 90.0, 90.0]),
    ([1.7, 1.7, 400.0], [90.0, 90.0, 120.0]),
    ([9.0, 9.0, 9.0], [119.99, 119.99, 119.99]),
    ([9.0, 9.0, 4.0], [90.0, 90.0, 0.5]),
  )
  unit_cell = Cell(lengths, angles)
  (setup, families) = (setup_of(unit_cell), families_of(unit_cell))
  expect Set.of(families.flat_map(family => family.members)) == Set.of(setup.reflections())
  for family in families {
    expect family.members.all(triple => (setup.spacing(triple) / family.spacing).is_near(1.0, 1e-9))
  }
}
