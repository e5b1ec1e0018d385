import ./samples { copper, cube, families_of, right_angled, small_camera }

// Puts the families' rings at round numbers, so that a miss can be exact.
fn placed(families: [Family], arcs: [Arc]) -> Rings {
  var sorted = List<Ring>()
  for at, arc in arcs { sorted.push(Ring { arc, family: families[at] }) }
  Rings { sorted }
}

fn Rings.described(self, arc: Arc) -> Text {
  nearest = @nearest(arc) else return "none"
  "{nearest.miss.to_fixed(2)} from {nearest.names.map(name => "{name}").join(", ")}"
}

test "a ring is near up to the tolerance exactly, either way" {
  families = families_of(cube(4.0))
  rings = placed(families, [10.0, 10.5, 11.0, 20.0])
  expect rings.near(10.5, 0.5).map(ring => ring.arc) == [10.0, 10.5, 11.0]
  expect rings.near(10.5, 0.499_999_999).map(ring => ring.arc) == [10.5]
  expect rings.near(each(1.0, 15.0, 30.0), 0.5).is_empty()
}

test "the nearest ring may be far off, and of two equally near it's the wider spacing" {
  families = families_of(cube(4.0))
  rings = placed(families, [10.0, 11.0, 20.0])
  expect rings.described(1.0) == "-9.00 from 1 0 0"
  expect rings.described(10.5) == "0.50 from 1 0 0"
  expect rings.described(10.500_000_001) == "-0.50 from 1 1 0"
  expect rings.described(90.0) == "70.00 from 1 1 1"
}

test "families that share a ring are all named, from either side of it" {
  families = families_of(cube(4.0))
  rings = Rings(families, small_camera, copper.alpha1)
  expect rings.described(35.0) == "-0.29 from 3 0 0, 2 2 1"
  expect rings.described(36.0) == "0.71 from 3 0 0, 2 2 1"
}

test "spacings share a ring only if they agree to one part in 10¹²" {
  (c, names) = each((4.000_000_000_003, "1 0 0, 0 0 1"), (4.000_000_000_005, "0 0 1"))
  families = families_of(right_angled([4.0, 4.0, c]))
  expect Rings(families, small_camera, copper.alpha1).described(11.0) == "-0.10 from {names}"
}

test "a ring exists only where the sine at its own wavelength is at most one" {
  // The only family's sine is 0.9991 for Kα1, 0.9999 unsplit and 1.0016 for Kα2.
  families = families_of(cube(0.771))
  (component, nearest) = each(
    (bragg.Component.alpha1, "2.47 from 1 0 0"),
    (bragg.Component.unsplit, "0.82 from 1 0 0"),
    (bragg.Component.alpha2, "none"),
  )
  wavelength = copper.wavelength(component) else panic("every beam has Kα")
  expect Rings(families, small_camera, wavelength).described(90.0) == nearest
}
