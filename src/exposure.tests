import ./samples { copper, cube, families_of }

const large = Camera { radius: 57.3 }

// The exposure at a family's Kα1 ring, halfway between its rings, and at its Kα2 ring.
fn across(exposure: Exposure, camera: Camera, family: Family) -> [F64; 3] {
  first = camera.arc(family.doublet.alpha1)
  second = camera.arc(family.doublet.alpha2 else panic("it has both rings"))
  [F64(exposure.at(first)), F64(exposure.at((first + second) / 2.0)), F64(exposure.at(second))]
}

test "a doublet is one line at a low angle, and two at a high one" {
  families = families_of(cube(4.05), :all_faces)
  exposure = Exposure(large, families)
  [alpha1, between, alpha2] = across(exposure, large, families[0])
  expect between > alpha2 and between > 0.9 * alpha1

  [high_alpha1, gap, high_alpha2] = across(exposure, large, families[families.size - 1])
  expect gap == 0.0 and high_alpha1 == 1.0 and high_alpha2 == 0.5
}

test "rings that stand apart are exposed in proportion to their multiplicities" {
  camera = Camera { radius: 500.0 }
  families = families_of(cube(3.16), :body)
  exposure = Exposure(camera, families)
  for family in families {
    [alpha1, _, alpha2] = across(exposure, camera, family)
    expect alpha1.is_near(F64(family.multiplicity()) / 48.0, 1e-6)
    expect alpha2.is_near(F64(family.multiplicity()) / 96.0, 1e-6)
  }
}

test "the exposures of families with one spacing add up" {
  // 333 and 511 make 32 together, and 422 has 24.
  families = families_of(cube(4.05), :all_faces)
  exposure = Exposure(large, families)
  expect "{families[8].leader}" == "4 2 2"
  expect across(exposure, large, families[8])[0].is_near(24.0 / 32.0, 1e-6)
}

test "a Kα2 ring whose sine is above one leaves no mark" {
  families = families_of(cube(0.772), :primitive)
  exposure = Exposure(large, families)
  ring = large.arc(families[0].doublet.alpha1)
  expect families.size == 1 and exposure.at(ring) == 1.0
  for at, level in exposure.levels {
    expect level == 0.0 or (F64(at) / samples_per_mm).is_near(ring, 0.5)
  }
}

test "a ring at 90 degrees is on the film, and no rings leave it blank" {
  expect Exposure(large, families_of(cube(copper.alpha1 / 2.0), :primitive)).at(large.arc(pi / 2.0))
    == 1.0
  expect Exposure(large, []).levels.all(level => level == 0.0)
}
