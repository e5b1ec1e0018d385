import ./miller { hkl }
import ./textbook

test "spacings agree with the published ones" {
  silicon = Cell([5.4309, 5.4309, 5.4309], [90.0, 90.0, 90.0])
  expect silicon.spacing(hkl(1, 1, 1)).is_near(3.1355, 1e-4)
  expect silicon.spacing(hkl(5, 3, 3)).is_near(0.8282, 1e-4)

  quartz = Cell([4.9134, 4.9134, 5.4053], [90.0, 90.0, 120.0])
  expect quartz.spacing(hkl(1, 0, 1)).is_near(3.343, 1e-3)
  expect quartz.spacing(hkl(1, 1, 2)).is_near(1.818, 1e-3)

  baddeleyite = Cell([5.1505, 5.2116, 5.3173], [90.0, 99.23, 90.0])
  expect baddeleyite.spacing(hkl(-1, 1, 1)).is_near(3.165, 1e-3)
  expect baddeleyite.spacing(hkl(1, 1, 1)).is_near(2.841, 1e-3)
}

type Degrees = Int where 1 <= it <= 179

test "a cell is refused exactly when its angles can't meet at a corner" (
  alpha: Degrees,
  beta: Degrees,
  gamma: Degrees,
) {
  total = alpha + beta + gamma
  angles: [Angle; 3] = [F64(alpha), F64(beta), F64(gamma)]
  if total < 360 and 2 * max(alpha, max(beta, gamma)) < total {
    expect Cell([3.0, 4.0, 5.0], angles) succeeds
  } else {
    expect Cell([3.0, 4.0, 5.0], angles) fails ImpossibleAngles {}
  }
}

test "a flat cell is refused, however its cosines round" {
  expect Cell([3.0, 4.0, 5.0], [120.0, 120.0, 120.0]) fails ImpossibleAngles {}
  expect Cell([3.0, 4.0, 5.0], [10.1, 20.2, 30.3]) fails ImpossibleAngles {}
}

fn are_hexagonal_axes(lengths: [Length; 3], angles: [Angle; 3]) -> Bool {
  Cell(lengths, angles).has_hexagonal_axes()
}

// Edges are compared exactly, and angles to twelve decimal places.
test are_hexagonal_axes {
  [4.99, 4.99, 17.06], [90.0, 90.0, 120.0]                         => true
  [4.99, 4.99, 4.99], [90.0, 90.0, 120.0]                          => true
  [4.99, 4.99, 17.06], [90.0, 90.0, 120.00000000000001]            => true
  [4.99, 4.99, 17.06], [89.9999999999996, 90.0000000000004, 120.0] => true
  [4.99, 4.99, 17.06], [90.0, 90.0, 119.9999999999996]             => true
  [4.99, 4.99, 17.06], [90.0, 90.0, 120.0000000000006]             => false
  [4.99, 4.99, 17.06], [90.0, 90.0, 119.9999999999994]             => false
  [4.99, 4.99, 17.06], [90.0000000000006, 90.0, 120.0]             => false
  [4.99, 4.99, 17.06], [90.0, 89.9999999999994, 120.0]             => false
  [4.99, 4.990000000000001, 17.06], [90.0, 90.0, 120.0]            => false
  [4.99, 4.99, 17.06], [90.0, 90.0, 60.0]                          => false
  [4.99, 4.99, 4.99], [120.0, 90.0, 90.0]                          => false
  [4.99, 4.99, 4.99], [90.0, 120.0, 90.0]                          => false
}

test "the axes are hexagonal exactly when the symmetry is found in the usual setting" {
  // This goes through every float that's near the angle.
  var angles: [Angle; 3] = [90.0, 90.0, 120.0]
  at = each(0..3)
  angles[at] += F64(each(-80..=80)) * 1e-14
  cell = Cell([4.99, 4.99, 17.06], angles)
  expect cell.has_hexagonal_axes()
    == (cell.hexagonal_setting() == HexagonalSetting { a: 0, b: 1, c: 2, b_sign: 1 })
}

// Any three of these make a cell.
type Oblique = Int where 61 <= it <= 119

test "spacings agree with the triclinic formula" (
  edges: [u8; 3],
  degrees: [Oblique; 3],
  indices: [i8; 3],
) {
  triple = hkl(indices[0], indices[1], indices[2])
  if triple == hkl(0, 0, 0) { return }
  [a, b, c] = edges.map(edge => 1.0 + F64(edge) / 7.0) else panic("there are three")
  [alpha, beta, gamma] = degrees.map(angle => F64(angle)) else panic("there are three")
  expected = textbook.spacing([a, b, c], [alpha, beta, gamma], triple)
  expect Cell([a, b, c], [alpha, beta, gamma]).spacing(triple).is_near(expected, expected * 1e-11)
}

test "a cell that's only just not flat still has the right spacings" {
  // With one oblique angle, the planes across either of its edges are edge × sine apart.
  (oblique, degrees) = (each(0..3), each(0.002, 179.998))
  var angles: [Angle; 3] = [90.0, 90.0, 90.0]
  angles[oblique] = degrees
  cell = Cell([3.0, 4.0, 5.0], angles)
  for axis, triple in [hkl(1, 0, 0), hkl(0, 1, 0), hkl(0, 0, 1)] {
    expected = cell.lengths[axis] * if axis == oblique { 1.0 } else { degrees.to_radians().sin() }
    expect cell.spacing(triple).is_near(expected, expected * 1e-6)
  }
}
