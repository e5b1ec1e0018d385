// One millimetre of this camera's film is one degree of 2θ.
const standard = Camera { radius: 360.0 / tau }

test "a millimetre is a degree in the standard camera" {
  expect standard.arc(22.5.to_radians()).is_near(45.0, 1e-9)
  expect standard.arc_through(each(45.0, 135.0), 0.0).is_near(45.0, 1e-9)
  expect standard.arc_through(each(250.0, 290.0), 0.0).is_near(160.0, 1e-9)
}

test "the holes are where the beam leaves and enters" {
  expect standard.distance_from_hole(each(90.0, 270.0), 0.0).is_near(-2.5, 1e-9)
  expect standard.distance_from_hole(each(87.0, 273.0), 4.0).is_near(2.5, 1e-9)
}

test "every ray of a cone lands on that cone's ring" {
  camera = Camera { radius: each(28.65, 95.0) }
  two_theta = F64(each(5, 40, 90, 130, 175)).to_radians()
  azimuth = F64(each(0, 20, 160, 200, 340)).to_radians()

  // The beam goes along `forward`, and the camera's axis along `up`.
  forward = two_theta.cos()
  (side, up) = (two_theta.sin() * azimuth.cos(), two_theta.sin() * azimuth.sin())
  x = (side.atan2(forward) + tau / 4.0).floor_mod(tau) * camera.radius
  y = up * camera.radius / side.hypot(forward)
  expect camera.arc_through(x, y).is_near(camera.arc(two_theta / 2.0), 1e-9)
}
