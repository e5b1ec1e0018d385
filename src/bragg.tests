import ./samples { copper }

test "silicon's 111 and 533 are at their published angles" {
  low = copper.doublet(3.13552) else panic("111 diffracts")
  expect (2.0 * low.alpha1.to_degrees()).is_near(28.442, 0.002)
  expect low.alpha2 is some(near) and (2.0 * near.to_degrees()).is_near(28.514, 0.002)

  high = copper.doublet(0.8282) else panic("533 diffracts")
  expect (2.0 * high.alpha1.to_degrees()).is_near(136.89, 0.01)
  expect high.alpha2 is some(far) and (2.0 * far.to_degrees()).is_near(137.62, 0.01)
}

test "the rings go one at a time as the spacing falls below half a wavelength" {
  expect copper.doublet(0.7722) is some(both) and both.alpha2 is not none
  expect copper.doublet(0.7721) is some(single) and single.alpha2 is none
  expect copper.doublet(0.77028) is none
}

test "a sine of one gives 90 degrees, even if it was rounded up" {
  spacing = each(0.770281, 0.770281.nextafter(0.0))
  expect copper.doublet(spacing) is some(doublet) and doublet.alpha1.to_degrees() == 90.0
}

test "both angles obey Bragg's law, and Kα2's is never the smaller" (excess: u16, split: u8) {
  beam = Beam { alpha1: 1.5, alpha2: 1.5 + F64(split).powi(7) * F64.epsilon() / 100.0 }
  spacing = 0.9 + F64(excess) / 100.0
  doublet = beam.doublet(spacing) else panic("Kα1 diffracts")
  alpha2 = doublet.alpha2 else panic("Kα2 diffracts")
  expect (2.0 * spacing * doublet.alpha1.sin()).is_near(beam.alpha1, 1e-12)
  expect (2.0 * spacing * alpha2.sin()).is_near(beam.alpha2, 1e-12)
  expect alpha2 >= doublet.alpha1
}
