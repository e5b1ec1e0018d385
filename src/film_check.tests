// Reads a film's picture back, and compares it with the rings that the textbook's formulas give.
import math { pi, tau }
import ./textbook { Setup, two_theta }

// Clear film's green is in this range, whatever its grain. A hole's is 255.
const clear_from = 214
const clear_to = 222

// The exposure is worked out to within one of this many shades.
const shades = 12

// Every pixel in these rows is checked: both edges, and rows that cross, graze and miss the holes.
const rows = [0, 114, 151, 175, 192, 205, 295, 349]

// `arc` is the distance from the exit hole along the centre line, in millimetres.
data Ring { arc: F64, intensity: F64 }

// The greens of the darkest and the palest pixel that should have some shade.
data Span { darkest: u8 = 255, palest: u8 = 0 }

pub fn expect_film(ppm: [u8], setup: Setup) {
  radius = setup.radius
  width = Int((10.0 * tau * radius).round())
  pixels = ppm.strip_prefix("P6\n{width} 350\n255\n") else panic("the header is wrong")
  expect pixels.size == width * 350 * 3

  rings = rings_of(setup)
  strongest = peak(rings, radius)
  var spans = List.filled(shades + 1, Span {})
  for row in rows {
    for column in 0..width {
      (x, y) = ((F64(column) + 0.5) / 10.0, (F64(row) + 0.5) / 10.0 - 17.5)
      green = pixels[(row * width + column) * 3 + 1]
      from_hole = min((x - 0.5 * pi * radius).hypot(y), (x - 1.5 * pi * radius).hypot(y))
      if from_hole < 2.45 { expect green == 255 }
      if from_hole <= 2.55 { continue }

      // The angle between the beam and the ray from the sample to this pixel.
      around = x / radius - pi / 2.0
      arc = radius * (radius * around.sin()).hypot(y).atan2(radius * around.cos())
      level = exposure_at(rings, arc) / strongest
      expect green <= clear_to
      if level == 0.0 { expect green >= clear_from }
      if level > 0.02 { expect green < clear_from }
      if level > 0.95 { expect green < 32 }

      edit span = spans[Int(level * F64(shades))]
      span = Span { darkest: min(span.darkest, green), palest: max(span.palest, green) }
    }
  }

  // More exposure is darker, wherever on the film the two pixels are.
  for weaker in 0..=shades {
    for stronger in weaker + 2..=shades { expect spans[stronger].palest < spans[weaker].darkest }
  }
}

// Each triple adds to its own ring, so this knows nothing of families.
fn rings_of(setup: Setup) -> List<Ring> {
  var by_micron = Map<Int, F64>()
  for triple in setup.reflections() {
    for (wavelength, intensity) in [(setup.ka1, 1.0), (setup.ka2, 0.5)] {
      angle = two_theta(wavelength, setup.spacing(triple)) else continue
      by_micron.get_or_insert(Int((1000.0 * angle * setup.radius).round()), 0.0) += intensity
    }
  }

  by_micron.map((micron, intensity) => Ring { arc: F64(micron) / 1000.0, intensity })
}

// A line is 0.21 mm wide at half its height, and leaves nothing beyond half a millimetre.
fn exposure_at(rings: [Ring], arc: F64) -> F64 {
  var total = 0.0
  for ring in rings {
    away = (arc - ring.arc).abs()
    if away < 0.5 { total += ring.intensity * 0.5.pow((away / 0.106).powi(2)) }
  }

  total
}

// The greatest exposure on the film, or 1 if it's blank.
fn peak(rings: [Ring], radius: F64) -> F64 {
  var strongest = 1.0
  for step in 0..=Int(100.0 * pi * radius) {
    strongest = max(strongest, exposure_at(rings, F64(step) / 100.0))
  }

  strongest
}
