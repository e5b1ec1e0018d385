// The developed film strip, as a PPM picture of it lying on a light box.
part proofs/film

import shading { Rgb, exp, random, rgb, smoothstep, white }
import ./bragg { bragg_angle }
import ./camera { Camera, film_width }
import ./cell { Length }
import ./exposure { Exposure }
import ./pattern { Experiment }

const pixels_per_mm = 10.0

// The light that clear film lets through.
const film_base = rgb(0.66, 0.72, 0.78)

// Densities are natural logarithms of how much the silver dims the light.
const strongest_density: F32 = 4.6
const grain_density: F32 = 0.05

// Below 1, this keeps weak rings visible beside strong ones.
const contrast: F32 = 0.8

// Passes the picture to `add` a row at a time.
pub fn write_ppm<E>(camera: Camera, exposure: Exposure, add: fn([u8]) fails E) {
  (width, height) = (pixels(camera.film_length()), pixels(film_width))
  add("P6\n{width} {height}\n255\n")
  for row in 0..height {
    y = centre_of(row) - film_width / 2.0
    var bytes = List<u8>()
    for column in 0..width {
      grain = random(row * width + column)
      color = color_at(camera, exposure, centre_of(column), y, grain)
      bytes.extend(color.opaque().to_packed().le_bytes()[..3])
    }

    add(bytes)
  }
}

fn pixels(mm: F64) -> Int {
  (mm * pixels_per_mm).round().to_int() else panic("a film has a finite size")
}

fn centre_of(pixel: Int) -> F64 { (F64(pixel) + 0.5) / pixels_per_mm }

// `grain` is a random number from 0 to 1.
fn color_at(camera: Camera, exposure: Exposure, x: F64, y: F64, grain: F32) -> Rgb {
  level = exposure.at(camera.arc_through(x, y))
  density = strongest_density * level.pow(contrast) + grain_density * grain

  from_hole = F32(camera.distance_from_hole(x, y))
  half_pixel = F32(0.5 / pixels_per_mm)
  white.mix(film_base * exp(-density), smoothstep(-half_pixel, half_pixel, from_hole))
}

// A ring is drawn only when its sin θ is at most one: any point that differs from a blank film's is
// within half a millimetre of such a ring, of a reflection that the centring allows.
pub proof fn draws_only_real_rings(
  experiment: Experiment,
  camera: Camera,
  x: F64,
  y: F64,
  grain: F32,
) {
  claim if experiment.families() returns families
      and color_at(camera, Exposure(camera, families), x, y, grain) returns color
      and color_at(camera, Exposure(camera, []), x, y, grain) returns blank
      and not identical(color, blank) {
    any family in families {
      is_on_ring(camera, experiment.beam.alpha1, family.spacing, camera.arc_through(x, y))
        or is_on_ring(camera, experiment.beam.alpha2, family.spacing, camera.arc_through(x, y))
    }
  }

  if experiment.families() returns families
      and color_at(camera, Exposure(camera, families), x, y, grain) returns color
      and color_at(camera, Exposure(camera, []), x, y, grain) returns blank
      and not identical(color, blank) {
    (exposed, unexposed, arc) =
      (Exposure(camera, families), Exposure(camera, []), camera.arc_through(x, y))

    // The blank film has no exposure here. The other differs from it, so it has some.
    exposure.exposed_only_near_rings(exposed, camera, families, arc)
    exposure.exposed_only_near_rings(unexposed, camera, [], arc)
    no_exposure_adds_no_density(exposed.at(arc))
    no_exposure_adds_no_density(unexposed.at(arc))
    prove exposed.at(arc) != 0.0
    if families.first_where(each => exposure.has_ring_near(camera, each.doublet, arc, 0.5))
        is some(family) {
      doublet_is_on_ring(camera, experiment.beam, family.spacing, family.doublet, arc)
    }
  }
}

spec fn is_on_ring(camera: Camera, wavelength: Length, spacing: F64, arc: F64) -> Bool {
  wavelength / (2.0 * spacing) <= 1.000_000_000_001
    and (2.0 * bragg_angle(wavelength, spacing) * camera.radius - arc).abs() <= 0.5
}
