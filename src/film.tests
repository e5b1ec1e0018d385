import math { pi }
import ./cell { Cell }
import ./centring { Centring }
import ./film_check { expect_film }
import ./samples { Shape, copper, cube, families_of, setup_of }

// Tungsten's lines have these values of h² + k² + l², and these multiplicities.
const tungsten_edge = 3.165
const tungsten_lines = [(2, 12), (4, 6), (6, 24), (8, 12), (10, 24), (12, 8), (14, 48), (16, 6)]

// Clear film's green is above this, and the middle of the faintest ring's is below it.
const clear = 205

data Picture { width: Int, pixels: List<u8> }

fn ppm_of(cell: Cell, centring: Centring, camera: Camera) -> List<u8> {
  var bytes = List<u8>()
  write_ppm(camera, Exposure(camera, families_of(cell, centring)), piece => bytes.extend(piece))
  bytes
}

fn tungsten_film(camera: Camera) -> Picture {
  bytes = ppm_of(cube(tungsten_edge), :body, camera)
  width = (20.0 * pi * camera.radius).to_int() else panic("it's finite")
  pixels = bytes.strip_prefix("P6\n{width} 350\n255\n") else panic("the header is wrong")
  expect pixels.size == width * 350 * 3
  Picture { width, pixels }
}

// The pixel at this many millimetres from the left end and from the centre line.
fn Picture.green(self, x: F64, y: F64) -> u8 {
  (some(column), some(row)) =
    ((x * 10.0).floor().to_int(), (y * 10.0 + 175.0).floor().to_int()) else panic("they're finite")
  @pixels[(row * @width + column.floor_mod(@width)) * 3 + 1]
}

fn two_theta(squares: Int, wavelength: F64) -> F64 {
  2.0 * (wavelength * F64(squares).sqrt() / (2.0 * tungsten_edge)).asin()
}

test "there's an arc wherever a cone meets the film, and nowhere else" {
  radius = 28.65
  film = tungsten_film(Camera { radius })
  angles = tungsten_lines.flat_map(((squares, _)) => {
    [two_theta(squares, copper.alpha1), two_theta(squares, copper.alpha2)]
  })

  for y in [-17.45, -6.05, 3.05, 12.05] {
    for column in 0..film.width {
      x = (F64(column) + 0.5) / 10.0
      around = x / radius - pi / 2.0
      angle = (radius * around.sin()).hypot(y).atan2(radius * around.cos())
      nearest_mm =
        angles.map(ring => (ring - angle).abs() * radius).min() else panic("there are rings")
      if nearest_mm < 0.06 { expect film.green(x, y) < clear }
      if nearest_mm > 0.5 { expect clear < film.green(x, y) < 255 }
    }
  }

  // The exit and entry holes.
  for x in [45.0, 135.0] {
    expect film.green(x, 2.3) == 255 and film.green(x, 2.7) < 255
  }
}

test "a greater multiplicity is darker, and high angles show two rings with Kα2 the paler" {
  radius = 57.3
  film = tungsten_film(Camera { radius })
  exit_hole = pi * radius / 2.0
  greens = tungsten_lines.map(((squares, multiplicity)) => {
    (multiplicity, film.green(exit_hole + two_theta(squares, copper.alpha1) * radius, 0.0))
  })

  for (stronger, dark) in greens {
    for (weaker, pale) in greens {
      if stronger > weaker { expect dark < pale }
    }
  }

  for squares in [12, 14, 16] {
    first = exit_hole + two_theta(squares, copper.alpha1) * radius
    second = exit_hole + two_theta(squares, copper.alpha2) * radius
    expect film.green(first, 0.0)
      < film.green(second, 0.0)
      < film.green((first + second) / 2.0, 0.0)
  }
}

test "each shape's film has the textbook's rings and no others, in cameras of many sizes" {
  (shape, centring, radius) = each(
    (Shape.cubic, Centring.all_faces, 1.0),
    (:cubic, :primitive, 90.0),
    (:hexagonal, :rhombohedral, 57.3),
    (:tetragonal, :body, 45.0),
    (:rhombohedral, :primitive, 19.1),
    (:orthorhombic, :a_face, 28.65),
    (:monoclinic, :c_face, 35.0),
    (:triclinic, :b_face, 12.7),
  )
  cell = shape.cell()
  expect_film(ppm_of(cell, centring, Camera { radius }), setup_of(cell, centring, radius))
}
