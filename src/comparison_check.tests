// A slow model of the printed comparison, by the textbook's formulas. It calls none of the program,
// and takes only the families' names from its lists.
import math { pi }
import random
import ./miller { Hkl }
import ./textbook { Setup, two_theta }

// `mark` is a1, a2, b or empty.
pub data Measured { arc: F64, mark: Text }

// The families in the list for a cell's own centring, and for P.
pub data Names { allowed: List<Hkl>, as_p: List<Hkl> }

pub data Model {
  setup: Setup,
  listed: List<Hkl>,
  reached: Names,  // by the shortest wavelength
  readings: List<Measured>,
  tolerance: F64,
}

// Most are around the rings that the cell would have as P, and the rest are anywhere.
pub fn draw_readings(setup: Setup, names: [Hkl], tolerance: F64, seed: Int) -> List<Measured> {
  marks: List<Text> = if setup.kb is none { ["a1", "a2", ""] } else { ["a1", "a2", "", "b", "b"] }
  var rng = random.new(seed), readings = List<Measured>()
  for _ in 0..1 + rng.below(6) {
    mark = marks[rng.below(marks.size)]
    anywhere = pi * setup.radius * rng.float()
    ring = ring_at(setup, names[rng.below(names.size)], mark) else anywhere
    arc = if rng.below(8) == 0 { anywhere } else { ring + 2.4 * tolerance * (rng.float() - 0.5) }
    readings.push(Measured { arc: arc.clamp(0.01, pi * setup.radius), mark })
  }

  readings
}

fn wavelength(setup: Setup, mark: Str) -> F64 {
  match mark {
    "a1" => setup.ka1
    "a2" => setup.ka2
    "b" => setup.kb else panic("b needs Kβ")
    else => (2.0 * setup.ka1 + setup.ka2) / 3.0
  }
}

fn ring_at(setup: Setup, triple: Hkl, mark: Str) -> F64? {
  (try two_theta(wavelength(setup, mark), setup.spacing(triple))) * setup.radius
}

fn Model.miss(self, reading: Measured, triple: Hkl) -> F64? {
  reading.arc - (try ring_at(@setup, triple, reading.mark))
}

fn Model.is_near(self, reading: Measured, triple: Hkl) -> Bool {
  @miss(reading, triple) is some(miss) and miss.abs() <= @tolerance
}

fn Model.indexes(self, centring: Str, readings: [Measured]) -> Bool {
  triples = Setup { ..@setup.at_shortest(), centring }.reflections()
  readings.all(reading => triples.any(triple => @is_near(reading, triple)))
}

fn Model.verdict(self, reading: Measured) -> Text {
  if @indexes(@setup.centring, [reading]) { return "indexed" }
  if @indexes("P", [reading]) { "forbidden" } else { "unexplained" }
}

fn Model.nearest(self, reading: Measured, names: [Hkl]) -> Hkl? {
  with_rings = names.filter(name => @miss(reading, name) is not none)
  try with_rings.min_by(name => (@miss(reading, name)?.abs() else 0.0, -@setup.spacing(name)))
}

fn Model.share_ring(self, name: Hkl, other: Hkl) -> Bool {
  (@setup.spacing(name) / @setup.spacing(other) - 1.0).abs() <= 1e-12
}

fn Model.in_order(self, names: [Hkl]) -> List<Text> {
  var sorted = copy names
  sorted.sort_with((a, b) => {
    if @share_ring(a, b) {
      (a.h, a.k, a.l) > (b.h, b.k, b.l)
    } else {
      @setup.spacing(a) > @setup.spacing(b)
    }
  })

  sorted.map(name => "\{{name.h} {name.k} {name.l}}")
}

fn Model.row(self, reading: Measured) -> Text {
  verdict = @verdict(reading)
  names = if verdict == "forbidden" { @reached.as_p } else { @reached.allowed }
  var miss = "-", families = "-"
  if @nearest(reading, names) is some(nearest) and @miss(reading, nearest) is some(mm) {
    miss = "+{mm.to_fixed(2)}".replace("+-", "-").replace("-0.00", "+0.00")
    families = @in_order(names.filter(name => @share_ring(name, nearest))).join(" ")
  }

  spacing = wavelength(@setup, reading.mark) / 2.0 / (reading.arc / @setup.radius / 2.0).sin()
  beam = if reading.mark.is_empty() { "mean" } else { reading.mark }
  near = @reached.allowed.count(name => @is_near(reading, name))
  "{reading.arc.to_fixed(2)} {beam} {spacing.to_fixed(5)} {verdict} {miss} {near} {families}"
}

fn Model.tally(self) -> Text {
  verdicts = @readings.map(reading => @verdict(reading))
  counts = ["indexed", "forbidden", "unexplained"].map(verdict => {
    "{verdicts.count(each => each == verdict)} {verdict}"
  })

  indexed = @readings.filter(reading => @verdict(reading) == "indexed")
  misses =
    indexed.filter_map(reading => @miss(reading, try @nearest(reading, @reached.allowed))?.abs())
  if misses.is_empty() { return counts.join(", ") }
  "{counts.join(", ")}; mean miss {(misses.sum() / F64(misses.size)).to_fixed(3)} mm"
}

fn Model.fits(self) -> Text {
  is_hexagonal = @setup.lengths[0] == @setup.lengths[1] and @setup.angles == [90.0, 90.0, 120.0]
  fitting = ["P", "A", "B", "C", "I", "F", "R"].filter(letter => {
    (letter != "R" or is_hexagonal) and @indexes(letter, @readings)
  })

  if fitting.is_empty() { "none" } else { fitting.join(" ") }
}

fn Model.unseen(self) -> Text {
  unseen = @listed.filter(name => {
    arc = ring_at(@setup, name, "a1") else panic("a listed family has a Kα1 ring")
    arc >= 2.5
      and @readings.any(reading => arc <= reading.arc)
      and not @readings.any(reading => @is_near(reading, name))
  })

  if unseen.is_empty() { return "none" }
  "{unseen.size}: {@in_order(unseen).first_items(10).join(" ")}"
}

// The lines below the header, with single spaces between their words.
pub fn Model.lines(self) -> List<Text> {
  @readings.map(reading => @row(reading))
    + ["", "Lines {@tally()}", "Fits {@fits()}", "Unseen {@unseen()}"]
}
