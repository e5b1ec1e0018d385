// Reads a printed list back, and compares all of it with the textbook's formulas.
import ./miller { Hkl }
import ./textbook { Setup, two_theta }

// A family as it's printed. `columns` are the ones after its name.
pub data Entry { name: Hkl, columns: List<Text>, triples: List<Hkl> }

pub fn expect_list(printed: Str, setup: Setup) {
  entries = read_entries(printed)
  expected = setup.reflections()
  [a, b, c] = setup.lengths
  [alpha, beta, gamma] = setup.angles
  expect printed.lines().first_items(4) == [
    "Cell    a = {a}, b = {b}, c = {c} Å; α = {alpha}°, β = {beta}°, γ = {gamma}°; centring {setup.centring}",
    "Beam    Kα1 = {setup.ka1} Å, Kα2 = {setup.ka2} Å",
    "Camera  radius {setup.radius} mm",
    "Found   {expected.size} reflections in {entries.size.with_noun("family", "families")}",
  ]

  listed = entries.flat_map(entry => entry.triples)
  expect Set.of(listed) == Set.of(expected)
  expect listed.size == expected.size
  expect entries.map(entry => -number(entry.columns[0])).is_sorted()
  for entry in entries { expect_entry(entry, setup) }
}

pub fn read_entries(printed: Str) -> List<Entry> {
  printed.split('{').list()[1..].map(part => read_entry(part))
}

// The row has to be right for every triple under it, and not only for the one that names it.
fn expect_entry(entry: Entry, setup: Setup) {
  [spacing, theta1, theta2, arc1, arc2, multiplicity] = entry.columns else panic("a row has six")
  expect entry.triples.has(entry.name)
  expect multiplicity.to_int() == entry.triples.size
  for triple in entry.triples {
    distance = setup.spacing(triple)
    expect_rounded(spacing, distance, 5)
    expect_ring(theta1, arc1, two_theta(setup.ka1, distance), setup.radius)
    expect_ring(theta2, arc2, two_theta(setup.ka2, distance), setup.radius)
  }
}

fn expect_ring(theta: Str, arc: Str, deflection: F64?, radius: F64) {
  if deflection is some(angle) {
    expect_rounded(theta, angle.to_degrees() / 2.0, 3)
    expect_rounded(arc, angle * radius, 2)
  } else {
    expect theta == "-" and arc == "-"
  }
}

// A value that's halfway between two roundings may be printed as either.
fn expect_rounded(printed: Str, value: F64, places: Int) {
  expect printed.cut('.').1?.size == places
  expect number(printed).is_near(value, 0.501 * 0.1.powi(places))
}

// The text goes from just after a family's `{` to the next one.
fn read_entry(text: Str) -> Entry {
  (name, some(rest)) = text.cut('}') else panic("a name is closed")
  (row, some(below)) = rest.cut('\n') else panic("a row ends its line")
  Entry {
    name: read_triple(name),
    columns: row.words().map(word => "{word}"),
    triples: below.split('(').list()[1..].map(triple => read_triple(triple.cut(')').0)),
  }
}

fn read_triple(text: Str) -> Hkl {
  [some(h), some(k), some(l)] = text.words().map(word => word.to_int()) else panic("not a triple")
  Hkl { h, k, l }
}

fn number(text: Str) -> F64 { text.to_float() else panic("not a number") }
