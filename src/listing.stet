// The printed list of reflections.
import ./camera { Camera }
import ./pattern { Experiment, Family }

const triples_per_line = 8

// Passes the list to `add` a piece at a time, since a large cell's runs to many megabytes.
pub fn write<E>(experiment: Experiment, camera: Camera, families: [Family], add: fn([u8]) fails E) {
  add(heading(experiment, camera, families))
  if families.is_empty() { return }
  add("\n" + row("family", ["d/Å", "θ1/°", "θ2/°", "arc1/mm", "arc2/mm", "mult"]))
  for family in families { add(entry(family, camera)) }
}

pub fn heading(experiment: Experiment, camera: Camera, families: [Family]) -> Text {
  [a, b, c] = experiment.cell.lengths
  [alpha, beta, gamma] = experiment.cell.angles
  kb = experiment.beam.beta.map(length => ", Kβ = {length} Å") else ""
  reflections = families.sum(family => family.multiplicity())
  """
    Cell    a = {a}, b = {b}, c = {c} Å; α = {alpha}°, β = {beta}°, γ = {gamma}°; centring {experiment.centring}
    Beam    Kα1 = {experiment.beam.alpha1} Å, Kα2 = {experiment.beam.alpha2} Å{kb}
    Camera  radius {camera.radius} mm
    Found   {reflections.with_noun("reflection", "reflections")} in {families.size.with_noun("family", "families")}

    """
}

// A family's row, with its triples below it.
fn entry(family: Family, camera: Camera) -> Text {
  doublet = family.doublet
  var text = row("\{{family.leader}}", [
    family.spacing.to_fixed(5),
    degrees(doublet.alpha1),
    doublet.alpha2.map(degrees) else "-",
    camera.arc(doublet.alpha1).to_fixed(2),
    doublet.alpha2.map(theta => camera.arc(theta).to_fixed(2)) else "-",
    "{family.multiplicity()}",
  ])
  for triples in family.members.chunks(triples_per_line) {
    text.add("    {triples.map(triple => "({triple})").join(" ")}\n")
  }

  text
}

fn degrees(radians: F64) -> Text { radians.to_degrees().to_fixed(3) }

fn row(name: Str, cells: [Text]) -> Text {
  "{name.pad_end(14)} {cells.map(cell => cell.pad_start(10)).join(" ")}\n"
}
