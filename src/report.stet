// The printed comparison of a cell with the measured rings.
import ./camera { Camera }
import ./centring { Centring }
import ./comparison { Comparison, Row, Verdict }
import ./listing
import ./miller { Hkl }
import ./pattern { Experiment, Family }
import ./unseen { Unseen }

pub fn write<E>(
  experiment: Experiment,
  camera: Camera,
  families: [Family],
  comparison: Comparison,
  add: fn([u8]) fails E,
) {
  add(listing.heading(experiment, camera, families))
  add("\n" + in_columns(["arc/mm", "beam", "d/Å", "verdict", "miss/mm", "near"], "family"))
  for row in comparison.rows { add(row_text(row)) }
  add("\nLines   {tally(comparison)}\n")
  add("Fits    {letters(comparison.fits)}\n")
  add("Unseen  {unseen_text(comparison.unseen)}\n")
}

fn row_text(row: Row) -> Text {
  cells: List<Text> = [
    row.reading.arc.to_fixed(2),
    row.reading.component.label,
    row.spacing.to_fixed(5),
    row.verdict.name,
    row.nearest.map(nearest => signed(nearest.miss)) else "-",
    "{row.near_count}",
  ]
  in_columns(cells, row.nearest.map(nearest => in_braces(nearest.names)) else "-")
}

fn tally(comparison: Comparison) -> Text {
  counts = Verdict.all.map(verdict => "{comparison.count(verdict)} {verdict.name}").join(", ")
  miss = comparison.mean_miss() else return counts
  "{counts}; mean miss {miss.to_fixed(3)} mm"
}

fn letters(centrings: [Centring]) -> Text {
  if centrings.is_empty() { return "none" }
  centrings.map(centring => centring.letter).join(" ")
}

fn unseen_text(unseen: Unseen) -> Text {
  if unseen.count == 0 { "none" } else { "{unseen.count}: {in_braces(unseen.first_names)}" }
}

fn signed(miss: F64) -> Text {
  size = miss.abs().to_fixed(2)
  if miss < 0.0 and size != "0.00" { "-{size}" } else { "+{size}" }
}

expect [0.0, -0.0, -0.0049, -0.0051, 27.384].map(signed)
  == ["+0.00", "+0.00", "+0.00", "-0.01", "+27.38"]

fn in_braces(names: [Hkl]) -> Text { names.map(name => "\{{name}}").join(" ") }

fn in_columns(cells: [Text], last: Str) -> Text {
  "{cells.map(cell => cell.pad_start(11)).join(" ")} {last}\n"
}
