// The file of rings that were measured on a real film.
import ./bragg { Beam, Component }
import ./camera { Arc, Camera }

const max_readings = 1000
const smallest_arc = 0.01

pub data Reading { arc: Arc, component: Component }

// Each case but the first holds the number of its line in the file.
pub type BadReadings =
  | empty
  | too_many(Int)
  | malformed(Int)
  | needs_beta(Int)
  | out_of_range(line: Int, largest_arc: F64)

pub BadReadings is Shown {
  fn text(self) -> Text {
    match self {
      :empty => "there are no readings"
      :too_many(line) => "line {line}: that's over {max_readings.with_commas()} readings"
      :malformed(line) => "line {line}: expected an arc in mm, and then a1, a2, b or nothing"
      :needs_beta(line) => "line {line}: a reading that's marked b needs --kb"
      :out_of_range(line, largest_arc) => "line {line}: an arc has to be from {smallest_arc} mm to π × radius, which is about {largest_arc.to_fixed(3)} mm"
    }
  }
}

// The readings, in the file's order.
pub fn parse(contents: [u8], camera: Camera, beam: Beam) -> List<Reading> {
  var readings = List<Reading>()

  // A comment may be in any encoding. `lines` doesn't end a line at a carriage return alone.
  text = contents.utf8_lossy().replace("\r\n", "\n").replace("\r", "\n")
  for index, line in text.lines() {
    words = line.cut('#').0.words().list()
    if words.is_empty() { continue }

    line_number = index + 1
    (arc, component) = parse_words(words) else fail BadReadings.malformed(line_number)
    if beam.wavelength(component) is none { fail BadReadings.needs_beta(line_number) }
    if not (smallest_arc <= arc <= camera.largest_arc()) {
      fail BadReadings.out_of_range(line_number, camera.largest_arc())
    }

    if readings.size == max_readings { fail BadReadings.too_many(line_number) }
    readings.push(Reading { arc, component })
  }

  if readings.is_empty() { fail BadReadings.empty }
  readings
}

fn parse_words(words: [Str]) -> (F64, Component)? {
  match words {
    [arc] => (try arc.to_float(), :unsplit)
    [arc, "a1"] => (try arc.to_float(), :alpha1)
    [arc, "a2"] => (try arc.to_float(), :alpha2)
    [arc, "b"] => (try arc.to_float(), :beta)
    else => none
  }
}
