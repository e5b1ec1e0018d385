import ./samples { copper, small_camera, unfiltered_copper }

fn parsed(contents: [u8]) -> Text {
  readings = parse(contents, small_camera, unfiltered_copper)
  readings.map(reading => "{reading.arc} {reading.component.label}").join(", ")
}

test "readings keep the file's order, and may repeat" {
  expect parsed("68.70 a1\n19.3\n69.10 a2\n19.3") == "68.7 a1, 19.3 mean, 69.1 a2, 19.3 mean"
}

test "a measured file may have blank lines, comments, tabs and Windows line ends" {
  expect parsed("# wire\r\n\r\n \t\r\n\t88.05\ta1\t\r\n28.5#a2 # 3\r\n") == "88.05 a1, 28.5 mean"
}

test "a measured file may have a byte-order mark, and a comment that isn't UTF-8" {
  expect parsed("\u{feff}19.3\n") == "19.3 mean"
  expect parsed(concat(["19.3 # 2.33 ", [u8(0xc5)], "\n22.4 a1"])) == "19.3 mean, 22.4 a1"
}

test "a malformed reading is refused, with its line" {
  line =
    each("a1", "19,3", "19.3a1", "19.3 A1", "19.3 mean", "19.3 22.4", "19.3 a1 a2", "nan", "inf")
  expect parsed("# wire\n\n22.38\n{line}\nworse\n") fails BadReadings.malformed(4)
}

test "a reading may be marked b, in lower case and with no other mark" {
  expect parsed("17.30 b\n19.25\n20.10\tb# faint") == "17.3 b, 19.25 mean, 20.1 b"
  expect parsed(each("17.3 B", "17.3b", "17.3 b1", "17.3 a1 b", "b")) fails BadReadings.malformed(1)
}

test "a reading that's marked b is refused unless the beam has Kβ" {
  expect parse("19.25 # b\n\n17.30 b", small_camera, copper) fails BadReadings.needs_beta(3)
}

test "an arc is from 0.01 to π × radius" {
  largest = 90.00662952534756
  expect parsed("0.01\n{largest}") == "0.01 mean, {largest} mean"

  arc = each("0.00999", "0", "-19.3", "90.0066295253476", "1e300")
  expect parsed("22.38\n{arc} a1") fails BadReadings.out_of_range(2, _)
}

test "there are 1 to 1,000 readings" {
  expect parsed(each("", "\n", "# 19.3\n")) fails BadReadings.empty
  expect parse("19.3\n\n".repeat(1000), small_camera, unfiltered_copper).size == 1000
  expect parsed("19.3\n\n".repeat(1001)) fails BadReadings.too_many(2001)
}

test "any bytes are either read or refused" (contents: List<u8>) {
  // Random bytes are seldom a reading, so they're also tried as the comment after one.
  start = each("", "17.3 b #")
  readings = parse(concat([start, contents]), small_camera, unfiltered_copper) catch _ { return }
  expect readings.all(reading => 0.01 <= reading.arc <= 90.01)
}

table LineEnd     | characters: Str {
  line_feed       | "\n"
  carriage_return | "\r"
  windows_pair    | "\r\n"
}

type Hundredths = Int where 1 <= it <= 9000

// A line of a measured file. It's blank if it has neither a reading nor a comment.
data Line { reading: (Hundredths, Component)?, comment: List<u8>?, end: LineEnd }

fn Line.expected(self) -> Reading? {
  (hundredths, component) = try @reading
  Reading { arc: F64(hundredths) / 100.0, component }
}

fn file_of(lines: [Line]) -> List<u8> {
  var file = List<u8>()
  for line in lines {
    if line.expected() is some(reading) {
      file.extend("{reading.arc}")
      if reading.component is not :unsplit { file.extend(" {reading.component.label}") }
    }

    if line.comment is some(comment) {
      file.push('#')
      file.extend(comment.filter(byte => byte != '\n' and byte != '\r'))
    }

    // Without this space, the two lines' ends would be Windows' pair.
    if file.ends_with("\r") and line.end is :line_feed { file.push(' ') }
    file.extend(line.end.characters)
  }

  file
}

test "every reading that's written is read, however the lines end" (lines: List<Line>) {
  written = lines.filter_map(line => line.expected())
  file = file_of(lines)
  contents = each(file[..], file.trim_end())  // The last line needn't have an end.
  if written.is_empty() {
    expect parse(contents, small_camera, unfiltered_copper) fails BadReadings.empty
  } else {
    expect parse(contents, small_camera, unfiltered_copper) == written
  }
}

test "a bad reading's number counts every line before it" (earlier: List<Line>, later: List<Line>) {
  contents = concat([file_of(earlier), "26.65 x{each(LineEnd.all).characters}", file_of(later)])
  expect parsed(contents) fails BadReadings.malformed(line_number)
    and line_number == earlier.size + 1
}
