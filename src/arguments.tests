fn miscounted(line: Str) -> Text? { miscounted_option(line.words().map(word => "{word}")) }

test "a value that's joined to its option counts toward the three" {
  expect miscounted("--lengths=4.0495 --angles 90 90 90") == "--lengths"
  expect miscounted("--lengths=4 4 4") is none
}

test "a value that isn't a number counts toward the three, and is left for std/cli to report" {
  expect miscounted("--lengths 4 four - --angles 90 90 90") is none
}

test "a name is only an option when it's whole, and comes before --" {
  expect miscounted("--out=--lengths --lengthsy 4 -- --angles 90") is none
  expect miscounted("--angles 90 90 -- 90") == "--angles"
}
