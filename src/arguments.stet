// Finds a wrong count of lengths or angles. std/cli takes the next three arguments whatever they
// are, so its own message would be about whatever is left over.
import cli
import system

const taking_three: List<Text> = ["--lengths", "--angles"]

// A wrong count of lengths or angles shifts the arguments after it, so it's the mistake to report.
pub fn clarified(error: cli.Error) -> cli.Error {
  option = miscounted_option(Env.args().map(argument => "{argument}")) else return error
  cli.invalid("debye", "{system.unquoted_line(option)} needs three numbers")
}

// Returns the first of those options that doesn't have three values before the next option or the
// end.
fn miscounted_option(arguments: [Text]) -> Text? {
  for at, argument in arguments {
    if argument == "--" { break }  // The rest are operands.
    (name, joined_value) = argument.cut('=')
    if not taking_three.has(name) { continue }

    rest = arguments[at + 1..]
    separate_count = rest.find_where(next => is_option(next)) else rest.size
    count = if joined_value is none { separate_count } else { separate_count + 1 }
    if count != 3 { return name }
  }

  none
}

// A negative number is a value, and so is a dash alone.
fn is_option(argument: Str) -> Bool {
  argument.bytes is ['-', second, ..] and not second.is_digit() and second != '.'
}
