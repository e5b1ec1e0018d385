// Command lines, for the tests that run the real main on a simulated machine.
import server/scenarios { CommandResult, read_file_bytes, run_command, write_file }
import ./main { with_tool }
import ./textbook { Setup }

// Each option's values as they're typed, so that a test can give bad ones too. The beam is
// copper's.
pub data Command {
  lengths: Text,
  angles: Text = "90 90 90",
  centring: Text = "P",
  ka1: Text = "1.540562",
  ka2: Text = "1.54439",
  kb: Text? = none,
  radius: Text = "28.65",
  out: Text? = "film.ppm",
  measured: Text? = none,
  tolerance: Text? = none,
}

pub const iron = Command { lengths: "2.8665 2.8665 2.8665", centring: "I" }
pub const aluminium = Command { lengths: "4.0495 4.0495 4.0495", centring: "F" }

pub const mercury =
  Command { lengths: "3.4646 3.4646 6.677", angles: "90 90 120", centring: "R" }.in_chromium()

pub fn Command.in_chromium(self) -> Command { Command { ..self, ka1: "2.2897", ka2: "2.293606" } }

// This leaves out Kβ, which needs --measured.
pub fn Command.of_setup(setup: Setup) -> Command {
  Command {
    lengths: setup.lengths.map(length => "{length}").join(" "),
    angles: setup.angles.map(angle => "{angle}").join(" "),
    centring: setup.centring,
    ka1: "{setup.ka1}",
    ka2: "{setup.ka2}",
    radius: "{setup.radius}",
  }
}

pub fn Command.line(self) -> Text {
  "--lengths {@lengths} --angles {@angles} --centring {@centring} --ka1 {@ka1} --ka2 {@ka2} --radius {@radius}"
    + option("--kb", @kb)
    + option("--out", @out)
    + option("--measured", @measured)
    + option("--tolerance", @tolerance)
}

fn option(name: Str, value: Text?) -> Text { value.map(given => " {name} {given}") else "" }

pub fn Command.run(self) -> CommandResult { run_command(@line()) }

// Puts the readings in rings.txt, which the run has to leave as it was. That's the measured file,
// unless the command names another.
pub fn Command.compare(self, readings: Str) -> CommandResult {
  write_file("rings.txt", readings)
  result = Command { ..self, measured: @measured else "rings.txt" }.run()
  expect read_file_bytes("rings.txt") is some(kept) and kept == readings.bytes
  result
}

// Checks the whole printout. `found` ends the heading, and `body` is all that's below the columns'
// titles.
pub fn expect_comparison(command: Command, measured: Str, found: Str, body: Str) {
  [a, b, c] = command.lengths.words().list() else panic("there are three")
  [alpha, beta, gamma] = command.angles.words().list() else panic("there are three")
  kb = command.kb.map(length => ", Kβ = {length} Å") else ""
  expected = """
    Cell    a = {a}, b = {b}, c = {c} Å; α = {alpha}°, β = {beta}°, γ = {gamma}°; centring {command.centring}
    Beam    Kα1 = {command.ka1} Å, Kα2 = {command.ka2} Å{kb}
    Camera  radius {command.radius} mm
    Found   {found}

         arc/mm        beam         d/Å     verdict     miss/mm        near family
    {body}

    """
  with_tool(() => {
    expect command.compare(measured) == CommandResult { stdout: expected }
  })
}
