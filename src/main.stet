// The command: reads the options, saves the film and prints the list of reflections, or
// compares them with the rings that were measured.
import cli
import exec
import io
import net
import system
import ./arguments
import ./bragg { Beam }
import ./camera { Camera, Radius }
import ./cell { Angle, Cell, Length }
import ./centring { Centring }
import ./comparison { Comparison, Measurements }
import ./exposure { Exposure }
import ./film
import ./listing
import ./pattern { Experiment }
import ./readings
import ./report
import ./rings { Tolerance }

const default_tolerance = 0.1

// Lists a unit cell's powder reflections, and draws its Debye-Scherrer film.
data Options {
  lengths: (Length, Length, Length),  // the cell's edges, in ångströms
  angles: (Angle, Angle, Angle),      // the cell's angles, in degrees
  centring: Centring,                 // P, A, B, C, I, F, or R on hexagonal axes
  ka1: Length,                        // the Kα1 wavelength, in ångströms
  ka2: Length,                        // the Kα2 wavelength, in ångströms
  kb: Length?,                        // the Kβ wavelength, in ångströms, for readings marked b
  radius: Radius,                     // the camera's radius, in millimetres
  out: cli.File,                      // where to save the film, as a PPM picture
  measured: cli.File?,                // arcs measured on a real film, to compare with the cell
  tolerance: Tolerance?,              // how far a reading may miss a ring, in mm (default 0.1)
}
  where ka1 <= ka2, "--ka2 can't be shorter than --ka1",
    kb is not some(length) or length < ka1, "--kb has to be shorter than --ka1",
    kb is none or measured is not none, "--kb needs --measured",
    tolerance is none or measured is not none, "--tolerance needs --measured"

Options is cli.Cli {
  lengths as "--lengths A B C",
  angles as "--angles ALPHA BETA GAMMA",
  centring as "--centring LETTER",
  ka1 as "--ka1 LENGTH",
  ka2 as "--ka2 LENGTH",
  kb as "--kb LENGTH",
  radius as "--radius MM",
  out as "-o --out FILE",
  measured as "--measured FILE",
  tolerance as "--tolerance MM"
}

// Each case holds the message for the user.
type Failure = bad_input(Text) | write_failed(Text)

fn set_up(options: Options) -> Experiment {
  // Each option ends up where its name says.
  claim if succeeds {
    (result.cell.lengths[0], result.cell.lengths[1], result.cell.lengths[2]) == options.lengths
      and (result.cell.angles[0], result.cell.angles[1], result.cell.angles[2]) == options.angles
      and result.centring == options.centring
      and (result.beam.alpha1, result.beam.alpha2) == (options.ka1, options.ka2)
      and result.beam.beta == options.kb
  }

  // R is refused on other axes.
  claim if options.centring is :rhombohedral and not options.has_axes_for_r(5.1e-13) {
    fails :bad_input(_)
  }

  // Its axes are no reason to refuse any other centring, or R where they fit.
  claim if options.centring is not :rhombohedral or options.has_axes_for_r(4.9e-13) {
    succeeds == options.is_searchable()
  }

  (a, b, c) = options.lengths
  (alpha, beta, gamma) = options.angles
  unit_cell = Cell([a, b, c], [alpha, beta, gamma]) catch _ {
    fail Failure.bad_input(
      "those angles make no cell: each has to be less than the other two together, and their sum less than 360"
    )
  }

  if not options.centring.is_defined_on(unit_cell) {
    fail Failure.bad_input(
      "R needs hexagonal axes, with a = b and angles of 90, 90 and 120: a cell on rhombohedral axes is given as P"
    )
  }

  Experiment(unit_cell, options.centring, Beam {
    alpha1: options.ka1,
    alpha2: options.ka2,
    beta: options.kb,
  }) catch _ {
    fail Failure.bad_input(
      "that's over {pattern.max_triples.with_commas()} triples to search: are the lengths and wavelengths all in ångströms?"
    )
  }
}

spec fn Options.has_axes_for_r(self, tolerance: F64) -> Bool {
  (a, b, c) = @lengths
  (alpha, beta, gamma) = @angles
  cell.are_near_hexagonal([a, b, c], [alpha, beta, gamma], tolerance)
}

// Whether the angles make a cell, and it doesn't have too many triples.
spec fn Options.is_searchable(self) -> Bool {
  (a, b, c) = @lengths
  (alpha, beta, gamma) = @angles
  Cell([a, b, c], [alpha, beta, gamma]) returns unit_cell
    and Experiment(unit_cell, @centring, Beam { alpha1: @ka1, alpha2: @ka2 }) returns _
}

fn run(options: Options) {
  // The film and the list are both of all the cell's families, in the camera that was asked for.
  claim before film.write_ppm(camera, exposure, _) {
    camera.radius == options.radius
      and set_up(options) returns experiment
      and identical(exposure, Exposure(camera, experiment.families()))
  }

  claim before listing.write(experiment, camera, families, _) {
    camera.radius == options.radius
      and set_up(options) returns asked
      and identical(experiment, asked)
      and identical(families, experiment.families())
  }

  // So is the comparison, which is with the measurements that were read.
  claim before report.write(experiment, camera, families, comparison, _) {
    camera.radius == options.radius
      and set_up(options) returns asked
      and identical(experiment, asked)
      and identical(families, experiment.families())
      and last read_measurements returned some(measured)
      and Comparison(experiment, camera, families, measured) returns made
      and identical(comparison, made)
  }

  claim if succeeds { film.write_ppm returned _ }
  claim if succeeds {
    if options.measured is none { listing.write returned _ } else { report.write returned _ }
  }

  // The film is saved where --out says, and not over the list.
  claim before io.save_or_print(path, _) {
    identical(path, some(options.out.path())) and is_lists_file(options.out.path()) returned false
  }

  claim if succeeds { io.save_or_print returned _ }

  // No file is written but the film and the standard output, and neither is the measured file.
  claim never uses files except [files.read, io.save_or_print]
  claim before io.save_or_print(_, _) {
    if options.measured is some(file) {
      io.is_same_file(options.out.path(), file.path()) returned false
    }
  }

  claim before io.with_stdout(_) {
    if options.measured is some(file) { is_lists_file(file.path()) returned false }
  }

  // If errors are going there, standard error is closed before the save.
  claim before io.save_or_print(_, _) {
    if options.measured is some(file) {
      is_errors_file(file.path()) returned false or close_standard_error called
    }
  }

  // There's never a film or a list for R on axes that it isn't defined on.
  claim if options.centring is :rhombohedral and not options.has_axes_for_r(5.1e-13) {
    fails :bad_input(_) and io.save_or_print never called and io.with_stdout never called
  }

  experiment = set_up(options)
  if is_lists_file(options.out.path()) {
    fail Failure.bad_input("--out is the file that the list is going to: give each its own")
  }

  camera = Camera { radius: options.radius }
  measurements = read_measurements(options, camera, experiment.beam)

  // Stet's runtime has messages of its own, as when a save is denied, and only this stops those. It
  // can't come sooner, since /dev/stderr may be the name that --measured or --out was given.
  if options.are_errors_going_to_measured() { close_standard_error() }

  families = experiment.families()
  compared = measurements.map(
    measured => Comparison(experiment, camera, families, measured)
  ) catch _ {
    fail Failure.bad_input(
      "that's over {pattern.max_triples.with_commas()} triples to search at Kβ: check --kb, or leave out the readings marked b"
    )
  }

  // The film comes first, so that it's saved even if the list's reader stops early, as `head` does.
  exposure = Exposure(camera, families)
  io.save_or_print(options.out.path(), add => film.write_ppm(camera, exposure, add)) catch e {
    fail Failure.write_failed("couldn't save the film: {e}")
  }

  if compared is some(comparison) {
    io.with_stdout(add => report.write(experiment, camera, families, comparison, add)) catch e {
      fail Failure.write_failed("the comparison is incomplete: {e}")
    }
  } else {
    io.with_stdout(add => listing.write(experiment, camera, families, add)) catch e {
      fail Failure.write_failed("the list is incomplete: {e}")
    }
  }
}

// Returns none without --measured. It fails if the run's output would change the measured file.
fn read_measurements(options: Options, camera: Camera, beam: Beam) -> Measurements? {
  claim if succeeds and result is some(measurements) {
    measurements.tolerance == (options.tolerance else 0.1)
  }

  // No reading is lost between the parser and the comparison.
  claim if succeeds and result is some(measurements) {
    last readings.parse returned in_file and identical(measurements.readings, in_file)
  }

  path = (try options.measured).path()
  contents = io.read(path) catch e { fail Failure.bad_input("couldn't read --measured: {e}") }
  parsed = readings.parse(contents, camera, beam) catch e {
    fail Failure.bad_input("--measured: {e}")
  }

  // If there's no telling what --out is, it isn't safe to save there.
  is_out = io.is_same_file(options.out.path(), path) catch e {
    fail Failure.write_failed("couldn't save the film: {e}")
  }

  if is_out {
    fail Failure.bad_input("--out is the measured file: give the film its own")
  }

  if is_lists_file(path) {
    fail Failure.bad_input("the comparison is going to the measured file: give it its own")
  }

  Measurements { readings: parsed, tolerance: options.tolerance else default_tolerance }
}

fn is_lists_file(path: Path) -> Bool { is_ordinary_file_of("/dev/stdout", path) }
fn is_errors_file(path: Path) -> Bool { is_ordinary_file_of("/dev/stderr", path) }

fn Options.are_errors_going_to_measured(self) -> Bool {
  @measured is some(file) and is_errors_file(file.path())
}

// Only an ordinary file can be damaged by a second use, so a pipe or a terminal doesn't count. If
// either can't be looked at, that's left for its read or write to report.
fn is_ordinary_file_of(stream: Path, path: Path) -> Bool {
  (io.stat(path)?.kind is some(:file) and io.is_same_file(path, stream)) catch _ { false }
}

// Whatever is written to it afterwards is dropped.
fn close_standard_error() {
  if Exec.standard_stream(:error) is :ok(stream) { Net.close(stream) }
}

// A wrong count of lengths or angles shifts the arguments after it, so it's the mistake to report.
fn clarified(error: cli.Error) -> cli.Error {
  option = arguments.miscounted_option(Env.args().map(argument => "{argument}")) else return error
  cli.invalid("debye", "{system.unquoted_line(option)} needs three numbers")
}

fn report_error(exit_code: u8, message: Str) -> u8 {
  io.report(exit_code, "debye: {system.unquoted_line(message)}")
}

fn main() -> u8 {
  // Once the options are read, each message waits for a check that it isn't going to the measured
  // file.
  claim never uses Log except [cli.report, report_error]
  claim never uses Stderr
  claim before cli.report(_) { cli.read<Options> never returned _ }
  claim before report_error(_, _) {
    any cli.read<Options>(_, _, _, _, _) returned options {
      if options.measured is some(file) { is_errors_file(file.path()) returned false }
    }
  }

  options = cli.read<Options>("debye", reject_repeats: true) catch e {
    return cli.report(clarified(e))
  }

  run(options) catch failure {
    (exit_code, message) = match failure {
      :bad_input(message) => (u8(2), message)
      :write_failed(message) => (u8(1), message)
    }

    if options.are_errors_going_to_measured() { return exit_code }
    return report_error(exit_code, message)
  }

  0
}
