// The command: reads the options, saves the film and prints the list of reflections, or
// compares them with the rings that were measured.
import cli
import io
import ./arguments
import ./bragg { Beam }
import ./camera { Camera }
import ./comparison { Comparison, Measurements }
import ./exposure { Exposure }
import ./failure { Failure }
import ./files
import ./film
import ./listing
import ./options { Options, default_tolerance }
import ./readings
import ./report
import ./setup { is_r_on_other_axes, set_up }

fn run(options: Options) {
  // The film and the list are both of all the cell's families, in the camera that was asked for.
  claim before film.write_ppm(camera, exposure, _) {
    camera.radius == options.radius
      and set_up(options) returns experiment
      and identical(exposure, Exposure(camera, experiment.families()))
  }

  claim before listing.write(experiment, camera, families, _) {
    camera.radius == options.radius
      and set_up(options) returns asked
      and identical(experiment, asked)
      and identical(families, experiment.families())
  }

  // So is the comparison, which is with the measurements that were read.
  claim before report.write(experiment, camera, families, comparison, _) {
    camera.radius == options.radius
      and set_up(options) returns asked
      and identical(experiment, asked)
      and identical(families, experiment.families())
      and last read_measurements returned some(measured)
      and Comparison(experiment, camera, families, measured) returns made
      and identical(comparison, made)
  }

  claim if succeeds { film.write_ppm returned _ }
  claim if succeeds {
    if options.measured is none { listing.write returned _ } else { report.write returned _ }
  }

  // The film is saved where --out says, and not over the list.
  claim before io.save_or_print(path, _) {
    identical(path, some(options.out.path()))
      and files.is_standard_output(options.out.path()) returned false
  }

  claim if succeeds { io.save_or_print returned _ }

  // No file is written but the film and the standard output, and neither is the measured file.
  claim never uses files except [files.read, io.save_or_print]
  claim before io.save_or_print(_, _) {
    if options.measured is some(file) {
      io.is_same_file(options.out.path(), file.path()) returned false
    }
  }

  claim before io.with_stdout(_) {
    if options.measured is some(file) { files.is_standard_output(file.path()) returned false }
  }

  // If errors are going there, standard error is closed before the save.
  claim before io.save_or_print(_, _) {
    if options.measured is some(file) {
      files.is_standard_error(file.path()) returned false or files.close_standard_error called
    }
  }

  // There's never a film or a list for R on axes that it isn't defined on.
  claim if is_r_on_other_axes(options) {
    fails :bad_input(_) and io.save_or_print never called and io.with_stdout never called
  }

  experiment = set_up(options)
  files.protect_standard_output(options.out.path())

  camera = Camera { radius: options.radius }
  measurements = read_measurements(options, camera, experiment.beam)
  if options.measured is some(file) { files.protect_measured(file.path(), options.out.path()) }

  families = experiment.families()
  compared = measurements.map(
    measured => Comparison(experiment, camera, families, measured)
  ) catch too_many {
    fail Failure.bad_input("{too_many} at Kβ: check --kb, or leave out the readings marked b")
  }

  // The film comes first, so that it's saved even if the list's reader stops early, as `head` does.
  files.save_film(options.out.path(), camera, Exposure(camera, families))

  if compared is some(comparison) {
    io.with_stdout(add => report.write(experiment, camera, families, comparison, add)) catch e {
      fail Failure.write_failed("the comparison is incomplete: {e}")
    }
  } else {
    io.with_stdout(add => listing.write(experiment, camera, families, add)) catch e {
      fail Failure.write_failed("the list is incomplete: {e}")
    }
  }
}

// Returns none without --measured.
fn read_measurements(options: Options, camera: Camera, beam: Beam) -> Measurements? {
  claim if succeeds and result is some(measurements) {
    measurements.tolerance == (options.tolerance else 0.1)
  }

  // No reading is lost between the parser and the comparison.
  claim if succeeds and result is some(measurements) {
    last readings.parse returned in_file and identical(measurements.readings, in_file)
  }

  contents = files.read_measured((try options.measured).path())
  parsed = readings.parse(contents, camera, beam) catch e {
    fail Failure.bad_input("--measured: {e}")
  }

  Measurements { readings: parsed, tolerance: options.tolerance else default_tolerance }
}

fn main() -> u8 {
  // Once the options are read, each message waits for a check that it isn't going to the measured
  // file.
  claim never uses Log except [cli.report, files.print_message]
  claim never uses Stderr
  claim before cli.report(_) { cli.read<Options> never returned _ }
  claim before files.print_message(_) {
    any cli.read<Options>(_, _, _, _, _) returned options {
      if options.measured is some(file) { files.is_standard_error(file.path()) returned false }
    }
  }

  options = cli.read<Options>("debye", reject_repeats: true) catch e {
    return cli.report(arguments.clarified(e))
  }

  run(options) catch failure { return files.report(failure, options.measured?.path()) }
  0
}
