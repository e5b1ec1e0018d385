// Every use that the command makes of a file, and the checks that keep one from damaging another.
//
// Readings are typed by hand, so none of a run's three outputs may reach the measured file.
// `protect_measured` refuses a run that would send the film or the standard output there, and
// silences Stet's runtime if errors are going there. `report` holds back the command's own message.
// The claims on `run` and `main` say that each check comes before its write.
import exec
import io
import net
import system
import ./camera { Camera }
import ./exposure { Exposure }
import ./failure { Failure }
import ./film

pub fn read_measured(measured: Path) -> List<u8> {
  io.read(measured) catch e { fail Failure.bad_input("couldn't read --measured: {e}") }
}

// Call this after the file is read and before anything is written. It may close standard error, and
// /dev/stderr may be the name that --measured was given.
pub fn protect_measured(measured: Path, out: Path) {
  // If there's no telling what --out is, it isn't safe to save there.
  is_out = io.is_same_file(out, measured) catch e { fail save_failure(e) }
  if is_out {
    fail Failure.bad_input("--out is the measured file: give the film its own")
  }

  if is_standard_output(measured) {
    fail Failure.bad_input("the comparison is going to the measured file: give it its own")
  }

  // The runtime has messages of its own, as when a save is denied, and only this stops those. It
  // comes last, since --out may be /dev/stderr too.
  if is_standard_error(measured) { close_standard_error() }
}

// Prints the failure's message, unless that would add it to the measured file. It returns the exit
// code either way.
pub fn report(failure: Failure, measured: Path?) -> u8 {
  if measured is some(path) and is_standard_error(path) { return failure.exit_code() }
  print_message(failure)
}

fn print_message(failure: Failure) -> u8 {
  io.report(failure.exit_code(), "debye: {system.unquoted_line(failure.message())}")
}

// Fails if the film would be saved over what's printed.
pub fn protect_standard_output(out: Path) {
  if is_standard_output(out) {
    fail Failure.bad_input("--out is the file that the list is going to: give each its own")
  }
}

pub fn save_film(out: Path, camera: Camera, exposure: Exposure) {
  io.save_or_print(out, add => film.write_ppm(camera, exposure, add)) catch e {
    fail save_failure(e)
  }
}

fn save_failure(error: io.Error) -> Failure { :write_failed("couldn't save the film: {error}") }

fn is_standard_output(path: Path) -> Bool { is_ordinary_file_of("/dev/stdout", path) }
fn is_standard_error(path: Path) -> Bool { is_ordinary_file_of("/dev/stderr", path) }

// Only an ordinary file can be damaged by a second use, so a pipe or a terminal doesn't count. If
// either can't be looked at, that's left for its read or write to report.
fn is_ordinary_file_of(stream: Path, path: Path) -> Bool {
  (io.stat(path)?.kind is some(:file) and io.is_same_file(path, stream)) catch _ { false }
}

// Whatever is written to it afterwards is dropped.
fn close_standard_error() {
  if Exec.standard_stream(:error) is :ok(stream) { Net.close(stream) }
}
