// The printed comparison of random films, against the slow model.
import server/scenarios
import ./centring { Centring }
import ./command { Command }
import ./comparison_check { Model, Names, draw_readings }
import ./list_check { read_entries }
import ./main { with_tool }
import ./miller { Hkl }
import ./samples { Shape, setup_of }
import ./textbook { Setup }

test "each shape and centring is compared as the slow model does it" with scenarios {
  set_time_limit(120s)
  compare_each_with_model(kb: none)
}

test "films with Kβ lines are compared as the slow model does it" with scenarios {
  set_time_limit(120s)

  // About half of the families that this reaches aren't listed.
  compare_each_with_model(kb: 1.8123)
}

fn compare_each_with_model(kb: F64?) {
  (shape, centring) = (each(Shape.all), each(Centring.all))
  if centring is :rhombohedral and shape is not :hexagonal { return }

  // This doublet is wide, so that many families have a ring at only one or two wavelengths.
  setup = Setup { ..setup_of(shape.cell(), centring), ka1: 2.2897, ka2: 2.4, kb, radius: 2.5 }
  with_tool(() => expect_as_in_model(setup, 7 * Int(shape) + Int(centring)))
}

// Compares films of random readings, at a fine tolerance and a coarse one.
fn expect_as_in_model(setup: Setup, seed: Int) {
  command = Command { ..Command.of_setup(setup), kb: setup.kb.map(kb => "{kb}") }
  listed = listed_names(setup)
  reached = Names {
    allowed: listed_names(setup.at_shortest()),
    as_p: listed_names(Setup { ..setup.at_shortest(), centring: "P" }),
  }

  for film, tolerance in [0.002, 0.02, 0.02, 0.3] {
    readings = draw_readings(setup, reached.as_p, tolerance, 4 * seed + film)
    measured = readings.map(reading => "{reading.arc} {reading.mark}").join("\n")
    printed = Command { ..command, tolerance: "{tolerance}" }.compare(measured).stdout
    expect printed.lines()[6..].map(line => line.words().list().join(" "))
      == Model { setup, listed, reached, readings, tolerance }.lines()
  }
}

fn listed_names(setup: Setup) -> List<Hkl> {
  read_entries(Command.of_setup(setup).run().stdout).map(entry => entry.name)
}
