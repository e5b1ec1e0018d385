// The options and measured files that the command refuses, and the nearest that it accepts.
import server/scenarios { CommandResult, read_file, read_file_bytes, run_command, write_file }
import ./command { Command, aluminium, iron }
import ./main { with_tool }

test "bad input is refused, with the reason" with scenarios {
  (command, reason) = each(
    (Command { ..iron, centring: "Q" }, "--centring has to be one of P, A, B, C, I, F and R"),
    (Command { ..iron, lengths: "0 3 3" }, "--lengths: has to be from 0.001"),
    (Command { ..iron, lengths: "3 0.00099 3" }, "--lengths: has to be from 0.001"),
    (Command { ..iron, ka2: "1000001" }, "--ka2: has to be from 0.001 to 1,000,000"),
    (Command { ..iron, angles: "90 90 0.0017" }, "those angles make no cell"),
    (Command { ..iron, angles: "90 180 90" }, "--angles: has to be above 0 and below 180"),
    (Command { ..iron, angles: "120 120 120" }, "those angles make no cell"),
    (Command { lengths: aluminium.lengths, angles: "120 120 120" }, "those angles make no cell"),
    (Command { ..iron, ka1: "nan" }, "--ka1 has to be a number"),
    (Command { ..iron, ka2: "1.5" }, "--ka2 can't be shorter than --ka1"),
    (Command { ..iron, kb: "1.392218" }, "--kb needs --measured"),
    (Command { ..iron, tolerance: "0.1" }, "--tolerance needs --measured"),
    (Command { ..iron, radius: "0" }, "--radius: has to be from 1 to 10,000 mm"),
    (Command { ..iron, radius: "0.99" }, "--radius: has to be from 1 to 10,000 mm"),
    (Command { ..iron, radius: "10001" }, "--radius: has to be from 1 to 10,000 mm"),
    (Command { ..iron, lengths: "104 104 105" }, "over 20,000,000 triples"),
    (Command { ..iron, lengths: "286 286 286" }, "over 20,000,000 triples"),
  )
  with_tool(() => {
    result = command.run()
    expect result.exit_code == 2 and result.stdout == "" and result.stderr.contains(reason)
    expect read_file_bytes("film.ppm") is none
  })
}

test "input at the ends of its ranges is accepted" with scenarios {
  (command, found) = each(
    (
      Command { ..iron, lengths: "0.001 0.001 0.001", ka1: "0.001", ka2: "0.001" },
      "18 reflections in 2 families",
    ),
    (
      Command { ..iron, lengths: "1e6 1e6 1e6", ka1: "1e6", ka2: "1e6" },
      "18 reflections in 2 families",
    ),
    (
      Command { ..iron, lengths: "1e6 0.001 0.001", ka1: "1e6", ka2: "1e6" },
      "2 reflections in 1 family",
    ),
    (
      Command { ..iron, lengths: "0.001 0.001 0.001", ka1: "1e6", ka2: "1e6" },
      "0 reflections in 0 families",
    ),
    (Command { ..iron, angles: "90 90 0.0019" }, "20 reflections in 7 families"),
  )
  with_tool(() => {
    result = Command { ..command, radius: "1" }.run()
    expect result.exit_code == 0 and result.stdout.contains("Found   {found}\n")
  })
}

test "a wrong count of lengths or angles is reported, wherever the option is" with scenarios {
  (name, other) = each(("--lengths", "--angles 90 90 90"), ("--angles", "--lengths 3 3 3"))
  (count, value) = (each(0..=5), each("60", "-60", "-.6e2"))
  var options: List<Text> = [other, "--centring P", "-o film.ppm", "--ka1=99 --ka2=99 --radius=1"]
  options.insert(each(0..=4), name + " {value}".repeat(count))
  with_tool(() => {
    result = run_command(options.join(" "))
    if count != 3 {
      expect result == CommandResult {
        exit_code: 2,
        stderr: "debye: {name} needs three numbers (see --help)\n",
      }

      expect read_file_bytes("film.ppm") is none
    } else if value == "60" {
      expect result.exit_code == 0 and result.stderr == ""
    } else {
      expect result.exit_code == 2 and result.stderr.starts_with("debye: {name}: has to be ")
    }
  })
}

test "any option that's given twice is refused, even with the same value" with scenarios {
  once = Command { ..iron, measured: "rings.txt", kb: "1.392218", tolerance: "0.05" }.line()
  (again, name) = each(
    ("--lengths 2.8665 2.8665 2.8665", "--lengths"),
    ("--angles 90 90 90", "--angles"),
    ("--centring I", "--centring"),
    ("--ka1 1.540562", "--ka1"),
    ("--ka2 1.54439", "--ka2"),
    ("--kb 1.392218", "--kb"),
    ("--radius=28.65", "--radius"),
    ("--out film.ppm", "--out"),
    ("-o film.ppm", "--out"),
    ("-oother.ppm", "--out"),
    ("--measured rings.txt", "--measured"),
    ("--tolerance 0.05", "--tolerance"),
  )
  command = each("{once} {again}", "{again} {once}")
  with_tool(() => {
    write_file("rings.txt", "19.25\n26.65\n")
    expect run_command(command)
      == CommandResult { exit_code: 2, stderr: "debye: {name} was given twice (see --help)\n" }
    expect read_file_bytes("film.ppm") is none and read_file_bytes("other.ppm") is none
  })
}

test "a second --measured is refused, and both files are kept" with scenarios {
  once = Command { ..iron, out: each("film.ppm", "left"), measured: "left" }
  with_tool(() => {
    write_file("left", "19.25\n26.65\n")
    write_file("right", "22.38\n")
    result = run_command("{once.line()} --measured right")
    expect result.exit_code == 2 and result.stdout == "" and result.stderr.contains("--measured")
    expect read_file("left") == "19.25\n26.65\n" and read_file("right") == "22.38\n"
    expect read_file_bytes("film.ppm") is none
  })
}

// Calcite's cell, in settings that R isn't defined on, and slightly off the one that it is.
fn unfit_for_r() -> Command {
  (lengths, angles) = each(
    ("6.375 6.375 6.375", "46.08 46.08 46.08"),
    ("4.99 4.99 17.06", "90 90 60"),
    ("17.06 4.99 4.99", "120 90 90"),
    ("4.99 17.06 4.99", "90 120 90"),
    ("4.99 4.991 17.06", "90 90 120"),
    ("4.99 4.99 17.06", "90.0001 90 120"),
    ("4.99 4.99 17.06", "90 89.9999 120"),
    ("4.99 4.99 17.06", "90 90 120.0001"),
    ("4.99 4.99 17.06", "90 90 120.000000000001"),
  )
  Command { lengths, angles }
}

test "R on any but hexagonal axes is refused, and --out is left alone" with scenarios {
  command = Command { ..unfit_for_r(), centring: "R" }
  refused = CommandResult {
    exit_code: 2,
    stderr: "debye: R needs hexagonal axes, with a = b and angles of 90, 90 and 120: a cell on rhombohedral axes is given as P\n",
  }

  with_tool(() => {
    expect command.run() == refused
    expect read_file_bytes("film.ppm") is none

    write_file("film.ppm", "old")
    expect command.run() == refused
    expect read_file_bytes("film.ppm") is some(kept) and kept == "old".bytes
  })
}

test "the other centrings are accepted on axes where R is refused" with scenarios {
  command = Command { ..unfit_for_r(), centring: each("P", "A", "B", "C", "I", "F"), radius: "1" }
  with_tool(() => {
    result = command.run()
    expect result.exit_code == 0 and result.stderr == ""
  })
}

test "bad measurements are refused, with the reason, and --out is left alone" with scenarios {
  (command, measured, reason) = each(
    (
      aluminium,
      "# read across the hole, and not halved\n38.60\n99.20\n",
      "line 3: an arc has to be from",
    ),
    (aluminium, "19.30\r\n\r\n22.38 c\r\n", "line 3: expected an arc"),
    (aluminium, "# wire\r19.25\r\n\r22.38\n26.65 x\r", "line 5: expected an arc"),
    (aluminium, "# no filter\n19.25\n17.30 b\n", "line 3: a reading that's marked b needs --kb"),
    (Command { ..aluminium, kb: "0.001" }, "17.30 b\n", "over 20,000,000 triples to search at Kβ"),
    (Command { ..aluminium, kb: "0.01392218" }, "19.25\n17.30 b\n", "20,000,000 triples"),
    (aluminium, "# nothing yet\n", "there are no readings"),
    (aluminium, "19.30\n".repeat(1001), "line 1001: that's over 1,000 readings"),
    (Command { ..aluminium, measured: "missing.txt" }, "19.30\n", "couldn't read --measured"),
    (Command { ..aluminium, measured: "." }, "19.30\n", "couldn't read --measured"),
    (
      Command { ..aluminium, tolerance: "0.00099" },
      "19.30\n",
      "--tolerance: has to be from 0.001 to 10 mm",
    ),
    (
      Command { ..aluminium, tolerance: "10.01" },
      "19.30\n",
      "--tolerance: has to be from 0.001 to 10 mm",
    ),
    (Command { ..aluminium, kb: "0.00099" }, "19.30\n", "--kb: has to be from 0.001 to 1,000,000"),
    (Command { ..aluminium, kb: "1000001" }, "19.30\n", "--kb: has to be from 0.001 to 1,000,000"),
    (
      Command { ..aluminium, kb: "1.540562" },
      "19.25\n17.30 b\n",
      "--kb has to be shorter than --ka1",
    ),
    (Command { ..aluminium, kb: "1.541" }, "19.30\n", "--kb has to be shorter than --ka1"),
    (Command { ..aluminium, out: "rings.txt" }, "19.30\n22.38\n", "--out is the measured file"),
    (Command { ..aluminium, out: "./rings.txt" }, "19.30\n22.38\n", "--out is the measured file"),
  )
  with_tool(() => {
    write_file("film.ppm", "old")
    result = command.compare(measured)
    expect result.exit_code == 2 and result.stdout == "" and result.stderr.contains(reason)
    expect read_file_bytes("film.ppm") is some(kept) and kept == "old".bytes
  })
}
