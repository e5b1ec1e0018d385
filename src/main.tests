// These tests run the real main on a simulated machine.
import server/scenarios {
  CommandResult, read_file, read_file_bytes, run_command, set_disk_fault, write_file,
}
import ./centring { Centring }
import ./command { Command, aluminium, iron, mercury }
import ./comparison_check { Model, Names, draw_readings }
import ./film_check { expect_film }
import ./list_check { expect_list, read_entries }
import ./miller { Hkl }
import ./samples { Shape, setup_of }
import ./textbook { Setup }

fn with_tool(scene: fn()) { scenarios.run(main, autostart: false, scene) }

// Runs the command, which has to succeed, and compares what it makes with the textbook.
fn expect_textbook_run(setup: Setup) {
  result = run_command(Command { ..Command.of_setup(setup), out: none }.line() + " -o film.ppm")
  expect result.exit_code == 0 and result.stderr == ""
  expect_list(result.stdout, setup)
  expect_film(read_file_bytes("film.ppm") else panic("no film was saved"), setup)
}

// No two edges or angles are equal, so a mix-up of the axes changes the answer.
test "each centring of a triclinic cell but R is as in the textbook" with scenarios {
  (centring, radius) = each(("P", 4.0), ("A", 4.5), ("B", 5.0), ("C", 5.5), ("I", 6.0), ("F", 6.5))
  setup = Setup { lengths: [1.7, 2.1, 2.6], angles: [77.0, 98.5, 107.3], centring, radius }
  with_tool(() => expect_textbook_run(setup))
}

test "R is as in the textbook if its angles are hexagonal to twelve places" with scenarios {
  angles = each([90.0, 90.0, 120.0], [90.00000000000001, 89.9999999999996, 120.0000000000004])
  setup = Setup { lengths: [2.6, 2.6, 5.9], angles, centring: "R", radius: 7.0 }
  with_tool(() => expect_textbook_run(setup))
}

test "each shape of cell is as in the textbook, in chromium radiation" with scenarios {
  setup = Setup { ..setup_of(each(Shape.all).cell()), ka1: 2.2897, ka2: 2.293606, radius: 4.2 }
  with_tool(() => expect_textbook_run(setup))
}

test "a ring that only Kα1 has is as in the textbook, in a real camera" with scenarios {
  setup = Setup { lengths: [1.543, 1.1, 0.9], angles: [90.0, 90.0, 90.0], radius: 35.0 }
  with_tool(() => expect_textbook_run(setup))
}

test "the list has each family's spacing, angles, multiplicity and triples" with scenarios {
  // Here 200 has a sine of exactly one for Kα1, and so no ring for Kα2.
  expected = """
    Cell    a = 2, b = 2, c = 2 Å; α = 90°, β = 90°, γ = 90°; centring F
    Beam    Kα1 = 2 Å, Kα2 = 2.01 Å
    Camera  radius 28.65 mm
    Found   14 reflections in 2 families

    family                d/Å       θ1/°       θ2/°    arc1/mm    arc2/mm       mult
    \{1 1 1}           1.15470     60.000     60.500      60.00      60.50          8
        (1 1 1) (1 1 -1) (1 -1 1) (1 -1 -1) (-1 1 1) (-1 1 -1) (-1 -1 1) (-1 -1 -1)
    \{2 0 0}           1.00000     90.000          -      90.01          -          6
        (2 0 0) (0 2 0) (0 0 2) (0 0 -2) (0 -2 0) (-2 0 0)

    """
  with_tool(() => {
    expect Command { lengths: "2 2 2", centring: "f", ka1: "2", ka2: "2.01" }.run()
      == CommandResult { stdout: expected }
  })
}

test "a cell with no rings gives a blank film, which replaces the last one" with scenarios {
  with_tool(() => {
    expect Command { ..iron, radius: "5" }.run().exit_code == 0
    expect_textbook_run(Setup { lengths: [0.5, 0.6, 0.7], angles: [90.0; 3], radius: 4.0 })
  })
}

test "a cell with no rings is not an error" with scenarios {
  with_tool(() => {
    result = Command { ..iron, lengths: "0.5 0.5 0.5" }.run()
    expect result.exit_code == 0 and result.stdout.ends_with("0 reflections in 0 families\n")
  })
}

test "bad input is refused, with the reason" with scenarios {
  (command, reason) = each(
    (Command { ..iron, centring: "Q" }, "--centring has to be one of P, A, B, C, I, F and R"),
    (Command { ..iron, lengths: "0 3 3" }, "--lengths: has to be from 0.001"),
    (Command { ..iron, lengths: "3 0.00099 3" }, "--lengths: has to be from 0.001"),
    (Command { ..iron, ka2: "1000001" }, "--ka2: has to be from 0.001 to 1,000,000"),
    (Command { ..iron, angles: "90 90 0.0017" }, "those angles make no cell"),
    (Command { ..iron, angles: "90 180 90" }, "--angles: has to be above 0 and below 180"),
    (Command { ..iron, angles: "120 120 120" }, "those angles make no cell"),
    (Command { ..iron, ka1: "nan" }, "--ka1 has to be a number"),
    (Command { ..iron, ka2: "1.5" }, "--ka2 can't be shorter than --ka1"),
    (Command { ..iron, kb: "1.392218" }, "--kb needs --measured"),
    (Command { ..iron, tolerance: "0.1" }, "--tolerance needs --measured"),
    (Command { ..iron, radius: "0" }, "--radius: has to be from 1 to 10,000 mm"),
    (Command { ..iron, radius: "0.99" }, "--radius: has to be from 1 to 10,000 mm"),
    (Command { ..iron, radius: "10001" }, "--radius: has to be from 1 to 10,000 mm"),
    (Command { ..iron, lengths: "104 104 105" }, "over 20,000,000 triples"),
    (Command { ..iron, lengths: "286 286 286" }, "over 20,000,000 triples"),
  )
  with_tool(() => {
    result = command.run()
    expect result.exit_code == 2 and result.stdout == "" and result.stderr.contains(reason)
    expect read_file_bytes("film.ppm") is none
  })
}

test "input at the ends of its ranges is accepted" with scenarios {
  (command, found) = each(
    (
      Command { ..iron, lengths: "0.001 0.001 0.001", ka1: "0.001", ka2: "0.001" },
      "18 reflections in 2 families",
    ),
    (
      Command { ..iron, lengths: "1e6 1e6 1e6", ka1: "1e6", ka2: "1e6" },
      "18 reflections in 2 families",
    ),
    (
      Command { ..iron, lengths: "1e6 0.001 0.001", ka1: "1e6", ka2: "1e6" },
      "2 reflections in 1 family",
    ),
    (
      Command { ..iron, lengths: "0.001 0.001 0.001", ka1: "1e6", ka2: "1e6" },
      "0 reflections in 0 families",
    ),
    (Command { ..iron, angles: "90 90 0.0019" }, "20 reflections in 7 families"),
  )
  with_tool(() => {
    result = Command { ..command, radius: "1" }.run()
    expect result.exit_code == 0 and result.stdout.contains("Found   {found}\n")
  })
}

// Calcite's cell, in settings that R isn't defined on, and slightly off the one that it is.
fn unfit_for_r() -> Command {
  (lengths, angles) = each(
    ("6.375 6.375 6.375", "46.08 46.08 46.08"),
    ("4.99 4.99 17.06", "90 90 60"),
    ("17.06 4.99 4.99", "120 90 90"),
    ("4.99 17.06 4.99", "90 120 90"),
    ("4.99 4.991 17.06", "90 90 120"),
    ("4.99 4.99 17.06", "90.0001 90 120"),
    ("4.99 4.99 17.06", "90 89.9999 120"),
    ("4.99 4.99 17.06", "90 90 120.0001"),
    ("4.99 4.99 17.06", "90 90 120.000000000001"),
  )
  Command { lengths, angles }
}

test "R on any but hexagonal axes is refused, and --out is left alone" with scenarios {
  command = Command { ..unfit_for_r(), centring: "R" }
  refused = CommandResult {
    exit_code: 2,
    stderr: "debye: R needs hexagonal axes, with a = b and angles of 90, 90 and 120: a cell on rhombohedral axes is given as P\n",
  }

  with_tool(() => {
    expect command.run() == refused
    expect read_file_bytes("film.ppm") is none

    write_file("film.ppm", "old")
    expect command.run() == refused
    expect read_file_bytes("film.ppm") is some(kept) and kept == "old".bytes
  })
}

test "the other centrings are accepted on axes where R is refused" with scenarios {
  command = Command { ..unfit_for_r(), centring: each("P", "A", "B", "C", "I", "F"), radius: "1" }
  with_tool(() => {
    result = command.run()
    expect result.exit_code == 0 and result.stderr == ""
  })
}

test "mercury is listed as R, even with γ as a fitting program prints it" with scenarios {
  gamma = each("120", "120.00000000000001")
  expected = """
    Cell    a = 3.4646, b = 3.4646, c = 6.677 Å; α = 90°, β = 90°, γ = {gamma}°; centring R
    Beam    Kα1 = 2.2897 Å, Kα2 = 2.293606 Å
    Camera  radius 28.65 mm
    Found   56 reflections in 9 families

    family                d/Å       θ1/°       θ2/°    arc1/mm    arc2/mm       mult
    \{1 0 1}           2.73680     24.728     24.773      24.73      24.78          6
        (1 0 1) (1 -1 -1) (0 1 -1) (0 -1 1) (-1 1 1) (-1 0 -1)
    \{0 1 2}           2.23160     30.865     30.923      30.87      30.93          6
        (1 0 -2) (1 -1 2) (0 1 2) (0 -1 -2) (-1 1 -2) (-1 0 2)
    \{0 0 3}           2.22567     30.956     31.015      30.96      31.02          2
        (0 0 3) (0 0 -3)
    \{1 1 0}           1.73230     41.367     41.453      41.37      41.46          6
        (2 -1 0) (1 1 0) (1 -2 0) (-1 2 0) (-1 -1 0) (-2 1 0)
    \{0 2 1}           1.46372     51.458     51.581      51.46      51.58          6
        (2 0 -1) (2 -2 1) (0 2 1) (0 -2 -1) (-2 2 -1) (-2 0 1)
    \{1 0 4}           1.45870     51.706     51.830      51.71      51.83          6
        (1 0 4) (1 -1 -4) (0 1 -4) (0 -1 4) (-1 1 4) (-1 0 -4)
    \{2 0 2}           1.36840     56.786     56.936      56.79      56.94          6
        (2 0 2) (2 -2 -2) (0 2 -2) (0 -2 2) (-2 2 2) (-2 0 -2)
    \{1 1 3}           1.36703     56.874     57.024      56.88      57.03         12
        (2 -1 3) (2 -1 -3) (1 1 3) (1 1 -3) (1 -2 3) (1 -2 -3) (-1 2 3) (-1 2 -3)
        (-1 -1 3) (-1 -1 -3) (-2 1 3) (-2 1 -3)
    \{0 1 5}           1.22002     69.782     70.049      69.79      70.05          6
        (1 0 -5) (1 -1 5) (0 1 5) (0 -1 -5) (-1 1 -5) (-1 0 5)

    """
  with_tool(() => {
    expect Command { ..mercury, angles: "90 90 {gamma}" }.run()
      == CommandResult { stdout: expected }
  })
}

test "mercury as P on rhombohedral axes has the families that it has as R" with scenarios {
  expected = """
    Cell    a = 2.9925, b = 2.9925, c = 2.9925 Å; α = 70.743°, β = 70.743°, γ = 70.743°; centring P
    Beam    Kα1 = 2.2897 Å, Kα2 = 2.293606 Å
    Camera  radius 28.65 mm
    Found   56 reflections in 9 families

    family                d/Å       θ1/°       θ2/°    arc1/mm    arc2/mm       mult
    \{1 0 0}           2.73680     24.728     24.773      24.73      24.78          6
        (1 0 0) (0 1 0) (0 0 1) (0 0 -1) (0 -1 0) (-1 0 0)
    \{1 1 0}           2.23163     30.865     30.923      30.87      30.93          6
        (1 1 0) (1 0 1) (0 1 1) (0 -1 -1) (-1 0 -1) (-1 -1 0)
    \{1 1 1}           2.22575     30.955     31.014      30.96      31.02          2
        (1 1 1) (-1 -1 -1)
    \{1 0 -1}          1.73229     41.368     41.454      41.37      41.46          6
        (1 0 -1) (1 -1 0) (0 1 -1) (0 -1 1) (-1 1 0) (-1 0 1)
    \{1 1 -1}          1.46372     51.458     51.581      51.46      51.58          6
        (1 1 -1) (1 -1 1) (1 -1 -1) (-1 1 1) (-1 1 -1) (-1 -1 1)
    \{2 1 1}           1.45874     51.704     51.828      51.71      51.83          6
        (2 1 1) (1 2 1) (1 1 2) (-1 -1 -2) (-1 -2 -1) (-2 -1 -1)
    \{2 0 0}           1.36840     56.786     56.936      56.79      56.94          6
        (2 0 0) (0 2 0) (0 0 2) (0 0 -2) (0 -2 0) (-2 0 0)
    \{2 1 0}           1.36704     56.873     57.023      56.88      57.03         12
        (2 1 0) (2 0 1) (1 2 0) (1 0 2) (0 2 1) (0 1 2) (0 -1 -2) (0 -2 -1)
        (-1 0 -2) (-1 -2 0) (-2 0 -1) (-2 -1 0)
    \{2 2 1}           1.22006     69.777     70.044      69.78      70.05          6
        (2 2 1) (2 1 2) (1 2 2) (-1 -2 -2) (-2 -1 -2) (-2 -2 -1)

    """
  command = Command { lengths: "2.9925 2.9925 2.9925", angles: "70.743 70.743 70.743" }
  with_tool(() => {
    expect command.in_chromium().run() == CommandResult { stdout: expected }
  })
}

test "the film is saved where --out says" with scenarios {
  with_tool(() => {
    expect Command { ..iron, radius: "2", out: "iron.ppm" }.run().exit_code == 0
    expect read_file_bytes("iron.ppm") is some(saved) and saved.starts_with("P6\n126 350\n255\n")
  })
}

test "a film that can't be saved is reported, and the old one is kept" with scenarios {
  with_tool(() => {
    write_file("film.ppm", "old")
    set_disk_fault(:full)
    result = Command { ..iron, radius: "2" }.run()
    expect result.exit_code == 1 and result.stderr.starts_with("debye: couldn't save the film: ")
    expect read_file_bytes("film.ppm") is some(kept) and kept == "old".bytes
  })
}

// Checks the whole printout. `found` ends the heading, and `body` is all that's below the columns'
// titles.
fn expect_comparison(command: Command, measured: Str, found: Str, body: Str) {
  [a, b, c] = command.lengths.words().list() else panic("there are three")
  [alpha, beta, gamma] = command.angles.words().list() else panic("there are three")
  kb = command.kb.map(length => ", Kβ = {length} Å") else ""
  expected = """
    Cell    a = {a}, b = {b}, c = {c} Å; α = {alpha}°, β = {beta}°, γ = {gamma}°; centring {command.centring}
    Beam    Kα1 = {command.ka1} Å, Kα2 = {command.ka2} Å{kb}
    Camera  radius {command.radius} mm
    Found   {found}

         arc/mm        beam         d/Å     verdict     miss/mm        near family
    {body}

    """
  with_tool(() => {
    expect command.compare(measured) == CommandResult { stdout: expected }
  })
}

test "the comparison follows the list's heading, and the film is the same" with scenarios {
  with_tool(() => {
    list = aluminium.run().stdout
    result = Command { ..aluminium, out: "other.ppm" }.compare("19.30\n81.25 a1\n")
    expect result.exit_code == 0 and result.stderr == ""
    expect result.stdout.lines().first_items(9)
      == list.lines().first_items(4) + [
        "",
        "     arc/mm        beam         d/Å     verdict     miss/mm        near family",
        "      19.30        mean     2.33265     indexed       +0.05           1 \{1 1 1}",
        "      81.25          a1     0.77936     indexed       -0.02           2 \{5 1 1} \{3 3 3}",
        "",
      ]
    expect read_file_bytes("other.ppm") == read_file_bytes("film.ppm")
  })
}

test "the tolerance is 0.1 mm unless it's given" with scenarios {
  // 111's unsplit ring is at 19.2542 mm.
  (tolerance, tally): (Text?, Str) = each(
    (none, "2 indexed, 0 forbidden, 1 unexplained; mean miss 0.050 mm"),
    ("0.001", "1 indexed, 0 forbidden, 2 unexplained; mean miss 0.000 mm"),
    ("10", "3 indexed, 0 forbidden, 0 unexplained; mean miss 0.067 mm"),
  )
  with_tool(() => {
    result = Command { ..aluminium, tolerance }.compare("19.2542\n19.3537\n19.3547\n")
    expect result.exit_code == 0 and result.stdout.contains("\nLines   {tally}\n")
  })
}

test "bad measurements are refused, with the reason, and --out is left alone" with scenarios {
  (command, measured, reason) = each(
    (
      aluminium,
      "# read across the hole, and not halved\n38.60\n99.20\n",
      "line 3: an arc has to be from",
    ),
    (aluminium, "19.30\r\n\r\n22.38 c\r\n", "line 3: expected an arc"),
    (aluminium, "# wire\r19.25\r\n\r22.38\n26.65 x\r", "line 5: expected an arc"),
    (aluminium, "# no filter\n19.25\n17.30 b\n", "line 3: a reading that's marked b needs --kb"),
    (Command { ..aluminium, kb: "0.001" }, "17.30 b\n", "over 20,000,000 triples to search at Kβ"),
    (aluminium, "# nothing yet\n", "there are no readings"),
    (aluminium, "19.30\n".repeat(1001), "line 1001: that's over 1,000 readings"),
    (Command { ..aluminium, measured: "missing.txt" }, "19.30\n", "couldn't read --measured"),
    (Command { ..aluminium, measured: "." }, "19.30\n", "couldn't read --measured"),
    (
      Command { ..aluminium, tolerance: "0.00099" },
      "19.30\n",
      "--tolerance: has to be from 0.001 to 10 mm",
    ),
    (
      Command { ..aluminium, tolerance: "10.01" },
      "19.30\n",
      "--tolerance: has to be from 0.001 to 10 mm",
    ),
    (Command { ..aluminium, kb: "0.00099" }, "19.30\n", "--kb: has to be from 0.001 to 1,000,000"),
    (Command { ..aluminium, kb: "1000001" }, "19.30\n", "--kb: has to be from 0.001 to 1,000,000"),
    (
      Command { ..aluminium, kb: "1.540562" },
      "19.25\n17.30 b\n",
      "--kb has to be shorter than --ka1",
    ),
    (Command { ..aluminium, kb: "1.541" }, "19.30\n", "--kb has to be shorter than --ka1"),
    (Command { ..aluminium, out: "rings.txt" }, "19.30\n22.38\n", "--out is the measured file"),
    (Command { ..aluminium, out: "./rings.txt" }, "19.30\n22.38\n", "--out is the measured file"),
  )
  with_tool(() => {
    write_file("film.ppm", "old")
    result = command.compare(measured)
    expect result.exit_code == 2 and result.stdout == "" and result.stderr.contains(reason)
    expect read_file_bytes("film.ppm") is some(kept) and kept == "old".bytes
  })
}

test "aluminium's film is indexed as F" with scenarios {
  expect_comparison(
    aluminium,
    "# aluminium wire\n19.30\n22.38\n32.60\n39.15\n41.25\n49.60\n56.10\n58.35\n\n68.70 a1\n69.10 a2\n81.25 a1  # sharp\n82.30 a2\n",
    "168 reflections in 11 families",
    """
            19.30        mean     2.33265     indexed       +0.05           1 \{1 1 1}
            22.38        mean     2.02489     indexed       +0.00           1 \{2 0 0}
            32.60        mean     1.43098     indexed       +0.02           1 \{2 2 0}
            39.15        mean     1.22113     indexed       -0.01           1 \{3 1 1}
            41.25        mean     1.16929     indexed       -0.01           1 \{2 2 2}
            49.60        mean     1.01237     indexed       +0.00           1 \{4 0 0}
            56.10        mean     0.92885     indexed       +0.02           1 \{3 3 1}
            58.35        mean     0.90565     indexed       -0.02           1 \{4 2 0}
            68.70          a1     0.82678     indexed       -0.03           1 \{4 2 2}
            69.10          a2     0.82661     indexed       +0.00           1 \{4 2 2}
            81.25          a1     0.77936     indexed       -0.02           2 \{5 1 1} \{3 3 3}
            82.30          a2     0.77923     indexed       +0.05           2 \{5 1 1} \{3 3 3}

      Lines   12 indexed, 0 forbidden, 0 unexplained; mean miss 0.018 mm
      Fits    P A B C F
      Unseen  none
      """,
  )
}

test "aluminium given as I has two forbidden readings" with scenarios {
  expect_comparison(
    Command { ..aluminium, centring: "I" },
    "19.30\n22.38\n32.60\n39.15\n41.25\n",
    "320 reflections in 15 families",
    """
            19.30        mean     2.33265   forbidden       +0.05           0 \{1 1 1}
            22.38        mean     2.02489     indexed       +0.00           1 \{2 0 0}
            32.60        mean     1.43098     indexed       +0.02           1 \{2 2 0}
            39.15        mean     1.22113   forbidden       -0.01           0 \{3 1 1}
            41.25        mean     1.16929     indexed       -0.01           1 \{2 2 2}

      Lines   3 indexed, 2 forbidden, 0 unexplained; mean miss 0.011 mm
      Fits    P A B C F
      Unseen  3: \{1 1 0} \{2 1 1} \{3 1 0}
      """,
  )
}

test "silicon's readings may be in any order, and two are unexplained" with scenarios {
  expect_comparison(
    Command { lengths: "5.4309 5.4309 5.4309", centring: "F", radius: "57.3" },
    "88.05\ta1\r\n28.50\r\n26.65\r\n47.35\r\n56.20\r\n69.35\r\n76.45\r\n47.35\r\n",
    "338 reflections in 19 families",
    """
            88.05          a1     1.10843     indexed       +0.02           1 \{4 2 2}
            28.50        mean     3.13209     indexed       +0.03           1 \{1 1 1}
            26.65        mean     3.34517 unexplained       -1.82           0 \{1 1 1}
            47.35        mean     1.92000     indexed       +0.00           1 \{2 2 0}
            56.20        mean     1.63684     indexed       +0.02           1 \{3 1 1}
            69.35        mean     1.35514 unexplained       +0.15           0 \{4 0 0}
            76.45        mean     1.24600     indexed       -0.01           1 \{3 3 1}
            47.35        mean     1.92000     indexed       +0.00           1 \{2 2 0}

      Lines   6 indexed, 0 forbidden, 2 unexplained; mean miss 0.014 mm
      Fits    none
      Unseen  4: \{2 0 0} \{2 2 2} \{4 0 0} \{4 2 0}
      """,
  )
}

test "R fits a hexagonal cell that's given as P" with scenarios {
  expect_comparison(
    Command { ..mercury, centring: "P", tolerance: "0.15" },
    "24.75\n30.92\n51.50\n51.75\n56.90\n69.80 a1\n70.05 a2\n",
    "172 reflections in 20 families",
    """
            24.75        mean     2.73630     indexed       +0.00           1 \{1 0 1}
            30.92        mean     2.22944     indexed       +0.03           2 \{1 0 2}
            51.50        mean     1.46377     indexed       +0.00           1 \{2 0 1}
            51.75        mean     1.45872     indexed       +0.00           1 \{1 0 4}
            56.90        mean     1.36747     indexed       -0.03           2 \{1 1 3}
            69.80          a1     1.21992     indexed       +0.01           1 \{1 0 5}
            70.05          a2     1.22006     indexed       +0.00           1 \{1 0 5}

      Lines   7 indexed, 0 forbidden, 0 unexplained; mean miss 0.012 mm
      Fits    P C R
      Unseen  11: \{0 0 1} \{0 0 2} \{1 0 0} \{1 0 3} \{1 1 0} \{1 1 1} \{0 0 4} \{1 1 2} \{2 0 0} \{0 0 5}
      """,
  )
}

test "a Kα2 reading isn't indexed by a ring that only Kα1 has" with scenarios {
  expect_comparison(
    Command { lengths: "2.292 2.292 2.292" }.in_chromium(),
    "30.00\n44.95\n87.45 a1\n87.45 a2\n",
    "32 reflections in 4 families",
    """
            30.00        mean     2.29116     indexed       +0.01           1 \{1 0 0}
            44.95        mean     1.62149     indexed       -0.03           1 \{1 1 0}
            87.45          a1     1.14599     indexed       +0.01           1 \{2 0 0}
            87.45          a2     1.14795 unexplained      +27.38           0 \{1 1 1}

      Lines   3 indexed, 0 forbidden, 1 unexplained; mean miss 0.017 mm
      Fits    none
      Unseen  1: \{1 1 1}
      """,
  )
}

test "a reading whose wavelength has no rings has no miss or family" with scenarios {
  expect_comparison(
    Command { lengths: "1.1452 1.1452 1.1452" }.in_chromium(),
    "88.6\n90 a2\n",
    "6 reflections in 1 family",
    """
            88.60        mean     1.14585 unexplained           -           0 -
            90.00          a2     1.14680 unexplained           -           0 -

      Lines   0 indexed, 0 forbidden, 2 unexplained
      Fits    none
      Unseen  1: \{1 0 0}
      """,
  )
}

test "--kb ends the heading's Beam line, and changes nothing else unless it's used" with scenarios {
  // 17.30 is 111's Kβ ring, but it isn't marked. The shortest Kβ is far too short to search at.
  measured = "19.30\n22.38\n17.30\n81.25 a1\n82.30 a2\n"
  kb = each("1.392218", "1.5405619", "0.001")
  with_tool(() => {
    without = aluminium.compare(measured).stdout
    expect Command { ..aluminium, kb, out: "other.ppm" }.compare(measured)
      == CommandResult { stdout: without.replace("1.54439 Å\n", "1.54439 Å, Kβ = {kb} Å\n") }
    expect read_file_bytes("other.ppm") == read_file_bytes("film.ppm")
  })
}

test "aluminium's Kβ lines are indexed, and F fits" with scenarios {
  expect_comparison(
    Command { ..aluminium, kb: "1.392218" },
    "# aluminium, no filter\n17.30 b\n19.25\n20.10\tb  # faint\n22.38\n32.60\n34.75 b\n39.15\n",
    "168 reflections in 11 families",
    """
            17.30           b     2.34101     indexed       -0.02           1 \{1 1 1}
            19.25        mean     2.33848     indexed       +0.00           1 \{1 1 1}
            20.10           b     2.02572     indexed       -0.01           1 \{2 0 0}
            22.38        mean     2.02489     indexed       +0.00           1 \{2 0 0}
            32.60        mean     1.43098     indexed       +0.02           1 \{2 2 0}
            34.75           b     1.22133     indexed       -0.01           1 \{3 1 1}
            39.15        mean     1.22113     indexed       -0.01           1 \{3 1 1}

      Lines   7 indexed, 0 forbidden, 0 unexplained; mean miss 0.011 mm
      Fits    P A B C F
      Unseen  none
      """,
  )
}

test "a reading's mark decides its wavelength, rightly or wrongly" with scenarios {
  expect_comparison(
    Command { ..iron, ka1: "1.788965", ka2: "1.79285", kb: "1.62079", radius: "57.3" },
    "47.10 b\r\n32.80 b\r\n52.40\r\n52.40 b\r\n47.10\r\n77.25 a1\r\n",
    "78 reflections in 5 families",
    """
            47.10           b     2.02841     indexed       -0.04           1 \{1 1 0}
            32.80           b     2.87047   forbidden       -0.05           0 \{1 0 0}
            52.40        mean     2.02759     indexed       -0.02           1 \{1 1 0}
            52.40           b     1.83565 unexplained       +5.26           0 \{1 1 0}
            47.10        mean     2.24051 unexplained       -5.32           0 \{1 1 0}
            77.25          a1     1.43305     indexed       +0.01           1 \{2 0 0}

      Lines   3 indexed, 1 forbidden, 2 unexplained; mean miss 0.023 mm
      Fits    none
      Unseen  none
      """,
  )
}

test "Kβ lines count in Fits for a hexagonal cell" with scenarios {
  expect_comparison(
    Command { ..mercury, centring: "P", kb: "2.08487", tolerance: "0.15" },
    "22.35 b\n24.75\n27.85 b\n30.92\n",
    "172 reflections in 20 families",
    """
            22.35           b     2.74154     indexed       -0.04           1 \{1 0 1}
            24.75        mean     2.73630     indexed       +0.00           1 \{1 0 1}
            27.85           b     2.23159     indexed       +0.00           2 \{1 0 2}
            30.92        mean     2.22944     indexed       +0.03           2 \{1 0 2}

      Lines   4 indexed, 0 forbidden, 0 unexplained; mean miss 0.020 mm
      Fits    P A B C I R
      Unseen  3: \{0 0 1} \{0 0 2} \{1 0 0}
      """,
  )
}

test "a family that's seen only by its Kβ line isn't unseen" with scenarios {
  expect_comparison(
    Command { ..aluminium, kb: "1.392218" },
    "19.25\n20.10 b\n34.75 b\n",
    "168 reflections in 11 families",
    """
            19.25        mean     2.33848     indexed       +0.00           1 \{1 1 1}
            20.10           b     2.02572     indexed       -0.01           1 \{2 0 0}
            34.75           b     1.22133     indexed       -0.01           1 \{3 1 1}

      Lines   3 indexed, 0 forbidden, 0 unexplained; mean miss 0.009 mm
      Fits    P A B C F
      Unseen  1: \{2 2 0}
      """,
  )
}

test "a b reading changes neither the film nor another reading's row" with scenarios {
  // The b readings are past the end of the list, where Kβ has rings that Kα lacks.
  others = "19.30\n17.30\n34.75\n81.25 a1\n76.5 a2\n90\n"
  command = Command { ..aluminium, centring: each("P", "I", "F") }
  with_tool(() => {
    without = command.compare(others).stdout.lines()[6..12].join("\n")
    result =
      Command { ..command, kb: "1.392218", out: "other.ppm" }.compare("{others}67.8 b\n76.5 b\n")
    expect result.stdout.lines()[6..12].join("\n") == without
    expect read_file_bytes("other.ppm") == read_file_bytes("film.ppm")
  })
}

fn listed_names(setup: Setup) -> List<Hkl> {
  read_entries(Command.of_setup(setup).run().stdout).map(entry => entry.name)
}

// Compares films of random readings, at a fine tolerance and a coarse one.
fn expect_as_in_model(setup: Setup, seed: Int) {
  command = Command { ..Command.of_setup(setup), kb: setup.kb.map(kb => "{kb}") }
  listed = listed_names(setup)
  reached = Names {
    allowed: listed_names(setup.at_shortest()),
    as_p: listed_names(Setup { ..setup.at_shortest(), centring: "P" }),
  }

  for film, tolerance in [0.002, 0.02, 0.02, 0.3] {
    readings = draw_readings(setup, reached.as_p, tolerance, 4 * seed + film)
    measured = readings.map(reading => "{reading.arc} {reading.mark}").join("\n")
    printed = Command { ..command, tolerance: "{tolerance}" }.compare(measured).stdout
    expect printed.lines()[6..].map(line => line.words().list().join(" "))
      == Model { setup, listed, reached, readings, tolerance }.lines()
  }
}

test "each shape and centring is compared as the slow model does it" with scenarios {
  set_time_limit(120s)
  compare_each_with_model(kb: none)
}

test "films with Kβ lines are compared as the slow model does it" with scenarios {
  set_time_limit(120s)

  // About half of the families that this reaches aren't listed.
  compare_each_with_model(kb: 1.8123)
}

fn compare_each_with_model(kb: F64?) {
  (shape, centring) = (each(Shape.all), each(Centring.all))
  if centring is :rhombohedral and shape is not :hexagonal { return }

  // This doublet is wide, so that many families have a ring at only one or two wavelengths.
  setup = Setup { ..setup_of(shape.cell(), centring), ka1: 2.2897, ka2: 2.4, kb, radius: 2.5 }
  with_tool(() => expect_as_in_model(setup, 7 * Int(shape) + Int(centring)))
}

test "a second --measured is refused, and both files are kept" with scenarios {
  once = Command { ..iron, out: each("film.ppm", "left"), measured: "left" }
  with_tool(() => {
    write_file("left", "19.25\n26.65\n")
    write_file("right", "22.38\n")
    result = run_command("{once.line()} --measured right")
    expect result.exit_code == 2 and result.stdout == "" and result.stderr.contains("--measured")
    expect read_file("left") == "19.25\n26.65\n" and read_file("right") == "22.38\n"
    expect read_file_bytes("film.ppm") is none
  })
}

test "any option that's given twice is refused, even with the same value" with scenarios {
  once = Command { ..iron, measured: "rings.txt", kb: "1.392218", tolerance: "0.05" }.line()
  (again, name) = each(
    ("--lengths 2.8665 2.8665 2.8665", "--lengths"),
    ("--angles 90 90 90", "--angles"),
    ("--centring I", "--centring"),
    ("--ka1 1.540562", "--ka1"),
    ("--ka2 1.54439", "--ka2"),
    ("--kb 1.392218", "--kb"),
    ("--radius=28.65", "--radius"),
    ("--out film.ppm", "--out"),
    ("-o film.ppm", "--out"),
    ("-oother.ppm", "--out"),
    ("--measured rings.txt", "--measured"),
    ("--tolerance 0.05", "--tolerance"),
  )
  command = each("{once} {again}", "{again} {once}")
  with_tool(() => {
    write_file("rings.txt", "19.25\n26.65\n")
    expect run_command(command)
      == CommandResult { exit_code: 2, stderr: "debye: {name} was given twice (see --help)\n" }
    expect read_file_bytes("film.ppm") is none and read_file_bytes("other.ppm") is none
  })
}

test "with one --measured, that file's readings are compared" with scenarios {
  expect_comparison(
    aluminium,
    "19.25\n26.65\n",
    "168 reflections in 11 families",
    """
            19.25        mean     2.33848     indexed       +0.00           1 \{1 1 1}
            26.65        mean     1.71885 unexplained       +4.27           0 \{2 0 0}

      Lines   1 indexed, 0 forbidden, 1 unexplained; mean miss 0.004 mm
      Fits    none
      Unseen  1: \{2 0 0}
      """,
  )
}

test "a comment ends at a carriage return, and the readings after it get rows" with scenarios {
  expect_comparison(
    aluminium,
    "19.25 # strong\r22.38\r26.65\r",
    "168 reflections in 11 families",
    """
            19.25        mean     2.33848     indexed       +0.00           1 \{1 1 1}
            22.38        mean     2.02489     indexed       +0.00           1 \{2 0 0}
            26.65        mean     1.71885 unexplained       +4.27           0 \{2 0 0}

      Lines   2 indexed, 0 forbidden, 1 unexplained; mean miss 0.003 mm
      Fits    none
      Unseen  none
      """,
  )
}

test "a wrong count of lengths or angles is reported, wherever the option is" with scenarios {
  (name, other) = each(("--lengths", "--angles 90 90 90"), ("--angles", "--lengths 3 3 3"))
  (count, value) = (each(0..=5), each("60", "-60", "-.6e2"))
  var options: List<Text> = [other, "--centring P", "-o film.ppm", "--ka1=99 --ka2=99 --radius=1"]
  options.insert(each(0..=4), name + " {value}".repeat(count))
  with_tool(() => {
    result = run_command(options.join(" "))
    if count != 3 {
      expect result == CommandResult {
        exit_code: 2,
        stderr: "debye: {name} needs three numbers (see --help)\n",
      }

      expect read_file_bytes("film.ppm") is none
    } else if value == "60" {
      expect result.exit_code == 0 and result.stderr == ""
    } else {
      expect result.exit_code == 2 and result.stderr.starts_with("debye: {name}: has to be ")
    }
  })
}

test "a wrong, crowded cell indexes aluminium, with a large mean miss and many unseen"
    with scenarios {
  measured = "19.25\n22.38\n32.60\n39.15\n41.25\n49.60\n56.10\n58.35\n"
  (command, mean_miss, unseen) = each(
    (aluminium, "0.009", "none\n"),
    (Command { lengths: "5.15 5.21 5.32", angles: "90 99.2 90" }, "0.051", "214: "),
  )
  with_tool(() => {
    printed = command.compare(measured).stdout
    expect printed.contains("8 indexed, 0 forbidden, 0 unexplained; mean miss {mean_miss} mm\n")
    expect printed.contains("\nUnseen  {unseen}")
  })
}
