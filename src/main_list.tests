// The list and the film, from a run without --measured.
import server/scenarios { CommandResult, read_file_bytes, run_command }
import ./command { Command, iron, mercury }
import ./film_check { expect_film }
import ./list_check { expect_list }
import ./main { with_tool }
import ./samples { Shape, setup_of }
import ./textbook { Setup }

// Runs the command, which has to succeed, and compares what it makes with the textbook.
fn expect_textbook_run(setup: Setup) {
  result = run_command(Command { ..Command.of_setup(setup), out: none }.line() + " -o film.ppm")
  expect result.exit_code == 0 and result.stderr == ""
  expect_list(result.stdout, setup)
  expect_film(read_file_bytes("film.ppm") else panic("no film was saved"), setup)
}

// No two edges or angles are equal, so a mix-up of the axes changes the answer.
test "each centring of a triclinic cell but R is as in the textbook" with scenarios {
  (centring, radius) = each(("P", 4.0), ("A", 4.5), ("B", 5.0), ("C", 5.5), ("I", 6.0), ("F", 6.5))
  setup = Setup { lengths: [1.7, 2.1, 2.6], angles: [77.0, 98.5, 107.3], centring, radius }
  with_tool(() => expect_textbook_run(setup))
}

test "R is as in the textbook if its angles are hexagonal to twelve places" with scenarios {
  angles = each([90.0, 90.0, 120.0], [90.00000000000001, 89.9999999999996, 120.0000000000004])
  setup = Setup { lengths: [2.6, 2.6, 5.9], angles, centring: "R", radius: 7.0 }
  with_tool(() => expect_textbook_run(setup))
}

test "each shape of cell is as in the textbook, in chromium radiation" with scenarios {
  setup = Setup { ..setup_of(each(Shape.all).cell()), ka1: 2.2897, ka2: 2.293606, radius: 4.2 }
  with_tool(() => expect_textbook_run(setup))
}

test "a ring that only Kα1 has is as in the textbook, in a real camera" with scenarios {
  setup = Setup { lengths: [1.543, 1.1, 0.9], angles: [90.0, 90.0, 90.0], radius: 35.0 }
  with_tool(() => expect_textbook_run(setup))
}

test "a cell with no rings gives a blank film, which replaces the last one" with scenarios {
  with_tool(() => {
    expect Command { ..iron, radius: "5" }.run().exit_code == 0
    expect_textbook_run(Setup { lengths: [0.5, 0.6, 0.7], angles: [90.0; 3], radius: 4.0 })
  })
}

test "a cell with no rings is not an error" with scenarios {
  with_tool(() => {
    result = Command { ..iron, lengths: "0.5 0.5 0.5" }.run()
    expect result.exit_code == 0 and result.stdout.ends_with("0 reflections in 0 families\n")
  })
}

test "the list has each family's spacing, angles, multiplicity and triples" with scenarios {
  // Here 200 has a sine of exactly one for Kα1, and so no ring for Kα2.
  expected = """
    Cell    a = 2, b = 2, c = 2 Å; α = 90°, β = 90°, γ = 90°; centring F
    Beam    Kα1 = 2 Å, Kα2 = 2.01 Å
    Camera  radius 28.65 mm
    Found   14 reflections in 2 families

    family                d/Å       θ1/°       θ2/°    arc1/mm    arc2/mm       mult
    \{1 1 1}           1.15470     60.000     60.500      60.00      60.50          8
        (1 1 1) (1 1 -1) (1 -1 1) (1 -1 -1) (-1 1 1) (-1 1 -1) (-1 -1 1) (-1 -1 -1)
    \{2 0 0}           1.00000     90.000          -      90.01          -          6
        (2 0 0) (0 2 0) (0 0 2) (0 0 -2) (0 -2 0) (-2 0 0)

    """
  with_tool(() => {
    expect Command { lengths: "2 2 2", centring: "f", ka1: "2", ka2: "2.01" }.run()
      == CommandResult { stdout: expected }
  })
}

test "mercury is listed as R, even with γ as a fitting program prints it" with scenarios {
  gamma = each("120", "120.00000000000001")
  expected = """
    Cell    a = 3.4646, b = 3.4646, c = 6.677 Å; α = 90°, β = 90°, γ = {gamma}°; centring R
    Beam    Kα1 = 2.2897 Å, Kα2 = 2.293606 Å
    Camera  radius 28.65 mm
    Found   56 reflections in 9 families

    family                d/Å       θ1/°       θ2/°    arc1/mm    arc2/mm       mult
    \{1 0 1}           2.73680     24.728     24.773      24.73      24.78          6
        (1 0 1) (1 -1 -1) (0 1 -1) (0 -1 1) (-1 1 1) (-1 0 -1)
    \{0 1 2}           2.23160     30.865     30.923      30.87      30.93          6
        (1 0 -2) (1 -1 2) (0 1 2) (0 -1 -2) (-1 1 -2) (-1 0 2)
    \{0 0 3}           2.22567     30.956     31.015      30.96      31.02          2
        (0 0 3) (0 0 -3)
    \{1 1 0}           1.73230     41.367     41.453      41.37      41.46          6
        (2 -1 0) (1 1 0) (1 -2 0) (-1 2 0) (-1 -1 0) (-2 1 0)
    \{0 2 1}           1.46372     51.458     51.581      51.46      51.58          6
        (2 0 -1) (2 -2 1) (0 2 1) (0 -2 -1) (-2 2 -1) (-2 0 1)
    \{1 0 4}           1.45870     51.706     51.830      51.71      51.83          6
        (1 0 4) (1 -1 -4) (0 1 -4) (0 -1 4) (-1 1 4) (-1 0 -4)
    \{2 0 2}           1.36840     56.786     56.936      56.79      56.94          6
        (2 0 2) (2 -2 -2) (0 2 -2) (0 -2 2) (-2 2 2) (-2 0 -2)
    \{1 1 3}           1.36703     56.874     57.024      56.88      57.03         12
        (2 -1 3) (2 -1 -3) (1 1 3) (1 1 -3) (1 -2 3) (1 -2 -3) (-1 2 3) (-1 2 -3)
        (-1 -1 3) (-1 -1 -3) (-2 1 3) (-2 1 -3)
    \{0 1 5}           1.22002     69.782     70.049      69.79      70.05          6
        (1 0 -5) (1 -1 5) (0 1 5) (0 -1 -5) (-1 1 -5) (-1 0 5)

    """
  with_tool(() => {
    expect Command { ..mercury, angles: "90 90 {gamma}" }.run()
      == CommandResult { stdout: expected }
  })
}

test "mercury as P on rhombohedral axes has the families that it has as R" with scenarios {
  expected = """
    Cell    a = 2.9925, b = 2.9925, c = 2.9925 Å; α = 70.743°, β = 70.743°, γ = 70.743°; centring P
    Beam    Kα1 = 2.2897 Å, Kα2 = 2.293606 Å
    Camera  radius 28.65 mm
    Found   56 reflections in 9 families

    family                d/Å       θ1/°       θ2/°    arc1/mm    arc2/mm       mult
    \{1 0 0}           2.73680     24.728     24.773      24.73      24.78          6
        (1 0 0) (0 1 0) (0 0 1) (0 0 -1) (0 -1 0) (-1 0 0)
    \{1 1 0}           2.23163     30.865     30.923      30.87      30.93          6
        (1 1 0) (1 0 1) (0 1 1) (0 -1 -1) (-1 0 -1) (-1 -1 0)
    \{1 1 1}           2.22575     30.955     31.014      30.96      31.02          2
        (1 1 1) (-1 -1 -1)
    \{1 0 -1}          1.73229     41.368     41.454      41.37      41.46          6
        (1 0 -1) (1 -1 0) (0 1 -1) (0 -1 1) (-1 1 0) (-1 0 1)
    \{1 1 -1}          1.46372     51.458     51.581      51.46      51.58          6
        (1 1 -1) (1 -1 1) (1 -1 -1) (-1 1 1) (-1 1 -1) (-1 -1 1)
    \{2 1 1}           1.45874     51.704     51.828      51.71      51.83          6
        (2 1 1) (1 2 1) (1 1 2) (-1 -1 -2) (-1 -2 -1) (-2 -1 -1)
    \{2 0 0}           1.36840     56.786     56.936      56.79      56.94          6
        (2 0 0) (0 2 0) (0 0 2) (0 0 -2) (0 -2 0) (-2 0 0)
    \{2 1 0}           1.36704     56.873     57.023      56.88      57.03         12
        (2 1 0) (2 0 1) (1 2 0) (1 0 2) (0 2 1) (0 1 2) (0 -1 -2) (0 -2 -1)
        (-1 0 -2) (-1 -2 0) (-2 0 -1) (-2 -1 0)
    \{2 2 1}           1.22006     69.777     70.044      69.78      70.05          6
        (2 2 1) (2 1 2) (1 2 2) (-1 -2 -2) (-2 -1 -2) (-2 -2 -1)

    """
  command = Command { lengths: "2.9925 2.9925 2.9925", angles: "70.743 70.743 70.743" }
  with_tool(() => {
    expect command.in_chromium().run() == CommandResult { stdout: expected }
  })
}
