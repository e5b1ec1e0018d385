// The list and the film, from a run without --measured.
import server/scenarios { CommandResult, read_file_bytes, run_command }
import ./command { Command, iron, mercury }
import ./film_check { expect_film }
import ./list_check { expect_list }
import ./main { with_tool }
import ./samples { Shape, setup_of }
import ./textbook { Setup }

// Runs the command, which has to succeed, and compares what it makes with the textbook.
fn expect_textbook_run(setup: Setup) {
  result = run_command(Command { ..Command.of_setup(setup), out: none }.line() + " -o film.ppm")
  expect result.exit_code == 0 and result.stderr == ""
  expect_list(result.stdout, setup)
  expect_film(read_file_bytes("film.ppm") else panic("no film was saved"), setup)
}

// No two edges or angles are equal, so a mix-up of the axes changes the answer.
test "each centring of a triclinic cell but R is as in the textbook" with scenarios {
  (centring, radius) = each(("P", 4.0), ("A", 4.5), ("B", 5.0), ("C", 5.5), ("I", 6.0), ("F", 6.5))
  setup = Setup { lengths: [1.7, 2.1, 2.6], angles: [77.0, 98.5, 107.3], centring, radius }
  with_tool(() => expect_textbook_run(setup))
}

test "R is as in the textbook if its angles are hexagonal to twelve places" with scenarios {
  angles = each([90.0, 90.0, 120.0], [90.00000000000001, 89.9999999999996, 120.0000000000004])
  setup = Setup { lengths: [2.6, 2.6, 5.9], angles, centring: "R", radius: 7.0 }
  with_tool(() => expect_textbook_run(setup))
}

test "each shape of cell is as in the textbook, in chromium radiation" with scenarios {
  setup = Setup { ..setup_of(each(Shape.all).cell()), ka1: 2.2897, ka2: 2.293606, radius: 4.2 }
  with_tool(() => expect_textbook_run(setup))
}

test "a ring that only Kα1 has is as in the textbook, in a real camera" with scenarios {
  setup = Setup { lengths: [1.543, 1.1, 0.9], angles: [90.0, 90.0, 90.0], radius: 35.0 }
  with_tool(() => expect_textbook_run(setup))
}

test "a cell with no rings gives a blank film, which replaces the last one" with scenarios {
  with_tool(() => {
    expect Command { ..iron, radius: "5" }.run().exit_code == 0
    expect_textbook_run(Setup { lengths: [0.5, 0.6, 0.7], angles: [90.0; 3], radius: 4.0 })
  })
}

test "a cell with no rings is not an error" with scenarios {
  with_tool(() => {
    result = Command { ..iron, lengths: "0.5 0.5 0.5" }.run()
    expect result.exit_code == 0 and result.stdout.ends_with("0 reflections in 0 families\n")
  })
}

fn expect_printed(command: Command, expected: Str) {
  with_tool(() => { expect command.run() == CommandResult { stdout: expected } })
}

test "the list has each family's spacing, angles, multiplicity and triples" with scenarios {
  // Here 200 has a sine of exactly one for Kα1, and so no ring for Kα2.
  expected = """
    Cell    a = 2, b = 2, c = 2 Å; α = 90°, β = 90°, γ = 90°; centring F
    Beam    Kα1 = 2 Å, Kα2 = 2.01 Å
    Camera  radius 28.65 mm
    Found   14 reflections in 2 families

    family                d/Å       θ1/°       θ2/°    arc1/mm    arc2/mm       mult
    \{1 1 1}           1.15470     60.000     60.500      60.00      60.50          8
        (1 1 1) (1 1 -1) (1 -1 1) (1 -1 -1) (-1 1 1) (-1 1 -1) (-1 -1 1) (-1 -1 -1)
    \{2 0 0}           1.00000     90.000          -      90.01          -          6
        (2 0 0) (0 2 0) (0 0 2) (0 0 -2) (0 -2 0) (-2 0 0)

    """
  expect_printed(Command { lengths: "2 2 2", centring: "f", ka1: "2", ka2: "2.01" }, expected)
}

test "mercury is listed as R, even with γ as a fitting program prints it" with scenarios {
  gamma = each("120", "120.00000000000001")
  expected = """
    Cell    a = 3.4646, b = 3.4646, c = 6.677 Å; α = 90°, β = 90°, γ = {gamma}°; centring R
    Beam    Kα1 = 2.2897 Å, Kα2 = 2.293606 Å
    Camera  radius 28.65 mm
    Found   56 reflections in 9 families

    family                d/Å       θ1/°       θ2/°    arc1/mm    arc2/mm       mult
    \{1 0 1}           2.73680     24.728     24.773      24.73      24.78          6
        (1 0 1) (1 -1 -1) (0 1 -1) (0 -1 1) (-1 1 1) (-1 0 -1)
    \{0 1 2}           2.23160     30.865     30.923      30.87      30.93          6
        (1 0 -2) (1 -1 2) (0 1 2) (0 -1 -2) (-1 1 -2) (-1 0 2)
    \{0 0 3}           2.22567     30.956     31.015      30.96      31.02          2
        (0 0 3) (0 0 -3)
    \{1 1 0}           1.73230     41.367     41.453      41.37      41.46          6
        (2 -1 0) (1 1 0) (1 -2 0) (-1 2 0) (-1 -1 0) (-2 1 0)
    \{0 2 1}           1.46372     51.458     51.581      51.46      51.58          6
        (2 0 -1) (2 -2 1) (0 2 1) (0 -2 -1) (-2 2 -1) (-2 0 1)
    \{1 0 4}           1.45870     51.706     51.830      51.71      51.83          6
        (1 0 4) (1 -1 -4) (0 1 -4) (0 -1 4) (-1 1 4) (-1 0 -4)
    \{2 0 2}           1.36840     56.786     56.936      56.79      56.94          6
        (2 0 2) (2 -2 -2) (0 2 -2) (0 -2 2) (-2 2 2) (-2 0 -2)
    \{1 1 3}           1.36703     56.874     57.024      56.88      57.03         12
        (2 -1 3) (2 -1 -3) (1 1 3) (1 1 -3) (1 -2 3) (1 -2 -3) (-1 2 3) (-1 2 -3)
        (-1 -1 3) (-1 -1 -3) (-2 1 3) (-2 1 -3)
    \{0 1 5}           1.22002     69.782     70.049      69.79      70.05          6
        (1 0 -5) (1 -1 5) (0 1 5) (0 -1 -5) (-1 1 -5) (-1 0 5)

    """
  expect_printed(Command { ..mercury, angles: "90 90 {gamma}" }, expected)
}

test "mercury as P on rhombohedral axes has the families that it has as R" with scenarios {
  expected = """
    Cell    a = 2.9925, b = 2.9925, c = 2.9925 Å; α = 70.743°, β = 70.743°, γ = 70.743°; centring P
    Beam    Kα1 = 2.2897 Å, Kα2 = 2.293606 Å
    Camera  radius 28.65 mm
    Found   56 reflections in 9 families

    family                d/Å       θ1/°       θ2/°    arc1/mm    arc2/mm       mult
    \{1 0 0}           2.73680     24.728     24.773      24.73      24.78          6
        (1 0 0) (0 1 0) (0 0 1) (0 0 -1) (0 -1 0) (-1 0 0)
    \{1 1 0}           2.23163     30.865     30.923      30.87      30.93          6
        (1 1 0) (1 0 1) (0 1 1) (0 -1 -1) (-1 0 -1) (-1 -1 0)
    \{1 1 1}           2.22575     30.955     31.014      30.96      31.02          2
        (1 1 1) (-1 -1 -1)
    \{1 0 -1}          1.73229     41.368     41.454      41.37      41.46          6
        (1 0 -1) (1 -1 0) (0 1 -1) (0 -1 1) (-1 1 0) (-1 0 1)
    \{1 1 -1}          1.46372     51.458     51.581      51.46      51.58          6
        (1 1 -1) (1 -1 1) (1 -1 -1) (-1 1 1) (-1 1 -1) (-1 -1 1)
    \{2 1 1}           1.45874     51.704     51.828      51.71      51.83          6
        (2 1 1) (1 2 1) (1 1 2) (-1 -1 -2) (-1 -2 -1) (-2 -1 -1)
    \{2 0 0}           1.36840     56.786     56.936      56.79      56.94          6
        (2 0 0) (0 2 0) (0 0 2) (0 0 -2) (0 -2 0) (-2 0 0)
    \{2 1 0}           1.36704     56.873     57.023      56.88      57.03         12
        (2 1 0) (2 0 1) (1 2 0) (1 0 2) (0 2 1) (0 1 2) (0 -1 -2) (0 -2 -1)
        (-1 0 -2) (-1 -2 0) (-2 0 -1) (-2 -1 0)
    \{2 2 1}           1.22006     69.777     70.044      69.78      70.05          6
        (2 2 1) (2 1 2) (1 2 2) (-1 -2 -2) (-2 -1 -2) (-2 -2 -1)

    """
  command = Command { lengths: "2.9925 2.9925 2.9925", angles: "70.743 70.743 70.743" }
  expect_printed(command.in_chromium(), expected)
}

test "a cell whose rings are all forbidden prints only the heading" with scenarios {
  command = Command { lengths: "1.9 1.9 1.9", centring: "F" }
  expected = """
    Cell    a = 1.9, b = 1.9, c = 1.9 Å; α = 90°, β = 90°, γ = 90°; centring F
    Beam    Kα1 = 2.2897 Å, Kα2 = 2.293606 Å
    Camera  radius 28.65 mm
    Found   0 reflections in 0 families

    """
  expect_printed(command.in_chromium(), expected)
}

test "a family just short of 90° is listed with dashes for Kα2" with scenarios {
  command = Command { lengths: "2.292 2.292 2.292" }
  expected = """
    Cell    a = 2.292, b = 2.292, c = 2.292 Å; α = 90°, β = 90°, γ = 90°; centring P
    Beam    Kα1 = 2.2897 Å, Kα2 = 2.293606 Å
    Camera  radius 28.65 mm
    Found   32 reflections in 4 families

    family                d/Å       θ1/°       θ2/°    arc1/mm    arc2/mm       mult
    \{1 0 0}           2.29200     29.967     30.023      29.97      30.03          6
        (1 0 0) (0 1 0) (0 0 1) (0 0 -1) (0 -1 0) (-1 0 0)
    \{1 1 0}           1.62069     44.943     45.040      44.95      45.04         12
        (1 1 0) (1 0 1) (1 0 -1) (1 -1 0) (0 1 1) (0 1 -1) (0 -1 1) (0 -1 -1)
        (-1 1 0) (-1 0 1) (-1 0 -1) (-1 -1 0)
    \{1 1 1}           1.32329     59.901     60.070      59.90      60.07          8
        (1 1 1) (1 1 -1) (1 -1 1) (1 -1 -1) (-1 1 1) (-1 1 -1) (-1 -1 1) (-1 -1 -1)
    \{2 0 0}           1.14600     87.433          -      87.44          -          6
        (2 0 0) (0 2 0) (0 0 2) (0 0 -2) (0 -2 0) (-2 0 0)

    """
  expect_printed(command.in_chromium(), expected)
}

test "tenorite is listed whole, as a monoclinic C cell" with scenarios {
  command = Command { lengths: "4.6837 3.4226 5.1288", angles: "90 99.54 90", centring: "C" }
  expected = """
    Cell    a = 4.6837, b = 3.4226, c = 5.1288 Å; α = 90°, β = 99.54°, γ = 90°; centring C
    Beam    Kα1 = 2.2897 Å, Kα2 = 2.293606 Å
    Camera  radius 28.65 mm
    Found   118 reflections in 37 families

    family                d/Å       θ1/°       θ2/°    arc1/mm    arc2/mm       mult
    \{0 0 1}           5.05787     13.082     13.105      13.08      13.11          2
        (0 0 1) (0 0 -1)
    \{1 1 0}           2.74992     24.603     24.647      24.60      24.65          4
        (1 1 0) (1 -1 0) (-1 1 0) (-1 -1 0)
    \{0 0 2}           2.52893     26.917     26.967      26.92      26.97          2
        (0 0 2) (0 0 -2)
    \{1 1 -1}          2.52264     26.990     27.039      26.99      27.04          4
        (1 1 -1) (1 -1 -1) (-1 1 1) (-1 -1 1)
    \{1 1 1}           2.32171     29.545     29.600      29.55      29.60          4
        (1 1 1) (1 -1 1) (-1 1 -1) (-1 -1 -1)
    \{2 0 0}           2.30946     29.717     29.773      29.72      29.78          2
        (2 0 0) (-2 0 0)
    \{2 0 -1}          2.24618     30.643     30.701      30.65      30.70          2
        (2 0 -1) (-2 0 1)
    \{2 0 1}           1.98046     35.315     35.384      35.32      35.39          2
        (2 0 1) (-2 0 -1)
    \{1 1 -2}          1.96033     35.733     35.803      35.74      35.81          4
        (1 1 -2) (1 -1 -2) (-1 1 2) (-1 -1 2)
    \{2 0 -2}          1.86632     37.838     37.914      37.84      37.92          2
        (2 0 -2) (-2 0 2)
    \{1 1 2}           1.77618     40.133     40.215      40.14      40.22          4
        (1 1 2) (1 -1 2) (-1 1 -2) (-1 -1 -2)
    \{0 2 0}           1.71130     41.989     42.078      41.99      42.08          2
        (0 2 0) (0 -2 0)
    \{0 0 3}           1.68596     42.770     42.860      42.77      42.86          2
        (0 0 3) (0 0 -3)
    \{0 2 1}           1.62103     44.931     45.028      44.93      45.03          4
        (0 2 1) (0 2 -1) (0 -2 1) (0 -2 -1)
    \{2 0 2}           1.57995     46.437     46.540      46.44      46.54          2
        (2 0 2) (-2 0 -2)
    \{1 1 -3}          1.50502     49.525     49.639      49.53      49.64          4
        (1 1 -3) (1 -1 -3) (-1 1 3) (-1 -1 3)
    \{2 0 -3}          1.48386     50.492     50.611      50.50      50.61          2
        (2 0 -3) (-2 0 3)
    \{0 2 2}           1.41730     53.879     54.013      53.88      54.02          4
        (0 2 2) (0 2 -2) (0 -2 2) (0 -2 -2)
    \{3 1 -1}          1.40895     54.346     54.483      54.35      54.49          4
        (3 1 -1) (3 -1 -1) (-3 1 1) (-3 -1 1)
    \{3 1 0}           1.40411     54.622     54.760      54.63      54.76          4
        (3 1 0) (3 -1 0) (-3 1 0) (-3 -1 0)
    \{1 1 3}           1.37801     56.181     56.327      56.18      56.33          4
        (1 1 3) (1 -1 3) (-1 1 -3) (-1 -1 -3)
    \{2 2 0}           1.37496     56.371     56.518      56.38      56.52          4
        (2 2 0) (2 -2 0) (-2 2 0) (-2 -2 0)
    \{2 2 -1}          1.36124     57.249     57.401      57.25      57.41          4
        (2 2 -1) (2 -2 -1) (-2 2 1) (-2 -2 1)
    \{3 1 -2}          1.31483     60.543     60.716      60.55      60.72          4
        (3 1 -2) (3 -1 -2) (-3 1 2) (-3 -1 2)
    \{3 1 1}           1.30313     61.466     61.647      61.47      61.65          4
        (3 1 1) (3 -1 1) (-3 1 -1) (-3 -1 -1)
    \{2 2 1}           1.29486     62.147     62.333      62.15      62.34          4
        (2 2 1) (2 -2 1) (-2 2 -1) (-2 -2 -1)
    \{2 0 3}           1.26549     64.779     64.987      64.78      64.99          2
        (2 0 3) (-2 0 -3)
    \{0 0 4}           1.26447     64.877     65.087      64.88      65.09          2
        (0 0 4) (0 0 -4)
    \{2 2 -2}          1.26132     65.184     65.396      65.19      65.40          4
        (2 2 -2) (2 -2 -2) (-2 2 2) (-2 -2 2)
    \{0 2 3}           1.20101     72.409     72.720      72.41      72.73          4
        (0 2 3) (0 2 -3) (0 -2 3) (0 -2 -3)
    \{2 0 -4}          1.19572     73.227     73.554      73.23      73.56          2
        (2 0 -4) (-2 0 4)
    \{1 1 -4}          1.19444     73.432     73.764      73.44      73.77          4
        (1 1 -4) (1 -1 -4) (-1 1 4) (-1 -1 4)
    \{3 1 -3}          1.16935     78.252     78.731      78.26      78.74          4
        (3 1 -3) (3 -1 -3) (-3 1 3) (-3 -1 3)
    \{4 0 -1}          1.16858     78.435     78.923      78.44      78.93          2
        (4 0 -1) (-4 0 1)
    \{2 2 2}           1.16085     80.475     81.076      80.48      81.08          4
        (2 2 2) (2 -2 2) (-2 2 -2) (-2 -2 -2)
    \{3 1 2}           1.15569     82.145     82.888      82.15      82.89          4
        (3 1 2) (3 -1 2) (-3 1 -2) (-3 -1 -2)
    \{4 0 0}           1.15473     82.499     83.282      82.51      83.29          2
        (4 0 0) (-4 0 0)

    """
  expect_printed(command.in_chromium(), expected)
}
