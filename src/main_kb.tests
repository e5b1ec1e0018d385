// The printed comparison with --kb, and with readings that are marked b.
import server/scenarios { CommandResult, read_file_bytes }
import ./command { Command, aluminium, expect_comparison, iron, mercury }
import ./main { with_tool }

test "--kb ends the heading's Beam line, and changes nothing else unless it's used" with scenarios {
  // 17.30 is 111's Kβ ring, but it isn't marked. The shortest Kβ is far too short to search at.
  measured = "19.30\n22.38\n17.30\n81.25 a1\n82.30 a2\n"
  kb = each("1.392218", "1.5405619", "0.001")
  with_tool(() => {
    without = aluminium.compare(measured).stdout
    expect Command { ..aluminium, kb, out: "other.ppm" }.compare(measured)
      == CommandResult { stdout: without.replace("1.54439 Å\n", "1.54439 Å, Kβ = {kb} Å\n") }
    expect read_file_bytes("other.ppm") == read_file_bytes("film.ppm")
  })
}

test "a b reading changes neither the film nor another reading's row" with scenarios {
  // The b readings are past the end of the list, where Kβ has rings that Kα lacks.
  others = "19.30\n17.30\n34.75\n81.25 a1\n76.5 a2\n90\n"
  command = Command { ..aluminium, centring: each("P", "I", "F") }
  with_tool(() => {
    without = command.compare(others).stdout.lines()[6..12].join("\n")
    result =
      Command { ..command, kb: "1.392218", out: "other.ppm" }.compare("{others}67.8 b\n76.5 b\n")
    expect result.stdout.lines()[6..12].join("\n") == without
    expect read_file_bytes("other.ppm") == read_file_bytes("film.ppm")
  })
}

test "aluminium's Kβ lines are indexed, and F fits" with scenarios {
  expect_comparison(
    Command { ..aluminium, kb: "1.392218" },
    "# aluminium, no filter\n17.30 b\n19.25\n20.10\tb  # faint\n22.38\n32.60\n34.75 b\n39.15\n",
    "168 reflections in 11 families",
    """
            17.30           b     2.34101     indexed       -0.02           1 \{1 1 1}
            19.25        mean     2.33848     indexed       +0.00           1 \{1 1 1}
            20.10           b     2.02572     indexed       -0.01           1 \{2 0 0}
            22.38        mean     2.02489     indexed       +0.00           1 \{2 0 0}
            32.60        mean     1.43098     indexed       +0.02           1 \{2 2 0}
            34.75           b     1.22133     indexed       -0.01           1 \{3 1 1}
            39.15        mean     1.22113     indexed       -0.01           1 \{3 1 1}

      Lines   7 indexed, 0 forbidden, 0 unexplained; mean miss 0.011 mm
      Fits    P A B C F
      Unseen  none
      """,
  )
}

test "a reading's mark decides its wavelength, rightly or wrongly" with scenarios {
  expect_comparison(
    Command { ..iron, ka1: "1.788965", ka2: "1.79285", kb: "1.62079", radius: "57.3" },
    "47.10 b\r\n32.80 b\r\n52.40\r\n52.40 b\r\n47.10\r\n77.25 a1\r\n",
    "78 reflections in 5 families",
    """
            47.10           b     2.02841     indexed       -0.04           1 \{1 1 0}
            32.80           b     2.87047   forbidden       -0.05           0 \{1 0 0}
            52.40        mean     2.02759     indexed       -0.02           1 \{1 1 0}
            52.40           b     1.83565 unexplained       +5.26           0 \{1 1 0}
            47.10        mean     2.24051 unexplained       -5.32           0 \{1 1 0}
            77.25          a1     1.43305     indexed       +0.01           1 \{2 0 0}

      Lines   3 indexed, 1 forbidden, 2 unexplained; mean miss 0.023 mm
      Fits    none
      Unseen  none
      """,
  )
}

test "Kβ lines count in Fits for a hexagonal cell" with scenarios {
  expect_comparison(
    Command { ..mercury, centring: "P", kb: "2.08487", tolerance: "0.15" },
    "22.35 b\n24.75\n27.85 b\n30.92\n",
    "172 reflections in 20 families",
    """
            22.35           b     2.74154     indexed       -0.04           1 \{1 0 1}
            24.75        mean     2.73630     indexed       +0.00           1 \{1 0 1}
            27.85           b     2.23159     indexed       +0.00           2 \{1 0 2}
            30.92        mean     2.22944     indexed       +0.03           2 \{1 0 2}

      Lines   4 indexed, 0 forbidden, 0 unexplained; mean miss 0.020 mm
      Fits    P A B C I R
      Unseen  3: \{0 0 1} \{0 0 2} \{1 0 0}
      """,
  )
}

test "a family that's seen only by its Kβ line isn't unseen" with scenarios {
  expect_comparison(
    Command { ..aluminium, kb: "1.392218" },
    "19.25\n20.10 b\n34.75 b\n",
    "168 reflections in 11 families",
    """
            19.25        mean     2.33848     indexed       +0.00           1 \{1 1 1}
            20.10           b     2.02572     indexed       -0.01           1 \{2 0 0}
            34.75           b     1.22133     indexed       -0.01           1 \{3 1 1}

      Lines   3 indexed, 0 forbidden, 0 unexplained; mean miss 0.009 mm
      Fits    P A B C F
      Unseen  1: \{2 2 0}
      """,
  )
}

test "Kβ readings past the end of the list get each verdict" with scenarios {
  expect_comparison(
    Command { ..aluminium, kb: "1.392218" },
    "19.25\n76.50 b\n67.80 b\n85.00 b\n",
    "168 reflections in 11 families",
    """
            19.25        mean     2.33848     indexed       +0.00           1 \{1 1 1}
            76.50           b     0.71591     indexed       -0.02           1 \{4 4 0}
            67.80           b     0.75187   forbidden       +0.02           0 \{5 2 0} \{4 3 2}
            85.00           b     0.69877 unexplained       +8.48           0 \{4 4 0}

      Lines   2 indexed, 1 forbidden, 1 unexplained; mean miss 0.010 mm
      Fits    none
      Unseen  10: \{2 0 0} \{2 2 0} \{3 1 1} \{2 2 2} \{4 0 0} \{3 3 1} \{4 2 0} \{4 2 2} \{5 1 1} \{3 3 3}
      """,
  )
}
