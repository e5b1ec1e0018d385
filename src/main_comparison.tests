// The printed comparison with a measured film.
import server/scenarios { read_file_bytes }
import ./command { Command, aluminium, expect_comparison, mercury }
import ./main { with_tool }

test "the comparison follows the list's heading, and the film is the same" with scenarios {
  with_tool(() => {
    list = aluminium.run().stdout
    result = Command { ..aluminium, out: "other.ppm" }.compare("19.30\n81.25 a1\n")
    expect result.exit_code == 0 and result.stderr == ""
    expect result.stdout.lines().first_items(9)
      == list.lines().first_items(4) + [
        "",
        "     arc/mm        beam         d/Å     verdict     miss/mm        near family",
        "      19.30        mean     2.33265     indexed       +0.05           1 \{1 1 1}",
        "      81.25          a1     0.77936     indexed       -0.02           2 \{5 1 1} \{3 3 3}",
        "",
      ]
    expect read_file_bytes("other.ppm") == read_file_bytes("film.ppm")
  })
}

test "the tolerance is 0.1 mm unless it's given" with scenarios {
  // 111's unsplit ring is at 19.2542 mm.
  (tolerance, tally): (Text?, Str) = each(
    (none, "2 indexed, 0 forbidden, 1 unexplained; mean miss 0.050 mm"),
    ("0.001", "1 indexed, 0 forbidden, 2 unexplained; mean miss 0.000 mm"),
    ("10", "3 indexed, 0 forbidden, 0 unexplained; mean miss 0.067 mm"),
  )
  with_tool(() => {
    result = Command { ..aluminium, tolerance }.compare("19.2542\n19.3537\n19.3547\n")
    expect result.exit_code == 0 and result.stdout.contains("\nLines   {tally}\n")
  })
}

test "aluminium's film is indexed as F" with scenarios {
  expect_comparison(
    aluminium,
    "# aluminium wire\n19.30\n22.38\n32.60\n39.15\n41.25\n49.60\n56.10\n58.35\n\n68.70 a1\n69.10 a2\n81.25 a1  # sharp\n82.30 a2\n",
    "168 reflections in 11 families",
    """
            19.30        mean     2.33265     indexed       +0.05           1 \{1 1 1}
            22.38        mean     2.02489     indexed       +0.00           1 \{2 0 0}
            32.60        mean     1.43098     indexed       +0.02           1 \{2 2 0}
            39.15        mean     1.22113     indexed       -0.01           1 \{3 1 1}
            41.25        mean     1.16929     indexed       -0.01           1 \{2 2 2}
            49.60        mean     1.01237     indexed       +0.00           1 \{4 0 0}
            56.10        mean     0.92885     indexed       +0.02           1 \{3 3 1}
            58.35        mean     0.90565     indexed       -0.02           1 \{4 2 0}
            68.70          a1     0.82678     indexed       -0.03           1 \{4 2 2}
            69.10          a2     0.82661     indexed       +0.00           1 \{4 2 2}
            81.25          a1     0.77936     indexed       -0.02           2 \{5 1 1} \{3 3 3}
            82.30          a2     0.77923     indexed       +0.05           2 \{5 1 1} \{3 3 3}

      Lines   12 indexed, 0 forbidden, 0 unexplained; mean miss 0.018 mm
      Fits    P A B C F
      Unseen  none
      """,
  )
}

test "aluminium given as I has two forbidden readings" with scenarios {
  expect_comparison(
    Command { ..aluminium, centring: "I" },
    "19.30\n22.38\n32.60\n39.15\n41.25\n",
    "320 reflections in 15 families",
    """
            19.30        mean     2.33265   forbidden       +0.05           0 \{1 1 1}
            22.38        mean     2.02489     indexed       +0.00           1 \{2 0 0}
            32.60        mean     1.43098     indexed       +0.02           1 \{2 2 0}
            39.15        mean     1.22113   forbidden       -0.01           0 \{3 1 1}
            41.25        mean     1.16929     indexed       -0.01           1 \{2 2 2}

      Lines   3 indexed, 2 forbidden, 0 unexplained; mean miss 0.011 mm
      Fits    P A B C F
      Unseen  3: \{1 1 0} \{2 1 1} \{3 1 0}
      """,
  )
}

test "a stray reading is unexplained, and then no centring fits" with scenarios {
  expect_comparison(
    aluminium,
    "19.25\n26.65\n",
    "168 reflections in 11 families",
    """
            19.25        mean     2.33848     indexed       +0.00           1 \{1 1 1}
            26.65        mean     1.71885 unexplained       +4.27           0 \{2 0 0}

      Lines   1 indexed, 0 forbidden, 1 unexplained; mean miss 0.004 mm
      Fits    none
      Unseen  1: \{2 0 0}
      """,
  )
}

test "a wrong, crowded cell indexes aluminium, with a large mean miss and many unseen"
    with scenarios {
  measured = "19.25\n22.38\n32.60\n39.15\n41.25\n49.60\n56.10\n58.35\n"
  (command, mean_miss, unseen) = each(
    (aluminium, "0.009", "none\n"),
    (Command { lengths: "5.15 5.21 5.32", angles: "90 99.2 90" }, "0.051", "214: "),
  )
  with_tool(() => {
    printed = command.compare(measured).stdout
    expect printed.contains("8 indexed, 0 forbidden, 0 unexplained; mean miss {mean_miss} mm\n")
    expect printed.contains("\nUnseen  {unseen}")
  })
}

test "silicon's readings may be in any order, and two are unexplained" with scenarios {
  expect_comparison(
    Command { lengths: "5.4309 5.4309 5.4309", centring: "F", radius: "57.3" },
    "88.05\ta1\r\n28.50\r\n26.65\r\n47.35\r\n56.20\r\n69.35\r\n76.45\r\n47.35\r\n",
    "338 reflections in 19 families",
    """
            88.05          a1     1.10843     indexed       +0.02           1 \{4 2 2}
            28.50        mean     3.13209     indexed       +0.03           1 \{1 1 1}
            26.65        mean     3.34517 unexplained       -1.82           0 \{1 1 1}
            47.35        mean     1.92000     indexed       +0.00           1 \{2 2 0}
            56.20        mean     1.63684     indexed       +0.02           1 \{3 1 1}
            69.35        mean     1.35514 unexplained       +0.15           0 \{4 0 0}
            76.45        mean     1.24600     indexed       -0.01           1 \{3 3 1}
            47.35        mean     1.92000     indexed       +0.00           1 \{2 2 0}

      Lines   6 indexed, 0 forbidden, 2 unexplained; mean miss 0.014 mm
      Fits    none
      Unseen  4: \{2 0 0} \{2 2 2} \{4 0 0} \{4 2 0}
      """,
  )
}

test "a comment ends at a carriage return, and the readings after it get rows" with scenarios {
  expect_comparison(
    aluminium,
    "19.25 # strong\r22.38\r26.65\r",
    "168 reflections in 11 families",
    """
            19.25        mean     2.33848     indexed       +0.00           1 \{1 1 1}
            22.38        mean     2.02489     indexed       +0.00           1 \{2 0 0}
            26.65        mean     1.71885 unexplained       +4.27           0 \{2 0 0}

      Lines   2 indexed, 0 forbidden, 1 unexplained; mean miss 0.003 mm
      Fits    none
      Unseen  none
      """,
  )
}

test "R fits a hexagonal cell that's given as P" with scenarios {
  expect_comparison(
    Command { ..mercury, centring: "P", tolerance: "0.15" },
    "24.75\n30.92\n51.50\n51.75\n56.90\n69.80 a1\n70.05 a2\n",
    "172 reflections in 20 families",
    """
            24.75        mean     2.73630     indexed       +0.00           1 \{1 0 1}
            30.92        mean     2.22944     indexed       +0.03           2 \{1 0 2}
            51.50        mean     1.46377     indexed       +0.00           1 \{2 0 1}
            51.75        mean     1.45872     indexed       +0.00           1 \{1 0 4}
            56.90        mean     1.36747     indexed       -0.03           2 \{1 1 3}
            69.80          a1     1.21992     indexed       +0.01           1 \{1 0 5}
            70.05          a2     1.22006     indexed       +0.00           1 \{1 0 5}

      Lines   7 indexed, 0 forbidden, 0 unexplained; mean miss 0.012 mm
      Fits    P C R
      Unseen  11: \{0 0 1} \{0 0 2} \{1 0 0} \{1 0 3} \{1 1 0} \{1 1 1} \{0 0 4} \{1 1 2} \{2 0 0} \{0 0 5}
      """,
  )
}

test "a Kα2 reading isn't indexed by a ring that only Kα1 has" with scenarios {
  expect_comparison(
    Command { lengths: "2.292 2.292 2.292" }.in_chromium(),
    "30.00\n44.95\n87.45 a1\n87.45 a2\n",
    "32 reflections in 4 families",
    """
            30.00        mean     2.29116     indexed       +0.01           1 \{1 0 0}
            44.95        mean     1.62149     indexed       -0.03           1 \{1 1 0}
            87.45          a1     1.14599     indexed       +0.01           1 \{2 0 0}
            87.45          a2     1.14795 unexplained      +27.38           0 \{1 1 1}

      Lines   3 indexed, 0 forbidden, 1 unexplained; mean miss 0.017 mm
      Fits    none
      Unseen  1: \{1 1 1}
      """,
  )
}

test "a reading whose wavelength has no rings has no miss or family" with scenarios {
  expect_comparison(
    Command { lengths: "1.1452 1.1452 1.1452" }.in_chromium(),
    "88.6\n90 a2\n",
    "6 reflections in 1 family",
    """
            88.60        mean     1.14585 unexplained           -           0 -
            90.00          a2     1.14680 unexplained           -           0 -

      Lines   0 indexed, 0 forbidden, 2 unexplained
      Fits    none
      Unseen  1: \{1 0 0}
      """,
  )
}

test "a reading may have a byte-order mark, a sign or an exponent" with scenarios {
  expect_comparison(
    Command { ..aluminium, centring: "A" },
    "\u{feff}+22.40\n1.562e1\n",
    "318 reflections in 39 families",
    """
            22.40        mean     2.02318     indexed       +0.02           2 \{2 0 0} \{0 2 0}
            15.62        mean     2.86335     indexed       +0.00           1 \{0 1 1}

      Lines   2 indexed, 0 forbidden, 0 unexplained; mean miss 0.009 mm
      Fits    P A B C I
      Unseen  2: \{1 0 0} \{1 1 1}
      """,
  )
}
