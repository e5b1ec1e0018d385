# Notes

## Rules that must always hold
1. A reflection that the camera can reach is omitted exactly when the centring forbids it.
2. A family's multiplicity is the number of distinct triples listed under it, and no triple is listed twice.
3. A ring is drawn only when its sin θ is at most one.
4. A reflection's Kα2 ring is never at a smaller angle than its Kα1 ring.
5. The spacings and angles are those of my cell, and each arc is where my camera would put it.
6. Where rings don't overlap, a stronger one is darker, apart from the film's slight grain.
7. I never get a list or a film for R unless my axes are the hexagonal ones that R is defined on.
8. A reading is indexed exactly when a reflection that my centring allows has a ring near it at its wavelength, and no allowed ring is nearer than the one named.
9. A file that I give as `--measured` is never changed, within three limits. The help, or a mistake in the options, may be printed into it. The shell's `>` empties it. With `2>>`, a message may reach it if the command isn't allowed to look at it.
10. Without `--measured`, I get the list, and the film is the same with it or without.
11. Giving `--kb` changes neither the film nor the row of any reading that isn't marked `b`.
12. A comparison that's printed has a row for every reading that I gave, whatever ends its line.

## Other rules
- An option that's given twice is bad input, even with the same value, and `-o` and `--out` are one option. The message names it, and nothing is printed or saved. `--help` prints the help as soon as it's reached, whatever follows it.
- If `--lengths` or `--angles` has fewer or more than three values before the next option or the end, the message names it and says that it needs three numbers. A negative number is a value. If something else is wrong too, either reason may be given.
- The list ends where Kα1's sin θ passes one, and 0 0 0 is no reflection.
- A Kα2 that's shorter than Kα1 is refused. So is a Kβ that isn't shorter than Kα1, and `--kb` without `--measured`.
- With `--kb`, the heading's `Beam` line ends with Kβ. `Found` still counts the list, and no Kβ rings are drawn.
- A sin θ within one part in 10¹² above one is taken as one, since that's rounding.
- A family is the triples that the symmetry of the cell, as given, makes equivalent. Two families may share a ring, as cubic {333} and {511} do.
- The cell isn't searched for symmetry that its axes hide.
- Symmetry is read from the cell exactly as it's given, with angles taken to twelve decimal places. Edges of 5.4309 and 5.4310 are unequal, and hexagonal symmetry needs two equal edges at 120° or 60°, with the third square to both. The order and direction of the axes make no difference.
- A family is named by its triple with the fewest negative indices, and then the largest h, k and l. Families are listed from the widest spacing down, and those that share a spacing are in no set order.
- R is the obverse setting, which allows -h + k + l = 3n. It's accepted only when a equals b exactly, α and β are 90° and γ is 120°, with the angles taken to twelve decimal places. So 120.00000000000001 is accepted, with nothing on standard error, and 120.0001 isn't. The other six centrings are accepted on any axes.
- Any other R is bad input: the command exits with 2, prints no list, and neither creates nor changes `--out`. Its one message gives the axes that R needs, and says that a cell on rhombohedral axes is given as P. If the input is bad in another way too, either reason may be given.
- Angles that enclose no volume are refused, and so are those that enclose less than about 0.00003 abc.
- Lengths and wavelengths are from 0.001 to 1,000,000 Å, and the radius is from 1 to 10,000 mm, so that the arithmetic stays finite and the picture can be made.
- A cell with over 20 million triples to search, about (4a/λ)(4b/λ)(4c/λ), is refused, since the list is held in memory. That's a cube of 103 Å in copper radiation, and takes up to 1.2 GB, or 1.6 GB with `--measured`. If a reading is marked `b`, the same limit holds with Kβ as λ, and it takes up to 2.7 GB.
- The film is in the Straumanis mounting, with holes 5 mm across at a quarter and three quarters of its length. A ring that falls inside a hole is listed but can't be seen.
- A ring's intensity is its multiplicity, and half of that for Kα2.
- Darkness is relative to the strongest ring, with no least darkness.
- Every line is about 0.2 mm wide, so a larger camera splits doublets sooner. Rings that overlap add up, and the strongest is nearly black.
- A cell with no rings gives an empty list and a blank film, and is not an error.
- The film is saved before the list is printed, so it's whole even if the list's reader stops early.
- `--out` replaces any file that isn't this run's measured file or standard output, and is left as it was if the save fails. A run that's interrupted leaves a hidden, partial file beside it, which the next save there clears.
- `--out` is refused if it's the file that the list is going to. A pipe that's given both gets the film and then the list.
- `--measured` has 1 to 1,000 readings, each from 0.01 to π × radius. `--tolerance` is from 0.001 to 10 mm, and is refused without `--measured`.
- A line ends at a line feed, a carriage return, or Windows' pair, which is one end. A file may mix them.
- A reading's arc is a decimal number with a point, and may have a sign or an exponent. Its mark is `a1`, `a2` or `b` in lower case, after a space or a tab. Anything else before `#` is malformed, `mean` included. A byte-order mark is skipped, and a comment needn't be UTF-8.
- A `b` reading without `--kb` is a bad reading, and its message says that it needs `--kb`.
- A bad reading's message gives its line, counting blank lines and comments. Only the first is reported.
- A reading is compared only with the rings at its own wavelength, so an unmarked one is never tried as Kβ. A ring is near if the unrounded miss, either way, is at most the tolerance.
- A `b` reading is compared with every reflection that has a Kβ ring, including those past the end of the list, in its row and in `Fits`. So it may name a family that isn't listed.
- A row's miss is from the nearest allowed ring, however far, or from the nearest of P's if it's forbidden. Of two equally near, it's from the wider spacing. A miss that rounds to zero is +0.00.
- A row names every family whose spacing agrees with that ring's to one part in 10¹², by their names' largest h, then k, then l. A forbidden row's families are named as P's list would name them.
- Arcs and misses have two decimal places at every tolerance.
- The comparison's counts have no commas, unlike the heading's.
- `Fits` tries P, A, B, C, I, F and R in that order, and R only on axes where it's accepted.
- `Unseen` counts the listed families that are near no reading, and whose Kα1 arc is from 2.5 mm to the largest reading, whatever its mark. It names the first ten, widest first, with shared rings ordered as in a row. A `b` reading alone counts as seeing its family.
- The command exits with 0 whatever the verdicts. A measured file that's unreadable or bad exits with 2, prints nothing on standard output, and leaves `--out` alone.
- `--out` is refused if it's the measured file under any name. So is a run whose standard output is that file, as with `>> rings.txt`.
- When standard error is the measured file, under any name, there's no message, and the exit code, standard output and film are as they'd otherwise be. Only an ordinary file counts, so a terminal or a pipe still gets its messages.
