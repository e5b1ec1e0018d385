# Notes

## Rules that must always hold
1. A reflection that the camera can reach is omitted exactly when the centring forbids it.
2. A family's multiplicity is the number of distinct triples listed under it, and no triple is listed twice.
3. A ring is drawn only when its sin θ is at most one.
4. A reflection's Kα2 ring is never at a smaller angle than its Kα1 ring.
5. The spacings and angles are those of my cell, and each arc is where my camera would put it.
6. Where rings don't overlap, a stronger one is darker, apart from the film's slight grain.
7. I never get a list or a film for R unless my axes are the hexagonal ones that R is defined on.
8. A comparison that's printed has a row for every reading that I gave, whatever ends its line.
9. A reading is indexed exactly when a reflection that my centring allows has a ring near it at its wavelength, and no allowed ring is nearer than the one named.
10. Neither `--measured` nor `--kb` changes the film, and `--kb` changes no row that isn't marked `b`.
11. A file that I give as `--measured` is never changed, under any name, within three limits. The help, or a mistake in the options, may be printed into it. The shell's `>` empties it. With `2>>`, a message may reach it if the command isn't allowed to look at it.

## Other rules

### Input
- Bad input prints nothing on standard output, and neither creates nor changes `--out`. If it's bad in two ways, either reason may be given.
- An option that's given twice is refused by name, even with the same value, and `-o` and `--out` are one option. `--help` prints the help as soon as it's reached.
- If `--lengths` or `--angles` doesn't have three values before the next option, the message names it and says that it needs three numbers. A negative number is a value.
- Lengths and wavelengths are from 0.001 to 1,000,000 Å, and the radius is from 1 to 10,000 mm. The angles have to enclose a volume of at least about 0.00003 abc.
- Kα2 can't be shorter than Kα1, and Kβ has to be shorter. `--kb` and `--tolerance` need `--measured`.
- R is the obverse setting, which allows -h + k + l = 3n. Its refusal gives the axes that it needs, and says that a cell on rhombohedral axes is given as P. The other centrings are accepted on any axes.
- A cell with over 20 million triples to search, about (4a/λ)(4b/λ)(4c/λ), is refused, since the list is held in memory. λ is Kβ if a reading is marked `b`, and otherwise Kα1. In copper radiation that's a cube of 103 Å, which takes up to 1.6 GB, or with Kβ one of 93 Å, which takes up to 2.7 GB.

### The list and the film
- A family is the triples that the cell's symmetry makes equivalent, so two may share a ring, as cubic {333} and {511} do. 0 0 0 is no reflection.
- Symmetry is read from the edges exactly, and from the angles to twelve decimal places. Hexagonal symmetry needs two equal edges at 120° or 60°, with the third square to both. The order and direction of the axes make no difference.
- A family is named by its triple with the fewest negative indices, and then the largest h, k and l. Families are listed from the widest spacing down, and those that share a spacing are in no set order.
- A cell with no rings gives an empty list and a blank film, and is not an error.
- The film has holes 5 mm across, at a quarter and three quarters of its length. A ring that falls inside a hole is listed but can't be seen.
- A ring's intensity is its multiplicity, and half of that for Kα2. Rings that overlap add up, the strongest is nearly black, and there's no least darkness. Every line is about 0.2 mm wide, so a larger camera splits doublets sooner.

### The measured file
- It has 1 to 1,000 readings, each from 0.01 mm to π × radius. A line ends at a line feed, a carriage return or Windows' pair, and a file may mix them. A byte-order mark is skipped, and a comment needn't be UTF-8.
- An arc is a decimal number, and may have a sign or an exponent. Its mark is `a1`, `a2` or `b` in lower case, after a space or a tab. Anything else before `#` is malformed, `mean` included.
- A file that's unreadable or has a bad reading is bad input. The message gives the first bad reading's line, counting blank lines and comments. A `b` reading without `--kb` is a bad one, and its message says that it needs `--kb`.

### The comparison
- With `--kb`, the heading's `Beam` line ends with Kβ.
- Nearness goes by the unrounded miss. Arcs and misses are printed to two decimal places at every tolerance, and a miss that rounds to zero is +0.00. Counts have no commas, unlike the heading's.
- Of two equally near rings, a row's miss is from the wider spacing. The row names every family whose spacing agrees with that ring's to one part in 10¹², by their names' largest h, then k, then l. A forbidden row's families are named as P's list would name them.
- `Fits` tries P, A, B, C, I, F and R in that order, and R only on axes where it's accepted. For a `b` reading, it also tries the reflections past the end of the list.
- `Unseen` goes by a family's Kα1 arc, and by the largest reading whatever its mark. It names the widest spacings first, with shared rings ordered as in a row. A `b` reading alone counts as seeing its family.

### Output
- `--out` replaces any file but this run's measured file or standard output, which are refused as bad input. A pipe that's both `--out` and standard output gets the film and then the list.
- The film is saved before the list is printed, so it's whole even if the list's reader stops early. A save that fails leaves `--out` as it was. One that's interrupted leaves a hidden, partial file beside it, which the next save there clears.
- Holding back a message from the measured file changes neither the exit code, the standard output nor the film. Only an ordinary file counts, so a terminal or a pipe still gets its messages.
