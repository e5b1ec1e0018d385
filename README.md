# Debye Film Simulator

This command helps a crystallography student to check a fitted unit cell against a powder film. It lists the reflections that the cell's centring allows, and draws the film that a Debye-Scherrer camera would record. If you give it the rings that you measured on a real film, it says which of them the cell explains.

## Listing a cell and drawing its film
Run the examples from this folder. This one builds the command, and runs it for aluminium in copper radiation:

    stet build
    tmp/main --lengths 4.0495 4.0495 4.0495 --angles 90 90 90 --centring F \
      --ka1 1.540562 --ka2 1.54439 --radius 28.65 --out tmp/aluminium.ppm

It saves the film as a PPM picture, and prints a list that begins like this:

    Cell    a = 4.0495, b = 4.0495, c = 4.0495 Å; α = 90°, β = 90°, γ = 90°; centring F
    Beam    Kα1 = 1.540562 Å, Kα2 = 1.54439 Å
    Camera  radius 28.65 mm
    Found   168 reflections in 11 families

    family                d/Å       θ1/°       θ2/°    arc1/mm    arc2/mm       mult
    {1 1 1}           2.33798     19.236     19.286      19.24      19.29          8
        (1 1 1) (1 1 -1) (1 -1 1) (1 -1 -1) (-1 1 1) (-1 1 -1) (-1 -1 1) (-1 -1 -1)
    {2 0 0}           2.02475     22.360     22.419      22.36      22.42          6
        (2 0 0) (0 2 0) (0 0 2) (0 0 -2) (0 -2 0) (-2 0 0)

θ1 and θ2 are the Bragg angles for Kα1 and Kα2. An arc is the ring's distance from the centre of the exit hole, along the middle of the film. A `-` means that Kα2's sin θ is above one, so it has no ring.

The picture is the whole film, 35 mm wide and once around the camera. Print it at 254 dpi to lay it beside the real one. The exit hole is on the left, and the entry hole, with the doublets around it, is on the right. Darkness shows multiplicity alone, so compare where the rings are: a real crystal's atoms weaken some and remove others. It's also relative to the strongest ring, so in a cell of about 40 Å or more, the low-angle rings can be too faint to see.

### Giving your own cell
Lengths and wavelengths are in ångströms, angles are in degrees, and the radius is in millimetres. Take care to give the radius, since a "57.3 mm camera" is usually named for its diameter. `--lengths` and `--angles` each need three numbers, even for a cube.

The centring is P, A, B, C, I, F or R. R needs hexagonal axes, with a equal to b and angles of 90, 90 and 120 to twelve decimal places, and is refused on any others. Give a cell on rhombohedral axes as P. So calcite is either `4.99 4.99 17.06`, `90 90 120` and R, or `6.375 6.375 6.375`, `46.08 46.08 46.08` and P.

If you want the textbook's multiplicities, give the conventional cell, because the command doesn't look for symmetry that your axes hide. Aluminium's primitive cell (`2.863 2.863 2.863`, `60 60 60`, P) lists its first ring as families of 6 and 2, where the cube has one of 8.

The command exits with 2 for bad input, and with 1 if the film or the list can't be written. If the list's reader stops early, as `head` does, it ends quietly with 141.

## Comparing with your film
Put your readings in a file, one to a line and in any order, and pass it as `--measured`. Each is an arc in millimetres, as the list measures it, so halve a distance that you took across the hole. Add `a1` or `a2` for half of a split doublet. An unmarked reading is an unsplit doublet, whose wavelength is (2 Kα1 + Kα2) / 3. A `#` starts a comment.

Here five readings from aluminium are compared with a cell that's wrongly given as I:

    printf '# aluminium wire\n19.30\n22.38\n26.65\n41.25\n81.25 a1\n' > tmp/rings.txt
    tmp/main --lengths 4.0495 4.0495 4.0495 --angles 90 90 90 --centring I \
      --ka1 1.540562 --ka2 1.54439 --radius 28.65 --out tmp/aluminium.ppm --measured tmp/rings.txt

The film is saved as usual, and after the heading this replaces the list:

         arc/mm        beam         d/Å     verdict     miss/mm        near family
          19.30        mean     2.33265   forbidden       +0.05           0 {1 1 1}
          22.38        mean     2.02489     indexed       +0.00           1 {2 0 0}
          26.65        mean     1.71885 unexplained       -1.15           0 {2 1 1}
          41.25        mean     1.16929     indexed       -0.01           1 {2 2 2}
          81.25          a1     0.77936   forbidden       -0.02           0 {5 1 1} {3 3 3}

    Lines   2 indexed, 2 forbidden, 1 unexplained; mean miss 0.007 mm
    Fits    none
    Unseen  13: {1 1 0} {2 1 1} {2 2 0} {3 1 0} {3 2 1} {4 0 0} {4 1 1} {3 3 0} {4 2 0} {3 3 2}

A ring is near a reading if they're at most 0.1 mm apart, at the reading's wavelength. `--tolerance MM` sets that distance, from 0.001 to 10. A reading is `indexed` if an allowed ring is near. It's `forbidden` if the only near rings are ones that the cell would have as P, and otherwise it's `unexplained`. The command exits with 0 whatever the verdicts.

- `d/Å` is the reading's own spacing, and `near` counts the allowed families that are near it.
- `miss` is the reading's arc less that of the nearest allowed ring, or of P's nearest if it's forbidden. `family` names all that share that ring.
- `Fits` gives each centring that would index every reading. Without the stray 26.65, that's `P A B C F` here.
- `Unseen` counts the listed families that are near no reading, from the exit hole's edge to your largest reading, and names the first ten.

**A crowded cell indexes readings by chance, even low-angle ones.** Zirconia (`5.15 5.21 5.32`, `90 99.2 90`, P) has 363 families, and in this camera and beam it indexes all of aluminium's first eight rings. So use the smallest tolerance that your measuring allows, and look for two warnings:
- The mean miss is near half the tolerance. For those rings, zirconia's is 0.051 mm, and aluminium's is 0.009.
- Many families are unseen. Zirconia has 214, and aluminium has none.

### Kβ lines
Without a filter, a strong ring has a faint Kβ companion at a smaller arc, which would count against a good cell. Mark each such reading with `b`, and give the tube's Kβ wavelength as `--kb`:

    printf '17.30 b\n19.25\n76.50 b\n' > tmp/unfiltered.txt
    tmp/main --lengths 4.0495 4.0495 4.0495 --angles 90 90 90 --centring F \
      --ka1 1.540562 --ka2 1.54439 --kb 1.392218 --radius 28.65 --out tmp/aluminium.ppm \
      --measured tmp/unfiltered.txt

These are its rows:

         arc/mm        beam         d/Å     verdict     miss/mm        near family
          17.30           b     2.34101     indexed       -0.02           1 {1 1 1}
          19.25        mean     2.33848     indexed       +0.00           1 {1 1 1}
          76.50           b     0.71591     indexed       -0.02           1 {4 4 0}

Kβ reaches some reflections that Kα1 can't, so a `b` reading may name a family that isn't in the list, as {4 4 0} isn't. `Found` and `Unseen` count only the listed ones. An unmarked reading is never tried as Kβ, and no Kβ rings are drawn on the film.

### Keeping your readings safe
The command refuses to send the film or the comparison to the measured file. If its errors are going to that file, as with `2>> rings.txt`, it gives no message, so go by the exit code. This protection has three limits:
- The help, or a mistake in the options, may still be printed into the file.
- The shell's `>` still empties the file, before the command starts.
- With `2>> rings.txt`, a message may still reach the file if the command isn't allowed to look at it. That happens when `--out` is a folder and `--measured` is a link leading out of that folder.

## What's proved, and what's only tested
These things are proved of the calculation, for every cell, beam and camera that the command accepts:
- **The list is complete.** A reflection is listed exactly when your centring allows it and its sin θ for Kα1 is at most one. R is never listed on axes that aren't hexagonal.
- **Its numbers are your cell's.** Spacings follow the triclinic equation, and angles follow Bragg's law, with Kα2's never below Kα1's. A multiplicity counts the distinct triples in its family, and no triple is in two families.
- **The film has no false rings.** It's blank more than 0.5 mm from every ring of a listed family whose sin θ is at most one.
- **The verdicts are right.** Each reading that's found in your file gets a row, whose verdict and miss follow the rules above, for Kβ too.

Reading your input, printing the answers and laying out the picture are only tested, and so are a few parts of the calculation. That's done mostly against the textbook's formulas and a slow model of the comparison:
- Tests check that the options and all of your readings are read, that good input is accepted without a crash, and that bad input gets its message and exit code.
- They check the values of cosines and arcsines, and that a family has all of its equivalent triples and the right name.
- They check the printed text and the picture, including where the arcs fall, that stronger rings are darker, and that doublets split.
- They check the rest of the comparison: `d/Å`, `near`, ties, the full names of a shared ring, `Lines`, `Fits` and `Unseen`. They also check that `--kb` leaves the film and the other rows alone.

There are two pieces of fine print:
- It's proved that each output and message, once the options are read, waits for a check against the measured file. That the check recognizes the file, and that Stet's runtime adds no message of its own, is only tested.
- The proofs allow for rounding. A sin θ up to one part in 10¹² above one counts as one, and if rounding would swap a doublet's angles, they're made equal. A spacing may be off by one part in 10¹¹ with right angles, rising to 1% in the flattest cell that's accepted, and a reflection whose sin θ is that close to one may be listed or not.

## Working on it
`stet prove` proves the claims, which are beside the code in src/, and `stet test --scripts` runs the tests. Start reading at `run` in src/main.stet. NOTES.md has the rules that this page leaves out.
