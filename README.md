# Debye Film Simulator

Checks a fitted unit cell against a powder film. It lists the reflections that the cell's centring allows, and saves the Debye-Scherrer strip that the camera would record, as a PPM picture. Given the rings that you measured on a real film, it says which of them the cell explains.

## Running it
Build it with `stet build`, which writes tmp/main. For aluminium in copper radiation:

    tmp/main --lengths 4.0495 4.0495 4.0495 --angles 90 90 90 --centring F \
      --ka1 1.540562 --ka2 1.54439 --radius 28.65 --out tmp/aluminium.ppm

Lengths and wavelengths are in ångströms, angles in degrees and the radius in millimetres. Take care to give the radius: a "57.3 mm camera" is usually named for its diameter. The centring is P, A, B, C, I, F or R. `--lengths` and `--angles` each need three numbers, even for a cube. An option that's given twice is refused.

R needs hexagonal axes, with a equal to b and angles of 90, 90 and 120 to twelve decimal places, and is refused on any others. Give a cell on rhombohedral axes as P. So calcite is either `4.99 4.99 17.06`, `90 90 120` and R, or `6.375 6.375 6.375`, `46.08 46.08 46.08` and P.

The list starts with the cell and the camera, and goes on like this:

    family                d/Å       θ1/°       θ2/°    arc1/mm    arc2/mm       mult
    {1 1 1}           2.33798     19.236     19.286      19.24      19.29          8
        (1 1 1) (1 1 -1) (1 -1 1) (1 -1 -1) (-1 1 1) (-1 1 -1) (-1 -1 1) (-1 -1 -1)
    {2 0 0}           2.02475     22.360     22.419      22.36      22.42          6
        (2 0 0) (0 2 0) (0 0 2) (0 0 -2) (0 -2 0) (-2 0 0)

θ1 and θ2 are the Bragg angles for Kα1 and Kα2. An arc is the ring's distance from the centre of the exit hole, along the middle of the film. A `-` means that Kα2's sin θ is above one, so it has no ring.

Families go by the symmetry of the cell as you give it, and the cell isn't searched for symmetry that its axes hide. If you want the textbook's multiplicities, give the conventional cell. Aluminium's primitive cell (2.863 2.863 2.863, 60 60 60, P) lists its first ring as families of 6 and 2, where the cubic cell above has one of 8.

The picture is the whole film, 35 mm wide and once around the camera, at 10 pixels to the millimetre. Print it at 254 dpi to lay it beside the real one. The exit hole is on the left, and the entry hole, with the doublets around it, is on the right. Darkness shows multiplicity alone, so compare where the rings are: a real crystal's atoms weaken some and remove others.

Darkness is relative to the strongest ring. In a cell of about 40 Å or more, the low-angle rings can be too faint to see, so go by the list.

It exits with 2 for bad input, and with 1 if the film or the list can't be written. If the list's reader stops early, as `head` does, it ends quietly with 141.

## Comparing with your film
Put all your readings in one file, one to a line, in any order. Each is an arc in millimetres, as the list measures it, so halve a distance that you took across the hole. Add `a1` or `a2` for half of a split doublet, or `b` for a Kβ line. An unmarked reading is an unsplit doublet, whose wavelength is (2 Kα1 + Kα2) / 3. There may be up to 1,000, and `#` starts a comment. Lines may end as on Unix, Windows or an old Mac, even in one file.

    # aluminium wire
    19.30
    22.38
    26.65
    41.25
    81.25 a1  # sharp

Pass the file as `--measured`. Here aluminium is wrongly given as I:

    tmp/main --lengths 4.0495 4.0495 4.0495 --angles 90 90 90 --centring I \
      --ka1 1.540562 --ka2 1.54439 --radius 28.65 --out tmp/aluminium.ppm --measured rings.txt

The film is saved as usual, and after the heading this replaces the list:

         arc/mm        beam         d/Å     verdict     miss/mm        near family
          19.30        mean     2.33265   forbidden       +0.05           0 {1 1 1}
          22.38        mean     2.02489     indexed       +0.00           1 {2 0 0}
          26.65        mean     1.71885 unexplained       -1.15           0 {2 1 1}
          41.25        mean     1.16929     indexed       -0.01           1 {2 2 2}
          81.25          a1     0.77936   forbidden       -0.02           0 {5 1 1} {3 3 3}

    Lines   2 indexed, 2 forbidden, 1 unexplained; mean miss 0.007 mm
    Fits    none
    Unseen  13: {1 1 0} {2 1 1} {2 2 0} {3 1 0} {3 2 1} {4 0 0} {4 1 1} {3 3 0} {4 2 0} {3 3 2}

A ring is near a reading if they're at most 0.1 mm apart, at the reading's wavelength. `--tolerance MM` sets that, from 0.001 to 10. A reading is `indexed` if an allowed ring is near, `forbidden` if only a ring that the cell would have as P is, and otherwise `unexplained`.

- `d/Å` is the reading's own spacing, and `near` counts the allowed families that are near it.
- `miss` is the reading's arc less that of the nearest allowed ring, or of P's nearest if it's forbidden. `family` names all that share that ring.
- `Fits` gives each centring that would index every reading. Without the stray 26.65, that's `P A B C F` here.
- `Unseen` counts the listed families that are near no reading, from the exit hole's edge to your largest reading, and names the first ten.

**A crowded cell indexes readings by chance, even low-angle ones.** Zirconia (`5.15 5.21 5.32`, `90 99.2 90`, P) has 363 families, and in this camera and beam it indexes all of aluminium's first eight rings. So use the smallest tolerance that your measuring allows, and look for two warnings:
- A mean miss near half the tolerance. For those rings, zirconia's is 0.051 mm, and aluminium's is 0.009.
- A long `Unseen`. Zirconia has 214 families unseen, and aluminium has none.

It exits with 0 whatever the verdicts. A bad reading is bad input, and the message gives its line.

The command refuses to send the film or the comparison to the measured file. If its errors are going to that file, as with `2>> rings.txt`, it gives no message, so go by the exit code. There are three limits:
- A mistake in the options may still be reported into the file. So may the help, with `--help >> rings.txt`.
- The shell's `>` still empties the file, before the command starts.
- With `2>> rings.txt`, a message may still reach the file if the command isn't allowed to look at it. That happens when `--out` is a folder and `--measured` is a link leading out of that folder.

### Kβ lines
Without a filter, strong rings have a faint Kβ companion at a smaller arc, which would count against a good cell. Mark each with `b`, and give the tube's Kβ wavelength as `--kb`, such as `--kb 1.392218` for copper. It has to be shorter than Kα1, and needs `--measured`. For aluminium as F, the readings `17.30 b`, `19.25` and `76.50 b` give:

         arc/mm        beam         d/Å     verdict     miss/mm        near family
          17.30           b     2.34101     indexed       -0.02           1 {1 1 1}
          19.25        mean     2.33848     indexed       +0.00           1 {1 1 1}
          76.50           b     0.71591     indexed       -0.02           1 {4 4 0}

An unmarked reading is never tried as Kβ, and no Kβ rings are drawn on the film.

Kβ reaches some reflections that Kα1 can't, so a `b` reading may name a family that isn't in the list, as {4 4 0} isn't. `Found` and `Unseen` count only the listed ones. The longer search lowers the largest cell that's accepted with a `b` reading, from a cube of 103 Å to one of 93 Å in copper radiation.

## What's proved
These hold for every cell, beam and camera that the command accepts, with the computer's rounding taken into account.

The proofs cover the calculation, from the cosines of the cell's angles to the families, the colour of a point on the film, and the comparison's rows. Reading your input, printing the answers and laying out the picture are only tested. So is that a run doesn't crash, and that good input isn't refused.

The list:
- Each centring allows exactly the reflections for which its lattice points scatter in phase.
- R gets no film and no list unless a equals b and the angles are 90°, 90° and 120°, each to within 5.1 × 10⁻¹³ degrees. This check passes every R that's within 4.9 × 10⁻¹³, and every other centring.
- Leaving out 0 0 0, a triple is listed exactly when the centring allows it and its sin θ for Kα1 is at most one, however large its indices.
- A family's spacing is that of every triple in it, by the textbook's triclinic equation.
- A family's multiplicity is the number of distinct triples in it. No family is empty, and no triple is in two. That a family has all of its equivalent triples is only tested.
- A family has a Kα2 angle exactly when its sin θ for Kα2 is at most one. Both angles follow Bragg's law.
- A family's Kα2 angle is never below its Kα1 angle. If rounding would swap them, they're made equal.

The film:
- A ring is drawn only when its sin θ is at most one. More than 0.5 mm from every such ring of a listed family, the film is blank.
- Before the lines are given their width, each ring is at its arc to the nearest 0.01 mm, with an intensity in proportion to its multiplicity, and half as much for Kα2.

The comparison:
- Each reading that's found in your file gets a row, in order. That they're all found is only tested.
- A reading is indexed exactly when an allowed family has a ring within the tolerance, at the reading's wavelength. Otherwise it's forbidden exactly when the cell would have such a ring as P.
- A `b` reading is compared with every family that Kβ reaches, even past the end of the list.
- A row's miss is from the ring of a family that it names, and no allowed ring is nearer. If it's forbidden, no ring of P's is nearer either. The other families that it names have the same spacing, to one part in 10¹².
- A row lacks a miss only if it's unexplained and there's no allowed ring at its wavelength.

The command:
- The film, the list and the comparison are worked out from the cell, centring, wavelengths, radius and tolerance in the options, with none mixed up and no family left out. A run that succeeds has saved to `--out`.
- Apart from error messages, nothing is written but `--out` and the standard output. Each is first checked against the measured file, and so is each of the command's own messages, once the options are read. That the check recognizes that file is only tested, and so is that Stet's runtime adds no message of its own.

Rounding is allowed for in two ways:
- A sin θ up to one part in 10¹² above one counts as one.
- A spacing may be off by a fraction 10⁻¹¹ / V², where V is the volume that the cell would have with edges of 1. That's one part in 10¹¹ with right angles, and 1% in the flattest cell that's accepted. A triple whose sin θ is that close to one may be listed or not.

The claims are beside the code in src/, and the longer arguments are in src/proofs/.

## What's checked as it runs
- That each option and each reading is in its range, that Kβ is shorter than Kα1, that a `b` reading has `--kb`, and that each cosine is from -1 to 1.

## What's only tested
- The values of cosines and arcsines, against published spacings and angles.
- That a family has all the triples that symmetry makes equivalent, however the axes are named and pointed, and which of them names it.
- Reading the options, and the printed list. Its heading, columns, triples and order are compared with the textbook's formulas, for every shape of cell and every centring.
- The picture: which arc passes through each pixel, that every ring with over 2% of the strongest's exposure shows, that stronger rings are darker, that doublets split at high angle, and the holes. Eight rows of pixels are compared with the textbook's rings, for every shape of cell and for radii from 1 to 90 mm.
- Reading the measured file. Random files, with comments of any bytes and mixed line ends, have to give back every reading, or a bad one's line.
- The printed comparison. That includes a reading's spacing, the count of near families, which of two equally near rings is taken, that every family on a shared ring is named, their order, and the `Lines`, `Fits` and `Unseen` lines. Random readings, with Kβ lines and without, are compared with a slow model, for every shape of cell and every centring.
- That `--kb` leaves the film, and the row of each reading that isn't marked `b`, the same byte for byte.
- The exit codes and messages, the limit on the search's size at Kα1 and at Kβ, telling whether any two of `--out`, the standard output and the measured file are one file, or standard error is the measured file, and what's kept when the film or the list can't be written.
