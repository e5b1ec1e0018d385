# Debye Film Simulator

Checks a fitted unit cell against a powder film. It lists the reflections that the cell's centring allows, and saves the Debye-Scherrer strip that the camera would record, as a PPM picture.

## Running it
Build it with `stet build`, which writes tmp/main. For aluminium in copper radiation:

    tmp/main --lengths 4.0495 4.0495 4.0495 --angles 90 90 90 --centring F \
      --ka1 1.540562 --ka2 1.54439 --radius 28.65 --out tmp/aluminium.ppm

Lengths and wavelengths are in ångströms, angles in degrees and the radius in millimetres. Take care to give the radius: a "57.3 mm camera" is usually named for its diameter. The centring is P, A, B, C, I, F or R.

R needs hexagonal axes, with a equal to b and angles of 90, 90 and 120 to twelve decimal places, and is refused on any others. Give a cell on rhombohedral axes as P. So calcite is either `4.99 4.99 17.06`, `90 90 120` and R, or `6.375 6.375 6.375`, `46.08 46.08 46.08` and P.

The list starts with the cell and the camera, and goes on like this:

    family                d/Å       θ1/°       θ2/°    arc1/mm    arc2/mm       mult
    {1 1 1}           2.33798     19.236     19.286      19.24      19.29          8
        (1 1 1) (1 1 -1) (1 -1 1) (1 -1 -1) (-1 1 1) (-1 1 -1) (-1 -1 1) (-1 -1 -1)
    {2 0 0}           2.02475     22.360     22.419      22.36      22.42          6
        (2 0 0) (0 2 0) (0 0 2) (0 0 -2) (0 -2 0) (-2 0 0)

θ1 and θ2 are the Bragg angles for Kα1 and Kα2. An arc is the ring's distance from the centre of the exit hole, along the middle of the film. A `-` means that Kα2's sin θ is above one, so it has no ring.

Families go by the symmetry of the cell as you give it, and the cell isn't searched for symmetry that its axes hide. If you want the textbook's multiplicities, give the conventional cell. Aluminium's primitive cell (2.863 2.863 2.863, 60 60 60, P) lists its first ring as families of 6 and 2, where the cubic cell above has one of 8.

The picture is the whole film, 35 mm wide and once around the camera, at 10 pixels to the millimetre. Print it at 254 dpi to lay it beside the real one. The exit hole is on the left, and the entry hole, with the doublets around it, is on the right. Darkness shows multiplicity alone, so compare where the rings are: a real crystal's atoms weaken some and remove others.

Darkness is relative to the strongest ring. In a cell of about 40 Å or more, the low-angle rings can be too faint to see, so go by the list.

It exits with 2 for bad input, and with 1 if the film or the list can't be written. If the list's reader stops early, as `head` does, it ends quietly with 141.

## What's proved
These hold for every cell, beam and camera that the command accepts, with the computer's rounding taken into account. They're about runs that finish: that none crashes is only tested.

- Each centring allows exactly the reflections for which its lattice points scatter in phase.
- R gets no film and no list unless a equals b and the angles are 90°, 90° and 120°, each to within 5.1 × 10⁻¹³ degrees. This check refuses no R that's within 4.9 × 10⁻¹³, and no other centring.
- The families hold every allowed triple whose sin θ for Kα1 is at most one, however large its indices, and no other, leaving out 0 0 0. A sine within the slack of one may go either way.
- A family's spacing is that of every triple in it, by the textbook's triclinic equation, to within the slack.
- A family's multiplicity is the number of distinct triples in it. No family is empty, and no triple is in two.
- A family has a Kα2 angle exactly when that sin θ is at most one, with one part in 10¹² allowed for rounding. Both angles are the arcsines that Bragg's law gives.
- A family's Kα2 angle is never below its Kα1 angle. The code holds it there if rounding would swap them.
- A ring is drawn only when its sin θ is at most one, with that same allowance. A point's colour differs from a blank film's only if its arc is within 0.5 mm of such a ring, of a listed family.
- Before the lines are given their width, each ring is at its arc to the nearest 0.01 mm, with an intensity in proportion to its multiplicity, and half as much for Kα2.
- Once the options are read, each is used as its name says. A run that succeeds has passed all of that cell's families, and that radius, to both the film and the list, and has saved to `--out`.

The slack is 10⁻¹¹ / V², where V is the volume that the cell would have with edges of 1. That's one part in 10¹¹ with right angles, and 1% in the flattest cell that's accepted.

Apart from the check on R's axes, the proofs start from the cosines of the cell's angles, and end at the families and at the colour of a point. The claims are beside the code in src/, and the longer arguments are in src/proofs/.

## What's checked as it runs
- That each option is in its range, and that each cosine is from -1 to 1.

## What's only tested
- The values of cosines and arcsines, against published spacings and angles.
- That a family has all the triples that symmetry makes equivalent, however the axes are named and pointed, and which of them names it.
- Reading the options, and the printed list. Its heading, columns, triples and order are compared with the textbook's formulas, for every shape of cell and every centring.
- The picture: which arc passes through each pixel, that every ring with over 2% of the strongest's exposure shows, that stronger rings are darker, that doublets split at high angle, and the holes. Eight rows of pixels are compared with the textbook's rings, for every shape of cell and for radii from 1 to 90 mm.
- The exit codes and messages, the limit on the search's size, telling whether `--out` is the list's file, and what's kept when the film or the list can't be written.
