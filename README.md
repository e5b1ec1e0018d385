# Debye Film Simulator

Checks a fitted unit cell against a powder film. It lists the reflections that the cell's centring allows, and saves the Debye-Scherrer strip that the camera would record, as a PPM picture.

## Running it
Build it with `stet build`, which writes tmp/main. For aluminium in copper radiation:

    tmp/main --lengths 4.0495 4.0495 4.0495 --angles 90 90 90 --centring F \
      --ka1 1.540562 --ka2 1.54439 --radius 28.65 --out tmp/aluminium.ppm

Lengths and wavelengths are in ångströms, angles in degrees and the radius in millimetres. Take care to give the radius: a "57.3 mm camera" is usually named for its diameter. The centring is P, A, B, C, I, F or R.

The list starts with the cell and the camera, and goes on like this:

    family                d/Å       θ1/°       θ2/°    arc1/mm    arc2/mm       mult
    {1 1 1}           2.33798     19.236     19.286      19.24      19.29          8
        (1 1 1) (1 1 -1) (1 -1 1) (1 -1 -1) (-1 1 1) (-1 1 -1) (-1 -1 1) (-1 -1 -1)
    {2 0 0}           2.02475     22.360     22.419      22.36      22.42          6
        (2 0 0) (0 2 0) (0 0 2) (0 0 -2) (0 -2 0) (-2 0 0)

θ1 and θ2 are the Bragg angles for Kα1 and Kα2. An arc is the ring's distance from the centre of the exit hole, along the middle of the film. A `-` means that Kα2's sin θ is above one, so it has no ring.

The picture is the whole film, 35 mm wide and once around the camera, at 10 pixels to the millimetre. Print it at 254 dpi to lay it beside the real one. The exit hole is on the left, and the entry hole, with the doublets around it, is on the right. Darkness shows multiplicity alone, so compare where the rings are: a real crystal's atoms weaken some and remove others.

It exits with 2 for bad input, and with 1 if the film or the list can't be written.

## What's proved
- Each centring allows exactly the reflections for which its lattice points scatter in phase.
- Of the triples that are searched, the families hold every allowed one whose sin θ for Kα1 is at most one, and no other, leaving out 0 0 0. That the search goes far enough, and that a triple has its family's spacing, is only tested.
- A family's multiplicity is the number of distinct triples in it, and no triple is in two families.
- A family has a Kα2 angle exactly when that sin θ is at most one. Here and above, one part in 10¹² is allowed for rounding.
- A family's Kα2 angle is never below its Kα1 angle. The code holds it there if rounding would swap them.

## What's only tested
- The spacings, the angles' values, and which triples make a family, against textbook formulas and published values.
- The printed list, and the order of its families.
- The picture: arcs are where the listed angles put them and nowhere else, stronger rings are darker, and doublets split at high angle.
