# Notes

## Open questions about the spec
- **What is a family?** Taken as the triples that the lattice's symmetry makes equivalent, as in the textbooks. So cubic {333} and {511} are two families, of 8 and 24, though they share a ring.
- **Should a cell be searched for symmetry that its axes hide?** It isn't. Aluminium's primitive cell (2.863 2.863 2.863, 60 60 60, P) is taken as rhombohedral, so its first ring is listed as families of 6 and 2, where the cubic F cell has one of 8. The film is the same. The alternative is to reduce the cell first, with a tolerance that the owner would have to choose.
- **Where does the list end?** "Omitted exactly when the centring forbids it" would make it endless. It ends where Kα1's sin θ passes one, and 0 0 0 is not a reflection.
- **What is a ring's intensity?** Taken as its multiplicity alone, and half of that for Kα2. No atoms are given, so there are no structure factors, and no Lorentz-polarisation factor is applied.
- **Should the faintest rings always be visible?** Darkness is relative to the strongest ring, so in a cell of about 40 Å or more the weakest low-angle rings are lost in the grain, while the high angles merge into black. They're still listed. The alternatives are a least darkness for every ring, or the Lorentz-polarisation factor.
- **Should R on other axes be refused?** It gets a warning, and -h + k + l = 3n is applied anyway. For a rhombohedral cell on its own axes, which should be given as P, that leaves out about two thirds of the real reflections.
- **What if Kα2 is given as the shorter wavelength?** It's refused, since its rings would be at the smaller angles.

## Rules that must always hold
1. A reflection that the camera can reach is omitted exactly when the centring forbids it.
2. A family's multiplicity is the number of distinct triples listed under it, and no triple is listed twice.
3. A ring is drawn only when its sin θ is at most one.
4. A reflection's Kα2 ring is never at a smaller angle than its Kα1 ring.
5. The spacings and angles are those of my cell, and each arc is where my camera would put it.
6. Where rings don't overlap, a stronger one is darker, apart from the film's slight grain.

## Other rules
- A sin θ within one part in 10¹² above one is taken as one, since that's rounding.
- Symmetry is read from the cell exactly as it's given, with angles taken to twelve decimal places. Edges of 5.4309 and 5.4310 are unequal, and hexagonal symmetry needs two equal edges at 120° or 60°, with the third square to both. The order and direction of the axes make no difference.
- A family is named by its triple with the fewest negative indices, and then the largest h, k and l. Families are listed from the widest spacing down, and those that share a spacing are in no set order.
- R is the obverse setting on hexagonal axes with a = b and γ = 120°, which allows -h + k + l = 3n.
- Angles that enclose no volume are refused, and so are those that enclose less than about 0.00003 abc.
- Lengths and wavelengths are from 0.001 to 1,000,000 Å, and the radius is from 1 to 10,000 mm, so that the arithmetic stays finite and the picture can be made.
- A cell with over 20 million triples to search, about (4a/λ)(4b/λ)(4c/λ), is refused, since the list is held in memory. That's a cube of 103 Å in copper radiation, and takes up to 1.2 GB.
- The film is in the Straumanis mounting, with holes 5 mm across at a quarter and three quarters of its length. A ring that falls inside a hole is listed but can't be seen.
- Every line is about 0.2 mm wide, so a larger camera splits doublets sooner. Rings that overlap add up, and the strongest is nearly black.
- A cell with no rings gives an empty list and a blank film, and is not an error.
- The film is saved before the list is printed, so it's whole even if the list's reader stops early.
- `--out` is replaced if it exists, and is left as it was if the save fails. A run that's interrupted leaves a hidden, partial file beside it, which the next save there clears.
- `--out` is refused if it's the file that the list is going to. A pipe that's given both gets the film and then the list.
