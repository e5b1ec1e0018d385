# Notes

## Open questions about the spec
- **What is a family?** Taken as the triples that the lattice's symmetry makes equivalent, as in the textbooks. So cubic {333} and {511} are two families, of 8 and 24, though they share a ring.
- **Where does the list end?** "Omitted exactly when the centring forbids it" would make it endless. It ends where Kα1's sin θ passes one, and 0 0 0 is not a reflection.
- **What is a ring's intensity?** Taken as its multiplicity alone, and half of that for Kα2. No atoms are given, so there are no structure factors, and no Lorentz-polarisation factor is applied.
- **What if Kα2 is given as the shorter wavelength?** It's refused, since its rings would be at the smaller angles.

## Rules that must always hold
1. A reflection that the camera can reach is omitted exactly when the centring forbids it.
2. A family's multiplicity is the number of distinct triples listed under it, and no triple is listed twice.
3. A ring is drawn only when its sin θ is at most one.
4. A reflection's Kα2 ring is never at a smaller angle than its Kα1 ring.
5. The spacings and angles are those of my cell, and each arc is where my camera would put it.
6. A stronger ring is never paler than a weaker one.
