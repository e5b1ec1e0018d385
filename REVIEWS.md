# Reviews

## 2027-01-07, at b9f082e
**No bug found.**

### For the owner to decide
Each was seen with aluminium as in README.md: a cube of 4.0495 Å, F, copper radiation and a radius of 28.65 mm. None is plainly against the spec or a ticket.

1. **The refusal that guards the measured file can be written into it.** `--measured rings.txt >> rings.txt 2>&1` exits with 2, but adds its message to rings.txt, and the next run refuses that line as malformed. With `> rings.txt`, the shell empties the file before the command starts. NOTES.md names both gaps, though its rule 9 says that the file is never changed. Should the command say nothing when its errors are going to the measured file?
2. **A second `--measured` replaces the first without a word.** With `19.25` and `26.65` in left, and `22.38` in right, `--measured left --measured right` exits with 0 and says `Fits    P A B C I F`. All three readings in one file give `Fits    none`. The first file isn't guarded either: add `--out left`, and the film replaces it. Should a second `--measured` be refused?
3. **A comment swallows the readings after it, if lines end with a carriage return alone,** as on an old Mac. `printf '19.25 # strong\r22.38\r26.65\r'` gives one row, `Fits    P A B C F` and exit code 0. With line feeds, it's three rows and `Fits    none`. Without the comment, the file is refused. Only Windows line ends were promised. Should these be read, or always refused?
4. **A Kβ line alone counts as seeing its family.** The readings `17.30 b` and `22.38`, with `--kb 1.392218`, give `Unseen  none`, though {1 1 1}'s much stronger Kα ring at 19.25 mm wasn't measured. That follows the ticket, but it hides a sign that the `b` mark is wrong. Should `Unseen` say so?

The open question in NOTES.md stands: with a `b` reading, a cube of 93.9 Å is compared, and one of 94 Å is refused with a clear message.

### What was tried
- 1,892 random cells against a model written for this review, with every shape, axis order and centring, four beams, and tolerances from 0.001 to 10 mm. The families, spacings and angles agreed, as did 8,627 rows of every mark, and `Lines`, `Fits` and `Unseen`. `--kb` and `--measured` never changed the film.
- Eight whole films against the camera's geometry, with radii from 1 to 57.3 mm. They agreed to 13 levels in 255, which the grain and the 0.01 mm sampling would explain.
- Edges: sin θ of exactly one and just over, at Kα1 and at Kβ; readings at 0.01 mm and at π × radius; and README.md's comparisons. In four of the flattest cells, the spacings matched a 60-digit model to the last printed place, so the proofs' 1% slack wasn't seen.
- Measured files with repeats, byte-order marks, UTF-16, Latin-1 comments, no-break spaces, decimal commas and odd numbers, and the command's own output piped back in. Each was read rightly or refused.
- `--out` as the measured file by links, odd paths and descriptors; a closed standard output; a measured file replaced during a run; a kill during a save; and four saves to one file at once. No file was lost or left half written.
- The largest cells, including long and nearly flat ones, with 1,000 readings. They took at most 20 s and 2.6 GiB.

### What the claims permit
These five slips were made together in a scratch copy, and all 113 claims were still proved. So only tests guard against them.
- Refusing every comparison that has a `b` reading.
- Dropping readings of 50 mm or more after they're parsed.
- Never noticing that the standard output is the measured file.
- Shifting the whole picture by 3 mm.
- Splitting families, which gives multiplicities that are too small.
