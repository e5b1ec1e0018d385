# Reviews

## 2027-01-07, at b9f082e
**No bug found.**

### For the owner to decide
Each was seen with aluminium as in README.md: a cube of 4.0495 Å, F, copper radiation and a radius of 28.65 mm. None is plainly against the spec or a ticket.

1. **The refusal that guards the measured file can be written into it.** `--measured rings.txt >> rings.txt 2>&1` exits with 2, but adds its message to rings.txt, and the next run refuses that line as malformed. With `> rings.txt`, the shell empties the file before the command starts. NOTES.md names both gaps, though its rule 9 says that the file is never changed. Should the command say nothing when its errors are going to the measured file?
2. **A second `--measured` replaces the first without a word.** With `19.25` and `26.65` in left, and `22.38` in right, `--measured left --measured right` exits with 0 and says `Fits    P A B C I F`. All three readings in one file give `Fits    none`. The first file isn't guarded either: add `--out left`, and the film replaces it. Should a second `--measured` be refused?
3. **A comment swallows the readings after it, if lines end with a carriage return alone,** as on an old Mac. `printf '19.25 # strong\r22.38\r26.65\r'` gives one row, `Fits    P A B C F` and exit code 0. With line feeds, it's three rows and `Fits    none`. Without the comment, the file is refused. Only Windows line ends were promised. Should these be read, or always refused?
4. **A Kβ line alone counts as seeing its family.** The readings `17.30 b` and `22.38`, with `--kb 1.392218`, give `Unseen  none`, though {1 1 1}'s much stronger Kα ring at 19.25 mm wasn't measured. That follows the ticket, but it hides a sign that the `b` mark is wrong. Should `Unseen` say so?

The open question in NOTES.md stands: with a `b` reading, a cube of 93.9 Å is compared, and one of 94 Å is refused with a clear message.

### What was tried
- 1,892 random cells against a model written for this review, with every shape, axis order and centring, four beams, and tolerances from 0.001 to 10 mm. The families, spacings and angles agreed, as did 8,627 rows of every mark, and `Lines`, `Fits` and `Unseen`. `--kb` and `--measured` never changed the film.
- Eight whole films against the camera's geometry, with radii from 1 to 57.3 mm. They agreed to 13 levels in 255, which the grain and the 0.01 mm sampling would explain.
- Edges: sin θ of exactly one and just over, at Kα1 and at Kβ; readings at 0.01 mm and at π × radius; and README.md's comparisons. In four of the flattest cells, the spacings matched a 60-digit model to the last printed place, so the proofs' 1% slack wasn't seen.
- Measured files with repeats, byte-order marks, UTF-16, Latin-1 comments, no-break spaces, decimal commas and odd numbers, and the command's own output piped back in. Each was read rightly or refused.
- `--out` as the measured file by links, odd paths and descriptors; a closed standard output; a measured file replaced during a run; a kill during a save; and four saves to one file at once. No file was lost or left half written.
- The largest cells, including long and nearly flat ones, with 1,000 readings. They took at most 20 s and 2.6 GiB.

### What the claims permit
These five slips were made together in a scratch copy, and all 113 claims were still proved. So only tests guard against them.
- Refusing every comparison that has a `b` reading.
- Dropping readings of 50 mm or more after they're parsed.
- Never noticing that the standard output is the measured file.
- Shifting the whole picture by 3 mm.
- Splitting families, which gives multiplicities that are too small.

## 2027-01-07, at 5f8252e
**No bug found.** This review looked where the one above didn't, and that one's four questions are still open.

### For the owner to decide
Each was seen in copper radiation with a radius of 28.65 mm, and with aluminium as above unless another cell is given. None is against the spec or a ticket.

1. **A wrong cell can index every reading, the low-angle ones too.** Give aluminium's first eight rings (19.25, 22.38, 32.60, 39.15, 41.25, 49.60, 56.10 and 58.35) to zirconia's cell (`5.15 5.21 5.32`, `90 99.2 90`, P). It says `8 indexed, 0 forbidden, 0 unexplained` and `Fits    P`. README.md warns of chance matches, but says to go by the low-angle readings, and here those match as well. The signs are `Unseen  214`, and a mean miss of 0.051 mm against aluminium's 0.009. Should the comparison say how much of the film is near some ring?
2. **The readings are guarded only in a run that names them as `--measured`.** `--out rings.txt` without `--measured` replaces them with the film, and exits with 0. NOTES.md says that `--out` is replaced, but readings are typed by hand. Should an `--out` that exists and isn't a PPM be refused? Swapping the two options is safe, since the film is refused as readings.
3. **Too few lengths or angles get a message about something else.** `--lengths 4.0495 --angles 90 90 90`, as one might write for a cube, gives "it doesn't take any operands". `--angles 90 --centring F` gives "--centring is needed". Both rightly exit with 2. Should they say that three numbers are needed?
4. **At the smallest tolerances, a row doesn't show why it got its verdict.** With `--tolerance 0.001`, the readings 19.253 and 19.255 both print as `19.25` with a miss of `+0.00`, but the first is `unexplained` and the second `indexed`. Both verdicts are right. Should such a tolerance print a third decimal place?

### What was tried
- One lattice described two ways. 600 random cells, of all the Bravais types and in three beams, were each run again as a skewed primitive cell. The films were the same byte for byte, and so were the lists' angles and arcs. Spacings differed only in how an exact tie was rounded to five places. For 60 random readings a cell, of every mark, the same ones were indexed, with the same misses.
- In those cells, every family was the whole set of triples that the cell's symmetry relates, as found by brute force. `Fits` agreed with running each centring in turn.
- The lists' own arcs, fed back as 236,274 `a1` and `a2` readings. All were indexed at a tolerance of 0.0051 mm, with nothing unseen where all of a list's arcs fitted in one file.
- Large cameras, with radii of 114.6, 1,000 and 10,000 mm. In four rows of pixels each, rings that stand alone were within 0.07 mm of their places, a stronger one was never lighter, and there were no stray marks. The largest took 57 s. Six ordinary films, and the low-angle rings of cells from 20 to 40 Å, were also looked at by eye.
- Options that were repeated, misspelled, short of values or oddly written.
- `--out` as a folder, a named pipe, a dangling or looping link, a private file and standard error, with very long and non-UTF-8 names, and past a limit on file size. After a failed or interrupted save, the old file was whole, and the next save cleared the partial one.
- `--measured` from a slow pipe, cut short, and with 200 MB of comments.
