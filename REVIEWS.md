# Reviews

## 2027-01-07, at fd26110
Points are (across, down) in a blank draft, and allowances are 1.5 unless they're given.

### Bugs
**1. A dart whose peak is cut off by a fold misses the seam, with no warning.** Draft a V-neck front:
A (3, 0), B (20, 0), C (20, 40), D (0, 40), E (0, 15), with DE a fold. Put a dart on EA that takes up
4, with its tip at F (9, 14), and export it.
- Right: Checks and the export name the dart and the size, by rule 11 in NOTES.md. To reach the neck's
  stitching when it's pressed upward, the dart needs cloth out to (-0.42, 12.12). That's past the
  fold, so it falls about 4 mm short of the stitching, and has none of its allowance there.
- Seen: "Exported Front", with no warning, and Checks lists nothing. The cutting line runs straight
  up the fold, past the mouth. The same front drafted whole does get "won't reach the seam".

It's just as silent in these two:
- The ticket's case 7, with 0 on EA as the reason advises, and a dart on EA that takes up 3, to
  (8, 5). It needs a peak of 0.58, and is cut straight across.
- A slit with no fold: A (0.5, 0), B (20, 0), C (20, 40), D (-20, 40), E (-20, 0), F (-0.5, 0),
  G (0, 15), with a dart on GA that takes up 4, to (9, 10). The peak that it needs lies 0.6 inside the
  stitching on the other side of the slit.

**2. A small one: a wide allowance loses its corner where a curve ends in a tight turn.** Draft
A (0, 0), B (20, 0), C (20, 39), D (10, 40), E (0, 40), with CD pulled toward F (20, 40). Give BC 1,
and CD and DE 3.
- Right: the curve leaves C straight down, so its allowance begins level with C and reaches (23, 39).
  Rule 4 promises the whole allowance, and NOTES.md lets a plot be just 0.3 mm narrow.
- Seen: the cutting line goes from (21, 39) to (22.97, 39.42), so a wedge that's 4 mm wide at its
  outer end is missing. With C at (20, 39.5), it's 8 mm. With 1.5 all round, nothing is lost. It
  showed in 30 of 5,101 random pieces, each time near the end of a tight curve.

### Known gaps, for the owner to decide
README.md names each of these. I tried them, and each could waste cloth or paper with no warning.
- **An edge that's nearly along a fold still loses its allowance.** In case 7, move A to (0.01, 0).
  Back is exported, with 0.1 mm of cloth beyond EA at most. With A at (1, 0), as for a narrow neck
  slit, EA has from 0 to 1 of its 1.5.
- **A narrow V has no cutting line.** The slit above is exported as a plain rectangle, and its two
  edges have at most 0.5 each of their 1.5. A slot that's exactly 3 wide is left uncut too.
- **A piece that's turned over in every size is exported.** A panel that's `waist - 100` deep comes
  out as its mirror image.
- **Drafts of one name replace each other's exports.** Exporting bo/skirt.json replaced the files of
  ada/skirt.json.

### Tried, with nothing found
All of it was through the built program, on a terminal.
- `sewn`: the ticket's cases 5 and 6, most of 1, 4 and 7, odd text in the brackets, circles, and a dart
  that's added later, removed and brought back by undo. 7,800 bands that were cut to the sewn length
  of a random line or curve had the true length, and their seams agreed.
- 8,000 random pieces with folds, curves, darts and notches, many on a grid to make ties. None
  panicked. Allowances were measured against the true curves, on the edges with no dart.
- 64 runs of 120 random edits to the sample. Each opened again with the same Checks.
- Two copies saving one file, a link, a file that's empty or cut short, and odd names for files and
  sizes. Unsaved work was rescued after Ctrl-C, SIGTERM, SIGQUIT and a closed terminal.
- Terminals from 1 by 1 to 300 by 1,000, pasted text, 300-digit numbers and measurements of 9,600.
  100 pieces in 30 sizes redraw in 0.6 s.
