# Reviews

## 2027-01-07, at fd26110
Points are (across, down) in a blank draft, and allowances are 1.5 unless they're given.

### Bugs
**1. A dart whose peak is cut off by a fold misses the seam, with no warning.** Draft a V-neck front:
A (3, 0), B (20, 0), C (20, 40), D (0, 40), E (0, 15), with DE a fold. Put a dart on EA that takes up
4, with its tip at F (9, 14), and export it.
- Right: Checks and the export name the dart and the size, by rule 11 in NOTES.md. To reach the neck's
  stitching when it's pressed upward, the dart needs cloth out to (-0.42, 12.12). That's past the
  fold, so it falls about 4 mm short of the stitching, and has none of its allowance there.
- Seen: "Exported Front", with no warning, and Checks lists nothing. The cutting line runs straight
  up the fold, past the mouth. The same front drafted whole does get "won't reach the seam".

It's just as silent in these two:
- The ticket's case 7, with 0 on EA as the reason advises, and a dart on EA that takes up 3, to
  (8, 5). It needs a peak of 0.58, and is cut straight across.
- A slit with no fold: A (0.5, 0), B (20, 0), C (20, 40), D (-20, 40), E (-20, 0), F (-0.5, 0),
  G (0, 15), with a dart on GA that takes up 4, to (9, 10). The peak that it needs lies 0.6 inside the
  stitching on the other side of the slit.

**2. A small one: a wide allowance loses its corner where a curve ends in a tight turn.** Draft
A (0, 0), B (20, 0), C (20, 39), D (10, 40), E (0, 40), with CD pulled toward F (20, 40). Give BC 1,
and CD and DE 3.
- Right: the curve leaves C straight down, so its allowance begins level with C and reaches (23, 39).
  Rule 4 promises the whole allowance, and NOTES.md lets a plot be just 0.3 mm narrow.
- Seen: the cutting line goes from (21, 39) to (22.97, 39.42), so a wedge that's 4 mm wide at its
  outer end is missing. With C at (20, 39.5), it's 8 mm. With 1.5 all round, nothing is lost. It
  showed in 30 of 5,101 random pieces, each time near the end of a tight curve.

### Known gaps, for the owner to decide
README.md names each of these. I tried them, and each could waste cloth or paper with no warning.
- **An edge that's nearly along a fold still loses its allowance.** In case 7, move A to (0.01, 0).
  Back is exported, with 0.1 mm of cloth beyond EA at most. With A at (1, 0), as for a narrow neck
  slit, EA has from 0 to 1 of its 1.5.
- **A narrow V has no cutting line.** The slit above is exported as a plain rectangle, and its two
  edges have at most 0.5 each of their 1.5. A slot that's exactly 3 wide is left uncut too.
- **A piece that's turned over in every size is exported.** A panel that's `waist - 100` deep comes
  out as its mirror image.
- **Drafts of one name replace each other's exports.** Exporting bo/skirt.json replaced the files of
  ada/skirt.json.

### Tried, with nothing found
All of it was through the built program, on a terminal.
- `sewn`: the ticket's cases 5 and 6, most of 1, 4 and 7, odd text in the brackets, circles, and a dart
  that's added later, removed and brought back by undo. 7,800 bands that were cut to the sewn length
  of a random line or curve had the true length, and their seams agreed.
- 8,000 random pieces with folds, curves, darts and notches, many on a grid to make ties. None
  panicked. Allowances were measured against the true curves, on the edges with no dart.
- 64 runs of 120 random edits to the sample. Each opened again with the same Checks.
- Two copies saving one file, a link, a file that's empty or cut short, and odd names for files and
  sizes. Unsaved work was rescued after Ctrl-C, SIGTERM, SIGQUIT and a closed terminal.
- Terminals from 1 by 1 to 300 by 1,000, pasted text, 300-digit numbers and measurements of 9,600.
  100 pieces in 30 sizes redraw in 0.6 s.

## 2027-01-07, a second review, at 5e7a2cd
The code is as it was above, so those two bugs still stand. Points and allowances are given as they
are above, and keys as they are in README.md.

### Bugs
**1. Once a piece has been redrafted, a seam can pass on an edge that no piece has.** A piece's form
can't change its corners, so a tailor removes it and closes it again. In a new sample skirt, select
Back and press `k`. Then type `Mn⇥-10⏎JNLVKpBack⏎e`, which ends its side 10 cm higher, at V.
- Right: the removal is refused, or Checks and the export say that Side's edge LM is on no piece.
  `s` itself refuses LM now. In size 8, Front's side is 36.12 and Back's is 26.17, so they won't
  meet. Rule 14 also rules out exporting Front with a side notch whose mate has no piece to go on.
- Seen: Side is "ok" in all five sizes, and Checks says "No step is impossible and no seam is out".
  All three pieces are exported with no warning. Front has its side notch, and Back has none. Checks
  says the same once the draft has been saved and opened again.

A dart is lost in the same way. Draft README.md's darted panel, remove Front, and type
`An15⏎AFBCDpFront⏎e`, which adds a corner along its top. The drawing still shows the dart in Front,
its step says "takes up 3.00", and Checks lists nothing. But Front is exported as a plain rectangle
with no dart, against rule 5.

**2. A dart that's pressed past a close neighbour misses the seam, with no warning.** Draft A (0, 0),
B (30, 0), C (30, 40), D (0, 40), with 0.5 on AB. Put two darts on AB that take up 4 each, to
(12, 10) and (16.5, 10), so that their mouths are 0.5 apart.
- Right: a higher peak, or a warning by rule 11. With the second dart closed, the edge beyond it turns
  outward by 22.6°. Pressed that way, the first dart needs cloth out to (12, -1.74) just to reach the
  stitching.
- Seen: its peak is cut at (12, -1.38), as it would be alone, which is 3.6 mm short of the stitching.
  Checks lists nothing. With 1 on AB, it has under 0.2 of its allowance there.

It's the same for one such dart to (2.25, 10), with DA a fold, where its neighbour is its own mirror
image. Unlike the first review's bug 1, the fold cuts nothing off this peak.

**3. A small one: a notch at a sharp corner with no allowance is marked off the piece.** Draft
A (0, 0), B (10, 20), C (0, 40), with 0 on AB, 1 on BC and CA a fold. Sew A, B to A, B, and add a
notch at 0.
- Right: the mark is on the cloth. NOTES.md has it run inward, and stop where it would cross a fold.
- Seen: it runs from A to (-0.45, 0.22), so it's wholly past the fold. With no fold, it leaves a sharp
  corner in the same way.

### A known gap, for the owner to decide
- **A notch whose distance goes negative in one size jumps to the seam's other end.** On a 40 cm
  seam, `waist / 4 - 17` is at 1.00 in size 12 and at 39.00 in size 8, with no warning. The marks still
  meet, and it follows from the rule for negative distances, but it's unlikely to be what was meant.

### Tried, with nothing found
All of it was through the built program, on a terminal.
- 2,400 random pieces with curves, darts and folds, each drafted four ways: turned, mirrored, moved,
  and with its edges and corners in another order. The four always agreed on whether it's exported,
  on its area and on how many darts fall short. None had a cutting line that couldn't be traced.
- 1,471 more, measured from the exported table. Both marks of each notch were on the cloth and within
  0.4 mm of their distances, and 1,846 edges with darts had their allowances.
- Circle skirts, flounces and scalloped hems. 30 scallops on a fold redraw in 0.6 s in five sizes.
- Keys sent in one burst, to export every size, or to edit, save, undo and quit. A form with 20 edges
  at 80 by 24, a client with a long name, and measurements such as `69,5`, `1,000` and `64.555`.
- A draft in a missing folder, behind a dangling link, with a byte order mark or with mode 600, and
  `--out` as a file or a new path. Piece names with commas, quotes, `=`, `<&>`, Japanese and Persian.
  Only U+FFFF, which no tailor would type, gave an SVG that doesn't parse.
