# Notes

## Rules that must always hold
1. If two edges that I've paired won't meet in some size, I'm told which size and by how much. They
   are measured along the stitching line, with darts closed and my ease counted.
2. What I see and what's reported follow the sizes, measurements and steps as they are now.
3. If a step can't be drawn in some size, or a piece is turned over there, I'm told which step and
   which size. No piece that needs it is exported, in any size, until I've fixed it.
4. The cutting line never leaves me less cloth than the allowance that I asked for. Every allowance
   is whole to the ends of its edge, where there's room for it.
5. The points that I plot give the piece that I drafted, at its true size. Every mark is on the
   cloth, and marking a piece never moves its cutting or stitching points.
6. My work isn't lost. A saved draft opens as I left it, and an edit that's refused changes nothing.
   Unsaved work survives a closed terminal, so long as the export folder or `patterns` can be
   written.
7. Darts that meet only at their tips never stop me from exporting a piece, and darts that cross
   always do.
8. No piece is exported whose allowances overlap across a slit or close off an opening, in any size,
   even against a fold.
9. If a pressed dart won't reach the seam, on the cloth as it's cut and with the other darts closed,
   I'm told which dart and in which size.
10. In every size, a notch and its mate meet when the seam is sewn, with darts closed and my ease
    counted.
11. If a seam or a dart is on an edge that no piece has, I'm told. No piece is exported with one of
    its notches missing, or with a notch whose mate can't be placed or has no piece to go on.
12. `sewn(AB)` is the length that a seam counts for that edge, with every one of its darts closed,
    whenever I added them. If one of them can't be drawn, neither can a step that uses that length,
    and none of them can depend on it, by its intake or by its tip.

## Other rules
These are the ones that neither SPEC.md nor README.md gives.

**Sizes, steps and formulas**
- A measurement is from 0 to 10,000 cm, with up to two decimals. One that's left blank isn't
  guessed, so the steps that use it are impossible in that size. A new size starts as a copy of the
  one that's shown.
- A step can't be removed or renamed while another uses it. If an edit makes a step use later ones,
  they move ahead of it. A step can't depend on itself.
- A step is impossible if its arithmetic has no answer, its lines are parallel, its compass doesn't
  reach, its two points are in one place or it lies over 100 m from the corner of the paper.
- A point's negative distance measures the other way.
- Two points are joined by one edge. A curve between points that are joined already reshapes that
  edge, so its pieces, darts and seams follow.
- In a formula, a sum, a difference or a span that's under a billionth of a centimetre is 0.
- Without brackets, `sewn` is an ordinary name for a value or a measurement. An allowance of `fold`
  is a fold, even if a value has that name, and `(fold)` gives the value.
- A dart that moves ahead of a use of `sewn(AB)` takes along the steps that it needs, and can still
  be removed. A file that has the dart after that use is refused.

**Darts**
- A dart's two legs are equally long, and its intake is measured along its edge. A size in which the
  intake is 0 gets no dart. A dart is impossible if it overlaps another, runs off its edge or has a
  negative intake.
- A dart belongs to its edge, so its tip has to be inside every piece that has that edge.
- Tips that are within 0.001 mm of each other are in one place. Darts that share a tip each have the
  legs and the peak that they would have alone. Darts that share the end of a mouth, side by side or
  at a corner, count as touching.
- The peak over a dart's mouth follows whatever curve or corner the dart is pressed under, so a wide
  dart in a tight curve can fall short. One that's too blunt for a peak of any height is listed too,
  even if it's given a lower one. None is listed in a size where its piece is impossible.
- A pressed dart needs cloth in both of its layers, out to the stitching that lies over it. That
  stitching is followed round corners and across folds, until it first leaves the dart. Across a
  slit, the dart may use the other side's allowance, but not what's inside its stitching or under
  another dart's peak.

**Pieces**
- A piece is impossible if its outline crosses or touches itself or a dart, two darts cross or touch
  anywhere but tip to tip, a dart's tip isn't behind the straight line across its mouth, or an
  allowance is negative.
- Outer corners are mitred, and squared off at twice the wider allowance. Where two allowances can't
  meet without trimming one, the cutting line steps between them. Where a curve ends in a tight
  turn, its allowance fans out until it's square to the very end, even past a narrower one.
- A fold is straight, has no dart and has the whole piece on one side. No cloth lies past it, even
  where a neighbouring allowance would. An edge that lies along it is named in the reason.
- A grain line counts as lying along the outline to within 0.02 mm.
- A piece's direction is followed round its real outline, so a crescent isn't turned over just
  because a corner passes the line between two others. A size in which it's impossible for another
  reason has no say in which way up it's meant. Where it's turned over, the reason names the first
  size in which it runs the other way, and its points, edges and seams are still worked out.

**Slits and openings**
- A slit lies between two edges that share no corner, or two parts of one curve. It's measured
  outward from either one, square to it, as far as the first edge that's met, and the reason names
  one such pair. A dart isn't a slit, but where two edges face each other, its peak needs room
  between them.
- An opening can be closed off even behind a gap that's exactly wide enough, or beside an inner
  corner. Mitres and the peaks of darts count as allowance. Specks are ignored while their rims come
  to less than 2 mm in all.
- A piece with several folds is opened out at one at a time. A hole between two folds on one line,
  such as a poncho's neck, is exported unless it's too narrow.

**Seams and notches**
- A seam is a mismatch when its difference, rounded to 0.01 cm, is 0.10 cm or more.
- A seam's ease is how much longer its first side is meant to be, and a positive amount means that
  side is too long. A side may have edges from several pieces.
- A seam's direction is given for every edge or for none.
- A seam with edges that no piece has names them all, even where it would otherwise be waiting for
  another step. A dart on such an edge is listed once, whatever its intake.
- With a negative distance, a notch's ease is what lies between it and the far end. So at -10 with
  3, its mate is 7 back.
- A mark within 0.001 mm of a closed dart or a join counts as being on it, and one that's no farther
  than that past an end of its side is at that end.
- A mark is square to the stitching, and may run along a fold or other stitching. If one of those
  stops it within 0.2 mm of its start, as at the bottom of a V-neck on a fold, it runs inward.
- The outline that stops an inward mark runs over the mouths of darts. In a sliver that curls, even
  the way that halves the corner may leave it at once, and the mark is then too short to see.
- A piece that a notch holds back is still drawn and checked. A piece that's impossible doesn't hold
  back the piece that has its notch's mate.

**Exporting and saving**
- Exported points are thinned and rounded, so a plotted allowance may be up to 0.3 mm narrow.
- An export replaces the earlier one for that draft and size. Whenever it leaves an earlier file,
  even by failing, the message names that file ahead of the reason. An export with no piece to write
  still mentions each seam and dart on an edge that no piece has.
- Saving asks first if something else has changed the file. Quitting asks about unsaved changes.
  After Ctrl-C or a signal, they go to a new file among the exports, such as skirt-rescued-1.json.
  If that folder can't be written they go to `patterns`, and if that can't either, they're printed.
  A draft's name is cut short there if the file's would be over 255 bytes.
