# Notes

## Open questions about the spec
None.

## Rules that must always hold
1. If two edges that I've paired won't meet in some size, I'm told which size and by how much. They
   are measured along the stitching line, with darts closed and my ease counted.
2. What I see is drawn from the measurements and steps as they are now. No point is left behind.
3. If a step can't be drawn in some size, I'm told which step, and no piece that needs it is
   exported, in any size, until I've fixed it.
4. The cutting line never leaves me less cloth than the allowance that I asked for. Every allowance
   is whole to the ends of its edge, where there's room for it.
5. The points that I plot give the piece that I drafted, at its true size.
6. My work isn't lost. A saved draft opens as I left it, and an edit that's refused changes nothing.
7. Darts that meet only at their tips never stop me from exporting a piece, and darts that cross
   always do.
8. A piece that's turned over in some size is named with that size, and isn't exported in any size
   until I've fixed it.
9. What's reported always follows the sizes and steps as they are now.
10. No piece is exported whose allowances overlap across a slit or close off an opening, in any
    size, even against a fold.
11. If a pressed dart won't reach the seam, on the cloth as it's cut and with the other darts
    closed, I'm told which dart and in which size.
12. My unsaved work survives a closed terminal, so long as the export folder or `patterns` can be
    written.
13. In every size, a notch and its mate meet when the seam is sewn, with darts closed and my ease
    counted.
14. No piece is exported with one of its notches missing, or with a notch whose mate can't be
    placed.
15. Marking a piece never moves its cutting or stitching points.
16. `sewn(AB)` is the length that a seam counts for that edge, with every one of its darts closed,
    whenever I added them. If one of them can't be drawn, neither can a step that uses that length.
17. If a seam or a dart is on an edge that no piece has, I'm told, and no piece is exported with a
    notch whose mate has no piece to go on.
18. Every mark is on the cloth.
19. A dart can't depend on its own edge's sewn length, by its intake or by its tip.

## Other rules
- A seam is a mismatch when its difference, rounded to 0.01 cm, is 0.10 cm or more.
- A mismatch, or a dart that won't reach the seam, is mentioned when its size is exported, and
  doesn't stop the export.
- A seam with an edge that no piece has is impossible in every size, even where it would otherwise
  be waiting for another step. The reason names every such edge. A dart on such an edge is listed
  once, whatever its intake. An export mentions each of them, even if it has no piece to write.
- The unit is centimetres.
- Two points are joined by one edge. A curve between points that are joined already reshapes that
  edge, so its pieces, darts and seams follow.
- A step can't be removed or renamed while another uses it. If an edit makes a step use later ones,
  they move ahead of it. A step can't depend on itself.
- `sewn` takes the name of one line or curve, spelt as it is in the steps. Without brackets, it's an
  ordinary name for a value or a measurement.
- A step that uses `sewn(AB)` comes after every dart on AB. A dart that's added later moves ahead of
  the first such step, along with the steps that it needs. A file that has them the other way round
  is refused. The dart isn't named by that step, so it can still be removed.
- A dart's mouth is put where its two legs are equally long, so it points squarely at its edge. Its
  intake is measured along the edge. It goes where the edge is nearest to its tip, even under a
  bulge. A size in which the intake is 0 gets no dart.
- A dart belongs to its edge, so its tip has to be inside every piece that has that edge.
- Any number of darts on different edges may have their tips in one place, at one point or at
  several within 0.001 mm of each other. Each has the legs, tip and cap that it would have alone.
- The cloth over a dart's mouth is peaked, so that the dart can be pressed to either side, under
  whatever curve or corner is there. The peak is never higher than the mouth is wide, so it can fall
  short on a blunt dart, or on a wide one in a tight curve. That's listed with the dart, the piece
  and the size, unless the piece is impossible in that size. So is a dart that's too blunt for a
  peak of any height, even if it's given a lower one.
- A pressed dart needs cloth in both of its layers, out to the stitching that lies over it. That
  stitching is followed round corners and across folds, until it first leaves the dart. Across a
  slit, the dart may use the other side's allowance, but not what's inside its stitching or under
  another dart's peak.
- Exported points are thinned and rounded, so a plotted allowance may be up to 0.3 mm narrow.
- Outer corners are mitred, and squared off at twice the wider allowance. Where two allowances can't
  meet without trimming one, the cutting line steps between them. Where a curve ends in a tight
  turn, its allowance fans out until it's square to the very end, even past a narrower one.
- A fold is straight, has no dart and has the whole piece on one side. No cloth lies past it, even
  where a neighbouring allowance would.
- An allowance of `fold` is a fold, even if a value has that name. `(fold)` gives the value.
- A seam's ease is how much longer its first side is meant to be, and a positive amount means that
  side is too long. A side may have edges from several pieces.
- A seam's direction is the point that each of its edges starts from, and its two sides start
  together. It's given for every edge or for none, and a seam with none can't have a notch.
- A notch's distance is along the first side's stitching, with darts closed. Its mate's is less by
  the ease before it, or with that left blank, is the same fraction of the second side. A negative
  distance measures both back from the far end, and its ease is then what lies between the notch and
  that end, so at -10 with 3, the mate is 7 back. A selected notch gives both from the seam's start.
- A mark within 0.001 mm of a closed dart or a join between edges goes on the part that's nearer the
  seam's start. One that's no farther than that past an end of its side is at that end.
- A mark is on every piece that has its edge. It runs square outward across that piece's allowance,
  and stops where it would cross the line of a fold or other stitching, though it may run along
  either. On an edge with no allowance, or on a fold, it runs up to 0.5 cm inward. So does one
  that's stopped within 0.2 mm of its start, as at the bottom of a V-neck on a fold.
- The outline that stops an inward mark runs over the mouths of darts. In a sliver that curls, even
  the way that halves the corner may leave it at once, and the mark is then too short to see.
- A notch is impossible where either mark falls off its side, and held up where its seam is. Every
  piece with an edge in that seam is then held back, in all sizes, but is still drawn and checked. A
  piece that's impossible doesn't hold back the piece that has its notch's mate.
- A piece is impossible where its grain line has no length or leaves its outline. The line may lie
  along the outline, to within 0.02 mm, or cross a dart.
- A piece's count is a whole number from 1 to 99, or blank.
- A measurement is from 0 to 10,000 cm, with up to two decimals. One that's left blank isn't
  guessed, so the steps that use it are impossible in that size. A new size starts as a copy of the
  one that's shown.
- A step is also impossible if its arithmetic has no answer, its lines are parallel, its compass
  doesn't reach, its two points are in one place or it lies over 100 m from the corner of the paper.
  A dart is if it overlaps another, runs off its edge or has a negative intake. A piece is if its
  outline crosses or touches itself or a dart, two darts cross or touch anywhere but tip to tip, a
  dart's tip isn't behind the straight line across its mouth, or an allowance is negative. Darts
  that share the end of a mouth, side by side or at a corner, count as touching.
- A piece is impossible where two edges that share no corner, or two parts of one curve, face each
  other across a gap that's narrower than their two allowances together. The gap is measured outward
  from either one, square to it, as far as the first edge that's met. The reason names one such
  pair. A dart isn't a slit, but where two edges face each other, its peak needs room between them.
- A piece is impossible where its allowances close off an opening, even behind a gap that's exactly
  wide enough. Mitres and the peaks of darts count as allowance. Specks are ignored while their rims
  come to less than 2 mm in all. Any larger pocket is an opening, even beside an inner corner.
- A slit or an opening against a fold is judged as if the piece were opened out at that fold, one
  fold at a time. An edge that ends on the fold's line shares that corner with its mirror image.
- A piece is impossible where an edge with an allowance above 0 lies wholly along the line of one of
  its folds, to within 0.02 mm. The reason names that edge, and says to give it 0 or `fold`.
- A hole between two folds on one line, such as a poncho's neck, isn't an opening that's closed off.
  It's exported, unless it's too narrow.
- A point's negative distance measures the other way.
- In a formula, a sum, a difference or a span that's under a billionth of a centimetre is 0.
- A curved piece's direction is followed round its real outline. So a crescent isn't turned over
  just because a corner passes the line between two others.
- A size in which a piece is impossible for another reason has no say in which way up it's meant.
  Where it's turned over, the reason names the first size in which it runs the other way, and its
  points, edges and seams are worked out as usual.
- An export replaces the earlier one for that draft and size. If no piece can be exported, it writes
  nothing, and the earlier files stay. Whenever an export leaves one, even by failing, the message
  names it as from an earlier export, ahead of the reason.
- Saving asks first if something else has changed the file. Quitting asks about unsaved changes.
  After Ctrl-C or a signal, they go to a new file among the exports, such as skirt-rescued-1.json.
  If that folder can't be written they go to `patterns`, and if that can't either, they're printed.
  A draft's name is cut short there if the file's would be over 255 bytes.
