# Made to Measure Pattern Drafter

Drafts garment pieces from body measurements in a terminal, adds seam allowances, and checks that
edges sewn together agree in every size. Everything is in centimetres.

    stet build
    tmp/main                  # opens skirt.json, which starts as a sample skirt
    tmp/main coat.json        # opens that draft, or starts a blank one (--sample starts a skirt)
    tmp/main --out paper      # exports to paper/ and not patterns/

It needs 80 by 24 cells, and draws finer on a larger terminal.

## Drafting
Type a point's capital letter to pick it, and then press a tool's key. `?` lists every key.

| Pick | Key | To make |
|-|-|-|
| nothing | `v` | a named value, such as an ease |
| a point, or nothing | `n` | a point, so far across and down |
| two points | `t` | a point, so far toward the second and to the left of that line |
| a centre and a line's two points | `r` | the point where a compass meets the line |
| two lines' points | `x` | the point where they cross |
| two or more points | `l` | lines |
| two ends, with up to two guides between | `c` | a curve, bowed by an amount or pulled toward the guides |
| an edge's ends and a tip | `d` | a dart |
| corners, in order | `p` | a piece, with an allowance or `fold` for each edge |
| the ends of a piece's edge | `a` | a different allowance |
| along one side, and then along the other | `s` each time | a seam, with its ease |
| nothing, with a seam selected | `b` | a notch on both of its sides |
| two points, with a piece selected | `g` | its grain line, or with nothing picked, none |

↑ and ↓ select a step, Enter edits it and `k` removes it. ← and → switch size, and `m` changes its
measurements. Tab turns to the size chart and to the full list of checks. `u` undoes, `w` saves, `e`
exports and `q` quits.

Any amount is a formula, such as `waist / 4 + ease`. It can use measurements, values, an edge's
length (`AB`), `sewn(AB)`, `dist(A, B)`, `across(A, B)`, `down(A, B)`, `min`, `max` and `sqrt`.

`AB` is an edge's length with its darts open. `sewn(AB)` is its length along the stitching with its
darts closed, as a seam counts it, so a waistband can be `sewn(AF) + sewn(JN) - ease` long. It takes
the name of one line or curve, spelt as it is in the steps. A dart that you add later counts too,
and moves up the steps to come before that formula. A dart can't depend on the sewn length of its
own edge, so use `AB` for its intake or its tip.

To draft a darted panel, open a blank draft and type these, where ⏎ is Enter and ⇥ is Tab:

    n⏎                 A, at the corner
    Anwaist/4+3⏎       B, across from A
    Bn⇥40⏎  An⇥40⏎     C and D, below them
    ABCDpFront⏎        a piece, with lines between its corners
    An9⇥12⏎  ABEd3⏎    a tip, and a dart that takes up 3 cm
    e                  export it

Darts on different edges may share a tip, as a bodice's do at the bust point.

A dart's mouth goes where its edge is nearest to its tip. Under an edge that bulges, that can put a
long dart off centre, or off the end of the edge, even if its tip is on the centre line.

The peak of cloth over a dart is never higher than its mouth is wide. Where that's too low for the
pressed dart to reach the seam, Checks names the dart, the piece and the size. It's still exported,
so trim it and press it open.

A dart is named in the same way where a fold, or the other side of a slit, cuts off its peak. So is
one that's pressed past a close neighbour, since closing that turns the seam outward. The neighbour
may be its own mirror image across a fold. These are named only if they can't reach the stitching
itself: one that gets there with just part of its allowance isn't. The cutting line stays the same.

To change a piece's corners, remove it and close it again. A seam that's left with an edge that no
piece has is impossible until you change its sides, so its notches are held up. A dart on such an
edge is listed under Checks. It's still drawn and still counts in `sewn`, and it stops no export.
Each export mentions both. Any piece counts, even one that's impossible or comes later in the steps.

A piece is impossible in a size where it's turned over, as when its depth comes out negative. If its
corners run clockwise in some sizes and anticlockwise in others, it's turned over in whichever are
fewer, or on a tie, in those that differ from the first size in which it can be drawn. The program
can't know which way up you meant it, so a piece that runs the same way in every size is never
called turned over.

## Marking
**Direction.** A seam remembers which way each edge was picked, and its two sides start together.
Its form shows the point that each edge starts at, and you can change them there. The sample's Waist
runs from A to F and on from N to J, against R to S, so it has `A N` and `R`. If you change a seam's
edges, change these to suit. In an older draft they're blank, and have to be filled in before the
seam takes a notch.

**Notches.** `b` asks for two formulas:
- The distance along the first side's stitching, with darts closed.
- The ease before it. The mate's distance along the second side is that much less. If it's left
  blank, the mate is at the same fraction of its side, even if the seam doesn't match.

A negative distance measures both back from the far end. That goes size by size, so a distance
that's negative in just some sizes is measured from the far end in those, with no warning.

A selected notch tells you its two edges, and their distances from the seam's start. A mark on a
closed dart or a join goes on the part nearer the start. It's on every piece that has its edge, and
runs outward across the allowance, stopping early at a fold or other stitching. Where there's no
allowance, it runs 0.5 cm inward, and stops where it would leave the outline. If that's within
0.2 mm, as at a sharp corner, it runs the way that halves the nearest corner instead.

A notch is impossible in a size where either mark falls off its side. While it's impossible or held
up in any size, no piece with an edge in that seam is exported.

**Grain.** The arrow runs from the first pick to the second. It may lie along the outline or cross a
dart, but the piece is impossible in a size where it has no length or leaves the outline.

**Count.** A piece's form ends with how many to cut, from 1 to 99, or blank.

## Exporting
`e` writes the finished pieces, in the size that's shown, to two files such as patterns/skirt-12.csv
and .svg. The table has the points of each piece's cutting line, stitching line and folds, measured
across and down from the top left of its cloth. Join them with straight lines. The SVG is the same at
full size, with a 5 cm square to check the printer by. If no piece can be exported, nothing is
written, and the message names any files that are left from an earlier export.

Each mark is a two-point line called `notch`, stitching end first, with its name on both rows. The
grain is a two-point line called `grain`. A count, such as "cut 2" or "cut 1 on fold", labels the
piece's first `cut` row, and ends its title in the SVG.

The files are named by the draft's file and the size, so drafts of one name, such as ada/skirt.json
and bo/skirt.json, replace each other's exports without asking. Give each its own `--out` folder.

The cutting line goes round the outside only. A piece is impossible in a size where a slit is
narrower than its two allowances together, or where its allowances close off an opening, such as a
keyhole. One that's against a fold is judged as if the piece were opened out there. There are three
limits to that:
- A gap that's exactly wide enough is allowed, and may stay uncut. Slash it down the middle.
- Two edges that meet at an inner corner share their cloth, however sharp it is.
- So do an edge that ends on a fold and its mirror image. That allowance stops at the fold.

An edge that lies wholly along the line of its piece's fold, to within 0.02 mm, has no room for an
allowance. The piece is impossible in that size until you give the edge 0 or `fold`.

## What's proved
The proofs don't rule out a crash or a hang. They don't cover reading and working out formulas, the
geometry, the keys, the screen, the wording of messages or the text of the files, which are only
tested.

Below, a step is *held up* if it's impossible, or is waiting for one that is. The *list of problems*
is the one under Checks.

**Seams**
- Given its edges' lengths and darts' intakes, a seam's amount is the real difference to the nearest
  0.1 mm, with darts closed and ease counted. A seam that's out by 1 mm never passes, and one within
  0.9 mm is never flagged. Finding and measuring its edges and darts is only tested.
- Every seam that's flagged in any size is in the list of problems, with that size and its amount,
  and no other is listed as a mismatch.
- A seam with an edge that no piece has is impossible in every size, and if it has a notch, no piece
  with an edge in it is exported. That an export mentions it is only tested.

**Notches**
- Given the lengths of stitching between each side's darts and joins, a notch and its mate are put
  within 0.001 mm of the distances that were asked for, with the ease counted or in proportion, and
  on the part nearer the start. They're refused just when one falls off its side. Finding and
  measuring those parts, and turning a distance into a point, are only tested.

**Sewn lengths**
- A step that uses `sewn(AB)` always comes after every dart on AB. That's checked at each edit and
  for each file, and the check is proved to refuse just the drafts that break it. Moving a new dart
  into place is only tested. So is the length itself, and that it's the one that a seam counts.

**Impossible steps**
- The drawings that are kept with a draft are always those of its present steps and measurements.
- In every size, each piece, seam and notch is either drawn or held up, and never both.
- If a step is held up, so is each step that names it, even in a formula.
- If a dart is held up, so is each piece and seam that has its edge, and each step that uses that
  edge's sewn length.
- Whenever something is held up, the step that's to blame is in the list of problems, with that
  size. So if the list is empty, every piece and notch is drawn and every seam agrees, in every
  size.
- A piece that comes out clockwise in one size and anticlockwise in another is never exported.
  Working out which way an outline runs, and which sizes are marked and named, is only tested.
- Deciding that a step is impossible is only tested, and so is that nothing is held up needlessly.

**Darts**
- Every dart on an edge that no piece has is in the list of problems, and no other is listed as one.
- Every dart that's found to fall short, in a piece that's drawn, is in the list of problems with
  its piece and size, and no other is listed as falling short. Finding that a dart falls short is
  only tested.

**Exports**
- An export has each finished piece once, and no other. A piece is finished if, in every size, it's
  drawn and every notch on its seams has both of its marks.
- An exported piece has every mark that was placed on one of its edges, with its notch's name and
  starting at that place. Where a mark ends is only tested, and so are the grain line and the count.
- What's exported is the piece's own cutting line, stitching line and folds, in the size that's
  shown, all measured from one corner. A line keeps its points in order, with every labelled one,
  and a point that's left out is within 0.1 mm of it. Working out that distance and that corner,
  and writing the points as a table and a drawing, are only tested.

**Your work**
- When you save, the draft counts as saved only once the file has been written. If you save to quit,
  it waits for that too. What the file holds, and that it opens as you left it, is only tested. So
  is asking before you quit with unsaved work, or save over someone else's.
- Rescuing unsaved work from a closed terminal replaces no file, and only counts as done once a new
  one has been written. That a rescue is started, which folder it goes to and what it holds are only
  tested.
- Adding or changing a step loses no other. That a key or a form changes the step that you meant is
  only tested.
- A form that's refused and stays open changes nothing else.

## What's only tested or checked
- The geometry is tested, on generated shapes too: where points land, the lengths of curves and
  seams, equal dart legs, and that the cutting line leaves each allowance whole.
- Generated pieces with curves, darts and folds are followed from their steps to the exported table.
  To within 0.3 mm, the stitching is on the true curves, each allowance is whole and no cloth lies
  past a fold. The SVG has the table's points, and its pieces don't overlap. Allowances are also
  measured right to the ends of curves that turn tightly there.
- On generated pieces, a dart is caught in the seam when it's pressed to either side, round curves
  and corners too, or else it's listed as falling short. That's measured on the cloth as it's cut,
  with the other darts closed, in narrow Vs and across folds.
- Which slits are too narrow, and which openings are closed off, is tested against an exact model on
  a grid, and against the true curves of generated inlets. Generated halves on a fold are tested
  against the same pieces drafted whole. Finding an edge along a fold is tested too.
- Under random edits to darts and values, sewn lengths are tested against a plain model and against
  what a seam counts, and just the edits that make a circle are refused.
- Generated notches are measured along the true curves, with darts closed. Each mark is within
  0.3 mm of its distance, is square to the stitching or halves a corner, and moves none of the
  piece's points. Marks at and near the corners of generated pieces are on the cloth.
- Which steps and seams are reported, with what amounts, and which pieces are exported, is tested on
  generated garments against a plain model.
- That darts may meet tip to tip, and nowhere else, is tested on generated layouts against an exact
  model.
- The screen, the keys, formulas, undo and writing the exports are tested. So is saving, with a
  failing disk and a power cut.
- Each edit, and each file that's opened, is checked as the program runs: every step may use only
  measurements and earlier steps, and every piece has to be closed. It's proved that no draft gets
  past that check with two steps of one name, or with a step ahead of one that it uses.
