# Made to Measure Pattern Drafter

This program is for a tailor who drafts garment patterns from body measurements. You draft in a
terminal as you would on paper, by placing each point so far from another, and the program redraws
your draft for every size and client. It adds seam allowances, and tells you if two edges that you
mean to sew together won't meet in some size. When the pieces are right, it exports them for
plotting on paper. Everything is in centimetres.

## Your first draft
In this example you draft a darted panel and a band, sew them together, mend a mismatch and export
both pieces. You need a terminal of at least 80 by 24 cells, and a larger one gives a finer drawing.

**1. Open a blank draft.** Run these two commands in this folder. The file panel.json doesn't exist
yet, so the draft starts blank, with the sizes 8, 12, 16 and 20 and a client called Ada.

    stet build
    tmp/main panel.json

**2. Draft the panel.** A capital letter picks the point with that name, and a small letter uses a
tool on what you've picked. Most tools open a form. Type the keys in the left column, where ⏎ is
Enter and ⇥ is Tab, which goes to a form's next field.

    n⏎             Place A at the corner of the paper.
    Anwaist/4+3⏎   Place B across from A, by a quarter of the waist and 3 cm more.
    Bn⇥40⏎         Place C 40 cm below B.
    An⇥40⏎         Place D 40 cm below A.
    ABCDpFront⏎    Close those corners into a piece called Front, with allowances of 1.5 cm.
    An9⇥12⏎        Place E inside it.
    ABEd3⏎         Put a dart in the edge AB that points to E and takes up 3 cm.

**3. Draft the band.** Make it 16 cm long, which is what Front's top comes to in size 8.

    An⇥-10⏎        Place F 10 cm above A.
    Fn16⏎          Place G 16 cm across from F.
    Gn⇥4⏎          Place H 4 cm below G.
    Fn⇥4⏎          Place I 4 cm below F.
    FGHIpBand⏎     Close those corners into a piece called Band.

**4. Sew them together.**

    ABs            Take AB as the first side of a seam.
    IHsWaist⏎      Sew it to the band's lower edge, and call the seam Waist.

The table of seams now shows how far Waist is out in each size, with the dart closed. It only agrees
in size 8, because Front grows with the waist and the band doesn't.

> Waist ok +2.00 +4.00 +7.00 +1.38

The line at the bottom of the screen gives the first mismatch in words.

> Waist doesn't match in size 12: its first side is 2.00 cm too long.

**5. Mend the mismatch.** Make the band as long as AB is once its dart is sewn. Here ↑ is the up
arrow and ⌧ is Ctrl-U, which erases a field.

    ↑↑↑↑↑↑↑↑       Select G in the list of steps.
    ⏎⌧sewn(AB)⏎    Open its form, and replace the 16 with the sewn length of AB.

The seam now agrees in every size.

> Waist ok ok ok ok ok

**6. Export the pieces.** Here → is the right arrow.

    →              Show size 12.
    e              Export the size that's shown.

> Exported Front, Band to patterns/panel-12.csv and .svg.

The CSV file is a table of points to plot by hand, and the SVG file is the same pattern at full size
for a printer. Press `w` to save the draft, and `q` to quit.

## Tools, keys and formulas
To look at a finished draft, run `tmp/main` with no file. That opens skirt.json, which starts as a
sample skirt. `tmp/main coat.json --sample` starts any new draft from that skirt, and `--out paper`
sends the exports to paper/ in place of patterns/.

These are all of the tools. In the program, `?` lists every key.

| Pick | Key | To make |
|-|-|-|
| nothing | `v` | a named value, such as an ease |
| a point, or nothing | `n` | a point, so far across and down |
| two points | `t` | a point, so far toward the second and to the left of that line |
| a centre and a line's two points | `r` | the point where a compass meets the line |
| two lines' points | `x` | the point where they cross |
| two or more points | `l` | lines |
| two ends, with up to two guides between | `c` | a curve, bowed by an amount or pulled toward the guides |
| an edge's ends and a tip | `d` | a dart |
| corners, in order | `p` | a piece, with an allowance or `fold` for each edge |
| the ends of a piece's edge | `a` | a different allowance |
| along one side, and then along the other | `s` each time | a seam, with its ease |
| nothing, with a seam selected | `b` | a notch on both of its sides |
| two points, with a piece selected | `g` | its grain line, or with nothing picked, none |

↑ and ↓ select a step, Enter edits it and `k` removes it. ← and → switch size, and `m` changes its
measurements. Tab turns to the size chart, and then to Checks, which lists every problem. `u`
undoes, `w` saves, `e` exports and `q` quits.

Any amount is a formula, such as `waist / 4 + ease`. It can use measurements, values, an edge's
length (`AB`), its sewn length (`sewn(AB)`), `dist(A, B)`, `across(A, B)`, `down(A, B)`, `min`,
`max` and `sqrt`.

## What's proved
Stet's compiler proves the rules below, and each says where its proof stops. The proofs don't rule
out a crash or a hang. They don't cover reading and working out formulas, the geometry, the keys,
the screen, the wording of messages or the text of the files, which are only tested.

Below, a step is *held up* if it's impossible, or is waiting for one that is. The *list of problems*
is the one under Checks.

**Seams**
- Given its edges' lengths and darts' intakes, a seam's amount is the real difference to the nearest
  0.1 mm, with darts closed and ease counted. A seam that's out by 1 mm never passes, and one within
  0.9 mm is never flagged. Finding and measuring its edges and darts is only tested.
- Every seam that's flagged in any size is in the list of problems, with that size and its amount,
  and no other is listed as a mismatch.
- A seam with an edge that no piece has is impossible in every size, and if it has a notch, no piece
  with an edge in it is exported. That an export mentions it is only tested.

**Notches**
- Given the lengths of stitching between each side's darts and joins, a notch and its mate are put
  within 0.001 mm of the distances that were asked for, with the ease counted or in proportion, and
  on the part nearer the start. They're refused just when one falls off its side. Finding and
  measuring those parts, and turning a distance into a point, are only tested.

**Sewn lengths**
- A step that uses `sewn(AB)` always comes after every dart on AB. That's checked at each edit and
  for each file, and the check is proved to refuse just the drafts that break it. Moving a new dart
  into place is only tested. So is the length itself, and that it's the one that a seam counts.

**Impossible steps**
- The drawings that are kept with a draft are always those of its present steps and measurements.
- In every size, each piece, seam and notch is either drawn or held up, and never both.
- If a step is held up, so is each step that names it, even in a formula.
- If a dart is held up, so is each piece and seam that has its edge, and each step that uses that
  edge's sewn length.
- Whenever something is held up, the step that's to blame is in the list of problems, with that
  size. So if the list is empty, every piece and notch is drawn and every seam agrees, in every
  size.
- A piece that comes out clockwise in one size and anticlockwise in another is never exported.
  Working out which way an outline runs, and which sizes are marked and named, is only tested.
- Deciding that a step is impossible is only tested, and so is that nothing is held up needlessly.

**Darts**
- Every dart on an edge that no piece has is in the list of problems, and no other is listed as one.
- Every dart that's found to fall short, in a piece that's drawn, is in the list of problems with
  its piece and size, and no other is listed as falling short. Finding that a dart falls short is
  only tested.

**Exports**
- An export has each finished piece once, and no other. A piece is finished if, in every size, it's
  drawn and every notch on its seams has both of its marks.
- An exported piece has every mark that was placed on one of its edges, with its notch's name and
  starting at that place. Where a mark ends is only tested, and so are the grain line and the count.
- What's exported is the piece's own cutting line, stitching line and folds, in the size that's
  shown, all measured from one corner. A line keeps its points in order, with every labelled one,
  and a point that's left out is within 0.1 mm of it. Working out that distance and that corner,
  and writing the points as a table and a drawing, are only tested.

**Your work**
- When you save, the draft counts as saved only once the file has been written. If you save to quit,
  it waits for that too. What the file holds, and that it opens as you left it, is only tested. So
  is asking before you quit with unsaved work, or save over someone else's.
- Rescuing unsaved work from a closed terminal replaces no file, and only counts as done once a new
  one has been written. That a rescue is started, which folder it goes to and what it holds are only
  tested.
- Adding or changing a step loses no other. That a key or a form changes the step that you meant is
  only tested.
- A form that's refused and stays open changes nothing else.

## What's only tested or checked
- The geometry is tested, on generated shapes too: where points land, the lengths of curves and
  seams, equal dart legs, and that the cutting line leaves each allowance whole.
- Generated pieces with curves, darts and folds are followed from their steps to the exported table.
  To within 0.3 mm, the stitching is on the true curves, each allowance is whole and no cloth lies
  past a fold. The SVG has the table's points, and its pieces don't overlap. Allowances are also
  measured right to the ends of curves that turn tightly there.
- On generated pieces, a dart is caught in the seam when it's pressed to either side, round curves
  and corners too, or else it's listed as falling short. That's measured on the cloth as it's cut,
  with the other darts closed, in narrow Vs and across folds.
- Which slits are too narrow, and which openings are closed off, is tested against an exact model on
  a grid, and against the true curves of generated inlets. Generated halves on a fold are tested
  against the same pieces drafted whole. Finding an edge along a fold is tested too.
- Under random edits to darts and values, sewn lengths are tested against a plain model and against
  what a seam counts, and just the edits that make a circle are refused.
- Generated notches are measured along the true curves, with darts closed. Each mark is within
  0.3 mm of its distance, is square to the stitching or halves a corner, and moves none of the
  piece's points. Marks at and near the corners of generated pieces are on the cloth.
- Which steps and seams are reported, with what amounts, and which pieces are exported, is tested on
  generated garments against a plain model.
- That darts may meet tip to tip, and nowhere else, is tested on generated layouts against an exact
  model.
- The screen, the keys, formulas, undo, writing the exports and the example above are tested. So is
  saving, with a failing disk and a power cut.
- Each edit, and each file that's opened, is checked as the program runs: every step may use only
  measurements and earlier steps, and every piece has to be closed. It's proved that no draft gets
  past that check with two steps of one name, or with a step ahead of one that it uses.

## The finer rules
NOTES.md has the rules that must always hold, and some smaller ones that aren't given here.

### Sewn lengths
`AB` is an edge's length with its darts open. `sewn(AB)` is its length along the stitching with its
darts closed, as a seam counts it, so a waistband can be `sewn(AF) + sewn(JN) - ease` long. It takes
the name of one line or curve, spelt as it is in the steps. A dart that you add later counts too,
and moves up the steps to come before that formula. A dart can't depend on the sewn length of its
own edge, so use `AB` for its intake or its tip.

### Darts
A dart's mouth goes where its edge is nearest to its tip. Darts on different edges may share a tip,
as a bodice's do at the bust point.

The peak of cloth over a dart is never higher than its mouth is wide. Where that's too low for the
pressed dart to reach the seam, Checks names the dart, the piece and the size. The piece is still
exported, so trim the dart and press it open.

A dart is named in the same way where a fold, or the other side of a slit, cuts off its peak. So is
one that's pressed past a close neighbour, since closing that turns the seam outward. The neighbour
may be its own mirror image across a fold. These darts are named only if they can't reach the
stitching itself, so one that gets there with just part of its allowance isn't. The cutting line
stays the same.

### Pieces
To change a piece's corners, remove it and close it again. A seam that's left with an edge that no
piece has is impossible until you change its sides, so its notches are held up. A dart on such an
edge is listed under Checks. It's still drawn and still counts in `sewn`, and it stops no export.
Each export mentions both. Any piece counts, even one that's impossible or comes later in the steps.

A piece is impossible in a size where it's turned over, as when its depth comes out negative. If its
corners run clockwise in some sizes and anticlockwise in others, it's turned over in whichever are
fewer, or on a tie, in those that differ from the first size in which it can be drawn.

A grain line's arrow runs from the first pick to the second. It may lie along the outline or cross a
dart, but the piece is impossible in a size where the line has no length or leaves the outline.

A piece's form ends with how many to cut, which is a whole number from 1 to 99, or blank.

### Slits and folds
The cutting line goes round the outside only. A piece is impossible in a size where a slit is
narrower than its two allowances together, or where its allowances close off an opening, such as a
keyhole. One that's against a fold is judged as if the piece were opened out there.

An edge that lies wholly along the line of its piece's fold, to within 0.02 mm, has no room for an
allowance. The piece is impossible in that size until you give the edge 0 or `fold`.

### Seams and notches
A seam remembers which way each edge was picked, and its two sides start together. Its form shows
the point that each edge starts at, and you can change them there. The sample's Waist runs from A to
F and on from N to J, against R to S, so it has `A N` and `R`. If you change a seam's edges, change
these to suit. In an older draft they're blank, and have to be filled in before the seam takes a
notch.

A notch is a pair of marks, one on each side of a seam, and `b` asks for two formulas to place them.
The first is the distance along the first side's stitching, with darts closed. The second is the
ease before it, and the mate's distance along the second side is that much less. If you leave the
ease blank, the mate is at the same fraction of its side, even if the seam doesn't match. A negative
distance measures both back from the far end. A selected notch tells you its two edges, and their
distances from the seam's start.

A mark on a closed dart or a join goes on the part nearer the start. It's on every piece that has
its edge, and runs outward across the allowance, stopping early at a fold or other stitching. On a
fold or an edge with no allowance, it runs 0.5 cm inward, and stops where it would leave the
outline. If that's within 0.2 mm, as at a sharp corner, it runs the way that halves the nearest
corner instead.

A notch is impossible in a size where either mark falls off its side. While it's impossible or held
up in any size, no piece with an edge in that seam is exported.

### Exported files
`e` writes the finished pieces, in the size that's shown, to two files that are named by the draft's
file and the size. A mismatch in that size, or a dart that won't reach the seam, is mentioned and
doesn't stop the export. If no piece can be exported, nothing is written, and the message names any
files that are left from an earlier export.

The table has the points of each piece's cutting line, stitching line and folds, measured across and
down from the top left of its cloth. Join them with straight lines. The SVG is the same at full
size, with a 5 cm square to check the printer by.

Each mark is a two-point line called `notch`, stitching end first, with its name on both rows. The
grain is a two-point line called `grain`. A count, such as "cut 2" or "cut 1 on fold", labels the
piece's first `cut` row, and ends its title in the SVG.

## Known limits
- Under an edge that bulges, a long dart's mouth can be off centre, or off the end of the edge, even
  if its tip is on the centre line.
- The program can't know which way up you meant a piece, so one that runs the same way in every size
  is never called turned over.
- A slit that's exactly wide enough is allowed, and may stay uncut. Slash it down the middle.
- Two edges that meet at an inner corner share their cloth, however sharp it is, so a narrow V may
  have no cutting line.
- An edge that ends on the line of a fold shares its cloth with its mirror image. Its allowance
  stops at the fold, so an edge that's nearly along the fold loses most of it.
- A notch whose distance is negative in just some sizes is measured from the far end in those, with
  no warning.
- Drafts of one name, such as ada/skirt.json and bo/skirt.json, replace each other's exports without
  asking. Give each its own `--out` folder.
