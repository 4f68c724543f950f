# Made to Measure Pattern Drafter

Drafts garment pieces from body measurements in a terminal, adds seam allowances, and checks that
edges sewn together agree in every size. Everything is in centimetres.

    stet build
    tmp/main                  # opens skirt.json, which starts as a sample skirt
    tmp/main coat.json        # opens that draft, or starts a blank one (--sample starts a skirt)
    tmp/main --out paper      # exports to paper/ and not patterns/

It needs 80 by 24 cells, and draws finer on a larger terminal.

## Drafting
Type a point's capital letter to pick it, and then press a tool's key. `?` lists every key.

| Pick | Key | To make |
|-|-|-|
| nothing | `v` | a named value, such as an ease |
| a point, or nothing | `n` | a point, so far across and down |
| two points | `t` | a point, so far toward the second and to the left of that line |
| a centre and a line's two points | `r` | the point where a compass meets the line |
| two lines' points | `x` | the point where they cross |
| two or more points | `l` | lines |
| two ends, with up to two guides between | `c` | a curve, bowed by an amount or pulled toward the guides |
| an edge's ends and a tip | `d` | a dart |
| corners, in order | `p` | a piece, with an allowance or `fold` for each edge |
| the ends of a piece's edge | `a` | a different allowance |
| along one side, and then along the other | `s` each time | a seam, with its ease |

↑ and ↓ select a step, Enter edits it and `k` removes it. ← and → switch size, and `m` changes its
measurements. Tab turns to the size chart and to the full list of checks. `u` undoes, `w` saves, `e`
exports and `q` quits.

Any amount is a formula, such as `waist / 4 + ease`. It can use measurements, values, an edge's
length (`AB`), `dist(A, B)`, `across(A, B)`, `down(A, B)`, `min`, `max` and `sqrt`.

To draft a darted panel, open a blank draft and type these, where ⏎ is Enter and ⇥ is Tab:

    n⏎                 A, at the corner
    Anwaist/4+3⏎       B, across from A
    Bn⇥40⏎  An⇥40⏎     C and D, below them
    ABCDpFront⏎        a piece, with lines between its corners
    An9⇥12⏎  ABEd3⏎    a tip, and a dart that takes up 3 cm
    e                  export it

Darts on different edges may share a tip, as a bodice's do at the bust point.

A piece is impossible in a size where it's turned over, as when its depth comes out negative. If its
corners run clockwise in some sizes and anticlockwise in others, it's turned over in whichever are
fewer, or on a tie, in those that differ from the first size in which it can be drawn. The program
can't know which way up you meant it, so a piece that runs the same way in every size is never
called turned over.

## Exporting
`e` writes the finished pieces, in the size that's shown, to two files such as patterns/skirt-12.csv
and .svg. The table has the points of each piece's cutting line, stitching line and folds, measured
across and down from the top left of its cloth. Join them with straight lines. The SVG is the same at
full size, with a 5 cm square to check the printer by.

## What's proved
- Given its edges' lengths and darts' intakes, a seam's amount is the real difference to the nearest
  0.1 mm, with darts closed and ease counted. A seam that's out by 1 mm never passes, and one within
  0.9 mm is never flagged. Measuring the edges and darts is only tested.
- Every seam that's flagged in any size is in the list of mismatches, with that size and its amount.
- The drawings that are kept with a draft are always those of its present steps and measurements.
- A piece that's marked as undrawable in any size is never among those exported. Finding the
  impossible steps, and marking the pieces that need them, is only tested.
- A piece that comes out clockwise in one size and anticlockwise in another is always marked as
  undrawable, so it isn't exported. Working out which way an outline runs, and which sizes are
  marked and named, is only tested.

## What's only tested or checked
- The geometry is tested, on generated shapes too: where points land, the lengths of curves, equal
  dart legs, and that the cutting line leaves each allowance whole.
- That darts may meet tip to tip, and nowhere else, is tested on generated layouts against an exact
  model.
- On the sample, the exported lines are tested to be within 0.3 mm of the drafted ones.
- The screen, the keys, undo, saving and writing the exports are tested.
- Each edit, and each file that's opened, is checked as the program runs: every step may use only
  measurements and earlier steps, and every piece has to be closed.
