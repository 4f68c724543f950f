# Notes

## Open questions about the spec
- How close must two edges be to agree? The spec doesn't say. Here a seam is a mismatch when its
  difference, rounded to 0.01 cm, is 0.10 cm or more.
- Does a mismatched seam stop an export? The spec names only impossible steps, so a mismatch is
  mentioned when exporting and doesn't stop it.
- The spec names no unit. Everything is in centimetres.

## Rules that must always hold
1. If two edges that I've paired won't meet in some size, I'm told which size and by how much. They
   are measured along the stitching line, with darts closed and my ease counted.
2. What I see is drawn from the measurements and steps as they are now. No point is left behind.
3. If a step can't be drawn in some size, I'm told which step, and no piece that needs it is
   exported, in any size, until I've fixed it.
4. The cutting line never leaves me less cloth than the allowance that I asked for.
5. The points that I plot give the piece that I drafted, at its true size.
6. My work isn't lost. A saved draft opens as I left it, and an edit that's refused changes nothing.
