import ./helpers { at, skirt_with }
import ./polygons
import ./sample

data Row { piece: Text, line: Text, point: Int, across_cm: F64, down_cm: F64, label: Text }
Row is csv.Csv

fn plotted(text: Str, piece: Str, line: Str) -> List<Point> {
  rows = csv.decode<Row>(text, ',').filter(row => row.piece == piece and row.line == line)
  rows.map(row => point(row.across_cm, row.down_cm))
}

test "the band's points are as a tailor would work them out" {
  // In size 12 it's 37 by 7, with 1 above and below, 2 at the end and a fold on the left.
  lines =
    sheet(Pattern(sample.skirt()), 1).to_csv().lines().filter(line => line.starts_with("Band"))
  expect lines.join("\n") == """
    Band,cut,1,0.00,0.00,
    Band,cut,2,39.00,0.00,
    Band,cut,3,39.00,9.00,
    Band,cut,4,0.00,9.00,
    Band,cut,5,0.00,0.00,
    Band,stitch,1,0.00,8.00,R
    Band,stitch,2,37.00,8.00,S
    Band,stitch,3,37.00,1.00,T
    Band,stitch,4,0.00,1.00,U
    Band,stitch,5,0.00,8.00,R
    Band,fold,1,0.00,8.00,
    Band,fold,2,0.00,1.00,
    """
}

fn expect_same_line(exported: [Point], drafted: [Point]) {
  for (places, ring) in [(exported, drafted), (drafted, exported)] {
    sides = polygons.segments(ring)
    expect places.all(place => sides.any(side => side.distance_to(place) < 0.03))
  }
}

test "the plotted lines are within 0.3 mm of the drafted ones" {
  (skirt, size, piece) = (Pattern(sample.skirt()), each(0..5), each("Front", "Back"))
  (text, shape) = (sheet(skirt, size).to_csv(), skirt.finished(piece, size))
  corner = geometry.bounds(shape.cutting)?.low else panic("it has points")
  expect_same_line(plotted(text, piece, "cut"), shape.cutting.map(place => place - corner))
  expect_same_line(plotted(text, piece, "stitch"), shape.stitching.map(mark => mark.place - corner))
  expect plotted(text, piece, "stitch").size < 30
}

test "a piece that's impossible in another size is held back, and the rest are plotted" {
  exported = sheet(Pattern(skirt_with(at("Q", "-0.5", "sqrt(110 - hip)", from: "O"))), 0)
  expect exported.plots.map(plot => plot.name) == ["Front", "Band"]
  expect exported.held_back.map(held => (held.piece, held.cause.fault.step)) == [("Back", "Q")]
  expect not exported.to_csv().contains("Back") and not exported.to_svg().contains("Back")
}

test "the drawing is at full size, and names are escaped" {
  band = sheet(Pattern(sample.skirt()), 1).plots[2]
  svg = Sheet { size: "<b>", plots: [band], held_back: [] }.to_svg()
  expect svg.contains(`width="43.00cm" height="20.00cm"`) and svg.contains("0 0 43.00 20.00")
  expect svg.contains("0.00,0.00 39.00,0.00 39.00,9.00") and not svg.contains("<b>")
}
