// Allowances at the ends of curves that turn tightly there.
import ./desks { Desk, point_keys }
import ./draft { Draft }
import ./export
import ./geometry { Point, point }
import ./pattern { Pattern }
import ./polygons

// The cutting line of the only piece, as it's exported, but measured as its points are. It's none
// if the piece is held back.
fn exported_cut(source: Pattern) -> List<Point>? {
  plot = try export.sheet(source, 0).plots.first().map(each => copy each)
  shift = source.drawings[0].points[plot.stitching[0].label] - plot.stitching[0].place
  plot.cutting.map(mark => point(mark.place.x.round_to(2), mark.place.y.round_to(2)) + shift)
}

fn gap_to(line: [Point], place: Point) -> F64 {
  polygons.open_segments(line).map(side => side.distance_to(place)).min_by(gap => gap)
    else panic("it has a length")
}

test "a wide allowance runs right to the end of a tight curve" {
  var desk = Desk(Draft.blank())
  depth = each(39.0, 39.5)
  _ = desk.press(point_keys("0,0 20,0 20,{depth} 10,40 0,40 20,40"))
  _ = desk.press("ABCDEpFront\t\t1\t3\t3\rCFDc")
  cut = exported_cut(desk.state.pattern.value) else panic("Front is exported")
  expect [21.0, 22.0, 23.0].all(across => gap_to(cut, point(across, depth)) < 0.01)
}
