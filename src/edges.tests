import ./geometry { point }
import ./rulers { ring_of, written }

// It's 20 long and turns a corner halfway, with a dart on each side of that.
fn darted(is_reversed: Bool) -> PlacedEdge {
  PlacedEdge {
    name: "AB",
    path: ring_of([(0, 0), (10, 0), (10, 10)]),
    darts: [
      PlacedDart { name: "early", tip: point(3.0, 4.0), start: 2.0, end: 4.0 },
      PlacedDart { name: "late", tip: point(6.0, 6.0), start: 15.0, end: 17.0 },
    ],
    is_reversed,
  }
}

fn split(edge: PlacedEdge) -> List<Text> {
  edge.parts().map(part => "{written(edge.points_of(part))} {part.next_dart?.name else "end"}")
}

test "an edge is split at its darts, in the order that it's followed" {
  expect split(darted(false)) == ["0,0 2,0 early", "4,0 10,0 10,5 late", "10,7 10,10 end"]
  expect split(darted(true)) == ["10,10 10,7 late", "10,5 10,0 4,0 early", "2,0 0,0 end"]
}

test "the two sides of one dart run over the mouth of another" {
  edge = darted(true)
  (before, after) = edge.either_side_of(edge.darts[0])
  expect written(before) == "10,10 10,0 4,0" and written(after) == "2,0 0,0"
}
