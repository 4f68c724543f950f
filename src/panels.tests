// Plain pieces for tests that work on borders, with no draft.
import ./borders { Border }
import ./darts
import ./edges { PlacedEdge }
import ./geometry { Point, point }
import ./rulers { ring_of }

// Each edge has an allowance of 1, and every second one is drawn backward.
pub fn borders_of(corners: [(Int, Int)]) -> List<Border> {
  ring = ring_of(corners)
  List.filled_by(ring.size, i => {
    var path: List<Point> = [ring[i], ring[(i + 1) % ring.size]]
    is_reversed = i % 2 == 0
    if is_reversed { path.reverse() }
    edge = PlacedEdge { name: "edge {i}", path, darts: [], is_reversed }
    Border { edge, corner: "P{i}", allowance: 1.0 }
  })
}

pub fn panel() -> List<Border> { borders_of([(0, 0), (20, 0), (20, 30), (0, 30)]) }

pub fn add_dart(edit border: Border, x: F64, y: F64) {
  border.edge.darts.push(darts.place("dart", border.edge.path, point(x, y), 4.0, border.edge.darts))
}
