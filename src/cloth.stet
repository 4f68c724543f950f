// Lays out the cloth round a piece: its allowances, the peaks over its darts and its cutting line.
import ./borders { Border, Perimeter }
import ./cutting { CutEdge, Stretch }
import ./darts { PlacedDart }
import ./fans
import ./geometry { Point }
import ./polygons
import ./pressing { Chord, Mouth, Role }

pub type Cloth {
  // Each border, in the perimeter's order, going over the peaks of its darts.
  pub readonly capped: List<List<Stretch>>,
  // The piece with its allowances, as a ring that overlaps itself where they do.
  pub readonly cover: List<Point>,
  // The silhouette of the cover, up to the folds.
  pub readonly cutting: List<Point>,
  chords: List<Chord>,
}

// It's none if rounding keeps the cutting line from being traced.
pub fn Cloth.round(perimeter: Perimeter) -> Cloth? {
  borders = perimeter.borders
  chords = List.filled_by(borders.size, at => chords_of(perimeter, at))
  edges = List.filled_by(borders.size, at => cut_edge(borders[at], chords[at]))
  capped = edges.map(edge => edge.stretches)
  cover = cutting.cover_of(perimeter.clockwise(edges))
  var cut = try polygons.silhouette(cover)
  for fold in perimeter.folds() { cut = polygons.trimmed(cut, fold) }
  Cloth { capped, cover, cutting: cut, chords: perimeter.clockwise(chords).flat_map(edge => edge) }
}

// Whether one of the piece's darts won't reach the seam when it's pressed.
pub fn Cloth.leaves_short(self, dart: PlacedDart) -> Bool {
  pressing.falls_short(dart, @chords, @cutting)
}

// Returns the chords of the border at `at`, with a cap for each dart.
fn chords_of(perimeter: Perimeter, at: Size) -> List<Chord> {
  border = perimeter.borders[at]
  role: Role = if border.allowance is none { :fold } else { :stitching }
  var chords = List<Chord>()
  for part in border.edge.parts() {
    chords += polygons.open_segments(border.edge.points_of(part)).map(line => Chord { line, role })
    dart = part.next_dart else continue
    mouth = Mouth { dart, cap: dart.cap(perimeter.round_from(at, dart), border.width()) }
    chords.push(Chord { line: border.edge.mouth_of(dart), role: :mouth(mouth) })
  }

  chords
}

// The border, going over the peak of each dart, with its allowance whole to both ends.
fn cut_edge(border: Border, chords: [Chord]) -> CutEdge {
  curve = border.edge.points()
  CutEdge {
    stretches: border.stretches(pressing.over_peaks(chords) + [chords[chords.size - 1].line.end]),
    start_fan: fans.at_start(curve, border.width()),
    end_fan: fans.at_end(curve, border.width()),
  }
}
