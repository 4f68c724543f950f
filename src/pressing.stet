// Presses darts to each side, to find those that the cloth won't let reach the seam.
import ./darts { Cap, PlacedDart }
import ./geometry { Point, left_of, point }
import ./polygons { Segment, open_segments }

// A straight line between two neighbouring points of a piece's outline.
pub data Chord { line: Segment, role: Role }

pub type Role = stitching | fold | mouth(Mouth)

pub data Mouth { dart: PlacedDart, cap: Cap }

// Their points, going over the peak of each dart. The last chord's end is left out.
pub fn over_peaks(chords: [Chord]) -> List<Point> {
  var places = List<Point>()
  for chord in chords {
    places.push(chord.line.start)
    if chord.role is :mouth(mouth) { places.push(mouth.cap.peak) }
  }

  places
}

// Which way to go through a list of chords.
table Way  | step: Int {
  forward  | 1
  backward | -1
}

fn Way.opposite(self) -> Way {
  if self == :forward { :backward } else { :forward }
}

fn Chord.line_going(self, way: Way) -> Segment {
  if way == :forward { @line } else { @line.flipped() }
}

// Whether the dart won't reach the seam. The chords go clockwise round its piece.
pub fn falls_short(dart: PlacedDart, chords: [Chord], cut: [Point]) -> Bool {
  for at, chord in chords {
    if chord.role is :mouth(mouth) and mouth.dart == dart {
      return mouth.cap.falls_short or not reaches_stitching(chords, at, dart.tip, cut)
    }
  }

  panic("each of a piece's darts has a mouth")
}

// Whether both layers of the dart at `at` have cloth as far as the stitching, pressed either way.
// They can't use what's inside the rest of the piece, or under another dart's peak.
fn reaches_stitching(chords: [Chord], at: Size, tip: Point, cut: [Point]) -> Bool {
  mouth = chords[at].line
  taken = over_peaks(chords[..at]) + [mouth.start, tip] + over_peaks(chords[at + 1..])
  layers = [Layer(tip, mouth), Layer(tip, mouth.flipped())]
  for way in Way.all {
    seam = seam_over(chords, at, tip, way)
    for layer in layers {
      for needed in open_segments(seam.map(offset => layer.place(offset))) {
        if needed.first_goes(:outside, cut) is not none { return false }
        if needed.first_goes(:inside, taken) is not none { return false }
      }
    }
  }

  true
}

// Half of a dart, wherever it's laid. An offset in it is measured from its tip: along its leg, and
// then square to that, toward its crease.
data Layer { tip: Point, along: Point, across: Point }

// The half that's at the start of the mouth, as it's cut.
fn Layer.new(tip: Point, mouth: Segment) -> Layer {
  along = (mouth.start - tip).normalize_or_zero()
  left = left_of(along)
  Layer { tip, along, across: if left.dot(mouth.end - tip) > 0.0 { left } else { -left } }
}

fn Layer.offset_of(self, place: Point) -> Point {
  point((place - @tip).dot(@along), (place - @tip).dot(@across))
}

fn Layer.place(self, offset: Point) -> Point { @tip + @along * offset.x + @across * offset.y }

fn Layer.mirrored(self, line: Segment) -> Layer {
  tip = line.reflect(@tip)
  Layer {
    tip,
    along: line.reflect(@tip + @along) - tip,
    across: line.reflect(@tip + @across) - tip,
  }
}

// Where it lies on the cloth beyond another dart, once that's closed. The other dart's crease takes
// its near leg onto its far one, and a second mirror turns the layer face up again.
fn Layer.past_dart(self, tip: Point, mouth: Segment) -> Layer {
  crease = Segment { start: tip, end: mouth.start.mix(mouth.end, 0.5) }
  @mirrored(crease).mirrored(Segment { start: tip, end: mouth.end })
}

// Returns the stitching that lies over the dart at `at` once it's pressed, as offsets in a layer.
// The other darts are closed, and the piece is opened out at its folds. It starts at the dart's
// leg, and ends where the seam first leaves the dart.
fn seam_over(chords: [Chord], at: Size, tip: Point, first_way: Way) -> List<Point> {
  mouth = chords[at].line_going(first_way).flipped()
  flat = Layer(tip, mouth)
  crease = flat.offset_of(mouth.start.mix(mouth.end, 0.5))
  var pressed = Layer { ..flat, across: -flat.across }, here: Int = at, way = first_way
  var seam: List<Point> = [flat.offset_of(mouth.start)]

  // The seam may never leave a very blunt dart. This goes round the piece and its mirror image.
  for _ in 0..2 * chords.size {
    here = (here + way.step).floor_mod(chords.size)
    line = chords[here].line_going(way)
    match chords[here].role {
      :mouth(other) => pressed = pressed.past_dart(other.dart.tip, line)
      :fold => (pressed, way) = (pressed.mirrored(line), way.opposite())
      :stitching => {
        (last, next) = (seam[seam.size - 1], pressed.offset_of(line.end))
        share =
          min(share_within(last.y, next.y), share_within(last.cross(crease), next.cross(crease)))
        seam.push(last.mix(next, share))
        if share < 1.0 { break }
      }
    }
  }

  seam
}

// How much of a line is on the near side of a boundary, given how far inside that each end is.
fn share_within(start: F64, end: F64) -> F64 {
  if end >= 0.0 { 1.0 } else if start > 0.0 { start / (start - end) } else { 0.0 }
}
