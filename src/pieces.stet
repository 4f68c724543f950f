// Turns a closed run of edges into the lines to stitch and to cut.
import ./cutting { Stretch }
import ./darts { PlacedDart }
import ./edges { PlacedEdge }
import ./geometry { Point, distance, hair }
import ./polygons { Segment }
import ./pressing { Chord, Mouth, Role }
import ./refusal { refusal }
import ./slits

// An allowance may lack this much at the end of a curve. With the thinning and rounding of an
// export, that's still under 0.3 mm.
const thinnest_fan = 0.01

// One edge of a piece, in one size.
pub data Border {
  edge: PlacedEdge,
  // The point where the outline comes onto this edge.
  corner: Text,
  // An edge that lies on the fold of the cloth has none.
  allowance: F64?,
}

// A point of a line. Corners and the points of darts have labels, and those along a curve don't.
pub data Vertex { place: Point, label: Text = "" }

pub data Shape {
  borders: List<Border>,
  // Which way its corners follow one another round its outline, curves and all.
  is_clockwise: Bool,
  // It goes down and back up the legs of each dart.
  stitching: List<Vertex>,
  cutting: List<Point>,
  folds: List<Segment>,
  grain: Segment?,
  // The darts that won't reach the seam when they're pressed.
  short_darts: List<Text>,
}

// Unlike the stitching, it runs over the mouths of darts.
pub fn outline_of(borders: [Border]) -> List<Point> {
  borders.flat_map(border => border.edge.points())
}

pub fn shape(borders: [Border], grain: Segment? = none) -> Shape {
  outline = outline_of(borders)
  if polygons.crosses_itself(outline) { fail refusal("its outline crosses itself") }
  for border in borders { border.check(outline) }
  if has_crossing_dart(borders) { fail refusal("a dart crosses its outline or another dart") }

  is_clockwise = polygons.signed_area(outline) > 0.0
  for border in borders { border.check_mouths(is_clockwise) }

  chords = List.filled_by(borders.size, at => chords_of(borders, at, is_clockwise))
  edges = List.filled_by(borders.size, at => borders[at].capped(chords[at], is_clockwise))
  capped = clockwise(edges.flat_map(edge => edge), is_clockwise)
  var cut = cutting.cutting_line(capped) else fail refusal("its cutting line can't be traced")
  var folds = List<Segment>()
  for border in borders {
    if border.allowance is none {
      fold = border.fold(borders, outline, is_clockwise)
      cut = polygons.trimmed(cut, fold)
      folds.push(fold)
    }
  }

  check_slits(borders, edges, folds, is_clockwise)
  if cutting.closes_off_opening(capped, cut)
      or folds.any(fold => cutting.closes_off_opening_at(fold, folds, cut)) {
    fail refusal("its allowances close off an opening")
  }

  if grain is some(line) { check_grain(line, outline) }

  dart_names = borders.flat_map(border => border.edge.darts.map(dart => dart.name))
  short = pressing.short_darts(chords.flat_map(edge => edge), cut)
  Shape {
    borders,
    is_clockwise,
    stitching: borders.flat_map(border => border.stitching()),
    cutting: cut,
    folds,
    grain,
    short_darts: dart_names.filter(name => short.has(name)),
  }
}

// The outline runs over the mouths of darts, so the grain may cross one.
fn check_grain(grain: Segment, outline: [Point]) {
  if distance(grain.start, grain.end) < hair { fail refusal("its grain line has no length") }
  if grain.first_goes(:outside, outline) is not none {
    fail refusal("its grain line leaves its outline")
  }
}

fn check_slits(borders: [Border], edges: [List<Stretch>], folds: [Segment], is_clockwise: Bool) {
  drafted = borders.map(border => clockwise(border.stretches(border.edge.points()), is_clockwise))
  capped = edges.map(edge => clockwise(edge, is_clockwise))
  if slits.first_narrow(drafted, capped) is some(slit) {
    (first, second) = (borders[slit.0].edge.name, borders[slit.1].edge.name)
    facing = if slit.0 == slit.1 { "two parts of {first}" } else { "{first} and {second}" }
    fail refusal("{facing} are too close for their allowances")
  }

  for fold in folds {
    slit = slits.first_narrow_across(fold, drafted, capped) else continue
    whose = if slit.0 == slit.1 { "its" } else { "{borders[slit.1].edge.name}'s" }
    facing = "{borders[slit.0].edge.name} and {whose} mirror image"
    fail refusal("{facing} are too close for their allowances")
  }
}

// A dart's legs may meet the outline only where they start, and another dart only tip to tip.
fn has_crossing_dart(borders: [Border]) -> Bool {
  var earlier = List<List<Point>>()
  for at, border in borders {
    for dart in border.edge.darts {
      around = outline_without_mouth(borders, at, dart).map(stretch => stretch.line)
      if polygons.detour_touches(around, dart.tip) { return true }

      legs = dart.legs(border.edge.path)
      if earlier.any(other => darts.collide(legs, other)) { return true }
      earlier.push(legs)
    }
  }

  false
}

// Returns the long way round from one end of a dart's mouth to the other, in the borders' order.
// Its border is at `at`.
fn outline_without_mouth(borders: [Border], at: Size, dart: PlacedDart) -> List<Stretch> {
  own = borders[at]
  (before, after) = own.edge.either_side_of(dart)
  var around = own.stretches(after)
  for passed in 1..borders.size {
    other = borders[(at + passed) % borders.size]
    around += other.stretches(other.edge.points())
  }

  around + own.stretches(before)
}

// Returns the chords of the edge at `at`, in the borders' order, with a cap for each dart.
fn chords_of(borders: [Border], at: Size, is_clockwise: Bool) -> List<Chord> {
  Border { edge, allowance, .. } = borders[at]
  role: Role = if allowance is none { :fold } else { :stitching }
  var chords = List<Chord>()
  for part in edge.parts() {
    chords += polygons.open_segments(edge.points_of(part)).map(line => Chord { line, role })
    dart = part.next_dart else continue
    around = clockwise(outline_without_mouth(borders, at, dart), is_clockwise)
    mouth = Mouth { dart, cap: dart.cap(around, allowance else 0.0) }
    chords.push(Chord { line: edge.mouth_of(dart), role: :mouth(mouth) })
  }

  chords
}

// The edge, going over the peak of each dart, with its allowance whole to both ends.
fn Border.capped(self, chords: [Chord], is_clockwise: Bool) -> List<Stretch> {
  var edge =
    @stretches(chords.flat_map(chord => chord.capped()) + [chords[chords.size - 1].line.end])
  (path, width) = (@edge.points(), @allowance else 0.0)
  left = if is_clockwise { width } else { -width }
  edge[0].start_fan = geometry.swing_behind(path, left, thinnest_fan)
  edge[edge.size - 1].end_fan = geometry.swing_behind(path.reversed(), -left, thinnest_fan)
  edge
}

fn clockwise(take stretches: List<Stretch>, is_clockwise: Bool) -> List<Stretch> {
  if is_clockwise { return stretches }
  stretches.reversed().map(each => each.flipped())
}

fn Border.check(self, outline: [Point]) {
  if @allowance is some(width) and not (0.0 <= width <= geometry.paper_reach) {
    fail refusal(
      "the allowance on {@edge.name} is {if width < 0.0 { "negative" } else { "over 100 m" }}"
    )
  }

  for dart in @edge.darts {
    if not polygons.encloses(outline, dart.tip) { fail refusal("{dart.name} points outside it") }
  }
}

// Under a curve that bulges, a tip can be inside the piece and yet make its dart point outward.
fn Border.check_mouths(self, is_clockwise: Bool) {
  for dart in @edge.darts {
    mouth = @edge.mouth_of(dart)
    if (if is_clockwise { mouth } else { mouth.flipped() }).left_by(dart.tip) > -hair {
      fail refusal("{dart.name}'s tip isn't behind its mouth")
    }
  }
}

// `line` has to run the way that the edge was drawn.
fn Border.with_piece_on_right(self, line: Segment, is_clockwise: Bool) -> Segment {
  if @edge.is_reversed == is_clockwise { line.flipped() } else { line }
}

// Returns the edge as a line that has the whole piece on its right.
fn Border.fold(self, borders: [Border], outline: [Point], is_clockwise: Bool) -> Segment {
  drawn = Segment { start: @edge.path[0], end: @edge.path[@edge.path.size - 1] }
  if @edge.path.any(place => drawn.distance_to(place) > hair) or not @edge.darts.is_empty() {
    fail refusal("{@edge.name} can't be a fold, since it's curved or has a dart")
  }

  line = @with_piece_on_right(drawn, is_clockwise)
  for border in borders { border.check_off_fold(line) }
  if outline.any(place => line.left_by(place) > hair) {
    fail refusal("it reaches past its fold, {@edge.name}")
  }

  line
}

// No cloth lies past a fold, so an edge along its line would lose the whole of its allowance.
fn Border.check_off_fold(self, fold: Segment) {
  if @allowance is some(width) and width > 0.0 and fold.runs_along(@edge.path) {
    fail refusal("{@edge.name} lies along a fold, so give it an allowance of 0 or fold")
  }
}

// It goes down and back up the legs of each dart. The far corner is left for the next border.
fn Border.stitching(self) -> List<Vertex> {
  var line = List<Vertex>(), label = copy @corner
  for part in @edge.parts() {
    places = @edge.points_of(part)
    line.push(Vertex { place: places[0], label })
    line += places[1..places.size - 1].map(place => Vertex { place })
    dart = part.next_dart else continue
    line.push(Vertex { place: places[places.size - 1], label: dart.name })
    line.push(Vertex { place: dart.tip, label: "{dart.name} tip" })
    label = dart.name
  }

  line
}

// Gives each part of a path this edge's allowance.
fn Border.stretches(self, path: [Point]) -> List<Stretch> {
  polygons.open_segments(path).map(line => Stretch { line, allowance: @allowance else 0.0 })
}
