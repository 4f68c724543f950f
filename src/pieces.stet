// Turns a closed run of edges into the lines to stitch and to cut.
import ./cutting { Stretch }
import ./darts { PlacedDart }
import ./geometry { Point, distance, hair, point_along }
import ./polygons { Segment }
import ./pressing { Mouth, Part, Role }
import ./refusal { refusal }
import ./slits

// An allowance may lack this much at the end of a curve. With the thinning and rounding of an
// export, that's still under 0.3 mm.
const thinnest_fan = 0.01

// One edge of a piece, in one size. The edge may have been drawn from either end.
pub data Border {
  edge: Text,
  // The point where the outline comes onto this edge.
  corner: Text,
  is_reversed: Bool,
  path: List<Point>,
  darts: List<PlacedDart>,
  // An edge that lies on the fold of the cloth has none.
  allowance: F64?,
}

// A point of a line. Corners and the points of darts have labels, and those along a curve don't.
pub data Vertex { place: Point, label: Text = "" }

// The cloth beyond an edge, and which side of it that's on, going the way that the edge was drawn.
pub data Margin { width: F64, is_on_left: Bool }

// Where two edges meet, and the way into the piece that halves the angle between them.
pub data Corner { place: Point, inward: Point }

// The stitching line goes down and back up the legs of each dart, and the outline over its mouth.
pub data Shape {
  outline: List<Point>,
  corners: List<Corner>,
  stitching: List<Vertex>,
  cutting: List<Point>,
  folds: List<Segment>,
  grain: Segment?,
  // There's one for each edge, in order.
  margins: List<Margin>,
  // Which way its corners follow one another round its outline, curves and all.
  is_clockwise: Bool,
  // The darts that won't reach the seam when they're pressed.
  short_darts: List<Text>,
}

pub fn shape(borders: [Border], grain: Segment? = none) -> Shape {
  outline = borders.flat_map(border => border.oriented(border.path))
  if polygons.crosses_itself(outline) { fail refusal("its outline crosses itself") }
  for border in borders { border.check(outline) }
  if has_crossing_dart(borders) { fail refusal("a dart crosses its outline or another dart") }

  is_clockwise = polygons.signed_area(outline) > 0.0
  for border in borders { border.check_mouths(is_clockwise) }

  parts = List.filled_by(borders.size, at => parts_of(borders, at, is_clockwise))
  edges = List.filled_by(borders.size, at => borders[at].capped(parts[at], is_clockwise))
  capped = clockwise(edges.flat_map(edge => edge), is_clockwise)
  var cut = cutting.cutting_line(capped) else fail refusal("its cutting line can't be traced")
  var folds = List<Segment>()
  for border in borders {
    if border.allowance is none {
      fold = border.fold(borders, outline, is_clockwise)
      cut = polygons.trimmed(cut, fold)
      folds.push(fold)
    }
  }

  check_slits(borders, edges, folds, is_clockwise)
  if cutting.closes_off_opening(capped, cut)
      or folds.any(fold => cutting.closes_off_opening_at(fold, folds, cut)) {
    fail refusal("its allowances close off an opening")
  }

  if grain is some(line) { check_grain(line, outline) }

  dart_names = borders.flat_map(border => border.darts.map(dart => dart.name))
  short = pressing.short_darts(parts.flat_map(edge => edge), cut)
  Shape {
    outline,
    corners: List.filled_by(borders.size, at => corner_of(borders, at, is_clockwise)),
    stitching: borders.flat_map(border => border.vertices()),
    cutting: cut,
    folds,
    grain,
    margins: borders.map(border => border.margin(is_clockwise)),
    is_clockwise,
    short_darts: dart_names.filter(name => short.has(name)),
  }
}

// The corner where the outline comes onto the edge at `at`.
fn corner_of(borders: [Border], at: Size, is_clockwise: Bool) -> Corner {
  (before, after) = (borders[(at - 1).floor_mod(borders.size)], borders[at])
  (back, onward) = (before.oriented(before.path).reversed(), after.oriented(after.path))
  (place, hand) = (onward[0], if is_clockwise { 1.0 } else { -1.0 })
  leaving = (onward[1] - place).normalize_or_zero()
  drawn = halving((back[1] - place).normalize_or_zero(), leaving) * hand
  exact = halving(geometry.heading_along(back, 0.0), geometry.heading_along(onward, 0.0)) * hand

  // At a fine point, the true curves' way in may miss the corner that their chords make.
  Corner { place, inward: if exact.dot(drawn) > leaving.dot(drawn) { exact } else { drawn } }
}

// The way that halves the angle on the right of a path, which goes back and onward from a corner.
fn halving(back: Point, onward: Point) -> Point {
  geometry.left_of(back - onward).normalize_or_zero()
}

// The outline runs over the mouths of darts, so the grain may cross one.
fn check_grain(grain: Segment, outline: [Point]) {
  if distance(grain.start, grain.end) < hair { fail refusal("its grain line has no length") }
  if grain.first_goes(:outside, outline) is not none {
    fail refusal("its grain line leaves its outline")
  }
}

fn check_slits(borders: [Border], edges: [List<Stretch>], folds: [Segment], is_clockwise: Bool) {
  drafted =
    borders.map(border => clockwise(border.stretches(border.oriented(border.path)), is_clockwise))
  capped = edges.map(edge => clockwise(edge, is_clockwise))
  if slits.first_narrow(drafted, capped) is some(slit) {
    (first, second) = (borders[slit.0].edge, borders[slit.1].edge)
    facing = if slit.0 == slit.1 { "two parts of {first}" } else { "{first} and {second}" }
    fail refusal("{facing} are too close for their allowances")
  }

  for fold in folds {
    slit = slits.first_narrow_across(fold, drafted, capped) else continue
    whose = if slit.0 == slit.1 { "its" } else { "{borders[slit.1].edge}'s" }
    facing = "{borders[slit.0].edge} and {whose} mirror image"
    fail refusal("{facing} are too close for their allowances")
  }
}

// A dart's legs may meet the outline only where they start, and another dart only tip to tip.
fn has_crossing_dart(borders: [Border]) -> Bool {
  var earlier = List<List<Point>>()
  for at, border in borders {
    for dart in border.darts {
      around = outline_without_mouth(borders, at, dart).map(stretch => stretch.line)
      if polygons.detour_touches(around, dart.tip) { return true }

      legs = dart.legs(border.path)
      if earlier.any(other => darts.collide(legs, other)) { return true }
      earlier.push(legs)
    }
  }

  false
}

// Returns the long way round from one end of a dart's mouth to the other, in the borders' order.
// Its border is at `at`.
fn outline_without_mouth(borders: [Border], at: Size, dart: PlacedDart) -> List<Stretch> {
  own = borders[at]
  before = own.oriented(geometry.section(own.path, 0.0, dart.start))
  after = own.oriented(geometry.section(own.path, dart.end, geometry.length(own.path)))
  (leaving, returning) = if own.is_reversed { (before, after) } else { (after, before) }
  var around = own.stretches(leaving)
  for passed in 1..borders.size {
    other = borders[(at + passed) % borders.size]
    around += other.stretches(other.oriented(other.path))
  }

  around + own.stretches(returning)
}

// Returns the parts of the edge at `at`, in the borders' order, with a cap for each dart.
fn parts_of(borders: [Border], at: Size, is_clockwise: Bool) -> List<Part> {
  own = borders[at]
  var parts = List<Part>(), start = 0.0
  for dart in own.darts {
    around = clockwise(outline_without_mouth(borders, at, dart), is_clockwise)
    mouth = Mouth { dart, cap: dart.cap(around, own.allowance else 0.0) }
    parts += own.parts_between(start, dart.start)
    parts.push(Part { line: own.mouth_of(dart), role: :mouth(mouth) })
    start = dart.end
  }

  parts += own.parts_between(start, geometry.length(own.path))
  if own.is_reversed { parts.reversed().map(part => part.flipped()) } else { parts }
}

fn Border.parts_between(self, start: F64, end: F64) -> List<Part> {
  role: Role = if @allowance is none { :fold } else { :stitching }
  polygons.open_segments(geometry.section(@path, start, end)).map(line => Part { line, role })
}

fn Border.mouth_of(self, dart: PlacedDart) -> Segment {
  Segment { start: point_along(@path, dart.start), end: point_along(@path, dart.end) }
}

// The edge, going over the peak of each dart, with its allowance whole to both ends.
fn Border.capped(self, parts: [Part], is_clockwise: Bool) -> List<Stretch> {
  var edge = @stretches(parts.flat_map(part => part.capped()) + [parts[parts.size - 1].line.end])
  (path, width) = (@oriented(@path), @allowance else 0.0)
  left = if is_clockwise { width } else { -width }
  edge[0].start_fan = geometry.swing_behind(path, left, thinnest_fan)
  edge[edge.size - 1].end_fan = geometry.swing_behind(path.reversed(), -left, thinnest_fan)
  edge
}

fn clockwise(take stretches: List<Stretch>, is_clockwise: Bool) -> List<Stretch> {
  if is_clockwise { return stretches }
  stretches.reversed().map(each => each.flipped())
}

fn Border.oriented<T: Copy>(self, items: [T]) -> List<T> {
  if @is_reversed { items.reversed() } else { copy items }
}

fn Border.check(self, outline: [Point]) {
  if @allowance is some(width) and not (0.0 <= width <= geometry.paper_reach) {
    fail refusal(
      "the allowance on {@edge} is {if width < 0.0 { "negative" } else { "over 100 m" }}"
    )
  }

  for dart in @darts {
    if not polygons.encloses(outline, dart.tip) { fail refusal("{dart.name} points outside it") }
  }
}

// Under a curve that bulges, a tip can be inside the piece and yet make its dart point outward.
fn Border.check_mouths(self, is_clockwise: Bool) {
  for dart in @darts {
    if @with_piece_on_right(@mouth_of(dart), is_clockwise).left_by(dart.tip) > -hair {
      fail refusal("{dart.name}'s tip isn't behind its mouth")
    }
  }
}

fn Border.margin(self, is_clockwise: Bool) -> Margin {
  Margin { width: @allowance else 0.0, is_on_left: @is_reversed != is_clockwise }
}

// `line` has to run the way that the edge was drawn.
fn Border.with_piece_on_right(self, line: Segment, is_clockwise: Bool) -> Segment {
  if @is_reversed == is_clockwise { line.flipped() } else { line }
}

// Returns the edge as a line that has the whole piece on its right.
fn Border.fold(self, borders: [Border], outline: [Point], is_clockwise: Bool) -> Segment {
  drawn = Segment { start: @path[0], end: @path[@path.size - 1] }
  if @path.any(place => drawn.distance_to(place) > hair) or not @darts.is_empty() {
    fail refusal("{@edge} can't be a fold, since it's curved or has a dart")
  }

  line = @with_piece_on_right(drawn, is_clockwise)
  for border in borders { border.check_off_fold(line) }
  if outline.any(place => line.left_by(place) > hair) {
    fail refusal("it reaches past its fold, {@edge}")
  }

  line
}

// No cloth lies past a fold, so an edge along its line would lose the whole of its allowance.
fn Border.check_off_fold(self, fold: Segment) {
  if @allowance is some(width) and width > 0.0 and fold.runs_along(@path) {
    fail refusal("{@edge} lies along a fold, so give it an allowance of 0 or fold")
  }
}

fn labelled(path: [Point], first: Str, last: Str) -> List<Vertex> {
  var vertices = path.map(place => Vertex { place })
  vertices[0].label = first
  vertices[path.size - 1].label = last
  vertices
}

// The far corner is left for the next border.
fn Border.vertices(self) -> List<Vertex> {
  var vertices = List<Vertex>(), start = 0.0, start_label = ""
  for dart in @darts {
    vertices += labelled(geometry.section(@path, start, dart.start), start_label, dart.name)
    vertices.push(Vertex { place: dart.tip, label: "{dart.name} tip" })
    (start, start_label) = (dart.end, dart.name)
  }

  vertices += labelled(geometry.section(@path, start, geometry.length(@path)), start_label, "")
  if @is_reversed { vertices.reverse() }
  vertices[0].label = @corner
  vertices.truncate(vertices.size - 1)
  vertices
}

// Gives each part of a path this edge's allowance.
fn Border.stretches(self, path: [Point]) -> List<Stretch> {
  polygons.open_segments(path).map(line => Stretch { line, allowance: @allowance else 0.0 })
}
