// Turns a closed run of edges into the lines to stitch and to cut.
import ./borders { Border, Perimeter }
import ./cutting { Stretch }
import ./darts
import ./edges { PlacedEdge }
import ./geometry { Point, distance, hair }
import ./polygons { Segment }
import ./pressing { Chord, Mouth, Role }
import ./refusal { refusal }
import ./slits

// An allowance may lack this much at the end of a curve. With the thinning and rounding of an
// export, that's still under 0.3 mm.
const thinnest_fan = 0.01

// A point of a line. Corners and the points of darts have labels, and those along a curve don't.
pub data Vertex { place: Point, label: Text = "" }

pub data Shape {
  borders: List<Border>,
  // Which way its corners follow one another round its outline, curves and all.
  is_clockwise: Bool,
  // It goes down and back up the legs of each dart.
  stitching: List<Vertex>,
  cutting: List<Point>,
  folds: List<Segment>,
  grain: Segment?,
  // The darts that won't reach the seam when they're pressed.
  short_darts: List<Text>,
}

pub fn shape(take borders: List<Border>, grain: Segment? = none) -> Shape {
  perimeter = Perimeter(borders)
  check_outline(perimeter)
  check_allowances_and_tips(perimeter)
  check_darts_apart(perimeter)
  check_mouths(perimeter)

  chords = List.filled_by(borders.size, at => chords_of(perimeter, at))
  edges = List.filled_by(borders.size, at => over_peaks(perimeter.borders[at], chords[at]))
  ring = perimeter.clockwise(edges).flat_map(edge => edge)
  var cut = cutting.cutting_line(ring) else fail refusal("its cutting line can't be traced")
  folds = perimeter.folds()
  for fold in folds { cut = polygons.trimmed(cut, fold) }

  check_folds(perimeter)
  check_slits(perimeter, edges)
  if cutting.closes_off_opening(ring, cut)
      or folds.any(fold => cutting.closes_off_opening_at(fold, folds, cut)) {
    fail refusal("its allowances close off an opening")
  }

  if grain is some(line) { check_grain(perimeter, line) }

  dart_names = borders.flat_map(border => border.edge.darts.map(dart => dart.name))
  short = pressing.short_darts(perimeter.clockwise(chords).flat_map(edge => edge), cut)
  stitching = borders.flat_map(stitching_of)
  Shape {
    borders,
    is_clockwise: perimeter.was_picked_clockwise,
    stitching,
    cutting: cut,
    folds,
    grain,
    short_darts: dart_names.filter(name => short.has(name)),
  }
}

// The far corner is left for the next border.
fn stitching_of(border: Border) -> List<Vertex> {
  var line = List<Vertex>(), label = copy border.corner
  for part in border.edge.parts() {
    places = border.edge.points_of(part)
    line.push(Vertex { place: places[0], label })
    line += places[1..places.size - 1].map(place => Vertex { place })
    dart = part.next_dart else continue
    line.push(Vertex { place: places[places.size - 1], label: dart.name })
    line.push(Vertex { place: dart.tip, label: "{dart.name} tip" })
    label = dart.name
  }

  line
}

// Returns the chords of the border at `at`, with a cap for each dart.
fn chords_of(perimeter: Perimeter, at: Size) -> List<Chord> {
  border = perimeter.borders[at]
  role: Role = if border.allowance is none { :fold } else { :stitching }
  var chords = List<Chord>()
  for part in border.edge.parts() {
    chords += polygons.open_segments(border.edge.points_of(part)).map(line => Chord { line, role })
    dart = part.next_dart else continue
    mouth = Mouth { dart, cap: dart.cap(perimeter.round_from(at, dart), border.width()) }
    chords.push(Chord { line: border.edge.mouth_of(dart), role: :mouth(mouth) })
  }

  chords
}

// The border, going over the peak of each dart, with its allowance whole to both ends.
fn over_peaks(border: Border, chords: [Chord]) -> List<Stretch> {
  var edge = border.stretches(pressing.over_peaks(chords) + [chords[chords.size - 1].line.end])
  (path, width) = (border.edge.points(), border.width())
  edge[0].start_fan = geometry.swing_behind(path, width, thinnest_fan)
  edge[edge.size - 1].end_fan = geometry.swing_behind(path.reversed(), -width, thinnest_fan)
  edge
}

fn check_outline(perimeter: Perimeter) {
  if polygons.crosses_itself(perimeter.outline) { fail refusal("its outline crosses itself") }
}

// These go edge by edge, so a tip on one edge comes before the allowance on the next.
fn check_allowances_and_tips(perimeter: Perimeter) {
  for border in perimeter.borders {
    if not (0.0 <= border.width() <= geometry.paper_reach) {
      flaw = if border.width() < 0.0 { "negative" } else { "over 100 m" }
      fail refusal("the allowance on {border.edge.name} is {flaw}")
    }

    for dart in border.edge.darts {
      if not polygons.encloses(perimeter.outline, dart.tip) {
        fail refusal("{dart.name} points outside it")
      }
    }
  }
}

// A dart's legs may meet the outline only where they start, and another dart only tip to tip.
fn check_darts_apart(perimeter: Perimeter) {
  var earlier = List<List<Point>>()
  for at, border in perimeter.borders {
    for dart in border.edge.darts {
      around = perimeter.round_from(at, dart).map(stretch => stretch.line)
      legs = dart.legs(border.edge.path)
      if polygons.detour_touches(around, dart.tip)
          or earlier.any(other => darts.collide(legs, other)) {
        fail refusal("a dart crosses its outline or another dart")
      }

      earlier.push(legs)
    }
  }
}

// Under a curve that bulges, a tip can be inside the piece and yet make its dart point outward.
fn check_mouths(perimeter: Perimeter) {
  for border in perimeter.borders {
    for dart in border.edge.darts {
      if border.edge.mouth_of(dart).left_by(dart.tip) > -hair {
        fail refusal("{dart.name}'s tip isn't behind its mouth")
      }
    }
  }
}

fn check_folds(perimeter: Perimeter) {
  for border in perimeter.borders {
    if border.allowance is none { check_fold(perimeter, border.edge) }
  }
}

fn check_fold(perimeter: Perimeter, edge: PlacedEdge) {
  fold = edge.span()
  if edge.path.any(place => fold.distance_to(place) > hair) or not edge.darts.is_empty() {
    fail refusal("{edge.name} can't be a fold, since it's curved or has a dart")
  }

  // No cloth lies past a fold, so an edge along its line would lose the whole of its allowance.
  for border in perimeter.borders {
    if border.width() > 0.0 and fold.runs_along(border.edge.path) {
      fail refusal("{border.edge.name} lies along a fold, so give it an allowance of 0 or fold")
    }
  }

  if perimeter.outline.any(place => fold.left_by(place) > hair) {
    fail refusal("it reaches past its fold, {edge.name}")
  }
}

fn check_slits(perimeter: Perimeter, capped: [List<Stretch>]) {
  borders = perimeter.borders
  drafted = borders.map(border => border.stretches(border.edge.points()))
  if slits.first_narrow(drafted, capped) is some(slit) {
    (first, second) = (borders[slit.0].edge.name, borders[slit.1].edge.name)
    facing = if slit.0 == slit.1 { "two parts of {first}" } else { "{first} and {second}" }
    fail refusal("{facing} are too close for their allowances")
  }

  for fold in perimeter.folds() {
    slit = slits.first_narrow_across(fold, drafted, capped) else continue
    whose = if slit.0 == slit.1 { "its" } else { "{borders[slit.1].edge.name}'s" }
    facing = "{borders[slit.0].edge.name} and {whose} mirror image"
    fail refusal("{facing} are too close for their allowances")
  }
}

// The outline runs over the mouths of darts, so the grain may cross one.
fn check_grain(perimeter: Perimeter, grain: Segment) {
  if distance(grain.start, grain.end) < hair { fail refusal("its grain line has no length") }
  if grain.first_goes(:outside, perimeter.outline) is not none {
    fail refusal("its grain line leaves its outline")
  }
}
