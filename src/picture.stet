// Paints one size's drawing on the terminal.
import extra/tui { Frame, Style }
import ./dots { Dots }
import ./drawing { Drawing }
import ./geometry { Bounds, Point, point }
import ./pattern { Pattern }
import ./polygons { Segment }
import ./steps { Step }

// Each level doubles the scale.
pub type Zoom = Int where 0 <= it <= 5

pub data Scene {
  size: Size,
  zoom: Zoom = 0,
  selected: Step? = none,
  picks: List<Text> = [],
  // The edges of a seam that's half made.
  held_edges: List<Text> = [],
}

const guide_style = Style { dim: true }
const cutting_style = Style { color: :blue }
const stitching_style = Style {}
const dart_style = Style { color: :green }
const notch_style = Style { color: :cyan }
const grain_style = Style { color: :magenta }
const mismatch_style = Style { color: :red }
const selected_style = Style { color: :yellow, bold: true }
const picked_style = Style { color: :magenta, bold: true }
const label_style = Style { color: :cyan, bold: true }

// The dots of a cutting line are this far apart, so that it doesn't merge with the stitching.
const cutting_dot_gap = 3.0

// A notch is drawn at least this many dots long, so that it stands out from the stitching.
const shortest_notch = 2.0

// How many dots long the head of a grain line's arrow is.
const arrowhead = 5.0

// Where a label may go, in cells from its point, if nearer places are taken.
const label_shifts = [(0, 0), (1, 0), (-1, 0), (0, -1), (0, 1), (1, -1), (-1, 1), (2, 0), (-2, 0)]

// Turns centimetres into dots.
data Camera { centre: Point, scale: F64, middle: Point }

fn Camera.project(self, place: Point) -> Point { (place - @centre) * @scale + @middle }

pub fn paint(edit frame: Frame, source: Pattern, scene: Scene) {
  camera = aim(source, scene, frame.columns, frame.rows) else return
  drawn = source.drawings[scene.size]

  // Cutting lines have a layer of their own, so that they don't blur the cells that stitching is
  // in.
  var underlay = Dots(frame.columns, frame.rows), canvas = Dots(frame.columns, frame.rows)
  for _, shape in drawn.pieces { dot_round(edit underlay, camera, shape.cutting) }
  underlay.put_on(edit frame)

  // A grain line may lie along a seam, and mustn't hide its colour.
  for _, shape in drawn.pieces {
    if shape.grain is some(grain) { trace_grain(edit canvas, camera, grain) }
  }

  for step in source.draft.steps {
    if layer_style(step, drawn) is some(style) {
      trace_lines(edit canvas, camera, lines_of(step, drawn), style)
    }
  }

  if scene.selected is some(step) {
    trace_lines(edit canvas, camera, lines_of(step, drawn), selected_style)
  }

  for step in source.draft.steps {
    for mark in drawn.marks_on(step) {
      style = if mark.notch == scene.selected?.name { selected_style } else { notch_style }
      trace_notch(edit canvas, camera, mark.line, style)
    }
  }

  trace_lines(edit canvas, camera, edge_lines(scene.held_edges, drawn), picked_style)
  canvas.put_on(edit frame)
  label_points(edit frame, camera, drawn, scene)
}

// Returns none if the step adds nothing to the picture unless it's selected.
fn layer_style(step: Step, drawn: Drawing) -> Style? {
  match step.kind() {
    :number | :point | :notch => none
    :edge => guide_style
    :dart => dart_style
    :piece => if drawn.pieces.has(step.name) { stitching_style } else { none }
    :seam => if drawn.seams.get(step.name)?.agrees == false { mismatch_style } else { none }
  }
}

fn lines_of(step: Step, drawn: Drawing) -> List<List<Point>> {
  match step.action {
    :edge(_) => edge_lines([step.name], drawn)
    :dart(dart) => {
      path = drawn.edges.get(dart.edge) else return []
      placed = drawn.darts_on(dart.edge).filter(each => each.name == step.name)
      placed.map(each => each.legs(path))
    }
    else => edge_lines(step.edges(), drawn)
  }
}

fn edge_lines(edges: [Text], drawn: Drawing) -> List<List<Point>> {
  edges.filter_map(name => if drawn.edges.get(name) is some(path) { copy path } else { none })
}

fn trace_lines(edit canvas: Dots, camera: Camera, lines: [List<Point>], style: Style) {
  for path in lines {
    for i in 1..path.size {
      canvas.line(camera.project(path[i - 1]), camera.project(path[i]), style)
    }
  }
}

fn trace_grain(edit canvas: Dots, camera: Camera, grain: Segment) {
  for line in [grain][..] + grain.barbs(arrowhead / camera.scale) {
    canvas.line(camera.project(line.start), camera.project(line.end), grain_style)
  }
}

fn trace_notch(edit canvas: Dots, camera: Camera, line: Segment, style: Style) {
  start = camera.project(line.start)
  length = max(geometry.distance(start, camera.project(line.end)), shortest_notch)
  canvas.line(start, start + (line.end - line.start).normalize_or_zero() * length, style)
}

fn dot_round(edit canvas: Dots, camera: Camera, ring: [Point]) {
  var along = 0.0
  for side in polygons.segments(ring.map(place => camera.project(place))) {
    length = geometry.distance(side.start, side.end)
    while along < length {
      canvas.dot(side.start.mix(side.end, along / length), cutting_style)
      along += cutting_dot_gap
    }

    along -= length
  }
}

// The picked and selected points are labelled first, so they're never the ones crowded out.
fn label_points(edit frame: Frame, camera: Camera, drawn: Drawing, scene: Scene) {
  selected = scene.selected?.name
  var taken = Set<(Int, Int)>()
  for name in drawn.points.keys()
      .sorted_by(name => not scene.picks.has(name) and name != selected) {
    place = camera.project(drawn.points.get(name) else continue)
    column = (place.x / 2.0).floor().to_int_clamped(-99, 1 << 16)
    row = (place.y / 4.0).floor().to_int_clamped(-99, 1 << 16)
    (across, down) = label_shifts.first_where(((across, down)) => {
      every i in 0..name.size { not taken.has((column + across + i, row + down)) }
    }) else continue

    for i in 0..name.size { taken.add((column + across + i, row + down)) }

    style = if scene.picks.has(name) {
      Style { ..picked_style, reverse: true }
    } else if name == selected {
      Style { ..selected_style, reverse: true }
    } else {
      label_style
    }

    frame.put(column + across, row + down, name, style)
  }
}

// Returns none if there's nothing to show.
fn aim(source: Pattern, scene: Scene, columns: Size, rows: Size) -> Camera? {
  drawn = source.drawings[scene.size]
  own = try extent(drawn)

  // The sizes share a scale, so that switching shows the garment grow, unless one has gone astray.
  corners = source.drawings.filter_map(extent).flat_map(box => [box.low, box.high])
  shared = try geometry.bounds(corners)
  box = if diagonal(shared) <= 2.0 * diagonal(own) { shared } else { own }

  middle = point(F64(columns), F64(rows) * 2.0)
  room = (middle * 2.0 - point(4.0, 2.0)).max(point(1.0, 1.0))
  span = (box.high - box.low).max(point(20.0, 20.0))
  scale = min(room.x / span.x, room.y / span.y) * F64(1 << scene.zoom)
  followed = if scene.zoom > 0 { focus(drawn, scene) } else { none }
  Camera { centre: (followed else box.low.mix(box.high, 0.5)), scale, middle }
}

fn diagonal(box: Bounds) -> F64 { geometry.distance(box.low, box.high) }

fn extent(drawn: Drawing) -> Bounds? {
  var places = drawn.points.values()
  for _, path in drawn.edges { places.extend(path) }
  for _, shape in drawn.pieces { places.extend(shape.cutting) }
  geometry.bounds(places)
}

// A zoomed view follows the last pick, or else the selected step.
fn focus(drawn: Drawing, scene: Scene) -> Point? {
  if scene.picks.last() is some(name) and drawn.points.get(name) is some(place) { return place }

  step = try scene.selected
  if drawn.points.get(step.name) is some(place) { return place }
  if drawn.notches.get(step.name) is some(notch) { return notch.first.place }
  box = try geometry.bounds(lines_of(step, drawn).flat_map(path => copy path))
  box.low.mix(box.high, 0.5)
}
