// Finished pieces as measured points, for plotting on paper by hand or by machine.
import csv
import markup
import ./drawing { Drawing }
import ./geometry { Point, centimetres, distance_to_segment, point }
import ./marks { Mark }
import ./pattern { Impossible, Pattern }
import ./pieces { Shape, Vertex }
import ./polygons { Segment }
import ./steps { Step }

// A curve keeps just enough points for straight lines between them to stay this close to it.
const plotting_tolerance = 0.01

// The blank paper round each piece on a sheet.
const margin = 2.0

// How high a piece's title is on a sheet. No letter is taken to be wider than this.
const title_height = 1.2

// How long the head of a grain line's arrow is on a sheet.
const arrowhead = 1.0

// A piece, measured from the top left corner of the smallest rectangle that it can be cut from.
pub data Plot {
  name: Text,
  extent: Point,
  cutting: List<Vertex>,
  stitching: List<Vertex>,
  folds: List<List<Vertex>>,
  notches: List<List<Vertex>>,
  grain: List<Vertex>?,
  count_label: Text?,
}

pub data HeldBack { piece: Text, cause: Impossible }

pub data Sheet { size: Text, plots: List<Plot>, held_back: List<HeldBack> }

pub fn sheet(source: Pattern, size: Size) -> Sheet {
  // No piece is plotted while it can't be drawn in some size.
  claim every plot in result.plots {
    every drawn in source.drawings { not drawn.faults.has(plot.name) }
  }

  // Nor while a notch on one of its seams lacks either of its marks, in any size.
  claim every plot in result.plots {
    every step in source.draft.steps {
      if source.draft.is_notch_for(step, plot.name) {
        every drawn in source.drawings { drawn.notches.has(step.name) }
      }
    }
  }

  // Nor while such a notch's seam has an edge that no piece has, where its mate might fall.
  claim every plot in result.plots {
    every step in source.draft.steps {
      every seam in source.draft.steps {
        if source.draft.is_notch_for(step, plot.name) and step.is_notch_on(seam.name) {
          every edge: Text { not source.draft.is_stray_edge(seam, edge) }
        }
      }
    }
  }

  // Each sound piece is plotted, and each other one is held back, once and in the draft's order.
  spec pieces = source.draft.steps.filter(step => step.kind() == :piece).map(step => step.name)
  claim result.plots.map(plot => plot.name) == pieces.filter(piece => source.is_sound(piece))
  claim result.held_back.map(held => held.piece)
    == pieces.filter(piece => not source.is_sound(piece))
  claim every held in result.held_back { source.bears_out(held.cause) }
  claim result.size == source.draft.chart.sizes[size].name

  // Each plot has the points of its own piece, in the size that was asked for.
  claim every plot in result.plots {
    source.drawings[size].pieces.get(plot.name) is some(shape) and plot.shows(shape)
  }

  // It has a mark for each side of each notch that falls on one of its edges in that size.
  claim every plot in result.plots {
    every step in source.draft.steps {
      if step.name == plot.name { plot.has_every_notch(step, source.drawings[size]) }
    }
  }

  var plots = List<Plot>(), held_back = List<HeldBack>()
  for at, piece in source.names_of(:piece) {
    invariant plots.map(plot => plot.name) == pieces[..at].filter(each => source.is_sound(each))
    invariant held_back.map(held => held.piece)
      == pieces[..at].filter(each => not source.is_sound(each))

    shape = source.finished(piece, size) catch cause {
      held_back.push(HeldBack { piece, cause })
      continue
    }

    step =
      source.draft.steps.first_where(each => each.name == piece) else panic("a piece is a step")
    plots.push(plot_of(step, shape, source.drawings[size].marks_on(step)))
  }

  Sheet { size: source.size_name(size), plots, held_back }
}

// Whether it has the piece's cutting line, stitching line and folds, all measured from one corner.
spec fn Plot.shows(self, shape: Shape) -> Bool {
  cloth = geometry.bounds(shape.cutting) else return false
  traces(@cutting, shape.cutting.map(place => Vertex { place }), cloth.low)
    and traces(@stitching, shape.stitching, cloth.low)
    and @folds.size == shape.folds.size
    and every i, fold in shape.folds {
      @folds[i] is [start, end]
        and identical(start.place, fold.start - cloth.low)
        and identical(end.place, fold.end - cloth.low)
    }
}

spec fn Plot.has_every_notch(self, piece: Step, drawn: Drawing) -> Bool {
  shape = drawn.pieces.get(piece.name) else return false
  every name, notch in drawn.notches {
    (not piece.is_made_of(notch.first.edge) or @has_notch(name, notch.first.place, shape))
      and (not piece.is_made_of(notch.second.edge) or @has_notch(name, notch.second.place, shape))
  }
}

// Whether a mark with that name starts at the place, measured from the same corner as the piece.
spec fn Plot.has_notch(self, name: Str, place: Point, shape: Shape) -> Bool {
  cloth = geometry.bounds(shape.cutting) else return false
  any line in @notches {
    line is [start, _] and start.label == name and identical(start.place, place - cloth.low)
  }
}

fn plot_of(step: Step, shape: Shape, marks: [Mark]) -> Plot {
  claim result.name == step.name and result.shows(shape)
  claim every mark in marks { result.has_notch(mark.notch, mark.line.start, shape) }

  :piece(piece) = step.action else panic("only a piece is plotted")
  cloth = geometry.bounds(shape.cutting) else panic("a cutting line has points")
  Plot {
    name: step.name,
    extent: cloth.high - cloth.low,
    cutting: closed_line(shape.cutting.map(place => Vertex { place }), cloth.low),
    stitching: closed_line(shape.stitching, cloth.low),
    folds: shape.folds.map(fold => straight_line(fold, cloth.low)),
    notches: marks.map(mark => straight_line(mark.line, cloth.low, mark.notch)),
    grain: shape.grain.map(line => straight_line(line, cloth.low)),
    count_label: piece.count_label(),
  }
}

fn straight_line(line: Segment, corner: Point, label: Str = "") -> List<Vertex> {
  [Vertex { place: line.start - corner, label }, Vertex { place: line.end - corner, label }]
}

// The line ends with its first point again.
fn closed_line(ring: [Vertex], corner: Point) -> List<Vertex> {
  claim traces(result, ring, corner)

  vertices =
    (copy ring + ring[..1]).map(vertex => Vertex { ..vertex, place: vertex.place - corner })
  needed_positions(vertices).map(at => vertices[at])
}

fn needed_positions(vertices: [Vertex]) -> List<Size> {
  require vertices.size >= 2
  claim keeps_shape(result, vertices) and result.last() == vertices.size - 1

  var kept: List<Size> = [0], last_kept = 0
  for i in 1..vertices.size - 1 {
    invariant keeps_shape(kept, vertices)
      and kept.last() == last_kept
      and can_join(vertices, last_kept, i)

    (start, end) = (vertices[last_kept].place, vertices[i + 1].place)
    can_skip = vertices[last_kept + 1..i + 1].all(vertex => {
      vertex.label.is_empty()
        and distance_to_segment(start, end, vertex.place) <= plotting_tolerance
    })

    if not can_skip {
      kept.push(i)
      last_kept = i
    }
  }

  kept.push(vertices.size - 1)
  kept
}

// Whether the line has points of the ring, in order and all the way round, measured from the
// corner.
spec fn traces(line: [Vertex], ring: [Vertex], corner: Point) -> Bool {
  vertices =
    (ring + ring.first_items(1)).map(vertex => Vertex { ..vertex, place: vertex.place - corner })
  any kept: List<Size> { is_selection(line, vertices, kept) }
}

spec fn is_selection(line: [Vertex], vertices: [Vertex], kept: [Size]) -> Bool {
  keeps_shape(kept, vertices)
    and kept.last() == vertices.size - 1
    and line.size == kept.size
    and every i, at in kept { at < vertices.size and identical(line[i], vertices[at]) }
}

spec fn keeps_shape(kept: [Size], vertices: [Vertex]) -> Bool {
  kept.first() == 0
    and (every at in kept { at < vertices.size })
    and every i in 1..kept.size { can_join(vertices, kept[i - 1], kept[i]) }
}

// A straight line between the two leaves out no labelled point, and passes within 0.1 mm of the
// rest.
spec fn can_join(vertices: [Vertex], from: Int, to: Int) -> Bool {
  0 <= from < to < vertices.size and every i in from + 1..to {
    vertices[i].label.is_empty()
      and distance_to_segment(vertices[from].place, vertices[to].place, vertices[i].place) <= 0.01
  }
}

pub fn Sheet.to_csv(self) -> Text {
  var writer = csv.Writer.for_people(',')
  writer.write_row(["piece", "line", "point", "across_cm", "down_cm", "label"])
  for plot in @plots {
    var cut = copy plot.cutting
    if plot.count_label is some(label) { cut[0].label = label }
    write_line(edit writer, plot.name, "cut", cut)
    write_line(edit writer, plot.name, "stitch", plot.stitching)
    for fold in plot.folds { write_line(edit writer, plot.name, "fold", fold) }
    for notch in plot.notches { write_line(edit writer, plot.name, "notch", notch) }
    if plot.grain is some(grain) { write_line(edit writer, plot.name, "grain", grain) }
  }

  // Without a byte order mark, spreadsheets misread accented names.
  "\u{feff}{writer.take_text()}"
}

fn write_line(edit writer: csv.Writer, piece: Str, line: Str, vertices: [Vertex]) {
  for i, vertex in vertices {
    (across, down) = (centimetres(vertex.place.x), centimetres(vertex.place.y))
    writer.write_row([piece, line, "{i + 1}", across, down, vertex.label])
  }
}

// The same points at full size, with the pieces one below another, as on a roll of paper.
pub fn Sheet.to_svg(self) -> Text {
  // A square to measure, which shows whether the printer has scaled the sheet.
  var parts: List<Html> = [
    """
      <rect x="2" y="2" width="5" height="5" fill="none" stroke="black" stroke-width="0.03"/>
      <text x="2.5" y="4.7" font-size="0.6">5 cm square</text>
      """,
  ]
  var corner = point(margin, 5.0 + 2.0 * margin), widest = 5.0
  for plot in @plots {
    parts.push(plot.svg(corner, @size))
    corner.y += plot.extent.y + margin
    widest = max(widest, plot.width_with_title(@size))
  }

  (width, height) = (centimetres(widest + 2.0 * margin), centimetres(corner.y))
  document: Html = """
    <svg xmlns="http://www.w3.org/2000/svg" width="{width}cm" height="{height}cm"
      viewBox="0 0 {width} {height}" font-family="sans-serif">
    {parts}
    </svg>
    """
  document.text() + "\n"
}

fn Plot.title(self, size: Str) -> Text {
  title = "{@name}, size {size}"
  if @count_label is some(label) { "{title}, {label}" } else { title }
}

fn Plot.title_place(self) -> Point { point(@extent.x / 3.0, @extent.y / 2.0) }

fn Plot.width_with_title(self, size: Str) -> F64 {
  max(@extent.x, @title_place().x + title_height * F64(@title(size).char_count()))
}

fn Plot.svg(self, corner: Point, size: Str) -> Html {
  var parts = List<Html>()
  for fold in @folds {
    parts.push(svg_text(fold[0].place.mix(fold[1].place, 0.5), "0.6", "fold"))
  }

  // Only the corners are labelled. A dart's name has a space in it.
  for vertex in @stitching[1..] {
    if not vertex.label.is_empty() and not vertex.label.has(' ') {
      parts.push(svg_text(vertex.place + point(0.15, 0.55), "0.45", vertex.label))
    }
  }

  for notch in @notches {
    parts.push(svg_line("notch", notch[0].place, notch[1].place))
  }

  if @grain is some(grain) {
    shaft = Segment { start: grain[0].place, end: grain[1].place }
    for line in [shaft][..] + shaft.barbs(arrowhead) {
      parts.push(svg_line("grain", line.start, line.end))
    }
  }

  parts.push(svg_text(@title_place(), "{title_height}", @title(size)))
  """
    <g transform="translate({centimetres(corner.x)} {centimetres(corner.y)})">
    <g fill="none" stroke="black">
    <polyline points="{svg_points(@cutting)}" stroke-width="0.06"/>
    <polyline points="{svg_points(@stitching)}" stroke-width="0.03" stroke-dasharray="0.4 0.2"/>
    </g>
    {parts}
    </g>
    """
}

fn svg_line(kind: Str, start: Point, end: Point) -> Html {
  (x1, y1) = (centimetres(start.x), centimetres(start.y))
  (x2, y2) = (centimetres(end.x), centimetres(end.y))
  """
    <line class="{kind}" x1="{x1}" y1="{y1}" x2="{x2}" y2="{y2}" stroke="black" stroke-width="0.06"/>
    """
}

fn svg_text(place: Point, height: Str, text: Str) -> Html {
  (x, y) = (centimetres(place.x), centimetres(place.y))
  "<text x='{x}' y='{y}' font-size='{height}'>{text}</text>"
}

fn svg_points(vertices: [Vertex]) -> Text {
  vertices.map(vertex => "{centimetres(vertex.place.x)},{centimetres(vertex.place.y)}").join(" ")
}
