// Slits that are too narrow, and openings that are closed off. Random ones are checked against
// plain models that share no measuring with the program. folds.tests has those that are against a
// fold.
import random
import server/scenarios { read_file }
import ./desks { erase, every_size, piece_keys }
import ./drawing
import ./geometry { Point, point }
import ./helpers { draft_of }
import ./outlines {
  MeantSide, Outline, closed_off, dart_to, named_sides, placed_anyhow, reason_against,
  sides_through,
}
import ./polygons
import ./rulers { written }
import ./terminals { check, no_problem, on_machine, press, problems_by_size, start, table_in }

// A back with a slit that's 10 deep, from 14 across to `far_side`.
fn slit_keys(far_side: Str) -> Text {
  piece_keys("Back", "0,0 14,0 14,10 {far_side},10 {far_side},0 30,0 30,40 0,40")
}

fn too_narrow(size: Str) -> Text {
  "Back is impossible in size {size}: BC and DE are too close for their allowances."
}

test "a slit that's narrower than its allowances is named, and isn't exported" with scenarios {
  allowances = each("", "BCa0.6\r")
  on_machine(() => {
    program = start("c.json")
    press(program, slit_keys("16") + allowances + "e", "Back can't be exported.")
    expect problems_by_size(program) == every_size.map(size => too_narrow(size))
    expect read_file("patterns/c-8.csv") is none and read_file("patterns/c-8.svg") is none
  })
}

test "a slit that has room for its allowances is exported" with scenarios {
  on_machine(() => {
    program = start("c.json")
    press(program, slit_keys("16") + "BCa0.6\rDEa0.6\re", "Exported Back")
    check(program, no_problem)
    expect written(table_in("patterns/c-8.csv").line("cut"))
      .contains(" 14.6,-1.5 14.6,8.5 15.4,8.5 15.4,-1.5 ")

    press(program, "BCa{erase}1\rDEa{erase}1\re", "Exported Back")
    check(program, no_problem)
  })
}

test "a slit that's too narrow in some sizes is exported in none" with scenarios {
  on_machine(() => {
    program = start("c.json")
    program.type_text(slit_keys("14+waist/24"))
    expect problems_by_size(program) == [too_narrow("8"), too_narrow("Ada")]
    for size in every_size {
      press(program, "e", "Back can't be exported.")
      expect read_file("patterns/c-{size}.csv") is none
      program.type_text("\x1b[C")
    }
  })
}

test "the two edges of a sharp V share their cloth" with scenarios {
  on_machine(() => {
    program = start("c.json")
    press(program, piece_keys("Back", "0,0 12,0 15,15 18,0 30,0 30,40 0,40") + "e", "Exported Back")
    check(program, no_problem)
    expect written(table_in("patterns/c-8.csv").line("cut")).contains(" 15,7.35 ")
  })
}

test "a keyhole that its allowances close off is named, and isn't exported" with scenarios {
  // The second is behind a gap that's exactly wide enough, which stays uncut.
  top = each("14,0 7,7 15,15 23,7 16,0", "14,0 14,3 9,9 22,9 17,3 17,0")
  on_machine(() => {
    program = start("c.json")
    press(program, piece_keys("Back", "0,0 {top} 30,0 30,40 0,40") + "e", "Back can't be exported.")
    expect problems_by_size(program) == every_size.map(size => {
      "Back is impossible in size {size}: its allowances close off an opening."
    })

    expect read_file("patterns/c-8.csv") is none and read_file("patterns/c-8.svg") is none
  })
}

// A side of a piece on a grid, which runs clockwise. Its numbers are whole half centimetres, so the
// model is exact.
data Wall { start: Point, end: Point, allowance: F64 }

fn Wall.outward(self) -> Point {
  point(@end.y - @start.y, @start.x - @end.x) / (@end - @start).length()
}

fn random_grid_lines(edit rng: random.Rng) -> List<F64> {
  var lines: List<F64> = [0.0]
  for i in 0..5 { lines.push(lines[i] + F64(rng.between(1, 7))) }
  lines
}

// Tunnels into a block of five cells by five. It's none if what's left isn't one simple outline.
fn tunnelled(edit rng: random.Rng) -> List<Wall>? {
  var cells = Set.of(List.filled_by(25, i => (i % 5, i / 5))), here = (rng.between(1, 3), 0)
  for _ in 0..rng.between(1, 10) {
    cells.swap_remove(here)
    step = [(0, 1), (0, 1), (1, 0), (-1, 0), (0, -1)][rng.below(5)]
    here = (here.0 + step.0, here.1 + step.1)
  }

  var onward = Map<(Int, Int), (Int, Int)>()
  for (x, y) in cells {
    corners = [(x, y), (x + 1, y), (x + 1, y + 1), (x, y + 1)]
    for i, neighbour in [(x, y - 1), (x + 1, y), (x, y + 1), (x - 1, y)] {
      if cells.has(neighbour) { continue }
      if onward.has(corners[i]) { return none }
      onward[corners[i]] = corners[(i + 1) % 4]
    }
  }

  (xs, ys) = (random_grid_lines(edit rng), random_grid_lines(edit rng))
  (usual, other) = (F64(rng.below(4)), F64(rng.below(6)))
  var walls = List<Wall>(), from = onward.keys()[0]
  while onward.swap_remove(from) is some(to) {
    allowance = if rng.chance(0.8) { usual } else { other }
    walls.push(Wall {
      start: point(xs[from.0], ys[from.1]),
      end: point(xs[to.0], ys[to.1]),
      allowance,
    })

    from = to
  }

  if onward.is_empty() { walls } else { none }
}

// The pairs of walls that face each other across less than their allowances.
fn narrow_pairs(walls: [Wall]) -> List<List<Int>> {
  var pairs = List<List<Int>>()
  for i, wall in walls {
    for cells in 1..=10 {
      shift = wall.outward() * F64(cells)
      j = walls.find_where(
        other => other.start == wall.end + shift and other.end == wall.start + shift
      ) else continue
      if F64(cells) < wall.allowance + walls[j].allowance { pairs.push([min(i, j), max(i, j)]) }
      break
    }
  }

  pairs
}

// The box between two opposite corners, as the half-centimetre squares that it covers.
fn squares_between(a: Point, b: Point) -> List<(Int, Int)> {
  (low, high) = (whole(a.min(b)), whole(a.max(b)))
  var squares = List<(Int, Int)>()
  for x in low.0..high.0 {
    for y in low.1..high.1 { squares.push((x, y)) }
  }

  squares
}

fn whole(place: Point) -> (Int, Int) {
  (place.x.to_int() else panic("it's small"), place.y.to_int() else panic("it's small"))
}

// Whether some square is off the piece and its allowances, and yet can't be reached from outside.
fn has_shut_in_square(walls: [Wall]) -> Bool {
  var bare = Set.of(squares_between(point(-6.0, -6.0), point(41.0, 41.0)))
  for i, wall in walls {
    next = walls[(i + 1) % walls.size]
    rim = wall.end + wall.outward() * wall.allowance
    for square in squares_between(wall.start, rim) { bare.swap_remove(square) }
    if wall.outward().cross(next.outward()) > 0.0 {
      mitre = rim + next.outward() * next.allowance
      for square in squares_between(wall.end, mitre) { bare.swap_remove(square) }
    }
  }

  // A square is on the piece if there's an odd number of walls to its left.
  uprights = walls.filter(wall => wall.start.x == wall.end.x)
  bare.retain(((x, y)) => {
    uprights.count(
      wall => wall.start.x <= F64(x) and (wall.start.y <= F64(y)) != (wall.end.y <= F64(y))
    ) % 2 == 0
  })

  var reached: List<(Int, Int)> = [(-6, -6)]
  while reached.pop() is some((x, y)) {
    if bare.swap_remove((x, y)) { reached += [(x - 1, y), (x + 1, y), (x, y - 1), (x, y + 1)] }
  }

  not bare.is_empty()
}

fn outline_of(walls: [Wall], edit rng: random.Rng) -> Outline {
  sides = List.filled_by(walls.size, i => MeantSide {
    corner: "A{i}",
    start: walls[i].start / 2.0,
    end: walls[i].end / 2.0,
    bow: 0.0,
    allowance: walls[i].allowance / 2.0,
    darts: [],
  })

  placed_anyhow(sides, edit rng)
}

test "a piece on a grid is impossible just when a slit is too narrow or a square is shut in" (
  seed: u64,
) {
  var rng = random.new(seed)
  for _ in 0..5 {
    walls = tunnelled(edit rng) else continue
    outline = outline_of(walls, edit rng)
    (reason, pairs) = (reason_against(outline, edit rng), narrow_pairs(walls))
    if pairs.is_empty() {
      expect reason == if has_shut_in_square(walls) { copy closed_off } else { none }
    } else {
      expect pairs.has(named_sides(outline, reason else ""))
    }
  }
}

// A panel with an inlet in its top edge, which has up to four sides, straight or curved.
fn random_inlet(edit rng: random.Rng) -> Outline {
  var inner =
    List.filled_by(rng.below(4), _ => point(10.0 + 10.0 * rng.float(), 12.0 * rng.float()))
  inner.sort_by(place => (place.x - 15.0).atan2(place.y))
  half = 0.2 + 3.0 * rng.float()
  corners = [point(0.0, 0.0), point(15.0 - half, 0.0)][..]
    + inner
    + [point(15.0 + half, 2.0 * rng.float()), point(30.0, 0.0), point(15.0, 60.0)]
  sides = List.filled_by(corners.size, i => {
    can_bow = 1 <= i <= inner.size + 1 and rng.chance(0.5)
    MeantSide {
      corner: "A{i}",
      start: corners[i],
      end: corners[(i + 1) % corners.size],
      bow: if inner.is_empty() and i == 1 {
        -8.0 * rng.float()
      } else if can_bow {
        4.0 * rng.float() - 2.0
      } else {
        0.0
      },
      allowance: F64(rng.below(5)) / 2.0,
      darts: [],
    }
  })

  placed_anyhow(sides, edit rng)
}

fn MeantSide.points(self, count: Int) -> List<Point> {
  List.filled_by(count + 1, i => @place(F64(i) / F64(count)))
}

// Returns the first of the paths that lies this way from a place on one, and how far off it is. The
// path is -1 if there's none, or if it's met from inside the piece.
fn first_met(paths: [List<Point>], own: Int, from: Point, way: Point, outward: F64) -> (Int, F64) {
  var nearest = (-1, F64.infinity())
  for at, path in paths {
    least = if at == own { 0.01 } else { 0.0 }
    for i in 1..path.size {
      (a, b) = (way.cross(path[i - 1] - from), way.cross(path[i] - from))
      if (a > 0.0) == (b > 0.0) { continue }
      gap = (path[i - 1].mix(path[i], a / (a - b)) - from).dot(way)
      if least < gap < nearest.1 {
        nearest = (if (a - b) * outward > 0.0 { at } else { -1 }, gap)
      }
    }
  }

  nearest
}

// The allowances of two sides together, or 0 if they share a corner.
fn room_needed(outline: Outline, i: Int, j: Int) -> F64 {
  if j < 0 or (i - j).abs() == 1 or (i - j).abs() == outline.sides.size - 1 { return 0.0 }
  (outline.sides[i].allowance else 0.0) + (outline.sides[j].allowance else 0.0)
}

// A curve is drawn in straight parts, so its gap has to be too narrow a little to each side too.
fn has_narrow_gap(outline: Outline) -> Bool {
  paths = outline.sides.map(side => side.points(if side.bow == 0.0 { 1 } else { 100 }))
  for i, side in outline.sides {
    for step in 0..30 {
      fraction = (F64(step) + 0.5) / 30.0
      out = side.normal(fraction) * outline.outward()
      tilts: List<F64> = if side.bow == 0.0 { [0.0] } else { [0.0, -0.2, 0.2] }
      is_narrow = tilts.all(tilt => {
        way = (out + point(out.y, -out.x) * tilt).normalize_or_zero()
        (j, gap) = first_met(paths, i, side.place(fraction), way, outline.outward())
        gap < room_needed(outline, i, j) - 0.03
      })

      if is_narrow { return true }
    }
  }

  false
}

test "no piece is drawn with too narrow a gap, however its edges slant or curve" (seed: u64) {
  var rng = random.new(seed)
  for _ in 0..5 {
    outline = random_inlet(edit rng)
    reason = reason_against(outline, edit rng) else {
      expect not has_narrow_gap(outline)
      continue
    }

    if reason == "its outline crosses itself" or reason == closed_off { continue }

    // The edges that it names are that close, and only a curve can face itself.
    named = named_sides(outline, reason)
    if named is [i, j] {
      (first, second) = (outline.sides[i].points(200), outline.sides[j].points(200))
      room = room_needed(outline, i, j)
      expect room > 0.0 and first.any(a => second.any(b => (a - b).length() < room + 0.1))
    } else {
      expect named is [only] and outline.sides[only].bow != 0.0
    }
  }
}

// Whether the place is clear of the piece and of its allowances, however they're mitred.
fn is_bare(outline: Outline, paths: [List<Point>], place: Point) -> Bool {
  ring = paths.flat_map(path => path[1..])
  not polygons.encloses(ring, place) and every i, side in outline.sides {
    width = side.allowance else 0.0
    mitre = 2.3 * max(width, outline.sides[(i + 1) % paths.size].allowance else 0.0)
    (place - side.end).length() > mitre + 0.1
      and paths[i].all(each => (place - each).length() > width + 0.2)
  }
}

test "the cutting line goes into every opening of a piece that's drawn" (seed: u64) {
  var rng = random.new(seed)
  for _ in 0..5 {
    outline = random_inlet(edit rng)
    source = draft_of(outline.to_steps(edit rng))
    drawn = drawing.draw(source, source.chart.sizes[0])
    shape = drawn.pieces.get(outline.name) else continue
    paths = outline.sides.map(side => side.points(60))
    inlet = paths[1..paths.size - 3].flat_map(path => path)
    for _ in 0..30 {
      place = inlet[rng.below(inlet.size)].mix(inlet[rng.below(inlet.size)], 0.5)
      if is_bare(outline, paths, place) { expect not polygons.encloses(shape.cutting, place) }
    }
  }
}

// A panel with a corner at each of these places along its top, and allowances of 1.5.
fn panel_with(top: [(F64, F64)]) -> List<MeantSide> {
  sides_through(top.map(((x, y)) => point(x, y)) + [point(30.0, 40.0), point(0.0, 40.0)])
}

test "a curve that faces itself is named" (seed: u64) {
  var rng = random.new(seed)
  var sides = panel_with([(0.0, 0.0), (13.0, 0.0), (17.0, 0.0), (30.0, 0.0)])
  sides[1].bow = -8.0
  outline = placed_anyhow(sides, edit rng)
  reason = reason_against(outline, edit rng) else ""
  expect reason.starts_with("two parts of") and named_sides(outline, reason) == [1]
}

test "a spike is measured to its very tip, wherever it points at a curve" (seed: u64) {
  var rng = random.new(seed)
  (gap, fraction) = (each(2.97, 3.03), 0.4 + 0.2 * rng.float())
  near_side = [(0.0, 0.0), (9.0, 0.0), (9.0, 20.0), (25.0, 20.0)]
  curve = MeantSide { ..panel_with(near_side)[1], bow: 3.0 }
  out = curve.normal(fraction)
  tip = curve.place(fraction) + out * gap
  base = tip + out * 9.0
  spike = [(base.x, base.y + 0.3), (tip.x, tip.y), (base.x, base.y - 0.3), (30.0, 0.0)]
  var sides = panel_with(near_side[..] + spike)
  sides[1] = curve
  outline = placed_anyhow(sides, edit rng)

  // With room for both allowances, the spike's mitre still reaches across.
  reason = reason_against(outline, edit rng) else ""
  expect if gap < 3.0 { reason.contains("too close") } else { reason == closed_off }
}

test "the peak of a dart needs room in a slit" (seed: u64) {
  var rng = random.new(seed)
  far = each(17.0, 18.0)
  var sides =
    panel_with([(0.0, 0.0), (14.0, 0.0), (14.0, 10.0), (far, 10.0), (far, 0.0), (30.0, 0.0)])
  sides[1].darts = dart_to(6.0, 5.0)
  outline = placed_anyhow(sides, edit rng)
  named = reason_against(outline, edit rng).map(reason => named_sides(outline, reason))
  expect if far == 17.0 { named == [1, 3] } else { named is none }
}

test "a dart's peak makes no slit with an edge that its own edge doesn't face" (seed: u64) {
  // A square neck, with one corner cut off and a blunt dart beside that.
  var rng = random.new(seed)
  var sides = panel_with([
    (0.0, 0.0),
    (9.0, 0.0),
    (9.0, 9.5),
    (9.5, 10.0),
    (21.0, 10.0),
    (21.0, 0.0),
    (30.0, 0.0),
  ])
  sides[3].darts = dart_to(10.7, 13.0)
  expect reason_against(placed_anyhow(sides, edit rng), edit rng) is none
}
