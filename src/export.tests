import random
import ./chart { Chart }
import ./desks { Desk, point_keys, svg }
import ./draft { Draft }
import ./helpers { at, draft_of, in_one_size, older_skirt, skirt_with }
import ./outlines { MeantDart, MeantSide, Outline, random_outline }
import ./rulers { gap_to, is_near, outside_by }
import ./sample
import ./steps
import ./tables { Table }
import ./wording

test "the band's points are as a tailor would work them out" {
  // In size 12 it's 37 by 7, with 1 above and below, 2 at the end and a fold on the left.
  // Its notch meets the side seam, after 22.03 of Front, less a dart of 2.5 and 0.5 of ease.
  lines =
    sheet(Pattern(sample.skirt()), 1).to_csv().lines().filter(line => line.starts_with("Band"))
  expect lines.join("\n") == """
    Band,cut,1,0.00,0.00,cut 1 on fold
    Band,cut,2,39.00,0.00,
    Band,cut,3,39.00,9.00,
    Band,cut,4,0.00,9.00,
    Band,cut,5,0.00,0.00,
    Band,stitch,1,0.00,8.00,R
    Band,stitch,2,37.00,8.00,S
    Band,stitch,3,37.00,1.00,T
    Band,stitch,4,0.00,1.00,U
    Band,stitch,5,0.00,8.00,R
    Band,fold,1,0.00,8.00,
    Band,fold,2,0.00,1.00,
    Band,notch,1,19.03,8.00,waist notch
    Band,notch,2,19.03,9.00,waist notch
    Band,grain,1,0.00,1.00,
    Band,grain,2,37.00,1.00,
    """
}

const older_table: [u8] = embed "fixtures/older_skirt-8.csv"

test "an older draft exports the table that it always did" {
  expect sheet(Pattern(older_skirt()), 0).to_csv().bytes == older_table
}

test "the sample's marks move none of its points" {
  size = each(0..5)
  (marked, plain) = (sheet(Pattern(sample.skirt()), size), sheet(Pattern(older_skirt()), size))
  expect marked.plots.map(plot => Plot { ..plot, notches: [], grain: none, count_label: none })
    == plain.plots
  expect marked.plots.map(plot => plot.notches.size) == [3, 2, 1]
  expect marked.plots.all(plot => plot.grain is not none and plot.count_label is not none)
}

fn expect_same_line(exported: [Point], drafted: [Point]) {
  for (places, ring) in [(exported, drafted), (drafted, exported)] {
    expect places.all(place => outside_by(ring, place).abs() < 0.03)
  }
}

test "the plotted lines are within 0.3 mm of the drafted ones" {
  (skirt, size, piece) = (Pattern(sample.skirt()), each(0..5), each("Front", "Back"))
  (plotted, shape) =
    (Table(sheet(skirt, size).to_csv()).of_piece(piece), skirt.finished(piece, size))
  corner = geometry.bounds(shape.cutting)?.low else panic("it has points")
  expect_same_line(plotted.line("cut"), shape.cutting.map(place => place - corner))
  expect_same_line(plotted.line("stitch"), shape.stitching.map(vertex => vertex.place - corner))
  expect plotted.line("stitch").size < 30
}

test "a piece that's impossible in another size is held back, and the rest are plotted" {
  notched = skirt_with(at("Q", "-0.5", "sqrt(110 - hip)", from: "O"))
  expect sheet(Pattern(notched), 0).plots.is_empty()

  // Without the waist's notch, the other pieces don't need Back's dart.
  exported = sheet(Pattern(notched.without_step(notched.steps.size - 1)), 0)
  expect exported.plots.map(plot => plot.name) == ["Front", "Band"]
  expect exported.held_back.map(held => (held.piece, held.cause.fault.step)) == [("Back", "Q")]
  expect not exported.to_csv().contains("Back") and not exported.to_svg().contains("Back")
}

test "the drawing is at full size, and names are escaped" {
  band = sheet(Pattern(older_skirt()), 1).plots[2]
  svg = Sheet { size: "<b>", plots: [band], held_back: [] }.to_svg()
  expect svg.contains(`width="43.00cm" height="20.00cm"`) and svg.contains("0 0 43.00 20.00")
  expect svg.contains("0.00,0.00 39.00,0.00 39.00,9.00") and not svg.contains("<b>")
}

// The README promises this much of the exported lines.
const slack = 0.03

// A random piece as it's meant to be in one size, laid over the table that's exported for it.
data Exported { meant: Outline, plotted: Table }

// These are the only reasons that a random piece can give for being held back.
const excuses: List<Text> = [
  "runs off",
  "overlaps",
  "points outside",
  "crosses",
  "past its fold",
  "behind its mouth",
  "too close",
  "close off an opening",
]

fn random_export(edit rng: random.Rng) -> Exported {
  standard = Chart.standard()
  for _ in 0..200 {
    outline = random_outline(edit rng, "A")
    (sizes, size) = (rng.sample(standard.sizes, 2), rng.below(2))
    exported =
      sheet(Pattern(Draft.of(Chart { ..standard, sizes }, outline.to_steps(edit rng))), size)
    if exported.held_back.first() is some(held) {
      expect excuses.any(excuse => wording.reason(held.cause.fault.reason).contains(excuse))
      continue
    }

    plotted = Table(exported.to_csv()).of_piece(outline.name)
    scale = F64(sizes[size].measured["waist"].units) / 6400.0
    shift = plotted.line("stitch")[0] - outline.sides[0].start * scale
    return Exported { meant: outline.moved(1.0, scale, shift), plotted }
  }

  panic("none of 200 random pieces was exported")
}

// The fractions of its side that a dart's mouth lies between.
fn Exported.mouth(self, side: MeantSide, dart: MeantDart) -> (F64, F64) {
  [first, second] = @plotted.labelled(dart.name) else panic("a mouth has two ends")
  (side.fraction_of(first), side.fraction_of(second))
}

// Places along a side where it's stitched, as fractions of it.
fn Exported.stitched(self, side: MeantSide) -> List<F64> {
  mouths = side.darts.map(dart => @mouth(side, dart))
  List
    .filled_by(20, i => (F64(i) + 0.5) / 20.0)
    .filter(fraction => not mouths.any(((from, to)) => from - 0.005 < fraction < to + 0.005))
}

test "any piece's stitching is exported as it was drafted" (seed: u64) {
  var rng = random.new(seed)
  exported = random_export(edit rng)
  (sides, plotted) = (exported.meant.sides, exported.plotted)
  (line, rows) = (plotted.line("stitch"), plotted.rows.filter(row => row.line == "stitch"))
  var labels = List<Text>()
  for side in sides {
    labels.push(side.corner)
    expect plotted.labelled(side.corner).all(place => is_near(place, side.start, slack))
    expect exported.stitched(side).all(fraction => gap_to(line, side.place(fraction)) < slack)

    for dart in side.darts.sorted_by(each => side.fraction_of(plotted.labelled(each.name)[0])) {
      labels += [dart.name, "{dart.name} tip", dart.name]
      legs = plotted.labelled(dart.name).map(end => (end - dart.tip).length())
      (from, to) = exported.mouth(side, dart)
      expect is_near(plotted.labelled("{dart.name} tip")[0], dart.tip, slack)
      expect legs[0].is_near(legs[1], slack)
      expect side.length_between(from, to).is_near(dart.intake, slack)
    }
  }

  expect rows.map(row => row.label).filter(label => label != "") == labels + ["A0"]
  for row in rows.filter(row => not row.label.ends_with("tip")) {
    expect sides.any(side => is_near(row.place(), side.place(side.fraction_of(row.place())), slack))
  }
}

// How far a place lies past the piece's folds.
fn Exported.past_fold(self, place: Point) -> F64 {
  folds = @meant.sides.filter(side => side.allowance is none)
  beyond = folds.map(fold => (place - fold.start).dot(fold.left()) * @meant.outward())
  beyond.max_by(each => each) else -1.0
}

fn Exported.expect_cloth_at(self, place: Point) {
  expect outside_by(@plotted.line("cut"), place) < slack or @past_fold(place) > 0.0
}

// Pressed toward one end of its mouth, the dart lies under the edge there, and has to reach as far.
fn Exported.expect_pressed_dart_is_caught(self, side: MeantSide, dart: MeantDart, width: F64) {
  (along, out) = (side.chord().normalize_or_zero(), side.left() * @meant.outward())
  depth = (side.start - dart.tip).dot(out)

  // A cap is never higher than its mouth is wide, which is too low for a very blunt dart.
  if depth < dart.intake { return }
  for way in [1.0, -1.0] {
    end = dart.tip + out * depth + along * (way * dart.intake / 2.0)
    leg = (end - dart.tip).normalize_or_zero()
    for (beyond, above) in [(0.2, 0.0), (0.2, 1.0), (0.5, 0.0), (0.5, 0.5), (0.5, 1.0)] {
      over = along * (way * beyond * dart.intake) + out * (above * width)
      under = end + leg * (2.0 * over.dot(leg)) - over
      if (under - dart.tip).dot(along) * way >= 0.0 { @expect_cloth_at(under) }
    }
  }
}

fn expect_whole_allowances(seed: u64) {
  var rng = random.new(seed)
  exported = random_export(edit rng)
  var fold_ends = List<Point>(), farthest = slack
  for side in exported.meant.sides {
    width = side.allowance else 0.0
    for fraction in exported.stitched(side) {
      out = side.normal(fraction) * (exported.meant.outward() * width)
      for share in [0.0, 0.5, 1.0] { exported.expect_cloth_at(side.place(fraction) + out * share) }
    }

    if side.bow == 0.0 {
      for dart in side.darts { exported.expect_pressed_dart_is_caught(side, dart, width) }
    }

    if side.allowance is none {
      fold_ends += if exported.meant.outward() > 0.0 {
        [side.start, side.end]
      } else {
        [side.end, side.start]
      }
    }

    highest_cap = side.darts.map(dart => 1.2 * dart.intake).max_by(each => each) else 0.0
    farthest = max(farthest, 2.3 * width + highest_cap + slack)
  }

  folds = exported.plotted.line("fold")
  expect folds.size == fold_ends.size
  expect every i, end in fold_ends { is_near(folds[i], end, slack) }

  (cut, stitching) = (exported.plotted.line("cut"), exported.plotted.line("stitch"))
  expect cut.all(place => exported.past_fold(place) < slack and gap_to(stitching, place) < farthest)
  corner = geometry.bounds(cut)?.low else panic("it has points")
  expect cut.first() == cut.last() and is_near(corner, point(0.0, 0.0), slack)
}

test "any piece is exported with its allowances whole, and no cloth past a fold" (seed: u64) {
  expect_whole_allowances(seed)
}

test "allowances are exported whole when thinning and rounding all go the same way" {
  expect_whole_allowances(11987549338073984270)
}

// Returns what's between each `opening` and the next `closing`.
fn texts_between(text: Str, opening: Str, closing: Str) -> List<Text> {
  text.split_text(opening).map(part => copy part.cut_text(closing).0)[1..].map(part => copy part)
}

fn point_in(pair: Str, separator: Str) -> Point {
  [x, y] =
    pair.split_text(separator).filter_map(number => number.to_float()) else panic("it's a pair")
  point(x, y)
}

test "the drawing labels each corner once, and no dart" {
  var desk = Desk(Draft.blank())
  _ = desk.press(point_keys("0,0 19,0 19,40 0,40 9,12") + "ABlABEd3\rABCDpFront\rDAafold\r")
  texts = texts_between(svg(desk), "<text ", "</text>").map(text => copy text.cut('>').1 else "")
  expect texts == ["5 cm square", "fold", "B", "C", "D", "A", "Front, size 8"]
}

test "the drawing has the table's points, with each piece on the page and clear of the last" (
  seed: u64,
) {
  var rng = random.new(seed), list = List<steps.Step>()
  for letter in "A B C D E F".words() {
    list += random_outline(edit rng, letter).to_steps(edit rng)
  }

  exported = sheet(Pattern(in_one_size(list)), 0)
  (plotted, svg) = (Table(exported.to_csv()), exported.to_svg())
  page = texts_between(svg, `viewBox="0 0 `, `"`)[0]
  (width, height) = page.cut(' ')
  expect svg.contains(`width="` + "{width}cm\" height=\"{height else ""}cm\"")

  corners = texts_between(svg, "translate(", ")").map(pair => point_in(pair, " "))
  lines =
    texts_between(svg, `points="`, `"`).map(pairs => pairs.words().map(pair => point_in(pair, ",")))
  expect corners.size == exported.plots.size and lines.size == 2 * corners.size

  var bottom = 7.0  // The test square ends here.
  for i, plot in exported.plots {
    expect lines[2 * i] == plotted.of_piece(plot.name).line("cut")
    expect lines[2 * i + 1] == plotted.of_piece(plot.name).line("stitch")
    cloth =
      geometry.bounds(lines[2 * i].map(place => place + corners[i])) else panic("it has points")
    expect cloth.low.x > 0.0 and cloth.low.y > bottom
    expect cloth.high.x < point_in(page, " ").x and cloth.high.y < point_in(page, " ").y
    bottom = cloth.high.y
  }
}

// How much of the page is left from where each piece's title starts, in heights of its type.
fn room_for_titles(svg: Str) -> List<F64> {
  page = point_in(texts_between(svg, `viewBox="0 0 `, `"`)[0], " ")
  texts_between(svg, "translate(", "font-size='1.2'").map(group => {
    start = texts_between(group, "<text x='", "'").last()?.to_float() else panic("it has a title")
    (page.x - point_in(group.cut(')').0, " ").x - start) / 1.2
  })
}

fn strip_named(name: Str, width: Int) -> Sheet {
  corners = [at("A", "0", "0"), at("B", "{width}", "0"), at("C", "0", "30")]
  edges = [
    helpers.line("AB"),
    helpers.line("BC"),
    helpers.line("CA"),
    helpers.piece(name, "AB BC CA"),
  ]
  sheet(Pattern(draft_of(corners[..] + edges)), 1)
}

test "a narrow piece's size isn't cut off by the edge of the page" {
  // Ordinary type is about half as wide as it's high.
  expect room_for_titles(strip_named("Placket", 3).to_svg())[0]
    >= 0.5 * F64("Placket, size 12".size)
}

test "no title is cut off, even in letters that are as wide as they're high" (
  letters: u8,
  width: u8,
) {
  name = each("W", "襟").repeat(1 + Int(letters) % 60) + "s"
  room = room_for_titles(strip_named(name, 1 + Int(width)).to_svg())[0]
  expect room >= F64("{name}, size 12".char_count())
}
