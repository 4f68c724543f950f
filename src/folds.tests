// What a fold may be, what may lie along it, and slits and openings that are against it.
import random
import server/scenarios { read_file }
import ./desks { Desk, every_size, exported, outcomes, piece_keys, shows }
import ./draft { Draft }
import ./geometry { point }
import ./outlines {
  MeantSide, closed_off, dart_to, named_sides, opened_out, placed_anyhow, reason_against,
  sides_through,
}
import ./panels { add_dart, borders_of, panel }
import ./pieces { shape }
import ./refusal { Refusal }
import ./rulers { written }
import ./terminals { check, no_problem, on_machine, press, start, table_in }

test "no cloth lies past a fold, even where an edge meets it at a slant" {
  corners = [(0, 0), (20, -9), (20, 39), (0, 30)]
  var borders = borders_of(if each(true, false) { corners.reversed() } else { copy corners })
  borders[3].allowance = none
  expect geometry.bounds(shape(borders).cutting)?.low.x == 0.0 and shape(borders).folds.size == 1
}

test "a fold has to be straight, with the piece on one side" {
  var darted = panel(), ell = borders_of([(0, 0), (4, 0), (4, 4), (9, 4), (9, 9), (0, 9)])
  add_dart(edit darted[0], 5.0, 10.0)
  darted[0].allowance = none
  ell[1].allowance = none
  expect shape(darted) fails Refusal { .. }
  expect shape(ell) fails Refusal { message: "it reaches past its fold, edge 1" }
}

test "an edge along a fold makes its piece impossible until it's given 0 or fold" {
  var desk = Desk(Draft.blank())
  screen = desk.press(piece_keys("Back", "0,0 15,0 15,40 0,40 0,10") + "DEafold\r")
  reason = "EA lies along a fold, so give it an allowance of 0 or fold"
  expect shows(screen, "Back is impossible in size 8: EA lies along a fold")
  expect desk.problems()
    == ["8", "12", "16", "20", "Ada"].map(size => "Back is impossible in size {size}: {reason}.")
  expect exported(desk, 0) == ""

  _ = desk.press("EAa{each("0", "fold")}\r")
  expect outcomes(desk, "Back").all(said => said == "cut from 16.50 by 43.00")
  expect exported(desk, 0) == "Back"
}

test "a V-neck on a fold is exported" {
  var desk = Desk(Draft.blank())
  _ = desk.press(piece_keys("Back", "0,15 3,0 15,0 15,40 0,40") + "EAafold\r")
  expect desk.problems().is_empty() and exported(desk, 0) == "Back"
}

// A back whose last edge is a fold.
fn folded_keys(corners: Str) -> Text {
  piece_keys("Back", corners) + "{Char(u8(corners.words().count() - 1) + 'A')}Aafold\r"
}

test "half a slit against a fold is judged with its mirror image" with scenarios {
  on_machine(() => {
    program = start("c.json")
    press(program, folded_keys("0,10 1,10 1,0 15,0 15,40 0,40") + "e", "Back can't be exported.")
    expect read_file("patterns/c-8.csv") is none
    for size in every_size {
      check(program, "Back is impossible in size {size}: BC and its mirror image are too close")
    }

    press(program, "BCa1\re", "Exported Back")
    check(program, no_problem)
    expect written(table_in("patterns/c-8.csv").line("cut"))
      == "0,-11.5 16.5,-11.5 16.5,31.5 0,31.5 0,-11.5"
  })
}

test "a V-neck on a fold shares its cloth with its mirror image" with scenarios {
  on_machine(() => {
    program = start("c.json")
    press(program, folded_keys("0,15 3,0 15,0 15,40 0,40") + "e", "Exported Back")
    check(program, no_problem)
    expect written(table_in("patterns/c-8.csv").line("cut"))
      == "0,-7.65 1.77,-16.5 16.5,-16.5 16.5,26.5 0,26.5 0,-7.65"
  })
}

// Half a panel, whose last side is a fold. Half an inlet runs up from that, with up to four sides.
// It has no darts, since one near the fold may get another peak in the whole panel.
fn random_half(edit rng: random.Rng) -> List<MeantSide> {
  var inner = List.filled_by(rng.below(4), _ => point(0.2 + 6.0 * rng.float(), 14.0 * rng.float()))
  inner.sort_by(place => -place.y)
  neck = point(0.2 + 3.0 * rng.float(), -1.0)
  outer = [neck, point(20.0, -1.0 - 3.0 * rng.float()), point(20.0, 40.0), point(0.0, 40.0)]
  var sides = sides_through([point(0.0, 12.0)][..] + inner + outer)
  for edit side in sides { side.allowance = F64(rng.below(5)) / 2.0 }
  for edit side in sides[..inner.size + 1] {
    if rng.chance(0.4) { side.bow = side.chord().length() * (0.4 * rng.float() - 0.2) }
  }

  sides[sides.size - 1].allowance = none
  sides
}

test "half a piece on a fold has a narrow slit or a closed opening just when the whole one does" (
  seed: u64,
) {
  var rng = random.new(seed)
  for _ in 0..5 {
    sides = random_half(edit rng)
    half = reason_against(placed_anyhow(sides, edit rng), edit rng) else ""
    whole = reason_against(placed_anyhow(opened_out(sides), edit rng), edit rng) else ""
    if whole == "its outline crosses itself" {
      expect half != ""
    } else if whole.contains("too close") {
      expect half.contains("too close")
    } else {
      expect half == whole
    }
  }
}

// Half a panel whose last side is a fold. Its corners run up from that, through these places.
fn half_with(inlet: [(F64, F64)]) -> List<MeantSide> {
  outer = [point(20.0, 0.0), point(20.0, 40.0), point(0.0, 40.0)]
  var sides = sides_through(inlet.map(((x, y)) => point(x, y)) + outer)
  sides[sides.size - 1].allowance = none
  sides
}

test "a keyhole against a fold is closed off once an allowance reaches the fold" (seed: u64) {
  var rng = random.new(seed)
  neck = each(1.5, 1.51)
  sides = half_with([(0.0, 12.0), (6.0, 12.0), (neck, 3.0), (neck, 0.0)])
  reason = reason_against(placed_anyhow(sides, edit rng), edit rng)
  expect if neck == 1.5 { reason == closed_off } else { reason is none }
}

test "the peak of a dart needs room in a slit against a fold" (seed: u64) {
  var rng = random.new(seed)
  wall = each(1.5, 2.5)
  var sides = half_with([(0.0, 10.0), (wall, 10.0), (wall, 0.0)])
  sides[1].darts = dart_to(wall + 8.0, 5.0)
  outline = placed_anyhow(sides, edit rng)
  named = reason_against(outline, edit rng).map(reason => named_sides(outline, reason))
  expect if wall == 1.5 { named == [1] } else { named is none }
}

test "a hole between two folds is drawn unless it's too narrow" (seed: u64) {
  var rng = random.new(seed)
  wall = each(1.0, 4.0)
  var sides = half_with([(0.0, 20.0), (wall, 20.0), (wall, 10.0), (0.0, 10.0), (0.0, 0.0)])
  sides[3].allowance = none
  outline = placed_anyhow(sides, edit rng)
  named = reason_against(outline, edit rng).map(reason => named_sides(outline, reason))
  expect if wall == 1.0 { named == [1] } else { named is none }
}

test "an edge that carries straight on from a fold makes no slit" (seed: u64) {
  var rng = random.new(seed)
  var sides = half_with([(0.0, 10.0), (0.0, 0.0)])
  sides[0].allowance = each(none, some(0.0))
  expect reason_against(placed_anyhow(sides, edit rng), edit rng) is none
}

test "an edge within 0.02 mm of a fold's line is named if it has an allowance" (seed: u64) {
  var rng = random.new(seed)
  (aside, bow) = each((0.0, 0.0), (0.002, 0.0), (-0.002, 0.0), (0.0, -0.002))
  var sides = half_with([(0.0, 10.0), (aside, 0.0)])
  sides[0].bow = bow
  sides[0].allowance = if rng.chance(0.5) { 1.5 } else { 0.01 }

  // A second fold, across the hem, has no edge along it.
  if rng.chance(0.5) { sides[3].allowance = none }
  outline = placed_anyhow(sides, edit rng)
  reason = reason_against(outline, edit rng) else ""
  expect reason.contains("lies along a fold") and named_sides(outline, reason) == [0]
}

test "an edge that leaves a fold's line by over 0.02 mm keeps its allowance" (seed: u64) {
  var rng = random.new(seed)
  (aside, bow) = each((0.0021, 0.0), (3.0, 0.0), (0.0, -0.0021), (0.0, -3.0))
  var sides = half_with([(0.0, 10.0), (aside, 0.0)])
  sides[0].bow = bow
  sides[1].allowance = 0.0
  reason = reason_against(placed_anyhow(sides, edit rng), edit rng)
  expect if bow == -3.0 { reason == closed_off } else { reason is none }
}
