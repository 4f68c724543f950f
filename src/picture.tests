import ./helpers { at, draft_of, line, notch, piece, seam }
import ./sample

fn painted(source: Pattern, scene: Scene, size: (Int, Int) = (60, 24)) -> Text {
  var frame = Frame.new(size)
  paint(edit frame, source, scene)
  frame.text()
}

test "a line runs between its labelled points" {
  drawn = Pattern(draft_of([at("A", "0", "0"), at("B", "40", "0"), line("AB")]))
  expect painted(drawn, Scene { size: 0 }, (12, 11)).trim() == "A⠤⠤⠤⠤⠤⠤⠤⠤⠤B"
}

test "every point of the skirt is labelled, even on a small screen" {
  skirt = Pattern(sample.skirt())
  text = painted(skirt, Scene { size: each(0..5) }, (36, 16))
  expect skirt.names_of(:point).all(name => text.contains(name))
}

test "points in one place all get labels" {
  text = painted(Pattern(draft_of([at("A", "0", "0"), at("B1", "0", "0")])), Scene { size: 0 })
  expect text.trim() == "AB1"
}

test "a zoomed view follows the last pick" {
  text = painted(Pattern(sample.skirt()), Scene { size: 0, zoom: 3, picks: ["A", "K"] })
  expect text.contains("K") and not text.contains("A")
}

test "a screen with no room isn't overrun" {
  (columns, rows) = (each(0..3), each(0..3))
  text = painted(Pattern(sample.skirt()), Scene { size: 0, zoom: each(0, 5) }, (columns, rows))
  expect text.lines().all(row => row.char_count() <= columns)
}

fn square_with(more: [Step]) -> Pattern {
  corners = [at("A", "0", "0"), at("B", "40", "0"), at("C", "40", "40"), at("D", "0", "40")]
  Pattern(draft_of(corners[..] + "AB BC CD DA".words().map(line) + more))
}

test "both marks of a notch stand out from the stitching, and a zoomed view follows the first" {
  tube = square_with([
    piece("Tube", "AB BC CD DA"),
    seam("Side", "BC", "DA", "0"),
    notch("mark", "Side", "10"),
  ])
  expect painted(tube, Scene { size: 0 }, (16, 7)).lines() == [
    " A⠒⠒⠒⠒⠒⠒⠒⠒⠒⠒⠒⠒B",
    " ⢸            ⣇⡀",
    " ⢸            ⡇",
    " ⢸            ⡇",
    " ⢸            ⡇",
    "⠈⢹            ⡇",
    " D⠤⠤⠤⠤⠤⠤⠤⠤⠤⠤⠤⠤C",
  ]
  zoomed = Scene { size: 0, zoom: 3, selected: tube.draft.steps.last() }
  expect focus(tube.drawings[0], zoomed) == point(40.0, 10.0)
}

test "the grain is an arrow toward its second point" {
  var panel = piece("Panel", "AB BC CD DA")
  if edit panel.action is :piece(outline) { outline.grain = steps.Grain { from: "E", to: "F" } }
  grained = square_with([at("E", "20", "5"), at("F", "20", "35"), panel])
  expect painted(grained, Scene { size: 0 }, (16, 7)).lines() == [
    " A⠒⠒⠒⠒⠒⠒⠒⠒⠒⠒⠒⠒B",
    " ⢸      E     ⡇",
    " ⢸      ⡇     ⡇",
    " ⢸      ⡇     ⡇",
    " ⢸    ⠠⡀⡇⡄    ⡇",
    " ⢸     ⠱F     ⡇",
    " D⠤⠤⠤⠤⠤⠤⠤⠤⠤⠤⠤⠤C",
  ]
}
