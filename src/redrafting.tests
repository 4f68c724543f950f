// Seams and darts that are left behind when a piece is removed, or closed again on other corners.
import ./desks { Desk, erase, every_size, exported, on, outcomes, shows }
import ./draft { Draft }
import ./export
import ./sample

// Back ends 10 higher at the side, at V.
fn shortened_skirt() -> Desk {
  var desk = Desk(sample.skirt())
  _ = on(edit desk, "Back", "kMn\t-10\rJNLVKpBack\r")
  desk
}

fn impossible(seam: Str, size: Str, edges: Str) -> Text {
  "{seam} is impossible in size {size}: it's on {edges}, which no piece has."
}

// The names of each exported piece's marks.
fn notches(desk: Desk) -> List<Text> {
  export.sheet(desk.state.pattern.value, 0).plots.map(plot => {
    "{plot.name}: {plot.notches.map(line => line[0].label).join(", ")}"
  })
}

const every_notch: List<Text> = [
  "Front: hip notch, side notch, waist notch",
  "Band: waist notch",
  "Back: hip notch, side notch",
]

test "a seam on an edge that no piece has is impossible, and holds up its notch" {
  var desk = shortened_skirt()
  if each(false, true) {
    desk = Desk(Draft.from_json(desk.state.pattern.draft.to_json()))
  }

  expect desk.state.pattern.problems() == every_size.map(size => impossible("Side", size, "LM"))
  expect (outcomes(desk, "Hip") + outcomes(desk, "Waist")).all(said => said.contains("agrees"))
  expect outcomes(desk, "side notch").all(said => said == "waiting for Side, which is impossible")
  for size in 0..5 { expect exported(desk, size) == "Band Back" }
}

test "it's measured again once it's moved to the new edge" {
  var desk = shortened_skirt()
  _ = on(edit desk, "Side", "\r\t\t\t{erase}LV\r")
  expect outcomes(desk, "Side")[0] == "36.12 to 26.17 with ease 0.00: MISMATCH, +9.95"
  expect notches(desk) == every_notch
}

test "a piece's seams are impossible from when it's removed until it's back" {
  var desk = Desk(sample.skirt())
  expect desk.state.pattern.problems().is_empty()
  expect shows(on(edit desk, "Back", "k"), "Removed Back.")
  seams = every_size.flat_map(size => {
    [impossible("Hip", size, "NL"), impossible("Side", size, "LM"), impossible("Waist", size, "JN")]
  })

  expect desk.state.pattern.problems() == seams + ["back dart is on JN, which no piece has."]
  expect exported(desk, 0) == ""

  _ = desk.press(each("u", "JNLMKpBack\r"))
  expect desk.state.pattern.problems().is_empty() and notches(desk).sorted() == every_notch.sorted()
}

test "a seam names each edge that no piece has, even where it's held up as well" {
  var desk = Desk(sample.skirt())
  _ = on(edit desk, "Q", "\r\t{erase}sqrt(110 - hip)\r")
  for piece in ["Front", "Back"] { _ = on(edit desk, piece, "k") }
  expect every_size.all(
    size => desk.state.pattern.problems().has(impossible("Waist", size, "AF and JN"))
  )
}

test "a dart on an edge that no piece has is listed, is still drawn and stops no export" {
  var desk = Desk(Draft.blank())
  _ = desk.press("n\rAnwaist/4+3\rBn\t40\rAn\t40\rABCDpFront\rAn9\t12\rABEd3\rvtop\tsewn(AB)\r")
  _ = on(edit desk, "Front", "kAn15\rAFBCDpFront\r")
  expect desk.state.pattern.problems() == ["dart 1 is on AB, which no piece has."]
  expect outcomes(desk, "dart 1")[0] == "takes up 3.00" and outcomes(desk, "top")[0] == "16.00"
  expect exported(desk, 0) == "Front" and outcomes(desk, "Front")[0] == "cut from 22.00 by 43.00"

  _ = on(edit desk, "dart 1", "k")
  expect desk.state.pattern.problems().is_empty()
}
