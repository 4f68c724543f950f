// Seams and darts on edges that no piece has, as when one is removed or closed on other corners.
import server/scenarios { HostProcess, read_file, write_file }
import ./desks { Desk, erase, every_size, exported, on, outcomes, piece_keys, point_keys, shows }
import ./draft { Draft }
import ./export
import ./helpers { draft_of }
import ./sample
import ./terminals { on_machine, press, start, words_on }

// Back ends 10 higher at the side, at V.
fn shortened_skirt() -> Desk {
  var desk = Desk(sample.skirt())
  _ = on(edit desk, "Back", "kMn\t-10\rJNLVKpBack\r")
  desk
}

fn impossible(seam: Str, size: Str, edges: Str) -> Text {
  "{seam} is impossible in size {size}: it's on {edges}, which no piece has."
}

// The names of each exported piece's marks.
fn notches(desk: Desk) -> List<Text> {
  export.sheet(desk.state.pattern.value, 0).plots.map(plot => {
    "{plot.name}: {plot.notches.map(line => line[0].label).join(", ")}"
  })
}

const every_notch: List<Text> = [
  "Front: hip notch, side notch, waist notch",
  "Band: waist notch",
  "Back: hip notch, side notch",
]

test "a seam on an edge that no piece has is impossible, and holds up its notch" {
  var desk = shortened_skirt()
  if each(false, true) {
    desk = Desk(Draft.from_json(desk.state.pattern.draft.to_json()))
  }

  expect desk.problems() == every_size.map(size => impossible("Side", size, "LM"))
  expect (outcomes(desk, "Hip") + outcomes(desk, "Waist")).all(said => said.contains("agrees"))
  expect outcomes(desk, "side notch").all(said => said == "waiting for Side, which is impossible")
  for size in 0..5 { expect exported(desk, size) == "Band Back" }
}

test "a stray seam is measured again once it's moved to a piece's edge" {
  var desk = shortened_skirt()
  _ = on(edit desk, "Side", "\r\t\t\t{erase}LV\r")
  expect outcomes(desk, "Side")[0] == "36.12 to 26.17 with ease 0.00: MISMATCH, +9.95"
  expect notches(desk) == every_notch
}

test "a piece's seams are impossible from when it's removed until it's back" {
  var desk = Desk(sample.skirt())
  expect desk.problems().is_empty()
  expect shows(on(edit desk, "Back", "k"), "Removed Back.")
  seams = every_size.flat_map(size => {
    [impossible("Hip", size, "NL"), impossible("Side", size, "LM"), impossible("Waist", size, "JN")]
  })

  expect desk.problems() == seams + ["back dart is on JN, which no piece has."]
  expect exported(desk, 0) == ""

  _ = desk.press(each("u", "JNLMKpBack\r"))
  expect desk.problems().is_empty() and notches(desk).sorted() == every_notch.sorted()
}

test "a seam names each edge that no piece has, even where it's held up as well" {
  var desk = Desk(sample.skirt())
  _ = on(edit desk, "Q", "\r\t{erase}sqrt(110 - hip)\r")
  for piece in ["Front", "Back"] { _ = on(edit desk, piece, "k") }
  expect every_size.all(size => desk.problems().has(impossible("Waist", size, "AF and JN")))
}

test "a dart on an edge that no piece has is listed, is still drawn and stops no export" {
  var desk = Desk(Draft.blank())
  _ = desk.press("n\rAnwaist/4+3\rBn\t40\rAn\t40\rABCDpFront\rAn9\t12\rABEd3\rvtop\tsewn(AB)\r")
  _ = on(edit desk, "Front", "kAn15\rAFBCDpFront\r")
  expect desk.problems() == ["dart 1 is on AB, which no piece has."]
  expect outcomes(desk, "dart 1")[0] == "takes up 3.00" and outcomes(desk, "top")[0] == "16.00"
  expect exported(desk, 0) == "Front" and outcomes(desk, "Front")[0] == "cut from 22.00 by 43.00"

  _ = on(edit desk, "dart 1", "k")
  expect desk.problems().is_empty()
}

// Starts from the sample, less these steps.
fn start_without(names: [Str]) -> HostProcess {
  skirt = sample.skirt()
  write_file("c.json", draft_of(skirt.steps.filter(step => not names.has(step.name))).to_json())
  start("c.json")
}

test "an export mentions a seam on an edge that no piece has, once" with scenarios {
  (removed, pieces, warning) = each(
    (
      "Back",
      "Band, Back",
      "Front can't be exported. Side is impossible in size 8: it's on LM, which no piece has.",
    ),
    ("side notch", "Front, Band, Back", "Side is on LM, which no piece has."),
  )
  on_machine(() => {
    program = start_without(["Back", removed])
    press(program, "Mn\t-10\rJNLVKpBack\r\x1b[Ce", "Exported {pieces} to patterns/c-12.csv")
    expect words_on(program).contains(".svg. {warning} A-Z")
  })
}

test "an export that writes nothing still mentions each stray seam and dart" with scenarios {
  on_machine(() => {
    program = start_without(["Back"])
    press(program, "e", "Front can't be exported.")
    warnings = [
      "Hip is impossible in size 8: it's on NL, which no piece has.",
      "back dart is on JN, which no piece has.",
      "Side is on LM, which no piece has.",
      "Waist is on JN, which no piece has.",
    ]
    expect words_on(program).contains(warnings.join(" ")) and read_file("patterns/c-8.csv") is none
  })
}

test "an export mentions a dart that none of its pieces has" with scenarios {
  on_machine(() => {
    program = start("c.json")
    keys = piece_keys("Front", "0,0 15,0 19,0 19,40 0,40") + "n9\t12\rAClACFd3\re"
    press(program, keys, "Exported Front")
    expect words_on(program).contains(".svg. dart 1 is on AC, which no piece has. A-Z")
  })
}

test "an export with no piece yet still mentions a dart" with scenarios {
  on_machine(() => {
    program = start("c.json")
    press(program, point_keys("0,0 19,0 19,40 0,40 9,12") + "ABlABEd3\re", "no piece to export")
    expect words_on(program)
      .contains("There's no piece to export yet. dart 1 is on AB, which no piece has. A-Z")
  })
}

test "an export mentions a stray dart even if it's also the reason for holding a piece back"
    with scenarios {
  on_machine(() => {
    program = start("c.json")
    keys = piece_keys("Front", "0,0 19,0 19,40 0,40") + "n15\t9\rAClACEd-1\rABasewn(AC) / 40\re"
    press(program, keys, "Front can't be exported.")
    expect words_on(program)
      .contains("its intake is negative. dart 1 is on AC, which no piece has. A-Z")
  })
}
