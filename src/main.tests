// These tests run the real main on a simulated machine, with a terminal and a disk.
import sockets { FakeSignals }
import system { FakeDisk, FakeEnv, FakeLog, FakeStdin, FakeStdout }
import unix { FakeTerminal }
import extra/tui
import server/scenarios {
  HostProcess, becomes_true, main_host, read_file, run_command, set_disk_fault, start_command,
  write_file,
}
import ./desks { every_size, piece_keys }
import ./export
import ./geometry { Point, point }
import ./helpers { at, draft_of }
import ./pattern { Pattern }
import ./rulers { outside_by, written }
import ./tables { Table }

fn screen(program: HostProcess) -> Text {
  var pane = tui.Pane.new(80, 24, 0)
  _ = pane.push(program.terminal_output().bytes)
  pane.frame(0).text()
}

// Types the keys, and waits for the screen to show the text.
fn press(program: HostProcess, keys: Str, expected: Str) {
  program.type_text(keys)
  expect becomes_true(5s, () => screen(program).contains(expected))
}

fn start(arguments: Str) -> HostProcess {
  program = start_command(arguments, has_terminal: true)
  press(program, "", "Steps")
  program
}

fn saved_steps(path: Str) -> Text? {
  Draft.from_json(try read_file(path)).steps.map(step => step.name).join(" ")
}

test "a draft is saved, and opens as it was left" with scenarios {
  scenarios.run(main, autostart: false, () => {
    first = start("coat.json")
    press(first, "n\rAnhip / 4\r", "not saved")
    press(first, "w", "Saved coat.json.")
    first.type_text("q")
    expect first.wait_for_exit(5s) == 0
    press(start("coat.json --sample"), "", "from A, across hip / 4")
  })
}

test "with no file, it starts from the sample" with scenarios {
  scenarios.run(main, autostart: false, () => {
    press(start(""), "w", "Saved skirt.json.")
    expect Draft.from_json(read_file("skirt.json") else "") == sample.skirt()
  })
}

test "quitting asks about changes that aren't saved" with scenarios {
  (answer, kept) = each(("y", some("A")), ("n", none))
  scenarios.run(main, autostart: false, () => {
    program = start("coat.json")
    press(program, "n\rq", "Save before quitting?")
    program.type_text(answer)
    expect program.wait_for_exit(5s) == 0 and saved_steps("coat.json") == kept
  })
}

test "it doesn't quit if the save fails" with scenarios {
  scenarios.run(main, autostart: false, () => {
    program = start("coat.json")
    set_disk_fault(:full)
    press(program, "n\rqy", "Not saved:")
    set_disk_fault(:ok)
    press(program, "w", "Saved")
    expect saved_steps("coat.json") == "A"
  })
}

test "a save survives a power cut, and one that fails leaves a whole draft" with scenarios {
  good_syncs = each(0..3)
  scenarios.run(main, autostart: false, () => {
    program = start("coat.json")
    press(program, "n\rw", "Saved coat.json.")
    press(program, "n\r", "(not saved)")

    // A save syncs the file, and then its folder.
    set_disk_fault(:error_after(good_syncs), optional: true)
    is_confirmed = good_syncs == 2
    press(program, "w", if is_confirmed { "Saved coat.json." } else { "Not saved:" })
    expect screen(program).contains("(not saved)") != is_confirmed

    scenarios.power_loss()
    kept = saved_steps("coat.json")
    expect kept == "A B" or (kept == "A" and not is_confirmed)
  })
}

test "of two copies that save at once, the second asks first" with scenarios {
  scenarios.run(main, autostart: false, () => {
    copies = [start("coat.json"), start("coat.json")]
    copies[0].type_text("n\rw")
    copies[1].type_text("n\rn\rw")
    expect becomes_true(5s, () => copies.any(each => screen(each).contains("Overwrite it?")))
    (late, early) = if screen(copies[0]).contains("Overwrite it?") { (0, 1) } else { (1, 0) }
    expect saved_steps("coat.json") == ["A", "A B"][early]
    press(copies[late], "y", "Saved")
    expect saved_steps("coat.json") == ["A", "A B"][late]
  })
}

test "a file that isn't a draft is left alone" with scenarios {
  scenarios.run(main, autostart: false, () => {
    write_file("list.txt", "thread, pins")
    result = run_command("list.txt", has_terminal: true)
    expect result.exit_code == 1 and read_file("list.txt") == "thread, pins"
  })
}

test "it says so if there's no terminal" with scenarios {
  scenarios.run(main, autostart: false, () => {
    result = run_command("")
    expect result.exit_code == 1 and result.stderr.contains("can't use the terminal")
  })
}

test "Ctrl-C isn't a success" with scenarios {
  scenarios.run(main, autostart: false, () => {
    program = start("")
    program.type_text("\x03")
    expect program.wait_for_exit(5s) == 130
  })
}

test "the terminal is put back after q, and after SIGTERM"
    with Env = FakeEnv.new(),
      Fs, Disk, FileInfo, FileControl = FakeDisk.new(),
      Log = FakeLog.new(),
      Signals = FakeSignals.new(),
      Stdin = FakeStdin { input: [], stays_open: true },
      Stdout, Console = FakeStdout.new(),
      Terminal = FakeTerminal.new() {
  // If the key or the signal were lost, the program would rightly keep running.
  run_as_written()
  Stdin.after(1s, "q")
  expect main() == 0 and Terminal.mode is :normal

  Signals.after(1s, :term)
  _ = main()
  expect Terminal.mode is :normal and Signals.exit_signal == :term
}

test "work that's interrupted is rescued, and nothing is overwritten" with scenarios {
  by_signal = each(true, false)
  scenarios.run(main, autostart: false, () => {
    write_file("patterns/coat-rescued-1.json", "earlier")
    program = start("coat.json")
    press(program, "n\rwn\r", "(not saved)")
    if by_signal { program.signal(:term) } else { program.type_text("\x03") }
    _ = program.wait_for_exit(10s)
    expect saved_steps("coat.json") == "A" and saved_steps("patterns/coat-rescued-2.json") == "A B"
    expect read_file("patterns/coat-rescued-1.json") == "earlier"
  })
}

test "the size that's shown is exported" with scenarios {
  scenarios.run(main, autostart: false, () => {
    press(start("--out paper"), "\x1b[Ce", "Exported Front, Back, Band to paper/skirt-12.csv")
    expect (read_file("paper/skirt-12.csv") else "").contains("Band,stitch,2,37.00,8.00,S")
    expect (read_file("paper/skirt-12.svg") else "").contains("Band, size 12")
  })
}

test "a piece isn't exported until its impossible step is fixed" with scenarios {
  scenarios.run(main, autostart: false, () => {
    // Size 20 gets hips that are lower than its hem, and size 8 is exported.
    program = start("")
    press(program, "\x1b[D\x1b[Dm\t\t\x1570\r\x1b[C\x1b[Ce", "Exported Band to")
    expect screen(program).contains("Front can't be exported.")
    expect not (read_file("patterns/skirt-8.csv") else "Front").contains("Front")
    press(program, "ue", "Exported Front, Back, Band")
  })
}

test "with no piece to export, nothing is written" with scenarios {
  scenarios.run(main, autostart: false, () => {
    press(start("coat.json"), "e", "There's no piece to export yet.")
    expect read_file("patterns/coat-8.csv") is none
  })
}

// An exported table, measured from the corner A.
fn table_in(path: Str) -> Table {
  plotted = Table(read_file(path) else panic("it was exported"))
  plotted.measured_from(plotted.labelled("A")[0])
}

// Turns to the checks, waits for them to show the text, and turns back.
fn check(program: HostProcess, expected: Str) {
  press(program, "\t\t", "Checks, in cm")
  press(program, "", expected)
  press(program, "\t\t", "Steps")
}

const no_problem = "No step is impossible and no seam is out, in any size."

// A bodice front, with a shoulder dart to the bust point, G.
const bodice_keys =
  "n\t7.5\rAn7\t-7.5\rBn16\t5.5\rAn25\t14\rAn23\t35\rAn\t35\rAn9.5\t18\r" + "ABCDEFpFront\rBCGd4\r"

test "a bodice is exported with two darts to its bust point, and then with three" with scenarios {
  scenarios.run(main, autostart: false, () => {
    program = start("top.json")
    press(program, bodice_keys + "EFGd3\r", "takes up 3.00")
    check(program, no_problem)
    press(program, "e", "Exported Front")
    two = table_in("patterns/top-8.csv")
    expect [1, 2].all(n => written(two.labelled("dart {n} tip")) == "9.5,18")
    expect written(two.labelled("dart 2")) == "11,35 8,35"

    press(program, "DEGd3\r", "dart 3 in DE")
    check(program, no_problem)
    press(program, "e", "Exported Front")
    three = table_in("patterns/top-8.csv")
    expect [1, 2, 3].all(n => written(three.labelled("dart {n} tip")) == "9.5,18")
  })
}

test "tips at two points that are in one place are as good as one point" with scenarios {
  scenarios.run(main, autostart: false, () => {
    press(start("one.json"), bodice_keys + "EFGd3\re", "Exported Front")
    press(start("two.json"), bodice_keys + "Fn9.5\t-17\rEFHd3\re", "Exported Front")
    expect read_file("patterns/two-8.csv") == read_file("patterns/one-8.csv")
  })
}

test "a piece isn't exported if a dart crosses another, or touches its leg" with scenarios {
  tip = each("6\t10", "10.5\t7")
  scenarios.run(main, autostart: false, () => {
    program = start("top.json")
    panel = "n\rAn20\rBn\t20\rAn\t20\rABCDpPanel\rAn10\t14\rABEd2\r"
    press(program, "{panel}An{tip}\rBCFd2\re", "Panel can't be exported.")
    expect read_file("patterns/top-8.csv") is none
    for size in every_size {
      check(program, "Panel is impossible in size {size}: a dart crosses")
    }
  })
}

test "a bust dart in an armhole is caught in the seam when it's pressed down" with scenarios {
  scenarios.run(main, autostart: false, () => {
    corners = "n\t7.5\rAn7\t-7.5\rAn19\t-3\rAn25\t14\rAn23\t35\rAn\t35\r"
    armhole = "An9.5\t18\rAn14\t14\rCHDc"
    press(start("top.json"), corners + armhole + "ABCDEFpFront\t\t\t1\rCDGd4\re", "Exported Front")

    // The seam is sewn through this place on the dart's fold. It's from the armhole's true curve,
    // mirrored in the lower leg.
    expect outside_by(table_in("patterns/top-8.csv").line("cut"), point(21.22, 9.63)) < -0.97
  })
}

// In size 8, it's 22 wide.
fn frill_keys(depth: Str) -> Text { "n\rAnhip/4\rBn\t{depth}\rAn\t{depth}\rABCDpFrill\r" }

// Turns to the checks, returns those that name a size, and turns back.
fn problems_by_size(program: HostProcess) -> List<Text> {
  press(program, "\t\t", "Checks, in cm")
  rows = screen(program).lines().filter(row => row.starts_with("│") and row.contains(" in size "))
  found = rows.map(row => copy row.trim_prefix("│").trim_suffix("│").trim())
  press(program, "\t\t", "Steps")
  found
}

fn turned_over(size: Str, other: Str) -> Text {
  "Frill is impossible in size {size}: it's turned over compared with size {other}."
}

test "a frill with less than no depth is named, and isn't exported until it's fixed"
    with scenarios {
  scenarios.run(main, autostart: false, () => {
    program = start("frill.json")
    press(program, frill_keys("skirt_length-59"), "✗ Frill")
    expect problems_by_size(program) == [turned_over("8", "16"), turned_over("12", "16")]
    press(
      program,
      "\x1b[C\x1b[Ce",
      "Frill can't be exported. Frill is impossible in size 8: it's turned",
    )
    expect read_file("patterns/frill-16.csv") is none and read_file("patterns/frill-16.svg") is none

    // The skirt becomes 60 long in size 12, and then in size 8.
    press(program, "\x1b[Dm\t\t\t\x1560\r".repeat(2), "Size 8")
    check(program, no_problem)
    press(program, "e", "Exported Frill")
    expect written(table_in("patterns/frill-8.csv").labelled("C")) == "22,1"

    program.type_text("u")
    expect problems_by_size(program) == [turned_over("8", "12")]
  })
}

test "the first size settles a tie, among those in which the frill can be drawn" with scenarios {
  scenarios.run(main, autostart: false, () => {
    program = start("frill.json")
    program.type_text(frill_keys("skirt_length-60"))
    expect problems_by_size(program) == [
      "BC is impossible in size 16: B and C are in the same place.",
      "DA is impossible in size 16: D and A are in the same place.",
      turned_over("20", "8"),
      turned_over("Ada", "8"),
    ]
  })
}

test "a frill that's drafted upward in every size is sound" with scenarios {
  scenarios.run(main, autostart: false, () => {
    program = start("frill.json")
    press(program, frill_keys("-5") + "e", "Exported Frill")
    check(program, no_problem)
    expect written(table_in("patterns/frill-8.csv").labelled("C")) == "22,-5"
  })
}

// A back with a slit that's 10 deep, from 14 across to `far_side`.
fn slit_keys(far_side: Str) -> Text {
  piece_keys("Back", "0,0 14,0 14,10 {far_side},10 {far_side},0 30,0 30,40 0,40")
}

fn too_narrow(size: Str) -> Text {
  "Back is impossible in size {size}: BC and DE are too close for their allowances."
}

test "a slit that's narrower than its allowances is named, and isn't exported" with scenarios {
  allowances = each("", "BCa0.6\r")
  scenarios.run(main, autostart: false, () => {
    program = start("c.json")
    press(program, slit_keys("16") + allowances + "e", "Back can't be exported.")
    expect problems_by_size(program) == every_size.map(size => too_narrow(size))
    expect read_file("patterns/c-8.csv") is none and read_file("patterns/c-8.svg") is none
  })
}

test "a slit that has room for its allowances is exported" with scenarios {
  scenarios.run(main, autostart: false, () => {
    program = start("c.json")
    press(program, slit_keys("16") + "BCa0.6\rDEa0.6\re", "Exported Back")
    check(program, no_problem)
    expect written(table_in("patterns/c-8.csv").line("cut"))
      .contains(" 14.6,-1.5 14.6,8.5 15.4,8.5 15.4,-1.5 ")

    press(program, "BCa1\rDEa1\re", "Exported Back")
    check(program, no_problem)
  })
}

test "a slit that's too narrow in some sizes is exported in none" with scenarios {
  scenarios.run(main, autostart: false, () => {
    program = start("c.json")
    program.type_text(slit_keys("14+waist/24"))
    expect problems_by_size(program) == [too_narrow("8"), too_narrow("Ada")]
    for size in every_size {
      press(program, "e", "Back can't be exported.")
      expect read_file("patterns/c-{size}.csv") is none
      program.type_text("\x1b[C")
    }
  })
}

test "the two edges of a sharp V share their cloth" with scenarios {
  scenarios.run(main, autostart: false, () => {
    program = start("c.json")
    press(program, piece_keys("Back", "0,0 12,0 15,15 18,0 30,0 30,40 0,40") + "e", "Exported Back")
    check(program, no_problem)
    expect written(table_in("patterns/c-8.csv").line("cut")).contains(" 15,7.35 ")
  })
}

test "a keyhole that its allowances close off is named, and isn't exported" with scenarios {
  // The second is behind a gap that's exactly wide enough, which stays uncut.
  top = each("14,0 7,7 15,15 23,7 16,0", "14,0 14,3 9,9 22,9 17,3 17,0")
  scenarios.run(main, autostart: false, () => {
    program = start("c.json")
    press(program, piece_keys("Back", "0,0 {top} 30,0 30,40 0,40") + "e", "Back can't be exported.")
    expect problems_by_size(program) == every_size.map(size => {
      "Back is impossible in size {size}: its allowances close off an opening."
    })

    expect read_file("patterns/c-8.csv") is none and read_file("patterns/c-8.svg") is none
  })
}

// A back whose last edge is a fold.
fn folded_keys(corners: Str) -> Text {
  piece_keys("Back", corners) + "{Char(u8(corners.words().count() - 1) + 'A')}Aafold\r"
}

test "half a slit against a fold is judged with its mirror image" with scenarios {
  scenarios.run(main, autostart: false, () => {
    program = start("c.json")
    press(program, folded_keys("0,10 1,10 1,0 15,0 15,40 0,40") + "e", "Back can't be exported.")
    expect read_file("patterns/c-8.csv") is none
    for size in every_size {
      check(program, "Back is impossible in size {size}: BC and its mirror image are too close")
    }

    press(program, "BCa1\re", "Exported Back")
    check(program, no_problem)
    expect written(table_in("patterns/c-8.csv").line("cut"))
      == "0,-11.5 16.5,-11.5 16.5,31.5 0,31.5 0,-11.5"
  })
}

test "a V-neck on a fold shares its cloth with its mirror image" with scenarios {
  scenarios.run(main, autostart: false, () => {
    program = start("c.json")
    press(program, folded_keys("0,15 3,0 15,0 15,40 0,40") + "e", "Exported Back")
    check(program, no_problem)
    expect written(table_in("patterns/c-8.csv").line("cut"))
      == "0,-7.65 1.77,-16.5 16.5,-16.5 16.5,26.5 0,26.5 0,-7.65"
  })
}

fn falls_short(size: Str) -> Text {
  "dart 1 in Panel won't reach the seam in size {size} when it's pressed."
}

// The screen's words, however they're wrapped.
fn words_on(program: HostProcess) -> Text { screen(program).words().list().join(" ") }

test "a dart whose peak is held down is named with its size, and is still exported" with scenarios {
  scenarios.run(main, autostart: false, () => {
    program = start("c.json")
    program.type_text(piece_keys("Panel", "0,0 40,0 40,30 0,30") + "n20\twaist/16\rABEd6\r")
    expect problems_by_size(program) == ["8", "12", "Ada"].map(size => falls_short(size))

    press(program, "e", "Exported Panel")
    expect words_on(program).contains(".svg. {falls_short("8")} A-Z")
    expect written(table_in("patterns/c-8.csv").line("cut")).contains(" 20,-9.35 ")
    press(program, "\x1b[C\x1b[Ce", "Exported Panel to patterns/c-16.csv")
    expect not words_on(program).contains("reach")

    press(program, "\r\x153\r", "takes up 3.00")
    check(program, no_problem)
  })
}

// Starts from the sample, less these steps.
fn start_without(names: [Str]) -> HostProcess {
  skirt = sample.skirt()
  write_file("c.json", draft_of(skirt.steps.filter(step => not names.has(step.name))).to_json())
  start("c.json")
}

test "an export mentions a seam on an edge that no piece has, once" with scenarios {
  (removed, pieces, warning) = each(
    (
      "Back",
      "Band, Back",
      "Front can't be exported. Side is impossible in size 8: it's on LM, which no piece has.",
    ),
    ("side notch", "Front, Band, Back", "Side is on LM, which no piece has."),
  )
  scenarios.run(main, autostart: false, () => {
    program = start_without(["Back", removed])
    press(program, "Mn\t-10\rJNLVKpBack\r\x1b[Ce", "Exported {pieces} to patterns/c-12.csv")
    expect words_on(program).contains(".svg. {warning} A-Z")
  })
}

test "an export that writes nothing still mentions each such seam and dart" with scenarios {
  scenarios.run(main, autostart: false, () => {
    program = start_without(["Back"])
    press(program, "e", "Front can't be exported.")
    warnings = [
      "Hip is impossible in size 8: it's on NL, which no piece has.",
      "back dart is on JN, which no piece has.",
      "Side is on LM, which no piece has.",
      "Waist is on JN, which no piece has.",
    ]
    expect words_on(program).contains(warnings.join(" ")) and read_file("patterns/c-8.csv") is none
  })
}

test "an export mentions a dart that none of its pieces has" with scenarios {
  scenarios.run(main, autostart: false, () => {
    program = start("c.json")
    keys = piece_keys("Front", "0,0 15,0 19,0 19,40 0,40") + "n9\t12\rAClACFd3\re"
    press(program, keys, "Exported Front")
    expect words_on(program).contains(".svg. dart 1 is on AC, which no piece has. A-Z")
  })
}

const square_keys = "n\rAn20\rBn\t20\rAn\t20\rABCDpSquare\r"

test "a direction, a notch, a grain line and a count are rescued" with scenarios {
  scenarios.run(main, autostart: false, () => {
    program = start("c.json")
    press(program, square_keys + "ADg\r\t\t\t\t\t2\rBCsADs\rb5\t1\re", "Exported Square")
    program.signal(:hup)
    _ = program.wait_for_exit(10s)

    press(start("patterns/c-rescued-1.json"), "e", "Exported Square")
    text = read_file("patterns/c-rescued-1-8.csv") else ""
    expect text == read_file("patterns/c-8.csv")
    expect ["cut 2", "grain,2,", "notch,1,1.50,5.50"].all(part => text.contains(part))
  })
}

test "an export that writes nothing names the files of an earlier one, and keeps them"
    with scenarios {
  scenarios.run(main, autostart: false, () => {
    program = start("c.json")
    press(program, square_keys + "e", "Exported Square")
    before = ["csv", "svg"].map(kind => read_file("patterns/c-8.{kind}"))
    reason =
      "Square can't be exported. Square is impossible in size 8: the allowance on AB is negative."

    press(program, "ABa-1\re", "patterns/c-8.csv is from an earlier export.")
    expect words_on(program).contains("patterns/c-8.svg") and words_on(program).contains(reason)
    expect ["csv", "svg"].map(kind => read_file("patterns/c-8.{kind}")) == before

    press(program, "\x1b[C", "Size 12")
    press(program, "e", "Square can't be exported.")
    expect words_on(program).contains(reason) and not words_on(program).contains("patterns")
  })
}

table Hindrance    | message: Str {
  no_piece         | "There's no piece"
  impossible_piece | "Gusset can't be"
  endless_reason   | "long long long"
  full_disk        | "The export failed"
}

fn hindered_draft(hindrance: Hindrance) -> Draft {
  name = if hindrance == :endless_reason { "long ".repeat(400) + "name" } else { "Gusset" }
  depth = if hindrance == :full_disk { "9" } else { "sqrt(70 - waist)" }
  corners = [at("A", "0", "0"), at("B", "9", "0"), at("C", "0", depth)]
  edges = "AB BC CA".words().map(helpers.line)
  if hindrance == :no_piece { return Draft.blank() }
  draft_of(corners[..] + edges + [helpers.piece(name, "AB BC CA")])
}

test "whatever stops an export, just the old files for that draft and size are named"
    with scenarios {
  (hindrance, page, kinds) = (each(Hindrance.all), each(0..4), each("", "csv", "svg", "csv svg"))
  scenarios.run(main, autostart: false, () => {
    left = kinds.words().map(kind => "paper/c-8.{kind}")
    for path in left + ["paper/c-12.csv", "paper/d-8.svg"] { write_file(path, "old") }
    write_file("c.json", hindered_draft(hindrance).to_json())
    program = start("c.json --out paper")
    if hindrance == :full_disk { set_disk_fault(:full) }

    program.type_text("\t".repeat(page) + "e")
    notes = left.map(path => "{path} is from an earlier export. ").join("")
    expect becomes_true(5s, () => words_on(program).contains(notes + hindrance.message))
    expect words_on(program).count("earlier") == left.size
    expect left.all(path => read_file(path) == "old")
  })
}

test "an export that fails halfway names the file that it didn't replace" with scenarios {
  is_hidden = each(false, true)
  scenarios.run(main, autostart: false, () => {
    for kind in ["csv", "svg"] { write_file("patterns/skirt-8.{kind}", "old") }
    program = start("")
    table_size = export.sheet(Pattern(sample.skirt()), 0).to_csv().size
    main_host().edit_disk(disk => {
      if is_hidden { disk.denied = ["patterns/skirt-8.svg"] } else { disk.free_bytes = table_size }
    })

    press(program, "e", "failed:")
    expect read_file("patterns/skirt-8.csv") != "old" and not words_on(program).contains(".csv")
    verb = if is_hidden { "is there, it's" } else { "is" }
    expect words_on(program).contains("patterns/skirt-8.svg {verb} from an earlier export.")
  })
}

test "work is rescued to patterns if the terminal closes and --out can't be written"
    with scenarios {
  scenarios.run(main, autostart: false, () => {
    write_file("usb", "")
    program = start("c.json --out usb/paper")
    press(program, "n\r", "(not saved)")
    program.signal(:hup)
    _ = program.wait_for_exit(10s)
    expect saved_steps("patterns/c-rescued-1.json") == "A"
  })
}

type Folder = missing | used | blocked_by_file | denied

fn Folder.can_be_written(self) -> Bool { self is :missing | :used }

fn prepare(folder: Str, state: Folder) {
  match state {
    :missing => {}
    :used => write_file("{folder}/c-rescued-1.json", "earlier")
    :blocked_by_file => write_file(folder, "earlier")
    :denied => main_host().edit_disk(disk => disk.denied.push(folder))
  }
}

test "unsaved work goes to the first folder that can be written, or else is printed"
    with scenarios {
  (paper, patterns, key) = (each(Folder.all), each(Folder.all), each(none, "\x03"))
  scenarios.run(main, autostart: false, () => {
    folders = [("paper", paper), ("patterns", patterns)]
    for (folder, state) in folders { prepare(folder, state) }
    program = start("c.json --out paper")
    press(program, "n\r", "(not saved)")
    if key is some(typed) { program.type_text(typed) } else { program.signal(:hup) }
    _ = program.wait_for_exit(10s)

    chosen = folders.first_where(((_, state)) => state.can_be_written())?.0
    expect program.terminal_output().contains(`"steps"`) == (chosen is none)
    for (folder, state) in folders {
      if state == :used { expect read_file("{folder}/c-rescued-1.json") == "earlier" }
      rescued = saved_steps("{folder}/c-rescued-{if state == :used { 2 } else { 1 }}.json")
      expect rescued == if chosen == folder { "A" } else { none }
    }

    if chosen == "paper" and patterns == :missing {
      expect not main_host().edit_disk(disk => disk.is_folder("patterns"))
    }
  })
}

test "it's rescued however long the draft's name is" with scenarios {
  stem = "x".repeat(each(240, 241, 250))
  scenarios.run(main, autostart: false, () => {
    program = start("{stem}.json")
    press(program, "n\r", "0.00 across")
    program.signal(:hup)
    _ = program.wait_for_exit(10s)
    expect saved_steps("patterns/{stem[..240]}-rescued-1.json") == "A"
  })
}
