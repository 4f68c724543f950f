// How the program starts and ends.
import sockets { FakeSignals }
import system { FakeDisk, FakeEnv, FakeLog, FakeStdin, FakeStdout }
import unix { FakeTerminal }
import server/scenarios { HostProcess, read_file, run_command, write_file }
import ./desks { every_size, piece_keys }
import ./helpers { draft_of }
import ./rulers { written }
import ./terminals {
  check, no_problem, on_machine, press, problems_by_size, start, table_in, words_on,
}

test "with no file, it starts from the sample" with scenarios {
  on_machine(() => {
    press(start(""), "w", "Saved skirt.json.")
    expect Draft.from_json(read_file("skirt.json") else "") == sample.skirt()
  })
}

test "a file that isn't a draft is left alone" with scenarios {
  on_machine(() => {
    write_file("list.txt", "thread, pins")
    result = run_command("list.txt", has_terminal: true)
    expect result.exit_code == 1 and read_file("list.txt") == "thread, pins"
  })
}

test "it says so if there's no terminal" with scenarios {
  on_machine(() => {
    result = run_command("")
    expect result.exit_code == 1 and result.stderr.contains("can't use the terminal")
  })
}

test "Ctrl-C isn't a success" with scenarios {
  on_machine(() => {
    program = start("")
    program.type_text("\x03")
    expect program.wait_for_exit(5s) == 130
  })
}

test "the terminal is put back after q, and after SIGTERM"
    with Env = FakeEnv.new(),
      Fs, Disk, FileInfo, FileControl = FakeDisk.new(),
      Log = FakeLog.new(),
      Signals = FakeSignals.new(),
      Stdin = FakeStdin { input: [], stays_open: true },
      Stdout, Console = FakeStdout.new(),
      Terminal = FakeTerminal.new() {
  // If the key or the signal were lost, the program would rightly keep running.
  run_as_written()
  Stdin.after(1s, "q")
  expect main() == 0 and Terminal.mode is :normal

  Signals.after(1s, :term)
  _ = main()
  expect Terminal.mode is :normal and Signals.exit_signal == :term
}

// In size 8, it's 22 wide.
fn frill_keys(depth: Str) -> Text { "n\rAnhip/4\rBn\t{depth}\rAn\t{depth}\rABCDpFrill\r" }

fn turned_over(size: Str, other: Str) -> Text {
  "Frill is impossible in size {size}: it's turned over compared with size {other}."
}

test "a frill with less than no depth is named, and isn't exported until it's fixed"
    with scenarios {
  on_machine(() => {
    program = start("frill.json")
    press(program, frill_keys("skirt_length-59"), "✗ Frill")
    expect problems_by_size(program) == [turned_over("8", "16"), turned_over("12", "16")]
    press(
      program,
      "\x1b[C\x1b[Ce",
      "Frill can't be exported. Frill is impossible in size 8: it's turned",
    )
    expect read_file("patterns/frill-16.csv") is none and read_file("patterns/frill-16.svg") is none

    // The skirt becomes 60 long in size 12, and then in size 8.
    press(program, "\x1b[Dm\t\t\t\x1560\r".repeat(2), "Size 8")
    check(program, no_problem)
    press(program, "e", "Exported Frill")
    expect written(table_in("patterns/frill-8.csv").labelled("C")) == "22,1"

    program.type_text("u")
    expect problems_by_size(program) == [turned_over("8", "12")]
  })
}

test "the first size settles a tie, among those in which the frill can be drawn" with scenarios {
  on_machine(() => {
    program = start("frill.json")
    program.type_text(frill_keys("skirt_length-60"))
    expect problems_by_size(program) == [
      "BC is impossible in size 16: B and C are in the same place.",
      "DA is impossible in size 16: D and A are in the same place.",
      turned_over("20", "8"),
      turned_over("Ada", "8"),
    ]
  })
}

test "a frill that's drafted upward in every size is sound" with scenarios {
  on_machine(() => {
    program = start("frill.json")
    press(program, frill_keys("-5") + "e", "Exported Frill")
    check(program, no_problem)
    expect written(table_in("patterns/frill-8.csv").labelled("C")) == "22,-5"
  })
}

// A back with a slit that's 10 deep, from 14 across to `far_side`.
fn slit_keys(far_side: Str) -> Text {
  piece_keys("Back", "0,0 14,0 14,10 {far_side},10 {far_side},0 30,0 30,40 0,40")
}

fn too_narrow(size: Str) -> Text {
  "Back is impossible in size {size}: BC and DE are too close for their allowances."
}

test "a slit that's narrower than its allowances is named, and isn't exported" with scenarios {
  allowances = each("", "BCa0.6\r")
  on_machine(() => {
    program = start("c.json")
    press(program, slit_keys("16") + allowances + "e", "Back can't be exported.")
    expect problems_by_size(program) == every_size.map(size => too_narrow(size))
    expect read_file("patterns/c-8.csv") is none and read_file("patterns/c-8.svg") is none
  })
}

test "a slit that has room for its allowances is exported" with scenarios {
  on_machine(() => {
    program = start("c.json")
    press(program, slit_keys("16") + "BCa0.6\rDEa0.6\re", "Exported Back")
    check(program, no_problem)
    expect written(table_in("patterns/c-8.csv").line("cut"))
      .contains(" 14.6,-1.5 14.6,8.5 15.4,8.5 15.4,-1.5 ")

    press(program, "BCa1\rDEa1\re", "Exported Back")
    check(program, no_problem)
  })
}

test "a slit that's too narrow in some sizes is exported in none" with scenarios {
  on_machine(() => {
    program = start("c.json")
    program.type_text(slit_keys("14+waist/24"))
    expect problems_by_size(program) == [too_narrow("8"), too_narrow("Ada")]
    for size in every_size {
      press(program, "e", "Back can't be exported.")
      expect read_file("patterns/c-{size}.csv") is none
      program.type_text("\x1b[C")
    }
  })
}

test "the two edges of a sharp V share their cloth" with scenarios {
  on_machine(() => {
    program = start("c.json")
    press(program, piece_keys("Back", "0,0 12,0 15,15 18,0 30,0 30,40 0,40") + "e", "Exported Back")
    check(program, no_problem)
    expect written(table_in("patterns/c-8.csv").line("cut")).contains(" 15,7.35 ")
  })
}

test "a keyhole that its allowances close off is named, and isn't exported" with scenarios {
  // The second is behind a gap that's exactly wide enough, which stays uncut.
  top = each("14,0 7,7 15,15 23,7 16,0", "14,0 14,3 9,9 22,9 17,3 17,0")
  on_machine(() => {
    program = start("c.json")
    press(program, piece_keys("Back", "0,0 {top} 30,0 30,40 0,40") + "e", "Back can't be exported.")
    expect problems_by_size(program) == every_size.map(size => {
      "Back is impossible in size {size}: its allowances close off an opening."
    })

    expect read_file("patterns/c-8.csv") is none and read_file("patterns/c-8.svg") is none
  })
}

// A back whose last edge is a fold.
fn folded_keys(corners: Str) -> Text {
  piece_keys("Back", corners) + "{Char(u8(corners.words().count() - 1) + 'A')}Aafold\r"
}

test "half a slit against a fold is judged with its mirror image" with scenarios {
  on_machine(() => {
    program = start("c.json")
    press(program, folded_keys("0,10 1,10 1,0 15,0 15,40 0,40") + "e", "Back can't be exported.")
    expect read_file("patterns/c-8.csv") is none
    for size in every_size {
      check(program, "Back is impossible in size {size}: BC and its mirror image are too close")
    }

    press(program, "BCa1\re", "Exported Back")
    check(program, no_problem)
    expect written(table_in("patterns/c-8.csv").line("cut"))
      == "0,-11.5 16.5,-11.5 16.5,31.5 0,31.5 0,-11.5"
  })
}

test "a V-neck on a fold shares its cloth with its mirror image" with scenarios {
  on_machine(() => {
    program = start("c.json")
    press(program, folded_keys("0,15 3,0 15,0 15,40 0,40") + "e", "Exported Back")
    check(program, no_problem)
    expect written(table_in("patterns/c-8.csv").line("cut"))
      == "0,-7.65 1.77,-16.5 16.5,-16.5 16.5,26.5 0,26.5 0,-7.65"
  })
}

// Starts from the sample, less these steps.
fn start_without(names: [Str]) -> HostProcess {
  skirt = sample.skirt()
  write_file("c.json", draft_of(skirt.steps.filter(step => not names.has(step.name))).to_json())
  start("c.json")
}

test "an export mentions a seam on an edge that no piece has, once" with scenarios {
  (removed, pieces, warning) = each(
    (
      "Back",
      "Band, Back",
      "Front can't be exported. Side is impossible in size 8: it's on LM, which no piece has.",
    ),
    ("side notch", "Front, Band, Back", "Side is on LM, which no piece has."),
  )
  on_machine(() => {
    program = start_without(["Back", removed])
    press(program, "Mn\t-10\rJNLVKpBack\r\x1b[Ce", "Exported {pieces} to patterns/c-12.csv")
    expect words_on(program).contains(".svg. {warning} A-Z")
  })
}

test "an export that writes nothing still mentions each such seam and dart" with scenarios {
  on_machine(() => {
    program = start_without(["Back"])
    press(program, "e", "Front can't be exported.")
    warnings = [
      "Hip is impossible in size 8: it's on NL, which no piece has.",
      "back dart is on JN, which no piece has.",
      "Side is on LM, which no piece has.",
      "Waist is on JN, which no piece has.",
    ]
    expect words_on(program).contains(warnings.join(" ")) and read_file("patterns/c-8.csv") is none
  })
}

test "an export mentions a dart that none of its pieces has" with scenarios {
  on_machine(() => {
    program = start("c.json")
    keys = piece_keys("Front", "0,0 15,0 19,0 19,40 0,40") + "n9\t12\rAClACFd3\re"
    press(program, keys, "Exported Front")
    expect words_on(program).contains(".svg. dart 1 is on AC, which no piece has. A-Z")
  })
}
