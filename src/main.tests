// How the program starts and ends.
import sockets { FakeSignals }
import system { FakeDisk, FakeEnv, FakeLog, FakeStdin, FakeStdout }
import unix { FakeTerminal }
import server/scenarios { HostProcess, read_file, run_command, write_file }
import ./desks { piece_keys }
import ./helpers { draft_of }
import ./terminals { on_machine, press, start, words_on }

test "with no file, it starts from the sample" with scenarios {
  on_machine(() => {
    press(start(""), "w", "Saved skirt.json.")
    expect Draft.from_json(read_file("skirt.json") else "") == sample.skirt()
  })
}

test "a file that isn't a draft is left alone" with scenarios {
  on_machine(() => {
    write_file("list.txt", "thread, pins")
    result = run_command("list.txt", has_terminal: true)
    expect result.exit_code == 1 and read_file("list.txt") == "thread, pins"
  })
}

test "it says so if there's no terminal" with scenarios {
  on_machine(() => {
    result = run_command("")
    expect result.exit_code == 1 and result.stderr.contains("can't use the terminal")
  })
}

test "Ctrl-C isn't a success" with scenarios {
  on_machine(() => {
    program = start("")
    program.type_text("\x03")
    expect program.wait_for_exit(5s) == 130
  })
}

test "the terminal is put back after q, and after SIGTERM"
    with Env = FakeEnv.new(),
      Fs, Disk, FileInfo, FileControl = FakeDisk.new(),
      Log = FakeLog.new(),
      Signals = FakeSignals.new(),
      Stdin = FakeStdin { input: [], stays_open: true },
      Stdout, Console = FakeStdout.new(),
      Terminal = FakeTerminal.new() {
  // If the key or the signal were lost, the program would rightly keep running.
  run_as_written()
  Stdin.after(1s, "q")
  expect main() == 0 and Terminal.mode is :normal

  Signals.after(1s, :term)
  _ = main()
  expect Terminal.mode is :normal and Signals.exit_signal == :term
}

// Starts from the sample, less these steps.
fn start_without(names: [Str]) -> HostProcess {
  skirt = sample.skirt()
  write_file("c.json", draft_of(skirt.steps.filter(step => not names.has(step.name))).to_json())
  start("c.json")
}

test "an export mentions a seam on an edge that no piece has, once" with scenarios {
  (removed, pieces, warning) = each(
    (
      "Back",
      "Band, Back",
      "Front can't be exported. Side is impossible in size 8: it's on LM, which no piece has.",
    ),
    ("side notch", "Front, Band, Back", "Side is on LM, which no piece has."),
  )
  on_machine(() => {
    program = start_without(["Back", removed])
    press(program, "Mn\t-10\rJNLVKpBack\r\x1b[Ce", "Exported {pieces} to patterns/c-12.csv")
    expect words_on(program).contains(".svg. {warning} A-Z")
  })
}

test "an export that writes nothing still mentions each such seam and dart" with scenarios {
  on_machine(() => {
    program = start_without(["Back"])
    press(program, "e", "Front can't be exported.")
    warnings = [
      "Hip is impossible in size 8: it's on NL, which no piece has.",
      "back dart is on JN, which no piece has.",
      "Side is on LM, which no piece has.",
      "Waist is on JN, which no piece has.",
    ]
    expect words_on(program).contains(warnings.join(" ")) and read_file("patterns/c-8.csv") is none
  })
}

test "an export mentions a dart that none of its pieces has" with scenarios {
  on_machine(() => {
    program = start("c.json")
    keys = piece_keys("Front", "0,0 15,0 19,0 19,40 0,40") + "n9\t12\rAClACFd3\re"
    press(program, keys, "Exported Front")
    expect words_on(program).contains(".svg. dart 1 is on AC, which no piece has. A-Z")
  })
}
