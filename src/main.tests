// How the program starts and ends.
import sockets { FakeSignals }
import system { FakeDisk, FakeEnv, FakeLog, FakeStdin, FakeStdout }
import unix { FakeTerminal }
import server/scenarios { read_file, run_command, write_file }
import ./terminals { on_machine, press, start }

test "with no file, the program starts from the sample" with scenarios {
  on_machine(() => {
    press(start(""), "w", "Saved skirt.json.")
    expect Draft.from_json(read_file("skirt.json") else "") == sample.skirt()
  })
}

test "a file that isn't a draft is left alone" with scenarios {
  on_machine(() => {
    write_file("list.txt", "thread, pins")
    result = run_command("list.txt", has_terminal: true)
    expect result.exit_code == 1 and read_file("list.txt") == "thread, pins"
  })
}

test "the program says so if there's no terminal" with scenarios {
  on_machine(() => {
    result = run_command("")
    expect result.exit_code == 1 and result.stderr.contains("can't use the terminal")
  })
}

test "Ctrl-C isn't a success" with scenarios {
  on_machine(() => {
    program = start("")
    program.type_text("\x03")
    expect program.wait_for_exit(5s) == 130
  })
}

test "the terminal is put back after q, and after SIGTERM"
    with Env = FakeEnv.new(),
      Fs, Disk, FileInfo, FileControl = FakeDisk.new(),
      Log = FakeLog.new(),
      Signals = FakeSignals.new(),
      Stdin = FakeStdin { input: [], stays_open: true },
      Stdout, Console = FakeStdout.new(),
      Terminal = FakeTerminal.new() {
  // If the key or the signal were lost, the program would rightly keep running.
  run_as_written()
  Stdin.after(1s, "q")
  expect main() == 0 and Terminal.mode is :normal

  Signals.after(1s, :term)
  _ = main()
  expect Terminal.mode is :normal and Signals.exit_signal == :term
}
