// Unsaved work is kept when the program is interrupted, or its terminal closes.
import server/scenarios { main_host, read_file, write_file }
import ./desks { square_keys }
import ./terminals { on_machine, press, saved_steps, start }

test "work that's interrupted is rescued, and nothing is overwritten" with scenarios {
  by_signal = each(true, false)
  on_machine(() => {
    write_file("patterns/coat-rescued-1.json", "earlier")
    program = start("coat.json")
    press(program, "n\rwn\r", "(not saved)")
    if by_signal { program.signal(:term) } else { program.type_text("\x03") }
    _ = program.wait_for_exit(10s)
    expect saved_steps("coat.json") == "A" and saved_steps("patterns/coat-rescued-2.json") == "A B"
    expect read_file("patterns/coat-rescued-1.json") == "earlier"
  })
}

test "a direction, a notch, a grain line and a count are rescued" with scenarios {
  on_machine(() => {
    program = start("c.json")
    press(program, square_keys + "ADg\r\t\t\t\t\t2\rBCsADs\rb5\t1\re", "Exported Square")
    program.signal(:hup)
    _ = program.wait_for_exit(10s)

    press(start("patterns/c-rescued-1.json"), "e", "Exported Square")
    text = read_file("patterns/c-rescued-1-8.csv") else ""
    expect text == read_file("patterns/c-8.csv")
    expect ["cut 2", "grain,2,", "notch,1,1.50,5.50"].all(part => text.contains(part))
  })
}

test "work is rescued to patterns if the terminal closes and --out can't be written"
    with scenarios {
  on_machine(() => {
    write_file("usb", "")
    program = start("c.json --out usb/paper")
    press(program, "n\r", "(not saved)")
    program.signal(:hup)
    _ = program.wait_for_exit(10s)
    expect saved_steps("patterns/c-rescued-1.json") == "A"
  })
}

type Folder = missing | used | blocked_by_file | denied

fn Folder.can_be_written(self) -> Bool { self is :missing | :used }

fn prepare(folder: Str, state: Folder) {
  match state {
    :missing => {}
    :used => write_file("{folder}/c-rescued-1.json", "earlier")
    :blocked_by_file => write_file(folder, "earlier")
    :denied => main_host().edit_disk(disk => disk.denied.push(folder))
  }
}

test "unsaved work goes to the first folder that can be written, or else is printed"
    with scenarios {
  (paper, patterns, key) = (each(Folder.all), each(Folder.all), each(none, "\x03"))
  on_machine(() => {
    folders = [("paper", paper), ("patterns", patterns)]
    for (folder, state) in folders { prepare(folder, state) }
    program = start("c.json --out paper")
    press(program, "n\r", "(not saved)")
    if key is some(typed) { program.type_text(typed) } else { program.signal(:hup) }
    _ = program.wait_for_exit(10s)

    chosen = folders.first_where(((_, state)) => state.can_be_written())?.0
    expect program.terminal_output().contains(`"steps"`) == (chosen is none)
    for (folder, state) in folders {
      if state == :used { expect read_file("{folder}/c-rescued-1.json") == "earlier" }
      rescued = saved_steps("{folder}/c-rescued-{if state == :used { 2 } else { 1 }}.json")
      expect rescued == if chosen == folder { "A" } else { none }
    }

    if chosen == "paper" and patterns == :missing {
      expect not main_host().edit_disk(disk => disk.is_folder("patterns"))
    }
  })
}

test "work is rescued however long the draft's name is" with scenarios {
  stem = "x".repeat(each(240, 241, 250))
  on_machine(() => {
    program = start("{stem}.json")
    press(program, "n\r", "0.00 across")
    program.signal(:hup)
    _ = program.wait_for_exit(10s)
    expect saved_steps("patterns/{stem[..240]}-rescued-1.json") == "A"
  })
}
