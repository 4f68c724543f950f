// drafter [FILE]
//
// Drafts garment pieces from body measurements, on a full screen.
import cli
import io
import screen_io { ScreenIo }
import system
import terminal
import extra/term_ui as ui
import ./app { App }
import ./draft { Draft }
import ./output { Output }
import ./refusal { Refusal }
import ./requests
import ./sample
import ./storage { Storage }
import ./view

// Drafts garment pieces from body measurements. With no FILE it opens skirt.json, which starts as a
// sample skirt.
data Options {
  file: cli.File?,
  sample: Bool,    // if FILE is new, start from the sample skirt and not a blank page
  out: cli.File?,  // the folder for exported pieces, in place of ./patterns
}

Options is cli.Cli { file as "FILE", out as "--out FOLDER" }

// How long the program has to finish after a signal such as SIGTERM.
const time_to_stop = 5s

type State { app: App, store: Storage, out: Output }

fn open(options: Options) -> State {
  var store = Storage(if options.file is some(file) { file.path() } else { "skirt.json" })
  wants_sample = options.sample or options.file is none
  source = store.load() else if wants_sample { sample.skirt() } else { Draft.blank() }
  title = "{store.file.display()}"
  out = Output(options.out?.path(), title)
  State { app: App { ..App(source), title }, store, out }
}

// Takes over the terminal, runs the view until it ends, and then puts the terminal back.
fn run_on_screen(edit state: State) -> ui.Ending {
  // Esc is often followed at once by a letter, which mustn't be read as Alt.
  options = ui.Options { uses_alt: false }
  (ending, received) = terminal.full_screen(time_to_stop, screen => with ScreenIo = screen.io() {
    ui.run(edit state, options, (edit current, edit provider) => with ui.View = edit provider {
      view.show(edit current.app)
      requests.serve(edit current.app, edit current.store, current.out)
    })
  })

  // If a signal stopped the program, it exits by that signal once main has returned.
  if received is some(signal) { Signals.exit_with_signal(signal) }
  ending
}

// After Ctrl-C or a signal there's nobody to ask, so the changes are kept in a file of their own.
fn rescue(state: State) {
  source = state.app.pattern.draft
  path = state.out.rescue(source) catch e {
    Console.print(source.to_json())
    return io.print_error("drafter: your draft is printed above, since it can't be saved: {e}")
  }

  io.print_error("drafter: your unsaved changes are in {path.display()}")
}

fn main() -> u8 {
  options = cli.read<Options>("drafter") catch e { return cli.report(e) }
  var state = open(options) catch e {
    return match e {
      io.Error(problem) => io.report(1, "drafter: {problem}")
      Refusal(why) =>
        io.report(1, "drafter: that isn't a draft: {system.unquoted_line(why.message)}")
    }
  }

  ending = run_on_screen(edit state) catch e {
    return io.report(1, "drafter: can't use the terminal: {e}")
  }

  if ending is :interrupted and state.app.has_unsaved_changes() { rescue(state) }
  match ending {
    :quit => 0
    :interrupted => 130  // as a shell reports Ctrl-C
  }
}
