// drafter [FILE]
//
// Drafts garment pieces from body measurements, on a full screen.
import cli
import io
import screen_io { ScreenIo }
import system
import terminal
import extra/term_ui as ui
import ./app { App }
import ./draft { Draft }
import ./refusal { Refusal }
import ./requests
import ./sample
import ./storage { Storage }
import ./view

// Drafts garment pieces from body measurements. With no FILE it opens skirt.json, which starts as a
// sample skirt.
data Options {
  file: cli.File?,
  sample: Bool,  // if FILE is new, start from the sample skirt and not a blank page
}

Options is cli.Cli { file as "FILE" }

// How long the program has to finish after a signal such as SIGTERM.
const time_to_stop = 5s

type State { app: App, store: Storage }

fn open(options: Options) -> State {
  var store = Storage(if options.file is some(file) { file.path() } else { "skirt.json" })
  wants_sample = options.sample or options.file is none
  source = store.load() else if wants_sample { sample.skirt() } else { Draft.blank() }
  State { app: App { ..App(source), title: "{store.file.display()}" }, store }
}

// Takes over the terminal, runs the view until it ends, and then puts the terminal back.
fn run_on_screen(edit state: State) -> ui.Ending {
  // Esc is often followed at once by a letter, which mustn't be read as Alt.
  options = ui.Options { uses_alt: false }
  (ending, received) = terminal.full_screen(time_to_stop, screen => with ScreenIo = screen.io() {
    ui.run(edit state, options, (edit current, edit provider) => with ui.View = edit provider {
      view.show(edit current.app)
      requests.serve(edit current.app, edit current.store)
    })
  })

  // If a signal stopped the program, it exits by that signal once main has returned.
  if received is some(signal) { Signals.exit_with_signal(signal) }
  ending
}

fn main() -> u8 {
  options = cli.read<Options>("drafter") catch e { return cli.report(e) }
  var state = open(options) catch e {
    return match e {
      io.Error(problem) => io.report(1, "drafter: {problem}")
      Refusal(why) =>
        io.report(1, "drafter: that isn't a draft: {system.unquoted_line(why.message)}")
    }
  }

  ending = run_on_screen(edit state) catch e {
    return io.report(1, "drafter: can't use the terminal: {e}")
  }

  match ending {
    :quit => 0
    :interrupted => 130  // as a shell reports Ctrl-C
  }
}
