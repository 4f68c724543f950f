// Runs the real main on a simulated machine, with a terminal and a disk.
import extra/tui
import server/scenarios { HostProcess, becomes_true, read_file, start_command }
import ./desks { panel_rows }
import ./draft { Draft }
import ./main
import ./tables { Table }

// The test has to be `with scenarios`.
pub fn on_machine(scene: fn()) { scenarios.run(main.main, autostart: false, scene) }

pub fn screen(program: HostProcess) -> Text {
  var pane = tui.Pane.new(80, 24, 0)
  _ = pane.push(program.terminal_output().bytes)
  pane.frame(0).text()
}

// The screen's words, however they're wrapped.
pub fn words_on(program: HostProcess) -> Text { screen(program).words().list().join(" ") }

// Types the keys, and waits for the screen to show the text.
pub fn press(program: HostProcess, keys: Str, expected: Str) {
  program.type_text(keys)
  expect becomes_true(5s, () => screen(program).contains(expected))
}

pub fn start(arguments: Str) -> HostProcess {
  program = start_command(arguments, has_terminal: true)
  press(program, "", "Steps")
  program
}

// Turns to the checks, waits for them to show the text, and turns back.
pub fn check(program: HostProcess, expected: Str) {
  press(program, "\t\t", "Checks, in cm")
  press(program, "", expected)
  press(program, "\t\t", "Steps")
}

pub const no_problem = "No step is impossible and no seam is out, in any size."

// Turns to the checks, returns those that name a size, and turns back.
pub fn problems_by_size(program: HostProcess) -> List<Text> {
  press(program, "\t\t", "Checks, in cm")
  found = panel_rows(screen(program)).filter(row => row.contains(" in size "))
  press(program, "\t\t", "Steps")
  found
}

pub fn saved_steps(path: Str) -> Text? {
  Draft.from_json(try read_file(path)).steps.map(step => step.name).join(" ")
}

// An exported table, measured from the corner A.
pub fn table_in(path: Str) -> Table {
  plotted = Table(read_file(path) else panic("it was exported"))
  plotted.measured_from(plotted.labelled("A")[0])
}
