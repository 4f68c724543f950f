// README.md's example runs as it's shown.
import server/scenarios { becomes_true, read_file }
import ./terminals { on_machine, press, start, words_on }

const readme: [u8] = embed "../README.md"

const key_signs = [("⏎", "\r"), ("⇥", "\t"), ("⌧", "\x15"), ("↑", "\x1b[A"), ("→", "\x1b[C")]

// An indented line begins with keys to type, and a quoted one is what the screen then shows.
test "the README's first draft goes from a blank page to exported files" with scenarios {
  text = readme.utf8() else panic("it's text")
  from_opening = text.cut_text("    tmp/main panel.json\n").1 else panic("it opens that draft")
  lines = from_opening.cut_text("\n## ").0.lines()
  expect lines.count(line => line.starts_with("> ")) == 4

  on_machine(() => {
    program = start("panel.json")
    for line in lines {
      if line.strip_prefix("    ") is some(row) {
        var keys = copy row.cut(' ').0
        for (sign, key) in key_signs { keys = keys.replace(sign, key) }
        program.type_text(keys)
      } else if line.strip_prefix("> ") is some(shown) {
        expect becomes_true(5s, () => words_on(program).contains(shown))
      }
    }

    expect ["csv", "svg"].all(
      kind => (read_file("patterns/panel-12.{kind}") else "").contains("Band")
    )
    press(program, "w", "Saved panel.json.")
    program.type_text("q")
    expect program.wait_for_exit(5s) == 0
  })
}
