// Saving a draft, opening it again, and quitting with changes that aren't saved.
import server/scenarios { becomes_true, set_disk_fault }
import ./desks { on, shows, two_panels }
import ./draft { Draft }
import ./terminals { on_machine, press, saved_steps, screen, start }

test "a draft is saved, and opens as it was left" with scenarios {
  on_machine(() => {
    first = start("coat.json")
    press(first, "n\rAnhip / 4\r", "not saved")
    press(first, "w", "Saved coat.json.")
    first.type_text("q")
    expect first.wait_for_exit(5s) == 0
    press(start("coat.json --sample"), "", "from A, across hip / 4")
  })
}

test "quitting asks about changes that aren't saved" with scenarios {
  (answer, kept) = each(("y", some("A")), ("n", none))
  on_machine(() => {
    program = start("coat.json")
    press(program, "n\rq", "Save before quitting?")
    program.type_text(answer)
    expect program.wait_for_exit(5s) == 0 and saved_steps("coat.json") == kept
  })
}

test "the program doesn't quit if the save fails" with scenarios {
  on_machine(() => {
    program = start("coat.json")
    set_disk_fault(:full)
    press(program, "n\rqy", "Not saved:")
    set_disk_fault(:ok)
    press(program, "w", "Saved")
    expect saved_steps("coat.json") == "A"
  })
}

test "a save survives a power cut, and one that fails leaves a whole draft" with scenarios {
  good_syncs = each(0..3)
  on_machine(() => {
    program = start("coat.json")
    press(program, "n\rw", "Saved coat.json.")
    press(program, "n\r", "(not saved)")

    // A save syncs the file, and then its folder.
    set_disk_fault(:error_after(good_syncs), optional: true)
    is_confirmed = good_syncs == 2
    press(program, "w", if is_confirmed { "Saved coat.json." } else { "Not saved:" })
    expect screen(program).contains("(not saved)") != is_confirmed

    scenarios.power_loss()
    kept = saved_steps("coat.json")
    expect kept == "A B" or (kept == "A" and not is_confirmed)
  })
}

test "of two copies that save at once, the second asks first" with scenarios {
  on_machine(() => {
    copies = [start("coat.json"), start("coat.json")]
    copies[0].type_text("n\rw")
    copies[1].type_text("n\rn\rw")
    expect becomes_true(5s, () => copies.any(each => screen(each).contains("Overwrite it?")))
    (late, early) = if screen(copies[0]).contains("Overwrite it?") { (0, 1) } else { (1, 0) }
    expect saved_steps("coat.json") == ["A", "A B"][early]
    press(copies[late], "y", "Saved")
    expect saved_steps("coat.json") == ["A", "A B"][late]
  })
}

test "a notch, a grain line and a count are each saved, undone and redone" {
  var desk = two_panels()
  before = copy desk.state.pattern.draft
  (step, keys) = each(
    ("Seam 1", "b10\r"),
    ("Seam 1", "b10\t0\r"),
    ("Front", "ADg"),
    ("Front", "\r\t\t\t\t\t1\r"),
  )
  expect shows(on(edit desk, step, keys), "(not saved)")
  after = copy desk.state.pattern.draft
  expect after != before and Draft.from_json(after.to_json()) == after
  _ = desk.press("u")
  expect desk.state.pattern.draft == before
  _ = desk.press("y")
  expect desk.state.pattern.draft == after
}
