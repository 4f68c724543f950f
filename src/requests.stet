// Carries out what the tailor asks for that needs the disk.
import io
import extra/term_ui as ui
import ./app { App }
import ./export { HeldBack }
import ./output { Output }
import ./pattern { Pattern }
import ./storage { ChangedElsewhere, Storage }
import ./wording

pub fn serve(edit state: App, edit store: Storage, out: Output) {
  match state.request.take() else return {
    :save(options) => save(edit state, edit store, options)
    :export => export_pieces(edit state, out)
  }
}

fn save(edit state: App, edit store: Storage, options: app.SaveOptions) {
  // The draft only counts as saved, and the program only quits, once this very draft is written.
  claim before Storage.save(_, written, _) { identical(written, (old state).pattern.draft) }
  claim before App.mark_saved(_) { Storage.save returned _ }
  claim before ui.quit() { Storage.save returned _ }

  store.save(state.pattern.draft, options.overwrites) catch e {
    match e {
      ChangedElsewhere(_) => state.question = :overwrite(options)
      io.Error(problem) => state.warn("Not saved: {problem.unquoted()}")
    }

    return
  }

  state.mark_saved()
  state.tell("Saved {store.file.display()}.")
  if options.then_quits { ui.quit() }
}

fn export_pieces(edit state: App, out: Output) {
  // What's written is the sheet for the size that's shown, and it is written if it has a piece.
  spec shown = export.sheet((old state).pattern.value, (old state).size)
  claim before Output.write(_, written) { identical(written, shown) }
  claim (Output.write called) == not shown.plots.is_empty()

  sheet = export.sheet(state.pattern.value, state.size)
  if sheet.plots.is_empty() {
    var reasons = omissions(sheet.held_back.first_items(1), state.pattern.value)
    if sheet.held_back.is_empty() { reasons.insert(0, "There's no piece to export yet.") }
    return state.warn(earlier_exports(out.files(sheet.size)) + reasons.join(" "))
  }

  path = out.write(sheet) catch e {
    return state.warn(earlier_exports(e.files) + "The export failed: {e.cause.unquoted()}")
  }

  var warnings = omissions(sheet.held_back, state.pattern.value)
  mismatches = state.pattern.mismatches().filter(mismatch => mismatch.size == sheet.size)
  warnings += mismatches.map(mismatch => wording.problem(:mismatch(mismatch)))
  short_darts = state.pattern.short_darts().filter(dart => dart.size == sheet.size)
  warnings += short_darts.map(dart => wording.problem(:short_dart(dart)))
  pieces = sheet.plots.map(plot => plot.name).join(", ")
  done = "Exported {pieces} to {path.display()} and .svg."
  if warnings.is_empty() { state.tell(done) } else { state.warn("{done} {warnings.join(" ")}") }
}

// Says why these pieces are held back, and then names each other seam or dart that no piece has.
fn omissions(held_back: [HeldBack], source: Pattern) -> List<Text> {
  unnamed = source.strays().filter(
    stray => held_back.all(held => stray.kind == :dart or held.cause.fault.step != stray.step)
  )
  held_back.map(held => "{held.piece} can't be exported. {wording.impossible(held.cause)}")
    + unnamed.map(stray => wording.stray(stray))
}

// Names those of the files that are there. This goes ahead of the reason that they weren't
// replaced, since a long message is cut short.
fn earlier_exports(files: [Path]) -> Text {
  var notes = ""
  for file in files {
    found = io.stat(file) catch _ {
      notes.add("If {file.display()} is there, it's from an earlier export. ")
      continue
    }

    if found?.kind == :file { notes.add("{file.display()} is from an earlier export. ") }
  }

  notes
}
