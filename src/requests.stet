// Carries out what the tailor asks for that needs the disk.
import io
import extra/term_ui as ui
import ./app { App }
import ./export
import ./output { Output }
import ./storage { ChangedElsewhere, Storage }
import ./warnings
import ./wording

pub fn serve(edit state: App, edit store: Storage, out: Output) {
  match state.request.take() else return {
    :save(options) => save(edit state, edit store, options)
    :export => export_pieces(edit state, out)
  }
}

fn save(edit state: App, edit store: Storage, options: app.SaveOptions) {
  // The draft only counts as saved, and the program only quits, once this very draft is written.
  claim before Storage.save(_, written, _) { identical(written, (old state).pattern.draft) }
  claim before App.mark_saved(_) { Storage.save returned _ }
  claim before ui.quit() { Storage.save returned _ }

  store.save(state.pattern.draft, options.overwrites) catch e {
    match e {
      ChangedElsewhere(_) => state.question = :overwrite(options)
      io.Error(problem) => state.warn(wording.save_failed(problem))
    }

    return
  }

  state.mark_saved()
  state.tell(wording.saved(store.file))
  if options.then_quits { ui.quit() }
}

fn export_pieces(edit state: App, out: Output) {
  // What's written is the sheet for the size that's shown, and it is written if it has a piece.
  spec shown = export.sheet((old state).pattern.value, (old state).size)
  claim before Output.write(_, written) { identical(written, shown) }
  claim (Output.write called) == not shown.plots.is_empty()

  sheet = export.sheet(state.pattern.value, state.size)
  warned = warnings.about(sheet, state.pattern.value).map(wording.warning)
  if sheet.plots.is_empty() {
    return state.warn((earlier_exports(out.files(sheet.size)) + warned).join(" "))
  }

  path = out.write(sheet) catch e {
    return state.warn((earlier_exports(e.files) + [wording.export_failed(e.cause)]).join(" "))
  }

  done = wording.exported(sheet, path)
  if warned.is_empty() { state.tell(done) } else { state.warn("{done} {warned.join(" ")}") }
}

// Names those of the files that are there. This goes ahead of the reason that they weren't
// replaced, since a long message is cut short.
fn earlier_exports(files: [Path]) -> List<Text> {
  var notes = List<Text>()
  for file in files {
    found = io.stat(file) catch _ {
      notes.push(wording.possible_earlier_export(file))
      continue
    }

    if found?.kind == :file { notes.push(wording.earlier_export(file)) }
  }

  notes
}
