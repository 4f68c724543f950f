// Carries out what the tailor asks for that needs the disk.
import io
import extra/term_ui as ui
import ./app { App }
import ./storage { ChangedElsewhere, Storage }

pub fn serve(edit state: App, edit store: Storage) {
  match state.request.take() else return {
    :save(options) => save(edit state, edit store, options)
  }
}

fn save(edit state: App, edit store: Storage, options: app.SaveOptions) {
  store.save(state.pattern.draft, options.overwrites) catch e {
    match e {
      ChangedElsewhere(_) => state.question = :overwrite(options)
      io.Error(problem) => state.warn("Not saved: {problem.unquoted()}")
    }

    return
  }

  state.mark_saved()
  state.tell("Saved {store.file.display()}.")
  if options.then_quits { ui.quit() }
}
