// Writes exported pieces, and rescued drafts, to the output folder.
import io
import ./draft { Draft }
import ./export { Sheet }

// Each file's name begins with `stem`, which is the draft's.
pub type Output { folder: Path, stem: Text }

pub fn Output.new(folder: Path, draft_file: Str) -> Output {
  (whole, last) = draft_file.cut_last('/')
  Output { folder, stem: (last else whole).trim_suffix(".json") }
}

// Returns the path of the table of points. The drawing is beside it.
pub fn Output.write(self, sheet: Sheet) -> Path {
  io.make_folders(@folder)
  (points, picture) = ("{@stem}-{sheet.size}.csv", "{@stem}-{sheet.size}.svg")
  io.save("{@folder}/{points}", sheet.to_csv())
  io.save("{@folder}/{picture}", sheet.to_svg())
  "{@folder}/{points}"
}

// Saves a draft under a new name. The tailor never asked for it to replace the draft's own file.
pub fn Output.rescue(self, source: Draft) -> Path {
  io.make_folders(@folder)
  var attempt = 0
  loop {
    attempt += 1
    name = "{@stem}-rescued-{attempt}.json"
    io.save_new("{@folder}/{name}", source.to_json()) catch io.Error { reason: :exists, .. } {
      continue
    }

    return "{@folder}/{name}"
  }
}
