// Writes exported pieces, and rescued drafts, to the output folder.
import io
import ./draft { Draft }
import ./export { Sheet }

// Few disks allow a longer name for a file.
const max_name_bytes = 255

// Each file's name begins with `stem`, which is the draft's.
pub type Output { folder: Path, stem: Text }

// Why an export failed, and the files that it didn't write.
pub data Unwritten { cause: io.Error, files: List<Path> }

fn usual_folder() -> Path { "patterns" }

pub fn Output.new(folder: Path?, draft_file: Str) -> Output {
  (whole, last) = draft_file.cut_last('/')
  Output { folder: folder else usual_folder(), stem: (last else whole).trim_suffix(".json") }
}

// The table of points and the drawing that a size is exported to.
pub fn Output.files(self, size: Str) -> [Path; 2] {
  (points, picture) = ("{@stem}-{size}.csv", "{@stem}-{size}.svg")
  ["{@folder}/{points}", "{@folder}/{picture}"]
}

// Returns the path of the table of points. The drawing is beside it.
pub fn Output.write(self, sheet: Sheet) -> Path {
  [points, picture] = @files(sheet.size)
  {
    io.make_folders(@folder)
    io.save(points, sheet.to_csv())
  } catch cause {
    fail Unwritten { cause, files: [points, picture] }
  }

  io.save(picture, sheet.to_svg()) catch cause { fail Unwritten { cause, files: [picture] } }
  points
}

// Saves a draft under a new name, in the usual folder if this one can't be written. The tailor
// never asked for it to replace the draft's own file.
pub fn Output.rescue(self, source: Draft) -> Path {
  // No file is replaced, and it only succeeds once the draft is in a new one.
  claim never uses files except [io.make_folders, io.save_new]
  claim if succeeds { io.save_new returned _ }

  @rescue_to(@folder, source) catch _ { @rescue_to(usual_folder(), source) }
}

fn Output.rescue_to(self, folder: Path, source: Draft) -> Path {
  io.make_folders(folder)
  var attempt = 0
  loop {
    attempt += 1
    ending = "-rescued-{attempt}.json"
    name = "{@stem.first_bytes(max_name_bytes - ending.size)}{ending}"
    io.save_new("{folder}/{name}", source.to_json()) catch io.Error { reason: :exists, .. } {
      continue
    }

    return "{folder}/{name}"
  }
}
