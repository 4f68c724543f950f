// Reads and writes the draft's file.
import io
import ./draft { Draft }

// The file no longer holds what this program last read or wrote.
pub data ChangedElsewhere {}

// `known` is what the draft's file held when it was last read or written, if it was there.
pub type Storage { pub readonly file: Path, known: Frozen<List<u8>>? = none }

pub fn Storage.new(file: Path) -> Storage { Storage { file } }

// Returns none if there's no such file yet.
pub fn Storage.load(edit self) -> Draft? {
  saved = io.read(@file) catch io.Error { reason: :missing, .. } { return none }
  loaded = Draft.from_json(saved)
  @known = Frozen.of(saved)
  loaded
}

// Unless `overwrites`, this fails sooner than lose what someone else has saved.
pub fn Storage.save(edit self, source: Draft, overwrites: Bool) {
  // An update replaces the file in one step, so a crash leaves the old draft or the new one.
  claim never uses files except [io.update]
  claim if succeeds { io.update returned _ }

  contents = source.to_json().into_bytes()
  known = @known
  io.update(@file, wait: 2s, had => {
    if had is some(found) and not overwrites and found != contents {
      if not (known is some(expected) and expected.value == found) { fail ChangedElsewhere {} }
    }

    copy contents
  })

  @known = Frozen.of(contents)
}
