// Keeps a sheet in a JSON file, without overwriting what anyone else has put there.
import io
import json
import ./sheet { Sheet }

// How long to wait for another copy of the program that's saving the same file.
const max_wait = 2s

// `ours` has the contents that are safe to replace: those that were last read or saved, and those
// of any saves since then that failed, since a save can fail after it has taken effect.
pub type SheetFile { path: Path, ours: List<List<u8>> }

pub data ChangedElsewhere {}

ChangedElsewhere is Shown {
  fn text(self) -> LogLine { "something else has changed the file" }
}

// A file that's missing is an empty sheet, and is only created by the first save.
pub fn open(path: Path) -> (SheetFile, Sheet) {
  claim never uses files except [io.read]

  contents = io.read(path) catch io.Error { reason: :missing, .. } {
    return (SheetFile { path, ours: [] }, Sheet {})
  }

  sheet = json.decode_saved<Sheet>(contents)
  (SheetFile { path, ours: [contents] }, sheet)
}

// This may be printed, so it also escapes the characters that JSON allows but a terminal obeys.
pub fn to_json(sheet: Sheet) -> Text {
  var escaped = ""
  for c in json.encode(sheet).chars {
    if c.is_unsafe_to_print() {
      for unit in "{c}".to_utf16() { escaped.add("\\u{unit.hex(4)}") }
    } else {
      escaped.push_char(c)
    }
  }

  json.pretty(escaped) + "\n"
}

pub fn SheetFile.save(edit self, sheet: Sheet) {
  claim never uses files except [io.update]
  claim if succeeds { io.update returned _ }

  contents = to_json(sheet).into_bytes()
  @ours.push_unique(contents)
  io.update(@path, wait: max_wait, found => {
    if found is some(bytes) and not @ours.any(known => known == bytes) { fail ChangedElsewhere {} }
    copy contents
  })

  @ours = [contents]
}
