// Keeps a sheet in a JSON file, without overwriting what anyone else has put there.
import io
import json
import system
import ./sheet { Sheet }

// How long to wait for another copy of the program that's saving the same file.
const max_wait = 2s

// `ours` has the contents that are safe to replace: those that were last read or saved, and those
// of any saves since then that failed, since a save can fail after it has taken effect.
pub type SheetFile { path: Path, ours: List<List<u8>> }

pub data ChangedElsewhere {}

ChangedElsewhere is Shown {
  fn text(self) -> LogLine { "something else has changed the file" }
}

// `path` ends in the field's name, as in dimensions[0].ofers.
pub data UnknownField { path: Text, line: Size? }

UnknownField is Shown {
  fn text(self) -> LogLine {
    place = @line.map(line => "on line {line}, ") else ""
    field = system.unquoted_line("{place}the field \"{@path}\"")
    "{field} isn't known. It may be misspelled, or a newer version may have saved it"
  }
}

// The library's own message hides an unknown field's name, so that failure is put in our words.
fn decode(contents: [u8]) -> Sheet {
  json.decode_saved<Sheet>(contents) catch e {
    if not "{e.reason}".starts_with("isn't known") { fail e }
    fail located_field(contents) else UnknownField { path: e.path, line: none }
  }
}

// Only the strict reader says where an unknown field is. It may stop sooner, for another reason.
fn located_field(contents: [u8]) -> UnknownField? {
  // The reader keeps a name's escapes, but would lose a DEL, which JSON allows without one.
  escaped = contents.replace("\x7f", `\u007f`)
  _ = json.decode_strict<Sheet>(escaped) catch e {
    if not "{e.reason}".contains("isn't allowed here") { return none }
    name_end = try escaped[..try e.offset].find_last('"')
    return UnknownField { path: e.path, line: escaped[..name_end].count(byte => byte == '\n') + 1 }
  }

  none
}

// A file that's missing is an empty sheet, and is only created by the first save.
pub fn open(path: Path) -> (SheetFile, Sheet) {
  claim never uses files except [io.read]

  contents = io.read(path) catch io.Error { reason: :missing, .. } {
    return (SheetFile { path, ours: [] }, Sheet {})
  }

  sheet = decode(contents)
  (SheetFile { path, ours: [contents] }, sheet)
}

// This may be printed, so it also escapes the characters that JSON allows but a terminal obeys.
pub fn to_json(sheet: Sheet) -> Text {
  var escaped = ""
  for c in json.encode(sheet).chars {
    if c.is_unsafe_to_print() {
      for unit in "{c}".to_utf16() { escaped.add("\\u{unit.hex(4)}") }
    } else {
      escaped.push_char(c)
    }
  }

  json.pretty(escaped) + "\n"
}

pub fn SheetFile.save(edit self, sheet: Sheet) {
  claim never uses files except [io.update]
  claim if succeeds { io.update returned _ }

  contents = to_json(sheet).into_bytes()
  @ours.push_unique(contents)
  io.update(@path, wait: max_wait, found => {
    if found is some(bytes) and not @ours.any(known => known == bytes) { fail ChangedElsewhere {} }
    copy contents
  })

  @ours = [contents]
}
