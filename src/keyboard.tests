// The bytes that a terminal sends for the keys that tests press.

pub const down = "\x1b[B"
pub const right = "\x1b[C"
pub const left = "\x1b[D"
pub const page_down = "\x1b[6~"
pub const backspace = "\x7f"

// Ctrl-A, Ctrl-E and Ctrl-U go to the start of a field, go to its end, and clear it.
pub const to_start = "\x01"
pub const to_end = "\x05"
pub const clear = "\x15"

// Ctrl-C.
pub const interrupt = "\x03"

// This is the Esc key only if a pause follows it.
pub const escape_byte = "\x1b"

pub fn alt(key: Str) -> Text { "{escape_byte}{key}" }
