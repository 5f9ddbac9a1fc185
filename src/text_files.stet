// What rollout files and inventories have in common. Each is UTF-8, may begin with a byte-order
// mark, and has to end its last line.
import unicode

pub const cut_off =
  "this line has no line break, so the file may be cut off. If it's whole, add a line break"

// Accepts UTF-8 even if it stops inside a character, so that it's reported as any other cut is.
pub fn decode(bytes: [u8]) -> Text? {
  if bytes.utf8() is some(text) { return text }
  if bytes.trim_partial_char().utf8() is none { none } else { bytes.utf8_lossy() }
}

// Returns a file's lines, without the mark that some editors and exports put before them.
pub fn body(text: Str) -> Str { text.trim_prefix("\u{feff}") }

// The same, where files were joined. An empty export may be just a mark, so there can be several.
pub fn without_marks(text: Str) -> Str {
  unicode.split_prefix_where(text, character => character == '\u{feff}').1
}

// Says whether a file's `body` stops partway through a line. An empty one has no lines.
pub fn is_cut_off(lines: Str) -> Bool { not lines.is_empty() and not lines.ends_with("\n") }
