// Blank characters, which are spaces, controls and those that have no glyph. They're trimmed from
// both ends of every cell of an inventory.
import unicode

fn is_blank(character: Char) -> Bool {
  character.is_space()
    or unicode.category(character) == :control
    or unicode.is_default_ignorable(character)
}

pub inline fn trim(text: Str) -> Str {
  // This runs on every cell, even of ignored columns, and most have visible ASCII at both ends.
  if text.bytes.first() is some('!'..='~') and text.bytes.last() is some('!'..='~') { return text }
  unicode.trim_where(text, is_blank)
}

// Names what `trim` takes off this text. Only a space could be found without its code.
pub fn describe_ends(text: Str) -> Text {
  (leading, rest) = unicode.split_prefix_where(text, is_blank)
  ends = leading + unicode.split_suffix_where(rest, is_blank).1
  hidden = ends.char_list().first_where(blank => not blank.is_space()) else return "a space"
  "the blank character U+{Int(hidden).hex(4).upper_ascii()}"
}
