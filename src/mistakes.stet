// Mistakes in a rollout file, and how they're shown to the person who wrote it.
import printf
import scan
import unicode
import ./messages

// Byte offsets in the rollout file.
pub data Span { start: Size, end: Size }

pub type Mistake { pub readonly span: Span, pub readonly message: Text }
  claim @message.size <= messages.max_message_bytes

pub fn Mistake.new(span: Span, message: Str) -> Mistake {
  Mistake { span, message: messages.shorten(message) }
}

// How much of a long line, such as a list of ids, is shown on each side of a mistake's start.
const context_bytes = 100

// Gives the location as editors expect it, and then the line with the mistake underlined.
pub fn Mistake.render(self, file: Str, source: Str) -> Text {
  position = scan.position(source, @span.start)
  line_start = if source[..@span.start].find_last('\n') is some(at) { at + 1 } else { 0 }
  before = source[line_start..@span.start]
  after = source[@span.start..].cut('\n').0.trim_suffix("\r")
  shown_after = after.first_bytes(context_bytes)

  lead = printable(ellipsis(before) + before.last_bytes(context_bytes))
  width = unicode.display_width(printable(shown_after.first_bytes(@span.end - @span.start)))

  [
    "{file}:{position.line}:{position.column}: error: {printable(@message)}",
    "  | {lead}{printable(shown_after)}{ellipsis(after)}",
    "  | {" ".repeat(unicode.display_width(lead))}{"^".repeat(max(width, 1))}",
  ].join("\n")
}

fn ellipsis(side: Str) -> Str {
  if side.size > context_bytes { "..." } else { "" }
}

fn printable(text: Str) -> Text { printf.replace_control_chars(text.replace("\t", " ")) }

test "a mistake is underlined, whatever comes before it" {
  source = "one\r\n\t\"東\" == two\r\nthree"
  expect Mistake { span: Span { start: 15, end: 18 }, message: "no" }.render("a", source)
    == "a:2:9: error: no\n  |  \"東\" == two\n  |          ^^^"
}

test "a mistake can be at the end of an empty file" {
  expect Mistake { span: Span { start: 0, end: 0 }, message: "no" }.render("a", "")
    == "a:1:1: error: no\n  | \n  | ^"
}

test "a long line is cut to the part around the mistake" {
  source = "a".repeat(500) + "X" + "b".repeat(500)
  lines = Mistake { span: Span { start: 500, end: 501 }, message: "no" }.render("a", source)
  expect lines.lines()[1] == "  | ...{"a".repeat(100)}X{"b".repeat(99)}..."
  expect lines.lines()[2] == "  | {" ".repeat(103)}^"
}

test "a message that quotes the file can't carry a terminal code" {
  expect Mistake { span: Span { start: 0, end: 0 }, message: "\u{1b}[31m" }.render("a", "")
    .starts_with("a:1:1: error: \u{fffd}[31m\n")
}
