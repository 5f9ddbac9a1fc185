// Mistakes in a rollout file, and how they're shown to the person who wrote it.
import printf
import scan
import unicode

// Byte offsets in the rollout file.
pub data Span { start: Size, end: Size }
pub data Mistake { span: Span, message: Text }

// Gives the location as editors expect it, and then the line with the mistake underlined.
pub fn Mistake.render(self, file: Str, source: Str) -> Text {
  position = scan.position(source, @span.start)
  line_start = if source[..@span.start].find_last('\n') is some(at) { at + 1 } else { 0 }
  line = source[line_start..].cut('\n').0.trim_suffix("\r")
  indent = unicode.display_width(printable(source[line_start..@span.start]))
  width = unicode.display_width(printable(source[@span.start..@span.end].cut('\n').0.trim_end()))

  [
    "{file}:{position.line}:{position.column}: error: {@message}",
    "  | {printable(line)}",
    "  | {" ".repeat(indent)}{"^".repeat(max(width, 1))}",
  ].join("\n")
}

fn printable(text: Str) -> Text { printf.replace_control_chars(text.replace("\t", " ")) }

test "a mistake is underlined, whatever comes before it" {
  source = "one\r\n\t\"東\" == two\r\nthree"
  expect Mistake { span: Span { start: 15, end: 18 }, message: "no" }.render("a", source)
    == "a:2:9: error: no\n  |  \"東\" == two\n  |          ^^^"
}

test "a mistake can be at the end of an empty file" {
  expect Mistake { span: Span { start: 0, end: 0 }, message: "no" }.render("a", "")
    == "a:1:1: error: no\n  | \n  | ^"
}
