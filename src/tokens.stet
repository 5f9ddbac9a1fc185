// Splits a rollout file into tokens. Line breaks are just whitespace, and # starts a comment.
import scan
import unicode
import ./mistakes { Mistake, Span }

// A numeral is a number or a version. The checker tells which, from what it's compared with.
pub type Kind = name | keyword | symbol | numeral | string(Text) | end

// `text` is the token as it was written.
pub data Token { kind: Kind, text: Text, span: Span }

const keywords: List<Text> = [
  "release", "attribute", "let", "wave", "where",
  "and", "or", "not", "in", "is", "missing", "true", "false",
]

// A symbol comes before any that it starts with.
const symbols: List<Text> = [
  "==", "!=", "<=", ">=", "<", ">", "=", "(", ")", "[", "]", ",", ":", "%",
]

const name_characters = ascii_set_where(c => c is 'a'..='z' | 'A'..='Z' | '0'..='9' | '_' | '-')

const numeral_characters =
  ascii_set_where(c => c is 'a'..='z' | 'A'..='Z' | '0'..='9' | '_' | '.' | '-' | '+')

// The last token is always :end. It sits just after the one before, where something may be missing.
pub fn split(source: Str) -> List<Token> {
  refuse_other_line_breaks(source)

  var input = scan.new(source, scan.Comments { line: "#" }), tokens = List<Token>()
  while input.skip_to_token() is some(first) {
    start = input.offset()
    kind = read_token(edit input, first)
    tokens.push(Token {
      kind,
      text: input.text_since(start),
      span: Span { start, end: input.offset() },
    })
  }

  end = tokens.last()?.span.end else 0
  tokens.push(Token { kind: :end, text: "", span: Span { start: end, end } })
  tokens
}

// An editor may show one of these as a line break, though a comment would run on past it and
// swallow what looks like the next line of a condition.
fn refuse_other_line_breaks(source: Str) {
  for (start, character) in unicode.char_indices(source) {
    end = start + character.utf8_size()
    if character is '\u{b}' | '\u{c}' | '\u{85}' | '\u{2028}' | '\u{2029}'
        or (character == '\r' and source.get(end) != '\n') {
      fail Mistake(Span { start, end }, "end a line with LF or CR LF")
    }
  }
}

fn read_token(edit input: scan.Scanner, first: u8) -> Kind {
  if first.is_letter() or first == '_' {
    return if keywords.has(input.eat_while(name_characters)) { :keyword } else { :name }
  }

  if first.is_digit() or first == '-' {
    input.skip_while(numeral_characters)
    return :numeral
  }

  if first == '"' { return :string(read_string(edit input)) }

  for symbol in symbols {
    if input.eat(symbol) { return :symbol }
  }

  start = input.offset()
  stray = input.next() else panic("the caller saw a character")
  fail mistake_since(start, input, explain_stray(stray))
}

table explain_stray(character: Char) -> Str {
  '&'  => "write `and` to require both conditions"
  '|'  => "write `or` to accept either condition"
  '!'  => "write `not` to negate a condition"
  '\'' => "text goes in double quotes"
  else => "this character isn't part of the language"
}

fn read_string(edit input: scan.Scanner) -> Text {
  start = input.offset()
  _ = input.eat("\"")

  var text = ""
  loop {
    text.add(input.eat_chars_while(c => c != '"' and c != '\\' and c != '\n'))
    escape = input.offset()
    if input.eat("\"") {
      return text
    } else if input.eat(`\"`) {
      text.push('"')
    } else if input.eat(`\\`) {
      text.push('\\')
    } else if input.eat(`\`) {
      fail mistake_since(escape, input, "a backslash can only come before a quote or a backslash")
    } else {
      fail mistake_since(start, input, "this text has no closing quote")
    }
  }
}

fn mistake_since(start: Size, input: scan.Scanner, message: Str) -> Mistake {
  Mistake(Span { start, end: input.offset() }, message)
}
