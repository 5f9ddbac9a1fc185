test "each kind of token" {
  tokens = split("wave early-eu: 2.5% # a comment\n  where v>=2.4.0-rc.1 or t<-5")
  expect tokens.map(token => token.text).join(" ")
    == "wave early-eu : 2.5 % where v >= 2.4.0-rc.1 or t < -5 "
  expect tokens[..4].map(token => token.kind) == [:keyword, :name, :symbol, :numeral]
  expect tokens[1].span == Span { start: 5, end: 13 }
}

test "text can hold quotes, backslashes and a #" {
  expect split(`"7\" #é \\"`)[0].kind == :string(`7" #é \`)
}

test "the end is just after the last token" {
  expect split("a  # more\n\n")[1].span == Span { start: 1, end: 1 }
  expect split("")[0].kind == :end
}

test "a bad token is refused where it starts" {
  (source, start, message) = each(
    ("a && b", 2, "write `and` to require both conditions"),
    ("a == 'b'", 5, "text goes in double quotes"),
    ("a # note\r and b", 8, "end a line with LF or CR LF"),
    ("a # note\u{2028} and b", 8, "end a line with LF or CR LF"),
    ("a ≥ 1", 2, "this character isn't part of the language"),
    ("a == \"b\n\"", 5, "this text has no closing quote"),
    (`"a\n"`, 2, "a backslash can only come before a quote or a backslash"),
  )

  _ = split(source) catch mistake {
    expect mistake.span.start == start and mistake.message == message
    return
  }

  panic("{source} was accepted")
}

// Unicode's mandatory line breaks (UAX #14), which an editor may show as the end of a line.
const line_breaks = "\n\u{b}\u{c}\r\u{85}\u{2028}\u{2029}"

// Returns the words that count, or none if the file is refused.
fn words(source: Str) -> Text? {
  tokens = split(source) catch _ { return none }
  tokens.map(token => token.text).join("")
}

test "a comment runs to the end of what looks like its line, and no further" {
  for code in 0..0x3100 {
    character = Char.of(u32(code)) else panic("the surrogates come later")
    found = words("a # note{character}b\nc")
    if character == '\n' {
      expect found == "abc"
    } else if line_breaks.char_list().has(character) {
      expect found is none
    } else {
      expect found == "ac"
    }
  }
}
