// The language's types and values. A rollout file and an inventory spell a value in the same way.
import ./versions { Version }

pub type Number = Decimal(6)
pub type Type = text | number | boolean | version | one_of(Set<Text>)
pub type Value = text(Text) | number(Number) | boolean(Bool) | version(Version)

pub spec fn has_type(value: Value, kind: Type) -> Bool {
  match value {
    :text(text) => kind is :text or (kind is :one_of(choices) and choices.has(text))
    :number(_) => kind is :number
    :boolean(_) => kind is :boolean
    :version(_) => kind is :version
  }
}

// Returns none if `text` doesn't spell a value of this type.
pub fn Type.parse(self, text: Str) -> Value? {
  claim if result is some(value) { has_type(value, self) }

  match self {
    :text => :text(text)
    :number => :number(try Number.read(text))
    :boolean => :boolean(try parse_boolean(text))
    :version => :version(try versions.parse(text))
    :one_of(choices) => if choices.has(text) { :text(text) } else { none }
  }
}

fn parse_boolean(text: Str) -> Bool? {
  if text.equals_no_case_ascii("true") { return true }
  if text.equals_no_case_ascii("false") { return false }
  none
}

const max_choices_shown = 10

// Completes a sentence such as "`battery` is …".
pub fn Type.describe(self) -> Text {
  match self {
    :text => "text"
    :number => "a number"
    :boolean => "true or false"
    :version => "a version"
    :one_of(choices) => {
      shown = List.filled_by(min(choices.size, max_choices_shown), at => quoted(choices.key_at(at)))
      rest = if choices.size > shown.size { " and {choices.size - shown.size} more" } else { "" }
      "one of {shown.join(", ")}{rest}"
    }
  }
}

// Text has no order, so that nobody compares "1.10" with "1.9" by their spelling.
pub fn Type.is_ordered(self) -> Bool { self is :number | :version }

// Two lists have to share a value, or else `!=` would be true of every device that reports both.
pub fn Type.compares_with(self, other: Type) -> Bool {
  if self is :one_of(choices) and other is :one_of(others) { return choices.has_any(others) }
  self == other or (self is :text | :one_of(_) and other is :text | :one_of(_))
}

// Writes text as a rollout file does.
pub fn quoted(text: Str) -> Text { "\"{text.replace(`\`, `\\`).replace(`"`, `\"`)}\"" }

pub fn Value.spelling(self) -> Text {
  match self {
    :text(text) => quoted(text)
    :number(number) => number.text().without_trailing_zeros()
    :boolean(flag) => "{flag}"
    :version(version) => version.spelling()
  }
}

pub fn Value.is_below(self, other: Value) -> Bool {
  match (self, other) {
    (:number(a), :number(b)) => a < b
    (:version(a), :version(b)) => a < b
    else => panic("the checker only orders two numbers or two versions")
  }
}
