// Firmware versions, which are ordered as in Semantic Versioning but may have any count of numbers.

// Versions are ordered by these fields, from first to last.
pub type Version {
  numbers: List<Int>,  // Trailing zeros are dropped, so that 2.4 equals 2.4.0.
  is_final: Bool,      // A final release comes after all of its pre-releases.
  pre_release: List<Label>,
}

Version is Ordered

// One of the dotted parts of a pre-release, such as "rc" or "1". Numbers come before words.
type Label { word: Text = "", number: Int = 0 }

Label is Ordered

const label_characters = ascii_set_where(c => c is 'a'..='z' | 'A'..='Z' | '0'..='9' | '-')

// Reads a version such as 2.4, 2.4.0-rc.1 or 2.4.0+build7. The part after a plus is ignored.
pub fn parse(text: Str) -> Version? {
  (ordered_part, build) = text.cut('+')
  if build is some(labels) and not labels.split('.').all(is_label) { return none }

  (release, suffix) = ordered_part.cut('-')
  var numbers = List<Int>()
  for digits in release.split('.') { numbers.push(try digits.parse_digits(10)) }
  while numbers.last() == 0 { _ = numbers.pop() }

  var pre_release = List<Label>()
  if suffix is some(labels) {
    for label in labels.split('.') { pre_release.push(try parse_label(label)) }
  }

  Version { numbers, is_final: suffix is none, pre_release }
}

// Says whether a dash is followed by digits, a dot and a digit, as if it began a second version.
pub fn looks_like_range(text: Str) -> Bool {
  suffix = text.cut('-').1 else return false
  suffix.split('-').any(part => {
    (major, some(rest)) = part.cut('.') else return false
    not major.is_empty() and major.bytes.all(c => c.is_digit()) and rest.get(0) is some('0'..='9')
  })
}

// Writes at least three numbers, as is usual.
pub fn Version.spelling(self) -> Text {
  var numbers = @numbers.map(number => "{number}")
  while numbers.size < 3 { numbers.push("0") }
  if @is_final { return numbers.join(".") }

  labels = @pre_release.map(label => if label.word == "" { "{label.number}" } else { label.word })
  "{numbers.join(".")}-{labels.join(".")}"
}

fn is_label(text: Str) -> Bool {
  not text.is_empty() and text.bytes.all(c => label_characters.has(c))
}

fn parse_label(text: Str) -> Label? {
  if not is_label(text) { return none }
  if text.bytes.all(c => c.is_digit()) { return Label { number: try text.parse_digits(10) } }
  Label { word: text }
}
