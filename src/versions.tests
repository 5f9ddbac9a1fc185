fn version(text: Str) -> Version { parse(text) else panic("{text} should be a version") }

const rising: List<Text> = [
  "0", "0.0.1", "0.9", "1.0.0-2", "1.0.0-alpha", "1.0.0-alpha.1", "1.0.0-alpha.beta",
  "1.0.0-beta.2", "1.0.0-beta.11", "1.0.0-rc.1", "1.0.0", "1.0.0.1", "1.9", "1.10", "2",
]

test "versions are ordered by their numbers, and a pre-release comes before its release" {
  for i, a in rising {
    for j, b in rising {
      expect (version(a) < version(b)) == (i < j)
      expect (version(a) == version(b)) == (i == j)
    }
  }
}

test "zeros and build labels don't change a version" {
  expect version(each("2.4.0", "2.4.0.0", "2.04", "2.4+build-7.1")) == version("2.4")
}

test "three numbers compare as a tuple does" (a: (u8, u8, u8), b: (u8, u8, u8)) {
  expect (version("{a.0}.{a.1}.{a.2}") < version("{b.0}.{b.1}.{b.2}")) == (a < b)
}

test "a version's spelling reads back as the same version" {
  for text in rising { expect version(version(text).spelling()) == version(text) }
  expect version("0").spelling() == "0.0.0"
}

test "a malformed version is refused" {
  text = each("", "v1", "1.", ".1", "1..2", "-1", "1-", "1+", "1-a..b", "1.x", "1 .2", "1-é")
  expect parse(text) is none
  expect parse("1.99999999999999999999") is none
}

// Pre-release labels in Semantic Versioning's order: numbers by value, and then words in ASCII.
const rising_labels: List<Text> = ["0", "2", "10", "-", "1a", "RC", "a", "a-1", "rc10", "rc2"]

type Numeral = Int where 0 <= it <= 2
type LabelRank = Int where 0 <= it <= 9
data Draft { numbers: (Numeral, Numeral), labels: List<LabelRank>, has_build: Bool }

fn Draft.version(self) -> Version {
  var text = "{@numbers.0 * 5}.{@numbers.1 * 5}"
  for at, rank in @labels {
    text.add("{if at == 0 { "-" } else { "." }}{rising_labels[rank]}")
  }

  version(if @has_build { "{text}+b-1.2" } else { text })
}

fn Draft.precedes(self, other: Draft) -> Bool {
  if @numbers != other.numbers { return @numbers < other.numbers }
  if @labels.is_empty() { return false }
  other.labels.is_empty() or @labels < other.labels
}

test "versions are ordered as in Semantic Versioning" (a: Draft, b: Draft) {
  for other in [b, Draft { ..b, numbers: a.numbers }] {
    expect (a.version() < other.version()) == a.precedes(other)
    expect (a.version() == other.version()) == not (a.precedes(other) or other.precedes(a))
  }

  expect version(a.version().spelling()) == a.version()
}
