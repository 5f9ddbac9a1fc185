fn value(kind: Type, text: Str) -> Value { kind.parse(text) else panic("{text} should parse") }

test "each type reads its own values" {
  expect Type.text.parse("eu") == :text("eu")
  expect Type.number.parse("-12.50") == :number(-12.5)
  expect Type.boolean.parse(each("true", "TRUE")) == :boolean(true)
  expect Type.boolean.parse("False") == :boolean(false)
  expect Type.one_of(Set.of(["eu", "us"])).parse("us") == :text("us")
}

test "a value of another type is refused" {
  expect Type.number.parse(each("full", "80%", "1.2.3", "0.0000001", "1e30", "NaN")) is none
  expect Type.boolean.parse(each("yes", "1")) is none
  expect Type.version.parse("latest") is none
  expect Type.one_of(Set.of(["eu", "us"])).parse("EU") is none
}

test "a number is spelled without the zeros after its decimals" {
  text = each("0", "100", "-47.5", "0.000001")
  expect value(:number, text).spelling() == text
}

test "1.10 is below 1.9 as a number, and above it as a version" {
  expect value(:number, "1.10").is_below(value(:number, "1.9"))
  expect value(:version, "1.9").is_below(value(:version, "1.10"))
}

test "a number is exact to its limits, and is refused rather than rounded" {
  text = each("9000000000000.000001", "-9000000000000.000001")
  expect value(:number, text).spelling() == text
  expect Type.number.parse(each("10000000000000", "-10000000000000", "39.9999999")) is none
}
