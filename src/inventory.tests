const attributes: List<Attribute> = [
  Attribute { name: "id", kind: :text },
  Attribute { name: "region", kind: :text },
  Attribute { name: "battery", kind: :number },
]

fn flaws(text: Str) -> List<Text> {
  _ = read(text, attributes) catch unusable { return unusable.flaws.map(flaw => flaw.render("f")) }
  []
}

test "columns are found by name, cells are trimmed, and other columns are ignored" {
  expect read("\u{feff}battery,notes, region ,id\r\n 80 ,x,\"eu, west\", a\r\n", attributes)
    == [Device { id: "a", readings: [:text("a"), :text("eu, west"), :number(80)] }]
}

test "an empty or blank cell is missing" {
  cell = each("", " ", "\"\"", "\t", "\u{a0}")
  expect read("id,region,battery\na,{cell},{cell}", attributes)[0].readings
    == [:text("a"), none, none]
}

test "an inventory may have no devices" { expect read("id,region,battery\n", attributes) == [] }

test "every attribute needs a column" {
  expect flaws("id,Region,battery\na,eu,1") == ["f:1: error: there's no column for `region`"]
  expect flaws("").size == 3
}

test "each bad row is reported with its line" {
  expect flaws("id,region,battery\na,eu,full\n\n,eu,1\n a,us,2\n\"b\nc\",eu,3\nd,eu,4\n") == [
    "f:2: error: `battery` is a number, but \"full\" isn't",
    "f:4: error: this device has no id",
    "f:5: error: the id \"a\" is already on line 2",
    "f:6: error: this id has a control character",
  ]
}

test "a row that's cut short isn't taken for missing attributes" {
  expect flaws("id,region,battery\na,eu,1\n{each("b,eu", "b,\"eu", "b,eu,1,2")}") is [flaw]
    and flaw.starts_with("f:3: error: ")
}

test "a column can't appear twice" {
  expect flaws("id,region,battery, region\n") is [flaw] and flaw.starts_with("f:1: error: ")
}
