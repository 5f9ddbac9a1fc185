import ./checker
import ./model/inputs
import ./samples
import ./values { Number }

const attributes: List<Attribute> = [
  Attribute { name: "id", kind: :text },
  Attribute { name: "region", kind: :text },
  Attribute { name: "battery", kind: :number },
]

fn flaws(text: Str, columns: [Attribute] = attributes) -> List<Text> {
  _ = read(text, columns) catch unusable { return unusable.flaws.map(flaw => flaw.render("f")) }
  []
}

test "columns are found by name, cells are trimmed, and other columns are ignored" {
  expect read("\u{feff}battery,notes, region ,id\r\n 80 ,x,\"eu, west\", a\r\n", attributes)
    == [Device { id: "a", readings: [:text("a"), :text("eu, west"), :number(80)] }]
}

test "an empty or blank cell is missing" {
  cell = each("", " ", "\"\"", "\t", "\u{a0}")
  expect read("id,region,battery\na,{cell},{cell}\n", attributes)[0].readings
    == [:text("a"), none, none]
}

test "a cell is missing just when there's nothing to see in it" (picks: List<u8>) {
  characters = inputs.blank_characters.char_list()
  blank = picks.map(pick => "{characters[Int(pick) % characters.size]}").join("")
  expect read("id,region,battery\na,\"{blank}\",\"{blank}\"\n", attributes)[0].readings
    == [:text("a"), none, none]
  expect flaws("id,region,battery\n\"{blank}\",eu,1\n") == ["f:2: error: this device has no id"]

  for mark in ["x", "-", "0", "東", "\u{fffd}"] {
    [device] = read("id,region,battery\na,\"{blank}{mark}{blank}\",\n", attributes)
      else panic("there's one row")
    expect device.readings[1] == :text(mark)
  }
}

// Leaves out the line numbers, which a line break in a cell would move.
fn complaints(text: Str) -> List<Text> {
  flaws(text).map(flaw => Text((flaw.cut(' ').1 else flaw).cut_text(" on line ").0))
}

test "blank characters around the cells hide no flaw, and add none" (seed: u16) {
  for export in [
    "id,region,battery\na,eu,1\na,us,2\n,eu,3\nb,eu,full\n",
    "id,region,battery,notes\nnotes,battery,region,id\nregion,id,battery\n",
    "id,region,battery,region\n",
    "id,,region,,battery,,,\na,,eu,,1,,,\n",
  ] {
    expect complaints(inputs.with_blanks(export, seed)) == complaints(export)
  }
}

test "columns with the same blank name are unnamed, and not repeats" {
  blank = each(" ", "\u{0}")
  expect flaws("id,region,battery,{blank},{blank}\na,eu,1,,\n").is_empty()
}

test "an inventory may have no devices" { expect read("id,region,battery\n", attributes) == [] }

test "every attribute needs a column" {
  expect flaws("id,Region,battery\na,eu,1\n") == ["f:1: error: there's no column for `region`"]
  expect flaws("\n\nid,region\n") == ["f:3: error: there's no column for `battery`"]
  expect flaws(each("", "\u{feff}")).size == 3
}

test "each bad row is reported with its line" {
  expect flaws("id,region,battery\na,eu,full\n\n,eu,1\n a,us,2\n\"b\nc\",eu,3\nd,eu,4\n") == [
    "f:2: error: `battery` is a number, but \"full\" isn't",
    "f:4: error: this device has no id",
    "f:5: error: the id \"a\" is already on line 2",
    "f:6: error: this id has a control character",
  ]
}

test "a row that's cut short isn't taken for missing attributes" {
  expect flaws("id,region,battery\na,eu,1\n{each("b,eu", "b,\"eu", "b,eu,1,2")}\n") is [flaw]
    and flaw.starts_with("f:3: error: ")
}

test "a cut is reported first, and then the rows above it" {
  expect flaws("id,region,battery\n,eu,1\nb,eu,-")
    == ["f:3: error: {text_files.cut_off}", "f:2: error: this device has no id"]
}

test "a cut just after a line break inside a cell is refused too" {
  expect flaws("id,region,battery\na,eu,\"1\n") == ["f:2: error: a quote isn't closed"]
}

test "a column can't appear twice" {
  expect flaws("id,region,battery, region\n") is [flaw] and flaw.starts_with("f:1: error: ")
}

test "a line can't end with a lone CR" {
  expect flaws("id,region,battery\na,eu,1\rb,eu,1\n") is [flaw] and flaw.starts_with("f:2: error: ")
}

test "an id can't break a line or change the direction of text" {
  mark = each("\t", "\r", "\u{7f}", "\u{85}", "\u{2028}", "\u{200f}", "\u{202e}", "\u{2066}")
  expect flaws("id,region,battery\n\"a{mark}b\",eu,1\n")
    == ["f:2: error: this id has a control character"]
}

test "a message that quotes a cell can't carry a terminal code" {
  expect flaws("id,region,battery\na,eu,1\u{1b}[2J\n")
    == ["f:2: error: `battery` is a number, but \"1\u{fffd}[2J\" isn't"]
}

// Texts that a looser reader might merge, split or take for missing.
table Word | text: Str {
  empty    | ""
  lower    | "ab"
  upper    | "AB"
  longer   | "ab0"
  seven    | "7"
  zeros    | "007"
  null     | "null"
  not_sent | "N/A"
  comment  | "#a"
  comma    | "a, b"
  quote    | "7\" é"
}

data Row { id: Word, region: Word, battery: i8?, is_spaced: Bool }

fn Row.line(self) -> Text {
  space = if @is_spaced { " \u{a0}" } else { "" }
  cells: List<Text> = [@id.text, @region.text, @battery.map(level => "{level}") else ""]
  cells.map(cell => "\"{space}{cell.replace("\"", "\"\"")}{space}\"").join(",") + "\n"
}

fn Row.device(self) -> Device {
  var readings: Readings = [:text(@id.text), none, none]
  if @region != :empty { readings[1] = :text(@region.text) }
  if @battery is some(level) { readings[2] = :number(Number.units(Int(level) * 1_000_000)) }
  Device { id: @id.text, readings }
}

fn file_of(rows: [Row]) -> Text { "id,region,battery\n" + rows.map(row => row.line()).join("") }

test "each row is read as it's written, unless its id is empty or taken" (rows: List<Row>) {
  var good = List<Row>(), bad_lines = List<Text>()
  for at, row in rows {
    if row.id == :empty or good.any(other => other.id == row.id) {
      bad_lines.push("f:{at + 2}")
    } else {
      good.push(row)
    }
  }

  expect read(file_of(good), attributes) == good.map(row => row.device())
  expect flaws(file_of(rows)).map(flaw => Text(flaw.cut_text(": error").0)) == bad_lines
}

test "a cell is missing just when it's blank or one of its own attribute's placeholders" (
  row: Row,
  listed: (Word, Word),
) {
  words = [listed.0, listed.1].filter(word => word != :empty)
  if row.id == :empty or words.is_empty() { return }

  quoted = words.map(word => "\"{word.text.replace("\"", "\\\"")}\"")
  rollout = checker.compile("""
    release "r"
    attribute region: text missing as [{quoted.join(", ")}]
    attribute battery: number
    wave a: 5% where true

    """)

  blanked = Row { ..row, region: if words.has(row.region) { :empty } else { row.region } }
  expect read(file_of([row]), rollout.attributes) == [blanked.device()]
}

// The header has a column that's ignored, and two with no name.
test "a row is refused as a header just when it has the header's or the declared names" {
  columns = attributes[..each(1, 2)]
  names: List<Text> = ["id", "region", "notes", "", ""]
  words: List<Text> = ["id", "region", "notes", "", "ID"]
  mark = each("", "\u{feff}", "\u{feff}\u{feff}")
  (opening, closing) = each(("", ""), (" ", "\u{a0}"), ("\"", "\""), ("\" ", " \""))
  for n in 0..words.size.pow(4) {
    cells = List.filled_by(4, at => words[n / words.size.pow(at) % words.size]) + [""]
    is_same = names.all(name => cells.count(cell => cell == name) == names.count(o => o == name))
    is_header = is_same or (columns.size == 2 and cells.has("id") and cells.has("region"))
    row = cells.map(cell => "{opening}{cell}{closing}").join(",")
    text = "{names.join(",")}\na,\"e\nu\",,,\n{mark}{row}\r\nb,us,,,\n"
    found = flaws(text, columns)
    if is_header {
      expect found == ["f:4: error: this row repeats the header"]
    } else if mark == "" and cells[0] != "" {
      expect read(text, columns).map(device => device.id) == ["a", cells[0], "b"]
    } else {
      expect not found.any(flaw => flaw.contains("repeats"))
    }
  }
}

test "a header with other ignored columns is refused, if it has every declared name" {
  row = each("battery,region,id,comment", "battery,id,region", "\u{feff}\"id\",x,region,y,battery")
  expect flaws("id,region,battery,notes\n{row}\n") == ["f:2: error: this row repeats the header"]
  expect read("id,region,battery,notes\nid,region,1,Battery\n", attributes).size == 1
}

test "a repeated header is named as one, and not for its id or its values" {
  expect flaws("id,region,battery\nid,eu,1\nid,region,battery\nbattery,id,region\n")
    == ["f:3: error: this row repeats the header", "f:4: error: this row repeats the header"]
  expect flaws("id\n{each("", "\u{feff}")}id\n", attributes[..1])
    == ["f:2: error: this row repeats the header"]
}

test "a placeholder doesn't hide a header" {
  region = Attribute { name: "region", kind: :text, placeholders: Set.of(["region"]) }
  expect flaws("id,region\nid,region\n", [attributes[0], region])
    == ["f:2: error: this row repeats the header"]
}

test "a device that reports nothing is kept, however many attributes there are" {
  columns =
    attributes + List.filled_by(each(0, 1, 20), n => Attribute { name: "c{n}", kind: :text })
  text = "{columns.map(column => column.name).join(",")}\na{",".repeat(columns.size - 1)}\n"
  expect read(text, columns) is [device] and device.readings[1..].all(reading => reading is none)
}

test "a damaged inventory is selected from or refused" (position: u16, new_byte: u8?) {
  rollout = checker.compile(samples.example_rollout.utf8_lossy())
  text = samples.damage(samples.example_fleet, position, new_byte)
  devices = read(text, rollout.attributes) catch unusable {
    expect not unusable.flaws.is_empty()
    return
  }

  expect rollout.select(devices).sum(ids => ids.size) <= devices.size
}
