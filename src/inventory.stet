// Reads a CSV inventory, which has a row for each device and a column for each attribute.
import csv
import printf
import ./blanks
import ./conditions { Readings }
import ./headers { Header }
import ./messages
import ./rollouts { Attribute, Device }
import ./text_files
import ./values

pub data Unusable { flaws: List<Flaw> }

pub type Flaw { line: Size, message: Text }
  claim @message.size <= messages.max_message_bytes

fn Flaw.new(line: Size, message: Str) -> Flaw { Flaw { line, message: messages.shorten(message) } }

pub fn Flaw.render(self, file: Str) -> Text {
  "{file}:{@line}: error: {printf.replace_control_chars(@message)}"
}

// Fails with Unusable if anything is wrong, since a skipped row would hide a broken export.
// `text` is the whole file and not just its body, because the CSV reader skips a byte-order mark.
pub fn read(text: Str, attributes: [Attribute]) -> List<Device> {
  claim if succeeds {
    rollouts.have_distinct_ids(result) and rollouts.all_fit(result, attributes)
  }

  // No row is skipped, and none is counted twice.
  claim if succeeds { result.size == rows_below_header(text) }

  // A file that stops partway through a line is never accepted.
  claim if succeeds { text is "" | "\u{feff}" or text.ends_with("\n") }

  var loader = Loader {}
  loader.read_rows(text, attributes) catch e {
    loader.flaws.push(Flaw(e.line, "{e.kind.message()}"))
  }

  if text_files.is_cut_off(text_files.body(text)) {
    // The cut comes first, so that it's always shown, and stands for any other flaw in its line.
    line = text.count("\n") + 1
    fail Unusable {
      flaws: [Flaw(line, text_files.cut_off)] + loader.flaws.filter(flaw => flaw.line < line),
    }
  }

  if not loader.flaws.is_empty() { fail Unusable { flaws: loader.flaws } }
  loader.devices
}

type Loader {
  devices: List<Device> = [],
  line_by_id: Map<Text, Size> = Map(),
  flaws: List<Flaw> = [],
}
  claim rollouts.have_distinct_ids(@devices)
  claim every device in @devices { @line_by_id.has(device.id) }

spec fn rows_below_header(text: Str) -> Int {
  max(csv.table_of(csv.without_bom(text.bytes, true), ',').size - 1, 0)
}

const repeated_header = "this row repeats the header"

fn Loader.read_rows(edit self, text: Str, attributes: [Attribute]) {
  proved require @devices.is_empty()
  claim rollouts.all_fit(@devices, attributes)
  claim if succeeds and @flaws.is_empty() { @devices.size == rows_below_header(text) }

  // A `csv.named_reader` would look for repeated names before they're trimmed.
  var reader = csv.reader(text, ',')
  names: List<Text> = if reader.next() { reader.row } else { [] }
  column_by_name = index_columns(names, reader.line)

  // An absent column is more likely a misspelling than an attribute that no device reports.
  var columns = List<Size>()
  for attribute in attributes {
    if column_by_name.get(attribute.name) is some(column) {
      columns.push(column)
    } else {
      @flaws.push(Flaw(reader.line, "there's no column for `{attribute.name}`"))
    }
  }

  if not @flaws.is_empty() { return }

  header = Header(names, attributes.map(attribute => attribute.name))
  loop {
    invariant if @flaws.is_empty() {
      @devices.size + csv.table_of(reader.remaining(), ',').size == rows_below_header(text)
    }

    has_row = next_row(edit reader, names.size) catch e {
      if not header.is_repeated_at(text, e.line) { fail e }
      @flaws.push(Flaw(e.line, repeated_header))
      return
    }

    if not has_row { return }
    if header.is_repeated_by(reader.row) {
      @flaws.push(Flaw(reader.line, repeated_header))
      continue
    }

    cells = columns.map(column => blanks.trim(reader.row[column]))
    @add_device(reader.line, cells, attributes) catch flaw { @flaws.push(flaw) }
  }
}

// Any number of columns may have no name.
fn index_columns(names: [Text], line: Size) -> Map<Text, Size> {
  var column_by_name = Map<Text, Size>()
  for column, cell in names {
    name = blanks.trim(cell)
    if column_by_name.has(name) { fail csv.ParseError { line, kind: :duplicate_column } }
    if not name.is_empty() { column_by_name[name] = column }
  }

  column_by_name
}

// Reads a row of just `width` cells, or returns false if no row is left.
fn next_row(edit reader: csv.Reader, width: Size) -> Bool {
  reader.max_cells = width
  has_row = reader.next() catch csv.ParseError { line, kind: :too_many_cells } {
    fail csv.ParseError { line, kind: :wrong_cell_count }
  }

  if has_row and reader.row.size < width {
    fail csv.ParseError { line: reader.line, kind: :wrong_cell_count }
  }

  has_row
}

// `cells` are in the order of `attributes`, of which the first is the id.
fn Loader.add_device(edit self, line: Size, cells: [Str], attributes: [Attribute]) {
  // A row that's accepted becomes one device, with its own id and values, and changes no other.
  claim if succeeds {
    @devices.last() is some(device)
      and @devices == old @devices + [device]
      and device.id == cells[0]
      and are_read_from(device.readings, cells, attributes)
  }

  id = cells[0]
  if id.is_empty() { fail Flaw(line, "this device has no id") }

  // A line break in an id would pass for a second device in a list of ids.
  if id.chars.any(c => c.is_unsafe_to_print()) {
    fail Flaw(line, "this id has a control character")
  }

  if @line_by_id.get(id) is some(first) {
    fail Flaw(line, "the id {values.quoted(id)} is already on line {first}")
  }

  @line_by_id[id] = line
  @devices.push(Device { id, readings: read_cells(line, cells, attributes) })
}

spec fn is_gap(cell: Str, attribute: Attribute) -> Bool {
  cell.is_empty() or attribute.placeholders.has(cell)
}

// A gap is missing, and any other cell is its own value, so none is ever given a default.
spec fn are_read_from(readings: Readings, cells: [Str], attributes: [Attribute]) -> Bool {
  readings.size == attributes.size
    and readings.size <= cells.size
    and every at, reading in readings {
      (reading is none) == is_gap(cells[at], attributes[at])
        and (reading is none or reading == attributes[at].kind.parse(cells[at]))
    }
}

fn read_cells(line: Size, cells: [Str], attributes: [Attribute]) -> Readings {
  claim if succeeds { rollouts.fits(result, attributes) }
  claim if succeeds { are_read_from(result, cells, attributes) }

  // Only a value can be of the wrong type, so a placeholder is accepted wherever a blank is.
  claim if fails {
    any at, attribute in attributes {
      cells.get(at) is some(cell)
        and not is_gap(cell, attribute)
        and attribute.kind.parse(cell) is none
    }
  }

  var readings: Readings = List.filled(attributes.size, none)
  for at, Attribute { name, kind, placeholders } in attributes {
    cell = cells[at]
    if cell.is_empty() or placeholders.has(cell) { continue }
    readings[at] = kind.parse(cell)
      else fail Flaw(line, "`{name}` is {kind.describe()}, but {values.quoted(cell)} isn't")
  }

  readings
}
