// Recognizes an inventory's header further down, where a second export was joined to the first.
import csv
import unicode
import ./values

pub type Header { sorted_names: List<Text> }

pub fn Header.new(names: [Text]) -> Header { Header { sorted_names: trimmed_and_sorted(names) } }

// Says whether the row has just the header's names, in any order, after any byte-order mark.
pub fn Header.is_repeated_by(self, row: [Text]) -> Bool {
  // Every header names `id`, so few rows need sorting.
  if not row.any(cell => unicode.trim(cell).ends_with("id")) { return false }

  var unmarked = copy row
  unmarked[0] = without_marks(row[0])
  trimmed_and_sorted(row) == @sorted_names or trimmed_and_sorted(unmarked) == @sorted_names
}

// The same, for a line that wasn't valid CSV. A byte-order mark may only come before a quote at the
// start of a file, so this reads the line as if it began one.
pub fn Header.is_repeated_at(self, text: Str, line: Size) -> Bool {
  var rest = text
  for _ in 1..line { rest = rest.cut('\n').1 else return false }

  var reader = csv.reader(without_marks(rest), ',')
  (reader.next() catch _ { false }) and @is_repeated_by(reader.row)
}

fn trimmed_and_sorted(cells: [Text]) -> List<Text> {
  cells.map(cell => Text(values.trim_cell(cell))).sorted()
}

// An empty export may be just a mark, so there can be several.
fn without_marks(text: Str) -> Str {
  unicode.split_prefix_where(text, character => character == '\u{feff}').1
}
