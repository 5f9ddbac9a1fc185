// Recognizes an inventory's header further down, where a second export was joined to the first.
import csv
import ./blanks
import ./text_files

pub type Header { sorted_names: List<Text>, needed_names: Set<Text> }

// `needed_names` are the columns that the rollout reads, which are `id` and those that it declares.
pub fn Header.new(names: [Text], needed_names: [Text]) -> Header {
  Header { sorted_names: trimmed_and_sorted(names), needed_names: Set.of(needed_names) }
}

// Says whether the cells are just the header's names, or include all that are needed, in any order.
// If only `id` is needed, that isn't enough to tell a header from a device.
pub fn Header.is_repeated_by(self, row: [Text]) -> Bool {
  // Every header names `id`, so few rows need sorting.
  if not row.any(cell => blanks.trim(cell) == "id") { return false }

  cells = trimmed_and_sorted(row)
  cells == @sorted_names or (@needed_names.size > 1 and Set.of(cells).has_all(@needed_names))
}

// The same, for a line that wasn't valid CSV. A byte-order mark may only come before a quote at the
// start of a file, so this reads the line as if it began one.
pub fn Header.is_repeated_at(self, text: Str, line: Size) -> Bool {
  var rest = text
  for _ in 1..line { rest = rest.cut('\n').1 else return false }

  var reader = csv.reader(text_files.without_marks(rest), ',')
  (reader.next() catch _ { false }) and @is_repeated_by(reader.row)
}

fn trimmed_and_sorted(cells: [Text]) -> List<Text> {
  cells.map(cell => Text(blanks.trim(cell))).sorted()
}
