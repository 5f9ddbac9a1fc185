// Writes the model's plans as rollout files, and its units as inventories.
import random
import ./plans { Edition, Field, Plan, Rank, Rule, Statement, Unit }

// What the export writes for a gap, if it doesn't leave the cell blank. Some of these are another
// spelling of one of the attribute's values, and some are how its partner spells a value.
table placeholders(field: Field) -> Str {
  :region    => "N/A"
  :home      => "null EU"
  :battery   => "-1 9.0 N/A"
  :reserve   => "9"
  :installed => "1.9.0 unknown"
  :floor     => "1.10"
  :beta      => "FALSE"
  :enrolled  => ""
}

const symbols: List<Text> = ["==", "!=", "<", "<=", ">", ">="]

fn Field.reported(self, rank: Rank) -> Text { @values.words().list()[@fit(rank)] }

// Only an inventory may name a build.
pub fn literal(field: Field, rank: Rank) -> Text { field.reported(rank).cut('+').0 }

fn Field.declaration(self) -> Text {
  quoted = placeholders(self).words().map(word => "\"{word}\"")
  ending = if quoted.is_empty() { "" } else { " missing as [{quoted.join(", ")}]" }
  "attribute {@name}: {@declared}{ending}"
}

pub fn rollout_text(plan: Plan, release: Str = "model", shift: Int = 0) -> Text {
  var text = "release \"{release}\"\n"
  for field in Field.all { text.add("{field.declaration()}\n") }
  for Statement { role, rule, above } in plan.statements() {
    opening = match role {
      :definition => "let d{above.size} ="
      :exclusion => "exclude where"
      :wave(at, share) => "wave {plans.wave_name(at, shift)}: {share.text}% where"
    }

    text.add("{opening} {written(rule, above.size)}\n")
  }

  text
}

pub fn edition_text(edition: Edition) -> Text {
  rollout_text(edition.plan, edition.release(), edition.shift)
}

// Uses parentheses only where precedence needs them. `level` is 1 inside `and`, and 2 after `not`.
pub fn written(rule: Rule, defined: Int, level: Int = 0) -> Text {
  text = match rule {
    :constant(holds) => "{holds}"
    :beta => "beta"
    :named(back) => if defined == 0 { "false" } else { "d{max(defined - 1 - back, 0)}" }
    :compare(field, relation, rank) => {
      "{field.name} {symbols[field.allowed(relation)]} {literal(field, rank)}"
    }
    :limit_first(rank, relation, field) => {
      "{literal(field, rank)} {symbols[field.allowed(relation)]} {field.name}"
    }
    :with_partner(field, relation) => {
      "{field.name} {symbols[field.allowed(relation)]} {field.partner().name}"
    }
    :inside(field, a, b) => "{field.name} in [{literal(field, a)}, {literal(field, b)}]"
    :outside(field, a, b) => "{field.name} not in [{literal(field, a)}, {literal(field, b)}]"
    :absent(field) => "{field.name} is missing"
    :present(field) => "{field.name} is not missing"
    :opposite(inner) => "not {written(inner, defined, 2)}"
    :both(a, b) => "{written(a, defined, 1)} and {written(b, defined, 1)}"
    :either(a, b) => "{written(a, defined)} or {written(b, defined)}"
  }

  needs_parentheses = (rule is :either(_, _) and level >= 1) or (rule is :both(_, _) and level == 2)
  if needs_parentheses { "({text})" } else { text }
}

// Units differ in how their gaps are written, which makes no difference to any answer.
fn Unit.cell(self, field: Field) -> Text {
  if @rank(field) is some(rank) { return field.reported(rank) }
  gaps = placeholders(field).words().list()
  gaps.get(plans.bucket(field.name, @id) % (gaps.size + 1)) else ""
}

// The columns aren't in the order of the declarations.
pub fn inventory_text(units: [Unit]) -> Text {
  columns = Field.all.reversed()
  var text = "{columns.map(field => Text(field.name)).join(",")},id\n"
  for unit in units {
    for field in columns { text.add("{unit.cell(field)},") }
    text.add("{unit.id}\n")
  }

  text
}

// Spaces, controls and characters that have no glyph.
pub const blank_characters =
  " \t\n\u{a0}\u{3000}\u{0}\u{1a}\u{7f}\u{9f}\u{ad}\u{200b}\u{200e}\u{2060}\u{3164}\u{feff}"

fn some_blanks(edit rng: random.Rng) -> Text {
  characters = blank_characters.char_list()
  List.filled_by(rng.below(4), _ => "{characters[rng.below(characters.size)]}").join("")
}

// Puts a mix of blank characters around every cell's value. No value may hold a comma or a quote.
pub fn with_blanks(export: Str, seed: u64) -> Text {
  var text = "", rng = random.new(seed)
  for line in export.replace(`"`, "").lines() {
    cells = line.split(',').map(cell => "\"{some_blanks(edit rng)}{cell}{some_blanks(edit rng)}\"")
    text.add("{cells.join(",")}\n")
  }

  text
}

test "the fleet has every way of writing a gap" {
  field = each(Field.all)
  gaps = plans.fleet().filter(unit => unit.rank(field) is none).map(unit => unit.cell(field))
  expect Set.of(gaps).size == placeholders(field).words().count() + 1
}
