// A slow, plain model of the language. It writes rollout files and inventories, works out who
// should be picked, and calls none of the program's code.
import codec
import random
import sha256

// Each attribute's values are numbered in rising order. A flag has two, and the others have three.
pub type Rank = Int where 0 <= it <= 2
pub type Relation = eq | ne | lt | le | gt | ge

// Attributes come in pairs that can be compared with each other.
pub table Field | declared: Str                 | values: Str               | is_ordered: Bool {
  region        | `one of ["us", "apac", "eu"]` | `"apac" "eu" "us"`        | false
  home          | "text"                        | `"apac" "eu" "us"`        | false
  battery       | "number"                      | "9 9.5 10"                | true
  reserve       | "number"                      | "9.0 9.50 10.000000"      | true
  installed     | "version"                     | "1.9 1.10.0-rc.1 1.10"    | true
  floor         | "version"                     | "1.9.0 1.10-rc.1 1.10+b7" | true
  beta          | "boolean"                     | "false true"              | false
  enrolled      | "boolean"                     | "false true"              | false
}

// What the export writes for a gap, if it doesn't leave the cell blank. Some of these are another
// spelling of one of the attribute's values, and some are how its partner spells a value.
table placeholders(field: Field) -> Str {
  :region    => "N/A"
  :home      => "null EU"
  :battery   => "-1 9.0 N/A"
  :reserve   => "9"
  :installed => "1.9.0 unknown"
  :floor     => "1.10"
  :beta      => "FALSE"
  :enrolled  => ""
}

const symbols: List<Text> = ["==", "!=", "<", "<=", ">", ">="]

fn Field.partner(self) -> Field { Field.all[Int(self) ^ 1] }
fn Field.fit(self, rank: Rank) -> Int { rank % @values.words().count() }
fn Field.reported(self, rank: Rank) -> Text { @values.words().list()[@fit(rank)] }

// Only an inventory may name a build.
fn Field.literal(self, rank: Rank) -> Text { @reported(rank).cut('+').0 }

fn Field.declaration(self) -> Text {
  quoted = placeholders(self).words().map(word => "\"{word}\"")
  ending = if quoted.is_empty() { "" } else { " missing as [{quoted.join(", ")}]" }
  "attribute {@name}: {@declared}{ending}"
}

// Units differ in how their gaps are written, which makes no difference to any answer.
fn Unit.cell(self, field: Field) -> Text {
  if @rank(field) is some(rank) { return field.reported(rank) }
  gaps = placeholders(field).words().list()
  gaps.get(bucket(field.name, @id) % (gaps.size + 1)) else ""
}

// An attribute that has no order gets `==` or `!=` in place of the other relations.
fn Field.allowed(self, relation: Relation) -> Int {
  if @is_ordered { Int(relation) } else { Int(relation) % 2 }
}

pub type Rule =
  | constant(Bool)
  | beta
  | named(back: Rank)  // One of the last three definitions, or false if there's none yet.
  | compare(Field, Relation, Rank)
  | limit_first(Rank, Relation, Field)
  | with_partner(Field, Relation)
  | inside(Field, Rank, Rank)
  | outside(Field, Rank, Rank)
  | absent(Field)
  | present(Field)
  | opposite(Rule)
  | both(Rule, Rule)
  | either(Rule, Rule)

pub table Share | text: Str | hundredths: Int {
  half          | "50"      | 5000
  full          | "100"     | 10_000
  some_of       | "12.5"    | 1250
  most          | "87.25"   | 8725
  nobody        | "0"       | 0
}

// Most statements build on a definition, since a generated Rule by itself seldom names one.
pub type Body =
  | alone(Rule)
  | narrows(back: Rank, Rule)
  | widens(back: Rank, Rule)
  | unless(back: Rank, Rule)

fn Body.rule(self) -> Rule {
  match self {
    :alone(rule) => rule
    :narrows(back, rule) => :both(:named(back), rule)
    :widens(back, rule) => :either(rule, :named(back))
    :unless(back, rule) => :both(rule, :opposite(:named(back)))
  }
}

pub data Stage { definitions: List<Body>, body: Body, share: Share }

// It's written beside one stage's wave. A generated rule by itself often holds for nearly the whole
// fleet, so most exclusions only apply to one battery level.
pub data Exclusion { stage: Rank, is_below: Bool, body: Body, battery: Rank? }

fn Exclusion.rule(self) -> Rule {
  level = @battery else return @body.rule()
  :both(:compare(:battery, :eq, level), @body.rule())
}

pub data Plan { first: Stage, later: List<Stage>, exclusions: (Exclusion, Exclusion?)? }
pub data Unit { id: Text, ranks: List<Rank?> }

// Has every combination of values and gaps for the first attribute of each pair, and for the two
// attributes of any one pair. It's sorted by id.
pub fn fleet() -> List<Unit> {
  List.filled_by(192, n => {
    (a, b, c, d) = (n % 4, n / 4 % 4, n / 16 % 4, n / 64)
    ranks = [a, (b + c) % 4, b, (c + a) % 4, c, (a + b + d) % 4].map(rank => Rank.of(rank))
    flags = [d, (a + b + c) % 3].map(rank => if rank == 0 { none } else { Rank.of(2 - rank) })
    Unit { id: "u{n.zero_pad(3)}", ranks: ranks + flags }
  })
}

// The columns aren't in the order of the declarations.
pub fn inventory_text(units: [Unit]) -> Text {
  columns = Field.all.reversed()
  var text = "{columns.map(field => Text(field.name)).join(",")},id\n"
  for unit in units {
    for field in columns { text.add("{unit.cell(field)},") }
    text.add("{unit.id}\n")
  }

  text
}

// Spaces, controls and characters that have no glyph.
pub const blank_characters =
  " \t\n\u{a0}\u{3000}\u{0}\u{1a}\u{7f}\u{9f}\u{ad}\u{200b}\u{200e}\u{2060}\u{3164}\u{feff}"

fn some_blanks(edit rng: random.Rng) -> Text {
  characters = blank_characters.char_list()
  List.filled_by(rng.below(4), _ => "{characters[rng.below(characters.size)]}").join("")
}

// Puts a mix of blank characters around every cell's value. No value may hold a comma or a quote.
pub fn with_blanks(export: Str, seed: u64) -> Text {
  var text = "", rng = random.new(seed)
  for line in export.replace(`"`, "").lines() {
    cells = line.split(',').map(cell => "\"{some_blanks(edit rng)}{cell}{some_blanks(edit rng)}\"")
    text.add("{cells.join(",")}\n")
  }

  text
}

fn Plan.stages(self) -> List<Stage> {
  var stages = copy @later.first_items(3)
  stages.insert(0, @first)
  for edit stage in stages { stage.definitions.truncate(2) }
  stages
}

// Returns the exclusions that are written just above a stage's wave, or just below it.
fn Plan.exclusions_beside(self, stage: Int, is_below: Bool) -> List<Rule> {
  (first, second) = @exclusions else return []
  var all: List<Exclusion> = [first]
  if second is some(exclusion) { all.push(exclusion) }
  all.retain(exclusion => exclusion.stage % @stages().size == stage)
  all.filter(exclusion => exclusion.is_below == is_below).map(exclusion => exclusion.rule())
}

pub type Role = definition | exclusion | wave(at: Size, Share)

// A statement of a plan's file. `above` has the expanded rule of each definition that it may name.
pub data Statement { role: Role, rule: Rule, above: List<Rule> }

// Returns the statements below the attributes, in the order of the file.
pub fn Plan.statements(self) -> List<Statement> {
  var statements = List<Statement>(), above = List<Rule>()
  for at, stage in @stages() {
    for body in stage.definitions {
      statements.push(Statement { role: :definition, rule: body.rule(), above })
      above.push(body.rule().expanded(above))
    }

    for rule in @exclusions_beside(at, is_below: false) {
      statements.push(Statement { role: :exclusion, rule, above })
    }

    statements.push(Statement { role: :wave(at, stage.share), rule: stage.body.rule(), above })
    for rule in @exclusions_beside(at, is_below: true) {
      statements.push(Statement { role: :exclusion, rule, above })
    }
  }

  statements
}

// The waves are called w0, w1 and so on, unless `shift` starts them further round.
fn wave_name(at: Int, shift: Int) -> Text { "w{(at + shift) % 4}" }

pub fn Plan.text(self, release: Str = "model", shift: Int = 0) -> Text {
  var text = "release \"{release}\"\n"
  for field in Field.all { text.add("{field.declaration()}\n") }
  for Statement { role, rule, above } in @statements() {
    opening = match role {
      :definition => "let d{above.size} ="
      :exclusion => "exclude where"
      :wave(at, share) => "wave {wave_name(at, shift)}: {share.text}% where"
    }

    text.add("{opening} {written(rule, above.size)}\n")
  }

  text
}

// Uses parentheses only where precedence needs them. `level` is 1 inside `and`, and 2 after `not`.
fn written(rule: Rule, defined: Int, level: Int = 0) -> Text {
  text = match rule {
    :constant(holds) => "{holds}"
    :beta => "beta"
    :named(back) => if defined == 0 { "false" } else { "d{max(defined - 1 - back, 0)}" }
    :compare(field, relation, rank) => {
      "{field.name} {symbols[field.allowed(relation)]} {field.literal(rank)}"
    }
    :limit_first(rank, relation, field) => {
      "{field.literal(rank)} {symbols[field.allowed(relation)]} {field.name}"
    }
    :with_partner(field, relation) => {
      "{field.name} {symbols[field.allowed(relation)]} {field.partner().name}"
    }
    :inside(field, a, b) => "{field.name} in [{field.literal(a)}, {field.literal(b)}]"
    :outside(field, a, b) => "{field.name} not in [{field.literal(a)}, {field.literal(b)}]"
    :absent(field) => "{field.name} is missing"
    :present(field) => "{field.name} is not missing"
    :opposite(inner) => "not {written(inner, defined, 2)}"
    :both(a, b) => "{written(a, defined, 1)} and {written(b, defined, 1)}"
    :either(a, b) => "{written(a, defined)} or {written(b, defined)}"
  }

  needs_parentheses = (rule is :either(_, _) and level >= 1) or (rule is :both(_, _) and level == 2)
  if needs_parentheses { "({text})" } else { text }
}

// Replaces every name by the rule that it stands for.
pub fn Rule.expanded(self, definitions: [Rule]) -> Rule {
  match self {
    :named(back) => definitions.last_items(back + 1).first() else :constant(false)
    :opposite(inner) => :opposite(inner.expanded(definitions))
    :both(a, b) => :both(a.expanded(definitions), b.expanded(definitions))
    :either(a, b) => :either(a.expanded(definitions), b.expanded(definitions))
    else => self
  }
}

// What a plan says, with its names expanded and its exclusions joined by `or`.
pub type Meaning { exclusion: Rule, pub readonly waves: List<Wave> }

pub type Wave { condition: Rule, pub readonly share: Share }

pub fn Meaning.new(plan: Plan) -> Meaning {
  var exclusion = Rule.constant(false), waves = List<Wave>()
  for Statement { role, rule, above } in plan.statements() {
    match role {
      :definition => {}
      :exclusion => exclusion = :either(exclusion, rule.expanded(above))
      :wave(_, share) => waves.push(Wave { condition: rule.expanded(above), share })
    }
  }

  Meaning { exclusion, waves }
}

// Says whether the unit meets an exclusion. Here and below, none stands for unknown.
pub fn Meaning.excludes(self, unit: Unit) -> Bool? { @exclusion.holds(unit) }

// Says whether the unit meets the wave's own condition, whatever the exclusions say.
pub fn Wave.matches(self, unit: Unit) -> Bool? { @condition.holds(unit) }

// Says whether the unit matches the wave and isn't excluded.
pub fn Meaning.admits(self, wave: Wave, unit: Unit) -> Bool? {
  Rule.both(wave.condition, :opposite(@exclusion)).holds(unit)
}

// Returns none for unknown.
fn Rule.holds(self, unit: Unit) -> Bool? {
  match self {
    :constant(holds) => holds
    :beta => (try unit.rank(:beta)) == 1
    :named(_) => panic("the rule has to be expanded first")
    :compare(field, relation, rank) =>
      field.relates(try unit.rank(field), relation, field.fit(rank))
    :limit_first(rank, relation, field) => {
      field.relates(field.fit(rank), relation, try unit.rank(field))
    }
    :with_partner(field, relation) => {
      field.relates(try unit.rank(field), relation, try unit.rank(field.partner()))
    }
    :inside(field, a, b) => [field.fit(a), field.fit(b)].has(try unit.rank(field))
    :outside(field, a, b) => not [field.fit(a), field.fit(b)].has(try unit.rank(field))
    :absent(field) => unit.rank(field) is none
    :present(field) => unit.rank(field) is not none
    :opposite(inner) => not (try inner.holds(unit))
    :both(a, b) => match (a.holds(unit), b.holds(unit)) {
      (some(false), _) | (_, some(false)) => false
      (some(true), some(true)) => true
      else => none
    }
    :either(a, b) => match (a.holds(unit), b.holds(unit)) {
      (some(true), _) | (_, some(true)) => true
      (some(false), some(false)) => false
      else => none
    }
  }
}

fn Unit.rank(self, field: Field) -> Rank? { @ranks[Int(field)] }

fn Field.relates(self, a: Int, relation: Relation, b: Int) -> Bool {
  [a == b, a != b, a < b, a <= b, a > b, a >= b][@allowed(relation)]
}

// The answer is in hundredths of a percent.
pub fn bucket(release: Str, id: Str) -> Int {
  hash = codec.hex(sha256.sha256("{release}:{id}")).first_bytes(8).parse_digits(16)
    else panic("a hash is hex")
  hash % 10_000
}

pub fn Unit.is_within(self, share: Share, release: Str = "model") -> Bool {
  bucket(release, @id) < share.hundredths
}

// Each wave in turn takes its units from those that are left. Returns each wave's ids.
pub fn Meaning.picks(self, units: [Unit], release: Str = "model") -> List<List<Text>> {
  var left = copy units, picks = List<List<Text>>()
  for wave in @waves {
    taken = left.filter(unit => @admits(wave, unit) == true and unit.is_within(wave.share, release))
    left.retain(unit => not taken.has(unit))
    picks.push(taken.map(unit => unit.id))
  }

  picks
}

// One side of a diff. Two editions may differ in their release, in their waves' names, in which
// units they have, and in what those report.
pub data Edition { plan: Plan, is_renamed: Bool, shift: Rank, gaps: Rank, is_later: Bool }

fn Edition.release(self) -> Text {
  if @is_renamed { "other" } else { "model" }
}

pub fn Edition.text(self) -> Text { @plan.text(@release(), @shift) }

pub fn Edition.wave_names(self) -> List<Text> {
  List.filled_by(@plan.stages().size, at => wave_name(at, @shift))
}

// Gives each wave the share in its position, if that's higher than its own.
pub fn Edition.raised_to(self, shares: [Share]) -> Edition {
  var stages = @plan.stages()
  for at, edit stage in stages {
    if shares[at].hundredths > stage.share.hundredths { stage.share = shares[at] }
  }

  Edition { ..self, plan: Plan { ..@plan, first: stages[0], later: copy stages[1..] } }
}

// It's sorted by id.
pub fn Edition.units(self) -> List<Unit> {
  all = fleet()
  units = List.filled_by(all.size, n => {
    Unit { id: all[n].id, ranks: all[if @is_later { n * 5 % all.size } else { n }].ranks }
  })

  units.filter(unit => @gaps == 0 or bucket("gaps", unit.id) % 5 != @gaps)
}

// Returns the wave of each unit that's picked, by its id.
pub fn Edition.picks(self) -> Map<Text, Text> {
  var picks = Map<Text, Text>()
  for at, ids in Meaning(@plan).picks(@units(), @release()) {
    for id in ids { picks[id] = wave_name(at, @shift) }
  }

  picks
}

fn Edition.why_not(self, unit: Unit?, name: Str) -> Text {
  found = unit else return "no such device"
  at = @wave_names().find_where(other => other == name) else return "no such wave"
  meaning = Meaning(@plan)
  if meaning.excludes(found) == true { return "excluded" }
  wave = meaning.waves[at]
  is_admitted = meaning.admits(wave, found) else return "unknown"
  if not is_admitted { return "unmatched" }
  if found.is_within(wave.share, @release()) { "taken earlier" } else { "beyond share" }
}

// Returns the cells of each row that `diff` lists.
pub fn differences(before: Edition, after: Edition) -> List<List<Text>> {
  (old_picks, new_picks) = (before.picks(), after.picks())
  (old_units, new_units) = (before.units(), after.units())
  var rows = List<List<Text>>()
  for Unit { id, .. } in fleet() {
    from: Text = old_picks.get(id) else ""
    to: Text = new_picks.get(id) else ""
    if from == to { continue }

    if from == "" {
      why = before.why_not(old_units.first_where(unit => unit.id == id), to)
      rows.push([id, "added", from, to, why])
    } else {
      why = after.why_not(new_units.first_where(unit => unit.id == id), from)
      rows.push([id, if to == "" { "dropped" } else { "moved" }, from, to, why])
    }
  }

  rows
}

// Returns the ids for which `--only-adds` refuses the edit.
pub fn objections(before: Edition, after: Edition) -> List<Text> {
  meaning = Meaning(before.plan)
  excluded = before.units().filter(unit => meaning.excludes(unit) == true).map(unit => unit.id)
  refused = differences(before, after).filter(row => {
    [id, change, _, _, why] = row else panic("a row has five cells")
    change == "dropped" or (change == "moved" and why != "taken earlier") or excluded.has(id)
  })

  refused.map(row => row[0])
}

// Returns the lines that explain each statement. `verdicts` has the words for each wave.
pub fn Plan.explanation(self, unit: Unit, verdicts: [Text]) -> List<Text> {
  var lets = List<Text>(), exclusions = List<Text>(), waves = List<Text>(), number = 0
  for Statement { role, rule, above } in @statements() {
    lines = tree(rule, above, unit, "")
    match role {
      :definition => lets.append(section("let d{above.size}", lines))
      :exclusion => {
        number += 1
        exclusions.append(section("exclusion {number}", lines))
      }
      :wave(at, share) => waves.append(section("wave w{at} ({share.text}%): {verdicts[at]}", lines))
    }
  }

  lets + exclusions + waves
}

fn section(heading: Text, lines: List<Text>) -> List<Text> { ["", heading] + lines }

fn tree(rule: Rule, definitions: [Rule], unit: Unit, indent: Str) -> List<Text> {
  (label, children): (Text, List<Rule>) = match rule {
    :both(_, _) => ("all of", chain(rule, true))
    :either(_, _) => ("any of", chain(rule, false))
    :opposite(inner) => ("not", [inner])
    :outside(field, a, b) => ("not", [:inside(field, a, b)])
    :present(field) => ("not", [:absent(field)])
    else => (written(rule, definitions.size) + evidence(rule, unit), [])
  }

  truth = rule.expanded(definitions).holds(unit).map(holds => "{holds}") else "unknown"
  var lines: List<Text> = ["  {truth.pad_end(7)}  {indent}{label}"]
  for child in children { lines.append(tree(child, definitions, unit, "{indent}  ")) }
  lines
}

// Gives the readings that follow a test.
fn evidence(rule: Rule, unit: Unit) -> Text {
  fields: List<Field> = match rule {
    :beta => [:beta]
    :compare(field, _, _) | :limit_first(_, _, field) | :inside(field, _, _) | :absent(field) => [
      field,
    ]
    :with_partner(field, _) => [field, field.partner()]
    else => return ""
  }

  "  ({fields.map(field => "{field.name} is {field.shown(unit.rank(field))}").join(", ")})"
}

// A value is shown in one way, however its cell spelled it.
fn Field.shown(self, reported: Rank?) -> Text {
  rank = reported else return "missing"
  match self {
    :reserve => Field.battery.literal(rank)
    :installed | :floor => ["1.9.0", "1.10.0-rc.1", "1.10.0"][rank]
    else => @literal(rank)
  }
}

// Lists the parts of a run of `and`s, or of `or`s.
fn chain(rule: Rule, is_and: Bool) -> List<Rule> {
  match rule {
    :both(a, b) if is_and => chain(a, is_and) + chain(b, is_and)
    :either(a, b) if not is_and => chain(a, is_and) + chain(b, is_and)
    else => [rule]
  }
}

test "the fleet has every pair of values and gaps" {
  field = each(Field.all)
  pairs =
    Set.of(fleet().map(unit => (unit.rank(field) else -1, unit.rank(field.partner()) else -1)))
  expect pairs.size == (field.values.words().count() + 1).pow(2)
}

test "the fleet has every way of writing a gap" {
  field = each(Field.all)
  gaps = fleet().filter(unit => unit.rank(field) is none).map(unit => unit.cell(field))
  expect Set.of(gaps).size == placeholders(field).words().count() + 1
}
