// This folder is a slow, plain model of the language, which calls none of the program's code. Tests
// generate the plans and editions in this file, inputs.tests writes them out for the program to
// read, and answers.tests works out what it should say. A unit is the model's device.
import codec
import sha256

// Each attribute's values are numbered in rising order. A flag has two, and the others have three.
pub type Rank = Int where 0 <= it <= 2
pub type Relation = eq | ne | lt | le | gt | ge

// Attributes come in pairs that can be compared with each other.
pub table Field | declared: Str                 | values: Str               | is_ordered: Bool {
  region        | `one of ["us", "apac", "eu"]` | `"apac" "eu" "us"`        | false
  home          | "text"                        | `"apac" "eu" "us"`        | false
  battery       | "number"                      | "9 9.5 10"                | true
  reserve       | "number"                      | "9.0 9.50 10.000000"      | true
  installed     | "version"                     | "1.9 1.10.0-rc.1 1.10"    | true
  floor         | "version"                     | "1.9.0 1.10-rc.1 1.10+b7" | true
  beta          | "boolean"                     | "false true"              | false
  enrolled      | "boolean"                     | "false true"              | false
}

pub fn Field.partner(self) -> Field { Field.all[Int(self) ^ 1] }
pub fn Field.fit(self, rank: Rank) -> Int { rank % @values.words().count() }

// An attribute that has no order gets `==` or `!=` in place of the other relations.
pub fn Field.allowed(self, relation: Relation) -> Int {
  if @is_ordered { Int(relation) } else { Int(relation) % 2 }
}

pub type Rule =
  | constant(Bool)
  | beta
  | named(back: Rank)  // One of the last three definitions, or false if there's none yet.
  | compare(Field, Relation, Rank)
  | limit_first(Rank, Relation, Field)
  | with_partner(Field, Relation)
  | inside(Field, Rank, Rank)
  | outside(Field, Rank, Rank)
  | absent(Field)
  | present(Field)
  | opposite(Rule)
  | both(Rule, Rule)
  | either(Rule, Rule)

// Replaces every name by the rule that it stands for.
pub fn Rule.expanded(self, definitions: [Rule]) -> Rule {
  match self {
    :named(back) => definitions.last_items(back + 1).first() else :constant(false)
    :opposite(inner) => :opposite(inner.expanded(definitions))
    :both(a, b) => :both(a.expanded(definitions), b.expanded(definitions))
    :either(a, b) => :either(a.expanded(definitions), b.expanded(definitions))
    else => self
  }
}

pub table Share | text: Str | hundredths: Int {
  half          | "50"      | 5000
  full          | "100"     | 10_000
  some_of       | "12.5"    | 1250
  most          | "87.25"   | 8725
  nobody        | "0"       | 0
}

// Most statements build on a definition, since a generated Rule by itself seldom names one.
pub type Body =
  | alone(Rule)
  | narrows(back: Rank, Rule)
  | widens(back: Rank, Rule)
  | unless(back: Rank, Rule)

fn Body.rule(self) -> Rule {
  match self {
    :alone(rule) => rule
    :narrows(back, rule) => :both(:named(back), rule)
    :widens(back, rule) => :either(rule, :named(back))
    :unless(back, rule) => :both(rule, :opposite(:named(back)))
  }
}

pub data Stage { definitions: List<Body>, body: Body, share: Share }

// It's written beside one stage's wave. A generated rule by itself often holds for nearly the whole
// fleet, so most exclusions only apply to one battery level.
pub data Exclusion { stage: Rank, is_below: Bool, body: Body, battery: Rank? }

fn Exclusion.rule(self) -> Rule {
  level = @battery else return @body.rule()
  :both(:compare(:battery, :eq, level), @body.rule())
}

pub data Plan { first: Stage, later: List<Stage>, exclusions: (Exclusion, Exclusion?)? }

fn Plan.stages(self) -> List<Stage> {
  var stages = copy @later.first_items(3)
  stages.insert(0, @first)
  for edit stage in stages { stage.definitions.truncate(2) }
  stages
}

// Returns the exclusions that are written just above a stage's wave, or just below it.
fn Plan.exclusions_beside(self, stage: Int, is_below: Bool) -> List<Rule> {
  (first, second) = @exclusions else return []
  var all: List<Exclusion> = [first]
  if second is some(exclusion) { all.push(exclusion) }
  all.retain(exclusion => exclusion.stage % @stages().size == stage)
  all.filter(exclusion => exclusion.is_below == is_below).map(exclusion => exclusion.rule())
}

pub type Role = definition | exclusion | wave(at: Size, Share)

// A statement of a plan's file. `above` has the expanded rule of each definition that it may name.
pub data Statement { role: Role, rule: Rule, above: List<Rule> }

// Returns the statements below the attributes, in the order of the file.
pub fn Plan.statements(self) -> List<Statement> {
  var statements = List<Statement>(), above = List<Rule>()
  for at, stage in @stages() {
    for body in stage.definitions {
      statements.push(Statement { role: :definition, rule: body.rule(), above })
      above.push(body.rule().expanded(above))
    }

    for rule in @exclusions_beside(at, is_below: false) {
      statements.push(Statement { role: :exclusion, rule, above })
    }

    statements.push(Statement { role: :wave(at, stage.share), rule: stage.body.rule(), above })
    for rule in @exclusions_beside(at, is_below: true) {
      statements.push(Statement { role: :exclusion, rule, above })
    }
  }

  statements
}

// The waves are called w0, w1 and so on, unless `shift` starts them further round.
pub fn wave_name(at: Int, shift: Int) -> Text { "w{(at + shift) % 4}" }

pub data Unit { id: Text, ranks: List<Rank?> }

pub fn Unit.rank(self, field: Field) -> Rank? { @ranks[Int(field)] }

// Has every combination of values and gaps for the first attribute of each pair, and for the two
// attributes of any one pair. It's sorted by id.
pub fn fleet() -> List<Unit> {
  List.filled_by(192, n => {
    (a, b, c, d) = (n % 4, n / 4 % 4, n / 16 % 4, n / 64)
    ranks = [a, (b + c) % 4, b, (c + a) % 4, c, (a + b + d) % 4].map(rank => Rank.of(rank))
    flags = [d, (a + b + c) % 3].map(rank => if rank == 0 { none } else { Rank.of(2 - rank) })
    Unit { id: "u{n.zero_pad(3)}", ranks: ranks + flags }
  })
}

// The answer is in hundredths of a percent.
pub fn bucket(release: Str, id: Str) -> Int {
  hash = codec.hex(sha256.sha256("{release}:{id}")).first_bytes(8).parse_digits(16)
    else panic("a hash is hex")
  hash % 10_000
}

// One side of a diff. Two editions may differ in their release, in their waves' names, in which
// units they have, and in what those report.
pub data Edition { plan: Plan, is_renamed: Bool, shift: Rank, gaps: Rank, is_later: Bool }

pub fn Edition.release(self) -> Text {
  if @is_renamed { "other" } else { "model" }
}

pub fn Edition.wave_names(self) -> List<Text> {
  List.filled_by(@plan.stages().size, at => wave_name(at, @shift))
}

// Gives each wave the share in its position, if that's higher than its own.
pub fn Edition.raised_to(self, shares: [Share]) -> Edition {
  var stages = @plan.stages()
  for at, edit stage in stages {
    if shares[at].hundredths > stage.share.hundredths { stage.share = shares[at] }
  }

  Edition { ..self, plan: Plan { ..@plan, first: stages[0], later: copy stages[1..] } }
}

// It's sorted by id.
pub fn Edition.units(self) -> List<Unit> {
  all = fleet()
  units = List.filled_by(all.size, n => {
    Unit { id: all[n].id, ranks: all[if @is_later { n * 5 % all.size } else { n }].ranks }
  })

  units.filter(unit => @gaps == 0 or bucket("gaps", unit.id) % 5 != @gaps)
}

test "the fleet has every pair of values and gaps" {
  field = each(Field.all)
  pairs =
    Set.of(fleet().map(unit => (unit.rank(field) else -1, unit.rank(field.partner()) else -1)))
  expect pairs.size == (field.values.words().count() + 1).pow(2)
}
