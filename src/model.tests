// A slow, plain model of the language. It writes rollout files and inventories, works out who
// should be picked, and calls none of the program's code.
import codec
import sha256

// Each attribute has three values, numbered in rising order.
pub type Rank = Int where 0 <= it <= 2
pub type Ranked = battery | installed
pub type Relation = eq | ne | lt | le | gt | ge

const regions: List<Text> = ["apac", "eu", "us"]
const levels: List<Text> = ["9", "9.5", "10"]
const releases: List<Text> = ["1.9", "1.10.0-rc.1", "1.10"]
const symbols: List<Text> = ["==", "!=", "<", "<=", ">", ">="]

pub type Rule =
  | anyone
  | beta
  | shared  // The file's one definition.
  | compare(Ranked, Relation, Rank)
  | limit_first(Rank, Relation, Ranked)
  | region_is(Rank)
  | region_outside(Rank, Rank)
  | no_region
  | opposite(Rule)
  | both(Rule, Rule)
  | either(Rule, Rule)

pub table Share | text: Str | hundredths: Int {
  half          | "50"      | 5000
  full          | "100"     | 10_000
  some_of       | "12.5"    | 1250
  most          | "87.25"   | 8725
  nobody        | "0"       | 0
}

pub data Plan { first: (Rule, Share), later: List<(Rule, Share)>, shared: Rule }
pub data Unit { id: Text, region: Rank?, battery: Rank?, installed: Rank?, beta: Bool? }

// Has a unit for every combination of values and gaps, sorted by id.
pub fn fleet() -> List<Unit> {
  List.filled_by(192, n => Unit {
    id: "u{n.zero_pad(3)}",
    region: Rank.of(n % 4),
    battery: Rank.of(n / 4 % 4),
    installed: Rank.of(n / 16 % 4),
    beta: if n < 64 { none } else { n < 128 },
  })
}

pub fn inventory_text(units: [Unit]) -> Text {
  var text = "beta,installed,id,battery,region\n"
  for unit in units {
    beta = if unit.beta is some(flag) { "{flag}" } else { "" }
    text.add("{beta},{cell(releases, unit.installed)},{unit.id},")
    text.add("{cell(levels, unit.battery)},{cell(regions, unit.region)}\n")
  }

  text
}

fn cell(spellings: [Text], rank: Rank?) -> Text {
  if rank is some(at) { spellings[at] } else { "" }
}

pub fn Plan.waves(self) -> List<(Rule, Share)> {
  var waves = copy @later.first_items(3)
  waves.insert(0, @first)
  waves
}

pub fn Plan.text(self) -> Text {
  var text = """
    release "model"
    attribute region: text
    attribute battery: number
    attribute installed: version
    attribute beta: boolean
    let shared = {written(@shared, "false")}
    """
  for at, (rule, share) in @waves() {
    text.add("\nwave w{at}: {share.text}% where {written(rule, "shared")}")
  }

  text
}

// Uses parentheses only where precedence needs them. `level` is 1 inside `and`, and 2 after `not`.
fn written(rule: Rule, shared: Str, level: Int = 0) -> Text {
  text = match rule {
    :anyone => "true"
    :beta => "beta"
    :shared => Text(shared)
    :compare(field, relation, rank) => "{field.name} {symbols[Int(relation)]} {limit(field, rank)}"
    :limit_first(rank, relation, field) => {
      "{limit(field, rank)} {symbols[Int(relation)]} {field.name}"
    }
    :region_is(rank) => "region == \"{regions[rank]}\""
    :region_outside(a, b) => "region not in [\"{regions[a]}\", \"{regions[b]}\"]"
    :no_region => "region is missing"
    :opposite(inner) => "not {written(inner, shared, 2)}"
    :both(a, b) => "{written(a, shared, 1)} and {written(b, shared, 1)}"
    :either(a, b) => "{written(a, shared)} or {written(b, shared)}"
  }

  needs_parentheses = (rule is :either(_, _) and level >= 1) or (rule is :both(_, _) and level == 2)
  if needs_parentheses { "({text})" } else { text }
}

fn limit(field: Ranked, rank: Rank) -> Text {
  if field == :battery { levels[rank] } else { releases[rank] }
}

// Returns none for unknown.
pub fn Plan.holds(self, rule: Rule, unit: Unit) -> Bool? {
  holds(rule, unit, holds(@shared, unit, false))
}

fn holds(rule: Rule, unit: Unit, shared: Bool?) -> Bool? {
  match rule {
    :anyone => true
    :beta => unit.beta
    :shared => shared
    :compare(field, relation, rank) => relates(try unit.rank(field), relation, rank)
    :limit_first(rank, relation, field) => relates(rank, relation, try unit.rank(field))
    :region_is(rank) => (try unit.region) == rank
    :region_outside(a, b) => not [a, b].has(try unit.region)
    :no_region => unit.region is none
    :opposite(inner) => not (try holds(inner, unit, shared))
    :both(a, b) => match (holds(a, unit, shared), holds(b, unit, shared)) {
      (some(false), _) | (_, some(false)) => false
      (some(true), some(true)) => true
      else => none
    }
    :either(a, b) => match (holds(a, unit, shared), holds(b, unit, shared)) {
      (some(true), _) | (_, some(true)) => true
      (some(false), some(false)) => false
      else => none
    }
  }
}

fn Unit.rank(self, field: Ranked) -> Rank? {
  if field == :battery { @battery } else { @installed }
}

fn relates(a: Int, relation: Relation, b: Int) -> Bool {
  [a == b, a != b, a < b, a <= b, a > b, a >= b][Int(relation)]
}

pub fn Unit.is_within(self, share: Share) -> Bool {
  hash = codec.hex(sha256.sha256("model:{@id}")).first_bytes(8).parse_digits(16)
    else panic("a hash is hex")
  hash % 10_000 < share.hundredths
}

// Each wave in turn takes its units from those that are left. Returns each wave's ids.
pub fn Plan.picks(self, units: [Unit]) -> List<List<Text>> {
  var left = copy units, picks = List<List<Text>>()
  for (rule, share) in @waves() {
    taken = left.filter(unit => @holds(rule, unit) == true and unit.is_within(share))
    left.retain(unit => not taken.has(unit))
    picks.push(taken.map(unit => unit.id))
  }

  picks
}
