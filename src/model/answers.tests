// Works out who a plan should pick, what a diff should list, and how a unit should be explained.
import ./inputs
import ./plans { Edition, Field, Plan, Rank, Relation, Rule, Share, Statement, Unit }

// Returns none for unknown.
fn Rule.holds(self, unit: Unit) -> Bool? {
  match self {
    :constant(holds) => holds
    :beta => (try unit.rank(:beta)) == 1
    :named(_) => panic("the rule has to be expanded first")
    :compare(field, relation, rank) =>
      field.relates(try unit.rank(field), relation, field.fit(rank))
    :limit_first(rank, relation, field) => {
      field.relates(field.fit(rank), relation, try unit.rank(field))
    }
    :with_partner(field, relation) => {
      field.relates(try unit.rank(field), relation, try unit.rank(field.partner()))
    }
    :inside(field, a, b) => [field.fit(a), field.fit(b)].has(try unit.rank(field))
    :outside(field, a, b) => not [field.fit(a), field.fit(b)].has(try unit.rank(field))
    :absent(field) => unit.rank(field) is none
    :present(field) => unit.rank(field) is not none
    :opposite(inner) => not (try inner.holds(unit))
    :both(a, b) => match (a.holds(unit), b.holds(unit)) {
      (some(false), _) | (_, some(false)) => false
      (some(true), some(true)) => true
      else => none
    }
    :either(a, b) => match (a.holds(unit), b.holds(unit)) {
      (some(true), _) | (_, some(true)) => true
      (some(false), some(false)) => false
      else => none
    }
  }
}

fn Field.relates(self, a: Int, relation: Relation, b: Int) -> Bool {
  [a == b, a != b, a < b, a <= b, a > b, a >= b][@allowed(relation)]
}

// What a plan says, with its names expanded and its exclusions joined by `or`.
pub type Meaning { exclusion: Rule, pub readonly waves: List<Wave> }

pub type Wave { condition: Rule, pub readonly share: Share }

pub fn Meaning.new(plan: Plan) -> Meaning {
  var exclusion = Rule.constant(false), waves = List<Wave>()
  for Statement { role, rule, above } in plan.statements() {
    match role {
      :definition => {}
      :exclusion => exclusion = :either(exclusion, rule.expanded(above))
      :wave(_, share) => waves.push(Wave { condition: rule.expanded(above), share })
    }
  }

  Meaning { exclusion, waves }
}

// Says whether the unit meets an exclusion. Here and below, none stands for unknown.
pub fn Meaning.excludes(self, unit: Unit) -> Bool? { @exclusion.holds(unit) }

// Says whether the unit meets the wave's own condition, whatever the exclusions say.
pub fn Wave.matches(self, unit: Unit) -> Bool? { @condition.holds(unit) }

pub fn Wave.reaches(self, unit: Unit, release: Str = "model") -> Bool {
  plans.bucket(release, unit.id) < @share.hundredths
}

// Says whether the unit matches the wave and isn't excluded.
pub fn Meaning.admits(self, wave: Wave, unit: Unit) -> Bool? {
  Rule.both(wave.condition, :opposite(@exclusion)).holds(unit)
}

// Each wave in turn takes its units from those that are left. Returns each wave's ids.
pub fn Meaning.picks(self, units: [Unit], release: Str = "model") -> List<List<Text>> {
  var left = copy units, picks = List<List<Text>>()
  for wave in @waves {
    taken = left.filter(unit => @admits(wave, unit) == true and wave.reaches(unit, release))
    left.retain(unit => not taken.has(unit))
    picks.push(taken.map(unit => unit.id))
  }

  picks
}

// Returns the wave of each unit that's picked, by its id.
pub fn wave_by_id(edition: Edition) -> Map<Text, Text> {
  var picks = Map<Text, Text>()
  for at, ids in Meaning(edition.plan).picks(edition.units(), edition.release()) {
    for id in ids { picks[id] = plans.wave_name(at, edition.shift) }
  }

  picks
}

fn Edition.why_not(self, unit: Unit?, name: Str) -> Text {
  found = unit else return "no such device"
  at = @wave_names().find_where(other => other == name) else return "no such wave"
  meaning = Meaning(@plan)
  if meaning.excludes(found) == true { return "excluded" }
  wave = meaning.waves[at]
  is_admitted = meaning.admits(wave, found) else return "unknown"
  if not is_admitted { return "unmatched" }
  if wave.reaches(found, @release()) { "taken earlier" } else { "beyond share" }
}

// Returns the cells of each row that `diff` lists.
pub fn differences(before: Edition, after: Edition) -> List<List<Text>> {
  (old_picks, new_picks) = (wave_by_id(before), wave_by_id(after))
  (old_units, new_units) = (before.units(), after.units())
  var rows = List<List<Text>>()
  for Unit { id, .. } in plans.fleet() {
    from: Text = old_picks.get(id) else ""
    to: Text = new_picks.get(id) else ""
    if from == to { continue }

    if from == "" {
      why = before.why_not(old_units.first_where(unit => unit.id == id), to)
      rows.push([id, "added", from, to, why])
    } else {
      why = after.why_not(new_units.first_where(unit => unit.id == id), from)
      rows.push([id, if to == "" { "dropped" } else { "moved" }, from, to, why])
    }
  }

  rows
}

// Returns the ids for which `--only-adds` refuses the edit.
pub fn objections(before: Edition, after: Edition) -> List<Text> {
  meaning = Meaning(before.plan)
  excluded = before.units().filter(unit => meaning.excludes(unit) == true).map(unit => unit.id)
  refused = differences(before, after).filter(row => {
    [id, change, _, _, why] = row else panic("a row has five cells")
    change == "dropped" or (change == "moved" and why != "taken earlier") or excluded.has(id)
  })

  refused.map(row => row[0])
}

// Returns the lines that explain each statement. `verdicts` has the words for each wave.
pub fn explanation(plan: Plan, unit: Unit, verdicts: [Text]) -> List<Text> {
  var lets = List<Text>(), exclusions = List<Text>(), waves = List<Text>(), number = 0
  for Statement { role, rule, above } in plan.statements() {
    lines = tree(rule, above, unit, "")
    match role {
      :definition => lets.append(section("let d{above.size}", lines))
      :exclusion => {
        number += 1
        exclusions.append(section("exclusion {number}", lines))
      }
      :wave(at, share) => waves.append(section("wave w{at} ({share.text}%): {verdicts[at]}", lines))
    }
  }

  lets + exclusions + waves
}

fn section(heading: Text, lines: List<Text>) -> List<Text> { ["", heading] + lines }

fn tree(rule: Rule, definitions: [Rule], unit: Unit, indent: Str) -> List<Text> {
  (label, children): (Text, List<Rule>) = match rule {
    :both(_, _) => ("all of", chain(rule, true))
    :either(_, _) => ("any of", chain(rule, false))
    :opposite(inner) => ("not", [inner])
    :outside(field, a, b) => ("not", [:inside(field, a, b)])
    :present(field) => ("not", [:absent(field)])
    else => (inputs.written(rule, definitions.size) + evidence(rule, unit), [])
  }

  truth = rule.expanded(definitions).holds(unit).map(holds => "{holds}") else "unknown"
  var lines: List<Text> = ["  {truth.pad_end(7)}  {indent}{label}"]
  for child in children { lines.append(tree(child, definitions, unit, "{indent}  ")) }
  lines
}

// Gives the readings that follow a test.
fn evidence(rule: Rule, unit: Unit) -> Text {
  fields: List<Field> = match rule {
    :beta => [:beta]
    :compare(field, _, _) | :limit_first(_, _, field) | :inside(field, _, _) | :absent(field) => [
      field,
    ]
    :with_partner(field, _) => [field, field.partner()]
    else => return ""
  }

  "  ({fields.map(field => "{field.name} is {field.shown(unit.rank(field))}").join(", ")})"
}

// A value is shown in one way, however its cell spelled it.
fn Field.shown(self, reported: Rank?) -> Text {
  rank = reported else return "missing"
  match self {
    :reserve => inputs.literal(:battery, rank)
    :installed | :floor => ["1.9.0", "1.10.0-rc.1", "1.10.0"][rank]
    else => inputs.literal(self, rank)
  }
}

// Lists the parts of a run of `and`s, or of `or`s.
fn chain(rule: Rule, is_and: Bool) -> List<Rule> {
  match rule {
    :both(a, b) if is_and => chain(a, is_and) + chain(b, is_and)
    :either(a, b) if not is_and => chain(a, is_and) + chain(b, is_and)
    else => [rule]
  }
}
