import random
import ./checker
import ./inventory
import ./model/answers { Meaning }
import ./model/inputs
import ./model/plans { Edition, Plan, Share, Unit }

fn load(plan: Plan, units: [Unit]) -> (Rollout, List<Device>) {
  rollout = checker.compile(inputs.rollout_text(plan))
  devices = inventory.read(inputs.inventory_text(units), rollout.attributes)
  (rollout, devices)
}

// The model always sees the whole fleet in order, and the program sees a shuffled part of it.
test "any part of the fleet, in any order, is picked as the model says" (plan: Plan, seed: u8) {
  var units = plans.fleet(), rng = random.new(seed)
  rng.shuffle(edit units)
  units.truncate(units.size - rng.below(units.size))
  (rollout, devices) = load(plan, units)

  var expected = "wave,id\n"
  for at, all_ids in Meaning(plan).picks(plans.fleet()) {
    ids = all_ids.filter(id => units.any(unit => unit.id == id))
    expect wave_members(rollout, devices, at) == ids.map(id => "{id}\n").join("")
    for id in ids { expected.add("w{at},{id}\n") }
  }

  expect selection(rollout, devices) == expected
}

test "blank characters around the cells never change who is picked" (plan: Plan, seed: u8) {
  units = plans.fleet()
  rollout = checker.compile(inputs.rollout_text(plan))
  devices =
    inventory.read(inputs.with_blanks(inputs.inventory_text(units), seed), rollout.attributes)
  expect rollout.select(devices) == Meaning(plan).picks(units)
}

test "the summary's counts are the model's" (plan: Plan) {
  units = plans.fleet()
  (rollout, devices) = load(plan, units)
  meaning = Meaning(plan)
  picks = meaning.picks(units)
  tallies = tally(rollout, devices)
  report = summary(rollout, devices)
  expect report.ends_with("\nSelected {picks.sum(ids => ids.size)} of {units.size}.\n")

  others = units.filter(unit => meaning.excludes(unit) != true)
  for at, wave in meaning.waves {
    share = wave.share.text
    matching = others.filter(unit => meaning.admits(wave, unit) == true)
    within = matching.count(unit => wave.reaches(unit))
    expect tallies[at] == Tally {
      taken: picks[at].size,
      taken_earlier: within - picks[at].size,
      beyond_share: matching.size - within,
      unknown: others.count(unit => meaning.admits(wave, unit) is none),
      unmatched: others.count(unit => meaning.admits(wave, unit) == false),
      excluded: units.size - others.size,
    }

    Tally { taken, taken_earlier, beyond_share, unknown, unmatched, excluded } = tallies[at]
    last = if plan.exclusions is none { "" } else { " {excluded}" }
    expect report.lines()[at + 1].words().list().join(" ")
      == "w{at} {share}% {taken} {taken_earlier} {beyond_share} {unknown} {unmatched}{last}"
  }
}

fn side(edition: Edition, seed: Int) -> Side {
  var units = edition.units(), rng = random.new(u64(seed))
  rng.shuffle(edit units)
  rollout = checker.compile(inputs.edition_text(edition))
  Side(rollout, inventory.read(inputs.inventory_text(units), rollout.attributes))
}

test "a diff's rows are the model's, in whatever order the exports are" (
  was: Edition,
  now: Edition,
) {
  rows = answers.differences(was, now).map(cells => "{cells.join(",")}\n")
  expect change_list(changes.between(side(was, 1), side(now, 2)))
    == "id,change,from,to,why\n{rows.join("")}"
}

fn waves_by_id(list: Str) -> Map<Text, Text> {
  Map.of(csv.rows(list, ',')[1..], row => (row[1], row[0]))
}

test "a diff's rows turn the old list into the new one" (was: Edition, now: Edition) {
  (before, after) = (side(was, 1), side(now, 2))
  var waves = waves_by_id(selection(before.rollout, before.devices))
  for row in csv.rows(change_list(changes.between(before, after)), ',')[1..] {
    [id, _, from, to, _] = row else panic("a row has five cells")
    expect from != to and (waves.swap_remove(id) else "") == from
    if to != "" { waves[id] = to }
  }

  expect waves == waves_by_id(selection(after.rollout, after.devices))
}

test "a diff's counts are the model's" (was: Edition, now: Edition) {
  (old_picks, new_picks, rows) =
    (answers.wave_by_id(was), answers.wave_by_id(now), answers.differences(was, now))
  var names = now.wave_names()
  for name in was.wave_names() { names.push_unique(name) }

  var expected: List<Text> = ["wave old new joined left"]
  for name in names {
    old_ids = Set.of(old_picks.keys().filter(id => old_picks[id] == name))
    new_ids = Set.of(new_picks.keys().filter(id => new_picks[id] == name))
    (joined, left) = (new_ids.difference(old_ids), old_ids.difference(new_ids))
    expected.push("{name} {old_ids.size} {new_ids.size} {joined.size} {left.size}")
  }

  totals = ["added", "moved", "dropped"].map(kind => rows.count(row => row[1] == kind))
  expected.append(["", "Added {totals[0]}, moved {totals[1]}, dropped {totals[2]}."])

  (before, after) = (side(was, 1), side(now, 2))
  report = change_counts(before, after, changes.between(before, after))
  expect report.lines().map(line => line.words().list().join(" ")) == expected
}

test "what's still to be sent is the new list, less what has gone out" (
  was: Edition,
  now: Edition,
) {
  (old_picks, new_picks) = (answers.wave_by_id(was), answers.wave_by_id(now))
  (before, after) = (side(was, 1), side(now, 2))
  for last in 0..was.wave_names().size {
    gone_out = was.wave_names()[..last + 1]
    unsent = changes.unsent(before, last, after)
    var expected = "wave,id\n"
    for id, wave in new_picks {
      if not (old_picks.get(id) is some(old_wave) and gone_out.has(old_wave)) {
        expected.add("{wave},{id}\n")
      }
    }

    expect wave_rows(after.rollout, unsent) == expected
  }
}

test "--only-adds objects to the devices that the model does" (was: Edition, now: Edition) {
  changed = changes.between(side(was, 1), side(now, 2))
  expect changed.filter(change => change.breaks_only_adds()).map(change => Text(change.id))
    == answers.objections(was, now)
}

test "raising any of the percentages passes --only-adds" (was: Edition, shares: [Share; 4]) {
  (before, after) = (side(was, 1), side(was.raised_to(shares), 2))
  expect not changes.between(before, after).any(change => change.breaks_only_adds())
}

test "adding exclusions only ever drops devices, and drops all that meet one" (now: Edition) {
  was = Edition { ..now, plan: Plan { ..now.plan, exclusions: none } }
  (before, after) = (side(was, 1), side(now, 2))
  for change in changes.between(before, after) {
    expect change.kind() == :dropped and change.why is :outcome(:excluded | :unknown(_))
  }

  listed = waves_by_id(selection(after.rollout, after.devices))
  meaning = Meaning(now.plan)
  for unit in now.units() {
    if listed.has(unit.id) { expect meaning.excludes(unit) == false }
  }
}
