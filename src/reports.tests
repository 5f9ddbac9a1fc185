import random
import ./checker
import ./inventory
import ./model { Plan, Unit }

fn load(plan: Plan, units: [Unit]) -> (Rollout, List<Device>) {
  rollout = checker.compile(plan.text())
  devices = inventory.read(model.inventory_text(units), rollout.attributes)
  (rollout, devices)
}

// The model always sees the whole fleet in order, and the program sees a shuffled part of it.
test "any part of the fleet, in any order, is picked as the model says" (plan: Plan, seed: u8) {
  var units = model.fleet(), rng = random.new(seed)
  rng.shuffle(edit units)
  units.truncate(units.size - rng.below(units.size))
  (rollout, devices) = load(plan, units)

  var expected = "wave,id\n"
  for at, all_ids in plan.picks(model.fleet()) {
    ids = all_ids.filter(id => units.any(unit => unit.id == id))
    expect wave_members(rollout, devices, at) == ids.map(id => "{id}\n").join("")
    for id in ids { expected.add("w{at},{id}\n") }
  }

  expect selection(rollout, devices) == expected
}

test "the summary's counts are the model's" (plan: Plan) {
  units = model.fleet()
  (rollout, devices) = load(plan, units)
  picks = plan.picks(units)
  tallies = tally(rollout, devices)
  report = summary(rollout, devices)
  expect report.ends_with("\nSelected {picks.sum(ids => ids.size)} of {units.size}.\n")

  for at, (rule, share) in plan.waves() {
    matching = units.filter(unit => rule.holds(unit) == true)
    within = matching.count(unit => unit.is_within(share))
    expect tallies[at] == Tally {
      taken: picks[at].size,
      taken_earlier: within - picks[at].size,
      beyond_share: matching.size - within,
      unknown: units.count(unit => rule.holds(unit) is none),
      unmatched: units.count(unit => rule.holds(unit) == false),
    }

    Tally { taken, taken_earlier, beyond_share, unknown, unmatched } = tallies[at]
    expect report.lines()[at + 1].words().list().join(" ")
      == "w{at} {share.text}% {taken} {taken_earlier} {beyond_share} {unknown} {unmatched}"
  }
}
