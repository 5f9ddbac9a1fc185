// What a diff has to say, for claims, and the proofs of what follows from that.
part of changes

spec fn Side.position(self, id: Str) -> Size? { @devices.find_where(device => device.id == id) }
spec fn Side.taker(self, id: Str) -> Size? { @takers[try @position(id)] }
spec fn Side.listed_in(self, id: Str) -> Str? { @rollout.waves[try @taker(id)].name }

spec fn Side.has_sent(self, id: Str, last_sent: Size) -> Bool {
  @taker(id) is some(wave) and wave <= last_sent
}

spec fn Side.excludes(self, id: Str) -> Bool {
  @position(id) is some(at) and rollouts.meets_exclusion(@rollout, @devices[at]) == :yes
}

proof fn found_by_id(side: Side) {
  claim every at, device in side.devices { side.position(device.id) == at }
}

// The other claims speak of a device's taker, which is the wave that `run` lists it under.
pub proof fn takers_are_as_listed(side: Side, id: Text) {
  claim every wave, ids in side.rollout.select(side.devices) {
    ids.has(id) == (side.taker(id) == wave)
  }
}

// Says that `why` is the first reason that applies, or else the device's column in the summary.
spec fn Side.has_reason(self, id: Str, name: Str, why: Reason) -> Bool {
  at = @position(id) else return why == :no_such_device
  if @rollout.waves.all(wave => wave.name != name) { return why == :no_such_wave }

  any index, wave in @rollout.waves {
    wave.name == name
      and why is :outcome(outcome)
      and outcome is not :taken
      and outcome == rollouts.outcome_of(@rollout, @devices[at], index, @takers[at])
  }
}

spec fn is_true(change: Change, before: Side, after: Side) -> Bool {
  opaque
  change.from == before.listed_in(change.id)
    and change.to == after.listed_in(change.id)
    and change.from != change.to
    and change.was_excluded == before.excludes(change.id)
    and if change.from is some(name) {
      after.has_reason(change.id, name, change.why)
    } else {
      change.to is some(name) and before.has_reason(change.id, name, change.why)
    }
}

// Says that the device has a row, unless its wave is the same on both sides.
spec fn is_covered(id: Str, changes: [Change], before: Side, after: Side) -> Bool {
  before.listed_in(id) == after.listed_in(id) or any change in changes { change.id == id }
}

// Says that `after` is `before` with any of its percentages raised, on the same inventory.
spec fn only_raises(before: Side, after: Side) -> Bool {
  identical(after.devices, before.devices)
    and identical(after.rollout, Rollout { ..before.rollout, waves: after.rollout.waves })
    and after.rollout.waves.size == before.rollout.waves.size
    and every at, wave in before.rollout.waves {
      after.rollout.waves[at].name == wave.name
        and identical(after.rollout.waves[at].condition, wave.condition)
        and after.rollout.waves[at].share >= wave.share
    }
}

// The checker gives each wave its own name.
pub proof fn raising_passes_only_adds(before: Side, after: Side) {
  require only_raises(before, after) and before.rollout.waves.all_distinct(wave => wave.name)
  claim every change in between(before, after) { not change.breaks_only_adds() }
}

// An edit that passes `--only-adds` leaves no device without its update.
pub proof fn nobody_is_lost(before: Side, after: Side, id: Text) {
  require every change in between(before, after) { not change.breaks_only_adds() }
  claim if before.taker(id) is not none { after.taker(id) is not none }
}

// An edit that passes `--only-adds` selects no device that was excluded.
pub proof fn excluded_stay_out(before: Side, after: Side, id: Text) {
  require every change in between(before, after) { not change.breaks_only_adds() }
  claim if before.excludes(id) { after.taker(id) is none }
}

// Any other device may be added.
pub proof fn others_may_be_added(before: Side, after: Side) {
  claim every change in between(before, after) {
    if change.from is none and not before.excludes(change.id) { not change.breaks_only_adds() }
  }
}
