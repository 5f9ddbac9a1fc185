// What a selection has to be, for claims, and the proofs of what follows from that.
part of rollouts

// A name means what its condition does, given the definitions above it.
spec fn named_meanings(definitions: [Definition], readings: Readings) -> [Truth] {
  claim result.size == definitions.size

  last = definitions.last() else return []
  earlier = named_meanings(definitions[..definitions.size - 1], readings)
  earlier + [meaning(last.condition, readings, earlier)]
}

// Says whether the device meets an exclusion. That's only false if it's false of every one.
pub spec fn meets_exclusion(rollout: Rollout, device: Device) -> Truth {
  truths = named_meanings(rollout.definitions, device.readings)
  if rollout.exclusions.any(rule => meaning(rule, device.readings, truths) == :yes) { return :yes }
  if rollout.exclusions.all(rule => meaning(rule, device.readings, truths) == :no) { return :no }
  :unknown
}

// `taker` is the wave that lists the device.
pub spec fn outcome_of(rollout: Rollout, device: Device, wave: Size, taker: Size?) -> Outcome {
  truths = named_meanings(rollout.definitions, device.readings)
  is_within = bucket(rollout.release, device.id) < rollout.waves[wave].share
  if meets_exclusion(rollout, device) == :yes { return :excluded }
  match meaning(rollout.waves[wave].condition, device.readings, truths) {
    :no => :unmatched
    :unknown => :unknown(:condition)
    :yes if meets_exclusion(rollout, device) == :unknown => :unknown(:exclusion)
    :yes if not is_within => :beyond_share
    :yes => if taker == wave { :taken } else { :taken_earlier }
  }
}

pub spec fn have_distinct_ids(devices: [Device]) -> Bool {
  every later in 0..devices.size {
    every earlier in 0..later { devices[earlier].id != devices[later].id }
  }
}

// Says that the two rollouts differ only in that `after` has raised one wave's percentage.
spec fn raises(before: Rollout, after: Rollout, raised: Size) -> Bool {
  raised < before.waves.size
    and identical(after, Rollout { ..before, waves: after.waves })
    and after.waves.size == before.waves.size
    and after.waves[raised].share >= before.waves[raised].share
    and every at, wave in before.waves {
      identical(after.waves[at].condition, wave.condition)
        and (at == raised or after.waves[at].share == wave.share)
    }
}

pub proof fn raising_only_adds(before: Rollout, after: Rollout, raised: Size, device: Device) {
  require applies_to(before, device) and raises(before, after, raised)
  require before.wave_for(device) returns _ and after.wave_for(device) returns _

  // The raised wave keeps its devices.
  claim if before.wave_for(device) == raised { after.wave_for(device) == raised }

  // Any other device stays where it was, or else joins the raised wave.
  claim after.wave_for(device) == before.wave_for(device) or after.wave_for(device) == raised

  // Nobody is dropped from the rollout, or has to wait for a later wave.
  claim if before.wave_for(device) is some(was) {
    after.wave_for(device) is some(now) and now <= was
  }
}

// Says that `after` is `before` with any number of further exclusions, in any order.
spec fn adds_exclusions(before: Rollout, after: Rollout) -> Bool {
  identical(after, Rollout { ..before, exclusions: after.exclusions })
    and every exclusion in before.exclusions {
      any kept in after.exclusions { identical(kept, exclusion) }
    }
}

pub proof fn excluding_only_drops(before: Rollout, after: Rollout, device: Device) {
  require applies_to(before, device) and applies_to(after, device)
  require adds_exclusions(before, after)
  require before.wave_for(device) returns _ and after.wave_for(device) returns _

  // Nobody is newly selected, or moved to another wave.
  claim after.wave_for(device) is none or after.wave_for(device) == before.wave_for(device)

  // Nobody is dropped for whom every exclusion is false.
  claim if meets_exclusion(after, device) == :no {
    after.wave_for(device) == before.wave_for(device)
  }
}

// No list has a device that meets an exclusion, or one for which an exclusion is unknown.
pub proof fn excluded_are_never_listed(
  rollout: Rollout,
  devices: [Device],
  at: Size,
  exclusion: Size,
) {
  require applies_to_all(rollout, devices)
  require at < devices.size and exclusion < rollout.exclusions.size

  spec readings = devices[at].readings
  spec truths = named_meanings(rollout.definitions, readings)
  claim every ids in rollout.select(devices) {
    if ids.has(devices[at].id) {
      meaning(rollout.exclusions[exclusion], readings, truths) == :no
    }
  }
}
