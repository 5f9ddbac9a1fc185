// Compares what two rollouts select, to show what an edit does. Devices are matched by id, and
// waves by name.
import ./rollouts { Candidate, Device, Outcome, Rollout }

part edits

// A rollout with the inventory that it's run on, from before an edit or after it. Its methods take
// a device by its position, or none if this inventory lacks it.
pub type Side {
  pub readonly rollout: Rollout,
  pub readonly devices: List<Device>,
  takers: List<Size?>,       // Each device's wave.
  are_excluded: List<Bool>,  // Whether each device meets an exclusion.
  wave_by_name: Map<Text, Size>,
}
  claim rollouts.applies_to_all(@rollout, @devices)
  claim @takers.size == @devices.size and @are_excluded.size == @devices.size
  claim every taker in @takers {
    if taker is some(wave) { wave < @rollout.waves.size }
  }
  claim every at, device in @devices {
    @rollout.wave_for(device) returns _ and @takers[at] == @rollout.wave_for(device)
  }
  claim every at, device in @devices {
    @are_excluded[at] == (rollouts.meets_exclusion(@rollout, device) == :yes)
  }
  claim every name, at in @wave_by_name {
    at < @rollout.waves.size and @rollout.waves[at].name == name
  }
  claim every wave in @rollout.waves { @wave_by_name.has(wave.name) }

pub fn Side.new(take rollout: Rollout, take devices: List<Device>) -> Side {
  proved require rollouts.applies_to_all(rollout, devices)
  claim identical(result.rollout, rollout) and identical(result.devices, devices)

  var takers = List<Size?>(), are_excluded = List<Bool>()
  takers.reserve(devices.size)
  are_excluded.reserve(devices.size)
  for device in devices {
    candidate = Candidate(rollout, device)
    takers.push(candidate.taker())
    are_excluded.push(candidate.excluded == :yes)
  }

  var wave_by_name = Map<Text, Size>()
  for at, wave in rollout.waves { wave_by_name[wave.name] = at }
  Side { rollout, devices, takers, are_excluded, wave_by_name }
}

fn Side.positions_by_id(self) -> Map<Str, Size> {
  claim every id: Text { result.get(id) == @position(id) }

  var positions = Map<Str, Size>()
  positions.reserve(@devices.size)
  for at, device in @devices {
    invariant every id: Text {
      positions.get(id) == if @position(id) is some(found) and found < at { found } else { none }
    }

    positions[device.id] = at
  }

  positions
}

// Returns the name of the wave that takes the device.
fn Side.wave_of(self, device: Size?) -> Str? { @rollout.waves[try @takers[try device]].name }

// Returns how many devices each wave takes, in the order of the waves.
pub fn Side.wave_sizes(self) -> Map<Text, Int> {
  var sizes = Map.of(@rollout.waves, wave => (wave.name, 0))
  for device in 0..@devices.size {
    if @wave_of(device) is some(name) { sizes.increment(name) }
  }

  sizes
}

// Why a side doesn't put a device in a wave.
pub type Reason = no_such_device | no_such_wave | outcome(Outcome)

fn Side.why_not(self, device: Size?, wave_name: Str) -> Reason {
  at = device else return :no_such_device
  wave = @wave_by_name.get(wave_name) else return :no_such_wave
  :outcome(Candidate(@rollout, @devices[at]).outcome(wave, @takers[at]))
}

// A device whose wave differs. `why` is about its `from` wave, or its `to` wave if it was added.
pub data Change {
  id: Str,
  from: Str?,
  to: Str?,
  why: Reason,
  was_excluded: Bool,  // It met an old exclusion on the old inventory.
}

pub type Kind = added | moved | dropped

pub fn Change.kind(self) -> Kind {
  if @from is none { :added } else if @to is none { :dropped } else { :moved }
}

// `--only-adds` allows adding a device that wasn't excluded, and a move because an earlier wave
// now takes the device. It allows nothing else.
pub fn Change.breaks_only_adds(self) -> Bool {
  match @kind() {
    :added => @was_excluded
    :moved => @why != :outcome(:taken_earlier)
    :dropped => true
  }
}

fn change_of(id: Str, before: Side, old_at: Size?, after: Side, new_at: Size?) -> Change? {
  proved require old_at == before.position(id) and new_at == after.position(id)
  claim (result is none) == (before.listed_in(id) == after.listed_in(id))
  claim if result is some(change) { change.id == id and is_true(change, before, after) }

  (from, to) = (before.wave_of(old_at), after.wave_of(new_at))
  if from == to { return none }
  why = if from is some(wave) {
    after.why_not(new_at, wave)
  } else {
    before.why_not(old_at, try to)
  }

  was_excluded = old_at is some(at) and before.are_excluded[at]
  Change { id, from, to, why, was_excluded }
}

// Returns a change for each device whose wave differs, in the order of their ids.
pub fn between(before: Side, after: Side) -> List<Change> {
  claim every change in result { is_true(change, before, after) }

  // No device that changed is left out, and none has two rows.
  claim every id: Text { is_covered(id, result, before, after) }
  claim every at in 1..result.size { result[at - 1].id < result[at].id }

  new_by_id = after.positions_by_id()
  var changes = List<Change>(), is_paired = List.filled(after.devices.size, false)
  for old_at, device in before.devices {
    invariant every at, is_in_both in is_paired {
      is_in_both == (before.position(after.devices[at].id) is some(found) and found < old_at)
    }

    invariant every change in changes {
      is_true(change, before, after)
        and before.position(change.id) is some(found)
        and found < old_at
    }

    // This loop covers the old devices, and the next covers those that are only in the new export.
    invariant every at in 0..old_at { is_covered(before.devices[at].id, changes, before, after) }

    new_at = new_by_id.get(device.id)
    if new_at is some(at) { is_paired[at] = true }
    if change_of(device.id, before, old_at, after, new_at) is some(change) { changes.push(change) }
  }

  for new_at, device in after.devices {
    invariant every change in changes {
      is_true(change, before, after)
        and (before.position(change.id) is not none
          or (after.position(change.id) is some(found) and found < new_at))
    }

    invariant changes.all_distinct(change => change.id)
    invariant every seen in before.devices { is_covered(seen.id, changes, before, after) }
    invariant every at in 0..new_at { is_covered(after.devices[at].id, changes, before, after) }

    if is_paired[new_at] { continue }
    if change_of(device.id, before, none, after, new_at) is some(change) { changes.push(change) }
  }

  changes.sort_by(change => change.id)
  changes
}

// Returns the ids that are still to be sent in each wave of `after`, if the waves of `before` have
// gone out through `last_sent`.
pub fn unsent(before: Side, last_sent: Size, after: Side) -> List<List<Text>> {
  claim result.size == after.rollout.waves.size
  claim every ids in result {
    ids.is_sorted() and every id in ids { ids.count_of(id) == 1 }
  }

  // Each wave has just the devices that `run` lists for it and that haven't gone out.
  claim every wave, ids in result {
    every id: Text {
      ids.has(id) == (after.taker(id) == wave and not before.has_sent(id, last_sent))
    }
  }

  proof found_by_id(before)
  proof found_by_id(after)
  var sent = Set<Str>()
  for at, device in before.devices {
    invariant every id: Text {
      sent.has(id)
        == (before.has_sent(id, last_sent) and before.position(id) is some(found) and found < at)
    }

    if before.takers[at] is some(wave) and wave <= last_sent { sent.add(device.id) }
  }

  var left = List.filled(after.rollout.waves.size, List<Text>())
  for at, device in after.devices {
    invariant every wave, ids in left {
      every id: Text {
        ids.has(id)
          == (after.taker(id) == wave
            and not sent.has(id)
            and after.position(id) is some(found)
            and found < at)
      }
    }

    invariant every ids in left {
      every id in ids { ids.count_of(id) == 1 }
    }

    if after.takers[at] is some(wave) and not sent.has(device.id) { left[wave].push(device.id) }
  }

  left.map(ids => ids.sorted())
}
