// A rollout that has passed the type checker, and the rules for which wave takes a device.
import sha256
import ./conditions { Comparison, Condition, Readings, Test, Truth, can_evaluate, meaning }
import ./values { Type, Value, has_type }

part gaps, typing

pub type Hundredths = Decimal(2)
pub type Percent = Hundredths where 0 <= it <= 100

// A device's place in the queue for one release. A wave of 5% reaches the buckets below 5.00.
pub type Bucket = Hundredths where 0 <= it < 100

// A placeholder is what the export writes in the attribute's column if nothing was reported.
pub data Attribute { name: Text, kind: Type, placeholders: Set<Text> = Set() }

pub data Definition { name: Text, condition: Condition }
pub data Wave { name: Text, condition: Condition, share: Percent }

pub data Rollout {
  release: Text,
  attributes: List<Attribute>,
  definitions: List<Definition>,  // Each refers only to those before it.
  exclusions: List<Condition>,    // Each applies to every wave.
  waves: List<Wave>,
}

pub data Device { id: Text, readings: Readings }

pub fn parse_percent(text: Str) -> Percent? { Percent.of(try Hundredths.read(text)) }

// Any change to this formula would reshuffle every rollout that's under way.
pub fn bucket(release: Str, id: Str) -> Bucket {
  digest = sha256.sha256("{release}:{id}")
  leading = digest.be32(0) else panic("a digest has 32 bytes")
  Hundredths.units(Int(leading) % 10_000)
}

// A name means what its condition does, given the definitions above it.
spec fn named_meanings(definitions: [Definition], readings: Readings) -> [Truth] {
  claim result.size == definitions.size

  last = definitions.last() else return []
  earlier = named_meanings(definitions[..definitions.size - 1], readings)
  earlier + [meaning(last.condition, readings, earlier)]
}

// Evaluates each definition once, however many conditions refer to it.
pub fn evaluate_definitions(definitions: [Definition], readings: Readings) -> List<Truth> {
  proved require every at, definition in definitions {
    can_evaluate(definition.condition, readings, at)
  }

  claim result == named_meanings(definitions, readings)

  var named = List<Truth>()
  for definition in definitions { named.push(definition.condition.evaluate(readings, named)) }

  named
}

// Says whether the device meets an exclusion. That's only false if it's false of every one.
pub spec fn meets_exclusion(rollout: Rollout, device: Device) -> Truth {
  truths = named_meanings(rollout.definitions, device.readings)
  if rollout.exclusions.any(rule => meaning(rule, device.readings, truths) == :yes) { return :yes }
  if rollout.exclusions.all(rule => meaning(rule, device.readings, truths) == :no) { return :no }
  :unknown
}

pub fn Rollout.excludes(self, device: Device) -> Bool {
  proved require applies_to(self, device)
  claim result == (meets_exclusion(self, device) == :yes)

  named = evaluate_definitions(@definitions, device.readings)
  conditions.evaluate_any(@exclusions, device.readings, named) == :yes
}

// How a device stands with one wave, leaving aside the other waves. It's `maybe_excluded` if it
// matches but an exclusion is unknown, since taking it would rely on what it didn't report.
pub type Standing = excluded | unmatched | unknown | maybe_excluded | beyond_share | within_share

fn Wave.standing(
  self,
  readings: Readings,
  named: [Truth],
  excluded: Truth,
  place: Bucket,
) -> Standing {
  proved require can_evaluate(@condition, readings, named.size)

  if excluded == :yes { return :excluded }
  match @condition.evaluate(readings, named) {
    :no => :unmatched
    :unknown => :unknown
    :yes if excluded == :unknown => :maybe_excluded
    :yes => if place < @share { :within_share } else { :beyond_share }
  }
}

pub spec fn standing_of(rollout: Rollout, device: Device, wave: Size) -> Standing {
  truths = named_meanings(rollout.definitions, device.readings)
  is_within = bucket(rollout.release, device.id) < rollout.waves[wave].share
  if meets_exclusion(rollout, device) == :yes { return :excluded }
  match meaning(rollout.waves[wave].condition, device.readings, truths) {
    :no => :unmatched
    :unknown => :unknown
    :yes if meets_exclusion(rollout, device) == :unknown => :maybe_excluded
    :yes => if is_within { :within_share } else { :beyond_share }
  }
}

// Looks at just one wave, so it's much cheaper than `outcomes`.
pub fn Rollout.standing(self, device: Device, wave: Size) -> Standing {
  proved require applies_to(self, device)
  claim wave < @waves.size and result == standing_of(self, device, wave)

  named = evaluate_definitions(@definitions, device.readings)
  excluded = conditions.evaluate_any(@exclusions, device.readings, named)
  @waves[wave].standing(device.readings, named, excluded, bucket(@release, device.id))
}

// Returns the position of the wave that takes the device, which is the first that reaches it.
pub fn Rollout.wave_for(self, device: Device) -> Size? {
  proved require applies_to(self, device)
  spec truths = named_meanings(@definitions, device.readings)

  // A wave only takes a device for which its condition is true, and at 0% it takes none.
  claim if result is some(taker) {
    taker < @waves.size
      and meaning(@waves[taker].condition, device.readings, truths) == :yes
      and @waves[taker].share > 0
  }

  // A device is only taken if every exclusion is known to be false of it.
  claim if result is not none {
    every exclusion in @exclusions { meaning(exclusion, device.readings, truths) == :no }
  }

  // Such a device, if it matches a wave and is within its share, is taken by it or an earlier one.
  claim every at, wave in @waves {
    if meets_exclusion(self, device) == :no
        and meaning(wave.condition, device.readings, truths) == :yes
        and (bucket(@release, device.id) < wave.share or wave.share == 100) {
      result is some(taker) and taker <= at
    }
  }

  // No wave takes a device that's beyond its share.
  claim if result is some(taker) { bucket(@release, device.id) < @waves[taker].share }

  named = evaluate_definitions(@definitions, device.readings)
  excluded = conditions.evaluate_any(@exclusions, device.readings, named)
  place = bucket(@release, device.id)
  @waves.find_where(wave => wave.standing(device.readings, named, excluded, place) == :within_share)
}

// What a wave does with a device, and why.
pub type Outcome =
  | taken
  | taken_earlier(by: Size)
  | beyond_share
  | maybe_excluded
  | unknown
  | unmatched
  | excluded

// Returns the device's outcome in each wave, for the summary and the explanation.
pub fn Rollout.outcomes(self, device: Device) -> List<Outcome> {
  proved require applies_to(self, device)
  spec truths = named_meanings(@definitions, device.readings)
  claim result.size == @waves.size

  // A device is said to be taken just where it's listed.
  claim every at, outcome in result { (outcome is :taken) == (@wave_for(device) == at) }

  // A device that meets an exclusion has that as its reason in every wave.
  claim every outcome in result {
    (outcome is :excluded) == (meets_exclusion(self, device) == :yes)
  }

  // Each reason that's given is true.
  claim every at, outcome in result {
    truth = meaning(@waves[at].condition, device.readings, truths)
    is_within = bucket(@release, device.id) < @waves[at].share
    match outcome {
      :taken => truth == :yes and is_within
      :taken_earlier(by) => truth == :yes and is_within and by < at and @wave_for(device) == by
      :beyond_share => truth == :yes and not is_within and meets_exclusion(self, device) == :no
      :maybe_excluded => truth == :yes and meets_exclusion(self, device) == :unknown
      :unknown => truth == :unknown
      :unmatched => truth == :no
      :excluded => meets_exclusion(self, device) == :yes
    }
  }

  named = evaluate_definitions(@definitions, device.readings)
  excluded = conditions.evaluate_any(@exclusions, device.readings, named)
  place = bucket(@release, device.id)
  taker = @wave_for(device)
  List.filled_by(@waves.size, at => {
    match @waves[at].standing(device.readings, named, excluded, place) {
      :within_share => if taker is some(first) and first != at {
        :taken_earlier(first)
      } else {
        :taken
      }
      :beyond_share => :beyond_share
      :maybe_excluded => :maybe_excluded
      :unknown => :unknown
      :unmatched => :unmatched
      :excluded => :excluded
    }
  })
}

// A wave that doesn't take a device has the reason that the device's standing gives.
pub proof fn standing_is_the_reason(rollout: Rollout, device: Device, wave: Size) {
  require applies_to(rollout, device) and wave < rollout.waves.size
  require rollout.wave_for(device) returns _ and rollout.wave_for(device) != wave

  claim match rollout.outcomes(device)[wave] {
    :taken => false
    :taken_earlier(_) => standing_of(rollout, device, wave) == :within_share
    :beyond_share => standing_of(rollout, device, wave) == :beyond_share
    :maybe_excluded => standing_of(rollout, device, wave) == :maybe_excluded
    :unknown => standing_of(rollout, device, wave) == :unknown
    :unmatched => standing_of(rollout, device, wave) == :unmatched
    :excluded => standing_of(rollout, device, wave) == :excluded
  }
}

// Says that the two rollouts differ only in that `after` has raised one wave's percentage.
spec fn raises(before: Rollout, after: Rollout, raised: Size) -> Bool {
  raised < before.waves.size
    and identical(after, Rollout { ..before, waves: after.waves })
    and after.waves.size == before.waves.size
    and after.waves[raised].share >= before.waves[raised].share
    and every at, wave in before.waves {
      identical(after.waves[at].condition, wave.condition)
        and (at == raised or after.waves[at].share == wave.share)
    }
}

pub proof fn raising_only_adds(before: Rollout, after: Rollout, raised: Size, device: Device) {
  require applies_to(before, device) and raises(before, after, raised)
  require before.wave_for(device) returns _ and after.wave_for(device) returns _

  // The raised wave keeps its devices.
  claim if before.wave_for(device) == raised { after.wave_for(device) == raised }

  // Any other device stays where it was, or else joins the raised wave.
  claim after.wave_for(device) == before.wave_for(device) or after.wave_for(device) == raised

  // Nobody is dropped from the rollout, or has to wait for a later wave.
  claim if before.wave_for(device) is some(was) {
    after.wave_for(device) is some(now) and now <= was
  }
}

// Says that `after` is `before` with any number of further exclusions, in any order.
spec fn adds_exclusions(before: Rollout, after: Rollout) -> Bool {
  identical(after, Rollout { ..before, exclusions: after.exclusions })
    and every exclusion in before.exclusions {
      any kept in after.exclusions { identical(kept, exclusion) }
    }
}

pub proof fn excluding_only_drops(before: Rollout, after: Rollout, device: Device) {
  require applies_to(before, device) and applies_to(after, device)
  require adds_exclusions(before, after)
  require before.wave_for(device) returns _ and after.wave_for(device) returns _

  // Nobody is newly selected, or moved to another wave.
  claim after.wave_for(device) is none or after.wave_for(device) == before.wave_for(device)

  // Nobody is dropped for whom every exclusion is false.
  claim if meets_exclusion(after, device) == :no {
    after.wave_for(device) == before.wave_for(device)
  }
}

pub spec fn have_distinct_ids(devices: [Device]) -> Bool {
  every later in 0..devices.size {
    every earlier in 0..later { devices[earlier].id != devices[later].id }
  }
}

// Returns the ids that each wave takes. They're sorted, so the inventory's order doesn't show.
pub fn Rollout.select(self, devices: [Device]) -> List<List<Text>> {
  proved require applies_to_all(self, devices)
  claim result.size == @waves.size
  claim every ids in result { ids.is_sorted() }
  claim every at, ids in result { ids.size == devices.count(device => @wave_for(device) == at) }

  // No device is updated twice, whether by one wave or by two.
  claim every ids in result {
    every id in ids { ids.count_of(id) == 1 }
  }

  claim every later, ids in result {
    every earlier in 0..later {
      every id in ids { not result[earlier].has(id) }
    }
  }

  // Whether a device is listed depends on that device alone, and not on the others.
  claim every at, ids in result {
    every id: Text {
      ids.has(id) == any device in devices { device.id == id and @wave_for(device) == at }
    }
  }

  var selected = List.filled(@waves.size, List<Text>())
  for done, device in devices {
    invariant every at, ids in selected {
      every id: Text {
        ids.has(id) == any seen in devices[..done] { seen.id == id and @wave_for(seen) == at }
      }
    }

    invariant every ids in selected {
      every id in ids { ids.count_of(id) == 1 }
    }

    invariant every at, ids in selected {
      ids.size == devices[..done].count(seen => @wave_for(seen) == at)
    }

    if @wave_for(device) is some(taker) { selected[taker].push(device.id) }
  }

  selected.map(ids => ids.sorted())
}

// No list has a device that meets an exclusion, or one for which an exclusion is unknown.
pub proof fn excluded_are_never_listed(
  rollout: Rollout,
  devices: [Device],
  at: Size,
  exclusion: Size,
) {
  require applies_to_all(rollout, devices)
  require at < devices.size and exclusion < rollout.exclusions.size

  spec readings = devices[at].readings
  spec truths = named_meanings(rollout.definitions, readings)
  claim every ids in rollout.select(devices) {
    if ids.has(devices[at].id) {
      meaning(rollout.exclusions[exclusion], readings, truths) == :no
    }
  }
}
