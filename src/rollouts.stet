// A rollout that has passed the type checker, and the rules for which wave takes a device.
import sha256
import ./conditions { Comparison, Condition, Readings, Test, Truth, can_evaluate, meaning }
import ./values { Type, Value, has_type }

part gaps, selections, typing

pub type Hundredths = Decimal(2)
pub type Percent = Hundredths where 0 <= it <= 100

// A device's place in the queue for one release. A wave of 5% reaches the buckets below 5.00.
pub type Bucket = Hundredths where 0 <= it < 100

// A placeholder is what the export writes in the attribute's column if nothing was reported.
pub data Attribute { name: Text, kind: Type, placeholders: Set<Text> = Set() }

pub data Definition { name: Text, condition: Condition }
pub data Wave { name: Text, condition: Condition, share: Percent }

pub data Rollout {
  release: Text,
  attributes: List<Attribute>,
  definitions: List<Definition>,  // Each refers only to those before it.
  exclusions: List<Condition>,    // Each applies to every wave.
  waves: List<Wave>,
}

pub data Device { id: Text, readings: Readings }

pub fn parse_percent(text: Str) -> Percent? { Percent.of(try Hundredths.read(text)) }

// Any change to this formula would reshuffle every rollout that's under way.
pub fn bucket(release: Str, id: Str) -> Bucket {
  digest = sha256.sha256("{release}:{id}")
  leading = digest.be32(0) else panic("a digest has 32 bytes")
  Hundredths.units(Int(leading) % 10_000)
}

// Evaluates each definition once, however many conditions refer to it.
pub fn evaluate_definitions(definitions: [Definition], readings: Readings) -> List<Truth> {
  proved require every at, definition in definitions {
    can_evaluate(definition.condition, readings, at)
  }

  claim result == named_meanings(definitions, readings)

  var named = List<Truth>()
  for definition in definitions { named.push(definition.condition.evaluate(readings, named)) }

  named
}

pub fn Rollout.excludes(self, device: Device) -> Bool {
  proved require applies_to(self, device)
  claim result == (meets_exclusion(self, device) == :yes)

  named = evaluate_definitions(@definitions, device.readings)
  conditions.evaluate_any(@exclusions, device.readings, named) == :yes
}

// How a device stands with one wave, leaving aside the other waves. It's `maybe_excluded` if it
// matches but an exclusion is unknown, since taking it would rely on what it didn't report.
pub type Standing = excluded | unmatched | unknown | maybe_excluded | beyond_share | within_share

fn Wave.standing(
  self,
  readings: Readings,
  named: [Truth],
  excluded: Truth,
  place: Bucket,
) -> Standing {
  proved require can_evaluate(@condition, readings, named.size)

  if excluded == :yes { return :excluded }
  match @condition.evaluate(readings, named) {
    :no => :unmatched
    :unknown => :unknown
    :yes if excluded == :unknown => :maybe_excluded
    :yes => if place < @share { :within_share } else { :beyond_share }
  }
}

// Looks at just one wave, so it's much cheaper than `outcomes`.
pub fn Rollout.standing(self, device: Device, wave: Size) -> Standing {
  proved require applies_to(self, device)
  claim wave < @waves.size and result == standing_of(self, device, wave)

  named = evaluate_definitions(@definitions, device.readings)
  excluded = conditions.evaluate_any(@exclusions, device.readings, named)
  @waves[wave].standing(device.readings, named, excluded, bucket(@release, device.id))
}

// Returns the position of the wave that takes the device, which is the first that reaches it.
pub fn Rollout.wave_for(self, device: Device) -> Size? {
  proved require applies_to(self, device)
  spec truths = named_meanings(@definitions, device.readings)

  // A wave only takes a device for which its condition is true, and at 0% it takes none.
  claim if result is some(taker) {
    taker < @waves.size
      and meaning(@waves[taker].condition, device.readings, truths) == :yes
      and @waves[taker].share > 0
  }

  // A device is only taken if every exclusion is known to be false of it.
  claim if result is not none {
    every exclusion in @exclusions { meaning(exclusion, device.readings, truths) == :no }
  }

  // Such a device, if it matches a wave and is within its share, is taken by it or an earlier one.
  claim every at, wave in @waves {
    if meets_exclusion(self, device) == :no
        and meaning(wave.condition, device.readings, truths) == :yes
        and (bucket(@release, device.id) < wave.share or wave.share == 100) {
      result is some(taker) and taker <= at
    }
  }

  // No wave takes a device that's beyond its share.
  claim if result is some(taker) { bucket(@release, device.id) < @waves[taker].share }

  named = evaluate_definitions(@definitions, device.readings)
  excluded = conditions.evaluate_any(@exclusions, device.readings, named)
  place = bucket(@release, device.id)
  @waves.find_where(wave => wave.standing(device.readings, named, excluded, place) == :within_share)
}

// What a wave does with a device, and why.
pub type Outcome =
  | taken
  | taken_earlier(by: Size)
  | beyond_share
  | maybe_excluded
  | unknown
  | unmatched
  | excluded

// Returns the device's outcome in each wave, for the summary and the explanation.
pub fn Rollout.outcomes(self, device: Device) -> List<Outcome> {
  proved require applies_to(self, device)
  spec truths = named_meanings(@definitions, device.readings)
  claim result.size == @waves.size

  // A device is said to be taken just where it's listed.
  claim every at, outcome in result { (outcome is :taken) == (@wave_for(device) == at) }

  // A device that meets an exclusion has that as its reason in every wave.
  claim every outcome in result {
    (outcome is :excluded) == (meets_exclusion(self, device) == :yes)
  }

  // Each reason that's given is true.
  claim every at, outcome in result {
    truth = meaning(@waves[at].condition, device.readings, truths)
    is_within = bucket(@release, device.id) < @waves[at].share
    match outcome {
      :taken => truth == :yes and is_within
      :taken_earlier(by) => truth == :yes and is_within and by < at and @wave_for(device) == by
      :beyond_share => truth == :yes and not is_within and meets_exclusion(self, device) == :no
      :maybe_excluded => truth == :yes and meets_exclusion(self, device) == :unknown
      :unknown => truth == :unknown
      :unmatched => truth == :no
      :excluded => meets_exclusion(self, device) == :yes
    }
  }

  named = evaluate_definitions(@definitions, device.readings)
  excluded = conditions.evaluate_any(@exclusions, device.readings, named)
  place = bucket(@release, device.id)
  taker = @wave_for(device)
  List.filled_by(@waves.size, at => {
    match @waves[at].standing(device.readings, named, excluded, place) {
      :within_share => if taker is some(first) and first != at {
        :taken_earlier(first)
      } else {
        :taken
      }
      :beyond_share => :beyond_share
      :maybe_excluded => :maybe_excluded
      :unknown => :unknown
      :unmatched => :unmatched
      :excluded => :excluded
    }
  })
}

// Returns the ids that each wave takes. They're sorted, so the inventory's order doesn't show.
pub fn Rollout.select(self, devices: [Device]) -> List<List<Text>> {
  proved require applies_to_all(self, devices)
  claim result.size == @waves.size
  claim every ids in result { ids.is_sorted() }
  claim every at, ids in result { ids.size == devices.count(device => @wave_for(device) == at) }

  // No device is updated twice, whether by one wave or by two.
  claim every ids in result {
    every id in ids { ids.count_of(id) == 1 }
  }

  claim every later, ids in result {
    every earlier in 0..later {
      every id in ids { not result[earlier].has(id) }
    }
  }

  // Whether a device is listed depends on that device alone, and not on the others.
  claim every at, ids in result {
    every id: Text {
      ids.has(id) == any device in devices { device.id == id and @wave_for(device) == at }
    }
  }

  var selected = List.filled(@waves.size, List<Text>())
  for done, device in devices {
    invariant every at, ids in selected {
      every id: Text {
        ids.has(id) == any seen in devices[..done] { seen.id == id and @wave_for(seen) == at }
      }
    }

    invariant every ids in selected {
      every id in ids { ids.count_of(id) == 1 }
    }

    invariant every at, ids in selected {
      ids.size == devices[..done].count(seen => @wave_for(seen) == at)
    }

    if @wave_for(device) is some(taker) { selected[taker].push(device.id) }
  }

  selected.map(ids => ids.sorted())
}
