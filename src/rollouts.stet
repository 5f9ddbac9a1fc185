// A rollout that has passed the type checker, and the rules for which wave takes a device.
import sha256
import ./conditions { Comparison, Condition, Readings, Test, Truth, can_evaluate, meaning }
import ./values { Type, Value, has_type }

part gaps, selections, typing

pub type Hundredths = Decimal(2)
pub type Percent = Hundredths where 0 <= it <= 100

// A device's place in the queue for one release. A wave of 5% reaches the buckets below 5.00.
pub type Bucket = Hundredths where 0 <= it < 100

// A placeholder is what the export writes in the attribute's column if nothing was reported.
pub data Attribute { name: Text, kind: Type, placeholders: Set<Text> = Set() }

pub data Definition { name: Text, condition: Condition }
pub data Wave { name: Text, condition: Condition, share: Percent }

pub data Rollout {
  release: Text,
  attributes: List<Attribute>,
  definitions: List<Definition>,  // Each refers only to those before it.
  exclusions: List<Condition>,    // Each applies to every wave.
  waves: List<Wave>,
}

pub data Device { id: Text, readings: Readings }

pub fn parse_percent(text: Str) -> Percent? { Percent.of(try Hundredths.read(text)) }

// Any change to this formula would reshuffle every rollout that's under way.
pub fn bucket(release: Str, id: Str) -> Bucket {
  digest = sha256.sha256("{release}:{id}")
  leading = digest.be32(0) else panic("a digest has 32 bytes")
  Hundredths.units(Int(leading) % 10_000)
}

// Evaluates each definition once, however many conditions refer to it.
fn evaluate_definitions(definitions: [Definition], readings: Readings) -> List<Truth> {
  proved require every at, definition in definitions {
    can_evaluate(definition.condition, readings, at)
  }

  claim result == named_meanings(definitions, readings)

  var named = List<Truth>()
  for definition in definitions { named.push(definition.condition.evaluate(readings, named)) }

  named
}

// What a wave does with a device, and why. Each case is a column of the summary.
pub type Outcome = taken | taken_earlier | beyond_share | unknown(Doubt) | unmatched | excluded

// What's unknown is the wave's own condition or, if that's true, an exclusion. Either way, taking
// the device would rely on what it didn't report.
pub type Doubt = condition | exclusion

// A device with all that the waves need to know of it, which is worked out once for all of them.
pub type Candidate {
  rollout: read Rollout,
  device: read Device,
  pub readonly named: List<Truth>,  // Its result for each definition.
  pub readonly excluded: Truth,
  pub readonly place: Bucket,
}
  claim applies_to(@rollout, @device)
  claim @named == named_meanings(@rollout.definitions, @device.readings)
  claim @excluded == meets_exclusion(@rollout, @device)
  claim bucket(@rollout.release, @device.id) returns _
    and @place == bucket(@rollout.release, @device.id)

pub fn Candidate.new(rollout: Rollout, device: Device) -> Candidate {
  proved require applies_to(rollout, device)

  named = evaluate_definitions(rollout.definitions, device.readings)
  excluded = conditions.evaluate_any(rollout.exclusions, device.readings, named)
  Candidate { rollout, device, named, excluded, place: bucket(rollout.release, device.id) }
}

// Returns what the wave would do with the device if there were no other waves.
fn Candidate.outcome_alone(self, wave: Wave) -> Outcome {
  proved require can_evaluate(wave.condition, @device.readings, @named.size)

  if @excluded == :yes { return :excluded }
  match wave.condition.evaluate(@device.readings, @named) {
    :no => :unmatched
    :unknown => :unknown(:condition)
    :yes if @excluded == :unknown => :unknown(:exclusion)
    :yes => if @place < wave.share { :taken } else { :beyond_share }
  }
}

pub fn Candidate.taker(self) -> Size? {
  @rollout.waves.find_where(wave => @outcome_alone(wave) is :taken)
}

// The caller passes the device's `taker`, so that this only has to look at one wave.
pub fn Candidate.outcome(self, wave: Size, taker: Size?) -> Outcome {
  claim wave < @rollout.waves.size and result == outcome_of(@rollout, @device, wave, taker)

  alone = @outcome_alone(@rollout.waves[wave])
  if alone is :taken and taker != wave { :taken_earlier } else { alone }
}

// Returns the position of the wave that takes the device, which is the first that reaches it.
pub fn Rollout.wave_for(self, device: Device) -> Size? {
  proved require applies_to(self, device)
  spec truths = named_meanings(@definitions, device.readings)

  // A wave only takes a device for which its condition is true, and at 0% it takes none.
  claim if result is some(taker) {
    taker < @waves.size
      and meaning(@waves[taker].condition, device.readings, truths) == :yes
      and @waves[taker].share > 0
  }

  // A device is only taken if every exclusion is known to be false of it.
  claim if result is not none {
    every exclusion in @exclusions { meaning(exclusion, device.readings, truths) == :no }
  }

  // Such a device, if it matches a wave and is within its share, is taken by it or an earlier one.
  claim every at, wave in @waves {
    if meets_exclusion(self, device) == :no
        and meaning(wave.condition, device.readings, truths) == :yes
        and (bucket(@release, device.id) < wave.share or wave.share == 100) {
      result is some(taker) and taker <= at
    }
  }

  // No wave takes a device that's beyond its share.
  claim if result is some(taker) { bucket(@release, device.id) < @waves[taker].share }

  Candidate(self, device).taker()
}

// Returns the device's outcome in each wave, for the summary and the explanation.
pub fn Rollout.outcomes(self, device: Device) -> List<Outcome> {
  proved require applies_to(self, device)
  spec truths = named_meanings(@definitions, device.readings)
  claim result.size == @waves.size

  // `diff` gives its reasons in these terms too.
  claim every at, outcome in result { outcome == outcome_of(self, device, at, @wave_for(device)) }

  // A device is said to be taken just where it's listed.
  claim every at, outcome in result { (outcome is :taken) == (@wave_for(device) == at) }

  // A device that meets an exclusion has that as its reason in every wave.
  claim every outcome in result {
    (outcome is :excluded) == (meets_exclusion(self, device) == :yes)
  }

  // Each reason that's given is true.
  claim every at, outcome in result {
    truth = meaning(@waves[at].condition, device.readings, truths)
    is_within = bucket(@release, device.id) < @waves[at].share
    match outcome {
      :taken => truth == :yes and is_within
      :taken_earlier => truth == :yes and is_within and @wave_for(device) is some(by) and by < at
      :beyond_share => truth == :yes and not is_within and meets_exclusion(self, device) == :no
      :unknown(:condition) => truth == :unknown
      :unknown(:exclusion) => truth == :yes and meets_exclusion(self, device) == :unknown
      :unmatched => truth == :no
      :excluded => meets_exclusion(self, device) == :yes
    }
  }

  candidate = Candidate(self, device)
  taker = candidate.taker()
  List.filled_by(@waves.size, wave => candidate.outcome(wave, taker))
}

// Returns the ids that each wave takes. They're sorted, so the inventory's order doesn't show.
pub fn Rollout.select(self, devices: [Device]) -> List<List<Text>> {
  proved require applies_to_all(self, devices)
  claim result.size == @waves.size
  claim every ids in result { ids.is_sorted() }
  claim every at, ids in result { ids.size == devices.count(device => @wave_for(device) == at) }

  // No device is updated twice, whether by one wave or by two.
  claim every ids in result {
    every id in ids { ids.count_of(id) == 1 }
  }

  claim every later, ids in result {
    every earlier in 0..later {
      every id in ids { not result[earlier].has(id) }
    }
  }

  // Whether a device is listed depends on that device alone, and not on the others.
  claim every at, ids in result {
    every id: Text {
      ids.has(id) == any device in devices { device.id == id and @wave_for(device) == at }
    }
  }

  var selected = List.filled(@waves.size, List<Text>())
  for done, device in devices {
    invariant every at, ids in selected {
      every id: Text {
        ids.has(id) == any seen in devices[..done] { seen.id == id and @wave_for(seen) == at }
      }
    }

    invariant every ids in selected {
      every id in ids { ids.count_of(id) == 1 }
    }

    invariant every at, ids in selected {
      ids.size == devices[..done].count(seen => @wave_for(seen) == at)
    }

    if @wave_for(device) is some(taker) { selected[taker].push(device.id) }
  }

  selected.map(ids => ids.sorted())
}
