// The proof that no wave picks a device because of what it failed to report, whatever `let`s the
// wave's condition goes through.
part of rollouts

// Says of each definition whether it asks `is missing` of an attribute that `fuller` fills in,
// either itself or through a definition that it names.
spec fn named_ask(definitions: [Definition], readings: Readings, fuller: Readings) -> [Bool] {
  claim result.size == definitions.size

  last = definitions.last() else return []
  earlier = named_ask(definitions[..definitions.size - 1], readings, fuller)
  earlier + [conditions.asks_about_gap(last.condition, readings, fuller, earlier)]
}

proof fn definitions_keep_answers(definitions: [Definition], readings: Readings, fuller: Readings) {
  require conditions.fills_in(readings, fuller)
  claim every at, truth in named_meanings(definitions, readings) {
    named_ask(definitions, readings, fuller)[at]
      or conditions.keeps_answer(truth, named_meanings(definitions, fuller)[at])
  }

  if definitions.last() is some(last) {
    earlier = definitions[..definitions.size - 1]
    definitions_keep_answers(earlier, readings, fuller)
    conditions.missing_data_never_decides(
      last.condition,
      readings,
      named_meanings(earlier, readings),
      fuller,
      named_meanings(earlier, fuller),
      named_ask(earlier, readings, fuller),
    )
  }
}

// A device that a wave takes would also be updated, by that wave or an earlier one, if it had
// reported any values at all for its missing attributes. The one exception is a wave or an
// exclusion that asks `is missing` of one of those.
pub proof fn picked_whatever_was_missing(
  rollout: Rollout,
  device: Device,
  fuller: Device,
  taker: Size,
) {
  require applies_to(rollout, device) and applies_to(rollout, fuller)
  require fuller.id == device.id and conditions.fills_in(device.readings, fuller.readings)
  require rollout.wave_for(device) returns _ and rollout.wave_for(fuller) returns _
  require rollout.wave_for(device) == taker

  spec asking = named_ask(rollout.definitions, device.readings, fuller.readings)
  spec condition = rollout.waves[taker].condition

  claim conditions.asks_about_gap(condition, device.readings, fuller.readings, asking)
    or rollout.exclusions.any(
      exclusion => conditions.asks_about_gap(exclusion, device.readings, fuller.readings, asking)
    )
    or (rollout.wave_for(fuller) is some(now) and now <= taker)

  spec truths = named_meanings(rollout.definitions, device.readings)
  spec fuller_truths = named_meanings(rollout.definitions, fuller.readings)
  definitions_keep_answers(rollout.definitions, device.readings, fuller.readings)
  conditions.missing_data_never_decides(
    condition, device.readings, truths, fuller.readings, fuller_truths, asking,
  )
  conditions.missing_data_never_decides(
    :any_of(rollout.exclusions),
    device.readings,
    truths,
    fuller.readings,
    fuller_truths,
    asking,
  )
}
