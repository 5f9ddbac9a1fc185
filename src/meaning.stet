// What a condition means, for claims, and the proof that missing data never decides one.
part of conditions

// Says whether a test compares an attribute that the device didn't report.
spec fn compares_missing(test: Test, readings: Readings) -> Bool {
  match test {
    :compare(left, _, right) => is_absent(left, readings) or is_absent(right, readings)
    :is_among(attribute, _) => is_absent(:attribute(attribute), readings)
    :is_missing(_) => false
  }
}

spec fn is_absent(operand: Operand, readings: Readings) -> Bool {
  operand is :attribute(at) and at < readings.size and readings[at] is none
}

spec fn reading(operand: Operand, readings: Readings) -> Value? {
  match operand {
    :attribute(at) => if at < readings.size { readings[at] } else { none }
    :literal(value) => value
  }
}

spec fn is_less(left: Value, right: Value) -> Bool {
  (left is :number(a) and right is :number(b) and a < b)
    or (left is :version(older) and right is :version(newer) and older < newer)
}

spec fn known(holds: Bool) -> Truth {
  if holds { :yes } else { :no }
}

spec fn test_meaning(test: Test, readings: Readings) -> Truth {
  match test {
    :compare(left, comparison, right) => {
      a = reading(left, readings) else return :unknown
      b = reading(right, readings) else return :unknown
      known(match comparison {
        :equal => a == b
        :not_equal => a != b
        :below => is_less(a, b)
        :at_most => not is_less(b, a)
        :above => is_less(b, a)
        :at_least => not is_less(a, b)
      })
    }
    :is_among(at, choices) => {
      value = reading(:attribute(at), readings) else return :unknown
      known(choices.has(value))
    }
    :is_missing(at) => known(reading(:attribute(at), readings) is none)
  }
}

pub spec fn meaning(condition: Condition, readings: Readings, named: [Truth]) -> Truth {
  match condition {
    :constant(holds) => known(holds)
    :test(test, _) => test_meaning(test, readings)
    :named(at) => if at < named.size { named[at] } else { :unknown }
    :negation(inner) => match meaning(inner, readings, named) {
      :yes => :no
      :no => :yes
      :unknown => :unknown
    }
    :all_of(parts) => {
      if parts.any(part => meaning(part, readings, named) == :no) { return :no }
      if parts.any(part => meaning(part, readings, named) == :unknown) { :unknown } else { :yes }
    }
    :any_of(parts) => {
      if parts.any(part => meaning(part, readings, named) == :yes) { return :yes }
      if parts.any(part => meaning(part, readings, named) == :unknown) { :unknown } else { :no }
    }
  }
}

// Says whether the comparison makes sense for these two values. Any other would pick devices by
// accident, since `!=` is true of values that have different types.
spec fn are_comparable(left: Value, comparison: Comparison, right: Value) -> Bool {
  match (left, right) {
    (:number(_), :number(_)) | (:version(_), :version(_)) => true
    (:text(_), :text(_)) | (:boolean(_), :boolean(_)) => comparison is :equal | :not_equal
    else => false
  }
}

spec fn is_there(operand: Operand, readings: Readings) -> Bool {
  if operand is :attribute(at) { at < readings.size } else { true }
}

spec fn can_evaluate_test(test: Test, readings: Readings) -> Bool {
  match test {
    :compare(left, comparison, right) => {
      if not is_there(left, readings) or not is_there(right, readings) { return false }
      a = reading(left, readings) else return true
      b = reading(right, readings) else return true
      are_comparable(a, comparison, b)
    }
    :is_among(at, choices) => {
      if at >= readings.size { return false }
      value = readings[at] else return true
      every choice in choices { are_comparable(value, :equal, choice) }
    }
    :is_missing(at) => at < readings.size
  }
}

// Says that all that the condition refers to is there, and that it never compares two types.
pub spec fn can_evaluate(condition: Condition, readings: Readings, defined: Int) -> Bool {
  match condition {
    :constant(_) => true
    :test(test, _) => can_evaluate_test(test, readings)
    :named(at) => at < defined
    :negation(inner) => can_evaluate(inner, readings, defined)
    :all_of(parts) | :any_of(parts) => parts.all(part => can_evaluate(part, readings, defined))
  }
}

// Says that `fuller` has all of these readings, and may have any value for those that are missing.
pub spec fn fills_in(readings: Readings, fuller: Readings) -> Bool {
  fuller.size == readings.size
    and every at, value in readings { value is none or fuller[at] == value }
}

// Says whether a condition asks `is missing` of an attribute that `fuller` fills in, and so is
// meant to tell the two apart. `named_ask` says the same of each definition.
pub spec fn asks_about_gap(
  condition: Condition,
  readings: Readings,
  fuller: Readings,
  named_ask: [Bool],
) -> Bool {
  match condition {
    :constant(_) => false
    :test(test, _) => {
      test is :is_missing(at)
        and is_absent(:attribute(at), readings)
        and not is_absent(:attribute(at), fuller)
    }
    :named(at) => at < named_ask.size and named_ask[at]
    :negation(inner) => asks_about_gap(inner, readings, fuller, named_ask)
    :all_of(parts) | :any_of(parts) => {
      parts.any(part => asks_about_gap(part, readings, fuller, named_ask))
    }
  }
}

pub spec fn keeps_answer(before: Truth, after: Truth) -> Bool {
  before == :unknown or after == before
}

// Suppose that a device had reported more, with any values at all. A condition that was true or
// false would keep its answer, so no device is picked because of what it failed to report.
pub proof fn missing_data_never_decides(
  condition: Condition,
  readings: Readings,
  named: [Truth],
  fuller: Readings,
  fuller_named: [Truth],
  named_ask: [Bool],
) {
  require fills_in(readings, fuller)
  require fuller_named.size == named.size and named_ask.size == named.size
  require every at, truth in named { named_ask[at] or keeps_answer(truth, fuller_named[at]) }

  claim asks_about_gap(condition, readings, fuller, named_ask)
    or keeps_answer(meaning(condition, readings, named), meaning(condition, fuller, fuller_named))

  match condition {
    :negation(inner) => {
      missing_data_never_decides(inner, readings, named, fuller, fuller_named, named_ask)
    }
    :all_of(parts) | :any_of(parts) => {
      prove every part in parts {
        asks_about_gap(part, readings, fuller, named_ask)
          or keeps_answer(meaning(part, readings, named), meaning(part, fuller, fuller_named))
      } by {
        missing_data_never_decides(part, readings, named, fuller, fuller_named, named_ask)
      }
    }
    else => {}
  }
}
