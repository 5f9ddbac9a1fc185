// What a condition means, for claims, and the proof that missing data never decides one.
part of conditions

// Says whether a test compares an attribute that the device didn't report.
spec fn compares_missing(test: Test, readings: Readings) -> Bool {
  match test {
    :compare(left, _, right) => is_absent(left, readings) or is_absent(right, readings)
    :is_among(attribute, _) => is_absent(:attribute(attribute), readings)
    :is_missing(_) => false
  }
}

spec fn is_absent(operand: Operand, readings: Readings) -> Bool {
  operand is :attribute(at) and at < readings.size and readings[at] is none
}

spec fn reading(operand: Operand, readings: Readings) -> Value? {
  match operand {
    :attribute(at) => if at < readings.size { readings[at] } else { none }
    :literal(value) => value
  }
}

spec fn is_less(left: Value, right: Value) -> Bool {
  (left is :number(a) and right is :number(b) and a < b)
    or (left is :version(older) and right is :version(newer) and older < newer)
}

spec fn known(holds: Bool) -> Truth {
  if holds { :yes } else { :no }
}

spec fn test_meaning(test: Test, readings: Readings) -> Truth {
  match test {
    :compare(left, comparison, right) => {
      a = reading(left, readings) else return :unknown
      b = reading(right, readings) else return :unknown
      known(match comparison {
        :equal => a == b
        :not_equal => a != b
        :below => is_less(a, b)
        :at_most => not is_less(b, a)
        :above => is_less(b, a)
        :at_least => not is_less(a, b)
      })
    }
    :is_among(at, choices) => {
      value = reading(:attribute(at), readings) else return :unknown
      known(choices.has(value))
    }
    :is_missing(at) => known(reading(:attribute(at), readings) is none)
  }
}

pub spec fn meaning(condition: Condition, readings: Readings, named: [Truth]) -> Truth {
  match condition {
    :constant(holds) => known(holds)
    :test(test, _) => test_meaning(test, readings)
    :named(at) => if at < named.size { named[at] } else { :unknown }
    :negation(inner) => match meaning(inner, readings, named) {
      :yes => :no
      :no => :yes
      :unknown => :unknown
    }
    :all_of(parts) => {
      if parts.any(part => meaning(part, readings, named) == :no) { return :no }
      if parts.any(part => meaning(part, readings, named) == :unknown) { :unknown } else { :yes }
    }
    :any_of(parts) => {
      if parts.any(part => meaning(part, readings, named) == :yes) { return :yes }
      if parts.any(part => meaning(part, readings, named) == :unknown) { :unknown } else { :no }
    }
  }
}

spec fn asks_what_is_missing(condition: Condition) -> Bool {
  match condition {
    :constant(_) | :named(_) => false
    :test(test, _) => test is :is_missing(_)
    :negation(inner) => asks_what_is_missing(inner)
    :all_of(parts) | :any_of(parts) => parts.any(part => asks_what_is_missing(part))
  }
}

// Suppose that a device had reported more, with any values at all. A condition that was true or
// false would keep its answer, so no device is picked because of what it failed to report.
pub proof fn missing_data_never_decides(
  condition: Condition,
  readings: Readings,
  named: [Truth],
  fuller: Readings,
  fuller_named: [Truth],
) {
  require not asks_what_is_missing(condition)
  require fuller.size == readings.size and fuller_named.size == named.size
  require every at, value in readings { value is none or fuller[at] == value }
  require every at, truth in named { truth == :unknown or fuller_named[at] == truth }

  claim meaning(condition, readings, named) == :unknown
    or meaning(condition, fuller, fuller_named) == meaning(condition, readings, named)

  match condition {
    :negation(inner) => missing_data_never_decides(inner, readings, named, fuller, fuller_named)
    :all_of(parts) | :any_of(parts) => {
      prove every part in parts {
        meaning(part, readings, named) == :unknown
          or meaning(part, fuller, fuller_named) == meaning(part, readings, named)
      } by {
        missing_data_never_decides(part, readings, named, fuller, fuller_named)
      }
    }
    else => {}
  }
}
