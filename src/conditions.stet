// Conditions that have passed the type checker, and what they mean for a device. The logic has
// three values, as in SQL, because a device may not have reported an attribute.
import ./values { Value }

part meaning

pub table Truth | text: Str {
  no            | "false"
  unknown       | "unknown"
  yes           | "true"
}

pub table Comparison | symbol: Str {
  equal              | "=="
  not_equal          | "!="
  below              | "<"
  at_most            | "<="
  above              | ">"
  at_least           | ">="
}

// An attribute is given by its position among the rollout's attributes.
pub type Operand = attribute(Size) | literal(Value)

pub type Test =
  | compare(Operand, Comparison, Operand)
  | is_among(attribute: Size, Set<Value>)
  | is_missing(attribute: Size)

pub type Condition =
  | constant(Bool)
  | test(Test, wording: Text)
  | named(Size)  // A condition that `let` defined, by its position among the definitions.
  | negation(Condition)
  | all_of(List<Condition>)
  | any_of(List<Condition>)

// What a device reported for each attribute, with none for one that's missing.
pub type Readings = List<Value?>

fn Truth.of(holds: Bool) -> Truth {
  if holds { :yes } else { :no }
}

table negate(truth: Truth) -> Truth {
  :no      => :yes
  :unknown => :unknown
  :yes     => :no
}

fn Comparison.holds(self, left: Value, right: Value) -> Bool {
  proved require are_comparable(left, self, right)

  match self {
    :equal => left == right
    :not_equal => left != right
    :below => left.is_below(right)
    :at_most => not right.is_below(left)
    :above => right.is_below(left)
    :at_least => not left.is_below(right)
  }
}

fn Operand.value(self, readings: Readings) -> read Value? {
  match self {
    :attribute(attribute) => readings[attribute]
    :literal(value) => value
  }
}

fn Test.evaluate(self, readings: Readings) -> Truth {
  proved require can_evaluate_test(self, readings)
  claim never panics
  claim result == test_meaning(self, readings)

  match self {
    :compare(left, comparison, right) => {
      left_value = left.value(readings) else return :unknown
      right_value = right.value(readings) else return :unknown
      Truth.of(comparison.holds(left_value, right_value))
    }
    :is_among(attribute, choices) => {
      value = readings[attribute] else return :unknown
      Truth.of(choices.has(value))
    }
    :is_missing(attribute) => Truth.of(readings[attribute] is none)
  }
}

// `named` has the device's result for each definition that this condition may refer to.
pub fn Condition.evaluate(self, readings: Readings, named: [Truth]) -> Truth {
  proved require can_evaluate(self, readings, named.size)
  claim never panics except ["deep recursion"]
  claim result == meaning(self, readings, named)

  // A comparison is unknown just when it reads a missing attribute.
  claim if self is :test(test, _) { (result == :unknown) == compares_missing(test, readings) }

  // A negation is unknown just when what it negates is.
  claim if self is :negation(inner) {
    (result == :unknown) == (meaning(inner, readings, named) == :unknown)
  }

  match self {
    :constant(holds) => Truth.of(holds)
    :test(test, _) => test.evaluate(readings)
    :named(definition) => named[definition]
    :negation(inner) => negate(inner.evaluate(readings, named))
    :all_of(parts) => combine(parts, :no, readings, named)
    :any_of(parts) => combine(parts, :yes, readings, named)
  }
}

// Evaluates the conditions as if they were joined by `or`. If there are none, that's false.
pub fn evaluate_any(parts: [Condition], readings: Readings, named: [Truth]) -> Truth {
  proved require parts.all(part => can_evaluate(part, readings, named.size))

  combine(parts, :yes, readings, named)
}

// One part that's `decisive` settles an `and` or an `or`, even if other parts are unknown.
fn combine(parts: [Condition], decisive: Truth, readings: Readings, named: [Truth]) -> Truth {
  require decisive != :unknown
  proved require parts.all(part => can_evaluate(part, readings, named.size))
  claim result
    == if parts.any(part => meaning(part, readings, named) == decisive) {
      decisive
    } else if parts.any(part => meaning(part, readings, named) == :unknown) {
      :unknown
    } else {
      negate(decisive)
    }

  var combined = negate(decisive)
  for part in parts {
    truth = part.evaluate(readings, named)
    if truth == decisive { return decisive }
    if truth == :unknown { combined = :unknown }
  }

  combined
}
