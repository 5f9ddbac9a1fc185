// The language's typing rules, for claims. They share no code with the checker that they judge.
part of rollouts

// If two attributes could never be equal, `!=` would pick every device that reports both.
spec fn can_be_equal(a: Type, b: Type) -> Bool {
  match a {
    :text => b is :text | :one_of(_)
    :one_of(choices) => b is :text or any choice in choices { has_type(:text(choice), b) }
    :number => b is :number
    :boolean => b is :boolean
    :version => b is :version
  }
}

// No device reports a placeholder, so `!=` with one would pick every device that reports anything.
pub spec fn can_report(attribute: Attribute, value: Value) -> Bool {
  has_type(value, attribute.kind)
    and not (value is :text(text) and attribute.placeholders.has(text))
}

spec fn can_compare(kind: Type, comparison: Comparison) -> Bool {
  comparison is :equal | :not_equal or kind is :number | :version
}

pub spec fn is_typed_test(test: Test, attributes: [Attribute]) -> Bool {
  match test {
    :compare(:attribute(a), comparison, :attribute(b)) => {
      a < attributes.size
        and b < attributes.size
        and can_be_equal(attributes[a].kind, attributes[b].kind)
        and can_compare(attributes[a].kind, comparison)
    }
    :compare(:attribute(at), comparison, :literal(value))
        | :compare(:literal(value), comparison, :attribute(at)) => {
      at < attributes.size
        and can_report(attributes[at], value)
        and can_compare(attributes[at].kind, comparison)
    }
    :compare(:literal(_), _, :literal(_)) => false
    :is_among(at, choices) => {
      at < attributes.size and every choice in choices { can_report(attributes[at], choice) }
    }
    :is_missing(at) => at < attributes.size
  }
}

// The condition may name the first `defined` definitions.
pub spec fn is_typed(condition: Condition, attributes: [Attribute], defined: Int) -> Bool {
  match condition {
    :constant(_) => true
    :test(test, _) => is_typed_test(test, attributes)
    :named(at) => at < defined
    :negation(inner) => is_typed(inner, attributes, defined)
    :all_of(parts) | :any_of(parts) => parts.all(part => is_typed(part, attributes, defined))
  }
}

pub spec fn parts_are_typed(
  attributes: [Attribute],
  definitions: [Definition],
  exclusions: [Condition],
  waves: [Wave],
) -> Bool {
  (every at, definition in definitions { is_typed(definition.condition, attributes, at) })
    and (every exclusion in exclusions { is_typed(exclusion, attributes, definitions.size) })
    and every wave in waves { is_typed(wave.condition, attributes, definitions.size) }
}

pub spec fn is_well_typed(rollout: Rollout) -> Bool {
  parts_are_typed(rollout.attributes, rollout.definitions, rollout.exclusions, rollout.waves)
}

// Says that there's a reading for each attribute, which is missing or has the attribute's type.
pub spec fn fits(readings: Readings, attributes: [Attribute]) -> Bool {
  readings.size == attributes.size and every at, reading in readings {
    if reading is some(value) { has_type(value, attributes[at].kind) }
  }
}

pub spec fn all_fit(devices: [Device], attributes: [Attribute]) -> Bool {
  every device in devices { fits(device.readings, attributes) }
}

// Says that the rollout can be run on this device.
pub spec fn applies_to(rollout: Rollout, device: Device) -> Bool {
  is_well_typed(rollout) and fits(device.readings, rollout.attributes)
}

// Says that the rollout can be run on this inventory.
pub spec fn applies_to_all(rollout: Rollout, devices: [Device]) -> Bool {
  is_well_typed(rollout) and all_fit(devices, rollout.attributes) and have_distinct_ids(devices)
}

// A later declaration can't spoil a condition.
pub proof fn stays_typed(
  condition: Condition,
  attributes: [Attribute],
  defined: Int,
  more_attributes: [Attribute],
  more_defined: Int,
) {
  about is_typed(condition, attributes, defined), is_typed(condition, more_attributes, more_defined)
  claim if is_typed(condition, attributes, defined)
      and attributes.is_prefix_of(more_attributes)
      and defined <= more_defined {
    is_typed(condition, more_attributes, more_defined)
  }

  match condition {
    :negation(inner) => stays_typed(inner, attributes, defined, more_attributes, more_defined)
    :all_of(parts) | :any_of(parts) => {
      prove every part in parts {
        if is_typed(part, attributes, defined)
            and attributes.is_prefix_of(more_attributes)
            and defined <= more_defined {
          is_typed(part, more_attributes, more_defined)
        }
      } by {
        stays_typed(part, attributes, defined, more_attributes, more_defined)
      }
    }
    else => {}
  }
}

// A well-typed condition never meets a value of the wrong type.
pub proof fn typed_can_be_evaluated(
  condition: Condition,
  attributes: [Attribute],
  defined: Int,
  readings: Readings,
) {
  about is_typed(condition, attributes, defined), fits(readings, attributes)
  claim if is_typed(condition, attributes, defined) and fits(readings, attributes) {
    can_evaluate(condition, readings, defined)
  }

  match condition {
    :negation(inner) => typed_can_be_evaluated(inner, attributes, defined, readings)
    :all_of(parts) | :any_of(parts) => {
      prove every part in parts {
        if is_typed(part, attributes, defined) and fits(readings, attributes) {
          can_evaluate(part, readings, defined)
        }
      } by {
        typed_can_be_evaluated(part, attributes, defined, readings)
      }
    }
    else => {}
  }
}
