// What it means for a Rollout to say just what its file does, for claims. The checker goes on past
// a mistake with a well-typed stand-in, so types alone wouldn't show that none gets through.
part of checker

// Says that these are the file's statements, in order, and that each only uses the names above it.
spec fn translates_file(
  statements: [Statement],
  attributes: [Attribute],
  definitions: [Definition],
  exclusions: [Condition],
  waves: [Wave],
) -> Bool {
  last = statements.last()
    else return attributes is [only]
      and only.name == "id"
      and only.kind is :text
      and only.placeholders.is_empty()
      and definitions.is_empty()
      and exclusions.is_empty()
      and waves.is_empty()

  above = statements[..statements.size - 1]
  match last {
    :attribute(name, declared, listed) => {
      attribute = attributes.last() else return false
      others = attributes[..attributes.size - 1]
      attribute.name == name.text
        and is_unused(name.text, others, definitions)
        and translates_type(declared, attribute.kind)
        and has_texts(attribute.placeholders, listed)
        and keeps_choices(attribute.placeholders, attribute.kind)
        and translates_file(above, others, definitions, exclusions, waves)
    }
    :definition(name, expression) => {
      definition = definitions.last() else return false
      others = definitions[..definitions.size - 1]
      definition.name == name.text
        and is_unused(name.text, attributes, others)
        and translates(expression, definition.condition, attributes, others)
        and translates_file(above, attributes, others, exclusions, waves)
    }
    :exclusion(expression) => {
      exclusion = exclusions.last() else return false
      others = exclusions[..exclusions.size - 1]
      translates(expression, exclusion, attributes, definitions)
        and translates_file(above, attributes, definitions, others, waves)
    }
    :wave(name, percentage, expression) => {
      wave = waves.last() else return false
      others = waves[..waves.size - 1]
      wave.name == name.text
        and others.all(other => other.name != name.text)
        and rollouts.parse_percent(percentage.text) == wave.share
        and translates(expression, wave.condition, attributes, definitions)
        and translates_file(above, attributes, definitions, exclusions, others)
    }
  }
}

spec fn is_unused(name: Str, attributes: [Attribute], definitions: [Definition]) -> Bool {
  attributes.all(attribute => attribute.name != name)
    and definitions.all(definition => definition.name != name)
}

spec fn translates_type(declared: Declared, kind: Type) -> Bool {
  match declared {
    :plain(written) => kind == written
    :one_of(items) => {
      kind is :one_of(choices) and choices.size == items.size and has_texts(choices, items)
    }
  }
}

// Says that each item is quoted text, and that the set has just those texts.
spec fn has_texts(texts: Set<Text>, items: [Token]) -> Bool {
  (every item in items { item.kind is :string(written) and texts.has(written) })
    and every text in texts {
      any item in items { item.kind is :string(written) and written == text }
    }
}

// Says that no choice of a `one of` would be taken for missing.
spec fn keeps_choices(placeholders: Set<Text>, kind: Type) -> Bool {
  if kind is :one_of(choices) {
    every placeholder in placeholders { not choices.has(placeholder) }
  }
}

spec fn translates(
  expression: Expression,
  condition: Condition,
  attributes: [Attribute],
  definitions: [Definition],
) -> Bool {
  match expression {
    :alone(token) => match condition {
      :constant(holds) => token.kind is :keyword and holds == (token.text == "true")
      :named(at) => {
        token.kind is :name and at < definitions.size and definitions[at].name == token.text
      }
      :test(:compare(:attribute(at), :equal, :literal(:boolean(true))), _) => {
        names(token, at, attributes)
      }
      else => false
    }
    :compare(left, comparison, right) => {
      condition is :test(test, _)
        and translates_comparison(left, comparison, right, test, attributes)
    }
    :is_among(subject, items) => {
      condition is :test(test, _) and translates_list(subject, items, test, attributes)
    }
    :is_missing(subject) =>
      condition is :test(:is_missing(at), _) and names(subject, at, attributes)
    :negation(inner) => {
      condition is :negation(negated) and translates(inner, negated, attributes, definitions)
    }
    :all_of(parts) => {
      condition is :all_of(resolved)
        and resolved.size == parts.size
        and every at, part in parts { translates(part, resolved[at], attributes, definitions) }
    }
    :any_of(parts) => {
      condition is :any_of(resolved)
        and resolved.size == parts.size
        and every at, part in parts { translates(part, resolved[at], attributes, definitions) }
    }
  }
}

spec fn translates_comparison(
  left: Token,
  comparison: Comparison,
  right: Token,
  test: Test,
  attributes: [Attribute],
) -> Bool {
  test is :compare(first, relation, second)
    and relation == comparison
    and stands_for(left, first, attributes)
    and stands_for(right, second, attributes)
}

spec fn translates_list(
  subject: Token,
  items: [Token],
  test: Test,
  attributes: [Attribute],
) -> Bool {
  test is :is_among(at, choices)
    and names(subject, at, attributes)
    and (every item in items {
      any choice in choices { spells(item, choice) }
    })
    and every choice in choices {
      any item in items { spells(item, choice) }
    }
}

spec fn stands_for(token: Token, operand: Operand, attributes: [Attribute]) -> Bool {
  match operand {
    :attribute(at) => names(token, at, attributes)
    :literal(value) => spells(token, value)
  }
}

spec fn names(token: Token, at: Size, attributes: [Attribute]) -> Bool {
  token.kind is :name and at < attributes.size and attributes[at].name == token.text
}

// How digits and `true` are read is left to Type.parse. A Version has no build, so it can't stand
// for a token that names one.
spec fn spells(token: Token, value: Value) -> Bool {
  match value {
    :text(text) => token.kind is :string(written) and written == text
    :number(_) => token.kind is :numeral and Type.number.parse(token.text) == value
    :version(_) => {
      token.kind is :numeral and Type.version.parse(token.text) == value and not token.text.has('+')
    }
    :boolean(_) => token.kind is :keyword and Type.boolean.parse(token.text) == value
  }
}
