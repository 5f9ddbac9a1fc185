fn evaluate_with(condition: Condition, named: [Truth]) -> Truth { condition.evaluate([], named) }

// With false, unknown and true in that order, `and` is the least part and `or` is the greatest.
test "and, or and not follow three-valued logic" {
  named = [each(Truth.all), each(Truth.all), each(Truth.all)]
  ranks = named.map(truth => Int(truth))
  parts: List<Condition> = [:named(0), :named(1), :named(2)]
  expect Int(evaluate_with(:all_of(parts), named)) == ranks.min()
  expect Int(evaluate_with(:any_of(parts), named)) == ranks.max()
  expect Int(evaluate_with(:negation(:named(0)), named)) == 2 - ranks[0]
}

test "each comparison, below, at and above its limit" {
  (comparison, expected) = each(
    (Comparison.equal, "no yes no"),
    (Comparison.not_equal, "yes no yes"),
    (Comparison.below, "yes no no"),
    (Comparison.at_most, "yes yes no"),
    (Comparison.above, "no no yes"),
    (Comparison.at_least, "no yes yes"),
  )

  test = Test.compare(:attribute(0), comparison, :literal(:number(40)))
  levels: List<Value> = [:number(39.5), :number(40), :number(41)]
  expect levels.map(level => test.evaluate([level]).name).join(" ") == expected
}

test "a comparison on a missing attribute is unknown, however often it's negated" {
  test = each(
    Test.compare(:attribute(0), each(Comparison.all), :literal(:number(1))),
    Test.compare(:attribute(1), :not_equal, :attribute(0)),
    Test.compare(:attribute(0), :equal, :attribute(0)),
    Test.is_among(0, Set.of([Value.number(1)])),
  )

  var condition = Condition.test(test, "")
  for _ in 0..each(0..3) { condition = :negation(condition) }
  expect condition.evaluate([none, :number(1)], []) == :unknown
}

test "whether an attribute is missing is always known" {
  expect Test.is_missing(0).evaluate([none]) == :yes
  expect Test.is_missing(0).evaluate([:text("eu")]) == :no
}
