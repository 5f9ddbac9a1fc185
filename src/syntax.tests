// Writes an expression with all of its structure showing.
fn shape(expression: Expression) -> Text {
  match expression {
    :alone(token) => token.text
    :compare(left, comparison, right) => "{comparison.name}({left.text} {right.text})"
    :is_among(subject, items) => "among({subject.text} {items.map(item => item.text).join(" ")})"
    :is_missing(subject) => "missing({subject.text})"
    :negation(inner) => "not({shape(inner)})"
    :all_of(parts) => "all({parts.map(part => shape(part)).join(" ")})"
    :any_of(parts) => "any({parts.map(part => shape(part)).join(" ")})"
  }
}

fn shape_of(condition: Str) -> Text {
  [:definition(_, expression)] =
    parse("release \"r\" let x = {condition}").statements else panic("there's one definition")
  shape(expression)
}

// Returns the mistake's message, after the text that it points to.
fn refusal(source: Str) -> Text {
  _ = parse(source) catch mistake {
    return "{source[mistake.span.start..mistake.span.end]}: {mistake.message}"
  }

  "accepted"
}

test "a comparison binds tightest, then not, then and, then or" {
  expect shape_of("a or not b < 1 and c or d") == "any(a all(not(below(b 1)) c) d)"
  expect shape_of("not (a or b) and ((c))") == "all(not(any(a b)) c)"
}

test "lists and missing attributes" {
  expect shape_of(`a in [1, 2,] or a not in ["x"]`) == `any(among(a 1 2) not(among(a "x")))`
  expect shape_of("a is missing and b is not missing") == "all(missing(a) not(missing(b)))"
}

test "each kind of statement" {
  program = parse("""
    release "fw"
    attribute version: version
    attribute region: one of ["eu", "us"] missing as ["N/A"]
    wave canary: 0.5%
      where true
    exclude where a or b
    """)

  expect program.release.kind == :string("fw")
  expect program.statements is [
    :attribute(_, :plain(:version), []),
    :attribute(_, :one_of([_, _]), [_]),
    :wave(_, _, :alone(_)),
    :exclusion(:any_of([_, _])),
  ]
}

test "a file begins with its release" {
  expect refusal("").starts_with(": expected the release's name first")
  expect refusal("release fw")
    == "fw: expected the release's name, in double quotes, but found `fw`"
}

test "a mistake in the syntax says what was expected" {
  (statement, expected) = each(
    ("wave a: 5 where true", "where: expected `%`, but found the keyword `where`"),
    ("wave a: 5%", ": expected `where`, but found the end of the file"),
    ("wave a: half", "half: expected a percentage, such as `5%`, but found `half`"),
    ("exclude beta", "beta: expected `where`, but found `beta`"),
    ("exclude where", ": expected a condition, but found the end of the file"),
    (
      "let a = b and exclude where c",
      "where: expected `attribute`, `let`, `exclude` or `wave`, but found the keyword `where`",
    ),
    ("let in = true", "in: expected a name, but found the keyword `in`"),
    ("let a = b = 1", "=: expected `==` to compare two values, but found `=`"),
    ("let a = (b", ": expected `)`, but found the end of the file"),
    ("let a = b and wave", "wave: expected a condition, but found the keyword `wave`"),
    (
      "let a = b != missing",
      "missing: expected a value, or a test such as `region is missing`,"
        + " but found the keyword `missing`",
    ),
    ("let a = b in []", "]: expected a value, but found `]`"),
    ("attribute a: text missing as []", "]: expected a value, but found `]`"),
    ("attribute a: text missing [1]", "[: expected `as`, but found `[`"),
    ("let a = b in [1 2]", "2: expected `,` or `]`, but found `2`"),
    ("let a = 1 < b < 3", "<: expected `attribute`, `let`, `exclude` or `wave`, but found `<`"),
    (
      "let a = b \"or\" c",
      "\"or\": expected `attribute`, `let`, `exclude` or `wave`, but found `\"or\"`",
    ),
  )

  expect refusal("release \"r\" {statement}") == expected
}

// A new kind of statement won't compile until it's here. Give it a line in the test below too.
table first_word(statement: Statement) -> Str {
  :attribute(_, _, _) => "attribute"
  :definition(_, _)   => "let"
  :exclusion(_)       => "exclude"
  :wave(_, _, _)      => "wave"
}

test "whichever statement is misspelled, the advice has the right word" {
  source = """
    release "r"
    attribute a: text
    let b = true
    exclude where b
    wave c: 5% where b
    """
  for statement in parse(source).statements {
    word = first_word(statement)
    expect refusal(source.replace(word, word[1..])).contains("`{word}`")
  }
}

test "nesting is limited, but a long chain isn't" {
  expect shape_of("(".repeat(255) + "a" + ")".repeat(255)) == "a"
  expect refusal("release \"r\" let a = " + each("(", "not ").repeat(256) + "b")
    == "b: this condition is nested too deeply"
  expect shape_of("a" + " or a".repeat(5000)).starts_with("any(a a a")
}
