// Resolves a rollout file's names and checks its types. A file with any mistake gives no Rollout.
import ./blanks
import ./conditions { Comparison, Condition, Operand, Test }
import ./mistakes { Mistake, Span }
import ./rollouts { Attribute, Definition, Percent, Rollout, Wave }
import ./syntax { Declared, Expression, Statement }
import ./text_files
import ./tokens { Token }
import ./values { Type, Value }
import ./versions

part translation

// Holds the first mistake in the syntax, or else every mistake in the names and types.
pub data Rejected { mistakes: List<Mistake> }

pub fn compile(source: Str) -> Rollout {
  claim if succeeds { rollouts.is_well_typed(result) }

  // A file that stops partway through a line is never accepted.
  claim if succeeds { source.ends_with("\n") }

  // The rollout is the whole file as it's written, so no mistake was skipped or replaced.
  claim if succeeds and syntax.parse(source) returns parsed {
    parsed.release.kind is :string(name)
      and result.release == name
      and translates_file(
        parsed.statements, result.attributes, result.definitions, result.exclusions, result.waves,
      )
  }

  // What's left of a file that was cut off may be valid, or have mistakes that the whole doesn't.
  if text_files.is_cut_off(source) {
    end = Span { start: source.size, end: source.size }
    fail Rejected { mistakes: [Mistake(end, text_files.cut_off)] }
  }

  program = syntax.parse(source) catch mistake { fail Rejected { mistakes: [mistake] } }
  :string(release) = program.release.kind else panic("the parser only accepts a string here")

  var checker = Checker {}
  for done, statement in program.statements {
    invariant checker.is_sound() and checker.has_read(program.statements[..done])

    checker.statement(statement) catch mistake { checker.mistakes.push(mistake) }
  }

  if not program.statements.any(statement => statement is :wave(_, _, _)) {
    checker.mistakes.push(mistake_at(program.release, "this release has no waves"))
  }

  if not checker.mistakes.is_empty() {
    fail Rejected { mistakes: checker.mistakes.sorted_by(mistake => mistake.span.start) }
  }

  Checker { attributes, definitions, exclusions, waves, .. } = take checker
  Rollout { release, attributes, definitions, exclusions, waves }
}

// What a name stands for, by its position in the rollout.
type Binding = attribute(Size) | definition(Size)

type Checker {
  attributes: List<Attribute> = [Attribute { name: "id", kind: :text }],
  definitions: List<Definition> = [],
  exclusions: List<Condition> = [],
  waves: List<Wave> = [],
  bindings: Map<Text, Binding> = Map.of_pairs([("id", :attribute(0))]),
  wave_names: Set<Text> = Set(),
  mistakes: List<Mistake> = [],
}

// Says that every name stands for something that has that name.
spec fn Checker.has_bound_names(self) -> Bool {
  every name, binding in @bindings {
    match binding {
      :attribute(at) => at < @attributes.size and @attributes[at].name == name
      :definition(at) => at < @definitions.size and @definitions[at].name == name
    }
  }
}

spec fn Checker.is_sound(self) -> Bool {
  @has_bound_names()
    and @attributes.all(attribute => @bindings.has(attribute.name))
    and @definitions.all(definition => @bindings.has(definition.name))
    and @waves.all(wave => @wave_names.has(wave.name))
    and rollouts.parts_are_typed(@attributes, @definitions, @exclusions, @waves)
}

spec fn Checker.has_read(self, statements: [Statement]) -> Bool {
  not @mistakes.is_empty()
    or translates_file(statements, @attributes, @definitions, @exclusions, @waves)
}

spec fn Checker.only_adds_mistakes(self, before: Checker) -> Bool {
  identical(self, Checker { ..before, mistakes: @mistakes })
    and @mistakes.size >= before.mistakes.size
}

fn Checker.statement(edit self, statement: Statement) {
  proved require @is_sound()
  claim @is_sound()
  claim every above: List<Statement> {
    if succeeds and (old self).has_read(above) { @has_read(above + [statement]) }
  }

  match statement {
    :attribute(name, declared, listed) => {
      kind = @declared_type(declared)
      placeholders = @placeholders(listed, kind)
      @bind(name, :attribute(@attributes.size))
      @attributes.push(Attribute { name: name.text, kind: usable(kind, declared), placeholders })
    }
    :definition(name, expression) => {
      condition = @condition(expression)  // The name isn't bound yet, so there can be no cycle.
      @bind(name, :definition(@definitions.size))
      @definitions.push(Definition { name: name.text, condition })
    }
    :exclusion(expression) => {
      condition = @condition(expression)
      @exclusions.push(condition)
    }
    :wave(name, percentage, expression) => {
      if @wave_names.has(name.text) {
        @mistakes.push(mistake_at(name, "there's already a wave called `{name.text}`"))
      }

      @wave_names.add(name.text)
      condition = @condition(expression)
      @waves.push(Wave { name: name.text, condition, share: read_share(percentage) })
    }
  }
}

fn read_share(percentage: Token) -> Percent {
  rollouts.parse_percent(percentage.text)
    else fail mistake_at(percentage, "a percentage is from 0 to 100, with at most two decimals")
}

fn Checker.bind(edit self, name: Token, binding: Binding) {
  if name.text == "id" {
    fail mistake_at(name, "`id` is built in, so it can't be declared")
  }

  if @bindings.has(name.text) { fail mistake_at(name, "`{name.text}` is already declared") }
  @bindings[name.text] = binding
}

fn Checker.declared_type(edit self, declared: Declared) -> Type {
  claim @only_adds_mistakes(old self)
  claim if @mistakes.is_empty() { translates_type(declared, result) }

  match declared {
    :plain(kind) => kind
    :one_of(items) => {
      var choices = Set<Text>()
      for item in items {
        choices.add(read_choice(item, choices)) catch mistake { @mistakes.push(mistake) }
      }

      :one_of(choices)
    }
  }
}

// A list that lost a choice to a mistake would refuse the conditions that use it, so any text
// stands in for it.
fn usable(kind: Type, declared: Declared) -> Type {
  if kind is :one_of(choices) and declared is :one_of(items) and choices.size < items.size {
    return :text
  }

  kind
}

fn read_choice(item: Token, earlier: Set<Text>) -> Text {
  :string(choice) = item.kind else fail mistake_at(item, "a choice is text in double quotes")
  require_trimmed(item, choice, :value)
  if earlier.has(choice) { fail mistake_at(item, "{item.text} is listed twice") }
  choice
}

// Placeholders are text whatever the type, since a cell is matched before it's read as a value.
fn Checker.placeholders(edit self, items: [Token], kind: Type) -> Set<Text> {
  claim @only_adds_mistakes(old self)
  claim if @mistakes.is_empty() { has_texts(result, items) and keeps_choices(result, kind) }

  var placeholders = Set<Text>()
  for item in items {
    placeholders.add(read_placeholder(item, kind)) catch mistake { @mistakes.push(mistake) }
  }

  placeholders
}

fn read_placeholder(item: Token, kind: Type) -> Text {
  :string(text) = item.kind else fail mistake_at(item, "a placeholder is text in double quotes")
  require_trimmed(item, text, :placeholder)
  if kind is :one_of(choices) and choices.has(text) {
    fail mistake_at(item, "{item.text} can't be both a choice and a placeholder")
  }

  text
}

// What a text that's matched with cells is for, which decides how its mistakes are worded.
table Purpose | if_all_blank: Str                               | if_blank_at_end: Str {
  value       | "an empty cell is missing, so use `is missing`" | "no value starts or ends"
  placeholder | "a blank cell is already missing"               | "a placeholder can't start or end"
}

// The inventory's cells are trimmed, and an empty one is missing, so some texts could never match.
fn require_trimmed(token: Token, text: Str, purpose: Purpose) {
  trimmed = blanks.trim(text)
  if trimmed.is_empty() { fail mistake_at(token, purpose.if_all_blank) }
  if trimmed != text {
    fail mistake_at(token, "{purpose.if_blank_at_end} with {blanks.describe_ends(text)}")
  }
}

// After a mistake this returns a stand-in, so that the rest of the file is checked too.
fn Checker.condition(edit self, expression: Expression) -> Condition {
  proved require @has_bound_names()
  claim @only_adds_mistakes(old self)
  claim rollouts.is_typed(result, @attributes, @definitions.size)
  claim if @mistakes.is_empty() { translates(expression, result, @attributes, @definitions) }

  @resolve(expression) catch mistake {
    @mistakes.push(mistake)
    :constant(false)
  }
}

fn Checker.resolve(edit self, expression: Expression) -> Condition fails Mistake {
  proved require @has_bound_names()
  claim @only_adds_mistakes(old self)
  claim if succeeds { rollouts.is_typed(result, @attributes, @definitions.size) }
  claim if succeeds and @mistakes.is_empty() {
    translates(expression, result, @attributes, @definitions)
  }

  match expression {
    :alone(token) => @alone(token)
    :compare(left, comparison, right) => {
      :test(@compare(left, comparison, right), "{left.text} {comparison.symbol} {right.text}")
    }
    :is_among(subject, items) => {
      wording = "{subject.text} in [{items.map(item => item.text).join(", ")}]"
      :test(@is_among(subject, items), wording)
    }
    :is_missing(subject) => :test(:is_missing(@attribute(subject)), "{subject.text} is missing")
    :negation(inner) => :negation(@condition(inner))
    :all_of(parts) => :all_of(parts.map(part => @condition(part)))
    :any_of(parts) => :any_of(parts.map(part => @condition(part)))
  }
}

fn Checker.alone(self, token: Token) -> Condition {
  if token.kind == :keyword { return :constant(token.text == "true") }
  if token.kind != :name {
    fail mistake_at(token, "`{token.text}` is a value, not a condition")
  }

  match @binding(token) {
    :definition(at) => :named(at)
    :attribute(at) => {
      attribute = @attributes[at]
      if attribute.kind != :boolean {
        fail mistake_at(token, "{describe(attribute)}, so it has to be compared with something")
      }

      :test(:compare(:attribute(at), :equal, :literal(:boolean(true))), token.text)
    }
  }
}

fn Checker.compare(self, left: Token, comparison: Comparison, right: Token) -> Test {
  proved require @has_bound_names()
  claim if succeeds { rollouts.is_typed_test(result, @attributes) }
  claim if succeeds {
    translates_comparison(left, comparison, right, result, @attributes)
  }

  if left.kind != :name and right.kind != :name {
    fail mistake_at(left, "one side of a comparison has to be an attribute")
  }

  subject = if left.kind == :name { left } else { right }
  attribute = @attributes[@attribute(subject)]
  if comparison is not :equal | :not_equal and not attribute.kind.is_ordered() {
    fail mistake_at(
      subject,
      "{describe(attribute)}, but `{comparison.symbol}` needs a number or a version",
    )
  }

  if left.kind == :name and right.kind == :name {
    other = @attributes[@attribute(right)]
    if not attribute.kind.compares_with(other.kind) {
      fail mistake_at(right, "{describe(attribute)}, but {describe(other)}")
    }
  }

  :compare(@operand(left, attribute), comparison, @operand(right, attribute))
}

// Resolves one side of a comparison. A literal takes the type of the attribute on the other side.
fn Checker.operand(self, token: Token, subject: Attribute) -> Operand {
  if token.kind != :name { return :literal(literal(token, subject)) }
  :attribute(@attribute(token))
}

fn Checker.is_among(edit self, subject: Token, items: [Token]) -> Test {
  proved require @has_bound_names()
  claim @only_adds_mistakes(old self)
  claim if succeeds { rollouts.is_typed_test(result, @attributes) }
  claim if succeeds and @mistakes.is_empty() {
    translates_list(subject, items, result, @attributes)
  }

  at = @attribute(subject)

  var choices = Set<Value>()
  for item in items {
    choices.add(literal(item, @attributes[at])) catch mistake { @mistakes.push(mistake) }
  }

  :is_among(at, choices)
}

// Reads a literal as a value of the attribute's type, so 2.10 may be a number or a version.
fn literal(token: Token, subject: Attribute) -> Value {
  claim if succeeds {
    rollouts.can_report(subject, result) and spells(token, result)
  }

  if token.kind == :name { fail mistake_at(token, "a list holds values, and not names") }

  value = match (token.kind, subject.kind) {
    (:string(text), :text | :one_of(_)) => text_literal(token, text, subject)
    (:numeral, :version) => version_literal(token)
    (:numeral, :number) | (:keyword, :boolean) => subject.kind.parse(token.text)
    (:string(_), _) => fail mistake_at(token, "{describe(subject)}, but {token.text} is text")
    (:numeral, :text | :one_of(_)) => {
      fail mistake_at(token, "{describe(subject)}, but {token.text} isn't in quotes")
    }
    else => none
  }

  value else fail mistake_at(token, "{describe(subject)}, but {token.text} isn't")
}

// Returns none if the text isn't one of the attribute's choices.
fn text_literal(token: Token, text: Str, subject: Attribute) -> Value? {
  require_trimmed(token, text, :value)
  if subject.placeholders.has(text) {
    fail mistake_at(token, "{token.text} is a placeholder of `{subject.name}`, so use `is missing`")
  }

  subject.kind.parse(text)
}

// Returns none if it isn't a version at all. An inventory may report the two kinds that this
// refuses, but in a condition they wouldn't mean what they seem to.
fn version_literal(token: Token) -> Value? {
  version = try Type.version.parse(token.text)
  if versions.looks_like_range(token.text) {
    fail mistake_at(
      token,
      "{token.text} would be one pre-release, so write a range with `>=` and `<=`",
    )
  }

  if token.text.has('+') {
    fail mistake_at(token, "builds aren't compared, but a `text` attribute can match one")
  }

  version
}

fn Checker.attribute(self, token: Token) -> Size {
  if token.kind != :name {
    fail mistake_at(token, "`{token.text}` is a value, not an attribute")
  }

  :attribute(at) =
    @binding(token) else fail mistake_at(token, "`{token.text}` is a condition, not an attribute")
  at
}

fn Checker.binding(self, name: Token) -> Binding {
  @bindings.get(name.text) else fail mistake_at(name, "`{name.text}` isn't declared above")
}

fn describe(attribute: Attribute) -> Text { "`{attribute.name}` is {attribute.kind.describe()}" }

fn mistake_at(token: Token, message: Str) -> Mistake { Mistake(token.span, message) }
