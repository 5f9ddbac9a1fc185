// Parses a rollout file. Names and values stay as tokens, for the checker to give them meaning.
import ./conditions { Comparison }
import ./mistakes { Mistake }
import ./tokens { Token }
import ./values { Type }

pub data Program { release: Token, statements: List<Statement> }

pub type Statement =
  | attribute(name: Token, Declared, placeholders: List<Token>)
  | definition(name: Token, Expression)
  | exclusion(Expression)
  | wave(name: Token, share: Token, Expression)

pub type Declared = plain(Type) | one_of(List<Token>)

pub type Expression =
  | alone(Token)
  | compare(Token, Comparison, Token)
  | is_among(Token, List<Token>)
  | is_missing(Token)
  | negation(Expression)
  | all_of(List<Expression>)
  | any_of(List<Expression>)

// Fails with the first Mistake in the syntax.
pub fn parse(source: Str) -> Program {
  var parser = Parser { tokens: tokens.split(source) }
  parser.program() catch TooDeep {} {
    fail Mistake(parser.peek().span, "this condition is nested too deeply")
  }
}

type Parser { tokens: List<Token>, at: Size = 0 }

fn Parser.program(edit self) -> Program {
  if not @eat("release") {
    fail @expected("the release's name first, as in `release \"fw-2.4\"`")
  }

  if @peek().kind is not :string(_) { fail @expected("the release's name, in double quotes") }
  release = @advance()

  var statements = List<Statement>()
  while @peek().kind != :end { statements.push(@statement()) }
  Program { release, statements }
}

fn Parser.statement(edit self) -> Statement {
  if @eat("attribute") {
    name = @name()
    @require_next(":")
    :attribute(name, @declared_type(), @placeholders())
  } else if @eat("let") {
    name = @name()
    @require_next("=")
    :definition(name, @disjunction())
  } else if @eat("exclude") {  // This isn't a keyword, so it can still be a name.
    @require_next("where")
    :exclusion(@disjunction())
  } else if @eat("wave") {
    name = @name()
    @require_next(":")
    if @peek().kind != :numeral { fail @expected("a percentage, such as `5%`") }
    share = @advance()
    @require_next("%")
    @require_next("where")
    :wave(name, share, @disjunction())
  } else {
    fail @expected("`attribute`, `let`, `exclude` or `wave`")
  }
}

// The types' names aren't keywords, so that an attribute can be called `version`.
fn Parser.declared_type(edit self) -> Declared {
  if @eat("text") { return :plain(:text) }
  if @eat("number") { return :plain(:number) }
  if @eat("boolean") { return :plain(:boolean) }
  if @eat("version") { return :plain(:version) }
  if not @eat("one") {
    fail @expected("a type: text, number, boolean, version or one of [...]")
  }

  @require_next("of")
  :one_of(@list())
}

// `as` isn't a keyword either.
fn Parser.placeholders(edit self) -> List<Token> {
  if not @eat("missing") { return [] }
  @require_next("as")
  @list()
}

fn Parser.disjunction(edit self) -> Expression {
  var parts: List<Expression> = [@conjunction()]
  while @eat("or") { parts.push(@conjunction()) }
  if parts.size == 1 { parts.remove(0) } else { :any_of(parts) }
}

fn Parser.conjunction(edit self) -> Expression {
  var parts: List<Expression> = [@term()]
  while @eat("and") { parts.push(@term()) }
  if parts.size == 1 { parts.remove(0) } else { :all_of(parts) }
}

fn Parser.term(edit self) -> Expression {
  max_depth 256  // Every later pass recurses too, so this keeps them all within the stack.

  if @eat("not") { return :negation(@term()) }
  if not @eat("(") { return @test() }
  inner = @disjunction()
  @require_next(")")
  inner
}

fn Parser.test(edit self) -> Expression {
  subject = @operand("a condition")
  for comparison in Comparison.all {
    if @eat(comparison.symbol) { return :compare(subject, comparison, @operand("a value")) }
  }

  if @peek().text == "=" { fail @expected("`==` to compare two values") }
  if @eat("in") { return :is_among(subject, @list()) }
  if @eat("not") {
    @require_next("in")
    return :negation(:is_among(subject, @list()))
  }

  if @eat("is") {
    is_negated = @eat("not")
    @require_next("missing")
    return if is_negated { :negation(:is_missing(subject)) } else { :is_missing(subject) }
  }

  :alone(subject)
}

// A list has at least one item, and may end with a comma.
fn Parser.list(edit self) -> List<Token> {
  @require_next("[")

  var items = List<Token>()
  loop {
    items.push(@operand("a value"))
    has_comma = @eat(",")
    if @eat("]") { return items }
    if not has_comma { fail @expected("`,` or `]`") }
  }
}

fn Parser.operand(edit self, wanted: Str) -> Token {
  if @peek().kind is :name | :numeral | :string(_) or @peek().text is "true" | "false" {
    return @advance()
  }

  if @peek().text == "missing" {
    fail @expected("{wanted}, or a test such as `region is missing`")
  }

  fail @expected(wanted)
}

fn Parser.name(edit self) -> Token {
  if @peek().kind != :name { fail @expected("a name") }
  @advance()
}

fn Parser.peek(self) -> read Token { @tokens[@at] }

fn Parser.advance(edit self) -> Token {
  @at += 1
  @tokens[@at - 1]
}

// A string's text includes its quotes, so it's never taken for a keyword or a symbol.
fn Parser.eat(edit self, text: Str) -> Bool {
  if @peek().text != text { return false }
  @at += 1
  true
}

fn Parser.require_next(edit self, text: Str) {
  if not @eat(text) { fail @expected("`{text}`") }
}

fn Parser.expected(self, wanted: Str) -> Mistake {
  token = @peek()
  found = match token.kind {
    :end => "the end of the file"
    :keyword => "the keyword `{token.text}`"
    :name | :symbol | :numeral | :string(_) => "`{token.text}`"
  }

  Mistake(token.span, "expected {wanted}, but found {found}")
}
