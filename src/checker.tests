import ./inventory
import ./model/inputs
import ./model/plans { Plan }
import ./samples

const declarations = """
  release "r"
  attribute model: text
  attribute region: one of ["eu", "us"]
  attribute battery: number
  attribute beta: boolean
  attribute installed: version
  attribute home: one of ["us", "apac"]
  let ready = battery > 20
  """

// Returns each mistake's message, after the text that it points to.
fn refusals(statements: Str) -> List<Text> {
  source = "{declarations}\n{statements}\n"
  _ = compile(source) catch rejected {
    return rejected.mistakes.map(m => "{source[m.span.start..m.span.end]}: {m.message}")
  }

  []
}

test "a literal is read as its attribute's type" {
  rollout = compile("{declarations} wave a: 0.25% where battery == 1.10 and 1.10 == installed\n")
  [Wave { condition: :all_of([:test(first, _), :test(second, wording)]), share, .. }] =
    rollout.waves else panic("there's one wave, with two tests")
  expect share == 0.25 and wording == "1.10 == installed"
  expect first == :compare(:attribute(3), :equal, :literal(:number(1.1)))
  expect second is :compare(:literal(:version(_)), :equal, :attribute(5))
}

test "a type mistake is pointed out" {
  (condition, expected) = each(
    (`battery > "40"`, "\"40\": `battery` is a number, but \"40\" is text"),
    ("battery > 1.2.3", "1.2.3: `battery` is a number, but 1.2.3 isn't"),
    ("installed < 2.x", "2.x: `installed` is a version, but 2.x isn't"),
    ("model == 7", "7: `model` is text, but 7 isn't in quotes"),
    ("beta == 1", "1: `beta` is true or false, but 1 isn't"),
    (`region != "EU"`, "\"EU\": `region` is one of \"eu\", \"us\", but \"EU\" isn't"),
    (`model < "b"`, "model: `model` is text, but `<` needs a number or a version"),
    ("battery < installed", "installed: `battery` is a number, but `installed` is a version"),
    ("not battery", "battery: `battery` is a number, so it has to be compared with something"),
    ("40", "40: `40` is a value, not a condition"),
    ("1 < 2", "1: one side of a comparison has to be an attribute"),
    ("1 in [1]", "1: `1` is a value, not an attribute"),
    ("model in [region]", "region: a list holds values, and not names"),
    ("ready is missing", "ready: `ready` is a condition, not an attribute"),
    ("batery > 1", "batery: `batery` isn't declared above"),
    (`model != ""`, "\"\": an empty cell is missing, so use `is missing`"),
    ("model != \"\u{a0}a\"", "\"\u{a0}a\": no value starts or ends with a space"),
    ("model != \"\u{200b}\"", "\"\u{200b}\": an empty cell is missing, so use `is missing`"),
    (`model != "a "`, "\"a \": no value starts or ends with a space"),
  )

  expect refusals("wave a: 5% where {condition}") == [expected]
  expect refusals("exclude where {condition} wave a: 5% where true") == [expected]
}

test "a plus is only a build in a version" {
  expect refusals(`wave a: 5% where battery < 1e+2 and model == "2.4.0+a"`).is_empty()
}

const places_for_versions: List<Text> = [
  "exclude where installed in [1.0, X]",
  "let a = installed not in [X]",
  "let a = X != installed",
  "wave a: 5% where not installed <= X",
]

const range_ends: List<Text> = ["2.1", "0.0", "10.20.30", "02.4.0-1", "2.4-rc.1", "2.4.0+b7"]

test "no two versions that are joined by a dash pass for one" {
  place = "{each(places_for_versions)} wave last: 5% where true"
  for low in range_ends + ["2"] {
    for high in range_ends {
      has_two_builds = low.has('+') and high.has('+')  // Then it isn't a version at all.
      expect refusals(place.replace("X", "{low}-{high}")) is [only]
        and only.starts_with("{low}-{high}: ")
        and only.ends_with(if has_two_builds { "isn't" } else { "a range with `>=` and `<=`" })
    }
  }
}

test "any other dash in a version begins or continues a pre-release" {
  place = "{each(places_for_versions)} wave last: 5% where true"
  for version in [
    "2.4.0-1", "2.4.0-rc.1", "2-4", "2.1-3", "2.4-1.rc", "2.4-1a.2", "2.4-rc1.2", "2-a-.1",
  ] {
    expect refusals(place.replace("X", version)).is_empty()
  }
}

test "only a version in a condition is taken for a range" {
  wave = `wave a: 5% where battery > -3.5 and model == "1.0.0-0.3.7"`
  rollout = compile("{declarations} {wave}\n")
  export = "id,model,region,battery,beta,installed,home\na,,,,,1.0.0-0.3.7,\n"
  expect inventory.read(export, rollout.attributes)[0].readings[5]?.spelling() == "1.0.0-0.3.7"
}

test "two `one of` attributes that share no value can't be compared" {
  found = refusals(`attribute sold: one of ["EU", "US"] wave a: 100% where region != sold`)
  expect found == ["sold: `region` is one of \"eu\", \"us\", but `sold` is one of \"EU\", \"US\""]
}

test "a mistake in a declaration is pointed out" {
  (statement, expected) = each(
    ("attribute ready: text", "ready: `ready` is already declared"),
    ("let beta = true", "beta: `beta` is already declared"),
    ("attribute id: text", "id: `id` is built in, so it can't be declared"),
    ("let again = again", "again: `again` isn't declared above"),
    (`attribute a: one of ["x", "x"]`, `"x": "x" is listed twice`),
    (`attribute a: one of [1]`, "1: a choice is text in double quotes"),
    (`attribute a: one of ["x "]`, `"x ": no value starts or ends with a space`),
    (`attribute a: one of [""]`, "\"\": an empty cell is missing, so use `is missing`"),
    ("let early = late let late = true", "late: `late` isn't declared above"),
    ("wave last: 1% where true", "last: there's already a wave called `last`"),
  )

  expect refusals("{statement} wave last: 5% where true") == [expected]
  expect refusals("") == [`"r": this release has no waves`]
}

test "choices without quotes aren't blamed again where the attribute is used" {
  expect refusals(`attribute area: one of [eu, us] wave a: 5% where area != "eu"`)
    == ["eu: a choice is text in double quotes", "us: a choice is text in double quotes"]
}

// The ways to write a choice. Only the first is right.
const spellings: List<Text> = [`"X"`, "X", `" X"`, `""`, "7"]

test "mistakes in a list of choices add no error to any condition" {
  items = ["eu", "us"].map(choice => spellings[each(0..spellings.size)].replace("X", choice))
  wrong = items.filter(item => item is not `"eu"` | `"us"`)
  for condition in [
    `area != "eu"`,
    `"us" == area`,
    `area not in ["eu", "us"]`,
    "area == home or region != area or area == area or area == model",
    "area is missing",
  ] {
    found = refusals("attribute area: one of [{items.join(", ")}] wave a: 5% where {condition}")
    expect found.map(refusal => Text(refusal.cut(':').0)) == wrong
  }
}

test "a mistake in a list of choices doesn't hide others that have nothing to do with it" {
  found = refusals("""
    attribute area: one of [eu, "us"] missing as ["us", "?"]
    wave a: 5% where area == 7 or area < "us" or area == battery or area == "?"
    """)

  expect found.map(refusal => Text(refusal.cut(':').0))
    == ["eu", `"us"`, "7", "area", "battery", `"?"`]
}

test "a mistake in a placeholder is pointed out, whatever the type" {
  kind = each("text", "number", "boolean", "version", `one of ["x"]`)
  (item, message) = each(
    ("null", "a placeholder is text in double quotes"),
    ("-1", "a placeholder is text in double quotes"),
    ("false", "a placeholder is text in double quotes"),
    (`""`, "a blank cell is already missing"),
    ("\" \u{200b}\"", "a blank cell is already missing"),
    (`"N/A "`, "a placeholder can't start or end with a space"),
    ("\"\u{a0}N/A\"", "a placeholder can't start or end with a space"),
  )

  expect refusals("attribute a: {kind} missing as [\"?\", {item}] wave last: 5% where true")
    == ["{item}: {message}"]
}

// Each place where text is matched with a cell. X stands for the text.
const places_for_text: List<Text> = [
  "exclude where model == X",
  "exclude where X != id",
  `let a = model not in ["b", X]`,
  `attribute a: one of ["b", X]`,
  "attribute a: number missing as [X]",
]

test "text with a blank character at an end is refused, and any but a space is named" {
  place = "{each(places_for_text)} wave last: 5% where true"
  for blank in inputs.blank_characters.replace("\n", "").chars {
    expect refusals(place.replace("X", "\"B{blank}7\"")).is_empty()

    code = "U+{Int(blank).hex(4).upper_ascii()}"
    for text in ["{blank}B7", "B7{blank}", " {blank}B7", " B\u{200d}7{blank} "] {
      expect refusals(place.replace("X", "\"{text}\"")) is [only]
        and only.starts_with("\"{text}\": ")
        and only.ends_with(if blank.is_space() { "with a space" } else { code })
    }
  }
}

test "a release's name is kept as it's written" {
  name = " fw\u{200b}"
  expect compile("release \"{name}\" wave a: 5% where true\n").release == name
}

test "a choice can't be a placeholder too" {
  source = `release "r" attribute a: one of ["EU", "NA"] missing as ["na", "NA"]`
  expect compile("{source} wave a: 5% where true\n") fails Rejected { mistakes: [mistake] }
    and mistake.span.start == source.size - `"NA"]`.size
    and mistake.message == `"NA" can't be both a choice and a placeholder`
}

const with_placeholders = """
  attribute site: text missing as ["N/A"]
  attribute level: number missing as ["-1"]
  """

test "a comparison with an attribute's own placeholder points to `is missing`" {
  condition = each(`site == "N/A"`, `"N/A" != site`, `site not in ["eu", "N/A"]`)
  expect refusals("{with_placeholders} wave a: 5% where {condition}")
    == ["\"N/A\": \"N/A\" is a placeholder of `site`, so use `is missing`"]
}

test "a value that a device could still report can be compared with" {
  condition = each(`model == "N/A"`, `site == "n/a"`, "level == -1", "level in [-1]")
  expect refusals("{with_placeholders} wave a: 5% where {condition}").is_empty()
}

test "`as` is still a name" {
  found = refusals(`attribute as: text missing as ["as"] wave as: 5% where as is missing`)
  expect found.is_empty()
}

test "`exclude` is still a name" {
  declaration = each("attribute exclude: boolean", "let exclude = beta")
  expect refusals("{declaration} wave exclude: 5% where exclude exclude where exclude").is_empty()
}

test "an exclusion may only use the names above it, and isn't a wave" {
  expect refusals("wave a: 5% where true exclude where ready").is_empty()
  expect refusals("exclude where late let late = true wave a: 5% where true")
    == ["late: `late` isn't declared above"]
  expect refusals("exclude where ready") == [`"r": this release has no waves`]
}

test "a name may start with an underscore, and waves have their own names" {
  expect refusals("let _Ready-2 = true wave battery: 5% where _Ready-2").is_empty()
  expect refusals("wave a: 5% where true let a = true").is_empty()
  expect refusals("wave a: 5% where true wave b: 5% where a") == ["a: `a` isn't declared above"]
}

test "a percentage is from 0 to 100" {
  expect refusals("wave a: {each("0", "0.01", "100")}% where true").is_empty()
  share = each("-1", "100.01", "0.001", "5x")
  expect refusals("wave a: {share}% where true")
    == ["{share}: a percentage is from 0 to 100, with at most two decimals"]
}

test "every mistake is reported in order, even where it couldn't affect the result" {
  found = refusals("let unused = x wave a: 200% where true or y or battery in [1, true, 1.1.1]")
  expect found.map(refusal => Text(refusal.cut(':').0)) == ["x", "200", "y", "true", "1.1.1"]
}

// Each operand, with its family of types. Literals are listed once for each family that they fit.
const attributes: List<(Text, Text)> = [
  ("id", "text"),
  ("model", "text"),
  ("region", "text"),
  ("home", "text"),
  ("battery", "number"),
  ("beta", "boolean"),
  ("installed", "version"),
]

const literals: List<(Text, Text)> = [
  (`"us"`, "text"),
  ("-1", "number"),
  ("2.5", "number"),
  ("2.5", "version"),
  ("1.2.3", "version"),
  ("true", "boolean"),
]

test "a comparison is accepted just when its types agree, and then it can be evaluated" {
  operands = attributes + literals + [("ready", "condition")]
  symbol = each("==", "!=", "<", "<=", ">", ">=")
  for (left, _) in operands {
    for (right, _) in operands {
      is_sound = attributes.any(((name, family)) => {
        (name == left or name == right)
          and operands.has((left, family))
          and operands.has((right, family))
          and (symbol is "==" | "!=" or family is "number" | "version")
      })

      wave = "wave a: 5% where {left} {symbol} {right}"
      expect refusals(wave).is_empty() == is_sound
      if not is_sound { continue }

      rollout = compile("{declarations} {wave}\n")
      cells = ["d", "m", "us", "50", "true", "2.0", "us"]
      readings = List.filled_by(7, at => rollout.attributes[at].kind.parse(cells[at]))
      expect rollout.waves[0].condition.evaluate(readings, [:yes]) != :unknown
    }
  }
}

// The types of text: any text at all, and each list that can be made of three words.
const text_types: List<Text> = [
  "text",
  `one of ["a"]`,
  `one of ["b"]`,
  `one of ["A"]`,
  `one of ["a", "b"]`,
  `one of ["A", "a"]`,
  `one of ["b", "A"]`,
  `one of ["A", "b", "a"]`,
]

test "two attributes can be compared just when a device could report one value for both" {
  left = each(text_types)
  right = each(text_types)
  declared = "attribute x: {left} attribute y: {right}"
  rollout = compile("release \"r\" {declared} wave a: 5% where true\n")
  can_agree = ["a", "b", "A"].any(word => {
    _ = inventory.read("id,x,y\nd,{word},{word}\n", rollout.attributes) catch _ { return false }
    true
  })

  expect refusals("{declared} wave a: 5% where x {each("==", "!=")} y").is_empty() == can_agree
}

// Each is ill typed in the model's files. The number is where the fault starts in the text.
const ill_typed: List<(Text, Int)> = [
  ("battery != installed", 11),
  ("region != beta", 10),
  (`installed != "1.9"`, 13),
  ("7 != home", 0),
  (`region not in ["eu", "mars"]`, 21),
  (`home not in ["eu", "null"]`, 19),
  (`"N/A" != region`, 0),
  ("reserve in [9, true]", 15),
  ("installed >= 1.9+b7", 13),
  ("1.10-rc.1+2 != floor", 0),
  ("floor not in [1.9, 1.10+a.1]", 19),
  ("region >= home", 0),
  ("not floor", 4),
  ("w0", 0),
]

// Returns every offset at which a part of a condition begins.
fn part_starts(source: Str) -> List<Size> {
  var starts = List<Size>()
  for at in 0..source.size {
    if [" where ", " = ", " and ", " or ", "("].any(mark => source[..at].ends_with(mark)) {
      starts.push(at)
    }
  }

  starts
}

test "a mistake anywhere in a file is reported once, where it is" (
  plan: Plan,
  place: u8,
  kind: u8,
) {
  source = inputs.rollout_text(plan)
  starts = part_starts(source)
  at = starts[Int(place) % starts.size]
  (part, offset) = ill_typed[Int(kind) % ill_typed.size]
  spoiled = "{source[..at]}{part} and {source[at..]}"

  line = source[..at].count("\n") + 1
  column = source[..at].cut_last('\n').1?.size else panic("the release has the first line")
  expect compile(spoiled) fails Rejected { mistakes: [mistake] }
    and mistake.render("f", spoiled).starts_with("f:{line}:{column + offset + 1}: error: ")
}

test "a damaged rollout file is accepted or explained" (position: u16, new_byte: u8?) {
  source = samples.damage(samples.example_rollout, position, new_byte) + each("", "\n")
  _ = compile(source) catch rejected {
    expect not rejected.mistakes.is_empty()
    for mistake in rejected.mistakes { expect mistake.render("plan", source).ends_with("^") }
    return
  }
}
