// Explains one device's outcome. Every verdict comes from the functions that make the selection.
import printf
import unicode
import ./conditions { Condition, Readings, Test, Truth }
import ./rollouts { Candidate, Device, Rollout }

// A test against a list of thousands of ids would bury the rest of the explanation.
const max_wording_columns = 80

pub fn explain(rollout: Rollout, device: Device) -> Text {
  proved require rollouts.applies_to(rollout, device)

  candidate = Candidate(rollout, device)
  place = candidate.place
  taker = rollout.wave_for(device).map(at => rollout.waves[at].name)
  var page = Page { rollout, readings: device.readings, named: candidate.named }

  page.add_line(
    if taker is some(name) {
      "{device.id} is in wave {name}."
    } else {
      "{device.id} is not in any wave."
    }
  )
  page.add_line("Its bucket for {rollout.release} is {place}.")

  for at, definition in rollout.definitions {
    proof rollouts.stays_typed(
      definition.condition, rollout.attributes, at, rollout.attributes, candidate.named.size,
    )
    page.add_section("let {definition.name}", definition.condition)
  }

  for at, exclusion in rollout.exclusions { page.add_section("exclusion {at + 1}", exclusion) }

  for at, outcome in rollout.outcomes(device) {
    wave = rollout.waves[at]
    share = wave.share.text().without_trailing_zeros()
    verdict = match outcome {
      :taken => "taken, as the condition is true and bucket {place} is below {share}"
      :taken_earlier => "not taken, as wave {taker else panic("a wave took it")} took it first"
      :beyond_share => "not taken, as bucket {place} is not below {share}"
      :unknown(:condition) => "not taken, as the condition is unknown"
      :unknown(:exclusion) => "not taken, as an exclusion is unknown"
      :unmatched => "not taken, as the condition is false"
      :excluded => "not taken, as the device is excluded"
    }

    page.add_section("wave {wave.name} ({share}%): {verdict}", wave.condition)
  }

  page.text
}

type Page { rollout: read Rollout, readings: read Readings, named: [Truth], text: Text = "" }

fn Page.add_line(edit self, line: Str) { @text.add("{printf.replace_control_chars(line)}\n") }

fn Page.add_section(edit self, heading: Str, condition: Condition) {
  proved require conditions.can_evaluate(condition, @readings, @named.size)

  @add_line("")
  @add_line(heading)
  @add_tree(condition, 0)
}

// Shows every part of a condition beside its result, even a part that didn't decide anything.
fn Page.add_tree(edit self, condition: Condition, depth: Size) {
  proved require conditions.can_evaluate(condition, @readings, @named.size)
  claim identical(@readings, old @readings) and @named == old @named

  truth = condition.evaluate(@readings, @named)
  @add_line("  {truth.text.pad_end(7)}  {"  ".repeat(depth)}{@label(condition)}")

  match condition {
    :negation(inner) => @add_tree(inner, depth + 1)
    :all_of(parts) | :any_of(parts) => for part in parts { @add_tree(part, depth + 1) }
    :constant(_) | :test(_, _) | :named(_) => {}
  }
}

fn Page.label(self, condition: Condition) -> Text {
  match condition {
    :constant(holds) => "{holds}"
    :named(at) => @rollout.definitions[at].name
    :negation(_) => "not"
    :all_of(_) => "all of"
    :any_of(_) => "any of"
    :test(test, wording) => {
      evidence = attributes_read(test).map(at => @reading(at)).join(", ")
      "{unicode.truncate(wording, max_wording_columns, "...")}  ({evidence})"
    }
  }
}

fn Page.reading(self, attribute: Size) -> Text {
  value = @readings[attribute].map(value => value.spelling()) else "missing"
  "{@rollout.attributes[attribute].name} is {value}"
}

fn attributes_read(test: Test) -> List<Size> {
  match test {
    :compare(left, _, right) => {
      [left, right].filter_map(side => if side is :attribute(at) { at } else { none })
    }
    :is_among(at, _) | :is_missing(at) => [at]
  }
}
