import ./checker
import ./inventory
import ./model/answers { Meaning }
import ./model/inputs
import ./model/plans { Plan }

fn explain_first(source: Str, csv_text: Str) -> Text {
  rollout = checker.compile("{source}\n")
  explain(rollout, inventory.read(csv_text, rollout.attributes)[0])
}

test "each verdict, with the values behind it" {
  source = """
    release "fw-2.4.0"
    attribute region: text
    attribute installed: version
    attribute floor: version
    let recent = installed >= floor
    wave a: 100% where not region == "eu" or false
    wave b: 100% where region is not missing
    wave c: 12.44% where recent
    wave d: 12.45% where recent and id in ["dev-001"]
    wave e: 100% where true
    """
  expect explain_first(source, "id,region,installed,floor\ndev-001,,2.1-rc.1,2\n") == """
    dev-001 is in wave d.
    Its bucket for fw-2.4.0 is 12.44.

    let recent
      true     installed >= floor  (installed is 2.1.0-rc.1, floor is 2.0.0)

    wave a (100%): not taken, as the condition is unknown
      unknown  any of
      unknown    not
      unknown      region == "eu"  (region is missing)
      false      false

    wave b (100%): not taken, as the condition is false
      false    not
      true       region is missing  (region is missing)

    wave c (12.44%): not taken, as bucket 12.44 is not below 12.44
      true     recent

    wave d (12.45%): taken, as the condition is true and bucket 12.44 is below 12.45
      true     all of
      true       recent
      true       id in ["dev-001"]  (id is "dev-001")

    wave e (100%): not taken, as wave d took it first
      true     true

    """
}

test "a reported value can't add a line or a terminal code" {
  source = `release "r" attribute note: text wave a: 0% where note == "x"`
  expect explain_first(source, "id,note\na,\"1\n\u{1b}2\"\n")
    .ends_with("(note is \"1\u{fffd}\u{fffd}2\")\n")
}

test "an explanation agrees with the model" (plan: Plan, number: u8) {
  units = plans.fleet()
  unit = units[Int(number) % units.size]
  meaning = Meaning(plan)
  taker = meaning.picks(units).find_where(ids => ids.has(unit.id))
  lines = explain_first(inputs.rollout_text(plan), inputs.inventory_text([unit]))
    .lines()
    .map(line => Text(line))
  outcome = if taker is some(at) { "in wave w{at}" } else { "not in any wave" }
  expect lines[0] == "{unit.id} is {outcome}."

  hundredths = plans.bucket("model", unit.id)
  place = "{hundredths / 100}.{(hundredths % 100).zero_pad(2)}"
  expect lines[1] == "Its bucket for model is {place}."

  var verdicts = List<Text>()
  for at, wave in meaning.waves {
    share = wave.share.text
    verdicts.push(match meaning.admits(wave, unit) {
      _ if meaning.excludes(unit) == true => "not taken, as the device is excluded"
      none if wave.matches(unit) == true => "not taken, as an exclusion is unknown"
      none => "not taken, as the condition is unknown"
      some(false) => "not taken, as the condition is false"
      some(true) if taker == at => {
        "taken, as the condition is true and bucket {place} is below {share}"
      }
      some(true) if wave.reaches(unit) => "not taken, as wave w{taker else -1} took it first"
      some(true) => "not taken, as bucket {place} is not below {share}"
    })
  }

  expect lines[2..] == answers.explanation(plan, unit, verdicts)
}
