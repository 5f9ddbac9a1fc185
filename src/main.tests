// These tests run the real main on a simulated machine, and so do those in end_to_end/, which has
// a file for each subject. This one has the helpers that they share, and tests the command line.
import server/scenarios { CommandResult, run_command, start_command, write_file }
import ./samples { example_fleet, example_rollout }

// Begins with the example's files, as `plan` and `fleet`.
pub fn with_tool(scene: fn()) {
  scenarios.run(main, autostart: false, () => {
    write_file("plan", example_rollout)
    write_file("fleet", example_fleet)
    scene()
  })
}

// Writes a rollout file, and ends its last line. Only a test of a file's exact bytes does without.
pub fn write_plan(name: Str, text: Str) { write_file(name, "{text}\n") }

pub const abroad_first = """
  release "r"
  attribute region: text
  wave early: 100% where region != "eu"
  wave rest: 100% where true
  """

pub const cut_off =
  "error: this line has no line break, so the file may be cut off. If it's whole, add a line break"

pub fn printed(text: Str) -> CommandResult { CommandResult { stdout: "{text}\n" } }

pub fn refused(exit_code: u8, text: Str) -> CommandResult {
  CommandResult { exit_code, stderr: "{text}\n" }
}

pub fn not_only_adds(count: Str, first: Str) -> CommandResult {
  refused(
    4,
    "rollout: this edit drops, displaces or stops excluding {count}, starting with \"{first}\"",
  )
}

// Expects a mistake in a file, so that nothing is printed and the error begins with `start`.
pub fn expect_mistake(outcome: CommandResult, start: Str) {
  expect outcome.exit_code == 1 and outcome.stdout == ""
  expect outcome.stderr.starts_with(start)
}

// Expects a wrong command line, so that nothing is printed and the error contains `message`.
pub fn expect_misuse(outcome: CommandResult, message: Str) {
  expect outcome.exit_code == 2 and outcome.stdout == ""
  expect outcome.stderr.contains(message)
}

test "a file that can't be read, and a wrong command line" with scenarios {
  with_tool(() => {
    expect run_command("check x") == refused(2, `rollout: "x": no such file or folder`)
    expect run_command("run plan x") == refused(2, `rollout: "x": no such file or folder`)
    expect run_command("check").exit_code == 2
    expect run_command("--help").stdout.contains("usage")
  })
}

test "--wave can't be given twice" with scenarios {
  options = each("--wave early --wave rest", "--wave=early --wave early")
  with_tool(() => {
    write_plan("plan", abroad_first)
    outcome = run_command("run plan - {options}", input: "id,region\na,us\nb,eu\n")
    expect_misuse(outcome, "--wave was given twice")
  })
}

test "a reader that goes away ends the tool with 141" with scenarios {
  with_tool(() => {
    process = start_command("check plan")
    process.close_output()
    expect process.wait_for_exit(1m) == 141
  })
}

test "after --, the same word may name both rollout files" with scenarios {
  with_tool(() => {
    write_file("--counts", example_rollout)
    expect run_command("diff --counts -- --counts --counts fleet")
      == run_command("diff --counts plan plan fleet")
  })
}
