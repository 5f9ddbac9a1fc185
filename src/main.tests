// These tests run the real main on a simulated machine.
import server/scenarios { CommandResult, run_command, start_command, write_file }

const example_rollout: [u8] = embed "../examples/thermostat.rollout"

fn with_tool(scene: fn()) {
  scenarios.run(main, autostart: false, () => {
    write_file("plan", example_rollout)
    scene()
  })
}

fn printed(text: Str) -> CommandResult { CommandResult { stdout: "{text}\n" } }

fn refused(exit_code: u8, text: Str) -> CommandResult {
  CommandResult { exit_code, stderr: "{text}\n" }
}

test "check accepts the example" with scenarios {
  with_tool(() => {
    expect run_command("check plan") == printed("plan: no mistakes in 3 waves")
  })
}

test "check shows where each type mistake is" with scenarios {
  with_tool(() => {
    write_file(
      "bad",
      """
        release "r"
        attribute battery: number
        wave a: 5% where battery > "low"
          or regoin == "eu"
        """,
    )
    expect run_command("check bad") == refused(1, """
      bad:3:28: error: `battery` is a number, but "low" is text
        | wave a: 5% where battery > "low"
        |                            ^^^^^
      bad:4:6: error: `regoin` isn't declared above
        |   or regoin == "eu"
        |      ^^^^^^
      """)
  })
}

test "a long list of mistakes is cut short" with scenarios {
  with_tool(() => {
    write_file("bad", "release \"r\" wave a: 5% where true" + "\nor x".repeat(23))
    expect run_command("check bad").stderr.ends_with("^\n... and 3 more\n")
  })
}

test "a file saved on Windows is read" with scenarios {
  with_tool(() => {
    write_file("plan", "\u{feff}release \"r\" # note\r\nwave a: 5% where true\r\n")
    expect run_command("check plan") == printed("plan: no mistakes in 1 wave")
  })
}

test "a file that can't be read, and a wrong command line" with scenarios {
  with_tool(() => {
    expect run_command("check x") == refused(2, `rollout: "x": no such file or folder`)
    expect run_command("check").exit_code == 2
    expect run_command("--help").stdout.contains("usage")
  })
}

test "a reader that goes away ends the tool with 141" with scenarios {
  with_tool(() => {
    process = start_command("check plan")
    process.close_output()
    expect process.wait_for_exit(1m) == 141
  })
}

// Changes one byte, or cuts the text there.
fn damage(original: [u8], position: u16, new_byte: u8?) -> Text {
  var bytes = copy original
  index = Int(position) % bytes.size
  if new_byte is some(byte) { bytes[index] = byte } else { bytes.truncate(index) }
  bytes.utf8_lossy()
}

test "a damaged rollout file is accepted or explained" (position: u16, new_byte: u8?) {
  source = damage(example_rollout, position, new_byte)
  _ = checker.compile(source) catch rejected {
    expect not rejected.mistakes.is_empty()
    for mistake in rejected.mistakes { expect mistake.render("plan", source).ends_with("^") }
    return
  }
}
