// How mistakes in either file are reported, and that they stop the selection.
import server/scenarios { run_command, write_file }
import ../main { abroad_first, expect_mistake, printed, refused, with_tool, write_plan }
import ../samples { example_fleet, example_rollout }

test "check accepts the example" with scenarios {
  with_tool(() => {
    expect run_command("check plan") == printed("plan: no mistakes in 3 waves")
  })
}

test "check shows where each type mistake is" with scenarios {
  with_tool(() => {
    write_plan(
      "bad",
      """
        release "r"
        attribute battery: number
        wave a: 5% where battery > "low"
          or regoin == "eu"
        """,
    )
    expect run_command("check bad") == refused(1, """
      bad:3:28: error: `battery` is a number, but "low" is text
        | wave a: 5% where battery > "low"
        |                            ^^^^^
      bad:4:6: error: `regoin` isn't declared above
        |   or regoin == "eu"
        |      ^^^^^^
      """)
  })
}

test "check finds a type mistake in an exclusion, and only counts the waves" with scenarios {
  with_tool(() => {
    top = "release \"fw-3\"\nattribute battery: number\nwave all: 100% where true\n"
    write_plan("plan", "{top}exclude where battery == \"low\"")
    expect run_command("check plan") == refused(1, """
      plan:4:26: error: `battery` is a number, but "low" is text
        | exclude where battery == "low"
        |                          ^^^^^
      """)

    write_plan("plan", "{top}exclude where battery < 20")
    expect run_command("check plan") == printed("plan: no mistakes in 1 wave")
  })
}

test "the advice for a misspelled exclude names it" with scenarios {
  above = each("", "exclude where false")
  with_tool(() => {
    write_plan("plan", "release \"fw-3\" {above}\nexlude where true\nwave all: 100% where true")
    expect run_command("check plan") == refused(1, """
      plan:2:1: error: expected `attribute`, `let`, `exclude` or `wave`, but found `exlude`
        | exlude where true
        | ^^^^^^
      """)
  })
}

test "a wave for one build doesn't pick a device on another" with scenarios {
  with_tool(() => {
    write_plan(
      "plan",
      "release \"r\"\nattribute installed: version\nwave w: 100% where installed == 2.4.0+a",
    )
    expect_mistake(
      run_command("run plan -", input: "id,installed\na,2.4.0+a\nb,2.4.0+b\n"),
      "plan:3:33: error: builds aren't compared, but a `text` attribute can match one\n",
    )
  })
}

test "an exclusion of a range of versions doesn't let them through" with scenarios {
  with_tool(() => {
    write_plan(
      "plan",
      """
        release "fw-3"
        attribute installed: version
        exclude where installed in [2.1-2.4]
        wave all: 100% where true
        """,
    )
    expect_mistake(
      run_command(each("run plan -", "check plan"), input: "id,installed\na,2.1\nb,2.2\nc,2.4\n"),
      "plan:3:29: error: 2.1-2.4 would be one pre-release, so write a range with `>=` and `<=`\n",
    )
  })
}

test "a long list of mistakes is cut short" with scenarios {
  with_tool(() => {
    write_plan("bad", "release \"r\" wave a: 5% where true" + "\nor x".repeat(23))
    expect run_command("check bad").stderr.ends_with("^\n... and 3 more\n")
  })
}

test "the first 20 bad rows are shown" with scenarios {
  with_tool(() => {
    write_plan("plan", `release "r" wave a: 5% where true`)
    shown = List.filled_by(20, at => "-:{at + 2}: error: this device has no id").join("\n")
    expect run_command("run plan -", input: "id,x\n" + ",1\n".repeat(20)) == refused(1, shown)
    expect run_command("run plan -", input: "id,x\n" + ",1\n".repeat(21))
      == refused(1, "{shown}\n... and 1 more")
  })
}

test "an error names only the first few of a long list of choices" with scenarios {
  with_tool(() => {
    choices = List.filled_by(1000, n => "\"s{n}\"")
    plan = "release \"r\" attribute site: one of [{choices.join(", ")}] wave a: 5% where true"
    write_plan("plan", plan)
    message = "`site` is one of {choices[..10].join(", ")} and 990 more, but \"S1\" isn't"
    expect run_command("run plan -", input: "id,site\na,S1\n")
      == refused(1, "-:2: error: {message}")

    write_plan("plan", "{plan} and\nsite == \"S1\"")
    expect_mistake(run_command("check plan"), "plan:2:9: error: {message}\n")
  })
}

test "every command refuses a type mistake before it reads the inventory" with scenarios {
  command = each("run bad x", "run bad x --wave a", "summary bad x", "explain bad x th-001")
  with_tool(() => {
    write_plan("bad", `release "r" wave a: 100% where id != 7`)
    expect_mistake(run_command(command), "bad:1:38: error: ")
  })
}

test "every command refuses a repeated id, whichever device it's about" with scenarios {
  command = each("run plan -", "run plan - --wave early", "summary plan -", "explain plan - th-002")
  with_tool(() => {
    expect run_command(command, input: concat([example_fleet, "th-001,T100,us,50,2.0,false\n"]))
      == refused(1, `-:14: error: the id "th-001" is already on line 2`)
  })
}

test "nothing is selected if either file has a mistake" with scenarios {
  with_tool(() => {
    write_plan("bad", example_rollout.utf8_lossy() + "wave late: 1% where model > 1")
    expect_mistake(run_command("run bad fleet"), "bad:15:21: error: `model` is text")

    write_file("bad", concat([example_fleet, "th-013,T100,EU,50,2.0,true\n"]))
    expect run_command("run plan bad") == refused(
      1,
      `bad:14: error: ` + "`region`" + ` is one of "eu", "us", "apac", but "EU" isn't`,
    )
    expect run_command("run plan -", input: [0xff]) == refused(2, "rollout: - isn't UTF-8 text")
  })
}

test "two exports that were joined by cat select nobody" with scenarios {
  with_tool(() => {
    write_plan("plan", abroad_first)
    write_file("fleet", "\u{feff}id,region\na,us\n\u{feff}region,id\neu,b\n")
    expect run_command("run plan fleet")
      == refused(1, "fleet:3: error: this row repeats the header")
  })
}

test "joined exports select nobody, even if an ignored column has another name" with scenarios {
  with_tool(() => {
    write_plan("plan", `release "r" attribute region: text wave a: 100% where region != "eu"`)
    write_file("fleet", "id,region,notes\na,us,x\nregion,id,comment\neu,b,y\n")
    expect run_command("run plan fleet")
      == refused(1, "fleet:3: error: this row repeats the header")
  })
}
