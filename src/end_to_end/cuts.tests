// Files that stop partway through a line.
import server/scenarios { run_command, write_file }
import ../main { abroad_first, cut_off, expect_mistake, refused, with_tool, write_plan }

test "an export that's cut off in its last cell selects nobody" with scenarios {
  with_tool(() => {
    write_plan("plan", abroad_first)
    expect run_command("run plan -", input: "id,region\na,us\nb,e") == refused(1, "-:3: {cut_off}")
  })
}

test "every command refuses an inventory that's cut at any byte inside a line" with scenarios {
  (command, file) = each(
    ("run plan -", "-"),
    ("run plan fleet --wave early", "fleet"),
    ("summary plan -", "-"),
    ("explain plan fleet a", "fleet"),
  )

  whole = "id,region\r\na,us\n\n\"b\",\"e\"\"u\"\r\né,東😀\n".bytes
  with_tool(() => {
    write_plan("plan", abroad_first)
    for size in 1..whole.size {
      kept = whole[..size]
      if kept.last() == '\n' { continue }

      write_file("fleet", kept)
      line = kept.count(byte => byte == '\n') + 1
      expect run_command(command, input: kept) == refused(1, "{file}:{line}: {cut_off}")
    }
  })
}

test "a rollout file that's cut off inside a number selects nobody" with scenarios {
  with_tool(() => {
    write_file(
      "plan",
      "release \"fw-3\"\nattribute battery: number\nwave all: 100% where battery >= 4",
    )
    expect_mistake(
      run_command("run plan -", input: "id,battery\na,5\nb,90\n"),
      "plan:3:34: {cut_off}\n",
    )
  })
}

test "every command refuses a rollout file that's cut at any byte inside a line" with scenarios {
  command = each(
    "check cut",
    "run cut fleet",
    "summary cut fleet",
    "explain cut fleet th-001",
    "diff cut plan fleet",
    "diff plan cut fleet --only-adds",
  )

  // The last line has mistakes, which a cut hides.
  whole = "\u{feff}release \"é\"\r\nwave a: 5% where true # 😀\n &\u{2028}x\n".bytes
  with_tool(() => {
    for size in 1..whole.size {
      kept = whole[..size]
      if kept.last() == '\n' or kept == "\u{feff}".bytes { continue }

      write_file("cut", kept)
      outcome = run_command(command)
      expect_mistake(outcome, "cut:{kept.count(byte => byte == '\n') + 1}:")
      expect outcome.stderr.lines() is [error, _, _] and error.ends_with(cut_off)
    }
  })
}

test "a rollout file that's empty, or isn't UTF-8, isn't said to be cut off" with scenarios {
  with_tool(() => {
    write_file("plan", each("", "\u{feff}"))
    expect_mistake(run_command("check plan"), "plan:1:1: error: expected the release's name first")

    write_file("plan", [0xff, 0xfe, '\n', 0])
    expect run_command("check plan") == refused(2, `rollout: "plan": it isn't UTF-8 text`)
  })
}
