// `diff` and its options. Edits to exclusions are in exclusions.tests.
import server/scenarios { CommandResult, run_command, write_file }
import ../main { expect_misuse, not_only_adds, printed, refused, with_tool, write_plan }
import ../samples { example_edit }

const ten_devices = "id,region,battery\nh,us,90\ng,eu,80\nf,us,45\ne,,70\nd,us,60\nc,eu,42\n"
  + "b,us,\na,us,99\nZ,us,75\n\"q,1\",eu,10\n"

const monday = "id,region,battery\na,us,90\nb,eu,80\nc,eu,10\nd,eu,70\ne,us,50\nh,eu,60\n"
const tuesday = "battery,id,region\n90,a,us\n,b,eu\n55,c,eu\n50,f,us\n5,g,eu\n61,h,eu\n"

// Writes the rollout files `old` and `new`, which have the same release and attributes.
fn write_edit(old_waves: [Str], new_waves: [Str]) {
  top = `release "fw-3" attribute region: text attribute battery: number`
  write_plan("old", "{top}\n{old_waves.join("\n")}")
  write_plan("new", "{top}\n{new_waves.join("\n")}")
}

fn write_renamed_wave() {
  rest = "wave rest: 100% where battery >= 40"
  write_edit(
    [`wave pilot: 100% where region == "us"`, rest],
    [`wave canary: 100% where region == "us"`, rest],
  )
  write_file("mon", monday)
  write_file("tue", tuesday)
}

test "diff shows the example's edit as README.md does" with scenarios {
  with_tool(() => {
    write_file("edited", example_edit)
    expect run_command("diff plan edited fleet") == printed("""
      id,change,from,to,why
      th-006,moved,everyone,early,taken earlier
      th-007,added,,early,unmatched
      th-011,dropped,everyone,,unmatched
      """)
    expect run_command("diff plan edited fleet --only-adds") == not_only_adds("1 device", "th-011")
  })
}

test "diff lists the devices that higher percentages add or bring forward" with scenarios {
  with_tool(() => {
    write_edit(
      [
        `wave early: 25% where battery >= 40 and region != "eu"`,
        "wave rest: 60% where battery >= 40",
      ],
      [
        `wave early: 75% where battery >= 40 and region != "eu"`,
        "wave rest: 80% where battery >= 40",
      ],
    )
    write_file("fleet", ten_devices)
    expect run_command("diff old new fleet") == printed("""
      id,change,from,to,why
      Z,moved,rest,early,taken earlier
      c,added,,rest,beyond share
      d,moved,rest,early,taken earlier
      f,moved,rest,early,taken earlier
      g,added,,rest,beyond share
      """)
    for options in ["", "--counts", "--sent early", "--sent early --wave rest"] {
      expect run_command("diff old new fleet {options} --only-adds")
        == run_command("diff old new fleet {options}")
    }

    expect run_command("diff old old fleet") == printed("id,change,from,to,why")
  })
}

test "each side of a diff reads the inventory by its own declarations" with scenarios {
  with_tool(() => {
    write_plan(
      "old",
      """
        release "fw-3"
        attribute region: text
        attribute battery: number
        wave abroad: 100% where region != "eu"
        wave rest: 100% where battery >= 40
        """,
    )
    write_plan(
      "new",
      """
        release "fw-3"
        attribute battery: number
        attribute region: text missing as ["N/A"]
        wave abroad: 100% where region != "eu"
        wave rest: 100% where battery >= 50 or battery is missing
        """,
    )
    export = "id,region,battery\n\"q,1\",N/A,10\nb,N/A,80\nc,eu,45\nd,eu,\ne,us,5\n"
    expect run_command("diff old new -", input: export) == printed("""
      id,change,from,to,why
      b,moved,abroad,rest,unknown
      c,dropped,rest,,unmatched
      d,added,,rest,unknown
      "q,1",dropped,abroad,,unknown
      """)
  })
}

test "diff matches devices by id across two exports, and waves by name" with scenarios {
  (files, input) = each(
    ("tue --old-inventory mon", ""),
    ("tue --old-inventory -", monday),
    ("- --old-inventory mon", tuesday),
  )

  with_tool(() => {
    write_renamed_wave()
    expect run_command("diff old new {files}", input) == printed("""
      id,change,from,to,why
      a,moved,pilot,canary,no such wave
      b,dropped,rest,,unknown
      c,added,,rest,unmatched
      d,dropped,rest,,no such device
      e,dropped,pilot,,no such device
      f,added,,canary,no such device
      """)
  })
}

test "--counts has the new waves, and then those that are gone" with scenarios {
  with_tool(() => {
    write_renamed_wave()
    expect run_command("diff old new tue --old-inventory - --counts", input: monday) == printed("""
      wave    old  new  joined  left
      canary    0    2       2     0
      rest      3    2       1     2
      pilot     2    0       0     2

      Added 2, moved 1, dropped 3.
      """)
  })
}

test "--sent leaves out the devices that have gone out, whichever wave now has them"
    with scenarios {
  with_tool(() => {
    write_edit(
      [
        "wave testers: 100% where battery >= 90",
        "wave early: 50% where battery >= 40",
        "wave rest: 100% where battery >= 40",
      ],
      ["wave early: 75% where battery >= 40", "wave rest: 100% where true"],
    )
    write_file("fleet", ten_devices)
    expect run_command("diff old new fleet --sent early") == printed("""
      wave,id
      early,d
      early,f
      early,g
      rest,b
      rest,c
      rest,"q,1"
      """)
    expect run_command("diff old new fleet --sent testers --wave rest") == printed("b\nc\nq,1")
    expect run_command("diff old new fleet --sent rest --wave early") == CommandResult {}
  })
}

test "--sent goes by the export that was used then" with scenarios {
  with_tool(() => {
    write_renamed_wave()
    expect run_command("diff old new tue --old-inventory mon --sent rest")
      == printed("wave,id\ncanary,f\nrest,c")
    expect run_command("diff old new tue --sent rest") == printed("wave,id")
  })
}

test "--only-adds refuses a change of the release's name, whatever is to be printed"
    with scenarios {
  options = each("", "--counts", "--sent early", "--sent early --wave early")
  with_tool(() => {
    rest = """
      attribute region: text
      attribute battery: number
      wave early: 25% where battery >= 40 and region != "eu"
      wave rest: 60% where battery >= 40
      """
    write_plan("old", "release \"fw-3\"\n{rest}")
    write_plan("new", "release \"fw-3b\"\n{rest}")
    write_file(
      "fleet",
      "id,region,battery\nth-8,us,90\nth-7,eu,80\nth-6,us,45\nth-5,,70\nth-4,us,60\nth-3,eu,42\n"
        + "th-2,us,\nth-1,us,99\n",
    )
    expect run_command("diff old new fleet {options} --only-adds")
      == not_only_adds("2 devices", "th-6")
  })
}

test "--only-adds counts a device that's moved for any reason but an earlier wave" with scenarios {
  with_tool(() => {
    write_renamed_wave()
    expect run_command("diff old new tue --old-inventory mon --only-adds")
      == not_only_adds("4 devices", "a")

    write_edit(
      ["wave a: 100% where battery >= 80", "wave b: 100% where true"],
      ["wave a: 100% where battery >= 90", "wave b: 100% where true"],
    )
    expect run_command("diff old new mon --only-adds") == not_only_adds("1 device", "b")
    expect run_command("diff new old mon --only-adds")
      == printed("id,change,from,to,why\nb,moved,b,a,taken earlier")
  })
}

test "diff stops at the first file that's refused, just as run does" with scenarios {
  (command, like) = each(
    ("bad absent cut --old-inventory binary", "bad cut"),
    ("absent bad cut", "absent cut"),
    ("old bad cut --old-inventory binary", "bad cut"),
    ("old new cut --old-inventory binary", "old binary"),
    ("old new absent --old-inventory cut", "old cut"),
    ("old new cut --old-inventory mon", "new cut"),
    ("old new absent --old-inventory mon", "new absent"),
    ("plan typed mon", "plan mon"),
    ("typed plan mon", "typed mon"),
    ("old typed mon", "typed mon"),
  )

  with_tool(() => {
    write_renamed_wave()
    write_plan("bad", `release "r" wave a: 100% where id != 7`)
    write_plan("typed", `release "r" attribute region: number wave a: 100% where true`)
    write_file("cut", monday.trim())
    write_file("binary", [0xff])
    outcome = run_command("diff {command}")
    expect outcome.exit_code != 0 and outcome == run_command("run {like}")
  })
}

test "diff looks for the wave of --sent before it checks an inventory" with scenarios {
  with_tool(() => {
    write_edit(["wave pilot: 5% where true"], ["wave canary: 5% where true"])
    expect run_command("diff old new - --sent canary", input: "id\na\na\n")
      == refused(2, `rollout: there's no wave called "canary" in old`)
  })
}

test "diff refuses a wrong command line" with scenarios {
  (arguments, message) = each(
    ("- --old-inventory -", "only one of the inventories can be -"),
    ("tue --old-inventory mon --old-inventory mon", "--old-inventory was given twice"),
    ("tue --counts --counts", "--counts was given twice"),
    ("tue --only-adds --counts --only-adds", "--only-adds was given twice"),
    ("tue --only-adds --sent canary", `there's no wave called "canary" in old`),
    ("tue --sent rest --sent=rest", "--sent was given twice"),
    ("tue --sent rest --wave rest --wave canary", "--wave was given twice"),
    ("tue --counts --sent rest", "--counts can't be given with --sent"),
    ("tue --wave rest", "--wave needs --sent"),
    ("absent --sent canary", `there's no wave called "canary" in old`),
    ("absent --sent pilot --wave pilot", `there's no wave called "pilot" in new`),
  )

  with_tool(() => {
    write_renamed_wave()
    expect_misuse(run_command("diff old new {arguments}", input: monday), message)
  })
}
