// These tests run the real main on a simulated machine, and so do those in end_to_end/, which has
// a file for each subject. This one has the helpers that they share, and tests the command line.
import server/scenarios { CommandResult, run_command, start_command, write_file }
import ./samples { example_fleet, example_rollout }

// Begins with the example's files, as `plan` and `fleet`.
pub fn with_tool(scene: fn()) {
  scenarios.run(main, autostart: false, () => {
    write_file("plan", example_rollout)
    write_file("fleet", example_fleet)
    scene()
  })
}

// Writes a rollout file, and ends its last line. Only a test of a file's exact bytes does without.
pub fn write_plan(name: Str, text: Str) { write_file(name, "{text}\n") }

pub const abroad_first = """
  release "r"
  attribute region: text
  wave early: 100% where region != "eu"
  wave rest: 100% where true
  """

pub const cut_off =
  "error: this line has no line break, so the file may be cut off. If it's whole, add a line break"

pub fn printed(text: Str) -> CommandResult { CommandResult { stdout: "{text}\n" } }

pub fn refused(exit_code: u8, text: Str) -> CommandResult {
  CommandResult { exit_code, stderr: "{text}\n" }
}

pub fn not_only_adds(count: Str, first: Str) -> CommandResult {
  refused(
    4,
    "rollout: this edit drops, displaces or stops excluding {count}, starting with \"{first}\"",
  )
}

// Expects a mistake in a file, so that nothing is printed and the error begins with `start`.
pub fn expect_mistake(outcome: CommandResult, start: Str) {
  expect outcome.exit_code == 1 and outcome.stdout == ""
  expect outcome.stderr.starts_with(start)
}

// Expects a wrong command line, so that nothing is printed and the error contains `message`.
pub fn expect_misuse(outcome: CommandResult, message: Str) {
  expect outcome.exit_code == 2 and outcome.stdout == ""
  expect outcome.stderr.contains(message)
}

test "a file that can't be read, and a wrong command line" with scenarios {
  with_tool(() => {
    expect run_command("check x") == refused(2, `rollout: "x": no such file or folder`)
    expect run_command("run plan x") == refused(2, `rollout: "x": no such file or folder`)
    expect run_command("check").exit_code == 2
    expect run_command("--help").stdout.contains("usage")
  })
}

test "--wave can't be given twice" with scenarios {
  options = each("--wave early --wave rest", "--wave=early --wave early")
  with_tool(() => {
    write_plan("plan", abroad_first)
    outcome = run_command("run plan - {options}", input: "id,region\na,us\nb,eu\n")
    expect_misuse(outcome, "--wave was given twice")
  })
}

test "a reader that goes away ends the tool with 141" with scenarios {
  with_tool(() => {
    process = start_command("check plan")
    process.close_output()
    expect process.wait_for_exit(1m) == 141
  })
}

// Writes the rollout files `old` and `new`, which have the same release and attributes.
fn write_edit(old_waves: [Str], new_waves: [Str]) {
  top = `release "fw-3" attribute region: text attribute battery: number`
  write_plan("old", "{top}\n{old_waves.join("\n")}")
  write_plan("new", "{top}\n{new_waves.join("\n")}")
}

const ten_devices = "id,region,battery\nh,us,90\ng,eu,80\nf,us,45\ne,,70\nd,us,60\nc,eu,42\n"
  + "b,us,\na,us,99\nZ,us,75\n\"q,1\",eu,10\n"

test "diff lists the devices that higher percentages add or bring forward" with scenarios {
  with_tool(() => {
    write_edit(
      [
        `wave early: 25% where battery >= 40 and region != "eu"`,
        "wave rest: 60% where battery >= 40",
      ],
      [
        `wave early: 75% where battery >= 40 and region != "eu"`,
        "wave rest: 80% where battery >= 40",
      ],
    )
    write_file("fleet", ten_devices)
    expect run_command("diff old new fleet") == printed("""
      id,change,from,to,why
      Z,moved,rest,early,taken earlier
      c,added,,rest,beyond share
      d,moved,rest,early,taken earlier
      f,moved,rest,early,taken earlier
      g,added,,rest,beyond share
      """)
    for options in ["", "--counts", "--sent early", "--sent early --wave rest"] {
      expect run_command("diff old new fleet {options} --only-adds")
        == run_command("diff old new fleet {options}")
    }

    expect run_command("diff old old fleet") == printed("id,change,from,to,why")
  })
}

test "each side of a diff reads the inventory by its own declarations" with scenarios {
  with_tool(() => {
    write_plan(
      "old",
      """
        release "fw-3"
        attribute region: text
        attribute battery: number
        wave abroad: 100% where region != "eu"
        wave rest: 100% where battery >= 40
        """,
    )
    write_plan(
      "new",
      """
        release "fw-3"
        attribute battery: number
        attribute region: text missing as ["N/A"]
        wave abroad: 100% where region != "eu"
        wave rest: 100% where battery >= 50 or battery is missing
        """,
    )
    export = "id,region,battery\n\"q,1\",N/A,10\nb,N/A,80\nc,eu,45\nd,eu,\ne,us,5\n"
    expect run_command("diff old new -", input: export) == printed("""
      id,change,from,to,why
      b,moved,abroad,rest,unknown
      c,dropped,rest,,unmatched
      d,added,,rest,unknown
      "q,1",dropped,abroad,,unknown
      """)
  })
}

const monday = "id,region,battery\na,us,90\nb,eu,80\nc,eu,10\nd,eu,70\ne,us,50\nh,eu,60\n"
const tuesday = "battery,id,region\n90,a,us\n,b,eu\n55,c,eu\n50,f,us\n5,g,eu\n61,h,eu\n"

fn write_renamed_wave() {
  rest = "wave rest: 100% where battery >= 40"
  write_edit(
    [`wave pilot: 100% where region == "us"`, rest],
    [`wave canary: 100% where region == "us"`, rest],
  )
  write_file("mon", monday)
  write_file("tue", tuesday)
}

test "diff matches devices by id across two exports, and waves by name" with scenarios {
  (files, input) = each(
    ("tue --old-inventory mon", ""),
    ("tue --old-inventory -", monday),
    ("- --old-inventory mon", tuesday),
  )

  with_tool(() => {
    write_renamed_wave()
    expect run_command("diff old new {files}", input) == printed("""
      id,change,from,to,why
      a,moved,pilot,canary,no such wave
      b,dropped,rest,,unknown
      c,added,,rest,unmatched
      d,dropped,rest,,no such device
      e,dropped,pilot,,no such device
      f,added,,canary,no such device
      """)
  })
}

test "--counts has the new waves, and then those that are gone" with scenarios {
  with_tool(() => {
    write_renamed_wave()
    expect run_command("diff old new tue --old-inventory - --counts", input: monday) == printed("""
      wave    old  new  joined  left
      canary    0    2       2     0
      rest      3    2       1     2
      pilot     2    0       0     2

      Added 2, moved 1, dropped 3.
      """)
  })
}

test "--sent leaves out the devices that have gone out, whichever wave now has them"
    with scenarios {
  with_tool(() => {
    write_edit(
      [
        "wave testers: 100% where battery >= 90",
        "wave early: 50% where battery >= 40",
        "wave rest: 100% where battery >= 40",
      ],
      ["wave early: 75% where battery >= 40", "wave rest: 100% where true"],
    )
    write_file("fleet", ten_devices)
    expect run_command("diff old new fleet --sent early") == printed("""
      wave,id
      early,d
      early,f
      early,g
      rest,b
      rest,c
      rest,"q,1"
      """)
    expect run_command("diff old new fleet --sent testers --wave rest") == printed("b\nc\nq,1")
    expect run_command("diff old new fleet --sent rest --wave early") == CommandResult {}
  })
}

test "--sent goes by the export that was used then" with scenarios {
  with_tool(() => {
    write_renamed_wave()
    expect run_command("diff old new tue --old-inventory mon --sent rest")
      == printed("wave,id\ncanary,f\nrest,c")
    expect run_command("diff old new tue --sent rest") == printed("wave,id")
  })
}

test "--only-adds refuses a change of the release's name, whatever is to be printed"
    with scenarios {
  options = each("", "--counts", "--sent early", "--sent early --wave early")
  with_tool(() => {
    rest = """
      attribute region: text
      attribute battery: number
      wave early: 25% where battery >= 40 and region != "eu"
      wave rest: 60% where battery >= 40
      """
    write_plan("old", "release \"fw-3\"\n{rest}")
    write_plan("new", "release \"fw-3b\"\n{rest}")
    write_file(
      "fleet",
      "id,region,battery\nth-8,us,90\nth-7,eu,80\nth-6,us,45\nth-5,,70\nth-4,us,60\nth-3,eu,42\n"
        + "th-2,us,\nth-1,us,99\n",
    )
    expect run_command("diff old new fleet {options} --only-adds")
      == not_only_adds("2 devices", "th-6")
  })
}

test "--only-adds counts a device that's moved for any reason but an earlier wave" with scenarios {
  with_tool(() => {
    write_renamed_wave()
    expect run_command("diff old new tue --old-inventory mon --only-adds")
      == not_only_adds("4 devices", "a")

    write_edit(
      ["wave a: 100% where battery >= 80", "wave b: 100% where true"],
      ["wave a: 100% where battery >= 90", "wave b: 100% where true"],
    )
    expect run_command("diff old new mon --only-adds") == not_only_adds("1 device", "b")
    expect run_command("diff new old mon --only-adds")
      == printed("id,change,from,to,why\nb,moved,b,a,taken earlier")
  })
}

test "diff stops at the first file that's refused, just as run does" with scenarios {
  (command, like) = each(
    ("bad absent cut --old-inventory binary", "bad cut"),
    ("absent bad cut", "absent cut"),
    ("old bad cut --old-inventory binary", "bad cut"),
    ("old new cut --old-inventory binary", "old binary"),
    ("old new absent --old-inventory cut", "old cut"),
    ("old new cut --old-inventory mon", "new cut"),
    ("old new absent --old-inventory mon", "new absent"),
    ("plan typed mon", "plan mon"),
    ("typed plan mon", "typed mon"),
    ("old typed mon", "typed mon"),
  )

  with_tool(() => {
    write_renamed_wave()
    write_plan("bad", `release "r" wave a: 100% where id != 7`)
    write_plan("typed", `release "r" attribute region: number wave a: 100% where true`)
    write_file("cut", monday.trim())
    write_file("binary", [0xff])
    outcome = run_command("diff {command}")
    expect outcome.exit_code != 0 and outcome == run_command("run {like}")
  })
}

test "diff looks for the wave of --sent before it checks an inventory" with scenarios {
  with_tool(() => {
    write_edit(["wave pilot: 5% where true"], ["wave canary: 5% where true"])
    expect run_command("diff old new - --sent canary", input: "id\na\na\n")
      == refused(2, `rollout: there's no wave called "canary" in old`)
  })
}

test "after --, the same word may name both rollout files" with scenarios {
  with_tool(() => {
    write_file("--counts", example_rollout)
    expect run_command("diff --counts -- --counts --counts fleet")
      == run_command("diff --counts plan plan fleet")
  })
}

test "diff refuses a wrong command line" with scenarios {
  (arguments, message) = each(
    ("- --old-inventory -", "only one of the inventories can be -"),
    ("tue --old-inventory mon --old-inventory mon", "--old-inventory was given twice"),
    ("tue --counts --counts", "--counts was given twice"),
    ("tue --only-adds --counts --only-adds", "--only-adds was given twice"),
    ("tue --only-adds --sent canary", `there's no wave called "canary" in old`),
    ("tue --sent rest --sent=rest", "--sent was given twice"),
    ("tue --sent rest --wave rest --wave canary", "--wave was given twice"),
    ("tue --counts --sent rest", "--counts can't be given with --sent"),
    ("tue --wave rest", "--wave needs --sent"),
    ("absent --sent canary", `there's no wave called "canary" in old`),
    ("absent --sent pilot --wave pilot", `there's no wave called "pilot" in new`),
  )

  with_tool(() => {
    write_renamed_wave()
    expect_misuse(run_command("diff old new {arguments}", input: monday), message)
  })
}

const batches = "id,batch,region,battery\nh,B1,us,90\ng,B7,eu,80\nf,B9,us,45\ne,B2,,70\n"
  + "d,B1,us,60\nc,B2,eu,42\nb,B7,us,\na,B7,us,99\nZ,B3,us,10\nk,B2,us,\n"

// Writes three rollout files that have the same waves, and differ in what they exclude.
fn write_recalls() {
  top = `release "fw-3" attribute batch: text attribute region: text attribute battery: number`
  waves = """
    wave early: 75.00% where battery >= 40 and region != "eu"
    wave rest: 100.00% where battery >= 40
    """
  write_plan("plain", "{top}\n{waves}")
  write_plan("recall", "{top}\nexclude where batch in [\"B7\", \"B9\"]\n{waves}")
  write_plan(
    "around",
    """
      {top}
      let recalled = batch == "B7"
      exclude where recalled
      {waves}
      exclude where id in ["d", "nobody"]
      """,
  )
  write_file("fleet", batches)
}

test "run and --sent leave out the excluded devices" with scenarios {
  with_tool(() => {
    write_recalls()
    expect run_command("run recall fleet") == printed("wave,id\nearly,d\nrest,c\nrest,e\nrest,h")
    expect run_command("run recall fleet --wave early") == printed("d")
    expect run_command("diff plain recall fleet --sent early")
      == printed("wave,id\nrest,c\nrest,e\nrest,h")
  })
}

test "an attribute and a wave can be called exclude, beside an exclusion" with scenarios {
  with_tool(() => {
    write_plan(
      "plan",
      """
        release "fw-3"
        attribute exclude: boolean
        wave exclude: 100% where not exclude
        exclude where id == "b"
        wave rest: 100% where exclude
        """,
    )
    expect run_command("run plan -", input: "id,exclude\na,false\nb,false\nc,true\n")
      == printed("wave,id\nexclude,a\nrest,c")
  })
}

test "summary counts an excluded device in its own column, for every wave" with scenarios {
  with_tool(() => {
    write_recalls()
    expect run_command("summary around fleet") == printed("""
      wave   share  taken  taken earlier  beyond share  unknown  unmatched  excluded
      early    75%      1              0             1        2          2         4
      rest    100%      3              1             0        1          1         4

      Selected 4 of 10.
      """)
    expect run_command("summary around -", input: "id,batch,region,battery\n").stdout
      .contains("unmatched  excluded\n")
  })
}

test "explain shows each exclusion between the lets and the waves" with scenarios {
  with_tool(() => {
    write_recalls()
    expect run_command("explain around fleet d") == printed("""
      d is not in any wave.
      Its bucket for fw-3 is 59.16.

      let recalled
        false    batch == "B7"  (batch is "B1")

      exclusion 1
        false    recalled

      exclusion 2
        true     id in ["d", "nobody"]  (id is "d")

      wave early (75%): not taken, as the device is excluded
        true     all of
        true       battery >= 40  (battery is 60)
        true       region != "eu"  (region is "us")

      wave rest (100%): not taken, as the device is excluded
        true     battery >= 40  (battery is 60)
      """)
  })
}

test "diff gives an exclusion as a reason, and --only-adds refuses a new one" with scenarios {
  with_tool(() => {
    write_recalls()
    expect run_command("diff recall around fleet")
      == printed("id,change,from,to,why\nd,dropped,early,,excluded\nf,added,,early,excluded")
    expect run_command("diff plain recall fleet --only-adds") == not_only_adds("3 devices", "a")
  })
}

test "--only-adds refuses to delete an exclusion, whatever is to be printed" with scenarios {
  options = each("", "--counts", "--sent rest", "--sent early --wave rest")
  with_tool(() => {
    write_recalls()
    expect run_command("diff recall plain fleet {options} --only-adds")
      == not_only_adds("3 devices", "a")

    // This edit drops one device, and lets another in.
    expect run_command("diff around recall fleet {options} --only-adds")
      == not_only_adds("2 devices", "d")
  })
}

test "--only-adds refuses an excluded device that's added to a new wave" with scenarios {
  with_tool(() => {
    top = `release "fw-3" attribute batch: text attribute battery: number`
    early = "wave early: 100.00% where battery >= 40"
    write_plan("old", "{top} exclude where batch == \"B7\" {early}")
    write_plan("new", "{top} {early} wave rest: 100.00% where true")
    write_file("fleet", "id,batch,battery\nth-1,B1,90\nth-2,B1,10\nth-3,B7,10\n")
    expect run_command("diff old new fleet") == printed("""
      id,change,from,to,why
      th-2,added,,rest,no such wave
      th-3,added,,rest,no such wave
      """)
    expect run_command("diff old new fleet --only-adds") == not_only_adds("1 device", "th-3")
  })
}

test "--only-adds lets in a device that's new, or whose exclusion was unknown" with scenarios {
  with_tool(() => {
    top = `release "fw-3" attribute installed: version attribute temp: number`
    rest = "installed in [2.4.0-1, 2.4.0-rc.1] wave all: 100.00% where temp > -3.5"
    write_plan("old", "{top} exclude where {rest}")
    write_plan("new", "{top} exclude where installed is not missing and {rest}")
    export = "id,installed,temp\na,2.4.0-1,5\nb,2.4.0-rc.1,5\nc,,5\nd,2.1-2.4,5\n"
    write_file("mon", export)
    write_file("tue", "{export}e,1.0.0-0.3.7,-3\nf,2.3,-4\n")
    expect run_command("diff old new tue --old-inventory mon --only-adds")
      == printed("id,change,from,to,why\nc,added,,all,unknown\ne,added,,all,no such device")
  })
}

test "a device that didn't report its batch is held back, unless the file lets it in"
    with scenarios {
  with_tool(() => {
    top = `release "r" attribute batch: text missing as ["N/A"] wave all: 100% where id != "e"`
    write_plan("plain", top)
    write_plan("recall", "{top} exclude where batch == \"B7\"")
    write_plan("lenient", "{top} exclude where batch is not missing and batch == \"B7\"")
    write_file("fleet", "id,batch\na,B1\nb,B7\nc,\nd,N/A\ne,\n")

    expect run_command("run recall fleet") == printed("wave,id\nall,a")
    expect run_command("run lenient fleet") == printed("wave,id\nall,a\nall,c\nall,d")
    expect run_command("summary recall fleet").stdout.lines()[1].words().list().join(" ")
      == "all 100% 1 0 0 2 1 1"
    expect run_command("explain recall fleet c").stdout
      .contains("\nwave all (100%): not taken, as an exclusion is unknown\n")
    expect run_command("diff plain recall fleet") == printed("""
      id,change,from,to,why
      b,dropped,all,,excluded
      c,dropped,all,,unknown
      d,dropped,all,,unknown
      """)
  })
}

const by_battery = """
  release "fw-3"
  attribute batch: text
  attribute battery: number
  exclude where batch == "B7"
  wave none: 0.00% where battery >= 40
  wave full: 100.00% where battery >= 90
  wave rest: 100.00% where battery >= 40
  """

const with_gaps = "id,batch,battery\na,,50\nb,B7,95\nc,B1,95\nd,,10\ne,B1,\nf,B1,50\n"

test "an unknown exclusion is the reason wherever the condition is true, even at 0%"
    with scenarios {
  with_tool(() => {
    write_plan("plan", by_battery)
    write_file("fleet", with_gaps)
    expect run_command("summary plan fleet") == printed("""
      wave  share  taken  taken earlier  beyond share  unknown  unmatched  excluded
      none     0%      0              0             2        2          1         1
      full   100%      1              0             0        1          3         1
      rest   100%      1              1             0        2          1         1

      Selected 2 of 6.
      """)
    expect run_command("explain plan fleet a") == printed("""
      a is not in any wave.
      Its bucket for fw-3 is 24.84.

      exclusion 1
        unknown  batch == "B7"  (batch is missing)

      wave none (0%): not taken, as an exclusion is unknown
        true     battery >= 40  (battery is 50)

      wave full (100%): not taken, as the condition is false
        false    battery >= 90  (battery is 50)

      wave rest (100%): not taken, as an exclusion is unknown
        true     battery >= 40  (battery is 50)
      """)
  })
}

test "--only-adds refuses an unchanged file if a device was excluded on the old export"
    with scenarios {
  with_tool(() => {
    write_plan("plan", by_battery)
    write_file("mon", with_gaps)
    write_file("tue", with_gaps.replace("B7", "B1"))
    expect run_command("diff plan plan tue --old-inventory mon --counts --only-adds")
      == not_only_adds("1 device", "b")
  })
}
