// Exclusions, as each command shows them, and what `--only-adds` makes of an edit to them.
import server/scenarios { run_command, write_file }
import ../main { not_only_adds, printed, with_tool, write_plan }

const batches = "id,batch,region,battery\nh,B1,us,90\ng,B7,eu,80\nf,B9,us,45\ne,B2,,70\n"
  + "d,B1,us,60\nc,B2,eu,42\nb,B7,us,\na,B7,us,99\nZ,B3,us,10\nk,B2,us,\n"

// Writes three rollout files that have the same waves, and differ in what they exclude.
fn write_recalls() {
  top = `release "fw-3" attribute batch: text attribute region: text attribute battery: number`
  waves = """
    wave early: 75.00% where battery >= 40 and region != "eu"
    wave rest: 100.00% where battery >= 40
    """
  write_plan("plain", "{top}\n{waves}")
  write_plan("recall", "{top}\nexclude where batch in [\"B7\", \"B9\"]\n{waves}")
  write_plan(
    "around",
    """
      {top}
      let recalled = batch == "B7"
      exclude where recalled
      {waves}
      exclude where id in ["d", "nobody"]
      """,
  )
  write_file("fleet", batches)
}

const by_battery = """
  release "fw-3"
  attribute batch: text
  attribute battery: number
  exclude where batch == "B7"
  wave none: 0.00% where battery >= 40
  wave full: 100.00% where battery >= 90
  wave rest: 100.00% where battery >= 40
  """

const with_gaps = "id,batch,battery\na,,50\nb,B7,95\nc,B1,95\nd,,10\ne,B1,\nf,B1,50\n"

test "run and --sent leave out the excluded devices" with scenarios {
  with_tool(() => {
    write_recalls()
    expect run_command("run recall fleet") == printed("wave,id\nearly,d\nrest,c\nrest,e\nrest,h")
    expect run_command("run recall fleet --wave early") == printed("d")
    expect run_command("diff plain recall fleet --sent early")
      == printed("wave,id\nrest,c\nrest,e\nrest,h")
  })
}

test "an attribute and a wave can be called exclude, beside an exclusion" with scenarios {
  with_tool(() => {
    write_plan(
      "plan",
      """
        release "fw-3"
        attribute exclude: boolean
        wave exclude: 100% where not exclude
        exclude where id == "b"
        wave rest: 100% where exclude
        """,
    )
    expect run_command("run plan -", input: "id,exclude\na,false\nb,false\nc,true\n")
      == printed("wave,id\nexclude,a\nrest,c")
  })
}

test "summary counts an excluded device in its own column, for every wave" with scenarios {
  with_tool(() => {
    write_recalls()
    expect run_command("summary around fleet") == printed("""
      wave   share  taken  taken earlier  beyond share  unknown  unmatched  excluded
      early    75%      1              0             1        2          2         4
      rest    100%      3              1             0        1          1         4

      Selected 4 of 10.
      """)
    expect run_command("summary around -", input: "id,batch,region,battery\n").stdout
      .contains("unmatched  excluded\n")
  })
}

test "explain shows each exclusion between the lets and the waves" with scenarios {
  with_tool(() => {
    write_recalls()
    expect run_command("explain around fleet d") == printed("""
      d is not in any wave.
      Its bucket for fw-3 is 59.16.

      let recalled
        false    batch == "B7"  (batch is "B1")

      exclusion 1
        false    recalled

      exclusion 2
        true     id in ["d", "nobody"]  (id is "d")

      wave early (75%): not taken, as the device is excluded
        true     all of
        true       battery >= 40  (battery is 60)
        true       region != "eu"  (region is "us")

      wave rest (100%): not taken, as the device is excluded
        true     battery >= 40  (battery is 60)
      """)
  })
}

test "a device that didn't report its batch is held back, unless the file lets it in"
    with scenarios {
  with_tool(() => {
    top = `release "r" attribute batch: text missing as ["N/A"] wave all: 100% where id != "e"`
    write_plan("plain", top)
    write_plan("recall", "{top} exclude where batch == \"B7\"")
    write_plan("lenient", "{top} exclude where batch is not missing and batch == \"B7\"")
    write_file("fleet", "id,batch\na,B1\nb,B7\nc,\nd,N/A\ne,\n")

    expect run_command("run recall fleet") == printed("wave,id\nall,a")
    expect run_command("run lenient fleet") == printed("wave,id\nall,a\nall,c\nall,d")
    expect run_command("summary recall fleet").stdout.lines()[1].words().list().join(" ")
      == "all 100% 1 0 0 2 1 1"
    expect run_command("explain recall fleet c").stdout
      .contains("\nwave all (100%): not taken, as an exclusion is unknown\n")
    expect run_command("diff plain recall fleet") == printed("""
      id,change,from,to,why
      b,dropped,all,,excluded
      c,dropped,all,,unknown
      d,dropped,all,,unknown
      """)
  })
}

test "an unknown exclusion is the reason wherever the condition is true, even at 0%"
    with scenarios {
  with_tool(() => {
    write_plan("plan", by_battery)
    write_file("fleet", with_gaps)
    expect run_command("summary plan fleet") == printed("""
      wave  share  taken  taken earlier  beyond share  unknown  unmatched  excluded
      none     0%      0              0             2        2          1         1
      full   100%      1              0             0        1          3         1
      rest   100%      1              1             0        2          1         1

      Selected 2 of 6.
      """)
    expect run_command("explain plan fleet a") == printed("""
      a is not in any wave.
      Its bucket for fw-3 is 24.84.

      exclusion 1
        unknown  batch == "B7"  (batch is missing)

      wave none (0%): not taken, as an exclusion is unknown
        true     battery >= 40  (battery is 50)

      wave full (100%): not taken, as the condition is false
        false    battery >= 90  (battery is 50)

      wave rest (100%): not taken, as an exclusion is unknown
        true     battery >= 40  (battery is 50)
      """)
  })
}

test "diff gives an exclusion as a reason, and --only-adds refuses a new one" with scenarios {
  with_tool(() => {
    write_recalls()
    expect run_command("diff recall around fleet")
      == printed("id,change,from,to,why\nd,dropped,early,,excluded\nf,added,,early,excluded")
    expect run_command("diff plain recall fleet --only-adds") == not_only_adds("3 devices", "a")
  })
}

test "--only-adds refuses to delete an exclusion, whatever is to be printed" with scenarios {
  options = each("", "--counts", "--sent rest", "--sent early --wave rest")
  with_tool(() => {
    write_recalls()
    expect run_command("diff recall plain fleet {options} --only-adds")
      == not_only_adds("3 devices", "a")

    // This edit drops one device, and lets another in.
    expect run_command("diff around recall fleet {options} --only-adds")
      == not_only_adds("2 devices", "d")
  })
}

test "--only-adds refuses an excluded device that's added to a new wave" with scenarios {
  with_tool(() => {
    top = `release "fw-3" attribute batch: text attribute battery: number`
    early = "wave early: 100.00% where battery >= 40"
    write_plan("old", "{top} exclude where batch == \"B7\" {early}")
    write_plan("new", "{top} {early} wave rest: 100.00% where true")
    write_file("fleet", "id,batch,battery\nth-1,B1,90\nth-2,B1,10\nth-3,B7,10\n")
    expect run_command("diff old new fleet") == printed("""
      id,change,from,to,why
      th-2,added,,rest,no such wave
      th-3,added,,rest,no such wave
      """)
    expect run_command("diff old new fleet --only-adds") == not_only_adds("1 device", "th-3")
  })
}

test "--only-adds lets in a device that's new, or whose exclusion was unknown" with scenarios {
  with_tool(() => {
    top = `release "fw-3" attribute installed: version attribute temp: number`
    rest = "installed in [2.4.0-1, 2.4.0-rc.1] wave all: 100.00% where temp > -3.5"
    write_plan("old", "{top} exclude where {rest}")
    write_plan("new", "{top} exclude where installed is not missing and {rest}")
    export = "id,installed,temp\na,2.4.0-1,5\nb,2.4.0-rc.1,5\nc,,5\nd,2.1-2.4,5\n"
    write_file("mon", export)
    write_file("tue", "{export}e,1.0.0-0.3.7,-3\nf,2.3,-4\n")
    expect run_command("diff old new tue --old-inventory mon --only-adds")
      == printed("id,change,from,to,why\nc,added,,all,unknown\ne,added,,all,no such device")
  })
}

test "--only-adds refuses an unchanged file if a device was excluded on the old export"
    with scenarios {
  with_tool(() => {
    write_plan("plan", by_battery)
    write_file("mon", with_gaps)
    write_file("tue", with_gaps.replace("B7", "B1"))
    expect run_command("diff plan plan tue --old-inventory mon --counts --only-adds")
      == not_only_adds("1 device", "b")
  })
}
