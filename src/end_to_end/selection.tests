// What `run`, `summary` and `explain` print, including for attributes that are missing.
import server/scenarios { run_command, write_file }
import ../main { printed, refused, with_tool, write_plan }
import ../samples { example_fleet }

test "run lists each wave's devices" with scenarios {
  with_tool(() => {
    expect run_command("run plan fleet") == printed("""
      wave,id
      testers,th-001
      early,th-002
      early,th-003
      early,th-012
      everyone,th-006
      everyone,th-008
      everyone,th-011
      """)
    expect run_command("run plan - --wave testers", input: example_fleet) == printed("th-001")
    expect run_command("run plan fleet --wave late")
      == refused(2, `rollout: there's no wave called "late"`)
  })
}

test "percentages are running totals" with scenarios {
  with_tool(() => {
    write_plan("plan", `release "fw-3" wave early: 39.40% where true wave next: 78.37% where true`)
    write_file("fleet", "id\nth-8\nth-7\nth-6\nth-5\nth-4\nth-3\nth-2\nth-1\n")
    expect run_command("run plan fleet --wave next") == printed("th-1\nth-4\nth-6\nth-7")
  })
}

test "summary counts each wave's devices" with scenarios {
  with_tool(() => {
    expect run_command("summary plan fleet") == printed("""
      wave      share  taken  taken earlier  beyond share  unknown  unmatched
      testers    100%      1              0             0        1         10
      early       25%      3              0             2        2          5
      everyone   100%      3              4             0        1          4

      Selected 7 of 12.
      """)
  })
}

test "explain finds a device by its id" with scenarios {
  with_tool(() => {
    expect run_command("explain plan fleet th-002").stdout.starts_with("th-002 is in wave early.\n")
    expect run_command("explain plan fleet th-004").stdout.starts_with("th-004 is not in any wave.")
    expect run_command("explain plan fleet th-999")
      == refused(2, `rollout: there's no device with the id "th-999"`)
  })
}

test "a wave or a device is found by its exact name" with scenarios {
  with_tool(() => {
    write_plan(
      "plan",
      `release "r" wave ab: 100% where id == "d10" wave A: 100% where id == "D1"`
        + " wave a: 100% where true",
    )
    write_file("fleet", "id\nd10\né\nD1\nd2\nd1\nZ\nd100\n")
    expect run_command("run plan fleet --wave a") == printed("Z\nd1\nd100\nd2\né")
    expect run_command("run plan fleet --wave A") == printed("D1")
    expect run_command("explain plan fleet d1").stdout.starts_with("d1 is in wave a.\n")
    expect run_command("explain plan fleet d")
      == refused(2, `rollout: there's no device with the id "d"`)
  })
}

test "a rule for devices outside a region never picks one with no region" with scenarios {
  condition = each(`region != "eu"`, `not region == "eu"`, `region not in ["eu"]`, "not inside")
  with_tool(() => {
    write_plan(
      "plan",
      """
        release "r"
        attribute region: text
        let inside = region == "eu"
        wave outside: 100% where {condition}
        """,
    )
    expect run_command("run plan -", input: "id,region\na,eu\nb,\n\"c,1\",us\nd, \n")
      == printed("wave,id\noutside,\"c,1\"")
  })
}

test "a region that's exported as a placeholder wasn't reported" with scenarios {
  with_tool(() => {
    write_plan(
      "plan",
      """
        release "fw-3"
        attribute region: text missing as ["N/A", "null"]
        attribute site: text
        attribute battery: number missing as ["-1", "N/A"]
        attribute installed: version
        wave abroad: 100% where region != "eu" and battery < 90 and installed == 2.4.0
        wave silent: 100% where region is missing or battery is missing or site is missing
        """,
    )
    write_file(
      "fleet",
      """
        id,region,site,battery,installed
        a,us,N/A,50,2.4.0+b7
        b,N/A,x,50,2.4
        c, null ,x,50,2.4
        d,n/a,x,50,2.4
        e,us,x,-1,2.4
        f,us,x,-1.0,2.4
        g,us,x,N/A,2.4
        h,eu,N/A,50,2.4
        id,us,site,50,2.4

        """,
    )
    expect run_command("run plan fleet") == printed("""
      wave,id
      abroad,a
      abroad,d
      abroad,f
      abroad,id
      silent,b
      silent,c
      silent,e
      silent,g
      """)
  })
}

test "summary counts a device as unknown unless what it did report settles it" with scenarios {
  with_tool(() => {
    write_plan(
      "plan",
      """
        release "fw-3"
        attribute region: one of ["eu", "us"]
        attribute installed: version
        let old = installed < 2.10
        wave abroad: 50.00% where old and not region == "eu"
        wave rest: 100.00% where old
        """,
    )
    write_file(
      "fleet",
      "id,region,installed\nth-1,us,2.9\nth-2,us,2.10.0-rc.1\nth-3,,2.9.9\nth-4,eu,2.2\n"
        + "th-5,us,2.10.0\nth-6,us,\nth-7,,3\nth-8,us,1.0+b7\n",
    )
    expect run_command("summary plan fleet") == printed("""
      wave    share  taken  taken earlier  beyond share  unknown  unmatched
      abroad    50%      2              0             1        2          3
      rest     100%      3              2             0        1          2

      Selected 5 of 8.
      """)
  })
}
