// Blank characters, in cells and in a rollout file's text.
import server/scenarios { run_command, write_file }
import ../main { expect_mistake, printed, refused, with_tool, write_plan }

fn excluding(condition: Str) -> Text {
  "release \"fw-3\"\nattribute batch: text\nexclude where {condition}\nwave all: 100% where true"
}

test "a region with nothing visible in it wasn't reported" with scenarios {
  with_tool(() => {
    write_plan("plan", `release "r" attribute region: text wave outside: 100% where region != "eu"`)
    expect run_command("run plan -", input: "id,region\na,\u{0}\u{0}\nb,\u{200b}\nc,us\n")
      == printed("wave,id\noutside,c")
  })
}

test "an invisible character beside a cell's value doesn't defeat an exclusion" with scenarios {
  with_tool(() => {
    write_plan(
      "plan",
      """
        release "fw-3"
        attribute batch: text missing as ["N/A"]
        attribute battery: number
        exclude where batch in ["B7", "B9"]
        wave all: 100.00% where battery >= 40
        exclude where id == "h"
        """,
    )
    write_file(
      "fleet",
      "id,batch{each("", "\u{200b}")},battery\na,B7\u{0}\u{0},90\nb,B7\u{200b},90\n"
        + "c,\u{feff} B9 \u{200b},90\nd,N/A\u{0},90\ne\u{200b},B1,50{each("", "\u{0}")}\n"
        + "f,b7,90\ng,B\u{200b}7,90\n\u{200b}h,B1,90\n",
    )
    expect run_command("run plan fleet") == printed("wave,id\nall,e\nall,f\nall,g")
  })
}

test "an invisible character doesn't make a second device of an excluded one" with scenarios {
  with_tool(() => {
    write_plan("plan", excluding(`batch == "B7"`))
    expect run_command("run plan -", input: "id,batch\na,B7\na\u{200b},B1\n")
      == refused(1, `-:3: error: the id "a" is already on line 2`)
  })
}

test "an invisible character that's pasted into an exclusion is named" with scenarios {
  with_tool(() => {
    write_plan("plan", excluding("batch in [\"B7\u{200b}\"]"))
    expect_mistake(
      run_command("check plan"),
      "plan:3:25: error: no value starts or ends with the blank character U+200B\n",
    )
  })
}

test "an invisible character that's pasted into a placeholder is named" with scenarios {
  with_tool(() => {
    declaration = "attribute battery: number missing as [\"N/A\u{2060}\"]"
    write_plan("plan", "release \"fw-3\"\n{declaration}\nwave all: 100% where true")
    expect_mistake(
      run_command("check plan"),
      "plan:2:39: error: a placeholder can't start or end with the blank character U+2060\n",
    )
  })
}
