// How the text of a file is read, and how text is shown in quotes.
import server/scenarios { run_command, write_file }
import ../main { cut_off, expect_mistake, printed, refused, with_tool, write_plan }
import ../tokens

// Reads the text that comes after `lead`, as a rollout file's would be read.
fn text_after(lead: Str, message: Str) -> Text? {
  rest = try message.cut_text(lead).1
  shown = rest[..(try rest.find_last('"')) + 1]
  found = tokens.split(shown) catch _ { return none }
  if found is [only, _] and only.kind is :string(text) { text } else { none }
}

test "a file saved on Windows is read" with scenarios {
  with_tool(() => {
    write_file("plan", "\u{feff}release \"r\" # note\r\nwave a: 5% where true\r\n")
    expect run_command("check plan") == printed("plan: no mistakes in 1 wave")

    write_file(
      "plan",
      "\u{feff}release \"fw-3\"\r\nattribute beta: boolean # opted in\r\n"
        + "wave testers: 100% where beta\r\nwave rest: 0.01% where true\r\n",
    )
    expect run_command("check plan") == printed("plan: no mistakes in 2 waves")
  })
}

test "only one byte-order mark is skipped, in either kind of file" with scenarios {
  with_tool(() => {
    write_plan("plan", `release "r" wave a: 100% where true`)
    expect run_command("run plan -", input: "\u{feff}\"id\"\nb\n") == printed("wave,id\na,b")
    expect run_command("run plan -", input: "\u{feff}")
      == refused(1, "-:1: error: there's no column for `id`")
    expect run_command("run plan -", input: "\u{feff}\u{feff}") == refused(1, "-:1: {cut_off}")
    expect run_command("run plan -", input: "\u{feff}\u{feff}\"id\"\nb\n")
      == refused(1, "-:1: error: an unquoted cell contains a quote")

    write_plan("plan", "\u{feff}\u{feff}release \"r\" wave a: 100% where true")
    expect_mistake(
      run_command("check plan"),
      "plan:1:1: error: this character isn't part of the language\n",
    )
  })
}

test "explain shows a quote and a backslash as a rollout file writes them" with scenarios {
  with_tool(() => {
    write_plan(
      "plan",
      """
        release "r"
        attribute region: one of ["eu", "us"] missing as ["N/A"]
        attribute site: text
        wave w: 100% where region != "eu"
        wave rest: 100% where site != "lab"
        """,
    )
    write_file("fleet", "id,region,site\n" + `a,N/A,"u""s\x"` + "\n")
    expect run_command("explain plan fleet a") == printed("""
      a is in wave rest.
      Its bucket for r is 43.36.

      wave w (100%): not taken, as the condition is unknown
        unknown  region != "eu"  (region is missing)

      wave rest (100%): taken, as the condition is true and bucket 43.36 is below 100
        true     site != "lab"  (site is {`"u\"s\\x"`})
      """)
  })
}

test "wherever text is shown in quotes, it reads back as that text" with scenarios {
  marks = [`"`, `\`, "é"]
  text = "{marks[each(0..3)]}{marks[each(0..3)]}{marks[each(0..3)]}"
  cell = "\"{text.replace(`"`, `""`)}\""
  written = "\"{text.replace(`\`, `\\`).replace(`"`, `\"`)}\""
  with_tool(() => {
    write_plan("plan", `release "r" attribute site: text wave a: 5% where site is missing`)
    write_plan("list", "release \"r\" attribute site: one of [{written}] wave a: 5% where site")
    write_plan("typed", `release "r" attribute site: number wave a: 5% where true`)
    write_file("fleet", "id,site\na,{cell}\n")
    write_file("twice", "id,site\n{cell},\n{cell},\n")

    expect text_after("(site is ", run_command("explain plan fleet a").stdout) == text
    expect text_after("is one of ", run_command("check list").stderr.lines()[0]) == text
    expect text_after(", but ", run_command("run typed fleet").stderr) == text
    expect text_after("the id ", run_command("run plan twice").stderr) == text
    expect text_after("the id ", run_command("explain plan fleet '{text}'").stderr) == text
    expect text_after("called ", run_command("run plan fleet --wave '{text}'").stderr) == text
  })
}
