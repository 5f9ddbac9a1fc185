# rollout

A small typed language for choosing which devices get each wave of a firmware update, and the
command that checks and runs it. It only reads the files that you name, and prints.

## Try it

Build it with `stet release -o out/rollout`. This is examples/thermostat.rollout:

    # The name seeds the percentages, so keep it the same until the rollout is over.
    release "thermostat-2.4.0"

    attribute model: text
    attribute region: one of ["eu", "us", "apac"]
    attribute battery: number
    attribute installed: version
    attribute beta: boolean

    let ready = model in ["T100", "T200"] and battery >= 40 and installed < 2.4.0

    wave testers:   100% where ready and beta
    wave early:      25% where ready and region != "eu"
    wave everyone:  100% where ready and region is not missing

Run it on the inventory in examples/fleet.csv:

    out/rollout check examples/thermostat.rollout
    out/rollout run examples/thermostat.rollout examples/fleet.csv
    out/rollout run examples/thermostat.rollout examples/fleet.csv --wave early
    out/rollout summary examples/thermostat.rollout examples/fleet.csv
    out/rollout explain examples/thermostat.rollout examples/fleet.csv th-004

`run` prints `wave,id` rows as CSV, or with `--wave` just that wave's ids. `summary` counts the
devices that each wave takes, and why it leaves the others. `explain` shows each part of each
condition for one device, as in:

    wave early (25%): not taken, as the condition is unknown
      unknown  all of
      true       ready
      unknown    region != "eu"  (region is missing)

The exit code is 1 for a mistake in either file, 2 for a wrong command line, an unknown wave or
device, or a file that can't be read as UTF-8, 3 if output was lost, and 4 if `diff --only-adds`
refuses an edit. With 1, 2 or 4, nothing is selected. A closed pipe, as with `| head`, ends it
quietly with 141.

## The language

A file starts with `release "NAME"`, and then has these, with each name declared before it's used.
Line breaks are just whitespace, and `#` starts a comment.

The last line has to end with a line break, even if it's a comment. Otherwise every command refuses
the file, since it may have been cut off. **A cut between two lines can't be seen:** if what's left
is valid, it's run without the exclusions and waves that were lost. So it's safest to write
exclusions above the waves.

| Statement | Meaning |
|-|-|
| `attribute NAME: TYPE` | A column of the inventory. `id` is built in, and is text. |
| `attribute NAME: TYPE missing as ["N/A"]` | The same, with the placeholders that its export writes. |
| `let NAME = CONDITION` | A name for a condition. |
| `exclude where CONDITION` | Keeps the devices that meet it out of every wave. |
| `wave NAME: 2.5% where CONDITION` | The next wave. Its percentage is from 0 to 100, in steps of 0.01. |

| Type | Values |
|-|-|
| `text` | `"T100"`, with `\"` for a quote and `\\` for a backslash |
| `one of ["eu", "us"]` | Text from that list. Any other is a mistake, in a condition or in the inventory. |
| `number` | `40`, `-3.5`. Exact, to six decimals. |
| `boolean` | `true`, `false` |
| `version` | `2.4`, `2.10.1`, `2.4.0-rc.1`. Ordered as in Semantic Versioning, and 2.4 equals 2.4.0. |

| Condition | Meaning |
|-|-|
| `a == x`, `a != x` | Compares an attribute with a value, or with another attribute, of its type. |
| `a < x`, `<=`, `>`, `>=` | The same, for numbers and versions only. |
| `a in [x, y]`, `a not in [x, y]` | Whether it's one of these values. |
| `a is missing`, `a is not missing` | Whether the device reported it. This is never unknown. |
| `beta`, `ready`, `true`, `false` | A boolean attribute, a named condition or a constant. |
| `not`, `and`, `or`, `( )` | `not` binds tightest, and `or` loosest. |

**Missing attributes.** A comparison on a missing attribute is unknown, and so is its negation.
`false and unknown` is false, `true or unknown` is true, and any other mix with unknown is unknown.
A wave only takes a device if its condition is true. To include devices that didn't report, say so:
`region != "eu" or region is missing`.

**Exclusions.** To keep a recalled batch out of the whole rollout, say so once:

    attribute batch: text
    exclude where batch in ["B7", "B9"]

A device that meets any exclusion is in no wave, whatever the percentages, and whether the wave is
written above the exclusion or below it. `summary` then has a last column, `excluded`, and counts it
only there. `explain` shows each exclusion after the `let`s. `exclude` can still be used as a name.

**A device is also held back if an exclusion is unknown for it,** so one that didn't report its
batch gets no update, just as with `and not recalled` on every wave. Unless it meets another
exclusion, it counts as `unknown`, or as `unmatched` where the wave's condition is false. To let
such devices in, say so: `exclude where batch is not missing and batch in ["B7", "B9"]`.

**Placeholders.** If an export writes something for an unreported value, declare it, in quotes
whatever the type: `attribute battery: number missing as ["-1", "N/A"]`. A cell of that attribute
whose trimmed text is exactly one of them is missing, as a blank one is. So `-1.0` and `n/a` aren't,
and nothing is a placeholder unless it's declared. A placeholder can't be a choice of its `one of`.
Comparing a `text` attribute with its own placeholder is a mistake too, so write `is missing`.

**Blank characters** are spaces, controls such as NUL, and invisible characters such as a zero-width
space. They're trimmed from both ends of every cell, including ids and the header's names, and ids
that are then equal are repeats. So it's a mistake if compared text, a choice or a placeholder is
empty, or starts or ends with one. Beside anything visible, the error names one that isn't a space,
as in `U+200B`. Those in the middle of a text are kept, and so is all of the release's name.

**Builds** aren't compared. In the inventory, the `+b7` of `2.4.0+b7` is ignored, and in a condition
it's a mistake. To match a build, declare the attribute as `text`.

**A range of versions** is written `installed >= 2.1 and installed <= 2.4`. In a condition, `2.1-2.4`
is a mistake, as is any version in which a `-` is followed by digits, a dot and a digit. That rule
has two limits. **`2-4` is still a pre-release** of 2, and matches no range. And a real pre-release
such as `1.0.0-0.3.7` can be named only if the attribute is declared as `text`, though an inventory
may report it as a version.

**Percentages.** Each device has a bucket from 0.00 to 99.99, and a wave of 25% reaches the matching
devices whose bucket is below 25. That's about a quarter of them, and not an exact count, which
would depend on the rest of the inventory. The bucket is the first four bytes of the SHA-256 of
`RELEASE:ID`, as a big-endian number, modulo 10,000, in hundredths. So changing the release's name
reshuffles the devices, and renaming a wave doesn't.

**Overlapping waves.** A device belongs to the first wave that reaches it. All waves use the same
bucket, so percentages are running totals: with one condition, waves of 5%, 25% and 100% take about
5%, another 20% and the rest. A second wave of 5% there would take nobody.

**The inventory** is a UTF-8 CSV file, or `-` for standard input. Its header names `id` and every
declared attribute, and other columns are ignored. Cells are trimmed, and a blank one is missing.
A missing or repeated id, or a value of the wrong type, is reported with its line and stops the run.
So is a row that has just the header's names, in any order, as when two exports are joined by `cat`.
If any attribute is declared, so is a row whose cells include `id` and every declared name.
Such a row is refused even if one of its cells is a placeholder.
It's held in memory: a million devices with three attributes took 2 seconds and 440 MB to `run`.

An inventory whose last line has no line break is refused, since it may have been cut off. **A cut
between two rows can't be seen:** the devices after it are just left out, so compare the total in
`summary` with the size of your fleet.

## Editing a live rollout

`out/rollout diff OLD NEW INVENTORY` shows what changes if the rollout file OLD is replaced by NEW.
Each selects just as `run` would. With `--old-inventory FILE`, OLD is run on that earlier export
instead. One of the inventories may be `-`. The files are checked in the order OLD, NEW, OLD's
inventory, NEW's, and the first that's refused stops the command, as it would stop `run`.

It prints a CSV row for each device whose wave differs, with ids in byte order. Devices are matched
by id, and waves by name alone.

    id,change,from,to,why
    a,moved,rest,early,taken earlier
    b,dropped,rest,,unknown
    c,added,,rest,beyond share

`why` says why NEW doesn't put the device in its `from` wave, or for one that's added, why OLD
didn't put it in its `to` wave. It's `no such device` if that side's inventory lacks it, else
`no such wave` if that side lacks the wave, else the column where `summary` counts it.

On a million devices it takes about as long as two `run`s, and 800 MB.

**`--counts`** prints a table instead, of how many devices each wave has in OLD and in NEW, and how
many joined it and left it. NEW's waves come first, and then those that only OLD has.

**`--sent WAVE`** says that OLD's waves, from its first through WAVE, have gone out. It prints
what's still to be sent, which is what `run NEW INVENTORY` prints, less the devices that have gone
out. Adding `--wave NAME` prints only the ids that are left in NEW's wave NAME. It can't go with
`--counts`.

**`--sent` knows only what OLD selects from its inventory,** and not what was really sent. So give
it the export that was used then, by `--old-inventory`. With a later export, a device whose readings
have changed could be sent the update twice, or not at all.

**`--only-adds`** is for a script that approves edits, and goes with any of these. If any device is
dropped, is moved with a `why` other than `taken earlier`, or is added though it meets an exclusion
of OLD on OLD's inventory, it prints nothing and exits with 4. Standard error gives how many there
are, and the first one's id. So it refuses a new exclusion that drops a device, deleting one that
kept a device out, and renaming a wave that has devices. A device may still be added if OLD's
inventory lacks it, or OLD's exclusions are only unknown for it. Without this option, differences
exit with 0.

## What's proved, and what's tested

The proofs start from the parsed rollout file and the inventory's rows and cells, and stop at the
lists and counts that are then printed. They're about runs that finish. For every command, these
are only tested:
- That a correct rollout file or inventory is accepted, and that an error gives the right location.
- Acting on the command line: using the right files, finding the wave or device that's named, and
  giving the exit code, including the 4 of `--only-adds`.
- Turning the results into text.

**Proved of the rollout file:**
- One whose last line has no line break is never accepted. Decoding its bytes is only tested.
- A file that's accepted is well typed. Every name is declared once, above its use. A comparison or
  a list has only values of its attribute's type, and only numbers and versions are ordered. Two
  `one of` attributes that are compared have a value in common. No text is compared with a
  placeholder of its attribute, and no choice is a placeholder too. No version in a condition names
  a build.
- The rollout that's run has each statement of the file, with the same conditions, so no mistake is
  skipped or replaced.
- No command ever compares values of two types, and evaluating a condition can't crash, except by
  running out of stack or memory.
- No command prints its answer until the rollout file has been accepted, and the inventory too if
  it takes one. For `diff`, that's on both sides.

Parsing is only tested. So are how a number, version, boolean or percentage is read, here or in the
inventory, that a range such as `2.1-2.4` is refused, and that the deepest nesting fits the stack.

**Proved of the inventory:**
- One whose last line has no line break is never accepted.
- One that's accepted has as many devices as it has rows below its header. No two have the same id,
  and each value has its attribute's type.
- A row that's accepted adds one device, with that row's id and values. A value is missing just when
  its trimmed cell is empty or is a placeholder of its attribute, and such a cell is never refused
  for its type.

Recognizing a repeated header is only tested. So are splitting a row into cells, trimming them,
telling which are blank, and finding each column. That blank characters around a cell never change
who is selected is therefore only tested, as is refusing them in a rollout file's text.

**Proved of errors in either file:** the message that's kept for each is at most 400 bytes, however
long the input that it quotes.

**Proved of missing attributes:**
- A comparison is unknown just when it reads a missing attribute, and a negation just when what it
  negates is. A `let` has the value of its condition, including unknown.
- No device is picked because of what it didn't report. Whatever valid values it had given, the same
  wave or an earlier one would have taken it. The exception is where that wave or an exclusion tests
  the missing attribute with `is missing` or `is not missing`, directly or through a `let`.

**Proved of the selection:**
- Raising a wave's percentage keeps every device that it had. Any other device stays where it was or
  joins that wave, and none is dropped or put off to a later wave.
- Whether a device is in a wave's list depends only on the rollout and that device, and not on the
  other devices or their order. Each list is sorted.
- No list has a device that meets an exclusion, or for which one is unknown.
- A device that no exclusion holds back is taken by the first wave whose condition is true and whose
  percentage is above its bucket, and by no other. So 0% takes nobody, and 100% takes every such
  device that matches and wasn't taken earlier.
- Adding exclusions selects no other device, and moves none to another wave.
- No id is listed twice, in one wave or in two.
- `explain` finds a device "taken" by just the wave that lists it, and has a true reason for each
  other wave.
- In `summary`, a wave's count of taken devices is the length of its list, each other count is of
  the devices with that reason, and they add up to the inventory. The devices that count as excluded
  are those that meet an exclusion, in every wave.

The bucket's formula and its even spread, and the order of versions, are only tested.

**Proved of `diff`:**
- There's one row for each device whose wave differs, and for no other, with ids in order. Its
  `from` and `to` are the waves that `run` lists it under, so applying the rows to OLD's list gives
  NEW's.
- Each `why` is the first of the reasons that applies, and agrees with where `summary` counts that
  device.
- With `--sent`, each wave has just the ids that `run` lists for it, less those that OLD puts in a
  wave that has gone out. They're sorted, and none is repeated.
- On one inventory, raising any number of percentages gives no row that `--only-adds` refuses.
- If `--only-adds` refuses no row, every device that OLD selects is selected by NEW too, and NEW
  selects none that meets an exclusion of OLD on OLD's inventory. NEW may still have its waves in
  another order.
- `--only-adds` refuses no row that adds any other device.

The numbers in `--counts`, a row's `change`, and which moves `--only-adds` refuses are only tested.

**The tests** generate rollout files with chains of `let`s, exclusions and every kind of condition,
and compare the lists, the summary, the explanation and the diff of two files with a separate model
(src/model/). They plant type mistakes in those files and check each location, read generated
inventories back, and check versions and buckets against models too. test/large.py runs the built
program on 200,000 devices, and test/growth.py checks that its time grows in step with long lists of
choices, placeholders, attributes, exclusions and waves.

**Checked at run time:** outside the evaluation of conditions, the program isn't proved free of
crashes. An index or a sum that went out of range there would stop it.
