# rollout

`rollout` chooses which devices get each wave of a firmware update. You describe the waves in a
small typed language, and give it your inventory of devices as a CSV file. It lists the devices in
each wave, explains any one device's outcome, and shows what an edit would change. It sends no
update itself: it only reads the files that you name, and prints.

## Try it

Build it with `stet release -o out/rollout`. This is examples/thermostat.rollout:

    # The name seeds the percentages, so keep it the same until the rollout is over.
    release "thermostat-2.4.0"

    attribute model: text
    attribute region: one of ["eu", "us", "apac"]
    attribute battery: number
    attribute installed: version
    attribute beta: boolean

    let ready = model in ["T100", "T200"] and battery >= 40 and installed < 2.4.0

    wave testers:   100% where ready and beta
    wave early:      25% where ready and region != "eu"
    wave everyone:  100% where ready and region is not missing

The inventory in examples/fleet.csv has a row for each of twelve devices, and begins like this:

    id,model,region,battery,installed,beta
    th-001,T100,eu,92,2.3.1,true
    th-002,T100,us,64,2.3.1,false

`run` lists the selected devices as CSV. With `--wave early`, it prints just that wave's ids.

    $ out/rollout run examples/thermostat.rollout examples/fleet.csv
    wave,id
    testers,th-001
    early,th-002
    early,th-003
    early,th-012
    everyone,th-006
    everyone,th-008
    everyone,th-011

`summary` counts the devices that each wave takes, and why it leaves the others.

    $ out/rollout summary examples/thermostat.rollout examples/fleet.csv
    wave      share  taken  taken earlier  beyond share  unknown  unmatched
    testers    100%      1              0             0        1         10
    early       25%      3              0             2        2          5
    everyone   100%      3              4             0        1          4

    Selected 7 of 12.

`explain` shows each part of each condition for one device. Here is what it says of one wave, for a
device that didn't report its region:

    $ out/rollout explain examples/thermostat.rollout examples/fleet.csv th-004 | grep -A3 early
    wave early (25%): not taken, as the condition is unknown
      unknown  all of
      true       ready
      unknown    region != "eu"  (region is missing)

`check` looks for mistakes in a rollout file, and needs no inventory.

    $ out/rollout check examples/thermostat.rollout
    examples/thermostat.rollout: no mistakes in 3 waves

The exit code is 1 for a mistake in either file, 2 for a wrong command line, an unknown wave or
device, or a file that can't be read as UTF-8, 3 if output was lost, and 4 if `diff --only-adds`
refuses an edit. With 1, 2 or 4, nothing is selected. A closed pipe, as with `| head`, ends it
quietly with 141. Read the [limits](#limits) before you rely on it for a recall.

## The language

A file starts with `release "NAME"`, and then has these, with each name declared before it's used.
Line breaks are just whitespace, and `#` starts a comment.

The last line has to end with a line break, even if it's a comment. Otherwise every command refuses
the file, since it may have been cut off.

| Statement | Meaning |
|-|-|
| `attribute NAME: TYPE` | A column of the inventory. `id` is built in, and is text. |
| `attribute NAME: TYPE missing as ["N/A"]` | The same, with the placeholders that its export writes. |
| `let NAME = CONDITION` | A name for a condition. |
| `exclude where CONDITION` | Keeps the devices that meet it out of every wave. |
| `wave NAME: 2.5% where CONDITION` | The next wave. Its percentage is from 0 to 100, in steps of 0.01. |

| Type | Values |
|-|-|
| `text` | `"T100"`, with `\"` for a quote and `\\` for a backslash |
| `one of ["eu", "us"]` | Text from that list. Any other is a mistake, in a condition or in the inventory. |
| `number` | `40`, `-3.5`. Exact, to six decimals. |
| `boolean` | `true`, `false` |
| `version` | `2.4`, `2.10.1`, `2.4.0-rc.1`. Ordered as in Semantic Versioning, and 2.4 equals 2.4.0. |

| Condition | Meaning |
|-|-|
| `a == x`, `a != x` | Compares an attribute with a value, or with another attribute, of its type. |
| `a < x`, `<=`, `>`, `>=` | The same, for numbers and versions only. |
| `a in [x, y]`, `a not in [x, y]` | Whether it's one of these values. |
| `a is missing`, `a is not missing` | Whether the device reported it. This is never unknown. |
| `beta`, `ready`, `true`, `false` | A boolean attribute, a named condition or a constant. |
| `not`, `and`, `or`, `( )` | `not` binds tightest, and `or` loosest. |

**Missing attributes.** A comparison on a missing attribute is unknown, and so is its negation.
`false and unknown` is false, `true or unknown` is true, and any other mix with unknown is unknown.
A wave only takes a device if its condition is true. To include devices that didn't report, say so:
`region != "eu" or region is missing`.

**Exclusions.** To keep a recalled batch out of the whole rollout, say so once:

    attribute batch: text
    exclude where batch in ["B7", "B9"]

A device that meets any exclusion is in no wave, whatever the percentages, and whether the wave is
written above the exclusion or below it. `summary` then has a last column, `excluded`, and counts it
only there. `explain` shows each exclusion after the `let`s. `exclude` can still be used as a name.

**A device is also held back if an exclusion is unknown for it,** so one that didn't report its
batch gets no update, just as with `and not recalled` on every wave. Unless it meets another
exclusion, it counts as `unknown`, or as `unmatched` where the wave's condition is false. To let
such devices in, say so: `exclude where batch is not missing and batch in ["B7", "B9"]`.

**Placeholders.** If an export writes something for an unreported value, declare it, in quotes
whatever the type: `attribute battery: number missing as ["-1", "N/A"]`. A cell of that attribute
whose trimmed text is exactly one of them is missing, as a blank one is. So `-1.0` and `n/a` aren't,
and nothing is a placeholder unless it's declared. A placeholder can't be a choice of its `one of`.
Comparing a `text` attribute with its own placeholder is a mistake too, so write `is missing`.

**Blank characters** are spaces, controls such as NUL, and invisible characters such as a zero-width
space. They're trimmed from both ends of every cell, including ids and the header's names, and ids
that are then equal are repeats. So it's a mistake if compared text, a choice or a placeholder is
empty, or starts or ends with one. Beside anything visible, the error names one that isn't a space,
as in `U+200B`. Those in the middle of a text are kept, and so is all of the release's name.

**Builds** aren't compared. In the inventory, the `+b7` of `2.4.0+b7` is ignored, and in a condition
it's a mistake. To match a build, declare the attribute as `text`.

**A range of versions** is written `installed >= 2.1 and installed <= 2.4`. In a condition,
`2.1-2.4` is a mistake, as is any version in which a `-` is followed by digits, a dot and a digit.

**Percentages.** Each device has a bucket from 0.00 to 99.99, and a wave of 25% reaches the matching
devices whose bucket is below 25. That's about a quarter of them, and not an exact count, which
would depend on the rest of the inventory. The bucket is the first four bytes of the SHA-256 of
`RELEASE:ID`, as a big-endian number, modulo 10,000, in hundredths. So changing the release's name
reshuffles the devices, and renaming a wave doesn't.

**Overlapping waves.** A device belongs to the first wave that reaches it. All waves use the same
bucket, so percentages are running totals: with one condition, waves of 5%, 25% and 100% take about
5%, another 20% and the rest. A second wave of 5% there would take nobody.

## The inventory

The inventory is a UTF-8 CSV file, or `-` for standard input. Its header names `id` and every
declared attribute, and other columns are ignored. Cells are trimmed, and a blank one is missing.
A missing or repeated id, or a value of the wrong type, is reported with its line and stops the run.
So is a last line that has no line break, since the file may have been cut off.

A row that repeats the header, as when two exports are joined by `cat`, stops the run too. That's a
row with just the header's names, in any order. If any attribute is declared, it's also a row whose
cells include `id` and every declared name. It's refused even if one of its cells is a placeholder.

## Editing a live rollout

`out/rollout diff OLD NEW INVENTORY` shows what changes if the rollout file OLD is replaced by NEW.
Each selects just as `run` would. With `--old-inventory FILE`, OLD is run on that earlier export
instead. One of the inventories may be `-`. The files are checked in the order OLD, NEW, OLD's
inventory, NEW's, and the first that's refused stops the command, as it would stop `run`.

It prints a CSV row for each device whose wave differs, with ids in byte order. Devices are matched
by id, and waves by name alone. For example, examples/edited.rollout raises the wave `early` to
100%, adds the model T300, and asks for a battery level of 50:

    $ out/rollout diff examples/thermostat.rollout examples/edited.rollout examples/fleet.csv
    id,change,from,to,why
    th-006,moved,everyone,early,taken earlier
    th-007,added,,early,unmatched
    th-011,dropped,everyone,,unmatched

`why` says why NEW doesn't put the device in its `from` wave, or for one that's added, why OLD
didn't put it in its `to` wave. It's `no such device` if that side's inventory lacks it, else
`no such wave` if that side lacks the wave, else the column where `summary` counts it.

**`--counts`** prints a table instead, of how many devices each wave has in OLD and in NEW, and how
many joined it and left it. NEW's waves come first, and then those that only OLD has.

**`--sent WAVE`** says that OLD's waves, from its first through WAVE, have gone out. It prints
what's still to be sent, which is what `run NEW INVENTORY` prints, less the devices that have gone
out. Adding `--wave NAME` prints only the ids that are left in NEW's wave NAME. It can't go with
`--counts`.

**`--only-adds`** is for a script that approves edits, and goes with any of these. If any device is
dropped, is moved with a `why` other than `taken earlier`, or is added though it meets an exclusion
of OLD on OLD's inventory, it prints nothing and exits with 4. So it refuses a new exclusion that
drops a device, deleting one that kept a device out, and renaming a wave that has devices. With
`--old-inventory`, it refuses even an unchanged file if that now selects a device whose earlier
readings met an exclusion. A device may still be added if OLD's inventory lacks it, or OLD's
exclusions are only unknown for it. Without this option, differences exit with 0.

Standard error gives the number of such devices and the first one's id. For the edit above, it says:

    rollout: this edit drops, displaces or stops excluding 1 device, starting with "th-011"

## Limits

**Damaged files can look whole.**
- A cut between two lines can't be seen. What's left of a rollout file is run if it's valid, so
  write exclusions above the waves. An inventory just loses its later devices, so compare the total
  in `summary` with the size of your fleet.
- A header that's spelled differently or joined to a cut line can pass for a device, and so can a
  footer. Two stray quotes can merge the rows between them into one.

**A condition can miss the devices that you meant.**
- Text is compared exactly, so `b7` escapes an exclusion of `B7`. An exclusion that matches nobody
  gets no warning.
- Versions of other schemes are ordered as in Semantic Versioning, so git's `2.4.0-5-gabc123` is
  below `2.4.0`.
- `2-4` is a pre-release of 2, and isn't refused as a range. A real pre-release that looks like a
  range, such as `1.0.0-0.3.7`, can be named only if the attribute is declared as `text`, though an
  inventory may report it as a version.

**`diff` knows only the files that you give it.**
- `--sent` goes by what OLD selects, and not by what was really sent. So give it the export that
  was used then, by `--old-inventory`. With a later export, a device whose readings have changed
  could be sent the update twice, or not at all.
- `--only-adds` passes putting the last wave first, and any edit if the inventory has no devices.

**Large inputs take memory and time.**
- The inventory is held in memory. A million devices with three attributes take about 2 seconds and
  440 MB to `run`, and twice as long and 800 MB to `diff`.
- Each exclusion is tried on each device, so one `in` list is much faster than many exclusions.

## What's proved, and what's tested

The proofs start from the parsed rollout file and the inventory's cells, and stop at the lists and
counts that are then printed. They cover the runs that finish.

**These are proved of the two files:**
- Neither is accepted if its last line has no line break, and no answer is printed until every file
  has been accepted. The message that's kept for an error is at most 400 bytes.
- An accepted rollout file is well typed, declares each name once above its use, and is run just as
  it's written. No command compares values of two types.
- Each row of an accepted inventory is one device, with its own id and values of the declared types.
  A value is missing just when its trimmed cell is empty or a placeholder.

**These are proved of the selection:**
- A device is taken by the first wave whose condition is true and whose percentage is above its
  bucket, unless an exclusion is true or unknown for it. Then no wave takes it.
- The other devices and their order make no difference. Each list is sorted, and no id is listed
  twice.
- Raising a wave's percentage only brings devices into that wave, and none from an earlier one.
  Adding exclusions only drops devices.
- A comparison on a missing attribute is unknown, and so is its negation. A device that's picked
  would be picked no later with any valid values for its missing attributes, unless its wave or an
  exclusion tests whether one of those is missing, directly or through a `let`.
- `explain` and `summary` agree with the lists and give true reasons, and each wave's counts add up
  to the inventory.

**These are proved of `diff`:**
- It has one row for each device whose wave differs, and no other, in order of id. The row has the
  waves that `run` gives, and the right `why`.
- `--sent` lists just what `run` does for NEW, less the devices in OLD's waves that have gone out.
- If `--only-adds` refuses no row, NEW selects every device that OLD does, and none that OLD
  excluded. It never objects to adding any other device, or to raising percentages on one inventory.

**These are only tested:**
- The files are decoded, parsed and split into cells correctly. Columns and repeated headers are
  found, and numbers, versions, booleans and percentages are read as they're written.
- A correct file is accepted, an error has the right location, and a range of versions is refused.
- Blank characters are trimmed from cells, and refused at the ends of a rollout file's text.
- Buckets follow their formula and are evenly spread, and versions are in the right order.
- Each command uses the files, wave and device that you name, turns its results into the right text,
  and gives the right exit code.
- `diff` has the right numbers in `--counts` and the right `change` in each row, and `--only-adds`
  refuses the right moves.

Evaluating a condition is proved not to crash unless the stack or memory runs out, and a test shows
that the deepest nesting fits. Elsewhere, indexes and sums are checked as the program runs, and one
that went out of range would stop it.

To check all of this, run `stet prove --thorough` and `stet test --thorough --scripts`. The tests
beside each module in src/ include generated rollout files, whose answers are compared with those of
a separate model in src/model/. Those in src/end_to_end/ run the whole command. The scripts in test/
run the built program on 200,000 devices, and check that its time grows in step with its input.
