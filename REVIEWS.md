# Reviews

## 2027-01-06, of 96d6cb1 (after exclusions were added)

**No bug found.**

Tried, on the built program:
- 1,500 random pairs of rollout files, with exclusions, `let`s, placeholders and missing values,
  against a model written for this review. `run`, `summary`, `explain`'s verdicts, and `diff` with
  `--counts`, `--sent`, `--only-adds` and `--old-inventory` all agreed with it.
- 400 pairs with no exclusion, against the build from before exclusions (a108283). Output and exit
  codes were the same. The only error that differed was the syntax error for a stray word `exclude`.
- 6,000 damaged or cut-off rollout files and inventories. None panicked, or printed and then failed.
- The edges of numbers, versions, percentages and nesting, and `exclude` as each kind of name.
- Joined exports, byte-order marks, odd quotes and line breaks, ids that look like options, repeated
  options, pipes, links, a full disk, and the program's own output as its inventory.
- A million devices. `run` takes about a second, even with 300,000 ids in one exclusion's list.

### For the owner to decide
Each of these follows README.md or NOTES.md, but could hurt a user. The worst is first.

1. **A recalled device gets the update if its batch is spelled a little differently.** With
   `exclude where batch in ["B7", "B9"]`, devices are selected whose batch is `b7`, an undeclared
   `N/A`, or `B7` followed by NULs or a zero-width space. A zero-width space that's pasted into the
   exclusion's own `"B7"` lets the whole batch through, and `explain` then seems to say
   `false  batch in ["B7"]  (batch is "B7")`. A near miss keeps a device out of a wave, but gets it
   past an exclusion. Should text with an invisible character at either end be refused?
2. **`--only-adds` approves deleting an exclusion.** Taking that line out added the 20 recalled
   devices of a fleet of 100, and exited with 0. Should adding a device that OLD excludes fail?
3. **`--only-adds` approves putting the last wave first.** Swapping `wave canary: 5% where true` and
   `wave rest: 100% where true` exits with 0, as the canary's devices are `taken earlier`. The canary
   is then empty, and the whole fleet goes out at once.
4. **`--sent` can list a device that has already gone out.** Take `wave a: 100% where n >= 40` and
   `wave b: 100% where true`. A device that went out in `a` with 50 and now reports 10 is listed for
   `b` by `--sent a`, unless `--old-inventory` is given. One that rose from 10 to 50 is never listed.
   An old inventory that's cut between two rows also has the lost devices sent again.
5. **A joined export's header is selected as a device if it's spelled differently.** Below
   `id,batch`, a row `ID,Batch` is listed as the device `ID`, and a row `id,lot` as the device `id`.
   In the second case, the lots below it are read as batches.
6. **Ids that differ only by an invisible character are two devices.** With the row `a,B7` and
   another whose id is `a` and a zero-width space, the first is excluded and the second is listed.
7. **Each exclusion is tried on each device.** On a million devices, 1,000 lines of
   `exclude where id == "..."` take 18 s to `run` and 30 s for `summary`. One `in` list takes 1 s.

The open question in NOTES.md still stands. A device whose exclusion is unknown is held back by
every command, as it says.

## 2027-01-06, of 19d290b (a second review of the same code)

**No bug found.**

Tried, on the built program, what the review above didn't:
- 1,000 random comparisons and lists of versions and numbers, on 100 devices each, against Python.
  They had pre-releases, leading zeros, exponents, and one value spelled in several ways.
- 1,000 inventories with quotes, commas and non-ASCII ids, and with a CSV file inside a cell. The
  output read back correctly, with each percentage on a device's bucket or 0.01 above it.
- 2,000 error locations, after cells of several lines, comments, tabs, CR LF and non-ASCII text.
- Spreadsheet and database exports: unnamed columns, `sep=`, semicolons, UTF-16, footers and Ctrl-Z.
- An inventory replaced by a rename while in use, slow non-blocking pipes, closed standard streams,
  one pipe named twice, file names that aren't UTF-8, and the deepest nesting under `ulimit -s 256`.
- Lists of 200,000 numbers or versions, a chain of 200,000 `let`s, 10,000 waves, a million bad rows,
  a 30 MB cell and a 4.5 GB inventory. The last was the slowest, at 5 s.

### For the owner to decide
These are beside the seven above. Each exits with 0 and gives no warning. The worst is first.

1. **A rollout file that's cut off is run, if what's left parses.** Take
   `wave w: 100% where battery >= 40`, with `exclude where id == "b"` below it, and cut it after the
   `4`. `check` and `diff --only-adds` pass, and `run` lists `b` and a device whose battery is 5.
   Should its last line need a line break, as an inventory's does?
2. **A range of versions is read as one pre-release.** `exclude where installed in [2.1-2.4]` passes
   the checker, and excludes none of 2.1, 2.2 and 2.4. Likewise `n in [1,200]` doesn't match 1200.
3. **Two stray quotes merge rows, and can let a recalled device through.** Below `id,notes,batch`,
   the lines `a,"x,B7`, `b,ok,B1` and `c,5",B1` are one valid CSV row. So `a` gets `c`'s batch and
   passes an exclusion of `B7`, while `b` and `c` vanish. It takes an export that doesn't escape
   quotes, or an edit by hand.
4. **A cut-off export is accepted once another is joined to it.** If `id,batch` heads both, and the
   first stops inside an id at `th-0`, `cat` makes the row `th-0id,batch`. The device `th-0id` is
   listed. NOTES.md doesn't count that row as a header, but its rules 8 and 9 are about this harm.
5. **An exclusion that matches nobody goes unremarked,** except by a 0 in `summary`. That's so of
   `id in ["th-04"]` for `th-004`, and of `site == "Zürich"` where the export writes the accent as a
   separate character. `explain` then seems to say `false  site == "Zürich"  (site is "Zürich")`.
6. **Versions of other schemes are ordered by Semantic Versioning, so a newer one can count as older.**
   `installed < 2.4.0` takes git's `2.4.0-5-gabc123`, which is five commits after 2.4.0. Also,
   `2.4.0-rc10` is below `2.4.0-rc9`, and `1.05` equals `1.5`.
7. **`--only-adds` approves any edit if the export has only its header,** even one that takes every
   wave away but one of 0%. Should an inventory with no devices fail it?
8. **A footer with the right number of cells can be selected as a device,** as `Total,1` is below
   `id,batch`, or `(1 row)` below `id`.

One cosmetic point: when `check` passes, it prints the file's name without escaping it, so an escape
character in the name reaches the terminal, and a byte that isn't UTF-8 becomes another character.
