# Reviews

## 2027-01-06, of 96d6cb1 (after exclusions were added)

**No bug found.**

Tried, on the built program:
- 1,500 random pairs of rollout files, with exclusions, `let`s, placeholders and missing values,
  against a model written for this review. `run`, `summary`, `explain`'s verdicts, and `diff` with
  `--counts`, `--sent`, `--only-adds` and `--old-inventory` all agreed with it.
- 400 pairs with no exclusion, against the build from before exclusions (a108283). Output and exit
  codes were the same. The only error that differed was the syntax error for a stray word `exclude`.
- 6,000 damaged or cut-off rollout files and inventories. None panicked, or printed and then failed.
- The edges of numbers, versions, percentages and nesting, and `exclude` as each kind of name.
- Joined exports, byte-order marks, odd quotes and line breaks, ids that look like options, repeated
  options, pipes, links, a full disk, and the program's own output as its inventory.
- A million devices. `run` takes about a second, even with 300,000 ids in one exclusion's list.

### For the owner to decide
Each of these follows README.md or NOTES.md, but could hurt a user. The worst is first.

1. **A recalled device gets the update if its batch is spelled a little differently.** With
   `exclude where batch in ["B7", "B9"]`, devices are selected whose batch is `b7`, an undeclared
   `N/A`, or `B7` followed by NULs or a zero-width space. A zero-width space that's pasted into the
   exclusion's own `"B7"` lets the whole batch through, and `explain` then seems to say
   `false  batch in ["B7"]  (batch is "B7")`. A near miss keeps a device out of a wave, but gets it
   past an exclusion. Should text with an invisible character at either end be refused?
2. **`--only-adds` approves deleting an exclusion.** Taking that line out added the 20 recalled
   devices of a fleet of 100, and exited with 0. Should adding a device that OLD excludes fail?
3. **`--only-adds` approves putting the last wave first.** Swapping `wave canary: 5% where true` and
   `wave rest: 100% where true` exits with 0, as the canary's devices are `taken earlier`. The canary
   is then empty, and the whole fleet goes out at once.
4. **`--sent` can list a device that has already gone out.** Take `wave a: 100% where n >= 40` and
   `wave b: 100% where true`. A device that went out in `a` with 50 and now reports 10 is listed for
   `b` by `--sent a`, unless `--old-inventory` is given. One that rose from 10 to 50 is never listed.
   An old inventory that's cut between two rows also has the lost devices sent again.
5. **A joined export's header is selected as a device if it's spelled differently.** Below
   `id,batch`, a row `ID,Batch` is listed as the device `ID`, and a row `id,lot` as the device `id`.
   In the second case, the lots below it are read as batches.
6. **Ids that differ only by an invisible character are two devices.** With the row `a,B7` and
   another whose id is `a` and a zero-width space, the first is excluded and the second is listed.
7. **Each exclusion is tried on each device.** On a million devices, 1,000 lines of
   `exclude where id == "..."` take 18 s to `run` and 30 s for `summary`. One `in` list takes 1 s.

The open question in NOTES.md still stands. A device whose exclusion is unknown is held back by
every command, as it says.
