# Notes

## Rules that must always hold
1. Raising a wave's percentage only ever adds devices to it, and drops nobody from the rollout. It
   may move devices into that wave from later ones.
2. Reordering or enlarging the inventory never changes whether a device is picked, or by which wave,
   so long as it's still accepted. One bad row stops the whole run.
3. A comparison on a missing attribute is unknown, and stays unknown when it's negated. No device is
   picked on an unknown condition, whether that's a wave's or an exclusion's.
4. A type mistake is rejected, with its location, before anything is selected.
5. No device is listed twice, in one wave or in two, or is in a wave whose condition it doesn't meet.
6. The explanation of a device, and the summary's counts, agree with the list.
7. A declared placeholder gives the same answers as a blank cell, except that a row that looks like
   a header is refused even if one of its cells is a placeholder.
8. An inventory that's cut off partway through a line never selects anybody.
9. Every row of an accepted inventory is exactly one device, and a header is never one.
10. Applying `diff`'s rows to OLD's list gives exactly NEW's list, and no row is for a device that
    didn't change.
11. `diff --sent` never lists a device that has gone out, and leaves out no other that NEW selects.
12. On one inventory, an edit that only raises percentages always passes `diff --only-adds`.
13. No device that meets an exclusion is in any wave.
14. Adding an exclusion never selects another device, and never moves one to another wave.
15. Blank characters at either end of a cell's value never change who is selected.
16. A rollout file that's cut off partway through a line never selects anybody.
17. An edit that passes `--only-adds` selects no device that OLD excluded.

## Other rules
- Ids and text are compared exactly, so case matters. Only `true` and `false` in the inventory may
  be in any case.
- The blank characters are Unicode's spaces (White_Space, so a tab and a no-break space too), its
  controls, and its invisible characters (Default_Ignorable_Code_Point).
- A quoted cell's value is what's inside its quotes. A blank outside them isn't valid CSV.
- A placeholder may be listed twice, though a choice may not.
- A `one of` attribute can be compared with a `text` attribute, or with another `one of` whose list
  shares a value with its own.
- If text in a rollout file has several blank characters at its ends, the error names the first that
  isn't a space.
- Once it's trimmed, an id can't have a control character or a mark that changes the direction of
  text. The trimmed id is the one that's hashed, printed and looked for by `explain`.
- A row with more or fewer cells than the header is refused, and so is a header that repeats a name.
  Any number of columns may have a blank name.
- An empty line isn't a row. A row repeats the header if it has just the header's names, including
  those of ignored columns. If the rollout file declares any attribute, so does a row of any length
  whose cells include `id` and every declared name. Either may follow a byte-order mark, and it's
  decided before placeholders are looked at. Any other row may have the id `id`.
- A name has ASCII letters, digits, `_` and `-`, starts with a letter or `_`, and isn't a keyword.
  Attributes and `let`s share one set of names, and waves have their own.
- A rollout file needs at least one wave, and a list at least one value.
- Lines end with LF or CR LF. A lone CR is refused, and in a rollout file so is any other line
  break, such as a form feed or U+2028.
- Parentheses and `not` may nest 255 deep, so that no file can overflow the stack.
- A number is within about ±9 trillion, and is refused rather than rounded. It may have an exponent,
  as in `1e3`.
- A version has no leading `v`, and each of its numbers is below 2^63. `2.4.0-rc.1` is below
  `2.4.0`.
- A version that looks like a range and has a build too gets the error about ranges. What isn't a
  version at all, such as `2.x-2.4`, gets the error about its type.
- Waves are listed in the file's order, and each wave's ids in byte order.
- Where a wave's condition is true and an exclusion is unknown, `explain` says `not taken, as an
  exclusion is unknown`, whatever the device's bucket.
- Giving an option twice is a wrong command line, even with the same value.
- `diff` refuses options that don't go together before it reads any file. It looks for the waves of
  `--sent` and `--wave` once both rollout files are accepted, and before it reads an inventory.
- Without `--old-inventory`, the one inventory has to be acceptable to both rollout files.
- `--only-adds` judges every device, even with `--sent` or `--wave`. The first that it names is the
  first in byte order.
- Renaming a wave that has devices fails `--only-adds`. With `--old-inventory`, so does an unchanged
  file, if it now selects a device whose earlier readings met an exclusion.
- Only one syntax error is reported, and a stray character or unclosed text comes before any other.
  Other mistakes are reported together, up to 20, with one for each bad comparison or row. The
  inventory isn't read until the rollout file has none, nor past a row that isn't valid CSV or has
  the wrong number of cells.
- While a `one of` list has a mistake, conditions on its attribute are checked as if it were `text`.
- A cut-off inventory's first error is the cut, even if that falls inside a character, and nothing
  else is said of that line. A file with only a byte-order mark counts as empty.
- A cut-off rollout file's error points to the end of its last line. Either kind of file exits with
  2, cut or not, if it isn't UTF-8 before its last character.
- Text that's shown in quotes, by `explain` or in an error, is escaped as in a rollout file.
- An error names at most ten of an attribute's choices, and a message over 400 bytes loses its
  middle.
