# Notes

## Rules that must always hold
1. Raising a wave's percentage only ever adds devices to it, and drops nobody from the rollout. It
   may move devices into that wave from later ones.
2. Reordering or enlarging the inventory never changes whether a device is picked, or by which wave,
   so long as it's still accepted. One bad row stops the whole run.
3. A comparison on a missing attribute is unknown, and stays unknown when it's negated.
4. A device is only in a wave if the wave's condition is true of it and every exclusion is false,
   so none is picked on an unknown. No device is listed twice, in one wave or in two.
5. Adding an exclusion never selects another device, and never moves one to another wave.
6. The explanation of a device, and the summary's counts, agree with the list.
7. A type mistake is rejected, with its location, before anything is selected.
8. A rollout file or an inventory that's cut off partway through a line never selects anybody.
9. Every row of an accepted inventory is exactly one device, and a repeated header is never one.
10. Blank characters at either end of a cell's value never change who is selected. A declared
    placeholder gives the same answers as a blank cell, unless its row repeats the header.
11. Applying `diff`'s rows to OLD's list gives exactly NEW's list, and no row is for a device that
    didn't change.
12. `diff --sent` never lists a device that has gone out, and leaves out no other that NEW selects.
13. An edit that passes `diff --only-adds` selects no device that OLD excluded. On one inventory,
    an edit that only raises percentages always passes.

## Other rules

### Both kinds of file
- Lines end with LF or CR LF. A lone CR is refused, and in a rollout file so is any other line
  break, such as a form feed or U+2028.
- A file may begin with a byte-order mark, and one with nothing else counts as empty.
- The blank characters are Unicode's White_Space (so a tab and a no-break space count as spaces),
  its controls, and Default_Ignorable_Code_Point.
- A number is within about ±9 trillion, and is refused rather than rounded. It may have an exponent,
  as in `1e3`.
- A version has no leading `v`, and each of its numbers is below 2^63.

### The rollout file
- It needs at least one wave, and a list needs at least one value. A placeholder may be listed
  twice, though a choice may not.
- A name has ASCII letters, digits, `_` and `-`, starts with a letter or `_`, and isn't a keyword.
  Attributes and `let`s share one set of names, and waves have their own.
- A `one of` attribute can be compared with a `text` attribute, or with another `one of` whose list
  shares a value with its own.
- Parentheses and `not` may nest 255 deep, so that no file can overflow the stack.

### The inventory
- Case matters in an id, but `true` and `false` may be in any case.
- The trimmed id is the one that's hashed, printed and looked for by `explain`. It can't have a
  control character or a mark that changes the direction of text.
- A quoted cell's value is what's inside its quotes. A blank outside them isn't valid CSV.
- An empty line isn't a row. A row with more or fewer cells than the header is refused, and so is a
  header that repeats a name. Any number of columns may have a blank name.
- In telling a repeated header, the header's names include those of ignored columns, and a row with
  every declared name may be of any length. Either may follow a byte-order mark. Any other row may
  have the id `id`.

### Commands
- Waves are listed in the file's order, and each wave's ids in byte order.
- Where a wave's condition is true and an exclusion is unknown, `explain` says `not taken, as an
  exclusion is unknown`, whatever the device's bucket.
- Giving an option twice is a wrong command line, even with the same value.
- `diff` refuses options that don't go together before it reads any file. It looks for the waves of
  `--sent` and `--wave` once both rollout files are accepted, and before it reads an inventory.
- Without `--old-inventory`, the one inventory has to be acceptable to both rollout files.
- `--only-adds` judges every device, even with `--sent` or `--wave`. The first that it names is the
  first in byte order.

### Errors
- Only one syntax error is reported, and a stray character or unclosed text comes before any other.
  Other mistakes are reported together, up to 20, with one for each bad comparison or row. The
  inventory isn't read until the rollout file has none, nor past a row that isn't valid CSV or has
  the wrong number of cells.
- A cut is a file's first error, even if it falls inside a character, and nothing else is said of
  that line. In a rollout file, the error points to the line's end. A file that isn't UTF-8 before
  its last character exits with 2, cut or not.
- While a `one of` list has a mistake, conditions on its attribute are checked as if it were `text`.
- If text has several blank characters at its ends, the error names the first that isn't a space.
- A version that looks like a range and has a build too gets the error about ranges. What isn't a
  version at all, such as `2.x-2.4`, gets the error about its type.
- Text that's shown in quotes, by `explain` or in an error, is escaped as in a rollout file.
- An error names at most ten of an attribute's choices, and a message over 400 bytes loses its
  middle.
