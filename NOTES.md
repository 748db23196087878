# Notes

## Open questions
None.

## Rules that must always hold
1. Every disclosure that I'm shown is an exact identity, true whatever the counts are, so long as
   nobody is in the `impossible` statements that it names. It names none that it could do without.
2. A withheld cell is never used as a known value.
3. If the published cells of all the tables and the `impossible` statements together give the count
   of a protected group that anyone could be in, I'm told. No statement is ever skipped.
4. If I withhold the suggested cells, no such count can be worked out from what's left.
5. I'm never told to withhold a cell that could be published with the rest.
6. A plan with a mistake in it is refused, with the place, and is never called safe. That includes
   an empty file, an area or a category that's declared twice in any case, an area with the name of
   a `define area` or a `list area` in any case, a `protect` that nobody could be in, a cell that's
   both kept and withheld, a `#` that follows other text and doesn't stand alone, a highest age
   of 100 or more that's never written as an open band, and an area or a category's value that's
   named `total` or `all` in any case.
7. I'm warned of every unprotected withheld cell that the published cells and the statements give,
   and of no other.
8. I'm never told to withhold a kept cell.
9. Keeping a cell never changes which groups are reported as revealed.
10. If the kept cells alone reveal a group, no cell is suggested, even for other groups. The kept
    cells' arithmetic is printed as comments, and the exit code is 1.

## Other rules
- Files with no `table`, or no `protect`, are refused, since a file was probably left out.
- Only one mistake is reported, as `FILE:LINE:COLUMN: message` on standard error. It may not be the
  earliest in the files.
- Files are UTF-8, and lines end with LF or CR LF. Anything else that an editor may show as a line
  break is a mistake, even in a comment: a lone CR, VT, FF, U+0085, U+2028 or U+2029.
- Outside a comment, a character that can't be seen is a mistake, unless it's a space or a tab. That
  includes blank letters such as U+3164, and variation selectors.
- Tables, protected groups and `impossible` statements share one set of names. A clash with an
  `impossible` is reported there, even if it comes first. Each dimension has its own for its values.
- An `impossible` with a `by` is refused at the `by`, and one with no `where` at its name.
- When a `protect` is refused because nobody could be in it, the statements that are named are enough
  to rule out all of its groups, with none to spare.
- A table or a `protect` has at most one `where` and one `by` for each dimension, and no two rows of
  a `by` have the same label.
- A `where` drops the rows of `each` or of a list that it leaves empty. Writing out such a row is a
  mistake, and so is a `step` outside a list that makes one. A row that it only partly rules out
  counts just the people who are left.
- A `withhold` or a `keep` spells a row as its table does, so `a or b` doesn't match `b or a`.
  Withholding a cell twice is allowed, and so is keeping it twice.
- A cell that's both kept and withheld is reported at the word `keep`, whichever comes first. The message
  names that statement's first such cell, and the file and line of the first `withhold` of it.
- A `keep` is about one table's cell. Another table's cell with the same people can still be withheld.
- A withheld cell that nobody can be in is in the warning, even if it's also a group that was left out.
- A name has to be used with the same characters as it was declared with. Declaring it again in
  another Unicode spelling (NFKC), such as `e` with a separate accent for `é`, is a mistake.
- In comparing the case of areas or categories, `ß` matches `SS`. `I` matches `i` and Turkish `ı`, and
  `İ` matches `i`. Accents and dots count, so `état` isn't `ETAT`, and `Kır` isn't `Kir`.
- The warning is about the plan as given, before any suggestion. It lists cells in the order that the
  tables were read, and then in the order of their rows, with the last `by` changing fastest.
- A multiple of a count gives the count away, so `2 * group = a + b - c` is a disclosure.
- The first band that ends at the highest age goes by the order of the files, and may be a label in a
  `withhold` or a `keep`. The width of a `step` isn't an age, and nor is a category's value.
- The same files in the same order give the same report. Their order can change which identity and
  which suggestion are printed, but not which groups are revealed.
