# Notes

## Open questions
None.

## Rules that must always hold
1. Every disclosure that I'm shown is an exact identity among published cells, so it never uses a
   withheld one. It's true whatever the counts are, so long as nobody is in the `impossible`
   statements that it names, and it names none that it could do without.
2. If the published cells of all the tables and the `impossible` statements together give the count
   of a protected group that anyone could be in, I'm told, whichever cells are kept. No statement is
   ever skipped.
3. I'm warned of every unprotected withheld cell that the published cells and the statements give,
   and of no other.
4. If I withhold the suggested cells, no protected count can be worked out from what's left. I'm
   never told to withhold a kept cell, or one that could be published with the rest.
5. If the kept cells alone reveal a group, no cell is suggested, even for other groups. The kept
   cells' arithmetic is printed as comments, and the exit code is 1.
6. A plan with a mistake in it is refused, with the place, and is never called safe. That goes for
   every mistake that README.md or the rules below name.

## Other rules
- Files with no `table`, or no `protect`, are refused, since a file was probably left out.
- Only one mistake is reported, and it may not be the earliest in the files.
- The same files in the same order give the same report. Their order can change which identity and
  which suggestion are printed, but not which groups are revealed.
- Files are UTF-8, and lines end with LF or CR LF. Anything else that an editor may show as a line
  break is a mistake, even in a comment: a lone CR, VT, FF, U+0085, U+2028 or U+2029. Outside a
  comment, so is any other character that can't be seen, apart from a space or a tab. That includes
  blank letters such as U+3164, and variation selectors.
- Tables, protected groups and `impossible` statements share one set of names. A clash with an
  `impossible` is reported there, even if it comes first. Each dimension has its own for its values.
- A name has to be used with the same characters as it was declared with. Declaring it again in
  another Unicode spelling (NFKC), such as `e` with a separate accent for `é`, is a mistake.
- In comparing the case of areas or categories, `ß` matches `SS`. `I` matches `i` and Turkish `ı`, and
  `İ` matches `i`. Accents and dots count, so `état` isn't `ETAT`, and `Kır` isn't `Kir`.
- A table or a `protect` has at most one `where` and one `by` for each dimension, and no two rows of
  a `by` have the same label.
- A `where` drops the rows of `each` or of a list that it leaves empty. Writing out such a row is a
  mistake, and so is a `step` outside a list that makes one. A row that it only partly rules out
  counts just the people who are left.
- The first band that ends at the highest age goes by the order of the files, and may be a label in a
  `withhold` or a `keep`. The width of a `step` isn't an age, and nor is a category's value.
- A `withhold` or a `keep` spells a row as its table does, so `a or b` doesn't match `b or a`. A cell
  can be withheld twice. Keeping a cell doesn't keep another table's cell with the same people.
- The message for a cell that's both kept and withheld names the first such cell of the `keep`, and
  the file and line of the first `withhold` of it, whichever statement comes first.
- An `impossible` with a `by` is refused at the `by`, and one with no `where` at its name.
- When a `protect` is refused because nobody could be in it, the statements that are named are enough
  to rule out all of its groups, with none to spare.
- The warning is about the plan as given, before any suggestion. It lists cells in the order that the
  tables were read, and then in the order of their rows, with the last `by` changing fastest.
