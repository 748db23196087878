# Notes

## Open questions
- **Is a withheld cell private?** The spec lists withheld cells and private groups separately, and
  many cells are withheld only to cover another. So only a `protect` makes a count private, and a
  withheld cell that can be worked out isn't reported unless it's protected too.
- **Does "adding and subtracting" include dividing?** The spec also says "combine linearly", and
  twice a count gives the count away. So `2 * group = a + b - c` is a disclosure.
- **What about facts that aren't in the definitions,** such as that no child is married, or that a
  cell turns out to be 0? A disclosure has to be true whatever the counts are, so these aren't used.
- **How large may a plan be?** The spec gives no limit, but a few lines can need more memory than any
  machine has. So a plan whose size (README.md) is over 10,000,000 is refused unless `--max-size`
  allows it. That size can take 7 GB with a dozen categories, but about 50 GB with 100. Counting
  categories in the size would bound the memory, and refuse some plans that are accepted today.
- **What is the `total` of rows that overlap,** as in `0-16, 16+, total`? It could be their sum or
  everyone, and a plan can be safe one way and not the other. So it's refused, unless some
  combination of the rows counts everyone once. The alternative is to always read it as `all`.
- **Is a file with no statements a mistake?** It's accepted, since a file of withholdings may be
  empty. But if an analyst's file is emptied by accident, the rest may be called safe, and only the
  report's count of tables shows it.
- **Are `Mill` and `mill` different areas?** They are if both are declared, and so are names that
  look alike in different alphabets. A table about one then reveals nothing about the other. Such
  pairs could be refused, but codes such as `a` and `A` may be meant.

## Rules that must always hold
1. Every disclosure that I'm shown is an exact identity, true whatever the counts are.
2. A withheld cell is never used as a known value.
3. If the published cells of all the tables together give a protected count, I'm told.
4. If I withhold the suggested cells, no protected count can be worked out from what's left.
5. I'm never told to withhold a cell that could be published with the rest.
6. A plan with a mistake in it is refused, with the place, and is never called safe.

## Other rules
- Files with no `table`, or no `protect`, are refused, since a file was probably left out.
- Only one mistake is reported, as `FILE:LINE:COLUMN: message` on standard error. It may not be the
  earliest in the files.
- Files are UTF-8, and lines end with LF or CR LF. Anything else that an editor may show as a line
  break is a mistake, even in a comment: a lone CR, VT, FF, U+0085, U+2028 or U+2029.
- Outside a comment, a character that can't be seen is a mistake, unless it's a space or a tab. That
  includes blank letters such as U+3164, and variation selectors.
- Tables and protected groups share one set of names. Each dimension has its own for its values.
- A table or a `protect` has at most one `where` and one `by` for each dimension, and no two rows of
  a `by` have the same label.
- A `where` drops the rows of `each` or of a list that it leaves empty. Writing out such a row is a
  mistake, and so is a `step` outside a list that makes one. A row that it only partly rules out
  counts just the people who are left.
- A `withhold` spells a row as its table does, so `a or b` doesn't match `b or a`. Withholding a cell
  twice is allowed.
- A name has to be used with the same characters as it was declared with. Declaring it again in
  another Unicode spelling (NFKC), such as `e` with a separate accent for `é`, is a mistake.
- Ages have no upper limit, so `0-120` isn't everyone.
- The same files in the same order give the same report. Their order can change which identity and
  which suggestion are printed, but not which groups are revealed.
