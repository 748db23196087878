# tablecheck

Census tables that look safe one at a time can give away a small group's count when their cells are
added and subtracted. `tablecheck` reads the tables' definitions, with no data, and finds every
protected group that could be recovered that way. It prints the arithmetic, and suggests further
cells to withhold.

Build it with `stet build`, which writes tmp/main. Then give it everyone's files at once:

```
$ tmp/main examples/*.plan
Checked 3 tables, with 55 cells published and 1 withheld.
The population splits into 96 elementary groups: 4 by area, 4 by age, 2 by sex, 3 by tenure.

teenage_girls (examples/riverton.plan:8) is revealed by children (examples/schools.plan:1), voting_age (examples/voters.plan:1):
  teenage_girls =
    + voting_age[Moor, 0-17, female]
    - children[Moor, female]

council_pensioners (examples/riverton.plan:13) is revealed by pensioners (examples/housing.plan:1):
  council_pensioners =
    + pensioners[Town, council]
    - pensioners[Mill, council]

Not safe: 2 of 2 protected groups revealed.

# Withhold 2 more cells:
withhold pensioners[Mill, council]
withhold children[Moor, female]
# Checked again, all tables together: no protected group is then revealed.
```

To accept a suggestion, paste its lines into any of the files.

A withheld cell that the published cells give away is listed just before the verdict, unless it counts
the same possible people as a protected group. This changes no verdict, exit code or suggestion. If
the count should be private, add a `protect` for it.

    Warning: 2 unprotected withheld cells can be worked out:
      people[Quay, female]
      people[Quay, male]

| Exit code | Meaning |
|-|-|
| 0 | The plan is safe, or `--help` was printed |
| 1 | A group is revealed |
| 2 | A mistake, a plan that's too large (see Limits), or a file that can't be read |
| 3 | The report couldn't be written |
| 101 | A bug stopped the program, such as a result that failed its check, or `--help` couldn't be written |
| 102 | Memory ran out. The system may kill the program first, which a shell shows as 137 |

## The language

```
areas Mill, Quay, Heath, Moor              # the smallest areas. Everyone lives in exactly one
category sex: female, male                 # everyone has exactly one of the values
category tenure: owned, council, private
category marital: single, married, widowed

define area Town = Mill or Quay            # a name for some values. These may overlap
define tenure rented = council or private
define age child = 0-15
list age five_years = 0-84 step 5, 85+     # a name for several rows

table renters                              # a cell for each combination of rows
  where tenure: rented                     # whom the table counts. By default, everyone
  by area: each, Town, total
  by age: five_years, total
  by sex                                   # short for `by sex: each`

withhold renters[Moor, 85+, *]             # a row for each `by`, in order. * is all of its rows
keep renters[total, *, female]             # these have to be published, so they're never suggested

protect oldest                             # written like a table. Each of its cells is private
  where age: 90+
  by area

impossible married_children                # everyone knows that nobody meets all these `where`s
  where age: 0-15
  where marital: married or widowed
```

A `where` or a `by` names `area`, `age` or a category. A `by` has these kinds of row:

| Item | Rows |
|-|-|
| `Mill`, `Town`, `Mill or Moor` | one, for these values together |
| `7`, `5-9`, `85+` | one, for ages in whole years, including both ends |
| `0-84 step 5` | `0-4`, `5-9` and so on. With `step 1` they are `0`, `1` and so on |
| `each` | one for each smallest area, or each of a category's values |
| a list's name | the list's rows. A list can't contain another list |
| `total` | everyone that the table counts, where the other rows add up to that |
| `all` | everyone that the table counts, whatever the other rows cover |

- Statements can be in any order and any file, and can run over several lines. Names are made of
  letters, digits and `_ - + . '`, and case matters. The language's own words can't be names.
- A line that begins with `#`, after any spaces or tabs, is a comment. After other text, a `#` begins a
  comment only if it has a space or tab before it, and a space, tab or the line's end after it. Any
  other is a mistake, so `Ward#1` and `Ward #1` are refused. Inside a comment, a `#` is ordinary text.
  `Ward # 1` isn't caught, and nor is a line that begins with a name such as `#1`: both are comments.
- Two of the `areas`, or two categories, can't have names that differ only in upper and lower case,
  and nor can one of the `areas` and a `define area` or `list area`. No category can be `area` or
  `age` in any case. Other names can differ only in case, such as a category's values `a` and `A`, or
  two defined names. Misspellings, dropped accents and look-alikes from different alphabets aren't
  caught: once declared, they stand for other people.
- None of the `areas`, and no category's value, can be named `total` or `all` in any case, since it
  would count as other people. Other names, such as a `define`'s, can be `Total` or `All`. A total
  under any other name, such as `Both`, `Totals` or `All_persons`, isn't caught.
- Ages have no upper limit, so `0-120` isn't everyone. If the highest age that's written anywhere in
  the plan is 100 or more, it has to be written somewhere as an open band. Otherwise the plan is
  refused at the first band or single age that ends there. Write an open band in its place, or add a
  line such as `impossible too_old where age: 121+`. Ages that end at 99 or less aren't caught. Nor is
  `0-120` if `120+` or a later open band is written anywhere, even in a `define` that nothing uses.
  People over 120 are then possible, unless an `impossible` rules them out.
- A file with nothing but spaces, tabs, line ends or a byte order mark is a mistake, since it may have
  been emptied by accident. A comment is enough to get it accepted.
- The rows beside a `total` may include subtotals, but some way of combining them has to count
  everyone just once. So `0-16, 16+, total` is a mistake, and `each, Town, total` isn't.
- A table with no `by` has one cell, which has the table's name.
- `withhold` hides a cell of one table. It doesn't make the count private, which takes a `protect`.
- `protect p where area: Town` protects the count for the whole of Town. To protect the count for
  each area in it, add `by area`.

### Cells that have to be published

A `keep` names cells just as a `withhold` does, and a cell can be kept twice. The suggestion never names
a kept cell. It names others in their place, even if that takes more cells, or a total. A `keep` changes
nothing down to the verdict, nor the exit code. But a cell that's both kept and withheld is a mistake,
which is reported at the `keep`.

If the kept cells alone reveal a protected group, no cell is suggested, even for the other groups. The
report ends with the kept cells that are to blame:

    # No withholding can make this plan safe, as the kept cells alone reveal 1 protected group:
    #   teens =
    #     + workers
    #     - voters

### People who can't exist

An `impossible` has a name, one or more `where`s and no `by`. Statements may overlap, and what follows
from several together counts, even through a category that no table uses. They don't change which
rows or totals a table may have.

A count can be worked out if a sum of multiples of published cells gives it in every population with
no impossible person. That goes for the verdict, the warning and the suggestion. A disclosure names
the statements that it relies on, and relies on none if the group is revealed without them:

    teens (a.plan:5) is revealed by spouses (a.plan:3), adults (a.plan:4):
      teens =
        + spouses
        - adults
      assuming nobody is in married_children (a.plan:2)

A withheld cell with no possible person is known to be 0, so it's in the warning. A protected group
with none is left out, and the report says so. It's a mistake if that leaves a `protect` with no group.

    Left out 1 impossible group of young (a.plan:5).

## How sure is it?

These are **checked on every run**, by checks that are proved right for every plan and population.
If a check ever failed, the program would stop with an error and not print that result.

- Each disclosure is an exact identity, true whatever the counts are, so long as nobody is in the
  statements that it names. It uses no withheld cell.
- If a group is neither reported nor left out, then no sum of multiples of the published cells gives
  its count, even with all the `impossible` statements.
- If you withhold the suggested cells, no such sum over all the tables gives any protected count.
- You're told that no withholding can make the plan safe only if the kept cells alone reveal a group.
  Every group that they reveal then gets an exact identity that uses only kept cells.
- If a withheld cell isn't in the warning, then no such sum gives its count, or else it counts the
  same possible people as a protected group.
- Once the command line is accepted, the exit code is 0 only if no protected count can be worked
  out, and 1 only if one can. Groups that were left out don't count.

These are **proved**, for every run that ends without a crash:

- No report is printed until every file on the command line has been read.
- If a file can't be read or the plan is refused, the exit code is 2, and no report is printed.
- A plan is refused if any of its files is empty, or if any two of its areas, or of its categories,
  have the same name, or if an area has the name of a `define area` or a `list area`. What counts as
  empty, and which capitals and spellings count as the same name, is only tested: on random blank
  files, and on every letter that has a case.
- A plan is refused if an area or a category's value is named `total` or `all`. Which capitals count
  as those is only tested, on every mix of them.
- A plan is refused if the highest of the ages that were found in it is 100 or more, and no open band
  that was found starts there. Finding them is only tested, in every kind of statement.
- Every `table` and `protect` that was read has a cell for each combination of its rows, and there
  are no other cells. Each counts just the people who meet every `where` and are in its row of
  every `by`. A protected group is then left out only if no possible person is in it.
- Every `impossible` that was read is used, and rules out just the people who meet all its `where`s.
- A cell is withheld just if a `withhold` for its table matches its labels, where `*` matches any.
  It's kept just if a `keep` does. A plan with a cell that's both is refused.
- No suggested cell is a kept one.
- Which cells are kept makes no difference to which groups are found to be revealed.
- A `where` takes from each row just the people that it rules out, and drops a row only if nobody
  is left in it.
- In a `where` or a row, `or` gives the values of its names together.
- The bands of a `step` have the given width, and cover its range with no gap or overlap.

Both lists are about the plan as the program understood it. The checks and proofs start after the text
has been read into statements, take as given what each name means and which items a `by` has, and end
before the report's text. So these are **only tested**:

- Reading each file's text into statements, and passing all of those on. Working out what an age
  band, a value, a `define`, `each` or `total` stands for, gathering a `by`'s items and lists, and
  naming rows and cells. Random plans that use the whole language, over several files, are compared
  cell by cell with a plain model (src/model.tests).
- That a plan with any other mistake is refused, such as a `withhold` or a `keep` that names no cell,
  and that one with none is accepted. Plans with a wrong character or word have to be refused, or else
  read as a second, plain reader reads them (src/reader.tests). The place is tested on a list of
  mistakes, each put into random plans.
- That a `#` is refused or begins a comment as the rule says. Every short line of letters, commas,
  blanks and `#`s is compared with the plain reader.
- Printing the report. Its arithmetic, warning and suggestions are read back and checked in the model.
- That each cell in the warning really can be worked out, and that no protected group has just its
  possible people. Random plans get the same list as in the model, in the same order.
- That a disclosure names no statement that it could do without, and none if the group is revealed
  anyway. That every group with no possible person is left out, and counted in the report.
- That a `keep` leaves the report's text the same down to the verdict.
- The message and the place that are given for a cell that's both kept and withheld.
- That the search finds an answer which passes the checks.
- That no suggested cell could be published along with the rest.
- That a plan which is too large is refused.

## Limits

- It finds exact recovery by linear arithmetic. It doesn't find bounds, what follows once a cell
  turns out to be 0, or what follows from outside knowledge that no `impossible` states.
- A suggestion favors publishing totals, and may not be the smallest possible. A printed identity may
  not be the shortest.
- Elementary groups are never listed one by one (src/groups.stet says how). Memory mostly follows
  the plan's *size*, which is the number of corners of all its cells and protected groups. To count
  a cell's corners, count the places where its values start or stop in each dimension, in the order
  that they were declared, and multiply. `5-9` has 2, `85+` has 1, and `x or z` of `x, y, z, w`
  has 4. So one group with such an `or` in each of 12 categories has 16,777,216 corners.
- `impossible` statements add to the size in three ways (src/facts.stet says how they're used):
  - Each has corners of its own, as a cell does.
  - A cell or a protected group may be cut into pieces, as `single` is into the children and the
    single adults. It then counts the most corners that its pieces have at any point in the cutting.
  - Finding what follows from them sorts people into cases, usually two for each statement. n cases
    add n × n, which is counted with the first statement.
- 10,000 cells with eight statements, each on age and a different category, usually take a second or
  two, and up to 13 seconds in the slow case below. Cells that depend on all eight categories, and not
  on age, are cut the most. A table of those can be too large, if it has a `where` on each category or
  if the statements' ages don't overlap.
- Statements that tie many categories to each other cost far more: 40 on random pairs of 12 categories
  can make 6,000 cells too large. The size leaves out the time and memory for finding which statements
  a disclosure needs. That takes about 15 seconds for one that needs 2,000.
- A typical cell has about 5 corners. 40,000 such cells take a second or two, and 400,000 about
  25 seconds and 1.3 GB. Allow 700 bytes for each corner with a dozen categories.
- The size leaves out how many categories are declared, though each further one adds up to 50 bytes
  to every corner, even if nothing uses it. With 100 categories, 110,000 cells take about 20 seconds
  and 1 GB.
- A plan whose size is over 10,000,000 is refused, with its size and its largest part. Declaring
  values next to those that they're joined with makes it smaller. If you have the memory, raise the
  limit with `--max-size N`. If the plan has over 1,000,000 rows, or has statements and a size over
  1,000,000, counting may stop early, and you're told the size so far.
- A `by` can't have more than 1,000,000 rows, plus one for each area or value of its dimension.
- A plan within those limits can still run out of memory, or be slow. Several geographies whose
  zones are scattered at random over hundreds of areas can take minutes, because the exact multiples
  grow very large. The search for a suggestion is repeated for each table that helps to reveal
  something, so 4,000 tables of 3 cells take about 7 seconds, and 3,000 of 38 cells about 90.
- 40,000 cells with a tenth of them withheld usually take a second or two. One table with three long
  `by`s that all have totals, and withheld cells scattered at random, takes about 3 seconds, wherever
  its totals are written (src/basis.stet says how).
- 10,000 cells in such a table, with three or four `by`s and 1,000 inner cells protected at random, take
  about a second. 40,000 cells with 4,000 protected take under 10 seconds. The slow case is four or more
  `by`s with far more protected: 2,000 of the 6,561 inner cells of one table take about a minute.
  All of these can take minutes if the plan also has very many long bands, such as `0-1`, `0-2` and so
  on, or geographies whose zones are scattered.
- 10,000 cells with a `keep` line for each of 5,000 usually take a second or two. The slow case is one
  table with many `by`s that all have totals, and kept cells scattered at random. With four such `by`s,
  the suggestion takes up to 8 seconds. With five or more it can take over 5 minutes, though the report
  is printed as far as the verdict first.
