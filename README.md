# tablecheck

Census tables that look safe one at a time can give away a small group's count when their cells are
added and subtracted. `tablecheck` reads the tables' definitions, with no data, and finds every
protected group that could be recovered that way. It prints the arithmetic, and suggests further
cells to withhold.

[Checking a plan](#checking-a-plan) · [The language](#the-language) ·
[What is proved](#what-is-proved-and-what-is-only-tested) · [Limits](#limits)

## Checking a plan

A *plan* is one or more text files that define the tables, and the groups whose counts must stay
private. In examples/, one file has the areas and the protected groups, and three have a table each.
Run `stet build`, which writes tmp/main, and then give the program all the files at once:

```
$ tmp/main examples/*.plan
Checked 3 tables, with 55 cells published and 1 withheld.
The population splits into 96 elementary groups: 4 by area, 4 by age, 2 by sex, 3 by tenure.

teenage_girls (examples/riverton.plan:8) is revealed by children (examples/schools.plan:1), voting_age (examples/voters.plan:1):
  teenage_girls =
    + voting_age[Moor, 0-17, female]
    - children[Moor, female]

council_pensioners (examples/riverton.plan:13) is revealed by pensioners (examples/housing.plan:1):
  council_pensioners =
    + pensioners[Town, council]
    - pensioners[Mill, council]

Not safe: 2 of 2 protected groups revealed.

# Withhold 2 more cells:
withhold pensioners[Mill, council]
withhold children[Moor, female]
# Checked again, all tables together: no protected group is then revealed.
```

Here the girls aged 0 to 17, less those aged 0 to 15, are the protected girls aged 16 and 17. To
accept the suggestion, paste its lines into any of the files.

The second line counts the *elementary groups*. Each dimension, such as age, is cut wherever one of
the plan's groups starts or stops, and one piece of each dimension makes an elementary group. The count
follows those edges, so it can be more than the tables tell apart. The band `5-9` alone cuts age
into three, though it treats the younger and the older people alike.

A multiple of a count gives it away too, so a disclosure may read `2 * group = a + b - c`.

The report also warns of each withheld cell that can be worked out, unless it counts the same possible
people as a protected group. A warning changes no verdict, exit code or suggestion, so add a `protect`
if the count should be private.

| Exit code | Meaning |
|-|-|
| 0 | The plan is safe, or `--help` was printed. |
| 1 | A group is revealed. |
| 2 | A file can't be read, or the plan is too large or has a mistake. A mistake is printed on standard error as `FILE:LINE:COLUMN: message`. |
| 3 | The report couldn't be written. |
| 101 | A bug stopped the program, or `--help` couldn't be written. |
| 102 | Memory ran out. The system may kill the program first, which a shell shows as 137. |

## The language

Statements can be in any order and any file, and can run over several lines. NOTES.md has the finer rules.

```
areas Mill, Quay, Heath, Moor              # the smallest areas. Everyone lives in exactly one
category sex: female, male                 # everyone has exactly one of the values
category tenure: owned, council, private
category marital: single, married, widowed

define area Town = Mill or Quay            # a name for some values. These may overlap
define tenure rented = council or private
define age child = 0-15
list age five_years = 0-84 step 5, 85+     # a name for several rows

table renters                              # a cell for each combination of rows
  where tenure: rented                     # whom the table counts. By default, everyone
  by area: each, Town, total
  by age: five_years, total
  by sex                                   # short for `by sex: each`

withhold renters[Moor, 85+, *]             # a row for each `by`, in order. * is all of its rows
keep renters[total, *, female]             # these have to be published, so they're never suggested

protect oldest                             # written like a table. Each of its cells is private
  where age: 90+
  by area

impossible married_children                # everyone knows that nobody meets all these `where`s
  where age: 0-15
  where marital: married or widowed
```

### Tables and protected groups

A `where` or a `by` names `area`, `age` or a category. A `by` has these kinds of row:

| Item | Rows |
|-|-|
| `Mill`, `Town`, `Mill or Moor` | one, for these values together |
| `7`, `5-9`, `85+` | one, for ages in whole years, including both ends |
| `0-84 step 5` | `0-4`, `5-9` and so on. With `step 1` they are `0`, `1` and so on |
| `each` | one for each smallest area, or each of a category's values |
| a list's name | the list's rows. A list can't contain another list |
| `total` | everyone that the table counts, where the other rows add up to that |
| `all` | everyone that the table counts, whatever the other rows cover |

- The rows beside a `total` may include subtotals, but some way of combining them has to count
  everyone just once. So `0-16, 16+, total` is a mistake, and `each, Town, total` isn't.
- A table with no `by` has one cell, which has the table's name.
- `protect p where area: Town` protects the count for the whole of Town. To protect the count for
  each area in it, add `by area`.

### Withheld and kept cells

A `withhold` hides a cell of one table. It doesn't make the count private, which takes a `protect`.

A `keep` names cells in the same way. The suggestion then names others in their place, even if that takes
more cells or a total, and the rest of the report and the exit code stay the same. A cell can be kept
twice, but one that's both kept and withheld is a mistake, which is reported at the word `keep`.

If the kept cells alone reveal a protected group, the report ends with their arithmetic, and no cell is
suggested, even for the other groups.

### People who can't exist

An `impossible` has a name, one or more `where`s and no `by`. The verdict, the warning and the suggestion
all assume that nobody is in it. Statements may overlap, and what follows from several together counts,
even through a category that no table uses. They don't change which rows or totals a table may have.

- A disclosure names the statements that it relies on, and none if the group is revealed without them.
- A protected group with no possible person is left out, and the report says so. It's a mistake if that
  leaves a `protect` with no group.
- A withheld cell with no possible person is known to be 0, so it's always in the warning.

### Ages

Ages have no upper limit, so `0-120` isn't everyone. If the highest age in the plan is 100 or more, it
has to be written somewhere as an open band. Otherwise the plan is refused at the first band or single
age that ends there. Write an open band in its place, or add `impossible too_old where age: 121+`.

### Names

- Names are made of letters, digits and `_ - + . '`, and case matters. The language's own words can't be names.
- Two of the `areas`, or two categories, can't differ only in case, and nor can one of the `areas` and a
  `define area` or `list area`. Other names can, such as a category's values `a` and `A`.
- In any case, no category can be named `area` or `age`, and none of the `areas` or of a category's values
  can be named `total` or `all`. Other names, such as a `define`'s, can be `Total` or `All`.

### Comments and empty files

- A line that begins with `#`, after any spaces or tabs, is a comment. After other text, a `#` needs a
  space or tab before it, and one or the line's end after it. So `Ward#1` and `Ward #1` are mistakes.
  Inside a comment, a `#` is ordinary text.
- A file with only spaces, tabs, line ends or a byte order mark is a mistake, since it may have been
  emptied by accident. A comment is enough to get it accepted.

## What is proved, and what is only tested

The checks and proofs are about the plan as the program understood it. They start after the text has been
read into statements, and end before the report's text. Below, a count *can be worked out* if a sum of
multiples of published cells gives it in every population with no impossible person.

### Checked on every run

These checks are proved right for every plan and population. If one ever failed, the program would stop
with an error and not print that result.

- Each disclosure is an exact identity, so long as nobody is in the statements that it names. It uses no
  withheld cell.
- If a group is neither reported nor left out, its count can't be worked out.
- If you withhold the suggested cells, no protected count can be worked out.
- You're told that no withholding can help only if the kept cells alone reveal a group. Every group that
  they reveal then gets an exact identity that uses only kept cells.
- A withheld cell that isn't in the warning can't be worked out, or else counts the same possible people
  as a protected group.
- Once the command line is accepted, the exit code is 0 only if no protected count can be worked out, and
  1 only if one can. Groups that were left out don't count.

### Proved

These hold for every run that ends without a crash.

- No report is printed until every file has been read. If one can't be, or the plan is refused, the exit
  code is 2 and there is no report.
- A plan is refused if a file is empty, if two areas or two categories have the same name, if an area has
  the name of a `define area` or `list area`, or if an area or a value is named `total` or `all`. What
  counts as empty, and which spellings count as the same name, is only tested.
- A plan is refused if the highest age that was found in it is 100 or more, and no open band starts there.
  Finding the ages is only tested.
- Every `table` and `protect` has a cell for each combination of its rows, and no others. Each counts just
  the people who meet every `where` and are in its row of every `by`. A protected group is left out only
  if no possible person is in it.
- Every `impossible` is used, and rules out just the people who meet all its `where`s.
- A cell is withheld just if a `withhold` for its table matches its labels, and kept just if a `keep` does.
  A plan with a cell that's both is refused.
- No suggested cell is a kept one, and keeping cells doesn't change which groups are revealed.
- A `where` takes from each row just the people that it rules out, and drops a row only if nobody is left.
- An `or` gives the values of its names together. The bands of a `step` have the given width, and cover
  its range with no gap or overlap.

### Only tested

Most of these are compared on random plans with a plain model (src/model.tests) or a second, plain reader
(src/reader.tests). The tests of the whole command are in src/command/, and test/ has the large plans.

- The text is read rightly into statements, and all of them are used. That includes comments, what each
  name, age band, `each` and `total` stands for, which items a `by` has, and the names of rows and cells.
- A plan with any other mistake, or one that's too large, is refused, and any other plan is accepted. The
  message and the place of a mistake are right.
- The report prints what was found, and a `keep` leaves its text the same down to the verdict.
- Each cell in the warning really can be worked out, and no protected group has just its possible people.
- A disclosure names no statement that it could do without, and none if the group is revealed anyway.
- Every group with no possible person is left out, and counted in the report.
- The search finds an answer that passes the checks, and no suggested cell could be published with the rest.

## Limits

### What it doesn't find

- It finds exact recovery by linear arithmetic. It doesn't find bounds, what follows once a cell turns out
  to be 0, or what follows from outside knowledge that no `impossible` states.
- A suggestion favors publishing totals, and may not be the smallest. An identity may not be the shortest.

### Slips that it doesn't catch

Any of these can get an unsafe plan called safe.

- **A file that's cut short** is accepted if what's left can be read, as when `18+` loses its `+`.
- **A misspelled name** stands for other people once it's declared. So does one with a dropped accent or a
  look-alike from another alphabet, and a total that's declared as a value such as `Both` or `Totals`.
- **Ages that end** at 99 or less are accepted. So is `0-120`, if `120+` or a later open band is written
  anywhere in the plan, even in a `define` that nothing uses. Older people are then possible, unless an
  `impossible` rules them out.
- **A `#`** begins a comment in `Ward # 1`, and on a line that begins with a name such as `#1`.

### Size and memory

A plan whose *size* is over 10,000,000 is refused, with its size and its largest part. If you have the
memory, raise the limit with `--max-size N`. With over 1,000,000 rows, or with `impossible` statements and
a size over 1,000,000, counting may stop early and give the size so far. A `by` can't have more than
1,000,000 rows, plus one for each area or value of its dimension.

The size is the number of *corners* of all the cells and protected groups, and a typical cell has about 5.
To count a cell's corners, count the places where its values start or stop in each dimension, in the order
that they were declared, and multiply. `5-9` has 2, `85+` has 1, and `x or z` of `x, y, z, w` has 4. So
declaring values next to those that they're joined with makes a plan smaller.

An `impossible` has corners of its own, and adds more by cutting cells and groups into pieces. Each of those
counts the most corners that it has during the cutting. The statements also sort people into cases,
usually two each, and n cases add n × n to the first statement's part. So 10,000 cells can be too large if
each depends on eight categories that statements tie to age, and 6,000 can be if 40 statements tie random
pairs of 12 categories.

Allow 700 bytes for each corner with a dozen categories. The size leaves out further categories, which each
add up to 50 bytes to a corner even if they're unused, and the work of finding which statements a
disclosure needs. So a plan within the limit can still run out of memory.

### Time

These times are rough, and include the suggestion. The report is printed as far as the verdict before the
search for a suggestion begins.

| Plan | Time |
|-|-|
| 40,000 ordinary cells, even with a tenth withheld | 1 to 3 seconds |
| 120,000 ordinary cells | 4 seconds, or 12 seconds and 1 GB with 100 categories |
| 500,000 ordinary cells | 20 seconds and 1.4 GB |
| 10,000 cells with 5,000 `keep` lines, or with eight `impossible` statements | a few seconds |
| One table of 10,000 cells with totals, and 1,000 protected at random | 1 second |
| One table of 40,000 cells with totals, and 4,000 protected at random | 5 seconds |

Some shapes of plan are much slower:

- **Many tables** are slow if each helps to reveal something. 4,000 tables of 3 cells take about 5 seconds,
  and 3,000 of 38 cells about 80.
- **Many protected cells** are slow in a table with four or more `by`s that have totals. With 2,000 of its
  6,561 inner cells protected at random, it takes about 45 seconds.
- **Scattered kept cells** in a table with five or more such `by`s can take over 5 minutes.
- **Many `impossible` statements** are slow. Two or three for each of 300 occupations can take about two
  minutes, and a disclosure that needs 2,000 of them takes about 20 seconds.
- **Scattered zones** can take over 5 minutes, if several geographies spread them at random over hundreds
  of areas. Those, or very many long bands such as `0-1`, `0-2` and so on, can also make a plan with many
  withheld or protected cells take minutes.
