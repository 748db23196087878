# Reviews

## 2027-01-08, at 674db86 (after `keep`)

I found no wrong answer and no panic. Three shapes of plan are far too slow.

**Tried.** 10,000 random small plans, with keeps, withholds, subtotals and `impossible` statements, against a
separate model that lists every elementary group. The verdicts, identities, assumptions, warnings and
suggestions all agreed, no suggested cell was kept or spare, and each suggestion was safe once pasted back.
By hand: mistakes in a `keep`, names that resemble it, a cell both kept and withheld in either order, huge
ages and steps, a file given twice, a folder and a full disk. I timed about 100 plans of 10,000 cells or so.

### Bugs, worst first

Times are from `stet build`, with up to four runs at once on four cores. This script, plan.py, writes the
first two inputs. Each letter of a table's name is a `by` with a total.

```python
import itertools as i, random, sys
word, count, seed, *tables = sys.argv[1:]
size = dict(a=6, b=6, c=6, d=5, e=4, f=8)
rows = {c: [f"v{n}" for n in range(size[c])] for c in sorted(set("".join(tables)))}
for c in rows: print(f"category {c}:", ", ".join(rows[c]))
print("protect p", *(f"where {c}: v0" for c in tables[0]))
cells = []
for t in tables:
    print("table", t, *(f"by {c}: each, total" for c in t))
    cells += [f"{t}[{', '.join(x)}]" for x in i.product(*(rows[c] + ["total"] for c in t))]
for cell in random.Random(int(seed)).sample(cells[1:], int(count)): print(word, cell)
```

1. **One table with five totaled `by`s and 5,000 scattered keeps takes minutes.** README.md admits this.
   - Input: `python3 plan.py keep 5000 1 abcde`, which has 10,290 cells.
   - Right: the whole report in seconds, as the ticket asks for 10,000 cells with 5,000 `keep` lines.
   - Seen: 250 seconds, against under one with no keeps. Four similar plans were still running when I
     stopped them at 90 seconds. So was one of area, age, sex, tenure and marital status, with 4,000 keeps.
2. **Several overlapping tables with four totaled `by`s take about 40 seconds.** README.md doesn't give
   this case: its slow case is one table, and it says up to 8 seconds for four `by`s.
   - Input: `python3 plan.py keep 5000 1 aedb aedf aebf adbf edbf`, which has 10,101 cells.
   - Right: the whole report in seconds, by the same line of the ticket.
   - Seen: 35 to 43 seconds with seeds 1 to 4, each ending in "No withholding can make this plan safe".
     Three other draws for tables of the same shape took 19, 43 and 72 seconds. With 4,500 keeps it takes one.
3. **Writing `total` first turns seconds into minutes.** README.md admits this too. It needs no `keep`.
   - Input: categories `a`, `b` and `c` with 33, 33 and 34 values, `table t by a: total, each by b: total, each
     by c: total, each`, a `protect` of its first inner cell, and 4,000 of its 40,460 cells withheld at random.
   - Right: about the time of the same cells written as `each, total`, which took 18 seconds.
   - Seen: 380 seconds.

### For the owner to decide

README.md or NOTES.md names each of these, so they aren't bugs. I tried them, and each could hurt a user.

- **One group that can't be saved stops the suggestion for all.** `areas A, B table t by area protect p by area
  keep t[A]` blames `t[A]`, but doesn't suggest withholding `t[B]`, which would save `p[B]`. If a kept figure
  has already gone out, the only way to get a suggestion is to drop its `keep` or its group's protection. This
  is NOTES.md's open question.
- **Ending ages at 120 hides a disclosure.** `table a where age: 0-120 table b where age: 0-89 protect p where
  age: 90+` is called safe, though in any real census `p = a - b`. Adding `impossible old where age: 121+`
  gets it reported, but nothing prompts that.
- **A slip in a declaration makes new people.** `areas Mill, Quay areas Mil table t where area: Mil protect p
  where area: Mill` is called safe. So is the same slip with a category's values `female` and `Female`, though
  areas that differ only in case are refused.
- **A withheld cell that can be worked out still exits with 0,** unless it's protected. The report warns of it,
  but a script that reads only the exit code won't know.

## 2027-01-08, at f7a83ef (a second look at the same code)

I found no wrong answer and no panic. Three more shapes of plan take minutes, none with a `keep` or a
`withhold`, and one that a ticket asked for is refused.

**Tried.** 1,500 random plans with 5 to 7 categories and 8 to 25 `impossible` statements, each shuffled three ways
over three files, against a model that lists every elementary group. The verdicts, identities, assumptions and
warnings agreed, and each suggestion was safe. Nearly 10,000 identities from four large tables held for random
counts. I timed about 100 plans with many protected groups, tables, statements or areas, or with scattered
districts. By hand: options, links, pipes, a closed output, the report piped back in, a file cut short, odd
names, `all` beside `total`, and a chain of 100,000 `define`s.

### Bugs, worst first

Times are from `stet build`, mostly with three runs at once on four cores. This script, shapes.py, writes the inputs.

```python
import itertools, random, sys
shape, n, *sizes = sys.argv[1], *map(int, sys.argv[2:])
r = random.Random(1)
def names(count): return [f"v{i}" for i in range(count)]
def declare(start, count): print(start, ", ".join(names(count)))
if shape == "scattered":
    for c, size in enumerate(sizes): declare(f"category c{c}:", size)
    print("table t", *(f"by c{c}: each, total" for c in range(len(sizes))))
    for i, cell in enumerate(r.sample(list(itertools.product(*map(names, sizes))), n)):
        print(f"protect p{i}", *(f"where c{c}: {v}" for c, v in enumerate(cell)))
if shape == "eight":
    declare("areas", n)
    for c, ages in enumerate("0-15 0-13 0-16 0-17 0-20 0-4 0-54 70+".split()):
        declare(f"category c{c}:", 3)
        print(f"impossible i{c} where age: {ages} where c{c}: v1")
    print("protect p where age: 90+ table t by area", *(f"where c{c}: v1" for c in range(8)))
if shape == "jobs":
    for c, size in [("job", n), ("industry", 20), ("school", 6)]: declare(f"category {c}:", size)
    for i in range(1, n):
        print(f"impossible x{i} where job: v{i} where industry:", " or ".join(r.sample(names(20), 8)))
        print(f"impossible y{i} where job: v{i} where age: 0-{r.randint(13, 25)}")
        if i % 3 == 1:
            print(f"impossible z{i} where job: v{i} where school:", " or ".join(names(r.randint(1, 4))))
    for i in range(1, 6): print(f"impossible s{i} where school: v{i} where age: 0-{10 + 2 * i}")
    print("table t by job: each, total by industry: each, total table u by job by age: 0-29, 30+")
    print("table w by industry by school by age: 0-84 step 5, 85+ protect p where age: 16-29 by job")
if shape == "local":
    declare("category sex: f, m protect p where age: 85+ by area by sex areas", n)
    for a in names(n): print(f"table t{a} where area: {a} by age: 0-84 step 5, 85+, total by sex")
```

1. **Protecting a tenth of a table's cells makes the suggestion take minutes.** README.md doesn't give this
   case: its slow tables have withheld or kept cells.
   - Input: `python3 shapes.py scattered 4000 33 33 34`. That's one table of 40,460 cells with each `total`
     last, and a `protect` for each of 4,000 scattered cells.
   - Right: the whole report in seconds. Hiding a table's small cells is the program's main job, and README.md
     says that 40,000 cells take a second or two.
   - Seen: the verdict in under a second, and no suggestion when I stopped it after 15 minutes. With about
     10,000 cells, `scattered 1000 9 9 9 9` took 205 seconds, and `scattered 1000 21 21 20` took 72.
     `scattered 100 9 9 9 9` and `scattered 1000 20 18 5 3` took under two.
2. **Two or three `impossible` statements for each occupation take minutes.** README.md warns that tying many
   categories together is costly, but these tie just three and age.
   - Input: `python3 shapes.py jobs 300`, which has 9,081 cells and 703 statements, and is within the size limit.
   - Right: the whole report in seconds. A like plan without the statements on `school` took 14.
   - Seen: 120 seconds, with nothing printed for the first 60. `jobs 100` took 20.
3. **A table for each area takes minutes.** README.md admits that many tables are slow, but gives only 10 seconds.
   - Input: `python3 shapes.py local 3000`, which has 3,000 tables of 38 cells. No two count the same person.
   - Right: the whole report in seconds, as README.md gives 20 seconds for 400,000 cells, and this has 114,000.
   - Seen: the verdict in a second, and the suggestion after 128. `local 1000` took 15.
4. **10,000 cells with eight statements can be refused as too large.** README.md admits this.
   - Input: `python3 shapes.py eight 10000`.
   - Right: "Safe", and exit code 0. The ticket "People who can't exist" says that 10,000 cells with eight
     statements, each on age and a different category, should take only seconds.
   - Seen: exit code 2, with "the plan's size is at least 10,000,415". With `--max-size 100000000` it's called
     safe in 10 seconds and 2.2 GB. That ticket also lets oversized plans be refused, so the owner may accept this.

### For the owner to decide

Each follows from the language's rules, so it isn't a bug, but each gives a "Safe" that could mislead.

- **A `#` inside a name silently drops the rest of its line.** This plan is called safe, since the area is read
  as `Ward` and both tables lose their ages. With `Ward1` and `Ward2` it reports `p = a - b`.

      areas Mill, Ward#1, Ward#2
      protect p where age: 16-17 where area: Ward#1
      table a where area: Ward#1 where age: 16+
      table b where area: Ward#1 where age: 18+

- **A total that's declared as a value makes new people.** `category sex: female, male, Total table t by sex
  withhold t[female] protect p where sex: female` is called safe, though a reader of the table would take
  `t[male]` from `t[Total]`. A list of values copied from a table's headings could well have one.
- **A file that's cut short is accepted if what's left can be read.** `protect p where age: 16-17 table a where
  age: 16+ table b where age: 18+` is called safe once it loses its last `+`.
