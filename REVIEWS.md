# Reviews

## 2027-01-08, at 674db86 (after `keep`)

I found no wrong answer and no panic. Three shapes of plan are far too slow.

**Tried.** 10,000 random small plans, with keeps, withholds, subtotals and `impossible` statements, against a
separate model that lists every elementary group. The verdicts, identities, assumptions, warnings and
suggestions all agreed, no suggested cell was kept or spare, and each suggestion was safe once pasted back.
By hand: mistakes in a `keep`, names that resemble it, a cell both kept and withheld in either order, huge
ages and steps, a file given twice, a folder and a full disk. I timed about 100 plans of 10,000 cells or so.

### Bugs, worst first

Times are from `stet build`, with up to four runs at once on four cores. This script, plan.py, writes the
first two inputs. Each letter of a table's name is a `by` with a total.

```python
import itertools as i, random, sys
word, count, seed, *tables = sys.argv[1:]
size = dict(a=6, b=6, c=6, d=5, e=4, f=8)
rows = {c: [f"v{n}" for n in range(size[c])] for c in sorted(set("".join(tables)))}
for c in rows: print(f"category {c}:", ", ".join(rows[c]))
print("protect p", *(f"where {c}: v0" for c in tables[0]))
cells = []
for t in tables:
    print("table", t, *(f"by {c}: each, total" for c in t))
    cells += [f"{t}[{', '.join(x)}]" for x in i.product(*(rows[c] + ["total"] for c in t))]
for cell in random.Random(int(seed)).sample(cells[1:], int(count)): print(word, cell)
```

1. **One table with five totaled `by`s and 5,000 scattered keeps takes minutes.** README.md admits this.
   - Input: `python3 plan.py keep 5000 1 abcde`, which has 10,290 cells.
   - Right: the whole report in seconds, as the ticket asks for 10,000 cells with 5,000 `keep` lines.
   - Seen: 250 seconds, against under one with no keeps. Four similar plans were still running when I
     stopped them at 90 seconds. So was one of area, age, sex, tenure and marital status, with 4,000 keeps.
2. **Several overlapping tables with four totaled `by`s take about 40 seconds.** README.md doesn't give
   this case: its slow case is one table, and it says up to 8 seconds for four `by`s.
   - Input: `python3 plan.py keep 5000 1 aedb aedf aebf adbf edbf`, which has 10,101 cells.
   - Right: the whole report in seconds, by the same line of the ticket.
   - Seen: 35 to 43 seconds with seeds 1 to 4, each ending in "No withholding can make this plan safe".
     Three other draws for tables of the same shape took 19, 43 and 72 seconds. With 4,500 keeps it takes one.
3. **Writing `total` first turns seconds into minutes.** README.md admits this too. It needs no `keep`.
   - Input: categories `a`, `b` and `c` with 33, 33 and 34 values, `table t by a: total, each by b: total, each
     by c: total, each`, a `protect` of its first inner cell, and 4,000 of its 40,460 cells withheld at random.
   - Right: about the time of the same cells written as `each, total`, which took 18 seconds.
   - Seen: 380 seconds.

### For the owner to decide

README.md or NOTES.md names each of these, so they aren't bugs. I tried them, and each could hurt a user.

- **One group that can't be saved stops the suggestion for all.** `areas A, B table t by area protect p by area
  keep t[A]` blames `t[A]`, but doesn't suggest withholding `t[B]`, which would save `p[B]`. If a kept figure
  has already gone out, the only way to get a suggestion is to drop its `keep` or its group's protection. This
  is NOTES.md's open question.
- **Ending ages at 120 hides a disclosure.** `table a where age: 0-120 table b where age: 0-89 protect p where
  age: 90+` is called safe, though in any real census `p = a - b`. Adding `impossible old where age: 121+`
  gets it reported, but nothing prompts that.
- **A slip in a declaration makes new people.** `areas Mill, Quay areas Mil table t where area: Mil protect p
  where area: Mill` is called safe. So is the same slip with a category's values `female` and `Female`, though
  areas that differ only in case are refused.
- **A withheld cell that can be worked out still exits with 0,** unless it's protected. The report warns of it,
  but a script that reads only the exit code won't know.
