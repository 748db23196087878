import unicode
import ./groups { Group }
import ./helpers { parse, read_plan }
import ./model { Count }
import ./syntax { Layout }
import ./values

const two_tables = """
  areas a, b, c
  category sex: f, m
  table everyone
  table adults where age: 18+ by area: a, b or c by sex: each, total

  """

fn withheld_by(line: Str) -> List<Text> {
  read_plan(two_tables + line).cells.filter(cell => cell.is_withheld).map(cell => cell.name)
}

fn mistake_in(line: Str) -> Text {
  _ = read_plan(two_tables + line) catch e { return "{e.place.column}: {e.message}" }
  "no mistake"
}

test "a table has a cell for each combination of its rows" {
  cells = read_plan(two_tables).cells
  expect cells.map(cell => cell.name).join(" ")
    == "everyone adults[a, f] adults[a, m] adults[a, total] "
      + "adults[b or c, f] adults[b or c, m] adults[b or c, total]"
  expect cells.map(cell => cell.total_rank) == [0, 0, 0, 1, 0, 0, 1]
  expect cells[0].group == groups.everyone(3)
  expect cells[4].group.sides == [values.range(1, none), values.range(18, none), values.range(0, 1)]
}

test "a `protect` with a `by` protects each combination" {
  secrets = read_plan(two_tables + "protect oldest where age: 100+ by sex").secrets
  expect secrets.map(secret => secret.name) == ["oldest[f]", "oldest[m]"]
  expect secrets[1].group.sides == [values.all(), values.range(100, none), values.range(1, none)]
}

test "any cell can be withheld by the name that it's printed with" {
  for cell in read_plan(two_tables).cells {
    expect withheld_by("withhold {cell.name}") == [cell.name]
  }
}

test "a star withholds every row, including the total" {
  expect withheld_by("withhold adults[a, *]")
    == ["adults[a, f]", "adults[a, m]", "adults[a, total]"]
  expect withheld_by("withhold adults[*, m]") == ["adults[a, m]", "adults[b or c, m]"]
}

test "a withholding has to name cells that exist" {
  expect mistake_in("withhold adult[a, f]") == "10: unknown table `adult`"
  expect mistake_in("withhold adults[b, f]") == "17: `adults` has no area row `b`"
  expect mistake_in("withhold adults[a]")
    == "10: a cell of this table is written as adults[area, sex]"
  expect mistake_in("withhold everyone[a]") == "10: a cell of this table is written as everyone"
}

fn kept_by(line: Str) -> List<Text> {
  read_plan(two_tables + line).cells.filter(cell => cell.is_kept).map(cell => cell.name)
}

test "a `keep` names the cells that a `withhold` would, and may name them twice" {
  cells = each("everyone", "adults[b or c, total]", "adults[a, *]", "adults[*, *]")
  expect kept_by("keep {cells}") == withheld_by("withhold {cells}")
  expect kept_by("keep {cells} keep {cells}") == kept_by("keep {cells}")
  expect withheld_by("keep {cells}") == [] and kept_by("withhold {cells}") == []
}

test "a `keep` has the mistakes that a `withhold` does" {
  cells = each("adult[a, f]", "adults[c or b, f]", "adults[a]", "adults", "everyone[a]", "adults[a")
  expect mistake_in("keep     {cells}") == mistake_in("withhold {cells}")
  expect mistake_in("keep {cells}") != "no mistake"
}

test "mistakes in a table or a protected group are refused" {
  expect mistake_in("protect adults") == "9: `adults` is already declared, at plan:4"
  expect mistake_in("table t by sex by sex") == "19: there is already a `by sex`"
  expect mistake_in("protect p where sex: f where sex: m") == "30: there is already a `where sex`"
  expect mistake_in("protect p where sex: x") == "22: unknown sex `x`"
  expect mistake_in("list sex unused = f, x") == "22: unknown sex `x`"
  expect read_plan("table t by area") fails syntax.Mistake { message: "no areas are declared", .. }
}

test "an `impossible` has the mistakes that a table can, and changes no row or total" {
  expect mistake_in("impossible adults where sex: f")
    == "12: `adults` is already declared, at plan:4"
  expect mistake_in("impossible x where sex: f where sex: m")
    == "33: there is already a `where sex`"
  expect mistake_in("impossible x where sex: f table t by sex: f, m") == "no mistake"
  expect mistake_in("impossible x where sex: f table t by sex: m, total")
    .starts_with("46: the other rows leave")
}

test "a `protect` that nobody could be in is refused, with just the statements that rule it out" {
  facts = "impossible x where sex: f impossible y where area: a impossible z where sex: m"
  message = "9: `p` has nobody to protect, as it's ruled out by x (plan:5), z (plan:5)"
  expect mistake_in("protect p where age: 5 by area {facts} where age: 0-9") == message

  // These leave nobody at all.
  expect mistake_in("protect p {facts}") == message
}

test "tables and protected groups may differ only in case" {
  expect mistake_in("table Adults protect ADULTS") == "no mistake"
}

test "nothing can be declared twice, however Unicode spells its name" {
  declaration =
    each("areas @", "category @: x", "define area @ = a", "list age @ = 5", "table @", "protect @")

  for code in 0..=0xFFFF {
    c = Char.of(u32(code)) else continue
    (name, other) = ("x{c}", unicode.nfkd("x{c}"))
    if name == other { continue }
    twice = "{declaration.replace("@", name)} {declaration.replace("@", other)}"
    expect (twice, mistake_in(twice)) != (twice, "no mistake")
  }
}

// Returns the number that the program uses for each of the model's kinds of person, in each
// dimension. A band of ages is represented by its first.
fn numbering(statements: Statements) -> List<List<Size>> {
  Vocabulary(statements).dimensions.map(dimension => {
    model.values_by_kind(dimension.name).map(name => {
      if not dimension.is_age() {
        return dimension.value_names.find(name) else panic("no {name}")
      }

      Size(name.cut('-').0.trim_suffix("+").to_int() else panic("not an age: {name}"))
    })
  })
}

fn kinds_in(group: Group, numbers: [List<Size>]) -> List<Int> {
  var kinds = List.filled(numbers[0].size, 1)
  for dimension, side in group.sides {
    // Otherwise the group would tell apart two people whom the model takes to be alike.
    expect side.flips.all(flip => numbers[dimension].has(flip))
    for kind, number in numbers[dimension] {
      if not side.has(number) { kinds[kind] = 0 }
    }
  }

  kinds
}

// A wrong cell often leaves the verdict as it was, so this looks at the cells themselves.
test "each cell and protected group counts the same people as in the model" (seed: u64) {
  world = model.random_world(seed, has_impossibles: each(false, true)).with_keeps(seed)
  statements = parse(world.text)
  (plan, numbers) = (plan_of(statements), numbering(statements))
  expect world.cells == plan.cells.map(cell => {
    Count {
      name: cell.name,
      kinds: kinds_in(cell.group, numbers),
      is_withheld: cell.is_withheld,
      is_kept: cell.is_kept,
    }
  })

  expect world.left_out.map(count => count.kinds)
    == plan.left_out.flat_map(own => own.groups).map(group => kinds_in(group, numbers))
  expect world.secrets == plan.secrets.map(secret => Count {
    name: secret.name,
    kinds: kinds_in(secret.group, numbers),
  })
}

// Says whether a table has a `where` and a `by` for the same dimension.
fn narrows_a_breakdown(layout: Layout) -> Bool {
  layout.conditions.any(condition => {
    layout.breakdowns.any(breakdown => breakdown.dimension.text == condition.dimension.text)
  })
}

test "the model's worlds use the whole language" {
  worlds = List.filled_by(50, seed => model.random_world(u64(seed)))
  expect worlds.count(world => world.files.size >= 3) >= 10

  texts = worlds.map(world => world.text)
  for part in ["define ", "list ", " step ", "*", " each", " total", " all", " or ", "= n0"] {
    expect texts.count(text => text.contains(part)) >= 10
  }

  expect texts.count(text => parse(text).tables.any(narrows_a_breakdown)) >= 10
}

test "the open band that's offered for a `step` replaces its last band" {
  expect mistake_in("table t by age: 0-119 step 5")
    .starts_with("17: the plan's ages end at 119, so")
  expect mistake_in("table t by age: 0-119 step 5").contains("`115+` in place of `115-119`")
  expect mistake_in("table t by age: 0-114 step 5, 115+") == "no mistake"
}
