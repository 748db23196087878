import ./helpers { read_plan }
import ./syntax
import ./values

const two_tables = """
  areas a, b, c
  category sex: f, m
  table everyone
  table adults where age: 18+ by area: a, b or c by sex: each, total

  """

fn withheld_by(line: Str) -> List<Text> {
  read_plan(two_tables + line).cells.filter(cell => cell.is_withheld).map(cell => cell.name)
}

fn mistake_in(line: Str) -> Text {
  _ = read_plan(two_tables + line) catch e { return "{e.place.column}: {e.message}" }
  "no mistake"
}

test "a table has a cell for each combination of its rows" {
  cells = read_plan(two_tables).cells
  expect cells.map(cell => cell.name).join(" ")
    == "everyone adults[a, f] adults[a, m] adults[a, total] "
      + "adults[b or c, f] adults[b or c, m] adults[b or c, total]"
  expect cells.map(cell => cell.total_rank) == [0, 0, 0, 1, 0, 0, 1]
  expect cells[0].group == groups.everyone(3)
  expect cells[4].group.sides == [values.range(1, none), values.range(18, none), values.range(0, 1)]
}

test "a `protect` with a `by` protects each combination" {
  secrets = read_plan(two_tables + "protect oldest where age: 100+ by sex").secrets
  expect secrets.map(secret => secret.name) == ["oldest[f]", "oldest[m]"]
  expect secrets[1].group.sides == [values.all(), values.range(100, none), values.range(1, none)]
}

test "any cell can be withheld by the name that it's printed with" {
  for cell in read_plan(two_tables).cells {
    expect withheld_by("withhold {cell.name}") == [cell.name]
  }
}

test "a star withholds every row, including the total" {
  expect withheld_by("withhold adults[a, *]")
    == ["adults[a, f]", "adults[a, m]", "adults[a, total]"]
  expect withheld_by("withhold adults[*, m]") == ["adults[a, m]", "adults[b or c, m]"]
}

test "a withholding has to name cells that exist" {
  expect mistake_in("withhold adult[a, f]") == "10: unknown table `adult`"
  expect mistake_in("withhold adults[b, f]") == "17: `adults` has no area row `b`"
  expect mistake_in("withhold adults[a]")
    == "10: a cell of this table is written as adults[area, sex]"
  expect mistake_in("withhold everyone[a]") == "10: a cell of this table is written as everyone"
}

test "mistakes in a table or a protected group are refused" {
  expect mistake_in("protect adults") == "9: `adults` is already declared, at plan:4"
  expect mistake_in("table t by sex by sex") == "19: there is already a `by sex`"
  expect mistake_in("protect p where sex: f where sex: m") == "30: there is already a `where sex`"
  expect mistake_in("protect p where sex: x") == "22: unknown sex `x`"
  expect mistake_in("list sex unused = f, x") == "22: unknown sex `x`"
  expect read_plan("table t by area") fails syntax.Mistake { message: "no areas are declared", .. }
}
