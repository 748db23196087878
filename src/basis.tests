import ./helpers { read_plan }
import ./matrix { RunningTotals }
import ./model
import ./vectors { Sum }

fn by_cell(plan: Plan) -> Matrix? {
  Basis.of(plan, RunningTotals(plan, plan.facts).matrix).map(basis => basis.matrix)
}

test "a table's basis is its inner cells, wherever its totals are written" {
  rows = each("each, total", "total, each", "a, all, b, c", "a or b, each")
  plan = read_plan("""
    areas a, b, c
    category sex: f, m
    table sexes by sex
    table t by area: {rows} by sex: {each("each, total", "total, each")}
    """)
  matrix = by_cell(plan) else panic("it's short")
  used = Set.of(matrix.cells.flat_map(cell => cell).map(entry => plan.cells[entry.index].name))
  expect used.keys().sorted() == ["t[a, f]", "t[a, m]", "t[b, f]", "t[b, m]", "t[c, f]", "t[c, m]"]
}

test "in the model, each count is rewritten as cells that add up to it" (seed: u64) {
  plan = read_plan(model.random_world(seed, has_impossibles: each(false, true)).text)
  totals = RunningTotals(plan, plan.facts).matrix
  matrix = by_cell(plan) else return
  for at, vector in matrix.cells + matrix.secrets {
    if vector == unit(plan.cells.size) { continue }
    var sum = Sum([])
    for entry in vector { sum.add(totals.cells[entry.index], entry.amount) }
    expect sum.drain() == (totals.cells + totals.secrets)[at]
  }
}

test "many long bands stay as running totals" {
  bands = List.filled_by(98, age => "0-{age + 1}").join(", ")
  years = "table years by age: 0-98 step 1"
  expect by_cell(read_plan("{years} {each("table", "protect")} sums by age: {bands}")) is none
}
