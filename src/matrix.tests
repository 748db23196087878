import ./helpers { read_plan }

type ValueCount = Int where 1 <= it <= 3
type ValueCounts = List<ValueCount> where it.size <= 5

// Each cell that shares its lead has to be reduced, and that work multiplies with every `by`.
test "the cells of a table with no totals need no elimination" (value_counts: ValueCounts) {
  bands = each("all", "0-14 step 5", "0-9 step 5, 10+", "0-4, 0-9, 0-14", "10-14, 5-14, 0-14")
  var layout = "table t by age: {bands}", categories = ""
  for index, count in value_counts {
    layout.add(" by c{index}")
    categories.add(" category c{index}: {List.filled_by(count, n => "v{n}").join(", ")}")
  }

  plan = read_plan(layout + categories)
  cells = RunningTotals(plan, plan.facts).matrix.cells
  expect Set.of(cells.map(cell => cell[0].index)).size == cells.size
}
