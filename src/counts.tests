import ./helpers { counts_each_way, read_plan }

fn plan_withholding(count: Size) -> Plan {
  plan = read_plan("table t by age: 0-99 step 1, 100+, total protect p")
  plan.withholding(List.filled_by(count, at => Size(at)))
}

// The form can change which identity is printed, so it mustn't depend on the work before it.
test "an audit uses a basis just if 100 cells are withheld, whether or not a search built one" {
  earlier = counts_each_way(plan_withholding(0))
  (few, many) = (plan_withholding(99), plan_withholding(100))
  expect earlier.for_audit(few) == Counts(few)
  expect earlier.for_audit(many) == Counts(many).by_cell(many)
  expect earlier.for_audit(many).form is :by_cell(_)
}
