import ./helpers { ages, cell, ruling_out }

fn shift(amounts: [(Size, Int)]) -> Shift {
  var by_point = Map<Point, Integer>()
  for (age, amount) in amounts { by_point[[age]] = Integer.from_int(amount) }
  Shift { dimension_count: 1, amounts: by_point }
}

test "a birthday is invisible unless a published cell ends there" {
  (turns_sixteen, facts) = (shift([(16, 1)]), ruling_out([]))
  expect turns_sixteen.changes(ages(16, 18), facts)
  expect not turns_sixteen.changes(ages(15, 17), facts)
  expect turns_sixteen.is_invisible(
    [cell(ages(0, 18)), cell(ages(0, 16), is_withheld: true)],
    facts,
  )
  expect not turns_sixteen.is_invisible([cell(ages(0, 18)), cell(ages(0, 16))], facts)
}

test "nobody turns sixteen if nobody is younger" {
  expect not shift([(16, 1)]).changes(ages(16, 18), ruling_out([ages(0, 16)]))
}
