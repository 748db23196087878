import ./helpers { ages, cell }

fn shift(amounts: [(Size, Int)]) -> Shift {
  var by_point = Map<Point, Integer>()
  for (age, amount) in amounts { by_point[[age]] = Integer.from_int(amount) }
  Shift { dimension_count: 1, amounts: by_point }
}

test "a birthday is invisible unless a published cell ends there" {
  turns_sixteen = shift([(16, 1)])
  expect turns_sixteen.changes(ages(16, 18))
  expect not turns_sixteen.changes(ages(15, 17))
  expect turns_sixteen.is_invisible([cell(ages(0, 18)), cell(ages(0, 16), is_withheld: true)])
  expect not turns_sixteen.is_invisible([cell(ages(0, 18)), cell(ages(0, 16))])
}
