type Small = Int where 0 <= it <= 7

// The last of the eight values stands for all the larger ones too.
fn set_of(members: [Small]) -> Values {
  union(members.map(member => range(member, if member < 7 { member + 1 } else { none })))
}

test "a range has its first value, and not its end" {
  expect [4, 5, 9, 10].map(value => range(5, 10).has(value)) == [false, true, true, false]
  expect range(85, none).has(1_000_000)
  expect range(0, none) == all()
}

test "ranges that touch are joined" {
  expect union([range(5, 10), range(10, none), range(0, 5)]) == all()
  expect union([]).is_empty()
}

test "sets behave like lists of their members" (a: List<Small>, b: List<Small>) {
  (left, right) = (set_of(a), set_of(b))
  for value in 0..8 { expect left.has(value) == a.has(value) }
  expect union([left, right]) == set_of(a + b)
  expect left.intersection(right) == set_of(a.filter(member => b.has(member)))
  expect left.overlaps(right) == a.any(member => b.has(member))
  expect left.has_all(right) == b.all(member => a.has(member))
}
