import ./values

fn ages(first: Size, end: Size?) -> Group { Group { sides: [values.range(first, end)] } }

fn cell(group: Group, is_withheld: Bool = false) -> Cell {
  Cell { name: "", table_index: 0, group, total_rank: 0, is_withheld }
}

fn identity(scale: Int, terms: [(Size, Int)]) -> Identity {
  Identity {
    scale: Integer.from_int(scale),
    terms: terms.map(((index, times)) => Term { cell: index, times: Integer.from_int(times) }),
  }
}

fn shift(amounts: [(Size, Int)]) -> Shift {
  var by_point = Map<Point, Integer>()
  for (age, amount) in amounts { by_point[[age]] = Integer.from_int(amount) }
  Shift { amounts: by_point }
}

test "a true identity is accepted" {
  cells = [cell(ages(0, 18)), cell(ages(0, 16))]
  expect identity(1, [(0, 1), (1, -1)]).reveals(ages(16, 18), cells)
  expect identity(2, [(0, 2), (1, -2)]).reveals(ages(16, 18), cells)
}

test "a false or empty identity is rejected" {
  cells = [cell(ages(0, 18)), cell(ages(0, 16))]
  expect not identity(1, [(0, 1), (1, 1)]).reveals(ages(16, 18), cells)
  expect not identity(1, [(0, 1), (1, -1)]).reveals(ages(16, 19), cells)
  expect not identity(2, [(0, 1), (1, -1)]).reveals(ages(16, 18), cells)
  expect not identity(1, [(0, 1), (2, -1)]).reveals(ages(16, 18), cells)
  expect not identity(0, []).reveals(ages(16, 18), cells)
}

test "an identity that uses a withheld cell is rejected" {
  cells = [cell(ages(0, 18)), cell(ages(0, 16), is_withheld: true)]
  expect not identity(1, [(0, 1), (1, -1)]).reveals(ages(16, 18), cells)
}

test "a birthday is invisible unless a published cell ends there" {
  turns_sixteen = shift([(16, 1)])
  expect turns_sixteen.changes(ages(16, 18))
  expect not turns_sixteen.changes(ages(15, 17))
  expect turns_sixteen.is_invisible([cell(ages(0, 18)), cell(ages(0, 16), is_withheld: true)])
  expect not turns_sixteen.is_invisible([cell(ages(0, 18)), cell(ages(0, 16))])
}
