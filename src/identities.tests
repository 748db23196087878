import ./helpers { ages, cell, ruling_out }

fn identity(scale: Int, terms: [(Size, Int)]) -> Identity {
  Identity {
    scale: Integer.from_int(scale),
    terms: terms.map(((index, times)) => Term { cell: index, times: Integer.from_int(times) }),
  }
}

test "a true identity is accepted" {
  cells = [cell(ages(0, 18)), cell(ages(0, 16))]
  expect identity(1, [(0, 1), (1, -1)]).reveals(ages(16, 18), cells, ruling_out([]))
  expect identity(2, [(0, 2), (1, -2)]).reveals(ages(16, 18), cells, ruling_out([]))
}

test "a false or empty identity is rejected" {
  cells = [cell(ages(0, 18)), cell(ages(0, 16))]
  expect not identity(1, [(0, 1), (1, 1)]).reveals(ages(16, 18), cells, ruling_out([]))
  expect not identity(1, [(0, 1), (1, -1)]).reveals(ages(16, 19), cells, ruling_out([]))
  expect not identity(2, [(0, 1), (1, -1)]).reveals(ages(16, 18), cells, ruling_out([]))
  expect not identity(1, [(0, 1), (2, -1)]).reveals(ages(16, 18), cells, ruling_out([]))
  expect not identity(0, []).reveals(ages(16, 18), cells, ruling_out([]))
}

test "an identity that uses a withheld cell is rejected" {
  cells = [cell(ages(0, 18)), cell(ages(0, 16), is_withheld: true)]
  expect not identity(1, [(0, 1), (1, -1)]).reveals(ages(16, 18), cells, ruling_out([]))
}

test "an identity may rely on just the statements that it names, which have to be the plan's" {
  (cells, facts) = ([cell(ages(0, 18))], ruling_out([ages(0, 10), ages(10, 16)]))
  both = Identity { ..identity(1, [(0, 1)]), assumed: facts.statements }
  expect both.reveals(ages(16, 18), cells, facts)
  expect not Identity { ..both, assumed: facts.statements[..1] }.reveals(ages(16, 18), cells, facts)
  expect not both.reveals(ages(16, 18), cells, ruling_out([ages(0, 10)]))
}
