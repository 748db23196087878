import ./helpers { sparse }

type Small = Int where -3 <= it <= 3
type Dense = [Small; 5]

fn span_of(known: [Vector], column_count: Size) -> Span {
  var span = Span(column_count)
  for source, vector in known {
    remainder = span.reduce(vector)
    if not remainder.rest.is_empty() { span.add(source, remainder) }
  }

  span
}

fn combine(known: [Vector], multiples: Vector) -> Vector {
  var sum = Sum([])
  for multiple in multiples { sum.add(known[multiple.index], multiple.amount) }
  sum.drain()
}

test "three pairs give each of their members, in halves" {
  span = span_of([sparse([1, 1, 0]), sparse([0, 1, 1]), sparse([1, 0, 1])], 3)
  expect span.solve(sparse([2, 0, 0])) == sparse([1, -1, 1])
}

test "two pairs don't give a member" {
  span = span_of([sparse([1, 1, 0]), sparse([0, 1, 1])], 3)
  expect span.solve(sparse([1, 0, 0])) is none
}

test "any combination of known vectors is found" (rows: List<(Dense, Small)>) {
  known = rows.map(row => sparse(row.0.map(amount => Int(amount))))
  target = combine(known, sparse(rows.map(row => Int(row.1))))
  expect span_of(known, 5).solve(target).map(multiples => combine(known, multiples)) == target
}

test "the orthogonal vector cancels every known one" (rows: [Dense; 3], free: Dense) {
  known = rows.map(row => sparse(row.map(amount => Int(amount))))
  amounts = span_of(known, 5).orthogonal(free.map(amount => Fraction.whole(amount)))
  for vector in known { expect vectors.dot(vector, amounts).is_zero() }
}

test "amounts are found that have any possible products" (
  rows: [Dense; 4],
  one: Dense,
  free: Dense,
) {
  known = rows.map(row => sparse(row.map(amount => Int(amount))))
  products = known.map(vector => vectors.dot(vector, one.map(amount => Fraction.whole(amount))))
  amounts =
    span_of(known, 5).with_products(at => products[at], free.map(amount => Fraction.whole(amount)))
  expect known.map(vector => vectors.dot(vector, amounts)) == products
}
