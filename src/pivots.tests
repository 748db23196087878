import ./helpers { sparse }
import ./span { Span }

type Small = Int where -2 <= it <= 2

// Returns the size of what's left of each vector, when they're added in the chosen order.
fn sizes_left(rows: [List<Int>], column_count: Size) -> List<Int> {
  chosen = choose(rows.map(row => sparse(row)), column_count)
  expect chosen.vectors.sorted() == List.filled_by(rows.size, at => Size(at))
  expect chosen.columns.sorted() == List.filled_by(column_count, at => Size(at))

  var span = Span(column_count), sizes = List<Int>()
  for at in chosen.vectors {
    remainder = span.reduce(sparse(chosen.columns.reversed().map(column => rows[at][column])))
    sizes.push(remainder.rest.size)
    if not remainder.rest.is_empty() { span.add(at, remainder) }
  }

  sizes
}

test "a long vector goes last, so that it doesn't lengthen the others" {
  expect sizes_left([[1, 1, 1, 1], [1, 0, 0, 1], [0, 1, 0, 1], [0, 0, 1, 1]], 4) == [2, 2, 2, 1]
}

test "every vector and column is chosen once, and redundant vectors go last" (
  rows: List<[Small; 5]>,
) {
  sizes = sizes_left(rows.map(row => List.filled_by(5, at => Int(row[at]))), 5)
  expect sizes.map(size => size == 0).is_sorted()
}

test "a vector that the prime divides is still chosen" {
  expect sizes_left([[prime, prime], [1, 1 + prime]], 2) == [2, 1]
}
