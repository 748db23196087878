// Chooses an order of elimination that keeps the vectors short, and so the fractions small.
//
// It rehearses the elimination modulo a prime. Each step takes the shortest vector that's left, and
// the column of it that the fewest others have. A poor choice only costs time.
import ./residues { Residue, prime }
import ./vectors { Vector }

// `vectors` has the positions of all the vectors, in the order to add them to a Span. `columns` has
// all the columns, from the one that should be highest.
pub data Pivots { vectors: List<Size>, columns: List<Size> }

// A row of the rehearsal. Its columns have no order yet, and an amount of zero is left out.
type AmountsByColumn = Map<Size, Residue>

// The rows that haven't been taken, and which of them have each column. The queue has each row's
// size and position, along with sizes that it no longer has.
type Rehearsal { rows: List<AmountsByColumn>, users: List<Set<Size>>, queue: Heap<(Size, Size)> }

fn is_before(a: (Size, Size), b: (Size, Size)) -> Bool { a < b }

fn Rehearsal.new(take rows: List<AmountsByColumn>, column_count: Size) -> Rehearsal {
  var users = List.filled(column_count, Set<Size>()), queue = Heap<(Size, Size)>()
  for at, row in rows {
    for column, _ in row { users[column].add(at) }
    if not row.is_empty() { queue.push((row.size, at), is_before) }
  }

  Rehearsal { rows, users, queue }
}

fn Rehearsal.take_shortest(edit self) -> (Size, AmountsByColumn)? {
  loop {
    (size, at) = try @queue.pop(is_before)
    if size != @rows[at].size { continue }
    for column, _ in @rows[at] { _ = @users[column].swap_remove(at) }
    return (at, replace(edit @rows[at], Map()))
  }
}

// Subtracts multiples of a row that has been taken, until no other has the pivot's column.
fn Rehearsal.clear_column(edit self, taken: AmountsByColumn, pivot: Size) {
  scale = residues.inverse(taken[pivot])
  for at in @users[pivot].keys() {
    edit row = @rows[at]
    factor = prime - row[pivot] * scale % prime
    for column, amount in taken {
      before = row.get(column) else 0
      after = (before + amount * factor) % prime
      if after == 0 {
        _ = row.swap_remove(column)
        _ = @users[column].swap_remove(at)
      } else {
        row[column] = after
        if before == 0 { @users[column].add(at) }
      }
    }

    if not row.is_empty() { @queue.push((row.size, at), is_before) }
  }
}

fn row_of(vector: Vector, without: Set<Size>) -> AmountsByColumn {
  var row = Map<Size, Residue>()
  for entry in vector {
    amount = residues.of(entry.amount)
    if amount != 0 and not without.has(entry.index) { row[entry.index] = amount }
  }

  row
}

// Of vectors that are equally short, the earlier is taken first.
pub fn choose(vectors: [Vector], column_count: Size) -> Pivots {
  // Most vectors usually have one entry, and need no rehearsal.
  var order = Set<Size>(), columns = Set<Size>()
  for at, vector in vectors {
    if vector is [only] and columns.add(only.index) { order.add(at) }
  }

  var rehearsal = Rehearsal(vectors.map(vector => row_of(vector, without: columns)), column_count)
  for column, users in rehearsal.users {
    if users.is_empty() { columns.add(column) }
  }

  while rehearsal.take_shortest() is some((at, row)) {
    pivot = row.keys().min_by(column => rehearsal.users[column].size) else panic("it's queued")
    rehearsal.clear_column(row, pivot)
    order.add(at)
    columns.add(pivot)

    // `Span.reduce` stops at a column that no row leads with, so those go as high as they can.
    for column, _ in row {
      if rehearsal.users[column].is_empty() { columns.add(column) }
    }
  }

  // The rest seem to be redundant.
  for at in 0..vectors.size { order.add(at) }
  Pivots { vectors: order.keys(), columns: columns.keys() }
}
