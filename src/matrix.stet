// A plan's counts as vectors.
import ./facts { Facts }
import ./groups { Corner, Group, Point }
import ./plan { Plan }
import ./span { Span }
import ./vectors { Entry, Vector }

// `cells` and `secrets` are in the plan's order. counts.stet chooses what the columns stand for.
pub data Matrix { column_count: Size, cells: List<Vector>, secrets: List<Vector> }

// A matrix with a column for each running total that any count needs, and the point of each.
pub data RunningTotals { matrix: Matrix, points: List<Point> }

// Gives each point that hasn't been seen yet the next free column.
fn entries_of(corners: [Corner], edit columns: Map<Point, Size>) -> List<Entry> {
  var entries = List<Entry>()
  for corner in corners {
    next_column = columns.size
    entries.push(Entry {
      index: columns.get_or_insert(corner.point, next_column),
      amount: :whole(if corner.is_added { 1 } else { -1 }),
    })
  }

  entries
}

// Two sums of counts get the same vector just if they're the same whenever these facts hold.
pub fn RunningTotals.new(plan: Plan, facts: Facts) -> RunningTotals {
  var columns = Map<Point, Size>()
  cells = plan.cells.map(cell => entries_of(facts.corners(cell.group), edit columns))
  secrets = plan.secrets.map(secret => entries_of(facts.corners(secret.group), edit columns))
  arranged(columns, cells, secrets)
}

fn arranged(
  columns: Map<Point, Size>,
  take cells: List<List<Entry>>,
  take secrets: List<List<Entry>>,
) -> RunningTotals {
  // A cell leads with the corner that the fewest cells share, or the lowest of those. So a table's
  // cells mostly lead with different columns, and need little elimination.
  var sharers = List.filled(columns.size, 0)
  for entries in cells {
    for entry in entries { sharers[entry.index] += 1 }
  }

  var points = columns.keys().sorted()
  points.sort_by_int(point => sharers[columns[point]])

  numbers = numbering(points.map(point => columns[point]))
  var matrix = Matrix { column_count: points.size, cells, secrets }
  for edit cell in matrix.cells { cell = vectors.of(renumbered(cell, numbers)) }
  for edit secret in matrix.secrets { secret = vectors.of(renumbered(secret, numbers)) }
  RunningTotals { matrix, points: points.reversed() }
}

// Returns a new number for each column. `columns` has them all, from the one that should be
// highest.
pub fn numbering(columns: [Size]) -> List<Size> {
  var numbers = List.filled(columns.size, Size(0))
  for at, column in columns { numbers[column] = columns.size - 1 - at }
  numbers
}

// The numbering that leaves each column where it is.
pub fn Matrix.own_numbers(self) -> List<Size> { List.filled_by(@column_count, at => Size(at)) }

// This doesn't sort the entries by their new numbers.
pub fn renumbered(entries: [Entry], numbers: [Size]) -> List<Entry> {
  entries.map(entry => Entry { index: numbers[entry.index], amount: entry.amount })
}

// Says whether some multiples of the parts' counts always add up to the whole's.
pub fn is_combination(whole: Group, parts: [Group]) -> Bool {
  var columns = Map<Point, Size>()
  cells = parts.map(part => entries_of(part.corners(), edit columns))
  target = entries_of(whole.corners(), edit columns)
  matrix = arranged(columns, cells, [target]).matrix

  var known = Span(matrix.column_count)
  for index, cell in matrix.cells {
    remainder = known.reduce(cell)
    if not remainder.rest.is_empty() { known.add(index, remainder) }
  }

  known.reduce(matrix.secrets[0]).rest.is_empty()
}
