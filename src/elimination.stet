// Works out what some of a plan's cells give.
import ./matrix { Matrix }
import ./pivots
import ./span { Span }

// `known` goes by the columns of `matrix`, which may have been put in a new order. `redundant` has
// the cells that the known ones already give.
pub data Elimination { matrix: Matrix, known: Span, redundant: List<Size> }

// Of cells that would do equally well, it uses the earlier ones.
pub fn Elimination.new(take given: Matrix, cells: [Size]) -> Elimination {
  var matrix = given, order = copy cells

  // The columns of running totals are already in an order that suits them.
  if matrix.is_by_cell {
    chosen = pivots.choose(cells.map(cell => matrix.cells[cell]), matrix.column_count)
    matrix.reorder(chosen.columns)
    order = chosen.vectors.map(at => cells[at])
  }

  var known = Span(matrix.column_count), redundant = List<Size>()
  for cell in order {
    remainder = known.reduce(matrix.cells[cell])
    if remainder.rest.is_empty() { redundant.push(cell) } else { known.add(cell, remainder) }
  }

  Elimination { matrix, known, redundant: redundant.sorted() }
}
