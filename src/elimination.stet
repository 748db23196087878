// Works out what some of a plan's cells give.
import random
import ./fractions { Fraction }
import ./matrix { Matrix }
import ./pivots
import ./span { Span }

// `known` goes by the columns of `matrix`, which may have been put in a new order. `redundant` has
// the cells that the known ones already give.
pub data Elimination { matrix: Matrix, known: Span, redundant: List<Size> }

// Of cells that would do equally well, it uses the earlier ones.
pub fn Elimination.new(take given: Matrix, cells: [Size]) -> Elimination {
  var matrix = given, order = copy cells

  // The columns of running totals are already in an order that suits them.
  if matrix.is_by_cell {
    chosen = pivots.choose(cells.map(cell => matrix.cells[cell]), matrix.column_count)
    matrix.reorder(chosen.columns)
    order = chosen.vectors.map(at => cells[at])
  }

  var known = Span(matrix.column_count), redundant = List<Size>()
  for cell in order {
    remainder = known.reduce(matrix.cells[cell])
    if remainder.rest.is_empty() { redundant.push(cell) } else { known.add(cell, remainder) }
  }

  Elimination { matrix, known, redundant: redundant.sorted() }
}

pub fn random_amounts(edit rng: random.Rng, count: Size) -> List<Fraction> {
  List.filled_by(count, _ => Fraction.whole(rng.below(1 << 40)))
}

// Picks at random among the changes to the columns that leave every known cell as it was. So a
// count that it changes is hidden, and that's far quicker to find than by reducing the count. It
// leaves a given hidden count unchanged at most once in 2^40 tries.
pub fn Elimination.unseen_change(self, edit rng: random.Rng) -> List<Fraction> {
  @known.orthogonal(random_amounts(edit rng, @matrix.column_count))
}
