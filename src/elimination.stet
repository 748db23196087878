// Works out what some of a plan's cells give.
import random
import ./fractions { Fraction }
import ./matrix { Matrix, renumbered }
import ./span { Span }
import ./vectors { Vector }

// `numbers` has the number that each of the matrix's columns has in `known`, and the methods go by
// the matrix's own. `redundant` has the cells that the known ones already give.
pub data Elimination { numbers: List<Size>, known: Span, redundant: List<Size> }

// Takes the cells in the order given.
pub fn Elimination.new(matrix: Matrix, cells: [Size], take numbers: List<Size>) -> Elimination {
  var known = Span(matrix.column_count), redundant = List<Size>()
  for cell in cells {
    remainder = known.reduce(renumbered(matrix.cells[cell], numbers))
    if remainder.rest.is_empty() { redundant.push(cell) } else { known.add(cell, remainder) }
  }

  Elimination { numbers, known, redundant: redundant.sorted() }
}

// Says whether the known cells give this count.
pub fn Elimination.gives(self, count: Vector) -> Bool {
  @known.reduce(renumbered(count, @numbers)).rest.is_empty()
}

// Returns the multiples of known cells that add up to this count.
pub fn Elimination.solve(self, count: Vector) -> Vector? {
  @known.solve(renumbered(count, @numbers))
}

pub fn random_amounts(edit rng: random.Rng, count: Size) -> List<Fraction> {
  List.filled_by(count, _ => Fraction.whole(rng.below(1 << 40)))
}

// Picks at random among the changes to the columns that leave every known cell as it was. So a
// count that it changes is hidden, and that's far quicker to find than by reducing the count. It
// leaves a given hidden count unchanged at most once in 2^40 tries.
pub fn Elimination.unseen_change(self, edit rng: random.Rng) -> List<Fraction> {
  changes = @known.orthogonal(random_amounts(edit rng, @numbers.size))
  @numbers.map(number => changes[number])
}
