// Makes a sum of cells shorter, so that a person can check it.
//
// Elimination finds some way to make a count, which may add up a hundred cells though their total
// is published too. Any multiple of a relation, such as "the cells minus their total", can be added
// to it without changing what it counts.
import ./fractions { Fraction }
import ./vectors { Entry, Vector }

// Sums of published cells that are always zero.
pub type Relations { sums: List<Vector>, by_cell: List<List<Size>> }

type Multiples = Map<Size, Fraction>

pub fn Relations.new(cell_count: Size) -> Relations {
  Relations { sums: [], by_cell: List.filled(cell_count, List<Size>()) }
}

pub fn Relations.add(edit self, take sum: Vector) {
  for entry in sum { @by_cell[entry.index].push(@sums.size) }
  @sums.push(sum)
}

// Returns the multiple of a relation that would cancel the most terms, and how many fewer terms
// there would then be.
fn best_multiple(relation: Vector, multiples: Multiples) -> (Fraction, Int) {
  var cancelled = Map<Fraction, Int>(), added = 0
  for entry in relation {
    match multiples.get(entry.index) {
      some(amount) => cancelled.increment(amount.over(entry.amount).negated())
      none => added += 1
    }
  }

  best = cancelled.entry_list().max_by(entry => entry.value) else return (fractions.zero, 0)
  (best.key, best.value - added)
}

// Returns the relations that would save terms, with the greatest saving first.
fn Relations.helpful(self, multiples: Multiples) -> List<Size> {
  var shared = Map<Size, Int>()
  for cell, _ in multiples {
    for relation in @by_cell[cell] { shared.increment(relation) }
  }

  var savings = List<(Int, Size)>()
  for relation, count in shared {
    if count * 2 <= @sums[relation].size { continue }
    (_, saving) = best_multiple(@sums[relation], multiples)
    if saving > 0 { savings.push((-saving, relation)) }
  }

  savings.sorted().map(pair => pair.1)
}

// Returns a sum with the same count, which no one relation can shorten further.
pub fn Relations.shorten(self, sum: Vector) -> Vector {
  var multiples = Map.of(sum, entry => (entry.index, entry.amount))
  loop {
    helpful = @helpful(multiples)
    if helpful.is_empty() { break }
    for relation in helpful {
      (factor, saving) = best_multiple(@sums[relation], multiples)
      if saving <= 0 { continue }
      for entry in @sums[relation] {
        amount = entry.amount.times(factor).plus(multiples.get(entry.index) else fractions.zero)
        if amount.is_zero() {
          _ = multiples.swap_remove(entry.index)
        } else {
          multiples[entry.index] = amount
        }
      }
    }
  }

  vectors.of(multiples.map((index, amount) => Entry { index, amount }))
}
