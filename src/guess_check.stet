// Checks a guess at the cells to refuse, in exact arithmetic. It mustn't rely on guess.stet.
import random
import ./counts { Counts }
import ./fractions { Fraction }
import ./vectors { Sum, dot }

// Checks that the released cells reveal no protected group, and that any one of the refused cells
// would. It never says yes wrongly, but it may say no if its random changes are unlucky.
//
// A refused cell would reveal a group just if the group's count is k times the cell's, plus a sum
// of released cells. Trying every cell with every group would be too slow, so this takes two
// changes that the released cells don't show. Each of those moves such a group k times as far as
// the cell. So the second move divided by the first is the same for the cell as for the group,
// whatever k is, and the group can be looked up by that ratio. A match could be chance, so it's
// then confirmed.
pub fn is_just_enough(counts: Counts, secrets: [Size], released: [Size], refused: [Size]) -> Bool {
  matrix = counts.matrix()
  elimination = counts.eliminate(released)
  var rng = random.new(0)
  (first, second) = (elimination.unseen_change(edit rng), elimination.unseen_change(edit rng))

  var by_ratio = Map<Fraction, Size>()
  for secret in secrets {
    // If the group moves, the released cells don't give it.
    change = dot(matrix.secrets[secret], first)
    if change.is_zero() { return false }
    by_ratio[dot(matrix.secrets[secret], second).over(change)] = secret
  }

  refused.all(cell => {
    vector = matrix.cells[cell]
    change = dot(vector, first)
    if change.is_zero() { return false }
    secret = by_ratio.get(dot(vector, second).over(change)) else return false

    k = dot(matrix.secrets[secret], first).over(change)
    var difference = Sum(matrix.secrets[secret])
    difference.add(vector, k.negated())
    elimination.gives(difference.drain())
  })
}
