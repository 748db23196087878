// Finds the protected groups whose counts the published cells give away.
import big { Integer }
import random
import ./evidence { Identity, Shift, Term }
import ./fractions { Fraction }
import ./groups { Point }
import ./matrix { Matrix }
import ./plan { Plan }
import ./span { Span }
import ./vectors { Vector }

// `identities` has an item for each protected group, which is none if the group is safe. `shift`
// shows that all of those are.
pub data Audit { identities: List<Identity?>, shift: Shift }

pub fn Audit.is_safe(self) -> Bool { @identities.all(identity => identity is none) }

fn whole_identity(multiples: Vector) -> Identity {
  scale = fractions.common_denominator(multiples.map(entry => entry.amount))
  terms = multiples.map(entry => Term { cell: entry.index, times: entry.amount.scaled_up(scale) })
  Identity { scale, terms: terms.reversed() }
}

// Picks at random among the shifts that no known cell shows. It leaves the count of a given safe
// group unchanged at most once in 2^40 tries.
fn random_shift(matrix: Matrix, known: Span, seed: u64) -> Shift {
  var rng = random.new(seed)
  changes = known.orthogonal(matrix.points.map(_ => Fraction.whole(rng.below(1 << 40))))
  scale = fractions.common_denominator(changes)
  var amounts = Map<Point, Integer>()
  for column, point in matrix.points { amounts[point] = changes[column].scaled_up(scale) }
  Shift { amounts }
}

fn Audit.is_right_about(self, plan: Plan) -> Bool {
  if @identities.size != plan.secrets.size or not @shift.is_invisible(plan.cells) { return false }
  for index, secret in plan.secrets {
    is_shown = match @identities[index] {
      some(identity) => identity.reveals(secret.group, plan.cells)
      none => @shift.changes(secret.group)
    }

    if not is_shown { return false }
  }

  true
}

pub fn run(plan: Plan) -> Audit {
  matrix = Matrix(plan)
  var known = Span(matrix.points.size)
  for index, cell in plan.cells {
    if cell.is_withheld { continue }
    remainder = known.reduce(matrix.cells[index])
    if not remainder.rest.is_empty() { known.add(index, remainder) }
  }

  identities = matrix.secrets.map(secret => {
    remainder = known.reduce(secret)
    if remainder.rest.is_empty() {
      some(whole_identity(known.combination(remainder)))
    } else {
      none
    }
  })

  // A shift can be unlucky, but only a bug would make three fail.
  for seed in 0..3 {
    audit = Audit { identities, shift: random_shift(matrix, known, u64(seed)) }
    if audit.is_right_about(plan) { return audit }
  }

  panic("the evidence for a verdict failed its check")
}
