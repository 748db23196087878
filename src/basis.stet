// Writes a plan's counts in terms of its most detailed cells, in place of running totals.
//
// A withheld cell leaves a gap among the running totals, and elimination has to carry every gap
// through the cells around it. In terms of cells, one that's published just drops out. What's left
// is a short equation for each total, about the withheld cells that it covers.
import ./fractions { Fraction }
import ./matrix { Matrix }
import ./plan { Plan }
import ./span { Span }
import ./vectors { Entry, Vector }

// The cells that the more detailed ones don't give. `span` has them in terms of running totals, and
// `matrix` has every count in terms of them. It has a column for each cell, though only those of
// the basis are used, and a last column for the protected groups that no cells give.
pub type Basis { span: Span, pub readonly matrix: Matrix }

// Totals rarely make a matrix longer than it was with running totals. But each of the bands `0-1`,
// `0-2` and so on has two corners, however many cells it covers.
const max_growth = 8

// Zones that are scattered over the areas make large fractions, and then it's quicker to leave the
// withheld cells out of the elimination. So each fraction counts as many entries.
fn cost_of(vector: Vector) -> Int {
  vector.sum(entry => if entry.amount is :whole(_) { 1 } else { 100 })
}

// Returns the positions of all the cells, with totals after their parts, however they were written.
fn parts_first(plan: Plan) -> List<Size> {
  ranks = plan.cells.map(cell => (-cell.detail(), cell.total_rank))
  List.filled_by(plan.cells.size, at => Size(at)).sorted_by(at => ranks[at])
}

fn unit(index: Size) -> Vector { [Entry { index, amount: fractions.one }] }

// Rewrites the plan's matrix of running totals, or returns none if that would cost too much.
pub fn Basis.of(plan: Plan, totals: Matrix) -> Basis? {
  var room = max_growth * (totals.cells.sum(cell => cell.size) + totals.secrets.sum(s => s.size))
  var span = Span(totals.column_count), cells = List.filled(plan.cells.size, List<Entry>())
  for cell in parts_first(plan) {
    remainder = span.reduce(totals.cells[cell])
    if remainder.rest.is_empty() {
      cells[cell] = span.sources_of(remainder)
      room -= cost_of(cells[cell])
    } else {
      cells[cell] = unit(cell)
      room -= cost_of(remainder.rest)
      span.add(cell, remainder)
    }

    if room < 0 { return none }
  }

  var secrets = List<Vector>()
  for secret in totals.secrets {
    // A group that all the cells together don't give is hidden whichever are published, and any
    // column that no cell has says so. Groups are only ever compared with cells, and never added to
    // each other, so all of those can share one.
    vector = span.solve(secret) else unit(cells.size)
    room -= cost_of(vector)
    if room < 0 { return none }
    secrets.push(vector)
  }

  Basis { span, matrix: Matrix { column_count: cells.size + 1, cells, secrets } }
}

// Returns a change to each running total, such that each cell of the basis changes as its column
// does. `free` has the amounts to use for the running totals that this leaves open.
pub fn Basis.running_totals(
  self,
  changes: [Fraction],
  take free: List<Fraction>,
) -> List<Fraction> {
  @span.with_products(cell => changes[cell], free)
}
