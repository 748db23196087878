// Chooses how a plan's counts are written as vectors, and does all that depends on the choice.
//
// They can always be written in terms of running totals (see groups.stet). Writing them in terms of
// a basis of cells (see basis.stet) takes longer, but makes withheld cells far quicker to work
// with. The same counts can be worked out either way, though perhaps by different identities.
import random
import ./basis { Basis }
import ./elimination { Elimination, random_amounts }
import ./fractions { Fraction }
import ./groups { Point }
import ./matrix { Matrix, RunningTotals, numbering }
import ./pivots
import ./plan { Plan }

// Nothing here depends on which cells are withheld, so a plan's counts also serve for the same plan
// with more withheld.
pub type Counts { totals: RunningTotals, form: Form }

// With `basis_too_costly`, a basis was wanted, but the running totals are used in its place.
type Form = by_total | by_cell(Basis) | basis_too_costly

// Writes the counts in terms of running totals.
pub fn Counts.new(plan: Plan) -> Counts {
  Counts { totals: RunningTotals(plan, plan.facts), form: :by_total }
}

// Writes the counts in terms of cells, unless that costs too much.
pub fn Counts.by_cell(take self, plan: Plan) -> Counts {
  if @form is not :by_total { return self }
  basis = Basis.of(plan, @totals.matrix) else return Counts { ..self, form: :basis_too_costly }
  Counts { ..self, form: :by_cell(basis) }
}

// With fewer withheld cells than this, an audit is quicker with running totals.
const many_withheld = 100

pub fn Counts.for_audit(take self, plan: Plan) -> Counts {
  if plan.cells.count(cell => cell.is_withheld) >= many_withheld { return @by_cell(plan) }
  Counts { ..self, form: :by_total }
}

// Returns the counts as they would be with no `impossible` statement. It tries for a basis just if
// that was tried for these.
pub fn Counts.without_facts(self, plan: Plan) -> Counts {
  plain = Counts { totals: RunningTotals(plan, plan.facts.only([])), form: :by_total }
  if @form is :by_total { plain } else { plain.by_cell(plan) }
}

pub fn Counts.matrix(self) -> read Matrix {
  if @form is :by_cell(basis) { basis.matrix } else { @totals.matrix }
}

// Works out what these cells give. Of cells that would do equally well, it uses the earlier ones.
pub fn Counts.eliminate(self, cells: [Size]) -> Elimination {
  matrix = @matrix()

  // The columns of running totals are already in an order that suits them.
  if @form is not :by_cell(_) { return Elimination(matrix, cells, matrix.own_numbers()) }

  chosen = pivots.choose(cells.map(cell => matrix.cells[cell]), matrix.column_count)
  Elimination(matrix, chosen.vectors.map(at => cells[at]), numbering(chosen.columns))
}

// Returns a number for each column that suits releasing these cells one by one, in this order.
pub fn Counts.numbers_for_release(self, order: [Size]) -> List<Size> {
  matrix = @matrix()
  if @form is not :by_cell(_) { return matrix.own_numbers() }

  // The later a cell is released, the higher its column goes, so that a total waits for its last
  // part before it's subtracted from anything. Those that are never released go lowest.
  var turns = List.filled(matrix.column_count, -1)
  for turn, cell in reverse order {
    if matrix.cells[cell] is [only] { turns[only.index] = turn }
  }

  var columns = matrix.own_numbers()
  columns.sort_by_int(column => turns[column])
  numbering(columns.reversed())
}

// The point of each running total.
pub fn Counts.points(self) -> [Point] { @totals.points }

// Returns a change to each running total that changes every cell as these changes to the matrix's
// columns do. Whatever that leaves open is picked at random.
pub fn Counts.as_running_totals(
  self,
  take changes: List<Fraction>,
  edit rng: random.Rng,
) -> List<Fraction> {
  :by_cell(basis) = @form else return changes
  basis.running_totals(changes, free: random_amounts(edit rng, @totals.points.size))
}
