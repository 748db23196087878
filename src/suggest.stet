// Chooses further cells to withhold.
//
// It goes through the published cells, from those that matter most to those that matter least, and
// keeps each one unless it would reveal a protected group along with the ones already kept. So none
// of the others could be published too. Finding the very fewest cells is NP-hard, and isn't tried.
import ./audit { Audit }
import ./groups { Group }
import ./matrix { Matrix }
import ./plan { Plan }
import ./span { Span }
import ./values
import ./vectors { Vector }

// The cells that have been kept so far, and what they leave unknown of each protected count.
// `unknown` is indexed by the leading column, since only a new row with that lead can reduce it.
type Release { known: Span, unknown: List<List<Vector>> }

fn Release.new(matrix: Matrix, secrets: [Size]) -> Release {
  var release = Release {
    known: Span(matrix.points.size),
    unknown: List.filled(matrix.points.size, List<Vector>()),
  }

  for secret in secrets { release.track(matrix.secrets[secret]) }
  release
}

fn Release.track(edit self, take rest: Vector) { @unknown[rest[0].index].push(rest) }

// Returns false, and changes nothing, if the cell would reveal a protected group.
fn Release.keep(edit self, cell: Size, vector: Vector) -> Bool {
  remainder = @known.reduce(vector)
  lead = remainder.rest.first()?.index else return true
  @known.add(cell, remainder)

  var rests = List<Vector>()
  for unknown in @unknown[lead] {
    rest = @known.reduce(unknown).rest
    if rest.is_empty() {
      @known.remove_last()
      return false
    }

    rests.push(rest)
  }

  @unknown[lead] = []
  for rest in take rests { @track(rest) }
  true
}

fn refused_in_order(matrix: Matrix, secrets: [Size], order: [Size]) -> List<Size> {
  var release = Release(matrix, secrets), refused = List<Size>()
  for cell in order {
    if not release.keep(cell, matrix.cells[cell]) { refused.push(cell) }
  }

  refused.sorted()
}

// Returns the smallest group that contains all of these protected groups.
fn surrounding(plan: Plan, secrets: [Size]) -> Group {
  Group {
    sides: List.filled_by(plan.dimensions.size, dimension => {
      values.union(secrets.map(secret => plan.secrets[secret].group.sides[dimension]))
    }),
  }
}

// Counts the dimensions in which two groups have no value in common.
fn distance(a: Group, b: Group) -> Int {
  var count = 0
  for dimension, side in a.sides {
    if not side.overlaps(b.sides[dimension]) { count += 1 }
  }

  count
}

// Totals come first, and then broad cells before detailed ones. Among equals, those near the
// revealed groups come last, so that the withheld cells share rows and columns and cover each
// other.
fn by_importance(plan: Plan, secrets: [Size]) -> List<Size> {
  danger = surrounding(plan, secrets)
  var ranked = List<(Int, Int, Int, Size)>()
  for index, cell in plan.cells {
    if cell.is_withheld { continue }
    detail = cell.group.sides.count(side => not side.is_all())
    ranked.push((-cell.total_rank, detail, -distance(cell.group, danger), index))
  }

  ranked.sorted().map(rank => rank.3)
}

fn search(plan: Plan, findings: Audit) -> List<Size> {
  var revealed = List<Size>()
  for secret, identity in findings.identities {
    if identity is not none { revealed.push(secret) }
  }

  refused_in_order(Matrix(plan), revealed, by_importance(plan, revealed))
}

// `findings` is the plan's audit.
pub fn cells_to_withhold(plan: Plan, findings: Audit) -> List<Size> {
  cells = search(plan, findings)
  if not audit.run(plan.withholding(cells)).is_safe() {
    panic("the suggested withholdings failed their check")
  }

  cells
}
