// Chooses further cells to withhold.
//
// It goes through the published cells, from those that matter most to those that matter least, and
// releases each one unless it would reveal a protected group along with the ones already released.
// So none of the others could be published too. Kept cells come before all the rest. Finding the
// very fewest cells is NP-hard, and isn't tried.
import ./audit { Audit, are_right_verdicts, hides_everything }
import ./groups { Group }
import ./identities { Identity }
import ./matrix { Matrix }
import ./plan { Plan }
import ./shifts { is_hidden }
import ./span { Span }
import ./values
import ./vectors { Vector }

// The cells that have been released so far, and what they leave unknown of each protected count.
// `unknown` is indexed by the leading column, since only a new row with that lead can reduce it.
type Release { known: Span, unknown: List<List<Vector>> }

fn Release.new(matrix: Matrix, secrets: [Size]) -> Release {
  var release = Release {
    known: Span(matrix.points.size),
    unknown: List.filled(matrix.points.size, List<Vector>()),
  }

  for secret in secrets { release.track(matrix.secrets[secret]) }
  release
}

fn Release.track(edit self, take rest: Vector) { @unknown[rest[0].index].push(rest) }

// Returns false, and changes nothing, if the cell would reveal a protected group.
fn Release.add(edit self, cell: Size, vector: Vector) -> Bool {
  remainder = @known.reduce(vector)
  lead = remainder.rest.first()?.index else return true
  @known.add(cell, remainder)

  var rests = List<Vector>()
  for unknown in @unknown[lead] {
    rest = @known.reduce(unknown).rest
    if rest.is_empty() {
      @known.remove_last()
      return false
    }

    rests.push(rest)
  }

  @unknown[lead] = []
  for rest in take rests { @track(rest) }
  true
}

fn release_of_kept(plan: Plan, matrix: Matrix, secrets: [Size]) -> Release {
  var release = Release(matrix, secrets)
  for index, cell in plan.cells {
    if cell.is_kept and not release.add(index, matrix.cells[index]) {
      panic("the kept cells were found to reveal nothing")
    }
  }

  release
}

fn refused_in_order(matrix: Matrix, kept: Release, order: [Size]) -> List<Size> {
  claim every cell in result { order.has(cell) }

  var release = copy kept, refused = List<Size>()
  for cell in order {
    if not release.add(cell, matrix.cells[cell]) { refused.push(cell) }
  }

  refused.sorted()
}

// Returns the smallest group that contains all of these protected groups.
fn surrounding(plan: Plan, secrets: [Size]) -> Group {
  Group {
    sides: List.filled_by(plan.dimensions.size, dimension => {
      values.union(secrets.map(secret => plan.secrets[secret].group.sides[dimension]))
    }),
  }
}

// Counts the dimensions in which two groups have no value in common.
fn distance(a: Group, b: Group) -> Int {
  var count = 0
  for dimension, side in a.sides {
    if not side.overlaps(b.sides[dimension]) { count += 1 }
  }

  count
}

spec fn may_withhold(plan: Plan, cells: [Size]) -> Bool {
  every cell in cells { cell < plan.cells.size and not plan.cells[cell].is_kept }
}

// Broad cells come before detailed ones. Among equals, those near the revealed groups come last, so
// that the withheld cells share rows and columns and cover each other.
fn by_importance(plan: Plan, secrets: [Size]) -> List<Size> {
  claim may_withhold(plan, result)

  danger = surrounding(plan, secrets)
  var ranked = List<(Int, Int, Size)>()
  for index, cell in plan.cells {
    if cell.is_withheld or cell.is_kept { continue }
    detail = cell.group.sides.count(side => not side.is_all())
    ranked.push((detail, -distance(cell.group, danger), index))
  }

  totals_first(plan, ranked.sorted().map(rank => rank.2))
}

// The sort is stable, so this keeps the order of cells that are totals to the same degree.
fn totals_first(plan: Plan, take order: List<Size>) -> List<Size> {
  var cells = order
  cells.sort_by_int(cell => -plan.cells[cell].total_rank)
  cells
}

fn with_table_last(plan: Plan, order: [Size], table_index: Size) -> List<Size> {
  others = order.filter(cell => plan.cells[cell].table_index != table_index)
  totals_first(plan, others + order.filter(cell => plan.cells[cell].table_index == table_index))
}

// Fewer cells are better, and then fewer totals.
fn loss(plan: Plan, withheld: [Size]) -> (Int, Int) {
  (withheld.size, withheld.sum(cell => plan.cells[cell].total_rank))
}

fn search(plan: Plan, findings: Audit) -> List<Size> {
  claim may_withhold(plan, result)

  var revealed = List<Size>(), tables_used = Set<Size>()
  for secret, found in findings.identities {
    identity = found else continue
    revealed.push(secret)
    for term in identity.terms { tables_used.add(plan.cells[term.cell].table_index) }
  }

  matrix = Matrix(plan, plan.facts)
  kept = release_of_kept(plan, matrix, revealed)
  var order = by_importance(plan, revealed)
  var best = refused_in_order(matrix, kept, order)

  // One broad cell can do the job of many detailed ones, so each table that helps to reveal
  // something gets a turn at bearing the loss.
  for table_index in tables_used {
    other_order = with_table_last(plan, order, table_index)
    if other_order == order { continue }
    refused = refused_in_order(matrix, kept, other_order)
    if loss(plan, refused) < loss(plan, best) { (order, best) = (other_order, refused) }
  }

  best
}

// The kept cells alone mustn't reveal anything.
fn cells_to_withhold(plan: Plan, findings: Audit) -> List<Size> {
  claim may_withhold(plan, result)
  claim every secret in plan.secrets {
    is_hidden(secret.group, plan.withholding(result).cells, plan.facts.statements)
  }

  cells = search(plan, findings)
  if not audit.run(plan.withholding(cells)).is_safe() {
    panic("the suggested withholdings failed their check")
  }

  cells
}

// Either cells to withhold, or the reason that none would do. That has an item for each protected
// group, which is its identity if the kept cells alone reveal it.
pub type Suggestion = withhold(List<Size>) | blocked(List<Identity?>)

pub spec fn Suggestion.is_right_for(self, plan: Plan) -> Bool {
  match self {
    :withhold(cells) => may_withhold(plan, cells) and every secret in plan.secrets {
      is_hidden(secret.group, plan.withholding(cells).cells, plan.facts.statements)
    }
    :blocked(identities) =>
      are_right_verdicts(identities, plan.only_kept()) and not hides_everything(plan.only_kept())
  }
}

// `findings` is the plan's audit.
pub fn for_plan(plan: Plan, findings: Audit) -> Suggestion {
  claim result.is_right_for(plan)

  if plan.cells.any(cell => cell.is_kept) {
    of_kept = audit.run(plan.only_kept())
    if not of_kept.is_safe() { return :blocked(of_kept.identities) }
  }

  :withhold(cells_to_withhold(plan, findings))
}
