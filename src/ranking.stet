// Orders the cells that may be withheld, from those that matter most to those that matter least,
// and picks the best of a few such orders.
import ./groups { Group }
import ./plan { Plan }
import ./values

// Returns the smallest group that contains all of these protected groups.
fn surrounding(plan: Plan, secrets: [Size]) -> Group {
  Group {
    sides: List.filled_by(plan.dimensions.size, dimension => {
      values.union(secrets.map(secret => plan.secrets[secret].group.sides[dimension]))
    }),
  }
}

// Counts the dimensions in which two groups have no value in common.
fn distance(a: Group, b: Group) -> Int {
  var count = 0
  for dimension, side in a.sides {
    if not side.overlaps(b.sides[dimension]) { count += 1 }
  }

  count
}

pub spec fn may_withhold(plan: Plan, cells: [Size]) -> Bool {
  every index, cell in plan.cells { not (cell.is_kept and cells.has(index)) }
}

// Broad cells come before detailed ones. Among equals, those near the revealed groups come last, so
// that the withheld cells share rows and columns and cover each other.
pub fn by_importance(plan: Plan, secrets: [Size]) -> List<Size> {
  claim may_withhold(plan, result)

  danger = surrounding(plan, secrets)
  var ranked = List<(Int, Int, Size)>()
  for index, cell in plan.cells {
    if cell.is_withheld or cell.is_kept { continue }
    ranked.push((cell.detail(), -distance(cell.group, danger), index))
  }

  totals_first(plan, ranked.sorted().map(rank => rank.2))
}

// The sort is stable, so this keeps the order of cells that are totals to the same degree.
fn totals_first(plan: Plan, take order: List<Size>) -> List<Size> {
  var cells = order
  cells.sort_by_int(cell => -plan.cells[cell].total_rank)
  cells
}

fn with_table_last(plan: Plan, order: [Size], table_index: Size) -> List<Size> {
  others = order.filter(cell => plan.cells[cell].table_index != table_index)
  totals_first(plan, others + order.filter(cell => plan.cells[cell].table_index == table_index))
}

// Fewer cells are better, and then fewer totals.
fn loss(plan: Plan, withheld: [Size]) -> (Int, Int) {
  (withheld.size, withheld.sum(cell => plan.cells[cell].total_rank))
}

// Returns the least loss that `refused_in` gives for a few orders. One broad cell can do the job of
// many detailed ones, so each of the tables gets a turn at bearing the loss.
pub fn least_refused(
  plan: Plan,
  take first_order: List<Size>,
  tables: Set<Size>,
  refused_in: fn([Size]) -> List<Size>?,
) -> List<Size>? {
  var order = first_order
  var best = try refused_in(order)
  for table_index in tables {
    other_order = with_table_last(plan, order, table_index)
    if other_order == order { continue }
    refused = try refused_in(other_order)
    if loss(plan, refused) < loss(plan, best) { (order, best) = (other_order, refused) }
  }

  best
}
