// Chooses further cells to withhold.
//
// It goes through the published cells, from those that matter most to those that matter least, and
// releases each one unless it would reveal a protected group along with the ones already released.
// So none of the others could be published too. Kept cells come before all the rest. Finding the
// very fewest cells is NP-hard, and isn't tried.
//
// That's slow in exact arithmetic, so it's done only if guess.stet's answer fails an exact check.
import random
import ./audit { Audit, are_right_verdicts, hides_everything }
import ./counts { Counts }
import ./elimination { Elimination }
import ./fractions { Fraction }
import ./groups { Group }
import ./guess
import ./identities { Identity }
import ./matrix { renumbered }
import ./plan { Cell, Plan }
import ./shifts { is_hidden }
import ./span { Span }
import ./values
import ./vectors { Sum, Vector, dot }

// The cells that have been released so far, and what they leave unknown of each protected count.
// `unknown` is indexed by the leading column, since only a new row with that lead can reduce it.
// `numbers` has the number that each of the matrix's columns has here.
type Release { known: Span, unknown: List<List<Vector>>, numbers: List<Size> }

// Returns none if the cells reveal a protected group.
fn Release.of(counts: Counts, secrets: [Size], cells: [Size]) -> Release? {
  Elimination { numbers, known, .. } = counts.eliminate(cells)
  var release = Release { known, unknown: List.filled(numbers.size, List<Vector>()), numbers }
  for secret in secrets {
    rest = release.known.reduce(renumbered(counts.matrix().secrets[secret], release.numbers)).rest
    if rest.is_empty() { return none }
    release.track(rest)
  }

  release
}

fn Release.track(edit self, take rest: Vector) { @unknown[rest[0].index].push(rest) }

// Returns false, and changes nothing, if the cell would reveal a protected group.
fn Release.add(edit self, cell: Size, vector: Vector) -> Bool {
  remainder = @known.reduce(renumbered(vector, @numbers))
  lead = remainder.rest.first()?.index else return true
  @known.add(cell, remainder)

  var rests = List<Vector>()
  for unknown in @unknown[lead] {
    rest = @known.reduce(unknown).rest
    if rest.is_empty() {
      @known.remove_last()
      return false
    }

    rests.push(rest)
  }

  @unknown[lead] = []
  for rest in take rests { @track(rest) }
  true
}

fn refused_in_order(counts: Counts, take start: Release, order: [Size]) -> List<Size> {
  claim every cell in result { order.has(cell) }

  var release = start, refused = List<Size>()
  for cell in order {
    if not release.add(cell, counts.matrix().cells[cell]) { refused.push(cell) }
  }

  refused
}

// Returns the smallest group that contains all of these protected groups.
fn surrounding(plan: Plan, secrets: [Size]) -> Group {
  Group {
    sides: List.filled_by(plan.dimensions.size, dimension => {
      values.union(secrets.map(secret => plan.secrets[secret].group.sides[dimension]))
    }),
  }
}

// Counts the dimensions in which two groups have no value in common.
fn distance(a: Group, b: Group) -> Int {
  var count = 0
  for dimension, side in a.sides {
    if not side.overlaps(b.sides[dimension]) { count += 1 }
  }

  count
}

spec fn may_withhold(plan: Plan, cells: [Size]) -> Bool {
  every index, cell in plan.cells { not (cell.is_kept and cells.has(index)) }
}

// Broad cells come before detailed ones. Among equals, those near the revealed groups come last, so
// that the withheld cells share rows and columns and cover each other.
fn by_importance(plan: Plan, secrets: [Size]) -> List<Size> {
  claim may_withhold(plan, result)

  danger = surrounding(plan, secrets)
  var ranked = List<(Int, Int, Size)>()
  for index, cell in plan.cells {
    if cell.is_withheld or cell.is_kept { continue }
    ranked.push((cell.detail(), -distance(cell.group, danger), index))
  }

  totals_first(plan, ranked.sorted().map(rank => rank.2))
}

// The sort is stable, so this keeps the order of cells that are totals to the same degree.
fn totals_first(plan: Plan, take order: List<Size>) -> List<Size> {
  var cells = order
  cells.sort_by_int(cell => -plan.cells[cell].total_rank)
  cells
}

fn with_table_last(plan: Plan, order: [Size], table_index: Size) -> List<Size> {
  others = order.filter(cell => plan.cells[cell].table_index != table_index)
  totals_first(plan, others + order.filter(cell => plan.cells[cell].table_index == table_index))
}

// Fewer cells are better, and then fewer totals.
fn loss(plan: Plan, withheld: [Size]) -> (Int, Int) {
  (withheld.size, withheld.sum(cell => plan.cells[cell].total_rank))
}

// Returns the least loss that `refused_in` gives for a few orders. One broad cell can do the job of
// many detailed ones, so each of the tables gets a turn at bearing the loss.
fn least_refused(
  plan: Plan,
  take first_order: List<Size>,
  tables: Set<Size>,
  refused_in: fn([Size]) -> List<Size>?,
) -> List<Size>? {
  var order = first_order
  var best = try refused_in(order)
  for table_index in tables {
    other_order = with_table_last(plan, order, table_index)
    if other_order == order { continue }
    refused = try refused_in(other_order)
    if loss(plan, refused) < loss(plan, best) { (order, best) = (other_order, refused) }
  }

  best
}

// Checks exactly that the released cells reveal no protected group, and that any one of the refused
// cells would. It may say no wrongly, if the random changes are unlucky.
fn is_just_enough(counts: Counts, secrets: [Size], released: [Size], refused: [Size]) -> Bool {
  matrix = counts.matrix()
  elimination = counts.eliminate(released)
  var rng = random.new(0)
  (first, second) = (elimination.unseen_change(edit rng), elimination.unseen_change(edit rng))

  // A cell that would reveal a count always changes in proportion to it.
  var by_ratio = Map<Fraction, Size>()
  for secret in secrets {
    change = dot(matrix.secrets[secret], first)
    if change.is_zero() { return false }
    by_ratio[dot(matrix.secrets[secret], second).over(change)] = secret
  }

  refused.all(cell => {
    vector = matrix.cells[cell]
    change = dot(vector, first)
    if change.is_zero() { return false }
    secret = by_ratio.get(dot(vector, second).over(change)) else return false
    var difference = Sum(matrix.secrets[secret])
    difference.add(vector, dot(matrix.secrets[secret], first).over(change).negated())
    elimination.gives(difference.drain())
  })
}

// Works out exactly which of the `others` to refuse, or returns none if the kept cells reveal a
// protected group. A wrong guess only costs time.
fn refused_around(
  plan: Plan,
  counts: Counts,
  secrets: [Size],
  kept: [Size],
  others: [Size],
  guessed: Set<Size>?,
) -> List<Size>? {
  claim if result is some(cells) {
    every cell in cells { others.has(cell) }
  }

  if guessed is some(cells) {
    refused = others.filter(cell => cells.has(cell))

    // Elimination is quickest in the tables' own order, with totals after their parts.
    released = (kept + others.filter(cell => not cells.has(cell))).sorted_by(
      cell => (plan.cells[cell].total_rank, cell)
    )
    if is_just_enough(counts, secrets, released, refused) { return refused }
  }

  refused_in_order(counts, try Release.of(counts, secrets, kept), others)
}

// Returns none if the kept cells alone reveal a protected group.
fn search(plan: Plan, counts: Counts, findings: Audit) -> List<Size>? {
  claim if result is some(cells) { may_withhold(plan, cells) }

  var revealed = List<Size>(), tables_used = Set<Size>()
  for secret, found in findings.identities {
    identity = found else continue
    revealed.push(secret)
    for term in identity.terms { tables_used.add(plan.cells[term.cell].table_index) }
  }

  matrix = counts.matrix()
  kept = List.filled_by(plan.cells.size, at => Size(at)).filter(at => plan.cells[at].is_kept)

  // A cell that's itself a protected count is refused in any order.
  revealed_counts = Set.of(revealed.map(secret => matrix.secrets[secret]))
  candidates = by_importance(plan, revealed)
  protected = candidates.filter(cell => revealed_counts.has(matrix.cells[cell]))
  others = candidates.filter(cell => not revealed_counts.has(matrix.cells[cell]))

  guessed =
    least_refused(plan, others, tables_used, order => guess.refused(counts, revealed, kept, order))
  refused =
    try refused_around(plan, counts, revealed, kept, others, guessed.map(cells => Set.of(cells)))
  (protected + refused).sorted()
}

// Either cells to withhold, or the reason that none would do. That has an item for each protected
// group, which is its identity if the kept cells alone reveal it.
pub type Suggestion = withhold(List<Size>) | blocked(List<Identity?>)

pub spec fn Suggestion.is_right_for(self, plan: Plan) -> Bool {
  match self {
    :withhold(cells) => may_withhold(plan, cells) and every secret in plan.secrets {
      is_hidden(secret.group, plan.withholding(cells).cells, plan.facts.statements)
    }
    :blocked(identities) =>
      are_right_verdicts(identities, plan.only_kept()) and not hides_everything(plan.only_kept())
  }
}

// `findings` is the plan's audit, and `audited` has the counts that it used.
pub fn for_plan(plan: Plan, take audited: Counts, findings: Audit) -> Suggestion {
  claim result.is_right_for(plan)

  // The search withholds and releases single cells, so it works in terms of those if it can.
  counts = audited.by_cell(plan)
  cells = search(plan, counts, findings) else {
    only_kept = plan.only_kept()
    of_kept = audit.run(only_kept, counts.for_audit(only_kept))
    if of_kept.is_safe() { panic("the reason for suggesting nothing failed its check") }
    return :blocked(of_kept.identities)
  }

  safer = plan.withholding(cells)
  if not audit.run(safer, counts.for_audit(safer)).is_safe() {
    panic("the suggested withholdings failed their check")
  }

  :withhold(cells)
}

// If withholding some cells that aren't kept would hide every group, then cells are suggested.
pub proof fn never_gives_up_needlessly(plan: Plan, suggested: Suggestion, safer: [Cell]) {
  require safer.size == plan.cells.size,
    every at, cell in plan.cells {
      safer[at].group == cell.group and not (cell.is_kept and safer[at].is_withheld)
    }

  require every secret in plan.secrets { is_hidden(secret.group, safer, plan.facts.statements) }
  claim if suggested is :blocked(_) { not suggested.is_right_for(plan) }

  prove every secret in plan.secrets {
    is_hidden(secret.group, plan.only_kept().cells, plan.facts.statements)
  } by {
    shifts.stays_hidden(secret.group, safer, plan.only_kept().cells, plan.facts.statements)
  }
}
