// Chooses further cells to withhold.
//
// Kept cells are released first. The other published cells follow in the order that ranking.stet
// gives, and each is released unless it would reveal a protected group along with the ones before
// it. So none of the refused cells could be published too. Finding the very fewest is NP-hard, and
// isn't tried.
//
// guess.stet quickly guesses which cells that refuses, and guess_check.stet checks the guess. Only
// if it fails does exact_search.stet work them out.
import ./audit { Audit }
import ./counts { Counts }
import ./exact_search
import ./guess
import ./guess_check { is_just_enough }
import ./plan { Plan }
import ./ranking { by_importance, least_refused, may_withhold }

// Works out exactly which of the `others` to refuse, or returns none if the kept cells reveal a
// protected group. A wrong guess only costs time.
fn refused_around(
  plan: Plan,
  counts: Counts,
  secrets: [Size],
  kept: [Size],
  others: [Size],
  guessed: Set<Size>?,
) -> List<Size>? {
  claim if result is some(cells) {
    every cell in cells { others.has(cell) }
  }

  if guessed is some(cells) {
    refused = others.filter(cell => cells.has(cell))

    // Elimination is quickest in the tables' own order, with totals after their parts.
    released = (kept + others.filter(cell => not cells.has(cell))).sorted_by(
      cell => (plan.cells[cell].total_rank, cell)
    )
    if is_just_enough(counts, secrets, released, refused) { return refused }
  }

  exact_search.refused(counts, secrets, kept, others)
}

// Returns none if the kept cells alone reveal a protected group.
pub fn cells_to_withhold(plan: Plan, counts: Counts, findings: Audit) -> List<Size>? {
  claim if result is some(cells) { may_withhold(plan, cells) }

  var revealed = List<Size>(), tables_used = Set<Size>()
  for secret, found in findings.identities {
    identity = found else continue
    revealed.push(secret)
    for term in identity.terms { tables_used.add(plan.cells[term.cell].table_index) }
  }

  matrix = counts.matrix()
  kept = List.filled_by(plan.cells.size, at => Size(at)).filter(at => plan.cells[at].is_kept)

  // A cell that's itself a protected count is refused in any order.
  revealed_counts = Set.of(revealed.map(secret => matrix.secrets[secret]))
  candidates = by_importance(plan, revealed)
  protected = candidates.filter(cell => revealed_counts.has(matrix.cells[cell]))
  others = candidates.filter(cell => not revealed_counts.has(matrix.cells[cell]))

  guessed =
    least_refused(plan, others, tables_used, order => guess.refused(counts, revealed, kept, order))
  refused =
    try refused_around(plan, counts, revealed, kept, others, guessed.map(cells => Set.of(cells)))
  (protected + refused).sorted()
}
