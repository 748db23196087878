// Finds the protected groups and the withheld cells whose counts the published cells give away.
import big { Integer }
import random
import ./counts { Counts }
import ./elimination { Elimination }
import ./facts { Facts, Impossible }
import ./fractions
import ./groups { Group, Point }
import ./identities { Identity, Term, have_same_people }
import ./matrix { Matrix }
import ./plan { Cell, Plan }
import ./shifts { Shift, is_hidden }
import ./shorten { Relations }
import ./vectors { Entry, Vector }

// `identities` has an item for each protected group, which is none if the group is safe. `shift`
// shows that all of those are. `exposed` has the unprotected withheld cells that can be worked out.
pub data Audit { identities: List<Identity?>, shift: Shift, exposed: List<Size> }

pub fn Audit.is_safe(self) -> Bool { @identities.all(identity => identity is none) }

fn whole_identity(multiples: Vector) -> Identity {
  scale = fractions.common_denominator(multiples.map(entry => entry.amount))
  terms = multiples.map(entry => Term { cell: entry.index, times: entry.amount.scaled_up(scale) })
  Identity { scale, terms: terms.reversed() }
}

fn published_cells(plan: Plan) -> List<Size> {
  List.filled_by(plan.cells.size, at => Size(at)).filter(at => not plan.cells[at].is_withheld)
}

// These don't yet name the statements that they rely on.
fn identities_in(matrix: Matrix, published: Elimination) -> List<Identity?> {
  var rng = random.new(0)
  change = published.unseen_change(edit rng)
  sums = matrix.secrets.map(secret => {
    if vectors.dot(secret, change).is_zero() { published.solve(secret) } else { none }
  })

  var relations = Relations(matrix.cells.size)
  if sums.any(found => found is some(sum) and sum.size > 1) {
    for cell in published.redundant {
      others = published.solve(matrix.cells[cell]) else panic("the cell was found to be redundant")
      relations.add(vectors.of(others + [Entry { index: cell, amount: :whole(-1) }]))
    }
  }

  sums.map(found => found.map(sum => whole_identity(relations.shorten(sum))))
}

fn with_assumptions(identity: Identity, secret: Group, plan: Plan) -> Identity {
  nearby = plan.facts.statements.filter(statement => {
    statement.group.overlaps(secret)
      or identity.terms.any(term => statement.group.overlaps(plan.cells[term.cell].group))
  })

  assumed = plan.facts.needed(nearby, fewer => identity.is_exact_given(secret, plan.cells, fewer))
  Identity { ..identity, assumed }
}

fn find_identities(plan: Plan, counts: Counts, published: Elimination) -> List<Identity?> {
  found = identities_in(counts.matrix(), published)
  if plan.facts.statements.is_empty() or found.all(identity => identity is none) { return found }

  // A group that's revealed without any statement gets an identity that needs none. These counts
  // aren't saved, as only an audit of the kept cells could use them again, and they're large.
  plain_counts = counts.without_facts(plan)
  plain = identities_in(plain_counts.matrix(), plain_counts.eliminate(published_cells(plan)))
  List.filled_by(found.size, at => {
    plain[at]
      else found[at].map(identity => with_assumptions(identity, plan.secrets[at].group, plan))
  })
}

// Picks at random among the shifts that no known cell shows. It leaves the count of a given safe
// group unchanged at most once in 2^40 tries.
fn random_shift(plan: Plan, counts: Counts, published: Elimination, seed: u64) -> Shift {
  var rng = random.new(seed)
  unseen = published.unseen_change(edit rng)
  changes = counts.as_running_totals(unseen, edit rng)
  scale = fractions.common_denominator(changes)
  var amounts = Map<Point, Integer>()
  for column, point in counts.points() { amounts[point] = changes[column].scaled_up(scale) }
  Shift { dimension_count: plan.dimensions.size, amounts }
}

spec fn is_right_verdict(
  verdict: Identity?,
  secret: Group,
  cells: [Cell],
  statements: [Impossible],
) -> Bool {
  match verdict {
    some(identity) => identity.is_disclosure(secret, cells, statements)
    none => is_hidden(secret, cells, statements)
  }
}

// Every protected group has a disclosure, or else none exists.
pub spec fn are_right_verdicts(verdicts: [Identity?], plan: Plan) -> Bool {
  verdicts.size == plan.secrets.size and every index, secret in plan.secrets {
    is_right_verdict(verdicts[index], secret.group, plan.cells, plan.facts.statements)
  }
}

// No protected count can be worked out from the published cells.
pub spec fn hides_everything(plan: Plan) -> Bool {
  every secret in plan.secrets { is_hidden(secret.group, plan.cells, plan.facts.statements) }
}

fn Audit.is_right_about(self, plan: Plan) -> Bool {
  claim if result {
    are_right_verdicts(@identities, plan) and @shift.spares(plan.cells, plan.facts)
  }

  if @identities.size != plan.secrets.size or not @shift.is_invisible(plan.cells, plan.facts) {
    return false
  }

  for index, secret in plan.secrets {
    is_shown = match @identities[index] {
      some(identity) => identity.reveals(secret.group, plan.cells, plan.facts)
      none => @shift.changes(secret.group, plan.facts)
    }

    if not is_shown { return false }
    prove if @identities[index] is none {
      is_hidden(secret.group, plan.cells, plan.facts.statements)
    } by {
      shifts.invisible_shift_hides(@shift, secret.group, plan.cells, plan.facts)
    }
  }

  true
}

spec fn is_only_withheld(cell: Cell, plan: Plan) -> Bool {
  cell.is_withheld and every secret in plan.secrets { secret.group != cell.group }
}

spec fn is_protected(cell: Cell, plan: Plan) -> Bool {
  any secret in plan.secrets {
    have_same_people(cell.group, secret.group, plan.facts.statements)
  }
}

// These are withheld cells, each once and in order, and no other unprotected one can be worked out.
pub spec fn has_every_exposed(listed: [Size], plan: Plan) -> Bool {
  (every index in listed {
    index < plan.cells.size and is_only_withheld(plan.cells[index], plan)
  })
    and (every i in 0..listed.size, j in 0..i { listed[j] < listed[i] })
    and every index, cell in plan.cells {
      if is_only_withheld(cell, plan) {
        listed.has(index)
          or is_protected(cell, plan)
          or is_hidden(cell.group, plan.cells, plan.facts.statements)
      }
    }
}

spec fn are_protected(indexes: Set<Size>, plan: Plan) -> Bool {
  every index, cell in plan.cells {
    if indexes.has(index) { is_protected(cell, plan) }
  }
}

// Returns the withheld cells that the statements leave with just a protected group's people.
fn protected_by_facts(plan: Plan, matrix: Matrix) -> Set<Size> {
  claim are_protected(result, plan)

  var cells = Set<Size>()
  if plan.facts.statements.is_empty() { return cells }

  var by_vector = Map<Vector, Size>()
  for secret, vector in matrix.secrets { by_vector[vector] = secret }
  for index, cell in plan.cells {
    if not cell.is_withheld { continue }
    secret = by_vector.get(matrix.cells[index]) else continue
    if identities.are_same(cell.group, plan.secrets[secret].group, plan.facts) { cells.add(index) }
  }

  cells
}

// Returns the unprotected withheld cells that the shift doesn't show to be hidden.
fn unshifted_cells(plan: Plan, shift: Shift, also_protected: Set<Size>) -> List<Size> {
  proved require are_protected(also_protected, plan)
  claim if shift.spares(plan.cells, plan.facts) { has_every_exposed(result, plan) }

  protected = Set.of(plan.secrets.map(secret => secret.group))
  var cells = List<Size>()
  for index, cell in plan.cells {
    if not cell.is_withheld or protected.has(cell.group) or also_protected.has(index) { continue }
    if not shift.changes(cell.group, plan.facts) { cells.push(index) }
  }

  prove every cell in plan.cells {
    if shift.spares(plan.cells, plan.facts) and shift.effect(cell.group, plan.facts) != 0 {
      is_hidden(cell.group, plan.cells, plan.facts.statements)
    }
  } by {
    if shift.spares(plan.cells, plan.facts) and shift.effect(cell.group, plan.facts) != 0 {
      shifts.invisible_shift_hides(shift, cell.group, plan.cells, plan.facts)
    }
  }

  cells
}

// `counts` have to be the plan's. The claims don't rely on that, since the answer is checked
// against the plan itself.
pub fn run(plan: Plan, counts: Counts) -> Audit {
  claim are_right_verdicts(result.identities, plan)
  claim result.is_safe() == hides_everything(plan)
  claim has_every_exposed(result.exposed, plan)

  matrix = counts.matrix()
  published = counts.eliminate(published_cells(plan))
  identities = find_identities(plan, counts, published)
  also_protected = protected_by_facts(plan, matrix)

  // A shift can be unlucky, but only a bug would make three fail.
  for seed in 0..3 {
    shift = random_shift(plan, counts, published, u64(seed))
    audit = Audit { identities, exposed: unshifted_cells(plan, shift, also_protected), shift }

    // Elimination is slow for a hidden cell, so it only confirms the ones that the shift leaves.
    // They get no identities, since thousands of cells could each need thousands of terms.
    is_confirmed = audit.exposed.all(cell => published.gives(matrix.cells[cell]))
    if is_confirmed and audit.is_right_about(plan) { return audit }
  }

  panic("the evidence for a verdict failed its check")
}

// Two plans that differ only in which cells are kept have the same groups reported as revealed.
pub proof fn keeping_changes_no_verdict(
  plan: Plan,
  other: Plan,
  counts: Counts,
  other_counts: Counts,
  secret: Size,
) {
  require other.secrets == plan.secrets,
    other.facts.statements == plan.facts.statements,
    other.cells.size == plan.cells.size,
    secret < plan.secrets.size
  require every at, cell in plan.cells {
    other.cells[at] == Cell { ..cell, is_kept: other.cells[at].is_kept }
  }

  claim if run(plan, counts) returns audit and run(other, other_counts) returns other_audit {
    (audit.identities[secret] is none) == (other_audit.identities[secret] is none)
  }

  // Each plan withholds all that the other does.
  shifts.stays_hidden(plan.secrets[secret].group, plan.cells, other.cells, plan.facts.statements)
  shifts.stays_hidden(plan.secrets[secret].group, other.cells, plan.cells, plan.facts.statements)
}
