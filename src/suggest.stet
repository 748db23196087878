// What to suggest for an unsafe plan. search.stet proposes it, and it's returned only if a second
// audit agrees, so the claims about safety here don't depend on the search.
import ./audit { Audit, are_right_verdicts, hides_everything }
import ./counts { Counts }
import ./identities { Identity }
import ./plan { Cell, Plan }
import ./ranking { may_withhold }
import ./search
import ./shifts { is_hidden }

// Either cells to withhold, or the reason that none would do. That has an item for each protected
// group, which is its identity if the kept cells alone reveal it.
pub type Suggestion = withhold(List<Size>) | blocked(List<Identity?>)

pub spec fn Suggestion.is_right_for(self, plan: Plan) -> Bool {
  match self {
    :withhold(cells) => may_withhold(plan, cells) and every secret in plan.secrets {
      is_hidden(secret.group, plan.withholding(cells).cells, plan.facts.statements)
    }
    :blocked(identities) =>
      are_right_verdicts(identities, plan.only_kept()) and not hides_everything(plan.only_kept())
  }
}

// `findings` is the plan's audit, and `audited` has the counts that it used.
pub fn for_plan(plan: Plan, take audited: Counts, findings: Audit) -> Suggestion {
  claim result.is_right_for(plan)

  // The search withholds and releases single cells, so it works in terms of those if it can.
  counts = audited.by_cell(plan)
  cells = search.cells_to_withhold(plan, counts, findings) else {
    only_kept = plan.only_kept()
    of_kept = audit.run(only_kept, counts.for_audit(only_kept))
    if of_kept.is_safe() { panic("the reason for suggesting nothing failed its check") }
    return :blocked(of_kept.identities)
  }

  safer = plan.withholding(cells)
  if not audit.run(safer, counts.for_audit(safer)).is_safe() {
    panic("the suggested withholdings failed their check")
  }

  :withhold(cells)
}

// If withholding some cells that aren't kept would hide every group, then cells are suggested.
pub proof fn never_gives_up_needlessly(plan: Plan, suggested: Suggestion, safer: [Cell]) {
  require safer.size == plan.cells.size,
    every at, cell in plan.cells {
      safer[at].group == cell.group and not (cell.is_kept and safer[at].is_withheld)
    }

  require every secret in plan.secrets { is_hidden(secret.group, safer, plan.facts.statements) }
  claim if suggested is :blocked(_) { not suggested.is_right_for(plan) }

  prove every secret in plan.secrets {
    is_hidden(secret.group, plan.only_kept().cells, plan.facts.statements)
  } by {
    shifts.stays_hidden(secret.group, safer, plan.only_kept().cells, plan.facts.statements)
  }
}
