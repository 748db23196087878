// The text that the command prints.
import big { Integer }
import ./audit { Audit, are_right_verdicts, has_every_exposed }
import ./identities { Identity }
import ./plan { Plan, Secret, named_at }
import ./suggest { Suggestion }

// Counts the pieces that the edges of the plan's groups cut a dimension into.
fn piece_count(plan: Plan, dimension: Size) -> Int {
  var cuts = Set<Size>()
  for cell in plan.cells { cuts.extend(cell.group.sides[dimension].flips) }
  for secret in plan.secrets { cuts.extend(secret.group.sides[dimension].flips) }
  for left_out in plan.left_out {
    for group in left_out.groups { cuts.extend(group.sides[dimension].flips) }
  }

  for statement in plan.facts.statements { cuts.extend(statement.group.sides[dimension].flips) }
  cuts.size + 1
}

fn describe_split(plan: Plan) -> Text {
  var count = Integer.from_int(1), factors = List<Text>()
  for dimension, name in plan.dimensions {
    pieces = piece_count(plan, dimension)
    count = count.mul_int(pieces)
    if pieces > 1 { factors.push("{pieces.with_commas()} by {name}") }
  }

  if factors.is_empty() { return "The population is 1 elementary group." }
  "The population splits into {count.decimal().with_commas()} elementary groups: {factors.join(", ")}."
}

fn describe_left_out(plan: Plan) -> Text {
  var text = ""
  for left_out in plan.left_out {
    count = left_out.groups.size.with_noun("impossible group", "impossible groups")
    text.add("Left out {count} of {named_at(left_out.name, left_out.place)}.\n")
  }

  text
}

pub fn overview(plan: Plan) -> Text {
  withheld = plan.cells.count(cell => cell.is_withheld)
  tables = plan.tables.size.with_noun("table", "tables")
  published = (plan.cells.size - withheld).with_noun("cell", "cells")
  "Checked {tables}, with {published} published and {withheld.with_commas()} withheld.\n{describe_split(plan)}\n"
    + describe_left_out(plan)
}

fn multiple(times: Integer, name: Str) -> Text {
  if times.to_int() == 1 { name } else { "{times} * {name}" }
}

fn arithmetic(plan: Plan, secret: Secret, identity: Identity) -> Text {
  var text = "  {multiple(identity.scale, secret.name)} =\n"
  for term in identity.terms.sorted_by(term => term.times.negative) {
    sign = if term.times.negative { "-" } else { "+" }
    text.add("    {sign} {multiple(term.times.abs(), plan.cells[term.cell].name)}\n")
  }

  for statement in identity.assumed {
    text.add("  assuming nobody is in {named_at(statement.name, statement.place)}\n")
  }

  text
}

fn disclosure(plan: Plan, secret: Secret, identity: Identity) -> Text {
  used = Set.of(identity.terms.map(term => plan.cells[term.cell].table_index))
  tables = used.map(index => named_at(plan.tables[index].name, plan.tables[index].place))
  "{named_at(secret.name, secret.place)} is revealed by {tables.join(", ")}:\n"
    + arithmetic(plan, secret, identity)
}

fn warning(plan: Plan, exposed: [Size]) -> Text {
  if exposed.is_empty() { return "" }

  count = exposed.size.with_noun("unprotected withheld cell", "unprotected withheld cells")
  var text = "Warning: {count} can be worked out:\n"
  for cell in exposed { text.add("  {plan.cells[cell].name}\n") }
  text + "\n"
}

pub fn verdict(plan: Plan, audit: Audit) -> Text {
  proved require are_right_verdicts(audit.identities, plan), has_every_exposed(audit.exposed, plan)

  var text = "\n"
  for index, found in audit.identities {
    if found is some(identity) {
      text.add("{disclosure(plan, plan.secrets[index], identity)}\n")
    }
  }

  text.add(warning(plan, audit.exposed))

  revealed = audit.identities.count(found => found is not none).with_commas()
  protected = plan.secrets.size.with_noun("protected group", "protected groups")
  text.add(
    "{if audit.is_safe() { "Safe" } else { "Not safe" }}: {revealed} of {protected} revealed.\n"
  )
  text
}

fn withhold_lines(plan: Plan, cells: [Size]) -> Text {
  var text = "\n# Withhold {cells.size.with_noun("more cell", "more cells")}:\n"
  for cell in cells { text.add("withhold {plan.cells[cell].name}\n") }
  text.add("# Checked again, all tables together: no protected group is then revealed.\n")
  text
}

fn why_blocked(plan: Plan, identities: [Identity?]) -> Text {
  count =
    identities.count(found => found is not none).with_noun("protected group", "protected groups")
  var text = "\n# No withholding can make this plan safe, as the kept cells alone reveal {count}:\n"
  for index, found in identities {
    identity = found else continue
    for line in arithmetic(plan, plan.secrets[index], identity).lines() { text.add("# {line}\n") }
  }

  text
}

// This is written in the plan language, so that it can be pasted into a plan.
pub fn suggestion(plan: Plan, suggested: Suggestion) -> Text {
  proved require suggested.is_right_for(plan)

  match suggested {
    :withhold(cells) => withhold_lines(plan, cells)
    :blocked(identities) => why_blocked(plan, identities)
  }
}
