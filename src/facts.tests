import random
import ./helpers { impossible, is_member, random_group, small_world }

fn random_facts(edit rng: random.Rng) -> Facts {
  statements = List.filled_by(rng.below(9), _ => impossible(random_group(edit rng)))
  Facts(statements, List.filled_by(4, _ => rng.below(2) == 0), max_cases: 100)
}

fn Facts.possible_members(self, group: Group) -> List<Point> {
  small_world.filter(person => {
    is_member(person, group) and not @statements.any(other => is_member(person, other.group))
  })
}

test "a group is ruled out just if it has no possible member" (seed: u64) {
  var rng = random.new(seed)
  (facts, group) = (random_facts(edit rng), random_group(edit rng))
  expect facts.rule_out(group) == facts.possible_members(group).is_empty()
}

test "the corners count each possible member once, and no other possible person" (seed: u64) {
  var rng = random.new(seed)
  (facts, group) = (random_facts(edit rng), random_group(edit rng))
  corners = facts.corners(group)
  for person in facts.possible_members(groups.everyone(4)) {
    reached = corners.filter(corner => [0, 1, 2, 3].all(at => corner.point[at] <= person[at]))
    expect reached.sum(corner => if corner.is_added { 1 } else { -1 })
      == Int(is_member(person, group))
  }
}

test "statements on age and other categories add no corners to a cell" {
  middle = values.range(1, 2)
  statements = List.filled_by(30, n => {
    impossible(groups.everyone(31).with_side(0, values.range(0, 10 + n)).with_side(n + 1, middle))
  })

  is_used = List.filled(31, true)
  cell = groups.everyone(31).with_side(each(1, 15, 30), middle)
  expect Facts(statements, is_used, max_cases: 60).corners(cell).size == 2
  expect Facts(statements, is_used, max_cases: 59) fails stages.TooManyCases {}
}

test "a chain through unused categories cuts a cell only at its ends" {
  (yes, anyone) = (values.range(1, 2), groups.everyone(31))
  statements = List.filled_by(30, n => {
    impossible(anyone.with_side(n, yes).with_side(n + 1, values.all().without(yes)))
  })

  facts = Facts(statements, List.filled_by(31, at => at is 0 | 30), max_cases: 200)
  expect facts.rule_out(anyone.with_side(0, yes).with_side(30, values.range(0, 1)))
  expect facts.pieces(anyone.with_side(30, yes)).size == 2
}
