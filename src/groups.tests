import random
import ./helpers { random_group, small_world }

type Small = Int where 0 <= it <= 3

fn set_of(members: [Small]) -> Values {
  values.union(members.map(member => values.range(member, member + 1)))
}

test "a dimension that a group doesn't mention adds no corners" {
  var group = everyone(30)
  group.sides[7] = values.range(5, 10)
  expect group.corners().map(corner => (corner.point[7], corner.is_added))
    == [(5, true), (10, false)]
}

test "the corners count each member once, and nobody else" (
  sides: [List<Small>; 3],
  person: [Small; 3],
) {
  corners = Group { sides: sides.map(side => set_of(side)) }.corners()
  reached = corners.filter(corner => [0, 1, 2].all(at => corner.point[at] <= person[at]))
  is_member = [0, 1, 2].all(at => sides[at].has(person[at]))
  expect reached.sum(corner => if corner.is_added { 1 } else { -1 })
    == if is_member { 1 } else { 0 }
}

test "a cut puts each member in just one piece" (seed: u64) {
  var rng = random.new(seed)
  (group, other) = (random_group(edit rng), random_group(edit rng))
  cut = group.cut_by(other)
  for person in small_world {
    (is_own, is_other) = (helpers.is_member(person, group), helpers.is_member(person, other))
    expect helpers.is_member(person, cut.inside) == (is_own and is_other)
    expect cut.outside.count(piece => helpers.is_member(person, piece))
      == Int(is_own and not is_other)
  }

  expect group.overlaps(other) == small_world.any(person => helpers.is_member(person, cut.inside))
}

test "a group is covered just if each of its members is" (seed: u64) {
  var rng = random.new(seed)
  (group, others) = (random_group(edit rng), List.filled_by(6, _ => random_group(edit rng)))
  expect group.is_covered_by(others) == small_world.all(person => {
    not helpers.is_member(person, group) or others.any(other => helpers.is_member(person, other))
  })
}
