type Small = Int where 0 <= it <= 3

fn set_of(members: [Small]) -> Values {
  values.union(members.map(member => values.range(member, member + 1)))
}

test "a dimension that a group doesn't mention adds no corners" {
  var group = everyone(30)
  group.sides[7] = values.range(5, 10)
  expect group.corners().map(corner => (corner.point[7], corner.is_added))
    == [(5, true), (10, false)]
}

test "the corners count each member once, and nobody else" (
  sides: [List<Small>; 3],
  person: [Small; 3],
) {
  corners = Group { sides: sides.map(side => set_of(side)) }.corners()
  reached = corners.filter(corner => [0, 1, 2].all(at => corner.point[at] <= person[at]))
  is_member = [0, 1, 2].all(at => sides[at].has(person[at]))
  expect reached.sum(corner => if corner.is_added { 1 } else { -1 })
    == if is_member { 1 } else { 0 }
}
