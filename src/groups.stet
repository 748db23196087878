// Groups of people, and how their counts relate.
//
// The edges of a plan's groups cut each dimension into pieces, and one piece of each dimension
// makes an elementary group. There are far too many of those to list when a plan has a dozen
// categories. So a count is written in terms of running totals instead: the running total at a
// point counts everyone whose values are all at least that point's. Ages 5 to 9, for example, are
// the total from 5 minus the total from 10. A group needs only the totals at its corners, however
// many elementary groups are inside it. The running totals and the elementary groups' counts
// determine each other, so the same identities hold either way.
import big { Integer }
import ./values { Edge, Values, one_if }

// A value for each dimension, which describes a person or the corner of a group.
pub type Point = List<Size>

// Everyone whose value is in the matching set, in every dimension.
pub data Group { sides: List<Values> }

// A running total, which is added or subtracted.
pub data Corner { point: Point, is_added: Bool }

pub fn everyone(dimension_count: Size) -> Group {
  Group { sides: List.filled(dimension_count, values.all()) }
}

pub spec fn value_of(person: [Size], dimension: Int) -> Size { person.get(dimension) else 0 }

pub spec fn is_within(sides: [Values], person: [Size]) -> Bool {
  every dimension, side in sides { side.has(value_of(person, dimension)) }
}

pub spec fn Group.has(self, person: [Size]) -> Bool { is_within(@sides, person) }

// Says whether the running total at a point counts this person.
pub spec fn reaches(person: [Size], point: [Size]) -> Bool {
  every dimension, least in point { least <= value_of(person, dimension) }
}

pub spec fn Corner.sign(self) -> Int {
  if @is_added { 1 } else { -1 }
}

pub spec fn Corner.weight(self, person: [Size]) -> Int {
  if reaches(person, @point) { @sign() } else { 0 }
}

fn Corner.extended(self, edge: Edge) -> Corner {
  claim result.point.size == @point.size + 1
  claim every person: Point {
    result.weight(person) == @weight(person) * edge.weight(value_of(person, @point.size))
  }

  // This allocates once, where `@point + [edge.at]` would copy the point and then grow it.
  var point = List<Size>()
  point.reserve(@point.size + 1)
  point.extend(@point)
  point.push(edge.at)
  Corner { point, is_added: @is_added == edge.is_start }
}

// Adds a dimension to corners that have `dimension` of them so far.
fn extend_all(corners: [Corner], dimension: Size, side: Values) -> List<Corner> {
  proved require every corner in corners { corner.point.size == dimension }
  claim every corner in result { corner.point.size == dimension + 1 }
  claim every person: Point {
    result.sum(corner => corner.weight(person))
      == if side.has(value_of(person, dimension)) {
        corners.sum(corner => corner.weight(person))
      } else {
        0
      }
  }

  edges = side.edges()
  var extended = List<Corner>()
  extended.reserve(corners.size * edges.size)
  for done, corner in corners {
    // The claim holds for the corners that have been extended so far.
    invariant every person: Point {
      extended.sum(other => other.weight(person))
        == if side.has(value_of(person, dimension)) {
          corners[..done].sum(other => other.weight(person))
        } else {
          0
        }
    }

    spec before = extended
    for index, edge in edges {
      invariant every person: Point {
        extended.sum(other => other.weight(person))
          == before.sum(other => other.weight(person))
            + corner.weight(person) * edges[..index].sum(
              other => other.weight(value_of(person, dimension))
            )
      }

      extended.push(corner.extended(edge))
    }
  }

  extended
}

// Returns the running totals that make up the group's count.
pub fn Group.corners(self) -> List<Corner> {
  // They count each member of the group once, and nobody else.
  claim every person: Point {
    result.sum(corner => corner.weight(person)) == one_if(@has(person))
  }

  claim every corner in result { corner.point.size == @sides.size }

  var corners: List<Corner> = [Corner { point: [], is_added: true }]
  for dimension, side in @sides {
    // These are the corners of the group that only the dimensions so far define.
    invariant every person: Point {
      corners.sum(corner => corner.weight(person)) == one_if(is_within(@sides[..dimension], person))
    }

    corners = extend_all(corners, dimension, side)
  }

  corners
}

pub fn Group.corner_count(self) -> Integer {
  var count = Integer.from_int(1)
  for side in @sides {
    if not side.is_all() { count = count.mul_int(side.edges().size) }
  }

  count
}

// How many of the groups a person is in.
pub spec fn depth_in(groups: [Group], person: [Size]) -> Int {
  groups.count(group => group.has(person))
}

pub spec fn is_in_any(groups: [Group], person: [Size]) -> Bool {
  any group in groups { group.has(person) }
}

pub fn Group.overlaps(self, other: Group) -> Bool {
  require @sides.size == other.sides.size
  claim result or every person: Point { not (@has(person) and other.has(person)) }

  every dimension, side in @sides { side.overlaps(other.sides[dimension]) }
}

// The part of a group that's inside another, and the pieces that make up the rest of it.
pub data Cut { inside: Group, outside: List<Group> }

pub fn Group.cut_by(self, other: Group) -> Cut {
  require @sides.size == other.sides.size
  claim result.inside.sides.size == @sides.size
    and every piece in result.outside { piece.sides.size == @sides.size }
  claim every dimension, side in result.inside.sides {
    every value: Size {
      side.has(value) == (@sides[dimension].has(value) and other.sides[dimension].has(value))
    }
  }

  claim every person: Point {
    depth_in(result.outside, person) == one_if(@has(person) and not other.has(person))
  }

  var inside = copy self, outside = List<Group>()
  for dimension, side in other.sides {
    invariant inside.sides.size == @sides.size
    invariant every at, own in inside.sides {
      every value: Size {
        own.has(value)
          == (@sides[at].has(value) and (at >= dimension or other.sides[at].has(value)))
      }
    }

    invariant every person: Point {
      depth_in(outside, person) + one_if(inside.has(person)) == one_if(@has(person))
    }

    if side.is_all() { continue }
    beyond = @sides[dimension].without(side)
    if not beyond.is_empty() { outside.push(inside.with_side(dimension, beyond)) }
    inside.sides[dimension] = @sides[dimension].intersection(side)
  }

  Cut { inside, outside }
}

pub fn Group.with_side(take self, dimension: Size, take side: Values) -> Group {
  var group = self
  group.sides[dimension] = side
  group
}

// Returns what's left of the pieces once the other group's people are taken out.
fn without(pieces: [Group], other: Group) -> List<Group> {
  claim every person: Point {
    depth_in(result, person) == if other.has(person) { 0 } else { depth_in(pieces, person) }
  }

  var left = List<Group>()
  for piece in pieces {
    if piece.overlaps(other) { left.append(piece.cut_by(other).outside) } else { left.push(piece) }
  }

  left
}

// Says whether everyone in the group is in one of the others.
pub fn Group.is_covered_by(self, others: [Group]) -> Bool {
  claim if result {
    every person: Point {
      if @has(person) { is_in_any(others, person) }
    }
  }

  var left: List<Group> = [self]
  for done, other in others {
    invariant every person: Point {
      if @has(person) {
        depth_in(left, person) > 0 or is_in_any(others[..done], person)
      }
    }

    if left.any(piece => piece.overlaps(other)) { left = without(left, other) }
  }

  left.is_empty()
}
