// Groups of people, and how their counts relate.
//
// The edges of a plan's groups cut each dimension into pieces, and one piece of each dimension
// makes an elementary group. There are far too many of those to list when a plan has a dozen
// categories. So a count is written in terms of running totals instead: the running total at a
// point counts everyone whose values are all at least that point's. Ages 5 to 9, for example, are
// the total from 5 minus the total from 10. A group needs only the totals at its corners, however
// many elementary groups are inside it. The running totals and the elementary groups' counts
// determine each other, so the same identities hold either way.
import ./values { Edge, Values, one_if }

// A value for each dimension, which describes a person or the corner of a group.
pub type Point = List<Size>

// Everyone whose value is in the matching set, in every dimension.
pub data Group { sides: List<Values> }

// A running total, which is added or subtracted.
pub data Corner { point: Point, is_added: Bool }

pub fn everyone(dimension_count: Size) -> Group {
  Group { sides: List.filled(dimension_count, values.all()) }
}

pub spec fn value_of(person: [Size], dimension: Int) -> Size { person.get(dimension) else 0 }

pub spec fn is_within(sides: [Values], person: [Size]) -> Bool {
  every dimension, side in sides { side.has(value_of(person, dimension)) }
}

pub spec fn Group.has(self, person: [Size]) -> Bool { is_within(@sides, person) }

// Says whether the running total at a point counts this person.
pub spec fn reaches(person: [Size], point: [Size]) -> Bool {
  every dimension, least in point { least <= value_of(person, dimension) }
}

pub spec fn Corner.sign(self) -> Int {
  if @is_added { 1 } else { -1 }
}

pub spec fn Corner.weight(self, person: [Size]) -> Int {
  if reaches(person, @point) { @sign() } else { 0 }
}

fn Corner.extended(self, edge: Edge) -> Corner {
  claim result.point.size == @point.size + 1
  claim every person: Point {
    result.weight(person) == @weight(person) * edge.weight(value_of(person, @point.size))
  }

  Corner { point: @point + [edge.at], is_added: @is_added == edge.is_start }
}

// Adds a dimension to corners that have `dimension` of them so far.
fn extend_all(corners: [Corner], dimension: Size, side: Values) -> List<Corner> {
  proved require every corner in corners { corner.point.size == dimension }
  claim every corner in result { corner.point.size == dimension + 1 }
  claim every person: Point {
    result.sum(corner => corner.weight(person))
      == if side.has(value_of(person, dimension)) {
        corners.sum(corner => corner.weight(person))
      } else {
        0
      }
  }

  edges = side.edges()
  var extended = List<Corner>()
  for done, corner in corners {
    // The claim holds for the corners that have been extended so far.
    invariant every person: Point {
      extended.sum(other => other.weight(person))
        == if side.has(value_of(person, dimension)) {
          corners[..done].sum(other => other.weight(person))
        } else {
          0
        }
    }

    spec before = extended
    for index, edge in edges {
      invariant every person: Point {
        extended.sum(other => other.weight(person))
          == before.sum(other => other.weight(person))
            + corner.weight(person) * edges[..index].sum(
              other => other.weight(value_of(person, dimension))
            )
      }

      extended.push(corner.extended(edge))
    }
  }

  extended
}

// Returns the running totals that make up the group's count.
pub fn Group.corners(self) -> List<Corner> {
  // They count each member of the group once, and nobody else.
  claim every person: Point {
    result.sum(corner => corner.weight(person)) == one_if(@has(person))
  }

  claim every corner in result { corner.point.size == @sides.size }

  var corners: List<Corner> = [Corner { point: [], is_added: true }]
  for dimension, side in @sides {
    // These are the corners of the group that only the dimensions so far define.
    invariant every person: Point {
      corners.sum(corner => corner.weight(person)) == one_if(is_within(@sides[..dimension], person))
    }

    corners = extend_all(corners, dimension, side)
  }

  corners
}
