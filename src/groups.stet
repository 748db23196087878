// Groups of people, and how their counts relate.
//
// The edges of a plan's groups cut each dimension into pieces, and one piece of each dimension
// makes an elementary group. There are far too many of those to list when a plan has a dozen
// categories. So a count is written in terms of running totals instead: the running total at a
// point counts everyone whose values are all at least that point's. Ages 5 to 9, for example, are
// the total from 5 minus the total from 10. A group needs only the totals at its corners, however
// many elementary groups are inside it. The running totals and the elementary groups' counts
// determine each other, so the same identities hold either way.
import ./values { Values }

// A value for each dimension, which describes a person or the corner of a group.
pub type Point = List<Size>

// Everyone whose value is in the matching set, in every dimension.
pub data Group { sides: List<Values> }

// A running total, which is added or subtracted.
pub data Corner { point: Point, is_added: Bool }

pub fn everyone(dimension_count: Size) -> Group {
  Group { sides: List.filled(dimension_count, values.all()) }
}

// Returns the running totals that make up the group's count.
pub fn Group.corners(self) -> List<Corner> {
  var corners: List<Corner> = [Corner { point: [], is_added: true }]
  for side in @sides {
    edges = side.edges()
    corners = corners.flat_map(corner => edges.map(edge => Corner {
      point: corner.point + [edge.at],
      is_added: corner.is_added == edge.is_start,
    }))
  }

  corners
}
