// Searches for the moves that turn impossible people into possible ones, a dimension at a time.
// The search isn't trusted, so each stage has to pass the check at the end of this file.
import ./groups { Cut, Group, Point, is_in_any }
import ./moves { Move, can_move, moved, stays }
import ./values { Values }

// The moves along one dimension. `stuck` has the people who'd be ruled out with any value there, so
// later stages have to move them along other dimensions.
pub data Stage { moves: List<Move>, stuck: List<Group>, case_count: Size }

pub data TooManyCases {}

// People who can't have the `barred` values in a stage's dimension, and can have any other.
type Case { among: Group, barred: Values }

pub fn limits(group: Group, dimension: Size) -> Bool { not group.sides[dimension].is_all() }

pub fn limited_dimensions(group: Group) -> List<Size> {
  List.filled_by(group.sides.size, at => Size(at)).filter(at => limits(group, at))
}

// Moves along a dimension cut the cells that use it, in each dimension that it's tied to. So this
// picks one with few ties, such as a category before the age that eight categories depend on.
// Returns none if no group limits any dimension.
pub fn next_dimension(ruled_out: [Group], is_used: [Bool]) -> Size? {
  var ties = Map<Size, Set<Size>>(), sides = Map<Size, List<Values>>()
  for group in ruled_out {
    limited = limited_dimensions(group)
    for dimension in limited {
      ties.get_or_insert(dimension, Set()).extend(limited)
      sides.get_or_insert(dimension, []).push(group.sides[dimension])
    }
  }

  ties.keys().min_by(at => {
    // An unused dimension cuts no cell, and taking one that has just two ties shortens a chain.
    cost = ties[at].size + if is_used[at] { 2 } else { 0 }

    // Groups that differ only in the chosen dimension, such as one for each area, share a case.
    (cost, sides[at].size, -Set.of(sides[at]).size, -at)
  })
}

fn cases_of(ruled_out: [Group], dimension: Size, max_cases: Int) -> List<Case> {
  everyone = groups.everyone(ruled_out[0].sides.size)
  var cases: List<Case> = [Case { among: everyone, barred: values.union([]) }]
  for group in ruled_out {
    (among, barred) = (group.with_side(dimension, values.all()), group.sides[dimension])
    var added = List<Case>()
    for edit case in cases {
      if not case.among.overlaps(among) or case.barred.has_all(barred) { continue }
      Cut { inside, outside } = case.among.cut_by(among)
      for piece in take outside { added.push(Case { among: piece, barred: case.barred }) }
      case = Case { among: inside, barred: values.union([case.barred, copy barred]) }
    }

    cases.append(added)
    if cases.size > max_cases { fail TooManyCases {} }
  }

  cases
}

// Each run of barred values goes to a value just beside it, so that no side gains an edge.
fn Case.moves(self, dimension: Size) -> List<Move> {
  claim every move in result { move.dimension == dimension }

  edges = @barred.edges()
  edges.chunks(2).map(run => {
    (first, end) = (run[0].at, run.get(1)?.at)
    to = if first > 0 { first - 1 } else { end else panic("some value isn't barred") }
    Move { among: @among, dimension, from: values.range(first, end), to }
  })
}

// `ruled_out` has the groups that limit this dimension.
pub fn Stage.new(ruled_out: [Group], dimension: Size, max_cases: Int) -> Stage {
  claim if succeeds {
    every move in result.moves { move.dimension == dimension }
  }

  cases = cases_of(ruled_out, dimension, max_cases)
  Stage {
    moves: cases.filter(case => not case.barred.is_all()).flat_map(case => case.moves(dimension)),
    stuck: cases.filter(case => case.barred.is_all()).map(case => case.among),
    case_count: cases.size,
  }
}

// Only people who are ruled out are moved or stuck, and anyone who isn't stuck ends up allowed.
pub spec fn Stage.clears(self, ruled_out: [Group]) -> Bool {
  every person: Point {
    (is_in_any(ruled_out, person) or (stays(@moves, person) and not is_in_any(@stuck, person)))
      and if can_move(@moves, person) and not is_in_any(@stuck, person) {
        not is_in_any(ruled_out, moved(@moves, person))
      }
  }
}

pub fn Stage.is_right_for(self, ruled_out: [Group]) -> Bool {
  claim if result { @clears(ruled_out) }

  @moves.all(move => move.movers().is_covered_by(ruled_out))
    and @stuck.all(group => group.is_covered_by(ruled_out))
    and ruled_out.all(group => @leaves_only_stuck(group))
}

fn Stage.leaves_only_stuck(self, group: Group) -> Bool {
  claim if result {
    every person: Point {
      if can_move(@moves, person) and group.has(moved(@moves, person)) { is_in_any(@stuck, person) }
    }
  }

  moves.undo_all(@moves, group).all(piece => piece.is_covered_by(@stuck))
}
