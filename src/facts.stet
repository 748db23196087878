// What follows from a plan's `impossible` statements.
//
// Two sums of counts are the same if they agree on every possible person. To compare them, each
// impossible person is given a possible *stand-in*: a married child's may be a single child. A
// group is then replaced by the people whose stand-ins are in it. Possible people stand in for
// themselves, so two sums agree on those just if their replacements agree on everyone, which
// corners can tell.
//
// Cutting the impossible people out of each group would do too, but each cell would then be cut in
// every dimension that any statement names, and its corners would multiply with each one.
import big { Integer }
import ./groups { Corner, Group, Point, depth_in, is_in_any }
import ./moves { Move, can_move, moved, stays }
import ./plan { Place }
import ./stages { Stage }
import ./values { one_if }

// A statement that nobody is in a group.
pub data Impossible { name: Text, place: Place, group: Group }

pub spec fn is_possible(person: [Size], statements: [Impossible]) -> Bool {
  every statement in statements { not statement.group.has(person) }
}

// `is_used` says of each dimension whether any count depends on it, which only guides the search.
pub type Facts {
  pub readonly statements: List<Impossible>,
  pub readonly is_used: List<Bool>,
  pub readonly case_count: Int,
  moves: List<Move>,
  is_anyone_possible: Bool,
}
  // Possible people stand in for themselves.
  claim every person: Point {
    if is_possible(person, @statements) { @is_anyone_possible and stays(@moves, person) }
  }

  // Every stand-in is possible.
  claim every person: Point {
    if @is_anyone_possible and person.size == @is_used.size {
      can_move(@moves, person) and is_possible(moved(@moves, person), @statements)
    }
  }

pub fn Facts.new(statements: [Impossible], is_used: [Bool], max_cases: Int) -> Facts {
  claim if succeeds {
    result.statements == statements and result.is_used == is_used
  }

  var left = statements.map(statement => statement.group), found = List<Move>()
  var is_cut = copy is_used, case_count = 0
  while stages.next_dimension(left, is_cut) is some(dimension) {
    invariant is_cut.size == is_used.size
    invariant every move in found { move.dimension < is_used.size }
    invariant every person: Point {
      if is_possible(person, statements) { stays(found, person) and not is_in_any(left, person) }
    }

    // Only the people who are `left` have no stand-in yet.
    invariant every person: Point {
      if person.size == is_used.size and not is_in_any(left, person) {
        is_possible(moved(found, person), statements)
      }
    }

    if is_cut[dimension] { mark_tied(edit is_cut, left, dimension) }
    stage = checked_stage(left, dimension, max_cases - case_count)
    prove every person: Point {
      moved(found + stage.moves, person) == moved(found, moved(stage.moves, person))
    } by {
      moves.moved_in_turn(found, stage.moves, person)
    }

    case_count += stage.case_count
    found.append(stage.moves)
    left = stage.stuck
  }

  // Any group that's left limits no dimension.
  if not left.is_empty() and not groups.everyone(is_used.size).is_covered_by(left) {
    panic("some impossible people have no stand-in")
  }

  Facts { statements, is_used, case_count, moves: found, is_anyone_possible: left.is_empty() }
}

// Returns what follows from just some of the statements. The plan's size was checked with them all.
pub fn Facts.only(self, statements: [Impossible]) -> Facts {
  claim result.statements == statements

  Facts(statements, @is_used, max_cases: Int.max_value()) catch _ { panic("there's no limit") }
}

// Returns some of the candidates that are enough, in order and with none to spare. All of them
// together have to be enough.
pub fn Facts.needed(
  self,
  candidates: [Impossible],
  is_enough: fn(Facts) -> Bool,
) -> List<Impossible> {
  // Usually few are needed, so this tries dropping halves, then quarters, and so on down to one.
  var kept = copy candidates, width = max(candidates.size, 2)
  while width > 1 {
    width = width.ceil_div(2)
    var end = kept.size
    while end > 0 {
      start = max(end - width, 0)
      fewer = kept[..start] + kept[end..]
      if is_enough(@only(fewer)) { kept = fewer }
      end = start
    }
  }

  kept
}

// Marks the dimensions that share a group with this one.
fn mark_tied(edit marks: [Bool], ruled_out: [Group], dimension: Size) {
  for group in ruled_out {
    if not stages.limits(group, dimension) { continue }
    for tied in stages.limited_dimensions(group) { marks[tied] = true }
  }
}

// The groups that don't limit the dimension are stuck as they are.
fn checked_stage(ruled_out: [Group], dimension: Size, max_cases: Int) -> Stage {
  claim if succeeds {
    result.clears(ruled_out) and every move in result.moves { move.dimension == dimension }
  }

  own = ruled_out.filter(group => stages.limits(group, dimension))
  others = ruled_out.filter(group => not stages.limits(group, dimension))
  stage = Stage(own, dimension, max_cases)
  if not stage.is_right_for(own) {
    panic("the stand-ins for impossible people failed their check")
  }

  prove every group in others {
    every person: Point { group.has(moved(stage.moves, person)) == group.has(person) }
  } by {
    moves.moves_along_keep(stage.moves, dimension, group, person)
  }

  Stage { ..stage, stuck: others + stage.stuck }
}

pub spec fn Facts.stand_in(self, person: Point) -> Point? {
  if @is_anyone_possible { moved(@moves, person) } else { none }
}

// Says whether the person's stand-in is in the group.
pub spec fn Facts.counts(self, group: Group, person: Point) -> Bool {
  @stand_in(person) is some(other) and group.has(other)
}

// Returns the people whose stand-ins are in the group, as pieces that don't overlap.
fn Facts.pieces(self, group: Group) -> List<Group> {
  claim every piece in result { piece.sides.size == group.sides.size }
  claim every person: Point {
    if person.size == @is_used.size { depth_in(result, person) == one_if(@counts(group, person)) }
  }

  claim every person: Point {
    if is_possible(person, @statements) { depth_in(result, person) == one_if(group.has(person)) }
  }

  if @is_anyone_possible { moves.undo_all(@moves, group) } else { [] }
}

// Returns the most corners that the group gains at any point as it's cut into its pieces. Counting
// stops once that's over the limit.
pub fn Facts.added_corners(self, group: Group, limit: Integer) -> Integer {
  own = group.corner_count()
  var pieces: List<Group> = [group], most = Integer.from_int(0)
  for move in @moves {
    if not pieces.any(piece => move.crosses(piece)) { continue }
    pieces = move.undo(pieces)
    var added = own.neg()
    for piece in pieces { added = added.add(piece.corner_count()) }
    if added.compare(most) > 0 { most = added }
    if most.compare(limit) > 0 { break }
  }

  most
}

// No possible person is in the group.
pub spec fn is_ruled_out(group: Group, statements: [Impossible]) -> Bool {
  every person: Point { not (is_possible(person, statements) and group.has(person)) }
}

pub fn Facts.rule_out(self, group: Group) -> Bool {
  claim if result { is_ruled_out(group, @statements) }

  @pieces(group).is_empty()
}

// Returns running totals that make up the group's count, if nobody is impossible. A point may be
// there several times.
pub fn Facts.corners(self, group: Group) -> List<Corner> {
  claim every corner in result { corner.point.size == group.sides.size }
  claim every person: Point {
    if person.size == @is_used.size {
      result.sum(corner => corner.weight(person)) == one_if(@counts(group, person))
    }
  }

  claim every person: Point {
    if is_possible(person, @statements) {
      result.sum(corner => corner.weight(person)) == one_if(group.has(person))
    }
  }

  if @is_anyone_possible and @moves.is_empty() { return group.corners() }

  pieces = @pieces(group)
  var corners = List<Corner>()
  for done, piece in pieces {
    invariant every person: Point {
      corners.sum(corner => corner.weight(person)) == depth_in(pieces[..done], person)
    }

    corners.append(piece.corners())
  }

  corners
}
