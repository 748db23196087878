// A move gives some people another value in one dimension, such as married children the value
// `single`. src/facts.stet says what that's for.
import ./groups { Cut, Group, Point, depth_in, value_of }
import ./values { Values, one_if }

// Those of the people `among` whose value is one of `from` get the value `to`.
pub data Move { among: Group, dimension: Size, from: Values, to: Size }
  where dimension < among.sides.size and among.sides[dimension].is_all()

pub spec fn Move.takes(self, person: [Size]) -> Bool {
  @among.has(person) and @from.has(value_of(person, @dimension))
}

pub fn Move.movers(self) -> Group {
  claim every person: Point { result.has(person) == @takes(person) }

  @among.with_side(@dimension, @from)
}

pub spec fn Move.applied_to(self, person: Point) -> Point {
  if @dimension < person.size and @takes(person) {
    person.with_item_at(@dimension, @to)
  } else {
    person
  }
}

// Who a person becomes after all the moves. The last is made first.
pub spec fn moved(moves: [Move], person: Point) -> Point {
  claim result.size == person.size

  last = moves.last() else return person
  moved(moves[..moves.size - 1], last.applied_to(person))
}

// The person has a value in each dimension that's moved along.
pub spec fn can_move(moves: [Move], person: Point) -> Bool {
  every move in moves { move.dimension < person.size }
}

pub spec fn stays(moves: [Move], person: Point) -> Bool {
  every move in moves { not move.takes(person) }
}

// Returns the values that end up in the side.
fn Move.side_before(self, side: Values) -> Values {
  claim every value: Size {
    result.has(value) == side.has(if @from.has(value) { @to } else { value })
  }

  if side.has(@to) { values.union([side, @from]) } else { side.without(@from) }
}

// Says whether the move takes anyone into the group or out of it.
pub fn Move.crosses(self, group: Group) -> Bool {
  claim result or every person: Point { group.has(@applied_to(person)) == group.has(person) }

  side = group.sides[@dimension]
  not side.is_all()
    and (if side.has(@to) { not side.has_all(@from) } else { side.overlaps(@from) })
    and group.overlaps(@among)
}

// Returns the people who end up in the group, as pieces that don't overlap.
fn Move.sources(self, group: Group) -> List<Group> {
  claim every piece in result { piece.sides.size == group.sides.size }
  claim every person: Point {
    if @dimension < person.size or not @takes(person) {
      depth_in(result, person) == one_if(group.has(@applied_to(person)))
    }
  }

  Cut { inside, outside } = group.cut_by(@among)
  side = @side_before(group.sides[@dimension])
  if side.is_empty() { outside } else { outside + [inside.with_side(@dimension, side)] }
}

// Returns the people who end up in the pieces.
pub fn Move.undo(self, take pieces: List<Group>) -> List<Group> {
  claim every piece in result {
    any other in old pieces { piece.sides.size == other.sides.size }
  }

  claim every person: Point {
    if @dimension < person.size or not @takes(person) {
      depth_in(result, person) == depth_in(old pieces, @applied_to(person))
    }
  }

  var sources = List<Group>()
  for piece in take pieces {
    if @crosses(piece) { sources.append(@sources(piece)) } else { sources.push(piece) }
  }

  sources
}

// Returns the people who end up in the group after all the moves, as pieces that don't overlap.
pub fn undo_all(moves: [Move], group: Group) -> List<Group> {
  claim every piece in result { piece.sides.size == group.sides.size }
  claim every person: Point {
    if can_move(moves, person) {
      depth_in(result, person) == one_if(group.has(moved(moves, person)))
    }
  }

  claim every person: Point {
    if stays(moves, person) { depth_in(result, person) == one_if(group.has(person)) }
  }

  var pieces: List<Group> = [group]
  for done, move in moves {
    invariant every person: Point {
      if can_move(moves, person) {
        depth_in(pieces, person) == one_if(group.has(moved(moves[..done], person)))
      }
    }

    if pieces.any(piece => move.crosses(piece)) { pieces = move.undo(pieces) }
  }

  pieces
}

pub proof fn moved_in_turn(later: [Move], sooner: [Move], person: Point) {
  claim moved(later + sooner, person) == moved(later, moved(sooner, person))

  if sooner.last() is some(last) {
    moved_in_turn(later, sooner[..sooner.size - 1], last.applied_to(person))
  }
}

pub proof fn moves_along_keep(moves: [Move], dimension: Size, group: Group, person: Point) {
  require dimension < group.sides.size and group.sides[dimension].is_all(),
    every move in moves { move.dimension == dimension }
  claim group.has(moved(moves, person)) == group.has(person)

  if moves.last() is some(last) {
    moves_along_keep(moves[..moves.size - 1], dimension, group, last.applied_to(person))
  }
}
