import random
import ./helpers { is_member, random_group, small_world }

fn random_move(edit rng: random.Rng) -> Move {
  (movers, dimension) = (random_group(edit rng), rng.below(4))
  Move {
    among: movers.with_side(dimension, values.all()),
    dimension,
    from: movers.sides[dimension],
    to: rng.below(3),
  }
}

test "the pieces have just the people who are moved into the group, once each" (seed: u64) {
  var rng = random.new(seed)
  (group, moves) = (random_group(edit rng), List.filled_by(5, _ => random_move(edit rng)))
  pieces = undo_all(moves, group)
  for person in small_world {
    var after = copy person
    for move in reverse moves {
      if is_member(after, move.movers()) { after[move.dimension] = move.to }
    }

    expect pieces.count(piece => is_member(person, piece)) == Int(is_member(after, group))
  }
}

test "a group that nobody enters or leaves stays in one piece" {
  children = Group { sides: [values.range(0, 16), values.all()] }
  move = Move { among: children, dimension: 1, from: values.range(1, 2), to: 0 }
  group = Group {
    sides: [values.all(), each(values.all(), values.range(0, 2), values.range(2, none))],
  }

  expect undo_all([move], group) == [group]
}
