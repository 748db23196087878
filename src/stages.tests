import random
import ./helpers { random_group }

// Dimension 0 is age, and the others are categories.
fn children_with(category: Size, side: Values) -> Group {
  groups.everyone(4).with_side(0, values.range(0, 16)).with_side(category, side)
}

test "any stage passes its check, and leaves its dimension out of what's stuck" (seed: u64) {
  var rng = random.new(seed)
  ruled_out = List.filled_by(1 + rng.below(8), _ => random_group(edit rng))
  dimension = rng.below(4)
  stage = Stage(ruled_out, dimension, max_cases: 27)
  expect stage.is_right_for(ruled_out)
  expect not stage.stuck.any(group => limits(group, dimension))
}

test "a wrong stage fails the check" {
  ruled_out = [children_with(1, values.range(1, 3))]
  stage = Stage(ruled_out, 1, max_cases: 2)
  [move] = stage.moves else panic("there's one run")
  expect not Stage { ..stage, moves: [] }.is_right_for(ruled_out)
  expect not Stage { ..stage, moves: [Move { ..move, to: 2 }] }.is_right_for(ruled_out)
  expect not Stage { ..stage, moves: [Move { ..move, from: values.range(1, 4) }] }.is_right_for(
    ruled_out
  )
  expect not Stage { ..stage, stuck: [move.among] }.is_right_for(ruled_out)
}

test "a stage with too many cases is given up" {
  expect Stage([children_with(1, values.range(1, 3))], 1, max_cases: 1) fails TooManyCases {}
}

test "a category goes before the age that several depend on, and an unused one goes first" {
  ruled_out = List.filled_by(3, n => children_with(n + 1, values.range(1, none)))
  expect next_dimension(ruled_out, [true, true, true, true]) == 3
  expect next_dimension(ruled_out, [true, true, false, true]) == 2
  expect next_dimension([groups.everyone(4)], [true, true, true, true]) is none
}

test "groups that differ in one dimension are moved along it" {
  ruled_out = List.filled_by(
    3,
    n => children_with(1, values.range(n, n + 1)).with_side(2, values.range(1, none)),
  )
  expect next_dimension(ruled_out, [true, true, true, true]) == 1
}
