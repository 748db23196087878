import random
import ./helpers { counts_each_way, read_plan }
import ./model
import ./plan { Cell }

// Returns the positions of the plan's cells that pass the test.
fn cells_where(plan: Plan, is_wanted: fn(Cell) -> Bool) -> List<Size> {
  List.filled_by(plan.cells.size, at => Size(at)).filter(at => is_wanted(plan.cells[at]))
}

test "the guess refuses the same cells as exact arithmetic, and passes its check" (seed: u64) {
  world = model.random_world(seed, has_impossibles: each(false, true)).with_keeps(seed)
  plan = read_plan(world.text)
  counts = counts_each_way(plan)
  secrets = List.filled_by(plan.secrets.size, at => Size(at))
  (kept, others) = (cells_where(plan, cell => cell.is_kept), by_importance(plan, secrets))
  guessed = guess.refused(counts, secrets, kept, others)
  expect guessed == exact_search.refused(counts, secrets, kept, others)

  refused = guessed else return
  expect is_just_enough(
    counts,
    secrets,
    kept + others.filter(cell => not refused.has(cell)),
    refused,
  )
}

test "whatever is guessed, the refused cells are enough, and each is needed" (seed: u64) {
  world = model.random_world(seed).with_keeps(seed)
  plan = read_plan(world.text)
  counts = counts_each_way(plan)
  secrets = List.filled_by(plan.secrets.size, at => Size(at))
  (kept, others) = (cells_where(plan, cell => cell.is_kept), by_importance(plan, secrets))
  var rng = random.new(seed)
  right = guess.refused(counts, secrets, kept, others) else []
  guessed = match each(0..6) {
    0 => none
    1 => Set<Size>()
    2 => Set.of(others.filter(_ => rng.below(4) < 3))
    3 => Set.of(others)
    4 => Set.of(right.last_items(max(right.size - 1, 0)))
    else => Set.of(right + others.filter(cell => not right.has(cell)).last_items(1))
  }

  found = refused_around(plan, counts, secrets, kept, others, guessed)
  expect (found is none) == world.revealed(world.unkept()).has(true)

  cells = found else return
  names = cells.map(cell => plan.cells[cell].name)
  expect not world.revealed(names).has(true)
  for name in names {
    expect world.revealed(names.filter(other => other != name)).has(true)
  }
}

// The kept cells tie each `a` to twice the one before, and so give `b + s + (2^31 - 1) * a0`.
test "a plan that misleads the guess still gets no needless cell" {
  var text = "areas b, a0 protect p where area: b table last where area: s areas s\n"
  for n in 1..=30 {
    text.add("""
      areas a{n}, x{n}, y{n}
      table t{n} by area: a{n - 1} or x{n}, a{n - 1} or y{n}, x{n} or y{n} or a{n}
      keep t{n}[*]

      """)
  }

  parts = List.filled_by(31, n => "a{n}").join(" or ")
  plan = read_plan(text + "table sum where area: {parts} or b or s keep sum")
  (kept, others) = (cells_where(plan, cell => cell.is_kept), by_importance(plan, [0]))
  expect guess.refused(Counts(plan), [0], kept, others) == others
  expect refused_around(plan, Counts(plan), [0], kept, others, Set.of(others)) == []
}
