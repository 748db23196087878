import random
import ./helpers { counts_each_way, read_plan, suggestion_for }
import ./model
import ./plan { Cell }

fn suggested(text: Str) -> List<Text> {
  plan = read_plan(text)
  :withhold(cells) = suggestion_for(plan) else panic("nothing was suggested")
  cells.map(cell => plan.cells[cell].name)
}

const grid = """
  areas a, b, c, d
  category job: p, q, r, s
  category sex: f, m
  table t by area: each, total by job: each, total

  """

test "a cell in a table with totals is covered by a rectangle" {
  expect suggested(grid + "protect x where area: b where job: q")
    == ["t[b, q]", "t[b, s]", "t[d, q]", "t[d, s]"]
}

test "two protected cells cover each other" {
  expect suggested(
    grid + "protect x where area: a where job: p protect y where area: b where job: q"
  ) == ["t[a, p]", "t[a, q]", "t[b, p]", "t[b, q]"]
}

test "cells that are already withheld are put to use" {
  expect suggested(
    grid + "protect x where area: b where job: q withhold t[a, p] withhold t[a, q] withhold t[b, q]"
  ) == ["t[b, p]"]
}

test "a total is withheld if it's itself protected" {
  expect suggested("areas a, b table t by area: each, total protect x") == ["t[b]", "t[total]"]
}

test "a count that's in two tables is withheld from both" {
  expect suggested("areas a, b table t by area table u by area protect x where area: a")
    == ["t[a]", "u[a]"]
}

test "one broad cell is withheld in place of several detailed ones" {
  text = """
    category sex: f, m
    category car: yes, no
    table broad by age: 0-17, 18+
    table sexes by age: 0-15 by sex
    table cars by age: 0-15 by car
    protect teens where age: 16-17
    """
  expect suggested(text) == ["broad[0-17]"]
}

test "a cell that's always 0 is never suggested" {
  text = "table t by age: 18+, 16-17, 0-15, total protect p where age: 16-17"
  expect suggested(text) == ["t[16-17]", "t[0-15]"]
  expect suggested(text + " impossible x where age: 0-15") == ["t[18+]", "t[16-17]"]
}

test "in the model, the suggestion is enough, and every cell of it is needed" (seed: u64) {
  world = model.random_world(seed, has_impossibles: each(false, true))
  names = suggested(world.text)
  expect not world.revealed(names).has(true)
  for name in names {
    expect world.revealed(names.filter(other => other != name)).has(true)
  }
}

test "a rectangle goes around kept cells" {
  expect suggested(grid + "protect x where area: b where job: q keep t[d, *] keep t[*, s]")
    == ["t[b, q]", "t[b, r]", "t[c, q]", "t[c, r]"]
}

test "in the model, only unkept and needed cells are suggested, unless none would do" (seed: u64) {
  world = model.random_world(seed, has_impossibles: each(false, true)).with_keeps(seed)
  unkept = world.unkept()
  if world.revealed(unkept).has(true) {
    plan = read_plan(world.text)
    expect suggestion_for(plan) is :blocked(identities)
      and identities.map(found => found is not none) == world.revealed(unkept)
    return
  }

  names = suggested(world.text)
  expect not world.revealed(names).has(true)
  for name in names {
    expect unkept.has(name)
    expect world.revealed(names.filter(other => other != name)).has(true)
  }
}

test "the model's keeps often change a suggestion, and often block one" {
  var changed = 0, blocked = 0
  for seed in 0..100 {
    plain = model.random_world(u64(seed))
    world = plain.with_keeps(u64(seed))
    if world.revealed(world.unkept()).has(true) {
      blocked += 1
    } else if suggested(world.text) != suggested(plain.text) {
      changed += 1
    }
  }

  expect changed >= 10 and blocked >= 10
}

// Returns the positions of the plan's cells that pass the test.
fn cells_where(plan: Plan, is_wanted: fn(Cell) -> Bool) -> List<Size> {
  List.filled_by(plan.cells.size, at => Size(at)).filter(at => is_wanted(plan.cells[at]))
}

test "the guess refuses the same cells as exact arithmetic, and passes its check" (seed: u64) {
  world = model.random_world(seed, has_impossibles: each(false, true)).with_keeps(seed)
  plan = read_plan(world.text)
  counts = counts_each_way(plan)
  secrets = List.filled_by(plan.secrets.size, at => Size(at))
  (kept, others) = (cells_where(plan, cell => cell.is_kept), by_importance(plan, secrets))
  guessed = guess.refused(counts, secrets, kept, others)
  expect guessed
    == Release.of(counts, secrets, kept).map(start => refused_in_order(counts, start, others))

  refused = guessed else return
  expect is_just_enough(
    counts,
    secrets,
    kept + others.filter(cell => not refused.has(cell)),
    refused,
  )
}

test "whatever is guessed, the refused cells are enough, and each is needed" (seed: u64) {
  world = model.random_world(seed).with_keeps(seed)
  plan = read_plan(world.text)
  counts = counts_each_way(plan)
  secrets = List.filled_by(plan.secrets.size, at => Size(at))
  (kept, others) = (cells_where(plan, cell => cell.is_kept), by_importance(plan, secrets))
  var rng = random.new(seed)
  right = guess.refused(counts, secrets, kept, others) else []
  guessed = match each(0..6) {
    0 => none
    1 => Set<Size>()
    2 => Set.of(others.filter(_ => rng.below(4) < 3))
    3 => Set.of(others)
    4 => Set.of(right.last_items(max(right.size - 1, 0)))
    else => Set.of(right + others.filter(cell => not right.has(cell)).last_items(1))
  }

  found = refused_around(plan, counts, secrets, kept, others, guessed)
  expect (found is none) == world.revealed(world.unkept()).has(true)

  cells = found else return
  names = cells.map(cell => plan.cells[cell].name)
  expect not world.revealed(names).has(true)
  for name in names {
    expect world.revealed(names.filter(other => other != name)).has(true)
  }
}

// The kept cells tie each `a` to twice the one before, and so give `b + s + (2^31 - 1) * a0`.
test "a plan that misleads the guess still gets no needless cell" {
  var text = "areas b, a0 protect p where area: b table last where area: s areas s\n"
  for n in 1..=30 {
    text.add("""
      areas a{n}, x{n}, y{n}
      table t{n} by area: a{n - 1} or x{n}, a{n - 1} or y{n}, x{n} or y{n} or a{n}
      keep t{n}[*]

      """)
  }

  parts = List.filled_by(31, n => "a{n}").join(" or ")
  plan = read_plan(text + "table sum where area: {parts} or b or s keep sum")
  (kept, others) = (cells_where(plan, cell => cell.is_kept), by_importance(plan, [0]))
  expect guess.refused(Counts(plan), [0], kept, others) == others
  expect refused_around(plan, Counts(plan), [0], kept, others, Set.of(others)) == []
}
