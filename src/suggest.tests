import ./helpers { read_plan, suggestion_for }
import ./model

fn suggested(text: Str) -> List<Text> {
  plan = read_plan(text)
  :withhold(cells) = suggestion_for(plan) else panic("nothing was suggested")
  cells.map(cell => plan.cells[cell].name)
}

const grid = """
  areas a, b, c, d
  category job: p, q, r, s
  category sex: f, m
  table t by area: each, total by job: each, total

  """

test "a cell in a table with totals is covered by a rectangle" {
  expect suggested(grid + "protect x where area: b where job: q")
    == ["t[b, q]", "t[b, s]", "t[d, q]", "t[d, s]"]
}

test "two protected cells cover each other" {
  expect suggested(
    grid + "protect x where area: a where job: p protect y where area: b where job: q"
  ) == ["t[a, p]", "t[a, q]", "t[b, p]", "t[b, q]"]
}

test "cells that are already withheld are put to use" {
  expect suggested(
    grid + "protect x where area: b where job: q withhold t[a, p] withhold t[a, q] withhold t[b, q]"
  ) == ["t[b, p]"]
}

test "a total is withheld if it's itself protected" {
  expect suggested("areas a, b table t by area: each, total protect x") == ["t[b]", "t[total]"]
}

test "a count that's in two tables is withheld from both" {
  expect suggested("areas a, b table t by area table u by area protect x where area: a")
    == ["t[a]", "u[a]"]
}

test "one broad cell is withheld in place of several detailed ones" {
  text = """
    category sex: f, m
    category car: yes, no
    table broad by age: 0-17, 18+
    table sexes by age: 0-15 by sex
    table cars by age: 0-15 by car
    protect teens where age: 16-17
    """
  expect suggested(text) == ["broad[0-17]"]
}

test "a cell that's always 0 is never suggested" {
  text = "table t by age: 18+, 16-17, 0-15, total protect p where age: 16-17"
  expect suggested(text) == ["t[16-17]", "t[0-15]"]
  expect suggested(text + " impossible x where age: 0-15") == ["t[18+]", "t[16-17]"]
}

test "in the model, the suggestion is enough, and every cell of it is needed" (seed: u64) {
  world = model.random_world(seed, has_impossibles: each(false, true))
  names = suggested(world.text)
  expect not world.revealed(names).has(true)
  for name in names {
    expect world.revealed(names.filter(other => other != name)).has(true)
  }
}

test "a rectangle goes around kept cells" {
  expect suggested(grid + "protect x where area: b where job: q keep t[d, *] keep t[*, s]")
    == ["t[b, q]", "t[b, r]", "t[c, q]", "t[c, r]"]
}

test "in the model, only unkept and needed cells are suggested, unless none would do" (seed: u64) {
  world = model.random_world(seed, has_impossibles: each(false, true)).with_keeps(seed)
  unkept = world.unkept()
  if world.revealed(unkept).has(true) {
    plan = read_plan(world.text)
    expect suggestion_for(plan) is :blocked(identities)
      and identities.map(found => found is not none) == world.revealed(unkept)
    return
  }

  names = suggested(world.text)
  expect not world.revealed(names).has(true)
  for name in names {
    expect unkept.has(name)
    expect world.revealed(names.filter(other => other != name)).has(true)
  }
}

test "the model's keeps often change a suggestion, and often block one" {
  var changed = 0, blocked = 0
  for seed in 0..100 {
    plain = model.random_world(u64(seed))
    world = plain.with_keeps(u64(seed))
    if world.revealed(world.unkept()).has(true) {
      blocked += 1
    } else if suggested(world.text) != suggested(plain.text) {
      changed += 1
    }
  }

  expect changed >= 10 and blocked >= 10
}
