import random
import ./helpers { audit_of, counts_each_way, read_plan }
import ./model

// Writes the identity of each protected group on one line.
fn findings(text: Str) -> List<Text> {
  plan = read_plan(text)
  run(plan, counts_each_way(plan)).identities.map(found => {
    identity = found else return "safe"
    terms = identity.terms.map(term => "{term.times} {plan.cells[term.cell].name}")
    "{identity.scale} = {terms.join(", ")}"
  })
}

test "two tables that are safe apart reveal the ages between their bands" {
  protection = "protect p where age: 16-17\n"
  (first, second) = ("table a by age: 0-17, 18+\n", "table b by age: 0-15, 16+\n")
  expect findings(protection + first) == ["safe"]
  expect findings(protection + second) == ["safe"]
  expect findings(protection + first + second) == ["1 = 1 a[0-17], -1 b[0-15]"]
}

test "a withheld cell is recovered from its total, until another is withheld" {
  text = "areas a, b, c table t by area: each, total withhold t[a] protect p where area: a\n"
  expect findings(text) == ["1 = -1 t[b], -1 t[c], 1 t[total]"]
  expect findings(text + "withhold t[c]") == ["safe"]
}

test "withholding a cell doesn't withhold the same count in another table" {
  expect findings(
    "areas a, b table t by area table u by area withhold t[a] protect p where area: a"
  ) == ["1 = 1 u[a]"]
}

test "three overlapping areas give twice a count" {
  expect findings("areas a, b, c table t by area: a or b, b or c, a or c protect p where area: a")
    == ["2 = 1 t[a or b], -1 t[b or c], 1 t[a or c]"]
}

test "a published total is used in place of its parts" {
  text = "areas a, b, c, d, e table t by area: each, total by age: 0-15, 16+, total\n"
  expect findings(text + "protect p where age: 16+") == ["1 = 1 t[total, 16+]"]
  expect findings(text + "protect p where area: a or b or c or d")
    == ["1 = -1 t[e, total], 1 t[total, total]"]
}

test "a withheld cell is recovered along its shortest line" {
  text = """
    areas a, b, c, d, e
    protect p where area: b where age: 16+
    withhold t[16+, b]
    table t by age: 0-15, 16+, total by area: each, total
    """
  expect findings(text) == ["1 = -1 t[0-15, b], 1 t[total, b]"]
}

test "ages have no upper limit" {
  expect findings("table t by age: 0-99, 100-120, all protect p where age: 100-120 or 121+")
    == ["1 = -1 t[0-99], 1 t[all]"]
  expect findings("table t by age: 0-99, 100-120 protect p where age: 100-120 or 121+") == ["safe"]
}

test "multiples that don't fit in an Int are still exact" {
  var rng = random.new(1)
  areas = List.filled_by(60, n => "a{n}")
  zones = areas.map(_ => areas.filter(_ => rng.below(2) == 0).join(" or "))
  plan = read_plan(
    "areas {areas.join(", ")} table t by area: {zones.join(", ")} protect p where area: a0"
  )
  expect audit_of(plan).identities is [some(identity)] and identity.scale.to_int() is none
}

test "withheld cells are followed through bands that are too long to write as cells" {
  bands = List.filled_by(98, age => "0-{age + 1}").join(", ")
  text = """
    table years by age: 0-98 step 1 withhold years[50] withhold years[60] withhold years[61]
    table sums by age: {bands} withhold sums[0-60]
    protect p by age: 50, 60
    """
  expect findings(text) == ["1 = -1 sums[0-49], 1 sums[0-50]", "safe"]
  expect exposed_in(text) == []
}

type AreaMask = Int where 1 <= it <= 15

fn row_of(mask: AreaMask) -> Text {
  [0, 1, 2, 3].filter(bit => ((mask >> bit) & 1) == 1).map(bit => "a{bit}").join(" or ")
}

test "a total is accepted just if it adds nothing to its rows" (
  first: AreaMask,
  more: List<AreaMask>,
) {
  rows = Set.of([first] + more).map(mask => row_of(mask)).join(", ")
  text = "areas a0, a1, a2, a3 protect everyone table t by area: {rows}"
  if findings(text) == ["safe"] {
    expect read_plan("{text}, total") fails _
  } else {
    expect read_plan("{text}, total") succeeds
  }
}

test "a wrong verdict fails the check" {
  plan = read_plan("areas a, b, c table t by area: a protect p by area: a, b")
  audit = audit_of(plan)
  expect audit.is_right_about(plan)
  expect not Audit { ..audit, identities: [none, none] }.is_right_about(plan)
  expect not Audit { ..audit, identities: audit.identities.reversed() }.is_right_about(plan)
  expect not Audit { ..audit, identities: [] }.is_right_about(plan)
}

test "the same groups are revealed as in the model" (seed: u64) {
  world = model.random_world(seed, has_impossibles: each(false, true))
  plan = read_plan(world.text)
  expect run(plan, counts_each_way(plan)).identities.map(found => found is not none)
    == world.revealed([])
}

test "the model's worlds have plenty of both verdicts" {
  verdicts = List.filled_by(50, seed => model.random_world(u64(seed)).revealed([]))
  expect verdicts.count(revealed => revealed.has(true)) >= 15
  expect verdicts.count(revealed => revealed.has(false)) >= 15
}

test "the model's statements often reveal a group, and often leave one out" {
  worlds = List.filled_by(200, seed => model.random_world(u64(seed), has_impossibles: true))
  expect worlds.count(
    world => world.revealed([]) != model.World { ..world, impossibles: [] }.revealed([])
  ) >= 30
  expect worlds.count(world => not world.left_out.is_empty()) >= 30
}

fn exposed_in(text: Str) -> List<Text> {
  plan = read_plan(text)
  run(plan, counts_each_way(plan)).exposed.map(cell => plan.cells[cell].name)
}

test "a withheld cell is exposed by its total, until another is withheld" {
  text = "areas a, b, c table t by area: each, total withhold t[a]\n"
  expect exposed_in(text) == ["t[a]"]
  expect exposed_in(text + "withhold t[c]") == []
}

test "a cell is exposed if twice its count is known, in each table that withholds it" {
  text = """
    areas a, b, c
    table u where area: a
    table t by area: a or b, b or c, a or c, c, a
    withhold t[a] withhold t[c] withhold u
    """
  expect exposed_in(text) == ["u", "t[c]", "t[a]"]
}

test "a cell is left out just if a protected group has the same people, however it's written" {
  text = """
    areas a, b
    category kind: person
    table t by age: 0-17, 18+, total
    withhold t[0-17]

    """
  same = "where age: 10-17 or 0-9 or 5 where area: b or a where kind: person"
  expect exposed_in(text + "protect p {same}") == []
  expect exposed_in(text + "protect p by age: 0-16, 17, 0-18") == ["t[0-17]"]
}

test "a cell that's always 0 is exposed, even if a `protect` names it" {
  text = "table t by age: 0-15, 16+ withhold t[*] impossible x where age: 0-15 "
  expect exposed_in(text + each("", "protect p by age: 0-15, 16+")) == ["t[0-15]"]
}

test "the same cells are exposed as in the model" (seed: u64) {
  world = model.random_world(seed, has_impossibles: each(false, true))
  expect exposed_in(world.text) == world.exposed()
}

test "the model's worlds have plenty of exposed, hidden and protected withheld cells" {
  var with_exposed = 0, with_hidden = 0, with_protected = 0
  for seed in 0..100 {
    world = model.random_world(u64(seed))
    withheld = world.cells.filter(cell => cell.is_withheld)
    protected = withheld.count(cell => world.secrets.any(secret => secret.kinds == cell.kinds))
    exposed = world.exposed().size
    if exposed > 0 { with_exposed += 1 }
    if protected > 0 { with_protected += 1 }
    if withheld.size > exposed + protected { with_hidden += 1 }
  }

  expect with_exposed >= 30 and with_hidden >= 30 and with_protected >= 10
}
