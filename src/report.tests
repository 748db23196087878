import ./helpers { audit_of, read_plan, suggestion_for }
import ./model { Count }

// Reads `name` or `3 * name`, and adds that multiple of the count to each kind of person's balance.
fn add_multiple(edit balance: Map<Int, Int>, sign: Int, text: Str, counts: [Count]) {
  (before, after) = text.cut_text(" * ")
  times = if after is none { 1 } else { before.to_int() else panic("not a number: {text}") }
  name = after else before
  count = counts.first_where(count => count.name == name) else panic("no such count: {name}")
  expect times > 0 and not count.is_withheld
  for kind, is_counted in count.kinds {
    balance.get_or_insert(kind, 0) += sign * times * is_counted
  }
}

fn is_exact(balance: Map<Int, Int>, assumed: [Count]) -> Bool {
  balance.all((kind, amount) => amount == 0 or assumed.any(statement => statement.kinds[kind] == 1))
}

// The proofs stop at the identities, so this reads the printed text back.
test "the printed arithmetic is true, with no withheld cell or needless statement" (seed: u64) {
  world = model.random_world(seed, has_impossibles: each(false, true))
  plan = read_plan(world.text)
  revealed_anyway = model.World { ..world, impossibles: [] }.revealed([])
  var printed = List<Text>()
  for paragraph in verdict(plan, audit_of(plan)).trim().split_text("\n\n") {
    lines = paragraph.lines()
    if lines.size == 1 or paragraph.starts_with("Warning: ") { continue }

    var balance = Map<Int, Int>(), names = List<Text>()
    printed.push(lines[0].cut_text(" (").0)
    add_multiple(edit balance, -1, lines[1].trim().trim_suffix(" ="), world.secrets)
    for line in lines[2..] {
      if line.strip_prefix("  assuming nobody is in ") is some(rest) {
        names.push(rest.cut(' ').0)
        continue
      }

      expect names.is_empty()
      (sign, some(term)) = line.trim().cut(' ') else panic("not a term: {line}")
      add_multiple(edit balance, if sign == "+" { 1 } else { -1 }, term, world.cells)
    }

    assumed = world.impossibles.filter(statement => names.has(statement.name))
    expect assumed.map(statement => statement.name) == names
    expect is_exact(balance, assumed)
    for spare in assumed {
      expect not is_exact(balance, assumed.filter(other => other != spare))
    }

    secret =
      world.secrets.find_where(secret => secret.name == printed.last()) else panic("no such group")
    expect names.is_empty() == revealed_anyway[secret]
  }

  for index, is_revealed in world.revealed([]) {
    expect printed.has(world.secrets[index].name) == is_revealed
  }
}

test "elementary groups are counted, even when an Int can't hold their number" {
  var text = "protect p\n"
  for n in 0..20 {
    text.add("category c{n}: a, b, c, d, e, f, g, h, i, j table t{n} by c{n}\n")
  }

  plan = read_plan(text)
  expect overview(plan).contains("splits into 100,000,000,000,000,000,000 elementary groups")
  expect not audit_of(plan).is_safe()
  expect overview(read_plan("table t protect p"))
    .ends_with("The population is 1 elementary group.\n")
}

test "an `impossible` splits the population, but is neither a table nor a cell" {
  plan = read_plan("areas a, b table t protect p impossible x where area: a where age: 5-9")
  expect overview(plan).lines() == [
    "Checked 1 table, with 1 cell published and 0 withheld.",
    "The population splits into 6 elementary groups: 2 by area, 3 by age.",
  ]
}

test "groups that are left out are counted for each `protect`, and still split the population" {
  plan = read_plan("""
    table t impossible x where age: 100-1999 or 2000+
    protect years by age: 0-1999 step 1
    protect adults where age: 18+
    protect bands by age: 90+, 100+
    """)
  expect overview(plan).lines()[1..] == [
    "The population splits into 2,001 elementary groups: 2,001 by age.",
    "Left out 1,900 impossible groups of years (plan:2).",
    "Left out 1 impossible group of bands (plan:4).",
  ]
}

test "the kept cells' arithmetic is all in comments, with its multiples and statements" {
  plan = read_plan("""
    areas a, b, c
    table t by area: a or b, b or c, a or c, a
    keep t[a or b] keep t[b or c] keep t[a or c]
    impossible x where area: a where age: 0-15
    protect p where area: a where age: 16+
    protect q where area: b or c
    """)
  expect suggestion(plan, suggestion_for(plan)).lines()[1..] == [
    "# No withholding can make this plan safe, as the kept cells alone reveal 2 protected groups:",
    "#   2 * p =",
    "#     + t[a or b]",
    "#     + t[a or c]",
    "#     - t[b or c]",
    "#   assuming nobody is in x (plan:4)",
    "#   q =",
    "#     + t[b or c]",
  ]
}
