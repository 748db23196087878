// Names that are refused because they would stand for other people than they seem to.
import server/scenarios { CommandResult, run_command, write_file }
import ../main { mill_plan, refusal, run_plan, with_tool }

test "an area can't be declared again with its accent typed another way" with scenarios {
  expect run_plan(
    "areas Orl\u{E9}ans protect p where area: Orl\u{E9}ans",
    "areas Orle\u{301}ans table t where area: Orle\u{301}ans",
  ) == refusal("b.plan:1:7: `Orle\u{301}ans` is already declared, at a.plan:1")
}

test "an area or a category can't be declared again in other capitals" with scenarios {
  (text, message) = each(
    (
      "areas mill\ntable minors where area: mill where age: 0-17\n",
      "1:7: `mill` is already declared as `Mill`, at a.plan:1",
    ),
    ("category Sex: female, male\n", "1:10: `Sex` is already declared as `sex`, at a.plan:2"),
    (
      "category état: single, married\ncategory État: single, married\n",
      "2:10: `État` is already declared as `état`, at b.plan:1",
    ),
    (
      "category Age: 0-17, 18+\ntable minors where area: Mill by Age\n",
      "1:10: `age` is built in, so it can't be a category",
    ),
  )
  expect run_plan(mill_plan, text) == refusal("b.plan:{message}")
}

test "an area that's written after a defined name in other capitals is refused" with scenarios {
  plan = """
    define area Town = Mill or Quay
    areas Mill, Quay, TOWN
    table t by area
    protect p where area: Town
    """
  expect run_plan(plan) == refusal("a.plan:2:19: `TOWN` is already declared as `Town`, at a.plan:1")
}

test "an area can't be a defined name in other capitals, in either order of files" with scenarios {
  plan = """
    areas Mill, Quay
    define area Town = Mill or Quay
    table children where area: Town where age: 0-15
    protect teens where area: Town where age: 16-17
    """
  with_tool(() => {
    write_file("a.plan", plan)
    write_file("b.plan", "areas town\ntable minors where area: town where age: 0-17\n")
    expect run_command("a.plan b.plan")
      == refusal("b.plan:1:7: `town` is already declared as `Town`, at a.plan:2")
    expect run_command("b.plan a.plan")
      == refusal("a.plan:2:13: `Town` is already declared as `town`, at b.plan:1")
  })
}

const declared_total_advice =
  "would count other people than the rest. For a total, write `total` or `all` in a table's `by`"

test "a total can't be declared as a category's value" with scenarios {
  plan = """
    category sex: female, male, Total
    table t by sex
    withhold t[female]
    protect p where sex: female
    """
  expect run_plan(plan) == refusal("a.plan:1:29: a value named `Total` {declared_total_advice}")
}

test "a total can't be declared as an area" with scenarios {
  plan = "areas Mill, Quay\ntable t by area\nwithhold t[Mill]\nprotect p where area: Mill\n"
  expect run_plan(plan, "areas Allerton, ALL\n")
    == refusal("b.plan:1:17: a value named `ALL` {declared_total_advice}")
}

test "a `define` can be called Total, and a category's value isn't an age" with scenarios {
  plan = """
    category hours: 0-120, more
    define hours Total = 0-120 or more
    table t by age: 0-109 step 55, 110+ by hours: each, Total
    protect p where age: 16-17
    """
  stdout = """
    Checked 1 table, with 9 cells published and 0 withheld.
    The population splits into 10 elementary groups: 5 by age, 2 by hours.

    Safe: 0 of 1 protected group revealed.

    """
  expect run_plan(plan) == CommandResult { stdout }
}
