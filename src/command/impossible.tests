// What `impossible` statements reveal, and when they get a plan refused.
import server/scenarios { CommandResult }
import ../main { refusal, run_plan }

const no_married_children = """
  category marital: single, married
  impossible married_children where age: 0-15 where marital: married

  """

test "a statement can reveal a group, and is named" with scenarios {
  plan = """
    table spouses where marital: married
    table adults where marital: married where age: 18+
    protect teens where marital: married where age: 16-17
    """
  stdout = """
    Checked 2 tables, with 2 cells published and 0 withheld.
    The population splits into 6 elementary groups: 3 by age, 2 by marital.

    teens (a.plan:5) is revealed by spouses (a.plan:3), adults (a.plan:4):
      teens =
        + spouses
        - adults
      assuming nobody is in married_children (a.plan:2)

    Not safe: 1 of 1 protected group revealed.

    # Withhold 1 more cell:
    withhold adults
    # Checked again, all tables together: no protected group is then revealed.

    """
  expect run_plan(no_married_children + plan) == CommandResult { exit_code: 1, stdout }
}

test "a statement that leaves one age open reveals nothing" with scenarios {
  plan = """
    category marital: single, married
    impossible married_children where age: 0-14 where marital: married
    table spouses where marital: married
    table adults where marital: married where age: 18+
    protect teens where marital: married where age: 16-17
    """
  stdout = """
    Checked 2 tables, with 2 cells published and 0 withheld.
    The population splits into 8 elementary groups: 4 by age, 2 by marital.

    Safe: 0 of 1 protected group revealed.

    """
  expect run_plan(plan) == CommandResult { stdout }
}

test "statements combine through a category that no table uses" with scenarios {
  plan = """
    areas Mill, Quay
    category work: employed, jobless
    category travel: commutes, stays
    table young where age: 10-17 where travel: commutes by area
    protect teens where area: Mill where age: 16-17 where travel: commutes
    """
  statements = """
    impossible jobless_commuters where work: jobless where travel: commutes
    impossible quay_children where area: Quay where age: 0-9
    impossible child_workers where age: 0-15 where work: employed
    """
  stdout = """
    Checked 1 table, with 2 cells published and 0 withheld.
    The population splits into 32 elementary groups: 2 by area, 4 by age, 2 by work, 2 by travel.

    teens (a.plan:5) is revealed by young (a.plan:4):
      teens =
        + young[Mill]
      assuming nobody is in jobless_commuters (b.plan:1)
      assuming nobody is in child_workers (b.plan:3)

    Not safe: 1 of 1 protected group revealed.

    # Withhold 1 more cell:
    withhold young[Mill]
    # Checked again, all tables together: no protected group is then revealed.

    """
  expect run_plan(plan, statements) == CommandResult { exit_code: 1, stdout }
}

test "a group that's revealed anyway gets an identity with no statement" with scenarios {
  plan = """
    table t where marital: married by age: 18+, 16-17, 0-15, total
    withhold t[16-17]
    protect teens where marital: married where age: 16-17
    """
  stdout = """
    Checked 1 table, with 3 cells published and 1 withheld.
    The population splits into 6 elementary groups: 3 by age, 2 by marital.

    teens (a.plan:5) is revealed by t (a.plan:3):
      teens =
        + t[total]
        - t[18+]
        - t[0-15]

    Not safe: 1 of 1 protected group revealed.

    # Withhold 1 more cell:
    withhold t[18+]
    # Checked again, all tables together: no protected group is then revealed.

    """
  expect run_plan(no_married_children + plan) == CommandResult { exit_code: 1, stdout }
}

test "a withheld cell that's always 0 is listed, and hides nothing" with scenarios {
  plan = """
    table t where marital: married by age: 0-15, 16-17, 18+, total
    withhold t[0-15]
    withhold t[16-17]
    protect teens where marital: married where age: 16-17
    """
  stdout = """
    Checked 1 table, with 2 cells published and 2 withheld.
    The population splits into 6 elementary groups: 3 by age, 2 by marital.

    teens (a.plan:6) is revealed by t (a.plan:3):
      teens =
        + t[total]
        - t[18+]
      assuming nobody is in married_children (a.plan:2)

    Warning: 1 unprotected withheld cell can be worked out:
      t[0-15]

    Not safe: 1 of 1 protected group revealed.

    # Withhold 1 more cell:
    withhold t[18+]
    # Checked again, all tables together: no protected group is then revealed.

    """
  expect run_plan(no_married_children + plan) == CommandResult { exit_code: 1, stdout }
}

test "a withheld cell with a protected group's possible people isn't listed" with scenarios {
  plan = """
    table t where marital: married by age: 0-17, 18+, total
    withhold t[0-17]
    protect young by age: 0-15, 16-17 by marital
    """
  stdout = """
    Checked 1 table, with 2 cells published and 1 withheld.
    The population splits into 6 elementary groups: 3 by age, 2 by marital.
    Left out 1 impossible group of young (a.plan:5).

    young[16-17, married] (a.plan:5) is revealed by t (a.plan:3):
      young[16-17, married] =
        + t[total]
        - t[18+]
      assuming nobody is in married_children (a.plan:2)

    Not safe: 1 of 3 protected groups revealed.

    # Withhold 1 more cell:
    withhold t[18+]
    # Checked again, all tables together: no protected group is then revealed.

    """
  expect run_plan(no_married_children + plan) == CommandResult { exit_code: 1, stdout }
}

test "a `protect` that two statements rule out is refused at its name" with scenarios {
  plan = """
    category marital: single, married, widowed
    impossible married_children where age: 0-15 where marital: married
    impossible widowed_minors where age: 0-17 where marital: widowed
    table t by marital
    protect early where age: 10-15 where marital: married or widowed
    """
  expect run_plan(plan) == refusal(
    "a.plan:5:9: `early` has nobody to protect, as it's ruled out by married_children "
      + "(a.plan:2), widowed_minors (a.plan:3)"
  )
}
