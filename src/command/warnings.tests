// The warning of withheld cells that can be worked out. verdicts.tests tries it on random plans.
import server/scenarios { CommandResult }
import ../main { run_plan }

const two_areas = "areas Mill, Quay\ncategory sex: female, male\n"

test "withheld cells that a total gives are each listed once, in the table's order" with scenarios {
  plan = """
    table people by area: each, total by sex
    withhold people[Quay, male]
    withhold people[Quay, *]
    protect oldest where age: 90+
    """
  stdout = """
    Checked 1 table, with 4 cells published and 2 withheld.
    The population splits into 8 elementary groups: 2 by area, 2 by age, 2 by sex.

    Warning: 2 unprotected withheld cells can be worked out:
      people[Quay, female]
      people[Quay, male]

    Safe: 0 of 1 protected group revealed.

    """
  expect run_plan(two_areas + plan) == CommandResult { stdout }
}

test "a withheld cell that another file's table gives is listed" with scenarios {
  stdout = """
    Checked 2 tables, with 2 cells published and 2 withheld.
    The population splits into 8 elementary groups: 2 by area, 2 by age, 2 by sex.

    Warning: 1 unprotected withheld cell can be worked out:
      people[Quay]

    Safe: 0 of 1 protected group revealed.

    """
  plan = "table people by area withhold people[*] protect oldest where age: 90+"
  expect run_plan(two_areas + plan, "table quay where area: Quay by sex")
    == CommandResult { stdout }
}

test "the warning follows the disclosures, and leaves out their cells" with scenarios {
  plan = """
    table people by area: each, total by sex
    withhold people[Quay, *]
    protect women where area: Quay where sex: female
    """
  stdout = """
    Checked 1 table, with 4 cells published and 2 withheld.
    The population splits into 4 elementary groups: 2 by area, 2 by sex.

    women (a.plan:5) is revealed by people (a.plan:3):
      women =
        + people[total, female]
        - people[Mill, female]

    Warning: 1 unprotected withheld cell can be worked out:
      people[Quay, male]

    Not safe: 1 of 1 protected group revealed.

    # Withhold 1 more cell:
    withhold people[Mill, female]
    # Checked again, all tables together: no protected group is then revealed.

    """
  expect run_plan(two_areas + plan) == CommandResult { exit_code: 1, stdout }
}

test "one of hundreds of withheld cells is listed" with scenarios {
  plan = """
    areas Mill, Quay
    table years by area: total, each by age: 0-99 step 1, 100+
    table quay where area: Quay where age: 100+
    protect oldest where area: Mill where age: 100+
    withhold years[Mill, *]
    withhold years[Quay, *]
    keep years[total, *]
    """
  stdout = """
    Checked 2 tables, with 102 cells published and 202 withheld.
    The population splits into 202 elementary groups: 2 by area, 101 by age.

    oldest (a.plan:4) is revealed by years (a.plan:2), quay (a.plan:3):
      oldest =
        + years[total, 100+]
        - quay

    Warning: 1 unprotected withheld cell can be worked out:
      years[Quay, 100+]

    Not safe: 1 of 1 protected group revealed.

    # Withhold 1 more cell:
    withhold quay
    # Checked again, all tables together: no protected group is then revealed.

    """
  expect run_plan(plan) == CommandResult { exit_code: 1, stdout }
}

test "withheld cells that cover each other get no warning" with scenarios {
  plan = """
    areas Mill, Quay
    category grade: a, A
    table t by area: each, total by grade: each, total
    withhold t[Mill, a] withhold t[Mill, A] withhold t[Quay, a] withhold t[Quay, A]
    protect p where area: Mill where grade: A
    """
  stdout = """
    Checked 1 table, with 5 cells published and 4 withheld.
    The population splits into 4 elementary groups: 2 by area, 2 by grade.

    Safe: 0 of 1 protected group revealed.

    """
  expect run_plan(plan, "# Nothing more is withheld yet.\n") == CommandResult { stdout }
}
