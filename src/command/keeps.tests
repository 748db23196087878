// How `keep` changes the suggestion, and when it gets a plan refused.
import server/scenarios { CommandResult, run_command, write_file }
import ../main { refusal, run_plan, with_tool, write_files }
import ../model

test "another cell is suggested in place of a kept one" with scenarios {
  plan = """
    table voters where age: 18+
    table workers where age: 16+
    protect teens where age: 16-17
    keep workers
    """
  stdout = """
    Checked 2 tables, with 2 cells published and 0 withheld.
    The population splits into 3 elementary groups: 3 by age.

    teens (a.plan:3) is revealed by voters (a.plan:1), workers (a.plan:2):
      teens =
        + workers
        - voters

    Not safe: 1 of 1 protected group revealed.

    # Withhold 1 more cell:
    withhold voters
    # Checked again, all tables together: no protected group is then revealed.

    """
  expect run_plan(plan) == CommandResult { exit_code: 1, stdout }
}

test "cells can be kept by a star, twice, and in an earlier file" with scenarios {
  law = """
    # Required by law
    keep workers[*, female]
    keep voters[*, male]
    keep workers[Mill, female]
    """
  plan = """
    areas Mill, Quay
    category sex: female, male
    table voters where age: 18+ by area by sex
    table workers where age: 16+ by area by sex
    protect teens where age: 16-17 where area: Quay by sex
    """
  stdout = """
    Checked 2 tables, with 8 cells published and 0 withheld.
    The population splits into 12 elementary groups: 2 by area, 3 by age, 2 by sex.

    teens[female] (a.plan:5) is revealed by voters (a.plan:3), workers (a.plan:4):
      teens[female] =
        + workers[Quay, female]
        - voters[Quay, female]

    teens[male] (a.plan:5) is revealed by voters (a.plan:3), workers (a.plan:4):
      teens[male] =
        + workers[Quay, male]
        - voters[Quay, male]

    Not safe: 2 of 2 protected groups revealed.

    # Withhold 2 more cells:
    withhold voters[Quay, female]
    withhold workers[Quay, male]
    # Checked again, all tables together: no protected group is then revealed.

    """
  with_tool(() => {
    write_file("law.plan", law)
    write_file("a.plan", plan)
    expect run_command("law.plan a.plan") == CommandResult { exit_code: 1, stdout }
  })
}

test "a total is suggested if its parts are kept" with scenarios {
  plan = """
    table t by age: 0-15, 16-17, 18+, total
    protect teens where age: 16-17
    withhold t[16-17]
    keep t[0-15]
    keep t[18+]
    """
  stdout = """
    Checked 1 table, with 3 cells published and 1 withheld.
    The population splits into 3 elementary groups: 3 by age.

    teens (a.plan:2) is revealed by t (a.plan:1):
      teens =
        + t[total]
        - t[0-15]
        - t[18+]

    Not safe: 1 of 1 protected group revealed.

    # Withhold 1 more cell:
    withhold t[total]
    # Checked again, all tables together: no protected group is then revealed.

    """
  expect run_plan(plan) == CommandResult { exit_code: 1, stdout }
}

test "two cells are suggested in place of one that's kept" with scenarios {
  plan = """
    table voters where age: 18+
    table jurors where age: 18+
    table workers where age: 16+
    protect teens where age: 16-17
    keep workers
    """
  stdout = """
    Checked 3 tables, with 3 cells published and 0 withheld.
    The population splits into 3 elementary groups: 3 by age.

    teens (a.plan:4) is revealed by voters (a.plan:1), workers (a.plan:3):
      teens =
        + workers
        - voters

    Not safe: 1 of 1 protected group revealed.

    # Withhold 2 more cells:
    withhold voters
    withhold jurors
    # Checked again, all tables together: no protected group is then revealed.

    """
  expect run_plan(plan) == CommandResult { exit_code: 1, stdout }
}

test "the one cell of three that isn't kept is suggested" with scenarios {
  plan = """
    areas Mill, Quay, Heath
    table t by area: Mill or Quay, Quay or Heath, Mill or Heath
    protect p where area: Mill
    keep t[Mill or Quay]
    keep t[Mill or Heath]
    """
  stdout = """
    Checked 1 table, with 3 cells published and 0 withheld.
    The population splits into 3 elementary groups: 3 by area.

    p (a.plan:3) is revealed by t (a.plan:2):
      2 * p =
        + t[Mill or Quay]
        + t[Mill or Heath]
        - t[Quay or Heath]

    Not safe: 1 of 1 protected group revealed.

    # Withhold 1 more cell:
    withhold t[Quay or Heath]
    # Checked again, all tables together: no protected group is then revealed.

    """
  expect run_plan(plan) == CommandResult { exit_code: 1, stdout }
}

test "a kept cell isn't suggested when a statement helps to reveal the group" with scenarios {
  plan = """
    category marital: single, married
    impossible married_children where age: 0-15 where marital: married
    table spouses where marital: married
    table adults where marital: married where age: 18+
    protect teens where marital: married where age: 16-17
    keep adults
    """
  stdout = """
    Checked 2 tables, with 2 cells published and 0 withheld.
    The population splits into 6 elementary groups: 3 by age, 2 by marital.

    teens (a.plan:5) is revealed by spouses (a.plan:3), adults (a.plan:4):
      teens =
        + spouses
        - adults
      assuming nobody is in married_children (a.plan:2)

    Not safe: 1 of 1 protected group revealed.

    # Withhold 1 more cell:
    withhold spouses
    # Checked again, all tables together: no protected group is then revealed.

    """
  expect run_plan(plan) == CommandResult { exit_code: 1, stdout }
}

test "a safe plan with kept cells is warned of a cell that's also a left-out group" with scenarios {
  plan = """
    category marital: single, married
    impossible married_children where age: 0-15 where marital: married
    table t by age: 0-15, 16+ by marital
    withhold t[0-15, *]
    protect young where age: 0-15 by marital
    keep t[16+, *]
    """
  stdout = """
    Checked 1 table, with 2 cells published and 2 withheld.
    The population splits into 4 elementary groups: 2 by age, 2 by marital.
    Left out 1 impossible group of young (a.plan:5).

    Warning: 1 unprotected withheld cell can be worked out:
      t[0-15, married]

    Safe: 0 of 1 protected group revealed.

    """
  expect run_plan(plan) == CommandResult { stdout }
}

test "if the kept cells alone reveal a group, their arithmetic replaces the suggestion"
    with scenarios {
  plan = """
    table t by age: 16-17, 90+
    table voters where age: 18+
    table workers where age: 16+
    protect teens where age: 16-17
    protect oldest where age: 90+
    keep voters keep workers
    """
  stdout = """
    Checked 3 tables, with 4 cells published and 0 withheld.
    The population splits into 4 elementary groups: 4 by age.

    teens (a.plan:4) is revealed by t (a.plan:1):
      teens =
        + t[16-17]

    oldest (a.plan:5) is revealed by t (a.plan:1):
      oldest =
        + t[90+]

    Not safe: 2 of 2 protected groups revealed.

    # No withholding can make this plan safe, as the kept cells alone reveal 1 protected group:
    #   teens =
    #     + workers
    #     - voters

    """
  expect run_plan(plan) == CommandResult { exit_code: 1, stdout }
}

test "one group that can't be saved stops the suggestion for the others" with scenarios {
  plan = """
    areas Mill, Quay
    table t by area
    protect p by area
    keep t[Mill]
    """
  stdout = """
    Checked 1 table, with 2 cells published and 0 withheld.
    The population splits into 2 elementary groups: 2 by area.

    p[Mill] (a.plan:3) is revealed by t (a.plan:2):
      p[Mill] =
        + t[Mill]

    p[Quay] (a.plan:3) is revealed by t (a.plan:2):
      p[Quay] =
        + t[Quay]

    Not safe: 2 of 2 protected groups revealed.

    # No withholding can make this plan safe, as the kept cells alone reveal 1 protected group:
    #   p[Mill] =
    #     + t[Mill]

    """
  expect run_plan(plan) == CommandResult { exit_code: 1, stdout }
}

test "a cell that's kept and then withheld is refused at the `keep`" with scenarios {
  plan = """
    table t by age: 0-15, 16-17, 18+
    protect teens where age: 16-17
    keep t[*]
    withhold t[16-17]
    """
  expect run_plan(plan) == refusal("a.plan:3:1: `t[16-17]` is kept here, but withheld at a.plan:4")
}

test "a kept cell's first `withhold` is named, in either order of files" with scenarios {
  with_tool(() => {
    write_file("law", "keep minors[Mill, 18+]\nkeep\n  minors[Quay, *]")
    write_file(
      "cuts",
      "withhold minors[Mill, 0-17]\nwithhold\n  minors[*, 0-17] withhold minors[Quay, *]",
    )
    expect run_command("shared ann {each("law cuts", "cuts law")}")
      == refusal("law:2:1: `minors[Quay, 0-17]` is kept here, but withheld at cuts:2")
  })
}

test "a `keep` of a row that doesn't exist is refused" with scenarios {
  expect run_plan("table t by age: 0-17, 18+\nprotect teens where age: 16-17\n\nkeep t[16+]\n")
    == refusal("a.plan:4:8: `t` has no age row `16+`")
}

test "keeps in a random plan change nothing above the suggestion" (seed: u64) with scenarios {
  plain = model.random_world(seed, has_impossibles: each(false, true))
  world = plain.with_keeps(seed)
  is_blocked = world.revealed(world.unkept()).has(true)
  with_tool(() => {
    before = run_command(write_files(plain.files).join(" "))
    names = write_files(world.files).join(" ")
    run = run_command(names)
    (findings, suggestion) = run.stdout.cut_text("\n#")
    expect (run.exit_code, findings) == (before.exit_code, before.stdout.cut_text("\n#").0)
    expect run.stdout.contains("\n# No withholding can") == is_blocked
    expect run.stdout.contains("\nwithhold ") == (run.exit_code == 1 and not is_blocked)

    // This would be refused if it withheld a kept cell.
    write_file("more", "#{suggestion else ""}")
    expect run_command("{names} more").exit_code == if is_blocked { 1 } else { 0 }
  })
}
