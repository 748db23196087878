// The rows and totals that a table has, and the size of the plan that its cells make.
import server/scenarios { CommandResult, run_command, write_file }
import ../main { refusal, run_plan, with_tool }

test "a `where` drops the rows that it empties, and narrows the others" with scenarios {
  plan = """
    areas Mill, Quay, Heath
    define area Town = Mill or Quay
    list age bands = 0-19 step 10, 20+
    table young where area: Town where age: 0-14 by age: bands by area
    protect p where area: Mill where age: 10-14
    """
  stdout = """
    Checked 1 table, with 4 cells published and 0 withheld.
    The population splits into 9 elementary groups: 3 by area, 3 by age.

    p (a.plan:5) is revealed by young (a.plan:4):
      p =
        + young[10-19, Mill]

    Not safe: 1 of 1 protected group revealed.

    # Withhold 1 more cell:
    withhold young[10-19, Mill]
    # Checked again, all tables together: no protected group is then revealed.

    """
  expect run_plan(plan) == CommandResult { exit_code: 1, stdout }
}

test "a total of overlapping bands isn't taken to be everyone" with scenarios {
  // If the total is that of the rows, it gives the withheld cell.
  run = run_plan("table t by age: 0-16, 16+, total\nwithhold t[0-16]\nprotect p where age: 0-16\n")
  expect (run.exit_code, run.stdout) == (2, "")
  expect run.stderr.starts_with("a.plan:1:28: the other rows overlap")
}

test "a plan that's too large is refused, unless a larger size is allowed" with scenarios {
  with_tool(() => {
    expect run_command("shared ann --max-size 12") == refusal(
      "ann:1:7: the plan's size is 13, and `minors` is its largest part. To allow more than 12, "
        + "use --max-size"
    )
    expect run_command("shared ann --max-size 13").exit_code == 0
  })
}

test "a plan's size counts its protected groups too" with scenarios {
  with_tool(() => {
    write_file("a.plan", "table t by age: 0-17, 18+\nprotect teens where age: 16-17\n")
    expect run_command("a.plan --max-size 4") == refusal(
      "a.plan:1:7: the plan's size is 5, and `t` is its largest part. To allow more than 4, use "
        + "--max-size"
    )
  })
}
