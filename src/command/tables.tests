// Which tables are accepted: their totals, and the size of the plan that they make.
import server/scenarios { run_command }
import ../main { refusal, run_plan, with_tool }

test "a total of overlapping bands isn't taken to be everyone" with scenarios {
  // If the total is that of the rows, it gives the withheld cell.
  run = run_plan("table t by age: 0-16, 16+, total withhold t[0-16] protect p where age: 0-16")
  expect (run.exit_code, run.stdout) == (2, "")
  expect run.stderr.starts_with("a.plan:1:28: the other rows overlap")
}

test "a plan that's too large is refused, unless a larger size is allowed" with scenarios {
  with_tool(() => {
    expect run_command("shared ann --max-size 12") == refusal(
      "ann:1:7: the plan's size is 13, and `minors` is its largest part. To allow more than 12, "
        + "use --max-size"
    )
    expect run_command("shared ann --max-size 13").exit_code == 0
  })
}
