import ./helpers { parse }
import ./model
import ./resolve { plan_of }

test "a plan is refused just when its cells and groups have too many corners" (seed: u64) {
  statements = parse(model.random_world(seed).text)
  plan = plan_of(statements)
  size = plan.cells.sum(cell => cell.group.corners().size)
    + plan.secrets.sum(secret => secret.group.corners().size)
  expect plan_of(statements, max_size: size) == plan
  expect plan_of(statements, max_size: size - 1) fails Mistake { .. }
}

test "a statement adds its own corners, the square of its cases, and the corners that it cuts" {
  statements = parse("""
    category marital: single, married
    impossible x where age: 0-15 where marital: married
    table t by marital
    protect p where age: 90+
    """)

  // The table has 3 corners, the group 1 and the statement 2, and there are 2 cases. `single` goes
  // from 2 corners to 4, as it's cut into the children and the single adults.
  expect plan_of(statements, max_size: 3 + 1 + 2 + 2 * 2 + 2) succeeds
  max_size = each(0..12)
  _ = plan_of(statements, max_size) catch e {
    expect e.message.starts_with("the plan's size is 12, and `x` is its largest part.")
    return
  }

  panic("the plan was accepted")
}
