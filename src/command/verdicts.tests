// The report on a plan: its disclosures, its verdict and its suggestion.
import server/scenarios { CommandResult, run_command, write_file }
import ../main { run_plan, with_tool, write_files }
import ../model

test "each analyst's table is safe alone" with scenarios {
  stdout = """
    Checked 1 table, with 4 cells published and 0 withheld.
    The population splits into 6 elementary groups: 2 by area, 3 by age.

    Safe: 0 of 1 protected group revealed.

    """
  with_tool(() => {
    expect run_command("shared ann") == CommandResult { stdout }
    expect run_command("bob shared").exit_code == 0
  })
}

test "together they reveal a group" with scenarios {
  stdout = """
    Checked 2 tables, with 8 cells published and 0 withheld.
    The population splits into 12 elementary groups: 2 by area, 3 by age, 2 by sex.

    teens (shared:3) is revealed by minors (ann:1), children (bob:2):
      teens =
        + minors[Mill, 0-17]
        - children[Mill, female]
        - children[Mill, male]

    Not safe: 1 of 1 protected group revealed.

    # Withhold 1 more cell:
    withhold children[Mill, male]
    # Checked again, all tables together: no protected group is then revealed.

    """
  with_tool(() => {
    expect run_command("ann bob shared") == CommandResult { exit_code: 1, stdout }
  })
}

test "multiples are printed on both sides" with scenarios {
  plan =
    "areas a, b, c, d table t by area: a or b, a or c, a or d, b or c or d protect p where area: b"
  expect run_plan(plan).stdout.contains(
    "  3 * p =\n    + 2 * t[a or b]\n    + t[b or c or d]\n    - t[a or c]\n    - t[a or d]\n"
  )
}

test "the suggestion can be saved as a file of the plan" with scenarios {
  with_tool(() => {
    (_, some(suggestion)) =
      run_command("ann bob shared").stdout.cut_text("revealed.\n") else panic("there's no verdict")
    write_file("more", suggestion)
    expect run_command("ann bob shared more").exit_code == 0
  })
}

fn revealed_in(output: Str) -> List<Text> {
  headings = output.lines().filter(line => line.contains(" is revealed by "))
  headings.map(line => copy line.cut_text(" (").0).sorted()
}

fn warned_in(output: Str) -> List<Text> {
  warning = output.cut_text("\nWarning: ").1 else return []
  warning.cut_text("\n\n").0.lines()[1..].map(line => copy line.trim())
}

test "the files of a random plan get the model's verdict, in any order" (seed: u64) with scenarios {
  world = model.random_world(seed, has_impossibles: each(false, true))
  exposed = world.exposed()
  var revealed = List<Text>()
  for index, is_revealed in world.revealed([]) {
    if is_revealed { revealed.push(world.secrets[index].name) }
  }

  with_tool(() => {
    names = write_files(world.files)
    for order in [names, names.reversed()] {
      run = run_command(order.join(" "))
      expect run == run_command(order.join(" "))
      expect run.exit_code == if revealed.is_empty() { 0 } else { 1 }
      expect run.stdout.contains("\nSafe: ") == revealed.is_empty()
      expect revealed_in(run.stdout) == revealed.sorted()
      expect warned_in(run.stdout).sorted() == exposed.sorted()
      if order == names { expect warned_in(run.stdout) == exposed }

      // The printed suggestion is enough in the model, and the command accepts it.
      lines = run.stdout.lines().filter(line => line.starts_with("withhold "))
      expect not world.revealed(lines.map(line => copy line.trim_prefix("withhold "))).has(true)
      write_file("more", "# There may be none.\n" + lines.join("\n"))
      expect run_command("more {order.join(" ")}").exit_code == 0
    }
  })
}
