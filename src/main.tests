// Runs the real main on a simulated machine. The tests that use these helpers are in command/, with
// a file for each subject.
import server/scenarios { CommandResult, run_command, write_file }
import ./helpers { expect_meaning }
import ./reader

const shared_plan = """
  areas Mill, Quay
  category sex: female, male
  protect teens where area: Mill where age: 16-17
  """

// The machine starts with three files, which reveal a group only if they're all given.
pub fn with_tool(scene: fn()) {
  scenarios.run(
    main,
    autostart: false,
    files: [
      ("shared", shared_plan),
      ("ann", "table minors by area by age: 0-17, 18+"),
      ("bob", "\ntable children where age: 0-15 by area by sex"),
    ],
    scene,
  )
}

// Runs the command on a file a.plan with this text, and then on b.plan if there's a second text.
pub fn run_plan(text: Str, second_text: Str? = none) -> CommandResult {
  var run = CommandResult {}
  with_tool(() => {
    write_file("a.plan", text)
    if second_text is some(second) { write_file("b.plan", second) }
    run = run_command(if second_text is none { "a.plan" } else { "a.plan b.plan" })
  })

  run
}

pub fn refusal(message: Str) -> CommandResult {
  CommandResult { exit_code: 2, stderr: "{message}\n" }
}

pub const mill_plan = """
  areas Mill, Quay
  category sex: female, male
  table children where area: Mill where age: 0-15
  protect teens where area: Mill where age: 16-17

  """

// Saves each text as a file, and returns their names.
pub fn write_files(texts: [Text]) -> List<Text> {
  names = List.filled_by(texts.size, index => "file{index}")
  for index, text in texts { write_file(names[index], text) }
  names
}

// Expects a refusal if the plain reader finds a mistake, and otherwise the cells that it finds.
// Returns whether the plan was accepted.
pub fn expect_right_reading(texts: [Text]) -> Bool {
  run = run_command(write_files(texts).join(" "))
  meaning = reader.read_files(texts) catch _ {
    expect (texts, run.exit_code, run.stdout) == (texts, 2, "")
    expect run.stderr.starts_with("file") or run.stderr.ends_with("there's nothing to check\n")
    return false
  }

  expect run.stderr == "" and run.exit_code is 0 | 1
  expect_meaning(texts, meaning)
  true
}

pub const every_statement = """
  areas a, b, c
  category sex: f, m
  define area north = a or b
  list age bands = 0-9 step 5, 10+
  table t where area: north by age: bands, total by sex: each, all
  withhold t[0-4, *]
  keep t[5-9, f]
  protect p where area: north where age: 0-4 by sex
  impossible i where sex: m where age: 0-4
  """

test "a plan with nothing to check isn't called safe" with scenarios {
  with_tool(() => {
    write_file("open", "table everyone")
    expect run_command("shared") == refusal("tablecheck: {Incomplete.no_tables.message}")
    expect run_command("open") == refusal("tablecheck: {Incomplete.no_protections.message}")
  })

  expect run_plan("table t by age: 0-17, 18+\n")
    == refusal("tablecheck: there is no `protect` in these files, so there's nothing to check")
}

const readme: [u8] = embed "../README.md"
const examples = embed "../examples/"

test "the examples in the README work as they're written" with scenarios {
  blocks = readme.utf8_lossy().split_text("```\n").map(block => copy block)
  files = examples.map(((name, _)) => "examples/{name}").sorted()
  with_tool(() => {
    for (name, contents) in examples { write_file("examples/{name}", contents) }
    expect run_command(files.join(" "))
      == CommandResult { exit_code: 1, stdout: blocks[1].cut('\n').1 else "" }

    write_file("language", blocks[3])
    expect run_command("language").exit_code == 0
  })
}
