// These tests run the real main on a simulated machine.
import random
import server/scenarios { CommandResult, run_command, write_file }
import ./helpers { expect_meaning }
import ./model
import ./reader

const shared_plan = """
  areas Mill, Quay
  category sex: female, male
  protect teens where area: Mill where age: 16-17
  """

pub fn with_tool(scene: fn()) {
  scenarios.run(
    main,
    autostart: false,
    files: [
      ("shared", shared_plan),
      ("ann", "table minors by area by age: 0-17, 18+"),
      ("bob", "\ntable children where age: 0-15 by area by sex"),
    ],
    scene,
  )
}

// Runs the command on a file a.plan with this text, and then on b.plan if there's a second text.
pub fn run_plan(text: Str, second_text: Str? = none) -> CommandResult {
  var run = CommandResult {}
  with_tool(() => {
    write_file("a.plan", text)
    if second_text is some(second) { write_file("b.plan", second) }
    run = run_command(if second_text is none { "a.plan" } else { "a.plan b.plan" })
  })

  run
}

pub fn refusal(message: Str) -> CommandResult {
  CommandResult { exit_code: 2, stderr: "{message}\n" }
}

test "a plan that can't be read in full gets no verdict" with scenarios {
  with_tool(() => {
    write_file("typo", "table t\n  by area: Mill, Key")
    write_file("latin1", [u8(0xe9)])
    expect run_command("shared ann typo") == refusal("typo:2:18: unknown area `Key`")
    expect run_command("shared ann ann")
      == refusal("ann:1:7: `minors` is already declared, at ann:1")
    expect run_command("shared ann x") == refusal("tablecheck: \"x\": no such file or folder")
    expect run_command("shared ann latin1").exit_code == 2
    expect run_command("").exit_code == 2
  })
}

test "a byte that isn't UTF-8 is refused with its place" with scenarios {
  with_tool(() => {
    write_file("mixed", concat(["table t\n# Zoë and Ren", [u8(0xe9)], "e\n"]))
    expect run_command("shared mixed") == refusal("mixed:2:14: the file has to be saved as UTF-8")
  })
}

test "a blank letter can't turn a `by` into part of a table's name" with scenarios {
  with_tool(() => {
    write_file("blank", "table t\u{3164}by\u{3164}sex protect women where sex: female")
    expect run_command("shared blank") == refusal("blank:1:8: unexpected character U+3164")
  })
}

test "an area can't be declared again with its accent typed another way" with scenarios {
  expect run_plan(
    "areas Orl\u{E9}ans protect p where area: Orl\u{E9}ans",
    "areas Orle\u{301}ans table t where area: Orle\u{301}ans",
  ) == refusal("b.plan:1:7: `Orle\u{301}ans` is already declared, at a.plan:1")
}

const mill_plan = """
  areas Mill, Quay
  category sex: female, male
  table children where area: Mill where age: 0-15
  protect teens where area: Mill where age: 16-17

  """

test "an area or a category can't be declared again in other capitals" with scenarios {
  (text, message) = each(
    (
      "areas mill\ntable minors where area: mill where age: 0-17\n",
      "1:7: `mill` is already declared as `Mill`, at a.plan:1",
    ),
    ("category Sex: female, male\n", "1:10: `Sex` is already declared as `sex`, at a.plan:2"),
    (
      "category état: single, married\ncategory État: single, married\n",
      "2:10: `État` is already declared as `état`, at b.plan:1",
    ),
    (
      "category Age: 0-17, 18+\ntable minors where area: Mill by Age\n",
      "1:10: `age` is built in, so it can't be a category",
    ),
  )
  expect run_plan(mill_plan, text) == refusal("b.plan:{message}")
}

test "an area can't be a defined name in other capitals, in either order of files" with scenarios {
  plan = """
    areas Mill, Quay
    define area Town = Mill or Quay
    table children where area: Town where age: 0-15
    protect teens where area: Town where age: 16-17
    """
  with_tool(() => {
    write_file("a.plan", plan)
    write_file("b.plan", "areas town\ntable minors where area: town where age: 0-17\n")
    expect run_command("a.plan b.plan")
      == refusal("b.plan:1:7: `town` is already declared as `Town`, at a.plan:2")
    expect run_command("b.plan a.plan")
      == refusal("a.plan:2:13: `Town` is already declared as `town`, at b.plan:1")
  })
}

const empty_file_message =
  "the file is empty. If it's meant to be, a # comment will get it accepted"

test "the rest of a plan isn't called safe when a file has been emptied" with scenarios {
  expect run_plan(mill_plan, "\n \t\n") == refusal("b.plan:1:1: {empty_file_message}")
}

test "a total of overlapping bands isn't taken to be everyone" with scenarios {
  // If the total is that of the rows, it gives the withheld cell.
  run = run_plan("table t by age: 0-16, 16+, total withhold t[0-16] protect p where age: 0-16")
  expect (run.exit_code, run.stdout) == (2, "")
  expect run.stderr.starts_with("a.plan:1:28: the other rows overlap")
}

test "a plan with nothing to check isn't called safe" with scenarios {
  with_tool(() => {
    write_file("open", "table everyone")
    expect run_command("shared") == refusal("tablecheck: {Incomplete.no_tables.message}")
    expect run_command("open") == refusal("tablecheck: {Incomplete.no_protections.message}")
  })
}

test "a plan that's too large is refused, unless a larger size is allowed" with scenarios {
  with_tool(() => {
    expect run_command("shared ann --max-size 12") == refusal(
      "ann:1:7: the plan's size is 13, and `minors` is its largest part. To allow more than 12, "
        + "use --max-size"
    )
    expect run_command("shared ann --max-size 13").exit_code == 0
  })
}

const stray_hash_message = "a `#` can't be part of a name. To begin a comment after other text, put a space on each side of it"

test "a `#` in a name is refused, and doesn't drop the rest of its line" with scenarios {
  plan = """
    areas Mill, Ward#1, Ward#2
    protect p where age: 16-17 where area: Ward#1
    table a where area: Ward#1 where age: 16+
    table b where area: Ward#1 where age: 18+
    """
  expect run_plan(plan) == refusal("a.plan:1:17: {stray_hash_message}")
}

test "a `#` needs a space after it too, except in a comment" with scenarios {
  plan = """
    areas Mill, Ward
    protect p where age: 16-17 where area: Ward
    table a where area: Ward where age: 16+
    """
  expect run_plan(plan, "# Voters in ward #1\ntable b where area: Ward #1 where age: 18+\n")
    == refusal("b.plan:2:26: {stray_hash_message}")
}

test "any `#` can begin a line of comment, or be inside a comment" with scenarios {
  plan = "#Draft#2\r\ntable a where age: 16-99 # see note#1\r\n  #table b where age: 18-99\r\n"
    + "protect p where age: 16-17\t#\r\n"
  stdout = """
    Checked 1 table, with 1 cell published and 0 withheld.
    The population splits into 4 elementary groups: 4 by age.

    Safe: 0 of 1 protected group revealed.

    """
  expect run_plan(plan) == CommandResult { stdout }
}

const ages_to_120 = """
  table a where age: 0-120
  table b where age: 0-89
  protect p where age: 90+

  """

test "a plan whose ages end at 120 is refused, with both cures" with scenarios {
  expect run_plan(ages_to_120) == refusal(
    "a.plan:1:20: the plan's ages end at 120, so unseen older people could hide a disclosure. "
      + "Write an open band such as `0+` in place of `0-120`, or add a line such as "
      + "`impossible too_old where age: 121+`"
  )

  expect run_plan(ages_to_120.replace("0-120", "0+")).exit_code == 1
}

test "once nobody can be over 120, the disclosure is found" with scenarios {
  stdout = """
    Checked 2 tables, with 2 cells published and 0 withheld.
    The population splits into 3 elementary groups: 3 by age.

    p (a.plan:3) is revealed by a (a.plan:1), b (a.plan:2):
      p =
        + a
        - b
      assuming nobody is in too_old (b.plan:1)

    Not safe: 1 of 1 protected group revealed.

    # Withhold 1 more cell:
    withhold b
    # Checked again, all tables together: no protected group is then revealed.

    """
  expect run_plan(ages_to_120 + "keep a\n", "impossible too_old where age: 121+\n")
    == CommandResult { exit_code: 1, stdout }
}

const declared_total_advice =
  "would count other people than the rest. For a total, write `total` or `all` in a table's `by`"

test "a total can't be declared as a category's value" with scenarios {
  plan = """
    category sex: female, male, Total
    table t by sex
    withhold t[female]
    protect p where sex: female
    """
  expect run_plan(plan) == refusal("a.plan:1:29: a value named `Total` {declared_total_advice}")
}

test "a total can't be declared as an area" with scenarios {
  plan = "areas Mill, Quay\ntable t by area\nwithhold t[Mill]\nprotect p where area: Mill\n"
  expect run_plan(plan, "areas Allerton, ALL\n")
    == refusal("b.plan:1:17: a value named `ALL` {declared_total_advice}")
}

test "a `define` can be called Total, and a category's value isn't an age" with scenarios {
  plan = """
    category hours: 0-120, more
    define hours Total = 0-120 or more
    table t by age: 0-109 step 55, 110+ by hours: each, Total
    protect p where age: 16-17
    """
  stdout = """
    Checked 1 table, with 9 cells published and 0 withheld.
    The population splits into 10 elementary groups: 5 by age, 2 by hours.

    Safe: 0 of 1 protected group revealed.

    """
  expect run_plan(plan) == CommandResult { stdout }
}

// Saves each text as a file, and returns their names.
pub fn write_files(texts: [Text]) -> List<Text> {
  names = List.filled_by(texts.size, index => "file{index}")
  for index, text in texts { write_file(names[index], text) }
  names
}

table Blank | text: Str {
  space     | " "
  tab       | "\t"
  line_feed | "\n"
  cr_lf     | "\r\n"
}

test "any blank file in a random plan is refused, until it has a comment" (
  seed: u64,
  position: u8,
  has_byte_order_mark: Bool,
  blanks: List<Blank>,
) with scenarios {
  mark = if has_byte_order_mark { "\u{FEFF}" } else { "" }
  text = mark + blanks.map(blank => blank.text).join("")
  with_tool(() => {
    var names = write_files(model.random_world(seed).files)
    without = run_command(names.join(" "))
    expect without.exit_code is 0 | 1

    names.insert(Int(position) % (names.size + 1), "blank")
    write_file("blank", text)
    expect run_command(names.join(" ")) == refusal("blank:1:1: {empty_file_message}")
    write_file("blank", text + "#")
    expect run_command(names.join(" ")) == without
  })
}

const readme: [u8] = embed "../README.md"
const examples = embed "../examples/"

test "the examples in the README work as they're written" with scenarios {
  blocks = readme.utf8_lossy().split_text("```\n").map(block => copy block)
  files = examples.map(((name, _)) => "examples/{name}").sorted()
  with_tool(() => {
    for (name, contents) in examples { write_file("examples/{name}", contents) }
    expect run_command(files.join(" "))
      == CommandResult { exit_code: 1, stdout: blocks[1].cut('\n').1 else "" }

    write_file("language", blocks[3])
    expect run_command("language").exit_code == 0
  })
}

// Expects a refusal if the plain reader finds a mistake, and otherwise the cells that it finds.
// Returns whether the plan was accepted.
fn expect_right_reading(texts: [Text]) -> Bool {
  run = run_command(write_files(texts).join(" "))
  meaning = reader.read_files(texts) catch _ {
    expect (texts, run.exit_code, run.stdout) == (texts, 2, "")
    expect run.stderr.starts_with("file") or run.stderr.ends_with("there's nothing to check\n")
    return false
  }

  expect run.stderr == "" and run.exit_code is 0 | 1
  expect_meaning(texts, meaning)
  true
}

const every_statement = """
  areas a, b, c
  category sex: f, m
  define area north = a or b
  list age bands = 0-9 step 5, 10+
  table t where area: north by age: bands, total by sex: each, all
  withhold t[0-4, *]
  keep t[5-9, f]
  protect p where area: north where age: 0-4 by sex
  impossible i where sex: m where age: 0-4
  """

// Changes one byte of a valid plan, or truncates the plan there.
test "a damaged plan is refused, or read as it now stands" (position: u16, new_byte: u8?)
    with scenarios {
  var input = copy every_statement.bytes
  index = Int(position) % input.size
  if new_byte is some(byte) { input[index] = byte } else { input.truncate(index) }
  with_tool(() => _ = expect_right_reading([input.utf8_lossy()]))
}

type HighByte = u8 where it >= 0x80

test "a stray byte anywhere in a plan is refused just there" (position: u16, byte: HighByte)
    with scenarios {
  plan = every_statement.replace("\n", each("\n", "\r\n"))
  byte_order_mark = each("", "\u{FEFF}")
  at = Int(position) % (plan.size + 1)
  (line, column) = (plan[..at].count("\n") + 1, at - (plan[..at].find_last('\n') else -1))
  with_tool(() => {
    write_file("stray", concat([byte_order_mark, plan[..at], [u8(byte)], plan[at..]]))
    run = run_command("stray")
    expect (run.exit_code, run.stdout) == (2, "")
    expect run.stderr.cut(' ').0 == "stray:{line}:{column}:"
  })
}

test "no slip of one character is wrongly accepted or refused" with scenarios {
  slip = each("", " ", "\n", "\r", "#", ",", "*", "+", "-", "0", "4", "c")
  with_tool(() => {
    for at in 0..every_statement.size {
      _ = expect_right_reading([every_statement[..at] + slip + every_statement[at + 1..]])
    }
  })
}

// Drops, repeats, swaps or replaces a word in one of a random plan's files.
fn damaged_files(seed: u64, has_impossibles: Bool = false, has_keeps: Bool = false) -> List<Text> {
  var world = model.random_world(seed, has_impossibles)
  if has_keeps { world = world.with_keeps(seed) }
  var rng = random.new(seed +% 1), files = world.files.map(file => reader.words_of(file))
  files.retain(words => words.size >= 2)
  others = files.flat_map(words => words) + reader.keywords
  chosen = rng.below(files.size)
  edit words = files[chosen]
  at = rng.below(words.size - 1)
  match rng.below(6) {
    0 => _ = words.remove(at)
    1 => words.insert(at, words[at])
    2 => words.swap(at, at + 1)
    3 => words[at] = others[rng.below(others.size)]

    // A word that follows the same word elsewhere is likely to make sense, with a new meaning.
    else => {
      places = List.filled_by(others.size - 1, n => n).filter(n => others[n] == words[at])
      words[at + 1] = others[(rng.choice(places) else panic("the word is in the plan")) + 1]
    }
  }

  files.map(file => file.join(" "))
}

test "a random plan with a wrong word is refused, or read as it now stands" (seed: u64)
    with scenarios {
  files = damaged_files(seed, has_impossibles: each(false, true), has_keeps: each(false, true))
  with_tool(() => _ = expect_right_reading(files))
}

test "plenty of plans with a wrong word are accepted, and plenty are refused" with scenarios {
  with_tool(() => {
    accepted = List.filled_by(200, seed => expect_right_reading(damaged_files(u64(seed))))
    expect 30 <= accepted.count(is_accepted => is_accepted) <= 170
  })
}

// Each is wrong in any of the model's worlds, at the place that `^` marks.
const mistakes: List<Text> = [
  "areas x, ^x",
  "areas x, ^X",
  "areas x list area ^X = a",
  "define area X = a areas ^x",
  "areas x, ^aLL, y",
  "category k: ^TOTAL, x",
  "category ^area: x",
  "category ^AGE: x",
  "category K: x category ^k: y",
  "category k: x category ^k: y",
  "category k: x, y define k ^y = x",
  "define ^job x = a",
  "define area x = a or ^f",
  "define area x = y define area y = ^x",
  "define age ^5a = 5",
  "define age x = ^9-5",
  "define age x = ^5-4",
  "define age x = ^72057594037927937",
  "define area x = all ^or a",
  "define age x = ^72057594037927936",
  "list sex x = f, ^a",
  "list area x = a list area y = ^x",
  "list age x = 0-9 step ^3",
  "list age x = ^each",
  "table x protect ^x",
  "protect x impossible ^x where age: 99",
  "impossible ^x",
  "impossible x where age: 99 ^by sex",
  "impossible x where ^job: a",
  "areas ^impossible",
  "impossible x where age: 99 protect ^y where age: 99 by sex",
  "table x by ^age",
  "table x by ^job",
  "table x by sex by ^sex",
  "table x by area: each, ^a",
  "table x by area: a, b, c, ^total",
  "table x by area: ^a step 1",
  "table x by age: ^5+ step 1",
  "table x by age: 0-4 or 5-9 ^step 5",
  "table x where sex: f by sex: f, ^m",
  "table x where age: 5+ by age: ^0-9 step 5",
  "table x where sex: f by ^sex: y list sex y = m",
  "protect x where sex: f where ^sex: m",
  "protect x where area: ^y list area y = a",
  "protect x where area: a^, b",
  "protect x where area ^a",
  "protect ^total",
  "protect x ^(by sex)",
  "protect x withhold ^x",
  "table x by sex withhold ^x",
  "table x by sex withhold ^x[f, *]",
  "table x by sex withhold x[^total]",
  "table x by area: a or b withhold x[^b or a]",
  "areas ^keep",
  "protect x keep ^x",
  "table x by sex keep ^x[f, *]",
  "table x by sex keep x[^total]",
  "table x ^keep x withhold x",
  "table x by sex by car withhold x[f, *] ^keep x[*, no]",
]

test "a mistake in any file of a random plan is refused, with its place" (seed: u64)
    with scenarios {
  world = model.random_world(seed)
  var rng = random.new(seed +% 1)
  with_tool(() => {
    for marked in mistakes {
      var files = copy world.files
      at = rng.below(files.size)
      lines_before = (files[at] + marked.cut('^').0).split('\n').map(line => line.size)
      place = "file{at}:{lines_before.size}:{lines_before[lines_before.size - 1] + 1}: "
      files[at].add(marked.replace("^", ""))

      run = run_command(write_files(files).join(" "))
      expect (marked, run.exit_code, run.stdout) == (marked, 2, "")
      expect (marked, run.stderr.first_bytes(place.size)) == (marked, place)
    }
  })
}

// Each way to write an age band, which goes at each `@`. A `%` makes a name unique.
const uses_of_ages: List<Text> = [
  "define age d% = 5 or @",
  "list age l% = 5, @",
  "table t% where age: @",
  "table t% by sex by age: 5, 6 or @",
  "protect p% where sex: m where age: @ or 5",
  "protect p% by age: 5, @",
  "impossible i% where sex: f where age: @",
  "withhold t%[*, @] table t% by sex by age: @",
  "keep t%[5 or @, f] table t% by age: 5 or @ by sex",
]

// None of these large numbers is an age.
const other_numbers = """
  category sex: f, m category hours: 0-150, 200+ define sex 300 = f areas 400
  table 500 where sex: 300 by age: 0-99 step 100 by hours: 0-150, 200+ by area
  withhold 500[*, 0-150, 400] keep 500[*, 200+, 400] protect p where age: 5

  """

test "a plan's highest age is refused where it's first written, unless it's open or under 100" (
  seed: u64,
) with scenarios {
  var rng = random.new(seed), files: List<Text> = [other_numbers]
  var ends = List<(Int, Text)>(), open_starts = List<Int>()
  for number in 0..=rng.below(6) {
    if rng.below(3) == 0 { files.push("") }
    (age, form) = (98 + rng.below(5), rng.below(4))
    band = ["{age}+", "{age}", "90-{age}", "90-{age} step 1"][form]
    use = if form == 3 {
      ["list age l% = @", "table t% by age: @", "protect p% by age: 5, @"][rng.below(3)]
    } else {
      uses_of_ages[rng.below(uses_of_ages.size)]
    }

    line = use.replace("%", "{number}")
    index = files.size - 1
    place = "file{index}:{files[index].count("\n") + 1}:{line.cut('@').0.size + 1}:"
    if form == 0 { open_starts.push(age) } else { ends.push((age, place)) }
    files[index].add(line.replace("@", band) + "\n")
  }

  highest = (ends.map(end => end.0) + open_starts).max() else panic("there's an age")
  with_tool(() => {
    is_accepted = expect_right_reading(files)
    expect is_accepted == (highest < 100 or open_starts.has(highest))
    if is_accepted { return }

    names = write_files(files).join(" ")
    message = run_command(names).stderr
    expect ends.first_where(end => end.0 == highest).map(end => end.1) == message.cut(' ').0

    // The line that's offered cures it.
    write_file("cure", message.split('`').list().reversed()[1])
    expect run_command("{names} cure").exit_code is 0 | 1
  })
}
