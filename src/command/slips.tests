// A slip anywhere in a plan gets it refused, unless what's left is a plan too.
import random
import server/scenarios { run_command }
import ../main { every_statement, expect_right_reading, with_tool, write_files }
import ../model
import ../reader

// Changes one byte of a valid plan, or truncates the plan there.
test "a damaged plan is refused, or read as it now stands" (position: u16, new_byte: u8?)
    with scenarios {
  var input = copy every_statement.bytes
  index = Int(position) % input.size
  if new_byte is some(byte) { input[index] = byte } else { input.truncate(index) }
  with_tool(() => _ = expect_right_reading([input.utf8_lossy()]))
}

test "no slip of one character is wrongly accepted or refused" with scenarios {
  slip = each("", " ", "\n", "\r", "#", ",", "*", "+", "-", "0", "4", "c")
  with_tool(() => {
    for at in 0..every_statement.size {
      _ = expect_right_reading([every_statement[..at] + slip + every_statement[at + 1..]])
    }
  })
}

// Drops, repeats, swaps or replaces a word in one of a random plan's files.
fn damaged_files(seed: u64, has_impossibles: Bool = false, has_keeps: Bool = false) -> List<Text> {
  var world = model.random_world(seed, has_impossibles)
  if has_keeps { world = world.with_keeps(seed) }
  var rng = random.new(seed +% 1), files = world.files.map(file => reader.words_of(file))
  files.retain(words => words.size >= 2)
  others = files.flat_map(words => words) + reader.keywords
  chosen = rng.below(files.size)
  edit words = files[chosen]
  at = rng.below(words.size - 1)
  match rng.below(6) {
    0 => _ = words.remove(at)
    1 => words.insert(at, words[at])
    2 => words.swap(at, at + 1)
    3 => words[at] = others[rng.below(others.size)]

    // A word that follows the same word elsewhere is likely to make sense, with a new meaning.
    else => {
      places = List.filled_by(others.size - 1, n => n).filter(n => others[n] == words[at])
      words[at + 1] = others[(rng.choice(places) else panic("the word is in the plan")) + 1]
    }
  }

  files.map(file => file.join(" "))
}

test "a random plan with a wrong word is refused, or read as it now stands" (seed: u64)
    with scenarios {
  files = damaged_files(seed, has_impossibles: each(false, true), has_keeps: each(false, true))
  with_tool(() => _ = expect_right_reading(files))
}

test "plenty of plans with a wrong word are accepted, and plenty are refused" with scenarios {
  with_tool(() => {
    accepted = List.filled_by(200, seed => expect_right_reading(damaged_files(u64(seed))))
    expect 30 <= accepted.count(is_accepted => is_accepted) <= 170
  })
}

// Each is wrong in any of the model's worlds, at the place that `^` marks.
const mistakes: List<Text> = [
  "areas x, ^x",
  "areas x, ^X",
  "areas x list area ^X = a",
  "define area X = a areas ^x",
  "areas x, ^aLL, y",
  "category k: ^TOTAL, x",
  "category ^area: x",
  "category ^AGE: x",
  "category K: x category ^k: y",
  "category k: x category ^k: y",
  "category k: x, y define k ^y = x",
  "define ^job x = a",
  "define area x = a or ^f",
  "define area x = y define area y = ^x",
  "define age ^5a = 5",
  "define age x = ^9-5",
  "define age x = ^5-4",
  "define age x = ^72057594037927937",
  "define area x = all ^or a",
  "define age x = ^72057594037927936",
  "list sex x = f, ^a",
  "list area x = a list area y = ^x",
  "list age x = 0-9 step ^3",
  "list age x = ^each",
  "table x protect ^x",
  "protect x impossible ^x where age: 99",
  "impossible ^x",
  "impossible x where age: 99 ^by sex",
  "impossible x where ^job: a",
  "areas ^impossible",
  "impossible x where age: 99 protect ^y where age: 99 by sex",
  "table x by ^age",
  "table x by ^job",
  "table x by sex by ^sex",
  "table x by area: each, ^a",
  "table x by area: a, b, c, ^total",
  "table x by area: ^a step 1",
  "table x by age: ^5+ step 1",
  "table x by age: 0-4 or 5-9 ^step 5",
  "table x where sex: f by sex: f, ^m",
  "table x where age: 5+ by age: ^0-9 step 5",
  "table x where sex: f by ^sex: y list sex y = m",
  "protect x where sex: f where ^sex: m",
  "protect x where area: ^y list area y = a",
  "protect x where area: a^, b",
  "protect x where area ^a",
  "protect ^total",
  "protect x ^(by sex)",
  "protect x withhold ^x",
  "table x by sex withhold ^x",
  "table x by sex withhold ^x[f, *]",
  "table x by sex withhold x[^total]",
  "table x by area: a or b withhold x[^b or a]",
  "areas ^keep",
  "protect x keep ^x",
  "table x by sex keep ^x[f, *]",
  "table x by sex keep x[^total]",
  "table x ^keep x withhold x",
  "table x by sex by car withhold x[f, *] ^keep x[*, no]",
]

test "a mistake in any file of a random plan is refused, with its place" (seed: u64)
    with scenarios {
  world = model.random_world(seed)
  var rng = random.new(seed +% 1)
  with_tool(() => {
    for marked in mistakes {
      var files = copy world.files
      at = rng.below(files.size)
      lines_before = (files[at] + marked.cut('^').0).split('\n').map(line => line.size)
      place = "file{at}:{lines_before.size}:{lines_before[lines_before.size - 1] + 1}: "
      files[at].add(marked.replace("^", ""))

      run = run_command(write_files(files).join(" "))
      expect (marked, run.exit_code, run.stdout) == (marked, 2, "")
      expect (marked, run.stderr.first_bytes(place.size)) == (marked, place)
    }
  })
}
