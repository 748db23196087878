// A highest age of 100 or more has to be written as an open band.
import random
import server/scenarios { CommandResult, run_command, write_file }
import ../main { expect_right_reading, refusal, run_plan, with_tool, write_files }

const ages_to_120 = """
  table a where age: 0-120
  table b where age: 0-89
  protect p where age: 90+

  """

test "a plan whose ages end at 120 is refused, with both cures" with scenarios {
  expect run_plan(ages_to_120) == refusal(
    "a.plan:1:20: the plan's ages end at 120, so unseen older people could hide a disclosure. "
      + "Write an open band such as `0+` in place of `0-120`, or add a line such as "
      + "`impossible too_old where age: 121+`"
  )

  expect run_plan(ages_to_120.replace("0-120", "0+")).exit_code == 1
}

test "once nobody can be over 120, the disclosure is found" with scenarios {
  stdout = """
    Checked 2 tables, with 2 cells published and 0 withheld.
    The population splits into 3 elementary groups: 3 by age.

    p (a.plan:3) is revealed by a (a.plan:1), b (a.plan:2):
      p =
        + a
        - b
      assuming nobody is in too_old (b.plan:1)

    Not safe: 1 of 1 protected group revealed.

    # Withhold 1 more cell:
    withhold b
    # Checked again, all tables together: no protected group is then revealed.

    """
  expect run_plan(ages_to_120 + "keep a\n", "impossible too_old where age: 121+\n")
    == CommandResult { exit_code: 1, stdout }
}

// Each way to write an age band, which goes at each `@`. A `%` makes a name unique.
const uses_of_ages: List<Text> = [
  "define age d% = 5 or @",
  "list age l% = 5, @",
  "table t% where age: @",
  "table t% by sex by age: 5, 6 or @",
  "protect p% where sex: m where age: @ or 5",
  "protect p% by age: 5, @",
  "impossible i% where sex: f where age: @",
  "withhold t%[*, @] table t% by sex by age: @",
  "keep t%[5 or @, f] table t% by age: 5 or @ by sex",
]

// None of these large numbers is an age.
const other_numbers = """
  category sex: f, m category hours: 0-150, 200+ define sex 300 = f areas 400
  table 500 where sex: 300 by age: 0-99 step 100 by hours: 0-150, 200+ by area
  withhold 500[*, 0-150, 400] keep 500[*, 200+, 400] protect p where age: 5

  """

test "a plan's highest age is refused where it's first written, unless it's open or under 100" (
  seed: u64,
) with scenarios {
  var rng = random.new(seed), files: List<Text> = [other_numbers]
  var ends = List<(Int, Text)>(), open_starts = List<Int>()
  for number in 0..=rng.below(6) {
    if rng.below(3) == 0 { files.push("") }
    (age, form) = (98 + rng.below(5), rng.below(4))
    band = ["{age}+", "{age}", "90-{age}", "90-{age} step 1"][form]
    use = if form == 3 {
      ["list age l% = @", "table t% by age: @", "protect p% by age: 5, @"][rng.below(3)]
    } else {
      uses_of_ages[rng.below(uses_of_ages.size)]
    }

    line = use.replace("%", "{number}")
    index = files.size - 1
    place = "file{index}:{files[index].count("\n") + 1}:{line.cut('@').0.size + 1}:"
    if form == 0 { open_starts.push(age) } else { ends.push((age, place)) }
    files[index].add(line.replace("@", band) + "\n")
  }

  highest = (ends.map(end => end.0) + open_starts).max() else panic("there's an age")
  with_tool(() => {
    is_accepted = expect_right_reading(files)
    expect is_accepted == (highest < 100 or open_starts.has(highest))
    if is_accepted { return }

    names = write_files(files).join(" ")
    message = run_command(names).stderr
    expect ends.first_where(end => end.0 == highest).map(end => end.1) == message.cut(' ').0

    // The line that's offered cures it.
    write_file("cure", message.split('`').list().reversed()[1])
    expect run_command("{names} cure").exit_code is 0 | 1
  })
}
