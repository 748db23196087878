// Files that can't be read, are empty or have stray bytes or characters, and what a `#` does.
import server/scenarios { CommandResult, run_command, write_file }
import ../main { every_statement, mill_plan, refusal, run_plan, with_tool, write_files }
import ../model

test "a plan that can't be read in full gets no verdict" with scenarios {
  with_tool(() => {
    write_file("typo", "table t\n  by area: Mill, Key")
    write_file("latin1", [u8(0xe9)])
    expect run_command("shared ann typo") == refusal("typo:2:18: unknown area `Key`")
    expect run_command("shared ann ann")
      == refusal("ann:1:7: `minors` is already declared, at ann:1")
    expect run_command("shared ann x") == refusal("tablecheck: \"x\": no such file or folder")
    expect run_command("shared ann latin1").exit_code == 2
    expect run_command("").exit_code == 2
  })
}

const empty_file_message =
  "the file is empty. If it's meant to be, a # comment will get it accepted"

test "the rest of a plan isn't called safe when a file has been emptied" with scenarios {
  expect run_plan(mill_plan, "\n \t\n") == refusal("b.plan:1:1: {empty_file_message}")
}

table Blank | text: Str {
  space     | " "
  tab       | "\t"
  line_feed | "\n"
  cr_lf     | "\r\n"
}

test "any blank file in a random plan is refused, until it has a comment" (
  seed: u64,
  position: u8,
  has_byte_order_mark: Bool,
  blanks: List<Blank>,
) with scenarios {
  mark = if has_byte_order_mark { "\u{FEFF}" } else { "" }
  text = mark + blanks.map(blank => blank.text).join("")
  with_tool(() => {
    var names = write_files(model.random_world(seed).files)
    without = run_command(names.join(" "))
    expect without.exit_code is 0 | 1

    names.insert(Int(position) % (names.size + 1), "blank")
    write_file("blank", text)
    expect run_command(names.join(" ")) == refusal("blank:1:1: {empty_file_message}")
    write_file("blank", text + "#")
    expect run_command(names.join(" ")) == without
  })
}

test "a byte that isn't UTF-8 is refused with its place" with scenarios {
  with_tool(() => {
    write_file("mixed", concat(["table t\n# Zoë and Ren", [u8(0xe9)], "e\n"]))
    expect run_command("shared mixed") == refusal("mixed:2:14: the file has to be saved as UTF-8")
  })
}

type HighByte = u8 where it >= 0x80

test "a stray byte anywhere in a plan is refused just there" (position: u16, byte: HighByte)
    with scenarios {
  plan = every_statement.replace("\n", each("\n", "\r\n"))
  byte_order_mark = each("", "\u{FEFF}")
  at = Int(position) % (plan.size + 1)
  (line, column) = (plan[..at].count("\n") + 1, at - (plan[..at].find_last('\n') else -1))
  with_tool(() => {
    write_file("stray", concat([byte_order_mark, plan[..at], [u8(byte)], plan[at..]]))
    run = run_command("stray")
    expect (run.exit_code, run.stdout) == (2, "")
    expect run.stderr.cut(' ').0 == "stray:{line}:{column}:"
  })
}

test "a blank letter can't turn a `by` into part of a table's name" with scenarios {
  with_tool(() => {
    write_file("blank", "table t\u{3164}by\u{3164}sex protect women where sex: female")
    expect run_command("shared blank") == refusal("blank:1:8: unexpected character U+3164")
  })
}

const stray_hash_message = "a `#` can't be part of a name. To begin a comment after other text, put a space on each side of it"

test "a `#` in a name is refused, and doesn't drop the rest of its line" with scenarios {
  plan = """
    areas Mill, Ward#1, Ward#2
    protect p where age: 16-17 where area: Ward#1
    table a where area: Ward#1 where age: 16+
    table b where area: Ward#1 where age: 18+
    """
  expect run_plan(plan) == refusal("a.plan:1:17: {stray_hash_message}")
}

test "a `#` needs a space after it too, except in a comment" with scenarios {
  plan = """
    areas Mill, Ward
    protect p where age: 16-17 where area: Ward
    table a where area: Ward where age: 16+
    """
  expect run_plan(plan, "# Voters in ward #1\ntable b where area: Ward #1 where age: 18+\n")
    == refusal("b.plan:2:26: {stray_hash_message}")
}

test "any `#` can begin a line of comment, or be inside a comment" with scenarios {
  plan = "#Draft#2\r\ntable a where age: 16-99 # see note#1\r\n  #table b where age: 18-99\r\n"
    + "protect p where age: 16-17\t#\r\n"
  stdout = """
    Checked 1 table, with 1 cell published and 0 withheld.
    The population splits into 4 elementary groups: 4 by age.

    Safe: 0 of 1 protected group revealed.

    """
  expect run_plan(plan) == CommandResult { stdout }
}
