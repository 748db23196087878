import random
import ./audit { Audit }
import ./counts { Counts }
import ./facts { Facts, Impossible }
import ./groups { Group, Point }
import ./plan { Cell, File, Place, Plan }
import ./reader { Count, Meaning }
import ./resolve
import ./suggest { Suggestion }
import ./syntax { Statements }
import ./values
import ./vectors { Entry, Vector }
import ./vocabulary { Vocabulary }

pub fn parse_files(texts: [Text]) -> Statements {
  var statements = Statements {}
  for text in texts { statements.add_file("plan", text) }
  statements
}

pub fn parse(text: Str) -> Statements { parse_files([copy text]) }

// A place in the file that `parse` reads.
pub fn place_at(line: Int, column: Int) -> Place {
  Place { file: Frozen.of(File { name: "plan", number: 0 }), line, column }
}

pub fn read_plan(text: Str) -> Plan { resolve.plan_of(parse(text)) }

// Tries the counts both in terms of cells and of running totals.
pub fn counts_each_way(plan: Plan) -> Counts {
  if each(true, false) { Counts(plan).by_cell(plan) } else { Counts(plan) }
}

pub fn audit_of(plan: Plan) -> Audit { audit.run(plan, Counts(plan).for_audit(plan)) }

pub fn suggestion_for(plan: Plan) -> Suggestion {
  counts = Counts(plan).for_audit(plan)
  suggest.for_plan(plan, counts, audit.run(plan, counts))
}

pub fn sparse(amounts: [Int]) -> Vector {
  vectors.of(List.filled_by(amounts.size, index => Entry { index, amount: :whole(amounts[index]) }))
}

pub fn ages(first: Size, end: Size?) -> Group { Group { sides: [values.range(first, end)] } }

// Everyone in a small world, whose four dimensions have three values each.
pub const small_world: List<Point> = List.filled_by(81, n => [n / 27, n / 9 % 3, n / 3 % 3, n % 3])

// Returns a group of the small world that has someone in it.
pub fn random_group(edit rng: random.Rng) -> Group {
  singles = [values.range(0, 1), values.range(1, 2), values.range(2, none)]
  Group {
    sides: List.filled_by(4, _ => match rng.below(4) {
      0 => singles[rng.below(3)]
      1 => values.all().without(singles[rng.below(3)])
      else => values.all()
    }),
  }
}

pub fn is_member(person: Point, group: Group) -> Bool {
  every dimension, side in group.sides { side.has(person[dimension]) }
}

pub fn impossible(group: Group) -> Impossible {
  Impossible { name: "", place: place_at(1, 1), group }
}

// Returns facts about a world whose one dimension is age.
pub fn ruling_out(groups: [Group]) -> Facts { Facts(groups.map(impossible), [true], max_cases: 1) }

pub fn cell(group: Group, is_withheld: Bool = false) -> Cell {
  Cell { name: "", table_index: 0, group, total_rank: 0, is_withheld, is_kept: false }
}

// Names the values that a group has in each dimension, as the plain reader does.
fn members_of(group: Group, words: Vocabulary, ages: List<Text>) -> Map<Text, Set<Text>> {
  var members = Map<Text, Set<Text>>()
  for at, dimension in words.dimensions {
    var names = if dimension.is_age() { copy ages } else { copy dimension.value_names }
    if names.is_empty() { names.push(reader.anywhere) }

    // The last name stands for every number from its own upward.
    expect group.sides[at].flips.all(flip => flip < names.size)
    members[dimension.name] = Set()
    for number, name in names {
      if group.sides[at].has(number) { members[dimension.name].add(name) }
    }
  }

  members
}

pub fn expect_meaning(texts: [Text], meaning: Meaning) {
  statements = parse_files(texts)
  (plan, words) = (resolve.plan_of(statements), Vocabulary(statements))
  every_age = meaning.values["age"]
  expect meaning.cells == plan.cells.map(cell => {
    Count {
      name: cell.name,
      members: members_of(cell.group, words, every_age),
      is_withheld: cell.is_withheld,
      is_kept: cell.is_kept,
    }
  })

  expect meaning.impossibles == plan.facts.statements.map(statement => {
    Count { name: statement.name, members: members_of(statement.group, words, every_age) }
  })

  expect meaning.secrets == plan.secrets.map(secret => {
    Count { name: secret.name, members: members_of(secret.group, words, every_age) }
  })
}
