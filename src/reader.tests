// A slow, plain reader of the plan language. It's written from README.md and NOTES.md, and uses
// none of the program's code. It says what any text means, or that it has a mistake. Its names are
// ASCII.
import ./model

pub data Refused {}

// `members` has the values that are counted in each dimension.
pub data Count {
  name: Text,
  members: Map<Text, Set<Text>>,
  is_withheld: Bool = false,
  is_kept: Bool = false,
}

// `values` has every value of each dimension. The last age stands for all the older ones too.
// `secrets` has only the protected groups that someone could be in.
pub data Meaning {
  values: Map<Text, List<Text>>,
  cells: List<Count>,
  secrets: List<Count>,
  impossibles: List<Count>,
}

type Words = List<Text>

const statement_starts: Words = [
  "areas", "category", "define", "list", "table", "protect", "impossible", "withhold", "keep",
]

const clause_starts: Words = ["where", "by"]

pub const keywords: Words =
  statement_starts + clause_starts + ["or", "step", "each", "all", "total"]

// With no areas declared, everyone still lives somewhere. No plan can write this name.
pub const anywhere: Text = "(anywhere)"

fn need(condition: Bool) {
  if not condition { fail Refused {} }
}

fn is_name(word: Text) -> Bool {
  not keywords.has(word) and word.bytes.all(c => c.is_letter() or c.is_digit() or "_-+.'".has(c))
}

// A `#` that follows other text has to stand alone.
fn without_comment(line: Str) -> Text {
  spaced = line.replace("\t", " ") + " "
  code = spaced.cut('#').0
  need(code == spaced or code.bytes.all(c => c == ' ') or spaced.cut_text(" # ").0 + " " == code)
  code
}

pub fn words_of(file: Str) -> Words {
  text = file.replace("\r\n", "\n")
  need(not text.chars.any(c => "\r\u{B}\u{C}\u{85}\u{2028}\u{2029}".chars.has(c)))

  var code = text.lines().map(line => without_comment(line)).join(" ")
  for mark in [",", ":", "=", "[", "]", "*"] { code = code.replace(mark, " {mark} ") }
  code.split(' ').filter(word => not word.is_empty()).map(word => copy word)
}

// Cuts the words into pieces that each begin with one of `starts`.
fn pieces(words: [Text], starts: Words) -> List<Words> {
  var found = List<Words>()
  for word in words {
    if starts.has(word) { found.push([]) }
    need(not found.is_empty())
    found[found.size - 1].push(word)
  }

  found
}

fn separated(words: [Text], separator: Text) -> List<Words> {
  pieces([separator] + words, [separator]).map(piece => copy piece[1..])
}

fn names(words: [Text], separator: Text) -> Words {
  parts = separated(words, separator)
  need(parts.all(part => part is [word] and is_name(word)))
  parts.map(part => part[0])
}

fn number(digits: Str) -> Int {
  need(digits.bytes.all(c => c.is_digit()))
  digits.to_int() else fail Refused {}
}

fn ages(first: Int, last: Int) -> Words { List.filled_by(last - first + 1, n => "{first + n}") }

// Reads `7` or `5-9`.
fn closed_band(word: Str) -> (Int, Int) {
  (before, after) = word.cut('-')
  (first, last) = (number(before), number(after else before))
  need(first <= last)
  (first, last)
}

// `definitions` has each whole `define` or `list` statement, by its dimension and its name.
type Reader { values: Map<Text, Words>, definitions: Map<(Text, Text), Words> }

fn Reader.everyone(self, dimension: Text) -> Words { @values.get(dimension) else fail Refused {} }

// A chain of more definitions than there are has gone round in a circle.
fn Reader.choice(self, dimension: Text, words: [Text], depth: Int = 0) -> Set<Text> fails Refused {
  everyone = @everyone(dimension)
  need(depth <= @definitions.size)
  if words is ["all"] { return Set.of(everyone) }

  var members = Set<Text>()
  for name in names(words, "or") {
    if @definitions.get((dimension, name)) is some(statement) {
      need(statement[0] == "define")
      members.add_all(@choice(dimension, statement[4..], depth + 1))
    } else if dimension != "age" {
      need(everyone.has(name))
      members.add(name)
    } else if name.strip_suffix("+") is some(digits) {
      members.extend(everyone[number(digits)..])
    } else {
      (first, last) = closed_band(name)
      members.extend(ages(first, last))
    }
  }

  members
}

data Row { label: Text, members: Set<Text> }

// Reads an item that isn't a list's name.
fn Reader.item(self, dimension: Text, words: [Text]) -> List<Row> {
  match words {
    ["total"] => [Row { label: "total", members: Set.of(@everyone(dimension)) }]
    ["each"] => {
      need(dimension != "age" and not @everyone(dimension).has(anywhere))
      @everyone(dimension).map(value => Row { label: value, members: Set.of([value]) })
    }
    [band, "step", width] => {
      ((first, last), years) = (closed_band(band), number(width))
      need(dimension == "age" and years > 0 and (last - first + 1) % years == 0)
      ages(first, last).chunks(years).map(chunk => Row {
        label: if years == 1 { chunk[0] } else { "{chunk[0]}-{chunk[years - 1]}" },
        members: Set.of(chunk),
      })
    }
    else => [Row { label: words.join(" "), members: @choice(dimension, words) }]
  }
}

fn Reader.list(self, dimension: Text, words: [Text]) -> List<Row> {
  separated(words, ",").flat_map(item => @item(dimension, item))
}

fn Reader.rows(self, dimension: Text, words: [Text], allowed: Set<Text>) -> List<Row> {
  var rows = List<Row>()
  for item in separated(words, ",") {
    statement = @definitions.get((dimension, item.join(" "))) else []
    is_list = statement is ["list", ..]
    for row in if is_list { @list(dimension, statement[4..]) } else { @item(dimension, item) } {
      members = row.members.intersection(allowed)
      need(is_list or item is ["each"] or not members.is_empty())
      if not members.is_empty() { rows.push(Row { ..row, members }) }
    }
  }

  labels = Set.of(rows.map(row => row.label))
  need(not rows.is_empty() and labels.size == rows.size)
  parts = rows
    .filter(row => row.label != "total")
    .map(row => allowed.map(value => Int(row.members.has(value))))
  need(not labels.has("total") or model.is_combination(allowed.map(_ => 1), parts))
  rows
}

data Slot {
  owner: Text,
  labels: Words,
  members: Map<Text, Set<Text>>,
  is_withheld: Bool = false,
  is_kept: Bool = false,
}

fn Reader.layout(self, statement: [Text]) -> List<Slot> {
  clauses = pieces(statement[2..], clause_starts)
  need(clauses.all(clause => clause.size >= 2))
  need(Set.of(clauses.map(clause => copy clause[..2])).size == clauses.size)

  var members = Map.of_pairs(@values.map((dimension, values) => (copy dimension, Set.of(values))))
  for clause in clauses.filter(clause => clause[0] == "where") {
    [_, dimension, ":", ..] = clause else fail Refused {}
    members[dimension] = @choice(dimension, clause[3..])
  }

  var slots: List<Slot> = [Slot { owner: statement[1], labels: [], members }]
  for clause in clauses.filter(clause => clause[0] == "by") {
    need(clause.size == 2 or clause[2] == ":")
    items: Words = if clause.size == 2 { ["each"] } else { copy clause[3..] }
    rows = @rows(clause[1], items, members.get(clause[1]) else fail Refused {})
    slots = slots.flat_map(slot => rows.map(row => {
      var narrower = Slot { ..slot, labels: slot.labels + [row.label] }
      narrower.members[clause[1]] = row.members
      narrower
    }))
  }

  slots
}

// Carries out a `withhold` or a `keep`.
fn mark_cells(edit cells: List<Slot>, statement: [Text]) {
  var labels = List<Text>()
  if statement.size != 2 {
    need(statement.size > 3 and statement[2] == "[" and statement[statement.size - 1] == "]")
    labels = separated(statement[3..statement.size - 1], ",").map(label => label.join(" "))
  }

  var is_found = false
  for edit cell in cells {
    if cell.owner != statement[1] or cell.labels.size != labels.size { continue }
    if every at, label in labels { label == "*" or label == cell.labels[at] } {
      if statement[0] == "keep" { cell.is_kept = true } else { cell.is_withheld = true }
      is_found = true
    }
  }

  need(is_found)
}

fn Reader.new(statements: [Words]) -> Reader {
  numbers = statements
    .flat_map(statement => statement)
    .flat_map(word => word.replace("+", "-").split('-').filter_map(part => part.to_int()))
  var values: Map<Text, Words> =
    Map.of_pairs([("area", []), ("age", ages(0, (numbers.max() else 0) + 1))])
  var definitions = Map<(Text, Text), Words>(), declared = List<(Text, Text)>()
  for statement in statements {
    match statement {
      ["areas", ..] => values["area"].append(names(statement[1..], ","))
      ["category", name, ":", ..] if is_name(name) and not values.has(name) =>
        values[name] = names(statement[3..], ",")
      ["define" | "list", dimension, name, "=", ..] if is_name(name) => {
        need(dimension != "age" or not name[0].is_digit())
        definitions[(dimension, name)] = statement
        declared.push((dimension, name))
      }
      ["table" | "protect" | "impossible", name, ..] if is_name(name) => declared.push(("", name))
      ["withhold" | "keep", ..] => {}
      else => fail Refused {}
    }
  }

  for dimension, own in values {
    need(not own.any(name => name.lower_ascii() is "total" | "all"))
    declared.append(own.map(name => (copy dimension, copy name)))
  }

  need(Set.of(declared).size == declared.size)
  for own in [values["area"], values.keys()] {
    need(Set.of(own.map(name => name.lower_ascii())).size == own.size)
  }

  for (dimension, name), _ in definitions {
    need(dimension != "area" or not values["area"].any(area => area.equals_no_case_ascii(name)))
  }

  if values["area"].is_empty() { values["area"].push(anywhere) }
  Reader { values, definitions }
}

fn Slot.count(self) -> Count {
  name = if @labels.is_empty() { copy @owner } else { "{@owner}[{@labels.join(", ")}]" }
  Count { name, members: @members, is_withheld: @is_withheld, is_kept: @is_kept }
}

// Tries each value of each dimension in turn, with the statements that those values still meet.
fn Slot.has_possible_person(self, dimensions: [Text], impossibles: [Slot]) -> Bool {
  if impossibles.is_empty() { return true }
  dimension = dimensions.first() else return false
  @members[dimension].any(value => {
    @has_possible_person(
      dimensions[1..],
      impossibles.filter(other => other.members[dimension].has(value)),
    )
  })
}

// Returns a statement's age bands. Those in a `withhold` or a `keep` only repeat a table's rows.
fn bands_in(statement: [Text]) -> Words {
  words: Words = match statement {
    ["define" | "list", "age", _, "=", ..] => copy statement[3..]
    ["table" | "protect" | "impossible", _, ..] => pieces(statement[2..], clause_starts)
      .filter(clause => clause[1] == "age")
      .flat_map(own => own)
    else => []
  }

  List
    .filled_by(words.size, at => at)
    .filter(at => words[at][0].is_digit() and words[at - 1] != "step")
    .map(at => words[at])
}

// Any band that ends at 100 or more needs an open one that starts there or later.
fn need_open_ending(bands: [Text]) {
  open_starts = bands.filter_map(band => band.strip_suffix("+")?.to_int())
  for band in bands.filter(band => not band.ends_with("+")) {
    (_, last) = closed_band(band)
    need(last < 100 or open_starts.any(start => start >= last))
  }
}

pub fn read_files(files: [Text]) -> Meaning {
  need(files.all(file => file.contains("#") or not words_of(file).is_empty()))
  statements = files.flat_map(file => pieces(words_of(file), statement_starts))
  reader = Reader(statements)
  var cells = List<Slot>(), secrets = List<Slot>(), impossibles = List<Slot>()
  for statement in statements {
    match statement[0] {
      "define" => _ = reader.choice(statement[1], statement[4..])
      "list" => _ = reader.list(statement[1], statement[4..])
      "table" => cells.append(reader.layout(statement))
      "protect" => secrets.append(reader.layout(statement))
      "impossible" => {
        need(statement.has("where") and not statement.has("by"))
        impossibles.append(reader.layout(statement))
      }
      else => {}
    }
  }

  for statement in statements {
    if statement[0] is "withhold" | "keep" { mark_cells(edit cells, statement) }
  }

  need_open_ending(statements.flat_map(statement => bands_in(statement)))
  need(not cells.any(cell => cell.is_kept and cell.is_withheld))
  need(not cells.is_empty() and not secrets.is_empty())
  possible = secrets.filter(slot => slot.has_possible_person(reader.values.keys(), impossibles))
  need(secrets.all(slot => possible.any(other => other.owner == slot.owner)))
  Meaning {
    values: reader.values,
    cells: cells.map(slot => slot.count()),
    secrets: possible.map(slot => slot.count()),
    impossibles: impossibles.map(slot => slot.count()),
  }
}

// Lists which of the model's kinds of person are counted. A band of ages is judged by its first.
fn Count.in_model(self, oldest: Int) -> model.Count {
  var kinds = model.values_by_kind("age").map(_ => 1)
  for dimension, members in @members {
    for kind, value in model.values_by_kind(dimension) {
      age = value.cut('-').0.trim_suffix("+").to_int().map(years => "{min(years, oldest)}")
      if not members.has(age else value) { kinds[kind] = 0 }
    }
  }

  model.Count { name: @name, kinds, is_withheld: @is_withheld, is_kept: @is_kept }
}

test "the plain reader finds the meaning that a random plan was written to have" (seed: u64) {
  world = model.random_world(seed, has_impossibles: each(false, true)).with_keeps(seed)
  meaning = read_files(world.files)
  oldest = meaning.values["age"].size - 1
  expect meaning.cells.map(cell => cell.in_model(oldest)) == world.cells
  expect meaning.secrets.map(secret => secret.in_model(oldest)) == world.secrets
  expect meaning.impossibles.map(group => group.in_model(oldest)) == world.impossibles
}
