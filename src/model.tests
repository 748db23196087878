// A slow, plain model of the spec, which uses none of the program's code. It lists every kind of
// person in a small world, and writes each count as a 0 or a 1 for each kind.
//
// A random plan is made by choosing what each count means, and then finding some way to write it.
import random

const dimensions: List<(Text, List<Text>)> = [
  ("area", ["a", "b", "c", "d"]),
  ("age", ["0-15", "16", "17", "18", "19", "20+"]),
  ("sex", ["f", "m"]),
  ("car", ["yes", "no"]),
]

const age = 1
const kind_count = 4 * 6 * 2 * 2

pub data Count { name: Text, kinds: List<Int>, is_withheld: Bool = false, is_kept: Bool = false }

// A plan's text, and what it means. `files` has the same text, cut into pieces between statements.
// `left_out` has the protected groups with no possible person, and `secrets` has the others.
pub data World {
  text: Text,
  files: List<Text>,
  cells: List<Count>,
  secrets: List<Count>,
  left_out: List<Count>,
  impossibles: List<Count>,
}

data Statement {
  text: Text,
  cells: List<Count> = [],
  secrets: List<Count> = [],
  impossibles: List<Count> = [],
}

// Returns the count's kinds of person, without any that are in one of the impossible groups.
pub fn Count.possible_kinds(self, impossibles: [Count]) -> List<Int> {
  List.filled_by(kind_count, kind => if impossibles.any(other => other.kinds[kind] == 1) {
    0
  } else {
    @kinds[kind]
  })
}

fn value_of(kind: Int, dimension: Size) -> Int {
  [kind / 24, kind / 4 % 6, kind / 2 % 2, kind % 2][dimension]
}

// Returns the name of the value that each kind of person has in this dimension.
pub fn values_by_kind(dimension_name: Str) -> List<Text> {
  dimension = dimensions.find_where(other => other.0 == dimension_name)
    else panic("the model has no {dimension_name}")
  List.filled_by(kind_count, kind => dimensions[dimension].1[value_of(kind, dimension)])
}

// A mask is some of a dimension's values, as one bit for each.
fn everything(dimension: Size) -> Int { (1 << dimensions[dimension].1.size) - 1 }

fn has_bit(mask: Int, value: Int) -> Bool { ((mask >> value) & 1) == 1 }

fn bits_of(mask: Int) -> List<Int> { List.filled_by(6, value => Int(has_bit(mask, value))) }

fn narrowed(kinds: [Int], dimension: Size, mask: Int) -> List<Int> {
  List.filled_by(kind_count, kind => kinds[kind] * Int(has_bit(mask, value_of(kind, dimension))))
}

data Row { label: Text, mask: Int }

// Some items of a `by`, and their rows.
data Items { text: Text, rows: List<Row> }

fn one_row(label: Str, mask: Int) -> Items { Items { text: label, rows: [Row { label, mask }] } }

// Each `step` that the model's ages allow, with the label and the mask of its rows.
const steps: List<(Text, List<(Text, Int)>)> = [
  ("16-19 step 1", [("16", 0b10), ("17", 0b100), ("18", 0b1000), ("19", 0b10000)]),
  ("17-18 step 1", [("17", 0b100), ("18", 0b1000)]),
  ("19 step 1", [("19", 0b10000)]),
  ("16-19 step 2", [("16-17", 0b110), ("18-19", 0b11000)]),
  ("17-19 step 3", [("17-19", 0b11100)]),
  ("0-15 step 16", [("0-15", 0b1)]),
]

// `defined` has each name that a `define` or a `list` has used, by dimension. A list's has no mask.
type Author { rng: random.Rng, statements: List<Statement>, defined: List<List<(Text, Int?)>> }

fn Author.one_in(edit self, odds: Int) -> Bool { @rng.below(odds) == 0 }

// A statement goes anywhere, so a name is often used before it's declared.
fn Author.insert(edit self, take statement: Statement) {
  @statements.insert(@rng.below(@statements.size + 1), statement)
}

fn Author.write(edit self, text: Str) { @insert(Statement { text }) }

fn Author.gap(edit self) -> Text {
  @rng.choice([" ", "\t", "\n", "\n\n  ", "\r\n", " # by sex\n"]) else panic("there are choices")
}

fn Author.mask(edit self, dimension: Size) -> Int {
  if @one_in(2) { return 1 << @rng.below(dimensions[dimension].1.size) }
  1 + @rng.below(everything(dimension))
}

// Every dimension uses the same names, each for something different.
fn Author.declare(edit self, keyword: Str, dimension: Size, meaning: Str, mask: Int?) -> Text {
  name = "n{@defined[dimension].size}"
  @defined[dimension].push((name, mask))
  @write("{keyword} {dimensions[dimension].0} {name} = {meaning}")
  name
}

// Names each value, or for ages sometimes a band of several.
fn Author.plain_words(edit self, dimension: Size, mask: Int) -> List<Text> {
  var words = List<Text>()
  for value, name in dimensions[dimension].1 {
    if not has_bit(mask, value) { continue }
    if dimension == age and value > 0 and has_bit(mask, value - 1) and not @one_in(3) {
      start = words[words.size - 1].cut('-').0
      words[words.size - 1] = if name == "20+" { "{start}+" } else { "{start}-{name}" }
    } else {
      words.push(name)
    }
  }

  words
}

// Writes these values joined by `or`. Its words may overlap, and may be names that use others.
fn Author.choice(edit self, dimension: Size, mask: Int) -> Text {
  if mask == everything(dimension) and @one_in(2) { return "all" }

  var words = List<Text>(), named = 0
  part = mask & @mask(dimension)
  if part != 0 and @one_in(3) {
    known = @defined[dimension].first_where(other => other.1 == part).map(other => other.0)
    words.push(known else @declare("define", dimension, @choice(dimension, part), part))
    named = part
  }

  words.append(@plain_words(dimension, if @one_in(4) { mask } else { mask & ~named }))
  @rng.shuffle(edit words)
  words.join(" or ")
}

// Returns an item that isn't a list or a total.
fn Author.item(edit self, dimension: Size) -> Items {
  if @one_in(2) {
    mask = @mask(dimension)
    return one_row(@choice(dimension, mask), mask)
  }

  if dimension == age {
    (text, bands) = steps[@rng.below(steps.size)]
    return Items { text, rows: bands.map(((label, mask)) => Row { label, mask }) }
  }

  names = dimensions[dimension].1
  Items {
    text: "each",
    rows: List.filled_by(names.size, at => Row { label: names[at], mask: 1 << at }),
  }
}

fn joined(items: [Items]) -> Items {
  Items { text: items.map(item => item.text).join(", "), rows: items.flat_map(item => item.rows) }
}

fn Author.list(edit self, dimension: Size) -> Items {
  items = joined(List.filled_by(1 + @rng.below(3), _ => @item(dimension)))
  Items { ..items, text: @declare("list", dimension, items.text, none) }
}

// Returns the items of a `by`, in a table whose `where` keeps only the `allowed` values. It draws
// items at random, and leaves out those that would be mistakes.
fn Author.breakdown(edit self, dimension: Size, allowed: Int) -> Items {
  var items = List<Items>(), labels = Set<Text>(), covered = 0
  is_complete = @one_in(2)
  while items.is_empty() or (is_complete and covered != allowed) or @one_in(4) {
    is_list = @one_in(4)
    item = if is_list { @list(dimension) } else { @item(dimension) }
    rows =
      item.rows.map(row => Row { ..row, mask: row.mask & allowed }).filter(row => row.mask != 0)
    drops_rows = is_list or item.text == "each"
    if rows.is_empty() or (rows.size < item.rows.size and not drops_rows) { continue }

    more_labels = labels.union(Set.of(rows.map(row => row.label)))
    if more_labels.size < labels.size + rows.size { continue }
    labels = more_labels
    items.push(Items { ..item, rows })
    for row in rows { covered |= row.mask }
  }

  if @one_in(2) and not labels.has("all") {
    parts = joined(items).rows.map(row => bits_of(row.mask))
    label = if is_combination(bits_of(allowed), parts) { "total" } else { "all" }
    text = if @one_in(4) { @declare("list", dimension, label, none) } else { copy label }
    items.insert(@rng.below(items.size + 1), Items { ..one_row(label, allowed), text })
  }

  joined(items)
}

data Slot { labels: List<Text>, kinds: List<Int> }

fn name_of(table_name: Str, labels: [Text]) -> Text {
  if labels.is_empty() { "{table_name}" } else { "{table_name}[{labels.join(", ")}]" }
}

// Returns what follows the name of a `table` or a `protect`, and its counts. Each dimension has a
// `where` and a `by` with the given chances in six.
fn Author.layout(edit self, where_chance: Int, by_chance: Int) -> (Text, List<Slot>) {
  var slots: List<Slot> = [Slot { labels: [], kinds: List.filled(kind_count, 1) }]
  var clauses = List<Text>(), order: List<Size> = [0, 1, 2, 3]
  @rng.shuffle(edit order)
  for dimension in order {
    name = dimensions[dimension].0
    var allowed = everything(dimension)
    if @rng.below(6) < where_chance {
      allowed = @mask(dimension)
      condition = "where {name}: {@choice(dimension, allowed)}"
      clauses.insert(@rng.below(clauses.size + 1), condition)
      for edit slot in slots { slot.kinds = narrowed(slot.kinds, dimension, allowed) }
    }

    if @rng.below(6) < by_chance {
      items = @breakdown(dimension, allowed)
      is_short = items.text == "each" and @one_in(2)
      clauses.push(if is_short { "by {name}" } else { "by {name}: {items.text}" })
      slots = slots.flat_map(slot => items.rows.map(row => {
        Slot { labels: slot.labels + [row.label], kinds: narrowed(slot.kinds, dimension, row.mask) }
      }))
    }
  }

  (clauses.map(clause => @gap() + clause).join(""), slots)
}

fn Author.add_table(edit self, name: Str) {
  (clauses, slots) = @layout(@rng.below(2), 3)
  var patterns = slots.filter(_ => @one_in(6)).map(slot => slot.labels)
  while @one_in(3) {
    labels = slots[@rng.below(slots.size)].labels
    patterns.push(labels.map(label => if @one_in(2) { "*" } else { label }))
  }

  for pattern in patterns { @write("withhold {name_of(name, pattern)}") }
  cells = slots.map(slot => {
    is_withheld = patterns.any(pattern => {
      every at, label in pattern { label == "*" or label == slot.labels[at] }
    })

    Count { name: name_of(name, slot.labels), kinds: slot.kinds, is_withheld }
  })

  @insert(Statement { text: "table {name}{clauses}", cells })
}

fn Author.add_protection(edit self, name: Str) {
  (clauses, slots) = @layout(2, 1)
  secrets = slots.map(slot => Count { name: name_of(name, slot.labels), kinds: slot.kinds })
  @insert(Statement { text: "protect {name}{clauses}", secrets })
}

// Adds nothing if it draws a statement that would be a mistake.
fn Author.add_impossible(edit self, name: Str) {
  (clauses, slots) = @layout(3, 0)
  added = Count { name, kinds: slots[0].kinds }
  impossibles = @statements.flat_map(statement => statement.impossibles) + [added]
  empties_a_protection = @statements.any(statement => {
    not statement.secrets.is_empty()
      and statement.secrets.all(secret => not secret.possible_kinds(impossibles).has(1))
  })

  if clauses.is_empty() or empties_a_protection { return }
  @insert(Statement { text: "impossible {name}{clauses}", impossibles: [added] })
}

fn Author.world(edit self) -> World {
  var files: List<Text> = [""]
  for statement in copy @statements {
    if @one_in(8) { files.push("") }
    files[files.size - 1].add(statement.text + @gap())
  }

  protected = @statements.flat_map(statement => statement.secrets)
  impossibles = @statements.flat_map(statement => statement.impossibles)
  World {
    text: files.join(""),
    files: files.filter(file => not file.is_empty()),
    cells: @statements.flat_map(statement => statement.cells),
    secrets: protected.filter(secret => secret.possible_kinds(impossibles).has(1)),
    left_out: protected.filter(secret => not secret.possible_kinds(impossibles).has(1)),
    impossibles,
  }
}

pub fn random_world(seed: u64, has_impossibles: Bool = false) -> World {
  var author = Author {
    rng: random.new(seed),
    statements: ["areas a", "areas b, c, d"].map(text => Statement { text }),
    defined: List.filled(dimensions.size, List<(Text, Int?)>()),
  }

  author.write("category sex: f, m")
  author.write("category car: yes, no")
  for number in 0..=author.rng.below(5) { author.add_table("t{number}") }
  for number in 0..=author.rng.below(3) { author.add_protection("p{number}") }
  if has_impossibles {
    for number in 0..=author.rng.below(12) { author.add_impossible("i{number}") }
  }

  author.world()
}

// Returns a cell's table and labels.
fn Count.parts(self) -> (Text, List<Text>) {
  (table_name, rest) = @name.trim_suffix("]").cut('[')
  labels = rest else return (table_name, [])
  (table_name, labels.split_text(", ").map(label => copy label))
}

fn Count.is_named_by(self, table_name: Str, pattern: [Text]) -> Bool {
  (own_table, labels) = @parts()
  own_table == table_name and every at, label in pattern { label == "*" or label == labels[at] }
}

// Keeps some published cells, or none. The lines go at the ends of files, so no other line moves.
// One time in three, it leaves out any line that would let the kept cells reveal a group.
pub fn World.with_keeps(self, seed: u64) -> World {
  var world = copy self, rng = random.new(~seed)
  may_reveal = rng.below(3) > 0
  for _ in 0..rng.below(20) {
    (table_name, labels) = @cells[rng.below(@cells.size)].parts()
    pattern: List<Text> = labels.map(label => if rng.below(4) == 0 { "*" } else { label })
    var next = copy world
    next.files[rng.below(@files.size)].add("keep {name_of(table_name, pattern)}\n")
    for edit cell in next.cells {
      if cell.is_named_by(table_name, pattern) { cell.is_kept = true }
    }

    if next.cells.any(cell => cell.is_kept and cell.is_withheld) { continue }
    if may_reveal or not next.revealed(next.unkept()).has(true) { world = next }
  }

  world.text = world.files.join("")
  world
}

pub fn World.unkept(self) -> List<Text> {
  @cells.filter(cell => not cell.is_kept).map(cell => cell.name)
}

// Subtracts multiples of the rows until the vector is 0 wherever one of them starts.
fn eliminated(vector: [Int], rows: [List<Int>]) -> List<Int> {
  var rest = copy vector
  for row in rows {
    start = row.find_where(amount => amount != 0) else continue
    factor = rest[start]
    if factor == 0 { continue }
    var divisor = 0
    for kind, edit amount in rest {
      amount = amount * row[start] - row[kind] * factor
      divisor = divisor.gcd(amount)
    }

    if divisor > 1 {
      for edit amount in rest { amount /= divisor }
    }
  }

  rest
}

fn independent(vectors: [List<Int>]) -> List<List<Int>> {
  var rows = List<List<Int>>()
  for vector in vectors {
    rest = eliminated(vector, rows)
    if rest.any(amount => amount != 0) { rows.push(rest) }
  }

  rows
}

pub fn is_combination(whole: [Int], parts: [List<Int>]) -> Bool {
  eliminated(whole, independent(parts)).all(amount => amount == 0)
}

// Says of each protected group whether it's a combination of the cells that are still published
// once these are withheld too, looking only at the kinds of person that are possible.
pub fn World.revealed(self, also_withheld: [Text]) -> List<Bool> {
  published = @cells.filter(cell => not cell.is_withheld and not also_withheld.has(cell.name))
  rows = independent(published.map(cell => cell.possible_kinds(@impossibles)))
  @secrets.map(
    secret => eliminated(secret.possible_kinds(@impossibles), rows).all(amount => amount == 0)
  )
}

// Names the withheld cells that are combinations of the published ones, apart from those that count
// the same possible people as a protected group.
pub fn World.exposed(self) -> List<Text> {
  cells = @cells.map(cell => Count { ..cell, kinds: cell.possible_kinds(@impossibles) })
  protected = @secrets.map(secret => secret.possible_kinds(@impossibles))
  rows = independent(cells.filter(cell => not cell.is_withheld).map(cell => cell.kinds))
  cells
    .filter(cell => cell.is_withheld and not protected.has(cell.kinds))
    .filter(cell => eliminated(cell.kinds, rows).all(amount => amount == 0))
    .map(cell => cell.name)
}
