// A slow, plain model of the spec, which uses none of the program's code. It lists every kind of
// person in a small world, and writes each count as a 0 or a 1 for each kind.
import random

// The last age stands for that age and all older ones.
const dimensions: List<(Text, List<Text>)> = [
  ("area", ["a", "b", "c", "d"]),
  ("age", ["0-15", "16", "17+"]),
  ("sex", ["f", "m"]),
  ("car", ["yes", "no"]),
]

const header = "areas a, b, c, d\ncategory sex: f, m\ncategory car: yes, no\n"
const kind_count = 4 * 3 * 2 * 2

pub data Count { name: Text, kinds: List<Int>, is_withheld: Bool = false }

// A plan's text, and what it means.
pub data World { text: Text, cells: List<Count>, secrets: List<Count> }

// Some of a dimension's values, as one bit for each.
fn random_mask(dimension: Size, edit rng: random.Rng) -> Int {
  size = dimensions[dimension].1.size
  if rng.below(2) == 0 { 1 << rng.below(size) } else { 1 + rng.below((1 << size) - 1) }
}

fn label_of(dimension: Size, mask: Int) -> Text {
  var names = List<Text>()
  for value, name in dimensions[dimension].1 {
    if ((mask >> value) & 1) == 1 { names.push(name) }
  }

  names.join(" or ")
}

fn value_of(kind: Int, dimension: Size) -> Int {
  [kind / 12, kind / 4 % 3, kind / 2 % 2, kind % 2][dimension]
}

// Returns the name of the value that each kind of person has in this dimension.
pub fn values_by_kind(dimension_name: Str) -> List<Text> {
  dimension = dimensions.find_where(other => other.0 == dimension_name)
    else panic("the model has no {dimension_name}")
  List.filled_by(kind_count, kind => dimensions[dimension].1[value_of(kind, dimension)])
}

fn narrowed(kinds: [Int], dimension: Size, mask: Int) -> List<Int> {
  List.filled_by(kind_count, kind => kinds[kind] * ((mask >> value_of(kind, dimension)) & 1))
}

// Returns the text after a `by`'s dimension, and the label and values of each row.
fn random_rows(dimension: Size, edit rng: random.Rng) -> (Text, List<(Text, Int)>) {
  names = dimensions[dimension].1
  everything = (1 << names.size) - 1
  var masks = List<Int>()
  is_complete = rng.below(2) == 0
  if is_complete {
    for value in 0..names.size { masks.push(1 << value) }
  } else {
    for _ in 0..=rng.below(3) { masks.push_unique(random_mask(dimension, edit rng)) }
  }

  var rows = masks.map(mask => (label_of(dimension, mask), mask))
  if rng.below(2) == 0 {
    rows.push((if is_complete { "total" } else { "all" }, everything))
  }

  (rows.map(row => row.0).join(", "), rows)
}

// Adds a `table` or a `protect` to the text, and returns its counts. Each dimension has a `where`
// or a `by` with the given chances in six.
fn random_layout(
  name: Str,
  where_chance: Int,
  by_chance: Int,
  edit text: Text,
  edit rng: random.Rng,
) -> List<Count> {
  var counts: List<(List<Text>, List<Int>)> = [([], List.filled(kind_count, 1))]
  for dimension in 0..dimensions.size {
    roll = rng.below(6)
    if roll < where_chance {
      mask = random_mask(dimension, edit rng)
      text.add("  where {dimensions[dimension].0}: {label_of(dimension, mask)}\n")
      counts = counts.map(count => (count.0, narrowed(count.1, dimension, mask)))
    } else if roll < where_chance + by_chance {
      (items, rows) = random_rows(dimension, edit rng)
      text.add("  by {dimensions[dimension].0}: {items}\n")
      counts = counts.flat_map(count => {
        rows.map(row => (count.0 + [row.0], narrowed(count.1, dimension, row.1)))
      })
    }
  }

  counts.map(((labels, kinds)) => Count {
    name: if labels.is_empty() { "{name}" } else { "{name}[{labels.join(", ")}]" },
    kinds,
  })
}

pub fn random_world(seed: u64) -> World {
  var rng = random.new(seed), world = World { text: header, cells: [], secrets: [] }
  for number in 0..=rng.below(5) {
    world.text.add("table t{number}\n")
    for cell in random_layout("t{number}", rng.below(2), 3, edit world.text, edit rng) {
      is_withheld = rng.below(5) == 0
      if is_withheld { world.text.add("withhold {cell.name}\n") }
      world.cells.push(Count { ..cell, is_withheld })
    }
  }

  for number in 0..=rng.below(3) {
    world.text.add("protect p{number}\n")
    world.secrets.append(random_layout("p{number}", 2, 1, edit world.text, edit rng))
  }

  world
}

// Subtracts multiples of the rows until the vector is 0 wherever one of them starts.
fn eliminated(vector: [Int], rows: [List<Int>]) -> List<Int> {
  var rest = copy vector
  for row in rows {
    start = row.find_where(amount => amount != 0) else continue
    factor = rest[start]
    if factor == 0 { continue }
    var divisor = 0
    for kind, edit amount in rest {
      amount = amount * row[start] - row[kind] * factor
      divisor = divisor.gcd(amount)
    }

    if divisor > 1 {
      for edit amount in rest { amount /= divisor }
    }
  }

  rest
}

// Says of each protected group whether it's a combination of the cells that are still published
// once these are withheld too.
pub fn World.revealed(self, also_withheld: [Text]) -> List<Bool> {
  var rows = List<List<Int>>()
  for cell in @cells {
    if cell.is_withheld or also_withheld.has(cell.name) { continue }
    rest = eliminated(cell.kinds, rows)
    if rest.any(amount => amount != 0) { rows.push(rest) }
  }

  @secrets.map(secret => eliminated(secret.kinds, rows).all(amount => amount == 0))
}
