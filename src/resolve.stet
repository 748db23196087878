// Turns statements into a plan, with a cell for each combination of a table's rows.
import big { Integer }
import ./groups { Group }
import ./plan { Cell, Plan, Secret, Table }
import ./rows { Row }
import ./syntax { Layout, Statements, Withholding, Word }
import ./vocabulary { Declared, Vocabulary }

type Axis { dimension: Size, rows: List<Row>, row_by_label: Map<Text, Size> }

// A table or a family of protected groups. Its cells are in reading order, so the last axis changes
// fastest.
type Grid { name: Word, population: Group, axes: List<Axis> }

fn Grid.new(layout: Layout, words: Vocabulary) -> Grid {
  var population = groups.everyone(words.dimensions.size), limited = Set<Size>()
  for condition in layout.conditions {
    at = words.index_of(condition.dimension)
    if not limited.add(at) {
      fail condition.dimension.mistake("there is already a `where {condition.dimension.text}`")
    }

    population.sides[at] = words.dimensions[at].union_of(condition.choice)
  }

  var axes = List<Axis>()
  for breakdown in layout.breakdowns {
    at = words.index_of(breakdown.dimension)
    if axes.any(axis => axis.dimension == at) {
      fail breakdown.dimension.mistake("there is already a `by {breakdown.dimension.text}`")
    }

    found = rows.of(words.dimensions[at], breakdown, population.sides[at])
    var row_by_label = Map<Text, Size>()
    for index, row in found { row_by_label[row.label] = index }
    axes.push(Axis { dimension: at, rows: found, row_by_label })
  }

  Grid { name: layout.name, population, axes }
}

type Slot { labels: List<Text>, group: Group, total_rank: Size }

fn Grid.slots(self) -> List<Slot> {
  var slots: List<Slot> = [Slot { labels: [], group: @population, total_rank: 0 }]
  for axis in @axes {
    slots = slots.flat_map(slot => axis.rows.map(row => {
      var narrower = copy slot
      narrower.labels.push(row.label)
      narrower.group.sides[axis.dimension] = row.members
      if row.is_total { narrower.total_rank += 1 }
      narrower
    }))
  }

  slots
}

// This is also how a `withhold` names the cell.
fn Grid.name_of(self, slot: Slot) -> Text {
  if @axes.is_empty() { @name.text } else { "{@name.text}[{slot.labels.join(", ")}]" }
}

// Returns the positions of the cells that a `withhold` names.
fn Grid.positions(self, withholding: Withholding, words: Vocabulary) -> List<Size> {
  dimensions = @axes.map(axis => words.dimensions[axis.dimension].name)
  if withholding.labels.size != @axes.size {
    form = if @axes.is_empty() { @name.text } else { "{@name.text}[{dimensions.join(", ")}]" }
    fail withholding.table_name.mistake("a cell of this table is written as {form}")
  }

  var positions: List<Size> = [0]
  for at, axis in @axes {
    chosen: List<Size> = if withholding.labels[at] is some(choice) {
      label = rows.label_of(choice)
      row = axis.row_by_label.get(label)
        else fail choice[0].mistake("`{@name.text}` has no {dimensions[at]} row `{label}`")
      [row]
    } else {
      axis.row_by_label.values()
    }

    positions = positions.flat_map(outer => chosen.map(row => Size(outer * axis.rows.size + row)))
  }

  positions
}

// Counts the corners of all the cells, without listing them. Memory mostly follows this number.
fn Grid.size(self) -> Integer {
  var size = Integer.from_int(1)
  for dimension, side in @population.sides {
    size = size.mul_int(match @axes.first_where(axis => axis.dimension == dimension) {
      some(axis) => axis.rows.sum(row => row.members.edges().size)
      none => side.edges().size
    })
  }

  size
}

// A plan of this size can take 7 GB.
pub const default_max_size = 10_000_000

// A few lines can describe more than any machine holds, so this comes before any cell is made.
fn check_size(grids: [Grid], max_size: Size) {
  sizes = grids.map(grid => grid.size())
  var size = Integer.from_int(0), largest_at = 0
  for at, part in sizes {
    size = size.add(part)
    if part.compare(sizes[largest_at]) > 0 { largest_at = at }
  }

  if size.to_int() is some(small) and small <= max_size { return }
  largest = grids[largest_at]
  fail largest.name.mistake(
    "the plan's size is {size.decimal().with_commas()}, and `{largest.name.text}` is its largest "
      + "part. To allow more than {max_size.with_commas()}, use --max-size"
  )
}

// Finds the mistakes in lists that no table uses.
fn check_lists(statements: Statements, words: Vocabulary) {
  for definition in statements.definitions {
    :listed(items) = definition.meaning else continue
    dimension = words.dimensions[words.index_of(definition.dimension)]
    for item in items { _ = rows.of_item(dimension, item) }
  }
}

pub fn plan_of(statements: Statements, max_size: Size = default_max_size) -> Plan {
  words = Vocabulary(statements)
  check_lists(statements, words)

  // Tables and protected groups appear in the same equations, so they can't share a name.
  var declared = Declared()
  for layout in statements.tables + statements.protections { declared.add(layout.name) }

  table_grids = statements.tables.map(layout => Grid(layout, words))
  protected_grids = statements.protections.map(layout => Grid(layout, words))
  check_size(table_grids + protected_grids, max_size)

  var tables = List<Table>(), cells = List<Cell>(), grids = Map<Text, (Grid, Size)>()
  for table_index, grid in table_grids {
    first_cell = cells.size
    for slot in grid.slots() {
      name = grid.name_of(slot)
      cells.push(Cell {
        name,
        table_index,
        group: slot.group,
        total_rank: slot.total_rank,
        is_withheld: false,
      })
    }

    tables.push(Table { name: grid.name.text, place: grid.name.place })
    grids[grid.name.text] = (grid, first_cell)
  }

  for withholding in statements.withholdings {
    name = withholding.table_name
    (grid, first_cell) = grids.get(name.text) else fail name.mistake("unknown table `{name.text}`")
    for position in grid.positions(withholding, words) {
      cells[first_cell + position].is_withheld = true
    }
  }

  var secrets = List<Secret>()
  for grid in protected_grids {
    for slot in grid.slots() {
      secrets.push(Secret { name: grid.name_of(slot), place: grid.name.place, group: slot.group })
    }
  }

  Plan { dimensions: words.dimensions.map(dimension => dimension.name), tables, cells, secrets }
}
