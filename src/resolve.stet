// Turns statements into a plan.
import big { Integer }
import ./grids { Grid }
import ./plan { Cell, Plan, Table }
import ./rows
import ./syntax { Statements }
import ./vocabulary { Declared, Vocabulary }

// A plan of this size can take 7 GB.
pub const default_max_size = 10_000_000

// A few lines can describe more than any machine holds, so this comes before any cell is made.
fn check_size(grids: [Grid], max_size: Size) {
  sizes = grids.map(grid => grid.size())
  var size = Integer.from_int(0), largest_at = 0
  for at, part in sizes {
    size = size.add(part)
    if part.compare(sizes[largest_at]) > 0 { largest_at = at }
  }

  if size.to_int() is some(small) and small <= max_size { return }
  largest = grids[largest_at]
  fail largest.name.mistake(
    "the plan's size is {size.decimal().with_commas()}, and `{largest.name.text}` is its largest "
      + "part. To allow more than {max_size.with_commas()}, use --max-size"
  )
}

// Finds the mistakes in lists that no table uses.
fn check_lists(statements: Statements, words: Vocabulary) {
  for definition in statements.definitions {
    :listed(items) = definition.meaning else continue
    dimension = words.dimensions[words.index_of(definition.dimension)]
    for item in items { _ = rows.of_item(dimension, item) }
  }
}

pub fn plan_of(statements: Statements, max_size: Size = default_max_size) -> Plan {
  words = Vocabulary(statements)
  check_lists(statements, words)

  // Tables and protected groups appear in the same equations, so they can't share a name.
  var declared = Declared()
  for layout in statements.tables + statements.protections { declared.add(layout.name) }

  table_grids = statements.tables.map(layout => Grid(layout, words))
  protected_grids = statements.protections.map(layout => Grid(layout, words))
  check_size(table_grids + protected_grids, max_size)

  withholdings = statements.withholdings.group_by(withholding => withholding.table_name.text)
  table_names = Set.of(table_grids.map(grid => grid.name.text))
  for withholding in statements.withholdings {
    name = withholding.table_name
    if not table_names.has(name.text) { fail name.mistake("unknown table `{name.text}`") }
  }

  var cells = List<Cell>()
  for index, grid in table_grids {
    cells.append(grid.cells(index, withholdings.get(grid.name.text) else [], words))
  }

  Plan {
    dimensions: words.dimensions.map(dimension => dimension.name),
    tables: table_grids.map(grid => Table { name: grid.name.text, place: grid.name.place }),
    cells,
    secrets: protected_grids.flat_map(grid => grid.secrets()),
  }
}
