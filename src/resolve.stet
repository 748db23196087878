// Turns statements into a plan.
import big { Integer }
import ./ages
import ./facts { Facts, Impossible, is_ruled_out }
import ./grids { Grid, Labels, is_named_by }
import ./groups { Group }
import ./plan { Cell, LeftOut, Plan, Secret, Table, named_at }
import ./rows
import ./syntax { Layout, Mistake, Statements, Selection }
import ./vocabulary { Declared, Vocabulary }

// A plan of this size can take 7 GB, and more if it has over a dozen categories.
pub const default_max_size = 10_000_000

// Past this many rows, a plan that's too large is refused without finding its exact size.
const many_rows = 1_000_000

fn is_over(size: Integer, max_size: Size) -> Bool { size.compare(Integer.from_int(max_size)) > 0 }

fn too_large(grid: Grid, reason: Str, max_size: Size) -> Mistake {
  grid.name.mistake("{reason}. To allow more than {max_size.with_commas()}, use --max-size")
}

// `sizes` has each grid's part of the plan's size.
fn check_total(grids: [Grid], sizes: [Integer], is_complete: Bool, max_size: Size) {
  var size = Integer.from_int(0), largest_at = 0
  for at, part in sizes {
    size = size.add(part)
    if part.compare(sizes[largest_at]) > 0 { largest_at = at }
  }

  if not is_over(size, max_size) { return }
  largest = grids[largest_at]
  amount = "{if is_complete { "" } else { "at least " }}{size.decimal().with_commas()}"
  fail too_large(
    largest,
    "the plan's size is {amount}, and `{largest.name.text}` is its largest part",
    max_size,
  )
}

// What `impossible` statements add to the size is only counted until the size passes this.
fn counting_limit(max_size: Size) -> Size { max(max_size, many_rows) }

// A few lines can describe more than any machine holds, so this comes before any cell is made. The
// grids end with those of the `impossible` statements.
fn check_size(grids: [Grid], facts: Facts, max_size: Size) {
  var sizes = grids.map(grid => grid.size())
  if facts.statements.is_empty() {
    return check_total(grids, sizes, is_complete: true, max_size)
  }

  // Each case may be compared with every other.
  first_statement = grids.size - facts.statements.size
  sizes[first_statement] = sizes[first_statement].add(Integer.from_int(facts.case_count.pow(2)))

  var room = Integer.from_int(counting_limit(max_size))
  for size in sizes { room = room.sub(size) }
  for at, grid in grids[..first_statement] {
    if room.negative { break }
    added = grid.added_corners(facts, limit: room)
    sizes[at] = sizes[at].add(added)
    room = room.sub(added)
  }

  check_total(grids, sizes, is_complete: not room.negative, max_size)
}

// Finds the mistakes in lists that no table uses.
fn check_lists(statements: Statements, words: Vocabulary) {
  for definition in statements.definitions {
    :listed(items) = definition.meaning else continue
    dimension = words.dimensions[words.index_of(definition.dimension)]
    for item in items { _ = rows.of_item(dimension, item) }
  }
}

spec fn is_selected(grid: Grid, labels: [Text], selections: [Selection]) -> Bool {
  any selection in selections {
    selection.table_name.text == grid.name.text and is_named_by(labels, selection)
  }
}

// The cell counts the right people. It's withheld just if a `withhold` for its table names it, and
// kept just if a `keep` does, and it isn't both.
spec fn is_cell_of(cell: Cell, grid: Grid, labels: [Text], statements: Statements) -> Bool {
  grid.is_cell(labels, cell.group)
    and cell.is_withheld == is_selected(grid, labels, statements.withholdings)
    and cell.is_kept == is_selected(grid, labels, statements.keeps)
    and not (cell.is_kept and cell.is_withheld)
}

// No cell is left out, and none is made up.
pub spec fn are_cells_of(cells: [Cell], tables: [Grid], statements: Statements) -> Bool {
  (every grid in tables {
    every labels: Labels {
      if grid.has_cell(labels) {
        any cell in cells { is_cell_of(cell, grid, labels, statements) }
      }
    }
  })
    and every cell in cells {
      cell.table_index < tables.size and any labels: Labels {
        is_cell_of(cell, tables[cell.table_index], labels, statements)
      }
    }
}

// No protected group is left out, unless no possible person is in it, and none is made up.
pub spec fn are_secrets_of(
  secrets: [Secret],
  protections: [Grid],
  statements: [Impossible],
) -> Bool {
  (every grid in protections {
    every labels: Labels {
      if grid.has_cell(labels) {
        (any secret in secrets { grid.is_cell(labels, secret.group) }) or any group: Group {
          grid.is_cell(labels, group) and is_ruled_out(group, statements)
        }
      }
    }
  })
    and every secret in secrets {
      any grid in protections {
        any labels: Labels { grid.is_cell(labels, secret.group) }
      }
    }
}

fn grids_of(layouts: [Layout], words: Vocabulary, max_size: Size) -> List<Grid> {
  claim if succeeds {
    result.size == layouts.size
      and every at, layout in layouts { identical(result[at], Grid(layout, words)) }
  }

  var grids = List<Grid>(), size = Integer.from_int(0), row_count = 0
  for layout in layouts {
    grid = Grid(layout, words)
    size = size.add(grid.size())
    row_count += grid.axes.sum(axis => axis.rows.size)
    if row_count > many_rows and is_over(size, max_size) {
      fail too_large(grid, "the plan's size is at least {size.decimal().with_commas()}", max_size)
    }

    grids.push(grid)
  }

  grids
}

// Returns the selections for each of the tables, in their order.
fn by_table(tables: [Grid], selections: [Selection]) -> List<List<Selection>> {
  claim if succeeds {
    result.size == tables.size and every index, grid in tables {
      (every selection in result[index] {
        selections.has(selection) and selection.table_name.text == grid.name.text
      })
        and every selection in selections {
          if selection.table_name.text == grid.name.text { result[index].has(selection) }
        }
    }
  }

  table_names = Set.of(tables.map(grid => grid.name.text))
  for selection in selections {
    name = selection.table_name
    if not table_names.has(name.text) { fail name.mistake("unknown table `{name.text}`") }
  }

  by_name = selections.group_by(selection => selection.table_name.text)
  tables.map(grid => by_name.get(grid.name.text) else [])
}

fn cells_of(tables: [Grid], statements: Statements, words: Vocabulary) -> List<Cell> {
  claim if succeeds { are_cells_of(result, tables, statements) }

  withholdings = by_table(tables, statements.withholdings)
  keeps = by_table(tables, statements.keeps)
  var cells = List<Cell>()
  for index, grid in tables {
    invariant are_cells_of(cells, tables[..index], statements)

    added = grid.cells(index, withholdings[index], keeps[index], words)
    prove every at, labels in grid.all_labels() { is_cell_of(added[at], grid, labels, statements) }

    prove every labels: Labels {
      if grid.has_cell(labels) {
        any cell in added { is_cell_of(cell, grid, labels, statements) }
      }
    }

    cells.append(added)
  }

  cells
}

fn nobody_to_protect(grid: Grid, secrets: [Secret], facts: Facts) -> Mistake {
  needed =
    facts.needed(facts.statements, fewer => secrets.all(secret => fewer.rule_out(secret.group)))
  names = needed.map(statement => named_at(statement.name, statement.place)).join(", ")
  grid.name.mistake("`{grid.name.text}` has nobody to protect, as it's ruled out by {names}")
}

fn secrets_of(protections: [Grid], facts: Facts) -> (List<Secret>, List<LeftOut>) {
  claim if succeeds { are_secrets_of(result.0, protections, facts.statements) }

  var secrets = List<Secret>(), left_out = List<LeftOut>()
  for index, grid in protections {
    invariant are_secrets_of(secrets, protections[..index], facts.statements)

    (possible, ruled_out) = sorted_out(grid.secrets(), facts)
    if possible.is_empty() { fail nobody_to_protect(grid, ruled_out, facts) }
    if not ruled_out.is_empty() {
      left_out.push(LeftOut {
        name: grid.name.text,
        place: grid.name.place,
        groups: ruled_out.map(secret => secret.group),
      })
    }

    secrets.append(possible)
  }

  (secrets, left_out)
}

// Returns the groups that someone could be in, and the others.
fn sorted_out(take secrets: List<Secret>, facts: Facts) -> (List<Secret>, List<Secret>) {
  claim every secret in result.0 { (old secrets).has(secret) }
  claim every secret in old secrets {
    result.0.has(secret) or is_ruled_out(secret.group, facts.statements)
  }

  var possible = List<Secret>(), ruled_out = List<Secret>()
  for secret in take secrets {
    if facts.rule_out(secret.group) { ruled_out.push(secret) } else { possible.push(secret) }
  }

  (possible, ruled_out)
}

// No statement is left out, and none is made up.
pub spec fn are_statements_of(statements: [Impossible], impossibles: [Grid]) -> Bool {
  statements.size == impossibles.size and every at, grid in impossibles {
    statements[at].name == grid.name.text and statements[at].group == grid.population
  }
}

fn facts_of(impossibles: [Grid], is_used: [Bool], max_size: Size) -> Facts {
  claim if succeeds { are_statements_of(result.statements, impossibles) }

  statements = impossibles.map(grid => {
    Impossible { name: grid.name.text, place: grid.name.place, group: grid.population }
  })

  max_cases = counting_limit(max_size).isqrt()
  Facts(statements, is_used, max_cases) catch _ {
    size = (max_cases + 1).pow(2).with_commas()
    fail too_large(
      impossibles[0],
      "the plan's size is at least {size}, as its `impossible` statements make so many cases",
      max_size,
    )
  }
}

pub fn plan_of(statements: Statements, max_size: Size = default_max_size) -> Plan {
  claim if succeeds {
    are_cells_of(
      result.cells,
      grids_of(statements.tables, Vocabulary(statements), max_size),
      statements,
    )
      and are_secrets_of(
        result.secrets,
        grids_of(statements.protections, Vocabulary(statements), max_size),
        result.facts.statements,
      )
  }

  claim if succeeds {
    are_statements_of(
      result.facts.statements,
      grids_of(statements.impossibles, Vocabulary(statements), max_size),
    )
  }

  claim if succeeds {
    ages.end_openly(ages.bands_in(statements, Vocabulary(statements).ages()))
  }

  words = Vocabulary(statements)
  check_lists(statements, words)

  // These all appear in the same disclosures, so they can't share a name.
  var declared = Declared()
  for layout in statements.tables + statements.protections + statements.impossibles {
    declared.add(layout.name)
  }

  table_grids = grids_of(statements.tables, words, max_size)
  protected_grids = grids_of(statements.protections, words, max_size)
  impossible_grids = grids_of(statements.impossibles, words, max_size)
  is_used = List.filled_by(words.dimensions.size, at => {
    table_grids.any(grid => grid.has_dimension(at))
      or protected_grids.any(grid => grid.has_dimension(at))
  })

  known = facts_of(impossible_grids, is_used, max_size)
  check_size(table_grids + protected_grids + impossible_grids, known, max_size)

  (secrets, left_out) = secrets_of(protected_grids, known)
  cells = cells_of(table_grids, statements, words)
  ages.check_ending(ages.bands_in(statements, words.ages()), statements.files)
  Plan {
    dimensions: words.dimensions.map(dimension => dimension.name),
    tables: table_grids.map(grid => Table { name: grid.name.text, place: grid.name.place }),
    cells,
    secrets,
    left_out,
    facts: known,
  }
}
