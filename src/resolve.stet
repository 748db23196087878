// Turns statements into a plan.
import ./facts { Facts, Impossible, is_ruled_out }
import ./grids { Grid, Labels, is_named_by }
import ./groups { Group }
import ./highest_age { bands_in, check_ending, end_openly }
import ./names { Declared }
import ./plan { Cell, LeftOut, Plan, Secret, Table, named_at }
import ./rows
import ./size_limit { default_max_size, facts_within, grids_within }
import ./syntax { Mistake, Statements, Selection }
import ./vocabulary { Vocabulary }

// Finds the mistakes in lists that no table uses.
fn check_lists(statements: Statements, words: Vocabulary) {
  for definition in statements.definitions {
    :listed(items) = definition.meaning else continue
    dimension = words.dimensions[words.index_of(definition.dimension)]
    for item in items { _ = rows.of_item(dimension, item) }
  }
}

spec fn is_selected(grid: Grid, labels: [Text], selections: [Selection]) -> Bool {
  any selection in selections {
    selection.table_name.text == grid.name.text and is_named_by(labels, selection)
  }
}

// The cell counts the right people. It's withheld just if a `withhold` for its table names it, and
// kept just if a `keep` does, and it isn't both.
spec fn is_cell_of(cell: Cell, grid: Grid, labels: [Text], statements: Statements) -> Bool {
  grid.is_cell(labels, cell.group)
    and cell.is_withheld == is_selected(grid, labels, statements.withholdings)
    and cell.is_kept == is_selected(grid, labels, statements.keeps)
    and not (cell.is_kept and cell.is_withheld)
}

// No cell is left out, and none is made up.
pub spec fn are_cells_of(cells: [Cell], tables: [Grid], statements: Statements) -> Bool {
  (every grid in tables {
    every labels: Labels {
      if grid.has_cell(labels) {
        any cell in cells { is_cell_of(cell, grid, labels, statements) }
      }
    }
  })
    and every cell in cells {
      cell.table_index < tables.size and any labels: Labels {
        is_cell_of(cell, tables[cell.table_index], labels, statements)
      }
    }
}

// No protected group is left out, unless no possible person is in it, and none is made up.
pub spec fn are_secrets_of(
  secrets: [Secret],
  protections: [Grid],
  statements: [Impossible],
) -> Bool {
  (every grid in protections {
    every labels: Labels {
      if grid.has_cell(labels) {
        (any secret in secrets { grid.is_cell(labels, secret.group) }) or any group: Group {
          grid.is_cell(labels, group) and is_ruled_out(group, statements)
        }
      }
    }
  })
    and every secret in secrets {
      any grid in protections {
        any labels: Labels { grid.is_cell(labels, secret.group) }
      }
    }
}

// Returns the selections for each of the tables, in their order.
fn by_table(tables: [Grid], selections: [Selection]) -> List<List<Selection>> {
  claim if succeeds {
    result.size == tables.size and every index, grid in tables {
      (every selection in result[index] {
        selections.has(selection) and selection.table_name.text == grid.name.text
      })
        and every selection in selections {
          if selection.table_name.text == grid.name.text { result[index].has(selection) }
        }
    }
  }

  table_names = Set.of(tables.map(grid => grid.name.text))
  for selection in selections {
    name = selection.table_name
    if not table_names.has(name.text) { fail name.mistake("unknown table `{name.text}`") }
  }

  by_name = selections.group_by(selection => selection.table_name.text)
  tables.map(grid => by_name.get(grid.name.text) else [])
}

fn cells_of(tables: [Grid], statements: Statements, words: Vocabulary) -> List<Cell> {
  claim if succeeds { are_cells_of(result, tables, statements) }

  withholdings = by_table(tables, statements.withholdings)
  keeps = by_table(tables, statements.keeps)
  var cells = List<Cell>()
  for index, grid in tables {
    invariant are_cells_of(cells, tables[..index], statements)

    added = grid.cells(index, withholdings[index], keeps[index], words)
    prove every at, labels in grid.all_labels() { is_cell_of(added[at], grid, labels, statements) }

    prove every labels: Labels {
      if grid.has_cell(labels) {
        any cell in added { is_cell_of(cell, grid, labels, statements) }
      }
    }

    cells.append(added)
  }

  cells
}

fn nobody_to_protect(grid: Grid, secrets: [Secret], facts: Facts) -> Mistake {
  needed =
    facts.needed(facts.statements, fewer => secrets.all(secret => fewer.rule_out(secret.group)))
  names = needed.map(statement => named_at(statement.name, statement.place)).join(", ")
  grid.name.mistake("`{grid.name.text}` has nobody to protect, as it's ruled out by {names}")
}

fn secrets_of(protections: [Grid], facts: Facts) -> (List<Secret>, List<LeftOut>) {
  claim if succeeds { are_secrets_of(result.0, protections, facts.statements) }

  var secrets = List<Secret>(), left_out = List<LeftOut>()
  for index, grid in protections {
    invariant are_secrets_of(secrets, protections[..index], facts.statements)

    (possible, ruled_out) = sorted_out(grid.secrets(), facts)
    if possible.is_empty() { fail nobody_to_protect(grid, ruled_out, facts) }
    if not ruled_out.is_empty() {
      left_out.push(LeftOut {
        name: grid.name.text,
        place: grid.name.place,
        groups: ruled_out.map(secret => secret.group),
      })
    }

    secrets.append(possible)
  }

  (secrets, left_out)
}

// Returns the groups that someone could be in, and the others.
fn sorted_out(take secrets: List<Secret>, facts: Facts) -> (List<Secret>, List<Secret>) {
  claim every secret in result.0 { (old secrets).has(secret) }
  claim every secret in old secrets {
    result.0.has(secret) or is_ruled_out(secret.group, facts.statements)
  }

  var possible = List<Secret>(), ruled_out = List<Secret>()
  for secret in take secrets {
    if facts.rule_out(secret.group) { ruled_out.push(secret) } else { possible.push(secret) }
  }

  (possible, ruled_out)
}

// No statement is left out, and none is made up.
pub spec fn are_statements_of(statements: [Impossible], impossibles: [Grid]) -> Bool {
  statements.size == impossibles.size and every at, grid in impossibles {
    statements[at].name == grid.name.text and statements[at].group == grid.population
  }
}

fn statements_of(impossibles: [Grid]) -> List<Impossible> {
  claim are_statements_of(result, impossibles)

  impossibles.map(grid => {
    Impossible { name: grid.name.text, place: grid.name.place, group: grid.population }
  })
}

pub fn plan_of(statements: Statements, max_size: Size = default_max_size) -> Plan {
  claim if succeeds {
    are_cells_of(
      result.cells,
      grids_within(statements.tables, Vocabulary(statements), max_size),
      statements,
    )
      and are_secrets_of(
        result.secrets,
        grids_within(statements.protections, Vocabulary(statements), max_size),
        result.facts.statements,
      )
  }

  claim if succeeds {
    are_statements_of(
      result.facts.statements,
      grids_within(statements.impossibles, Vocabulary(statements), max_size),
    )
  }

  claim if succeeds {
    end_openly(bands_in(statements, Vocabulary(statements).ages()))
  }

  words = Vocabulary(statements)
  check_lists(statements, words)

  // These all appear in the same disclosures, so they can't share a name.
  var declared = Declared()
  for layout in statements.tables + statements.protections + statements.impossibles {
    declared.add(layout.name)
  }

  table_grids = grids_within(statements.tables, words, max_size)
  protected_grids = grids_within(statements.protections, words, max_size)
  impossible_grids = grids_within(statements.impossibles, words, max_size)
  is_used = List.filled_by(words.dimensions.size, at => {
    table_grids.any(grid => grid.has_dimension(at))
      or protected_grids.any(grid => grid.has_dimension(at))
  })

  known = facts_within(statements_of(impossible_grids), is_used, max_size)
  size_limit.check(table_grids + protected_grids, impossible_grids, known, max_size)

  (secrets, left_out) = secrets_of(protected_grids, known)
  cells = cells_of(table_grids, statements, words)
  check_ending(bands_in(statements, words.ages()))
  Plan {
    dimensions: words.dimensions.map(dimension => dimension.name),
    tables: table_grids.map(grid => Table { name: grid.name.text, place: grid.name.place }),
    cells,
    secrets,
    left_out,
    facts: known,
  }
}
