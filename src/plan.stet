// A plan, once its definitions have been worked out: the cells of every table, the groups whose
// counts have to stay private, and the people who can't exist.
import ./facts { Facts }
import ./groups { Group }

// `number` counts the files that were read before this one.
pub data File { name: Text, number: Size }

// Where something was written.
pub data Place { file: Frozen<File>, line: Int, column: Int }

// Of two places, the one that was read first has the lower.
pub fn Place.order(self) -> (Size, Int, Int) { (@file.number, @line, @column) }

pub fn Place.file_and_line(self) -> Text { "{@file.name}:{@line}" }

pub fn named_at(name: Str, place: Place) -> Text { "{name} ({place.file_and_line()})" }

pub data Table { name: Text, place: Place }

pub data Cell {
  name: Text,
  table_index: Size,
  group: Group,
  total_rank: Size,  // how many of the table's breakdowns this cell is a total or a subtotal of
  is_withheld: Bool,
  is_kept: Bool,  // it has to be published
}

// Counts the dimensions that the cell depends on.
pub fn Cell.detail(self) -> Int { @group.sides.count(side => not side.is_all()) }

// A protected group.
pub data Secret { name: Text, place: Place, group: Group }

// The groups of one `protect` that no possible person is in. There's at least one.
pub data LeftOut { name: Text, place: Place, groups: List<Group> }

// Every group has a side for each of the dimensions.
pub data Plan {
  dimensions: List<Text>,
  tables: List<Table>,
  cells: List<Cell>,
  secrets: List<Secret>,
  left_out: List<LeftOut>,
  facts: Facts,
}

// Returns the plan with these cells withheld too.
pub fn Plan.withholding(self, cells: [Size]) -> Plan {
  claim identical(result.facts, @facts)
  claim result.secrets == @secrets and result.cells.size == @cells.size
  claim every index, cell in @cells {
    result.cells[index] == Cell { ..cell, is_withheld: cell.is_withheld or cells.has(index) }
  }

  var plan = copy self
  for cell in cells { plan.cells[cell].is_withheld = true }
  plan
}

// Returns the plan with every cell withheld that may be.
pub fn Plan.only_kept(self) -> Plan {
  claim identical(result.facts, @facts)
  claim result.secrets == @secrets and result.cells.size == @cells.size
  claim every index, cell in @cells {
    result.cells[index] == Cell { ..cell, is_withheld: cell.is_withheld or not cell.is_kept }
  }

  var plan = copy self
  for edit cell in plan.cells {
    if not cell.is_kept { cell.is_withheld = true }
  }

  plan
}
