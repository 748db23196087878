// A table or a family of protected groups, which has a cell for each combination of its rows.
import big { Integer }
import ./groups { Group }
import ./plan { Cell, Secret }
import ./rows { Row }
import ./syntax { Choice, Layout, Withholding, Word }
import ./vocabulary { Vocabulary }

// The rows of one `by`, in order and by their labels.
pub data Axis { dimension: Size, rows: Map<Text, Row> }

pub type Grid {
  pub readonly name: Word,
  pub readonly population: Group,
  pub readonly axes: List<Axis>,
}

// A row's label for each axis, which picks out one cell.
pub type Labels = List<Text>

fn population_of(layout: Layout, words: Vocabulary) -> Group {
  var population = groups.everyone(words.dimensions.size), limited = Set<Size>()
  for condition in layout.conditions {
    at = words.index_of(condition.dimension)
    if not limited.add(at) {
      fail condition.dimension.mistake("there is already a `where {condition.dimension.text}`")
    }

    population.sides[at] = words.dimensions[at].union_of(condition.choice)
  }

  population
}

pub fn Grid.new(layout: Layout, words: Vocabulary) -> Grid {
  population = population_of(layout, words)
  var axes = List<Axis>()
  for breakdown in layout.breakdowns {
    at = words.index_of(breakdown.dimension)
    if axes.any(axis => axis.dimension == at) {
      fail breakdown.dimension.mistake("there is already a `by {breakdown.dimension.text}`")
    }

    found = rows.of(words.dimensions[at], breakdown, population.sides[at])
    axes.push(Axis { dimension: at, rows: Map.of(found, row => (row.label, row)) })
  }

  Grid { name: layout.name, population, axes }
}

// Counts the corners of all the cells, without listing them. Memory mostly follows this number.
pub fn Grid.size(self) -> Integer {
  var size = Integer.from_int(1)
  for dimension, side in @population.sides {
    size = size.mul_int(match @axes.first_where(axis => axis.dimension == dimension) {
      some(axis) => axis.rows.map((_, row) => row.members.edges().size).sum()
      none => side.edges().size
    })
  }

  size
}

// Lists the ways to pick a label for each axis, in reading order, so the last changes fastest.
fn combinations(options: [List<Text>]) -> List<Labels> {
  var found: List<Labels> = [[]]
  for labels in options {
    found = found.flat_map(start => labels.map(label => start + [label]))
  }

  found
}

fn Grid.all_labels(self) -> List<Labels> { combinations(@axes.map(axis => axis.rows.keys())) }

fn Grid.group_of(self, labels: Labels) -> Group {
  var group = copy @population
  for at, axis in @axes { group.sides[axis.dimension] = axis.rows[labels[at]].members }
  group
}

fn Grid.total_rank(self, labels: Labels) -> Size {
  var rank: Size = 0
  for at, axis in @axes {
    if axis.rows[labels[at]].is_total { rank += 1 }
  }

  rank
}

// This is also how a `withhold` names the cell.
fn Grid.name_of(self, labels: Labels) -> Text {
  if @axes.is_empty() { @name.text } else { "{@name.text}[{labels.join(", ")}]" }
}

// Returns the cells that a `withhold` names.
fn Grid.named_by(self, withholding: Withholding, words: Vocabulary) -> List<Labels> {
  dimensions = @axes.map(axis => words.dimensions[axis.dimension].name)
  if withholding.labels.size != @axes.size {
    fail withholding.table_name.mistake("a cell of this table is written as {@name_of(dimensions)}")
  }

  var options = List<List<Text>>()
  for at, axis in @axes {
    if withholding.labels[at] is some(choice) {
      label = rows.label_of(choice)
      if not axis.rows.has(label) {
        fail choice[0].mistake("`{@name.text}` has no {dimensions[at]} row `{label}`")
      }

      options.push([label])
    } else {
      options.push(axis.rows.keys())
    }
  }

  combinations(options)
}

// `withholdings` are the ones for this table.
pub fn Grid.cells(
  self,
  table_index: Size,
  withholdings: [Withholding],
  words: Vocabulary,
) -> List<Cell> {
  var withheld = Set<Labels>()
  for withholding in withholdings { withheld.extend(@named_by(withholding, words)) }

  @all_labels().map(labels => Cell {
    name: @name_of(labels),
    table_index,
    group: @group_of(labels),
    total_rank: @total_rank(labels),
    is_withheld: withheld.has(labels),
  })
}

pub fn Grid.secrets(self) -> List<Secret> {
  @all_labels()
    .map(labels => Secret { name: @name_of(labels), place: @name.place, group: @group_of(labels) })
}
