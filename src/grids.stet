// A table or a family of protected groups, which has a cell for each combination of its rows.
import big { Integer }
import ./facts { Facts }
import ./groups { Group, Point, value_of }
import ./plan { Cell, Place, Secret }
import ./rows { Row }
import ./syntax { Choice, Layout, Mistake, Selection, Word }
import ./vocabulary { Vocabulary }

// The rows of one `by`, in order and by their labels.
pub data Axis { dimension: Size, rows: Map<Text, Row> }

pub type Grid {
  pub readonly name: Word,
  pub readonly population: Group,
  pub readonly axes: List<Axis>,
}
  claim are_axes_of(@axes, @population)

// Each axis has its own dimension, and its rows are under their own labels and within the
// population.
spec fn are_axes_of(axes: [Axis], population: Group) -> Bool {
  (every i in 0..axes.size, j in 0..i { axes[i].dimension != axes[j].dimension })
    and every axis in axes {
      axis.dimension < population.sides.size and every label, row in axis.rows {
        row.label == label and every value: Size {
          if row.members.has(value) { population.sides[axis.dimension].has(value) }
        }
      }
    }
}

// A row's label for each axis, which picks out one cell.
pub type Labels = List<Text>

pub spec fn Grid.has_cell(self, labels: [Text]) -> Bool {
  labels.size == @axes.size and every at, axis in @axes { axis.rows.has(labels[at]) }
}

pub spec fn Axis.counts(self, label: Text, person: [Size]) -> Bool {
  @rows.get(label) is some(row) and row.members.has(value_of(person, @dimension))
}

// The group is just the people who meet every `where`, and are in the labeled row of every `by`.
pub spec fn Grid.is_cell(self, labels: [Text], group: Group) -> Bool {
  @has_cell(labels) and every person: Point {
    group.has(person)
      == (@population.has(person) and every at, axis in @axes { axis.counts(labels[at], person) })
  }
}

// A `*` matches any row.
pub spec fn matches(label: Text, pattern: Choice?) -> Bool {
  if pattern is some(choice) { rows.label_of(choice) == label } else { true }
}

pub spec fn is_named_by(labels: [Text], selection: Selection) -> Bool {
  labels.size == selection.labels.size
    and every at, label in labels { matches(label, selection.labels[at]) }
}

fn population_of(layout: Layout, words: Vocabulary) -> Group {
  claim if succeeds {
    result.sides.size == words.dimensions.size and every person: Point {
      result.has(person) == every condition in layout.conditions {
        at = words.index_of(condition.dimension)
        words.dimensions[at].union_of(condition.choice).has(value_of(person, at))
      }
    }
  }

  var population = groups.everyone(words.dimensions.size), limited = Set<Size>()
  for condition in layout.conditions {
    at = words.index_of(condition.dimension)
    if not limited.add(at) {
      fail condition.dimension.mistake("there is already a `where {condition.dimension.text}`")
    }

    population.sides[at] = words.dimensions[at].union_of(condition.choice)
  }

  population
}

pub fn Grid.new(layout: Layout, words: Vocabulary) -> Grid {
  claim if succeeds {
    result.name == layout.name and result.population == population_of(layout, words)
  }

  // There's an axis for each `by`, with all of its rows.
  claim if succeeds {
    result.axes.size == layout.breakdowns.size and every index, axis in result.axes {
      breakdown = layout.breakdowns[index]
      at = words.index_of(breakdown.dimension)
      axis.dimension == at
        and axis.rows.values()
          == rows.of(words.dimensions[at], breakdown, result.population.sides[at])
    }
  }

  population = population_of(layout, words)
  var axes = List<Axis>()
  for breakdown in layout.breakdowns {
    at = words.index_of(breakdown.dimension)
    if axes.any(axis => axis.dimension == at) {
      fail breakdown.dimension.mistake("there is already a `by {breakdown.dimension.text}`")
    }

    found = rows.of(words.dimensions[at], breakdown, population.sides[at])
    axes.push(Axis { dimension: at, rows: Map.of(found, row => (row.label, row)) })
  }

  Grid { name: layout.name, population, axes }
}

// Counts the corners of all the cells, without listing them. Memory mostly follows this number.
pub fn Grid.size(self) -> Integer {
  var size = Integer.from_int(1)
  for dimension, side in @population.sides {
    size = size.mul_int(match @axes.first_where(axis => axis.dimension == dimension) {
      some(axis) => axis.rows.map((_, row) => row.members.edges().size).sum()
      none => side.edges().size
    })
  }

  size
}

// Counts the corners that the facts add to the cells, and stops once that's over the limit.
pub fn Grid.added_corners(self, facts: Facts, limit: Integer) -> Integer {
  var added = Integer.from_int(0)
  for labels in @all_labels() {
    added = added.add(facts.added_corners(@group_of(labels), limit.sub(added)))
    if added.compare(limit) > 0 { break }
  }

  added
}

pub fn Grid.has_dimension(self, dimension: Size) -> Bool {
  not @population.sides[dimension].is_all() or @axes.any(axis => axis.dimension == dimension)
}

spec fn is_picked_from(labels: [Text], options: [List<Text>]) -> Bool {
  labels.size == options.size and every at, label in labels { options[at].has(label) }
}

// Lists the ways to pick a label for each axis, in reading order, so the last changes fastest.
fn combinations(options: [List<Text>]) -> List<Labels> {
  claim every labels: Labels { result.has(labels) == is_picked_from(labels, options) }

  var found: List<Labels> = [[]]
  for done, labels in options {
    invariant every picked: Labels { found.has(picked) == is_picked_from(picked, options[..done]) }

    spec starts = found
    found = found.flat_map(start => labels.map(label => start + [label]))
    prove every picked: Labels {
      if is_picked_from(picked, options[..done + 1]) { found.has(picked) }
    } by {
      if is_picked_from(picked, options[..done + 1]) {
        prove is_picked_from(picked[..done], options[..done])
        prove starts.has(picked[..done]) and labels.has(picked[done])
        prove picked == picked[..done] + [picked[done]]
      }
    }
  }

  found
}

pub fn Grid.all_labels(self) -> List<Labels> {
  claim every labels: Labels { result.has(labels) == @has_cell(labels) }

  combinations(@axes.map(axis => axis.rows.keys()))
}

fn Grid.group_of(self, labels: Labels) -> Group {
  claim if @has_cell(labels) { @is_cell(labels, result) }

  var group = copy @population
  for at, axis in @axes {
    invariant every later in @axes[at..] {
      group.sides[later.dimension] == @population.sides[later.dimension]
    }

    invariant if @has_cell(labels) {
      every person: Point {
        group.has(person)
          == (@population.has(person)
            and every done in 0..at { @axes[done].counts(labels[done], person) })
      }
    }

    group.sides[axis.dimension] = axis.rows[labels[at]].members
  }

  group
}

fn Grid.total_rank(self, labels: Labels) -> Size {
  var rank: Size = 0
  for at, axis in @axes {
    if axis.rows[labels[at]].is_total { rank += 1 }
  }

  rank
}

// This is also how a `withhold` or a `keep` names the cell.
fn Grid.name_of(self, labels: Labels) -> Text {
  if @axes.is_empty() { @name.text } else { "{@name.text}[{labels.join(", ")}]" }
}

// Returns the cells that a statement names.
fn Grid.named_by(self, selection: Selection, words: Vocabulary) -> List<Labels> {
  claim if succeeds {
    every labels: Labels {
      result.has(labels) == (@has_cell(labels) and is_named_by(labels, selection))
    }
  }

  dimensions = @axes.map(axis => words.dimensions[axis.dimension].name)
  if selection.labels.size != @axes.size {
    fail selection.table_name.mistake("a cell of this table is written as {@name_of(dimensions)}")
  }

  var options = List<List<Text>>()
  for at, axis in @axes {
    invariant options.size == at
    invariant every done, own in options {
      every label: Text {
        own.has(label) == (@axes[done].rows.has(label) and matches(label, selection.labels[done]))
      }
    }

    if selection.labels[at] is some(choice) {
      label = rows.label_of(choice)
      if not axis.rows.has(label) {
        fail choice[0].mistake("`{@name.text}` has no {dimensions[at]} row `{label}`")
      }

      options.push([label])
    } else {
      options.push(axis.rows.keys())
    }
  }

  combinations(options)
}

fn Grid.named_by_any(self, selections: [Selection], words: Vocabulary) -> Set<Labels> {
  claim if succeeds {
    every labels: Labels {
      result.has(labels)
        == (@has_cell(labels) and any selection in selections { is_named_by(labels, selection) })
    }
  }

  var named = Set<Labels>()
  for selection in selections { named.extend(@named_by(selection, words)) }
  named
}

// Returns the place of the first statement that names one of the cells, and the first that it
// names.
fn Grid.first_naming(
  self,
  cells: Set<Labels>,
  selections: [Selection],
  words: Vocabulary,
) -> (Place, Labels) {
  for selection in selections {
    for labels in @named_by(selection, words) {
      if cells.has(labels) { return (selection.place, labels) }
    }
  }

  panic("one of the statements names one of the cells")
}

// `withholdings` and `keeps` are the ones for this table.
pub fn Grid.cells(
  self,
  table_index: Size,
  withholdings: [Selection],
  keeps: [Selection],
  words: Vocabulary,
) -> List<Cell> {
  claim if succeeds {
    result.size == @all_labels().size and every at, labels in @all_labels() {
      @is_cell(labels, result[at].group)
        and result[at].table_index == table_index
        and result[at].is_withheld
          == any withholding in withholdings { is_named_by(labels, withholding) }
        and result[at].is_kept == any keep in keeps { is_named_by(labels, keep) }
    }
  }

  claim if succeeds {
    every cell in result { not (cell.is_kept and cell.is_withheld) }
  }

  withheld = @named_by_any(withholdings, words)
  kept = @named_by_any(keeps, words)
  if kept.has_any(withheld) {
    (place, both) = @first_naming(withheld, keeps, words)
    (other, _) = @first_naming(Set.of([both]), withholdings, words)
    fail Mistake {
      place,
      message: "`{@name_of(both)}` is kept here, but withheld at {other.file_and_line()}",
    }
  }

  @all_labels().map(labels => Cell {
    name: @name_of(labels),
    table_index,
    group: @group_of(labels),
    total_rank: @total_rank(labels),
    is_withheld: withheld.has(labels),
    is_kept: kept.has(labels),
  })
}

pub fn Grid.secrets(self) -> List<Secret> {
  claim result.size == @all_labels().size
    and every at, labels in @all_labels() { @is_cell(labels, result[at].group) }

  @all_labels()
    .map(labels => Secret { name: @name_of(labels), place: @name.place, group: @group_of(labels) })
}
