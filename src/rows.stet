// Turns the items of a `by` into the rows that it has.
import ./ages { parse_ages }
import ./groups { Group }
import ./matrix
import ./plan { Place }
import ./syntax { Breakdown, Choice, Item, Mistake, Word }
import ./values { Values }
import ./vocabulary { Dimension }

pub data Row { label: Text, members: Values, place: Place, is_total: Bool = false }

pub fn label_of(choice: Choice) -> Text { choice.map(word => word.text).join(" or ") }

fn Row.mistake(self, message: Str) -> Mistake { Mistake { place: @place, message } }

// Rows are listed before the plan's size is known, so they need a limit of their own. A `by` may
// have this many, and one more for each declared value.
const max_bands = 1_000_000

fn equal_bands(dimension: Dimension, range: Word, width: Word) -> List<Row> {
  // The bands are of the given width, and cover the range from end to end.
  claim if succeeds {
    parse_ages(range) is (first, some(end))
      and width.text.parse_digits(10) is some(years)
      and first + result.size * years == end
      and every index, band in result {
        every age: Size {
          band.members.has(age) == (0 <= age - first - index * years < years)
        }
      }
  }

  if not dimension.is_age() { fail range.mistake("only ages can be split with `step`") }
  (first, some(end)) =
    parse_ages(range) else fail range.mistake("`step` needs ages with an end, such as 0-84")
  years = width.text.parse_digits(10) else fail width.mistake("expected a number of years")
  if years == 0 or (end - first) % years != 0 {
    fail width.mistake("{range.text} doesn't divide into bands of {years} years")
  }

  count = (end - first) / years
  if count > max_bands {
    fail range.mistake("a `step` can't make more than {max_bands.with_commas()} bands")
  }

  List.filled_by(count, index => {
    start = first + index * years
    Row {
      label: if years == 1 { "{start}" } else { "{start}-{start + years - 1}" },
      members: values.range(start, start + years),
      place: range.place,
    }
  })
}

fn single_values(dimension: Dimension, place: Place) -> List<Row> {
  if dimension.is_age() {
    fail Mistake { place, message: "ages need bands, as in `by age: 0-84 step 5, 85+`" }
  }

  if dimension.value_names.is_empty() { fail Mistake { place, message: "no areas are declared" } }
  dimension.value_names.map(label => Row {
    label,
    members: dimension.meaning_of(Word { text: label, place }),
    place,
  })
}

// Returns the rows of an item that isn't a list's name, as if there were no `where`.
pub fn of_item(dimension: Dimension, item: Item) -> List<Row> {
  claim if succeeds and item is :choice(choice) {
    result is [row] and row.members == dimension.union_of(choice)
  }

  claim if succeeds and item is :steps(range, width) {
    result == equal_bands(dimension, range, width)
  }

  match item {
    :choice(choice) => [
      Row { label: label_of(choice), members: dimension.union_of(choice), place: choice[0].place },
    ]
    :steps(range, width) => equal_bands(dimension, range, width)
    :each(place) => single_values(dimension, place)
    :total(place) => [Row { label: "total", members: values.all(), place, is_total: true }]
  }
}

// `total` could mean everyone, or the sum of the other rows. Checking a table that isn't the one
// that will be published could miss a disclosure, so the two have to be the same.
fn check_total(rows: [Row], allowed: Values) {
  claim if succeeds and rows.any(row => row.is_total) {
    every value: Size {
      allowed.has(value) == rows.any(row => not row.is_total and row.members.has(value))
    }
  }

  total = rows.first_where(row => row.is_total) else return
  parts = rows.filter(row => not row.is_total).map(row => row.members)
  if values.union(parts) != allowed {
    fail total.mistake(
      "the other rows leave some people out of this total. Add rows for them, or leave them out "
        + "with a `where`, or write `all` to count them here"
    )
  }

  part_groups = parts.map(part => Group { sides: [part] })
  if not matrix.is_combination(Group { sides: [allowed] }, part_groups) {
    fail total.mistake(
      "the other rows overlap, so their total would count some people twice. Change the rows, or "
        + "write `all` to count everyone once"
    )
  }
}

// Marks the rows that contain a smaller row.
fn mark_subtotals(edit rows: List<Row>) {
  claim rows.size == (old rows).size
  claim every index, row in rows {
    row.label == (old rows)[index].label and row.members == (old rows)[index].members
  }

  by_start = rows.map(row => (row.members.edges()[0].at, row.members)).sorted_by(pair => pair.0)
  for edit row in rows {
    edges = row.members.edges()
    last = edges[edges.size - 1]
    from = by_start.partition_point(pair => pair.0 < edges[0].at)
    to = by_start.partition_point(pair => last.is_start or pair.0 < last.at)
    contains_another = by_start[from..to].any(((start, other)) => {
      row.members.has(start) and other != row.members and row.members.has_all(other)
    })

    row.is_total = row.is_total or contains_another
  }
}

// A row as if there were no `where`. It's general if it comes from `each` or from a list.
pub data Written { row: Row, is_general: Bool }

pub fn written(dimension: Dimension, breakdown: Breakdown) -> List<Written> {
  max_rows = max_bands + dimension.value_names.size
  var found = List<Written>()
  for item in breakdown.items {
    list = if item is :choice([name]) { dimension.list(name.text) } else { none }
    is_general = list is not none or item is :each(_)
    for listed in list else [item] {
      found.append(of_item(dimension, listed).map(row => Written { row, is_general }))
      if found.size > max_rows {
        fail breakdown.dimension.mistake("this `by` has more than {max_rows.with_commas()} rows")
      }
    }
  }

  found
}

spec fn Row.is_part_of(self, whole: Row, allowed: Values) -> Bool {
  @label == whole.label and every value: Size {
    @members.has(value) == (whole.members.has(value) and allowed.has(value))
  }
}

// Each row is what the `where` leaves of a written one, and none is missing unless it leaves
// nobody.
pub spec fn are_left_of(rows: [Row], all_rows: [Written], allowed: Values) -> Bool {
  (every row in rows {
    any whole in all_rows { row.is_part_of(whole.row, allowed) }
  })
    and every whole in all_rows {
      (any row in rows { row.is_part_of(whole.row, allowed) })
        or (whole.is_general
          and every value: Size { not (whole.row.members.has(value) and allowed.has(value)) })
    }
}

pub spec fn have_own_labels(rows: [Row]) -> Bool {
  every i in 0..rows.size, j in 0..i { rows[i].label != rows[j].label }
}

fn narrowed(all_rows: [Written], allowed: Values) -> List<Row> {
  claim if succeeds {
    are_left_of(result, all_rows, allowed) and have_own_labels(result)
  }

  var rows = List<Row>(), labels = Set<Text>()
  for index, whole in all_rows {
    invariant are_left_of(rows, all_rows[..index], allowed)
    invariant every row in rows { labels.has(row.label) }

    row = Row { ..whole.row, members: whole.row.members.intersection(allowed) }
    if row.members.is_empty() {
      if whole.is_general { continue }
      fail row.mistake("the `where` leaves nobody in `{row.label}`")
    }

    if not labels.add(row.label) { fail row.mistake("there is already a row `{row.label}`") }
    rows.push(row)
  }

  rows
}

// Returns the rows of a breakdown, in a table whose `where` keeps only the `allowed` values.
pub fn of(dimension: Dimension, breakdown: Breakdown, allowed: Values) -> List<Row> {
  claim if succeeds { are_left_of(result, written(dimension, breakdown), allowed) }

  claim if succeeds { result.size > 0 and have_own_labels(result) }

  var rows = narrowed(written(dimension, breakdown), allowed)
  if rows.is_empty() {
    fail breakdown.dimension.mistake("the `where` leaves nobody in any row")
  }

  check_total(rows, allowed)
  mark_subtotals(edit rows)
  rows
}
