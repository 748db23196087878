import ./helpers { parse }
import ./vocabulary { Vocabulary }

const definitions = """
  areas a, b, c, d
  define area north = a or b
  define area south = c or d
  list area regions = north, south
  """

// Lists the labels of a table's one breakdown, with a star after each total.
fn rows_in(lines: Str) -> Text {
  statements = parse("{definitions}\ntable t {lines}")
  words = Vocabulary(statements)
  layout = statements.tables[0]
  dimension = words.dimensions[words.index_of(layout.breakdowns[0].dimension)]
  allowed = layout.conditions.first().map(only => dimension.union_of(only.choice)) else values.all()
  rows = of(dimension, layout.breakdowns[0], allowed) catch e { return e.message }
  rows.map(row => if row.is_total { "{row.label}*" } else { row.label }).join(", ")
}

test "items are spelled out, and totals are recognized" {
  expect rows_in("by area") == "a, b, c, d"
  expect rows_in("by area: each, regions, total") == "a, b, c, d, north*, south*, total*"
  expect rows_in("by area: a or c, b, a or b or d") == "a or c, b, a or b or d*"
  expect rows_in("by age: 0-1 step 1, 2-11 step 5, 12+, total") == "0, 1, 2-6, 7-11, 12+, total*"
  expect rows_in("by age: 65+, all") == "65+, all*"
}

test "a `where` drops the rows of a list that it rules out" {
  expect rows_in("where area: north by area: each, total") == "a, b, total*"
  expect rows_in("where area: c by area: regions") == "south"
  expect rows_in("where area: north by area: a, c") == "the `where` leaves nobody in `c`"
  expect rows_in("where area: a by area: rest list area rest = b, c")
    == "the `where` leaves nobody in any row"
}

test "a total has to be both everyone and the sum of the rows" {
  expect rows_in("by age: 16-64, 65+, total").starts_with("the other rows leave some people out")
  expect rows_in("by age: 0-99, total").starts_with("the other rows leave some people out")
  expect rows_in("where age: 16+ by age: 16-64, 65+, total") == "16-64, 65+, total*"
}

test "rows that make no sense are refused" {
  expect rows_in("by area: each, b") == "there is already a row `b`"
  expect rows_in("by age") == "ages need bands, as in `by age: 0-84 step 5, 85+`"
  expect rows_in("by age: 0-85 step 5") == "0-85 doesn't divide into bands of 5 years"
  expect rows_in("by age: 0-84 step 0") == "0-84 doesn't divide into bands of 0 years"
  expect rows_in("by age: 0-84 step -5") == "expected a number of years"
  expect rows_in("by age: 0+ step 5") == "`step` needs ages with an end, such as 0-84"
  expect rows_in("by age: 0-1000000 step 1") == "a `step` can't make more than 1,000,000 bands"
  expect rows_in("by age: 0-1999999 step 1000000") == "0-999999, 1000000-1999999"
  expect rows_in("by area: north step 2") == "only ages can be split with `step`"
}
