import ./helpers { parse, place_at }

pub fn meaning(text: Str, dimension: Str, name: Str) -> Values {
  vocabulary = Vocabulary(parse(text))
  place = place_at(1, 1)
  index = vocabulary.index_of(Word { text: dimension, place })
  vocabulary.dimensions[index].meaning_of(Word { text: name, place })
}

pub fn mistake_in(text: Str) -> Text {
  _ = Vocabulary(parse(text)) catch e { return "{e.place.line}:{e.place.column}: {e.message}" }
  "no mistake"
}

test "an age band includes both of its ends" {
  expect meaning("areas a", "age", "5-9") == values.range(5, 10)
  expect meaning("areas a", "age", "0") == values.range(0, 1)
  expect meaning("areas a", "age", "85+") == values.range(85, none)
}

test "names can be used before they're declared" {
  text = "define area county = north or c\ndefine area north = a or b\nareas a, b\nareas c"
  expect meaning(text, "area", "north") == values.range(0, 2)
  expect meaning(text, "area", "county").is_all()
}

test "two categories can use the same name for different things" {
  text = "category car: yes, no\ncategory job: no, yes"
  expect meaning(text, "car", "yes") == values.range(0, 1)
  expect meaning(text, "job", "yes") == values.range(1, none)
}

test "a definition has to mean something, even if nothing uses it" {
  expect mistake_in("define area x = y") == "1:17: unknown area `y`"
  expect mistake_in("define sex x = y") == "1:8: `sex` isn't `area`, `age` or a declared category"
  expect mistake_in("define age x = y\ndefine age y = 1 or x")
    == "2:21: `x` is defined in terms of itself"
  expect mistake_in("list age x = 1, 2\ndefine age y = x")
    == "2:16: `x` is a list of rows, which can only be an item of a `by`"
  expect mistake_in("define age x = 9-5") == "1:16: `9-5` ends before it starts"
}

test "a badly written age is refused" {
  band = each("5-", "5-9+", "1-2-3", "5.5", "5++", "5-+9", "9223372036854775807", "1e99")
  expect mistake_in("define age x = {band}")
    == "1:16: `{band}` isn't an age band such as 7, 5-9 or 85+"
}
