// Refuses a plan whose ages end at a number that's meant to cover everyone, such as 120.
//
// Ages have no upper limit, so such a plan leaves room for older people. Their unknown count would
// hide disclosures that any reader of the tables could find, knowing that there are none.
import ./ages { looks_like_ages, parse_ages }
import ./rows
import ./syntax { Item, Mistake, Statements, Word }
import ./vocabulary { Dimension }

// A plan that stops below this age is taken to leave older people out on purpose.
const lowest_suspect_age = 100

// An age band or a single age, as it's written. `highest` is the larger number in it.
pub data Band { word: Word, first: Size, highest: Size, is_open: Bool }

// Of a `step`, only the last band matters.
fn words_in(item: Item, ages: Dimension) -> List<Word> {
  match item {
    :choice(choice) => choice
    :steps(range, _) =>
      rows.of_item(ages, item).last_items(1).map(row => Word { ..range, text: row.label })
    :each(_) | :total(_) => []
  }
}

// Returns the items that stand for ages, in every kind of statement.
fn items_in(statements: Statements) -> List<Item> {
  var items = List<Item>(), age_axes = Map<Text, Size>()
  for definition in statements.definitions {
    if definition.dimension.text != "age" { continue }
    match definition.meaning {
      :joined(choice) => items.push(:choice(choice))
      :listed(listed) => items.extend(listed)
    }
  }

  for layout in statements.tables + statements.protections + statements.impossibles {
    for condition in layout.conditions {
      if condition.dimension.text == "age" { items.push(:choice(condition.choice)) }
    }

    axis =
      layout.breakdowns.find_where(breakdown => breakdown.dimension.text == "age") else continue
    items.extend(layout.breakdowns[axis].items)
    age_axes[layout.name.text] = axis
  }

  for selection in statements.withholdings + statements.keeps {
    axis = age_axes.get(selection.table_name.text) else continue
    if selection.labels[axis] is some(choice) { items.push(:choice(choice)) }
  }

  items
}

// The statements have to be free of other mistakes. `ages` is their dimension of that name.
pub fn bands_in(statements: Statements, ages: Dimension) -> List<Band> {
  var bands = List<Band>()
  for item in items_in(statements) {
    for word in words_in(item, ages) {
      if not looks_like_ages(word) { continue }
      (first, end) = parse_ages(word)
      highest = if end is some(after) { after - 1 } else { first }
      bands.push(Band { word, first, highest, is_open: end is none })
    }
  }

  bands
}

// Wherever a band ends at 100 or more, an open one says who is older.
pub spec fn end_openly(bands: [Band]) -> Bool {
  every band in bands {
    band.highest < 100 or any other in bands { other.is_open and other.highest >= band.highest }
  }
}

fn Band.mistake(self) -> Mistake {
  @word.mistake(
    "the plan's ages end at {@highest}, so unseen older people could hide a disclosure. Write an "
      + "open band such as `{@first}+` in place of `{@word.text}`, or add a line such as "
      + "`impossible too_old where age: {@highest + 1}+`"
  )
}

pub fn check_ending(bands: [Band]) {
  claim succeeds == end_openly(bands)

  oldest = bands.max_by(band => band.highest) else return
  if oldest.highest < lowest_suspect_age { return }
  if bands.any(band => band.is_open and band.highest == oldest.highest) { return }

  first =
    bands.filter(band => band.highest == oldest.highest).min_by(band => band.word.place.order())
  fail (first else panic("some band is the oldest")).mistake()
}
