// The dimensions that a plan declares, and what each name for their values means.
import unicode
import ./caseless
import ./plan { Place }
import ./syntax { Choice, Definition, Item, Mistake, Statements, Word }
import ./values { Values }

pub type Dimension {
  pub readonly name: Text,
  pub readonly value_names: List<Text> = [],  // Ages have none.
  sets: Map<Text, Values> = Map(),
  lists: Map<Text, List<Item>> = Map(),
}

pub type Vocabulary { pub readonly dimensions: List<Dimension> }

// The names of one kind that have been declared.
pub type Declared { names: Map<Text, Word> = Map() }

pub fn Declared.new() -> Declared { Declared {} }

pub fn Declared.add(edit self, name: Word) {
  // Two names that only differ in how they're encoded would pass for one.
  key = unicode.nfkc(name.text)
  if @names.get(key) is some(earlier) { fail declared_again(name, earlier) }
  @names[key] = name
}

fn declared_again(name: Word, earlier: Word) -> Mistake {
  is_same_case = unicode.nfkc(name.text) == unicode.nfkc(earlier.text)
  spelling = if is_same_case { "" } else { " as `{earlier.text}`" }
  place = earlier.place
  name.mistake("`{name.text}` is already declared{spelling}, at {place.file}:{place.line}")
}

// A table about an area or a category in other capitals would seem to be about other people.
fn check_distinct_in_any_case(names: [Word]) {
  claim succeeds
    == every i in 0..names.size, j in 0..i { not caseless.is_same(names[j].text, names[i].text) }

  var by_key = Map<Text, List<Size>>()
  for index, name in names {
    invariant every i in 0..index, j in 0..i { not caseless.is_same(names[j].text, names[i].text) }
    invariant every _, found in by_key {
      every at in found { at < index }
    }

    invariant every at in 0..index {
      by_key.get(caseless.key(names[at].text)) is some(found) and found.has(at)
    }

    edit similar = by_key.get_or_insert(caseless.key(name.text), [])
    for at in similar {
      if caseless.is_same(names[at].text, name.text) { fail declared_again(name, names[at]) }
    }

    similar.push(index)
  }
}

// An area `town` would seem to have nothing to do with a defined `Town`. Two defined names may
// still differ only in case, since each says whom it means.
fn check_distinct_from_defined(areas: [Word], definitions: [Definition]) {
  claim succeeds == every definition in definitions, area in areas {
    definition.dimension.text != "area" or not caseless.is_same(area.text, definition.name.text)
  }

  var by_key = Map<Text, List<Size>>()
  for index, area in areas {
    invariant every at in 0..index {
      by_key.get(caseless.key(areas[at].text)) is some(found) and found.has(at)
    }

    by_key.get_or_insert(caseless.key(area.text), []).push(index)
  }

  for definition in definitions {
    if definition.dimension.text != "area" { continue }
    name = definition.name
    similar = by_key.get(caseless.key(name.text)) else continue
    for at in similar {
      if not caseless.is_same(areas[at].text, name.text) { continue }
      if at < definition.areas_before { fail declared_again(name, areas[at]) }
      fail declared_again(areas[at], name)
    }
  }
}

pub fn Dimension.is_age(self) -> Bool { @name == "age" }

pub fn looks_like_ages(word: Word) -> Bool { word.text[0].is_digit() }

fn parse_age(digits: Str) -> Size? { Size.of(try digits.parse_digits(10)) }

// Reads `7`, `5-9` or `85+` as its first age, and the age after its last.
pub fn parse_ages(word: Word) -> (Size, Size?) {
  problem = "`{word.text}` isn't an age band such as 7, 5-9 or 85+"
  if word.text.strip_suffix("+") is some(digits) {
    return (parse_age(digits) else fail word.mistake(problem), none)
  }

  (first_digits, last_digits) = word.text.cut('-')
  first = parse_age(first_digits) else fail word.mistake(problem)
  last = parse_age(last_digits else first_digits) else fail word.mistake(problem)
  if last < first { fail word.mistake("`{word.text}` ends before it starts") }
  end = Size.of(last + 1) else fail word.mistake(problem)
  (first, end)
}

// Returns the items of the list with this name.
pub fn Dimension.list(self, name: Str) -> List<Item>? { @lists.get(name) }

pub fn Dimension.meaning_of(self, word: Word) -> Values {
  if word.text == "all" { return values.all() }
  if @sets.get(word.text) is some(set) { return set }
  if @lists.has(word.text) {
    fail word.mistake("`{word.text}` is a list of rows, which can only be an item of a `by`")
  }

  if not (@is_age() and looks_like_ages(word)) {
    fail word.mistake("unknown {@name} `{word.text}`")
  }

  (first, end) = parse_ages(word)
  values.range(first, end)
}

pub fn Dimension.union_of(self, choice: Choice) -> Values {
  claim if succeeds {
    every value: Size {
      result.has(value) == any word in choice { @meaning_of(word).has(value) }
    }
  }

  values.union(choice.map(word => @meaning_of(word)))
}

// Works out a definition, after any others that it uses.
fn Dimension.define(edit self, name: Word, joined: Map<Text, Choice>) {
  // A name goes back on the stack below those that it uses, and is ready when it comes up again.
  var stack: List<(Word, Bool)> = [(name, false)], started = Set<Text>()
  while stack.pop() is some((word, is_ready)) {
    if @sets.has(word.text) { continue }
    choice = joined.get(word.text) else continue
    if is_ready {
      @sets[word.text] = @union_of(choice)
    } else if started.add(word.text) {
      stack.push((word, true))
      for used in reverse choice { stack.push((used, false)) }
    } else {
      fail word.mistake("`{word.text}` is defined in terms of itself")
    }
  }
}

fn Dimension.new(name: Str, members: [Word], definitions: [Definition]) -> Dimension {
  var dimension = Dimension { name, value_names: members.map(word => word.text) }
  var declared = Declared(), joined = Map<Text, Choice>()
  for index, member in members {
    declared.add(member)

    // If the last value had an end, there would be people beyond it whom no row counts.
    end: Size? = if index + 1 < members.size { index + 1 } else { none }
    dimension.sets[member.text] = values.range(index, end)
  }

  for definition in definitions {
    declared.add(definition.name)
    if dimension.is_age() and looks_like_ages(definition.name) {
      fail definition.name.mistake("a name for some ages can't begin with a digit")
    }

    match definition.meaning {
      :joined(choice) => joined[definition.name.text] = choice
      :listed(items) => dimension.lists[definition.name.text] = items
    }
  }

  for definition in definitions { dimension.define(definition.name, joined) }
  dimension
}

spec fn has_no_total(members: [Word]) -> Bool {
  every member in members {
    not caseless.is_same(member.text, "total") and not caseless.is_same(member.text, "all")
  }
}

// Such a name was probably copied from a table's headings, where it's the sum of the others.
fn check_no_total(members: [Word]) {
  claim if succeeds { has_no_total(members) }

  totals = [caseless.key("total"), caseless.key("all")]
  for member in members {
    if not totals.has(caseless.key(member.text)) { continue }
    fail member.mistake(
      "a value named `{member.text}` would count other people than the rest. For a total, write "
        + "`total` or `all` in a table's `by`"
    )
  }
}

pub fn Vocabulary.new(statements: Statements) -> Vocabulary {
  claim if succeeds {
    has_no_total(statements.areas)
      and every category in statements.categories { has_no_total(category.values) }
  }

  // No area or category is declared twice, in any case.
  claim if succeeds {
    every i in 0..statements.areas.size, j in 0..i {
      not caseless.is_same(statements.areas[j].text, statements.areas[i].text)
    }
  }

  claim if succeeds {
    every i in 0..statements.categories.size, j in 0..i {
      not caseless.is_same(statements.categories[j].name.text, statements.categories[i].name.text)
    }
  }

  claim if succeeds {
    every definition in statements.definitions, area in statements.areas {
      definition.dimension.text != "area" or not caseless.is_same(area.text, definition.name.text)
    }
  }

  var members: Map<Text, List<Word>> = Map.of_pairs([("area", statements.areas), ("age", [])])
  for category in statements.categories {
    for built_in in ["area", "age"] {
      if caseless.is_same(category.name.text, built_in) {
        fail category.name.mistake("`{built_in}` is built in, so it can't be a category")
      }
    }

    check_no_total(category.values)
    members[category.name.text] = category.values
  }

  check_no_total(statements.areas)
  check_distinct_in_any_case(statements.categories.map(category => category.name))
  check_distinct_in_any_case(statements.areas)

  var dimensions = List<Dimension>()
  for name, words in members {
    definitions = statements.definitions.filter(definition => definition.dimension.text == name)
    dimensions.push(Dimension(name, words, definitions))
  }

  vocabulary = Vocabulary { dimensions }
  for definition in statements.definitions { _ = vocabulary.index_of(definition.dimension) }
  check_distinct_from_defined(statements.areas, statements.definitions)
  vocabulary
}

pub fn Vocabulary.ages(self) -> read Dimension {
  @dimensions.first_where(dimension => dimension.is_age()) else panic("age is built in")
}

pub fn Vocabulary.index_of(self, name: Word) -> Size {
  @dimensions.find_where(dimension => dimension.name == name.text)
    else fail name.mistake("`{name.text}` isn't `area`, `age` or a declared category")
}
