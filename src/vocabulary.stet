// The dimensions that a plan declares, and what each name for their values means.
import ./ages { looks_like_ages, parse_ages }
import ./caseless
import ./names { Declared, check_no_total, has_no_total }
import ./syntax { Choice, Definition, Item, Mistake, Statements, Word }
import ./values { Values }

pub type Dimension {
  pub readonly name: Text,
  pub readonly value_names: List<Text> = [],  // Ages have none.
  sets: Map<Text, Values> = Map(),
  lists: Map<Text, List<Item>> = Map(),
}

pub type Vocabulary { pub readonly dimensions: List<Dimension> }

pub fn Dimension.is_age(self) -> Bool { @name == "age" }

// Returns the items of the list with this name.
pub fn Dimension.list(self, name: Str) -> List<Item>? { @lists.get(name) }

pub fn Dimension.meaning_of(self, word: Word) -> Values {
  if word.text == "all" { return values.all() }
  if @sets.get(word.text) is some(set) { return set }
  if @lists.has(word.text) {
    fail word.mistake("`{word.text}` is a list of rows, which can only be an item of a `by`")
  }

  if not (@is_age() and looks_like_ages(word)) {
    fail word.mistake("unknown {@name} `{word.text}`")
  }

  (first, end) = parse_ages(word)
  values.range(first, end)
}

pub fn Dimension.union_of(self, choice: Choice) -> Values {
  claim if succeeds {
    every value: Size {
      result.has(value) == any word in choice { @meaning_of(word).has(value) }
    }
  }

  values.union(choice.map(word => @meaning_of(word)))
}

// Works out a definition, after any others that it uses.
fn Dimension.define(edit self, name: Word, joined: Map<Text, Choice>) {
  // A name goes back on the stack below those that it uses, and is ready when it comes up again.
  var stack: List<(Word, Bool)> = [(name, false)], started = Set<Text>()
  while stack.pop() is some((word, is_ready)) {
    if @sets.has(word.text) { continue }
    choice = joined.get(word.text) else continue
    if is_ready {
      @sets[word.text] = @union_of(choice)
    } else if started.add(word.text) {
      stack.push((word, true))
      for used in reverse choice { stack.push((used, false)) }
    } else {
      fail word.mistake("`{word.text}` is defined in terms of itself")
    }
  }
}

fn Dimension.new(name: Str, members: [Word], definitions: [Definition]) -> Dimension {
  var dimension = Dimension { name, value_names: members.map(word => word.text) }
  var declared = Declared(), joined = Map<Text, Choice>()
  for index, member in members {
    declared.add(member)

    // If the last value had an end, there would be people beyond it whom no row counts.
    end: Size? = if index + 1 < members.size { index + 1 } else { none }
    dimension.sets[member.text] = values.range(index, end)
  }

  for definition in definitions {
    declared.add(definition.name)
    if dimension.is_age() and looks_like_ages(definition.name) {
      fail definition.name.mistake("a name for some ages can't begin with a digit")
    }

    match definition.meaning {
      :joined(choice) => joined[definition.name.text] = choice
      :listed(items) => dimension.lists[definition.name.text] = items
    }
  }

  for definition in definitions { dimension.define(definition.name, joined) }
  dimension
}

pub fn Vocabulary.new(statements: Statements) -> Vocabulary {
  claim if succeeds {
    has_no_total(statements.areas)
      and every category in statements.categories { has_no_total(category.values) }
  }

  // No area or category is declared twice, in any case.
  claim if succeeds {
    every i in 0..statements.areas.size, j in 0..i {
      not caseless.is_same(statements.areas[j].text, statements.areas[i].text)
    }
  }

  claim if succeeds {
    every i in 0..statements.categories.size, j in 0..i {
      not caseless.is_same(statements.categories[j].name.text, statements.categories[i].name.text)
    }
  }

  claim if succeeds {
    every definition in statements.definitions, area in statements.areas {
      definition.dimension.text != "area" or not caseless.is_same(area.text, definition.name.text)
    }
  }

  var members: Map<Text, List<Word>> = Map.of_pairs([("area", statements.areas), ("age", [])])
  for category in statements.categories {
    for built_in in ["area", "age"] {
      if caseless.is_same(category.name.text, built_in) {
        fail category.name.mistake("`{built_in}` is built in, so it can't be a category")
      }
    }

    check_no_total(category.values)
    members[category.name.text] = category.values
  }

  check_no_total(statements.areas)
  _ = names.index_of_distinct(statements.categories.map(category => category.name))
  area_index = names.index_of_distinct(statements.areas)

  var dimensions = List<Dimension>()
  for name, words in members {
    definitions = statements.definitions.filter(definition => definition.dimension.text == name)
    dimensions.push(Dimension(name, words, definitions))
  }

  vocabulary = Vocabulary { dimensions }
  for definition in statements.definitions { _ = vocabulary.index_of(definition.dimension) }
  names.check_distinct_from_defined(statements.areas, area_index, statements.definitions)
  vocabulary
}

pub fn Vocabulary.ages(self) -> read Dimension {
  @dimensions.first_where(dimension => dimension.is_age()) else panic("age is built in")
}

pub fn Vocabulary.index_of(self, name: Word) -> Size {
  @dimensions.find_where(dimension => dimension.name == name.text)
    else fail name.mistake("`{name.text}` isn't `area`, `age` or a declared category")
}
