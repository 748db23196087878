// Refuses names that could be taken for each other, or for a total.
import unicode
import ./caseless
import ./syntax { Definition, Mistake, Word }

// The names of one kind that have been declared.
pub type Declared { names: Map<Text, Word> = Map() }

pub fn Declared.new() -> Declared { Declared {} }

pub fn Declared.add(edit self, name: Word) {
  // Two names that only differ in how they're encoded would pass for one.
  key = unicode.nfkc(name.text)
  if @names.get(key) is some(earlier) { fail declared_again(name, earlier) }
  @names[key] = name
}

fn declared_again(name: Word, earlier: Word) -> Mistake {
  is_same_case = unicode.nfkc(name.text) == unicode.nfkc(earlier.text)
  spelling = if is_same_case { "" } else { " as `{earlier.text}`" }
  name.mistake("`{name.text}` is already declared{spelling}, at {earlier.place.file_and_line()}")
}

// The positions of some names under their caseless keys, so that a name is compared with few
// others.
pub type Index = Map<Text, List<Size>>

pub spec fn is_index_of(by_key: Index, names: [Word]) -> Bool {
  every at, name in names {
    by_key.get(caseless.key(name.text)) is some(found) and found.has(at)
  }
}

// Refuses a name that's an earlier one in any case. A table about an area or a category in other
// capitals would seem to be about other people.
pub fn index_of_distinct(names: [Word]) -> Index {
  claim succeeds
    == every i in 0..names.size, j in 0..i { not caseless.is_same(names[j].text, names[i].text) }
  claim if succeeds { is_index_of(result, names) }

  var by_key = Map<Text, List<Size>>()
  for index, name in names {
    invariant every i in 0..index, j in 0..i { not caseless.is_same(names[j].text, names[i].text) }
    invariant every _, found in by_key {
      every at in found { at < index }
    }

    invariant every at in 0..index {
      by_key.get(caseless.key(names[at].text)) is some(found) and found.has(at)
    }

    edit similar = by_key.get_or_insert(caseless.key(name.text), [])
    for at in similar {
      if caseless.is_same(names[at].text, name.text) { fail declared_again(name, names[at]) }
    }

    similar.push(index)
  }

  by_key
}

// An area `town` would seem to have nothing to do with a defined `Town`. Two defined names may
// still differ only in case, since each says whom it means.
pub fn check_distinct_from_defined(areas: [Word], by_key: Index, definitions: [Definition]) {
  proved require is_index_of(by_key, areas)
  claim succeeds == every definition in definitions, area in areas {
    definition.dimension.text != "area" or not caseless.is_same(area.text, definition.name.text)
  }

  for definition in definitions {
    if definition.dimension.text != "area" { continue }
    name = definition.name
    similar = by_key.get(caseless.key(name.text)) else continue
    for at in similar {
      if not caseless.is_same(areas[at].text, name.text) { continue }
      if areas[at].place.order() < name.place.order() { fail declared_again(name, areas[at]) }
      fail declared_again(areas[at], name)
    }
  }
}

pub spec fn has_no_total(members: [Word]) -> Bool {
  every member in members {
    not caseless.is_same(member.text, "total") and not caseless.is_same(member.text, "all")
  }
}

// Such a name was probably copied from a table's headings, where it's the sum of the others.
pub fn check_no_total(members: [Word]) {
  claim if succeeds { has_no_total(members) }

  totals = [caseless.key("total"), caseless.key("all")]
  for member in members {
    if not totals.has(caseless.key(member.text)) { continue }
    fail member.mistake(
      "a value named `{member.text}` would count other people than the rest. For a total, write "
        + "`total` or `all` in a table's `by`"
    )
  }
}
