// Sets of values along one dimension, such as some ages, some areas or some kinds of tenure.
//
// Values are numbered from 0. Ages have no end, and a category's last value stands for every number
// from its own upward, so that "all values" is the same set in every dimension.

// A set is stored as the places where it starts or stops, which makes `==` compare the members.
pub data Values { has_zero: Bool, flips: List<Size> } where flips.is_sorted()

// A place where a set starts or stops.
pub data Edge { at: Size, is_start: Bool }

pub fn all() -> Values { Values { has_zero: true, flips: [] } }

// Returns the values from `first` up to but not including `end`. With no end, they go on forever.
pub fn range(first: Size, end: Size?) -> Values {
  require if end is some(limit) { first < limit }

  var flips = List<Size>()
  if first > 0 { flips.push(first) }
  if end is some(limit) { flips.push(limit) }
  Values { has_zero: first == 0, flips }
}

pub fn Values.has(self, value: Size) -> Bool {
  @has_zero == (@flips.count(flip => flip <= value) % 2 == 0)
}

pub fn Values.is_empty(self) -> Bool { not @has_zero and @flips.is_empty() }

pub fn Values.is_all(self) -> Bool { @has_zero and @flips.is_empty() }

pub spec fn one_if(condition: Bool) -> Int {
  if condition { 1 } else { 0 }
}

pub spec fn Edge.weight(self, value: Size) -> Int {
  if value < @at { 0 } else if @is_start { 1 } else { -1 }
}

pub fn Values.edges(self) -> List<Edge> {
  // Up to any value, the set has started once more than it has stopped just if it has that value.
  claim every value: Size {
    result.sum(edge => edge.weight(value)) == one_if(@has(value))
  }

  var edges = List<Edge>(), is_inside = @has_zero
  if is_inside { edges.push(Edge { at: 0, is_start: true }) }
  for index, flip in @flips {
    invariant is_inside == (@has_zero == (index % 2 == 0))
    invariant every value: Size {
      edges.sum(edge => edge.weight(value))
        == one_if(@has_zero == (@flips[..index].count(earlier => earlier <= value) % 2 == 0))
    }

    prove every value: Size {
      if flip <= value { @flips[..index].count(earlier => earlier <= value) == index }
    }

    is_inside = not is_inside
    edges.push(Edge { at: flip, is_start: is_inside })
  }

  edges
}

// Returns the values that are in at least `needed` of the sets.
fn shared_by(sets: [Values], needed: Int) -> Values {
  edges = sets.flat_map(set => set.edges()).sorted_by(edge => edge.at)
  var has_zero = false, flips = List<Size>(), depth = 0, was_inside = false
  for index, edge in edges {
    depth += if edge.is_start { 1 } else { -1 }
    is_last_here = index + 1 == edges.size or edges[index + 1].at != edge.at
    if is_last_here and (depth >= needed) != was_inside {
      was_inside = not was_inside
      if edge.at == 0 { has_zero = true } else { flips.push(edge.at) }
    }
  }

  Values { has_zero, flips }
}

pub fn union(sets: [Values]) -> Values { shared_by(sets, 1) }

pub fn Values.intersection(self, other: Values) -> Values { shared_by([self, other], 2) }

pub fn Values.overlaps(self, other: Values) -> Bool { not @intersection(other).is_empty() }

pub fn Values.has_all(self, other: Values) -> Bool { @intersection(other) == other }
