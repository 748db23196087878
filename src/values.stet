// Sets of values along one dimension, such as some ages, some areas or some kinds of tenure.
//
// Values are numbered from 0. Ages have no end, and a category's last value stands for every number
// from its own upward, so that "all values" is the same set in every dimension.

// A set is stored as the places where it starts or stops, which makes `==` compare the members.
pub data Values { has_zero: Bool, flips: List<Size> }

// A place where a set starts or stops.
pub data Edge { at: Size, is_start: Bool }

pub fn all() -> Values { Values { has_zero: true, flips: [] } }

// Returns the values from `first` up to but not including `end`. With no end, they go on forever.
pub fn range(first: Size, end: Size?) -> Values {
  require if end is some(limit) { first < limit }

  var flips = List<Size>()
  if first > 0 { flips.push(first) }
  if end is some(limit) { flips.push(limit) }
  Values { has_zero: first == 0, flips }
}

pub fn Values.has(self, value: Size) -> Bool {
  @has_zero == (@flips.count(flip => flip <= value) % 2 == 0)
}

pub fn Values.is_empty(self) -> Bool { not @has_zero and @flips.is_empty() }

pub fn Values.is_all(self) -> Bool { @has_zero and @flips.is_empty() }

pub fn Values.edges(self) -> List<Edge> {
  var edges = List<Edge>(), is_inside = @has_zero
  if is_inside { edges.push(Edge { at: 0, is_start: true }) }
  for flip in @flips {
    is_inside = not is_inside
    edges.push(Edge { at: flip, is_start: is_inside })
  }

  edges
}

// Returns the values that are in at least `needed` of the sets.
fn shared_by(sets: [Values], needed: Int) -> Values {
  edges = sets.flat_map(set => set.edges()).sorted_by(edge => edge.at)
  var common = Values { has_zero: false, flips: [] }, depth = 0, was_inside = false
  for index, edge in edges {
    depth += if edge.is_start { 1 } else { -1 }
    is_last_here = index + 1 == edges.size or edges[index + 1].at != edge.at
    if is_last_here and (depth >= needed) != was_inside {
      was_inside = not was_inside
      if edge.at == 0 { common.has_zero = true } else { common.flips.push(edge.at) }
    }
  }

  common
}

pub fn union(sets: [Values]) -> Values { shared_by(sets, 1) }

pub fn Values.intersection(self, other: Values) -> Values { shared_by([self, other], 2) }

pub fn Values.overlaps(self, other: Values) -> Bool { not @intersection(other).is_empty() }

pub fn Values.has_all(self, other: Values) -> Bool { @intersection(other) == other }
