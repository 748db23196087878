// Sets of values along one dimension, such as some ages, some areas or some kinds of tenure.
//
// Values are numbered from 0. Ages have no end, and a category's last value stands for every number
// from its own upward, so that "all values" is the same set in every dimension.

// A set is stored as the places where it starts or stops, which makes `==` compare the members.
pub data Values { has_zero: Bool, flips: List<Size> } where flips.is_sorted()

// A place where a set starts or stops.
pub data Edge { at: Size, is_start: Bool }

pub fn all() -> Values { Values { has_zero: true, flips: [] } }

// Returns the values from `first` up to but not including `end`. With no end, they go on forever.
pub fn range(first: Size, end: Size?) -> Values {
  require if end is some(limit) { first < limit }
  claim every value: Size {
    result.has(value) == (first <= value and if end is some(limit) { value < limit })
  }

  var flips = List<Size>()
  if first > 0 { flips.push(first) }
  if end is some(limit) { flips.push(limit) }
  Values { has_zero: first == 0, flips }
}

pub fn Values.has(self, value: Size) -> Bool {
  @has_zero == (@flips.count(flip => flip <= value) % 2 == 0)
}

pub fn Values.is_empty(self) -> Bool { not @has_zero and @flips.is_empty() }

pub fn Values.is_all(self) -> Bool { @has_zero and @flips.is_empty() }

pub spec fn one_if(condition: Bool) -> Int {
  if condition { 1 } else { 0 }
}

pub spec fn Edge.weight(self, value: Size) -> Int {
  if value < @at { 0 } else if @is_start { 1 } else { -1 }
}

pub fn Values.edges(self) -> List<Edge> {
  // Up to any value, the set has started once more than it has stopped just if it has that value.
  claim every value: Size {
    result.sum(edge => edge.weight(value)) == one_if(@has(value))
  }

  var edges = List<Edge>(), is_inside = @has_zero
  if is_inside { edges.push(Edge { at: 0, is_start: true }) }
  for index, flip in @flips {
    invariant is_inside == (@has_zero == (index % 2 == 0))
    invariant every value: Size {
      edges.sum(edge => edge.weight(value))
        == one_if(@has_zero == (@flips[..index].count(earlier => earlier <= value) % 2 == 0))
    }

    prove every value: Size {
      if flip <= value { @flips[..index].count(earlier => earlier <= value) == index }
    }

    is_inside = not is_inside
    edges.push(Edge { at: flip, is_start: is_inside })
  }

  edges
}

// How many of the sets that these edges came from have the value.
spec fn depth_at(edges: [Edge], value: Size) -> Int { edges.sum(edge => edge.weight(value)) }

spec fn is_in(has_zero: Bool, flips: [Size], value: Size) -> Bool {
  has_zero == (flips.count(flip => flip <= value) % 2 == 0)
}

// Returns the edges of all the sets, in order.
fn sorted_edges(sets: [Values]) -> List<Edge> {
  claim every i in 0..result.size, j in i..result.size { result[i].at <= result[j].at }
  claim every value: Size { depth_at(result, value) == sets.count(set => set.has(value)) }

  var edges = List<Edge>()
  for set in sets { edges.append(set.edges()) }

  edges.sorted_by(edge => edge.at)
}

proof fn depth_between(edges: [Edge], passed: Int, value: Size) {
  require 0 <= passed <= edges.size,
    every index, edge in edges { (edge.at <= value) == (index < passed) }
  claim depth_at(edges, value) == edges[..passed].sum(done => if done.is_start { 1 } else { -1 })
}

// Returns the values that are in at least `needed` of the sets.
fn shared_by(sets: [Values], needed: Int) -> Values {
  require needed > 0
  claim every value: Size {
    result.has(value) == (sets.count(set => set.has(value)) >= needed)
  }

  edges = sorted_edges(sets)
  var has_zero = false, flips = List<Size>(), depth = 0, was_inside = false
  for index, edge in edges {
    invariant depth == edges[..index].sum(done => if done.is_start { 1 } else { -1 })
    invariant was_inside == (has_zero == (flips.size % 2 == 0))
    invariant if has_zero and index < edges.size { edges[index].at > 0 }

    // The values before the next edge are settled, and no flip has been made beyond them.
    invariant index == edges.size or every flip in flips { flip < edges[index].at }
    invariant every value: Size {
      if index == edges.size or value < edges[index].at {
        is_in(has_zero, flips, value) == (depth_at(edges, value) >= needed)
      }
    }

    prove every value: Size {
      if edge.at <= value { flips.count(flip => flip <= value) == flips.size }
    }

    depth += if edge.is_start { 1 } else { -1 }
    is_last_here = index + 1 == edges.size or edges[index + 1].at != edge.at
    prove every value: Size {
      if edge.at <= value and (index + 1 == edges.size or value < edges[index + 1].at) {
        depth_at(edges, value) == depth
      }
    } by {
      if edge.at <= value and (index + 1 == edges.size or value < edges[index + 1].at) {
        depth_between(edges, index + 1, value)
      }
    }

    if is_last_here and (depth >= needed) != was_inside {
      was_inside = not was_inside
      if edge.at == 0 { has_zero = true } else { flips.push(edge.at) }
    }
  }

  Values { has_zero, flips }
}

pub fn union(sets: [Values]) -> Values {
  claim every value: Size { result.has(value) == sets.any(set => set.has(value)) }

  shared_by(sets, 1)
}

pub fn Values.intersection(self, other: Values) -> Values {
  claim every value: Size { result.has(value) == (@has(value) and other.has(value)) }

  shared_by([self, other], 2)
}

pub fn Values.without(self, other: Values) -> Values {
  claim every value: Size { result.has(value) == (@has(value) and not other.has(value)) }

  @intersection(Values { has_zero: not other.has_zero, flips: other.flips })
}

// Says whether the set stops for good before the other starts.
fn Values.is_below(self, other: Values) -> Bool {
  claim if result {
    every value: Size { not (@has(value) and other.has(value)) }
  }

  has_end = @has_zero == (@flips.size % 2 == 1)
  has_end
    and not other.has_zero
    and @flips.last() is some(end)
    and other.flips.first() is some(start)
    and end <= start
}

pub fn Values.overlaps(self, other: Values) -> Bool {
  claim result or every value: Size { not (@has(value) and other.has(value)) }

  // Most pairs are settled without making their intersection.
  if @is_all() { return not other.is_empty() }
  if other.is_all() { return not @is_empty() }
  not (@is_below(other) or other.is_below(self) or @intersection(other).is_empty())
}

pub fn Values.has_all(self, other: Values) -> Bool { @intersection(other) == other }
