// Sparse vectors of exact fractions.
import ./fractions { Fraction }

pub data Entry { index: Size, amount: Fraction }

// The entries that aren't zero, from the highest index down.
pub type Vector = List<Entry>

// A vector that's being added up. Adding to it costs only as much as what's added, however long it
// has grown, because entries with the same index aren't joined until they're taken out.
pub type Sum { parts: Heap<Entry> }

fn is_higher(a: Entry, b: Entry) -> Bool { a.index > b.index }

// The entries may be in any order, and may repeat an index.
pub fn Sum.new(take entries: List<Entry>) -> Sum { Sum { parts: Heap.of(entries, is_higher) } }

pub fn Sum.add(edit self, entries: [Entry], factor: Fraction) {
  for entry in entries {
    @parts.push(Entry { index: entry.index, amount: entry.amount.times(factor) }, is_higher)
  }
}

// Removes and returns the highest entry that isn't zero.
pub fn Sum.pop(edit self) -> Entry? {
  loop {
    var entry = try @parts.pop(is_higher)
    while @parts.peek() is some(next) and next.index == entry.index {
      entry.amount = entry.amount.plus(next.amount)
      _ = @parts.pop(is_higher)
    }

    if not entry.amount.is_zero() { return entry }
  }
}

// Removes and returns all the entries.
pub fn Sum.drain(edit self) -> Vector {
  var vector = List<Entry>()
  while @pop() is some(entry) { vector.push(entry) }
  vector
}

// Adds up entries that may be in any order.
pub fn of(take entries: List<Entry>) -> Vector {
  var sum = Sum(entries)
  sum.drain()
}

pub fn dot(entries: [Entry], amounts: [Fraction]) -> Fraction {
  var total = fractions.zero
  for entry in entries { total = total.plus(entry.amount.times(amounts[entry.index])) }
  total
}
