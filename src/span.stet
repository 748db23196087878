// Exact Gaussian elimination, which finds what some known vectors can be combined into.
import ./fractions { Fraction }
import ./vectors { Entry, Sum, Vector }

// What's left of a vector after `subtracted`, which is indexed by row, has been taken from it.
// Either nothing is left, or `rest` leads with a column that no row leads with.
pub data Remainder { rest: Vector, subtracted: List<Entry> }

// A row is the remainder of a known vector, which the caller knows as `source`.
type Row { source: Size, remainder: Remainder }

pub type Span { rows: List<Row>, row_by_lead: List<Size?> }

pub fn Span.new(column_count: Size) -> Span {
  Span { rows: [], row_by_lead: List.filled(column_count, none) }
}

// The vector's entries may be in any order, here and in `solve`.
pub fn Span.reduce(self, take vector: List<Entry>) -> Remainder {
  var sum = Sum(vector), subtracted = List<Entry>()
  while sum.pop() is some(lead) {
    row = @row_by_lead[lead.index] else return Remainder { rest: [lead] + sum.drain(), subtracted }
    entries = @rows[row].remainder.rest
    factor = lead.amount.over(entries[0].amount)
    sum.add(entries[1..], factor.negated())
    subtracted.push(Entry { index: row, amount: factor })
  }

  Remainder { rest: [], subtracted }
}

// Makes a vector known, given what `reduce` has just left of it.
pub fn Span.add(edit self, source: Size, take remainder: Remainder) {
  require not remainder.rest.is_empty()

  @row_by_lead[remainder.rest[0].index] = @rows.size
  @rows.push(Row { source, remainder })
}

// Undoes the latest `add`.
pub fn Span.remove_last(edit self) {
  row = @rows.pop() else panic("nothing was added")
  @row_by_lead[row.remainder.rest[0].index] = none
}

// Returns the multiples of known vectors, indexed by source, that add up to this one.
pub fn Span.solve(self, take vector: List<Entry>) -> Vector? {
  remainder = @reduce(vector)
  if remainder.rest.is_empty() { @sources_of(remainder) } else { none }
}

// Returns the multiples of known vectors, indexed by source, that `reduce` subtracted.
pub fn Span.sources_of(self, remainder: Remainder) -> Vector {
  var rows = Sum(remainder.subtracted), sources = List<Entry>()
  while rows.pop() is some(used) {
    row = @rows[used.index]
    sources.push(Entry { index: row.source, amount: used.amount })
    rows.add(row.remainder.subtracted, used.amount.negated())
  }

  vectors.of(sources)
}

// Returns an amount for each column, such that its dot product with every known vector is the one
// that's given for its source. `free` has the amounts to use for the columns that no row leads
// with.
pub fn Span.with_products(
  self,
  product_of: fn(Size) -> Fraction,
  take free: List<Fraction>,
) -> List<Fraction> {
  var products = List<Fraction>()
  for row in @rows {
    products.push(product_of(row.source).minus(vectors.dot(row.remainder.subtracted, products)))
  }

  var amounts = free
  for column, lead_of in @row_by_lead {
    row = lead_of else continue
    entries = @rows[row].remainder.rest
    amounts[column] =
      products[row].minus(vectors.dot(entries[1..], amounts)).over(entries[0].amount)
  }

  amounts
}

// Returns amounts whose dot product with every known vector is zero.
pub fn Span.orthogonal(self, take free: List<Fraction>) -> List<Fraction> {
  @with_products(_ => fractions.zero, free)
}
