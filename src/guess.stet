// A quick guess at the cells that suggest.stet's search would refuse.
//
// Kept cells have to be released first, and if they're scattered over a table with many totals,
// that order makes exact elimination long, and its fractions large. This does the same work modulo
// a prime. It's only wrong if the prime divides some number that matters, and it isn't trusted.
import ./matrix { Matrix }
import ./residues { Residue, inverse, prime }
import ./vectors { Vector }

data Entry { index: Size, amount: Residue }

// The entries that aren't zero, from the highest index down.
type Row = List<Entry>

fn row_of(vector: Vector) -> Row {
  vector.map(entry => Entry { index: entry.index, amount: residues.of(entry.amount) })
}

// A row that's being added up. `columns` has those with an amount.
type Sum { amounts: List<Residue?>, columns: Heap<Size> }

fn is_higher(a: Size, b: Size) -> Bool { a > b }

fn Sum.add(edit self, row: [Entry], factor: Residue) {
  for entry in row {
    before = @amounts[entry.index]
    if before is none { @columns.push(entry.index, is_higher) }
    @amounts[entry.index] = ((before else 0) + entry.amount * factor) % prime
  }
}

// Removes and returns the highest entry that isn't zero.
fn Sum.pop(edit self) -> Entry? {
  loop {
    index = try @columns.pop(is_higher)
    amount = @amounts[index].take() else panic("the column has an amount")
    if amount != 0 { return Entry { index, amount } }
  }
}

// The cells that have been released so far, and what they leave unknown of each protected count.
// Both are indexed by the leading column. `sum` is room for `reduce`, which leaves it empty.
pub type Guess { known: List<Row>, unknown: List<List<Row>>, sum: Sum }

// Returns none if the kept cells seem to reveal a protected group.
pub fn Guess.of(matrix: Matrix, secrets: [Size], kept: [Size]) -> Guess? {
  size = matrix.column_count
  var guess = Guess {
    known: List.filled(size, List<Entry>()),
    unknown: List.filled(size, List<Row>()),
    sum: Sum { amounts: List.filled(size, none), columns: Heap.of([], is_higher) },
  }

  for secret in secrets { guess.track(row_of(matrix.secrets[secret])) }
  for cell in kept {
    if not guess.release(matrix.cells[cell]) { return none }
  }

  guess
}

fn Guess.track(edit self, take rest: Row) { @unknown[rest[0].index].push(rest) }

// Returns what the known rows leave of this one, scaled to lead with 1.
fn Guess.reduce(edit self, row: Row) -> Row {
  @sum.add(row, 1)
  while @sum.pop() is some(lead) {
    if @known[lead.index].is_empty() {
      scale = inverse(lead.amount)
      var rest: Row = [Entry { ..lead, amount: 1 }]
      while @sum.pop() is some(entry) {
        rest.push(Entry { ..entry, amount: entry.amount * scale % prime })
      }

      return rest
    }

    @sum.add(@known[lead.index][1..], prime - lead.amount)
  }

  []
}

// Returns false, and changes nothing, if the cell seems to reveal a protected group.
fn Guess.release(edit self, cell: Vector) -> Bool {
  row = @reduce(row_of(cell))
  lead = row.first()?.index else return true
  @known[lead] = row

  var rests = List<Row>()
  for unknown in copy @unknown[lead] {
    rest = @reduce(unknown)
    if rest.is_empty() {
      @known[lead] = []
      return false
    }

    rests.push(rest)
  }

  @unknown[lead] = []
  for rest in take rests { @track(rest) }
  true
}

pub fn Guess.refused(self, matrix: Matrix, order: [Size]) -> List<Size> {
  var guess = copy self, refused = List<Size>()
  for cell in order {
    if not guess.release(matrix.cells[cell]) { refused.push(cell) }
  }

  refused
}
