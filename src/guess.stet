// A quick guess at the cells that suggest.stet's search would refuse.
//
// The search has to release cells in order of importance. If protected, withheld or kept cells are
// scattered over a table with many totals, that order makes exact elimination long, and its
// fractions large. This does the same work modulo a prime, and it isn't trusted.
import ./counts { Counts }
import ./residues { Residue, inverse, prime }
import ./vectors { Vector }

data Entry { index: Size, amount: Residue }

// The entries that aren't zero, from the highest index down.
type Row = List<Entry>

// A row that's being added up. `columns` has those with an amount.
type Sum { amounts: List<Residue?>, columns: Heap<Size> }

fn is_higher(a: Size, b: Size) -> Bool { a > b }

fn Sum.add(edit self, row: [Entry], factor: Residue) {
  for entry in row {
    before = @amounts[entry.index]
    if before is none { @columns.push(entry.index, is_higher) }
    @amounts[entry.index] = ((before else 0) + entry.amount * factor) % prime
  }
}

// Removes and returns the highest entry that isn't zero.
fn Sum.pop(edit self) -> Entry? {
  loop {
    index = try @columns.pop(is_higher)
    amount = @amounts[index].take() else panic("the column has an amount")
    if amount != 0 { return Entry { index, amount } }
  }
}

// The cells that have been released so far, and what they leave unknown of each protected count.
// Both are indexed by the leading column. `numbers` has the number that each of the matrix's
// columns has here. `sum` is room for `reduce`, which leaves it empty.
type Guess { known: List<Row>, unknown: List<List<Row>>, numbers: List<Size>, sum: Sum }

fn Guess.new(take numbers: List<Size>) -> Guess {
  size = numbers.size
  Guess {
    known: List.filled(size, List<Entry>()),
    unknown: List.filled(size, List<Row>()),
    numbers,
    sum: Sum { amounts: List.filled(size, none), columns: Heap.of([], is_higher) },
  }
}

fn Guess.entries_of(self, vector: Vector) -> List<Entry> {
  vector.map(entry => Entry { index: @numbers[entry.index], amount: residues.of(entry.amount) })
}

fn Guess.track(edit self, take rest: Row) { @unknown[rest[0].index].push(rest) }

// Returns what the known rows leave of these entries, scaled to lead with 1.
fn Guess.reduce(edit self, entries: [Entry]) -> Row {
  @sum.add(entries, 1)
  while @sum.pop() is some(lead) {
    if @known[lead.index].is_empty() {
      scale = inverse(lead.amount)
      var rest: Row = [Entry { ..lead, amount: 1 }]
      while @sum.pop() is some(entry) {
        rest.push(Entry { ..entry, amount: entry.amount * scale % prime })
      }

      return rest
    }

    @sum.add(@known[lead.index][1..], prime - lead.amount)
  }

  []
}

// Returns false, and changes nothing, if the cell seems to reveal a protected group.
fn Guess.release(edit self, cell: Vector) -> Bool {
  row = @reduce(@entries_of(cell))
  lead = row.first()?.index else return true
  @known[lead] = row

  var rests = List<Row>()
  for unknown in copy @unknown[lead] {
    rest = @reduce(unknown)
    if rest.is_empty() {
      @known[lead] = []
      return false
    }

    rests.push(rest)
  }

  @unknown[lead] = []
  for rest in take rests { @track(rest) }
  true
}

// Releases the kept cells, and then the others in order. Returns none if the kept cells seem to
// reveal a protected group.
pub fn refused(counts: Counts, secrets: [Size], kept: [Size], others: [Size]) -> List<Size>? {
  matrix = counts.matrix()
  var guess = Guess(counts.numbers_for_release(kept + others)), cells = List<Size>()
  for secret in secrets {
    rest = guess.reduce(guess.entries_of(matrix.secrets[secret]))
    if rest.is_empty() { return none }
    guess.track(rest)
  }

  for cell in kept {
    if not guess.release(matrix.cells[cell]) { return none }
  }

  for cell in others {
    if not guess.release(matrix.cells[cell]) { cells.push(cell) }
  }

  cells
}
