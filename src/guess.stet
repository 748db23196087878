// A quick guess at the cells that exact_search.stet would refuse.
//
// The search has to release cells in order of importance. If protected, withheld or kept cells are
// scattered over a table with many totals, that order makes exact elimination long, and its
// fractions large. This does the same work modulo a prime, and it isn't trusted.
import ./counts { Counts }
import ./residues { Residue, inverse, prime }
import ./vectors { Vector }

// This and the next two types are like those of vectors.stet, with residues in place of fractions.
data ResidueEntry { index: Size, amount: Residue }

// The entries that aren't zero, from the highest index down.
type ResidueVector = List<ResidueEntry>

// A vector that's being added up. `columns` has those with an amount.
type ResidueSum { amounts: List<Residue?>, columns: Heap<Size> }

fn is_higher(a: Size, b: Size) -> Bool { a > b }

fn ResidueSum.add(edit self, entries: [ResidueEntry], factor: Residue) {
  for entry in entries {
    before = @amounts[entry.index]
    if before is none { @columns.push(entry.index, is_higher) }
    @amounts[entry.index] = ((before else 0) + entry.amount * factor) % prime
  }
}

// Removes and returns the highest entry that isn't zero.
fn ResidueSum.pop(edit self) -> ResidueEntry? {
  loop {
    index = try @columns.pop(is_higher)
    amount = @amounts[index].take() else panic("the column has an amount")
    if amount != 0 { return ResidueEntry { index, amount } }
  }
}

// The cells that have been released so far, and what they leave unknown of each protected count.
// Both are indexed by the leading column. `numbers` has the number that each of the matrix's
// columns has here. `sum` is room for `reduce`, which leaves it empty.
type Guess {
  known: List<ResidueVector>,
  unknown: List<List<ResidueVector>>,
  numbers: List<Size>,
  sum: ResidueSum,
}

fn Guess.new(take numbers: List<Size>) -> Guess {
  size = numbers.size
  Guess {
    known: List.filled(size, List<ResidueEntry>()),
    unknown: List.filled(size, List<ResidueVector>()),
    numbers,
    sum: ResidueSum { amounts: List.filled(size, none), columns: Heap.of([], is_higher) },
  }
}

fn Guess.entries_of(self, vector: Vector) -> List<ResidueEntry> {
  vector.map(entry => ResidueEntry {
    index: @numbers[entry.index],
    amount: residues.of(entry.amount),
  })
}

fn Guess.track(edit self, take rest: ResidueVector) { @unknown[rest[0].index].push(rest) }

// Returns what the known rows leave of these entries, scaled to lead with 1.
fn Guess.reduce(edit self, entries: [ResidueEntry]) -> ResidueVector {
  @sum.add(entries, 1)
  while @sum.pop() is some(lead) {
    if @known[lead.index].is_empty() {
      scale = inverse(lead.amount)
      var rest: ResidueVector = [ResidueEntry { ..lead, amount: 1 }]
      while @sum.pop() is some(entry) {
        rest.push(ResidueEntry { ..entry, amount: entry.amount * scale % prime })
      }

      return rest
    }

    @sum.add(@known[lead.index][1..], prime - lead.amount)
  }

  []
}

// Returns false, and changes nothing, if the cell seems to reveal a protected group.
fn Guess.release(edit self, cell: Vector) -> Bool {
  row = @reduce(@entries_of(cell))
  lead = row.first()?.index else return true
  @known[lead] = row

  var rests = List<ResidueVector>()
  for unknown in copy @unknown[lead] {
    rest = @reduce(unknown)
    if rest.is_empty() {
      @known[lead] = []
      return false
    }

    rests.push(rest)
  }

  @unknown[lead] = []
  for rest in take rests { @track(rest) }
  true
}

// Releases the kept cells, and then the others in order. Returns none if the kept cells seem to
// reveal a protected group.
pub fn refused(counts: Counts, secrets: [Size], kept: [Size], others: [Size]) -> List<Size>? {
  matrix = counts.matrix()
  var guess = Guess(counts.numbers_for_release(kept + others)), cells = List<Size>()
  for secret in secrets {
    rest = guess.reduce(guess.entries_of(matrix.secrets[secret]))
    if rest.is_empty() { return none }
    guess.track(rest)
  }

  for cell in kept {
    if not guess.release(matrix.cells[cell]) { return none }
  }

  for cell in others {
    if not guess.release(matrix.cells[cell]) { cells.push(cell) }
  }

  cells
}
