// Releases cells one by one in exact arithmetic, and refuses each that would reveal a protected
// group. It can take minutes, so search.stet only falls back on it. It mustn't rely on guess.stet,
// since it's what gives the right answer when the guess is wrong.
import ./counts { Counts }
import ./elimination { Elimination }
import ./matrix { renumbered }
import ./span { Span }
import ./vectors { Vector }

// The cells that have been released so far, and what they leave unknown of each protected count.
// `unknown` is indexed by the leading column, since only a new row with that lead can reduce it.
// `numbers` has the number that each of the matrix's columns has here.
type Release { known: Span, unknown: List<List<Vector>>, numbers: List<Size> }

// Returns none if the cells reveal a protected group.
fn Release.of(counts: Counts, secrets: [Size], cells: [Size]) -> Release? {
  Elimination { numbers, known, .. } = counts.eliminate(cells)
  var release = Release { known, unknown: List.filled(numbers.size, List<Vector>()), numbers }
  for secret in secrets {
    rest = release.known.reduce(renumbered(counts.matrix().secrets[secret], release.numbers)).rest
    if rest.is_empty() { return none }
    release.track(rest)
  }

  release
}

fn Release.track(edit self, take rest: Vector) { @unknown[rest[0].index].push(rest) }

// Returns false, and changes nothing, if the cell would reveal a protected group.
fn Release.add(edit self, cell: Size, vector: Vector) -> Bool {
  remainder = @known.reduce(renumbered(vector, @numbers))
  lead = remainder.rest.first()?.index else return true
  @known.add(cell, remainder)

  var rests = List<Vector>()
  for unknown in @unknown[lead] {
    rest = @known.reduce(unknown).rest
    if rest.is_empty() {
      @known.remove_last()
      return false
    }

    rests.push(rest)
  }

  @unknown[lead] = []
  for rest in take rests { @track(rest) }
  true
}

// Releases the kept cells, and then the others in order. Returns none if the kept cells reveal a
// protected group.
pub fn refused(counts: Counts, secrets: [Size], kept: [Size], others: [Size]) -> List<Size>? {
  claim if result is some(found) {
    every cell in found { others.has(cell) }
  }

  var release = try Release.of(counts, secrets, kept), cells = List<Size>()
  for cell in others {
    if not release.add(cell, counts.matrix().cells[cell]) { cells.push(cell) }
  }

  cells
}
