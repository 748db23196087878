// The evidence for each verdict, and the checks that it has to pass before it's believed. They use
// only the groups' definitions, and nothing from the search that found the evidence.
import big { Integer }
import ./groups { Group, Point }
import ./plan { Cell }

pub data Term { cell: Size, times: Integer }

// Says that `scale` times a group's count is the sum of the terms.
pub data Identity { scale: Integer, terms: List<Term> }

// An amount for each of some running totals.
pub type Amounts = Map<Point, Integer>

fn add_group(edit amounts: Amounts, group: Group, times: Integer) {
  for corner in group.corners() {
    before = amounts.get(corner.point) else Integer.from_int(0)
    amounts[corner.point] = if corner.is_added { before.add(times) } else { before.sub(times) }
  }
}

// Checks that the identity gives the group's count, from published cells alone.
pub fn Identity.reveals(self, secret: Group, cells: [Cell]) -> Bool {
  if @scale.is_zero() { return false }

  var difference = Map<Point, Integer>()
  for term in @terms {
    cell = cells.get(term.cell) else return false
    if cell.is_withheld { return false }
    add_group(edit difference, cell.group, term.times)
  }

  add_group(edit difference, secret, @scale.neg())
  difference.all((_, amount) => amount.is_zero())
}

// A way to add and remove people, given as how much it changes each running total. If no published
// cell shows it, then no arithmetic on those cells can give the count of a group that it changes.
pub data Shift { amounts: Amounts }

pub fn Shift.changes(self, group: Group) -> Bool {
  var change = Integer.from_int(0)
  for corner in group.corners() {
    amount = @amounts.get(corner.point) else continue
    change = if corner.is_added { change.add(amount) } else { change.sub(amount) }
  }

  not change.is_zero()
}

pub fn Shift.is_invisible(self, cells: [Cell]) -> Bool {
  cells.all(cell => cell.is_withheld or not @changes(cell.group))
}
