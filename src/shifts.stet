// The evidence that a group is safe, and the check that it has to pass before it's believed. The
// check uses only the groups' definitions, and nothing from the search that found the evidence.
import big { Integer }
import ./facts { Facts, Impossible }
import ./groups { Corner, Group, Point }
import ./identities { Identity, Term }
import ./plan { Cell }
import ./values { one_if }

// A way to add and remove people, given as how much it changes each running total. If no published
// cell shows it, then no arithmetic on those cells can give the count of a group that it changes.
// It adds and removes only possible people, since each person is replaced by their stand-in.
pub data Shift { dimension_count: Size, amounts: Map<Point, Integer> }
  where every point, _ in amounts { point.size == dimension_count }

pub fn Shift.changes(self, group: Group, facts: Facts) -> Bool {
  require group.sides.size == @dimension_count, facts.is_used.size == @dimension_count
  claim result == (@effect(group, facts) != 0)

  corners = facts.corners(group)
  var change = Integer.from_int(0)
  for index, corner in corners {
    invariant change.value()
      == corners[..index].sum(done => signed_amount(@amounts.entry_list(), done))

    amount = @amounts.get(corner.point) else continue
    change = if corner.is_added { change.add(amount) } else { change.sub(amount) }
  }

  proof effect_by_corners(@amounts.entry_list(), group, corners, facts)
  not change.is_zero()
}

pub fn Shift.is_invisible(self, cells: [Cell], facts: Facts) -> Bool {
  claim result == @spares(cells, facts)

  facts.is_used.size == @dimension_count
    and cells.all(cell => cell.is_withheld or not @changes(cell.group, facts))
}

// This is what safe means: there is no disclosure, with any multiples of any cells, and any of the
// statements.
pub spec fn is_hidden(secret: Group, cells: [Cell], statements: [Impossible]) -> Bool {
  every identity: Identity { not identity.is_disclosure(secret, cells, statements) }
}

// Withholding more of the same cells reveals nothing new, whichever are kept.
pub proof fn stays_hidden(secret: Group, cells: [Cell], fewer: [Cell], statements: [Impossible]) {
  require cells.size == fewer.size,
    every at, cell in cells {
      fewer[at].group == cell.group and (fewer[at].is_withheld or not cell.is_withheld)
    }

  claim if is_hidden(secret, cells, statements) { is_hidden(secret, fewer, statements) }

  prove every identity: Identity {
    if identity.is_disclosure(secret, fewer, statements) {
      identity.is_disclosure(secret, cells, statements)
    }
  }
}

pub proof fn invisible_shift_hides(shift: Shift, secret: Group, cells: [Cell], facts: Facts) {
  require shift.spares(cells, facts), shift.effect(secret, facts) != 0
  claim is_hidden(secret, cells, facts.statements)

  prove every identity: Identity {
    not identity.is_disclosure(secret, cells, facts.statements)
  } by {
    if identity.is_disclosure(secret, cells, facts.statements) {
      effects_balance(identity, secret, cells, shift.amounts.entry_list(), facts)
      prove every term in identity.terms {
        term_effect(term, cells, shift.amounts.entry_list(), facts) == 0
      }
    }
  }
}

// The rest of this file defines a shift's effect, and proves the two facts about it that are used
// above.

type Entry = MapEntry<Point, Integer>

// How a group's count changes when one person is added at a point, and people are removed and added
// just below it, so that only the running total at that point changes. It goes through the first
// `depth` dimensions.
spec fn bump(group: Group, point: Point, depth: Int, facts: Facts) -> Int {
  if depth <= 0 or depth > point.size { return one_if(facts.counts(group, point)) }
  here = bump(group, point, depth - 1, facts)
  if point[depth - 1] == 0 {
    here
  } else {
    here - bump(group, below(point, depth - 1), depth - 1, facts)
  }
}

spec fn below(point: Point, dimension: Int) -> Point {
  if 0 <= dimension < point.size and point[dimension] > 0 {
    point.with_item_at(dimension, point[dimension] - 1)
  } else {
    point
  }
}

spec fn effect_of(entries: [Entry], group: Group, facts: Facts) -> Int {
  entries.sum(entry => entry.value.value() * bump(group, entry.key, entry.key.size, facts))
}

// How much the shift changes a group's count.
pub spec fn Shift.effect(self, group: Group, facts: Facts) -> Int {
  effect_of(@amounts.entry_list(), group, facts)
}

pub spec fn Shift.spares(self, cells: [Cell], facts: Facts) -> Bool {
  facts.is_used.size == @dimension_count
    and every cell in cells { cell.is_withheld or @effect(cell.group, facts) == 0 }
}

// First, an identity that holds for every population holds for the effects of a shift too.
spec fn term_bump(term: Term, cells: [Cell], point: Point, depth: Int, facts: Facts) -> Int {
  if term.cell >= cells.size { return 0 }
  term.times.value() * bump(cells[term.cell].group, point, depth, facts)
}

spec fn term_effect(term: Term, cells: [Cell], entries: [Entry], facts: Facts) -> Int {
  if term.cell >= cells.size { return 0 }
  term.times.value() * effect_of(entries, cells[term.cell].group, facts)
}

proof fn bumps_balance(
  identity: Identity,
  secret: Group,
  cells: [Cell],
  point: Point,
  depth: Int,
  facts: Facts,
) {
  require identity.is_disclosure(secret, cells, facts.statements),
    point.size == facts.is_used.size,
    0 <= depth <= point.size
  claim identity.terms.sum(term => term_bump(term, cells, point, depth, facts))
    == identity.scale.value() * bump(secret, point, depth, facts)

  if depth == 0 {
    person = facts.stand_in(point) else return
    identities.disclosure_balances(identity, secret, cells, facts.statements, person)
    sum_same(
      identity.terms,
      term => term_bump(term, cells, point, depth, facts),
      term => term.share(cells, person),
    )
  } else {
    bumps_balance(identity, secret, cells, point, depth - 1, facts)
    bumps_balance(identity, secret, cells, below(point, depth - 1), depth - 1, facts)
    term_bumps_deepen(identity.terms, cells, point, depth, facts)
  }
}

proof fn term_bumps_deepen(terms: [Term], cells: [Cell], point: Point, depth: Int, facts: Facts) {
  require 0 < depth <= point.size
  claim terms.sum(term => term_bump(term, cells, point, depth, facts))
    == terms.sum(term => term_bump(term, cells, point, depth - 1, facts))
      - if point[depth - 1] == 0 {
        0
      } else {
        terms.sum(term => term_bump(term, cells, below(point, depth - 1), depth - 1, facts))
      }
}

proof fn term_effects_grow(
  terms: [Term],
  cells: [Cell],
  entries: [Entry],
  last: Entry,
  facts: Facts,
) {
  claim terms.sum(term => term_effect(term, cells, entries + [last], facts))
    == terms.sum(term => term_effect(term, cells, entries, facts))
      + last.value.value() * terms.sum(
        term => term_bump(term, cells, last.key, last.key.size, facts)
      )
}

proof fn effects_balance(
  identity: Identity,
  secret: Group,
  cells: [Cell],
  entries: [Entry],
  facts: Facts,
) {
  require identity.is_disclosure(secret, cells, facts.statements),
    every entry in entries { entry.key.size == facts.is_used.size }
  claim identity.terms.sum(term => term_effect(term, cells, entries, facts))
    == identity.scale.value() * effect_of(entries, secret, facts)

  if entries.last() is some(last) {
    earlier = entries[..entries.size - 1]
    effects_balance(identity, secret, cells, earlier, facts)
    bumps_balance(identity, secret, cells, last.key, last.key.size, facts)
    term_effects_grow(identity.terms, cells, earlier, last, facts)
  }
}

// Second, a shift's effect on a group is the sum of its amounts at the group's corners.
spec fn corner_bump(corner: Corner, point: Point, depth: Int) -> Int {
  is_counted = corner.point.size == point.size and every at, least in corner.point {
    if at < depth { least == point[at] } else { least <= point[at] }
  }

  if is_counted { corner.sign() } else { 0 }
}

spec fn signed_amount(entries: [Entry], corner: Corner) -> Int {
  entries.sum(entry => if entry.key == corner.point {
    corner.sign() * entry.value.value()
  } else {
    0
  })
}

spec fn are_corners_of(corners: [Corner], group: Group, facts: Facts) -> Bool {
  (every corner in corners { corner.point.size == group.sides.size }) and every person: Point {
    if person.size == group.sides.size {
      corners.sum(corner => corner.weight(person)) == one_if(facts.counts(group, person))
    }
  }
}

proof fn corner_bumps_deepen(corners: [Corner], point: Point, depth: Int) {
  require 0 < depth <= point.size
  claim corners.sum(corner => corner_bump(corner, point, depth))
    == corners.sum(corner => corner_bump(corner, point, depth - 1))
      - if point[depth - 1] == 0 {
        0
      } else {
        corners.sum(corner => corner_bump(corner, below(point, depth - 1), depth - 1))
      }
}

proof fn bump_by_corners(group: Group, corners: [Corner], point: Point, depth: Int, facts: Facts) {
  require are_corners_of(corners, group, facts),
    point.size == group.sides.size,
    0 <= depth <= point.size
  claim bump(group, point, depth, facts) == corners.sum(corner => corner_bump(corner, point, depth))

  if depth > 0 {
    bump_by_corners(group, corners, point, depth - 1, facts)
    bump_by_corners(group, corners, below(point, depth - 1), depth - 1, facts)
    corner_bumps_deepen(corners, point, depth)
  }
}

proof fn signed_amounts_grow(corners: [Corner], entries: [Entry], last: Entry) {
  claim corners.sum(corner => signed_amount(entries + [last], corner))
    == corners.sum(corner => signed_amount(entries, corner))
      + last.value.value() * corners.sum(corner => corner_bump(corner, last.key, last.key.size))
}

proof fn effect_by_corners(entries: [Entry], group: Group, corners: [Corner], facts: Facts) {
  require are_corners_of(corners, group, facts),
    every entry in entries { entry.key.size == group.sides.size }
  claim effect_of(entries, group, facts) == corners.sum(corner => signed_amount(entries, corner))

  if entries.last() is some(last) {
    earlier = entries[..entries.size - 1]
    effect_by_corners(earlier, group, corners, facts)
    bump_by_corners(group, corners, last.key, last.key.size, facts)
    signed_amounts_grow(corners, earlier, last)
  }
}
