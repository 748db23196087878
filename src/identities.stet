// The evidence that a group is revealed, and the check that it has to pass before it's believed.
// The check uses only the groups' definitions, and nothing from the search that found the evidence.
import big { Integer }
import ./facts { Facts, Impossible, is_possible }
import ./groups { Corner, Group, Point, reaches }
import ./plan { Cell }

pub data Term { cell: Size, times: Integer }

// Says that `scale` times a group's count is the sum of the terms, so long as nobody is in the
// `assumed` statements.
pub data Identity { scale: Integer, terms: List<Term>, assumed: List<Impossible> = [] }

pub spec fn count_of(group: Group, people: [Point]) -> Int {
  people.count(person => group.has(person))
}

pub spec fn are_possible(people: [Point], statements: [Impossible]) -> Bool {
  every person in people { is_possible(person, statements) }
}

pub spec fn are_published(terms: [Term], cells: [Cell]) -> Bool {
  every term in terms { term.cell < cells.size and not cells[term.cell].is_withheld }
}

// A term for a cell that doesn't exist counts nobody. `are_published` rules those out.
pub spec fn Term.value(self, cells: [Cell], people: [Point]) -> Int {
  if @cell < cells.size { @times.value() * count_of(cells[@cell].group, people) } else { 0 }
}

// This is what a disclosure is: published cells give the group's count, whoever lives there, so
// long as nobody is in the statements that it names. Those have to be among the plan's
// `statements`.
pub spec fn Identity.is_disclosure(
  self,
  secret: Group,
  cells: [Cell],
  statements: [Impossible],
) -> Bool {
  @scale.value() != 0
    and are_published(@terms, cells)
    and (every statement in @assumed { statements.has(statement) })
    and every people: List<Point> {
      if are_possible(people, @assumed) {
        @scale.value() * count_of(secret, people) == @terms.sum(term => term.value(cells, people))
      }
    }
}

// What one person adds to a term.
pub spec fn Term.share(self, cells: [Cell], person: [Size]) -> Int {
  if @cell < cells.size and cells[@cell].group.has(person) { @times.value() } else { 0 }
}

pub spec fn Identity.balances(self, secret: Group, cells: [Cell], person: [Size]) -> Bool {
  @terms.sum(term => term.share(cells, person))
    == if secret.has(person) { @scale.value() } else { 0 }
}

proof fn values_grow_by_shares(terms: [Term], cells: [Cell], people: [Point]) {
  require people.size > 0
  claim terms.sum(term => term.value(cells, people))
    == terms.sum(term => term.value(cells, people[..people.size - 1]))
      + terms.sum(term => term.share(cells, people[people.size - 1]))
}

// What holds for each person holds for any population.
proof fn balances_for_all(identity: Identity, secret: Group, cells: [Cell], people: [Point]) {
  require every person in people { identity.balances(secret, cells, person) }
  claim identity.scale.value() * count_of(secret, people)
    == identity.terms.sum(term => term.value(cells, people))

  if people.size > 0 {
    balances_for_all(identity, secret, cells, people[..people.size - 1])
    values_grow_by_shares(identity.terms, cells, people)
  }
}

// What holds for any population holds for a population of one.
pub proof fn disclosure_balances(
  identity: Identity,
  secret: Group,
  cells: [Cell],
  statements: [Impossible],
  person: Point,
) {
  require identity.is_disclosure(secret, cells, statements), is_possible(person, statements)
  claim identity.balances(secret, cells, person)

  spec people: List<Point> = [person]
  prove identity.scale.value() * count_of(secret, people)
    == identity.terms.sum(term => term.value(cells, people))
}

// An amount for each of some running totals.
type Amounts = Map<Point, Integer>

// Adds up the amounts of the running totals that count this person.
spec fn amount_for(amounts: Amounts, person: [Size]) -> Int {
  amounts.entry_list()
    .sum(entry => if reaches(person, entry.key) { entry.value.value() } else { 0 })
}

fn add_corner(edit amounts: Amounts, corner: Corner, times: Integer) {
  claim every person: Point {
    amount_for(amounts, person)
      == amount_for(old amounts, person) + times.value() * corner.weight(person)
  }

  before = amounts.get(corner.point) else Integer.from_int(0)
  amounts[corner.point] = if corner.is_added { before.add(times) } else { before.sub(times) }
}

fn add_group(edit amounts: Amounts, group: Group, times: Integer, facts: Facts) {
  claim every person: Point {
    if is_possible(person, facts.statements) {
      amount_for(amounts, person)
        == amount_for(old amounts, person) + if group.has(person) { times.value() } else { 0 }
    }
  }

  corners = facts.corners(group)
  for index, corner in corners {
    invariant every person: Point {
      amount_for(amounts, person)
        == amount_for(old amounts, person)
          + times.value() * corners[..index].sum(done => done.weight(person))
    }

    add_corner(edit amounts, corner, times)
  }
}

// Checks that the terms are published, and give the group's count if these facts hold.
pub fn Identity.is_exact_given(self, secret: Group, cells: [Cell], facts: Facts) -> Bool {
  claim if result {
    are_published(@terms, cells) and every person: Point {
      if is_possible(person, facts.statements) { @balances(secret, cells, person) }
    }
  }

  var difference = Map<Point, Integer>()
  for index, term in @terms {
    invariant are_published(@terms[..index], cells)
    invariant every person: Point {
      if is_possible(person, facts.statements) {
        amount_for(difference, person) == @terms[..index].sum(done => done.share(cells, person))
      }
    }

    cell = cells.get(term.cell) else return false
    if cell.is_withheld { return false }
    add_group(edit difference, cell.group, term.times, facts)
  }

  add_group(edit difference, secret, @scale.neg(), facts)
  difference.all((_, amount) => amount.is_zero())
}

// Checks that the identity gives the group's count, from published cells and the statements that it
// names alone.
pub fn Identity.reveals(self, secret: Group, cells: [Cell], facts: Facts) -> Bool {
  claim if result { @is_disclosure(secret, cells, facts.statements) }

  if @scale.is_zero() or not @assumed.all(statement => facts.statements.has(statement)) {
    return false
  }

  if not @is_exact_given(secret, cells, facts.only(@assumed)) { return false }

  prove every people: List<Point> {
    if are_possible(people, @assumed) {
      @scale.value() * count_of(secret, people) == @terms.sum(term => term.value(cells, people))
    }
  } by {
    balances_for_all(self, secret, cells, people)
  }

  true
}

pub spec fn have_same_people(a: Group, b: Group, statements: [Impossible]) -> Bool {
  every person: Point {
    if is_possible(person, statements) { a.has(person) == b.has(person) }
  }
}

// Checks that two groups have the same possible people.
pub fn are_same(a: Group, b: Group, facts: Facts) -> Bool {
  claim if result { have_same_people(a, b, facts.statements) }

  var difference = Map<Point, Integer>()
  add_group(edit difference, a, Integer.from_int(1), facts)
  add_group(edit difference, b, Integer.from_int(-1), facts)
  difference.all((_, amount) => amount.is_zero())
}
