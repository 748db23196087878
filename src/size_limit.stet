// Refuses a plan that's too large, before any of its cells is made. README.md defines the size.
//
// A few lines can describe more than any machine holds, and even the rows and the facts that the
// size is counted from could be too many. So those are made here, where the work can stop early.
import big { Integer }
import ./facts { Facts, Impossible }
import ./grids { Grid }
import ./plan { Place }
import ./syntax { Layout, Mistake, Word }
import ./vocabulary { Vocabulary }

// A plan of this size can take 7 GB, and more if it has over a dozen categories.
pub const default_max_size = 10_000_000

// Past this many rows, a plan that's too large is refused without finding its exact size.
const many_rows = 1_000_000

// Up to this size, what `impossible` statements add is counted in full, however low the limit is.
const always_counted_size = 1_000_000

fn counting_limit(max_size: Size) -> Size { max(max_size, always_counted_size) }

fn is_over(size: Integer, max_size: Size) -> Bool { size.compare(Integer.from_int(max_size)) > 0 }

fn too_large(place: Place, reason: Str, max_size: Size) -> Mistake {
  Mistake {
    place,
    message: "{reason}. To allow more than {max_size.with_commas()}, use --max-size",
  }
}

// Makes a grid of each layout, unless they have many rows and are already too large.
pub fn grids_within(layouts: [Layout], words: Vocabulary, max_size: Size) -> List<Grid> {
  claim if succeeds {
    result.size == layouts.size
      and every at, layout in layouts { identical(result[at], Grid(layout, words)) }
  }

  var grids = List<Grid>(), size = Integer.from_int(0), row_count = 0
  for layout in layouts {
    grid = Grid(layout, words)
    size = size.add(grid.size())
    row_count += grid.axes.sum(axis => axis.rows.size)
    if row_count > many_rows and is_over(size, max_size) {
      reason = "the plan's size is at least {size.decimal().with_commas()}"
      fail too_large(grid.name.place, reason, max_size)
    }

    grids.push(grid)
  }

  grids
}

// Works out what follows from the statements, unless their cases alone are too many.
pub fn facts_within(statements: [Impossible], is_used: [Bool], max_size: Size) -> Facts {
  claim if succeeds { result.statements == statements }

  max_cases = counting_limit(max_size).isqrt()
  Facts(statements, is_used, max_cases) catch _ {
    size = (max_cases + 1).pow(2).with_commas()
    fail too_large(
      statements[0].place,
      "the plan's size is at least {size}, as its `impossible` statements make so many cases",
      max_size,
    )
  }
}

// What one statement adds to the plan's size.
type Part { name: Word, size: Integer }

fn parts_of(grids: [Grid]) -> List<Part> {
  grids.map(grid => Part { name: grid.name, size: grid.size() })
}

// Of parts that are equally large, the first is blamed.
fn check_parts(parts: [Part], is_complete: Bool, max_size: Size) {
  var size = Integer.from_int(0), largest_at = 0
  for at, part in parts {
    size = size.add(part.size)
    if part.size.compare(parts[largest_at].size) > 0 { largest_at = at }
  }

  if not is_over(size, max_size) { return }
  largest = parts[largest_at].name
  amount = "{if is_complete { "" } else { "at least " }}{size.decimal().with_commas()}"
  fail too_large(
    largest.place,
    "the plan's size is {amount}, and `{largest.text}` is its largest part",
    max_size,
  )
}

// `counted` has the grids of the tables and the protected groups, whose cells the facts may cut.
pub fn check(counted: [Grid], impossibles: [Grid], facts: Facts, max_size: Size) {
  var counted_parts = parts_of(counted), impossible_parts = parts_of(impossibles)
  if impossibles.is_empty() {
    return check_parts(counted_parts, is_complete: true, max_size)
  }

  // Each case may be compared with every other.
  edit first = impossible_parts[0]
  first.size = first.size.add(Integer.from_int(facts.case_count.pow(2)))

  var room = Integer.from_int(counting_limit(max_size))
  for part in counted_parts + impossible_parts { room = room.sub(part.size) }
  for at, edit part in counted_parts {
    if room.negative { break }
    added = counted[at].added_corners(facts, limit: room)
    part.size = part.size.add(added)
    room = room.sub(added)
  }

  check_parts(counted_parts + impossible_parts, is_complete: not room.negative, max_size)
}
