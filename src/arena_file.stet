// Reads the file that describes a run: a map, wirings and tortoises.
import ./arena { Arena, Square }
import ./battery { full_charge }
import ./crowd { Crowd }
import ./geometry { degree, max_side, square_center }
import ./shell
import ./tortoise { Start, are_spread_out }
import ./wiring { Wiring }
import ./wiring_text
import ./words { Mistake, Words }
import ./world { Setup }

// A `tortoise` line. It may name a wiring and a square that come later in the file.
data Placement {
  line: Int,
  name: Text,
  wiring: Text,
  column: Int,
  row: Int,
  bearing: Int,
  battery: Int,
}

data CrowdLine { line: Int, count: Size, wiring: Text }

type Section = outside | map | wiring

type Draft {
  section: Section = :outside,
  map_line: Int? = none,
  rows: List<List<Square>> = [],
  wirings: List<Wiring> = [],
  placements: List<Placement> = [],
  crowds: List<CrowdLine> = [],
}

// The wirings and tortoises come out sorted by name, so even the reports don't depend on the order
// of the file. The seed decides where crowds start.
pub fn parse(text: Str, seed: Int) -> Setup {
  claim if succeeds { result.is_sound() }

  var draft = Draft {}
  lines = text.trim_prefix("\u{feff}").lines()
  for index, line in lines {
    var words = Words(index + 1, line)
    draft.read_line(edit words)
    words.finish()
  }

  map_line = draft.map_line
    else fail Mistake { line: max(lines.size, 1), message: "the file has no map" }
  if draft.rows.is_empty() {
    fail Mistake { line: map_line, message: "the map has no rows" }
  }

  arena = Arena(draft.rows[0].size, draft.rows.size, draft.rows.flat_map(row => row))
  wirings = draft.wirings.sorted_by(each => each.name[..])
  var starts = place(draft.placements, arena, wirings)
  crowds = draft.crowds.map(each => Crowd {
    line: each.line,
    count: each.count,
    wiring: find_wiring(wirings, each.wiring, each.line),
  })

  starts.append(crowd.scatter(crowds, arena, wirings, starts, seed))
  spec unsorted = starts
  starts.sort_by(start => start.name[..])
  proof permutation_distinct(starts, unsorted, start => start.at)
  prove are_spread_out(starts, arena)
  prove every a in 0..starts.size, b in 0..starts.size {
    a == b or not shell.overlap(starts[a].at, starts[b].at)
  } by {
    shell.centers_are_apart(arena, starts[a].at, starts[b].at)
  }

  prove every start in starts { shell.is_clear_of_walls(arena, start.at) } by {
    shell.center_is_clear(arena, start.at)
  }

  Setup { arena, wirings, starts }
}

fn Draft.read_line(edit self, edit words: Words) {
  if words.is_done() { return }

  if words.accept("map") {
    if @map_line is not none { fail words.mistake("there's already a map") }
    @map_line = words.line
    @section = :map
  } else if words.accept("wiring") {
    name = words.name()
    if @wirings.any(each => each.name == name) {
      fail words.mistake("there's already a wiring called '{name}'")
    }

    @wirings.push(Wiring { name })
    @section = :wiring
  } else if words.accept("tortoise") {
    @placements.push(read_placement(edit words))
    @section = :outside
  } else if words.accept("crowd") {
    count = words.next<Size>("a number of tortoises", word => Size.of(try word.to_int()))
    @crowds.push(CrowdLine { line: words.line, count, wiring: words.name() })
    @section = :outside
  } else {
    match @section {
      :map => @read_row(edit words)
      :wiring => wiring_text.read_line(edit words, edit @wirings[@wirings.size - 1])
      :outside =>
        fail words.mistake("expected a line that starts with map, wiring, tortoise or crowd")
    }
  }
}

fn Draft.read_row(edit self, edit words: Words) {
  row = words.next("a row of the map, made of # . * and H", squares_of)
  if @rows.first() is some(first) and first.size != row.size {
    fail words.mistake("this row is {row.size} wide, but the first is {first.size}")
  }

  if row.size > max_side or @rows.size == max_side {
    fail words.mistake("a map can't have more than {max_side} squares to a side")
  }

  @rows.push(row)
}

fn squares_of(word: Str) -> List<Square>? {
  var squares = List<Square>()
  for symbol in word.bytes {
    squares.push(try Square.all.first_where(each => each.symbol == symbol))
  }

  squares
}

// tortoise NAME WIRING at COLUMN ROW [facing DEGREES] [battery PERCENT]
fn read_placement(edit words: Words) -> Placement {
  name = words.name()
  wiring = words.name()
  words.demand("at")
  column = words.number("a column", 0, max_side - 1)
  row = words.number("a row", 0, max_side - 1)
  bearing = if words.accept("facing") { words.number("a bearing", 0, 359) } else { 0 }
  battery = if words.accept("battery") { words.number("a percentage", 0, 100) } else { 100 }
  Placement { line: words.line, name, wiring, column, row, bearing, battery }
}

fn find_wiring(wirings: [Wiring], name: Str, line: Int) -> Size {
  wirings.find_where(each => each.name == name)
    else fail Mistake { line, message: "there's no wiring called '{name}'" }
}

// Each tortoise starts in the middle of an open square of its own, so it overlaps nothing.
fn place(placements: [Placement], arena: Arena, wirings: [Wiring]) -> List<Start> {
  claim if succeeds { are_spread_out(result, arena) }

  var starts = List<Start>(), names = Set<Text>(), occupants = Map<(Int, Int), Text>()
  for each in placements {
    invariant are_spread_out(starts, arena)
    invariant every start in starts { occupants.has((start.at.column(), start.at.row())) }

    Placement { line, name, column, row, .. } = each
    if names.has(name) {
      fail Mistake { line, message: "there's already a tortoise called '{name}'" }
    }

    if not arena.has_square(column, row) { fail Mistake { line, message: "{name} is off the map" } }
    if arena.is_wall(column, row) { fail Mistake { line, message: "{name} is inside a wall" } }
    if occupants.get((column, row)) is some(other) {
      fail Mistake { line, message: "{name} is on the same square as {other}" }
    }

    names.add(name)
    occupants[(column, row)] = name
    starts.push(Start {
      name,
      wiring: find_wiring(wirings, each.wiring, line),
      at: square_center(column, row),
      heading: each.bearing * degree,
      charge: i32(each.battery * full_charge / 100),
    })
  }

  starts
}
