// Reads the file that describes a run: a map, wirings, tortoises and changes.
import ./arena { Arena, Square }
import ./geometry { max_side }
import ./lines { Bearing, Crowd, Placement, Position, Request, Wish }
import ./listing { Listing }
import ./wiring { Wiring }
import ./wiring_text
import ./words { Mistake, Words }
import ./world { Setup }

type Section = outside | map | wiring

type Draft {
  section: Section = :outside,
  map_line: Int? = none,
  rows: List<List<Square>> = [],
  listing: Listing = Listing {},
}
  claim @listing.wirings.all_distinct(each => each.name)

// The seed decides where crowds start.
pub fn parse(text: Str, seed: Int) -> Setup {
  claim if succeeds { result.is_sound() }

  var draft = Draft {}
  lines = text.trim_prefix("\u{feff}").lines()
  for index, line in lines {
    var words = Words(index + 1, line)
    draft.read_line(edit words)
    words.finish()
  }

  map_line = draft.map_line
    else fail Mistake { line: max(lines.size, 1), message: "the file has no map" }
  if draft.rows.is_empty() {
    fail Mistake { line: map_line, message: "the map has no rows" }
  }

  arena = Arena(draft.rows[0].size, draft.rows.size, draft.rows.flat_map(row => row))
  draft.listing.setup(arena, seed)
}

fn Draft.read_line(edit self, edit words: Words) {
  if words.is_done() { return }

  if words.accept("map") {
    if @map_line is not none { fail words.mistake("there's already a map") }
    @map_line = words.line
    @section = :map
  } else if words.accept("wiring") {
    name = words.name()
    if @listing.wirings.any(each => each.name == name) {
      fail words.mistake("there's already a wiring called '{name}'")
    }

    @listing.wirings.push(Wiring { name })
    @section = :wiring
  } else if words.accept("tortoise") {
    @listing.placements.push(read_placement(edit words))
    @section = :outside
  } else if words.accept("crowd") {
    count = words.next<Size>("a number of tortoises", word => Size.of(try word.to_int()))
    @listing.crowds.push(Crowd { line: words.line, count, wiring: words.name() })
    @section = :outside
  } else if words.second() != "->" and words.accept("after") {
    // With the arrow, it's a link from a nerve that's called `after`.
    @listing.requests.push(read_request(edit words))
    @section = :outside
  } else {
    match @section {
      :map => @read_row(edit words)
      :wiring => wiring_text.read_line(edit words, edit @listing.wirings[@listing.wirings.size - 1])
      :outside =>
        fail words.mistake("expected a line that starts with map, wiring, tortoise, crowd or after")
    }
  }
}

fn Draft.read_row(edit self, edit words: Words) {
  row = words.next("a row of the map, made of # . * and H", squares_of)
  if @rows.first() is some(first) and first.size != row.size {
    fail words.mistake("this row is {row.size} wide, but the first is {first.size}")
  }

  if row.size > max_side or @rows.size == max_side {
    fail words.mistake("a map can't have more than {max_side} squares to a side")
  }

  @rows.push(row)
}

fn squares_of(word: Str) -> List<Square>? {
  var squares = List<Square>()
  for symbol in word.bytes {
    squares.push(try Square.all.first_where(each => each.symbol == symbol))
  }

  squares
}

// tortoise NAME WIRING at COLUMN ROW [facing DEGREES] [battery PERCENT]
fn read_placement(edit words: Words) -> Placement {
  name = words.name()
  wiring = words.name()
  words.demand("at")
  (column, row) = read_square(edit words)
  bearing = read_facing(edit words) else 0
  battery = if words.accept("battery") { words.number("a percentage", 0, 100) } else { 100 }
  Placement { line: words.line, name, wiring, column, row, bearing, battery }
}

// after TICK lamp on|off COLUMN ROW
// after TICK cut|join WIRING SOURCE -> TARGET
// after TICK put NAME at COLUMN ROW [facing DEGREES]
fn read_request(edit words: Words) -> Request {
  after = words.number("a tick", 0, Int.max_value())
  Request { line: words.line, after, wish: read_wish(edit words) }
}

fn read_wish(edit words: Words) -> Wish {
  if words.accept("lamp") {
    is_on = read_switch(edit words, "'on' or 'off'", on: "on", off: "off")
    (column, row) = read_square(edit words)
    return :lamp(column, row, is_on)
  }

  if words.accept("put") {
    // A crowd's member has a dash in its name, which `words.name` would refuse.
    name = words.next<Text>("a tortoise's name", word => word)
    words.demand("at")
    (column, row) = read_square(edit words)
    return :put(name, column, row, read_facing(edit words))
  }

  is_on = read_switch(edit words, "'lamp', 'cut', 'join' or 'put'", on: "join", off: "cut")
  wiring = words.name()
  from = words.name()
  words.demand("->")
  :links(wiring, from, words.name(), is_on)
}

fn read_square(edit words: Words) -> (Position, Position) {
  column = words.number("a column", 0, max_side - 1)
  (column, words.number("a row", 0, max_side - 1))
}

fn read_facing(edit words: Words) -> Bearing? {
  if words.accept("facing") { words.number("a bearing", 0, 359) } else { none }
}

fn read_switch(edit words: Words, wanted: Str, on: Str, off: Str) -> Bool {
  words.next<Bool>(wanted, word => if word == on or word == off { word == on } else { none })
}
