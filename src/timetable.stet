// Reads an arena file's `after` lines, checks them and puts them in order.
part proofs/timetable

import ./arena { Arena }
import ./changes { Change, Part, are_in_time_order, are_on_map, links_like }
import ./geometry { max_side, square_center }
import ./listing { Position, find_wiring, wiring_called }
import ./wiring { Wiring }
import ./wiring_text { source_named, target_named }
import ./words { Mistake, Words }

// An `after` line. It may name a wiring or a square that comes later in the file.
pub data Request { line: Int, after: Int, subject: Subject, is_on: Bool }
pub type Subject = square(Position, Position) | ends(wiring: Text, from: Text, to: Text)

// after TICK lamp on|off COLUMN ROW
// after TICK cut|join WIRING SOURCE -> TARGET
pub fn read_request(edit words: Words) -> Request {
  after = words.number("a tick", 0, Int.max_value())
  if words.accept("lamp") {
    is_on = read_switch(edit words, "'on' or 'off'", on: "on", off: "off")
    column = words.number("a column", 0, max_side - 1)
    row = words.number("a row", 0, max_side - 1)
    return Request { line: words.line, after, subject: :square(column, row), is_on }
  }

  is_on = read_switch(edit words, "'lamp', 'cut' or 'join'", on: "join", off: "cut")
  wiring = words.name()
  from = words.name()
  words.demand("->")
  Request { line: words.line, after, subject: :ends(wiring, from, words.name()), is_on }
}

fn read_switch(edit words: Words, wanted: Str, on: Str, off: Str) -> Bool {
  words.next<Bool>(wanted, word => if word == on or word == off { word == on } else { none })
}

// Returns the changes in order of time, and then of their text.
pub fn arrange(requests: [Request], arena: Arena, wirings: [Wiring]) -> List<Change> {
  claim if succeeds { are_in_time_order(result) and are_on_map(result, arena) }
  claim if succeeds { are_arranged(result, requests, wirings) }

  var changes = List<Change>(), lines = Map<(Int, Text), Int>()
  for done, request in requests {
    invariant changes == changes_of(requests[..done], wirings) and are_on_map(changes, arena)
    invariant changes.all_distinct(each => (each.after, each.name))
    invariant every each in changes { lines.has((each.after, each.name)) }

    change = request.change(arena, wirings)
    if lines.get((change.after, change.name)) is some(other) {
      message = "line {other} already changes {described(change)} after tick {change.after}"
      fail Mistake { line: request.line, message }
    }

    lines[(change.after, change.name)] = request.line
    changes.push(change)
  }

  spec listed = changes
  changes.sort_by(change => (change.after, change.verb(), change.name[..]))
  proof permutation_distinct(changes, listed, each => (each.after, each.name))
  if first_idle(changes, arena) is some(idle) {
    line = lines.get((idle.after, idle.name)) else panic("each change has a line")
    fail Mistake { line, message: "{described(idle)} {state_of(idle)} after tick {idle.after}" }
  }

  changes
}

fn Request.change(self, arena: Arena, wirings: [Wiring]) -> Change {
  claim if succeeds {
    result == change_of(self, wirings) and are_on_map([result], arena)
  }

  part = match @subject {
    :square(column, row) => lamp_at(arena, column, row, @line)
    :ends(wiring, from, to) => links_between(wirings, wiring, from, to, @line)
  }

  Change { after: @after, act: :switch(part, @is_on), name: name_of(@subject) }
}

fn name_of(subject: Subject) -> Text {
  match subject {
    :square(column, row) => "{column} {row}"
    :ends(wiring, from, to) => "{wiring} {from} -> {to}"
  }
}

fn lamp_at(arena: Arena, column: Position, row: Position, line: Int) -> Part {
  if not arena.has_square(column, row) { fail Mistake { line, message: "the lamp is off the map" } }
  match arena.square(column, row) {
    :wall => fail Mistake { line, message: "the lamp is on a wall" }
    :hutch => fail Mistake { line, message: "the lamp is on a charging place" }
    :floor | :lamp => :lamp(square_center(column, row))
  }
}

fn links_between(wirings: [Wiring], name: Str, from: Str, to: Str, line: Int) -> Part {
  index = find_wiring(wirings, name, line)
  wiring = wirings[index]
  (source, target) = (source_named(wiring, from), target_named(wiring, to))
  link = wiring.links.first_where(each => each.from == source and each.to == target)
    else fail Mistake { line, message: "the wiring '{name}' has no link {from} -> {to}" }
  links_like(index, link)
}

// Returns the first change that would do nothing.
fn first_idle(changes: [Change], arena: Arena) -> Change? {
  var switched = Map<Part, Bool>()
  for change in changes {
    :switch(part, is_on) = change.act else continue
    edit was_on = switched.get_or_insert(part, starts_on(part, arena))
    if was_on == is_on { return change }
    was_on = is_on
  }

  none
}

fn starts_on(part: Part, arena: Arena) -> Bool {
  match part {
    :lamp(at) => arena.square(at.column(), at.row()) == :lamp
    :links(_, _, _) => true
  }
}

fn described(change: Change) -> Text {
  match change.act {
    :switch(:lamp(_), _) => "the lamp at {change.name}"
    :switch(:links(_, _, _), _) => "the link {change.name}"
    :put(_) => "the place of {change.name}"
  }
}

fn state_of(idle: Change) -> Str {
  match idle.act {
    :switch(:lamp(_), is_on) => if is_on { "is already lit" } else { "isn't lit" }
    :switch(:links(_, _, _), is_on) => if is_on { "isn't cut" } else { "is already cut" }
    :put(_) => panic("a put is never idle")
  }
}
