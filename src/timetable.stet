// Checks what an arena file's `after` lines ask for, and puts the changes in order.
part proofs/timetable

import ./arena { Arena }
import ./changes { Act, Change, Part, are_in_time_order, are_on_map, have_sound_puts, links_like }
import ./geometry { Heading, Point, degree, square_center }
import ./lines { Bearing, Position, Request, Wish, find_wiring, wiring_called }
import ./puts { Put }
import ./tortoise { Start }
import ./wiring { Wiring }
import ./wiring_text { source_named, target_named }
import ./words { Mistake }

// Returns the changes in order of time, and then of their text. The starts are in order of name.
pub fn arrange(
  requests: [Request],
  arena: Arena,
  wirings: [Wiring],
  starts: [Start],
) -> List<Change> {
  claim if succeeds { are_in_time_order(result) and are_on_map(result, arena) }
  claim if succeeds { have_sound_puts(result, arena, starts.size) }
  claim if succeeds { are_arranged(result, requests, wirings, starts) }

  var changes = List<Change>(), lines = Map<(Int, Text), Int>()
  for done, request in requests {
    invariant changes == changes_of(requests[..done], wirings, starts)
      and are_on_map(changes, arena)
    invariant every each in changes { is_well_named(each, arena, starts) }
    invariant changes.all_distinct(each => (each.after, each.name))
    invariant every each in changes { lines.has((each.after, each.name)) }

    change = checked_change(request, arena, wirings, starts)
    if lines.get((change.after, change.name)) is some(other) {
      message = "line {other} already changes {described(change)} after tick {change.after}"
      fail Mistake { line: request.line, message }
    }

    lines[(change.after, change.name)] = request.line
    changes.push(change)
  }

  refuse_shared_squares(changes, requests)
  spec listed = changes
  changes.sort_by(change => (change.after, change.verb(), change.name[..]))
  proof permutation_distinct(changes, listed, each => (each.after, each.name))
  if first_idle(changes, arena) is some(idle) {
    line = lines.get((idle.after, idle.name)) else panic("each change has a line")
    fail Mistake { line, message: "{described(idle)} {state_of(idle)} after tick {idle.after}" }
  }

  changes
}

fn checked_change(request: Request, arena: Arena, wirings: [Wiring], starts: [Start]) -> Change {
  claim if succeeds {
    result == change_of(request, wirings, starts)
      and are_on_map([result], arena)
      and is_well_named(result, arena, starts)
  }

  Request { line, after, wish } = request
  act: Act = match wish {
    :lamp(column, row, is_on) => :switch(lamp_at(arena, column, row, line), is_on)
    :links(wiring, from, to, is_on) =>
      :switch(links_between(wirings, wiring, from, to, line), is_on)
    :put(name, column, row, facing) => :put(Put {
      id: find_tortoise(starts, name, line),
      at: landing_at(arena, column, row, name, line),
      heading: heading_of(facing),
    })
  }

  Change { after, act, name: name_of(wish) }
}

fn name_of(wish: Wish) -> Text {
  match wish {
    :lamp(column, row, _) => "{column} {row}"
    :links(wiring, from, to, _) => "{wiring} {from} -> {to}"
    :put(name, _, _, _) => name
  }
}

fn heading_of(facing: Bearing?) -> Heading? {
  if facing is some(bearing) { bearing * degree } else { none }
}

fn find_tortoise(starts: [Start], name: Str, line: Int) -> Size {
  id = tortoise_called(starts, name)
  if id == starts.size or starts[id].name != name {
    fail Mistake { line, message: "there's no tortoise called '{name}'" }
  }

  id
}

// If there's none, this is where it would go.
fn tortoise_called(starts: [Start], name: Str) -> Size {
  starts.partition_point(start => start.name < name)
}

fn landing_at(arena: Arena, column: Position, row: Position, name: Str, line: Int) -> Point {
  if not arena.has_square(column, row) {
    fail Mistake { line, message: "{name} would be off the map" }
  }

  if arena.is_wall(column, row) {
    fail Mistake { line, message: "{name} would be inside a wall" }
  }

  square_center(column, row)
}

// Two tortoises can't both be put on one square, wherever the run has taken them.
fn refuse_shared_squares(changes: [Change], requests: [Request]) {
  claim if succeeds { have_own_squares(changes) }

  var lines = Map<(Int, Point), Int>()
  for index, change in changes {
    invariant every each in changes[..index] {
      if each.act is :put(put) { lines.has((each.after, put.at)) }
    }

    :put(put) = change.act else continue
    line = requests[index].line
    if lines.get((change.after, put.at)) is some(other) {
      square = "{put.at.column()} {put.at.row()}"
      message = "line {other} already puts a tortoise at {square} after tick {change.after}"
      fail Mistake { line, message }
    }

    lines[(change.after, put.at)] = line
  }
}

fn lamp_at(arena: Arena, column: Position, row: Position, line: Int) -> Part {
  if not arena.has_square(column, row) { fail Mistake { line, message: "the lamp is off the map" } }
  match arena.square(column, row) {
    :wall => fail Mistake { line, message: "the lamp is on a wall" }
    :hutch => fail Mistake { line, message: "the lamp is on a charging place" }
    :floor | :lamp => :lamp(square_center(column, row))
  }
}

fn links_between(wirings: [Wiring], name: Str, from: Str, to: Str, line: Int) -> Part {
  index = find_wiring(wirings, name, line)
  wiring = wirings[index]
  (source, target) = (source_named(wiring, from), target_named(wiring, to))
  link = wiring.links.first_where(each => each.from == source and each.to == target)
    else fail Mistake { line, message: "the wiring '{name}' has no link {from} -> {to}" }
  links_like(index, link)
}

// Returns the first change that would do nothing.
fn first_idle(changes: [Change], arena: Arena) -> Change? {
  var switched = Map<Part, Bool>()
  for change in changes {
    :switch(part, is_on) = change.act else continue
    edit was_on = switched.get_or_insert(part, starts_on(part, arena))
    if was_on == is_on { return change }
    was_on = is_on
  }

  none
}

fn starts_on(part: Part, arena: Arena) -> Bool {
  match part {
    :lamp(at) => arena.square(at.column(), at.row()) == :lamp
    :links(_, _, _) => true
  }
}

fn described(change: Change) -> Text {
  match change.act {
    :switch(:lamp(_), _) => "the lamp at {change.name}"
    :switch(:links(_, _, _), _) => "the link {change.name}"
    :put(_) => "the place of {change.name}"
  }
}

fn state_of(idle: Change) -> Str {
  match idle.act {
    :switch(:lamp(_), is_on) => if is_on { "is already lit" } else { "isn't lit" }
    :switch(:links(_, _, _), is_on) => if is_on { "isn't cut" } else { "is already cut" }
    :put(_) => panic("a put is never idle")
  }
}
