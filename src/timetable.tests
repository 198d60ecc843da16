import random
import sim
import ./arena_file

// Changes start at line 9.
const room = """
  map
    .*.#........
    H...........
  wiring moth
    nerve shy
    left_eye -> right_motor 1
    left_eye -> shy 1
  tortoise ann moth at 0 0

  """

fn complaint(lines: [Text]) -> Text {
  _ = arena_file.parse(room + lines.join("\n"), 1) catch Mistake(mistake) {
    return "{mistake.line}: {mistake.message}"
  }

  "none"
}

test "changes are sorted by their ticks, and then as text" {
  lines = [
    "after 10 lamp on 2 0",
    "after 10 lamp on 10 0",
    "after  010  lamp\toff 01 0  // a comment",
    "after 10 join moth left_eye -> right_motor",
    "after 10 cut moth left_eye -> shy",
    "after 9 cut moth left_eye -> right_motor",
  ]

  changes = arena_file.parse(lines.join("\n") + "\n" + room, 1).changes
  expect changes.map(each => "{each.after} {each.verb()} {each.name}") == [
    "9 cut moth left_eye -> right_motor",
    "10 cut moth left_eye -> shy",
    "10 join moth left_eye -> right_motor",
    "10 lamp off 1 0",
    "10 lamp on 10 0",
    "10 lamp on 2 0",
  ]

  expect changes[1].act == :switch(:links(0, :sensor(:left_eye), :nerve(0)), false)
  expect changes[4].act == :switch(:lamp(square_center(10, 0)), true)
}

test "a change ends a map or a wiring, but a nerve may be called 'after'" {
  echo = "wiring echo\nnerve after\nafter -> lamp 1\nafter 5 cut echo after -> lamp"
  expect complaint([echo]) == "none"
  expect complaint([echo, "after -> lamp 1"])
    == "13: expected a line that starts with map, wiring, tortoise, crowd or after"
  expect arena_file.parse("map\n.\nafter 1 lamp on 0 0\n.", 1) fails Mistake { line: 4, .. }
}

test "a change that's worded wrongly" {
  expect complaint(["after {each("-1", "1.5", "soon")} lamp on 0 0"])
    .starts_with("9: expected a tick from 0 to ")
  expect complaint(["after 1"])
    == "9: expected 'lamp', 'cut', 'join' or 'put' at the end of the line"
  expect complaint(["after 1 lamp out 1 0"]) == "9: expected 'on' or 'off', but found 'out'"
  expect complaint(["after 1 cut moth left_eye shy"]) == "9: expected '->', but found 'shy'"
  expect complaint(["after 1 cut moth left_eye -> shy 1"])
    == "9: expected the end of the line, but found '1'"
}

test "a change to something that can't be there" {
  switch = each("on", "off")
  expect complaint(["after 9000 lamp {switch} 3 0"]) == "9: the lamp is on a wall"
  expect complaint(["after 1 lamp {switch} 0 1"]) == "9: the lamp is on a charging place"
  expect complaint(["after 1 lamp {switch} {each("12 0", "0 2")}"]) == "9: the lamp is off the map"
  expect complaint(["after 1 cut mouth left_eye -> shy"]) == "9: there's no wiring called 'mouth'"

  ends = each("right_eye -> shy", "left_eye -> lamp", "bold -> shy", "left_eye -> bold")
  expect complaint(["after 1 cut moth {ends}"]) == "9: the wiring 'moth' has no link {ends}"
}

test "a change that would do nothing at its time" {
  expect complaint(["after 0 lamp on 1 0"]) == "9: the lamp at 1 0 is already lit after tick 0"
  expect complaint(["after 300 lamp off 1 0", "after 100 lamp off 1 0"])
    == "9: the lamp at 1 0 isn't lit after tick 300"
  expect complaint(["after 1 join moth left_eye -> shy"])
    == "9: the link moth left_eye -> shy isn't cut after tick 1"
  expect complaint(["after 1 cut moth left_eye -> shy", "after 2 cut moth left_eye -> shy"])
    == "10: the link moth left_eye -> shy is already cut after tick 2"
}

test "of two changes to one thing after the same tick, the later line is named" {
  verbs = [each("cut", "join"), each("cut", "join")]
  expect complaint(verbs.map(verb => "after 2 {verb} moth left_eye -> shy"))
    == "10: line 9 already changes the link moth left_eye -> shy after tick 2"
  expect complaint(["after 2 lamp on 1 0", "after 02 lamp off 01 0"])
    == "10: line 9 already changes the lamp at 1 0 after tick 2"
}

test "a lamp's changes are accepted just when they take turns, in any order" (seed: u32) {
  column = sim.one_of([0, 1])
  ons = List.filled_by(1 + Sim.below(4), _ => Sim.below(2) == 0)
  var lines = List.filled_by(ons.size, at => {
    "after {7 * at} lamp {if ons[at] { "on" } else { "off" }} {column} 0"
  })

  var rng = random.new(seed)
  rng.shuffle(edit lines)
  take_turns = ons == List.filled_by(ons.size, at => at % 2 == column)
  expect (complaint(lines) == "none") == take_turns
}

test "a put may name any tortoise, even above its line, and is sorted with the other changes" {
  lines = [
    "after 5 put moth-07 at 01 0 facing 090",
    "after 5 put ann2 at 0 1 facing 0",
    "after 5 put ann at 11 1",
    "after 5 lamp off 1 0",
    "after 4 put ann at 0 1",
    "crowd 10 moth",
    "tortoise ann2 moth at 2 0",
  ]

  expect arena_file.parse(room + lines.join("\n"), 1).changes.map(each => each.act) == [
    :put(Put { id: 0, at: square_center(0, 1), heading: none }),
    :switch(:lamp(square_center(1, 0)), false),
    :put(Put { id: 0, at: square_center(11, 1), heading: none }),
    :put(Put { id: 1, at: square_center(0, 1), heading: 0 }),
    :put(Put { id: 8, at: square_center(1, 0), heading: 900 }),
  ]
}

test "a put that's worded wrongly" {
  expect complaint(["after 1 put"]) == "9: expected a tortoise's name at the end of the line"
  expect complaint(["after 1 put ann 2 0"]) == "9: expected 'at', but found '2'"
  expect complaint(["after 1 put ann at 2 -1"])
    == "9: expected a row from 0 to 99999, but found '-1'"
  expect complaint(["after 1 put ann at 2 0 facing 360"])
    == "9: expected a bearing from 0 to 359, but found '360'"
  expect complaint(["after 1 put ann at 2 0 battery 5"])
    == "9: expected the end of the line, but found 'battery'"
}

test "a put of nobody, or to a square where nobody can stand" {
  name = each("al", "anne", "moth", "moth-7", "moth-11", "zed")
  expect complaint(["after 9000 put {name} at 2 0", "crowd 10 moth"])
    == "9: there's no tortoise called '{name}'"
  expect complaint(["after 1 put ann at {each("12 0", "0 2")}"]) == "9: ann would be off the map"
  expect complaint(["after 1 put ann at 3 0"]) == "9: ann would be inside a wall"
}

test "of two puts of one tortoise or to one square after the same tick, the later line is named" {
  expect complaint(["after 2 put ann at 4 0", "after 02 put ann at {each("2 0", "4 0")}"])
    == "10: line 9 already changes the place of ann after tick 2"
  expect complaint(["after 2 put moth-1 at 4 0", "after 2 put ann at 4 0", "crowd 1 moth"])
    == "10: line 9 already puts a tortoise at 4 0 after tick 2"
  expect complaint(["after 2 put ann at 0 0", "after 3 put ann at 0 0"]) == "none"
}
