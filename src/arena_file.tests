import random
import ./geometry { square_center }
import ./tortoise { Start }

const sample = """
  tortoise elsie moth at 2 1 facing 90 battery 25  // This comes before its wiring and the map.
  map
    #*.
    H..

  wiring moth
    nerve shy
    left_eye -> shy 1.5 delay 2 memory 4
  wiring brick
  tortoise elmer brick at 0 1
  """

fn complaint(text: Str) -> Text {
  _ = parse(text, 1) catch Mistake(mistake) { return "{mistake.line}: {mistake.message}" }
  "none"
}

test "a file has a map, wirings and tortoises, in any order" {
  setup = parse(each(sample, "\u{feff}" + sample.replace("\n", "\r\n")), 1)
  expect (setup.arena.width, setup.arena.height) == (3, 2)
  expect setup.arena.centers_of(:lamp) == [square_center(1, 0)]
  expect setup.wirings.map(each => (each.name, each.links.size)) == [("brick", 0), ("moth", 1)]
  expect setup.starts == [
    Start { name: "elmer", wiring: 0, at: square_center(0, 1), heading: 0, charge: 100_000 },
    Start { name: "elsie", wiring: 1, at: square_center(2, 1), heading: 900, charge: 25_000 },
  ]
}

test "mistakes in the map" {
  expect complaint("") == "1: the file has no map"
  expect complaint("map\nwiring a") == "1: the map has no rows"
  expect complaint("map\n..\n.") == "3: this row is 1 wide, but the first is 2"
  expect complaint("map\n.o") == "2: expected a row of the map, made of # . * and H, but found '.o'"
  expect complaint("map\n# #") == "2: expected the end of the line, but found '#'"
  expect complaint("map\n.\nmap") == "3: there's already a map"
  expect complaint("map\n" + ".".repeat(max_side + 1))
    == "2: a map can't have more than 100000 squares to a side"
}

test "mistakes in the tortoises and wirings" {
  added = sample + "\n"
  expect complaint(added + "tortoise ed moth at 0 0") == "11: ed is inside a wall"
  expect complaint(added + "tortoise ed moth at 3 0") == "11: ed is off the map"
  expect complaint(added + "tortoise ed moth at 2 1") == "11: ed is on the same square as elsie"
  expect complaint(added + "tortoise ed mouth at 1 0") == "11: there's no wiring called 'mouth'"
  expect complaint(added + "tortoise elmer moth at 1 0")
    == "11: there's already a tortoise called 'elmer'"
  expect complaint(added + "tortoise ed moth at 1 0 facing 360")
    == "11: expected a bearing from 0 to 359, but found '360'"
  expect complaint(added + "wiring moth") == "11: there's already a wiring called 'moth'"
  expect complaint(added + "always -> lamp 1").starts_with("11: expected a line that starts with")
}

test "a damaged file is read or refused, and never crashes" (position: u16, new_byte: u8?) {
  var damaged = copy sample.bytes
  index = Int(position) % damaged.size
  if new_byte is some(byte) { damaged[index] = byte } else { damaged.truncate(index) }
  _ = complaint(damaged.utf8_lossy())
}

const yard = "map\n*H#.....\n........\nwiring a\nwiring b\n"

test "crowds fill the free floor, one to a square" (seed: Int) {
  setup = parse(yard + "crowd 2 b\ncrowd 10 a\ntortoise z a at 3 0", seed)
  expect Set.of(setup.starts.map(start => start.at)) == Set.of(setup.arena.centers_of(:floor))
  expect setup.starts.map(start => start.name).join(" ")
    == "a-01 a-02 a-03 a-04 a-05 a-06 a-07 a-08 a-09 a-10 b-1 b-2 z"
}

test "the seed decides where a crowd starts, and the order of the lines doesn't" {
  starts = parse(yard + "crowd 2 b\ncrowd 5 a\ntortoise z a at 3 0", 1).starts
  reordered = "tortoise z a at 3 0\ncrowd 1 a\ncrowd 2 b\ncrowd 4 a\n"
    + yard.replace("a\nwiring b", "b\nwiring a")
  expect parse(reordered, 1).starts == starts
  expect parse(reordered, 2).starts != starts
}

test "a file's parts give the same setup in any order" (seed: u32) {
  var parts = [
    "map\n*H#.....\n........",
    "wiring a\nalways -> lamp 1",
    "wiring b\nleft_eye -> left_motor 2",
    "crowd 2 a",
    "crowd 3 b",
    "crowd 1 a",
    "tortoise x b at 3 0 facing 10",
    "tortoise y a at 1 0 battery 5",
    "tortoise z a at 7 1",
    "after 3 lamp off 0 0",
    "after 3 lamp on 4 1",
    "after 9 lamp on 0 0",
    "after 3 cut b left_eye -> left_motor",
    "after 4 join b left_eye -> left_motor",
  ]

  listed = parse(parts.join("\n"), seed)
  var rng = random.new(seed)
  rng.shuffle(edit parts)
  expect listed.starts.size == 9 and listed.changes.size == 5
  expect parse(parts.join("\n"), seed) == listed
}

test "mistakes in crowds" {
  expect complaint(yard + "crowd 10 a\ncrowd 4 b") == "7: there's only room for 3 more on the floor"
  expect complaint(yard + "crowd -1 a") == "6: expected a number of tortoises, but found '-1'"
  expect complaint(yard + "crowd 1 c") == "6: there's no wiring called 'c'"
}
