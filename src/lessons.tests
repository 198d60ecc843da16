// The arenas that come with the program still show what their comments say.
import ./arena_file
import ./geometry { cell_size, square_center }
import ./world { World }

const moths: [u8] = embed "../arenas/moths.txt"
const hutch: [u8] = embed "../arenas/hutch.txt"
const experiment: [u8] = embed "../arenas/experiment.txt"

fn world_of(file: [u8]) -> World { World(arena_file.parse(file.utf8_lossy(), 1)) }

test "crossed and braked wirings stay by the lamp, and a straight one keeps away" {
  var world = world_of(moths), ticks_near = Map<Text, Int>()
  for _ in 0..2000 {
    world.tick()
    for each in world.tortoises() {
      is_near = each.at.is_within(4 * cell_size, square_center(12, 7))
      ticks_near.get_or_insert(each.name, 0) += Int(is_near)
    }
  }

  expect ticks_near.get("bold") is some(ticks) and ticks > 1000
  expect ticks_near.get("fond") is some(ticks) and ticks > 1000
  expect ticks_near.get("shy") is some(ticks) and ticks < 100
}

test "hungry tortoises go home, and outlive their first batteries" {
  var world = world_of(hutch)
  for _ in 0..10_000 { world.tick() }
  expect world.tortoises().all(each => each.charge > 0)
}

test "a gazer follows a lamp that's moved, and drives on without one eye's brake" {
  var world = world_of(experiment)
  for _ in 0..400 { world.tick() }
  expect world.at(0).is_within(3 * cell_size, square_center(9, 8))

  gazing_at = world.at(0)
  for _ in 0..50 { world.tick() }
  expect not world.at(0).is_within(cell_size, gazing_at)
}
