// How each tortoise, and each wiring, fared in a run.
import unicode
import ./battery
import ./geometry { Point, cell_size }
import ./shell
import ./world { World }

data Tally { distance: Int = 0, bumps: Int = 0, charging_ticks: Int = 0 }
data Entry { tally: Tally = Tally {}, at: Point, was_blocked: Bool = false }

pub type Summary { entries: List<Entry> }

pub fn Summary.new(world: World) -> Summary {
  Summary { entries: world.tortoises.map(each => Entry { at: each.at }) }
}

// Call this after each tick. Pushing at something for many ticks in a row is one bump.
pub fn Summary.observe(edit self, world: World) {
  for id, edit entry in @entries {
    each = world.tortoises[id]
    is_blocked = each.bumpers.any_pressed()
    if each.at != entry.at { entry.tally.distance += each.speed().abs() }
    entry.tally.bumps += Int(is_blocked and not entry.was_blocked)
    entry.tally.charging_ticks += Int(shell.is_on_charger(world.scenery.arena, each.at))
    entry.at = each.at
    entry.was_blocked = is_blocked
  }
}

// Returns a table of the followed tortoises, and one of each wiring's averages.
pub fn Summary.text(self, world: World, followed: [Size]) -> Text {
  headings: List<Text> = ["squares", "bumps", "ticks charging", "battery"]
  var tortoises: List<List<Text>> = [["tortoise", "wiring"] + headings]
  for id in followed {
    each = world.tortoises[id]
    tortoises.push([each.name, world.wirings[each.wiring].name] + @averages(world, [id]))
  }

  var wirings: List<List<Text>> = [["wiring", "still going"] + headings]
  for index, wiring in world.wirings {
    var ids = List<Size>()
    for id, each in world.tortoises {
      if each.wiring == index { ids.push(id) }
    }

    if ids.is_empty() { continue }
    going = ids.count(id => world.tortoises[id].charge > 0)
    wirings.push([wiring.name, "{going} of {ids.size}"] + @averages(world, ids))
  }

  "After {world.ticks.with_noun("tick", "ticks")}:\n{table_text(tortoises)}"
    + "\nOn average:\n{table_text(wirings)}"
}

fn Summary.averages(self, world: World, ids: [Size]) -> List<Text> {
  distance = ids.sum(id => @entries[id].tally.distance)
  bumps = ids.sum(id => @entries[id].tally.bumps)
  charging_ticks = ids.sum(id => @entries[id].tally.charging_ticks)
  charge = ids.sum(id => world.tortoises[id].charge)

  // The battery is rounded up, so that 0% means flat.
  percent = (100 * charge).ceil_div(battery.full_charge * ids.size)
  [
    "{nearest(distance, cell_size * ids.size)}",
    "{nearest(bumps, ids.size)}",
    "{nearest(charging_ticks, ids.size)}",
    "{percent}%",
  ]
}

fn nearest(total: Int, divisor: Int) -> Int { (total + divisor / 2) / divisor }

fn table_text(rows: [List<Text>]) -> Text {
  unicode.format_table(rows, [:left, :left, :right, :right, :right, :right])
}
