// How each tortoise, and each wiring, fared in a run.
import unicode
import ./battery
import ./geometry { cell_size }
import ./rows { Mask, has_lane, lanes }
import ./seating { Seat, lane_of, squad_of }
import ./tortoise { speed_of }
import ./world { World }

// This has a lane for each tortoise in a squad.
data Tally {
  distance: [Int; lanes] = [0; lanes],
  bumps: [Int; lanes] = [0; lanes],
  charging_ticks: [Int; lanes] = [0; lanes],
  was_blocked: Mask = 0,
}

pub type Summary { tallies: List<Tally> }

pub fn Summary.new(world: World) -> Summary {
  Summary { tallies: List.filled(world.squads.size, Tally {}) }
}

// Call this after each tick. Pushing at something for many ticks in a row is one bump.
pub simd fn Summary.observe(edit self, world: World) {
  for index, edit tally in @tallies {
    squad = world.squads[index]
    (stepped, new_bumps) = (squad.stepping(), squad.bumped() & ~tally.was_blocked)
    for k in 0..lanes {
      step = speed_of(squad.actions.left[k], squad.actions.right[k]).abs()
      tally.distance[k] += if has_lane(stepped, k) { Int(step) } else { 0 }
      tally.bumps[k] += Int(has_lane(new_bumps, k))
      tally.charging_ticks[k] += Int(has_lane(squad.on_charger, k))
    }

    tally.was_blocked = squad.bumped()
  }
}

// Returns a table of the followed tortoises, and one of each wiring's averages.
pub fn Summary.text(self, world: World, followed: [Size]) -> Text {
  headings: List<Text> = ["squares", "bumps", "ticks charging", "battery"]
  var tortoises: List<List<Text>> = [["tortoise", "wiring"] + headings]
  for id in followed {
    wiring = world.wirings[world.wiring_of(id)]
    tortoises.push([world.names[id], wiring.name] + @averages(world, [world.seats[id]]))
  }

  var wirings: List<List<Text>> = [["wiring", "still going"] + headings]
  var seats_by_wiring = List.filled(world.wirings.size, List<Seat>())
  for id, seat in world.seats { seats_by_wiring[world.wiring_of(id)].push(seat) }
  for index, seats in seats_by_wiring {
    if seats.is_empty() { continue }
    going = seats.count(seat => charge_of(world, seat) > 0)
    wirings.push([world.wirings[index].name, "{going} of {seats.size}"] + @averages(world, seats))
  }

  "After {world.ticks.with_noun("tick", "ticks")}:\n{table_text(tortoises)}"
    + "\nOn average:\n{table_text(wirings)}"
}

fn charge_of(world: World, seat: Seat) -> Int { world.squads[squad_of(seat)].charge[lane_of(seat)] }

fn Summary.averages(self, world: World, seats: [Seat]) -> List<Text> {
  distance = seats.sum(seat => @tallies[squad_of(seat)].distance[lane_of(seat)])
  bumps = seats.sum(seat => @tallies[squad_of(seat)].bumps[lane_of(seat)])
  charging_ticks = seats.sum(seat => @tallies[squad_of(seat)].charging_ticks[lane_of(seat)])
  charge = seats.sum(seat => charge_of(world, seat))

  // The battery is rounded up, so that 0% means flat.
  percent = (100 * charge).ceil_div(battery.full_charge * seats.size)
  [
    "{nearest(distance, cell_size * seats.size)}",
    "{nearest(bumps, seats.size)}",
    "{nearest(charging_ticks, seats.size)}",
    "{percent}%",
  ]
}

fn nearest(total: Int, divisor: Int) -> Int { (total + divisor / 2) / divisor }

fn table_text(rows: [List<Text>]) -> Text {
  unicode.format_table(rows, [:left, :left, :right, :right, :right, :right])
}
