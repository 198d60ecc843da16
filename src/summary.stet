// How each tortoise, and each wiring, fared in a run.
import unicode
import ./battery
import ./geometry { cell_size }
import ./rows { Mask, has_lane, lanes }
import ./seating { Seat, lane_of, squad_of }
import ./tortoise { speed_of }
import ./world { World }

// This has a lane for each tortoise in a squad.
data Tally {
  distance: [Int; lanes] = [0; lanes],
  bumps: [Int; lanes] = [0; lanes],
  charging_ticks: [Int; lanes] = [0; lanes],
  was_blocked: Mask = 0,
}

pub type Summary { tallies: List<Tally> }

pub fn Summary.new(world: World) -> Summary {
  Summary { tallies: List.filled(world.squads.size, Tally {}) }
}

// Call this after each tick. Pushing at something for many ticks in a row is one bump.
pub simd fn Summary.observe(edit self, world: World) {
  for index, edit tally in @tallies {
    squad = world.squads[index]
    (stepped, new_bumps) = (squad.stepping(), squad.bumped() & ~tally.was_blocked)
    for k in 0..lanes {
      step = speed_of(squad.actions.left[k], squad.actions.right[k]).abs()
      tally.distance[k] += if has_lane(stepped, k) { Int(step) } else { 0 }
      tally.bumps[k] += Int(has_lane(new_bumps, k))
      tally.charging_ticks[k] += Int(has_lane(squad.on_charger, k))
    }

    tally.was_blocked = squad.bumped()
  }
}

const headings: List<Text> = ["squares", "bumps", "ticks charging", "battery"]

// Returns a table of the followed tortoises, and one of each wiring's averages.
pub fn Summary.text(self, world: World, followed: [Size]) -> Text {
  var tortoises: List<List<Text>> = [["tortoise", "wiring"] + headings]
  for id in followed {
    var totals = Totals {}
    totals.add(self, world, world.seats[id])
    tortoises.push([world.names[id], world.wirings[world.wiring_of(id)].name] + totals.averages())
  }

  "After {world.ticks.with_noun("tick", "ticks")}:\n{table_text(tortoises)}"
    + "\nOn average:\n{wirings_table(world, @by_wiring(world))}"
}

// A wiring that has no tortoises is left out.
pub fn wirings_table(world: World, by_wiring: [Totals]) -> Text {
  var rows: List<List<Text>> = [["wiring", "still going"] + headings]
  for index, totals in by_wiring {
    if totals.count == 0 { continue }
    rows.push([world.wirings[index].name, "{totals.going} of {totals.count}"] + totals.averages())
  }

  table_text(rows)
}

// What some tortoises have done between them, and the state that it left them in.
pub type Totals {
  count: Int = 0,
  going: Int = 0,
  charge: Int = 0,
  distance: Int = 0,
  bumps: Int = 0,
  charging_ticks: Int = 0,
}

pub fn Summary.by_wiring(self, world: World) -> List<Totals> {
  var totals = List.filled(world.wirings.size, Totals {})
  for id, seat in world.seats { totals[world.wiring_of(id)].add(self, world, seat) }
  totals
}

fn Totals.add(edit self, summary: Summary, world: World, seat: Seat) {
  (tally, lane) = (summary.tallies[squad_of(seat)], lane_of(seat))
  charge = world.squads[squad_of(seat)].charge[lane]
  @count += 1
  @going += Int(charge > 0)
  @charge += charge
  @distance += tally.distance[lane]
  @bumps += tally.bumps[lane]
  @charging_ticks += tally.charging_ticks[lane]
}

// Leaves out what they'd done earlier. Their state is still the latest.
pub fn Totals.since(self, earlier: Totals) -> Totals {
  Totals {
    ..self,
    distance: @distance - earlier.distance,
    bumps: @bumps - earlier.bumps,
    charging_ticks: @charging_ticks - earlier.charging_ticks,
  }
}

fn Totals.averages(self) -> List<Text> {
  // The battery is rounded up, so that 0% means flat.
  percent = (100 * @charge).ceil_div(battery.full_charge * @count)
  [
    "{nearest(@distance, cell_size * @count)}",
    "{nearest(@bumps, @count)}",
    "{nearest(@charging_ticks, @count)}",
    "{percent}%",
  ]
}

fn nearest(total: Int, divisor: Int) -> Int { (total + divisor / 2) / divisor }

fn table_text(rows: [List<Text>]) -> Text {
  unicode.format_table(rows, [:left, :left, :right, :right, :right, :right])
}
