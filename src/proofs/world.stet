// The terms that the world's claims are written in.
part of world

spec fn are_wired(squads: [Squad], circuits: [Circuit]) -> Bool {
  every squad in squads { circuits.get(squad.wiring) == squad.brains.circuit }
}

spec fn World.squad(self, id: Int) -> Squad {
  require 0 <= id < @seats.size

  @squads[@seats[id] / lanes]
}

spec fn World.lamp(self, id: Int) -> Int {
  require 0 <= id < @seats.size

  @squad(id).actions.lamp[@seats[id] % lanes]
}

// Where a tortoise stood when the latest tick began, once its puts were made.
spec fn World.began_at(self, id: Int) -> Point {
  require 0 <= id < @seats.size

  step_at(@ready, @seats[id]).from
}

// What a sensor told a tortoise's links in the latest tick.
spec fn World.said(self, id: Int, sensor: Sensor) -> Int {
  require 0 <= id < @seats.size

  @squad(id).said(sensor, @seats[id] % lanes)
}

// Whether, as the latest tick began, a lit lamp was in reach of a place with no wall between them.
spec fn World.had_light_at(self, before: World, at: Point) -> Bool {
  require @seats == before.seats

  is_lamplit(@scenery.arena, @lamps, at) or any id in 0..@seats.size {
    before.lamp(id) > 0 and shines_on(@scenery.arena, @began_at(id), :tortoise, at)
  }
}

// Whether the puts that were made are the most of those that were due that had room, and left
// the squads as in `ready`.
spec fn World.has_made_puts(self, before: World, ready: [Squad]) -> Bool {
  are_most_with_room(@carried, puts_among(before.due_changes()), places_of(before.squads, @seats))
    and are_carried(ready, before.squads, @seats, @carried)
    and every squad in ready { squad.is_well_placed(@scenery.arena) }
}

// Whether each lamp and link is as some changes left it, or else as it was before them.
spec fn World.has_obeyed(self, due: [Change], before: World) -> Bool {
  (every at: Point {
    obeys(due, :lamp(at), before.lamps.has_spot_at(at), @lamps.has_spot_at(at))
  }) and are_switched(@cuts, before.cuts, @wirings, due)
}

// The steps that were tried in the tick that led here.
spec fn World.steps_tried(self) -> [Step] {
  @seats.map(seat => Step { from: step_at(@ready, seat).from, to: step_at(@squads, seat).to })
}

// Whether a squad has been told what the flocks saw, and has planned its steps.
spec fn is_plan_of(
  squad: Squad,
  before: Squad,
  index: Int,
  cuts: [List<Bool>],
  arena: Arena,
  flocks: Flocks,
) -> Bool {
  squad.is_well_placed(arena)
    and squad.is_well_aimed(arena)
    and squad.has_planned(arena)
    and squad.has_aged_from(before)
    and squad.has_felt(before)
    and cuts.get(squad.wiring) == squad.brains.is_cut
    and squad.x == before.x
    and squad.y == before.y
    and squad.charge == before.charge
    and every lane in 0..squad.size {
      squad.has_passed_on(lane, flocks.sight(index * lanes + lane))
    }
}
