// All the tortoises, moving together. They're held in squads by their wirings, and sense in flocks
// by where they are.
import ./arena { Arena }
import ./battery { Charge, full_charge }
import ./brain { Circuit, is_push_of }
import ./flock { Scenery }
import ./flocks { Flocks, Member, Pose }
import ./geometry { Point }
import ./ground { Ground }
import ./rows { Lane, has_lane, lanes }
import ./seating { Seat, Seating, lane_of, squad_of }
import ./shell { covers_charger, is_clear_of_walls }
import ./squad { Squad }
import ./tortoise { Start, Tortoise }
import ./wiring { Wiring }

// No start may overlap another.
pub data Setup { arena: Arena, wirings: List<Wiring>, starts: List<Start> }

pub spec fn Setup.is_sound(self) -> Bool {
  every start in @starts { is_clear_of_walls(@arena, start.at) }
}

// A tortoise's id is its position in the setup's starts, and so in `names` and `seats`.
pub type World {
  pub readonly ticks: Size = 0,
  pub readonly wirings: List<Wiring>,
  pub readonly scenery: Scenery,
  pub readonly names: List<Text>,
  pub readonly seats: List<Seat>,
  pub readonly squads: List<Squad>,
  circuits: List<Circuit>,
  ground: Ground,
  flocks: Flocks,
  meetings: List<(Seat, Seat)> = [],  // This is scratch space, so that a tick needn't allocate.
}
  claim every seat in @seats { squad_of(seat) < @squads.size }
  claim @ground.arena == @scenery.arena
  claim every squad in @squads { squad.is_well_placed(@scenery.arena) }
  claim @circuits.size == @wirings.size
  claim every index, circuit in @circuits { circuit.links == @wirings[index].links }
  claim are_wired(@squads, @circuits)

spec fn are_wired(squads: [Squad], circuits: [Circuit]) -> Bool {
  every squad in squads { circuits.get(squad.wiring) == squad.brains.circuit }
}

pub fn World.new(setup: Setup) -> World {
  proved require setup.is_sound()
  claim result.scenery.arena == setup.arena

  Setup { arena, wirings, starts } = setup
  Seating { rosters, seats } = Seating(starts)
  (ground, circuits) = (Ground(arena), wirings.map(wiring => Circuit(wiring)))
  var squads = List<Squad>(), members = List<Member>()
  for index, ids in rosters {
    invariant squads.size == index and are_wired(squads, circuits)
    invariant every squad in squads { squad.is_well_placed(arena) }

    wiring = starts[ids[0]].wiring
    uses_eyes = wirings[wiring].reads(:left_eye) or wirings[wiring].reads(:right_eye)
    uses_hutch_eyes =
      wirings[wiring].reads(:left_hutch_eye) or wirings[wiring].reads(:right_hutch_eye)
    for id in ids {
      members.push(Member { id: seats[id], uses_eyes, uses_hutch_eyes })
    }

    squads.push(Squad(ids.map(id => starts[id]), wirings[wiring], circuits[wiring], ground))
  }

  names = starts.map(start => start.name)
  flocks = Flocks(arena, members)
  World { wirings, scenery: Scenery(arena), names, seats, squads, circuits, ground, flocks }
}

// These make copies, so a report that's made in every tick should read the squads.
pub fn World.tortoise(self, id: Size) -> Tortoise {
  @squads[squad_of(@seats[id])].tortoise(lane_of(@seats[id]), @names[id])
}

pub fn World.tortoises(self) -> List<Tortoise> { List.filled_by(@seats.size, id => @tortoise(id)) }

pub inline fn World.at(self, id: Size) -> Point {
  @squads[squad_of(@seats[id])].at(lane_of(@seats[id]))
}

pub fn World.charge(self, id: Size) -> Charge {
  @squads[squad_of(@seats[id])].charge[lane_of(@seats[id])]
}

pub fn World.wiring_of(self, id: Size) -> Size { @squads[squad_of(@seats[id])].wiring }

pub simd fn World.tick(edit self) {
  claim @seats == old @seats and @scenery.arena == old @scenery.arena

  // No tortoise is ever in a wall.
  claim every id in 0..@seats.size { is_clear_of_walls(@scenery.arena, @at(id)) }

  // A battery gains charge only while its tortoise is on a charging place, where it always does
  // unless it's full.
  claim every id in 0..@seats.size {
    if covers_charger(@scenery.arena, @at(id)) {
      @charge(id) > (old self).charge(id) or @charge(id) == full_charge
    } else {
      @charge(id) <= (old self).charge(id)
    }
  }

  // Each link's push is its weight times the average of what its source said.
  claim every squad in @squads {
    every index, link in @wirings[squad.wiring].links {
      is_push_of(link, squad.brains.past, squad.brains.pushes[index])
    }
  }

  edit squads = @squads[..]
  @flocks.sense(@scenery, seat => pose_of(squads[squad_of(seat)], lane_of(seat)))
  plan_all(edit squads, @circuits, @scenery.arena, @ground, @flocks)
  stop_collisions(edit squads, @flocks, edit @meetings)
  move_all(edit squads, proof_only(@scenery.arena))
  @ticks += 1
}

fn plan_all(
  edit squads: [Squad],
  circuits: [Circuit],
  arena: Arena,
  ground: Ground,
  flocks: Flocks,
) {
  proved require ground.arena == arena, are_wired(squads, circuits)
  claim are_wired(squads, circuits)
  proved require every squad in squads { squad.is_well_placed(arena) }
  claim every squad in squads { squad.is_well_placed(arena) and squad.is_well_aimed(arena) }
  claim every index, squad in squads { squad.charge == (old squads)[index].charge }

  squads.parallel_each((index, edit squad) => {
    for lane in 0..squad.size { squad.see(lane, flocks.sight_of(index * lanes + lane)) }
    squad.plan(circuits[squad.wiring], arena, ground)
  })
}

inline fn move_all(edit squads: [Squad], arena: ProofOnly<Arena>) {
  proved require every squad in squads {
    squad.is_well_placed(arena) and squad.is_well_aimed(arena)
  }

  claim every squad in squads { squad.is_well_placed(arena) }
  claim every index, squad in squads { squad.has_moved_from((old squads)[index]) }

  for edit squad in squads { squad.move() }
}

inline fn pose_of(squad: Squad, lane: Lane) -> Pose {
  Pose { at: squad.at(lane), heading: squad.heading[lane], lamp: squad.actions.lamp[lane] }
}

// A step may not end where another tortoise stands. If two of the steps that are left would meet,
// both are stopped, so that neither is favored.
fn stop_collisions(edit squads: [Squad], flocks: Flocks, edit meetings: List<(Seat, Seat)>) {
  claim every index, squad in squads { squad.is_only_bumped((old squads)[index]) }

  meetings.clear()
  flocks.each_encounter((a, b) => {
    invariant every index, squad in squads { squad.is_only_bumped((old squads)[index]) }

    (at_a, at_b) = (squads[squad_of(a)].at(lane_of(a)), squads[squad_of(b)].at(lane_of(b)))
    (goal_a, goal_b) = (goal_of(squads, a), goal_of(squads, b))
    if goal_a.is_within(shell.diameter, at_b) { bump(edit squads, a, at_b) }
    if goal_b.is_within(shell.diameter, at_a) { bump(edit squads, b, at_a) }
    if goal_a.is_within(shell.diameter, goal_b) { meetings.push((a, b)) }
  })

  meetings.retain(((a, b)) => is_stepping(squads, a) & is_stepping(squads, b))
  for (a, b) in meetings {
    invariant every index, squad in squads { squad.is_only_bumped((old squads)[index]) }

    bump(edit squads, a, goal_of(squads, b))
    bump(edit squads, b, goal_of(squads, a))
  }
}

inline fn goal_of(squads: [Squad], seat: Seat) -> Point {
  squads[squad_of(seat)].goal(lane_of(seat))
}

inline fn is_stepping(squads: [Squad], seat: Seat) -> Bool {
  has_lane(squads[squad_of(seat)].stepping(), lane_of(seat))
}

inline fn bump(edit squads: [Squad], seat: Seat, other: Point) {
  claim every index, squad in squads { squad.is_only_bumped((old squads)[index]) }

  edit squad = squads[squad_of(seat)]
  squad.bump(lane_of(seat), squad.at(lane_of(seat)).offset_to(other))
}
