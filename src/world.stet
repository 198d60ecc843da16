// All the tortoises, moving together. They're held in squads by their wirings, and sense in flocks
// by where they are.
part proofs/world

import ./arena { Arena }
import ./battery { Charge, full_charge }
import ./brain { Circuit, is_push_of }
import ./carrying { are_carried, carry, places_of }
import ./changes {
  Change, are_due, are_in_time_order, are_on_map, due_after, have_sound_puts, obeys, puts_among,
}
import ./collisions { Pair, are_apart, are_seated, step_at, steps_of, stop_collisions }
import ./cuts { are_switched, fits, is_cut, switch_links }
import ./eye_pair { unlit }
import ./flock { Scenery }
import ./flocks { Flocks, Member, Pose }
import ./geometry { Point }
import ./ground { Ground }
import ./light { is_lamplit, is_lit, shines_on }
import ./nearby { Nearby }
import ./puts { Put, are_most_with_room, unblocked }
import ./rows { Lane, lanes }
import ./seating { Seat, Seating, lane_of, squad_of }
import ./shell { covers_charger, is_clear_of_walls, overlap }
import ./squad { Squad }
import ./steps { Step }
import ./tortoise { Start, Tortoise, is_one_step }
import ./wiring { Sensor, Wiring }

pub data Setup {
  arena: Arena,
  wirings: List<Wiring>,
  starts: List<Start>,
  changes: List<Change> = [],
}

// No start overlaps a wall or another start, and the changes can be made.
pub spec fn Setup.is_sound(self) -> Bool {
  are_in_time_order(@changes)
    and are_on_map(@changes, @arena)
    and have_sound_puts(@changes, @arena, @starts.size)
    and (every start in @starts { is_clear_of_walls(@arena, start.at) })
    and every a in 0..@starts.size, b in 0..@starts.size {
      a == b or not overlap(@starts[a].at, @starts[b].at)
    }
}

// A tortoise's id is its position in the setup's starts, and so in `names` and `seats`.
pub type World {
  pub readonly ticks: Size = 0,
  pub readonly wirings: List<Wiring>,
  pub readonly scenery: Scenery,
  pub readonly changes: List<Change>,    // This has them all, whether or not they've been made.
  pub readonly lamps: Nearby,            // These fixed lamps were lit in the latest tick.
  pub readonly carried: List<Put> = [],  // These puts were made just before the latest tick.
  pub readonly names: List<Text>,
  pub readonly seats: List<Seat>,
  pub readonly squads: List<Squad>,
  circuits: List<Circuit>,
  cuts: List<List<Bool>>,  // For each wiring, this says which links were cut in the latest tick.
  ground: Ground,
  flocks: Flocks,

  // These are the squads when the latest tick began, once its puts were made.
  ready: ProofOnly<List<Squad>> = proof_only([]),

  // These are scratch space, so that a tick needn't allocate.
  pairs: List<Pair> = [],
  meetings: List<Pair> = [],
}
  // No tortoise overlaps a wall or another tortoise.
  claim every squad in @squads { squad.is_well_placed(@scenery.arena) }
  claim are_apart(@squads, @seats)

  // Its parts agree with each other.
  claim are_seated(@squads, @seats)
  claim @ground.arena == @scenery.arena and @flocks.index.arena == @scenery.arena
  claim are_in_time_order(@changes) and are_on_map(@changes, @scenery.arena)
  claim have_sound_puts(@changes, @scenery.arena, @seats.size)
  claim every spot in @lamps.spots { @scenery.arena.has_point(spot.at) }
  claim @flocks.age == 0 or @flocks.lamps == @lamps
  claim @circuits.size == @wirings.size and fits(@cuts, @wirings)
  claim every index, circuit in @circuits { circuit.links == @wirings[index].links }
  claim are_wired(@squads, @circuits)
  claim @flocks.members.size == @seats.size
  claim every id, seat in @seats { @flocks.members[id].id == seat }
  claim @flocks.age == 0
    or every seat in @seats { is_one_step(@flocks.at(seat), step_at(@squads, seat).from) }

pub fn World.new(setup: Setup) -> World {
  proved require setup.is_sound()
  claim result.scenery.arena == setup.arena and result.wirings == setup.wirings
  claim result.changes == setup.changes and result.ticks == 0
  claim every spot in result.lamps.spots { setup.arena.is_center_of(:lamp, spot.at) }
  claim every links in result.cuts { not links.has(true) }
  claim result.seats.size == setup.starts.size
  claim every id, start in setup.starts {
    result.at(id) == start.at and result.wiring_of(id) == start.wiring
  }

  Setup { arena, wirings, starts, changes } = setup
  Seating { rosters, seats } = Seating(starts)
  (ground, circuits) = (Ground(arena), wirings.map(wiring => Circuit(wiring)))
  var squads = List<Squad>()
  for index, ids in rosters {
    invariant squads.size == index and are_wired(squads, circuits)
    invariant every at, squad in squads {
      squad.size == rosters[at].size and every lane, id in rosters[at] {
        squad.at(lane) == starts[id].at and squad.wiring == starts[id].wiring
      }
    }

    wiring = starts[ids[0]].wiring
    squads.push(Squad(ids.map(id => starts[id]), wirings[wiring], circuits[wiring], ground))
  }

  eyes = wirings.map(wiring => wiring.reads(:left_eye) or wiring.reads(:right_eye))
  hutch_eyes =
    wirings.map(wiring => wiring.reads(:left_hutch_eye) or wiring.reads(:right_hutch_eye))
  flocks = Flocks(arena, List.filled_by(seats.size, id => Member {
    id: seats[id],
    uses_eyes: eyes[starts[id].wiring],
    uses_hutch_eyes: hutch_eyes[starts[id].wiring],
  }))

  names = starts.map(start => start.name)
  cuts = wirings.map(wiring => List.filled(wiring.links.size, false))
  (scenery, lamps) = (Scenery(arena), light.fixed_lights(arena, :lamp, :lamp))
  World { wirings, scenery, changes, lamps, names, seats, squads, circuits, cuts, ground, flocks }
}

// These make copies, so a report that's made in every tick should read the squads.
pub fn World.tortoise(self, id: Size) -> Tortoise {
  @squads[squad_of(@seats[id])].tortoise(lane_of(@seats[id]), @names[id])
}

pub fn World.tortoises(self) -> List<Tortoise> { List.filled_by(@seats.size, id => @tortoise(id)) }

pub inline fn World.at(self, id: Size) -> Point {
  @squads[squad_of(@seats[id])].at(lane_of(@seats[id]))
}

pub fn World.charge(self, id: Size) -> Charge {
  @squads[squad_of(@seats[id])].charge[lane_of(@seats[id])]
}

pub fn World.wiring_of(self, id: Size) -> Size { @squads[squad_of(@seats[id])].wiring }

// The claims are the rules of a run. Most of their terms are defined in proofs/world.stet.
pub simd fn World.tick(edit self) {
  claim @seats == old @seats and @scenery.arena == old @scenery.arena

  // A change is made just before the tick after its own, so it never reaches back. Nothing else
  // switches a lamp or a link.
  claim @ticks == old @ticks + 1 and @changes == old @changes and @wirings == old @wirings
  claim @has_obeyed((old self).due_changes(), old self)

  // So is a put, unless there's no room for it. It changes nothing but where its own tortoise
  // stands and faces.
  claim @has_made_puts(old self, @ready)

  // No tortoise ever overlaps a wall or another tortoise.
  claim every id in 0..@seats.size { is_clear_of_walls(@scenery.arena, @at(id)) }
  claim every a in 0..@seats.size, b in 0..a { not overlap(@at(a), @at(b)) }

  // Just those steps are taken that the rule allows, and it doesn't depend on their order.
  claim every id, step in @steps_tried() { @at(id) == step.end(@scenery.arena, @steps_tried()) }

  // A battery gains charge only while its tortoise is on a charging place, where it always does
  // unless it's full.
  claim every id in 0..@seats.size {
    if covers_charger(@scenery.arena, @at(id)) {
      @charge(id) > (old self).charge(id) or @charge(id) == full_charge
    } else {
      @charge(id) <= (old self).charge(id)
    }
  }

  // Light never passes through a wall, and a lamp that's out gives none. An eye reads 0 unless,
  // before anyone stepped, there was a lit light with no wall in the way.
  claim every id in 0..@seats.size {
    (@said(id, :left_eye) == 0 and @said(id, :right_eye) == 0)
      or @had_light_at(old self, @began_at(id))
  }

  claim every id in 0..@seats.size {
    (@said(id, :left_hutch_eye) == 0 and @said(id, :right_hutch_eye) == 0)
      or is_lit(@scenery.arena, :hutch, :hutch, @began_at(id))
  }

  // The bumpers, the battery and the charging place are felt as they were before anyone stepped.
  claim every at, squad in @squads { squad.has_felt(@ready[at]) }

  // Each link's push is its weight times the average of what its source said, in the past that
  // this tick has just added to. A cut link's is 0.
  claim every at, squad in @squads { squad.has_aged_from((old @squads)[at]) }
  claim every squad in @squads {
    every index, link in @wirings[squad.wiring].links {
      is_push_of(
        link,
        is_cut(@cuts, squad.wiring, index),
        squad.brains.past,
        squad.brains.pushes[index],
      )
    }
  }

  @make_changes()
  @ready = proof_only(@squads)
  edit squads = @squads[..]
  spec arena = @scenery.arena
  spec before = squads
  sense(edit @flocks, @scenery, @lamps, squads, proof_only(@seats))
  prove every id in 0..@seats.size { @flocks.at(@seats[id]) == @began_at(id) }
  prove every id, seat in @seats {
    before[seat / lanes].actions.lamp[seat % lanes] == (old self).lamp(id)
  }

  prove every id, seat in @seats {
    @flocks.sight(seat).eyes == unlit or @had_light_at(old self, @began_at(id))
  }

  prove every id, seat in @seats {
    @flocks.sight(seat).hutch_eyes == unlit or is_lit(arena, :hutch, :hutch, @began_at(id))
  }

  @flocks.list_encounters(edit @pairs)
  plan_all(edit squads, @circuits, @cuts, @scenery.arena, @ground, @flocks)
  spec planned = squads
  prove every seat in @seats { step_at(planned, seat).from == step_at(before, seat).from }
  stop_collisions(edit squads, @pairs, edit @meetings, proof_only(arena), proof_only(@seats))
  spec bumped = squads
  move_all(edit squads, proof_only(arena))
  @ticks += 1

  prove every seat in @seats {
    squads[seat / lanes].has_passed_on(seat % lanes, @flocks.sight(seat))
  }

  spec tried = steps_of(planned, @seats)
  prove every seat in @seats {
    step_at(squads, seat).to == step_at(planned, seat).to
      and step_at(squads, seat).from == step_at(planned, seat).end(arena, tried)
  }

  prove are_apart(squads, @seats) by {
    prove every a in @seats, b in @seats {
      a == b or not overlap(step_at(squads, a).from, step_at(squads, b).from)
    } by {
      steps.shells_stay_apart(arena, tried, step_at(planned, a), step_at(planned, b))
    }
  }
}

// Returns the changes that the next tick will begin with.
pub fn World.due_changes(self) -> [Change] {
  claim are_due(result, @changes, @ticks)

  due_after(@changes, @ticks)
}

fn World.make_changes(edit self) {
  claim @has_obeyed((old self).due_changes(), old self) and @has_made_puts(old self, @squads)

  due = due_after(@changes, @ticks)
  if due.any(change => change.act is :switch(:lamp(_), _)) {
    @lamps = light.lights_at(@scenery.arena, light.lit_after(@lamps, due), :lamp)
    @flocks.disband()
  }

  switch_links(edit @cuts, @wirings, due)
  if due.any(change => change.act is :put(_)) { @make_puts() } else { @carried.clear() }
}

fn World.make_puts(edit self) {
  claim @has_made_puts(old self, @squads)

  asked = puts_among(@due_changes())
  @carried = unblocked(asked, List.filled_by(@seats.size, id => @at(id)))
  carry(edit @squads, @seats, @carried, @scenery.arena)
  @flocks.disband()
}

inline fn sense(
  edit flocks: Flocks,
  scenery: Scenery,
  lamps: Nearby,
  squads: [Squad],
  seats: ProofOnly<List<Seat>>,
) {
  proved require flocks.index.arena == scenery.arena, are_seated(squads, seats)
  proved require flocks.members.size == seats.size,
    every id, seat in seats { flocks.members[id].id == seat }
  proved require every squad in squads { squad.is_well_placed(scenery.arena) }
  proved require flocks.age == 0
    or every seat in seats { is_one_step(flocks.at(seat), step_at(squads, seat).from) }
  proved require flocks.age == 0 or flocks.lamps == lamps
  claim flocks.index.arena == scenery.arena and flocks.lamps == lamps and flocks.has_sensed()
  claim every seat in seats { flocks.at(seat) == step_at(squads, seat).from }
  claim every seat in seats {
    flocks.sight(seat).eyes == unlit
      or is_lamplit(scenery.arena, lamps, flocks.at(seat))
      or any other in seats {
        squads[other / lanes].actions.lamp[other % lanes] > 0
          and shines_on(scenery.arena, flocks.at(other), :tortoise, flocks.at(seat))
      }
  }

  claim every seat in seats {
    flocks.sight(seat).hutch_eyes == unlit or is_lit(scenery.arena, :hutch, :hutch, flocks.at(seat))
  }

  prove every seat in seats { scenery.arena.has_point(step_at(squads, seat).from) } by {
    shell.edge_is_far(scenery.arena, step_at(squads, seat).from)
  }

  flocks.sense(scenery, lamps, seat => pose_of(squads[squad_of(seat)], lane_of(seat)))
}

inline fn pose_of(squad: Squad, lane: Lane) -> Pose {
  Pose { at: squad.at(lane), heading: squad.heading[lane], lamp: squad.actions.lamp[lane] }
}

fn plan_all(
  edit squads: [Squad],
  circuits: [Circuit],
  cuts: [List<Bool>],
  arena: Arena,
  ground: Ground,
  flocks: Flocks,
) {
  proved require ground.arena == arena, are_wired(squads, circuits)
  proved require every squad in squads { squad.is_well_placed(arena) }
  claim every index, squad in squads {
    is_plan_of(squad, (old squads)[index], index, cuts, arena, flocks)
  }

  squads.parallel_each(
    (index, edit squad) => plan_one(edit squad, index, circuits, cuts, arena, ground, flocks)
  )
}

inline fn plan_one(
  edit squad: Squad,
  index: Size,
  circuits: [Circuit],
  cuts: [List<Bool>],
  arena: Arena,
  ground: Ground,
  flocks: Flocks,
) {
  proved require ground.arena == arena,
    circuits.get(squad.wiring) == squad.brains.circuit,
    squad.is_well_placed(arena)
  claim is_plan_of(squad, old squad, index, cuts, arena, flocks)

  for lane in 0..squad.size { squad.see(lane, flocks.sight_of(index * lanes + lane)) }

  squad.plan(circuits[squad.wiring], cuts[squad.wiring], arena, ground)
}

inline fn move_all(edit squads: [Squad], arena: ProofOnly<Arena>) {
  proved require every squad in squads {
    squad.is_well_placed(arena) and squad.is_well_aimed(arena)
  }

  claim every squad in squads { squad.is_well_placed(arena) }
  claim every index, squad in squads { squad.has_moved_from((old squads)[index]) }

  for edit squad in squads { squad.move() }
}
