// Sorts the tortoises into flocks, and has them all sense the same instant.
part proofs/flocks

import ./arena { Arena }
import ./encounters { Encounter, are_encounters, could_meet }
import ./eye_pair { unlit }
import ./flock { Flock, Scenery, drift, lifetime }
import ./geometry { Heading, Point, cell_size }
import ./light { is_lamplit, is_lit, shines_on }
import ./nearby { Nearby, Run, Spot, have_own_ids }
import ./poses { Poses }
import ./ring { Level, full_level }
import ./rows { Lanes, Mask, has_lane, lanes }
import ./sight { Sight }
import ./tortoise { is_one_step }

pub data Pose { at: Point, heading: Heading, lamp: Level }

// `id` is the caller's name for a tortoise, which should be a small number.
pub data Member { id: Size, uses_eyes: Bool, uses_hutch_eyes: Bool }

pub type Flocks {
  pub readonly members: List<Member>,
  pub readonly age: Size = 0,  // This is how many ticks ago the flocks were formed.

  // Where each member was then. It sorts them into tall strips, from left to right.
  pub readonly index: Nearby,
  ids: List<Size> = [],  // There's one for each slot.
  poses: Poses,
  places: List<Size>,  // For each id, its flock's position times `lanes`, plus its lane.
  flocks: List<Flock> = [],
  pub readonly lamps: ProofOnly<Nearby?> = proof_only(none),  // Those that were lit then.
}
  claim are_distinct(@members)
  claim @age < lifetime
  claim @poses.x.size == @members.size + lanes
    and @poses.y.size == @poses.x.size
    and @poses.lamp.size == @poses.x.size
  claim if @age > 0 {
    @is_formed()
      and @poses.are_near(@index, (@age - 1) * full_level)
      and @lamps is some(lamps)
      and every flock in @flocks { flock.is_surveyed(@index.arena, lamps, @index) }
  }

pub spec fn are_distinct(members: [Member]) -> Bool {
  every later in 0..members.size, earlier in 0..later { members[earlier].id != members[later].id }
}

// Whether each member has a slot, and each slot is in the flock that `places` says.
spec fn Flocks.is_formed(self) -> Bool {
  @ids.size == @members.size
    and @index.spots.size == @ids.size
    and (every flock in @flocks { flock.fits(@ids.size) })
    and (every member in @members { @ids.has(member.id) })
    and (every id in @ids { is_member(@members, id) })
    and every slot, id in @ids { slot_of(@places, @flocks, id) == slot }
}

pub spec fn is_member(members: [Member], id: Int) -> Bool {
  any member in members { member.id == id }
}

// This is -1 for an id that no flock has.
spec fn slot_of(places: [Size], flocks: [Flock], id: Int) -> Int {
  place = places.get(id) else return -1
  flock = flocks.get(place / lanes) else return -1
  if place % lanes < flock.size() { flock.slots.start + place % lanes } else { -1 }
}

// Where a member was in the latest `sense`, and what it saw.
pub spec fn Flocks.at(self, id: Int) -> Point { @poses.at(slot_of(@places, @flocks, id)) }

pub spec fn Flocks.lamp(self, id: Int) -> Int {
  @poses.lamp.get(slot_of(@places, @flocks, id)) else 0
}

pub spec fn Flocks.sight(self, id: Int) -> Sight {
  place = @places.get(id) else 0
  flock = @flocks.get(place / lanes) else return Sight { eyes: unlit, hutch_eyes: unlit }
  Sight { eyes: flock.eyes[place % lanes], hutch_eyes: flock.hutch_eyes[place % lanes] }
}

// Whether a member's eyes read 0, unless something shines on it.
pub spec fn Flocks.has_seen_fairly(self, arena: Arena, lamps: Nearby, id: Int) -> Bool {
  (@sight(id).eyes == unlit or is_lamplit(arena, lamps, @at(id)) or @shine_on(arena, @at(id)))
    and (@sight(id).hutch_eyes == unlit or is_lit(arena, :hutch, :hutch, @at(id)))
}

pub spec fn Flocks.shine_on(self, arena: Arena, at: Point) -> Bool {
  any member in @members {
    @lamp(member.id) > 0 and shines_on(arena, @at(member.id), :tortoise, at)
  }
}

pub spec fn Flocks.has_sensed(self) -> Bool {
  @is_formed() and every flock in @flocks {
    are_encounters(flock.encounters, flock.slots, @poses, @ids.size)
  }
}

// A flock that was spread any wider would have too many lamps and walls to try.
const max_spread = 32 * cell_size

pub fn Flocks.new(arena: Arena, take members: List<Member>) -> Flocks {
  proved require are_distinct(members)
  claim result.members == members and result.age == 0 and result.index.arena == arena

  slots = members.size + lanes
  Flocks {
    index: Nearby(arena, cell_size, members.size, tallness: 3),
    places: List.filled(members.map(member => member.id + 1).max() else 0, 0),
    members,
    poses: Poses {
      x: List.filled(slots, 0),
      y: List.filled(slots, 0),
      heading: List.filled(slots, 0),
      lamp: List.filled(slots, 0),
    },
  }
}

// Has the next `sense` form new flocks, which note the lamps afresh.
pub fn Flocks.disband(edit self) { @age = 0 }

// Call this in each tick. Since the last, nobody may have gone further than one step, and the same
// lamps have to be lit unless the flocks were disbanded.
pub inline fn Flocks.sense(edit self, scenery: Scenery, lamps: Nearby, pose_of: fn(Size) -> Pose) {
  proved require scenery.arena == @index.arena, @age == 0 or @lamps == lamps
  proved require every member in @members {
    scenery.arena.has_point(pose_of(member.id).at)
      and (@age == 0 or is_one_step(@at(member.id), pose_of(member.id).at))
  }

  claim @index.arena == scenery.arena and @lamps == lamps and @has_sensed()
  claim every member in @members {
    @at(member.id) == pose_of(member.id).at and @lamp(member.id) == pose_of(member.id).lamp
  }

  claim every member in @members { @has_seen_fairly(scenery.arena, lamps, member.id) }

  is_new = @age == 0
  if is_new {
    @regroup(List.filled_by(@members.size, id => Spot { at: pose_of(@members[id].id).at, id }))
  }

  prove every slot, id in @ids {
    (pose_of(id).at.x - @index.spots[slot].at.x).abs() <= @age * full_level
      and (pose_of(id).at.y - @index.spots[slot].at.y).abs() <= @age * full_level
  }

  spec grouped = @flocks
  note_poses(edit @poses, @ids, pose_of)
  prove @poses.are_near(@index, @age * full_level)
  look_around(edit @flocks, scenery, lamps, @poses, @index, is_new)
  prove every id: Int {
    slot_of(@places, @flocks, id) == slot_of(@places, grouped, id)
  }

  (@age, @lamps) = ((@age + 1) % lifetime, proof_only(lamps))
  proof sights_are_fair(self, scenery.arena, lamps)
}

inline fn note_poses(edit poses: Poses, ids: [Size], pose_of: fn(Size) -> Pose) {
  claim every slot, id in ids {
    poses.at(slot) == pose_of(id).at and poses.lamp.get(slot) == pose_of(id).lamp
  }

  for slot, id in ids {
    pose = pose_of(id)
    (poses.x[slot], poses.y[slot]) = (i32(pose.at.x), i32(pose.at.y))
    (poses.heading[slot], poses.lamp[slot]) = (i32(pose.heading), i32(pose.lamp))
  }
}

fn look_around(
  edit flocks: [Flock],
  scenery: Scenery,
  lamps: Nearby,
  poses: Poses,
  index: Nearby,
  is_new: Bool,
) {
  proved require poses.are_near(index, drift), not is_new or poses.are_near(index, 0)
  proved require every flock in flocks {
    if is_new {
      flock.fits(index.spots.size)
    } else {
      flock.is_surveyed(scenery.arena, lamps, index)
    }
  }

  claim every at, flock in flocks {
    flock.slots == (old flocks)[at].slots
      and flock.is_surveyed(scenery.arena, lamps, index)
      and flock.has_seen_fairly(scenery.arena, lamps, poses, index.spots.size)
      and are_encounters(flock.encounters, flock.slots, poses, index.spots.size)
  }

  flocks.parallel_each((_, edit flock) => flock.sense(scenery, lamps, poses, index, is_new))
}

// Cuts the index's spots into flocks. The old flocks are used again, to save allocating.
fn Flocks.regroup(edit self, spots: [Spot]) {
  proved require @age == 0, spots.size == @members.size
  proved require every id, spot in spots { spot.id == id and @index.arena.has_point(spot.at) }
  claim @is_formed() and @index.arena == old @index.arena
  claim every slot, spot in @index.spots {
    spots.get(spot.id) == spot and @ids[slot] == @members[spot.id].id
  }

  @index.refill(spots)
  prove have_own_ids(@index.spots) and every spot in @index.spots { spots.get(spot.id) == spot }
  @ids.clear()
  for spot in @index.spots { @ids.push(@members[spot.id].id) }
  prove every slot, spot in @index.spots { @ids[slot] == @members[spot.id].id }

  var count: Size = 0, start: Size = 0
  while start < spots.size {
    invariant every flock in @flocks[..count] { flock.fits(start) }
    invariant every slot in 0..start { slot_of(@places, @flocks[..count], @ids[slot]) == slot }

    end = start + flock_size(@index.spots[start..])
    spec before = @places
    var uses_eyes: Mask = 0, uses_hutch_eyes: Mask = 0
    for slot in start..end {
      invariant every i in 0..start { @places.get(@ids[i]) == before.get(@ids[i]) }
      invariant every i in start..slot { @places.get(@ids[i]) == count * lanes + i - start }

      (member, lane) = (@members[@index.spots[slot].id], slot - start)
      @places[member.id] = count * lanes + lane
      uses_eyes |= u16(member.uses_eyes) << lane
      uses_hutch_eyes |= u16(member.uses_hutch_eyes) << lane
    }

    if count == @flocks.size { @flocks.push(Flock()) }
    @flocks[count].enlist(Run { start, end }, uses_eyes, uses_hutch_eyes)
    (count, start) = (count + 1, end)
  }

  @flocks.truncate(count)
}

// Returns how many of the first spots can be in one flock.
fn flock_size(spots: [Spot]) -> Size {
  claim result <= min(spots.size, lanes)

  var area = spots[0].at.area()
  for lane, spot in spots.first_items(lanes) {
    area = area.joined(spot.at.area())
    if max(area.right - area.left, area.bottom - area.top) > max_spread { return lane }
  }

  min(spots.size, lanes)
}

// Lists the ids of each two members who could meet in this tick, once, and perhaps a few more.
pub fn Flocks.list_encounters(self, edit pairs: List<(Size, Size)>) {
  proved require @has_sensed()
  claim every (a, b) in pairs { a != b and is_member(@members, a) and is_member(@members, b) }
  claim every a in @members, b in @members {
    if a.id != b.id and could_meet(@at(a.id), @at(b.id)) {
      pairs.has((a.id, b.id)) or pairs.has((b.id, a.id))
    }
  }

  pairs.clear()
  for done, flock in @flocks {
    invariant every earlier in @flocks[..done] {
      has_pairs(pairs, @ids, earlier.slots, earlier.encounters)
    }

    add_pairs(edit pairs, @ids, flock.slots, flock.encounters)
  }

  prove every later in 0..@ids.size, earlier in 0..later {
    if could_meet(@poses.at(earlier), @poses.at(later)) { pairs.has((@ids[earlier], @ids[later])) }
  } by {
    place = @places[@ids[earlier]]
    flock = @flocks[place / lanes]
    prove flock.slots.start + place % lanes == earlier
    prove any each in flock.encounters {
      each.slot == later and has_lane(each.members, place % lanes)
    }
  }

  prove every a: Point, b: Point { could_meet(a, b) == could_meet(b, a) }
}

spec fn are_slot_pairs(pairs: [(Size, Size)], ids: [Size]) -> Bool {
  every (a, b) in pairs {
    any later in 0..ids.size, earlier in 0..later { a == ids[earlier] and b == ids[later] }
  }
}

spec fn has_pairs(pairs: [(Size, Size)], ids: [Size], slots: Run, encounters: [Encounter]) -> Bool {
  every each in encounters, lane in 0..lanes {
    if has_lane(each.members, lane) { has_pair(pairs, ids, slots.start + lane, each.slot) }
  }
}

spec fn has_pair(pairs: [(Size, Size)], ids: [Size], a: Int, b: Int) -> Bool {
  ids.get(a) is some(first) and ids.get(b) is some(second) and pairs.has((first, second))
}

inline fn add_pairs(
  edit pairs: List<(Size, Size)>,
  ids: [Size],
  slots: Run,
  encounters: [Encounter],
) {
  proved require are_slot_pairs(pairs, ids),
    every each in encounters { each.is_sound(slots, ids.size) }
  claim are_slot_pairs(pairs, ids) and has_pairs(pairs, ids, slots, encounters)
  claim every pair in old pairs { pairs.has(pair) }

  for done, encounter in encounters {
    for lane in Lanes(encounter.members) {
      invariant are_slot_pairs(pairs, ids) and has_pairs(pairs, ids, slots, encounters[..done])
      invariant every k in 0..lanes {
        if has_lane(encounter.members, k) {
          _rest.has(k) or has_pair(pairs, ids, slots.start + k, encounter.slot)
        } else {
          not _rest.has(k)
        }
      }

      pairs.push((ids[slots.start + lane], ids[encounter.slot]))
    }
  }
}

// Returns what a member saw in the latest `sense`.
pub inline fn Flocks.sight_of(self, id: Size) -> Sight {
  claim result == @sight(id)

  @flocks[@places[id] / lanes].sight_of(@places[id] % lanes)
}
