// Sorts the tortoises into flocks, and has them all sense the same instant.
import ./arena { Arena }
import ./flock { Flock, Poses, Scenery, Sight, lifetime }
import ./geometry { Area, Heading, Point, cell_size }
import ./nearby { Nearby, Run, Spot }
import ./ring { Level }
import ./rows { Mask, each_lane, lanes }

pub data Pose { at: Point, heading: Heading, lamp: Level }

// `id` is the caller's name for a tortoise, which should be a small number.
pub data Member { id: Size, uses_eyes: Bool, uses_hutch_eyes: Bool }

pub type Flocks {
  members: List<Member>,
  age: Size = 0,  // This is how many ticks ago the flocks were formed.

  // Where each member was then. It sorts them into tall strips, from left to right.
  index: Nearby,
  ids: List<Size> = [],  // There's one for each slot.
  poses: Poses,
  places: List<Size>,  // For each id, its flock's position times `lanes`, plus its lane.
  flocks: List<Flock> = [],
}

// A flock that was spread any wider would have too many lamps and walls to try.
const max_spread = 32 * cell_size

pub fn Flocks.new(arena: Arena, take members: List<Member>) -> Flocks {
  slots = members.size + lanes
  Flocks {
    index: Nearby(arena, cell_size, members.size, tallness: 3),
    places: List.filled(members.map(member => member.id + 1).max() else 0, 0),
    members,
    poses: Poses {
      x: List.filled(slots, 0),
      y: List.filled(slots, 0),
      heading: List.filled(slots, 0),
      lamp: List.filled(slots, 0),
    },
  }
}

// Call this in each tick. Since the last, nobody may have gone further than one step.
pub inline fn Flocks.sense(edit self, scenery: Scenery, pose_of: fn(Size) -> Pose) {
  is_new = @age == 0
  if is_new {
    @regroup(List.filled_by(@members.size, id => Spot {
      at: pose_of(@members[id].id).at,
      id,
      lamp: 0,
    }))
  }

  for slot, id in @ids {
    pose = pose_of(id)
    (@poses.x[slot], @poses.y[slot]) = (i32(pose.at.x), i32(pose.at.y))
    (@poses.heading[slot], @poses.lamp[slot]) = (i32(pose.heading), i32(pose.lamp))
  }

  look_around(edit @flocks, scenery, @poses, @index, is_new)
  @age = (@age + 1) % lifetime
}

fn look_around(edit flocks: [Flock], scenery: Scenery, poses: Poses, index: Nearby, is_new: Bool) {
  flocks.parallel_each((_, edit flock) => {
    if is_new { flock.survey(scenery, poses, index) }
    flock.look(scenery.arena, poses)
  })
}

// Cuts the index's spots into flocks. The old flocks are used again, to save allocating.
fn Flocks.regroup(edit self, spots: [Spot]) {
  @index.refill(spots)
  @ids.clear()
  var count = 0
  while @ids.size < spots.size {
    start = @ids.size
    var area = @index.spots[start].at.area(), uses_eyes: Mask = 0, uses_hutch_eyes: Mask = 0
    for lane, spot in @index.spots[start..].first_items(lanes) {
      area = area.joined(spot.at.area())
      if max(area.right - area.left, area.bottom - area.top) > max_spread { break }
      member = @members[spot.id]
      @ids.push(member.id)
      @places[member.id] = count * lanes + lane
      uses_eyes |= u16(member.uses_eyes) << lane
      uses_hutch_eyes |= u16(member.uses_hutch_eyes) << lane
    }

    if count == @flocks.size { @flocks.push(Flock()) }
    @flocks[count].enlist(Run { start, end: @ids.size }, uses_eyes, uses_hutch_eyes)
    count += 1
  }

  @flocks.truncate(count)
}

// Visits the ids of each two members who could meet in this tick, once, and perhaps a few more.
pub inline fn Flocks.each_encounter(self, visit: fn(Size, Size)) {
  for flock in @flocks {
    for encounter in flock.encounters {
      each_lane(
        encounter.members,
        lane => visit(@ids[flock.slots.start + lane], @ids[encounter.slot]),
      )
    }
  }
}

// Returns what a member saw in the latest `sense`.
pub inline fn Flocks.sight_of(self, id: Size) -> Sight {
  @flocks[@places[id] / lanes].sight_of(@places[id] % lanes)
}
