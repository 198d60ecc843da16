import sim
import ./encounters { safe_distance }
import ./eye_pair { EyePair, pair_of }
import ./geometry { full_circle, step_along }
import ./helpers { any_arena, any_point }
import ./light { Eyes, Glow }
import ./nearby { spots_at }
import ./sight { Sight }

fn any_pose(arena: Arena) -> Pose {
  loop {
    at = any_point(arena)
    if arena.is_wall(at.column(), at.row()) { continue }
    heading = sim.one_of([Sim.below(full_circle), Sim.below(8) * full_circle / 8])
    return Pose { at, heading, lamp: i32(sim.one_of([0, 1, 1000, Sim.below(1001)])) }
  }
}

fn levels_of(eyes: Eyes) -> EyePair { pair_of(eyes.levels().0, eyes.levels().1) }

// `lit` has a spot for each of `everyone`.
fn plain_sight(
  scenery: Scenery,
  lamps: Nearby,
  lit: Nearby,
  everyone: [Pose],
  pose: Pose,
) -> Sight {
  var eyes = Eyes(pose.at, pose.heading), hutch_eyes = Eyes(pose.at, pose.heading)
  eyes.gather(scenery.arena, lamps, :lamp, _ => full_level)
  eyes.gather(scenery.arena, lit, :tortoise, id => everyone[id].lamp)
  hutch_eyes.gather(scenery.arena, scenery.hutches, :hutch, _ => full_level)
  Sight { eyes: levels_of(eyes), hutch_eyes: levels_of(hutch_eyes) }
}

// Everyone keeps to one heading at top speed, which strains what a flock noted at its start.
fn stepped(arena: Arena, pose: Pose) -> Pose {
  step = step_along(pose.heading, 1000)
  (x, y) = (pose.at.x + step.x, pose.at.y + step.y)
  if x < 0 or y < 0 or arena.is_wall(x / cell_size, y / cell_size) { return pose }
  Pose { ..pose, at: Point { x, y } }
}

test "each eye reads just what the plain one does" (width: u8, height: u8, count: u8) {
  set_time_limit(120s)
  (walls, lights) = (sim.one_of([0, 2, 20]), sim.one_of([3, 10, 50]))
  arena = any_arena(4 + width % 80, 4 + height % 40, walls, lights)
  (scenery, lamps) = (Scenery(arena), light.fixed_lights(arena, :lamp, :lamp))
  var poses = List.filled_by(count % 70, _ => any_pose(arena))
  members = List.filled_by(poses.size, id => Member {
    id,
    uses_eyes: Sim.below(4) > 0,
    uses_hutch_eyes: Sim.below(4) == 0,
  })

  var flocks = Flocks(arena, members), lit = Nearby(arena, Glow.tortoise.reach, poses.size)
  for tick in 0..=lifetime {
    flocks.sense(scenery, lamps, id => poses[id])
    if tick is 0 | 1 or tick >= lifetime - 1 {
      lit.refill(spots_at(poses.map(pose => pose.at)))
      for id, pose in poses {
        (sight, expected) = (flocks.sight_of(id), plain_sight(scenery, lamps, lit, poses, pose))
        expect sight.eyes == expected.eyes or not members[id].uses_eyes
        expect sight.hutch_eyes == expected.hutch_eyes or not members[id].uses_hutch_eyes
      }
    }

    poses = poses.map(pose => stepped(arena, pose))
  }
}

test "each two who could meet are an encounter, just once" (width: u8, height: u8, count: u8) {
  arena = any_arena(2 + width % 60, 2 + height % 20, walls: 0)
  (scenery, lamps) = (Scenery(arena), light.fixed_lights(arena, :lamp, :lamp))
  var poses = List.filled_by(count % 70, _ => any_pose(arena))
  var flocks = Flocks(arena, List.filled_by(poses.size, id => Member {
    id,
    uses_eyes: false,
    uses_hutch_eyes: false,
  }))

  for _ in 0..=lifetime {
    flocks.sense(scenery, lamps, id => poses[id])
    var found = List<(Int, Int)>(), expected = List<(Int, Int)>()
    var pairs = List<(Size, Size)>()
    flocks.list_encounters(edit pairs)
    for (a, b) in pairs {
      if poses[a].at.is_within(safe_distance, poses[b].at) { found.push((min(a, b), max(a, b))) }
    }

    for a in 0..poses.size {
      for b in a + 1..poses.size {
        if poses[a].at.is_within(safe_distance, poses[b].at) { expected.push((a, b)) }
      }
    }

    expect found.sorted() == expected
    poses = poses.map(pose => stepped(arena, pose))
  }
}
