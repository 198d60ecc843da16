import sim
import ./geometry { Coordinates, cell_size, square_center }
import ./helpers { any_arena, any_point, arena_of }
import ./nearby { spots_at }
import ./rows { has_lane }

// Returns the viewers that see each lamp.
fn look(arena: Arena, lamps: [Point], points: [Point]) -> Map<Point, Mask> {
  var lights = Nearby(arena, cell_size, lamps.size), area = points[0].area()
  lights.refill(spots_at(lamps))
  for at in points { area = area.joined(at.area()) }

  var x: Coordinates = [0; lanes], y: Coordinates = [0; lanes]
  for k in 0..lanes {
    (x[k], y[k]) = (i32(points[k % points.size].x), i32(points[k % points.size].y))
  }

  var scene = Scene(), seen = Map<Point, Mask>()
  scene.survey(area, lights, 100 * cell_size, Walls(arena), points.size)
  scene.each_seen(arena, Viewers(x, y), all_lanes, 100 * cell_size, (lamp, by) => {
    seen[lamp.at()] = by
  })

  seen
}

test "a pillar shades some viewers, including one whose ray only meets its corner" {
  lamp = square_center(0, 0)
  points = [square_center(2, 0), square_center(0, 2), square_center(1, 2), square_center(2, 2)]
  seen = look(arena_of(["...", "#..", "..."]), [lamp], points)
  expect seen.get(lamp) is some(by) and (by & 0b1111) == 0b0001
}

fn any_open_point(arena: Arena) -> Point {
  loop {
    at = any_point(arena)
    if not arena.is_wall(at.column(), at.row()) { return at }
  }
}

test "a viewer sees just what the walk does" (width: u8, height: u8, few: Bool) {
  arena =
    any_arena(4 + width % 56, 4 + height % 40, walls: if few { 2 } else { sim.one_of([20, 40]) })
  for _ in 0..4 {
    lamps = List.filled_by(Sim.below(40), _ => any_open_point(arena))
    points = List.filled_by(sim.one_of([1, 2, 16]), _ => any_open_point(arena))
    seen = look(arena, lamps, points)
    for lane, at in points {
      for lamp in lamps {
        expect has_lane(seen.get(lamp) else 0, lane) == shadow.is_clear(arena, at, lamp)
      }
    }
  }
}
