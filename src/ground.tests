import sim
import ./geometry { Point }
import ./helpers { any_arena }
import ./rows { has_lane }
import ./shell

// This favors the places where a shell just touches a square's edge or its middle.
fn any_coordinate(squares: Int) -> i32 {
  near = sim.one_of([0, radius, half - radius, half, half + radius, -radius, Sim.below(cell_size)])
  i32(Sim.below(squares) * cell_size + (near + Sim.below(5) - 2).floor_mod(cell_size))
}

test "a row of shells touches what each would by itself" (width: u8, height: u8) {
  arena = any_arena(1 + width % 6, 1 + height % 6, lights: 400)
  ground = Ground(arena)
  for _ in 0..10 {
    var xs: Coordinates = [0; lanes], ys: Coordinates = [0; lanes]
    for k in 0..lanes {
      (xs[k], ys[k]) = (any_coordinate(arena.width), any_coordinate(arena.height))
    }

    footing = ground.footing(xs, ys)
    for k in 0..lanes {
      at = Point { x: xs[k], y: ys[k] }
      expect has_lane(footing.on_wall, k) == not shell.wall_contacts(arena, at).is_empty()
      expect has_lane(footing.on_charger, k) == shell.is_on_charger(arena, at)
    }
  }
}
