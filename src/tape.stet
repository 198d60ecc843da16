// A copy of what some squads did in a few ticks, which other cores can read while the world runs
// on.
import ./battery { Charges }
import ./brain { Actions, Pushes }
import ./geometry { Coordinates, Headings }
import ./rows { Mask }
import ./world { World }

// One squad after one tick. Its links' rows start at `first_push` in the tape's list.
pub data Still {
  x: Coordinates,
  y: Coordinates,
  heading: Headings,
  charge: Charges,
  actions: Actions,
  bumped: Mask,
  first_push: Size,
}

// Each tick has a still for each squad that was recorded.
pub type Tape {
  pub readonly ticks: List<Size> = [],
  pub readonly stills: List<Still> = [],
  pub readonly pushes: List<Pushes> = [],
}

pub fn Tape.new() -> Tape { Tape {} }

pub fn Tape.clear(edit self) {
  @ticks.clear()
  @stills.clear()
  @pushes.clear()
}

// Adds the latest tick. `squads` are positions in the world's list.
pub simd fn Tape.record(edit self, world: World, squads: [Size]) {
  @ticks.push(world.ticks)
  for index in squads {
    squad = world.squads[index]
    @stills.push(Still {
      x: squad.x,
      y: squad.y,
      heading: squad.heading,
      charge: squad.charge,
      actions: squad.actions,
      bumped: squad.bumped(),
      first_push: @pushes.size,
    })

    @pushes.extend(squad.brains.pushes)
  }
}
