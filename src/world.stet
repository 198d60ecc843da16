// All the tortoises, moving together.
import ./arena { Arena }
import ./geometry { cell_size }
import ./light { Glow }
import ./nearby { Nearby, Spot }
import ./shell
import ./tortoise { Snapshot, Start, Tortoise }
import ./wiring { Wiring }

// No start may overlap a wall or another start.
pub data Setup { arena: Arena, wirings: List<Wiring>, starts: List<Start> }

pub type World {
  pub readonly ticks: Size,
  pub readonly wirings: List<Wiring>,
  pub readonly tortoises: List<Tortoise>,
  pub readonly snapshot: Snapshot,
  goals: Nearby,
  spots: List<Spot>,  // This is scratch space, which is kept so that a tick needn't allocate.
}

// This many tortoises are enough work to be worth handing to another core.
const batch_size = 32

pub fn World.new(setup: Setup) -> World {
  nobody = Nearby(setup.arena, 2 * cell_size, setup.starts.size)
  World {
    ticks: 0,
    wirings: setup.wirings,
    tortoises: setup.starts.map(start => Tortoise(start, setup.wirings[start.wiring])),
    snapshot: Snapshot {
      arena: setup.arena,
      lamps: light.fixed_lights(setup.arena, :lamp, :lamp),
      hutches: light.fixed_lights(setup.arena, :hutch, :hutch),
      tortoises: nobody,
      lit_tortoises: Nearby(setup.arena, Glow.tortoise.reach, setup.starts.size),
    },
    goals: nobody,
    spots: [],
  }
}

pub fn World.tick(edit self) {
  claim @tortoises.size == (old @tortoises).size

  // No tortoise steps into a wall.
  claim every id, each in @tortoises {
    each.at == (old @tortoises)[id].at or shell.is_clear_of_walls(old @snapshot.arena, each.at)
  }

  // A battery gains charge only while its tortoise is on a charging place.
  claim every id, each in @tortoises {
    if each.charge > (old @tortoises)[id].charge {
      shell.covers_charger(old @snapshot.arena, each.at)
    }
  }

  @spots.clear()
  for id, each in @tortoises {
    @spots.push(Spot { at: each.at, id, lamp: each.action.lamp })
  }

  @snapshot.tortoises.refill(@spots)
  @spots.retain(spot => spot.lamp > 0)
  @snapshot.lit_tortoises.refill(@spots)
  plan_all(edit @tortoises, @wirings, @snapshot)

  @spots.clear()
  for id, each in @tortoises {
    if each.goal is some(at) { @spots.push(Spot { at, id, lamp: 0 }) }
  }

  @goals.refill(@spots)
  for id, edit each in @tortoises { each.move(id, @snapshot.arena, @goals) }
  @ticks += 1
}

fn plan_all(edit tortoises: [Tortoise], wirings: [Wiring], snapshot: Snapshot) {
  claim every id, each in tortoises { each.charge == (old tortoises)[id].charge }
  claim every id, each in tortoises { each.at == (old tortoises)[id].at }
  claim every each in tortoises {
    if each.goal is some(goal) { shell.is_clear_of_walls(snapshot.arena, goal) }
  }

  tortoises.parallel_chunks(batch_size, (first_id, edit batch) => {
    for index, edit each in batch { each.plan(first_id + index, wirings[each.wiring], snapshot) }
  })
}
