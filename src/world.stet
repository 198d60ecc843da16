// All the tortoises, moving together.
import ./arena { Arena }
import ./flock { Scenery, Sight }
import ./flocks { Flocks, Member, Pose }
import ./geometry { cell_size }
import ./nearby { Nearby, Spot }
import ./shell
import ./tortoise { Start, Tortoise }
import ./wiring { Wiring }

// No start may overlap a wall or another start.
pub data Setup { arena: Arena, wirings: List<Wiring>, starts: List<Start> }

pub type World {
  pub readonly ticks: Size,
  pub readonly wirings: List<Wiring>,
  pub readonly tortoises: List<Tortoise>,
  pub readonly scenery: Scenery,
  flocks: Flocks,
  standing: Nearby,
  goals: Nearby,
  spots: List<Spot>,  // This is scratch space, which is kept so that a tick needn't allocate.
}

// This many tortoises are enough work to be worth handing to another core.
const batch_size = 32

pub fn World.new(setup: Setup) -> World {
  nobody = Nearby(setup.arena, 2 * cell_size, setup.starts.size)
  World {
    ticks: 0,
    wirings: setup.wirings,
    tortoises: setup.starts.map(start => Tortoise(start, setup.wirings[start.wiring])),
    scenery: Scenery(setup.arena),
    flocks: Flocks(setup.arena, List.filled_by(setup.starts.size, id => {
      wiring = setup.wirings[setup.starts[id].wiring]
      Member {
        id,
        uses_eyes: wiring.reads(:left_eye) or wiring.reads(:right_eye),
        uses_hutch_eyes: wiring.reads(:left_hutch_eye) or wiring.reads(:right_hutch_eye),
      }
    })),
    standing: nobody,
    goals: nobody,
    spots: [],
  }
}

pub fn World.tick(edit self) {
  claim @tortoises.size == (old @tortoises).size

  // No tortoise steps into a wall.
  claim every id, each in @tortoises {
    each.at == (old @tortoises)[id].at or shell.is_clear_of_walls(old @scenery.arena, each.at)
  }

  // A battery gains charge only while its tortoise is on a charging place.
  claim every id, each in @tortoises {
    if each.charge > (old @tortoises)[id].charge {
      shell.covers_charger(old @scenery.arena, each.at)
    }
  }

  @spots.clear()
  for id, each in @tortoises {
    @spots.push(Spot { at: each.at, id, lamp: each.action.lamp })
  }

  @standing.refill(@spots)
  tortoises = @tortoises[..]
  @flocks.sense(@scenery, id => {
    Pose { at: tortoises[id].at, heading: tortoises[id].heading, lamp: tortoises[id].action.lamp }
  })

  var sights = List.filled(@tortoises.size, Sight { eyes: 0, hutch_eyes: 0 })
  @flocks.each_sight((id, sight) => { sights[id] = sight })
  plan_all(edit @tortoises, @wirings, @scenery.arena, sights, @standing)

  @spots.clear()
  for id, each in @tortoises {
    if each.goal is some(at) { @spots.push(Spot { at, id, lamp: 0 }) }
  }

  @goals.refill(@spots)
  for id, edit each in @tortoises { each.move(id, @scenery.arena, @goals) }
  @ticks += 1
}

fn plan_all(
  edit tortoises: [Tortoise],
  wirings: [Wiring],
  arena: Arena,
  sights: [Sight],
  others: Nearby,
) {
  claim every id, each in tortoises { each.charge == (old tortoises)[id].charge }
  claim every id, each in tortoises { each.at == (old tortoises)[id].at }
  claim every each in tortoises {
    if each.goal is some(goal) { shell.is_clear_of_walls(arena, goal) }
  }

  tortoises.parallel_chunks(batch_size, (first_id, edit batch) => {
    for index, edit each in batch {
      each.plan(first_id + index, wirings[each.wiring], arena, sights[first_id + index], others)
    }
  })
}
