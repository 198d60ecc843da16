import ./helpers { any_setup }
import ./plain_reports { side_of, pushes_toward }
import ./wiring { Link, Output, Sensor }
import ./world { World }

fn link(from: Sensor, to: Output) -> Link {
  Link { from: :sensor(from), to: :output(to), weight: 1 }
}

data Found { push: Int, links: List<Size> }

// Takes each link's push toward a side, and returns the causes with the links that pushed that way.
fn causes(wiring: Wiring, pushes: [Int]) -> List<Found> {
  steering = Steering(wiring)
  var found = List<Cause>()
  steering.find_causes(edit found, rein => pushes[steering.reins[rein].link])
  found.map(cause => {
    links = steering.reins[cause.reins.start..cause.reins.end].map(rein => rein.link)
    Found { push: cause.push, links: links.filter(index => pushes[index] > 0) }
  })
}

test "a source that drives both wheels only gets the blame for the difference" {
  links = [link(:always, :left_motor), link(:always, :right_motor), link(:left_eye, :left_motor)]
  wiring = Wiring { name: "test", links }
  expect causes(wiring, [500, -500, 30]) == [Found { push: 30, links: [2] }]
  expect causes(wiring, [500, -490, 30])
    == [Found { push: 30, links: [2] }, Found { push: 10, links: [0] }]
  expect causes(wiring, [500, -400, -30]) == [Found { push: 100, links: [0] }]
}

test "of two equal causes, the first is the one with the earliest link that pushed" {
  links = [link(:always, :left_motor), link(:left_eye, :left_motor), link(:always, :right_motor)]
  wiring = Wiring { name: "test", links }
  expect causes(wiring, [0, 30, 30]).map(cause => cause.links[0]) == [1, 2]
  expect causes(wiring, [-1, 30, 31]).map(cause => cause.links[0]) == [2, 1]
}

// Signals are never negative, so a link's wheel and the sign of its weight say which way it steers.
fn steers_right(link: Link) -> Bool { (link.to == :output(:left_motor)) == (link.weight > 0) }

test "every turn has a cause, and every link that's named steers that way" (_run: u8) {
  var world = World(any_setup(6, 6))
  for _ in 0..40 {
    world.tick()
    for each in world.tortoises() {
      side = side_of(each.turn()) else continue
      wiring = world.wirings[each.wiring]
      found = causes(wiring, pushes_toward(side, wiring, each.pushes))
      expect not found.is_empty() and found.all(cause => not cause.links.is_empty())
      for index in found.flat_map(cause => cause.links) {
        expect wiring.links[index].to is :output(:left_motor) | :output(:right_motor)
        expect steers_right(wiring.links[index]) == (side == :right)
      }
    }
  }
}
