// Works out which links turned a tortoise.
import ./nearby { Run }
import ./wiring { Source, Wiring }

// A link into a motor. `link` is its position in its wiring, and `clockwise` is 1 if what it gives
// turns a tortoise right, and -1 if left.
pub data Rein { link: Size, clockwise: Sign }
pub type Sign = i32 where -1 <= it <= 1

// A wiring's links into the motors, with those of each source together and in order.
pub type Steering { pub readonly reins: List<Rein>, pub readonly sources: List<Run> }

pub fn Steering.new(wiring: Wiring) -> Steering {
  var by_source = Map<Source, List<Rein>>()
  for index, link in wiring.links {
    // Speeding up a wheel pushes toward the other wheel's side.
    clockwise: Sign = match link.to {
      :output(:left_motor) => 1
      :output(:right_motor) => -1
      :output(:lamp) | :nerve(_) => continue
    }

    by_source.get_or_insert(link.from, []).push(Rein { link: index, clockwise })
  }

  var reins = List<Rein>(), sources = List<Run>()
  for _, group in by_source {
    sources.push(Run { start: reins.size, end: reins.size + group.size })
    reins.extend(group)
  }

  Steering { reins, sources }
}

// One source's part in a turn. `reins` are all of its own, and `first_link` is the earliest of them
// that pushed either way, which breaks ties.
pub data Cause { reins: Run, push: Int, first_link: Size }

// Takes each rein's push toward a side, by its position, and finds the causes of a turn that way,
// strongest first. A source's links are netted off, or one that drives both wheels alike would get
// the blame.
pub inline fn Steering.find_causes(self, edit causes: List<Cause>, push_of: fn(Size) -> Int) {
  causes.clear()
  for reins in @sources {
    var push = 0, first_link: Size = 0
    for rein in reverse reins.start..reins.end {
      part = push_of(rein)
      push += part
      first_link = if part != 0 { @reins[rein].link } else { first_link }
    }

    if push > 0 { causes.push(Cause { reins, push, first_link }) }
  }

  causes.sort_with(
    (a, b) => (a.push > b.push) | ((a.push == b.push) & (a.first_link < b.first_link))
  )
}
