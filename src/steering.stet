// Works out which links turned a tortoise.
import ./wiring { Link, Source, Wiring }

pub table Side | sign: Int {
  left         | -1
  right        | 1
}

pub fn side_of(turn: Int) -> Side? {
  if turn < 0 { :left } else if turn > 0 { :right } else { none }
}

// Takes what each link gave, and returns how hard it pushed toward one side. Speeding up a wheel
// pushes toward the other wheel's side.
pub fn pushes_toward(side: Side, wiring: Wiring, pushes: [Int]) -> List<Int> {
  List.filled_by(pushes.size, index => side.sign * clockwise(wiring.links[index]) * pushes[index])
}

// Returns 1 if what a link gives turns a tortoise right, -1 if left, and otherwise 0.
pub fn clockwise(link: Link) -> Int {
  match link.to {
    :output(:left_motor) => 1
    :output(:right_motor) => -1
    :output(:lamp) | :nerve(_) => 0
  }
}

// One source's part in a turn. `links` are the positions of those of its links that pushed that
// way.
pub data Cause { source: Source, push: Int, links: List<Size> }

// Takes each link's push toward a side, and returns the causes of a turn that way, strongest first.
// A source's links are netted off, or one that drives both wheels alike would get the blame.
pub fn causes(wiring: Wiring, pushes: [Int]) -> List<Cause> {
  require pushes.size == wiring.links.size

  var by_source = Map<Source, Cause>()
  for index, link in wiring.links {
    if pushes[index] == 0 { continue }
    edit cause = by_source.get_or_insert(link.from, Cause { source: link.from, push: 0, links: [] })
    cause.push += pushes[index]
    if pushes[index] > 0 { cause.links.push(index) }
  }

  by_source.values().filter(cause => cause.push > 0).sorted_by(cause => -cause.push)
}
