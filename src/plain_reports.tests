// Slow and plain versions of the reports, which the tests compare with the real ones.
import ./battery
import ./changes { Change }
import ./geometry { Point, cell_size, degree }
import ./model
import ./puts { Put }
import ./tortoise { Tortoise }
import ./wiring { Link, Source, Wiring }
import ./wiring_text { link_text }
import ./world { Setup, World }

pub table Side | sign: Int {
  left         | -1
  right        | 1
}

pub fn side_of(turn: Int) -> Side? {
  if turn < 0 { :left } else if turn > 0 { :right } else { none }
}

// Takes what each link gave, and returns how hard it pushed toward one side. Speeding up a wheel
// pushes toward the other wheel's side.
pub fn pushes_toward(side: Side, wiring: Wiring, pushes: [Int]) -> List<Int> {
  List.filled_by(pushes.size, index => side.sign * clockwise(wiring.links[index]) * pushes[index])
}

// Returns 1 if what a link gives turns a tortoise right, -1 if left, and otherwise 0.
fn clockwise(link: Link) -> Int {
  match link.to {
    :output(:left_motor) => 1
    :output(:right_motor) => -1
    :output(:lamp) | :nerve(_) => 0
  }
}

// One source's part in a turn. `links` are the positions of those of its links that pushed that
// way.
pub data Cause { source: Source, push: Int, links: List<Size> }

// Takes each link's push toward a side, and returns the causes of a turn that way, strongest first.
// A source's links are netted off, or one that drives both wheels alike would get the blame.
pub fn causes(wiring: Wiring, pushes: [Int]) -> List<Cause> {
  require pushes.size == wiring.links.size

  var by_source = Map<Source, Cause>()
  for index, link in wiring.links {
    if pushes[index] == 0 { continue }
    edit cause = by_source.get_or_insert(link.from, Cause { source: link.from, push: 0, links: [] })
    cause.push += pushes[index]
    if pushes[index] > 0 { cause.links.push(index) }
  }

  by_source.values().filter(cause => cause.push > 0).sorted_by(cause => -cause.push)
}

type Tenths = Decimal(1)
type Thousandths = Decimal(3)

pub type PlainTracer { followed: List<Size>, link_texts: List<List<Text>> }

pub fn PlainTracer.new(world: World, followed: [Size]) -> PlainTracer {
  link_texts = world.wirings.map(wiring => wiring.links.map(link => link_text(wiring, link)))
  PlainTracer { followed, link_texts }
}

// Returns the rows for the latest tick.
pub fn PlainTracer.rows(self, world: World) -> Text {
  var out = ""
  for id in @followed {
    each = world.tortoise(id)
    out.add("{world.ticks},{each.name},{in_squares(each.at.x)},{in_squares(each.at.y)},")
    action = each.action
    for tenths in [
      Int(each.heading),
      battery.gauge(each.charge),
      action.left,
      action.right,
      action.lamp,
    ] {
      out.add("{Tenths.units(tenths)},")
    }

    out.add("{Int(each.bumpers.any_pressed())},{Tenths.units(each.turn())},")
    add_causes(edit out, each, world.wirings[each.wiring], @link_texts[each.wiring])
    out.push(',')
    add_pushes(edit out, each, @link_texts[each.wiring])
    out.push('\n')
  }

  out
}

fn in_squares(length: Int) -> Thousandths { Thousandths.units(length * 1000 / cell_size) }

fn add_causes(edit out: Text, tortoise: Tortoise, wiring: Wiring, link_texts: [Text]) {
  side = side_of(tortoise.turn()) else return
  pushes = pushes_toward(side, wiring, tortoise.pushes)
  var separator: Str = ""
  for cause in causes(wiring, pushes) {
    for index in cause.links {
      out.add("{separator}{link_texts[index]}")
      separator = "; "
    }
  }
}

// Lists what each link gave its target, including those into nerves, unless that was nothing.
fn add_pushes(edit out: Text, tortoise: Tortoise, link_texts: [Text]) {
  var separator: Str = ""
  for index, push in tortoise.pushes {
    if push == 0 { continue }
    out.add("{separator}{link_texts[index]} gave {Tenths.units(push)}")
    separator = "; "
  }
}

// Takes the puts that were made at the change's time.
fn change_text(change: Change, made: [Put]) -> Text {
  is_blocked = change.act is :put(put) and not made.has(put)
  change.text() + if is_blocked { " (not done: another tortoise was in the way)" } else { "" }
}

const smallest_told = 5 * degree

// `pushes` has each link's total toward the side.
data Turn {
  side: Side,
  leader: Source,
  first_tick: Int,
  last_tick: Int,
  angle: Int,
  pushes: List<Int>,
}

data Thread {
  id: Size,
  text: Text = "",
  turn: Turn? = none,
  smaller: List<Turn> = [],
  has_turned: Bool = false,
}

pub type PlainStory { threads: List<Thread> }

pub fn PlainStory.new(followed: [Size]) -> PlainStory {
  PlainStory { threads: followed.map(id => Thread { id }) }
}

// Call this after each tick.
pub fn PlainStory.observe(edit self, world: World) {
  for edit thread in @threads {
    each = world.tortoise(thread.id)
    for change in world.changes.filter(change => change.after + 1 == world.ticks) {
      if change.act is :switch(:links(wiring, _, _), _) and wiring != each.wiring { continue }
      if change.act is :put(_) and change.name != each.name { continue }
      thread.end_turn(world.wirings[each.wiring])
      thread.text.add("  {change_text(change, world.carried)}\n")
    }

    thread.observe(each, world.wirings[each.wiring], world.ticks)
  }
}

fn Thread.observe(edit self, tortoise: Tortoise, wiring: Wiring, tick: Int) {
  side = side_of(tortoise.turn()) else {
    @end_turn(wiring)
    return
  }

  pushes = pushes_toward(side, wiring, tortoise.pushes)
  leader = causes(wiring, pushes)[0].source
  angle = tortoise.turn().abs()
  if edit @turn is some(turn) and turn.side == side and turn.leader == leader {
    turn.last_tick = tick
    turn.angle += angle
    for index, push in pushes { turn.pushes[index] += push }
  } else {
    @end_turn(wiring)
    @turn = Turn { side, leader, first_tick: tick, last_tick: tick, angle, pushes }
  }
}

fn Thread.end_turn(edit self, wiring: Wiring) {
  turn = @turn.take() else return
  if turn.angle < smallest_told {
    @smaller.push(turn)
  } else {
    @tell("ticks {turn.first_tick} to {turn.last_tick}", turn.side, turn.angle, turn.pushes, wiring)
  }
}

fn Thread.tell_smaller(edit self, side: Side, wiring: Wiring) {
  turns = @smaller.filter(turn => turn.side == side)
  angle = turns.sum(turn => turn.angle)
  pushes = List.filled_by(wiring.links.size, index => turns.sum(turn => turn.pushes[index]))
  if angle >= smallest_told { @tell("smaller turns in all", side, angle, pushes, wiring) }
}

fn Thread.tell(edit self, heading: Str, side: Side, angle: Int, pushes: [Int], wiring: Wiring) {
  @has_turned = true
  @text.add("  {heading}: {side.name} {(angle + degree / 2) / degree} degrees\n")

  found = causes(wiring, pushes)
  total = found.sum(cause => cause.push)
  for cause in found {
    percent = cause.push.mul_div(100, total, :half_up) else panic("a share is at most the whole")
    links = cause.links.map(index => link_text(wiring, wiring.links[index]))
    share: Text = if percent == 0 { "<1%" } else { "{percent}%" }
    @text.add("    {share.pad_start(4)}  {links.join(" and ")}\n")
  }
}

pub fn PlainStory.finish(edit self, world: World) -> Text {
  var text = ""
  for edit thread in @threads {
    each = world.tortoise(thread.id)
    thread.end_turn(world.wirings[each.wiring])
    for side in [Side.left, :right] { thread.tell_smaller(side, world.wirings[each.wiring]) }
    text.add("What turned {each.name}:\n")
    text.add(thread.text)
    if not thread.has_turned {
      text.add("  It made no turn of {smallest_told / degree} degrees or more.\n")
    }

    text.add("\n")
  }

  text
}

// Takes the tortoises after each tick of a run, and returns its stages with single spaces.
pub fn plain_stages(setup: Setup, history: [List<Tortoise>]) -> Text {
  var text = "", first = 1
  for last in 1..=history.size {
    if last < history.size and not setup.changes.any(change => change.after == last) { continue }
    text.add("\nTicks {first} to {last}:\n")
    made = model.puts_after(setup, first - 1, places_after(setup, history, first - 1))
    for change in setup.changes.filter(change => change.after == first - 1) {
      text.add("{change_text(change, made)}\n")
    }

    text.add("wiring still going squares bumps ticks charging battery\n")
    for wiring in 0..setup.wirings.size {
      text.add(stage_row(setup, history[..last], first, wiring))
    }

    first = last + 1
  }

  text
}

fn places_after(setup: Setup, history: [List<Tortoise>], tick: Int) -> List<Point> {
  if tick == 0 {
    setup.starts.map(start => start.at)
  } else {
    history[tick - 1].map(each => each.at)
  }
}

// The stage runs from tick `first` to the end of the history.
fn stage_row(setup: Setup, history: [List<Tortoise>], first: Int, wiring: Int) -> Text {
  ended = history[history.size - 1].filter(each => each.wiring == wiring)
  if ended.is_empty() { return "" }

  var distance = 0, bumps = 0, charging = 0
  for index in first - 1..history.size {
    var was_at = places_after(setup, history, index)
    for put in model.puts_after(setup, index, was_at) { was_at[put.id] = put.at }
    for id, each in history[index] {
      if each.wiring != wiring { continue }
      if not each.bumpers.any_pressed() {
        if each.at != was_at[id] {
          distance += ((Int(each.action.left) + each.action.right) / 2).abs()
        }
      } else if index == 0 or not history[index - 1][id].bumpers.any_pressed() {
        bumps += 1
      }

      charging += Int(model.charger_under(setup.arena, each.at) is not none)
    }
  }

  count = ended.size
  (going, charge) = (ended.count(each => each.charge > 0), ended.sum(each => Int(each.charge)))
  averages =
    [2 * distance / cell_size, 2 * bumps, 2 * charging].map(halves => "{(halves / count + 1) / 2}")
  "{setup.wirings[wiring].name} {going} of {count} {averages.join(" ")} {charge.ceil_div(1000 * count)}%\n"
}
