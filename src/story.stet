// Tells each followed tortoise's turns in words. A turn is a run of ticks that swing the same way,
// led by the same sensor or nerve.
import ./geometry { degree }
import ./steering { Side }
import ./tortoise { Tortoise }
import ./wiring { Source, Wiring }
import ./wiring_text { link_text }
import ./world { World }

const smallest_told = 5 * degree

// `pushes` has each link's total toward the side.
data Turn {
  side: Side,
  leader: Source,
  first_tick: Int,
  last_tick: Int,
  angle: Int,
  pushes: List<Int>,
}

data Thread { id: Size, text: Text = "", turn: Turn? = none }

pub type Story { threads: List<Thread> }

pub fn Story.new(followed: [Size]) -> Story { Story { threads: followed.map(id => Thread { id }) } }

// Call this after each tick.
pub fn Story.observe(edit self, world: World) {
  for edit thread in @threads {
    each = world.tortoise(thread.id)
    thread.observe(each, world.wirings[each.wiring], world.ticks)
  }
}

fn Thread.observe(edit self, tortoise: Tortoise, wiring: Wiring, tick: Int) {
  side = steering.side_of(tortoise.turn()) else {
    @end_turn(wiring)
    return
  }

  pushes = steering.pushes_toward(side, wiring, tortoise.pushes)
  leader = steering.causes(wiring, pushes)[0].source
  angle = tortoise.turn().abs()
  if edit @turn is some(turn) and turn.side == side and turn.leader == leader {
    turn.last_tick = tick
    turn.angle += angle
    for index, push in pushes { turn.pushes[index] += push }
  } else {
    @end_turn(wiring)
    @turn = Turn { side, leader, first_tick: tick, last_tick: tick, angle, pushes }
  }
}

fn Thread.end_turn(edit self, wiring: Wiring) {
  turn = @turn.take() else return
  if turn.angle < smallest_told { return }

  degrees = (turn.angle + degree / 2) / degree
  @text.add("  ticks {turn.first_tick} to {turn.last_tick}: {turn.side.name} {degrees} degrees\n")

  causes = steering.causes(wiring, turn.pushes)
  total = causes.sum(cause => cause.push)
  for cause in causes {
    percent = cause.push.mul_div(100, total, :half_up) else panic("a share is at most the whole")
    links = cause.links.map(index => link_text(wiring, wiring.links[index]))
    share: Text = if percent == 0 { "<1%" } else { "{percent}%" }
    @text.add("    {share.pad_start(4)}  {links.join(" and ")}\n")
  }
}

pub fn Story.finish(edit self, world: World) -> Text {
  var text = ""
  for edit thread in @threads {
    each = world.tortoise(thread.id)
    thread.end_turn(world.wirings[each.wiring])
    text.add("What turned {each.name}:\n")
    text.add(
      if thread.text.is_empty() {
        "  It made no turn of {smallest_told / degree} degrees or more.\n"
      } else {
        thread.text
      }
    )
    text.add("\n")
  }

  text
}
