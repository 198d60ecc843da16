// A CSV row for each followed tortoise in each tick. No cell needs quotes, as names have no commas.
import ./battery
import ./brain { Pushes }
import ./geometry { cell_size }
import ./page { Page, Phrase, number_size }
import ./rows { Lane, has_lane }
import ./seating { lane_of, squad_of }
import ./steering { Cause, Rein, Steering }
import ./tape { Still, Tape }
import ./tortoise { turn_of }
import ./wiring { Wiring }
import ./wiring_text { link_text }
import ./world { World }

pub const header =
  "tick,tortoise,x,y,heading,battery,left_motor,right_motor,lamp,bumped,turn,turned_by,pushes\n"

const separator = "; "

// The words for one wiring. `max_row` is the most that a row needs, apart from its name.
data Wording {
  steering: Steering,
  as_cause: List<Phrase>,  // There's one for each rein.
  as_push: List<Phrase>,   // There's one for each link.
  max_row: Size,
}

fn Wording.new(wiring: Wiring) -> Wording {
  steering = Steering(wiring)
  texts = wiring.links.map(link => link_text(wiring, link))
  as_cause = steering.reins.map(rein => Phrase("{texts[rein.link]}{separator}"))
  as_push = texts.map(text => Phrase("{text} gave "))
  max_row = 13 * number_size
    + as_cause.sum(phrase => phrase.size)
    + as_push.sum(phrase => phrase.size + number_size + separator.size)
  Wording { steering, as_cause, as_push, max_row }
}

// `name` has a comma on each side, and `squad` is a position in the tracer's list.
data Traced { name: Phrase, wiring: Size, squad: Size, lane: Lane }

pub type Tracer {
  pub readonly squads: List<Size>,  // These are the ones that have to be taped.
  followed: List<Traced>,
  wordings: List<Wording>,
}

pub fn Tracer.new(world: World, followed: [Size]) -> Tracer {
  var squads = Map<Size, Size>(), traced = List<Traced>()
  for id in followed {
    seat = world.seats[id]
    traced.push(Traced {
      name: Phrase(",{world.names[id]},"),
      wiring: world.wiring_of(id),
      squad: squads.get_or_insert(squad_of(seat), squads.size),
      lane: lane_of(seat),
    })
  }

  Tracer {
    squads: squads.keys(),
    followed: traced,
    wordings: world.wirings.map(wiring => Wording(wiring)),
  }
}

// Returns the page with just a tape's rows on it. It's moved here from its list, where its size
// would share a cache line with another core's.
pub simd fn Tracer.typed(self, tape: Tape, take page: Page) -> Page {
  page.clear()
  var causes = List<Cause>()
  for index, tick in tape.ticks {
    (number, stills) = (Phrase("{tick}"), tape.stills.chunk(index, @squads.size))
    for each in @followed {
      (still, wording) = (stills[each.squad], @wordings[each.wiring])
      pushes = tape.pushes[still.first_push..][..wording.as_push.size]
      page.make_room(each.name.size + wording.max_row)
      page.add_phrase(number)
      page.add_phrase(each.name)
      add_state(edit page, still, each.lane)
      side = Int(turn_of(still.actions.left[each.lane], still.actions.right[each.lane])).sign()
      if side != 0 {
        add_causes(edit page, side, pushes, each.lane, wording, edit causes)
      }

      page.add_byte(',')
      add_pushes(edit page, pushes, each.lane, wording)
      page.add_byte('\n')
    }
  }

  page
}

inline fn add_state(edit page: Page, still: Still, lane: Lane) {
  page.add_thousandths(Int(still.x[lane]) * 1000 / cell_size)
  page.add_byte(',')
  page.add_thousandths(Int(still.y[lane]) * 1000 / cell_size)
  page.add_byte(',')

  (left, right) = (still.actions.left[lane], still.actions.right[lane])
  add_cell(edit page, still.heading[lane])
  add_cell(edit page, battery.gauge(still.charge[lane]))
  add_cell(edit page, left)
  add_cell(edit page, right)
  add_cell(edit page, still.actions.lamp[lane])
  page.add_byte('0' + u8(has_lane(still.bumped, lane)))
  page.add_byte(',')
  add_cell(edit page, turn_of(left, right))
}

inline fn add_cell(edit page: Page, tenths: i32) {
  page.add_tenths(tenths)
  page.add_byte(',')
}

inline fn add_causes(
  edit page: Page,
  side: Int,
  pushes: [Pushes],
  lane: Lane,
  wording: Wording,
  edit causes: List<Cause>,
) {
  reins = wording.steering.reins
  wording.steering.find_causes(edit causes, rein => side * push_of(reins[rein], pushes, lane))
  start = page.size
  for cause in causes {
    for rein in cause.reins.start..cause.reins.end {
      if side * push_of(reins[rein], pushes, lane) > 0 { page.add_phrase(wording.as_cause[rein]) }
    }
  }

  page.drop_separator(separator.size, since: start)
}

inline fn push_of(rein: Rein, pushes: [Pushes], lane: Lane) -> Int {
  rein.clockwise * pushes[rein.link][lane]
}

// Lists what each link gave its target, including those into nerves, unless that was nothing.
inline fn add_pushes(edit page: Page, pushes: [Pushes], lane: Lane, wording: Wording) {
  start = page.size
  for link, phrase in wording.as_push {
    push = pushes[link][lane]
    if push == 0 { continue }
    page.add_phrase(phrase)
    page.add_tenths(push)
    page.add(separator)
  }

  page.drop_separator(separator.size, since: start)
}
