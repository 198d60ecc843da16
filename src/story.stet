// Tells each followed tortoise's turns in words, and the changes that came between them.
import ./blocked_puts { BlockedPuts }
import ./changes { Change, made_within, puts_among }
import ./geometry { degree }
import ./page { Page, Phrase, number_size }
import ./rows { all_lanes }
import ./seating { lane_of, squad_of }
import ./steering { Steering }
import ./turn_log { Entry, Reader }
import ./turns { Turns, smallest_told }
import ./wiring { Wiring }
import ./wiring_text { link_text }
import ./world { World }

// `turns` has an item for each squad, and `steerings` for each wiring.
pub type Story { followed: List<Size>, turns: List<Turns?>, steerings: List<Steering> }

pub fn Story.new(world: World, followed: [Size]) -> Story {
  steerings = world.wirings.map(wiring => Steering(wiring))
  var turns = List<Turns?>()
  for id in followed {
    seat = world.seats[id]
    turns.grow_to(squad_of(seat) + 1, none)
    edit slot = turns[squad_of(seat)]
    if slot is none { slot = Turns(steerings[world.wiring_of(id)]) }
    if edit slot is some(of_squad) { of_squad.follow(lane_of(seat)) }
  }

  Story { followed, turns, steerings }
}

// Call this after each tick.
pub fn Story.observe(edit self, world: World) {
  steerings = @steerings[..]
  @turns.parallel_each((index, edit slot) => {
    squad = world.squads[index]
    if edit slot is some(turns) { turns.observe(squad, steerings[squad.wiring], world.ticks) }
  })
}

// Call this before a tick that begins with some changes.
pub fn Story.interrupt(edit self, world: World, due: [Change]) {
  steerings = @steerings[..]
  @turns.parallel_each((index, edit slot) => {
    wiring = world.squads[index].wiring
    if edit slot is some(turns) and due.any(change => change.concerns_all_of(wiring)) {
      turns.interrupt(all_lanes, steerings[wiring], world.ticks)
    }
  })

  for put in puts_among(due) {
    seat = world.seats[put.id]
    if edit @turns.get(squad_of(seat)) is some(some(turns)) {
      turns.interrupt(u16(1) << lane_of(seat), steerings[world.wiring_of(put.id)], world.ticks)
    }
  }
}

// Call this once, after the last tick.
pub fn Story.finish(edit self, world: World) {
  for index, edit slot in @turns {
    steering = @steerings[world.squads[index].wiring]
    if edit slot is some(turns) { turns.finish(steering, world.ticks) }
  }
}

// This many tortoises' stories are put into words at once, on all the cores.
const batch_size = 8

pub fn Story.tell<E>(self, world: World, blocked: BlockedPuts, add: fn([u8]) fails E) {
  links = List.filled_by(
    @steerings.size,
    index => links_in_words(world.wirings[index], @steerings[index]),
  )
  notices = made_within(world.changes, world.ticks)
    .map(change => Notice { change, line: Phrase("  {blocked.report(change)}\n") })
  var pages = List.filled(batch_size, Page())
  for ids in @followed.chunks(batch_size) {
    pages[..ids.size].parallel_each((index, edit page) => {
      (id, seat) = (ids[index], world.seats[ids[index]])
      turns = @turns[squad_of(seat)] else panic("each followed squad has turns")
      page = told(
        world.names[id],
        turns.reader(lane_of(seat)),
        links[world.wiring_of(id)],
        Notices { untold: notices, id, wiring: world.wiring_of(id) },
        replace(edit page, Page()),
      )
    })

    for page in pages[..ids.size] { add(page.text()) }
  }
}

const conjunction = " and "

// Returns a phrase for each rein.
fn links_in_words(wiring: Wiring, steering: Steering) -> List<Phrase> {
  steering.reins.map(rein => Phrase("{link_text(wiring, wiring.links[rein.link])}{conjunction}"))
}

const shares: List<Phrase> = List.filled_by(101, percent => {
  share: Text = if percent == 0 { "<1%" } else { "{percent}%" }
  Phrase("    {share.pad_start(4)}  ")
})

// This is room for a line, apart from any names and links in it.
const line_size = 64 + 3 * number_size

data Notice { change: Change, line: Phrase }

// The changes that a story has yet to reach. It only tells those that concern its tortoise.
data Notices { untold: [Notice], id: Size, wiring: Size }

inline fn Notices.add_before(edit self, tick: Int, edit page: Page) {
  while @untold.first() is some(notice) and notice.change.after < tick { @add_next(edit page) }
}

inline fn Notices.add_rest(edit self, edit page: Page) {
  while not @untold.is_empty() { @add_next(edit page) }
}

inline fn Notices.add_next(edit self, edit page: Page) {
  notice = @untold[0]
  if notice.change.concerns(@id, @wiring) {
    page.make_room(notice.line.size)
    page.add_phrase(notice.line)
  }

  @untold = @untold[1..]
}

// Returns the page with just one tortoise's story on it.
simd fn told(
  name: Str,
  take log: Reader,
  links: [Phrase],
  take notices: Notices,
  take page: Page,
) -> Page {
  page.clear()
  page.make_room(name.size + 2 * line_size)
  page.add("What turned {name}:\n")
  var has_turned = false
  while log.next_entry() is some(entry) {
    has_turned = true
    match entry.kind {
      :turn(first_tick, _) => notices.add_before(first_tick, edit page)
      :total => notices.add_rest(edit page)
    }

    add_heading(edit page, entry)
    while log.next_percent() is some(percent) {
      page.make_room(line_size)
      page.add_phrase(shares[percent])
      first_link = page.size
      while log.next_rein() is some(rein) {
        page.make_room(links[rein].size)
        page.add_phrase(links[rein])
      }

      page.drop_separator(conjunction.size, since: first_link)
      page.add("\n")
    }
  }

  notices.add_rest(edit page)
  page.make_room(line_size)
  if not has_turned {
    page.add("  It made no turn of {smallest_told / degree} degrees or more.\n")
  }

  page.add("\n")
  page
}

inline fn add_heading(edit page: Page, entry: Entry) {
  page.make_room(line_size)
  match entry.kind {
    :turn(first_tick, last_tick) => {
      page.add("  ticks ")
      page.add_number(first_tick)
      page.add(" to ")
      page.add_number(last_tick)
    }
    :total => page.add("  smaller turns in all")
  }

  if entry.degrees_clockwise < 0 { page.add(": left ") } else { page.add(": right ") }
  page.add_number(entry.degrees_clockwise.abs())
  page.add(" degrees\n")
}
