// Finds the things near a point without looking at the rest.
import ./arena { Arena }
import ./geometry { Area, Point, cell_size }
import ./ring { Level }

// Something that may be bumped into or seen. `id` tells it from the others.
pub data Spot { at: Point, id: Size, lamp: Level }

// The positions `start..end` in a list.
pub data Run { start: Size, end: Size }

// The arena is cut into blocks, and the spots are sorted by block in reading order. So the
// spots in a run of blocks from one row lie together.
pub type Nearby {
  shift: Shift,      // A block is 2^shift wide.
  row_shift: Shift,  // It's 2^row_shift tall.
  columns: Size,
  rows: Size,
  starts: List<Size>,  // Where each block's spots start, and then where the last one's end.
  pub readonly spots: List<Spot>,
}

type Shift = Int where 0 <= it <= 40

// Makes an empty index. Its blocks are at least `min_block` across, and are larger if there would
// otherwise be so many for each spot that clearing them took most of the time. Each step of
// `tallness` doubles their height.
pub fn Nearby.new(arena: Arena, min_block: Int, expected_spots: Size, tallness: Int = 0) -> Nearby {
  var shift: Shift = 0
  loop {
    columns = (arena.width * cell_size).ceil_div(1 << shift)
    row_shift = shift + tallness
    rows = (arena.height * cell_size).ceil_div(1 << row_shift)
    if (1 << shift) >= min_block and columns * rows <= 16 * (expected_spots + 1) {
      return Nearby {
        shift,
        row_shift,
        columns,
        rows,
        starts: List.filled(columns * rows + 1, 0),
        spots: [],
      }
    }

    shift += 1
  }
}

// Replaces the spots, by a counting sort. They all have to be inside the arena.
pub fn Nearby.refill(edit self, spots: [Spot]) {
  @starts.fill(0)
  for spot in spots { @starts[@block_of(spot.at)] += 1 }

  var end: Size = 0
  for edit start in @starts {
    end += start
    start = end
  }

  // Each block is filled from its end, which leaves its start behind.
  @spots.clear()
  @spots.extend(spots)
  for spot in spots {
    block = @block_of(spot.at)
    @starts[block] -= 1
    @spots[@starts[block]] = spot
  }
}

fn Nearby.block_of(self, at: Point) -> Int { (at.y >> @row_shift) * @columns + (at.x >> @shift) }

// Visits each spot that's less than `distance` from `at`, in no particular order.
pub inline fn Nearby.each_within(self, distance: Int, at: Point, visit: fn(Spot)) {
  @each_in(at.area().grown(distance), spot => {
    if at.is_within(distance, spot.at) { visit(spot) }
  })
}

// Visits each spot in the blocks that meet an area. Any two spots always come in the same order.
pub inline fn Nearby.each_in(self, area: Area, visit: fn(Spot)) {
  @each_run(area, run => {
    for spot in @spots[run.start..run.end] { visit(spot) }
  })
}

// The same, but it visits a row of blocks at a time, by where their spots are in `spots`.
pub inline fn Nearby.each_run(self, area: Area, visit: fn(Run)) {
  left = max(area.left, 0) >> @shift
  right = min((area.right >> @shift) + 1, @columns)
  for row in max(area.top, 0) >> @row_shift..min((area.bottom >> @row_shift) + 1, @rows) {
    visit(Run { start: @starts[row * @columns + left], end: @starts[row * @columns + right] })
  }
}
