// Finds the things near a point without looking at the rest.
part proofs/nearby

import ./arena { Arena }
import ./geometry { Area, Point, cell_size }

// Something that may be bumped into or seen. `id` is its position in the list that it came from.
pub data Spot { at: Point, id: Size }

pub fn spots_at(places: [Point]) -> List<Spot> {
  claim result.size == places.size
  claim every id, at in places { result[id] == Spot { at, id } }

  List.filled_by(places.size, id => Spot { at: places[id], id })
}

// The positions `start..end` in a list.
pub data Run { start: Size, end: Size }

pub spec fn Run.has(self, position: Int) -> Bool { @start <= position < @end }

// The arena is cut into blocks, which are numbered in reading order.
type Grid {
  shift: Shift,      // A block is 2^shift wide.
  row_shift: Shift,  // It's 2^row_shift tall.
  columns: Size,
  rows: Size,
}

type Shift = Int where 0 <= it <= 40

spec fn Grid.has(self, at: Point) -> Bool {
  (at.x >> @shift) < @columns and (at.y >> @row_shift) < @rows
}

fn Grid.block_of(self, at: Point) -> Int { (at.y >> @row_shift) * @columns + (at.x >> @shift) }

// The spots are sorted by block. So the spots in a run of blocks from one row lie together.
pub type Nearby {
  grid: Grid,
  starts: List<Size>,  // Where each block's spots start, and then where the last one's end.
  pub readonly spots: List<Spot>,
  pub readonly arena: ProofOnly<Arena>,
}
  claim every at: Point {
    if @arena.has_point(at) { @grid.has(at) }
  }
  claim @starts.size == @grid.columns * @grid.rows + 1
  claim are_in_order(@starts, @spots.size)
  claim every position, spot in @spots {
    @grid.has(spot.at) and is_in_block(@starts, block_at(@grid, spot.at), position)
  }

spec fn block_at(grid: Grid, at: Point) -> Int {
  (at.y >> grid.row_shift) * grid.columns + (at.x >> grid.shift)
}

spec fn are_in_order(starts: [Size], count: Int) -> Bool {
  every later in 0..starts.size, earlier in 0..=later { starts[earlier] <= starts[later] <= count }
}

spec fn is_in_block(starts: [Size], block: Int, position: Int) -> Bool {
  0 <= block < starts.size - 1 and starts[block] <= position < starts[block + 1]
}

// Makes an empty index. Its blocks are at least `min_block` across, and are larger if there would
// otherwise be so many for each spot that clearing them took most of the time. Each step of
// `tallness` doubles their height.
pub fn Nearby.new(arena: Arena, min_block: Int, expected_spots: Size, tallness: Int = 0) -> Nearby {
  claim result.arena == arena and result.spots.is_empty()

  var shift: Shift = 0
  loop {
    row_shift = shift + tallness
    columns = ((arena.width * cell_size - 1) >> shift) + 1
    rows = ((arena.height * cell_size - 1) >> row_shift) + 1
    if (1 << shift) >= min_block and columns * rows <= 16 * (expected_spots + 1) {
      grid = Grid { shift, row_shift, columns, rows }

      starts: List<Size> = List.filled(columns * rows + 1, 0)
      return Nearby { grid, starts, spots: [], arena: proof_only(arena) }
    }

    shift += 1
  }
}

// Replaces the spots, by a counting sort.
pub fn Nearby.refill(edit self, spots: [Spot]) {
  proved require every spot in spots { @arena.has_point(spot.at) }
  claim @spots.size == spots.size
  claim every spot in spots { @spots.has(spot) }
  claim every spot in @spots { spots.has(spot) }
  claim if have_own_ids(spots) { have_own_ids(@spots) }

  grid = @grid
  spec blocks = spots.map(spot => block_at(grid, spot.at))
  prove every block in blocks { 0 <= block < @starts.size - 1 }
  @starts.fill(0)
  for done, spot in spots {
    invariant every block, count in @starts { count == count_in(blocks[..done], block) }

    @starts[grid.block_of(spot.at)] += 1
  }

  var end: Size = 0
  for block in 0..@starts.size {
    invariant end == count_before(blocks, block)
    invariant every other, start in @starts {
      start == if other < block { count_before(blocks, other + 1) } else { count_in(blocks, other) }
    }

    proof next_block_follows(blocks, block)
    end += @starts[block]
    @starts[block] = end
  }

  // Each block is filled from its end, which leaves its start behind.
  @spots.clear()
  @spots.extend(spots)
  for done, spot in spots {
    invariant every block, start in @starts {
      start == count_before(blocks, block + 1) - count_in(blocks[..done], block)
    }

    invariant every i in 0..done { @spots.get(place_of(blocks, i)) == spots[i] }

    block = grid.block_of(spot.at)
    proof places_differ(blocks)
    prove count_in(blocks[..done + 1], block) == count_in(blocks[..done], block) + 1
    @starts[block] -= 1
    prove @starts[block] == place_of(blocks, done)
    @spots[@starts[block]] = spot
  }

  prove every block, start in @starts { start == count_before(blocks, block) }

  proof every_place_is_taken(blocks)

  prove every position, spot in @spots {
    any index in 0..spots.size { place_of(blocks, index) == position and spots[index] == spot }
  }
}

pub spec fn have_own_ids(spots: [Spot]) -> Bool {
  every later in 0..spots.size, earlier in 0..later { spots[earlier].id != spots[later].id }
}

pub spec fn Nearby.has_spot_at(self, at: Point) -> Bool {
  any spot in @spots { spot.at == at }
}

// Visits each spot that's less than `distance` from `at`, in no particular order.
pub inline fn Nearby.each_within(self, distance: Int, at: Point, visit: fn(Spot)) {
  @each_in(at.area().grown(distance), spot => {
    if at.is_within(distance, spot.at) { visit(spot) }
  })
}

// Visits each spot in the blocks that meet an area. Any two spots always come in the same order.
pub inline fn Nearby.each_in(self, area: Area, visit: fn(Spot)) {
  blocks = @grid.blocks_in(area)
  for row in blocks.top..blocks.bottom {
    run = @run_in(row, blocks)
    for spot in @spots[run.start..run.end] { visit(spot) }
  }
}

// The same, but it lists where they are in `spots`, a row of blocks at a time. It leaves out the
// positions before `first`.
pub fn Nearby.list_runs(self, area: Area, first: Size, edit runs: List<Run>) {
  claim every run in runs { first <= run.start < run.end <= @spots.size }
  claim every position in first..@spots.size {
    if area.has(@spots[position].at) {
      any run in runs { run.has(position) }
    }
  }

  runs.clear()
  blocks = @grid.blocks_in(area)
  for row in blocks.top..blocks.bottom {
    invariant every position in first..@spots.size {
      if area.has(@spots[position].at) and (@spots[position].at.y >> @grid.row_shift) < row {
        any run in runs { run.has(position) }
      }
    }

    run = @run_in(row, blocks)
    start = max(run.start, first)
    if start < run.end { runs.push(Run { start, end: run.end }) }
  }
}

// Returns the columns and rows of the blocks that meet an area, up to `right` and `bottom`.
inline fn Grid.blocks_in(self, area: Area) -> Area {
  claim every at: Point {
    if area.has(at) and @has(at) {
      result.left <= (at.x >> @shift) < result.right
        and result.top <= (at.y >> @row_shift) < result.bottom
    }
  }

  Area {
    left: max(area.left, 0) >> @shift,
    top: max(area.top, 0) >> @row_shift,
    right: min((area.right >> @shift) + 1, @columns),
    bottom: min((area.bottom >> @row_shift) + 1, @rows),
  }
}

inline fn Nearby.run_in(self, row: Int, blocks: Area) -> Run {
  claim result.end <= @spots.size
  claim every position, spot in @spots {
    if (spot.at.y >> @grid.row_shift) == row
        and blocks.left <= (spot.at.x >> @grid.shift) < blocks.right {
      result.has(position)
    }
  }

  first = row * @grid.columns
  Run { start: @starts[first + blocks.left], end: @starts[first + blocks.right] }
}
