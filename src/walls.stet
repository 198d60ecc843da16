// The map's walls, merged into rectangular slabs. A room has a few of those, so a ray can be tried
// against each of them sooner than it can be walked from square to square.
import ./arena { Arena }
import ./geometry { Area, Box, cell_size, max_side }

// The map is cut into tiles of this many squares to a side, and no slab leaves its tile.
const tile_side = 32
const tile_size = tile_side * cell_size

// A slab as it's stored. It covers these squares of its tile, up to but not including `right` and
// `bottom`.
data Patch { left: u8, top: u8, right: u8, bottom: u8 }

// A slab, ready for rays to be tried against it. In half units, `x` and `y` are its middle, and
// `width` and `height` are the way from there to its corner.
pub type Slab {
  pub readonly box: Box,
  pub readonly x: Doubled,
  pub readonly y: Doubled,
  pub readonly width: F32,
  pub readonly height: F32,
}
  claim @x == @box.left + @box.right and identical(@width, F32(@box.right - @box.left + 1))
  claim @y == @box.top + @box.bottom and identical(@height, F32(@box.bottom - @box.top + 1))

pub type Doubled = i32 where 0 <= it < 2 * max_side * cell_size

inline fn Slab.new(box: Box) -> Slab {
  claim result.box == box

  Slab {
    box,
    x: box.left + box.right,
    y: box.top + box.bottom,
    width: F32(box.right - box.left + 1),
    height: F32(box.bottom - box.top + 1),
  }
}

// Whether a box is no larger than a tile, and has the whole of a square in it.
pub spec fn is_slab_over(box: Box, column: Int, row: Int) -> Bool {
  is_slab(box)
    and box.left <= column * cell_size
    and (column + 1) * cell_size - 1 <= box.right
    and box.top <= row * cell_size
    and (row + 1) * cell_size - 1 <= box.bottom
}

pub spec fn is_slab(box: Box) -> Bool {
  0 <= box.right - box.left < tile_size and 0 <= box.bottom - box.top < tile_size
}

pub spec fn has_slab_over(slabs: [Slab], column: Int, row: Int) -> Bool {
  any slab in slabs { is_slab_over(slab.box, column, row) }
}

// `tiles` has each tile's slabs, in reading order.
pub type Walls {
  columns: Size,
  rows: Size,
  tiles: List<List<Patch>>,
  pub readonly arena: ProofOnly<Arena>,
}
  claim @columns == @arena.width.ceil_div(tile_side) and @rows == @arena.height.ceil_div(tile_side)
  claim every row in 0..@rows, column in 0..@columns {
    @tiles.get(row * @columns + column) is some(slabs)
      and are_slabs_of(slabs, @arena, column * tile_side, row * tile_side)
  }

// Whether every wall of the tile that starts at this square is in one of the slabs.
spec fn are_slabs_of(slabs: [Patch], arena: Arena, left: Int, top: Int) -> Bool {
  every row in 0..tile_side, column in 0..tile_side {
    if arena.has_wall(left + column, top + row) { covers(slabs, column, row) }
  }
}

spec fn covers(slabs: [Patch], column: Int, row: Int) -> Bool {
  any slab in slabs {
    slab.left <= column < slab.right <= tile_side and slab.top <= row < slab.bottom <= tile_side
  }
}

pub fn Walls.new(arena: Arena) -> Walls {
  claim result.arena == arena

  (columns, rows) = (arena.width.ceil_div(tile_side), arena.height.ceil_div(tile_side))
  tiles = List.filled_by(columns * rows, tile => {
    slabs_of(wall_bits(arena, tile % columns * tile_side, tile / columns * tile_side))
  })

  Walls { columns, rows, tiles, arena: proof_only(arena) }
}

// Returns a number for each row of a tile, with a bit for each of its walls.
fn wall_bits(arena: Arena, left: Size, top: Size) -> [u64; tile_side] {
  claim every row in 0..tile_side, column in 0..64 {
    has_bit(result[row], column)
      == (column < tile_side and arena.has_wall(left + column, top + row))
  }

  claim every row in 0..tile_side { result[row] < 1 << tile_side }

  var bits = [u64(0); tile_side]
  for row in 0..min(tile_side, arena.height - top) {
    for column in 0..min(tile_side, arena.width - left) {
      invariant every r in 0..tile_side, c in 0..64 {
        has_bit(bits[r], c)
          == ((r < row or r == row and c < column)
            and c < tile_side
            and arena.has_wall(left + c, top + r))
      }

      bits[row] |= u64(arena.is_wall(left + column, top + row)) << column
    }
  }

  bits
}

// Takes each run of walls in a row, along with the rows below for as long as they have it too.
fn slabs_of(take bits: [u64; tile_side]) -> List<Patch> {
  proved require every row in 0..tile_side { bits[row] < 1 << tile_side }
  claim every row in 0..tile_side, column in 0..tile_side {
    if has_bit(bits[row], column) { covers(result, column, row) }
  }

  spec walls = bits
  var slabs = List<Patch>()
  for top in 0..tile_side {
    invariant every row in 0..top { bits[row] == 0 }

    while bits[top] != 0 {
      invariant are_left_or_covered(walls, bits, slabs)

      left = bits[top].trailing_zeros()
      right = left + (~(bits[top] >> left)).trailing_zeros()
      run = (u64(1) << right) - (u64(1) << left)
      prove right <= tile_side
      spec before = bits
      var bottom = top
      while bottom < tile_side and (bits[bottom] & run) == run {
        invariant top <= bottom <= tile_side
        invariant every row in 0..tile_side, column in 0..64 {
          has_bit(bits[row], column)
            == (has_bit(before[row], column)
              and not (top <= row < bottom and left <= column < right))
        }

        proof run_is_cleared(bits[bottom], left, right)
        bits[bottom] &= ~run
        bottom += 1
      }

      slabs.push(Patch { left: u8(left), top: u8(top), right: u8(right), bottom: u8(bottom) })
    }
  }

  slabs
}

spec fn are_left_or_covered(
  walls: [u64; tile_side],
  bits: [u64; tile_side],
  slabs: [Patch],
) -> Bool {
  (every row in 0..tile_side { bits[row] < 1 << tile_side })
    and every row in 0..tile_side, column in 0..tile_side {
      if has_bit(walls[row], column) { has_bit(bits[row], column) or covers(slabs, column, row) }
    }
}

// Returns the columns and rows of the tiles that meet an area, up to `right` and `bottom`.
fn Walls.tiles_in(self, area: Area) -> Area {
  Area {
    left: max(area.left, 0) / tile_size,
    top: max(area.top, 0) / tile_size,
    right: min(area.right / tile_size + 1, @columns),
    bottom: min(area.bottom / tile_size + 1, @rows),
  }
}

// Returns how many slabs `list_slabs` would have to try.
pub fn Walls.count_near(self, area: Area) -> Int {
  tiles = @tiles_in(area)
  var count = 0
  for row in tiles.top..tiles.bottom {
    for column in tiles.left..tiles.right { count += @tiles[row * @columns + column].size }
  }

  count
}

// Adds the units that are covered by each slab that meets the area.
pub fn Walls.list_slabs(self, area: Area, edit found: List<Slab>) {
  claim every column: Int, row: Int {
    if @has_wall_in(area, column, row) { has_slab_over(found, column, row) }
  }

  tiles = @tiles_in(area)
  for row in tiles.top..tiles.bottom {
    for column in tiles.left..tiles.right {
      invariant every c: Int, r: Int {
        if @has_wall_in(area, c, r)
            and (r / tile_side < row or r / tile_side == row and c / tile_side < column) {
          has_slab_over(found, c, r)
        }
      }

      slabs = @tiles[row * @columns + column]
      prove are_slabs_of(slabs, @arena, column * tile_side, row * tile_side)
      for done, slab in slabs {
        invariant every c: Int, r: Int {
          if @has_wall_in(area, c, r)
              and covers(slabs[..done], c - column * tile_side, r - row * tile_side) {
            has_slab_over(found, c, r)
          }
        }

        covered = slab.placed(column, row)
        if covered.meets(area) { found.push(Slab(covered.box())) }
      }
    }
  }
}

// Whether a square is a wall, and meets an area.
pub spec fn Walls.has_wall_in(self, area: Area, column: Int, row: Int) -> Bool {
  @arena.has_wall(column, row)
    and area.left < (column + 1) * cell_size
    and column * cell_size <= area.right
    and area.top < (row + 1) * cell_size
    and row * cell_size <= area.bottom
}

inline fn Patch.placed(self, column: Int, row: Int) -> Area {
  Area {
    left: column * tile_size + Int(@left) * cell_size,
    top: row * tile_size + Int(@top) * cell_size,
    right: column * tile_size + Int(@right) * cell_size - 1,
    bottom: row * tile_size + Int(@bottom) * cell_size - 1,
  }
}

proof fn run_is_cleared(bits: u64, left: Int, right: Int) {
  require 0 <= left <= right <= tile_side

  spec run = u64((1 << right) - (1 << left))
  claim every column in 0..64 {
    has_bit(bits & ~run, column) == (has_bit(bits, column) and not (left <= column < right))
  }
}
