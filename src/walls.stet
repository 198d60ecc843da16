// The map's walls, merged into rectangular slabs. A room has a few of those, so a ray can be tried
// against each of them sooner than it can be walked from square to square.
import ./arena { Arena }
import ./geometry { Area, cell_size }

// The map is cut into tiles of this many squares to a side, and no slab leaves its tile.
const tile_side = 32
pub const tile_size = tile_side * cell_size

// A slab covers these squares of its tile, up to but not including `right` and `bottom`.
data Slab { left: u8, top: u8, right: u8, bottom: u8 }

pub type Walls {
  columns: Size,
  rows: Size,
  starts: List<Size>,  // Where each tile's slabs start, and then where the last one's end.
  slabs: List<Slab>,
}

pub fn Walls.new(arena: Arena) -> Walls {
  (columns, rows) = (arena.width.ceil_div(tile_side), arena.height.ceil_div(tile_side))
  var starts: List<Size> = [0], slabs = List<Slab>()
  for row in 0..rows {
    for column in 0..columns {
      add_slabs(edit slabs, wall_bits(arena, column * tile_side, row * tile_side))
      starts.push(slabs.size)
    }
  }

  Walls { columns, rows, starts, slabs }
}

// Returns a number for each row of a tile, with a bit for each of its walls.
fn wall_bits(arena: Arena, left: Int, top: Int) -> [u64; tile_side] {
  var bits = [u64(0); tile_side]
  for row in 0..min(tile_side, arena.height - top) {
    for column in 0..min(tile_side, arena.width - left) {
      bits[row] |= u64(arena.is_wall(left + column, top + row)) << column
    }
  }

  bits
}

// Takes each run of walls in a row, along with the rows below for as long as they have it too.
fn add_slabs(edit slabs: List<Slab>, take bits: [u64; tile_side]) {
  for top in 0..tile_side {
    while bits[top] != 0 {
      left = bits[top].trailing_zeros()
      right = left + (~(bits[top] >> left)).trailing_zeros()
      run = (u64(1) << right) - (u64(1) << left)
      var bottom = top
      while bottom < tile_side and (bits[bottom] & run) == run {
        bits[bottom] &= ~run
        bottom += 1
      }

      slabs.push(Slab { left: u8(left), top: u8(top), right: u8(right), bottom: u8(bottom) })
    }
  }
}

// Visits the column and row of each tile that meets the area, and its slabs.
inline fn Walls.each_tile(self, area: Area, visit: fn(Int, Int, [Slab])) {
  for row in max(area.top - 1, 0) / tile_size..min(area.bottom / tile_size + 1, @rows) {
    for column in max(area.left - 1, 0) / tile_size..min(area.right / tile_size + 1, @columns) {
      tile = row * @columns + column
      visit(column, row, @slabs[@starts[tile]..@starts[tile + 1]])
    }
  }
}

// Returns how many slabs `each_in` would have to try.
pub fn Walls.count_near(self, area: Area) -> Int {
  var count = 0
  @each_tile(area, (_, _, slabs) => { count += slabs.size })
  count
}

// Visits each slab that meets the area. A slab's edges lie on the grid's lines.
pub inline fn Walls.each_in(self, area: Area, visit: fn(Area)) {
  @each_tile(
    area,
    (column, row, slabs) => for slab in slabs {
      covered = Area {
        left: column * tile_size + Int(slab.left) * cell_size,
        top: row * tile_size + Int(slab.top) * cell_size,
        right: column * tile_size + Int(slab.right) * cell_size,
        bottom: row * tile_size + Int(slab.bottom) * cell_size,
      }

      if covered.meets(area) { visit(covered) }
    },
  )
}
