// The map's walls, merged into rectangular slabs. A room has a few of those, so a ray can be tried
// against each of them sooner than it can be walked from square to square.
import ./arena { Arena }
import ./geometry { Area, Box, cell_size }

// The map is cut into tiles of this many squares to a side, and no slab leaves its tile.
const tile_side = 32
pub const tile_size = tile_side * cell_size

// A slab covers these squares of its tile, up to but not including `right` and `bottom`.
data Slab { left: u8, top: u8, right: u8, bottom: u8 }

// Whether a box is no larger than a tile, and has the whole of a square in it.
pub spec fn is_slab_over(box: Box, column: Int, row: Int) -> Bool {
  is_slab(box)
    and box.left <= column * cell_size
    and (column + 1) * cell_size - 1 <= box.right
    and box.top <= row * cell_size
    and (row + 1) * cell_size - 1 <= box.bottom
}

pub spec fn is_slab(box: Box) -> Bool {
  0 <= box.right - box.left < tile_size and 0 <= box.bottom - box.top < tile_size
}

// `tiles` has each tile's slabs, in reading order.
pub type Walls { columns: Size, rows: Size, tiles: List<List<Slab>> }

pub fn Walls.new(arena: Arena) -> Walls {
  (columns, rows) = (arena.width.ceil_div(tile_side), arena.height.ceil_div(tile_side))
  tiles = List.filled_by(columns * rows, tile => {
    slabs_of(wall_bits(arena, tile % columns * tile_side, tile / columns * tile_side))
  })

  Walls { columns, rows, tiles }
}

// Returns a number for each row of a tile, with a bit for each of its walls.
fn wall_bits(arena: Arena, left: Int, top: Int) -> [u64; tile_side] {
  var bits = [u64(0); tile_side]
  for row in 0..min(tile_side, arena.height - top) {
    for column in 0..min(tile_side, arena.width - left) {
      bits[row] |= u64(arena.is_wall(left + column, top + row)) << column
    }
  }

  bits
}

// Takes each run of walls in a row, along with the rows below for as long as they have it too.
fn slabs_of(take bits: [u64; tile_side]) -> List<Slab> {
  var slabs = List<Slab>()
  for top in 0..tile_side {
    while bits[top] != 0 {
      left = bits[top].trailing_zeros()
      right = left + (~(bits[top] >> left)).trailing_zeros()
      run = (u64(1) << right) - (u64(1) << left)
      var bottom = top
      while bottom < tile_side and (bits[bottom] & run) == run {
        bits[bottom] &= ~run
        bottom += 1
      }

      slabs.push(Slab { left: u8(left), top: u8(top), right: u8(right), bottom: u8(bottom) })
    }
  }

  slabs
}

// Returns the columns and rows of the tiles that meet an area, up to `right` and `bottom`.
fn Walls.tiles_in(self, area: Area) -> Area {
  Area {
    left: max(area.left, 0) / tile_size,
    top: max(area.top, 0) / tile_size,
    right: min(area.right / tile_size + 1, @columns),
    bottom: min(area.bottom / tile_size + 1, @rows),
  }
}

// Returns how many slabs `list_slabs` would have to try.
pub fn Walls.count_near(self, area: Area) -> Int {
  tiles = @tiles_in(area)
  var count = 0
  for row in tiles.top..tiles.bottom {
    for column in tiles.left..tiles.right { count += @tiles[row * @columns + column].size }
  }

  count
}

// Adds the units that are covered by each slab that meets the area.
pub fn Walls.list_slabs(self, area: Area, edit found: List<Box>) {
  tiles = @tiles_in(area)
  for row in tiles.top..tiles.bottom {
    for column in tiles.left..tiles.right {
      for slab in @tiles[row * @columns + column] {
        covered = slab.placed(column, row)
        if covered.meets(area) { found.push(covered.box()) }
      }
    }
  }
}

inline fn Slab.placed(self, column: Int, row: Int) -> Area {
  Area {
    left: column * tile_size + Int(@left) * cell_size,
    top: row * tile_size + Int(@top) * cell_size,
    right: column * tile_size + Int(@right) * cell_size - 1,
    bottom: row * tile_size + Int(@bottom) * cell_size - 1,
  }
}
