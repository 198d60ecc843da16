import sim
import ./geometry { Point, square_center }
import ./helpers { any_arena, any_point, arena_of }

fn slabs_in(walls: Walls, area: Area) -> List<Area> {
  var slabs = List<Slab>()
  walls.list_slabs(area, edit slabs)
  slabs.map(slab => slab.box.area())
}

const everywhere = Point { x: 0, y: 0 }.area().grown(1000 * cell_size)

test "a pillar is one slab, and so is a wall until it leaves its tile" {
  expect slabs_in(Walls(arena_of([".##", ".##"])), everywhere)
    == [Area { left: cell_size, top: 0, right: 3 * cell_size - 1, bottom: 2 * cell_size - 1 }]
  expect slabs_in(Walls(arena_of(["#".repeat(40)])), everywhere).map(slab => slab.right)
    == [32 * cell_size - 1, 40 * cell_size - 1]
}

test "each wall is in just one slab, and no other square is in any" (width: u8, height: u8) {
  (long, short) = (1 + width % 70, 1 + height % 6)
  arena = if Sim.below(2) == 0 { any_arena(long, short) } else { any_arena(short, long) }
  slabs = slabs_in(Walls(arena), everywhere)
  for row in 0..=arena.height {
    for column in 0..=arena.width {
      expect slabs.count(slab => slab.meets(square_center(column, row).area()))
        == Int(arena.has_square(column, row) and arena.is_wall(column, row))
    }
  }
}

test "it finds just the slabs that meet an area" (width: u8, height: u8) {
  arena = any_arena(1 + width % 70, 1 + height % 40)
  walls = Walls(arena)
  for _ in 0..10 {
    area = any_point(arena).area().joined(any_point(arena).area()).grown(Sim.below(2) * cell_size)
    expect slabs_in(walls, area) == slabs_in(walls, everywhere).filter(slab => slab.meets(area))
  }
}
