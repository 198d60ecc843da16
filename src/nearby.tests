import sim
import ./helpers { any_arena, any_point }

test "it finds just the spots that a search of them all does" (width: u8, height: u8, count: u8) {
  arena = any_arena(1 + width % 30, 1 + height % 30)
  var nearby = Nearby(arena, 1 + Sim.below(4 * cell_size), Sim.below(100), Sim.below(4))
  for _ in 0..3 {
    spots = spots_at(List.filled_by(Sim.below(Int(count) + 1), _ => any_point(arena)))
    nearby.refill(spots)

    at = any_point(arena)
    distance = Sim.below(sim.one_of([2, 10, 50]) * cell_size)
    var found = List<Size>()
    nearby.each_within(distance, at, spot => found.push(spot.id))
    expected = spots.filter(spot => at.is_within(distance, spot.at)).map(spot => spot.id)
    expect found.sorted() == expected
  }
}
