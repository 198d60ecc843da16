import random
import ./helpers { any_arena, any_point }
import ./model

fn to_column(id: Size, column: Int) -> Put {
  Put { id, at: square_center(column, 0), heading: none }
}

// Tortoise 0 stands in column 0, and so on. Returns the ids of those that are carried.
fn carried(count: Size, puts: [Put]) -> List<Size> {
  unblocked(puts, List.filled_by(count, id => square_center(id, 0))).map(put => put.id).sorted()
}

test "a tortoise may be put where it stands, or where another is lifted" {
  expect carried(2, [to_column(0, 0)]) == [0]
  expect carried(2, [to_column(0, 1), to_column(1, 0)]) == [0, 1]
  expect carried(3, [to_column(0, 1), to_column(1, 2), to_column(2, 3)]) == [0, 1, 2]
}

test "one that's blocked stays, and so blocks the next" {
  expect carried(4, [to_column(0, 1), to_column(1, 2), to_column(3, 9)]) == [3]
}

test "shells may touch, even at the grid's far edge" {
  (column, gap) = (each(1, max_side - 1), each(diameter - 1, diameter))
  put = to_column(0, column)
  places = [square_center(5, 5), Point { ..put.at, x: put.at.x - gap }]
  expect unblocked([put], places).size == Int(gap == diameter)
}

test "the puts that are made are the plain model's, in any order" (count: u8, seed: u32) {
  arena = any_arena(4, 3, walls: 0, lights: 0)
  places = List.filled_by(count % 9, _ => any_point(arena))
  var centers = arena.centers_of(:floor), puts = List<Put>(), rng = random.new(seed)
  rng.shuffle(edit centers)
  for id in 0..places.size {
    if rng.below(4) > 0 { puts.push(Put { id, at: centers[id], heading: none }) }
  }

  expected = model.possible_puts(puts, places)
  rng.shuffle(edit puts)
  expect unblocked(puts, places).sorted_by(put => put.id) == expected
}
