// What's known while the blocked puts are being found.
part of puts

// Whether these are some of the puts, by their squares, and include all that could have room.
spec fn are_open(open: Map<Point, Put>, puts: [Put], places: [Point]) -> Bool {
  (every at, put in open { put.at == at and puts.has(put) }) and every choice: List<Put> {
    if are_among(choice, puts) and have_room(choice, places) {
      every put in choice { open.get(put.at) == put }
    }
  }
}

// Whether no choice of puts that has room lifts any of these.
spec fn must_stay(ids: [Size], puts: [Put], places: [Point]) -> Bool {
  (every id in ids { id < places.size }) and every choice: List<Put> {
    if are_among(choice, puts) and have_room(choice, places) {
      every put in choice { not ids.has(put.id) }
    }
  }
}

// Whether a tortoise is lifted by one of the open puts, or else in the way of none.
spec fn is_no_obstacle(open: Map<Point, Put>, id: Int, place: Point) -> Bool {
  (any _, put in open { put.id == id }) or every at, _ in open { not overlap(at, place) }
}

// Whether just some puts that overlap a place have been taken away, and their tortoises listed.
spec fn has_blocked(
  open: Map<Point, Put>,
  staying: [Size],
  was_open: Map<Point, Put>,
  was_staying: [Size],
  place: Point,
) -> Bool {
  (every at, put in open { was_open.get(at) == put })
    and (every at, put in was_open { open.has(at) or (overlap(at, place) and staying.has(put.id)) })
    and (every id in was_staying { staying.has(id) })
    and every id in staying {
      was_staying.has(id) or any at, put in was_open { put.id == id and overlap(at, place) }
    }
}

proof fn overlap_is_near(at: Point) {
  claim every other: Point {
    if overlap(other, at) {
      (other.x - at.x).abs() < diameter and (other.y - at.y).abs() < diameter
    }
  }
}
