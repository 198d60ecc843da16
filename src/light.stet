// How much light reaches a tortoise's eyes.
import ./arena { Arena, Square }
import ./changes { Change, obeys }
import ./geometry { Heading, Offset, Point, cell_size, degree, direction, turned, unit_length }
import ./nearby { Nearby, spots_at }
import ./rays { Viewers, is_in_reach }
import ./ring { Level, full_level }
import ./rows { Mask, has_lane, lanes }
import ./scene { Scene }
import ./shadow { is_hidden }

// An eye that faces a lamp from one square away reads about half of its strength.
pub table Glow | strength: Int | reach: Int {
  lamp         | 2000          | 24 * cell_size
  hutch        | 2000          | 40 * cell_size
  tortoise     | 500           | 6 * cell_size
}

// Each eye looks this far to its side, and takes light from the half circle around that line.
const eye_angle = 45 * degree

// This keeps enough digits in a gain, and leaves room to multiply it by a distance.
pub const gain_scale = 1 << 20

// Returns the lights that stand on one kind of square. A fixed light is always at its full level.
pub fn fixed_lights(arena: Arena, kind: Square, glow: Glow) -> Nearby {
  claim every spot in result.spots { arena.is_center_of(kind, spot.at) }

  lights_at(arena, arena.centers_of(kind), glow)
}

// Returns where fixed lamps are lit once some changes have been made to these. It doesn't look at
// the map, so it's as quick on a large one as on a small one.
pub fn lit_after(lamps: Nearby, changes: [Change]) -> List<Point> {
  claim every at: Point {
    obeys(changes, :lamp(at), lamps.has_spot_at(at), result.has(at))
  }

  var switched = Map<Point, Bool>()
  for done, change in changes {
    invariant every at, is_on in switched {
      any each in changes[..done] { each.act == :switch(:lamp(at), is_on) }
    }

    invariant every each in changes[..done] {
      if each.act is :switch(:lamp(at), _) { switched.has(at) }
    }

    if change.act is :switch(:lamp(at), is_on) { switched[at] = is_on }
  }

  var lit = lamps.spots.map(spot => spot.at)
  lit.retain(at => not switched.has(at))
  spec kept = lit
  prove every at: Point {
    kept.has(at) == (lamps.has_spot_at(at) and not switched.has(at))
  }

  for at, is_on in switched {
    invariant every each: Point {
      lit.has(each) == (kept.has(each) or (switched.get(each) == true and not _rest.has(each)))
    }

    if is_on { lit.push(at) }
  }

  lit
}

pub fn lights_at(arena: Arena, centers: [Point], glow: Glow) -> Nearby {
  proved require every at in centers { arena.has_point(at) }
  claim every at: Point { result.has_spot_at(at) == centers.has(at) }

  var lights = Nearby(arena, glow.reach / 2, centers.size)
  lights.refill(spots_at(centers))
  lights
}

// Whether any of a lamp's light can get to a place. None does from straight overhead.
pub spec fn shines_on(arena: Arena, lamp: Point, glow: Glow, at: Point) -> Bool {
  lamp != at and is_in_reach(glow.reach, lamp, at) and not is_hidden(arena, at, lamp)
}

// Whether the light on some square of one kind shines on a place.
pub spec fn is_lit(arena: Arena, kind: Square, glow: Glow, at: Point) -> Bool {
  any lamp: Point {
    arena.is_center_of(kind, lamp) and shines_on(arena, lamp, glow, at)
  }
}

// Whether one of the fixed lamps that are lit does.
pub spec fn is_lamplit(arena: Arena, lamps: Nearby, at: Point) -> Bool {
  any lamp: Point {
    lamps.has_spot_at(lamp) and shines_on(arena, lamp, :lamp, at)
  }
}

pub spec fn is_dark(arena: Arena, scene: Scene, glow: Glow, at: Point) -> Bool {
  every lamp in scene.lamps.places { not shines_on(arena, lamp, glow, at) }
}

// A pair of eyes, and the light that they've gathered so far. Those are sums of whole numbers, in
// thousandths of a level, so the order of the lamps can't change them.
pub type Eyes {
  pub readonly at: Point,
  left_axis: Offset,
  right_axis: Offset,
  left: Int,
  right: Int,
}

pub fn left_axis(heading: Heading) -> Offset { direction(turned(heading, -eye_angle)) }

pub fn Eyes.new(at: Point, heading: Heading) -> Eyes {
  right_axis = direction(turned(heading, eye_angle))
  Eyes { at, left_axis: left_axis(heading), right_axis, left: 0, right: 0 }
}

pub fn Eyes.levels(self) -> (Level, Level) {
  (Level(min(@left / full_level, full_level)), Level(min(@right / full_level, full_level)))
}

// This is the plain way, which the tests compare a flock with. `level_of` takes a spot's id.
pub inline fn Eyes.gather(
  edit self,
  arena: Arena,
  lights: Nearby,
  glow: Glow,
  level_of: fn(Size) -> Level,
) {
  at = @at
  lights.each_within(glow.reach, at, spot => @look_at(arena, spot.at, level_of(spot.id), glow))
}

// The same, with a scene's lamps.
pub inline fn Eyes.gather_from(edit self, arena: Arena, scene: Scene, glow: Glow) {
  claim if is_dark(arena, scene, glow, old @at) { self == old self }

  at = @at
  scene.each_lamp_within(glow.reach, at, (lamp, level) => {
    invariant @at == at and (self == old self or not is_dark(arena, scene, glow, at))

    prove is_in_reach(glow.reach, lamp, at)
    @look_at(arena, lamp, level, glow)
  })
}

// A lamp that's straight overhead, as the tortoise's own is, lights neither eye.
inline fn Eyes.look_at(edit self, arena: Arena, lamp: Point, level: Level, glow: Glow) {
  claim if shadow.is_clear(arena, old @at, lamp) returns false { self == old self }
  claim if lamp == old @at or is_hidden(arena, old @at, lamp) { self == old self }

  offset = @at.offset_to(lamp)
  to_left = max(@left_axis.dot(offset), 0)
  to_right = max(@right_axis.dot(offset), 0)
  if to_left + to_right == 0 { return }
  if not shadow.is_clear(arena, @at, lamp) { return }

  gain = gain_at(offset.length_squared(), level, glow)
  @left += to_left * gain / (unit_length * gain_scale)
  @right += to_right * gain / (unit_length * gain_scale)
}

// Light that spreads over a floor falls off as 1 / distance. An eye's dot product already has the
// distance as a factor, so dividing it by the square gives that law with no square root. The light
// also fades to nothing at its reach, and lamps hang one square above the floor.
pub inline fn gain_at(distance_squared: Int, lamp: Level, glow: Glow) -> Int {
  reach_squared = glow.reach * glow.reach
  faded = glow.strength * lamp * (reach_squared - distance_squared) / reach_squared
  faded * cell_size * gain_scale / (distance_squared + cell_size * cell_size)
}

// How brightly the floor is lit under the `wanted` viewers, for pictures. Far from a lamp, it's
// what an eye would read.
pub inline fn brightness_of_row(
  arena: Arena,
  scene: Scene,
  glow: Glow,
  viewers: Viewers,
  wanted: Mask,
) -> [F64; lanes] {
  var totals = [0.0; lanes]
  scene.each_seen(arena, viewers, wanted, glow.reach, (lamp, seen_by) => {
    for k in 0..lanes {
      (x, y) = (F64(lamp.x - viewers.x[k]), F64(lamp.y - viewers.y[k]))
      distance_squared = x.mul_add(x, y * y)
      shine = float_gain_at(distance_squared, glow)
        * (distance_squared + F64(cell_size * cell_size)).sqrt()
      totals[k] += if has_lane(seen_by, k) & (shine > 0.0) { shine } else { 0.0 }
    }
  })

  for k in 0..lanes { totals[k] /= F64(gain_scale * full_level) }
  totals
}

// This is `gain_at` for a fully lit lamp. Each product is a number below 2^53 times a power
// of two, so it's exact. Only the last quotient can round up to a whole number, which is undone.
inline fn float_gain_at(distance_squared: F64, glow: Glow) -> F64 {
  reach_squared = F64(glow.reach * glow.reach)
  faded =
    (F64(glow.strength * full_level) * (reach_squared - distance_squared) / reach_squared).floor()
  (light, spread) =
    (faded * F64(cell_size * gain_scale), distance_squared + F64(cell_size * cell_size))
  gain = (light / spread).floor()
  if gain.mul_add(spread, -light) > 0.0 { gain - 1.0 } else { gain }
}
