// The lamps and walls around one part of the map, and which of a row of viewers each lamp reaches.
//
// Places here are F32s, measured from the scene's origin. They're all within 2^21 units of it, so
// they're held exactly, and only their products are rounded. A ray that passes so near a corner
// that the rounding could matter is reported as unsure, and is left to `shadow.is_clear`.
import cpu/simd512
import ./geometry { Area, Coordinates, Point }
import ./nearby { Nearby, Spot }
import ./rows { Floats, LaneCount, Mask, each_lane, first_lanes, lanes, lanes_where }
import ./walls { Walls, tile_size }

// A scene's viewers have to be in an area that's no wider or taller than this.
pub const max_span = 2 * tile_size

// A rectangle, by its middle and the distances from there to its edges.
pub data Box { x: F32, y: F32, half_width: F32, half_height: F32 }

pub data Lamp { x: F32, y: F32, level: F32 }
data LampRow { x: Floats, y: Floats, level: Floats }

// `frame` is a box around them all.
pub data Viewers { x: Floats, y: Floats, frame: Box }

pub type Scene {
  pub readonly origin: Point = Point { x: 0, y: 0 },
  lamp_count: Size = 0,
  lamps: List<LampRow> = [],
  slabs: List<Box> = [],
}

pub fn Scene.new() -> Scene { Scene {} }

// Rounding moves a slab's edge by less than this many units.
const doubt: F32 = 2.0

// Empties the scene, for viewers in another area.
pub fn Scene.move_to(edit self, area: Area) {
  require area.right - area.left <= max_span, area.bottom - area.top <= max_span

  @origin = Point { x: max(area.left, 0), y: max(area.top, 0) }
  @lamp_count = 0
  @slabs.clear()
}

pub fn Scene.clear_lamps(edit self) { @lamp_count = 0 }

pub inline fn Scene.add_walls(edit self, area: Area, walls: Walls) {
  walls.each_in(area, covered => @slabs.push(@slab_of(covered)))
}

pub inline fn Scene.add_lamp(edit self, lamp: Lamp) {
  if @lamp_count == @lamps.size * lanes {
    @lamps.push(LampRow { x: [0.0; lanes], y: [0.0; lanes], level: [0.0; lanes] })
  }

  edit row = @lamps[@lamp_count / lanes]
  lane = @lamp_count % lanes
  (row.x[lane], row.y[lane], row.level[lane]) = (lamp.x, lamp.y, lamp.level)
  @lamp_count += 1
}

// Fills the scene with the lights that reach an area, in the order that `lights` has them, and with
// the slabs that could shade it from them.
pub simd fn Scene.survey(edit self, area: Area, lights: Nearby, reach: Int, walls: Walls) {
  simd512.enable()
  @move_to(area)
  var crossed = area
  lights.each_in(area.grown(reach), light => {
    if area.is_within(reach, light.at) {
      (x, y) = (F32(light.at.x - @origin.x), F32(light.at.y - @origin.y))
      @add_lamp(Lamp { x, y, level: F32(light.lamp) })
      crossed = crossed.joined(light.at.area())
    }
  })

  frame = @frame_of(area)
  walls.each_in(crossed, covered => {
    slab = @slab_of(covered)
    for index in 0..@lamp_count.ceil_div(lanes) {
      if (may_shade(slab, @lamps[index], frame) & @lamps_in_row(index)) != 0 {
        @slabs.push(slab)
        break
      }
    }
  })
}

pub inline fn Scene.viewers_at(self, x: Coordinates, y: Coordinates) -> Viewers {
  var viewers = Viewers { x: [0.0; lanes], y: [0.0; lanes], frame: @frame_of(area_around(x, y)) }
  (left, top) = (i32(@origin.x), i32(@origin.y))
  for k in 0..lanes {
    (viewers.x[k], viewers.y[k]) = (F32(x[k] - left), F32(y[k] - top))
  }

  viewers
}

pub inline fn area_around(x: Coordinates, y: Coordinates) -> Area {
  var left = x[0], right = x[0], top = y[0], bottom = y[0]
  for k in 0..lanes { left = min(left, x[k]) }
  for k in 0..lanes { right = max(right, x[k]) }
  for k in 0..lanes { top = min(top, y[k]) }
  for k in 0..lanes { bottom = max(bottom, y[k]) }
  Area { left, top, right, bottom }
}

// Visits each lamp that's less than `distance` from a viewer.
pub inline fn Scene.each_lamp_within(self, distance: Int, at: Point, visit: fn(Spot)) {
  frame = @frame_of(at.area())
  for index in 0..@lamp_count.ceil_div(lanes) {
    row = @lamps[index]
    each_lane(frame.lanes_within(distance, row.x, row.y) & @lamps_in_row(index), lamp => {
      spot = @spot_of(Lamp { x: row.x[lamp], y: row.y[lamp], level: row.level[lamp] })
      if at.is_within(distance, spot.at) { visit(spot) }
    })
  }
}

// Returns the places that are less than `distance` from the box, and perhaps some at just over it.
pub inline fn Box.lanes_within(self, distance: Int, xs: Floats, ys: Floats) -> Mask {
  limit = F32(distance) + doubt
  lanes_where(k => {
    (across, down) = ((xs[k] - @x).abs() - @half_width, (ys[k] - @y).abs() - @half_height)
    (x, y) = (if across > 0.0 { across } else { 0.0 }, if down > 0.0 { down } else { 0.0 })
    x.mul_add(x, y * y) < limit * limit
  })
}

// Undoes the change to F32s, which loses nothing.
inline fn Scene.spot_of(self, lamp: Lamp) -> Spot {
  at = Point { x: @origin.x + whole(lamp.x), y: @origin.y + whole(lamp.y) }
  Spot { at, id: 0, lamp: i32(whole(lamp.level)) }
}

inline fn whole(number: F32) -> Int { number.to_int() else panic("it was made from an integer") }

inline fn Scene.frame_of(self, area: Area) -> Box {
  Box {
    x: F32(area.left + area.right - 2 * @origin.x) * 0.5,
    y: F32(area.top + area.bottom - 2 * @origin.y) * 0.5,
    half_width: F32(area.right - area.left) * 0.5,
    half_height: F32(area.bottom - area.top) * 0.5,
  }
}

// A ray runs between the middles of units, which is the same as moving each slab back by a half.
inline fn Scene.slab_of(self, covered: Area) -> Box {
  box = @frame_of(covered)
  Box { ..box, x: box.x - 0.5, y: box.y - 0.5 }
}

inline fn Scene.lamps_in_row(self, index: Size) -> Mask {
  first_lanes(LaneCount(min(@lamp_count - index * lanes, lanes)))
}

// Visits each lamp that some viewer can see, in order, with those of `wanted` that can. Returns the
// viewers for which that may have been wrong. It ignores walls that are beyond a lamp's reach.
pub inline fn Scene.each_seen(self, viewers: Viewers, wanted: Mask, reach: Int, visit: fn(Lamp, Mask)) -> Mask {
  var unsure: Mask = 0
  for index in 0..@lamp_count.ceil_div(lanes) {
    row = @lamps[index]
    var seen_by = [wanted; lanes], shining = @lamps_in_row(index)
    for slab in @slabs {
      near = slab.lanes_within(reach, row.x, row.y) & shining
      if near == 0 { continue }
      each_lane(may_shade(slab, row, viewers.frame) & near, lamp => {
        (shaded, grazed) = shadow_of(slab, row.x[lamp], row.y[lamp], viewers)
        seen_by[lamp] &= ~shaded
        unsure |= grazed & seen_by[lamp]
        shining &= ~(u16(seen_by[lamp] == 0) << lamp)
      })
    }

    each_lane(shining, lamp => {
      visit(Lamp { x: row.x[lamp], y: row.y[lamp], level: row.level[lamp] }, seen_by[lamp])
    })
  }

  unsure
}

// Returns the viewers whose rays to a lamp surely touch a slab, and those whose rays may. A ray
// touches it if they overlap across the map, down the map, and at right angles to the ray.
inline fn shadow_of(slab: Box, lamp_x: F32, lamp_y: F32, viewers: Viewers) -> (Mask, Mask) {
  (slab_x, slab_y) = (slab.x - lamp_x, slab.y - lamp_y)
  var depth: Floats = [0.0; lanes], margin: Floats = [0.0; lanes], gap: Floats = [0.0; lanes]
  for k in 0..lanes {
    (x, y) = (viewers.x[k] - lamp_x, viewers.y[k] - lamp_y)
    gap_x = (2.0 * slab_x - x).abs() - x.abs() - 2.0 * slab.half_width
    gap_y = (2.0 * slab_y - y).abs() - y.abs() - 2.0 * slab.half_height
    gap[k] = if gap_x > gap_y { gap_x } else { gap_y }
    depth[k] = slab.half_width.mul_add(y.abs(), slab.half_height * x.abs())
      - slab_x.mul_add(y, -slab_y * x).abs()
    margin[k] = doubt * (x.abs() + y.abs())
  }

  beside = lanes_where(k => gap[k] <= 0.0)
  (
    beside & lanes_where(k => depth[k] > margin[k]),
    beside & lanes_where(k => depth[k] >= -margin[k]),
  )
}

// Returns the lamps for which a slab may lie in the fan of rays to a frame. Each lamp's view is
// mirrored, so that the frame's middle is to its right and below it.
inline fn may_shade(slab: Box, lamps: LampRow, frame: Box) -> Mask {
  (half_width, half_height) = (slab.half_width + doubt, slab.half_height + doubt)
  lanes_where(k => {
    (to_x, to_y) = (frame.x - lamps.x[k], frame.y - lamps.y[k])
    x = if to_x < 0.0 { lamps.x[k] - slab.x } else { slab.x - lamps.x[k] }
    y = if to_y < 0.0 { lamps.y[k] - slab.y } else { slab.y - lamps.y[k] }
    (near_x, far_x) = (to_x.abs() - frame.half_width, to_x.abs() + frame.half_width)
    (near_y, far_y) = (to_y.abs() - frame.half_height, to_y.abs() + frame.half_height)
    (left, right, top, bottom) = (x - half_width, x + half_width, y - half_height, y + half_height)
    (left <= far_x)
      & (top <= far_y)
      & ((right >= 0.0) | (right >= near_x))
      & ((bottom >= 0.0) | (bottom >= near_y))
      & ((near_y <= 0.0) | (left * near_y <= bottom * far_x))
      & ((near_x <= 0.0) | (top * near_x <= right * far_y))
  })
}
