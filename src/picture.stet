// A picture of a run: the lit floor, the tortoises' tracks and where they ended. Tracks are painted
// as they're made, so a long run needs no more memory than a short one.
import math { tau }
import ./arena { Arena }
import ./brush { Brush }
import ./canvas { Canvas, letter_width }
import ./changes { Change, made_within }
import ./floor { Floor, night }
import ./geometry { Point, cell_size, step_along }
import ./light
import ./png { Color }
import ./shell
import ./tortoise { Tortoise }
import ./tracks { Tracks, max_scale, pixels_in }
import ./world { World }

const bulb = Color { red: 255, green: 244, blue: 200 }
const charger = Color { red: 90, green: 235, blue: 160 }
const bystander = Color { red: 130, green: 134, blue: 146 }

const preferred_side = 1200  // This and the next two are in pixels.
const min_width = 320
const key_line = 24

// Up to this many followed tortoises have a color each. More are colored by their wirings.
const max_named = 8

pub type Picture {
  canvas: Canvas,
  scale: Int,
  tracks: Tracks,
  colors: List<Color>,     // There's one for each tortoise.
  named: List<Size>,       // These are the ids of those that are colored one by one.
  lit_lamps: List<Point>,  // This and the next are as in the last tick.
  dead_lamps: List<Point>,
  crosses: List<Cross> = [],
}

data Cross { at: Point, color: Color }

pub fn Picture.new(world: World, followed: [Size], ticks: Int) -> Picture {
  arena = world.scenery.arena
  scale = (preferred_side / max(arena.width, arena.height)).clamp(1, max_scale)
  labels = followed.map(id => label_of(world, id, followed.size))
  key = Set.of(labels).keys().sorted()
  width = max(arena.width * scale, min_width)
  places = key_places(key, width)
  key_height = if places.last() is some((_, top)) { top + key_line } else { 0 }

  hues = labels.map(label => hue(key.find(label) else panic("the key has every label"), key.size))
  var colors = List.filled(world.names.size, bystander)
  for index, id in followed { colors[id] = hues[index] }

  // The more of the floor that the tracks could cover, the fainter each one is.
  coverage = F64(followed.size) * F64(ticks) / F64(arena.width * arena.height * scale)
  radius = if followed.size <= max_named { 1.0 } else { 0.6 }
  brush = Brush { radius, opacity: (1.2 / coverage).clamp(0.04, 0.7) }
  canvas = Canvas(width, arena.height * scale + key_height, night)
  tracks = Tracks(world, followed, hues, scale, brush, canvas)
  named = if followed.size <= max_named { followed } else { followed[..0] }
  (lit_lamps, dead_lamps) = lamps_in_tick(world, ticks)
  lamps = light.lights_at(arena, lit_lamps, :lamp)
  var picture = Picture { canvas, scale, tracks, colors, named, lit_lamps, dead_lamps }

  Floor { scenery: world.scenery, lamps, scale }.paint(edit picture.canvas)
  picture.paint_fittings(arena, 1.0)
  for index, (left, top) in places {
    picture.canvas.label(left, arena.height * scale + top, key[index], hue(index, key.size))
  }

  for index, id in named {
    (x, y) = picture.pixel_at(world.at(id))
    picture.canvas.disc(x, y, 4.0, hues[index])
  }

  picture
}

// Takes a new world. Returns the lamps that will be lit in a tick, and those that will have gone
// out. The lit ones are in reading order, so that they round just as they would if the map had
// them.
fn lamps_in_tick(world: World, tick: Int) -> (List<Point>, List<Point>) {
  made = made_within(world.changes, tick)
  var dead = Set<Point>()
  for change in made {
    :switch(:lamp(at), is_on) = change.act else continue
    if is_on { _ = dead.swap_remove(at) } else { dead.add(at) }
  }

  (light.lit_after(world.lamps, made).sorted_by(at => (at.y, at.x)), dead.keys())
}

fn label_of(world: World, id: Size, followed: Size) -> Text {
  if followed <= max_named { world.names[id] } else { world.wirings[world.wiring_of(id)].name }
}

// Lays the key's labels out in lines, and returns the top left corner of each.
fn key_places(key: [Text], width: Int) -> List<(Int, Int)> {
  var places = List<(Int, Int)>(), left = letter_width, top = key_line / 2
  for label in key {
    needed = (label.char_count() + 2) * letter_width
    if left > letter_width and left + needed > width {
      (left, top) = (letter_width, top + key_line)
    }

    places.push((left, top))
    left += needed
  }

  places
}

// Returns one of `count` bright colors that are evenly spaced around the color wheel.
fn hue(index: Int, count: Int) -> Color {
  angle = 0.55 + F64(index) / F64(count)
  Color { red: channel(angle), green: channel(angle - 1.0 / 3.0), blue: channel(angle - 2.0 / 3.0) }
}

fn channel(turns: F64) -> u8 {
  u8((185.0 + 110.0 * (tau * turns).cos()).to_int_clamped(0, 255))
}

fn Picture.pixels_in(self, length: Int) -> F64 { pixels_in(length, @scale) }
fn Picture.pixel_at(self, at: Point) -> (F64, F64) { (@pixels_in(at.x), @pixels_in(at.y)) }

fn Picture.paint_fittings(edit self, arena: Arena, opacity: F64) {
  for center in arena.centers_of(:hutch) {
    (x, y) = @pixel_at(center)
    @canvas.disc(x, y, @pixels_in(cell_size / 2), charger, 0.6 * opacity)
  }

  radius = @pixels_in(cell_size / 4)
  for center in @lit_lamps {
    (x, y) = @pixel_at(center)
    @canvas.disc(x, y, radius, bulb, opacity)
  }

  // A ring that was any smaller would have no hole.
  ring_radius = max(0.85 * radius, 2.0)
  for center in @dead_lamps {
    (x, y) = @pixel_at(center)
    @canvas.ring(x, y, ring_radius, max(0.3 * radius, 1.0), bulb, opacity)
  }
}

// Call this before a tick that begins with some changes.
pub fn Picture.mark(edit self, world: World, due: [Change]) {
  for id in @named {
    if due.any(change => change.concerns(id, world.wiring_of(id))) {
      @crosses.push(Cross { at: world.at(id), color: @colors[id] })
    }
  }
}

// Call this after each tick.
pub fn Picture.observe(edit self, world: World) { @tracks.observe(world, edit @canvas) }

// Paints the tortoises where they ended, over the tracks. This uses the picture up.
pub fn Picture.finish(edit self, world: World) -> List<u8> {
  @tracks.finish(edit @canvas)
  @paint_fittings(world.scenery.arena, 0.7)
  for id in 0..@colors.size { @paint_tortoise(world.tortoise(id), @colors[id]) }
  @paint_crosses()

  png.encode(@canvas.width, @canvas.height, @canvas.pixels.take())
}

// A cross has a dark edge, so that it shows on its own tortoise and track.
fn Picture.paint_crosses(edit self) {
  reach = max(@pixels_in(cell_size / 8), 3.0)
  for cross in @crosses {
    (x, y) = @pixel_at(cross.at)
    @canvas.cross(x, y, reach, 4.0, night)
    @canvas.cross(x, y, reach, 2.0, cross.color)
  }
}

// A flat tortoise is hollow, and a lit lamp is a dot on its back.
fn Picture.paint_tortoise(edit self, tortoise: Tortoise, color: Color) {
  (x, y) = @pixel_at(tortoise.at)
  radius = @pixels_in(shell.radius)
  head = step_along(tortoise.heading, shell.radius)
  @canvas.disc(x, y, radius + 1.0, night)
  @canvas.disc(x + @pixels_in(head.x), y + @pixels_in(head.y), 0.4 * radius, color)
  @canvas.disc(x, y, radius, color)
  if tortoise.charge == 0 { @canvas.disc(x, y, 0.75 * radius, night) }
  if tortoise.action.lamp > 0 { @canvas.disc(x, y, 0.4 * radius, bulb) }
}
