// A picture of a run: the lit floor, the tortoises' tracks and where they ended. Tracks are painted
// as they're made, so a long run needs no more memory than a short one.
import ./arena { Arena }
import ./brush { Brush }
import ./canvas { Canvas }
import ./changes { Change, made_within }
import ./floor { Floor, night }
import ./geometry { Point, cell_size, step_along }
import ./light
import ./nearby { Nearby }
import ./picture_key { PictureKey }
import ./png { Color }
import ./shell
import ./tortoise { Tortoise }
import ./tracks { Tracks, max_scale, pixels_in }
import ./world { World }

const bulb = Color { red: 255, green: 244, blue: 200 }
const charger = Color { red: 90, green: 235, blue: 160 }
const bystander = Color { red: 130, green: 134, blue: 146 }

const preferred_side = 1200  // This and the next are in pixels.
const min_width = 320

// Up to this many followed tortoises have a color each. More are colored by their wirings.
const max_named = 8

pub type Picture {
  canvas: Canvas,
  scale: Int,
  tracks: Tracks,
  colors: List<Color>,     // There's one for each tortoise.
  named: List<Size>,       // These are the ids of those that are colored one by one.
  lit_lamps: List<Point>,  // This and the next are as in the last tick.
  dead_lamps: List<Point>,
  crosses: List<Cross> = [],
}

data Cross { at: Point, color: Color }

pub fn Picture.new(world: World, followed: [Size], ticks: Int) -> Picture {
  arena = world.scenery.arena
  scale = (preferred_side / max(arena.width, arena.height)).clamp(1, max_scale)
  width = max(arena.width * scale, min_width)
  labels = followed.map(id => label_of(world, id, followed.size))
  key = PictureKey(labels, width)
  hues = labels.map(label => key.color_of(label))
  canvas = Canvas(width, arena.height * scale + key.height(), night)
  brush = brush_for(followed.size, ticks, arena, scale)
  (lit_lamps, dead_lamps) = lamps_in_tick(world, ticks)
  lamps = light.lights_at(arena, lit_lamps, :lamp)
  var picture = Picture {
    tracks: Tracks(world, followed, hues, scale, brush, canvas),
    canvas,
    scale,
    colors: colors_by_id(world, followed, hues),
    named: if followed.size <= max_named { followed } else { followed[..0] },
    lit_lamps,
    dead_lamps,
  }

  picture.paint_background(world, lamps, key)
  picture
}

// Takes the color of each followed tortoise, and returns everyone's.
fn colors_by_id(world: World, followed: [Size], hues: [Color]) -> List<Color> {
  var colors = List.filled(world.names.size, bystander)
  for index, id in followed { colors[id] = hues[index] }
  colors
}

// The more of the floor that the tracks could cover, the fainter each one is.
fn brush_for(followed: Size, ticks: Int, arena: Arena, scale: Int) -> Brush {
  coverage = F64(followed) * F64(ticks) / F64(arena.width * arena.height * scale)
  radius = if followed <= max_named { 1.0 } else { 0.6 }
  Brush { radius, opacity: (1.2 / coverage).clamp(0.04, 0.7) }
}

// Takes a new world. Returns the lamps that will be lit in a tick, and those that will have gone
// out. The lit ones are in reading order, so that they round just as they would if the map had
// them.
fn lamps_in_tick(world: World, tick: Int) -> (List<Point>, List<Point>) {
  made = made_within(world.changes, tick)
  var dead = Set<Point>()
  for change in made {
    :switch(:lamp(at), is_on) = change.act else continue
    if is_on { _ = dead.swap_remove(at) } else { dead.add(at) }
  }

  (light.lit_after(world.lamps, made).sorted_by(at => (at.y, at.x)), dead.keys())
}

fn label_of(world: World, id: Size, followed: Size) -> Text {
  if followed <= max_named { world.names[id] } else { world.wirings[world.wiring_of(id)].name }
}

fn Picture.pixels_in(self, length: Int) -> F64 { pixels_in(length, @scale) }
fn Picture.pixel_at(self, at: Point) -> (F64, F64) { (@pixels_in(at.x), @pixels_in(at.y)) }

// Takes a new world, and paints all that lies under the tracks.
fn Picture.paint_background(edit self, world: World, lamps: Nearby, key: PictureKey) {
  Floor { scenery: world.scenery, lamps, scale: @scale }.paint(edit @canvas)
  @paint_fittings(world.scenery.arena, 1.0)
  key.paint(edit @canvas)
  for id in @named {
    (x, y) = @pixel_at(world.at(id))
    @canvas.disc(x, y, 4.0, @colors[id])
  }
}

fn Picture.paint_fittings(edit self, arena: Arena, opacity: F64) {
  for center in arena.centers_of(:hutch) {
    (x, y) = @pixel_at(center)
    @canvas.disc(x, y, @pixels_in(cell_size / 2), charger, 0.6 * opacity)
  }

  radius = @pixels_in(cell_size / 4)
  for center in @lit_lamps {
    (x, y) = @pixel_at(center)
    @canvas.disc(x, y, radius, bulb, opacity)
  }

  // A ring that was any smaller would have no hole.
  ring_radius = max(0.85 * radius, 2.0)
  for center in @dead_lamps {
    (x, y) = @pixel_at(center)
    @canvas.ring(x, y, ring_radius, max(0.3 * radius, 1.0), bulb, opacity)
  }
}

// Call this before a tick that begins with some changes.
pub fn Picture.mark(edit self, world: World, due: [Change]) {
  for id in @named {
    if due.any(change => change.concerns(id, world.wiring_of(id))) {
      @crosses.push(Cross { at: world.at(id), color: @colors[id] })
    }
  }
}

// Call this after each tick.
pub fn Picture.observe(edit self, world: World) { @tracks.observe(world, edit @canvas) }

// Paints the tortoises where they ended, over the tracks. This uses the picture up.
pub fn Picture.finish(edit self, world: World) -> List<u8> {
  @tracks.finish(edit @canvas)
  @paint_fittings(world.scenery.arena, 0.7)
  for id in 0..@colors.size { @paint_tortoise(world.tortoise(id), @colors[id]) }
  @paint_crosses()

  png.encode(@canvas.width, @canvas.height, @canvas.pixels.take())
}

// A cross has a dark edge, so that it shows on its own tortoise and track.
fn Picture.paint_crosses(edit self) {
  reach = max(@pixels_in(cell_size / 8), 3.0)
  for cross in @crosses {
    (x, y) = @pixel_at(cross.at)
    @canvas.cross(x, y, reach, 4.0, night)
    @canvas.cross(x, y, reach, 2.0, cross.color)
  }
}

// A flat tortoise is hollow, and a lit lamp is a dot on its back.
fn Picture.paint_tortoise(edit self, tortoise: Tortoise, color: Color) {
  (x, y) = @pixel_at(tortoise.at)
  radius = @pixels_in(shell.radius)
  head = step_along(tortoise.heading, shell.radius)
  @canvas.disc(x, y, radius + 1.0, night)
  @canvas.disc(x + @pixels_in(head.x), y + @pixels_in(head.y), 0.4 * radius, color)
  @canvas.disc(x, y, radius, color)
  if tortoise.charge == 0 { @canvas.disc(x, y, 0.75 * radius, night) }
  if tortoise.action.lamp > 0 { @canvas.disc(x, y, 0.4 * radius, bulb) }
}
