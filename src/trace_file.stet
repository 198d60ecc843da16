// A CSV row for each followed tortoise in each tick. No cell needs quotes, as names have no commas.
import ./battery
import ./geometry { cell_size }
import ./steering
import ./tortoise { Tortoise }
import ./wiring { Wiring }
import ./wiring_text { link_text }
import ./world { World }

pub const header =
  "tick,tortoise,x,y,heading,battery,left_motor,right_motor,lamp,bumped,turn,turned_by,pushes\n"

type Tenths = Decimal(1)
type Thousandths = Decimal(3)

pub type Tracer { followed: List<Size>, link_texts: List<List<Text>> }

pub fn Tracer.new(world: World, followed: [Size]) -> Tracer {
  link_texts = world.wirings.map(wiring => wiring.links.map(link => link_text(wiring, link)))
  Tracer { followed, link_texts }
}

// Returns the rows for the latest tick.
pub fn Tracer.rows(self, world: World) -> Text {
  var out = ""
  for id in @followed {
    each = world.tortoise(id)
    out.add("{world.ticks},{each.name},{in_squares(each.at.x)},{in_squares(each.at.y)},")
    action = each.action
    for tenths in [
      Int(each.heading),
      battery.gauge(each.charge),
      action.left,
      action.right,
      action.lamp,
    ] {
      out.add("{Tenths.units(tenths)},")
    }

    out.add("{Int(each.bumpers.any_pressed())},{Tenths.units(each.turn())},")
    add_causes(edit out, each, world.wirings[each.wiring], @link_texts[each.wiring])
    out.push(',')
    add_pushes(edit out, each, @link_texts[each.wiring])
    out.push('\n')
  }

  out
}

fn in_squares(length: Int) -> Thousandths { Thousandths.units(length * 1000 / cell_size) }

fn add_causes(edit out: Text, tortoise: Tortoise, wiring: Wiring, link_texts: [Text]) {
  side = steering.side_of(tortoise.turn()) else return
  pushes = steering.pushes_toward(side, wiring, tortoise.pushes)
  var separator: Str = ""
  for cause in steering.causes(wiring, pushes) {
    for index in cause.links {
      out.add("{separator}{link_texts[index]}")
      separator = "; "
    }
  }
}

// Lists what each link gave its target, including those into nerves, unless that was nothing.
fn add_pushes(edit out: Text, tortoise: Tortoise, link_texts: [Text]) {
  var separator: Str = ""
  for index, push in tortoise.pushes {
    if push == 0 { continue }
    out.add("{separator}{link_texts[index]} gave {Tenths.units(push)}")
    separator = "; "
  }
}
