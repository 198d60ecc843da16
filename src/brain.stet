// The signals inside a row of tortoises that have the same wiring.
import ./ring { Delay, Level, Levels, Memory, Ring, full_level }
import ./rows { lanes }
import ./wiring { Link, Output, Sensor, Source, Target, Wiring, output_count, sensor_count }

// How fast a wheel turns. It's negative in reverse.
pub type Speed = i32 where -full_level <= it <= full_level
pub type Speeds = [Speed; lanes]

pub data Action { left: Speed = 0, right: Speed = 0, lamp: Level = 0 }

pub data Actions {
  left: Speeds = [0; lanes],
  right: Speeds = [0; lanes],
  lamp: Levels = [0; lanes],
}

// What a link gave its target: its weight times the average level that it remembers, rounded toward
// 0. This range is for any scale and total, and real ones stay within a million.
pub type Push = i32 where -max_push <= it <= max_push
pub type Pushes = [Push; lanes]
const max_push = 1 << 27

// A link, ready to run. `link` is its position in its wiring.
data Wire { link: Size, ring: Size, delay: Delay, memory: Memory, scale: Scale }

// A wiring, ready to run.
pub type Circuit {
  signals: List<Size>,      // This has the signal for each ring. One that no link reads has none.
  wires: List<List<Wire>>,  // These are the links into each output, and then into each nerve.
}

pub fn Circuit.new(wiring: Wiring) -> Circuit {
  var rings = Map<Size, Size>()
  var wires = List.filled(output_count + wiring.nerves.size, List<Wire>())
  for index, link in wiring.links {
    ring = rings.get_or_insert(signal_index(link.from), rings.size)
    wires[target_index(link.to)].push(Wire {
      link: index,
      ring,
      delay: link.delay,
      memory: link.memory,
      scale: Scale.of(link),
    })
  }

  Circuit { signals: rings.keys(), wires }
}

// A link's weight divided by its memory, in pieces that are small enough for a push to take no
// division, and no more than 32 bits. `high` and `low` are the fraction, split at its 16th bit.
data Scale { is_negative: Bool, whole: Piece, high: Piece, low: u16 }
type Piece = u16 where it < 1 << (fraction_bits - 16)

// The exact push is a multiple of 1/1600 or of something coarser. Rounding the fraction up to this
// many bits adds less than that to it, even for the largest total.
const fraction_bits = 26

fn Scale.of(link: Link) -> Scale {
  (size, divisor) = (link.weight.units.abs(), 100 * link.memory)
  fraction = ((size % divisor) << fraction_bits).ceil_div(divisor)
  Scale {
    is_negative: link.weight < 0,
    whole: u16(size / divisor),
    high: u16(fraction >> 16),
    low: u16(fraction & 0xffff),
  }
}

inline fn Scale.times(self, total: u16) -> Push {
  of_fraction = (u32(total) * u32(@high) + ((u32(total) * u32(@low)) >> 16)) >> (fraction_bits - 16)
  size = i32(u32(total) * u32(@whole) + of_fraction)
  if @is_negative { -size } else { size }
}

fn signal_index(source: Source) -> Size {
  match source {
    :sensor(sensor) => Int(sensor)
    :nerve(nerve) => sensor_count + nerve
  }
}

fn target_index(target: Target) -> Size {
  match target {
    :output(output) => Int(output)
    :nerve(nerve) => output_count + nerve
  }
}

pub type Brains {
  signals: List<Levels>,  // What each sensor, and then each nerve, will say next.
  rings: List<Ring>,
  pub readonly pushes: List<Pushes>,  // There's a row for each link, from the latest tick.
}

pub fn Brains.new(wiring: Wiring, circuit: Circuit) -> Brains {
  Brains {
    signals: List.filled(sensor_count + wiring.nerves.size, [0; lanes]),
    rings: List.filled(circuit.signals.size, Ring()),
    pushes: List.filled(wiring.links.size, [0; lanes]),
  }
}

// A sensor keeps its levels until it's given others.
pub inline fn Brains.feel(edit self, sensor: Sensor, levels: Levels) {
  @signals[Int(sensor)] = levels
}

// Runs the wiring for one tick. A nerve passes on what it heard in the tick before, so nerves can
// form loops, and the order of the links doesn't matter.
pub inline fn Brains.think(edit self, circuit: Circuit) -> Actions {
  for ring, signal in circuit.signals { @rings[ring].record(@signals[signal]) }
  for nerve, wires in circuit.wires[output_count..] {
    @signals[sensor_count + nerve] = as_levels(@input_from(wires))
  }

  Actions {
    left: @input_from(circuit.wires[Int(Output.left_motor)]),
    right: @input_from(circuit.wires[Int(Output.right_motor)]),
    lamp: as_levels(@input_from(circuit.wires[Int(Output.lamp)])),
  }
}

// Returns what some links add up to, or a motor's top speed if that's less.
inline fn Brains.input_from(edit self, wires: [Wire]) -> Speeds {
  var sums = [0.0; lanes]  // An F64 holds the sum of billions of pushes exactly.
  for wire in wires {
    remembered = @rings[wire.ring].total(wire.delay, wire.memory)
    var pushes: Pushes = [0; lanes]
    for k in 0..lanes { pushes[k] = wire.scale.times(remembered[k]) }
    for k in 0..lanes { sums[k] += F64(pushes[k]) }
    @pushes[wire.link] = pushes
  }

  var input: Speeds = [0; lanes]
  for k in 0..lanes {
    input[k] = i32(sums[k].to_int_clamped(-full_level, full_level))
  }

  input
}

inline fn as_levels(input: Speeds) -> Levels {
  var levels: Levels = [0; lanes]
  for k in 0..lanes { levels[k] = max(input[k], 0) }
  levels
}
