// The signals inside a row of tortoises that have the same wiring.
import ./ring { Delay, Level, Levels, Memory, Ring, full_level }
import ./rows { lanes }
import ./wiring { Link, Output, Sensor, Source, Target, Wiring, output_count, sensor_count }

// How fast a wheel turns. It's negative in reverse.
pub type Speed = i32 where -full_level <= it <= full_level
pub type Speeds = [Speed; lanes]

pub data Action { left: Speed = 0, right: Speed = 0, lamp: Level = 0 }

pub data Actions {
  left: Speeds = [0; lanes],
  right: Speeds = [0; lanes],
  lamp: Levels = [0; lanes],
}

// What a link gave its target: its weight times the average level that it remembers, rounded toward
// 0. The largest weight is 1000.
pub type Push = i32 where -max_push <= it <= max_push
pub type Pushes = [Push; lanes]
const max_push = 1000 * full_level

// A link, ready to run. `link` is its position in its wiring.
data Wire { link: Size, ring: Size, delay: Delay, memory: Memory, scale: F64 }

// A wiring, ready to run.
pub type Circuit {
  signals: List<Size>,      // This has the signal for each ring. One that no link reads has none.
  wires: List<List<Wire>>,  // These are the links into each output, and then into each nerve.
}

pub fn Circuit.new(wiring: Wiring) -> Circuit {
  var rings = Map<Size, Size>()
  var wires = List.filled(output_count + wiring.nerves.size, List<Wire>())
  for index, link in wiring.links {
    ring = rings.get_or_insert(signal_index(link.from), rings.size)
    wires[target_index(link.to)].push(Wire {
      link: index,
      ring,
      delay: link.delay,
      memory: link.memory,
      scale: scale_of(link),
    })
  }

  Circuit { signals: rings.keys(), wires }
}

// The exact push is a multiple of 1/1600 or of something coarser, and at most a million. So this
// nudge keeps the product from rounding to below a whole number, and can't lift it to the next.
fn scale_of(link: Link) -> F64 {
  F64(link.weight.units) / F64(100 * link.memory) * (1.0 + 1.0 / F64(1 << 40))
}

fn signal_index(source: Source) -> Size {
  match source {
    :sensor(sensor) => Int(sensor)
    :nerve(nerve) => sensor_count + nerve
  }
}

fn target_index(target: Target) -> Size {
  match target {
    :output(output) => Int(output)
    :nerve(nerve) => output_count + nerve
  }
}

pub type Brains {
  signals: List<Levels>,  // What each sensor, and then each nerve, will say next.
  rings: List<Ring>,
  pub readonly pushes: List<Pushes>,  // There's a row for each link, from the latest tick.
}

pub fn Brains.new(wiring: Wiring, circuit: Circuit) -> Brains {
  Brains {
    signals: List.filled(sensor_count + wiring.nerves.size, [0; lanes]),
    rings: List.filled(circuit.signals.size, Ring()),
    pushes: List.filled(wiring.links.size, [0; lanes]),
  }
}

// A sensor keeps its levels until it's given others.
pub inline fn Brains.feel(edit self, sensor: Sensor, levels: Levels) {
  @signals[Int(sensor)] = levels
}

// Runs the wiring for one tick. A nerve passes on what it heard in the tick before, so nerves can
// form loops, and the order of the links doesn't matter.
pub inline fn Brains.think(edit self, circuit: Circuit) -> Actions {
  for ring, signal in circuit.signals { @rings[ring].record(@signals[signal]) }
  for nerve, wires in circuit.wires[output_count..] {
    @signals[sensor_count + nerve] = as_levels(@input_from(wires))
  }

  Actions {
    left: as_speeds(@input_from(circuit.wires[Int(Output.left_motor)])),
    right: as_speeds(@input_from(circuit.wires[Int(Output.right_motor)])),
    lamp: as_levels(@input_from(circuit.wires[Int(Output.lamp)])),
  }
}

// The sums are whole numbers, which an F64 holds exactly for billions of links.
inline fn Brains.input_from(edit self, wires: [Wire]) -> [F64; lanes] {
  var input = [0.0; lanes]
  for wire in wires {
    remembered = @rings[wire.ring].total(wire.delay, wire.memory)
    edit pushes = @pushes[wire.link]
    for k in 0..lanes {
      push = (F64(remembered[k]) * wire.scale).trunc()
      input[k] += push
      pushes[k] = i32(push.to_int_clamped(-max_push, max_push))
    }
  }

  input
}

inline fn as_levels(input: [F64; lanes]) -> Levels {
  var levels: Levels = [0; lanes]
  for k in 0..lanes { levels[k] = i32(input[k].to_int_clamped(0, full_level)) }
  levels
}

inline fn as_speeds(input: [F64; lanes]) -> Speeds {
  var speeds: Speeds = [0; lanes]
  for k in 0..lanes {
    speeds[k] = i32(input[k].to_int_clamped(-full_level, full_level))
  }

  speeds
}
