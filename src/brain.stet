// The signals inside a row of tortoises that have the same wiring.
part proofs/brain

import ./past { Past }
import ./ring { Delay, Level, Levels, Memory, Ring, full_level, history }
import ./rows { Lane, lanes }
import ./wiring { Link, Output, Sensor, Source, Target, Wiring, output_count, sensor_count }

// How fast a wheel turns. It's negative in reverse.
pub type Speed = i32 where -full_level <= it <= full_level
pub type Speeds = [Speed; lanes]

pub data Action { left: Speed = 0, right: Speed = 0, lamp: Level = 0 }

pub data Actions {
  left: Speeds = [0; lanes],
  right: Speeds = [0; lanes],
  lamp: Levels = [0; lanes],
}

// What a link gave its target: its weight times the average level that it remembers, rounded toward
// 0. This range is for any scale and total, and real ones stay within a million.
pub type Push = i32 where -max_push <= it <= max_push
pub type Pushes = [Push; lanes]
const max_push = 1 << 27

// A link, ready to run. `link` is its position in its wiring.
data Wire { link: Size, ring: Size, delay: Delay, memory: Memory, scale: Scale }

// A wiring, ready to run.
pub type Circuit {
  signals: List<Int>,       // This has the signal for each ring. One that no link reads has none.
  wires: List<List<Wire>>,  // These are the links into each output, and then into each nerve.
  pub readonly links: ProofOnly<List<Link>>,
}
  claim @wires.size >= output_count
  claim every group in @wires {
    every wire in group { wire.is_true_to(@links, @signals) }
  }
  claim every index, link in @links {
    @wires.get(target_index(link.to)) is some(group) and has_link(group, index)
  }

spec fn Wire.is_true_to(self, links: [Link], signals: [Int]) -> Bool {
  links.get(@link) is some(link)
    and signals.get(@ring) == signal_index(link.from)
    and @delay == link.delay
    and @memory == link.memory
    and @scale == Scale.of(link)
}

spec fn has_link(wires: [Wire], index: Int) -> Bool {
  any wire in wires { wire.link == index }
}

pub fn Circuit.new(wiring: Wiring) -> Circuit {
  claim result.links == wiring.links

  var rings = Map<Int, Size>(), signals = List<Int>()
  var wires = List.filled(output_count + wiring.nerves.size, List<Wire>())
  for index, link in wiring.links {
    invariant every signal, ring in rings { signals.get(ring) == signal }

    ring = rings.get_or_insert(signal_index(link.from), signals.size)
    if ring == signals.size { signals.push(signal_index(link.from)) }
    wires[target_index(link.to)].push(Wire {
      link: index,
      ring,
      delay: link.delay,
      memory: link.memory,
      scale: Scale.of(link),
    })
  }

  Circuit { signals, wires, links: proof_only(wiring.links) }
}

// A link's weight divided by its memory, in pieces that are small enough for a push to take no
// division, and no more than 32 bits. `high` and `low` are the fraction, split at its 16th bit.
data Scale { is_negative: Bool, whole: Piece, high: Piece, low: u16 }
type Piece = u16 where it < 1 << (fraction_bits - 16)

// The exact push is a multiple of 1/1600 or of something coarser. Rounding the fraction up to this
// many bits adds less than that to it, even for the largest total.
const fraction_bits = 26

fn Scale.of(link: Link) -> Scale {
  (size, divisor) = (link.weight.units.abs(), 100 * link.memory)
  fraction = ((size % divisor) << fraction_bits).ceil_div(divisor)
  Scale {
    is_negative: link.weight < 0,
    whole: u16(size / divisor),
    high: u16(fraction >> 16),
    low: u16(fraction & 0xffff),
  }
}

inline fn Scale.times(self, total: u16) -> Push {
  of_fraction = (u32(total) * u32(@high) + ((u32(total) * u32(@low)) >> 16)) >> (fraction_bits - 16)
  size = i32(u32(total) * u32(@whole) + of_fraction)
  if @is_negative { -size } else { size }
}

pub fn signal_index(source: Source) -> Int {
  match source {
    :sensor(sensor) => Int(sensor)
    :nerve(nerve) => sensor_count + nerve
  }
}

fn target_index(target: Target) -> Int {
  match target {
    :output(output) => Int(output)
    :nerve(nerve) => output_count + nerve
  }
}

pub type Brains {
  pub readonly signals: List<Levels>,  // What each sensor, and then each nerve, will say next.
  rings: List<Ring>,
  pub readonly pushes: List<Pushes>,  // There's a row for each link, from the latest tick.
  pub readonly circuit: ProofOnly<Circuit>,
  pub readonly is_cut: ProofOnly<List<Bool>>,  // This says which links were cut in that tick.
  pub readonly past: ProofOnly<Past>,
}
  claim remembers(@rings, @circuit.signals, @past)

  // A link passes on just what its source said, as late and for as long as the pupil asked. While
  // it's cut, it passes on nothing.
  claim @pushes.size == @circuit.links.size
  claim every index, link in @circuit.links {
    is_push_of(link, @is_cut.get(index) == true, @past, @pushes[index])
  }

pub spec fn is_push_of(link: Link, is_cut: Bool, past: Past, pushes: Pushes) -> Bool {
  every lane in 0..lanes {
    pushes[lane] == if is_cut { 0 } else { past.push_of(link, lane) }
  }
}

spec fn remembers(rings: [Ring], signals: [Int], past: Past) -> Bool {
  rings.size == signals.size
    and every index, ring in rings { has_heard(ring, signals[index], past) }
}

spec fn has_heard(ring: Ring, signal: Int, past: Past) -> Bool {
  every lane in 0..lanes, age in 0..history {
    ring.heard(lane, age) == past.said(signal, lane, age)
  }
}

pub fn Brains.new(wiring: Wiring, circuit: Circuit) -> Brains {
  proved require circuit.links == wiring.links
  claim result.circuit == circuit and result.past.ticks.is_empty()

  spec past = Past { ticks: [] }

  Brains {
    signals: List.filled(sensor_count + wiring.nerves.size, [0; lanes]),
    rings: List.filled(circuit.signals.size, Ring()),
    pushes: List.filled(wiring.links.size, [0; lanes]),
    circuit: proof_only(circuit),
    is_cut: proof_only([]),
    past: proof_only(past),
  }
}

// A sensor keeps its levels until it's given others.
pub inline fn Brains.feel(edit self, sensor: Sensor, levels: Levels) {
  @signals[Int(sensor)] = levels
}

// Runs the wiring for one tick. A nerve passes on what it heard in the tick before, so nerves can
// form loops, and the order of the links doesn't matter. `is_cut` has an item for each link. A cut
// link's source is still recorded, so that the link has its past as soon as it's joined.
pub inline fn Brains.think(edit self, circuit: Circuit, is_cut: [Bool]) -> Actions {
  proved require circuit == @circuit
  claim @is_cut == is_cut
  claim @past.ticks == [old @signals] + old @past.ticks
  claim every sensor in 0..sensor_count { @signals.get(sensor) == (old @signals).get(sensor) }

  spec before = @past
  @is_cut = proof_only(is_cut)
  @past = proof_only(Past { ticks: [@signals] + @past.ticks })
  for ring, signal in circuit.signals {
    invariant every index, each in @rings {
      has_heard(each, circuit.signals[index], if index < ring { @past } else { before })
    }

    @rings[ring].record(@signals[signal])
  }

  for nerve in 0..circuit.wires.size - output_count {
    invariant every index, link in circuit.links {
      if output_count <= target_index(link.to) < output_count + nerve {
        is_push_of(link, is_cut.get(index) == true, @past, @pushes[index])
      }
    }

    input = input_to(output_count + nerve, circuit, is_cut, @rings, edit @pushes, @past)
    @signals[sensor_count + nerve] = as_levels(input)
  }

  Actions {
    left: input_to(Int(Output.left_motor), circuit, is_cut, @rings, edit @pushes, @past),
    right: input_to(Int(Output.right_motor), circuit, is_cut, @rings, edit @pushes, @past),
    lamp: as_levels(input_to(Int(Output.lamp), circuit, is_cut, @rings, edit @pushes, @past)),
  }
}

// Runs the links into a target. Returns what they add up to, or a motor's top speed if that's less.
inline fn input_to(
  target: Size,
  circuit: Circuit,
  is_cut: [Bool],
  rings: [Ring],
  edit all_pushes: [Pushes],
  past: ProofOnly<Past>,
) -> Speeds {
  proved require remembers(rings, circuit.signals, past), all_pushes.size == circuit.links.size
  claim every index, link in circuit.links {
    if target_index(link.to) == target
        or is_push_of(link, is_cut.get(index) == true, past, (old all_pushes)[index]) {
      is_push_of(link, is_cut.get(index) == true, past, all_pushes[index])
    }
  }

  var sums = [0.0; lanes]  // An F64 holds the sum of billions of pushes exactly.
  for done, wire in circuit.wires[target] {
    invariant every index, link in circuit.links {
      if has_link(circuit.wires[target][..done], index)
          or is_push_of(link, is_cut.get(index) == true, past, (old all_pushes)[index]) {
        is_push_of(link, is_cut.get(index) == true, past, all_pushes[index])
      }
    }

    if is_cut[wire.link] {
      all_pushes[wire.link] = [0; lanes]
      continue
    }

    remembered = rings[wire.ring].total(wire.delay, wire.memory)
    var pushes: Pushes = [0; lanes]
    for k in 0..lanes { pushes[k] = wire.scale.times(remembered[k]) }
    prove every k in 0..lanes { pushes[k] == past.push_of(circuit.links[wire.link], k) } by {
      heard_is_said(rings[wire.ring], circuit.signals[wire.ring], past, k, wire.delay, wire.memory)
      scale_is_exact(circuit.links[wire.link], remembered[k])
    }

    for k in 0..lanes { sums[k] += F64(pushes[k]) }
    all_pushes[wire.link] = pushes
  }

  var input: Speeds = [0; lanes]
  for k in 0..lanes {
    input[k] = i32(sums[k].to_int_clamped(-full_level, full_level))
  }

  input
}

inline fn as_levels(input: Speeds) -> Levels {
  var levels: Levels = [0; lanes]
  for k in 0..lanes { levels[k] = max(input[k], 0) }
  levels
}
