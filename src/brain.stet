// The signals inside one tortoise.
import ./ring { Level, Ring, full_level }
import ./wiring { Link, Output, Source, Target, Wiring, output_count, sensor_count }

// A level for each sensor, in the order of `Sensor.all`.
pub type Readings = [Level; sensor_count]

// How fast a wheel turns. It's negative in reverse.
pub type Speed = Int where -full_level <= it <= full_level

pub data Action { left: Speed = 0, right: Speed = 0, lamp: Level = 0 }

pub type Brain {
  rings: List<Ring>,  // There's one for each sensor, and then one for each nerve.
  inputs: List<Int>,  // What the links last added up to, for each output and then each nerve.
}

pub fn Brain.new(wiring: Wiring) -> Brain {
  Brain {
    rings: List.filled(sensor_count + wiring.nerves.size, Ring()),
    inputs: List.filled(output_count + wiring.nerves.size, 0),
  }
}

fn ring_index(source: Source) -> Int {
  match source {
    :sensor(sensor) => Int(sensor)
    :nerve(nerve) => sensor_count + nerve
  }
}

fn input_index(target: Target) -> Int {
  match target {
    :output(output) => Int(output)
    :nerve(nerve) => output_count + nerve
  }
}

// Runs the wiring for one tick. A nerve passes on what it heard in the tick before, so nerves can
// form loops, and the order of the links doesn't matter.
pub fn Brain.think(edit self, wiring: Wiring, readings: Readings) -> Action {
  for sensor, level in readings { @rings[sensor].record(level) }
  for nerve in 0..wiring.nerves.size {
    @rings[ring_index(:nerve(nerve))].record(
      @inputs[input_index(:nerve(nerve))].clamp(0, full_level)
    )
  }

  @inputs.fill(0)
  for link in wiring.links {
    push = @push_of(link)
    @inputs[input_index(link.to)] += push
  }

  Action {
    left: @input_to(:left_motor).clamp(-full_level, full_level),
    right: @input_to(:right_motor).clamp(-full_level, full_level),
    lamp: @input_to(:lamp).clamp(0, full_level),
  }
}

// Returns what a link gave its target in the latest tick: its weight times the average level that
// it remembers, rounded toward 0.
pub fn Brain.push_of(self, link: Link) -> Int {
  remembered = @rings[ring_index(link.from)].total(link.delay, link.memory)
  link.weight.units * remembered / (100 * link.memory)
}

fn Brain.input_to(self, output: Output) -> Int { @inputs[input_index(:output(output))] }
