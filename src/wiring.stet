// What a pupil designs: links from sensors to motors, directly or through nerves.
import ./ring { Delay, Memory }

pub type Sensor =
  | left_eye
  | right_eye
  | left_hutch_eye
  | right_hutch_eye
  | left_bumper
  | right_bumper
  | rear_bumper
  | battery
  | charging
  | always

pub type Output = left_motor | right_motor | lamp

pub const sensor_count = Sensor.all.size
pub const output_count = Output.all.size

// A nerve is given by its position in its wiring's list.
pub type Source = sensor(Sensor) | nerve(Size)
pub type Target = output(Output) | nerve(Size)

pub type Hundredths = Decimal(2)

// This is enough for the faintest signal to drive a motor flat out.
pub type Weight = Hundredths where -1000 <= it <= 1000

pub data Link { from: Source, to: Target, weight: Weight, delay: Delay = 0, memory: Memory = 1 }

pub data Wiring { name: Text, nerves: List<Text> = [], links: List<Link> = [] }

pub fn Wiring.reads(self, sensor: Sensor) -> Bool {
  @links.any(link => link.from == :sensor(sensor))
}
