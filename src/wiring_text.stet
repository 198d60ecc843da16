// The lines of a wiring, as a pupil writes them.
import ./ring { max_delay, max_memory }
import ./wiring { Hundredths, Link, Output, Sensor, Source, Target, Weight, Wiring }
import ./words { Words }

const keywords: List<Text> = ["map", "wiring", "nerve", "tortoise", "crowd"]

// Adds `nerve NAME` or `SOURCE -> TARGET WEIGHT [delay TICKS] [memory TICKS]` to a wiring.
pub fn read_line(edit words: Words, edit wiring: Wiring) {
  if words.accept("nerve") {
    name = words.name()
    if source_named(wiring, name) is not none
        or Output.from_name(name) is not none
        or keywords.has(name) {
      fail words.mistake("the name '{name}' is already taken")
    }

    wiring.nerves.push(name)
  } else {
    link = read_link(edit words, wiring)
    wiring.links.push(link)
  }
}

fn read_link(edit words: Words, wiring: Wiring) -> Link {
  sensors = Sensor.all.map(sensor => sensor.name).join(", ")
  from =
    words.next("a sensor ({sensors}) or a nerve from above", word => source_named(wiring, word))
  words.demand("->")

  outputs = Output.all.map(output => output.name).join(", ")
  to = words.next("{outputs} or a nerve from above", word => target_named(wiring, word))
  weight = words.next(
    "a weight from -1000 to 1000, with up to 2 decimal places",
    word => Weight.of(try Hundredths.read(word)),
  )
  delay = if words.accept("delay") { words.number("a delay", 0, max_delay) } else { 0 }
  memory = if words.accept("memory") { words.number("a memory", 1, max_memory) } else { 1 }
  Link { from, to, weight, delay, memory }
}

pub fn source_named(wiring: Wiring, name: Str) -> Source? {
  if Sensor.from_name(name) is some(sensor) { return :sensor(sensor) }
  :nerve(try wiring.nerves.find_where(nerve => nerve == name))
}

pub fn target_named(wiring: Wiring, name: Str) -> Target? {
  if Output.from_name(name) is some(output) { return :output(output) }
  :nerve(try wiring.nerves.find_where(nerve => nerve == name))
}

// Returns the line that would make this link.
pub fn link_text(wiring: Wiring, link: Link) -> Text {
  from: Str = match link.from {
    :sensor(sensor) => sensor.name
    :nerve(nerve) => wiring.nerves[nerve]
  }

  to: Str = match link.to {
    :output(output) => output.name
    :nerve(nerve) => wiring.nerves[nerve]
  }

  var text = "{from} -> {to} {link.weight.text().without_trailing_zeros()}"
  if link.delay != 0 { text.add(" delay {link.delay}") }
  if link.memory != 1 { text.add(" memory {link.memory}") }
  text
}
