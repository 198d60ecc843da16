// Why a push is exact, though it comes from a ring and takes no division.
part of brain

proof fn heard_is_said(ring: Ring, signal: Int, past: Past, lane: Lane, age: Int, count: Int) {
  require has_heard(ring, signal, past), 0 <= age, 0 <= count, age + count <= history
  claim ring.heard_from(lane, age, count) == past.said_from(signal, lane, age, count)
  claim ring.heard_from(lane, age, count) <= count * full_level

  if count > 0 { heard_is_said(ring, signal, past, lane, age, count - 1) }
}

proof fn scale_is_exact(link: Link, total: u16) {
  require total <= link.memory * full_level
  claim Scale.of(link).times(total) == link.weight.units * total / (100 * link.memory)

  spec size = link.weight.units.abs()
  spec divisor = 100 * link.memory
  spec scale = Scale.of(link)
  spec fraction = ((size % divisor) << fraction_bits).ceil_div(divisor)
  fraction_is_fine(size % divisor, divisor, fraction, total)
  prove Int(scale.high) * 65_536 + scale.low == fraction and scale.whole == size / divisor
  prove (total * scale.high + total * scale.low / 65_536) / 1024
    == total * fraction / (1 << fraction_bits)
  prove size * total / divisor == size / divisor * total + size % divisor * total / divisor
}

proof fn fraction_is_fine(part: Int, divisor: Int, fraction: Int, total: Int) {
  require 0 <= part < divisor <= 1600, 0 <= total <= 16_000
  require 0 <= fraction * divisor - (part << fraction_bits) < divisor
  claim total * fraction / (1 << fraction_bits) == part * total / divisor

  prove 0 <= total * (fraction * divisor - (part << fraction_bits)) < 1 << fraction_bits
}
