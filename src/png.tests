import codec
import sim

// Packs the bytes, which it hands over in pieces of one size.
fn zlib(bytes: [u8], piece_size: Int = 1000) -> List<u8> {
  var out = List<u8>(), stream = Zlib(edit out)
  for piece in bytes.chunks(piece_size) { stream.add(edit out, piece) }
  stream.finish(edit out)
  out
}

// The zlib library decodes these streams to the same texts.
test "literals and repeats are packed" {
  expect codec.hex(zlib("")) == "7801030000000001"
  expect codec.hex(zlib("abcabcabcabcabc")) == "78014b4c4a4646002df505bf"
}

test "a file has its signature, header and end" {
  file = codec.hex(encode(1, 1, [255, 0, 0]))
  expect file.starts_with("89504e470d0a1a0a0000000d4948445200000001000000010802000000907753de")
  expect file.ends_with("0000000049454e44ae426082")
}

test "a plain picture is small" {
  expect encode(500, 500, [u8(9), 99, 199].repeat(500 * 500)).size < 10_000
}

test "a stream is the one that the plain packer makes, however it's cut up" (runs: u8) {
  var bytes = List<u8>()
  for _ in 0..runs % 40 {
    bytes.extend(List.filled_by(Sim.below(sim.one_of([4, 150])), _ => u8(Sim.below(256))))
    for _ in 0..sim.one_of([1, 2, 3, 63, 64, 256, 257, 258, 259, 260, Sim.below(600)]) {
      bytes.push(bytes.get(bytes.size - pixel_bytes) else 255)
    }
  }

  expect zlib(bytes, sim.one_of([1, 100, 700, 10_000])) == plain_zlib(bytes)
}

test "noise, which grows as it's packed, isn't written over too soon" (width: u8, height: u8) {
  (stride, rows) = (pixel_bytes * (1 + width % 60), 1 + Int(height) % 60)
  pixels = List.filled_by(stride * rows, _ => u8(Sim.below(256)))
  var lines = List<u8>()
  for at, byte in pixels {
    if at % stride == 0 { lines.push(2) }
    lines.push(byte -% (pixels.get(at - stride) else 0))
  }

  expect packed_after([7], stride, pixels) == [u8(7)] + plain_zlib(lines)
}

fn plain_zlib(bytes: [u8]) -> List<u8> {
  var bits = Bits { bytes: [0x78, 0x01] }, at = 0
  bits.add(0b011, 3)  // This is the last block, and it uses the fixed codes.
  while at < bytes.size {
    length = plain_repeat_length(bytes, at)
    if length >= min_match {
      bits.add_repeat(length)
      at += length
    } else {
      bits.add_symbol(bytes[at])
      at += 1
    }
  }

  bits.add_symbol(end_of_block)
  bits.add(0, 7)  // This pushes out the last part of a byte.
  var stream = take bits.bytes
  stream.put_be32(adler32(bytes))
  stream
}

// Returns how many bytes from here on match those a pixel before.
fn plain_repeat_length(bytes: [u8], at: Int) -> Int {
  if at < pixel_bytes { return 0 }
  end = min(at + max_match, bytes.size)
  var next = at
  while next < end and bytes[next] == bytes[next - pixel_bytes] { next += 1 }
  next - at
}

fn adler32(bytes: [u8]) -> u32 {
  var low = 1, high = 0
  for byte in bytes {
    low = (low + byte) % 65521
    high = (high + low) % 65521
  }

  u32((high << 16) | low)
}

// Deflate fills each byte from its lowest bit.
type Bits { bytes: List<u8>, pending: Int = 0, pending_size: Int = 0 }

fn Bits.add(edit self, value: Int, size: Int) {
  @pending |= value << @pending_size
  @pending_size += size
  while @pending_size >= 8 {
    @bytes.push(u8.wrap(@pending))
    @pending >>= 8
    @pending_size -= 8
  }
}

// Unlike a number, a Huffman code starts with its highest bit.
fn Bits.add_code(edit self, code: Int, size: Int) {
  for bit in reverse 0..size { @add((code >> bit) & 1, 1) }
}

// These are the codes of RFC 1951, section 3.2.6.
fn Bits.add_symbol(edit self, symbol: Int) {
  match symbol {
    0..=143 => @add_code(0x30 + symbol, 8)
    144..=255 => @add_code(0x190 + symbol - 144, 9)
    256..=279 => @add_code(symbol - 256, 7)
    else => @add_code(0xc0 + symbol - 280, 8)
  }
}

// A length's top three bits choose its symbol, and the rest follow as a number.
fn Bits.add_repeat(edit self, length: Int) {
  excess = length - min_match
  extra_size = max(u8(excess).bit_width() - 3, 0)
  @add_symbol(257 + 4 * extra_size + (excess >> extra_size))
  @add(excess & ((1 << extra_size) - 1), extra_size)
  @add_code(pixel_bytes - 1, 5)  // Distances of 1 to 4 have the codes 0 to 3.
}
