// Writes PNG files. Each row is stored as its difference from the row above, and repeated pixels
// are packed with deflate's fixed codes. That's enough for pictures that are mostly smooth.
import crc

pub data Color { red: u8, green: u8, blue: u8 }

const pixel_bytes = 3

// The pixels are listed a row at a time, from the top.
pub fn encode(width: Size, height: Size, pixels: [Color]) -> List<u8> {
  require width > 0, height > 0, pixels.size == width * height

  var header = List<u8>()
  header.put_be32(u32(width))
  header.put_be32(u32(height))
  header.extend([8, 2, 0, 0, 0])  // It's 8-bit RGB, with no interlacing.

  var file: List<u8> = [0x89, 'P', 'N', 'G', '\r', '\n', 0x1a, '\n']
  add_chunk(edit file, "IHDR", header)
  add_chunk(edit file, "IDAT", zlib(row_differences(width, pixels)))
  add_chunk(edit file, "IEND", [])
  file
}

fn add_chunk(edit file: List<u8>, kind: Str, contents: [u8]) {
  file.put_be32(u32(contents.size))
  file.extend(kind)
  file.extend(contents)
  file.put_be32(crc.crc32(crc.crc32(0, kind), contents))
}

fn row_differences(width: Size, pixels: [Color]) -> List<u8> {
  var bytes = List<u8>()
  for index, pixel in pixels {
    if index % width == 0 { bytes.push(2) }  // This names PNG's "up" filter.
    above = if index < width { Color { red: 0, green: 0, blue: 0 } } else { pixels[index - width] }
    bytes.extend([pixel.red -% above.red, pixel.green -% above.green, pixel.blue -% above.blue])
  }

  bytes
}

const min_match = 3
const max_match = 257
const end_of_block = 256

fn zlib(bytes: [u8]) -> List<u8> {
  var bits = Bits { bytes: [0x78, 0x01] }, at = 0
  bits.add(0b011, 3)  // This is the last block, and it uses the fixed codes.
  while at < bytes.size {
    length = repeat_length(bytes, at)
    if length >= min_match {
      bits.add_repeat(length)
      at += length
    } else {
      bits.add_symbol(bytes[at])
      at += 1
    }
  }

  bits.add_symbol(end_of_block)
  bits.add(0, 7)  // This pushes out the last part of a byte.
  var stream = take bits.bytes
  stream.put_be32(adler32(bytes))
  stream
}

// Returns how many bytes from here on match those a pixel before.
fn repeat_length(bytes: [u8], at: Int) -> Int {
  if at < pixel_bytes { return 0 }
  end = min(at + max_match, bytes.size)
  var next = at
  while next < end and bytes[next] == bytes[next - pixel_bytes] { next += 1 }
  next - at
}

fn adler32(bytes: [u8]) -> u32 {
  var low = 1, high = 0
  for byte in bytes {
    low = (low + byte) % 65521
    high = (high + low) % 65521
  }

  u32((high << 16) | low)
}

// Deflate fills each byte from its lowest bit.
type Bits { bytes: List<u8>, pending: Int = 0, pending_size: Int = 0 }

fn Bits.add(edit self, value: Int, size: Int) {
  @pending |= value << @pending_size
  @pending_size += size
  while @pending_size >= 8 {
    @bytes.push(u8.wrap(@pending))
    @pending >>= 8
    @pending_size -= 8
  }
}

// Unlike a number, a Huffman code starts with its highest bit.
fn Bits.add_code(edit self, code: Int, size: Int) {
  for bit in reverse 0..size { @add((code >> bit) & 1, 1) }
}

// These are the codes of RFC 1951, section 3.2.6.
fn Bits.add_symbol(edit self, symbol: Int) {
  match symbol {
    0..=143 => @add_code(0x30 + symbol, 8)
    144..=255 => @add_code(0x190 + symbol - 144, 9)
    256..=279 => @add_code(symbol - 256, 7)
    else => @add_code(0xc0 + symbol - 280, 8)
  }
}

// A length's top three bits choose its symbol, and the rest follow as a number.
fn Bits.add_repeat(edit self, length: Int) {
  excess = length - min_match
  extra_size = max(u8(excess).bit_width() - 3, 0)
  @add_symbol(257 + 4 * extra_size + (excess >> extra_size))
  @add(excess & ((1 << extra_size) - 1), extra_size)
  @add_code(pixel_bytes - 1, 5)  // Distances of 1 to 4 have the codes 0 to 3.
}
