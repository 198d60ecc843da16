// Writes PNG files. Each row is stored as its difference from the row above, and repeated pixels
// are packed with deflate's fixed codes. That's enough for pictures that are mostly smooth.
import crc
import masks

pub data Color { red: u8, green: u8, blue: u8 }

pub const pixel_bytes = 3

// The pixels are listed a row at a time, from the top, each as its red, green and blue. The file is
// written over them as they're finished with, so it needs hardly any memory of its own.
pub fn encode(width: Size, height: Size, take pixels: List<u8>) -> List<u8> {
  require width > 0, height > 0, pixels.size == width * height * pixel_bytes

  var head: List<u8> = [0x89, 'P', 'N', 'G', '\r', '\n', 0x1a, '\n']
  header_start = begin_chunk(edit head, "IHDR")
  head.put_be32(u32(width))
  head.put_be32(u32(height))
  head.extend([8, 2, 0, 0, 0])  // It's 8-bit RGB, with no interlacing.
  end_chunk(edit head, header_start)

  data_start = begin_chunk(edit head, "IDAT")
  var file = packed_after(head, width * pixel_bytes, pixels)
  end_chunk(edit file, data_start)

  end_start = begin_chunk(edit file, "IEND")
  end_chunk(edit file, end_start)
  file
}

// Returns where the chunk starts.
fn begin_chunk(edit file: List<u8>, kind: Str) -> Int {
  start = file.size
  file.put_be32(0)
  file.extend(kind)
  start
}

fn end_chunk(edit file: List<u8>, start: Int) {
  file.store_be32(start, u32(file.size - start - 8))
  file.put_be32(crc.crc32(0, file[start + 4..]))
}

// Returns `out`, followed by the rows as a zlib stream.
simd fn packed_after(take out: List<u8>, stride: Size, take pixels: List<u8>) -> List<u8> {
  var zlib = Zlib(edit out), line = List.filled(1 + stride, u8(2))  // 2 names PNG's "up" filter.
  var stored = 0
  for start in 0..pixels.size by stride {
    edit differences = line[1..]
    differences.copy_from(pixels[start..start + stride])
    if start > 0 {
      above = pixels[start - stride..start]
      for at in 0..stride { differences[at] -%= above[at] }
    }

    zlib.add(edit out, line)

    // The next row still needs this one, but none before it.
    count = min(out.size, start - stored)
    pixels[stored..stored + count].copy_from(out[..count])
    out.remove_range(0, count)
    stored += count
  }

  zlib.finish(edit out)
  pixels.truncate(stored)
  pixels.extend(out)
  pixels
}

const min_match = 3
const max_match = 257
const end_of_block = 256

// Matches are looked for in this many bytes at once.
const window = 64

// A stream that's being packed. `bytes[at..]` are still to do, and a pixel is kept before them.
type Zlib { bytes: List<u8> = [], at: Size = 0, spare: Code, checksum: Adler = Adler {} }

fn Zlib.new(edit out: List<u8>) -> Zlib {
  out.extend([0x78, 0x01])
  Zlib { spare: Code { bits: 0b011, size: 3 } }  // This is the last block, with the fixed codes.
}

fn Zlib.add(edit self, edit out: List<u8>, bytes: [u8]) {
  @checksum.add(bytes)
  @bytes.extend(bytes)
  @pack(edit out, @bytes.size - max_match - window)  // A match could go on into the next bytes.
  done = max(@at - pixel_bytes, 0)
  @bytes.remove_range(0, done)
  @at -= done
}

fn Zlib.finish(edit self, edit out: List<u8>) {
  @pack(edit out, @bytes.size)
  last = @spare.then(symbol_code(end_of_block))
  out.extend(last.bits.le_bytes()[..last.size.ceil_div(8)])
  out.put_be32(u32((@checksum.high << 16) | @checksum.low))
}

// Packs the bytes until it has reached or passed `end`.
simd fn Zlib.pack(edit self, edit out: List<u8>, end: Int) {
  bytes = @bytes[..]
  var at = @at, spare = @spare, size: Size = out.size
  out.grow_by(2 * (bytes.size - at) + 8, 0)
  while at < end {
    literals = bytes[at..at + count_literals(bytes, at)]
    for byte in literals {
      spare = write(edit out, edit size, spare.then(literal_codes[byte]))
    }

    at += literals.size

    length = repeat_length(bytes, at)
    if length >= min_match {
      spare = write(edit out, edit size, spare.then(repeat_codes[length - min_match]))
      at += length
    } else if literals.is_empty() {
      spare = write(edit out, edit size, spare.then(literal_codes[bytes[at]]))
      at += 1
    }
  }

  out.truncate(size)
  (@at, @spare) = (at, spare)
}

// Returns a bit for each byte in a window, which says whether it matches the one a pixel before.
inline fn matches_at(bytes: [u8], at: Int) -> u64 {
  (these, earlier) = (bytes[at..at + window], bytes[at - pixel_bytes..at - pixel_bytes + window])
  masks.bitmask_x64(k => these[k] == earlier[k])
}

// Returns how many bytes from here on surely don't start a repeat.
inline fn count_literals(bytes: [u8], at: Int) -> Int {
  if at < pixel_bytes or at + window > bytes.size { return 0 }
  matches = matches_at(bytes, at)
  min((matches & (matches >> 1) & (matches >> 2)).trailing_zeros(), window - min_match + 1)
}

// Returns how many bytes from here on match those a pixel before.
inline fn repeat_length(bytes: [u8], at: Int) -> Int {
  if at < pixel_bytes { return 0 }
  end = min(at + max_match, bytes.size)
  var next = at
  while next + window <= end {
    run = (~matches_at(bytes, next)).trailing_zeros()
    next += run
    if run < window { return next - at }
  }

  while next < end and bytes[next] == bytes[next - pixel_bytes] { next += 1 }
  next - at
}

type Adler { low: Int = 1, high: Int = 0 }

// Each byte goes into `high` once for itself, and once for each byte after it.
simd fn Adler.add(edit self, bytes: [u8]) {
  for start in 0..bytes.size by 4096 {
    piece = bytes[start..min(start + 4096, bytes.size)]
    var sum: u32 = 0, weighted: u32 = 0
    for at, byte in piece {
      sum += byte
      weighted += u32(byte) * u32(piece.size - at)
    }

    @high = (@high + @low * piece.size + weighted) % 65521
    @low = (@low + sum) % 65521
  }
}

// Some bits of a stream. Deflate fills each byte from its lowest bit.
data Code { bits: u64, size: BitCount }
type BitCount = Int where 0 <= it < 64

inline fn Code.then(self, next: Code) -> Code {
  Code { bits: @bits | (next.bits << @size), size: @size + next.size }
}

// Writes a code's whole bytes at `size`, and returns the bits that are left over.
inline fn write(edit out: [u8], edit size: Size, code: Code) -> Code {
  out.store_le64(size, code.bits)
  size += code.size / 8
  Code { bits: code.bits >> (code.size / 8 * 8), size: code.size % 8 }
}

const literal_codes: List<Code> = List.filled_by(256, byte => symbol_code(byte))

const repeat_codes: List<Code> =
  List.filled_by(max_match - min_match + 1, excess => repeat_code(excess))

// Unlike a number, a Huffman code starts with its highest bit.
fn huffman(code: Int, size: Int) -> Code {
  Code { bits: u64(code).reverse_bits() >> (64 - size), size }
}

// These are the codes of RFC 1951, section 3.2.6.
fn symbol_code(symbol: Int) -> Code {
  match symbol {
    0..=143 => huffman(0x30 + symbol, 8)
    144..=255 => huffman(0x190 + symbol - 144, 9)
    256..=279 => huffman(symbol - 256, 7)
    else => huffman(0xc0 + symbol - 280, 8)
  }
}

// The top three bits of a length's excess over the least choose its symbol, and the rest follow as
// a number. Distances of 1 to 4 have the codes 0 to 3.
fn repeat_code(excess: Int) -> Code {
  size = max(u8(excess).bit_width() - 3, 0)
  symbol_code(257 + 4 * size + (excess >> size))
    .then(Code { bits: u64(excess & ((1 << size) - 1)), size })
    .then(huffman(pixel_bytes - 1, 5))
}
