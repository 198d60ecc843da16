// Text that's written fast. Pieces are stored whole blocks at a time, into room that was made for
// them beforehand, and the next piece covers whatever spilled over.

const block_size = 64

// A piece of text that's written many times. Most fit in their first block.
pub type Phrase { pub readonly size: Size, first: [u8; block_size], rest: List<u8> }

pub fn Phrase.new(text: Str) -> Phrase {
  var first = [u8(0); block_size]
  head = text.bytes.first_items(block_size)
  first[..head.size].copy_from(head)
  Phrase { size: text.size, first, rest: text.bytes[head.size..] }
}

// No number takes more bytes than this.
pub const number_size = 24

pub type Page { bytes: List<u8> = [], pub readonly size: Size = 0 }

pub fn Page.new() -> Page { Page {} }
pub fn Page.text(self) -> [u8] { @bytes[..@size] }
pub fn Page.clear(edit self) { @size = 0 }

// Call this before adding up to `size` more bytes.
pub inline fn Page.make_room(edit self, size: Size) {
  needed = @size + size + block_size
  if @bytes.size < needed { @bytes.grow_to(needed + needed / 8, 0) }
}

pub inline fn Page.add(edit self, text: Str) {
  @bytes[@size..@size + text.size].copy_from(text.bytes)
  @size += text.size
}

pub inline fn Page.add_byte(edit self, byte: u8) {
  @bytes[@size] = byte
  @size += 1
}

pub inline fn Page.add_phrase(edit self, phrase: Phrase) {
  edit block = @bytes[@size..@size + block_size]
  for k in 0..block_size { block[k] = phrase.first[k] }
  if phrase.size > block_size {
    @bytes[@size + block_size..@size + phrase.size].copy_from(phrase.rest)
  }

  @size += phrase.size
}

// Takes back the last `count` bytes, unless nothing has been added since the page had this size.
pub inline fn Page.drop_separator(edit self, count: Size, since: Size) {
  @size = max(@size - count, since)
}

// Each has a number's digits in its low three bytes, and how many those are in its top one.
const short_numbers: List<u32> = List.filled_by(1000, number => packed("{number}"))
const padded_numbers: List<u32> = List.filled_by(1000, number => packed(number.zero_pad(3)))

fn packed(digits: Str) -> u32 {
  u32(digits.bytes.load_le64_padded()) | (u32(digits.size) << 24)
}

inline fn Page.add_packed(edit self, digits: u32) {
  @bytes.store_le32(@size, digits)
  @size += digits >> 24
}

pub inline fn Page.add_number(edit self, number: Int) {
  require number >= 0

  if number < 1000 { @add_packed(short_numbers[number]) } else { @add_long_number(number) }
}

fn Page.add_long_number(edit self, number: Int) {
  if number < 1_000_000 {
    @add_packed(short_numbers[number / 1000])
  } else {
    @add_long_number(number / 1000)
  }

  @add_packed(padded_numbers[number % 1000])
}

pub inline fn Page.add_tenths(edit self, tenths: i32) {
  @bytes[@size] = '-'
  @size += Int(tenths < 0)
  @add_number(tenths.abs() / 10)
  @bytes.store_le16(@size, u16('.') | (u16('0' + u8(tenths.abs() % 10)) << 8))
  @size += 2
}

pub inline fn Page.add_thousandths(edit self, thousandths: Size) {
  @add_number(thousandths / 1000)
  @add_byte('.')
  @add_packed(padded_numbers[thousandths % 1000])
}
