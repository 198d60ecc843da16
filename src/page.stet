// Text that's written fast. Pieces are stored whole blocks at a time, into room that was made for
// them beforehand, and the next piece covers whatever spilled over.

const block_size = 64

// A piece of text that's written many times. Most fit in their first block.
pub type Phrase { pub readonly size: Size, first: [u8; block_size], rest: List<u8> }

pub fn Phrase.new(text: Str) -> Phrase {
  var first = [u8(0); block_size]
  head = text.bytes.first_items(block_size)
  first[..head.size].copy_from(head)
  Phrase { size: text.size, first, rest: text.bytes[head.size..] }
}

// No number takes more bytes than this.
pub const number_size = 24

pub type Page { bytes: List<u8> = [], pub readonly size: Size = 0 }

pub fn Page.new() -> Page { Page {} }
pub fn Page.text(self) -> [u8] { @bytes[..@size] }
pub fn Page.clear(edit self) { @size = 0 }

// Call this before adding up to `size` more bytes.
pub inline fn Page.make_room(edit self, size: Size) {
  needed = @size + size + block_size
  if @bytes.size < needed { @bytes = grown(@bytes.take(), needed) }
}

// This takes the list rather than editing the page, so that a page can stay in registers.
fn grown(take bytes: List<u8>, size: Size) -> List<u8> {
  bytes.grow_to(size + size / 16, 0)
  bytes
}

pub inline fn Page.add(edit self, text: Str) {
  @bytes[@size..@size + text.size].copy_from(text.bytes)
  @size += text.size
}

pub inline fn Page.add_byte(edit self, byte: u8) {
  @bytes[@size] = byte
  @size += 1
}

pub inline fn Page.add_phrase(edit self, phrase: Phrase) {
  edit block = @bytes[@size..@size + block_size]
  for k in 0..block_size { block[k] = phrase.first[k] }
  if phrase.size > block_size {
    @bytes[@size + block_size..@size + phrase.size].copy_from(phrase.rest)
  }

  @size += phrase.size
}

// Takes back the last `count` bytes, unless nothing has been added since the page had this size.
pub inline fn Page.drop_separator(edit self, count: Size, since: Size) {
  @size = max(@size - count, since)
}

// Up to seven characters, with how many there are in the top byte.
type Word = u64

fn word_of(text: Str) -> Word { text.bytes.load_le64_padded() | (u64(text.size) << 56) }

inline fn Page.add_word(edit self, word: Word) {
  @bytes.store_le64(@size, word)
  @size += Int(word >> 56)
}

const short_numbers: List<Word> = List.filled_by(1000, number => word_of("{number}"))
const padded_numbers: List<Word> = List.filled_by(1000, number => word_of(number.zero_pad(3)))

pub inline fn Page.add_number(edit self, number: Size) {
  if number < 1000 {
    @add_word(short_numbers[number])
  } else if number < 1_000_000 {
    @add_word(short_numbers[number / 1000])
    @add_word(padded_numbers[number % 1000])
  } else {
    @add("{number}")
  }
}

type Tenths = Decimal(1)

// These cover every heading and speed, and most pushes.
const listed_tenths = 3600

const tenths_words: List<Word> =
  List.filled_by(2 * listed_tenths, at => word_of("{Tenths.units(at - listed_tenths)}"))

pub inline fn Page.add_tenths(edit self, tenths: i32) {
  if -listed_tenths <= tenths < listed_tenths {
    @add_word(tenths_words[tenths + listed_tenths])
  } else {
    @bytes[@size] = '-'
    @size += Int(tenths < 0)
    @add_number(tenths.abs() / 10)
    @add_byte('.')
    @add_byte('0' + u8(tenths.abs() % 10))
  }
}

pub inline fn Page.add_thousandths(edit self, thousandths: Size) {
  @add_number(thousandths / 1000)
  @add_byte('.')
  @add_word(padded_numbers[thousandths % 1000])
}
