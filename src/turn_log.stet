// Holds what one tortoise's story will tell, in about a tenth of the size of the words.
//
// A log is a list of LEB128 numbers. An entry has:
// - how many ticks its turn lasted and the first of them, or just a 0 if it's a total
// - its degrees clockwise
// - a list of causes, each of which is a percentage and a list of reins
// A list's items are stored plus 1, and a 0 ends it.
import leb128
import ./steering { Cause }

// A total adds up the turns to one side that were too small to tell.
pub type Kind = turn(first_tick: Size, last_tick: Size) | total
pub data Entry { kind: Kind, degrees_clockwise: Int }

// It's in blocks of whole entries, so that it needn't move to grow.
pub type TurnLog { blocks: List<List<u8>> }

const block_size = 256
const usual_entry_size = 28

pub fn TurnLog.new() -> TurnLog { TurnLog { blocks: [] } }

// Of each cause's reins, this lists just those that `has_pushed` accepts.
pub inline fn TurnLog.add(edit self, entry: Entry, causes: [Cause], has_pushed: fn(Size) -> Bool) {
  if @blocks.is_empty() or @blocks[@blocks.size - 1].size > block_size - usual_entry_size {
    @blocks.push([])
    @blocks[@blocks.size - 1].reserve_exact(block_size)
  }

  edit block = @blocks[@blocks.size - 1]
  match entry.kind {
    :turn(first_tick, last_tick) => {
      write_number(edit block, last_tick - first_tick + 1)
      write_number(edit block, first_tick)
    }
    :total => write_number(edit block, 0)
  }

  leb128.put_zigzag(edit block, entry.degrees_clockwise)
  whole = causes.sum(cause => cause.push)
  for cause in causes {
    percent = cause.push.mul_div(100, whole, :half_up) else panic("a share is at most the whole")
    write_item(edit block, percent)
    for rein in cause.reins.start..cause.reins.end {
      if has_pushed(rein) { write_item(edit block, rein) }
    }

    end_list(edit block)
  }

  end_list(edit block)
}

inline fn write_number(edit block: List<u8>, number: Int) { leb128.put(edit block, u64(number)) }
inline fn write_item(edit block: List<u8>, item: Int) { write_number(edit block, item + 1) }
inline fn end_list(edit block: List<u8>) { write_number(edit block, 0) }

// Reads a log back. After each entry, read all of its percentages, and after each of those, all of
// its reins.
pub type Reader { block: [u8] = [], at: Int = 0, later_blocks: [List<u8>] }

pub fn TurnLog.reader(self) -> Reader { Reader { later_blocks: @blocks } }

pub inline fn Reader.next_entry(edit self) -> Entry? {
  if @at == @block.size {
    blocks = @later_blocks
    if blocks.is_empty() { return none }
    (@block, @at, @later_blocks) = (blocks[0], 0, blocks[1..])
  }

  ticks = Size(@read_number())
  kind: Kind = if ticks == 0 {
    :total
  } else {
    first_tick = Size(@read_number())
    :turn(first_tick, first_tick + ticks - 1)
  }

  Entry { kind, degrees_clockwise: leb128.from_zigzag(@read_number()) }
}

// Returns the share of the entry's next cause, if it has another.
pub inline fn Reader.next_percent(edit self) -> Size? { @read_item() }

// Returns the position of that cause's next rein, if it has another.
pub inline fn Reader.next_rein(edit self) -> Size? { @read_item() }

inline fn Reader.read_item(edit self) -> Size? { Size.of(Int(@read_number()) - 1) }

inline fn Reader.read_number(edit self) -> u64 {
  leb128.read(@block, edit @at) else panic("a block has only whole entries")
}
