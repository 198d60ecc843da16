// Why the counting sort gives each spot a place of its own. `blocks` has each spot's block.
part of nearby

spec fn count_in(blocks: [Int], block: Int) -> Int { blocks.count(each => each == block) }
spec fn count_before(blocks: [Int], block: Int) -> Int { blocks.count(each => each < block) }

// Where the sort puts a spot.
spec fn place_of(blocks: [Int], index: Int) -> Int {
  block = blocks.get(index) else return 0
  count_before(blocks, block + 1) - count_in(blocks[..index + 1], block)
}

proof fn next_block_follows(blocks: [Int], block: Int) {
  claim count_before(blocks, block + 1) == count_before(blocks, block) + count_in(blocks, block)
}

proof fn place_is_in_block(blocks: [Int], index: Int) {
  require 0 <= index < blocks.size
  claim count_before(blocks, blocks[index])
    <= place_of(blocks, index)
    < count_before(blocks, blocks[index] + 1)
}

proof fn two_places_differ(blocks: [Int], a: Int, b: Int) {
  require 0 <= a < b < blocks.size
  claim place_of(blocks, a) != place_of(blocks, b)

  place_is_in_block(blocks, a)
  place_is_in_block(blocks, b)
  cases blocks[a] < blocks[b], blocks[a] == blocks[b]
}

proof fn places_differ(blocks: [Int]) {
  claim every b in 0..blocks.size, a in 0..b { place_of(blocks, a) != place_of(blocks, b) } by {
    two_places_differ(blocks, a, b)
  }

  claim every index, block in blocks {
    count_before(blocks, block) <= place_of(blocks, index) < count_before(blocks, block + 1)
  } by {
    place_is_in_block(blocks, index)
  }
}

proof fn every_place_is_taken(blocks: [Int]) {
  claim every place in 0..blocks.size {
    any index in 0..blocks.size { place_of(blocks, index) == place }
  }

  places_differ(blocks)
  pigeonhole_in_range(range_list(0, blocks.size), index => place_of(blocks, index), 0, blocks.size)
}
