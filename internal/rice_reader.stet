// Reads the format that rice.stet describes.
//
// Counting zeros one number at a time would be slow. So the reader first lists where all of the 1
// bits are in a stretch of its input. A block's unary numbers are then the gaps between 33 of them.
import cursor
import masks
import cursor/low_bits
import ./rice { Block, Malformed, Split, block_size }

// No writer makes a unary number this long, but it's accepted.
const max_unary = 111

// This many planes are read whether a block has them or not, since its split is hard to predict.
const usual_planes = 3

const stretch_words = 64

// The unary numbers of any block that a writer makes end within this many words.
const unary_words = 3

// The positions of each byte's 1s, one in each byte.
const ones_of_byte = list_ones()

fn list_ones() -> [u64; 256] {
  var positions = [u64(0); 256]
  for byte in 0..256 {
    for bit in reverse 0..8 {
      if (byte >> bit) & 1 == 1 { positions[byte] = (positions[byte] << 8) | u64(bit) }
    }
  }

  positions
}

// The bytes that a block's planes may be read from, past its unary numbers.
const plane_room = 72

type WordCount = Int where 0 <= it <= stretch_words
type OneCount = u16 where it <= 64 * stretch_words

// The index covers the blocks that start below a limit, in bits.
const max_limit = 64 * (stretch_words - unary_words + 1)
type Limit = Int where 0 <= it <= max_limit

// The index of a stretch. It's kept from one reader to the next only to save clearing it.
pub type Index {
  ones: [u8; 64 * stretch_words + 128] = [0; 64 * stretch_words + 128],  // Positions, modulo 256.
  bytes: [u8; 8 * stretch_words + plane_room] = [0; 8 * stretch_words + plane_room],
  ones_before: [OneCount; stretch_words + 1] = [0; stretch_words + 1],  // Of each word.
}

pub inline fn Index.new() -> Index { Index {} }

simd fn Index.build(edit self, bytes: [u8], word_count: WordCount) {
  size = 8 * word_count + plane_room
  present = bytes.first_items(size)
  @bytes[..present.size].copy_from(present)
  @bytes[present.size..size].fill(0)

  var count = 0
  for i in 0..word_count {
    var offsets = u64(i & 3) * 0x4040_4040_4040_4040
    for k in 0..8 {
      byte = @bytes[8 * i + k]
      @ones.store_le64(count, ones_of_byte[byte] | offsets)
      offsets +%= 0x0808_0808_0808_0808
      count += byte.count_ones()
    }

    @ones_before[i + 1] = u16(count)
  }
}

// In bits, from the start of a stretch. The last block that starts in it may end well past it.
type Position = Int where 0 <= it <= max_limit + max_block_bits
const max_block_bits = (block_size + 1) * (max_unary + 1) + 15 * block_size

pub type Reader {
  bytes: [u8],       // From the start of the stretch.
  skipped: Int = 0,  // How many bytes came before it.
  position: Position = 0,
  limit: Limit = 0,
} where 0 <= skipped <= (1 << 56) - bytes.size

// Starts to read this many numbers.
pub inline fn Reader.new(bytes: [u8], count: Size) -> Reader fails Malformed {
  // A number takes at least a bit, so a false count can't claim much memory.
  if count > bytes.size * 8 { fail Malformed {} }
  Reader { bytes }
}

// Reads some of the blocks that are left, and passes each to `visit`.
pub inline fn Reader.read<E>(
  edit self,
  edit index: Index,
  blocks: Size,
  blocks_left: Size,
  visit: fn(Size, Block) fails E,
) {
  require blocks <= blocks_left

  var done = 0
  while done < blocks {
    decreases blocks - done

    if @position >= @limit { @move_on(edit index, blocks_left - done) }

    // Rare cases are left out of this loop, so that its constants stay in registers.
    var position: Position = @position
    limit = @limit
    spec (done_before, position_before) = (done, position)
    while done < blocks and position < limit {
      invariant done > done_before or (done == done_before and position == position_before)

      (block, next) = index.block_at(position) else break
      visit(done, block)
      (position, done) = (next, done + 1)
    }

    if done < blocks and position < limit {
      (block, size) = read_slowly(@bytes, position)
      visit(done, block)
      (position, done) = (position + size, done + 1)
    }

    @position = position
  }
}

// Indexes a stretch that starts with the next block.
inline fn Reader.move_on(edit self, edit index: Index, blocks_left: Size) fails Malformed {
  require blocks_left > 0
  claim if succeeds { @position < @limit }

  passed = @position >> 3
  if passed > @bytes.size { fail Malformed {} }
  words_left = min(2 * blocks_left - 2, (@bytes.size - passed) / 8)
  word_count = min(words_left + unary_words, stretch_words)
  self = Reader {
    bytes: @bytes[passed..],
    skipped: @skipped + passed,
    position: @position & 7,
    limit: 64 * (word_count - unary_words + 1),
  }

  index.build(@bytes, word_count)
}

// Returns the block that starts here and the position after it. It may give up on a block that no
// writer would make. Positions are modulo 256, so it checks first that the block's 1s are near.
inline fn Index.block_at(self, position: Size) -> (Block, Position)? {
  require position < max_limit

  word = position >> 6
  earlier_bits = @bytes.load_le64(8 * word) & ((u64(1) << (position & 63)) - 1)
  first = Int(@ones_before[word]) + earlier_bits.count_ones()
  if first + block_size >= @ones_before[word + unary_words] { return none }

  split = Int(@ones[first] -% u8.wrap(position))
  last_one = Int(@ones[first + block_size] -% u8.wrap(position))
  if last_one > max_unary + block_size { return none }

  var block = [u16(0); block_size], low = [u16(0); block_size]
  for k in 0..block_size { block[k] = @ones[first + k + 1] +% ~@ones[first + k] }
  planes = position + last_one + 1
  for bit in 0..usual_planes {
    add_plane(edit low, @bytes.load_le64((planes >> 3) + 4 * bit) >> (planes & 7), bit)
  }

  if split > usual_planes {
    if split > 15 { return none }
    highest = u16.max_value() >> split
    if masks.bitmask_x32(k => block[k] > highest) != 0 { return none }
    for bit in usual_planes..split {
      add_plane(edit low, @bytes.load_le64((planes >> 3) + 4 * bit) >> (planes & 7), bit)
    }
  }

  prove every k in 0..block_size { block[k] <= u16.max_value() >> split }
  for k in 0..block_size {
    prove powers[split][k] == u16(1) << split
    prove Int(block[k]) * Int(u16(1) << split) <= u16.max_value() by {
      fits_when_shifted(block[k], split)
    }

    block[k] = (block[k] * powers[split][k]) | (low[k] & low_masks[split][k])
  }

  (block, planes + block_size * split)
}

proof fn fits_when_shifted(high: u16, split: Split) {
  require high <= u16.max_value() >> split
  claim Int(high) * Int(u16(1) << split) <= u16.max_value() by bits
}

// Loading these rows is faster than making them.
const powers = rows_by_split(split => u16(1) << split)
const low_masks = rows_by_split(split => (u16(1) << split) - 1)

fn rows_by_split(number_for: fn(Split) -> u16) -> [Block; 16] {
  var blocks = [[u16(0); block_size]; 16]
  for split in 0..16 { blocks[split] = [number_for(split); block_size] }
  blocks
}

inline fn add_plane(edit block: Block, bits: u64, bit: Split) {
  (plane, mask) = (u32.wrap(bits), u16(1) << bit)
  for k in 0..block_size {
    block[k] = if (plane >> k) & 1 != 0 { block[k] | mask } else { block[k] }
  }
}

// Reads any block, and returns its size in bits.
fn read_slowly(bytes: [u8], start: Limit) -> (Block, Size) fails Malformed {
  claim if succeeds { result.1 <= max_block_bits }

  split = Split.of(unary_at(bytes, start)) else fail Malformed {}
  var position = start + split + 1, block = [u16(0); block_size]
  for k in 0..block_size {
    high = unary_at(bytes, position)
    block[k] = u16.of(high << split) else fail Malformed {}
    position += high + 1
  }

  for bit in 0..split {
    add_plane(edit block, low_bits.peek_at(bytes, position + block_size * bit), bit)
  }

  (block, position + block_size * split - start)
}

type Unary = Int where 0 <= it <= max_unary

fn unary_at(bytes: [u8], position: Position) -> Unary fails Malformed {
  for zeros in 0..=max_unary {
    if low_bits.peek_at(bytes, position + zeros) & 1 == 1 { return zeros }
  }

  fail Malformed {}
}

// Moves the cursor past the blocks. Reading past its end gives zeros, so that's only noticed here.
pub inline fn Reader.finish(self, edit input: cursor.Cursor) {
  _ = input.bytes(@skipped + @position.ceil_div(8))
}
