// Reads the format that rice.stet describes.
//
// Counting zeros one number at a time would be slow. So the reader first lists where all of the 1
// bits are in a stretch of its input. A block's unary numbers are then the gaps between 33 of them.

part proofs/rice_reader

import cursor
import masks
import cursor/low_bits
import ./bit_order { bit_at, byte_of }
import ./rice { Block, Malformed, Split, block_size }
import ./rice_format {
  bits_of, block_of, has_block, high_of, is_unary, length_of, split_of, unary_start,
}

// No writer makes a unary number over 66. But the first reader, plain/rice.stet, looks through two
// whole words of 56 bits for a number's 1, and this one has to refuse just the same packets.
const max_unary = 111

// This many planes are read whether a block has them or not, since its split is hard to predict.
const planes_always_read = 3

const stretch_words = 64

// The unary numbers of any block that a writer makes end within this many words.
const unary_words = 3

// The positions of each byte's 1s, one in each byte.
const ones_of_byte = list_ones()

fn list_ones() -> [u64; 256] {
  var positions = [u64(0); 256]
  for byte in 0..256 {
    for bit in reverse 0..8 {
      if (byte >> bit) & 1 == 1 { positions[byte] = (positions[byte] << 8) | u64(bit) }
    }
  }

  positions
}

// The bytes that a block's planes may be read from, past its unary numbers.
const plane_room = 72

type WordCount = Int where 0 <= it <= stretch_words
type OneCount = u16 where it <= 64 * stretch_words

// The index covers the blocks that start below a limit, in bits.
const max_limit = 64 * (stretch_words - unary_words + 1)
type Limit = Int where 0 <= it <= max_limit

// The index of a stretch. It's kept from one reader to the next only to save clearing it.
pub type Index {
  ones: [u8; 64 * stretch_words + 128] = [0; 64 * stretch_words + 128],  // Positions, modulo 256.
  bytes: [u8; 8 * stretch_words + plane_room] = [0; 8 * stretch_words + plane_room],
  ones_before: [OneCount; stretch_words + 1] = [0; stretch_words + 1],  // Of each word.
}
  claim @ones_before[0] == 0

pub inline fn Index.new() -> Index { Index {} }

simd fn Index.build(edit self, bytes: [u8], word_count: WordCount) {
  claim @covers(bytes, word_count)

  size = 8 * word_count + plane_room
  present = bytes.first_items(size)
  @bytes[..present.size].copy_from(present)
  @bytes[present.size..size].fill(0)

  var count = 0
  for i in 0..word_count {
    var offsets = u64(i & 3) * 0x4040_4040_4040_4040
    for k in 0..8 {
      invariant count == ones_until(bytes, 64 * i + 8 * k)
        and are_listed(@ones, bytes, 64 * i + 8 * k)
      invariant k == 8 or offsets == (8 * i + k) % 32 * 0x0808_0808_0808_0808

      byte = @bytes[8 * i + k]
      spec earlier = @ones
      @ones.store_le64(count, ones_of_byte[byte] | offsets)
      proof byte_is_listed(@ones, earlier, bytes, 8 * i + k, offsets)
      offsets +%= 0x0808_0808_0808_0808
      count += byte.count_ones()
    }

    @ones_before[i + 1] = u16(count)
  }
}

// In bits, from the start of a stretch. The last block that starts in it may end well past it.
type Position = Int where 0 <= it <= max_limit + max_block_bits
const max_block_bits = (block_size + 1) * (max_unary + 1) + 15 * block_size

pub type Reader {
  bytes: [u8],       // From the start of the stretch.
  skipped: Int = 0,  // How many bytes came before it.
  position: Position = 0,
  limit: Limit = 0,
  pub readonly input: ProofOnly<List<u8>>,
  pub readonly numbers: ProofOnly<List<u16>>,  // What the input holds, if it's sound.
} where 0 <= skipped <= (1 << 56) - bytes.size

// Whether the input starts with what a writer makes of some numbers.
pub spec fn is_sound(input: [u8], numbers: [u16]) -> Bool {
  opaque

  input.starts_with(rice_format.bytes_of(numbers))
}

// Whether the reader and its index are ready for this block.
pub spec fn Reader.is_at(self, index: Index, block: Int) -> Bool {
  @is_indexed_by(index) and @is_start_of(@position, block)
}

// Starts to read this many numbers.
pub inline fn Reader.new(bytes: [u8], count: Size) -> Reader fails Malformed {
  spec numbers = rice_format.numbers_in(bytes, count)
  claim if is_sound(bytes, numbers) { succeeds }
  claim if succeeds { result.input == bytes and result.numbers == numbers }
  claim if succeeds {
    every index: Index { result.is_at(index, 0) }
  }

  // A number takes at least a bit, so a false count can't claim much memory.
  if count > bytes.size * 8 { fail Malformed {} }
  Reader { bytes, input: proof_only(bytes), numbers: proof_only(numbers) }
}

// Reads some of the blocks that are left, and passes each to `visit`.
pub inline fn Reader.read(
  edit self,
  edit index: Index,
  blocks: Size,
  blocks_left: Size,
  visit: fn(Int, Block),
) {
  require blocks <= blocks_left
  spec first = (old @numbers.size + 31) / 32 - blocks_left
  proved require first >= 0 and @is_at(index, first)
  claim @input == old @input and @numbers == old @numbers
  claim if succeeds { @is_at(index, first + blocks) }
  claim if is_sound(@input, @numbers) { succeeds }

  var done = 0
  while done < blocks {
    decreases blocks - done
    invariant @input == old @input and @numbers == old @numbers
    invariant 0 <= done <= blocks and @is_at(index, first + done)

    proof block_is_next(self, @position, first + done)
    if @position >= @limit { @move_on(edit index, blocks_left - done) }

    // Rare cases are left out of this loop, so that its constants stay in registers.
    var position: Position = @position
    limit = @limit
    spec (done_before, position_before) = (done, position)
    while done < blocks and position < limit {
      invariant done > done_before or (done == done_before and position == position_before)
      invariant done <= blocks and @is_start_of(position, first + done)

      spec sent = block_of(@numbers, first + done)
      proof block_is_next(self, position, first + done)
      (block, next) = index.block_at(
        position,
        proof_only(@bytes),
        proof_only(sent),
        proof_only(@word_count()),
      ) else break
      prove if is_sound(@input, @numbers) { block == sent }
      visit(done, block)
      (position, done) = (next, done + 1)
    }

    if done < blocks and position < limit {
      spec sent = block_of(@numbers, first + done)
      proof block_is_next(self, position, first + done)
      (block, size) = read_slowly(@bytes, position, proof_only(sent))
      prove if is_sound(@input, @numbers) { block == sent }
      visit(done, block)
      (position, done) = (position + size, done + 1)
    }

    @position = position
  }
}

// Indexes a stretch that starts with the next block.
inline fn Reader.move_on(edit self, edit index: Index, blocks_left: Size) fails Malformed {
  require blocks_left > 0
  proved require @is_indexed_by(index)
  claim succeeds == (old @position / 8 <= old @bytes.size)
  claim @input == old @input and @numbers == old @numbers
  claim if succeeds { @position < @limit }
  claim if succeeds {
    @is_indexed_by(index) and 8 * @skipped + @position == 8 * old @skipped + old @position
  }

  passed = @position >> 3
  if passed > @bytes.size { fail Malformed {} }
  words_left = min(2 * blocks_left - 2, (@bytes.size - passed) / 8)
  word_count = min(words_left + unary_words, stretch_words)
  self = Reader {
    bytes: @bytes[passed..],
    skipped: @skipped + passed,
    position: @position & 7,
    limit: 64 * (word_count - unary_words + 1),
    input: @input,
    numbers: @numbers,
  }

  index.build(@bytes, word_count)
}

// Returns the block that starts here and the position after it. It may give up on a block that no
// writer would make. Positions are modulo 256, so it checks first that the block's 1s are near.
inline fn Index.block_at(
  self,
  position: Size,
  input: ProofOnly<List<u8>>,
  sent: ProofOnly<List<u16>>,
  word_count: ProofOnly<Int>,
) -> (Block, Position)? {
  require position < max_limit
  proved require @covers(input, word_count)
    and position / 64 + unary_words <= word_count
    and sent.size == block_size
  spec is_there = has_block(input, position, sent)
  claim if is_there and result is some((found, end)) {
    found == sent and end == position + length_of(sent)
  }

  claim never panics

  word = position >> 6
  earlier_bits = @bytes.load_le64(8 * word) & ((u64(1) << (position & 63)) - 1)
  first = Int(@ones_before[word]) + earlier_bits.count_ones()
  if first + block_size >= @ones_before[word + unary_words] { return none }

  proof ones_are_counted(self, input, word_count, position)
  prove if is_there {
    every k in 0..=32 {
      @ones[first + k] == (position + unary_start(sent, k) - 1) % 256
    }
  } by {
    ones_are_indexed(self, input, word_count, position, sent)
  }

  split = Int(@ones[first] -% u8.wrap(position))
  last_one = Int(@ones[first + block_size] -% u8.wrap(position))
  if last_one > max_unary + block_size { return none }

  var block = [u16(0); block_size], low = [u16(0); block_size]
  for k in 0..block_size { block[k] = @ones[first + k + 1] +% ~@ones[first + k] }
  planes = position + last_one + 1
  prove if is_there {
    split == split_of(sent) and planes == position + unary_start(sent, 32)
  }

  prove every k in 0..block_size {
    if is_there { block[k] == high_of(sent, k) }
  } by {
    rice_format.high_is_unary(sent, k)
  }

  for bit in 0..planes_always_read { @add_plane(edit low, planes, bit, input, word_count) }

  if split > planes_always_read {
    if split > 15 { return none }
    highest = u16.max_value() >> split
    if masks.bitmask_x32(k => block[k] > highest) != 0 { return none }
    for bit in planes_always_read..split { @add_plane(edit low, planes, bit, input, word_count) }
  }

  prove every k in 0..block_size { block[k] <= u16.max_value() >> split }
  spec highs = block
  for k in 0..block_size {
    invariant every j in k..block_size { block[j] == highs[j] }

    prove low_masks[split][k] == (u16(1) << split) - 1
    prove powers[split][k] == u16(1) << split
    prove Int(block[k]) * Int(u16(1) << split) <= u16.max_value() by {
      fits_when_shifted(block[k], split)
    }

    block[k] = (block[k] * powers[split][k]) | (low[k] & low_masks[split][k])
    prove if is_there { block[k] == sent[k] } by {
      prove every bit in 0..split { has_bit(low[k], bit) == has_bit(sent[k], bit) } by {
        rice_format.low_bit_is_in_bytes(input, position, sent, k, bit)
      }

      parts_make_number(sent[k], low[k], split)
    }
  }

  (block, planes + block_size * split)
}

inline fn Index.add_plane(
  self,
  edit low: Block,
  planes: Size,
  bit: Split,
  input: ProofOnly<List<u8>>,
  word_count: ProofOnly<Int>,
) {
  proved require @covers(input, word_count)
    and planes / 8 + 4 * bit + 8 <= 8 * word_count + plane_room
  proved require has_planes(low, input, planes, bit)
  claim has_planes(low, input, planes, bit + 1)

  word = @bytes.load_le64((planes >> 3) + 4 * bit)
  proof word_has_input_bits(self, input, word_count, planes / 8 + 4 * bit)
  proof bit_order.shifted_down(word, planes & 7)
  prove every k in 0..32 {
    has_bit(word >> (planes & 7), k) == bit_at(input, planes + 32 * bit + k)
  }

  add_plane(edit low, word >> (planes & 7), bit)
}

proof fn fits_when_shifted(high: u16, split: Split) {
  require high <= u16.max_value() >> split
  claim Int(high) * Int(u16(1) << split) <= u16.max_value() by bits
}

// Loading these rows is faster than making them.
const powers = rows_by_split(split => u16(1) << split)
const low_masks = rows_by_split(split => (u16(1) << split) - 1)

fn rows_by_split(number_for: fn(Split) -> u16) -> [Block; 16] {
  var blocks = [[u16(0); block_size]; 16]
  for split in 0..16 { blocks[split] = [number_for(split); block_size] }
  blocks
}

inline fn add_plane(edit block: Block, bits: u64, bit: Split) {
  claim every k in 0..block_size {
    every j in 0..16 {
      has_bit(block[k], j) == (has_bit((old block)[k], j) or (j == bit and has_bit(bits, k)))
    }
  }

  (plane, mask) = (u32.wrap(bits), u16(1) << bit)
  for k in 0..block_size {
    block[k] = if (plane >> k) & 1 != 0 { block[k] | mask } else { block[k] }
  }
}

// Reads any block, and returns its size in bits.
fn read_slowly(bytes: [u8], start: Limit, sent: ProofOnly<List<u16>>) -> (Block, Size)
    fails Malformed {
  proved require sent.size == block_size
  spec is_there = has_block(bytes, start, sent)
  claim if is_there {
    succeeds and result.0 == sent and result.1 == length_of(sent)
  }

  claim if succeeds { result.1 <= max_block_bits }

  prove if is_there { is_unary(bytes, start, start + split_of(sent) + 1) } by {
    rice_format.unary_is_in_bytes(bytes, start, sent, 0)
  }

  split = Split.of(unary_at(bytes, start)) else fail Malformed {}
  var position = start + split + 1, block = [u16(0); block_size]
  prove if is_there { split == split_of(sent) }
  for k in 0..block_size {
    invariant if is_there { position == start + unary_start(sent, k) }

    prove if is_there { is_unary(bytes, position, position + high_of(sent, k) + 1) } by {
      rice_format.high_is_unary(sent, k)
    }

    high = unary_at(bytes, position)
    prove if is_there { high == sent[k] >> split }
    block[k] = u16.of(high << split) else fail Malformed {}
    position += high + 1
  }

  for bit in 0..split {
    invariant every k in 0..block_size {
      if is_there { has_bits_of(block[k], sent[k], bit, split) }
    }

    plane = bits_from(bytes, position + block_size * bit)
    prove every k in 0..block_size {
      if is_there { has_bit(plane, k) == has_bit(sent[k], bit) }
    } by {
      rice_format.low_bit_is_in_bytes(bytes, start, sent, k, bit)
    }

    add_plane(edit block, plane, bit)
  }

  prove every k in 0..block_size {
    if is_there { block[k] == sent[k] }
  } by {
    same_bits_same_number(block[k], sent[k])
  }

  (block, position + block_size * split - start)
}

type Unary = Int where 0 <= it <= max_unary

fn unary_at(bytes: [u8], position: Position) -> Unary fails Malformed {
  claim if succeeds { is_unary(bytes, position, position + result + 1) }
  claim if fails {
    every at in position..=position + max_unary { not bit_at(bytes, at) }
  }

  for zeros in 0..max_unary + 1 {
    bits = bits_from(bytes, position + zeros)
    if bits & 1 == 1 { return zeros }
  }

  fail Malformed {}
}

inline fn bits_from(bytes: [u8], position: Size) -> u64 {
  claim every j in 0..32 { has_bit(result, j) == bit_at(bytes, position + j) }

  low_bits.peek_at(bytes, position)
}

// Moves the cursor past the blocks. Reading past its end gives zeros, so that's only noticed here.
pub inline fn Reader.finish(self, edit input: cursor.Cursor) {
  proved require input.rest == @input and @is_start_of(@position, (@numbers.size + 31) / 32)
  claim if is_sound(@input, @numbers) {
    succeeds and old input.rest == rice_format.bytes_of(@numbers) + input.rest
  }

  _ = input.bytes(@skipped + @position.ceil_div(8))
}
