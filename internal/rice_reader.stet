// Reads the format that rice.stet describes.
//
// Counting zeros one number at a time would be slow. So the reader first lists where all of the 1
// bits are in a stretch of its input. A block's unary numbers are then the gaps between 33 of them.
import arrays
import cursor
import hint
import cursor/low_bits
import ./rice { Block, Malformed, Split, block_size, usual_planes }

// No writer makes a number this long, but it's accepted.
const max_unary = 111

// A stretch ends once it has this many 1s, or this many words, which the longest block fits in.
const max_ones = 1024
const max_words = 64

// The positions of each byte's 1s.
const ones_of_byte: [[u16; 8]; 256] = arrays.filled_by(byte => {
  var positions = [u16(0); 8], count = 0
  for bit in 0..8 {
    if (byte >> bit) & 1 == 1 {
      positions[count] = u16(bit)
      count += 1
    }
  }

  positions
})

// The index of a stretch. It's kept from one call to the next only to save clearing it.
pub type Index {
  ones: [u16; max_ones + 64] = [0; max_ones + 64],
  words: [u64; max_words] = [0; max_words],
  ones_before: [u16; max_words] = [0; max_words],  // Of each word.
}

pub inline fn Index.new() -> Index { Index {} }

// Returns how many words and 1s it listed.
inline fn Index.build(edit self, bytes: [u8], start: Size, wanted_ones: Size) -> (Size, Size) {
  require wanted_ones <= max_ones

  var words = 0, count = 0, offsets = [u16(0); 8]
  while count < wanted_ones and words < max_words {
    at = start + 8 * words
    word = if at + 8 <= bytes.size { bytes.load_le64(at) } else { low_bits.peek_at(bytes, 8 * at) }
    @words[words] = word
    @ones_before[words] = u16(count)
    for i in 0..8 {
      byte = u8.wrap(word >> (8 * i))
      var positions = [u16(0); 8]
      for k in 0..8 { positions[k] = ones_of_byte[byte][k] +% offsets[k] }
      for k in 0..8 { @ones[count + k] = positions[k] }
      for k in 0..8 { offsets[k] +%= 8 }
      count += byte.count_ones()
    }

    words += 1
  }

  (words, count)
}

pub type Reader {
  bytes: [u8],
  blocks_left: Size,
  start: Size = 0,     // The byte where the indexed stretch starts.
  position: Size = 0,  // In bits, from there.
  word_count: Size = 0,
  one_count: Size = 0,
}

// Starts to read this many numbers.
pub inline fn Reader.new(bytes: [u8], count: Size) -> Reader fails Malformed {
  // A number takes at least a bit, so a false count can't claim much memory.
  if count > bytes.size * 8 { fail Malformed {} }
  Reader { bytes, blocks_left: count.ceil_div(block_size) }
}

// Reads some blocks, and passes each to `visit`. They may be wrong if this then fails.
pub inline fn Reader.read(edit self, edit index: Index, blocks: Size, visit: fn(Size, Block))
    fails Malformed {
  var position = @position, done = 0, longest = [u16(0); block_size]
  while done < blocks {
    word = position >> 6
    if word >= @word_count {
      position = @move_on(edit index, position, done)
      continue
    }

    first = Int(index.ones_before[word])
      + (index.words[word] & ((u64(1) << (position & 63)) - 1)).count_ones()
    if first + block_size >= @one_count {
      position = @move_on(edit index, position, done)
      continue
    }

    split = Split.of(Int(index.ones[first]) - position) else fail Malformed {}
    planes_start = Int(index.ones[first + block_size]) + 1
    position = planes_start + block_size * split

    var block = [u16(0); block_size]
    for k in 0..block_size {
      block[k] = index.ones[first + k + 1] +% ~index.ones[first + k]
    }

    for k in 0..block_size { longest[k] = max(longest[k], block[k]) }

    at = @start + (planes_start >> 3)
    var low = [u16(0); block_size]
    if split <= usual_planes and at + 4 * usual_planes + 4 <= @bytes.size {
      for bit in 0..usual_planes {
        add_plane(edit low, u32.wrap(@bytes.load_le64(at + 4 * bit) >> (planes_start & 7)), bit)
      }
    } else {
      if block.any(high => high > u16.max_value() >> split) { fail Malformed {} }
      for bit in 0..split {
        plane = low_bits.peek_at(@bytes, 8 * @start + planes_start + block_size * bit)
        add_plane(edit low, u32.wrap(plane), bit)
      }
    }

    for k in 0..block_size {
      block[k] = (block[k] <<% split) | (low[k] & ~(u16.max_value() <<% split))
    }

    visit(done, block)
    done += 1
  }

  @position = position
  @blocks_left -= blocks
  var highest = u16(0)
  for k in 0..block_size { highest = max(highest, longest[k]) }
  if highest > max_unary { fail Malformed {} }
}

inline fn add_plane(edit block: Block, plane: u32, bit: Split) {
  mask = u16(1) << bit
  for k in 0..block_size {
    block[k] = if (plane >> k) & 1 != 0 { block[k] | mask } else { block[k] }
  }
}

// Indexes the stretch that starts with the next block, and returns that block's position in it.
simd fn Reader.move_on(edit self, edit index: Index, position: Size, blocks_done: Size) -> Size
    fails Malformed {
  hint.no_inline()

  @start += position >> 3
  (@word_count, @one_count) =
    index.build(@bytes, @start, min(48 * (@blocks_left - blocks_done), max_ones))
  skipped = (index.words[0] & ((u64(1) << (position & 7)) - 1)).count_ones()
  if skipped + block_size >= @one_count { fail Malformed {} }
  position & 7
}

// Moves the cursor past the blocks. Reading past its end gives zeros, so that's only noticed here.
pub inline fn Reader.finish(self, edit input: cursor.Cursor) {
  _ = input.bytes(@start + @position.ceil_div(8))
}

// Reads this many numbers, and moves the cursor past them.
pub simd fn read(edit input: cursor.Cursor, count: Size) -> List<u16> {
  var reader = Reader(input.rest, count), index = Index(), numbers = List<u16>()
  numbers.reserve_exact(count.round_up(block_size))
  reader.read(edit index, count.ceil_div(block_size), (_, block) => numbers.extend(block))
  reader.finish(edit input)
  numbers.truncate(count)
  numbers
}
