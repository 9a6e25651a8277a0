// Rice coding, a block at a time. ../rice.stet describes the format.
import cursor
import cursor/low_bits

const block_size = 32

type Block = [u16; block_size]

type Split = Int where 0 <= it <= 15

// A split is chosen so that the unary numbers of its block add up to less than this. That's where
// one more plain bit starts to pay, for numbers that come from noise.
const unary_budget = 67

const max_block_bytes = (16 + block_size + unary_budget + 15 * block_size) / 8 + 1

// How many unary numbers are written or read at once, if they fit in a word.
const group_size = 16

// The bits that can be added to a word, or read from one, at any bit of a byte.
const word_bits = 56

pub data Malformed {}

pub fn write(numbers: [u16], edit out: List<u8>) {
  var at = out.size, word = u64(0), used = 0
  for start in 0..numbers.size by block_size {
    // flush_bytes stores 8 bytes each time. Growing by more than one block keeps this rare.
    if out.size < at + max_block_bytes + 8 { out.grow_by(16 * max_block_bytes, 0) }

    block = block_at(numbers, start)
    split = split_for(block)
    put_unary(edit out, edit at, edit word, edit used, split)

    var high = [u16(0); block_size]
    for i in 0..block_size { high[i] = block[i] >> split }
    for first in 0..block_size by group_size {
      var size = group_size
      for i in 0..group_size { size += high[first + i] }
      if size <= word_bits {
        // From the last number to the first, each one pushes the later ones up. Each is under
        // word_bits, so the mask only spares a guard.
        var bits = u64(0)
        for i in reverse 0..group_size { bits = ((bits <<% 1) | 1) <<% Int(high[first + i] & 63) }
        low_bits.add_bits(edit word, edit used, bits, size)
        low_bits.flush_bytes(edit out, edit at, edit word, edit used)
      } else {
        for i in 0..group_size {
          put_unary(edit out, edit at, edit word, edit used, high[first + i])
        }
      }
    }

    for bit in 0..split {
      var plane = u32(0)
      mask = u16(1) << bit
      for i in 0..block_size {
        plane |= if block[i] & mask != 0 { u32(1) << i } else { 0 }
      }

      low_bits.add_bits(edit word, edit used, plane, block_size)
      low_bits.flush_bytes(edit out, edit at, edit word, edit used)
    }
  }

  // The last flush also stored the bits that didn't fill a byte.
  out.truncate(at + Int(used > 0))
}

inline fn block_at(numbers: [u16], start: Size) -> Block {
  var block = [u16(0); block_size]
  if start + block_size <= numbers.size {
    for i in 0..block_size { block[i] = numbers[start + i] }
  } else {
    for i, number in numbers[start..] { block[i] = number }
  }

  block
}

inline fn split_for(block: Block) -> Split {
  var total = u32(0)
  for i in 0..block_size { total += block[i] }
  u64((total + block_size / 2) / unary_budget).bit_width()
}

inline fn put_unary(edit out: [u8], edit at: Int, edit word: u64, edit used: Int, number: Size) {
  var zeros = number
  while zeros >= word_bits {
    low_bits.add_bits(edit word, edit used, 0, word_bits)
    low_bits.flush_bytes(edit out, edit at, edit word, edit used)
    zeros -= word_bits
  }

  low_bits.add_bits(edit word, edit used, u64(1) << zeros, zeros + 1)
  low_bits.flush_bytes(edit out, edit at, edit word, edit used)
}

// Reads this many numbers, and moves the cursor past them.
pub fn read(edit input: cursor.Cursor, count: Size) -> List<u16> {
  claim if succeeds { result.size == count }

  bytes = input.rest

  // A number takes at least a bit, so a false count can't claim much memory.
  if count > bytes.size * 8 { fail Malformed {} }

  var numbers = List<u16>(), position = 0
  numbers.reserve(count.round_up(block_size))
  for _ in 0..count by block_size {
    invariant 0 <= position <= bytes.size * 8

    split = Split.of(read_unary(bytes, edit position)) else fail Malformed {}

    var high = [u16(0); block_size]
    for first in 0..block_size by group_size {
      invariant 0 <= position <= bytes.size * 8 + 128 * (first + 1)

      var bits = low_bits.peek_at(bytes, position) & ((1 << word_bits) - 1)
      if bits.count_ones() >= group_size {
        var start = 0
        for i in 0..group_size {
          one = bits.trailing_zeros()
          high[first + i] = u16.wrap(one - start)
          start = one + 1
          bits &= bits -% 1
        }

        position += start
      } else {
        for i in 0..group_size {
          invariant 0 <= position <= bytes.size * 8 + 128 * (first + i + 1)

          high[first + i] = read_unary(bytes, edit position)
        }
      }
    }

    var block = [u16(0); block_size], all_high = u16(0)
    for i in 0..block_size { all_high |= high[i] }
    if all_high > u16.max_value() >> split { fail Malformed {} }
    for i in 0..block_size { block[i] = high[i] <<% split }

    for bit in 0..split {
      plane = u32.wrap(low_bits.peek_at(bytes, position))
      mask = u16(1) << bit
      for i in 0..block_size {
        block[i] |= if (plane >> i) & 1 != 0 { mask } else { 0 }
      }

      position += block_size
    }

    // Reading past the end gives zeros, so that's only noticed here.
    if position > bytes.size * 8 { fail Malformed {} }
    numbers.extend(block)
  }

  _ = input.bytes(position.ceil_div(8))
  numbers.truncate(count)
  numbers
}

inline fn read_unary(bytes: [u8], edit position: Int) -> u16 {
  proved require 0 <= position <= 1 << 60
  claim if succeeds { old position < position <= old position + 128 }

  start = position
  while position - start < unary_budget {
    zeros = low_bits.peek_at(bytes, position).trailing_zeros()
    if zeros < word_bits {
      position += zeros + 1
      return u16(position - start - 1)
    }

    position += word_bits
  }

  fail Malformed {}
}
