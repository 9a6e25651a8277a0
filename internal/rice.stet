// Rice coding, which stores small numbers in few bits.
//
// Numbers go in blocks of 32, and the last block is filled with zeros. Each block has a split, from
// 0 to 15, which is how many low bits of each number are stored plainly:
//
//   unary        the split
//   32 unary     each number without its low bits
//   32-bit words one for each low bit, from the lowest. Its bit i belongs to number i
//
// Unary is that many 0 bits and then a 1. Bytes fill from their lowest bit, and the last is filled
// with zeros. Keeping the low bits apart lets vector instructions move 32 of them at once.
//
// This module writes a block at a time. rice_writer.stet is faster for many blocks, and
// rice_reader.stet reads them.

part proofs/rice

import masks
import ./bit_order { bit_at, byte_of, is_written, store_word }
import ./rice_format {
  bits_of, block_bit, block_of, high_is_unary, high_of, is_piece, length_of, split_of, total_of,
  unary_start,
}
import ./rows

pub const block_size = rows.row_size

pub type Block = [u16; block_size]

pub type Split = Int where 0 <= it <= 15

// A split is chosen so that the unary numbers of its block add up to less than this. That's where
// one more plain bit starts to pay, for numbers that come from noise.
const unary_budget = 67

const max_block_bytes = (16 + block_size + unary_budget + 15 * block_size) / 8 + 1

// Writing a block may store this many bytes, since it stores whole words.
pub const block_room = max_block_bytes + 16

// The bits that can be added to a word at any bit of a byte.
pub const word_bits = 56

pub data Malformed {}

// Writes this many numbers, a block at a time. `block_from` is given each block's first position.
pub inline fn write(
  count: Size,
  numbers: ProofOnly<List<u16>>,
  edit out: List<u8>,
  block_from: fn(Size) -> Block,
) {
  proved require numbers.size == count
  proved require every i in 0..count.ceil_div(block_size) {
    block_from(i * block_size) == block_of(numbers, i)
  }

  claim out == old out + rice_format.bytes_of(numbers)

  var position = 8 * out.size
  for i in 0..count.ceil_div(block_size) {
    invariant position == 8 * old out.size + bits_of(numbers, i).size
    invariant is_written(out, old out, bits_of(numbers, i))

    spec shorter = out
    out.grow_to(position / 8 + block_room, 0)
    proof bit_order.part_has_same_bits(out, shorter, 0)
    position = put_block(block_from(i * block_size), edit out, position)
  }

  proof bit_order.written_bytes(out, old out, bits_of(numbers, count.ceil_div(block_size)))
  out.truncate(position.ceil_div(8))
}

// Writes any block at a position in bits, and returns the position after it. It keeps the bits
// before the block, and clears up to 64 after it.
pub simd fn put_block(block: Block, edit out: [u8], position: Size) -> Size {
  proved require (position + length_of(block)) / 8 + 8 <= out.size
  claim result == position + length_of(block) and is_put(out, old out, block, position, result)
  claim never panics

  var total = u32(0), highs = [u8(0); block_size]
  for k in 0..block_size {
    invariant total == total_of(block, k, 0)

    total += block[k]
  }

  split = Split(split_for(total))
  prove split == split_of(block)
  prove every k in 0..block_size { block[k] >> split <= 66 } by { high_is_unary(block, k) }
  for k in 0..block_size { highs[k] = u8(block[k] >> split) }

  var ones = [u64(0); 4], unary = [u64(0); 4]
  for i in 0..4 { ones[i] = ones_of(highs.load_le64(8 * i), 0) }
  set_ones<4>(ones, edit unary)
  prove every i in 0..4 {
    (from, to) = (unary_start(block, 8 * i), unary_start(block, 8 * i + 8))
    size_of(ones[i]) == to - from and (to - from > 64 or is_piece(unary[i], block, from, to))
  } by {
    spec from = unary_start(block, 8 * i)
    bit_order.loaded_bytes(highs, 8 * i)
    ones_are_placed(highs.load_le64(8 * i), 0, block, 8 * i)
    if size_of(ones[i]) <= 64 { ones_extend_piece(0, ones[i], block, 8 * i, from, 8) }
  }

  spec job = Job { before: out, block, position }
  var bits = Bits { at: position / 8, used: position % 8, word: 0, job: proof_only(job) }
  bits.word = out[bits.at] & ((1 << bits.used) - 1)
  proof low_bits_of(out[bits.at], bits.used)
  proof rice_format.split_is_unary(block)
  proof bit_order.only_bit(split)
  bits.put(edit out, u64(1) << split, split + 1)
  for i in 0..4 {
    invariant bits.job == job
      and bits.has_done(out)
      and bits.end() == position + unary_start(block, 8 * i)

    proof rice_format.starts_rise(block, 8 * i + 8, 32)
    size = Int(size_of(ones[i]))
    if size <= word_bits {
      bits.put(edit out, unary[i], size)
    } else {
      for k in 8 * i..8 * i + 8 {
        invariant bits.job == job
          and bits.has_done(out)
          and bits.end() == position + unary_start(block, k)

        high = highs[k]
        proof high_is_unary(block, k)
        proof rice_format.starts_rise(block, k + 1, 32)
        proof bit_order.only_bit(high - high / 2)
        bits.put(edit out, 0, high / 2)
        bits.put(edit out, u64(1) << (high - high / 2), high - high / 2 + 1)
      }
    }
  }

  for bit in 0..split {
    invariant bits.job == job
      and bits.has_done(out)
      and bits.end() == position + unary_start(block, 32) + 32 * bit

    plane = plane_of(block, bit)
    proof rice_format.plane_is_piece(plane, block, bit)
    bits.put(edit out, plane, block_size)
  }

  8 * bits.at + bits.used
}

// The byte that's being filled, and its bits so far.
data Bits { at: Size, used: Int where 0 <= it < 8, word: u64, job: ProofOnly<Job> }

inline fn Bits.put(edit self, edit out: [u8], bits: u64, size: Size) {
  require size <= word_bits
  proved require @has_done(out) and @at + 8 <= out.size and @end() + size > @job.position
  proved require is_piece(bits, @job.block, @end() - @job.position, @end() - @job.position + size)
  claim @job == old @job and @has_done(out) and @end() == (old self).end() + size

  word = @word | (bits <<% @used)
  total = @used + size
  store_word(edit out, @at, word)
  self = Bits { at: @at + (total >> 3), used: total & 7, word: word >> (total & 56), job: @job }
}

// Takes the total of a block's numbers, which is under 2^21.
pub inline fn split_for(total: u32) -> u32 {
  proved require total < 1 << 21
  claim result <= 15 and total + 16 < unary_budget << Int(result)

  u32(32 - ((total + block_size / 2) / unary_budget).leading_zeros())
}

inline fn plane_of(block: Block, bit: Split) -> u32 {
  claim every k in 0..block_size { has_bit(result, k) == has_bit(block[k], bit) }

  mask = u16(1) << bit
  masks.bitmask_x32(k => block[k] & mask != 0)
}

// Takes a number in each byte, and returns where each one's 1 goes if their unary starts at
// `start`. The product is a running total, and unary_budget keeps it within its bytes.
pub inline fn ones_of(numbers: u64, start: u64) -> u64 {
  ((numbers +% start) *% 0x0101_0101_0101_0101) +% 0x0706_0504_0302_0100
}

// The position after the last of those 1s.
pub inline fn size_of(ones: u64) -> u64 { (ones >> 56) + 1 }

// In each lane, sets the bits that the bytes of `ones` name. That's only right if they're under 64.
pub inline fn set_ones<n>(ones: [u64; n], edit bits: [u64; n]) {
  claim every k in 0..n { bits[k] == (old bits)[k] | named_bits(ones[k], 8) }

  for byte in 0..8 {
    invariant every k in 0..n { bits[k] == (old bits)[k] | named_bits(ones[k], byte) }

    for k in 0..n {
      invariant every j in 0..n {
        bits[j] == (old bits)[j] | named_bits(ones[j], byte + Int(j < k))
      }

      prove u64(1).rotate_left(Int((ones[k] >> (8 * byte)) & 63))
        == u64(1) <<% (byte_of(ones[k], byte) % 64) by bits
      bits[k] |= u64(1).rotate_left(Int((ones[k] >> (8 * byte)) & 63))
    }
  }
}
