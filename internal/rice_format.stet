// The format that rice.stet describes, bit for bit. Both writers and the reader are proved against
// it.
part proofs/rice_format

import ./bit_order { bit_at, bit_in, is_written }
import ./rice { Split }

pub spec fn bytes_of(numbers: [u16]) -> [u8] {
  bit_order.bytes_of(bits_of(numbers, (numbers.size + 31) / 32))
}

// The bits of the first blocks.
pub spec fn bits_of(numbers: [u16], blocks: Int) -> [Bool] {
  claim 33 * max(blocks, 0) <= result.size <= 600 * max(blocks, 0)

  if blocks <= 0 { return [] }
  bits_of(numbers, blocks - 1) + block_bits(block_of(numbers, blocks - 1))
}

pub spec fn block_of(numbers: [u16], i: Int) -> [u16] {
  opaque

  claim result.size == 32 and every k in 0..32 { result[k] == (numbers.get(32 * i + k) else 0) }

  range_list(0, 32).map(k => numbers.get(32 * i + k) else 0)
}

pub spec fn block_bits(block: [u16]) -> [Bool] {
  opaque

  claim result.size == length_of(block)
  claim every at in 0..result.size { result[at] == block_bit(block, at) }

  range_list(0, length_of(block)).map(at => block_bit(block, at))
}

pub spec fn block_bit(block: [u16], at: Int) -> Bool {
  opaque

  claim if result { 0 <= at < length_of(block) }

  in_planes = at - unary_start(block, 32)
  if in_planes < 0 {
    return any k in 0..=32 { at == unary_start(block, k) - 1 }
  }

  at < length_of(block) and has_bit(block.get(in_planes % 32) else 0, in_planes / 32)
}

// In bits.
pub spec fn length_of(block: [u16]) -> Int { unary_start(block, 32) + 32 * split_of(block) }

// Where number k's unary starts, which is just after a 1. For 32, it's where the planes start.
pub spec fn unary_start(block: [u16], k: Int) -> Int {
  opaque

  claim if 0 <= k <= 32 {
    split_of(block) + 1 + k <= result <= split_of(block) + 1 + k + 66
  }

  claim if k == 0 { result == split_of(block) + 1 }

  proof highs_are_few(block, k)

  split_of(block) + 1 + k + total_of(block, k, split_of(block))
}

pub spec fn high_of(block: [u16], k: Int) -> Int { (block.get(k) else 0) >> split_of(block) }

// The total of the first numbers, without their low bits.
pub spec fn total_of(block: [u16], count: Int, low_bits: Split) -> Int {
  claim 0 <= result <= 65_535 * max(count, 0)

  if count <= 0 { return 0 }
  total_of(block, count - 1, low_bits) + ((block.get(count - 1) else 0) >> low_bits)
}

pub spec fn split_of(block: [u16]) -> Split {
  opaque

  claim total_of(block, 32, 0) + 16 < 67 << result

  Int(rice.split_for(u32(total_of(block, 32, 0))))
}

// Whether a word holds a stretch of a block's bits, as far as they fit, and then zeros.
pub spec fn is_piece(word: u64, block: [u16], from: Int, to: Int) -> Bool {
  every j in 0..64 {
    has_bit(word, j) == (from + j < to and block_bit(block, from + j))
  }
}

pub spec fn has_block(bytes: [u8], start: Int, block: [u16]) -> Bool {
  every position in start..start + length_of(block) {
    bit_at(bytes, position) == block_bit(block, position - start)
  }
}

// The numbers whose bytes these start with, if there are any (`numbers_read_back`).
pub spec fn numbers_in(bytes: [u8], count: Int) -> [u16] {
  opaque

  claim result.size == max(count, 0)

  range_list(0, count).map(i => number_at(bytes, block_start(bytes, i / 32), i % 32))
}
