part of rice_format

proof fn highs_are_few(block: [u16], count: Int) {
  claim if count <= 32 { total_of(block, count, split_of(block)) <= 66 }

  if count <= 32 { highs_are_under_total(block, 32, split_of(block)) }
}

proof fn highs_are_under_total(block: [u16], count: Int, split: Split) {
  claim total_of(block, count, split) << split <= total_of(block, count, 0)

  if count > 0 { highs_are_under_total(block, count - 1, split) }
}

pub proof fn starts_rise(block: [u16], low: Int, high: Int) {
  require low <= high
  claim unary_start(block, low) + high - low <= unary_start(block, high)
}

pub proof fn split_is_unary(block: [u16]) {
  claim every at in 0..=split_of(block) { block_bit(block, at) == (at == split_of(block)) }
}

pub proof fn high_is_unary(block: [u16], k: Int) {
  require 0 <= k < 32

  spec (start, end) = (unary_start(block, k), unary_start(block, k + 1))
  claim end == start + high_of(block, k) + 1 and high_of(block, k) <= 66
  claim every at in start..end { block_bit(block, at) == (at == end - 1) }
}

pub proof fn plane_is_piece(plane: u32, block: [u16], bit: Int) {
  require block.size == 32, 0 <= bit < split_of(block)
  require every k in 0..32 { has_bit(plane, k) == has_bit(block[k], bit) }

  spec start = unary_start(block, 32) + 32 * bit
  claim is_piece(plane, block, start, start + 32)
}

pub proof fn more_blocks_are_longer(numbers: [u16], fewer: Int, more: Int) {
  require 0 <= fewer <= more
  claim bits_of(numbers, fewer).is_prefix_of(bits_of(numbers, more))

  if fewer < more { more_blocks_are_longer(numbers, fewer, more - 1) }
}

// ## Reading

pub proof fn blocks_are_in_bytes(bytes: [u8], numbers: [u16], i: Int) {
  require bytes.starts_with(bytes_of(numbers)), 0 <= i < (numbers.size + 31) / 32

  spec start = bits_of(numbers, i).size
  claim has_block(bytes, start, block_of(numbers, i))
  claim bits_of(numbers, i + 1).size <= 8 * bytes.size

  spec (bits, block) = (bits_of(numbers, (numbers.size + 31) / 32), block_of(numbers, i))
  more_blocks_are_longer(numbers, i + 1, (numbers.size + 31) / 32)
  prove every position in start..start + length_of(block) {
    bit_at(bytes, position) == block_bit(block, position - start)
  } by {
    bit_order.bytes_have_their_bits(bits, position)
  }
}

// The position just after the next 1.
spec fn past_one(bytes: [u8], from: Int) -> Int {
  decreases 8 * bytes.size - from

  if from >= 8 * bytes.size or bit_at(bytes, from) { from + 1 } else { past_one(bytes, from + 1) }
}

// Where number k's unary starts, in the block at this position.
spec fn unary_at(bytes: [u8], start: Int, k: Int) -> Int {
  past_one(bytes, if k <= 0 { start } else { unary_at(bytes, start, k - 1) })
}

// Appends a number's bits from the first planes to its higher ones.
spec fn with_low_bits(bytes: [u8], position: Int, high: Int, count: Int) -> Int {
  decreases count

  if count <= 0 { return high }
  with_low_bits(
    bytes,
    position,
    2 * high + Int(bit_at(bytes, position + 32 * (count - 1))),
    count - 1,
  )
}

spec fn number_at(bytes: [u8], start: Int, k: Int) -> u16 {
  split = unary_at(bytes, start, 0) - start - 1
  high = unary_at(bytes, start, k + 1) - unary_at(bytes, start, k) - 1
  u16.of(with_low_bits(bytes, unary_at(bytes, start, 32) + k, high, split)) else 0
}

spec fn block_start(bytes: [u8], i: Int) -> Int {
  if i <= 0 { return 0 }
  start = block_start(bytes, i - 1)
  unary_at(bytes, start, 32) + 32 * (unary_at(bytes, start, 0) - start - 1)
}

proof fn next_one_is_found(bytes: [u8], from: Int, to: Int) {
  require from < to, every position in from..to { bit_at(bytes, position) == (position == to - 1) }
  decreases to - from
  claim past_one(bytes, from) == to

  if from < to - 1 { next_one_is_found(bytes, from + 1, to) }
}

// Whether the bits in this stretch are a unary number.
pub spec fn is_unary(bytes: [u8], from: Int, to: Int) -> Bool {
  from < to and every position in from..to { bit_at(bytes, position) == (position == to - 1) }
}

// A block's first unary number is its split, and each other one is the high part of number k - 1.
pub proof fn unary_is_in_bytes(bytes: [u8], start: Int, block: [u16], k: Int) {
  require has_block(bytes, start, block), 0 <= k <= 32
  claim is_unary(
    bytes,
    if k == 0 { start } else { start + unary_start(block, k - 1) },
    start + unary_start(block, k),
  )

  starts_rise(block, k, 32)
  if k == 0 { split_is_unary(block) } else { high_is_unary(block, k - 1) }
}

pub proof fn low_bit_is_in_bytes(bytes: [u8], start: Int, block: [u16], k: Int, bit: Int) {
  require has_block(bytes, start, block), block.size == 32, 0 <= k < 32, 0 <= bit < split_of(block)
  claim bit_at(bytes, start + unary_start(block, 32) + 32 * bit + k) == has_bit(block[k], bit)
}

proof fn unary_is_found(bytes: [u8], start: Int, block: [u16], k: Int) {
  require has_block(bytes, start, block), 0 <= k <= 32
  claim unary_at(bytes, start, k) == start + unary_start(block, k)

  if k > 0 { unary_is_found(bytes, start, block, k - 1) }
  unary_is_in_bytes(bytes, start, block, k)
  next_one_is_found(
    bytes,
    if k == 0 { start } else { unary_at(bytes, start, k - 1) },
    start + unary_start(block, k),
  )
}

proof fn low_bits_are_found(bytes: [u8], start: Int, block: [u16], k: Int, count: Split) {
  require has_block(bytes, start, block), block.size == 32, 0 <= k < 32, count <= split_of(block)
  decreases count
  claim with_low_bits(bytes, start + unary_start(block, 32) + k, block[k] >> count, count)
    == block[k]

  if count > 0 {
    spec number = block[k]
    prove number >> (count - 1) == 2 * (number >> count) + Int(has_bit(number, count - 1)) by bits
    low_bits_are_found(bytes, start, block, k, count - 1)
  }
}

proof fn block_is_found(bytes: [u8], numbers: [u16], i: Int) {
  require bytes.starts_with(bytes_of(numbers)), 0 <= i <= (numbers.size + 31) / 32
  claim block_start(bytes, i) == bits_of(numbers, i).size

  if i > 0 {
    block_is_found(bytes, numbers, i - 1)
    blocks_are_in_bytes(bytes, numbers, i - 1)
    unary_is_found(bytes, block_start(bytes, i - 1), block_of(numbers, i - 1), 0)
  }
}

pub proof fn numbers_read_back(bytes: [u8], numbers: [u16]) {
  require bytes.starts_with(bytes_of(numbers))
  claim numbers_in(bytes, numbers.size) == numbers

  prove every i in 0..numbers.size {
    number_at(bytes, block_start(bytes, i / 32), i % 32) == numbers[i]
  } by {
    spec (start, block, k) = (block_start(bytes, i / 32), block_of(numbers, i / 32), i % 32)
    block_is_found(bytes, numbers, i / 32)
    blocks_are_in_bytes(bytes, numbers, i / 32)
    prove every j in 0..=32 { unary_at(bytes, start, j) == start + unary_start(block, j) } by {
      unary_is_found(bytes, start, block, j)
    }

    high_is_unary(block, k)
    low_bits_are_found(bytes, start, block, k, split_of(block))
  }
}
