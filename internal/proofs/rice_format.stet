part of rice_format

proof fn highs_are_few(block: [u16], count: Int) {
  claim if count <= 32 { total_of(block, count, split_of(block)) <= 66 }

  if count <= 32 {
    highs_are_under_total(block, 32, split_of(block))
    totals_rise(block, count, 32, split_of(block))
    prove total_of(block, 32, split_of(block)) <= 66 by { cases split_of(block) }
  }
}

proof fn highs_are_under_total(block: [u16], count: Int, split: Split) {
  claim total_of(block, count, split) << split <= total_of(block, count, 0) by { cases split }

  if count > 0 { highs_are_under_total(block, count - 1, split) }
}

proof fn totals_rise(block: [u16], low: Int, high: Int, split: Split) {
  require low <= high
  decreases high - low
  claim total_of(block, low, split) <= total_of(block, high, split)

  if low < high { totals_rise(block, low, high - 1, split) }
}

pub proof fn starts_rise(block: [u16], low: Int, high: Int) {
  require low <= high
  claim unary_start(block, low) + high - low <= unary_start(block, high)

  totals_rise(block, low, high, split_of(block))
}

pub proof fn split_is_unary(block: [u16]) {
  claim every at in 0..=split_of(block) { block_bit(block, at) == (at == split_of(block)) }

  prove unary_start(block, 0) - 1 == split_of(block)
}

pub proof fn high_is_unary(block: [u16], k: Int) {
  require 0 <= k < 32

  spec (start, end) = (unary_start(block, k), unary_start(block, k + 1))
  claim end == start + high_of(block, k) + 1 and high_of(block, k) <= 66
  claim every at in start..end { block_bit(block, at) == (at == end - 1) }

  starts_rise(block, k + 1, 32)
  prove every other in 0..=32 {
    unary_start(block, other) <= start or unary_start(block, other) >= end
  } by {
    starts_rise(block, min(other, k + 1), max(other, k))
  }
}

pub proof fn plane_is_piece(plane: u32, block: [u16], bit: Int) {
  require block.size == 32, 0 <= bit < split_of(block)
  require every k in 0..32 { has_bit(plane, k) == has_bit(block[k], bit) }

  spec start = unary_start(block, 32) + 32 * bit
  claim is_piece(plane, block, start, start + 32)

  prove every k in 0..32 { block_bit(block, start + k) == has_bit(block[k], bit) }
  prove every j in 32..64 { not has_bit(plane, j) } by bits
}

pub proof fn pieces_join(low: u64, high: u64, block: [u16], from: Int, middle: Int, to: Int) {
  require is_piece(low, block, from, middle), is_piece(high, block, middle, to)
  require from <= middle <= to, middle - from < 64
  claim is_piece(low | (high <<% (middle - from)), block, from, to)

  bit_order.shifted_up(high, middle - from)
  bit_order.joined(low, high <<% (middle - from))
}

pub proof fn more_blocks_are_longer(numbers: [u16], fewer: Int, more: Int) {
  require 0 <= fewer <= more
  claim bits_of(numbers, fewer).is_prefix_of(bits_of(numbers, more))

  if fewer < more { more_blocks_are_longer(numbers, fewer, more - 1) }
}
