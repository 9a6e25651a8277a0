// What each stage of a batch has done, and why its stores add up to the blocks' bits.
part of rice_writer

// Where a block starts, in bits from the first.
spec fn offset_of(numbers: [u16], i: Int) -> Int {
  claim 33 * max(i, 0) <= result <= 600 * max(i, 0)

  if i <= 0 {
    0
  } else {
    offset_of(numbers, i - 1) + length_of(block_of(numbers, i - 1))
  }
}

proof fn offsets_rise(numbers: [u16], i: Int) {
  require 0 <= i <= batch_rows
  claim every later in i..=batch_rows { offset_of(numbers, i) <= offset_of(numbers, later) }
  claim every earlier in 0..i {
    offset_of(numbers, earlier) + length_of(block_of(numbers, earlier)) <= offset_of(numbers, i)
  }

  if i > 0 { offsets_rise(numbers, i - 1) }
}

spec fn is_usual(block: [u16]) -> Bool {
  split_of(block) <= max_usual_planes
    and unary_start(block, 16) <= word_bits
    and unary_start(block, 32) - unary_start(block, 16) <= word_bits
}

// ## Splits

// The total of 2^depth numbers, added up in pairs.
spec fn tree_total(numbers: [u16], from: Int, depth: Int) -> Int {
  require 0 <= depth <= 5
  claim 0 <= result <= 65_535 << depth

  if depth == 0 { return numbers.get(from) else 0 }
  tree_total(numbers, from, depth - 1) + tree_total(numbers, from + (1 << (depth - 1)), depth - 1)
}

spec fn high_at(numbers: [u16], j: Int) -> Int { high_of(block_of(numbers, j / 32), j % 32) }

// Whether a number's high part and low bits are in their places.
spec fn Writer.is_split(self, j: Int) -> Bool {
  0 <= j < batch_size
    and @highs[j] == high_at(@numbers, j)
    and every bit in 0..max_usual_planes { bit_at(@planes[bit], j) == has_bit(@numbers[j], bit) }
}

// ## Groups

spec fn is_group(bits: u64, size: u64, block: [u16], first: Int) -> Bool {
  (from, to) = (unary_start(block, first), unary_start(block, first + 16))
  size == to - from and (size > 64 or is_piece(bits, block, from, to))
}

spec fn Writer.is_grouped(self, group: Int) -> Bool {
  0 <= group < 2 * batch_rows
    and is_group(
      @group_bits[group],
      @group_sizes[group],
      block_of(@numbers, group / 2),
      16 * (group % 2),
    )
}

proof fn group_is_made(writer: Writer, group: Int, ones: u64, more_ones: u64) {
  require 0 <= group < 2 * batch_rows, every j in 16 * group..16 * group + 16 { writer.is_split(j) }
  require ones == ones_of(writer.highs.load_le64(16 * group), 0)
  require more_ones == ones_of(writer.highs.load_le64(16 * group + 8), size_of(ones))

  spec (block, first) = (block_of(writer.numbers, group / 2), 16 * (group % 2))
  claim is_group(
    rice.named_bits(ones, 8) | rice.named_bits(more_ones, 8),
    size_of(more_ones),
    block,
    first,
  )

  prove every k in 0..16 { writer.highs[16 * group + k] == high_of(block, first + k) } by {
    prove writer.is_split(16 * group + k)
  }

  bit_order.loaded_bytes(writer.highs, 16 * group + 8)
  rice.ones_are_placed(writer.highs.load_le64(16 * group), 0, block, first)
  rice.ones_are_placed(writer.highs.load_le64(16 * group + 8), size_of(ones), block, first + 8)
  rice_format.starts_rise(block, first + 8, first + 16)
  if size_of(more_ones) <= 64 {
    spec from = unary_start(block, first)
    rice.ones_extend_piece(0, ones, block, first, from, 8)
    rice.ones_extend_piece(rice.named_bits(ones, 8), more_ones, block, first + 8, from, 8)
  }
}

// ## Plans

spec fn Writer.parts(self, i: BlockIndex) -> Parts {
  Parts {
    split: @splits[i],
    early: @group_bits[2 * i],
    early_size: @group_sizes[2 * i],
    late: @group_bits[2 * i + 1],
    late_size: @group_sizes[2 * i + 1],
    low_planes: plane_pair(@planes[0], @planes[1], i),
    high_planes: plane_pair(@planes[2], @planes[3], i),
  }
}

spec fn are_planes(word: u64, block: [u16], first_bit: Int) -> Bool {
  every j in 0..64 {
    has_bit(word, j) == has_bit(block.get(j % 32) else 0, first_bit + j / 32)
  }
}

spec fn Parts.are_of(self, block: [u16]) -> Bool {
  opaque

  @split == split_of(block)
    and is_group(@early, @early_size, block, 0)
    and is_group(@late, @late_size, block, 16)
    and are_planes(@low_planes, block, 0)
    and are_planes(@high_planes, block, 2)
}

proof fn parts_are_right(writer: Writer, i: BlockIndex) {
  require writer.splits[i] == split_of(block_of(writer.numbers, i))
  require every j in 32 * i..32 * i + 32 { writer.is_split(j) }
  require writer.is_grouped(2 * i), writer.is_grouped(2 * i + 1)
  claim writer.parts(i).are_of(block_of(writer.numbers, i))

  pair_has_planes(writer, i, 0)
  pair_has_planes(writer, i, 2)
}

proof fn pair_has_planes(writer: Writer, i: BlockIndex, bit: Int) {
  require 0 <= bit <= 2, every j in 32 * i..32 * i + 32 { writer.is_split(j) }

  spec (lower, upper) = (writer.planes[bit], writer.planes[bit + 1])
  spec (word, block) = (plane_pair(lower, upper, i), block_of(writer.numbers, i))
  claim are_planes(word, block, bit)

  bit_order.loaded_half_bits(lower, 4 * i)
  bit_order.loaded_half_bits(upper, 4 * i)
  halves_join(lower.load_le32(4 * i), upper.load_le32(4 * i))
}

proof fn halves_join(low: u32, high: u32) {
  claim every j in 0..64 {
    has_bit(u64(low) | (u64(high) <<% 32), j)
      == if j < 32 { has_bit(low, j) } else { has_bit(high, j - 32) }
  } by bits
}

spec fn Stores.plan(self, i: BlockIndex) -> Plan {
  opaque

  Plan {
    early: @early[i],
    late: @late[i],
    low_planes: @low_planes[i],
    high_planes: @high_planes[i],
    tail: @tails[i],
    late_start: @late_starts[i],
    plane_start: @plane_starts[i],
    end: @ends[i],
  }
}

// Even an unusual block's stores are in the right places, and keep clear of its neighbors' bits.
spec fn Plan.is_for(self, block: [u16], start: Int) -> Bool {
  opaque

  claim if result { @end == start + length_of(block) }

  @end == start + length_of(block)
    and @late_start == (start + unary_start(block, 16)) / 8
    and @plane_start == (start + unary_start(block, 32)) / 8
    and (every j in 0..start % 8 { not has_bit(@early, j) })
    and (every j in @end % 8..64 { not has_bit(@tail, j) })
    and (not is_usual(block) or @has_words_of(block, start))
}

spec fn Plan.has_words_of(self, block: [u16], start: Int) -> Bool {
  (middle, planes, end) = (unary_start(block, 16), unary_start(block, 32), length_of(block))
  shift = (start + planes) % 8
  is_piece(@early, block, -(start % 8), middle)
    and is_piece(@late, block, middle - (start + middle) % 8, planes)
    and starts_with_bits(@low_planes, block, planes - shift)
    and starts_with_bits(@high_planes, block, planes - shift + 64)
    and is_piece(@tail, block, end - shift, end)
}

// Like `is_piece`, but anything may follow the block's end.
spec fn starts_with_bits(word: u64, block: [u16], from: Int) -> Bool {
  every j in 0..64 {
    from + j >= length_of(block) or has_bit(word, j) == block_bit(block, from + j)
  }
}

spec fn Writer.is_planned(self, i: Int, start: Int) -> Bool {
  0 <= i < batch_rows
    and @stores.plan(i).is_for(block_of(@numbers, i), start + offset_of(@numbers, i))
}

proof fn tail_is_piece(word: u64, block: [u16], block_start: Int, start: u64, end: u64) {
  require start <= end <= start + word_bits
  require is_piece(word, block, start - start % 8 - block_start, end - block_start)
  claim is_piece(tail_of(word, start, end), block, end - end % 8 - block_start, end - block_start)
}

proof fn planes_are_pieces(parts: Parts, late_tail: u64, block: [u16], shift: Int) {
  require parts.are_of(block), parts.split <= max_usual_planes, 0 <= shift < 8
  require is_piece(late_tail, block, unary_start(block, 32) - shift, unary_start(block, 32))

  spec (low, high, split) = (parts.low_planes, parts.high_planes, parts.split)
  spec (planes, end) = (unary_start(block, 32), length_of(block))
  spec last_two = if split > 2 { high } else { low }
  spec tail = ((last_two <<% Int(32 * (split & 1))) >> 56) >> (8 - shift)
  spec later = ((low >> 56) >> (8 - shift)) | (high <<% shift)
  claim starts_with_bits(late_tail | (low <<% shift), block, planes - shift)
  claim starts_with_bits(later, block, planes - shift + 64)
  claim split == 0 or is_piece(tail, block, end - shift, end)

  prove split == split_of(block) and are_planes(low, block, 0) and are_planes(high, block, 2)
  prove every at in planes..end {
    block_bit(block, at)
      == if at < planes + 64 { has_bit(low, at - planes) } else { has_bit(high, at - planes - 64) }
  }

  prove every j in 0..64 {
    has_bit(tail, j) == (j < shift and has_bit(last_two, 64 - 32 * (split % 2) - shift + j))
  } by bits
}

// ## Stores

spec fn Writer.is_in(self, out: [u8], i: Int, start: Int) -> Bool {
  has_block(out, start + offset_of(@numbers, i), block_of(@numbers, i))
}

// Whether the bits before a batch are as they were, and those after it in its last byte are 0.
spec fn is_framed(out: [u8], before: [u8], start: Int, end: Int) -> Bool {
  (every position in 0..start { bit_at(out, position) == bit_at(before, position) })
    and every position in end..8 * (end / 8) + 8 { not bit_at(out, position) }
}

// A bit of the output, once the tail has been stored at this byte.
spec fn pending_bit(out: [u8], at: Int, tail: u64, position: Int) -> Bool {
  opaque

  if position < 8 * at { bit_at(out, position) } else { has_bit(tail, position - 8 * at) }
}

spec fn is_pending(out: [u8], at: Int, tail: u64, block: [u16], start: Int) -> Bool {
  not is_usual(block) or every position in start..start + length_of(block) {
    pending_bit(out, at, tail, position) == block_bit(block, position - start)
  }
}

proof fn byte_has_eight_bits(word: u64) {
  claim (word < 256) == every j in 8..64 { not has_bit(word, j) } by bits
}

proof fn low_bits_are_dropped(word: u64, count: Int) {
  require 0 <= count < 8
  claim every j in 0..64 {
    has_bit((word >> count) <<% count, j) == (j >= count and has_bit(word, j))
  } by bits
}

proof fn blocks_extend_bits(
  out: [u8],
  start: Int,
  batch: [u16],
  all: [u16],
  done: Int,
  count: Int,
) {
  require done >= 0, count >= 0
  require every i in 0..count { block_of(batch, i) == block_of(all, done + i) }
  require every i in 0..count {
    has_block(out, start + offset_of(batch, i), block_of(batch, i))
  }

  spec (earlier, bits) = (bits_of(all, done), bits_of(all, done + count))
  claim bits.size == earlier.size + offset_of(batch, count)
  claim every at in 0..bits.size {
    bits[at] == if at < earlier.size { earlier[at] } else { bit_at(out, start + at - earlier.size) }
  }

  if count > 0 { blocks_extend_bits(out, start, batch, all, done, count - 1) }
}
