// What an index holds, and why a block can be read from it.
part of rice_reader

spec fn Reader.word_count(self) -> Int { @limit / 64 + unary_words - 1 }

spec fn Reader.has_rest_of_input(self) -> Bool {
  @skipped <= @input.size and @bytes == @input[@skipped..]
}

spec fn Reader.is_indexed_by(self, index: Index) -> Bool {
  @has_rest_of_input() and @limit % 64 == 0 and (@limit == 0 or index.covers(@bytes, @word_count()))
}

spec fn Reader.is_start_of(self, position: Int, block: Int) -> Bool {
  not is_sound(@input, @numbers) or 8 * @skipped + position == bits_of(@numbers, block).size
}

proof fn block_is_next(reader: Reader, position: Int, i: Int) {
  require reader.has_rest_of_input(), reader.is_start_of(position, i)
  require position >= 0, 0 <= i < (reader.numbers.size + 31) / 32

  spec block = block_of(reader.numbers, i)
  claim if is_sound(reader.input, reader.numbers) {
    has_block(reader.bytes, position, block) and position / 8 <= reader.bytes.size
  }

  claim reader.is_start_of(position + length_of(block), i + 1)

  if is_sound(reader.input, reader.numbers) {
    rice_format.blocks_are_in_bytes(reader.input, reader.numbers, i)
  }
}

// ## The index

// How many 1 bits come before this position.
spec fn ones_until(bytes: [u8], end: Int) -> Int {
  claim 0 <= result <= max(end, 0)

  if end <= 0 { 0 } else { ones_until(bytes, end - 1) + Int(bit_at(bytes, end - 1)) }
}

spec fn are_listed(ones: [u8], bytes: [u8], end: Int) -> Bool {
  every position in 0..end {
    not bit_at(bytes, position)
      or (ones_until(bytes, position) < ones.size
        and ones[ones_until(bytes, position)] == position % 256)
  }
}

spec fn Index.covers(self, input: [u8], word_count: Int) -> Bool {
  opaque

  claim if result { 0 <= word_count <= stretch_words }

  0 <= word_count <= stretch_words
    and (every at in 0..8 * word_count + plane_room { @bytes[at] == (input.get(at) else 0) })
    and (every word in 0..=word_count { @ones_before[word] == ones_until(input, 64 * word) })
    and are_listed(@ones, input, 64 * word_count)
}

proof fn ones_only_add_up(bytes: [u8], low: Int, high: Int) {
  require low <= high
  decreases high - low
  claim ones_until(bytes, low) <= ones_until(bytes, high)

  if low < high { ones_only_add_up(bytes, low, high - 1) }
}

spec fn ones_below(word: u64, bit: masks.Lane64) -> Int {
  (word & ((u64(1) <<% bit) -% 1)).count_ones()
}

proof fn one_more_bit_is_counted(word: u64, bit: Int) {
  require 0 <= bit < 63
  claim ones_below(word, bit + 1) == ones_below(word, bit) + Int(has_bit(word, bit)) by bits
}

proof fn word_counts_ones(bytes: [u8], start: Int, word: u64, count: masks.Lane64) {
  require start >= 0, every j in 0..count { has_bit(word, j) == bit_at(bytes, start + j) }
  decreases count
  claim ones_until(bytes, start + count) == ones_until(bytes, start) + ones_below(word, count)

  if count > 0 {
    word_counts_ones(bytes, start, word, count - 1)
    one_more_bit_is_counted(word, count - 1)
  }
}

proof fn table_lists_ones(byte: u8, bit: Int) {
  require 0 <= bit < 8, has_bit(byte, bit)
  claim ones_below(byte, bit) < 8 and byte_of(ones_of_byte[byte], ones_below(byte, bit)) == bit
}

proof fn offset_is_added(word: u64, offsets: u64, step: Int, i: Int) {
  require 0 <= step < 32, offsets == step * 0x0808_0808_0808_0808, 0 <= i < 8, byte_of(word, i) < 8
  claim byte_of(word | offsets, i) == 8 * step + byte_of(word, i) by bits
}

// Storing a byte's entry of the table lists its 1s after the earlier ones.
proof fn byte_is_listed(ones: [u8], earlier: [u8], bytes: [u8], at: Int, offsets: u64) {
  spec count = ones_until(bytes, 8 * at)
  spec byte = bytes.get(at) else 0

  require at >= 0, offsets == at % 32 * 0x0808_0808_0808_0808, are_listed(earlier, bytes, 8 * at)
  require count + 8 <= ones.size,
    ones.size == earlier.size,
    every i in 0..count { ones[i] == earlier[i] }
  require ones.load_le64(count) == ones_of_byte[byte] | offsets

  claim are_listed(ones, bytes, 8 * at + 8)
  claim ones_until(bytes, 8 * at + 8) == count + byte.count_ones()

  prove every j in 0..8 { has_bit(byte, j) == bit_at(bytes, 8 * at + j) }
  bit_order.loaded_bytes(ones, count)
  prove every position in 0..8 * at + 8 {
    if bit_at(bytes, position) {
      ones_until(bytes, position) < ones.size
        and ones[ones_until(bytes, position)] == position % 256
    }
  } by {
    spec bit = position - 8 * at
    if bit < 0 {
      ones_only_add_up(bytes, position + 1, 8 * at)
    } else {
      word_counts_ones(bytes, 8 * at, byte, bit)
      table_lists_ones(byte, bit)
      offset_is_added(ones_of_byte[byte], offsets, at % 32, ones_below(byte, bit))
    }
  }
}

proof fn word_has_input_bits(index: Index, input: [u8], word_count: Int, at: Int) {
  require index.covers(input, word_count), 0 <= at <= 8 * word_count + plane_room - 8

  spec word = index.bytes.load_le64(at)
  claim every j in 0..64 { has_bit(word, j) == bit_at(input, 8 * at + j) } by {
    bit_order.loaded_bits(index.bytes, at)
  }
}

proof fn ones_are_counted(index: Index, input: [u8], word_count: Int, position: Size) {
  require index.covers(input, word_count), position / 64 <= word_count

  spec word = position / 64
  spec bits = index.bytes.load_le64(8 * word)
  claim ones_until(input, position) == index.ones_before[word] + ones_below(bits, position % 64)

  word_has_input_bits(index, input, word_count, 8 * word)
  word_counts_ones(input, 64 * word, bits, position % 64)
}

proof fn unary_has_one_one(bytes: [u8], from: Int, to: Int) {
  require from >= 0, is_unary(bytes, from, to)
  claim bit_at(bytes, to - 1) and ones_until(bytes, to - 1) == ones_until(bytes, from)
}

proof fn ones_of_block_are_in_order(bytes: [u8], start: Size, block: [u16], k: Int) {
  require has_block(bytes, start, block), 0 <= k <= 32

  spec one = start + unary_start(block, k) - 1
  claim bit_at(bytes, one) and ones_until(bytes, one) == ones_until(bytes, start) + k

  if k > 0 { ones_of_block_are_in_order(bytes, start, block, k - 1) }
  rice_format.unary_is_in_bytes(bytes, start, block, k)
  unary_has_one_one(bytes, if k == 0 { start } else { start + unary_start(block, k - 1) }, one + 1)
}

proof fn ones_are_indexed(index: Index, input: [u8], word_count: Int, start: Size, block: [u16]) {
  require index.covers(input, word_count), start / 64 + unary_words <= word_count
  require has_block(input, start, block)

  spec first = ones_until(input, start)
  claim every k in 0..=32 {
    index.ones[first + k] == (start + unary_start(block, k) - 1) % 256
  } by {
    ones_of_block_are_in_order(input, start, block, k)
  }
}

// ## Planes

// Whether each number has its bits from the first planes, and no others.
spec fn has_planes(low: Block, bytes: [u8], planes: Int, count: Int) -> Bool {
  every k in 0..block_size {
    every bit in 0..16 {
      has_bit(low[k], bit) == (bit < count and bit_at(bytes, planes + 32 * bit + k))
    }
  }
}

proof fn parts_make_number(number: u16, low: u16, split: Split) {
  require every bit in 0..16 { bit >= split or has_bit(low, bit) == has_bit(number, bit) }
  claim ((number >> split) *% (u16(1) <<% split)) | (low & ((u16(1) <<% split) -% 1))
    == number by bits
}

// Whether a number is the sent one, but for zeros in this range of its bits.
spec fn has_bits_of(number: u16, sent: u16, from: Int, to: Int) -> Bool {
  every bit in 0..16 {
    has_bit(number, bit) == (has_bit(sent, bit) and not (from <= bit < to))
  }
}

proof fn same_bits_same_number(one: u16, other: u16) {
  require every bit in 0..16 { has_bit(one, bit) == has_bit(other, bit) }
  claim one == other by bits
}
