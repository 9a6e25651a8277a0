part of rice

// ## Eight unary numbers in a word

// Whether the word's bytes are the high parts of eight numbers.
pub spec fn are_highs(word: u64, block: [u16], first: Int) -> Bool {
  every i in 0..8 { byte_of(word, i) == high_of(block, first + i) }
}

// Whether the word's bytes say where eight numbers' 1s are, counted from a bit of the block.
pub spec fn are_ones(ones: u64, block: [u16], first: Int, from: Int) -> Bool {
  every i in 0..8 {
    byte_of(ones, i) == unary_start(block, first + i + 1) - 1 - from
  }
}

// The bits that the word's first bytes name.
pub spec fn named_bits(ones: u64, count: Int) -> u64 {
  if not (0 < count <= 8) { return 0 }
  named_bits(ones, count - 1) | (u64(1) <<% (byte_of(ones, count - 1) % 64))
}

spec fn byte_total(word: u64) -> Int {
  byte_of(word, 0)
    + byte_of(word, 1)
    + byte_of(word, 2)
    + byte_of(word, 3)
    + byte_of(word, 4)
    + byte_of(word, 5)
    + byte_of(word, 6)
    + byte_of(word, 7)
}

proof fn product_is_running_total(numbers: u64, start: u64) {
  require start + byte_total(numbers) < 128

  spec ones = ones_of(numbers, start)
  claim byte_of(ones, 0) == start + byte_of(numbers, 0)
  claim every i in 1..8 {
    byte_of(ones, i) == byte_of(ones, i - 1) + byte_of(numbers, i) + 1
  }

  spec t0 = start + byte_of(numbers, 0)
  spec t1 = t0 + byte_of(numbers, 1) + 1
  spec t2 = t1 + byte_of(numbers, 2) + 1
  spec t3 = t2 + byte_of(numbers, 3) + 1
  spec t4 = t3 + byte_of(numbers, 4) + 1
  spec t5 = t4 + byte_of(numbers, 5) + 1
  spec t6 = t5 + byte_of(numbers, 6) + 1
  spec t7 = t6 + byte_of(numbers, 7) + 1
  word_is_its_bytes(numbers)
  prove ones == word_of(t0, t1, t2, t3, t4, t5, t6, t7)
  bytes_of_word(ones, u8(t0), u8(t1), u8(t2), u8(t3), u8(t4), u8(t5), u8(t6), u8(t7))
}

spec fn word_of(a: Int, b: Int, c: Int, d: Int, e: Int, f: Int, g: Int, h: Int) -> Int {
  a + (b << 8) + (c << 16) + (d << 24) + (e << 32) + (f << 40) + (g << 48) + (h << 56)
}

proof fn word_is_its_bytes(w: u64) {
  claim w == word_of(
    byte_of(w, 0),
    byte_of(w, 1),
    byte_of(w, 2),
    byte_of(w, 3),
    byte_of(w, 4),
    byte_of(w, 5),
    byte_of(w, 6),
    byte_of(w, 7),
  )
}

proof fn bytes_of_word(w: u64, a: u8, b: u8, c: u8, d: u8, e: u8, f: u8, g: u8, h: u8) {
  require w == word_of(a, b, c, d, e, f, g, h)
  claim byte_of(w, 0) == a and byte_of(w, 1) == b and byte_of(w, 2) == c and byte_of(w, 3) == d
  claim byte_of(w, 4) == e and byte_of(w, 5) == f and byte_of(w, 6) == g and byte_of(w, 7) == h
}

pub proof fn ones_are_placed(highs: u64, start: u64, block: [u16], first: Int) {
  require 0 <= first <= 24, are_highs(highs, block, first), start <= unary_start(block, first)

  spec (ones, from) = (ones_of(highs, start), unary_start(block, first) - start)
  claim are_ones(ones, block, first, from)
  claim size_of(ones) == unary_start(block, first + 8) - from

  prove every i in 0..8 {
    byte_of(highs, i) == unary_start(block, first + i + 1) - unary_start(block, first + i) - 1
  }

  prove byte_total(highs) == unary_start(block, first + 8) - unary_start(block, first) - 8
  product_is_running_total(highs, start)
  prove every i in 0..8 {
    byte_of(ones, i) == unary_start(block, first + i + 1) - 1 - from
  }
}

// Setting the bits that `ones` names adds their numbers to a piece of the block.
pub proof fn ones_extend_piece(
  piece: u64,
  ones: u64,
  block: [u16],
  first: Int,
  from: Int,
  count: Int,
) {
  require 0 <= first <= 24, 0 <= count <= 8, are_ones(ones, block, first, from)
  require is_piece(piece, block, from, unary_start(block, first))
  require unary_start(block, first + count) - from <= 64
  claim is_piece(piece | named_bits(ones, count), block, from, unary_start(block, first + count))

  if count > 0 {
    high_is_unary(block, first + count - 1)
    ones_extend_piece(piece, ones, block, first, from, count - 1)
  }
}

// ## Writing a block

// A block to write, with its position and the bytes as they were.
spec data Job { before: List<u8>, block: List<u16>, position: Int }

spec fn Bits.end(self) -> Int { 8 * @at + @used }

// Whether the block's bits up to here have been written.
spec fn Bits.has_done(self, out: [u8]) -> Bool {
  @job.position <= @end()
    and (every j in 0..64 {
      has_bit(@word, j) == (j < @used and bit_at(out, 8 * @at + j))
    })
    and if @end() == @job.position {
      out == @job.before
    } else {
      is_put(out, @job.before, @job.block, @job.position, @end())
    }
}

// Whether a block's bits are between these positions, followed by zeros to the end of their byte.
// Only the seven bytes after that may have changed too.
pub spec fn is_put(out: [u8], before: [u8], block: [u16], start: Int, end: Int) -> Bool {
  every position in 0..8 * out.size {
    if position < start or position >= 8 * (end / 8) + 64 {
      bit_at(out, position) == bit_at(before, position)
    } else {
      position >= 8 * (end / 8) + 8
        or bit_at(out, position) == (position < end and block_bit(block, position - start))
    }
  }
}

proof fn low_bits_of(byte: u8, count: Int) {
  require 0 <= count < 8
  claim every j in 0..64 {
    has_bit(u64(byte) & ((u64(1) <<% count) -% 1), j) == (j < count and has_bit(byte, j))
  } by bits
}
