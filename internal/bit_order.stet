// Terms and lemmas for proofs about the bits of a list of bytes. Bytes fill from their lowest bit.

// Bits past either end are 0.
pub spec fn bit_at(bytes: [u8], position: Int) -> Bool {
  opaque

  position >= 0 and has_bit(bytes.get(position / 8) else 0, position % 8)
}

pub spec fn byte_of(word: u64, i: Int) -> Int {
  if 0 <= i < 8 { Int((word >> (8 * i)) & 255) } else { 0 }
}

pub inline fn store_word(edit bytes: [u8], at: Size, word: u64) {
  require at + 8 <= bytes.size
  claim every position in 0..8 * bytes.size {
    bit_at(bytes, position)
      == if 8 * at <= position < 8 * at + 64 {
        has_bit(word, position - 8 * at)
      } else {
        bit_at(old bytes, position)
      }
  }

  bytes.store_le64(at, word)
  proof loaded_bits(bytes, at)
}

pub proof fn loaded_bytes(bytes: [u8], at: Int) {
  require 0 <= at <= bytes.size - 8
  claim every i in 0..8 { byte_of(bytes.load_le64(at), i) == bytes[at + i] }
}

pub proof fn loaded_bits(bytes: [u8], at: Int) {
  require 0 <= at <= bytes.size - 8

  spec word = bytes.load_le64(at)
  claim every j in 0..64 { has_bit(word, j) == bit_at(bytes, 8 * at + j) } by {
    loaded_bytes(bytes, at)
  }
}

pub proof fn loaded_half_bits(bytes: [u8], at: Int) {
  require 0 <= at <= bytes.size - 4

  spec word = u64(bytes.load_le32(at))
  claim every j in 0..32 { has_bit(word, j) == bit_at(bytes, 8 * at + j) }
}

pub proof fn shifted_down(word: u64, shift: Int) {
  require 0 <= shift < 64
  claim every j in 0..64 { has_bit(word >> shift, j) == has_bit(word, j + shift) } by bits
}

pub proof fn only_bit(bit: Int) {
  require 0 <= bit < 64
  claim every j in 0..64 { has_bit(u64(1) <<% bit, j) == (j == bit) } by bits
}

// The last byte is filled with zeros.
pub spec fn bytes_of(bits: [Bool]) -> [u8] {
  opaque

  claim result.size == (bits.size + 7) / 8

  range_list(0, (bits.size + 7) / 8).map(at => byte_at(bits, 8 * at))
}

pub spec fn bit_in(bits: [Bool], position: Int) -> Bool { bits.get(position) else false }

spec fn byte_at(bits: [Bool], at: Int) -> u8 {
  opaque

  claim every j in 0..8 { has_bit(result, j) == bit_in(bits, at + j) }

  u8(bit_in(bits, at))
    | (u8(bit_in(bits, at + 1)) <<% 1)
    | (u8(bit_in(bits, at + 2)) <<% 2)
    | (u8(bit_in(bits, at + 3)) <<% 3)
    | (u8(bit_in(bits, at + 4)) <<% 4)
    | (u8(bit_in(bits, at + 5)) <<% 5)
    | (u8(bit_in(bits, at + 6)) <<% 6)
    | (u8(bit_in(bits, at + 7)) <<% 7)
}

pub proof fn bytes_have_their_bits(bits: [Bool], position: Int) {
  claim bit_at(bytes_of(bits), position) == bit_in(bits, position)
}

// Whether the bytes start with the earlier ones and then these bits, up to the end of a byte.
pub spec fn is_written(bytes: [u8], earlier: [u8], bits: [Bool]) -> Bool {
  size = earlier.size + (bits.size + 7) / 8
  size <= bytes.size and every position in 0..8 * size {
    bit_at(bytes, position)
      == if position < 8 * earlier.size {
        bit_at(earlier, position)
      } else {
        bit_in(bits, position - 8 * earlier.size)
      }
  }
}

pub proof fn written_bytes(bytes: [u8], earlier: [u8], bits: [Bool]) {
  require is_written(bytes, earlier, bits)

  spec whole = earlier + bytes_of(bits)
  claim bytes[..whole.size] == whole

  prove every at in 0..whole.size { bytes[at] == whole[at] } by {
    prove every j in 0..8 { has_bit(bytes[at], j) == has_bit(whole[at], j) } by {
      bytes_have_their_bits(bits, 8 * (at - earlier.size) + j)
    }
  }
}

pub proof fn part_has_same_bits(whole: [u8], part: [u8], at: Int) {
  require 0 <= at <= whole.size - part.size, part == whole[at..at + part.size]
  claim every position in 0..8 * part.size {
    bit_at(part, position) == bit_at(whole, 8 * at + position)
  }

  claim every position in 8 * at..8 * (at + part.size) {
    bit_at(whole, position) == bit_at(part, position - 8 * at)
  }
}

pub proof fn zeros_add_no_bits(longer: [u8], bytes: [u8]) {
  require bytes.size <= longer.size,
    every at in 0..longer.size { longer[at] == (bytes.get(at) else 0) }
  claim every position in 0..8 * longer.size { bit_at(longer, position) == bit_at(bytes, position) }
}
