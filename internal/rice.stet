// Rice coding, which stores small numbers in few bits.
//
// Numbers go in blocks of 32, and the last block is filled with zeros. Each block has a split, from
// 0 to 15, which is how many low bits of each number are stored plainly:
//
//   unary        the split
//   32 unary     each number without its low bits
//   32-bit words one for each low bit, from the lowest. Its bit i belongs to number i
//
// Unary is that many 0 bits and then a 1. Bytes fill from their lowest bit, and the last is filled
// with zeros. Keeping the low bits apart lets vector instructions move 32 of them at once.
import hint
import masks
import ./rows { batch_size }

pub const block_size = rows.row_size

pub type Block = [u16; block_size]

pub type Split = Int where 0 <= it <= 15

// A split is chosen so that the unary numbers of its block add up to less than this. That's where
// one more plain bit starts to pay, for numbers that come from noise.
const unary_budget = 67

const max_block_bytes = (16 + block_size + unary_budget + 15 * block_size) / 8 + 1

// Writing a block may store this many bytes, since it stores whole words.
const block_room = max_block_bytes + 16

// How many unary numbers are written or read at once, if they fit in a word.
const group_size = 16

// The bits that can be added to a word, or read from one, at any bit of a byte.
const word_bits = 56

pub data Malformed {}

const batch_blocks = rows.batch_rows

// Every block's first few planes are handled whether it has them or not, since its split is too
// hard to predict.
const usual_planes = 4

pub simd fn write(numbers: [u16], edit out: List<u8>) {
  var writer = Writer(out)
  for first in 0..numbers.size by batch_size {
    blocks = min(numbers.size - first, batch_size).ceil_div(block_size)
    writer.put_batch(blocks, edit out, i => rows.padded_at(numbers, first + i * block_size))
  }

  writer.finish(edit out)
}

// Adds blocks to the end of a list, which may have spare bytes at its end until `finish`.
pub type Writer {
  pub readonly at: Size,
  word: u64 = 0,
  used: BitOfByte = 0,
  batch: Batch = Batch {},
}

pub inline fn Writer.new(out: [u8]) -> Writer { Writer { at: out.size } }

// `block` is called for each block, in order.
pub inline fn Writer.put_batch(
  edit self,
  blocks: Size,
  edit out: List<u8>,
  block: fn(BatchIndex) -> Block,
) {
  require 0 < blocks <= batch_blocks

  for i in 0..blocks { @batch.add(i, block(i)) }
  @batch.choose_splits()
  for i in 0..blocks { @batch.split_block(i) }
  for i in 0..blocks by 4 { @batch.make_groups(i) }

  var at = @at, word = @word, used: BitOfByte = @used
  out.grow_to(at + (blocks - 1) * max_block_bytes + block_room, 0)
  for i in 0..blocks {
    at += @batch.put_block(i, edit out[at..at + block_room], edit word, edit used)
  }

  (@at, @word, @used) = (at, word, used)
}

pub inline fn Writer.finish(self, edit out: List<u8>) {
  out.truncate(@at)
  if @used > 0 { out.push(u8(@word)) }
}

type BitOfByte = Int where 0 <= it < 8
pub type BatchIndex = Int where 0 <= it < batch_blocks

data Batch {
  blocks: [Block; batch_blocks] = [[0; block_size]; batch_blocks],
  sums: [u32; 16 * batch_blocks] = [0; 16 * batch_blocks],  // A block's 16 add up to its total.
  splits: [u32; batch_blocks] = [0; batch_blocks],
  planes: [u8; 4 * usual_planes * batch_blocks] = [0; 4 * usual_planes * batch_blocks],
  highs: [u8; block_size * batch_blocks] = [0; block_size * batch_blocks],
  group_bits: [u64; 2 * batch_blocks] = [0; 2 * batch_blocks],
  group_sizes: [u64; 2 * batch_blocks] = [0; 2 * batch_blocks],
}

inline fn Batch.add(edit self, i: BatchIndex, block: Block) {
  for k in 0..block_size { @blocks[i][k] = block[k] }
  for k in 0..16 { @sums[16 * i + k] = u32(block[2 * k]) + block[2 * k + 1] }
  for bit in 0..usual_planes {
    @planes.store_le32(4 * (usual_planes * i + bit), plane_of(block, bit))
  }
}

// Adding up neighbors four times over gives every block's total in one vector.
inline fn Batch.choose_splits(edit self) {
  totals = pair_sums<16>(pair_sums<32>(pair_sums<64>(pair_sums<128>(@sums))))
  for i in 0..batch_blocks {
    @splits[i] = u32(32 - ((totals[i] +% block_size / 2) / unary_budget).leading_zeros())
  }
}

inline fn pair_sums<n>(numbers: [u32; 2 * n]) -> [u32; n] {
  var sums = [u32(0); n]
  for k in 0..n { sums[k] = numbers[2 * k] +% numbers[2 * k + 1] }
  sums
}

inline fn Batch.split_block(edit self, i: BatchIndex) {
  split = Split(@splits[i])
  for k in 0..block_size { @highs[i * block_size + k] = u8.wrap(@blocks[i][k] >> split) }
}

inline fn plane_of(block: Block, bit: Split) -> u32 {
  mask = u16(1) << bit
  masks.bitmask_x32(k => block[k] & mask != 0)
}

// Turns the groups of four blocks into unary, with a group in each lane.
inline fn Batch.make_groups(edit self, first_block: BatchIndex) {
  require first_block + 4 <= batch_blocks

  var early = [u64(0); 8], late = [u64(0); 8], bits = [u64(0); 8]
  at = first_block * block_size
  for k in 0..8 { early[k] = ones_of(@highs.load_le64(at + group_size * k), 0) }
  for k in 0..8 {
    late[k] = ones_of(@highs.load_le64(at + group_size * k + 8), (early[k] >> 56) + 1)
  }

  for k in 0..8 { bits[k] = bits_at(early[k]) | bits_at(late[k]) }
  for k in 0..8 { @group_bits[2 * first_block + k] = bits[k] }
  for k in 0..8 { @group_sizes[2 * first_block + k] = (late[k] >> 56) + 1 }
}

// Takes a number in each byte, and returns where each one's 1 goes. The product is a running total.
inline fn ones_of(numbers: u64, start: u64) -> u64 {
  ((numbers +% start) *% 0x0101_0101_0101_0101) +% 0x0706_0504_0302_0100
}

// Sets the bit that each byte names. That's only right if they're all under 64.
inline fn bits_at(ones: u64) -> u64 {
  (bit_at(ones) | bit_at(ones >> 8) | bit_at(ones >> 16) | bit_at(ones >> 24))
    | (bit_at(ones >> 32) | bit_at(ones >> 40) | bit_at(ones >> 48) | bit_at(ones >> 56))
}

inline fn bit_at(position: u64) -> u64 { u64(1).rotate_left(Int(position & 63)) }

// Writes a block after the `used` bits of `word`, and returns how many whole bytes that made. It
// leaves the remaining bits in `word`.
inline fn Batch.put_block(
  self,
  i: BatchIndex,
  edit out: [u8],
  edit word: u64,
  edit used: BitOfByte,
) -> Size {
  require out.size == block_room

  split = Split(@splits[i])
  (early, late) = (@group_sizes[2 * i], @group_sizes[2 * i + 1])
  var at = 0
  if early < word_bits - u64(split) and late <= word_bits {
    early_bits = ((@group_bits[2 * i] <<% 1) | 1) <<% split
    put_bits(edit out, edit at, edit word, edit used, early_bits, split + 1 + Int(early))
    put_bits(edit out, edit at, edit word, edit used, @group_bits[2 * i + 1], Int(late))
  } else {
    hint.cold_path()
    put_unary(edit out, edit at, edit word, edit used, split)
    for k in 0..block_size {
      put_unary(edit out, edit at, edit word, edit used, @highs[i * block_size + k])
    }
  }

  // Planes are whole bytes, so each is shifted by the same amount.
  if split <= usual_planes {
    planes = 4 * usual_planes * i
    (low, high) = (@planes.load_le64(planes), @planes.load_le64(planes + 8))
    out.store_le64(at, word | (low <<% used))
    out.store_le64(at + 8, ((low >> 56) >> (8 - used)) | (high <<% used))
    last_byte = u64(@planes[planes + ((4 * split - 1) & 15)])
    word = if split > 0 { last_byte >> (8 - used) } else { word }
  } else {
    for bit in 0..split {
      word |= u64(plane_of(@blocks[i], bit)) <<% used
      out.store_le32(at + 4 * bit, u32.wrap(word))
      word >>= 32
    }
  }

  at + 4 * split
}

inline fn put_bits(
  edit out: [u8],
  edit at: Int,
  edit word: u64,
  edit used: BitOfByte,
  bits: u64,
  size: Size,
) {
  all = word | (bits <<% used)
  total = used + size
  out.store_le64(at, all)
  (at, word, used) = (at + (total >> 3), all >> (total & 56), total & 7)
}

inline fn put_unary(
  edit out: [u8],
  edit at: Int,
  edit word: u64,
  edit used: BitOfByte,
  number: Size,
) {
  var zeros = number
  if zeros >= word_bits {
    put_bits(edit out, edit at, edit word, edit used, 0, word_bits)
    zeros -= word_bits
  }

  put_bits(edit out, edit at, edit word, edit used, u64(1) << zeros, zeros + 1)
}
