// Writes the format that rice.stet describes, a batch of blocks at a time.
//
// A usual block is four words: the split and the first 16 unary numbers, the other 16, and two
// words of planes. Vectors work out those words and their places for eight blocks at once, which
// leaves only the stores. Each store spills past its word's bits, and the next one overwrites that.
// Any other block gets the right amount of room, and is written again afterward.
import masks
import ./rice { Block, Split, block_size, ones_of, set_ones, size_of, word_bits }
import ./rows { batch_rows, batch_size, row_at }

const usual_planes = 4

// A vector has a word for this many blocks.
const lane_count = 8
type Lanes = [u64; lane_count]

type SplitByte = u8 where it <= 15
type BlockIndex = Int where 0 <= it < batch_rows

// Adds blocks to the end of a list, which may have spare bytes at its end until `finish`.
pub type Writer {
  position: Size,  // In bits.

  // The rest is room to work on a batch.
  numbers: [u16; batch_size] = [0; batch_size],
  splits: [SplitByte; batch_rows] = [0; batch_rows],
  planes: [[u8; 4 * batch_rows]; usual_planes] = [[0; 4 * batch_rows]; usual_planes],
  highs: [u8; batch_size] = [0; batch_size],
  group_bits: [u64; 2 * batch_rows] = [0; 2 * batch_rows],
  group_sizes: [u64; 2 * batch_rows] = [0; 2 * batch_rows],
  stores: Stores = Stores {},
}

// For each block, its words and their positions in bits, from the byte where the batch starts.
data Stores {
  early: [u64; batch_rows] = [0; batch_rows],
  late: [u64; batch_rows] = [0; batch_rows],
  low_planes: [u64; batch_rows] = [0; batch_rows],
  high_planes: [u64; batch_rows] = [0; batch_rows],
  tails: [u64; batch_rows] = [0; batch_rows],  // The bits that share a byte with the next block.
  late_starts: [u64; batch_rows] = [0; batch_rows],
  plane_starts: [u64; batch_rows] = [0; batch_rows],
  ends: [u64; batch_rows] = [0; batch_rows],
}

pub inline fn Writer.new(out: [u8]) -> Writer { Writer { position: 8 * out.size } }

pub inline fn Writer.size(self) -> Size { @position.ceil_div(8) }

pub inline fn Writer.finish(self, edit out: List<u8>) { out.truncate(@size()) }

// Writes this many numbers, which is a whole batch unless they're the last. `block` is called for
// each block in order, and what it gives past the last number is ignored.
pub inline fn Writer.put(
  edit self,
  count: Size,
  edit out: List<u8>,
  block: fn(BlockIndex) -> Block,
) {
  require 0 < count <= batch_size

  block_count = count.ceil_div(block_size)
  for i in 0..block_count { @numbers.chunk(i, block_size).copy_from(block(i)) }
  if count % block_size != 0 {
    edit last = @numbers.chunk(block_count - 1, block_size)
    last.copy_from(rows.first_of(row_at(last, 0), count % block_size))
  }

  for first in 0..block_count by 16 { @choose_splits(first) }
  for first in 0..block_count by 2 { @split_pair(first) }
  for first in 0..2 * block_count by lane_count { @make_groups(first) }

  (at, start) = (@position / 8, @position % 8)
  var end = u64(start), unusual = u64(0)
  for first in 0..block_count by lane_count { unusual |= u64(@plan(first, edit end)) << first }

  batch_end = Int(@stores.ends[block_count - 1])
  out.grow_to(at + batch_end / 8 + 16, 0)
  @stores.store(block_count, edit out[at..])
  for i in 0..block_count {
    if unusual >> i == 0 { break }
    if (unusual >> i) & 1 != 0 { @rewrite(i, start, edit out[at..]) }
  }

  @position = 8 * at + batch_end
}

// Adding up neighbors five times over gives the totals of 16 blocks in one vector.
inline fn Writer.choose_splits(edit self, first: BlockIndex) {
  require first + 16 <= batch_rows

  var sums = [u32(0); 256]
  at = first * block_size
  for k in 0..256 {
    sums[k] = u32(@numbers[at + 2 * k]) + @numbers[at + 2 * k + 1]
  }

  totals = pair_sums<16>(pair_sums<32>(pair_sums<64>(pair_sums<128>(sums))))
  for i in 0..16 { @splits[first + i] = u8(rice.split_for(totals[i])) }
}

// Splits two blocks' numbers into their high parts and their planes.
inline fn Writer.split_pair(edit self, first: BlockIndex) {
  require first + 2 <= batch_rows

  at = first * block_size
  var low_bytes = [u8(0); 2 * block_size]
  for k in 0..2 * block_size { low_bytes[k] = u8.wrap(@numbers[at + k]) }
  for bit in 0..usual_planes {
    mask = u8(1) << bit
    @planes[bit].store_le64(4 * first, masks.bitmask_x64(k => low_bytes[k] & mask != 0))
  }

  var highs = [u16(0); 2 * block_size]
  for i in 0..2 {
    split = Split(@splits[first + i])
    for k in 0..block_size {
      highs[i * block_size + k] = @numbers[at + i * block_size + k] >> split
    }
  }

  for k in 0..2 * block_size { @highs[at + k] = u8(highs[k]) }
}

// No total reaches 2^21.
inline fn pair_sums<n>(numbers: [u32; 2 * n]) -> [u32; n] {
  var sums = [u32(0); n]
  for k in 0..n { sums[k] = numbers[2 * k] + numbers[2 * k + 1] }
  sums
}

// Works out the stores of eight blocks that start at `position`, and moves that past them. Returns
// a mask of the unusual ones. Lanes past the batch's last block get numbers that aren't used.
inline fn Writer.plan(edit self, first: BlockIndex, edit position: u64) -> u16 {
  require first + lane_count <= batch_rows

  (early_bits, late_bits) = unzip(@group_bits, first)
  (early_sizes, late_sizes) = unzip(@group_sizes, first)

  var splits: Lanes = [0; lane_count], sizes: Lanes = [0; lane_count]
  for k in 0..lane_count { splits[k] = @splits[first + k] }
  for k in 0..lane_count {
    sizes[k] = 33 * splits[k] + 1 + early_sizes[k] + late_sizes[k]
  }

  ends = plus_earlier(plus_earlier(plus_earlier(sizes, 1), 2), 4)

  var overs: Lanes = [0; lane_count]
  for k in 0..lane_count {
    end = position + ends[k]
    start = end - sizes[k]
    plane_start = end - block_size * splits[k]
    late_start = plane_start - late_sizes[k]
    early = (((early_bits[k] <<% 1) | 1) <<% Int(splits[k])) <<% Int(start & 7)
    late = tail_of(early, start, late_start) | (late_bits[k] <<% Int(late_start & 7))
    late_tail = tail_of(late, late_start, plane_start)

    // Planes are whole bytes, so each is shifted by the same amount.
    shift = Int(end & 7)
    at = 4 * (first + k)
    low = u64(@planes[0].load_le32(at)) | (u64(@planes[1].load_le32(at)) << 32)
    high = u64(@planes[2].load_le32(at)) | (u64(@planes[3].load_le32(at)) << 32)
    last_two = if splits[k] > 2 { high } else { low }
    last_byte = (last_two <<% Int(32 * (splits[k] & 1))) >> 56

    is_usual =
      (splits[k] <= usual_planes) & (late_start - start <= word_bits) & (late_sizes[k] <= word_bits)
    tail = if splits[k] == 0 { late_tail } else { last_byte >> (8 - shift) }
    overs[k] = if is_usual { 0 } else { 1 }
    @stores.early[first + k] = early
    @stores.late[first + k] = late
    @stores.low_planes[first + k] = late_tail | (low <<% shift)
    @stores.high_planes[first + k] = ((low >> 56) >> (8 - shift)) | (high <<% shift)
    @stores.tails[first + k] = if is_usual { tail } else { 0 }
    @stores.late_starts[first + k] = late_start >> 3
    @stores.plane_starts[first + k] = plane_start >> 3
    @stores.ends[first + k] = end
  }

  position += ends[lane_count - 1]
  var unusual = u16(0)
  for k in 0..lane_count {
    unusual |= if overs[k] != 0 { u16(1) << k } else { 0 }
  }

  unusual
}

// Turns eight groups of 16 numbers into unary.
inline fn Writer.make_groups(edit self, first: Size) {
  require first + lane_count <= 2 * batch_rows

  var ones: Lanes = [0; lane_count], more_ones: Lanes = [0; lane_count]
  for k in 0..lane_count { ones[k] = ones_of(@highs.load_le64(16 * (first + k)), 0) }
  for k in 0..lane_count {
    more_ones[k] = ones_of(@highs.load_le64(16 * (first + k) + 8), size_of(ones[k]))
  }

  var bits: Lanes = [0; lane_count]
  set_ones<lane_count>(ones, edit bits)
  set_ones<lane_count>(more_ones, edit bits)
  for k in 0..lane_count { @group_bits[first + k] = bits[k] }
  for k in 0..lane_count { @group_sizes[first + k] = size_of(more_ones[k]) }
}

// Returns the first and the second number of eight pairs.
inline fn unzip(pairs: [u64], first_pair: Size) -> (Lanes, Lanes) {
  var firsts: Lanes = [0; lane_count], seconds: Lanes = [0; lane_count]
  for k in 0..lane_count { firsts[k] = pairs[2 * (first_pair + k)] }
  for k in 0..lane_count { seconds[k] = pairs[2 * (first_pair + k) + 1] }
  (firsts, seconds)
}

inline fn plus_earlier(numbers: Lanes, distance: Size) -> Lanes {
  var earlier: Lanes = [0; lane_count], sums: Lanes = [0; lane_count]
  for k in 0..lane_count {
    earlier[k] = if k >= distance { numbers[k - distance] } else { 0 }
  }

  for k in 0..lane_count { sums[k] = numbers[k] + earlier[k] }
  sums
}

// Returns the bits of the byte that a word's bits end in. The word is stored where they start.
inline fn tail_of(word: u64, start: u64, end: u64) -> u64 {
  word >> Int(((end & ~7) - (start & ~7)) & 63)
}

inline fn Stores.store(self, block_count: Size, edit out: [u8]) {
  require block_count <= batch_rows

  var at = 0, tail = u64(out[0])
  for i in 0..block_count {
    out.store_le64(at, tail | @early[i])
    out.store_le64(Int(@late_starts[i]), @late[i])
    planes_at = Int(@plane_starts[i])
    edit planes = out[planes_at..planes_at + 16]
    planes.store_le64(0, @low_planes[i])
    planes.store_le64(8, @high_planes[i])
    (at, tail) = (Int(@ends[i] / 8), @tails[i])
  }

  out[at] = u8(tail)
}

// Writes a block again, and keeps the ones around it.
inline fn Writer.rewrite(self, i: BlockIndex, batch_start: Size, edit out: [u8]) {
  end = Int(@stores.ends[i])
  after = (out.load_le64(end / 8) >> (end % 8)) <<% (end % 8)
  _ = rice.put_block(
    row_at(@numbers, i * block_size),
    edit out,
    if i == 0 { batch_start } else { Int(@stores.ends[i - 1]) },
  )
  out.store_le64(end / 8, after | out[end / 8])
}
