// Writes the format that rice.stet describes, a batch of blocks at a time.
//
// A usual block is four words: the split and the first 16 unary numbers, the other 16, and two
// words of planes. Vectors work out those words and their places for eight blocks at once, which
// leaves only the stores. Each store spills past its word's bits, and the next one overwrites that.
// Any other block gets the right amount of room, and is written again afterward.

part proofs/rice_writer

import masks
import ./bit_order { bit_at, bit_in, is_written, store_word }
import ./rice_format {
  bits_of, block_bit, block_of, has_block, high_of, is_piece, length_of, split_of, total_of,
  unary_start,
}
import ./rice { Block, Split, block_size, ones_of, set_ones, size_of, word_bits }
import ./rows { batch_rows, batch_size, row_at }

// A usual block's two words of planes hold this many, so one with a higher split is unusual.
const max_usual_planes = 4

// A vector has a word for this many blocks.
const lane_count = 8
type Lanes = [u64; lane_count]

type SplitByte = u8 where it <= 15
type BlockIndex = Int where 0 <= it < batch_rows

// Adds blocks to the end of a list, which may have spare bytes at its end until `finish`.
pub type Writer {
  position: Size,                                  // In bits.
  pub readonly earlier: ProofOnly<List<u8>>,       // What the list held at first.
  pub readonly all_numbers: ProofOnly<List<u16>>,  // All that it will be given.

  // The rest is room to work on a batch.
  pub readonly numbers: [u16; batch_size] = [0; batch_size],
  splits: [SplitByte; batch_rows] = [0; batch_rows],
  planes: [[u8; 4 * batch_rows]; max_usual_planes] = [[0; 4 * batch_rows]; max_usual_planes],
  highs: [u8; batch_size] = [0; batch_size],
  group_bits: [u64; 2 * batch_rows] = [0; 2 * batch_rows],
  group_sizes: [u64; 2 * batch_rows] = [0; 2 * batch_rows],
  stores: Stores = Stores {},
}
  claim every i in 0..2 * batch_rows { @group_sizes[i] <= 256 }

// Whether the list holds this many blocks of the numbers.
pub spec fn Writer.has_written(self, out: [u8], blocks: Int) -> Bool {
  bits = bits_of(@all_numbers, blocks)
  @position == 8 * @earlier.size + bits.size
    and is_written(out, @earlier, bits)
    and every position in @position..8 * (@position / 8) + 8 { not bit_at(out, position) }
}

// For each block, its words and their positions in bits, from the byte where the batch starts.
data Stores {
  early: [u64; batch_rows] = [0; batch_rows],
  late: [u64; batch_rows] = [0; batch_rows],
  low_planes: [u64; batch_rows] = [0; batch_rows],
  high_planes: [u64; batch_rows] = [0; batch_rows],
  tails: [u64; batch_rows] = [0; batch_rows],  // The bits that share a byte with the next block.
  late_starts: [u64; batch_rows] = [0; batch_rows],
  plane_starts: [u64; batch_rows] = [0; batch_rows],
  ends: [u64; batch_rows] = [0; batch_rows],
}

pub inline fn Writer.new(out: [u8], all_numbers: ProofOnly<List<u16>>) -> Writer {
  claim result.earlier == out and result.all_numbers == all_numbers and result.has_written(out, 0)

  Writer { position: 8 * out.size, earlier: proof_only(out), all_numbers }
}

pub inline fn Writer.size(self) -> Size { @position.ceil_div(8) }

pub inline fn Writer.finish(self, edit out: List<u8>) {
  spec blocks = (@all_numbers.size + 31) / 32
  proved require @has_written(out, blocks)
  claim out == @earlier + rice_format.bytes_of(@all_numbers)

  proof bit_order.written_bytes(out, @earlier, bits_of(@all_numbers, blocks))
  out.truncate(@size())
}

// Stores a block of the next batch.
pub inline fn Writer.stage(edit self, i: BlockIndex, block: Block) {
  claim every j in 0..batch_size {
    @numbers[j] == if j / block_size == i { block[j - i * block_size] } else { (old @numbers)[j] }
  }

  @numbers.chunk(i, block_size).copy_from(block)
}

// Writes this many of the staged numbers, which is a whole batch unless they're the last.
pub inline fn Writer.put(edit self, count: Size, edit out: List<u8>, blocks_done: ProofOnly<Size>) {
  require 0 < count <= batch_size
  proved require @has_written(out, blocks_done)
  proved require count == min(@all_numbers.size - blocks_done * block_size, batch_size)
  proved require every j in 0..count { @numbers[j] == @all_numbers[blocks_done * block_size + j] }
  claim @has_written(out, blocks_done + count.ceil_div(block_size))
  claim @earlier == old @earlier and @all_numbers == old @all_numbers
  claim never panics

  block_count = count.ceil_div(block_size)
  if count % block_size != 0 {
    last = block_count - 1
    @stage(last, rows.first_of(row_at(@numbers, last * block_size), count % block_size))
  }

  prove every i in 0..block_count {
    block_of(@numbers, i) == block_of(@all_numbers, blocks_done + i)
  }

  (at, start) = (@position / 8, @position % 8)
  unusual = @prepare(block_count, start)
  prove @is_planned(block_count - 1, start)
  batch_end = Int(@stores.ends[block_count - 1])
  spec shorter = out
  out.grow_to(at + batch_end / 8 + 16, 0)
  spec before = out
  proof bit_order.zeros_add_no_bits(before, shorter)
  proof bit_order.part_has_same_bits(before, before[at..], at)
  @emit(block_count, start, unusual, edit out[at..])
  proof bit_order.part_has_same_bits(out, out[at..], at)
  prove every position in 0..8 * at { bit_at(out, position) == bit_at(before, position) } by {
    prove out[position / 8] == before[position / 8]
  }

  prove every position in 0..@position { bit_at(out, position) == bit_at(shorter, position) }
  proof blocks_extend_bits(out[at..], start, @numbers, @all_numbers, blocks_done, block_count)
  @position = 8 * at + batch_end
}

// Works out the stores of a batch that starts at this bit of a byte. Returns a mask of its unusual
// blocks.
inline fn Writer.prepare(edit self, block_count: Size, start: Size) -> u64 {
  require block_count <= batch_rows, start < 8
  claim every i in 0..block_count { @is_planned(i, start) }
  claim every i in 0..block_count { has_bit(result, i) == not is_usual(block_of(@numbers, i)) }
  claim @numbers == old @numbers and @position == old @position
  claim @earlier == old @earlier and @all_numbers == old @all_numbers
  claim never panics

  for first in 0..block_count by 16 { @choose_splits(first) }

  for first in 0..block_count by 2 {
    invariant every j in 0..min(first * block_size, batch_size) { @is_split(j) }

    @split_pair(first)
  }

  for first in 0..2 * block_count by lane_count { @make_groups(first, proof_only(block_count)) }

  var end = u64(start), unusual = u64(0)
  for first in 0..block_count by lane_count {
    invariant every i in 0..block_count {
      has_bit(unusual, i) == (i < first and not is_usual(block_of(@numbers, i)))
    }

    more = u64(@plan(first, edit end, proof_only(block_count), proof_only(start)))
    unusual |= more << first
  }

  unusual
}

// Writes a batch that's been prepared. `out` is from the byte where it starts.
inline fn Writer.emit(self, block_count: Size, start: Size, unusual: u64, edit out: [u8]) {
  require block_count <= batch_rows, start < 8
  spec end = start + offset_of(@numbers, block_count)
  proved require end / 8 + 16 <= out.size
    and every position in start..8 { not bit_at(out, position) }
  proved require every i in 0..block_count { @is_planned(i, start) }
  proved require every i in 0..block_count {
    has_bit(unusual, i) == not is_usual(block_of(@numbers, i))
  }

  claim every i in 0..block_count { @is_in(out, i, start) }
  claim is_framed(out, old out, start, end)
  claim never panics

  @store(block_count, proof_only(start), edit out)
  for i in 0..block_count {
    invariant every other in 0..block_count {
      (other >= i and has_bit(unusual, other)) or @is_in(out, other, start)
    }

    if unusual >> i == 0 { break }
    proof offsets_rise(@numbers, i)
    proof offsets_rise(@numbers, i + 1)
    if (unusual >> i) & 1 != 0 { @rewrite(i, start, edit out) }
  }
}

// Adding up neighbors five times over gives the totals of 16 blocks in one vector.
inline fn Writer.choose_splits(edit self, first: BlockIndex) {
  require first + 16 <= batch_rows
  claim every i in 0..first + 16 {
    @splits[i] == if i < first { Int((old @splits)[i]) } else { split_of(block_of(@numbers, i)) }
  }

  claim never panics

  var sums = [u32(0); 256]
  at = first * block_size
  for k in 0..256 {
    sums[k] = u32(@numbers[at + 2 * k]) + @numbers[at + 2 * k + 1]
  }

  prove every k in 0..256 { sums[k] == tree_total(@numbers, at + 2 * k, 1) }
  fours = pair_sums<128>(sums)
  eights = pair_sums<64>(fours)
  halves = pair_sums<32>(eights)
  totals = pair_sums<16>(halves)
  prove every i in 0..16 { totals[i] == total_of(block_of(@numbers, first + i), 32, 0) }

  for i in 0..16 { @splits[first + i] = u8(rice.split_for(totals[i])) }
}

// Splits two blocks' numbers into their high parts and their planes.
inline fn Writer.split_pair(edit self, first: BlockIndex) {
  require first + 2 <= batch_rows
  proved require every i in first..first + 2 { @splits[i] == split_of(block_of(@numbers, i)) }
  proved require every j in 0..first * block_size { @is_split(j) }
  claim every j in 0..(first + 2) * block_size { @is_split(j) }
  claim never panics

  at = first * block_size
  var low_bytes = [u8(0); 2 * block_size]
  for k in 0..2 * block_size { low_bytes[k] = u8.wrap(@numbers[at + k]) }
  for bit in 0..max_usual_planes {
    invariant every plane in 0..max_usual_planes {
      every j in 0..at + if plane < bit { 64 } else { 0 } {
        bit_at(@planes[plane], j) == has_bit(@numbers[j], plane)
      }
    }

    mask = u8(1) << bit
    both = masks.bitmask_x64(k => low_bytes[k] & mask != 0)

    store_word(edit @planes[bit], 4 * first, both)
  }

  var highs = [u16(0); 2 * block_size]
  for i in 0..2 {
    invariant every k in 0..i * block_size { highs[k] == high_at(@numbers, at + k) }

    split = Split(@splits[first + i])
    for k in 0..block_size {
      highs[i * block_size + k] = @numbers[at + i * block_size + k] >> split
    }
  }

  prove every k in 0..2 * block_size { highs[k] <= 66 } by {
    rice_format.high_is_unary(block_of(@numbers, (at + k) / 32), (at + k) % 32)
  }

  for k in 0..2 * block_size { @highs[at + k] = u8(highs[k]) }
}

inline fn pair_sums<n>(numbers: [u32; 2 * n]) -> [u32; n] {
  proved require every k in 0..2 * n { numbers[k] < 1 << 21 }
  claim every k in 0..n { result[k] == numbers[2 * k] + numbers[2 * k + 1] }

  var sums = [u32(0); n]
  for k in 0..n { sums[k] = numbers[2 * k] + numbers[2 * k + 1] }
  sums
}

// Works out the stores of eight blocks that start at `position`, and moves that past them. Returns
// a mask of the unusual ones. Lanes past the batch's last block get numbers that aren't used.
inline fn Writer.plan(
  edit self,
  first: BlockIndex,
  edit position: u64,
  block_count: ProofOnly<Size>,
  start: ProofOnly<Size>,
) -> u16 {
  require first + lane_count <= batch_rows
  spec last = min(first + lane_count, block_count)
  proved require first < block_count <= batch_rows
    and start < 8
    and position == start + offset_of(@numbers, first)
  proved require every i in 0..block_count { @splits[i] == split_of(block_of(@numbers, i)) }
  proved require every j in 0..block_count * block_size { @is_split(j) }
  proved require every group in 0..2 * block_count { @is_grouped(group) }
  claim every i in 0..first { @stores.plan(i) == (old @stores).plan(i) }
  claim every i in first..last { @is_planned(i, start) }
  claim every i in first..last {
    has_bit(result, i - first) == not is_usual(block_of(@numbers, i))
  }

  claim every k in lane_count..64 { not has_bit(result, k) }
  claim position <= old position + 1024 * lane_count
  claim last < first + lane_count or position == start + offset_of(@numbers, last)
  claim never panics

  (early_bits, late_bits) = unzip(@group_bits, first)
  (early_sizes, late_sizes) = unzip(@group_sizes, first)

  var splits: Lanes = [0; lane_count], sizes: Lanes = [0; lane_count]
  for k in 0..lane_count { splits[k] = @splits[first + k] }
  for k in 0..lane_count {
    sizes[k] = 33 * splits[k] + 1 + early_sizes[k] + late_sizes[k]
  }

  prove every i in first..last { @parts(i).are_of(block_of(@numbers, i)) } by {
    parts_are_right(self, i)
  }

  prove every k in 0..last - first { sizes[k] == length_of(block_of(@numbers, first + k)) } by {
    prove @parts(first + k).are_of(block_of(@numbers, first + k))
  }

  ends = running_totals(sizes)
  prove every k in 0..last - first {
    position + ends[k] == start + offset_of(@numbers, first + k + 1)
  }

  var overs: Lanes = [0; lane_count]
  for k in 0..lane_count {
    invariant every i in first..min(first + k, last) { @is_planned(i, start) }
    invariant every i in first..min(first + k, last) {
      (overs[i - first] == 0) == is_usual(block_of(@numbers, i))
    }

    parts = Parts {
      split: splits[k],
      early: early_bits[k],
      early_size: early_sizes[k],
      late: late_bits[k],
      late_size: late_sizes[k],
      low_planes: plane_pair(@planes[0], @planes[1], first + k),
      high_planes: plane_pair(@planes[2], @planes[3], first + k),
    }

    prove parts == @parts(first + k)
    end = position + ends[k]
    (plan, fits) = parts.plan(end - sizes[k], end, proof_only(block_of(@numbers, first + k)))
    overs[k] = if fits { 0 } else { 1 }
    @stores.set(first + k, plan)
  }

  position += ends[lane_count - 1]
  mask_of(overs)
}

inline fn mask_of(flags: Lanes) -> u16 {
  claim every k in 0..64 { has_bit(result, k) == (k < lane_count and flags[k] != 0) }

  var mask = u16(0)
  for k in 0..lane_count {
    mask |= if flags[k] != 0 { u16(1) << k } else { 0 }
  }

  mask
}

// One block's part of two planes.
inline fn plane_pair(
  lower: [u8; 4 * batch_rows],
  upper: [u8; 4 * batch_rows],
  i: BlockIndex,
) -> u64 {
  u64(lower.load_le32(4 * i)) | (u64(upper.load_le32(4 * i)) << 32)
}

// A block's words, before they're shifted to their places.
data Parts {
  split: u64,
  early: u64,
  early_size: u64,
  late: u64,
  late_size: u64,
  low_planes: u64,
  high_planes: u64,
}

// One block's part of the Stores.
data Plan {
  early: u64,
  late: u64,
  low_planes: u64,
  high_planes: u64,
  tail: u64,
  late_start: u64,
  plane_start: u64,
  end: u64,
}

// Also returns whether the block is a usual one.
inline fn Parts.plan(self, start: u64, end: u64, block: ProofOnly<List<u16>>) -> (Plan, Bool) {
  proved require @split <= 15 and end == start + 33 * @split + 1 + @early_size + @late_size
  claim if @are_of(block) {
    result.0.is_for(block, start) and result.1 == is_usual(block)
  }

  claim never panics

  plane_start = end - block_size * @split
  late_start = plane_start - @late_size
  early = (((@early <<% 1) | 1) <<% Int(@split)) <<% Int(start & 7)
  early_tail = tail_of(early, start, late_start)
  late = early_tail | (@late <<% Int(late_start & 7))
  late_tail = tail_of(late, late_start, plane_start)

  // Planes are whole bytes, so each is shifted by the same amount.
  shift = Int(end & 7)
  last_two = if @split > 2 { @high_planes } else { @low_planes }
  last_byte = (last_two <<% Int(32 * (@split & 1))) >> 56

  fits =
    (@split <= max_usual_planes) & (late_start - start <= word_bits) & (@late_size <= word_bits)
  tail = if @split == 0 { late_tail } else { last_byte >> (8 - shift) }
  plan = Plan {
    early,
    late,
    low_planes: late_tail | (@low_planes <<% shift),
    high_planes: ((@low_planes >> 56) >> (8 - shift)) | (@high_planes <<% shift),
    tail: if fits { tail } else { 0 },
    late_start: late_start >> 3,
    plane_start: plane_start >> 3,
    end,
  }

  prove if @are_of(block) and fits { plan.has_words_of(block, start) } by {
    tail_is_piece(early, block, start, start, late_start)
    tail_is_piece(late, block, start, late_start, plane_start)
    planes_are_pieces(self, late_tail, block, shift)
  }

  (plan, fits)
}

inline fn Stores.set(edit self, i: BlockIndex, plan: Plan) {
  claim every other in 0..batch_rows {
    @plan(other) == if other == i { plan } else { (old self).plan(other) }
  }

  @early[i] = plan.early
  @late[i] = plan.late
  @low_planes[i] = plan.low_planes
  @high_planes[i] = plan.high_planes
  @tails[i] = plan.tail
  @late_starts[i] = plan.late_start
  @plane_starts[i] = plan.plane_start
  @ends[i] = plan.end
}

// Turns eight groups of 16 numbers into unary.
inline fn Writer.make_groups(edit self, first: Size, block_count: ProofOnly<Size>) {
  require first + lane_count <= 2 * batch_rows
  proved require block_count <= batch_rows
    and every j in 0..block_count * block_size { @is_split(j) }
  claim every i in 0..first {
    @group_bits[i] == (old @group_bits)[i] and @group_sizes[i] == (old @group_sizes)[i]
  }

  claim every group in first..min(first + lane_count, 2 * block_count) { @is_grouped(group) }
  claim never panics

  var ones: Lanes = [0; lane_count], more_ones: Lanes = [0; lane_count]
  for k in 0..lane_count { ones[k] = ones_of(@highs.load_le64(16 * (first + k)), 0) }
  for k in 0..lane_count {
    more_ones[k] = ones_of(@highs.load_le64(16 * (first + k) + 8), size_of(ones[k]))
  }

  var bits: Lanes = [0; lane_count]
  set_ones<lane_count>(ones, edit bits)
  set_ones<lane_count>(more_ones, edit bits)
  prove every group in first..min(first + lane_count, 2 * block_count) {
    is_group(
      bits[group - first],
      size_of(more_ones[group - first]),
      block_of(@numbers, group / 2),
      16 * (group % 2),
    )
  } by {
    group_is_made(self, group, ones[group - first], more_ones[group - first])
  }

  for k in 0..lane_count { @group_bits[first + k] = bits[k] }
  for k in 0..lane_count { @group_sizes[first + k] = size_of(more_ones[k]) }
}

// Returns the first and the second number of eight pairs.
inline fn unzip(pairs: [u64], first_pair: Size) -> (Lanes, Lanes) {
  require 2 * (first_pair + lane_count) <= pairs.size
  claim every k in 0..lane_count {
    result.0[k] == pairs[2 * (first_pair + k)] and result.1[k] == pairs[2 * (first_pair + k) + 1]
  }

  var firsts: Lanes = [0; lane_count], seconds: Lanes = [0; lane_count]
  for k in 0..lane_count { firsts[k] = pairs[2 * (first_pair + k)] }
  for k in 0..lane_count { seconds[k] = pairs[2 * (first_pair + k) + 1] }
  (firsts, seconds)
}

inline fn running_totals(sizes: Lanes) -> Lanes {
  proved require every k in 0..lane_count { sizes[k] <= 1024 }
  claim result[0] == sizes[0] and every k in 1..lane_count { result[k] == result[k - 1] + sizes[k] }
  claim every k in 0..lane_count { sizes[k] <= result[k] <= 1024 * lane_count }

  plus_earlier(plus_earlier(plus_earlier(sizes, 1), 2), 4)
}

inline fn plus_earlier(numbers: Lanes, distance: Size) -> Lanes {
  proved require every k in 0..lane_count { numbers[k] < 1 << 32 }
  claim every k in 0..lane_count {
    result[k] == numbers[k] + if k >= distance { numbers[k - distance] } else { 0 }
  }

  var earlier: Lanes = [0; lane_count], sums: Lanes = [0; lane_count]
  for k in 0..lane_count {
    earlier[k] = if k >= distance { numbers[k - distance] } else { 0 }
  }

  for k in 0..lane_count { sums[k] = numbers[k] + earlier[k] }
  sums
}

// Returns the bits of the byte that a word's bits end in. The word is stored where they start.
inline fn tail_of(word: u64, start: u64, end: u64) -> u64 {
  word >> Int(((end & ~7) - (start & ~7)) & 63)
}

// Stores every block's words, which are only right for the usual ones.
inline fn Writer.store(self, block_count: Size, start: ProofOnly<Size>, edit out: [u8]) {
  require block_count <= batch_rows
  spec end = start + offset_of(@numbers, block_count)
  proved require start < 8
    and end / 8 + 16 <= out.size
    and every position in start..8 { not bit_at(out, position) }
  proved require every i in 0..block_count { @is_planned(i, start) }
  claim every i in 0..block_count { not is_usual(block_of(@numbers, i)) or @is_in(out, i, start) }
  claim is_framed(out, old out, start, end)
  claim never panics

  var at = 0, tail = u64(out[0])
  for i in 0..block_count {
    spec next = start + offset_of(@numbers, i)

    invariant at == next / 8 and every j in next % 8..64 { not has_bit(tail, j) }
    invariant every position in 0..start {
      pending_bit(out, at, tail, position) == bit_at(old out, position)
    }

    invariant every done in 0..i {
      is_pending(out, at, tail, block_of(@numbers, done), start + offset_of(@numbers, done))
    }

    proof offsets_rise(@numbers, i)
    proof offsets_rise(@numbers, i + 1)
    @stores.store(i, at, tail, edit out, proof_only(block_of(@numbers, i)), proof_only(next))
    (at, tail) = (Int(@stores.ends[i] / 8), @stores.tails[i])
  }

  proof byte_has_eight_bits(tail)
  spec without_tail = out
  out[at] = u8(tail)
  prove every position in 0..8 * at + 8 {
    bit_at(out, position) == pending_bit(without_tail, at, tail, position)
  }
}

// Stores one block, after the tail of the one before, which belongs at this byte.
inline fn Stores.store(
  self,
  i: BlockIndex,
  at: Size,
  tail: u64,
  edit out: [u8],
  block: ProofOnly<List<u16>>,
  start: ProofOnly<Size>,
) {
  spec end = start + length_of(block)
  proved require @plan(i).is_for(block, start) and end / 8 + 16 <= out.size
  proved require at == start / 8 and every j in start % 8..64 { not has_bit(tail, j) }
  claim every position in 0..start {
    pending_bit(out, end / 8, @tails[i], position) == pending_bit(old out, at, tail, position)
  }

  claim is_pending(out, end / 8, @tails[i], block, start)
  claim never panics

  proof rice_format.starts_rise(block, 16, 32)
  store_word(edit out, at, tail | @early[i])
  store_word(edit out, Int(@late_starts[i]), @late[i])
  planes_at = Int(@plane_starts[i])
  prove not is_usual(block) or every position in start..8 * planes_at {
    bit_at(out, position) == block_bit(block, position - start)
  }

  // The further one goes first, so that one bounds check covers both.
  store_word(edit out, planes_at + 8, @high_planes[i])
  store_word(edit out, planes_at, @low_planes[i])
}

// Writes a block again, and keeps the ones around it.
inline fn Writer.rewrite(self, i: BlockIndex, batch_start: Size, edit out: [u8]) {
  spec from = batch_start + offset_of(@numbers, i)
  spec to = batch_start + offset_of(@numbers, i + 1)
  proved require @is_planned(i, batch_start) and (i == 0 or @is_planned(i - 1, batch_start))
  proved require to / 8 + 8 <= out.size
  claim @is_in(out, i, batch_start)
  claim every position in 0..8 * out.size {
    from <= position < to or bit_at(out, position) == bit_at(old out, position)
  }

  claim never panics

  end = Int(@stores.ends[i])
  prove end == to
  after = (out.load_le64(end / 8) >> (end % 8)) <<% (end % 8)
  proof bit_order.loaded_bits(out, end / 8)
  proof low_bits_are_dropped(out.load_le64(end / 8), end % 8)
  block = row_at(@numbers, i * block_size)
  prove block == block_of(@numbers, i)
  _ = rice.put_block(block, edit out, if i == 0 { batch_start } else { Int(@stores.ends[i - 1]) })
  last_byte = u64(out[end / 8])
  prove every j in 0..8 { has_bit(last_byte, j) == bit_at(out, 8 * (end / 8) + j) }
  store_word(edit out, end / 8, after | last_byte)
}
