// A row is 32 numbers that the hot loops treat as one vector.

pub const row_size = 32
pub type Row = [u16; row_size]

// Lines are worked on in batches of this many rows, a step at a time. A batch stays in the fastest
// cache, and each step is a short loop whose passes the processor can overlap.
pub const batch_rows = 32
pub const batch_size = batch_rows * row_size

pub inline fn row_at(numbers: [u16], start: Size) -> Row {
  require start + row_size <= numbers.size
  claim every k in 0..row_size { result[k] == numbers[start + k] }

  var row = [u16(0); row_size]
  for k in 0..row_size { row[k] = numbers[start + k] }
  row
}

// Like row_at, with zeros for what's past the end.
pub inline fn padded_at(numbers: [u16], start: Size) -> Row {
  require start <= numbers.size
  claim every k in 0..row_size { result[k] == (numbers.get(start + k) else 0) }

  if start + row_size <= numbers.size { return row_at(numbers, start) }
  var row = [u16(0); row_size]
  for k, number in numbers[start..] { row[k] = number }
  row
}

// Multiplies by a fraction of 65,536, and rounds down.
pub inline fn times(number: u16, fraction: u16) -> u16 {
  claim result <= number by bits
  claim result == number * fraction / 65_536

  u16((u32(number) * fraction) >> 16)
}

// Turns a row of wrapped differences into the numbers that they lead to. Each lane of `last` holds
// the number before the row, and is left holding its last.
pub inline fn accumulate(edit row: [u16], edit last: Row) {
  require row.size == row_size
  proved require every k in 0..row_size { last[k] == last[0] }
  claim row[0] == (old last)[0] +% (old row)[0]
  claim every k in 1..row_size { row[k] == row[k - 1] +% (old row)[k] }
  claim every k in 0..row_size { last[k] == row[row_size - 1] }

  in_twos = plus_earlier(row_at(row, 0), 1, proof_only(row))
  in_fours = plus_earlier(in_twos, 2, proof_only(row))
  in_eights = plus_earlier(in_fours, 4, proof_only(row))
  in_halves = plus_earlier(in_eights, 8, proof_only(row))
  sums = plus_earlier(in_halves, 16, proof_only(row))
  for k in 0..row_size { row[k] = sums[k] +% last[k] }
  for k in 0..row_size { last[k] +%= sums[row_size - 1] }
}

spec fn total_before(numbers: [u16], end: Int) -> Int {
  if end <= 0 {
    0
  } else {
    total_before(numbers, end - 1) + (numbers.get(end - 1) else 0)
  }
}

// Whether each lane has the wrapped total of this many numbers, up to its own.
spec fn are_sums(row: Row, numbers: [u16], count: Int) -> Bool {
  every k in 0..row_size {
    row[k]
      == (total_before(numbers, k + 1) - total_before(numbers, k + 1 - count)).floor_mod(65_536)
  }
}

inline fn plus_earlier(row: Row, distance: Size, numbers: ProofOnly<List<u16>>) -> Row {
  proved require are_sums(row, numbers, distance)
  claim are_sums(result, numbers, 2 * distance)

  var earlier = [u16(0); row_size], sums = [u16(0); row_size]
  for k in 0..row_size {
    earlier[k] = if k >= distance { row[k - distance] } else { 0 }
  }

  for k in 0..row_size { sums[k] = row[k] +% earlier[k] }
  sums
}

// Looks up each position, modulo n, which is a power of two. With AVX-512, that's one instruction
// for up to 64 numbers.
pub inline fn look_up<n>(numbers: [u16], positions: Row) -> Row {
  require numbers.size == n
  claim every k in 0..row_size { result[k] == numbers[Int(positions[k]) & (n - 1)] }

  var items = [u16(0); n], found = [u16(0); row_size]
  for i in 0..n { items[i] = numbers[i] }
  for k in 0..row_size { found[k] = items[Int(positions[k]) & (n - 1)] }
  found
}

// Returns the lowest and highest of some whole rows of numbers.
pub inline fn range_of(numbers: [u16]) -> (u16, u16) {
  require numbers.size % row_size == 0
  claim every i in 0..numbers.size { result.0 <= numbers[i] <= result.1 }

  var lows = [u16.max_value(); row_size], highs = [u16(0); row_size]
  for at in 0..numbers.size by row_size {
    invariant every i in 0..at { lows[i % row_size] <= numbers[i] <= highs[i % row_size] }

    for k in 0..row_size { lows[k] = min(lows[k], numbers[at + k]) }
    for k in 0..row_size { highs[k] = max(highs[k], numbers[at + k]) }
  }

  var lowest = u16.max_value(), highest = u16(0)
  for k in 0..row_size { lowest = min(lowest, lows[k]) }
  for k in 0..row_size { highest = max(highest, highs[k]) }
  (lowest, highest)
}

// Returns a row's first numbers, and zeros for the rest.
pub inline fn first_of(row: Row, count: Size) -> Row {
  claim every k in 0..row_size {
    result[k] == if k < count { row[k] } else { 0 }
  }

  kept = u16(min(count, row_size))
  var first = [u16(0); row_size]
  for k in 0..row_size {
    first[k] = if u16(k) < kept { row[k] } else { 0 }
  }

  first
}

// Starts to fetch these from memory, all at once. A row is one line of the cache.
pub inline fn prefetch_all(numbers: [u16]) {
  for at in 0..numbers.size by row_size { numbers.prefetch(at) }
}
