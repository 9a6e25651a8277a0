// A companding table, which rounds a reading to a code, with dither, and restores it.
//
// The range of counts is cut into cells, one for each code. A cell is as wide as the noise allows,
// so widths grow with the square root of the signal. Each cell is cut into 256 slots, and a slot
// stands for the count that it falls on:
//
//   counts   40          43          46                  51
//   cells    |     7     |     8     |         9         |
//   slots          [ window of 43 ]
//
// Each reading has a window of 256 slots in a row. Adding a dither from 0 to 255 to the window's
// start, and dividing by 256, gives the code. Subtracting the dither from the end of that code's
// cell leads back to a slot in the window, and each dither leads to a different one. So a reading
// comes back as one of its window's counts, and on average as their mean. The window is chosen to
// keep every count within the allowed error, and the mean as near the reading as it can be.
//
// A window for every reading would be 64 KB a table, and an imager's tables would never be in the
// processor's cache. So a table only lists its runs of cells that have one width, and a code is
// worked out from those (rounding.stet).

part proofs/companding

import masks
import ./counts { Count }
import ./layout { Run, are_joined, are_narrow, is_faithful, is_in_place }
import ./noise { Noise, Tolerance, is_within, within_widens }
import ./rice { Malformed }
import ./rounding { Rounder }
import ./rows { row_at, row_size, times }
import ./windows

// One instruction looks up a row in this many cells.
const nearby = 64

pub type Table {
  pub readonly noise: Noise,
  pub readonly tolerance: Tolerance,
  pub readonly max_count: Count,
  pub readonly rounder: Rounder,
  cell_count: u16,

  // Where each code's cell starts, and then where the last one ends, for at least `nearby` cells.
  // It's empty if the table is lossless, when a code is just one more than its reading.
  starts: List<u16>,
} where starts.is_empty() or starts.size > max(cell_count, nearby), never_falls(starts)
  claim @rounder.max_count == @max_count and are_narrow(@rounder.runs, @noise, @tolerance)
  claim @cell_count == @rounder.runs[@rounder.runs.size - 1].first_code + 1
  claim are_starts_of(@starts, @rounder.runs)
  claim @starts.is_empty() or @starts[@cell_count] == @max_count

// Whatever the dither, a reading comes back within the tolerance, and never as a marker. The
// rounder claims to give `code_of`, and `restore` to give `count_of`.
pub proof fn round_trip_is_within(rounding: Table, reading: u16, dither: u8) {
  require reading <= rounding.max_count

  spec code = rounding.rounder.code_of(reading, dither)
  spec restored = rounding.count_of(code, dither)
  claim 0 <= code < rounding.code_count()
  claim is_faithful(rounding.noise, rounding.tolerance, rounding.max_count, reading, restored)

  spec (runs, i) = (rounding.rounder.runs, rounding.rounder.run_with(reading))
  layout.code_is_faithful(
    runs, rounding.noise, rounding.tolerance, rounding.max_count, i, reading, dither,
  )
  count_is_of_run(rounding, if code <= runs[i].last_code() { i } else { i + 1 }, code, dither)
}

// A reading's errors over all 256 dithers add up to no more than one allowed error, so its mean is
// 256 times as near as each result has to be.
pub proof fn average_is_kept(rounding: Table, reading: u16) {
  require reading <= rounding.max_count
  claim is_within(rounding.noise, rounding.tolerance, reading, rounding.total_error(reading, 256))

  spec (runs, i) = (rounding.rounder.runs, rounding.rounder.run_with(reading))
  spec pair = runs[i].pair_around(runs[i + 1], reading)
  layout.pair_is_narrow(runs, rounding.noise, rounding.tolerance, rounding.max_count, i, reading)
  errors_are_those_of_pair(rounding, reading, 256)
  windows.mean_is_near(pair.width, pair.next_width, reading - pair.start)
  spec allowed = max(pair.width, pair.next_width) / 2
  within_widens(
    rounding.noise,
    rounding.tolerance,
    reading,
    allowed,
    reading,
    rounding.total_error(reading, 256),
  )
}

// The total of a reading's errors with this many dithers, from the highest down.
pub spec fn Table.total_error(self, reading: u16, dithers: Int) -> Int {
  if not (0 < dithers <= 256) { return 0 }
  dither = u8(256 - dithers)
  @total_error(reading, dithers - 1)
    + @count_of(@rounder.code_of(reading, dither), dither)
    - reading
}

// The count that a code stands for.
pub spec fn Table.count_of(self, code: Int, dither: u8) -> Int {
  opaque

  if not (0 <= code < @starts.size - 1) { return max(code - 1, 0) }
  @starts[code] + (@starts[code + 1] - @starts[code]) * (255 - dither) / 256
}

inline fn never_falls(starts: [u16]) -> Bool {
  every i in 1..starts.size { starts[i - 1] <= starts[i] }
}

pub fn Table.new(noise: Noise, tolerance: Tolerance, max_count: Count) -> Table {
  claim result.noise == noise and result.tolerance == tolerance and result.max_count == max_count
  claim never panics

  runs = cut_cells(noise, tolerance, max_count)
  Table {
    noise,
    tolerance,
    max_count,
    rounder: Rounder(runs),
    cell_count: u16(runs[runs.size - 1].first_code + 1),
    starts: starts_of(runs),
  }
}

// A window spans about one cell's width, so a cell is no wider than the allowed range of any
// reading that can reach it. Those ranges only grow, so the lowest such reading decides.
//
// There's a cell of no width at each end. It lets a window shrink as it nears the end of the range,
// where it would otherwise be lopsided, and shift the average.
fn cut_cells(noise: Noise, tolerance: Tolerance, max_count: Count) -> List<Run> {
  claim are_joined(result, max_count) and are_narrow(result, noise, tolerance)
  claim never panics

  var runs: List<Run> = [Run { start: 0, width: 0, cells: 1, first_code: 0 }]
  var start = 0, error = noise.allowed_error(0, tolerance), done = -1
  spec var reach = 0
  while start + 2 * error + 1 <= max_count {
    decreases max_count - error
    invariant 0 <= start <= max_count and are_begun(runs, start, max_count)
    invariant reach == runs[runs.size - 1].width / 2 and reach <= error

    // The lowest reading that can come back from a cell, or the next one, is allowed half its
    // width.
    invariant are_narrow(runs, noise, tolerance)
    invariant is_within(noise, tolerance, start - reach, min(error, (max_count - start) / 2))
    invariant done < start - reach or start + 2 * error + 1 > max_count

    // The readings after `done` and up to `last` are allowed just this error. There may be none.
    last = noise.last_reading_allowed(error, tolerance)
    spec lowest = start - reach
    if last > done and last + error >= start {
      width = 2 * error + 1
      cells = (min(last + error, max_count - width) - start) / width + 1
      add_run(edit runs, start, width, cells, proof_only(max_count))
      start += cells * width
      spec reach = error
    }

    spec next_error = min(error + 1, (max_count - start) / 2)
    prove is_within(noise, tolerance, start - reach, next_error) by {
      if last < start - reach {
        within_widens(noise, tolerance, last + 1, error + 1, start - reach, next_error)
      } else {
        within_widens(noise, tolerance, lowest, error, start - reach, next_error)
      }
    }

    (error, done) = (error + 1, last)
  }

  if start < max_count {
    add_run(edit runs, start, max_count - start, 1, proof_only(max_count))
  }

  add_run(edit runs, max_count, 0, 1, proof_only(max_count))
  runs
}

inline fn add_run(
  edit runs: List<Run>,
  start: Size,
  width: Size,
  cells: Size,
  max_count: ProofOnly<Count>,
) {
  proved require are_begun(runs, start, max_count) and start + cells * width <= max_count
  proved require cells == 1 or (cells > 1 and width % 2 == 1)
  claim runs.size == old runs.size + 1 and runs[..runs.size - 1] == old runs
  claim runs[runs.size - 1].start == start and runs[runs.size - 1].width == width
  claim every i in 0..runs.size { is_in_place(runs, i, max_count) }
  claim width == 0 or are_begun(runs, start + cells * width, max_count)

  last = runs[runs.size - 1]
  runs.push(Run {
    start: u16(start),
    width: u16(width),
    cells,
    first_code: last.first_code + last.cells,
  })
}

fn starts_of(runs: [Run]) -> List<u16> {
  proved require runs.size > 0 and are_joined(runs, runs[runs.size - 1].start)
  spec last = runs[runs.size - 1]
  claim are_starts_of(result, runs) and never_falls(result)
  claim result.is_empty()
    or (result.size > max(last.first_code + 1, nearby)
      and result[last.first_code + 1] == last.start)
  claim never panics

  var starts = List<u16>()
  if runs.all(run => run.width <= 1) {
    prove every i in 0..runs.size {
      is_lossless(runs[i]) and (i == runs.size - 1 or runs[i].end() == runs[i].last_code())
    }

    return starts
  }

  starts.reserve_exact(max(runs[runs.size - 1].first_code + 1, nearby) + 1)
  for i, run in runs {
    invariant starts.size == if i == 0 { 0 } else { runs[i - 1].last_code() + 1 }
    invariant never_falls(starts)
      and (i == 0 or (starts.size > 0 and starts[starts.size - 1] <= runs[i - 1].end()))
    invariant every done in 0..i { has_starts_of(starts, runs[done], runs[done].cells) }

    prove is_in_place(runs, i, last.start)
    add_starts(edit starts, run)
  }

  prove has_starts_of(starts, last, last.cells)
  prove starts[last.first_code] == last.start
  starts.grow_to(max(starts.size, nearby) + 1, starts[starts.size - 1])
  starts
}

inline fn add_starts(edit starts: List<u16>, run: Run) {
  proved require starts.size == run.first_code and run.end() < 65_536 and run.cells > 0
  proved require never_falls(starts) and (starts.is_empty() or starts[starts.size - 1] <= run.start)
  claim starts.size == run.last_code() + 1 and starts[..run.first_code] == old starts
  claim has_starts_of(starts, run, run.cells)
  claim never_falls(starts) and starts[starts.size - 1] <= run.end()
  claim never panics

  for cell in 0..run.cells { starts.push(u16(run.start + cell * run.width)) }
}

pub fn Table.code_count(self) -> Size { @cell_count }

// Starts to fetch the cells from memory, unless there are too many for a line to need most of them.
pub fn Table.prefetch_cells(self) {
  if @starts.size <= 2048 { rows.prefetch_all(@starts) }
}

// Replaces a row's codes with their readings. It fails if one isn't a code of this table.
pub inline fn Table.restore(self, edit values: [u16], dithers: [u8]) fails Malformed {
  require values.size == row_size, dithers.size == row_size
  claim succeeds == every k in 0..row_size { (old values)[k] < @code_count() }
  claim if succeeds {
    every k in 0..row_size { values[k] == @count_of((old values)[k], dithers[k]) }
  }

  claim never panics

  if @starts.is_empty() {
    @check(values)
    for k in 0..row_size { values[k] = values[k].saturating_sub(1) }
    return
  }

  // Most rows' codes are near their middle one, and those cells fit in vectors.
  lowest = max(min(Int(values[row_size / 2]) - nearby / 2, @code_count() - nearby), 0)
  limit = min(@cell_count, nearby)
  var places = [u16(0); row_size], starts = [u16(0); row_size], ends = [u16(0); row_size]
  for k in 0..row_size { places[k] = values[k] -% u16(lowest) }
  if masks.bitmask_x32(k => places[k] >= limit) == 0 {
    starts = rows.look_up<nearby>(@starts[lowest..lowest + nearby], places)
    ends = rows.look_up<nearby>(@starts[lowest + 1..lowest + 1 + nearby], places)
  } else {
    @check(values)
    for k in 0..row_size { starts[k] = @starts[values[k]] }
    for k in 0..row_size { ends[k] = @starts[Int(values[k]) + 1] }
  }

  // This keeps an overflow check out of the loop.
  prove every k in 0..row_size { starts[k] <= ends[k] }
  for k in 0..row_size {
    values[k] = starts[k] + times(ends[k] - starts[k], u16(~dithers[k]) << 8)
  }
}

inline fn Table.check(self, codes: [u16]) fails Malformed {
  require codes.size == row_size
  claim if succeeds {
    every k in 0..row_size { codes[k] < @cell_count }
  }

  claim if fails {
    any k in 0..row_size { codes[k] >= @cell_count }
  }

  if masks.bitmask_x32(k => codes[k] >= @cell_count) != 0 { fail Malformed {} }
}
