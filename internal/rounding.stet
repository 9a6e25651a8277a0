// Works out readings' codes from a table's runs of cells, 32 readings at a time.
//
// For one dither, the code goes up by one at a threshold between each cell's middle and the next's.
// Within a run, thresholds are a width apart, so a division counts them. The one between two runs
// is estimated, and the few readings that are too near it to tell are worked out exactly.

part proofs/rounding

import masks
import ./layout { Run, are_joined, first_reading_of, first_readings_rise, is_in_place, is_in_run }
import ./rows { Row, look_up, row_at, row_size, times }
import ./windows { count_at, last_reading, middle_of, roughness, slots_per_cell }

// Rows are rounded a few at a time.
const strip_rows = 4
pub const strip_size = strip_rows * row_size
type Strip = [Row; strip_rows]

// The runs to search are chosen for this many rows at a time.
const span_rows = 16
const span_size = span_rows * row_size

// What's stored for each run. A run's readings are those above its first cell's middle, and up to
// that of the next run's.
type Column =
  | width
  | reciprocal  // 65,535 over the width.
  | last_code
  | last_middle
  | fine_width  // In fractions of a count.
  | margin      // The most that the estimated threshold can be off, in those fractions.
  | first_reading

const column_count = Column.all.size

// This column is the last, so a search of it can run on into the numbers that follow the columns.
const first_reading_column = Int(Column.first_reading)

// This many numbers of a column fit in two vectors, so one instruction looks up a row in them.
const max_runs_at_once = 64

type FractionBits = Int where 0 <= it <= 8

pub type Rounder {
  run_count: Size,

  // One column after another. The last is followed by numbers that no reading reaches.
  columns: List<u16>,
  fraction_bits: FractionBits,  // As many as leave room for the widest cell in 16 bits.
  pub readonly runs: ProofOnly<List<Run>>,
  pub readonly max_count: ProofOnly<Int>,
}
  claim @run_count == @runs.size and are_joined(@runs, @max_count)
  claim @columns.size == column_count * @run_count + max_runs_at_once
  claim every i in 0..@run_count { has_entry(@columns, @runs, i, @fraction_bits) }
  claim every i in 0..@run_count + max_runs_at_once {
    @columns[first_reading_column * @run_count + i] == first_reading_of(@runs, i)
  }

pub fn Rounder.new(runs: [Run]) -> Rounder {
  proved require runs.size > 0 and are_joined(runs, runs[runs.size - 1].start)
  spec max_count = runs[runs.size - 1].start
  claim result.runs == runs and result.max_count == max_count
  claim never panics

  widest = runs.max_by(run => run.width)?.width else 0
  fraction_bits = min(widest.leading_zeros(), 8)

  // The last run has no width and no readings. It's only there to follow the one before.
  run_count = runs.size
  var columns = List.filled(column_count * run_count + max_runs_at_once, u16.max_value())
  for i in 0..run_count {
    invariant every done in 0..i { has_entry(columns, runs, done, fraction_bits) }
    invariant every done in 0..i {
      columns[first_reading_column * run_count + done] == first_reading_of(runs, done)
    }

    invariant every at in column_count * run_count..columns.size { columns[at] == 65_535 }

    (run, next_width) = (runs[i], runs.get(i + 1)?.width else 0)
    prove is_in_place(runs, i, max_count) and run.width <= widest and next_width <= widest
    proof fine_width_fits(run.width, widest)
    proof windows.middle_is_half(run.width)
    middle = run.start + middle_of(run.width)

    // The estimate also loses up to 3 to rounding.
    margin = (roughness(run.width, next_width) << fraction_bits).ceil_div(512) + 3
    columns[place(:width, i, run_count)] = run.width
    columns[place(:reciprocal, i, run_count)] = u16.max_value() / max(run.width, 1)
    columns[place(:last_code, i, run_count)] = u16(run.first_code + run.cells - 1)
    columns[place(:last_middle, i, run_count)] = u16(middle + (run.cells - 1) * run.width)
    columns[place(:fine_width, i, run_count)] = run.width << fraction_bits
    columns[place(:margin, i, run_count)] = u16(margin)
    columns[place(:first_reading, i, run_count)] = if i == 0 { 0 } else { u16(middle + 1) }
  }

  Rounder {
    run_count,
    columns,
    fraction_bits,
    runs: proof_only(runs),
    max_count: proof_only(max_count),
  }
}

inline fn place(column: Column, run: Size, run_count: Size) -> Size {
  Int(column) * run_count + run
}

inline fn Rounder.get(self, column: Column, run: Size) -> u16 {
  @columns[place(column, run, @run_count)]
}

// Returns n runs' part of a column. Past the last run, it has numbers that are never looked up.
inline fn Rounder.part<n>(self, column: Column, first_run: Size) -> [u16; n] {
  proved require first_run <= @run_count
  claim every i in 0..n {
    result[i] == @columns[Int(column) * @run_count + first_run + i]
  }

  start = place(column, first_run, @run_count)
  numbers = @columns[start..start + n]
  var part = [u16(0); n]
  for i in 0..n { part[i] = numbers[i] }
  part
}

inline fn Rounder.run_of(self, reading: u16) -> Size {
  proved require reading <= @max_count
  claim result == @run_with(reading)

  spec run = @run_with(reading)
  proof run_splits_first_readings(self, reading)
  var count = 0
  for first_run in 0..@run_count by row_size {
    invariant count == min(first_run, run + 1)

    first_readings = @part<row_size>(:first_reading, first_run)
    reached = masks.bitmask_x32(k => first_readings[k] <= reading)
    proof count_of_low_bits(reached, min(max(run + 1 - first_run, 0), 32))
    count += reached.count_ones()
  }

  count - 1
}

// Starts to fetch the table from memory, since a line will soon need most of it.
pub fn Rounder.prefetch(self) { rows.prefetch_all(@columns) }

pub simd fn Rounder.round(self, reading: u16, dither: u8) -> u16 {
  proved require reading <= @max_count
  claim result == @code_of(reading, dither)
  claim never panics

  run = @run_of(reading)
  proof code_is_in_range(self, reading, dither)
  (width, last_code) = (@get(:width, run), @get(:last_code, run))
  slot = slots_per_cell - 1 - dither
  above = Int(reading) - @get(:last_middle, run)
  prove @code_of(reading, dither) == @runs[run].code_for(@runs[run + 1].width, reading, dither)
  if above > 0 {
    next_width = @get(:width, run + 1)
    return last_code + u16(above > last_reading(width, next_width, slot) - middle_of(width))
  }

  u16(last_code - (count_at(width, slot) - above) / max(width, 1))
}

// Rounds each reading as `round` does.
pub inline fn Rounder.round_rows(self, readings: [u16], dithers: [u8], edit codes: [u16]) {
  require readings.size % strip_size == 0
  require dithers.size == readings.size, codes.size == readings.size
  proved require every i in 0..readings.size { readings[i] <= @max_count }
  claim every i in 0..readings.size { codes[i] == @code_of(readings[i], dithers[i]) }
  claim never panics

  for start in 0..readings.size by span_size {
    end = min(start + span_size, readings.size)
    @round_span(readings[start..end], dithers[start..end], edit codes[start..end])
  }
}

inline fn Rounder.round_span(self, readings: [u16], dithers: [u8], edit codes: [u16]) {
  require readings.size % strip_size == 0, readings.size <= span_size
  require dithers.size == readings.size, codes.size == readings.size
  proved require readings.size > 0 and every i in 0..readings.size { readings[i] <= @max_count }
  claim every i in 0..readings.size { codes[i] == @code_of(readings[i], dithers[i]) }
  claim never panics

  // Fewer runs are quicker to search, and a span's readings are often close together.
  (lowest, highest) = rows.range_of(readings)
  prove lowest <= readings[0]
  first_run = @run_of(lowest)
  prove every i in 0..readings.size {
    first_run <= @run_with(readings[i])
      and every later in first_run..@run_count + max_runs_at_once {
        if highest < first_reading_of(@runs, later) { @run_with(readings[i]) < later }
      }
  } by {
    run_splits_first_readings(self, readings[i])
  }

  if highest < @get(:first_reading, first_run + 8) {
    @round_in<8>(first_run, readings, dithers, edit codes)
  } else if highest < @get(:first_reading, first_run + 32) {
    @round_in<32>(first_run, readings, dithers, edit codes)
  } else {
    @round_in<max_runs_at_once>(first_run, readings, dithers, edit codes)
    for later_run in first_run + max_runs_at_once..@run_count by max_runs_at_once {
      invariant every i in 0..readings.size {
        if @run_with(readings[i]) < later_run { codes[i] == @code_of(readings[i], dithers[i]) }
      }

      first_reading = @get(:first_reading, later_run)
      prove every i in 0..readings.size {
        (readings[i] >= first_reading) == (@run_with(readings[i]) >= later_run)
      } by {
        run_splits_first_readings(self, readings[i])
      }

      if highest < first_reading { break }

      var later_codes = [u16(0); span_size]
      @round_in<max_runs_at_once>(later_run, readings, dithers, edit later_codes[..readings.size])
      for i in 0..readings.size {
        codes[i] = if readings[i] >= first_reading { later_codes[i] } else { codes[i] }
      }
    }
  }
}

// Rounds the readings that are in these n runs. Any others get wrong codes.
simd fn Rounder.round_in<n>(
  self,
  first_run: Size,
  readings: [u16],
  dithers: [u8],
  edit codes: [u16],
) {
  require readings.size % strip_size == 0, readings.size <= span_size
  require dithers.size == readings.size, codes.size == readings.size
  proved require first_run < @run_count
  proved require every i in 0..readings.size { readings[i] <= @max_count }
  claim every i in 0..readings.size {
    @is_right_in(first_run, n, readings[i], dithers[i], codes[i])
  }

  claim never panics

  // The codes hold each reading's run at first.
  first_readings = @part<n>(:first_reading, first_run)
  prove every i in 0..n { first_readings[i] == first_reading_of(@runs, first_run + i) }
  for at in 0..readings.size by strip_size {
    invariant every j in 0..at { is_found(first_readings, 1, readings[j], codes[j]) }

    find_runs<n>(first_readings, readings[at..at + strip_size], edit codes[at..at + strip_size])
  }

  prove every j in 0..readings.size { codes[j] == @place_in(first_run, n, readings[j]) } by {
    prove is_found(first_readings, 1, readings[j], codes[j])
    run_splits_first_readings(self, readings[j])
  }

  (widths, reciprocals) = (@part<n>(:width, first_run), @part<n>(:reciprocal, first_run))
  (last_codes, middles) = (@part<n>(:last_code, first_run), @part<n>(:last_middle, first_run))
  fine_widths = @part<n>(:fine_width, first_run)
  (next_widths, margins) = (@part<n>(:fine_width, first_run + 1), @part<n>(:margin, first_run))
  var doubts = [u32(0); span_rows]
  for i in 0..readings.size / row_size {
    invariant every j in i * row_size..readings.size {
      codes[j] == @place_in(first_run, n, readings[j])
    }

    invariant every j in 0..i * row_size {
      has_bit(doubts[j / row_size], j % row_size)
        or @is_right_in(first_run, n, readings[j], dithers[j], codes[j])
    }

    at = i * row_size
    runs = row_at(codes, at)
    cells = Cells {
      widths: look_up<n>(widths, runs),
      reciprocals: look_up<n>(reciprocals, runs),
      last_codes: look_up<n>(last_codes, runs),
      middles: look_up<n>(middles, runs),
      fine_widths: look_up<n>(fine_widths, runs),
      next_widths: look_up<n>(next_widths, runs),
      margins: look_up<n>(margins, runs),
    }

    prove every k in 0..row_size {
      runs[k] < n and cells.entry(k) == @entry(first_run + runs[k])
    }

    prove every k in 0..row_size { cells.entry(k).can_divide() } by {
      prove runs[k] == @place_in(first_run, n, readings[at + k])
      entry_is_right(self, first_run + runs[k])
    }

    doubts[i] = cells.round(
      row_at(readings, at),
      dithers[at..at + row_size],
      @fraction_bits,
      edit codes[at..at + row_size],
    )

    prove every j in at..at + row_size {
      has_bit(doubts[i], j - at) or @is_right_in(first_run, n, readings[j], dithers[j], codes[j])
    } by {
      sure_guess_is_right(self, readings[j], dithers[j])
    }
  }

  if masks.bitmask_x16(i => doubts[i] != 0) == 0 { return }
  for i, row_doubts in doubts {
    invariant every j in 0..readings.size {
      (j >= i * row_size and has_bit(doubts[j / row_size], j % row_size))
        or @is_right_in(first_run, n, readings[j], dithers[j], codes[j])
    }

    @settle(row_doubts, i * row_size, readings, dithers, edit codes)
  }
}

// Works out the doubtful codes of the row at `start` exactly.
inline fn Rounder.settle(
  self,
  doubts: u32,
  start: Size,
  readings: [u16],
  dithers: [u8],
  edit codes: [u16],
) {
  proved require dithers.size == readings.size and codes.size == readings.size
  proved require doubts == 0 or start + row_size <= readings.size
  proved require every i in 0..readings.size { readings[i] <= @max_count }
  claim every j in 0..readings.size {
    codes[j]
      == if has_bit(doubts, j - start) { @code_of(readings[j], dithers[j]) } else { (old codes)[j] }
  }

  claim never panics

  var left = doubts
  for done in 0..doubts.count_ones() {
    invariant left.count_ones() == doubts.count_ones() - done
    invariant every k in 0..64 {
      if has_bit(left, k) { has_bit(doubts, k) }
    }

    invariant every j in 0..readings.size {
      is_settled = has_bit(doubts, j - start) and not has_bit(left, j - start)
      codes[j] == if is_settled { @code_of(readings[j], dithers[j]) } else { (old codes)[j] }
    }

    proof lowest_bit_is_cleared(left)
    at = start + left.trailing_zeros()
    codes[at] = @round(readings[at], dithers[at])
    left &= left - 1
  }

  prove left == 0
}

// Finds each reading's run by binary search. Each step waits for the one before, so the rows of a
// strip take their steps in turn.
inline fn find_runs<n>(first_readings: [u16; n], readings: [u16], edit runs: [u16]) {
  require readings.size == strip_size, runs.size == strip_size
  claim every j in 0..strip_size { is_found(first_readings, 1, readings[j], runs[j]) }
  claim never panics

  var strip = [[u16(0); row_size]; strip_rows], found = [[u16(0); row_size]; strip_rows]
  for i in 0..strip_rows {
    invariant every row in 0..i {
      every k in 0..row_size {
        strip[row][k] == readings[row * row_size + k]
          and is_found(first_readings, n / 2, strip[row][k], found[row][k])
      }
    }

    strip[i] = row_at(readings, i * row_size)
    for k in 0..row_size { found[i][k] = u16(strip[i][k] >= first_readings[n / 2]) }
  }

  halve<n, 2>(first_readings, strip, edit found)
  halve<n, 4>(first_readings, strip, edit found)
  if n > 8 { halve<n, 8>(first_readings, strip, edit found) }
  if n > 16 { halve<n, 16>(first_readings, strip, edit found) }
  if n > 32 { halve<n, 32>(first_readings, strip, edit found) }
  for i in 0..strip_rows {
    for k in 0..row_size { runs[i * row_size + k] = found[i][k] }
  }
}

// Goes from which of this many parts of the runs each reading is in, to which of twice as many.
inline fn halve<n, parts>(first_readings: [u16; n], readings: Strip, edit found: Strip) {
  proved require parts < n and are_found(first_readings, n / parts, readings, found)
  claim are_found(first_readings, n / (2 * parts), readings, found)
  claim never panics

  var middles = [u16(0); parts]
  for part in 0..parts {
    middles[part] = first_readings[(2 * part + 1) * n / (2 * parts)]
  }

  for i in 0..strip_rows {
    limits = look_up<parts>(middles, found[i])
    for k in 0..row_size {
      invariant every row in 0..strip_rows {
        every lane in 0..row_size {
          if row < i or (row == i and lane < k) {
            is_found(first_readings, n / (2 * parts), readings[row][lane], found[row][lane])
          } else {
            found[row][lane] == (old found)[row][lane]
          }
        }
      }

      lower = 2 * found[i][k]
      found[i][k] = if readings[i][k] >= limits[k] { lower + 1 } else { lower }
    }
  }
}

// The columns of each reading's run.
data Cells {
  widths: Row,
  reciprocals: Row,
  last_codes: Row,
  middles: Row,
  fine_widths: Row,
  next_widths: Row,  // In fractions of a count too.
  margins: Row,
}

// Returns a mask of the codes that may be one off. The arithmetic wraps for a width of 0, and for
// a reading that's outside the runs that were searched, whose code isn't used.
inline fn Cells.round(
  self,
  readings: Row,
  dithers: [u8],
  fraction_bits: FractionBits,
  edit codes: [u16],
) -> u32 {
  require dithers.size == row_size, codes.size == row_size
  proved require every k in 0..row_size { @entry(k).can_divide() }
  claim every k in 0..row_size {
    codes[k] == @entry(k).guess(readings[k], dithers[k], fraction_bits)
  }

  claim every k in 0..row_size {
    has_bit(result, k) == @entry(k).is_doubtful(readings[k], dithers[k], fraction_bits)
  }

  claim never panics

  // Count the thresholds from the reading up to the run's last middle. Multiplying by the
  // reciprocal may give one too few.
  var slots = [u16(0); row_size], found = [u16(0); row_size]
  for k in 0..row_size { slots[k] = u16(~dithers[k]) << 8 }
  prove every k in 0..row_size { slots[k] == 256 * (255 - dithers[k]) }
  for k in 0..row_size {
    invariant every j in 0..k { found[j] == @entry(j).code_below(readings[j], dithers[j]) }

    below = @middles[k].saturating_sub(readings[k]) +% times(@widths[k], slots[k])
    count = times(below, @reciprocals[k])
    proof quotient_is_not_high(below, @widths[k], @reciprocals[k])
    code = @last_codes[k] -% count
    found[k] = if below - count * @widths[k] > @widths[k] -% 1 { code -% 1 } else { code }
  }

  // Estimate the threshold past that middle, by the formula at windows.roughness.
  var distances = [u16(0); row_size]
  for k in 0..row_size {
    invariant every j in 0..k {
      codes[j] == @entry(j).guess(readings[j], dithers[j], fraction_bits)
        and distances[j] == @entry(j).lead(readings[j], dithers[j], fraction_bits).abs()
    }

    curve = times(slots[k], slots[k] >> 1)
    threshold = times(@fine_widths[k], slots[k] - curve) + times(@next_widths[k], curve)
    above = readings[k].saturating_sub(@middles[k]) <<% fraction_bits
    codes[k] = if above > threshold { found[k] +% 1 } else { found[k] }
    distances[k] = max(above, threshold) - min(above, threshold)
  }

  masks.bitmask_x32(k => (readings[k] > @middles[k]) & (distances[k] <= @margins[k]))
}
