// Works out readings' codes from a table's runs of cells, 32 readings at a time.
//
// For one dither, the code goes up by one at a threshold between each cell's middle and the next's.
// Within a run, thresholds are a width apart, so a division counts them. The one between two runs
// is estimated, and the few readings that are too near it to tell are worked out exactly.
import hint
import masks
import ./rows { Row, batch_rows, batch_size, look_up, row_at, row_size, times }
import ./windows { last_reading, middle_of, roughness, slots_per_cell }

// Rows are rounded a few at a time.
const strip_rows = 4
pub const strip_size = strip_rows * row_size
type Strip = [Row; strip_rows]

// Some cells of one width in a row.
pub data Run { start: u16, width: u16, cells: Size }

// A column of this many numbers fits in two vectors, so one instruction looks up a row in it.
const group_size = 64
type Column = [u16; group_size]

// A run's readings are those above its first cell's middle, and up to that of the next run's.
data Group {
  first_reading: u16 = 0,

  // The other runs' first readings, as a binary tree: n has the children 2n and 2n + 1, from 1.
  tree: Column = [u16.max_value(); group_size],
  widths: Column = [0; group_size],
  reciprocals: Column = [0; group_size],  // 65,535 over the width.
  last_codes: Column = [0; group_size],
  last_middles: Column = [0; group_size],

  // These two are in fractions of a count.
  next_widths: Column = [0; group_size],
  margins: Column = [0; group_size],  // The most that the estimated threshold can be off.
}

type FractionBits = Int where 0 <= it <= 8

pub type Rounder {
  groups: List<Group>,
  fraction_bits: FractionBits,  // As many as leave room for the widest cell in 16 bits.
}

pub fn Rounder.new(runs: [Run]) -> Rounder {
  widest = runs.max_by(run => run.width)?.width else 0
  fraction_bits = min(widest.leading_zeros(), 8)

  // No reading is above the middle of the last run, which has no width.
  var groups = List.filled((runs.size - 1).ceil_div(group_size), Group {}), codes = 0
  for i in 0..runs.size - 1 {
    (run, next_width) = (runs[i], runs[i + 1].width)
    edit group = groups[i / group_size]
    at = i % group_size
    middle = run.start + middle_of(run.width)
    if at > 0 {
      group.tree[(group_size + at) >> (at.trailing_zeros() + 1)] = u16(middle + 1)
    } else if i > 0 {
      group.first_reading = u16(middle + 1)
    }

    codes += run.cells
    group.widths[at] = run.width
    group.reciprocals[at] = u16.max_value() / max(run.width, 1)
    group.last_codes[at] = u16(codes - 1)
    group.last_middles[at] = u16(middle + (run.cells - 1) * run.width)
    group.next_widths[at] = next_width << fraction_bits

    // The estimate also loses up to 3 to rounding.
    group.margins[at] = u16((roughness(run.width, next_width) << fraction_bits).ceil_div(512) + 3)
  }

  Rounder { groups, fraction_bits }
}

// The reading has to be in the table's range.
pub fn Rounder.round(self, reading: u16, dither: u8) -> u16 {
  hint.no_inline()

  group = @groups.last_where(each => each.first_reading <= reading) else panic("one starts at 0")
  var node = 1
  while node < group_size { node = 2 * node + Int(reading >= group.tree[node]) }
  run = node - group_size

  width = group.widths[run]
  slot = slots_per_cell - 1 - dither
  above = Int(reading) - group.last_middles[run]
  if above > 0 {
    threshold =
      last_reading(width, group.next_widths[run] >> @fraction_bits, slot) - middle_of(width)
    return group.last_codes[run] + u16(above > threshold)
  }

  u16(group.last_codes[run] - (windows.count_at(width, slot) - above) / max(width, 1))
}

// Rounds each reading as `round` does.
pub inline fn Rounder.round_rows(self, readings: [u16], dithers: [u8], edit codes: [u16]) {
  require readings.size % strip_size == 0, readings.size <= batch_size
  require dithers.size == readings.size, codes.size == readings.size

  var highest = u16(0)
  if @groups.size > 1 {
    for reading in readings { highest = max(highest, reading) }
  }

  // A group gets wrong codes for the readings above its own, and the next group mends them.
  var runs = [[u16(0); row_size]; batch_rows], doubts = [u32(0); batch_rows], any_doubt = u32(0)
  row_count = readings.size / row_size
  for group in @groups {
    if group.first_reading > highest { break }

    for first in 0..row_count by strip_rows {
      var strip = [[u16(0); row_size]; strip_rows]
      for i in 0..strip_rows { strip[i] = row_at(readings, (first + i) * row_size) }
      found = group.find_runs(strip)
      for i in 0..strip_rows { runs[first + i] = found[i] }
    }

    for i in 0..row_count {
      row = row_at(readings, i * row_size)
      var slots = [u16(0); row_size]
      for k in 0..row_size { slots[k] = u16(~dithers[i * row_size + k]) << 8 }
      (found, doubt) = group.round_row(row, slots, runs[i], @fraction_bits)
      old_codes = row_at(codes, i * row_size)
      for k in 0..row_size {
        codes[i * row_size + k] = if row[k] >= group.first_reading {
          found[k]
        } else {
          old_codes[k]
        }
      }

      doubts[i] |= doubt
      any_doubt |= doubt
    }
  }

  if any_doubt != 0 {
    for i in 0..row_count {
      while doubts[i] != 0 {
        decreases doubts[i].count_ones()

        at = i * row_size + doubts[i].trailing_zeros()
        codes[at] = @round(readings[at], dithers[at])
        doubts[i] &= doubts[i] - 1
      }
    }
  }
}

// Returns the position of each reading's run. Each step of a search waits for the one before, so
// several rows take their steps in turn.
inline fn Group.find_runs(self, readings: Strip) -> Strip {
  var runs = [[u16(0); row_size]; strip_rows]
  for i in 0..strip_rows {
    for k in 0..row_size { runs[i][k] = u16(readings[i][k] >= @tree[1]) }
  }

  @descend<2>(readings, edit runs)
  @descend<4>(readings, edit runs)
  @descend<8>(readings, edit runs)
  @descend<16>(readings, edit runs)
  @descend<32>(readings, edit runs)
  runs
}

// Goes down from the level of the tree that has n nodes. Each position is below n.
inline fn Group.descend<n>(self, readings: Strip, edit positions: Strip) {
  var level = [u16(0); n]
  for node in 0..n { level[node] = @tree[n + node] }
  for i in 0..strip_rows {
    for k in 0..row_size {
      left = positions[i][k] +% positions[i][k]
      is_right = readings[i][k] >= level[Int(positions[i][k]) & (n - 1)]
      positions[i][k] = if is_right { left +% 1 } else { left }
    }
  }
}

// Each slot is times 256. Returns the codes, and a mask of those that may be one off.
inline fn Group.round_row(
  self,
  readings: Row,
  slots: Row,
  runs: Row,
  fraction_bits: FractionBits,
) -> (Row, u32) {
  widths = look_up(@widths, runs)
  reciprocals = look_up(@reciprocals, runs)
  last_codes = look_up(@last_codes, runs)
  middles = look_up(@last_middles, runs)
  next_widths = look_up(@next_widths, runs)
  margins = look_up(@margins, runs)

  var codes = [u16(0); row_size], distances = [u16(0); row_size]
  for k in 0..row_size {
    below = middles[k].saturating_sub(readings[k]) +% times(widths[k], slots[k])
    cells = times(below, reciprocals[k])
    code = last_codes[k] -% cells
    codes[k] = if below -% cells *% widths[k] > widths[k] -% 1 { code -% 1 } else { code }
  }

  for k in 0..row_size {
    curve = times(slots[k], slots[k] >> 1)
    threshold =
      times(widths[k] <<% fraction_bits, slots[k] -% curve) +% times(next_widths[k], curve)
    above = readings[k].saturating_sub(middles[k]) <<% fraction_bits
    codes[k] = if above > threshold { codes[k] +% 1 } else { codes[k] }
    distances[k] = above -% threshold +% margins[k]
  }

  (
    codes,
    masks.bitmask_x32(k => (readings[k] > middles[k]) & (distances[k] <= margins[k] +% margins[k])),
  )
}
