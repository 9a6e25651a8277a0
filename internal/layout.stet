// How a table's cells are laid out, and the code that a layout gives each reading. companding.stet
// explains the terms. The builder, the rounder and the restorer are each proved against these
// rules.
part proofs/layout

import ./counts { dead }
import ./noise { Noise, Tolerance, is_within, within_widens }
import ./windows { middle_is_half, middle_of, nearest_window_fits, threshold }

// Some cells of one width in a row.
pub data Run { start: u16, width: u16, cells: Size, first_code: Size }

pub spec fn Run.end(self) -> Int { @start + @cells * @width }

// Whether the runs cover the range without a gap, from one cell of no width to another.
pub spec fn are_joined(runs: [Run], max_count: Int) -> Bool {
  runs.size >= 2
    and max_count < dead
    and runs[runs.size - 1].start == max_count
    and runs[runs.size - 1].width == 0
    and (every i in 1..runs.size - 1 { runs[i].width > 0 })
    and (every i in 0..runs.size { is_in_place(runs, i, max_count) })
}

// Whether a run's counts and codes start where the last run's end, and stay in range.
pub spec fn is_in_place(runs: [Run], i: Int, max_count: Int) -> Bool {
  run = runs.get(i) else return false
  follows = if i == 0 {
    run.start == 0 and run.first_code == 0 and run.width == 0
  } else {
    run.start == runs[i - 1].end() and run.first_code == runs[i - 1].first_code + runs[i - 1].cells
  }

  follows
    and run.cells >= 1
    and (run.width % 2 == 1 or run.cells == 1)
    and run.start + run.width <= run.end() <= max_count
    and i <= run.first_code
    and run.first_code + run.cells <= max_count + 2
}

// Whether each reading that can come back from a cell is allowed an error of half its width. The
// lowest such reading is just past the middle of the cell before.
pub spec fn are_narrow(runs: [Run], noise: Noise, tolerance: Tolerance) -> Bool {
  every i in 1..runs.size {
    is_within(noise, tolerance, runs[i].start - runs[i - 1].width / 2, runs[i].width / 2)
  }
}

// A run's readings are those above its first cell's middle, and up to that of the next run's. Past
// the last run, this is a number that no reading reaches.
pub spec fn first_reading_of(runs: [Run], i: Int) -> Int {
  if i <= 0 { return 0 }
  run = runs.get(i) else return 65_535
  run.start + middle_of(run.width) + 1
}

pub spec fn is_in_run(runs: [Run], i: Int, reading: Int) -> Bool {
  first_reading_of(runs, i) <= reading < first_reading_of(runs, i + 1)
}

pub spec fn Run.last_middle(self) -> Int { @end() - @width + middle_of(@width) }

pub spec fn Run.last_code(self) -> Int { @first_code + @cells - 1 }

// The code of one of this run's readings. It goes up by one at each threshold.
pub spec fn Run.code_for(self, next_width: u16, reading: Int, dither: u8) -> Int {
  opaque

  slot = 255 - dither
  below = @last_middle() - reading
  if below >= 0 {
    return @last_code() - (below + @width * slot / 256) / max(@width, 1)
  }

  is_past = reading > @end() - @width + threshold(@width, next_width, slot)
  if is_past { @last_code() + 1 } else { @last_code() }
}

// The count that one of this run's codes stands for.
pub spec fn Run.count_for(self, code: Int, dither: u8) -> Int {
  @start + (code - @first_code) * @width + @width * (255 - dither) / 256
}

pub spec fn Run.has_code(self, code: Int) -> Bool { @first_code <= code <= @last_code() }

// Whether a reading came back within the tolerance, and inside the range, so not as a marker.
pub spec fn is_faithful(
  noise: Noise,
  tolerance: Tolerance,
  max_count: Int,
  reading: Int,
  restored: Int,
) -> Bool {
  restored <= max_count and is_within(noise, tolerance, reading, restored - reading)
}
