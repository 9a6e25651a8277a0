part of companding

// Whether the runs cover the range up to `end`, and have no more cells than counts, but for the
// first.
spec fn are_begun(runs: [Run], end: Int, max_count: Int) -> Bool {
  last = runs.last() else return false
  last.end() == end
    and last.last_code() <= end
    and (every i in 1..runs.size { runs[i].width > 0 })
    and (every i in 0..runs.size { is_in_place(runs, i, max_count) })
}

// Whether these are the starts of the runs' cells, or else no starts are needed.
spec fn are_starts_of(starts: [u16], runs: [Run]) -> Bool {
  every i in 0..runs.size {
    if starts.is_empty() {
      is_lossless(runs[i])
    } else {
      has_starts_of(starts, runs[i], runs[i].cells)
    }
  }
}

spec fn is_lossless(run: Run) -> Bool { run.width <= 1 and run.start == max(run.first_code - 1, 0) }

spec fn has_starts_of(starts: [u16], run: Run, cells: Int) -> Bool {
  run.first_code + cells <= starts.size and every code in run.first_code..run.first_code + cells {
    starts[code] == run.start + (code - run.first_code) * run.width
  }
}

proof fn count_is_of_run(rounding: Table, i: Int, code: Int, dither: u8) {
  require 0 <= i < rounding.rounder.runs.size, rounding.rounder.runs[i].has_code(code)

  spec (runs, starts) = (rounding.rounder.runs, rounding.starts)
  claim code < rounding.code_count()
  claim rounding.count_of(code, dither) == runs[i].count_for(code, dither)

  spec run = runs[i]
  prove every later in i..runs.size { run.last_code() <= runs[later].last_code() } by {
    prove is_in_place(runs, later, rounding.max_count)
  }

  if starts.is_empty() {} else {
    prove has_starts_of(starts, run, run.cells)
    if i + 1 < runs.size { prove is_in_place(runs, i + 1, rounding.max_count) }

    prove starts[code + 1] == starts[code] + run.width
  }
}

// Even a forged code can't stand for a marker.
pub proof fn count_is_in_range(rounding: Table, code: Int, dither: u8) {
  require 0 <= code < rounding.code_count()
  claim 0 <= rounding.count_of(code, dither) <= rounding.max_count

  spec (runs, starts) = (rounding.rounder.runs, rounding.starts)
  if not starts.is_empty() {
    prove every later in code + 1..=rounding.code_count() { starts[code + 1] <= starts[later] }
  }
}

proof fn errors_are_those_of_pair(rounding: Table, reading: u16, slots: Int) {
  require reading <= rounding.max_count, 0 <= slots <= 256

  spec (runs, i) = (rounding.rounder.runs, rounding.rounder.run_with(reading))
  spec pair = runs[i].pair_around(runs[i + 1], reading)
  claim rounding.total_error(reading, slots)
    == windows.total_error(pair.width, pair.next_width, reading - pair.start, slots)

  if slots > 0 {
    spec dither = u8(256 - slots)
    spec code = rounding.rounder.code_of(reading, dither)
    errors_are_those_of_pair(rounding, reading, slots - 1)
    layout.code_is_faithful(
      runs, rounding.noise, rounding.tolerance, rounding.max_count, i, reading, dither,
    )
    layout.count_is_from_pair(runs, rounding.max_count, i, reading, dither)
    count_is_of_run(rounding, if code <= runs[i].last_code() { i } else { i + 1 }, code, dither)
  }
}
