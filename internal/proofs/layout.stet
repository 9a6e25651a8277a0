part of layout

// A reading's code is one of its own run's or the next's, and stands for a faithful count.
pub proof fn code_is_faithful(
  runs: [Run],
  noise: Noise,
  tolerance: Tolerance,
  max_count: Int,
  i: Int,
  reading: u16,
  dither: u8,
) {
  require are_joined(runs, max_count), are_narrow(runs, noise, tolerance)
  require 0 <= i < runs.size - 1, is_in_run(runs, i, reading)

  spec (run, next) = (runs[i], runs[i + 1])
  spec code = run.code_for(next.width, reading, dither)
  spec owner = if code <= run.last_code() { run } else { next }
  claim owner.has_code(code)
  claim is_faithful(noise, tolerance, max_count, reading, owner.count_for(code, dither))

  prove is_in_place(runs, i, max_count) and is_in_place(runs, i + 1, max_count)
  spec error = owner.count_for(code, dither) - reading
  if reading <= run.last_middle() {
    code_within_run_fits(run, next.width, reading, dither)
  } else {
    code_between_runs_fits(run, next, reading, dither)
  }

  if error.abs() > run.width / 2 {
    within_widens(noise, tolerance, next.start - run.width / 2, next.width / 2, reading, error)
  } else if i > 0 {
    within_widens(
      noise,
      tolerance,
      run.start - runs[i - 1].width / 2,
      run.width / 2,
      reading,
      error,
    )
  }
}

proof fn code_within_run_fits(run: Run, next_width: u16, reading: u16, dither: u8) {
  require run.cells >= 1, reading <= run.last_middle()
  require if run.width == 0 {
    reading == run.start
  } else {
    reading > run.start + middle_of(run.width)
  }

  spec code = run.code_for(next_width, reading, dither)
  claim run.has_code(code) and run.count_for(code, dither) <= run.end()
  claim (run.count_for(code, dither) - reading).abs() <= run.width / 2
}

proof fn code_between_runs_fits(run: Run, next: Run, reading: u16, dither: u8) {
  require next.start == run.end(), next.first_code == run.last_code() + 1
  require run.last_middle() < reading <= next.start + middle_of(next.width)

  spec code = run.code_for(next.width, reading, dither)
  spec count = if code <= run.last_code() {
    run.count_for(code, dither)
  } else {
    next.count_for(code, dither)
  }

  claim run.last_code() <= code <= next.first_code and count <= next.start + next.width
  claim (count - reading).abs() <= max(run.width, next.width) / 2

  nearest_window_fits(run.width, next.width, 255 - dither)
}

pub proof fn first_readings_rise(runs: [Run], max_count: Int, low: Int, high: Int) {
  require are_joined(runs, max_count), 0 <= low <= high
  decreases high
  claim first_reading_of(runs, low) <= first_reading_of(runs, high)

  if low < high { first_readings_rise(runs, max_count, low, high - 1) }
}

// Two cells in a row.
pub spec data Pair { start: Int, width: u16, next_width: u16 }

// The cells whose middles one of this run's readings is between.
pub spec fn Run.pair_around(self, next: Run, reading: u16) -> Pair {
  if reading > @last_middle() {
    return Pair { start: @end() - @width, width: @width, next_width: next.width }
  }

  cells_back = (@last_middle() - reading) / max(@width, 1) + 2
  Pair { start: @end() - cells_back * @width, width: @width, next_width: @width }
}

pub proof fn pair_is_narrow(
  runs: [Run],
  noise: Noise,
  tolerance: Tolerance,
  max_count: Int,
  i: Int,
  reading: u16,
) {
  require are_joined(runs, max_count), are_narrow(runs, noise, tolerance)
  require 0 <= i < runs.size - 1, is_in_run(runs, i, reading)

  spec (run, next) = (runs[i], runs[i + 1])
  spec pair = run.pair_around(next, reading)
  spec error = max(pair.width, pair.next_width) / 2
  claim windows.is_between_middles(pair.width, pair.next_width, reading - pair.start)
  claim is_within(noise, tolerance, reading, error)

  if error > run.width / 2 {
    within_widens(noise, tolerance, next.start - run.width / 2, error, reading, error)
  } else if i > 0 {
    within_widens(noise, tolerance, run.start - runs[i - 1].width / 2, error, reading, error)
  }
}

pub proof fn count_is_from_pair(runs: [Run], max_count: Int, i: Int, reading: u16, dither: u8) {
  require are_joined(runs, max_count), 0 <= i < runs.size - 1, is_in_run(runs, i, reading)

  spec (run, next, slot) = (runs[i], runs[i + 1], 255 - dither)
  spec pair = run.pair_around(next, reading)
  spec code = run.code_for(next.width, reading, dither)
  spec owner = if code <= run.last_code() { run } else { next }
  claim owner.count_for(code, dither)
    == pair.start + windows.count_from(pair.width, pair.next_width, reading - pair.start, slot)

  if reading <= run.last_middle() and run.width > 0 {
    spec (below, offset) = (run.last_middle() - reading, run.width * slot / 256)
    spec steps = below / run.width + Int(below % run.width + offset >= run.width)
    windows.equal_cells_have_even_thresholds(run.width, slot)
    prove (below + offset) / run.width == steps
  }
}
