part of companding

// Whether the runs cover the range up to `end`, and have no more cells than counts, but for the
// first.
spec fn are_begun(runs: [Run], end: Int, max_count: Int) -> Bool {
  last = runs.last() else return false
  last.end() == end
    and last.last_code() <= end
    and (every i in 1..runs.size { runs[i].width > 0 })
    and (every i in 0..runs.size { is_in_place(runs, i, max_count) })
}

// Whether these are the starts of the runs' cells, or else no starts are needed.
spec fn are_starts_of(starts: [u16], runs: [Run]) -> Bool {
  every i in 0..runs.size {
    if starts.is_empty() {
      is_lossless(runs[i])
    } else {
      has_starts_of(starts, runs[i], runs[i].cells)
    }
  }
}

spec fn is_lossless(run: Run) -> Bool { run.width <= 1 and run.start == max(run.first_code - 1, 0) }

spec fn has_starts_of(starts: [u16], run: Run, cells: Int) -> Bool {
  run.first_code + cells <= starts.size and every code in run.first_code..run.first_code + cells {
    starts[code] == run.start + (code - run.first_code) * run.width
  }
}
