// A companding table that stores every reading's window, and is proved to keep each reading within
// its tolerance. ../companding.stet explains the terms, and has to round and restore just as this.
import ../counts { Count, dead }
import ../noise { Noise, Tolerance, allowed_error_grows, is_within, smaller_error_is_within }

const slots_per_cell = 256

data Cell { start: u16, width: u16 } where Int(start) + width < dead

pub type Table {
  pub readonly noise: Noise,
  pub readonly tolerance: Tolerance,
  pub readonly max_count: Count,
  cells: List<Cell>,   // By code.
  windows: List<u32>,  // The first slot of each reading's window.
}
  claim @windows.size == @max_count + 1 and are_joined(@cells, @max_count)
  claim every reading in 0..@windows.size {
    window_fits(@cells, @windows[reading], reading, @noise.allowed_error(reading, @tolerance))
  }

pub fn Table.new(noise: Noise, tolerance: Tolerance, max_count: Count) -> Table {
  claim never panics
  claim result.noise == noise and result.tolerance == tolerance and result.max_count == max_count

  allowed = List.filled_by(max_count + 1, reading => noise.allowed_error(reading, tolerance))
  prove only_grows(allowed) by {
    prove every low in 0..allowed.size {
      every high in low..allowed.size { allowed[low] <= allowed[high] }
    } by {
      allowed_error_grows(noise, tolerance, low, high)
    }
  }

  cells = cut_cells(allowed)
  windows = place_windows(cells, allowed)
  Table { noise, tolerance, max_count, cells, windows }
}

pub fn Table.code_count(self) -> Size { @cells.size }

pub inline fn Table.round(self, reading: u16, dither: u8) -> u16 {
  require reading <= @max_count
  claim never panics

  u16((Int(@windows[reading]) + dither) / slots_per_cell)
}

pub inline fn Table.restore(self, code: u16, dither: u8) -> u16 {
  require code < @code_count()
  claim never panics

  u16(@cells[code].count_at(slots_per_cell - 1 - dither))
}

inline fn Cell.count_at(self, offset: Int) -> Int {
  Int(@start) + Int(@width) * offset / slots_per_cell
}

fn count_of(cells: [Cell], slot: Size) -> Int {
  require slot < cells.size * slots_per_cell
  claim result == slot_count(cells, slot)

  cells[slot / slots_per_cell].count_at(slot % slots_per_cell)
}

// A window spans about one cell's width, so a cell is no wider than the allowed range of any
// reading that can reach it. Those ranges only grow, so the lowest such reading decides.
//
// There's a cell of no width at each end. It lets a window shrink as it nears the end of the range,
// where it would otherwise be lopsided, and shift the average.
fn cut_cells(allowed: [Size]) -> List<Cell> {
  proved require 1 <= allowed.size <= dead and only_grows(allowed)
  claim are_joined(result, allowed.size - 1)
  claim every cell in result { is_narrow(cell, allowed) }

  max_count = allowed.size - 1
  var cells: List<Cell> = [Cell { start: 0, width: 0 }], start = 0, lowest = 0
  while start < max_count {
    decreases max_count - start
    invariant every cell in cells { is_narrow(cell, allowed) and cell.end() <= max_count }
    invariant every reading in 0..lowest { reading + allowed[reading] < start }

    while lowest + allowed[lowest] < start {
      invariant 0 <= lowest <= start
      invariant every reading in 0..lowest { reading + allowed[reading] < start }

      lowest += 1
    }

    width = min(2 * allowed[lowest] + 1, max_count - start)
    cells.push(Cell { start: u16(start), width: u16(width) })
    start += width
  }

  cells.push(Cell { start: u16(max_count), width: 0 })
  cells
}

// A window that slides up the slots, with the total of their counts.
data Window { first: Size = 0, total: Int = 0 }

// Slides one window up the table, since a higher reading never needs a lower one.
fn place_windows(cells: [Cell], allowed: [Size]) -> List<u32> {
  proved require 1 <= allowed.size <= dead and only_grows(allowed)
  proved require are_joined(cells, allowed.size - 1)
  proved require every cell in cells { is_narrow(cell, allowed) }
  claim result.size == allowed.size
  claim every reading in 0..result.size {
    window_fits(cells, result[reading], reading, allowed[reading])
  }

  last_start = (cells.size - 1) * slots_per_cell
  var windows = List<u32>(), window = Window {}
  for reading, error in allowed {
    // Each window that's been placed keeps all of its counts within its reading's allowed error.
    invariant every done in 0..reading { window_fits(cells, windows[done], done, allowed[done]) }
    invariant windows.size == reading and window.first <= last_start
    invariant window.total.abs() <= window.first * 65_536

    ideal_total = reading * slots_per_cell
    while window.first < last_start {
      invariant window.total.abs() <= window.first * 65_536
      invariant slot_count(cells, window.first + 255) <= reading + error

      leaving = count_of(cells, window.first)
      entering = count_of(cells, window.first + slots_per_cell)
      next_total = window.total + entering - leaving
      is_too_low = leaving < reading - error
      is_next_nearer = window.total + next_total < 2 * ideal_total
      if not (is_too_low or (is_next_nearer and entering <= reading + error)) { break }
      proof low_window_can_slide(cells, allowed, window.first, reading)
      window = Window { first: window.first + 1, total: next_total }
    }

    windows.push(u32(window.first))
  }

  windows
}

// The rest of this file is only for proofs.

// Whatever the dither, a reading comes back within the tolerance, and inside the table's range.
pub proof fn round_trip_is_within(rounding: Table, reading: u16, dither: u8) {
  require reading <= rounding.max_count

  spec code = rounding.round(reading, dither)
  claim code < rounding.code_count() and rounding.restore(code, dither) <= rounding.max_count
  claim is_within(
    rounding.noise,
    rounding.tolerance,
    reading,
    rounding.restore(code, dither) - reading,
  )

  spec first = Int(rounding.windows[reading])
  spec slot = Int(code) * 256 + 255 - dither
  counts_rise(rounding.cells, rounding.max_count, slot, first + 255)
  prove rounding.restore(code, dither) == slot_count(rounding.cells, slot)
  smaller_error_is_within(
    rounding.noise,
    rounding.tolerance,
    reading,
    rounding.restore(code, dither) - reading,
  )
}

spec fn Cell.end(self) -> Int { Int(@start) + @width }

spec fn slot_count(cells: [Cell], slot: Int) -> Int {
  cell = cells.get(slot / 256) else return 0
  Int(cell.start) + Int(cell.width) * (slot % 256) / 256
}

spec fn only_grows(allowed: [Size]) -> Bool {
  every low in 0..allowed.size {
    every high in low..allowed.size { allowed[low] <= allowed[high] }
  }
}

// Whether the cells cover the range without a gap, from one of no width to another.
spec fn are_joined(cells: [Cell], max_count: Int) -> Bool {
  2 <= cells.size <= max_count + 2
    and cells[0].end() == 0
    and cells[cells.size - 1].start == max_count
    and (every i in 1..cells.size { cells[i - 1].end() == cells[i].start })
    and (every cell in cells { cell.end() <= max_count })
}

// Whether a cell is no wider than the allowed range of any reading that can reach it.
spec fn is_narrow(cell: Cell, allowed: [Size]) -> Bool {
  every reading in 0..allowed.size {
    if reading + allowed[reading] >= cell.start { cell.width <= 2 * allowed[reading] + 1 }
  }
}

spec fn window_fits(cells: [Cell], first: Int, reading: Int, error: Int) -> Bool {
  first + 256 <= cells.size * 256
    and reading - error <= slot_count(cells, first)
    and slot_count(cells, first + 255) <= reading + error
}

proof fn counts_rise(cells: [Cell], max_count: Int, low: Int, high: Int) {
  require are_joined(cells, max_count), 0 <= low <= high < cells.size * 256, high <= low + 256
  claim slot_count(cells, low) <= slot_count(cells, high) <= max_count
}

// A window whose first count is too low has room to take in one more slot.
proof fn low_window_can_slide(cells: [Cell], allowed: [Size], first: Int, reading: Int) {
  require are_joined(cells, allowed.size - 1), every cell in cells { is_narrow(cell, allowed) }
  require 0 <= first < (cells.size - 1) * 256, 0 <= reading < allowed.size
  claim if slot_count(cells, first) < reading - allowed[reading] {
    slot_count(cells, first + 256) <= reading + allowed[reading]
  }

  prove is_narrow(cells[first / 256], allowed) and is_narrow(cells[first / 256 + 1], allowed)
}
