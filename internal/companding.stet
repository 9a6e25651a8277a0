// A companding table, which rounds a reading to a code, with dither, and restores it.
//
// The range of counts is cut into cells, one for each code. A cell is as wide as the noise allows,
// so widths grow with the square root of the signal. Each cell is cut into 256 slots, and a slot
// stands for the count that it falls on:
//
//   counts   40          43          46                  51
//   cells    |     7     |     8     |         9         |
//   slots          [ window of 43 ]
//
// Each reading has a window of 256 slots in a row. Adding a dither from 0 to 255 to the window's
// start, and dividing by 256, gives the code. Subtracting the dither from the end of that code's
// cell leads back to a slot in the window, and each dither leads to a different one. So a reading
// comes back as one of its window's counts, and on average as their mean. The window is chosen to
// keep every count within the allowed error, and the mean as near the reading as it can be.
import ./counts { Count, dead }
import ./noise { Noise, Tolerance }

const slots_per_cell = 256

data Cell { start: u16, width: u16 } where Int(start) + width < dead

pub type Table {
  cells: List<Cell>,   // By code.
  windows: List<u32>,  // The first slot of each reading's window.
}

pub fn Table.new(noise: Noise, tolerance: Tolerance, max_count: Count) -> Table {
  allowed = List.filled_by(max_count + 1, reading => noise.allowed_error(reading, tolerance))
  cells = cut_cells(allowed)
  Table { windows: place_windows(cells, allowed), cells }
}

pub fn Table.code_count(self) -> Size { @cells.size }

pub inline fn Table.round(self, reading: u16, dither: u8) -> u16 {
  u16((Int(@windows[reading]) + dither) / slots_per_cell)
}

pub inline fn Table.restore(self, code: u16, dither: u8) -> u16 {
  require code < @code_count()

  u16(@cells[code].count_at(slots_per_cell - 1 - dither))
}

inline fn Cell.count_at(self, offset: Int) -> Int {
  Int(@start) + Int(@width) * offset / slots_per_cell
}

fn count_of(cells: [Cell], slot: Size) -> Int {
  cells[slot / slots_per_cell].count_at(slot % slots_per_cell)
}

// A window spans about one cell's width, so a cell is no wider than the allowed range of any
// reading that can reach it. Those ranges only grow, so the lowest such reading decides.
//
// There's a cell of no width at each end. It lets a window shrink as it nears the end of the range,
// where it would otherwise be lopsided, and shift the average.
fn cut_cells(allowed: [Size]) -> List<Cell> {
  max_count = allowed.size - 1
  var cells: List<Cell> = [Cell { start: 0, width: 0 }], start = 0, lowest = 0
  while start < max_count {
    decreases max_count - start

    while lowest + allowed[lowest] < start { lowest += 1 }
    width = min(2 * allowed[lowest] + 1, max_count - start)
    cells.push(Cell { start: u16(start), width: u16(width) })
    start += width
  }

  cells.push(Cell { start: u16(max_count), width: 0 })
  cells
}

// A window that slides up the slots, with the total of their counts.
data Window { first: Size = 0, total: Int = 0 }

// Slides one window up the table, since a higher reading never needs a lower one.
fn place_windows(cells: [Cell], allowed: [Size]) -> List<u32> {
  last_start = (cells.size - 1) * slots_per_cell
  var windows = List<u32>(), window = Window {}
  for reading, error in allowed {
    ideal_total = reading * slots_per_cell
    while window.first < last_start {
      leaving = count_of(cells, window.first)
      entering = count_of(cells, window.first + slots_per_cell)
      next_total = window.total + entering - leaving
      is_too_low = leaving < reading - error
      is_next_nearer = window.total + next_total < 2 * ideal_total
      if not (is_too_low or (is_next_nearer and entering <= reading + error)) { break }
      window = Window { first: window.first + 1, total: next_total }
    }

    windows.push(u32(window.first))
  }

  windows
}
