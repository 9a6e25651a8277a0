// A companding table, which rounds a reading to a code, with dither, and restores it.
//
// The range of counts is cut into cells, one for each code. A cell is as wide as the noise allows,
// so widths grow with the square root of the signal. Each cell is cut into 256 slots, and a slot
// stands for the count that it falls on:
//
//   counts   40          43          46                  51
//   cells    |     7     |     8     |         9         |
//   slots          [ window of 43 ]
//
// Each reading has a window of 256 slots in a row. Adding a dither from 0 to 255 to the window's
// start, and dividing by 256, gives the code. Subtracting the dither from the end of that code's
// cell leads back to a slot in the window, and each dither leads to a different one. So a reading
// comes back as one of its window's counts, and on average as their mean. The window is chosen to
// keep every count within the allowed error, and the mean as near the reading as it can be.
//
// A window for every reading would be 64 KB a table, and an imager's tables would never be in the
// processor's cache. So a table only lists pieces of shapes, which all tables share (shapes.stet),
// and the windows are put together from those for each line.
import ./counts { Count }
import ./noise { Noise, Tolerance }
import ./shapes { Library, Shapes, cells_in_shape, count_at, middle_of, row_size, slots_per_cell }

const page_size = 256

// From the reading `first` up to the next piece, windows follow a shape that starts at `code`.
data Piece { first: u16, code: u16, shape: u32 }

pub type Table {
  pub readonly noise: Noise,
  pub readonly tolerance: Tolerance,
  pub readonly max_count: Count,
  starts: List<u16>,    // Where each code's cell starts, and then where the last one ends.
  pieces: List<Piece>,  // They cover the readings from 1, and the last is empty.
  pages: List<u16>,     // The lowest code of each page of readings, apart from the reading 0.
}

// The table is to be used with the shapes that this library ends up with.
pub fn Table.new(
  noise: Noise,
  tolerance: Tolerance,
  max_count: Count,
  edit library: Library,
) -> Table {
  claim result.noise == noise and result.tolerance == tolerance and result.max_count == max_count

  runs = cut_cells(noise, tolerance, max_count)
  pieces = pieces_of(runs, edit library)

  var piece = 0
  pages = List.filled_by(max_count / page_size + 1, page => {
    reading = max(page * page_size, 1)
    if reading > max_count { return u16(0) }
    while pieces[piece + 1].first <= reading { piece += 1 }
    u16(pieces[piece].window(reading, library.shapes) / slots_per_cell)
  })

  Table { noise, tolerance, max_count, starts: starts_of(runs), pieces, pages }
}

// Some cells of one width in a row.
data Run { start: u16, width: u16, cells: Size }

// A window spans about one cell's width, so a cell is no wider than the allowed range of any
// reading that can reach it. Those ranges only grow, so the lowest such reading decides.
//
// There's a cell of no width at each end. It lets a window shrink as it nears the end of the range,
// where it would otherwise be lopsided, and shift the average.
fn cut_cells(noise: Noise, tolerance: Tolerance, max_count: Count) -> List<Run> {
  var runs: List<Run> = [Run { start: 0, width: 0, cells: 1 }]
  var start = 0, error = noise.allowed_error(0, tolerance), done = -1
  while start + 2 * error + 1 <= max_count {
    // The readings after `done` and up to `last` are allowed just this error. There may be none.
    last = noise.last_reading_allowed(error, tolerance)
    if last > done and last + error >= start {
      width = 2 * error + 1
      cells = (min(last + error, max_count - width) - start) / width + 1
      runs.push(Run { start: u16(start), width: u16(width), cells })
      start += cells * width
    }

    (error, done) = (error + 1, last)
  }

  if start < max_count {
    runs.push(Run { start: u16(start), width: u16(max_count - start), cells: 1 })
  }

  runs.push(Run { start: u16(max_count), width: 0, cells: 1 })
  runs
}

fn starts_of(runs: [Run]) -> List<u16> {
  var starts = List<u16>()
  starts.reserve_exact(runs.sum(run => run.cells) + 1)
  for run in runs {
    for cell in 0..run.cells { starts.push(u16(run.start + cell * run.width)) }
  }

  starts.push(starts[starts.size - 1])
  starts
}

fn pieces_of(runs: [Run], edit library: Library) -> List<Piece> {
  var pieces = List<Piece>(), code = 0
  pieces.reserve_exact(runs.sum(run => (run.cells - 1).ceil_div(cells_in_shape(run.width)) + 1))
  for i, run in runs {
    first = run.start + middle_of(run.width) + 1
    last = run.cells - 1
    if last > 0 {
      shape = library.find(run.width, run.width)
      for cell in 0..last by cells_in_shape(run.width) {
        pieces.push(Piece { first: u16(first + cell * run.width), code: u16(code + cell), shape })
      }
    }

    shape = library.find(run.width, runs.get(i + 1)?.width else 0)
    pieces.push(Piece { first: u16(first + last * run.width), code: u16(code + last), shape })
    code += run.cells
  }

  pieces
}

// The first slot of the window of one of this piece's readings.
inline fn Piece.window(self, reading: Size, shapes: Shapes) -> Size {
  Int(@code) * slots_per_cell + shapes.slots[Int(@shape) * row_size + reading - @first]
}

pub fn Table.code_count(self) -> Size { @starts.size - 1 }

pub fn Table.round(self, shapes: Shapes, reading: u16, dither: u8) -> u16 {
  require reading <= @max_count

  if reading == 0 { return 0 }
  piece = @pieces[@pieces.partition_point(each => each.first <= reading) - 1]
  u16((piece.window(reading, shapes) + dither) / slots_per_cell)
}

// Rounds each reading as `round` does.
pub simd fn Table.round_all(self, shapes: Shapes, readings: [u16], dithers: [u8]) -> List<u16> {
  require dithers.size == readings.size

  // Putting all of the windows together takes as long as looking up this many.
  if readings.size < @max_count / 256 {
    return List.filled_by(readings.size, i => @round(shapes, readings[i], dithers[i]))
  }

  windows = @low_windows(shapes)
  List.filled_by(readings.size, i => {
    reading = readings[i]
    lowest = if reading == 0 { 0 } else { @pages[reading / page_size] }
    lowest + (((windows[reading] +% dithers[i]) / slots_per_cell -% lowest) & 255)
  })
}

// Returns the low 16 bits of each reading's window, which fit in the fastest cache. They give the
// low 8 bits of its code, and its page gives the rest.
inline fn Table.low_windows(self, shapes: Shapes) -> List<u16> {
  // A piece's last row runs over into the next piece, which then overwrites it.
  var windows = List.filled(@max_count + 1 + row_size, u16(0))
  for i in 1..@pieces.size {
    piece = @pieces[i - 1]
    base = piece.code <<% 8
    var from = Int(piece.shape) * row_size
    for to in Int(piece.first)..Int(@pieces[i].first) by row_size {
      row = shapes.slots[from..from + row_size]
      edit target = windows[to..to + row_size]
      for k in 0..row_size { target[k] = base +% row[k] }
      from += row_size
    }
  }

  windows
}

pub inline fn Table.restore(self, code: u16, dither: u8) -> u16 {
  require code < @code_count()

  start = @starts[code]
  u16(start + count_at(@starts[Int(code) + 1] - start, slots_per_cell - 1 - dither))
}
