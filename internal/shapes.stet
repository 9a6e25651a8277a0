// Where readings' windows start, from the middle of one cell to the middle of the next.
//
// A reading takes the window whose mean is nearest to it. That window never has a count beyond the
// allowed error, which slow/every_shape.stet checks for all widths. So it depends on nothing but
// the two cells' widths, and tables of any noise and tolerance can share one list for each pair.

pub const slots_per_cell = 256

// A shape is padded to whole rows, which are copied as vectors.
pub const row_size = 32

// Each shape has a number for each of its readings: how many slots into the first cell its window
// starts. A shape is named by its first row.
pub type Shapes { pub readonly slots: List<u16> = [] }

// The shapes of the tables that have been built so far.
pub type Library { pub readonly shapes: Shapes = Shapes {}, rows: Map<u32, u32> = Map() }

pub fn Library.new() -> Library { Library {} }

pub fn Library.finish(take self) -> Shapes {
  var shapes = take @shapes
  shapes.slots.shrink_to_fit()
  shapes
}

// Returns the shape for cells of these widths, and adds it if it's new.
pub fn Library.find(edit self, width: u16, next_width: u16) -> u32 {
  key = (u32(width) << 16) | next_width
  if @rows.get(key) is some(row) { return row }

  row = u32(@shapes.slots.size / row_size)
  add_shape(width, next_width, edit @shapes.slots)
  @rows[key] = row
  row
}

// The last reading whose window starts no later than a cell does, counted from the cell's start.
pub fn middle_of(width: u16) -> Size {
  if width % slots_per_cell == 0 { width / 2 } else { (width - 1) / 2 }
}

// A shape between narrow cells of the same width goes on through as many of them as fill a row.
pub fn cells_in_shape(width: u16) -> Size {
  claim result > 0

  if 0 < width < row_size { row_size / width } else { 1 }
}

simd fn add_shape(width: u16, next_width: u16, edit slots: List<u16>) {
  at = slots.size
  first = middle_of(width) + 1
  size = Int(width) + middle_of(next_width) + 1 - first
  cells = if width == next_width { cells_in_shape(width) } else { 1 }

  // Mark the first reading that passes each window. The last mark may be just past the shape.
  slots.grow_by(cells * size + 1, 0)
  edit shape = slots[at..]
  each_window(width, next_width, (slot, last_reading) => {
    shape[last_reading + 1 - first] = u16(slot + 1)
  })

  var latest = u16(0)
  for edit slot in shape[..size] {
    latest = max(latest, slot)
    slot = latest
  }

  for i in size..cells * size { shape[i] = shape[i - size] + slots_per_cell }
  slots.truncate(at + cells * size)
  slots.grow_to(slots.size.round_up(row_size), 0)
}

// Visits each window that starts in the first cell, with the last reading that's no nearer to the
// next window's mean than to its own.
pub inline fn each_window(width: u16, next_width: u16, visit: fn(Size, Size)) {
  var total = 0
  for slot in 0..slots_per_cell { total += count_at(width, slot) }
  for slot in 0..slots_per_cell {
    next_total = total + width + count_at(next_width, slot) - count_at(width, slot)
    visit(slot, (total + next_total) / (2 * slots_per_cell))
    total = next_total
  }
}

// The count that a slot stands for, from the start of its cell.
pub inline fn count_at(width: u16, slot: Size) -> Size { Int(width) * slot / slots_per_cell }
