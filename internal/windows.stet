// Which readings take which windows, from the middle of one cell to the middle of the next.
//
// A reading takes the window whose mean is nearest to it. That window never has a count beyond the
// allowed error (`nearest_window_fits`). So the choice depends on nothing but the two cells'
// widths.

part proofs/windows

pub const slots_per_cell = 256

pub type Slot = Int where 0 <= it < slots_per_cell

// The count that a slot stands for, from the start of its cell.
pub inline fn count_at(width: u16, slot: Int) -> Int { Int(width) * slot / slots_per_cell }

// The last reading whose window starts no later than this slot of a cell, counted from the cell's
// start. That's halfway between the means of the windows that start at this slot and at the next.
pub simd fn last_reading(width: u16, next_width: u16, slot: Slot) -> Int {
  claim result == threshold(width, next_width, slot)
  claim never panics

  proof twice_total_is_right(width)

  // Each slot that a window leaves behind is replaced by the same slot of the next cell.
  gained = Int(width) * slot + total_before(next_width, slot) - total_before(width, slot)
  next_gain = Int(width) + count_at(next_width, slot) - count_at(width, slot)
  (twice_total(width) + 2 * gained + next_gain) / (2 * slots_per_cell)
}

// The total of a cell's counts before this slot.
inline fn total_before(width: u16, slot: Slot) -> Int {
  claim result == total_of(width, slot)

  var total = u32(0)
  for done, earlier in all_slots {
    invariant total == total_of(width, min(done, slot)) and total <= 65_535 * done

    prove earlier == done
    total += (u32(width) * if earlier < u8(slot) { earlier } else { 0 }) >> 8
  }

  total
}

// Reading these from memory lets that loop use vectors.
const all_slots = list_slots()

fn list_slots() -> [u8; slots_per_cell] {
  var slots = [u8(0); slots_per_cell]
  for slot in 0..slots_per_cell { slots[slot] = u8(slot) }
  slots
}

// Twice the total of a cell's counts.
fn twice_total(width: u16) -> Int {
  (slots_per_cell - 1) * (Int(width) - 1) + (1 << min(width.trailing_zeros(), 8)) - 1
}

// The last reading whose window starts no later than its cell does.
pub fn middle_of(width: u16) -> Size { (twice_total(width) + width) / (2 * slots_per_cell) }

// If slots stood for fractions of a count, then before it's rounded down, last_reading would be
//
//   middle_of(width) + width * s + (next_width - width) * s^2 / 2,  where s = slot / 256.
//
// This returns the most that it can be off from that, in 512ths of a count.
pub fn roughness(width: u16, next_width: u16) -> Size {
  (twice_total(width) + width) % (2 * slots_per_cell)
    + rounding_drifts[width % slots_per_cell]
    + rounding_drifts[next_width % slots_per_cell]
}

// How far twice the total that a cell's first slots lose to rounding can be from its usual amount.
const rounding_drifts: List<u8> = List.filled_by(slots_per_cell, width => {
  var lost = 0, worst = 0
  for slot in 0..slots_per_cell {
    fraction = width * slot % slots_per_cell
    worst = max(worst, (2 * lost + fraction - 255 * slot).abs())
    lost += fraction
  }

  u8(worst.ceil_div(slots_per_cell))
})
