// Why the nearest window keeps the bound, and how near a threshold is to its smooth estimate.
part of windows

// The total of the counts that a cell's first slots stand for.
spec fn total_of(width: u16, slots: Int) -> Int {
  claim result >= 0

  if slots <= 0 { 0 } else { total_of(width, slots - 1) + width * (slots - 1) / 256 }
}

// The total of the counts in the window that starts at this slot.
spec fn window_total(width: u16, next_width: u16, slot: Int) -> Int {
  total_of(width, 256) - total_of(width, slot) + width * slot + total_of(next_width, slot)
}

// Halfway between the means of the windows that start at this slot and the next, in 512ths.
pub spec fn fine_threshold(width: u16, next_width: u16, slot: Slot) -> Int {
  opaque

  window_total(width, next_width, slot) + window_total(width, next_width, slot + 1)
}

pub spec fn threshold(width: u16, next_width: u16, slot: Slot) -> Int {
  fine_threshold(width, next_width, slot) / 512
}

// A reading up to the threshold comes back from the first cell, and a higher one from the next.
// Either way, it moves by at most half of the wider cell.
pub proof fn nearest_window_fits(width: u16, next_width: u16, slot: Slot) {
  spec last = threshold(width, next_width, slot)
  spec error = max(width, next_width) / 2
  claim last - count_at(width, slot) <= error
  claim width + count_at(next_width, slot) - (last + 1) <= error

  spec (narrow, wide) = (min(width, next_width), max(width, next_width))
  spec fine = fine_threshold(width, next_width, slot)
  twice_total_is_right(width)
  twice_total_is_right(next_width)
  totals_part(narrow, wide, 0, slot)
  totals_part(narrow, wide, 1, slot + 1)
  totals_part(narrow, wide, slot, 256)
  totals_part(narrow, wide, slot + 1, 256)

  // Each bound is what two cells of the wider width would give.
  prove fine <= 512 * error + 1 + 2 * width * slot

  // The prover finds the lower one by itself, but the argument needs both.
  prove fine >= 512 * (width - error - 1) + 2 * next_width * slot
}

pub proof fn middle_is_half(width: u16) { claim width - 2 <= 2 * middle_of(width) <= width }

// The formula at `roughness`, in 131,072ths of a count.
pub proof fn threshold_is_near_smooth(width: u16, next_width: u16, slot: Slot) {
  spec smooth = 131_072 * middle_of(width) + 512 * width * slot + (next_width - width) * slot * slot
  spec miss = 256 * fine_threshold(width, next_width, slot) - smooth
  claim miss.abs() <= 256 * roughness(width, next_width)

  twice_total_is_right(width)
  totals_are_near_smooth(width, slot)
  totals_are_near_smooth(next_width, slot)
}

// The count that a reading between two cells' middles comes back as.
pub spec fn count_from(width: u16, next_width: u16, reading: Int, slot: Slot) -> Int {
  if reading <= threshold(width, next_width, slot) { return width * slot / 256 }
  width + next_width * slot / 256
}

pub spec fn total_error(width: u16, next_width: u16, reading: Int, slots: Int) -> Int {
  if not (0 < slots <= 256) { return 0 }
  total_error(width, next_width, reading, slots - 1)
    + count_from(width, next_width, reading, slots - 1)
    - reading
}

pub spec fn is_between_middles(width: u16, next_width: u16, reading: Int) -> Bool {
  if width == 0 and next_width == 0 { return reading == 0 }
  middle_of(width) < reading <= width + middle_of(next_width)
}

pub proof fn mean_is_near(width: u16, next_width: u16, reading: Int) {
  require is_between_middles(width, next_width, reading)
  claim total_error(width, next_width, reading, 256).abs() <= max(width, next_width) / 2

  twice_total_is_right(next_width)
  window_slides_to_nearest(width, next_width, reading, 256)
}

// The counts so far, and the first cell's for the other slots, are a window. It slides with the
// slots until it's the nearest one.
proof fn window_slides_to_nearest(width: u16, next_width: u16, reading: Int, slots: Int) {
  require is_between_middles(width, next_width, reading), 1 <= slots <= 256

  spec total = total_error(width, next_width, reading, slots)
    + slots * reading
    + total_of(width, 256)
    - total_of(width, slots)
  claim if reading > threshold(width, next_width, slots - 1) {
    total == window_total(width, next_width, slots)
  } else {
    (total - 256 * reading).abs() <= max(width, next_width) / 2
  }

  claim 0
    <= window_total(width, next_width, slots) - window_total(width, next_width, slots - 1)
    <= max(width, next_width)

  spec slot = slots - 1
  twice_total_is_right(width)
  totals_part(min(width, next_width), max(width, next_width), slot, slots)
  if slots > 1 { window_slides_to_nearest(width, next_width, reading, slot) }
}

pub proof fn equal_cells_have_even_thresholds(width: u16, slot: Slot) {
  require width % 2 == 1
  claim threshold(width, width, slot) == middle_of(width) + width * slot / 256

  twice_total_is_right(width)
}

// In each slot, a wider cell's count is ahead by at most the difference of the widths.
proof fn totals_part(narrow: u16, wide: u16, from: Int, to: Int) {
  require narrow <= wide, 0 <= from <= to <= 256
  decreases to

  spec lead =
    total_of(wide, to) - total_of(narrow, to) - total_of(wide, from) + total_of(narrow, from)
  claim 0 <= lead <= (to - from) * (wide - narrow)

  if from < to { totals_part(narrow, wide, from, to - 1) }
}

proof fn twice_total_is_right(width: u16) {
  claim twice_total(width) == 2 * total_of(width, 256)
  claim 256 * width - 255 <= twice_total(width) + width <= 512 * (width / 2) + 1

  total_is_exact_less_lost(width, 256)
  losses_are_known(width % 256, 0)
  prove min(width.trailing_zeros(), 8) == min((width % 256).trailing_zeros(), 8) by bits
}

proof fn totals_are_near_smooth(width: u16, slot: Slot) {
  spec both = total_of(width, slot) + total_of(width, slot + 1)
  claim (256 * both - width * slot * slot + 255 * slot).abs() <= 256 * rounding_drifts[width % 256]

  total_is_exact_less_lost(width, slot)
  losses_are_known(width % 256, slot)
}

// What a cell's first slots lose to rounding, in 256ths of a count.
spec fn lost_by(width: Int, slots: Int) -> Int {
  if slots <= 0 { 0 } else { lost_by(width, slots - 1) + width * (slots - 1) % 256 }
}

proof fn total_is_exact_less_lost(width: u16, slots: Int) {
  require 0 <= slots <= 256
  claim 512 * total_of(width, slots)
    == width * slots * (slots - 1) - 2 * lost_by(width % 256, slots)

  if slots > 0 {
    spec last = slots - 1
    total_is_exact_less_lost(width, last)
  }
}

// Losses depend only on a width's low byte, so the build works out all of them.
const loss_check = LossCheck.run()

type LossCheck { has_passed: Bool }
  claim if @has_passed {
    every width in 0..256 { do_losses_match(width) }
  }

fn LossCheck.run() -> LossCheck { LossCheck { has_passed: check_losses() } }

proof fn losses_are_known(width: u16, slot: Slot) {
  require width < 256
  claim is_drift_listed(width, slot) and is_total_right(width)

  prove loss_check.has_passed
}

spec fn is_drift_listed(width: Int, slot: Int) -> Bool {
  drift = lost_by(width, slot) + lost_by(width, slot + 1) - 255 * slot
  0 <= width < 256 and drift.abs() <= 256 * rounding_drifts[width]
}

spec fn is_total_right(width: Int) -> Bool {
  0 <= width < 256 and 128 * twice_total(u16(width)) == 32_640 * width - lost_by(width, 256)
}

fn check_losses() -> Bool {
  claim if result {
    every width in 0..256 { do_losses_match(width) }
  }

  for width in 0..256 {
    invariant every done in 0..width { do_losses_match(done) }

    var lost = 0
    for slot in 0..256 {
      invariant lost == lost_by(width, slot) and 0 <= lost <= 255 * slot
      invariant every done in 0..slot { is_drift_listed(width, done) }

      next = lost + width * slot % 256
      if (lost + next - 255 * slot).abs() > 256 * Int(rounding_drifts[width]) { return false }
      lost = next
    }

    if 128 * twice_total(u16(width)) != 32_640 * width - lost { return false }
  }

  true
}

spec fn do_losses_match(width: Int) -> Bool {
  is_total_right(width) and every slot in 0..256 { is_drift_listed(width, slot) }
}
