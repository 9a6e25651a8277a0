// Checks the fact that rounding rests on, for every pair of widths that a table can
// have: the window whose mean is nearest to a reading has no count beyond the allowed error. It
// also checks that the estimate of each threshold is within its `roughness`, and that
// `last_reading` gives one threshold of each pair. All three are proved too, so this is a second
// opinion that doesn't rest on the prover.
//
// It takes a few minutes: stet build slow/every_window.stet -o tmp/every_window && tmp/every_window
import parallel
import ../internal/counts { dead }
import ../internal/windows { count_at, last_reading, middle_of, roughness, slots_per_cell }

simd fn check(width: u16, next_width: u16) {
  // Each reading between the cells' middles can reach both cells, so it's allowed at least this
  // error.
  error = Int(max(width, next_width) / 2)
  end = Int(width) + middle_of(next_width)

  var total = 0
  for slot in 0..slots_per_cell { total += count_at(width, slot) }

  // Thresholds are in 512ths of a count, and their estimates are in 256ths of those.
  var last_readings = [end; slots_per_cell + 1], worst_miss = 0
  origin = 512 * 256 * middle_of(width)
  for slot in 0..slots_per_cell {
    next_total = total + width + count_at(next_width, slot) - count_at(width, slot)
    threshold = total + next_total
    estimate = origin + 512 * Int(width) * slot + (Int(next_width) - width) * slot * slot
    worst_miss = max(worst_miss, (256 * threshold - estimate).abs())
    last_readings[slot] = threshold / 512
    total = next_total
  }

  probe = (Int(width) / 2 + next_width) % slots_per_cell
  var is_sound = last_readings[0] == middle_of(width)
    and last_readings[probe] == last_reading(width, next_width, probe)
    and last_readings[0] + 1 + width / 2 >= width
    and worst_miss <= 256 * roughness(width, next_width)
  for slot in 0..slots_per_cell {
    // These readings take the window that starts just after this slot.
    (first, last) = (last_readings[slot] + 1, last_readings[slot + 1])
    lowest = count_at(width, slot + 1)
    highest = Int(width) + count_at(next_width, slot)
    fits = (lowest >= last - error) & (highest <= first + error)
    is_sound = is_sound & ((first == last + 1) | ((first <= last) & fits))
  }

  if not is_sound { panic("cells of {width} and {next_width} break the bound") }
}

fn main() {
  // Only the cells at the ends have no width, and only the one before the last can be even.
  parallel.each_index(dead, width => {
    check(u16(width), 0)
    if width == 0 or width % 2 == 1 {
      for next_width in 1..dead - width { check(u16(width), u16(next_width)) }
    }
  })

  Console.print("Every window keeps the bound.")
}
