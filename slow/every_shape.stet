// Checks the fact that lets tables share their shapes, for every pair of widths that a table can
// have: the window whose mean is nearest to a reading has no count beyond the allowed error.
//
// It takes a few minutes: stet build slow/every_shape.stet -o tmp/every_shape && tmp/every_shape
import parallel
import ../internal/counts { dead }
import ../internal/shapes { count_at, each_window, middle_of, slots_per_cell }

simd fn check(width: u16, next_width: u16) {
  // Each of the shape's readings can reach both cells, so it's allowed at least this error.
  error = Int(max(width, next_width) / 2)
  end = Int(width) + middle_of(next_width)

  var last_readings = [end; slots_per_cell + 1]
  each_window(width, next_width, (slot, last_reading) => { last_readings[slot] = last_reading })

  var is_sound = last_readings[0] == middle_of(width) and last_readings[0] + 1 + width / 2 >= width
  for slot in 0..slots_per_cell {
    // These readings take the window that starts just after this slot.
    (first, last) = (last_readings[slot] + 1, last_readings[slot + 1])
    lowest = count_at(width, slot + 1)
    highest = Int(width) + count_at(next_width, slot)
    fits = (lowest >= last - error) & (highest <= first + error)
    is_sound = is_sound & ((first == last + 1) | ((first <= last) & fits))
  }

  if not is_sound { panic("cells of {width} and {next_width} break the bound") }
}

fn main() {
  // Only the cells at the ends have no width, and only the one before the last can be even.
  parallel.each_index(dead, width => {
    check(u16(width), 0)
    if width == 0 or width % 2 == 1 {
      for next_width in 1..dead - width { check(u16(width), u16(next_width)) }
    }
  })

  Console.print("Every shape keeps the bound.")
}
