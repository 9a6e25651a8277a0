// Adds up the window that starts at this slot, one slot at a time.
fn plain_total(width: u16, next_width: u16, first: Size) -> Int {
  var total = 0
  for slot in first..first + 256 {
    total += if slot < 256 {
      Int(width) * slot / 256
    } else {
      width + Int(next_width) * (slot - 256) / 256
    }
  }

  total
}

test "a threshold is halfway between two windows' means" (width: u16, next_width: u16, slot: Slot) {
  both = plain_total(width, next_width, slot) + plain_total(width, next_width, slot + 1)
  expect last_reading(width, next_width, slot) == both / 512
}
