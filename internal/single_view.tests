import random
import ../simulator { Detector }
import ./plain/single_view as plain

const detector = Detector { dark_level: 400.0, read_noise: 4.0, gain: 0.25, max_count: 16_383 }

test "any view has the plain summary" (view: List<u16>, shift: u8) {
  expect summarize(view) == plain.summarize(view)

  // These are closer together, and some are markers.
  close = view.map(sample => saturated - (sample >> (shift % 16)))
  expect summarize(close) == plain.summarize(close)
}

// A fit relies on this, since it refuses a dark view only for being thin.
test "any view that isn't thin has a summary" (start: [u16; 16], rest: List<u16>, shift: u8) {
  wide = start[..] + rest
  close = wide.map(sample => sample >> (shift % 16))
  for view in [wide, close] {
    if not is_thin(view) { expect summarize(view) is not none }
  }
}

test "a long view with spikes and markers has the plain summary" {
  var rng = random.new(3)
  size = each(4000, 70_000)
  views = [detector.view(0.0, size, edit rng), detector.view(15_000.0, size, edit rng)]
  var view = copy views[each(0, 1)]
  (view[0], view[1], view[500], view[901]) = (dead, 60_000, saturated, 0)
  expect summarize(view) == plain.summarize(view)
}

test "a view with jumps has the plain summary" (seed: Int, jumps: [(u8, i8); 4]) {
  var rng = random.new(seed)
  var view = detector.view(0.0, 256, edit rng)
  for (at, height) in jumps {
    for edit sample in view[at..] { sample = u16(Int(sample) + height / 2) }
  }

  view[128] = dead
  expect summarize(view) == plain.summarize(view)
}

test "a jump is over 5 upper quartiles plus 4, and the first longest stretch is kept" {
  // Neighbors differ by 2, so the limit is 14.
  look = [u16(100), 102].repeat(10)
  expect summarize(look + [u16(116), 118].repeat(10))?.size == 40
  expect summarize(look + [u16(117), 119].repeat(10)) == summarize(look)
}

test "jumps are found while they're under a quarter of the differences" {
  // These have 3 jumps in 15 differences, and then 4 in 16.
  view = [u16(100), 100, 100, 100, 201, 201, 201, 201].repeat(2)
  expect summarize(view)?.size == 4
  expect summarize(view + [302])?.size == 17
}
