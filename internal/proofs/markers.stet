part of markers

// ## Taking markers out

// Where a stretch of this sample ends.
spec fn end_of(scene: [u16], sample: u16, column: Int) -> Int {
  decreases scene.size - column
  claim column <= result <= max(column, scene.size)
  claim every at in column..result { scene.get(at) == sample }
  claim scene.get(result) != sample

  if scene.get(column) == sample { end_of(scene, sample, column + 1) } else { column }
}

// The runs from this column on, if the last one before it ended at `last_end`.
spec fn runs_from(scene: [u16], last_end: Int, column: Int) -> [Run] {
  decreases scene.size - column
  claim result.size <= max(scene.size - column, 0)

  if not (0 <= last_end <= column < scene.size <= 1 << 56) { return [] }
  if scene[column] < dead { return runs_from(scene, last_end, column + 1) }
  end = end_of(scene, scene[column], column)
  run = Run { gap: column - last_end, size: end - column, is_saturated: scene[column] == saturated }
  [run] + runs_from(scene, end, end)
}

proof fn readings_start_no_run(scene: [u16], last_end: Int, column: Int) {
  require 0 <= last_end <= column <= scene.size <= 1 << 56
  require every at in last_end..column { scene[at] < dead }
  claim runs_from(scene, last_end, last_end) == runs_from(scene, last_end, column)

  if column > last_end { readings_start_no_run(scene, last_end, column - 1) }
}

proof fn next_run(scene: [u16], last_end: Int, start: Int, end: Int) {
  require 0 <= last_end <= start < end <= scene.size <= 1 << 56, scene[start] >= dead
  require every at in last_end..start { scene[at] < dead }
  require every at in start..end { scene[at] == scene[start] }, scene.get(end) != scene[start]

  spec run = Run {
    gap: start - last_end,
    size: end - start,
    is_saturated: scene[start] == saturated,
  }

  claim runs_from(scene, last_end, last_end) == [run] + runs_from(scene, end, end)
  claim readings_of(scene[start..]) == readings_of(scene[end..])

  readings_start_no_run(scene, last_end, start)
  prove end_of(scene, scene[start], start) == end
  markers_hold_no_readings(scene, start, end)
}

proof fn markers_hold_no_readings(scene: [u16], start: Int, end: Int) {
  require 0 <= start <= end <= scene.size, every at in start..end { scene[at] >= dead }
  claim readings_of(scene[start..]) == readings_of(scene[end..])

  prove scene[start..] == scene[start..end] + scene[end..]
  prove readings_of(scene[start..end]) == []
}

// Whether the readings start with the earlier ones, and then this stretch of the scene.
spec fn is_copied(readings: [u16], earlier: [u16], scene: [u16], from: Int, to: Int) -> Bool {
  0 <= from <= to <= scene.size
    and earlier.size + to - from <= readings.size
    and (every i in 0..earlier.size { readings[i] == earlier[i] })
    and (every i in earlier.size..earlier.size + to - from {
      readings[i] == scene[from + i - earlier.size]
    })
}

proof fn copied_readings(readings: [u16], earlier: [u16], scene: [u16], from: Int, to: Int) {
  require is_copied(readings, earlier, scene, from, to), every at in from..to { scene[at] < dead }

  spec copied = readings[..earlier.size + to - from]
  claim earlier + readings_of(scene[from..]) == copied + readings_of(scene[to..])

  prove copied == earlier + scene[from..to]
  prove scene[from..] == scene[from..to] + scene[to..]
  prove readings_of(scene[from..to]) == scene[from..to]
}

proof fn lowest_bit(mask: u32) {
  claim every k in 0..32 { k >= mask.trailing_zeros() or not has_bit(mask, k) } by bits
  claim if mask == 0 {
    mask.trailing_zeros() == 32
  } else {
    has_bit(mask, mask.trailing_zeros())
  } by bits
}
