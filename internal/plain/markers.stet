// Markers, a run at a time. ../markers.stet describes the format.
import cursor
import leb128
import ../counts { dead, is_marker, saturated }
import ./rice { Malformed }

// Some of the same marker in a row. The gap is the number of readings since the last run.
pub data Run { gap: Size, size: Size, is_saturated: Bool }

// Returns a scene's runs of markers, and its readings.
pub fn separate(scene: [u16]) -> (List<Run>, List<u16>) {
  var runs = List<Run>(), readings = List<u16>(), rest = scene
  readings.reserve(scene.size)
  while rest.find_where(sample => is_marker(sample)) is some(gap) {
    decreases rest.size

    marker = rest[gap]
    size = rest[gap..].find_where(sample => sample != marker) else (rest.size - gap)
    runs.push(Run { gap, size, is_saturated: marker == saturated })
    readings.extend(rest[..gap])
    rest = rest[gap + size..]
  }

  readings.extend(rest)
  (runs, readings)
}

// Undoes `separate`.
pub fn merge(runs: [Run], take readings: List<u16>) -> List<u16> {
  proved require runs.sum(run => run.gap) <= readings.size

  if runs.is_empty() { return readings }

  var scene = List<u16>(), rest = readings[..]
  for done, run in runs {
    invariant rest.size >= runs[done..].sum(later => later.gap)

    scene.extend(rest[..run.gap])
    scene.grow_by(run.size, if run.is_saturated { saturated } else { dead })
    rest = rest[run.gap..]
  }

  scene.extend(rest)
  scene
}

pub fn write(runs: [Run], edit out: List<u8>) {
  leb128.put(edit out, u64(runs.size))
  for run in runs {
    leb128.put(edit out, u64(run.gap))
    leb128.put(edit out, u64(2 * run.size + Int(run.is_saturated)))
  }
}

// Returns the runs of a scene of this width, and how many readings it has.
pub fn read(edit input: cursor.Cursor, width: Size) -> (List<Run>, Size) {
  claim if succeeds { result.0.sum(run => run.gap) <= result.1 <= width }

  var runs = List<Run>(), columns_left = width, reading_count = width
  for _ in 0..input.varint_size() {
    invariant runs.sum(run => run.gap) + columns_left == reading_count <= width

    gap = input.varint_size()
    size_and_kind = input.varint_size()
    size = size_and_kind / 2
    if gap + size > columns_left { fail Malformed {} }
    runs.push(Run { gap, size, is_saturated: size_and_kind % 2 == 1 })
    columns_left -= gap + size
    reading_count -= size
  }

  (runs, reading_count)
}
