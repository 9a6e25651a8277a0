// Takes the markers out of a scene, so that they're never rounded, and puts them back.
//
// They're stored as varints: the number of runs, and then for each run, how many readings come
// before it, and twice its length, plus 1 if it's saturated.
import cursor
import leb128
import masks
import ./counts { Count, dead, is_marker, saturated }
import ./rice { Malformed }
import ./rows { row_size }

// Some of the same marker in a row. The gap is the number of readings since the last run.
pub data Run { gap: Size, size: Size, is_saturated: Bool }

pub data OutOfRange { column: Size }

// Hands out a scene's readings a few at a time, and notes the markers that it passes. That way the
// scene is fetched from memory while its earlier readings are being packed.
pub type Separator {
  scene: [u16],
  max_count: u16,
  column: Size = 0,
  last_run_end: Size = 0,
  run_count: Size = 0,
  runs: List<u8> = [],  // As they're stored.
} where last_run_end <= column <= scene.size

pub fn Separator.new(scene: [u16], max_count: Count) -> Separator {
  rows.prefetch_all(scene.first_items(fetch_ahead))
  Separator { scene, max_count: u16(max_count) }
}

// In samples. The next batch is on its way while this one is being packed.
const fetch_ahead = 2 * rows.batch_size

pub fn Separator.width(self) -> Size { @scene.size }

// Stores the next `wanted` readings, or all that are left, and returns how many. It may overwrite
// the row after them.
pub inline fn Separator.next(edit self, wanted: Size, edit readings: [u16]) -> Size
    fails OutOfRange {
  require wanted + row_size <= readings.size

  var count = 0, column = @column
  while count < wanted and column < @scene.size {
    decreases @scene.size - column

    // Most stretches have no markers.
    while count + 4 * row_size <= wanted and column + 4 * row_size <= @scene.size {
      var highest = [u16(0); row_size]
      for i in 0..4 {
        @scene.prefetch(column + i * row_size + fetch_ahead)
        row = rows.row_at(@scene, column + i * row_size)
        for k in 0..row_size { readings[count + i * row_size + k] = row[k] }
        for k in 0..row_size { highest[k] = max(highest[k], row[k]) }
      }

      if masks.bitmask_x32(k => highest[k] > @max_count) != 0 { break }
      (count, column) = (count + 4 * row_size, column + 4 * row_size)
    }

    if count == wanted or column == @scene.size { break }
    @scene.prefetch(column + fetch_ahead)
    row = rows.padded_at(@scene, column)
    for k in 0..row_size { readings[count + k] = row[k] }

    others = masks.bitmask_x32(k => row[k] > @max_count)
    room = min(wanted - count, @scene.size - column)
    if others == 0 and room >= row_size {
      (count, column) = (count + row_size, column + row_size)
    } else {
      size = min(others.trailing_zeros(), room)
      (count, column) = (count + size, column + size)
      if size < room { column = @pass_run(column) }
    }
  }

  @column = column
  count
}

// Notes the run of markers that starts here, and returns its end.
inline fn Separator.pass_run(edit self, start: Size) -> Size fails OutOfRange {
  claim if succeeds { start < result <= @scene.size }

  marker = @scene[start]
  if not is_marker(marker) { fail OutOfRange { column: start } }

  var end = start
  loop {
    @scene.prefetch(end + fetch_ahead)
    row = rows.padded_at(@scene, end)
    others = masks.bitmask_x32(k => row[k] != marker)
    if others != 0 {
      end += others.trailing_zeros()
      break
    }

    end += row_size
  }

  leb128.put(edit @runs, u64(start - @last_run_end))
  leb128.put(edit @runs, u64(2 * (end - start) + Int(marker == saturated)))
  @run_count += 1
  @column = end
  @last_run_end = end
  end
}

// Writes the markers that have been passed.
pub fn Separator.write(self, edit out: List<u8>) {
  leb128.put(edit out, u64(@run_count))
  out.extend(@runs)
}

// Builds a scene by putting the markers back among its readings, as they come.
pub type Merger {
  runs: [Run],  // Those that haven't been put back.
  gap: Size,    // How many more readings come before the first of those.
  scene: List<u16> = [],
}

pub fn Merger.new(runs: [Run], width: Size) -> Merger {
  var merger = Merger { runs, gap: runs.first()?.gap else 0 }
  merger.scene.reserve_exact(width)
  merger.add([])
  merger
}

pub fn Merger.add(edit self, readings: [u16]) {
  var rest = readings
  while @runs.first() is some(run) and @gap <= rest.size {
    decreases @runs.size

    @scene.extend(rest[..@gap])
    @scene.grow_by(run.size, if run.is_saturated { saturated } else { dead })
    rest = rest[@gap..]
    @runs = @runs[1..]
    @gap = @runs.first()?.gap else 0
  }

  @scene.extend(rest)
  if not @runs.is_empty() { @gap -= rest.size }
}

pub fn Merger.finish(take self) -> List<u16> { take @scene }

// Returns the runs of a scene of this width, and how many readings it has.
pub fn read(edit input: cursor.Cursor, width: Size) -> (List<Run>, Size) {
  claim if succeeds { result.0.sum(run => run.gap) <= result.1 <= width }

  var runs = List<Run>(), columns_left = width, reading_count = width
  for _ in 0..input.varint_size() {
    invariant runs.sum(run => run.gap) + columns_left == reading_count <= width

    gap = input.varint_size()
    size_and_kind = input.varint_size()
    size = size_and_kind / 2
    if gap + size > columns_left { fail Malformed {} }
    runs.push(Run { gap, size, is_saturated: size_and_kind % 2 == 1 })
    columns_left -= gap + size
    reading_count -= size
  }

  (runs, reading_count)
}
