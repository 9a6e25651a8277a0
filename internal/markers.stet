// Takes the markers out of a scene, so that they're never rounded, and puts them back.
//
// They're stored as varints: the number of runs, and then for each run, how many readings come
// before it, and twice its length, plus 1 if it's saturated.

part proofs/markers

import cursor
import leb128
import masks
import ./counts { Count, dead, is_marker, saturated }
import ./rice { Malformed }
import ./rows { row_size }

// Some of the same marker in a row. The gap is the number of readings since the last run.
pub data Run { gap: Size, size: Size, is_saturated: Bool }

pub spec fn readings_of(scene: [u16]) -> [u16] { scene.filter(sample => sample < dead) }

pub spec fn runs_of(scene: [u16]) -> [Run] { runs_from(scene, 0, 0) }

pub spec fn bytes_of(runs: [Run]) -> [u8] { leb128.encoding(runs.size) + runs.flat_map(run_bytes) }

spec fn run_bytes(run: Run) -> [u8] {
  leb128.encoding(run.gap) + leb128.encoding(2 * run.size + Int(run.is_saturated))
}

pub data OutOfRange { column: Size }

// Hands out a scene's readings a few at a time, and notes the markers that it passes. That way the
// scene is fetched from memory while its earlier readings are being packed.
pub type Separator {
  pub readonly scene: [u16],
  pub readonly max_count: u16,
  column: Size = 0,
  last_run_end: Size = 0,
  run_count: Size = 0,
  runs: List<u8> = [],  // As they're stored.
  passed: ProofOnly<List<Run>> = proof_only([]),
} where last_run_end <= column <= scene.size
  claim @max_count < dead and @run_count <= @last_run_end
  claim @run_count == @passed.size and @runs == @passed.flat_map(run_bytes)
  claim @passed + runs_from(@scene, @last_run_end, @last_run_end) == runs_of(@scene)
  claim every at in @last_run_end..@column { @scene[at] <= @max_count }

// The readings that haven't been handed out.
pub spec fn Separator.left(self) -> [u16] { readings_of(@scene[@column..]) }

pub spec fn Separator.is_at_end(self) -> Bool { @column == @scene.size }

pub fn Separator.new(scene: [u16], max_count: Count) -> Separator {
  claim result.scene == scene and result.max_count == max_count
  claim result.left() == readings_of(scene)

  rows.prefetch_all(scene.first_items(fetch_ahead))
  Separator { scene, max_count: u16(max_count) }
}

// In samples. The next batch is on its way while this one is being packed.
const fetch_ahead = 2 * rows.batch_size

pub fn Separator.width(self) -> Size { @scene.size }

// Stores the next `wanted` readings, or all that are left, and returns how many. It may overwrite
// the row after them.
pub inline fn Separator.next(edit self, wanted: Size, edit readings: [u16]) -> Size
    fails OutOfRange {
  require wanted + row_size <= readings.size
  claim @scene == old @scene and @max_count == old @max_count
  claim if succeeds { result == wanted or (result < wanted and @is_at_end()) }
  claim if succeeds { (old self).left() == readings[..result] + @left() }
  claim if succeeds {
    every i in 0..result { readings[i] <= @max_count }
  }

  claim if fails OutOfRange { column: at } { at < @scene.size and @max_count < @scene[at] < dead }
  claim never panics

  spec all = @left()
  var count = 0, column = @column
  while count < wanted and column < @scene.size {
    decreases @scene.size - column
    invariant 0 <= count <= wanted and @last_run_end <= column <= @scene.size
    invariant all == readings[..count] + readings_of(@scene[column..])
    invariant every at in @last_run_end..column { @scene[at] <= @max_count }

    spec (earlier, from) = (readings[..count], column)

    // Most stretches have no markers.
    while count + 4 * row_size <= wanted and column + 4 * row_size <= @scene.size {
      invariant count <= wanted and count == earlier.size + column - from
      invariant every at in from..column { @scene[at] <= @max_count }

      var highest = [u16(0); row_size]
      for i in 0..4 {
        invariant is_copied(readings, earlier, @scene, from, column + i * row_size)
        invariant every at in column..column + i * row_size {
          @scene[at] <= highest[(at - column) % row_size]
        }

        @scene.prefetch(column + i * row_size + fetch_ahead)
        row = rows.row_at(@scene, column + i * row_size)
        for k in 0..row_size { readings[count + i * row_size + k] = row[k] }
        for k in 0..row_size { highest[k] = max(highest[k], row[k]) }
      }

      if masks.bitmask_x32(k => highest[k] > @max_count) != 0 { break }
      (count, column) = (count + 4 * row_size, column + 4 * row_size)
    }

    proof copied_readings(readings, earlier, @scene, from, column)
    if count == wanted or column == @scene.size { break }
    @scene.prefetch(column + fetch_ahead)
    row = rows.padded_at(@scene, column)
    for k in 0..row_size { readings[count + k] = row[k] }

    others = masks.bitmask_x32(k => row[k] > @max_count)
    proof lowest_bit(others)
    spec plain_end = min(column + others.trailing_zeros(), @scene.size)
    prove every at in column..plain_end { @scene[at] <= @max_count }

    prove is_copied(readings, earlier, @scene, from, plain_end)
    room = min(wanted - count, @scene.size - column)
    proof copied_readings(readings, earlier, @scene, from, min(plain_end, column + room))
    if others == 0 and room >= row_size {
      (count, column) = (count + row_size, column + row_size)
    } else {
      size = min(others.trailing_zeros(), room)
      (count, column) = (count + size, column + size)
      if size < room { column = @pass_run(column) }
    }
  }

  @column = column
  count
}

// Notes the run of markers that starts here, and returns its end.
inline fn Separator.pass_run(edit self, start: Size) -> Size fails OutOfRange {
  proved require @last_run_end <= start < @scene.size
  proved require every at in @last_run_end..start { @scene[at] <= @max_count }
  claim if succeeds { start < result <= @scene.size }
  claim @scene == old @scene and @max_count == old @max_count
  claim if succeeds {
    @last_run_end == result and readings_of(@scene[start..]) == readings_of(@scene[result..])
  }

  claim if fails OutOfRange { column } { column == start and @scene[start] < dead }
  claim never panics

  marker = @scene[start]
  if not is_marker(marker) { fail OutOfRange { column: start } }

  var end = start
  loop {
    decreases @scene.size - end
    invariant start <= end <= @scene.size and every at in start..end { @scene[at] == marker }

    @scene.prefetch(end + fetch_ahead)
    row = rows.padded_at(@scene, end)
    others = masks.bitmask_x32(k => row[k] != marker)
    proof lowest_bit(others)
    prove every at in end..end + others.trailing_zeros() {
      at < @scene.size and @scene[at] == marker
    } by {
      prove not has_bit(others, at - end)
    }

    if others != 0 {
      end += others.trailing_zeros()
      break
    }

    end += row_size
  }

  proof next_run(@scene, @last_run_end, start, end)
  @passed = proof_only(
    @passed
      + [Run { gap: start - @last_run_end, size: end - start, is_saturated: marker == saturated }]
  )
  leb128.put(edit @runs, u64(start - @last_run_end))
  leb128.put(edit @runs, u64(2 * (end - start) + Int(marker == saturated)))
  @run_count += 1
  @column = end
  @last_run_end = end
  end
}

// Writes the scene's markers.
pub fn Separator.write(self, edit out: List<u8>) {
  proved require @is_at_end()
  claim out == old out + bytes_of(runs_of(@scene))

  proof readings_start_no_run(@scene, @last_run_end, @column)
  leb128.put(edit out, u64(@run_count))
  out.extend(@runs)
}

// Builds a scene by putting the markers back among its readings, as they come.
pub type Merger {
  runs: [Run],  // Those that haven't been put back.
  gap: Size,    // How many more readings come before the first of those.
  scene: List<u16> = [],
  pub readonly all_runs: ProofOnly<List<Run>>,
  pub readonly given: ProofOnly<List<u16>> = proof_only([]),  // The readings so far.
}

// Whether every run has been put back that the readings so far reach.
pub spec fn Merger.is_up_to_date(self) -> Bool { @state() == start_of(@all_runs).after(@given) }

// The scene that has these runs of markers among these readings.
pub spec fn merged(runs: [Run], readings: [u16]) -> [u16] {
  run = runs.first() else return readings
  if run.gap > readings.size { return readings }
  readings[..run.gap] + run.samples() + merged(runs[1..], readings[run.gap..])
}

pub fn Merger.new(runs: [Run], width: Size) -> Merger {
  claim result.all_runs == runs and result.given == [] and result.is_up_to_date()

  var merger = Merger { runs, gap: runs.first()?.gap else 0, all_runs: proof_only(runs) }
  merger.scene.reserve_exact(width)
  merger.add([])
  merger
}

pub fn Merger.add(edit self, readings: [u16]) {
  claim @all_runs == old @all_runs and @given == old @given + readings
  claim @state() == (old self).state().after(readings)
  claim if (old self).is_up_to_date() { @is_up_to_date() }

  proof readings_can_come_in_parts(start_of(@all_runs), @given, readings)
  @given = proof_only(@given + readings)
  var rest = readings
  while @runs.first() is some(run) and @gap <= rest.size {
    decreases @runs.size
    invariant @state().after(rest) == (old self).state().after(readings)

    @scene.extend(rest[..@gap])
    @scene.grow_by(run.size, if run.is_saturated { saturated } else { dead })
    rest = rest[@gap..]
    @runs = @runs[1..]
    @gap = @runs.first()?.gap else 0
  }

  @scene.extend(rest)
  if not @runs.is_empty() { @gap -= rest.size }
}

pub fn Merger.finish(take self) -> List<u16> {
  proved require @is_up_to_date() and @all_runs.sum(run => run.gap) <= @given.size
  claim result == merged(@all_runs, @given)

  // Every run was put back.
  claim result.size == @given.size + @all_runs.sum(run => run.size)

  proof state_has_merged(start_of(@all_runs), @given)
  proof merged_has_every_run(@all_runs, @given)
  take @scene
}

// Returns the runs of a scene of this width, and how many readings it has.
pub fn read(edit input: cursor.Cursor, width: Size) -> (List<Run>, Size) {
  claim if succeeds { result.0.sum(run => run.gap) <= result.1 <= width }
  claim if succeeds { result.1 + result.0.sum(run => run.size) == width }
  claim every sent: List<Run> {
    if comes_next(old input.rest, sent, width) {
      succeeds and result.0 == sent and old input.rest == bytes_of(sent) + input.rest
    }
  }

  var runs = List<Run>(), columns_left = width, reading_count = width
  count = input.varint_size()
  for i in 0..count {
    invariant reading_count + runs.sum(run => run.size) == width
    invariant every sent: List<Run> {
      if comes_next(old input.rest, sent, width) {
        count == sent.size
          and runs == sent[..i]
          and old input.rest == leb128.encoding(count) + sent[..i].flat_map(run_bytes) + input.rest
      }
    }

    invariant runs.sum(run => run.gap) + columns_left == reading_count <= width

    prove every sent: List<Run> {
      if comes_next(old input.rest, sent, width) {
        input.rest.starts_with(run_bytes(sent[i])) and sent[i].gap + sent[i].size <= columns_left
      }
    } by {
      prove sent == sent[..i] + [sent[i]] + sent[i + 1..]
    }

    run = read_run(edit input)
    if run.gap + run.size > columns_left { fail Malformed {} }
    runs.push(run)
    columns_left -= run.gap + run.size
    reading_count -= run.size
  }

  (runs, reading_count)
}

// Whether the bytes start with these runs, and they fit in a scene of this width.
pub spec fn comes_next(bytes: [u8], runs: [Run], width: Int) -> Bool {
  bytes.starts_with(bytes_of(runs))
    and runs.sum(run => run.gap) + runs.sum(run => run.size) <= width < 1 << 55
}

inline fn read_run(edit input: cursor.Cursor) -> Run {
  claim every sent: Run {
    if (old input.rest).starts_with(run_bytes(sent)) and sent.size < 1 << 55 {
      succeeds and result == sent and old input.rest == run_bytes(sent) + input.rest
    }
  }

  gap = input.varint_size()
  size_and_kind = input.varint_size()
  Run { gap, size: size_and_kind / 2, is_saturated: size_and_kind % 2 == 1 }
}
