part of markers

// ## Taking markers out

// Where a stretch of this sample ends.
spec fn end_of(scene: [u16], sample: u16, column: Int) -> Int {
  decreases scene.size - column
  claim column <= result <= max(column, scene.size)
  claim every at in column..result { scene.get(at) == sample }
  claim scene.get(result) != sample

  if scene.get(column) == sample { end_of(scene, sample, column + 1) } else { column }
}

// The runs from this column on, if the last one before it ended at `last_end`.
spec fn runs_from(scene: [u16], last_end: Int, column: Int) -> [Run] {
  decreases scene.size - column
  claim result.size <= max(scene.size - column, 0)

  if not (0 <= last_end <= column < scene.size <= 1 << 56) { return [] }
  if scene[column] < dead { return runs_from(scene, last_end, column + 1) }
  end = end_of(scene, scene[column], column)
  run = Run { gap: column - last_end, size: end - column, is_saturated: scene[column] == saturated }
  [run] + runs_from(scene, end, end)
}

proof fn readings_start_no_run(scene: [u16], last_end: Int, column: Int) {
  require 0 <= last_end <= column <= scene.size <= 1 << 56
  require every at in last_end..column { scene[at] < dead }
  claim runs_from(scene, last_end, last_end) == runs_from(scene, last_end, column)

  if column > last_end { readings_start_no_run(scene, last_end, column - 1) }
}

proof fn next_run(scene: [u16], last_end: Int, start: Int, end: Int) {
  require 0 <= last_end <= start < end <= scene.size <= 1 << 56, scene[start] >= dead
  require every at in last_end..start { scene[at] < dead }
  require every at in start..end { scene[at] == scene[start] }, scene.get(end) != scene[start]

  spec run = Run {
    gap: start - last_end,
    size: end - start,
    is_saturated: scene[start] == saturated,
  }

  claim runs_from(scene, last_end, last_end) == [run] + runs_from(scene, end, end)
  claim readings_of(scene[start..]) == readings_of(scene[end..])

  readings_start_no_run(scene, last_end, start)
}

// Whether the readings start with the earlier ones, and then this stretch of the scene.
spec fn is_copied(readings: [u16], earlier: [u16], scene: [u16], from: Int, to: Int) -> Bool {
  0 <= from <= to <= scene.size
    and earlier.size + to - from <= readings.size
    and (every i in 0..earlier.size { readings[i] == earlier[i] })
    and (every i in earlier.size..earlier.size + to - from {
      readings[i] == scene[from + i - earlier.size]
    })
}

proof fn copied_readings(readings: [u16], earlier: [u16], scene: [u16], from: Int, to: Int) {
  require is_copied(readings, earlier, scene, from, to), every at in from..to { scene[at] < dead }

  spec copied = readings[..earlier.size + to - from]
  claim earlier + readings_of(scene[from..]) == copied + readings_of(scene[to..])
}

proof fn lowest_bit(mask: u32) {
  claim every k in 0..32 { k >= mask.trailing_zeros() or not has_bit(mask, k) } by bits
  claim if mask == 0 {
    mask.trailing_zeros() == 32
  } else {
    has_bit(mask, mask.trailing_zeros())
  } by bits
}

// ## Putting them back

pub proof fn runs_and_readings_fill_the_scene(scene: [u16]) {
  require scene.size <= 1 << 56

  spec runs = runs_of(scene)
  claim runs.sum(run => run.gap) <= readings_of(scene).size
  claim runs.sum(run => run.size) + readings_of(scene).size == scene.size
  claim runs.size <= scene.size

  runs_fill_the_scene(scene, 0, 0)
}

// Merging a scene's runs with other readings puts each marker in its own column, and each reading
// in the column of the one that it stands for.
pub proof fn merging_keeps_columns(scene: [u16], readings: [u16], column: Int) {
  require 0 <= column < scene.size <= 1 << 56, readings.size == readings_of(scene).size

  spec (back, place) = (merged(runs_of(scene), readings), readings_of(scene[..column]).size)
  claim if scene[column] >= dead {
    back.get(column) == scene[column]
  } else {
    readings_of(scene).get(place) == scene[column] and back.get(column) == readings.get(place)
  }

  merged_is_replaced(scene, 0, 0, readings)
  replaced_at(scene, readings, column)
}

// The scene, with these in place of its readings.
spec fn replaced(scene: [u16], readings: [u16]) -> [u16] {
  sample = scene.first() else return readings
  if sample >= dead or readings.is_empty() { return [sample] + replaced(scene[1..], readings) }
  [readings[0]] + replaced(scene[1..], readings[1..])
}

proof fn replaced_at(scene: [u16], readings: [u16], column: Int) {
  require 0 <= column < scene.size, readings.size == readings_of(scene).size
  claim replaced(scene, readings).get(column)
    == if scene[column] >= dead {
      some(scene[column])
    } else {
      readings.get(readings_of(scene[..column]).size)
    }

  if column > 0 {
    replaced_at(scene[1..], if scene[0] >= dead { readings } else { readings[1..] }, column - 1)
  }
}

proof fn markers_are_not_replaced(scene: [u16], readings: [u16], start: Int, end: Int) {
  require 0 <= start <= end <= scene.size, every at in start..end { scene[at] >= dead }
  decreases end - start
  claim replaced(scene[start..], readings) == scene[start..end] + replaced(scene[end..], readings)

  if start < end { markers_are_not_replaced(scene, readings, start + 1, end) }
}

proof fn merged_is_replaced(scene: [u16], last_end: Int, column: Int, readings: [u16]) {
  require 0 <= last_end <= column <= scene.size <= 1 << 56
  require readings.size == column - last_end + readings_of(scene[column..]).size
  decreases scene.size - column

  spec gap = column - last_end
  claim merged(runs_from(scene, last_end, column), readings)
    == readings[..gap] + replaced(scene[column..], readings[gap..])

  if column < scene.size and scene[column] < dead {
    merged_is_replaced(scene, last_end, column + 1, readings)
  } else if column < scene.size {
    spec end = end_of(scene, scene[column], column)
    markers_are_not_replaced(scene, readings[gap..], column, end)
    merged_is_replaced(scene, end, end, readings[gap..])
  }
}

proof fn runs_fill_the_scene(scene: [u16], last_end: Int, column: Int) {
  require 0 <= last_end <= column <= scene.size <= 1 << 56
  decreases scene.size - column

  spec (runs, count) = (runs_from(scene, last_end, column), readings_of(scene[column..]).size)
  claim runs.sum(run => run.gap) <= column - last_end + count
  claim runs.sum(run => run.size) + count == scene.size - column

  if column < scene.size and scene[column] < dead {
    runs_fill_the_scene(scene, last_end, column + 1)
  } else if column < scene.size {
    spec end = end_of(scene, scene[column], column)
    runs_fill_the_scene(scene, end, end)
  }
}

spec fn Run.samples(self) -> [u16] {
  range_list(0, @size).map(_ => if @is_saturated { saturated } else { dead })
}

// What a Merger holds.
spec data MergeState { scene: List<u16>, runs: List<Run>, gap: Int }

spec fn Merger.state(self) -> MergeState { MergeState { scene: @scene, runs: @runs, gap: @gap } }

spec fn start_of(runs: [Run]) -> MergeState {
  MergeState { scene: [], runs, gap: runs.first()?.gap else 0 }
}

spec fn MergeState.after(self, readings: [u16]) -> MergeState {
  decreases @runs.size

  if @runs.is_empty() { return MergeState { ..self, scene: @scene + readings } }
  if @gap > readings.size {
    return MergeState { ..self, scene: @scene + readings, gap: @gap - readings.size }
  }

  @past_run(readings[..max(@gap, 0)]).after(readings[max(@gap, 0)..])
}

spec fn MergeState.past_run(self, readings: [u16]) -> MergeState {
  run = @runs.first() else return self
  MergeState { ..start_of(@runs[1..]), scene: @scene + readings + run.samples() }
}

proof fn readings_can_come_in_parts(state: MergeState, first: [u16], second: [u16]) {
  require state.gap >= 0
  decreases state.runs.size
  claim state.after(first).after(second) == state.after(first + second)

  if not state.runs.is_empty() and state.gap <= first.size {
    readings_can_come_in_parts(state.past_run(first[..state.gap]), first[state.gap..], second)
  } else if not state.runs.is_empty() and state.gap <= first.size + second.size {
    prove (first + second)[state.gap..] == second[state.gap - first.size..]
  }
}

proof fn state_has_merged(state: MergeState, readings: [u16]) {
  require state.gap == start_of(state.runs).gap
  decreases state.runs.size
  claim state.after(readings).scene == state.scene + merged(state.runs, readings)

  if not state.runs.is_empty() and state.gap <= readings.size {
    state_has_merged(state.past_run(readings[..state.gap]), readings[state.gap..])
  }
}

pub proof fn merged_has_every_run(runs: [Run], readings: [u16]) {
  require runs.sum(run => run.gap) <= readings.size
  claim merged(runs, readings).size == readings.size + runs.sum(run => run.size)

  if runs.first() is some(first) { merged_has_every_run(runs[1..], readings[first.gap..]) }
}
