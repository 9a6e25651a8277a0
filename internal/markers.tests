import ./plain/markers as plain

// Returns the stored markers, and the readings, which are taken this many at a time.
fn separated(scene: [u16], at_once: Size) -> (List<u8>, List<u16>) {
  var separator = Separator(scene, 65_533), readings = List<u16>(), out = List<u8>()
  var part = List.filled(at_once + row_size, u16(0))
  loop {
    count = separator.next(at_once, edit part)
    if count == 0 { break }
    readings.extend(part[..count])
  }

  separator.write(edit out)
  (out, readings)
}

test "the format, worked by hand" {
  (out, readings) = separated([5, 6, dead, dead, saturated, 7], 1)
  expect out == [2, 2, 4, 0, 3] and readings == [5, 6, 7]
}

// Half of these are markers, and the others are the readings next to them.
type HighSample = Int where 65_532 <= it <= 65_535

test "any scene comes back" (samples: List<HighSample>, at_once: u8) {
  scene = samples.map(sample => u16(sample))
  (out, readings) = separated(scene, Int(at_once) + 1)
  expect readings == scene.filter(sample => sample < 65_534)

  var plain_out = List<u8>()
  plain.write(plain.separate(scene).0, edit plain_out)
  expect out == plain_out

  var input = cursor.new(out)
  (runs, reading_count) = read(edit input, scene.size)
  expect reading_count == readings.size and input.is_at_end()
  var merger = Merger(runs, scene.size)
  for part in readings.chunks(Int(at_once) + 1) { merger.add(part) }
  expect merger.finish() == scene
}

test "a run that passes the end of the line is refused" {
  var input = cursor.new([2, 2, 4, 0, 3])
  expect read(edit input, 4) fails Malformed {}
}
