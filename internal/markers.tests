test "the format, worked by hand" {
  (runs, readings) = separate([5, 6, dead, dead, saturated, 7])
  var out = List<u8>()
  write(runs, edit out)
  expect out == [2, 2, 4, 0, 3] and readings == [5, 6, 7]
}

// Half of these are markers, and the others are the readings next to them.
type HighSample = Int where 65_532 <= it <= 65_535

test "any scene comes back" (samples: List<HighSample>) {
  scene = samples.map(sample => u16(sample))
  (runs, readings) = separate(scene)
  expect readings == scene.filter(sample => sample < 65_534)

  var out = List<u8>()
  write(runs, edit out)
  var input = cursor.new(out)
  expect read(edit input, scene.size) == (runs, readings.size) and input.is_at_end()
  expect merge(runs, readings) == scene
}

test "a run that passes the end of the line is refused" {
  var input = cursor.new([2, 2, 4, 0, 3])
  expect read(edit input, 4) fails Malformed {}
}
