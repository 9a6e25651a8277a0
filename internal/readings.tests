import ./dither
import ./noise { Noise }

type Reading = u16 where it <= 1023

const typical = Noise { dark_level: 40, dark_variance: 4, gain: 0.25 }

test "packing adds nothing to the table's own rounding" (readings: List<Reading>, seed: u64) {
  rounding = Table.new(typical, 1, 1023)
  dithers = dither.for_line(seed, 0, 0, readings.size)
  var out = List<u8>()
  write(readings.map(reading => u16(reading)), rounding, dithers, edit out)

  var input = cursor.new(out)
  expected = List.filled_by(readings.size, i => {
    rounding.restore(rounding.rounder.round(readings[i], dithers[i]), dithers[i])
  })

  expect read(edit input, rounding, dithers) == expected and input.is_at_end()
}

test "a steady reading costs about a bit and a third" {
  var out = List<u8>()
  steady = List.filled(8000, u16(each(500, 503, 507)))
  write(steady, Table.new(typical, 1, 1023), dither.for_line(1, 0, 0, 8000), edit out)
  expect F64(out.size * 8) / 8000.0 < 1.4
}

test "a code that the table doesn't have is refused" {
  rounding = Table.new(typical, 1, 1023)
  var last = cursor.new(u16(rounding.code_count() - 1).le_bytes())
  expect read(edit last, rounding, [0]) == [1023]

  var beyond = cursor.new(u16(rounding.code_count()).le_bytes())
  expect read(edit beyond, rounding, [0]) fails Malformed {}
}
