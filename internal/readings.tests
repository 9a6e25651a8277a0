import ./noise { Noise }
import ./plain/companding as plain_table
import ./plain/dither as plain_dither

type Reading = u16 where it <= 1023

const typical = Noise { dark_level: 40, dark_variance: 4, gain: 0.25 }

fn packed(readings: [u16], rounding: Table, offsets: Dither) -> List<u8> {
  var scene = Separator(readings, rounding.max_count)
  pack(edit scene, rounding.rounder, offsets, 1 << 40) else panic("it has room")
}

fn unpacked(edit input: cursor.Cursor, rounding: Table, offsets: Dither, count: Size) -> List<u16> {
  var scene = Merger([], count), index = Index()
  read(edit input, edit index, rounding, offsets, count, edit scene)
  scene.finish()
}

test "packing adds nothing to the table's own rounding" (readings: List<Reading>, seed: u64) {
  rounding = Table.new(typical, 1, 1023)
  offsets = dither.for_line(seed, 0, 0)
  dithers = plain_dither.for_line(seed, 0, 0, readings.size)
  out = packed(readings.map(reading => u16(reading)), rounding, offsets)

  var input = cursor.new(out)
  model = plain_table.Table.new(typical, 1, 1023)
  expected = List.filled_by(readings.size, i => {
    model.restore(model.round(readings[i], dithers[i]), dithers[i])
  })

  expect unpacked(edit input, rounding, offsets, readings.size) == expected and input.is_at_end()
}

test "a steady reading costs about a bit and a third" {
  steady = List.filled(8000, u16(each(500, 503, 507)))
  out = packed(steady, Table.new(typical, 1, 1023), dither.for_line(1, 0, 0))
  expect F64(out.size * 8) / 8000.0 < 1.4
}

test "a code that the table doesn't have is refused" {
  rounding = Table.new(typical, 1, 1023)
  offsets = dither.for_line(0, 0, 0)
  var last = cursor.new(u16(rounding.code_count() - 1).le_bytes())
  expect unpacked(edit last, rounding, offsets, 1) == [1023]

  var beyond = cursor.new(u16(rounding.code_count()).le_bytes())
  expect unpacked(edit beyond, rounding, offsets, 1) fails Malformed {}
}
