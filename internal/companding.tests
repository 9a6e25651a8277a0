import ./noise { Hundredths, Millionths, max_gain, max_variance }
import ./plain/companding as plain
import ./rounding { strip_size }
import ./rows { batch_size }

const typical = Noise { dark_level: 40, dark_variance: 4, gain: 0.25 }

fn round_all(rounder: Rounder, take readings: List<u16>, take dithers: List<u8>) -> List<u16> {
  size = readings.size.round_up(strip_size)
  readings.grow_to(size, 0)
  dithers.grow_to(size, 0)
  var codes = List.filled(size, u16(0))
  for start in 0..size by batch_size {
    end = min(start + batch_size, size)
    rounder.round_rows(readings[start..end], dithers[start..end], edit codes[start..end])
  }

  codes
}

fn restore_all(rounding: Table, take codes: List<u16>, take dithers: List<u8>) -> List<u16> {
  size = codes.size.round_up(row_size)
  codes.grow_to(size, 0)
  dithers.grow_to(size, 0)
  for i in 0..size / row_size {
    rounding.restore(edit codes.chunk(i, row_size), dithers.chunk(i, row_size))
  }

  codes
}

// Tries every reading with every dither. The limit is worked out in floats, from the spec's words.
fn expect_faithful(noise: Noise, tolerance: Tolerance, max_count: Count) {
  rounding = Table.new(noise, tolerance, max_count)
  model = plain.Table.new(noise, tolerance, max_count)
  expect rounding.code_count() == model.code_count()

  size = max_count + 1
  dithers = List.filled_by(256 * size, i => u8(i / size))
  readings = List.filled_by(size, reading => u16(reading)).repeat(256)
  codes = round_all(rounding.rounder, readings, dithers)
  all_restored = restore_all(rounding, codes, dithers)

  for reading in 0..=max_count {
    probe = u8(reading * 7 % 256)
    expect rounding.rounder.round(u16(reading), probe) == model.round(u16(reading), probe)

    signal = F64(max(reading - noise.dark_level, 0))
    variance = (F64(noise.dark_variance.units) + F64(noise.gain.units) * signal) / 1e6
    limit = F64(tolerance.units) / 100.0 * variance.sqrt()

    var lowest = reading, highest = reading, total_error = 0
    for dither in 0..256 {
      code = codes[dither * size + reading]
      restored = Int(all_restored[dither * size + reading])
      expect code == model.round(u16(reading), u8(dither))
      expect restored == model.restore(code, u8(dither))
      (lowest, highest) = (min(lowest, restored), max(highest, restored))
      total_error += restored - reading
    }

    expect F64(max(highest - reading, reading - lowest)) <= limit + 1e-9
    expect highest <= max_count

    // The mean error is at most 1/256 of a step, which is twice the limit and one count.
    expect F64(total_error.abs()) <= 2.0 * limit + 1.0
  }
}

test "a table worked by hand" {
  // An error of 1 is allowed everywhere, so the cells are 3 wide, but for those at the ends.
  rounding = Table.new(Noise { dark_level: 0, dark_variance: 1, gain: 0 }, 1, 10)
  expect rounding.starts[..rounding.code_count()] == [0, 0, 3, 6, 9, 10]
  expect [u8(0), 100, 200].map(dither => rounding.rounder.round(6, dither)) == [2, 3, 3]
  expect restore_all(rounding, [2, 3, 3], [0, 100, 200])[..3] == [5, 7, 6]
}

test "every reading stays within its limit, and keeps its average" {
  expect_faithful(typical, each<Tolerance>(0, 0.25, 0.5, 1, 4, 1000), 4095)
}

type SmallCount = Int where 0 <= it <= 300

test "any noise gives a faithful table" (
  noise: Noise,
  tolerance: Tolerance,
  max_count: SmallCount,
) {
  expect_faithful(noise, tolerance, max_count)
}

// Most values of Noise are so loud that one cell covers a small range.
test "quiet noise gives a faithful table" (dark_level: u8, variance: u8, gain: u8, tolerance: u8) {
  noise = Noise {
    dark_level,
    dark_variance: Millionths.units(Int(variance) * 100_000),
    gain: Millionths.units(Int(gain) * 10_000),
  }

  expect_faithful(noise, Hundredths.units(Int(tolerance) * 2), 400)
}

test "the widest range is faithful, from no noise to the most" {
  set_time_limit(120s)
  loudest = Noise { dark_level: 0, dark_variance: max_variance, gain: max_gain }
  sudden = Noise { dark_level: 30_000, dark_variance: 0, gain: max_gain }
  expect_faithful(each(Noise.zero(), typical, sudden, loudest), 2, 65_533)
}

// A table that kept every count would pass the tests above.
test "steps widen with the noise, and use nearly all that it allows" {
  starts = Table.new(typical, 1, 16_383).starts
  widths = List.filled_by(starts.size - 4, i => starts[i + 2] - starts[i + 1])
  expect widths.is_sorted()
  for i, width in widths {
    expect (F64(width) - 2.0 * typical.sigma(starts[i + 1])).abs() < 1.5
  }
}
