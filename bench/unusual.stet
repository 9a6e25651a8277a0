// Times lines that are nothing like a full-disk scan's, so that tuning for that doesn't slow them.
import noisepack { Codec, Line, Noise, Settings, Tolerance, dead }
import random
import ../support/timing { best_of }

const typical = Noise { dark_level: 400, dark_variance: 25, gain: 0.25 }
const quiet = Noise { dark_level: 400, dark_variance: 0.5, gain: 0.001 }
const loud = Noise { dark_level: 100, dark_variance: 900, gain: 40 }

// Formats the time of one call, as a column of the table.
fn microseconds_each<E>(calls: Size, work: fn(Size) fails E) -> Text fails E {
  best = best_of(7, () => {
    for call in 0..calls { work(call) }
  })

  (best.float_seconds() * 1e6 / F64(calls)).to_fixed(2).pad_start(9)
}

fn time_lines(
  name: Str,
  noise: Noise,
  max_count: noisepack.Count,
  tolerance: Tolerance,
  width: Size,
  sample: fn(Size) -> Int,
) {
  settings = Settings { detectors: [noise], max_count, seed: 42, tolerances: [tolerance] }
  codec = Codec(settings)
  lines = List.filled_by(min(2_000_000 / width + 1, 2000), number => {
    scene = List.filled_by(width, column => u16(sample(column)))
    Line { detector: 0, number: u64(number), scene }
  })

  var packets = List.filled(lines.size, List<u8>()), checksum = 0
  building = microseconds_each(3, _ => { checksum += Codec(settings).settings.max_count })
  packing = microseconds_each(lines.size, i => { packets[i] = codec.pack(lines[i], tolerance) })
  unpacking =
    microseconds_each(lines.size, i => { checksum += codec.unpack(packets[i]).line.scene[0] })
  Console.print("{name.pad_end(28)}{building}{packing}{unpacking}   {checksum}")
}

fn main() {
  var rng = random.new(1)
  Console.print("{"Microseconds".pad_end(28)}    table     pack   unpack   checksum")
  time_lines("5 samples", typical, 16_383, 0.5, 5, _ => rng.below(16_384))
  time_lines("100 samples", typical, 16_383, 1, 100, column => 150 * column + rng.below(99))
  time_lines("2^20 samples", typical, 16_383, 1, 1 << 20, column => column / 70 + rng.below(99))
  time_lines("random 16-bit", typical, 65_533, 0.5, 5424, _ => rng.below(65_534))
  time_lines("random 16-bit, lossless", typical, 65_533, 0, 5424, _ => rng.below(65_534))
  time_lines("quiet detector", quiet, 16_383, 0.5, 5424, column => 3 * column + rng.below(4))
  time_lines("loud detector", loud, 65_533, 4, 5424, column => 11 * column + rng.below(3000))
  time_lines("8 bits", typical, 255, 0.5, 5424, column => column / 25 + rng.below(16))
  time_lines("spikes", typical, 16_383, 4, 5424, _ => if rng.below(40) == 0 { 9000 } else { 500 })
  time_lines("half markers", typical, 16_383, 1, 5424, _ => if rng.below(2) == 0 {
    dead
  } else {
    9
  })
}
