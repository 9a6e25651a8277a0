// Compares the tuned codec with the plain one in a real build, since tests run vector code a lane
// at a time, and are too slow to meet many of the readings that are near a threshold.
import noisepack { Codec, Line, Millionths, Noise, Settings }
import parallel
import random
import ../internal/plain/codec as plain
import ../simulator { Detector }
import ../support/imagery { calibrate, scan_row }

fn compare(settings: Settings, lines: [Line]) {
  (tuned, original) = (Codec(settings), plain.Codec(settings))
  for line in lines {
    for tolerance in settings.tolerances {
      packet = original.pack(line, tolerance)
      if tuned.pack(line, tolerance) != packet { panic("a packet differs") }
      if tuned.unpack(packet) != original.unpack(packet) { panic("an unpacked line differs") }
      if tuned.pack_to_fit(line, packet.size) != original.pack_to_fit(line, packet.size) {
        panic("a fitted packet differs")
      }
    }
  }
}

// Some of one detector's lines of a full-disk image.
fn compare_weather(index: Size) {
  var rng = random.stream(1, index)
  detector = Detector {
    dark_level: 400.0,
    read_noise: 1.0 + 9.0 * rng.float(),
    gain: 0.6 * rng.float(),
    max_count: 16_383,
  }

  fit = calibrate(detector, edit rng)
  lines = List.filled_by(17, turn => {
    Line { ..scan_row(detector, 320 * turn + index, edit rng), number: u64(turn) }
  })

  compare(Settings { detectors: [fit], max_count: 16_383, seed: 42 }, lines)
}

// Every reading, in order and shuffled, for noise from far below a count to far above the range.
fn compare_every_reading(index: Size) {
  var rng = random.stream(2, index)
  max_count = [255, 4095, 16_383, 65_533, rng.below(65_534)][rng.below(5)]
  noise = Noise {
    dark_level: rng.below(max_count + 1) >> rng.below(8),
    dark_variance: Millionths.units(rng.below(1 << (16 + rng.below(32)))),
    gain: Millionths.units(rng.below(1 << (8 + rng.below(28)))),
  }

  lines = List.filled_by(8, number => {
    var scene = List.filled_by(max_count + 1, reading => u16(reading))
    if number % 2 == 1 { rng.shuffle(edit scene) }
    Line { detector: 0, number: u64(number), scene }
  })

  compare(Settings { detectors: [noise], max_count, seed: u64(index) }, lines)
}

fn main() {
  parallel.each_index(32, index => compare_weather(10 * index))
  parallel.each_index(120, index => compare_every_reading(index))
  Console.print("The tuned codec gave the plain one's answers.")
}
