import random
import ../../noisepack { Noise, Settings, dead }

const detectors = [
  Noise { dark_level: 40, dark_variance: 16, gain: 0.25 },
  Noise { dark_level: 40, dark_variance: 0.5, gain: 0 },
  Noise.zero(),
]

// A tolerance above 1.27 takes one more byte in a packet's header.
const some_tolerances: List<Tolerance> = [0, 0.5, 1, 1.27, 1.28, 2, 4, 1000]

// Its tolerances are in any order, and may repeat.
fn draw_codec(edit rng: random.Rng) -> Codec {
  tolerances = List.filled_by(1 + rng.below(5), _ => some_tolerances[rng.below(8)])
  Codec(Settings { detectors, max_count: 255, seed: 7, tolerances })
}

// Short scenes often tie, and often grow as they're coarsened.
fn draw_line(number: Size, edit rng: random.Rng) -> Line {
  (level, spread) = (rng.below(200), [1, 8, 56][rng.below(3)])
  var scene =
    List.filled_by([0, 1, 9, 40, 40, 90][rng.below(6)], _ => u16(level + rng.below(spread)))
  if rng.below(10) == 0 { scene.fill(dead) }
  Line { detector: rng.below(5) % 3, number: u64(number), calibration: [[39, 43]], scene }
}

fn draw_good_scan(codec: Codec, edit rng: random.Rng) -> List<ScanLine> {
  limits = some_tolerances.filter(limit => codec.settings.tolerances.any(other => other <= limit))
  List.filled_by(rng.below(7), number => ScanLine {
    line: draw_line(number, edit rng),
    priority: [u8(0), 0, 1, 255][rng.below(4)],
    limit: if rng.below(3) == 0 { limits[rng.below(limits.size)] } else { none },
    is_optional: rng.below(2) == 0,
  })
}

// Returns the answer that both give, or none if both refuse the scan in the same way.
fn agreed_answer(
  codec: Codec,
  lines: [ScanLine],
  budget: Size,
  overhead: Size,
  is_even: Bool,
) -> PackedScan? {
  expected = pack_scan(codec, lines, budget, overhead, is_even) catch refusal {
    expect codec.pack_scan(lines, budget, overhead, is_even) fails actual and actual == refusal
    return none
  }

  expect codec.pack_scan(lines, budget, overhead, is_even) == expected
  expected
}

test "a scan gives way as the model does, at each budget where its answer changes" (
  seed: u32,
  overhead: u8,
) {
  var rng = random.new(seed)
  codec = draw_codec(edit rng)
  lines = draw_good_scan(codec, edit rng)

  var budget = 10_000
  while budget >= 0
      and agreed_answer(codec, lines, budget, overhead, is_even: false) is some(packed) {
    expect codec.pack_scan(lines, packed.cost, overhead) == packed
    even = agreed_answer(codec, lines, budget, overhead, is_even: true)
    expect codec.pack_scan(lines, packed.cost, overhead, is_even: true) == even
    budget = packed.cost - 1
  }
}

test "a scan with faults is refused as the model refuses it" (seed: u32, budget: u16) {
  var rng = random.new(seed)
  codec = draw_codec(edit rng)
  var lines = draw_good_scan(codec, edit rng)
  for edit entry in lines {
    if rng.below(12) == 0 { entry.line.detector = 3 }
    if rng.below(8) == 0 { entry.line.scene.push(256) }
    if rng.below(4) == 0 { entry.limit = 0.49 }
    if rng.below(2) == 0 { entry.line.number = 0 }
  }

  _ = agreed_answer(codec, lines, budget, 0, is_even: each(false, true))
}

test "a scan of equals goes no coarser than a tolerance at which it all fits" (
  seed: u32,
  priority: u8,
  overhead: u8,
) {
  is_even = each(false, true)
  var rng = random.new(seed)
  codec = draw_codec(edit rng)
  lines = draw_good_scan(codec, edit rng).map(entry => ScanLine { ..entry, priority, limit: none })
  for tolerance in codec.settings.tolerances {
    budget = lines.sum(entry => codec.pack(entry.line, tolerance).size + overhead)
    for sent in codec.pack_scan(lines, budget, overhead, is_even).lines {
      expect sent.tolerance <= tolerance and not sent.is_withheld
    }
  }
}
