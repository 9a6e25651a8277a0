import noisepack { Codec, Line, Noise, Received, ScanError, ScanLine, Settings, Tolerance, dead }

const settings = Settings {
  detectors: [
    Noise { dark_level: 400, dark_variance: 16, gain: 0.25 },
    Noise { dark_level: 400, dark_variance: 0.5, gain: 0 },
  ],
  max_count: 16_383,
  seed: 42,
}

fn line_of(detector: Size, number: u64, samples: [u16]) -> ScanLine {
  ScanLine {
    line: Line { detector, number, calibration: [[399, 403]], scene: samples.repeat(100) },
  }
}

const space = line_of(0, 1, [398, 404, 401, 395])
const sea = line_of(0, 2, [1500, 1512, 1481, 1507])
const cloud = line_of(0, 3, [9010, 9335, 9762, 9290])
const gone = line_of(0, 4, [dead; 4])
const bay = line_of(0, 7, [1500, 1512, 1481, 1507])
const quiet = line_of(1, 1, [398, 404, 401, 395])
const scan = [space, sea, cloud, gone]

fn optional(entry: ScanLine) -> ScanLine { ScanLine { ..entry, is_optional: true } }

// `withheld` lists the positions of the scenes that should be.
fn expect_fit(
  codec: Codec,
  lines: [ScanLine],
  budget: Size,
  tolerances: [Tolerance],
  cost: Size,
  overhead: Size = 0,
  withheld: [Size] = [],
) {
  packed = codec.pack_scan(lines, budget, overhead)
  expect packed.lines.map(sent => sent.tolerance) == tolerances
  expect packed.cost == cost and packed.lines.sum(sent => sent.packet.size + overhead) == cost
  for position, sent in packed.lines {
    expect sent.is_withheld == withheld.has(position)
    var line = copy lines[position].line
    if sent.is_withheld { line.scene.clear() }
    expect sent.packet == codec.pack(line, sent.tolerance)
  }
}

test "the sample lines have the sizes that these cases rest on" {
  codec = Codec(settings)
  sizes = [space, sea, cloud, gone, bay, quiet].map(entry => {
    settings.tolerances.map(tolerance => codec.pack(entry.line, tolerance).size)
  })

  expect sizes == [
    [146, 114, 97, 97],
    [164, 120, 102, 93],
    [315, 261, 210, 155],
    [27, 27, 28, 28],
    [165, 121, 102, 95],
    [264, 264, 182, 145],
  ]
}

test "a scan is coarsened until it fits, however the settings list their tolerances" {
  tolerances: List<Tolerance> = each([0.5, 1, 2, 4], [4, 1, 0.5, 2], [1, 0.5, 4, 0.5, 2, 1])
  codec = Codec(Settings { ..settings, tolerances })
  expect_fit(codec, scan, 652, [0.5, 0.5, 0.5, 0.5], cost: 652)
  expect_fit(codec, scan, 651, [0.5, 0.5, 1, 0.5], cost: 598)
  expect_fit(codec, scan, 521, [1, 1, 2, 0.5], cost: 471)
  expect_fit(codec, scan, 372, [2, 4, 4, 0.5], cost: 372)
  expect codec.pack_scan(scan, 371) fails :no_room(372)
}

test "each packet costs the overhead too" {
  codec = Codec(settings)
  expect_fit(codec, scan, 652, [0.5, 0.5, 1, 0.5], cost: 622, overhead: 6)
  expect codec.pack_scan(scan, 395, overhead: 6) fails :no_room(396)
  expect_fit(codec, [], 0, [], cost: 0, overhead: 6)
}

test "overheads that add up to more than an Int holds are refused, with the exact need" {
  lines =
    List.filled_by(128, number => ScanLine { line: Line { ..gone.line, number: u64(number) } })
  expect Codec(settings).pack_scan(lines, 1 << 56, overhead: 1 << 56) fails :no_room(needed)
    and needed == (i128(1) << 63) + 128 * 27
}

test "a line of higher priority is coarsened last" {
  codec = Codec(settings)
  lines = [space, sea, ScanLine { ..cloud, priority: each(1, 255) }, gone]
  expect_fit(codec, lines, 532, [2, 4, 0.5, 0.5], cost: 532)
  expect_fit(codec, lines, 531, [2, 4, 1, 0.5], cost: 478)
}

test "a line may reach its limit, but not pass it" {
  codec = Codec(settings)
  lines = [space, sea, ScanLine { ..cloud, limit: each(1, 1.5, 1.99) }, gone]
  expect_fit(codec, lines, 478, [2, 4, 1, 0.5], cost: 478)
  expect codec.pack_scan(lines, 477) fails :no_room(478)
  expect codec.pack_scan([ScanLine { ..cloud, limit: 0.5 }], 314) fails :no_room(315)
}

test "optional scenes are withheld once no line can be coarsened" {
  codec = Codec(settings)
  lines = [optional(space), optional(sea), optional(ScanLine { ..cloud, priority: 1 }), gone]
  expect_fit(codec, lines, 372, [2, 4, 4, 0.5], cost: 372)
  expect_fit(codec, lines, 371, [2, 0.5, 4, 0.5], cost: 302, withheld: [1])
  expect_fit(codec, lines, 301, [0.5, 0.5, 4, 0.5], cost: 228, withheld: [0, 1])
  expect_fit(codec, lines, 227, [0.5, 0.5, 0.5, 0.5], cost: 96, withheld: [0, 1, 2])
  expect codec.pack_scan(lines, 95) fails :no_room(96)

  line = Line { detector: 0, number: 2, calibration: [[399, 403]], scene: [] }
  expect codec.unpack(codec.pack_scan(lines, 371).lines[1].packet)
    == Received { line, tolerance: 0.5 }
}

test "a scene that's already empty isn't withheld" {
  empty = ScanLine { line: Line { ..bay.line, scene: [] } }
  lines = [optional(sea), optional(empty)]
  expect_fit(Codec(settings), lines, 46, [0.5, 0.5], cost: 46, withheld: [0])
}

test "of two moves that save the same, the later line's is made" {
  expect_fit(Codec(settings), each([sea, bay], [bay, sea]), 328, [0.5, 1], cost: 285)
}

test "a line skips a tolerance that saves nothing, and waits for the next one's turn" {
  codec = Codec(settings)
  expect_fit(codec, [quiet, space], 409, [0.5, 1], cost: 378)
  expect_fit(codec, [quiet, space], 377, [2, 1], cost: 296)
}

test "the first bad line refuses a scan, for its first reason, whatever the budget" {
  codec = Codec(settings)
  budget = each(0, 10_000)
  strict = ScanLine { ..sea, limit: 0.25 }
  var broken = optional(strict)
  broken.line.scene[399] = 16_384

  expect codec.pack_scan([space, strict, cloud, gone], budget) fails :bad_line(1, :limit_too_fine)
  expect codec.pack_scan([space, broken, cloud, gone], budget) fails :bad_line(
    1,
    :cannot_pack(:out_of_range(399)),
  )
  expect codec.pack_scan([space, sea, space], budget) fails :bad_line(2, :repeat)

  expect codec.pack_scan([sea, strict], budget) fails :bad_line(1, :limit_too_fine)
  expect codec.pack_scan([space, space, broken], budget) fails :bad_line(1, :repeat)
  expect codec.pack_scan([line_of(2, 1, [0])], budget) fails :bad_line(
    0,
    :cannot_pack(:unknown_detector(2)),
  )
  expect Codec(Settings { ..settings, max_width: 399 })
    .pack_scan([optional(sea)], budget) fails :bad_line(0, :cannot_pack(:too_wide(400)))
}

test "a refusal says what's wrong" {
  expect "{ScanError.no_room(372)}" == "the scan needs a budget of at least 372 bytes"
  expect "{ScanError.bad_line(1, :cannot_pack(:out_of_range(399)))}"
    == "the line at position 1 is refused, since the reading in column 399 is above max_count"
}
