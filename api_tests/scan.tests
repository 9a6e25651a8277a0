// Scans, as a caller sees them.
import noisepack { Codec, Line, Noise, Received, ScanError, ScanLine, Settings, Tolerance, dead }

const settings = Settings {
  detectors: [
    Noise { dark_level: 400, dark_variance: 16, gain: 0.25 },
    Noise { dark_level: 400, dark_variance: 0.5, gain: 0 },
  ],
  max_count: 16_383,
  seed: 42,
}

fn line_of(detector: Size, number: u64, samples: [u16]) -> ScanLine {
  ScanLine {
    line: Line { detector, number, calibration: [[399, 403]], scene: samples.repeat(100) },
  }
}

const space = line_of(0, 1, [398, 404, 401, 395])
const sea = line_of(0, 2, [1500, 1512, 1481, 1507])
const cloud = line_of(0, 3, [9010, 9335, 9762, 9290])
const gone = line_of(0, 4, [dead; 4])
const bay = line_of(0, 7, [1500, 1512, 1481, 1507])
const quiet = line_of(1, 1, [398, 404, 401, 395])
const scan = [space, sea, cloud, gone]
const picture = [space, sea, cloud]

fn optional(entry: ScanLine) -> ScanLine { ScanLine { ..entry, is_optional: true } }

// Packs a scan, and checks how each line was sent. `withheld` lists positions in the scan.
fn expect_scan(
  codec: Codec,
  lines: [ScanLine],
  budget: Size,
  tolerances: [Tolerance],
  cost: Size,
  overhead: Size = 0,
  withheld: [Size] = [],
  is_even: Bool = false,
) {
  packed = codec.pack_scan(lines, budget, overhead, is_even)
  expect packed.lines.map(sent => sent.tolerance) == tolerances
  expect packed.cost == cost and packed.lines.sum(sent => sent.packet.size + overhead) == cost
  for position, sent in packed.lines {
    expect sent.is_withheld == withheld.has(position)
    var line = copy lines[position].line
    if sent.is_withheld { line.scene.clear() }
    expect sent.packet == codec.pack(line, sent.tolerance)
    expect codec.unpack(sent.packet).tolerance == sent.tolerance
  }
}

test "the sample lines have the sizes that these cases rest on" {
  codec = Codec(settings)
  sizes = [space, sea, cloud, gone, bay, quiet].map(entry => {
    settings.tolerances.map(tolerance => codec.pack(entry.line, tolerance).size)
  })

  expect sizes == [
    [146, 114, 97, 97],
    [164, 120, 102, 93],
    [315, 261, 210, 155],
    [27, 27, 28, 28],
    [165, 121, 102, 95],
    [264, 264, 182, 145],
  ]
}

test "a scan is coarsened until it fits, however the settings list their tolerances" {
  tolerances: List<Tolerance> = each([0.5, 1, 2, 4], [4, 1, 0.5, 2], [1, 0.5, 4, 0.5, 2, 1])
  codec = Codec(Settings { ..settings, tolerances })
  expect_scan(codec, scan, 652, [0.5, 0.5, 0.5, 0.5], cost: 652)
  expect_scan(codec, scan, 651, [0.5, 0.5, 1, 0.5], cost: 598)
  expect_scan(codec, scan, 521, [1, 1, 2, 0.5], cost: 471)
  expect_scan(codec, scan, 372, [2, 4, 4, 0.5], cost: 372)
  expect codec.pack_scan(scan, 371) fails :no_room(372)
}

test "each packet costs the overhead too" {
  codec = Codec(settings)
  expect_scan(codec, scan, 652, [0.5, 0.5, 1, 0.5], cost: 622, overhead: 6)
  expect codec.pack_scan(scan, 395, overhead: 6) fails :no_room(396)
  expect_scan(codec, [], 0, [], cost: 0, overhead: 6)
}

test "overheads that add up to more than an Int holds are refused, with the exact need" {
  lines =
    List.filled_by(128, number => ScanLine { line: Line { ..gone.line, number: u64(number) } })
  expect Codec(settings).pack_scan(lines, 1 << 56, overhead: 1 << 56) fails :no_room(needed)
    and needed == (i128(1) << 63) + 128 * 27
}

test "a line of higher priority is coarsened last" {
  codec = Codec(settings)
  lines = [space, sea, ScanLine { ..cloud, priority: each(1, 255) }, gone]
  expect_scan(codec, lines, 532, [2, 4, 0.5, 0.5], cost: 532)
  expect_scan(codec, lines, 531, [2, 4, 1, 0.5], cost: 478)
}

test "a line may reach its limit, but not pass it" {
  codec = Codec(settings)
  lines = [space, sea, ScanLine { ..cloud, limit: each(1, 1.5, 1.99) }, gone]
  expect_scan(codec, lines, 478, [2, 4, 1, 0.5], cost: 478)
  expect codec.pack_scan(lines, 477) fails :no_room(478)
  expect codec.pack_scan([ScanLine { ..cloud, limit: 0.5 }], 314) fails :no_room(315)
}

test "optional scenes are withheld once no line can be coarsened" {
  codec = Codec(settings)
  lines = [optional(space), optional(sea), optional(ScanLine { ..cloud, priority: 1 }), gone]
  expect_scan(codec, lines, 372, [2, 4, 4, 0.5], cost: 372)
  expect_scan(codec, lines, 371, [2, 0.5, 4, 0.5], cost: 302, withheld: [1])
  expect_scan(codec, lines, 301, [0.5, 0.5, 4, 0.5], cost: 228, withheld: [0, 1])
  expect_scan(codec, lines, 227, [0.5, 0.5, 0.5, 0.5], cost: 96, withheld: [0, 1, 2])
  expect codec.pack_scan(lines, 95) fails :no_room(96)

  line = Line { detector: 0, number: 2, calibration: [[399, 403]], scene: [] }
  expect codec.unpack(codec.pack_scan(lines, 371).lines[1].packet)
    == Received { line, tolerance: 0.5 }
}

test "a scene that's already empty isn't withheld" {
  empty = ScanLine { line: Line { ..bay.line, scene: [] } }
  lines = [optional(sea), optional(empty)]
  expect_scan(Codec(settings), lines, 46, [0.5, 0.5], cost: 46, withheld: [0])
}

test "of two moves that save the same, the later line's is made" {
  expect_scan(Codec(settings), each([sea, bay], [bay, sea]), 328, [0.5, 1], cost: 285)
}

test "a line skips a tolerance that saves nothing, and waits for the next one's turn" {
  codec = Codec(settings)
  expect_scan(codec, [quiet, space], 409, [0.5, 1], cost: 378)
  expect_scan(codec, [quiet, space], 377, [2, 1], cost: 296)
}

test "the first bad line refuses a scan, for its first reason, whatever the budget" {
  codec = Codec(settings)
  budget = each(0, 10_000)
  strict = ScanLine { ..sea, limit: 0.25 }
  var broken = optional(strict)
  broken.line.scene[399] = 16_384

  expect codec.pack_scan([space, strict, cloud, gone], budget) fails :bad_line(1, :limit_too_fine)
  expect codec.pack_scan([space, broken, cloud, gone], budget) fails :bad_line(
    1,
    :cannot_pack(:out_of_range(399)),
  )
  expect codec.pack_scan([space, sea, space], budget) fails :bad_line(2, :repeat)

  expect codec.pack_scan([sea, strict], budget) fails :bad_line(1, :limit_too_fine)
  expect codec.pack_scan([space, space, broken], budget) fails :bad_line(1, :repeat)
  expect codec.pack_scan([line_of(2, 1, [0])], budget) fails :bad_line(
    0,
    :cannot_pack(:unknown_detector(2)),
  )
  expect Codec(Settings { ..settings, max_width: 399 })
    .pack_scan([optional(sea)], budget) fails :bad_line(0, :cannot_pack(:too_wide(400)))
}

test "a refusal says what's wrong" {
  expect "{ScanError.no_room(372)}" == "the scan needs a budget of at least 372 bytes"
  expect "{ScanError.bad_line(1, :cannot_pack(:out_of_range(399)))}"
    == "the line at position 1 is refused, since the reading in column 399 is above max_count"
}

test "an even scan has one tolerance, however the settings list theirs" {
  tolerances: List<Tolerance> = each([0.5, 1, 2, 4], [4, 1, 0.5, 2], [1, 0.5, 4, 0.5, 2, 1])
  codec = Codec(Settings { ..settings, tolerances })
  expect_scan(codec, picture, 625, [0.5, 0.5, 0.5], cost: 625, is_even: true)
  expect_scan(codec, picture, 624, [1, 1, 1], cost: 495, is_even: true)
  expect_scan(codec, picture, 494, [2, 2, 2], cost: 409, is_even: true)
  expect_scan(codec, picture, 408, [4, 4, 4], cost: 345, is_even: true)
  expect codec.pack_scan(picture, 344, is_even: true) fails :no_room(345)
}

test "a scan isn't even unless it's asked to be" {
  codec = Codec(settings)
  expect_scan(codec, picture, 624, [0.5, 0.5, 1], cost: 571)
  expect_scan(codec, picture, 408, [2, 2, 4], cost: 354)
  expect codec.pack_scan(picture, 624) == codec.pack_scan(picture, 624, is_even: false)
}

test "in an even scan, each priority has its own level" {
  codec = Codec(settings)
  two = [space, sea, ScanLine { ..cloud, priority: 1 }]
  expect_scan(codec, two, 624, [1, 1, 0.5], cost: 549, is_even: true)
  expect_scan(codec, two, 505, [4, 4, 0.5], cost: 505, is_even: true)
  expect_scan(codec, two, 504, [4, 4, 1], cost: 451, is_even: true)

  three = [space, ScanLine { ..sea, priority: 1 }, ScanLine { ..cloud, priority: 2 }]
  expect_scan(codec, three, 575, [2, 1, 0.5], cost: 532, is_even: true)
  expect_scan(codec, three, 345, [2, 4, 4], cost: 345, is_even: true)
}

test "an even scan's packets cost the overhead too, and it may be empty" {
  codec = Codec(settings)
  expect_scan(codec, picture, 642, [1, 1, 1], cost: 513, overhead: 6, is_even: true)
  expect_scan(codec, [], 0, [], cost: 0, overhead: 6, is_even: true)
}

test "a line that was coarsened and then withheld still sets the level" {
  codec = Codec(settings)
  lines = [space, optional(sea), optional(cloud)]
  expect_scan(codec, lines, 344, [4, 4, 0.5], cost: 213, withheld: [2], is_even: true)
  expect_scan(codec, lines, 212, [4, 0.5, 0.5], cost: 143, withheld: [1, 2], is_even: true)
  expect codec.pack_scan(lines, 142, is_even: true) fails :no_room(143)
}

test "all detectors share a level, even where it saves them nothing" {
  codec = Codec(settings)
  expect_scan(codec, [quiet, space], 409, [1, 1], cost: 378, is_even: true)
  expect_scan(codec, [quiet, space], 377, [2, 2], cost: 279, is_even: true)
}

test "a line whose limit is finer than its level goes as near as the limit allows" {
  codec = Codec(settings)
  lines = [ScanLine { ..quiet, limit: each(1, 1.99) }, space, cloud]
  expect_scan(codec, lines, 516, [0.5, 2, 4], cost: 516)
  expect_scan(codec, lines, 516, [1, 4, 4], cost: 516, is_even: true)
}

test "a line whose packet would grow stays finer than its level, even with bytes to spare" {
  // At 4 the scan would cost 373. That's over 372, and 400 mustn't be coarser than 372 is.
  codec = Codec(settings)
  expect_scan(codec, scan, each(372, 373, 400), [4, 4, 4, 1], cost: 372, is_even: true)
  expect_scan(codec, scan, 651, [1, 1, 1, 1], cost: 522, is_even: true)
  expect codec.pack_scan(scan, 371, is_even: true) fails :no_room(372)
}

test "a live line whose packet would grow stays finer than its level too" {
  codec = Codec(settings)
  renumbered = ScanLine { line: Line { ..space.line, number: 116 } }
  expect settings.tolerances.map(tolerance => codec.pack(renumbered.line, tolerance).size)
    == [143, 108, 95, 97]
  expect_scan(codec, [renumbered, sea, cloud], each(345, 390), [2, 4, 4], cost: 343, is_even: true)
}

test "an even scan keeps a limit while it withholds a scene" {
  codec = Codec(settings)
  lines = [ScanLine { ..sea, limit: 0.5 }, optional(space), cloud]
  expect_scan(codec, lines, 416, [0.5, 4, 4], cost: 416, is_even: true)
  expect_scan(codec, lines, 415, [0.5, 0.5, 4], cost: 342, withheld: [1], is_even: true)
  expect codec.pack_scan(lines, 341, is_even: true) fails :no_room(342)
}
