// Lines, packets and settings. Fits and scans are tested in api_tests/.
import codec as bytes_codec
import random

const settings = Settings {
  detectors: [
    Noise { dark_level: 40, dark_variance: 4, gain: 0.25 },
    Noise { dark_level: 90, dark_variance: 30, gain: 1.5 },
    Noise.zero(),
  ],
  max_count: 1023,
  seed: 7,
}

type Detector = Int where 0 <= it < 3
type Reading = Int where 0 <= it <= 1023

fn line_of(detector: Detector, number: u64, scene: [Reading]) -> Line {
  Line { detector, number, scene: scene.map(reading => u16(reading)) }
}

fn sample_line(detector: Detector, number: u64) -> Line {
  var rng = random.new(number)
  var line = line_of(detector, number, List.filled_by(200, column => 4 * column + rng.below(40)))
  line.calibration = [[41, 39, 40, dead, 42], [801, 790, 812]]
  line.scene[50] = dead
  line.scene[150..160].fill(saturated)
  line
}

fn with_checksum(body: [u8]) -> List<u8> { concat([body, crc.crc32c(0, body).le_bytes()]) }

fn expect_faithful(sent: Line, received: Received) {
  back = received.line
  expect back.detector == sent.detector and back.number == sent.number
  expect back.calibration == sent.calibration
  expect back.scene.size == sent.scene.size
  for column, reading in sent.scene {
    if reading == dead or reading == saturated {
      expect back.scene[column] == reading
      continue
    }

    expect back.scene[column] <= settings.max_count
    limit = F64(received.tolerance.units) / 100.0 * settings.detectors[sent.detector].sigma(reading)
    expect (F64(back.scene[column]) - F64(reading)).abs() <= limit + 1e-9
  }
}

test "readings come back within the tolerance" (
  detector: Detector,
  number: u64,
  scene: List<Reading>,
) {
  codec = Codec(settings)
  line = line_of(detector, number, scene)
  for tolerance in settings.tolerances {
    received = codec.unpack(codec.pack(line, tolerance))
    expect received.tolerance == tolerance
    expect_faithful(line, received)
  }
}

type Sample = reading(Reading) | dead | saturated

test "markers come back exactly, among any readings" (detector: Detector, samples: List<Sample>) {
  scene = samples.map(sample => match sample {
    :reading(count) => u16(count)
    :dead => dead
    :saturated => saturated
  })

  codec = Codec(settings)
  line = Line { detector, number: 0, scene }
  expect_faithful(line, codec.unpack(codec.pack(line, 4)))
}

test "calibration views come back exactly, at the coarsest tolerance" (
  calibration: List<List<u16>>,
) {
  codec = Codec(settings)
  line = Line { ..sample_line(1, 0), calibration }
  expect_faithful(line, codec.unpack(codec.pack(line, 4)))
}

test "the highest readings don't turn into markers" {
  codec = Codec(Settings { ..settings, max_count: 65_533, tolerances: [4] })
  scene = List.filled_by(2000, i => u16(65_533 - i / 10))
  back = codec.unpack(codec.pack(Line { detector: 1, number: 0, scene }, 4)).line.scene
  expect back.max() == 65_533
}

test "a dead detector's line takes only a few bytes" {
  codec = Codec(settings)
  line = Line { detector: 2, number: 0, scene: List.filled(5000, dead) }
  expect codec.pack(line, 1).size < 20 and codec.unpack(codec.pack(line, 1)).line == line
}

// The settings of README.md's scan examples.
const readme_settings = Settings {
  detectors: [Noise { dark_level: 400, dark_variance: 16, gain: 0.25 }],
  max_count: 16_383,
  seed: 42,
}

test "an empty line takes 14 bytes" {
  codec = Codec(readme_settings)
  line = Line { detector: 0, number: 0, scene: [] }
  packet = codec.pack(line, 0.5)
  expect packet.size == 14 and codec.unpack(packet).line == line
  expect codec.pack_to_fit(line, 14) == packet
  expect codec.pack_to_fit(line, 13) fails :no_room(14)
}

test "a line with every number at an end of its range comes back exactly" {
  codec = Codec(readme_settings)
  line = Line {
    detector: 0,
    number: u64.max_value(),
    calibration: [[], [0, 65_535, 65_534, 20_000]],
    scene: [0, 16_383, dead, saturated],
  }

  packet = codec.pack(line, 4)
  expect packet.size == 102 and codec.unpack(packet).line == line
}

test "a tolerance of zero is lossless" {
  codec = Codec(Settings { ..settings, tolerances: [0] })
  expect codec.unpack(codec.pack(sample_line(1, 5), 0)).line == sample_line(1, 5)
}

test "lines decode the same whichever others are lost, and in any order" (arrivals: List<u8>) {
  lines = List.filled_by(9, i => sample_line(i % 3, u64(i / 3)))
  satellite = Codec(settings)
  packets = lines.map(line => satellite.pack(line, 1))
  with_none_lost = packets.map(packet => satellite.unpack(packet))

  ground = Codec(settings)
  for arrival in arrivals {
    expect ground.unpack(packets[arrival % 9]) == with_none_lost[arrival % 9]
  }
}

// A step is about 100 counts here, so plain rounding would turn this ramp into two or three bands.
test "a smooth ramp keeps its shape, down each column" {
  codec = Codec(settings)
  ramp = List.filled_by(200, column => Reading(600 + column))
  var totals = [0; 200]
  for number in 0..2500 {
    scene = codec.unpack(codec.pack(line_of(0, u64(number), ramp), 4)).line.scene
    for column, reading in scene { totals[column] += reading }
  }

  for column, total in totals { expect (total - 2500 * ramp[column]).abs() < 2500 * 5 / 2 }
}

test "a tight link gets the finest table that fits" {
  codec = Codec(Settings { ..settings, tolerances: [2, 0, 0.5] })
  line = sample_line(0, 1)
  (exact, fine, coarse) = (codec.pack(line, 0), codec.pack(line, 0.5), codec.pack(line, 2))
  expect exact.size > fine.size > coarse.size

  expect codec.pack_to_fit(line, exact.size) == exact
  expect codec.pack_to_fit(line, exact.size - 1) == fine
  expect codec.pack_to_fit(line, fine.size - 1) == coarse
  expect codec.pack_to_fit(line, coarse.size - 1) fails :no_room(needed) and needed == coarse.size
  expect codec.pack_to_fit(Line { ..line, detector: 3 }, 9000) fails :unknown_detector(3)
}

test "a line that doesn't suit the settings is refused" {
  codec = Codec(Settings { ..settings, max_width: 3 })
  line = line_of(0, 0, [1, 2, 1023])
  expect codec.pack(line, 1) succeeds
  expect codec.pack(Line { ..line, detector: 3 }, 1) fails :unknown_detector(3)
  expect codec.pack(line, 0.75) fails :unknown_tolerance(_)
  expect codec.pack(Line { ..line, scene: [1, 2, 3, 4] }, 1) fails :too_wide(4)
  expect codec.pack(Line { ..line, scene: [1, 1024, 3] }, 1) fails :out_of_range(1)
  expect codec.pack(Line { ..line, scene: [dead, 1, dead - 1] }, 1) fails :out_of_range(2)
}

test "a flipped bit, a cut or an extra byte is refused" {
  codec = Codec(settings)
  packet = codec.pack(sample_line(0, 1), 1)
  for bit in 0..packet.size * 8 {
    var flipped = copy packet
    flipped[bit / 8] ^= u8(1) << (bit % 8)
    expect codec.unpack(flipped) fails :damaged
  }

  for size in 0..packet.size { expect codec.unpack(packet[..size]) fails :damaged }
  expect codec.unpack(packet + [0]) fails :damaged
}

test "two packets that are joined end to end are refused" {
  codec = Codec(readme_settings)
  space_scene = [u16(398), 404, 401, 395].repeat(100)
  space = Line { detector: 0, number: 1, calibration: [[399, 403]], scene: space_scene }
  sea = Line { ..space, number: 2, scene: [u16(1500), 1512, 1481, 1507].repeat(100) }
  expect codec.unpack(codec.pack(space, 1) + codec.pack(sea, 1)) fails :damaged
}

test "a packet of the wrong length is refused, even with a good checksum" {
  codec = Codec(settings)
  packet = codec.pack(sample_line(0, 1), 1)
  body = packet[..packet.size - 4]
  for size in 0..body.size {
    expect codec.unpack(with_checksum(body[..size])) fails :damaged
  }

  expect codec.unpack(with_checksum(concat([body, "x"]))) fails :damaged
}

test "a packet from other settings is refused" {
  packet = Codec(settings).pack(sample_line(0, 1), 1)
  fit = settings.detectors[0]
  for other in [
    Settings { ..settings, seed: 8 },
    Settings { ..settings, max_count: 1024 },
    Settings { ..settings, tolerances: [2] },
    Settings { ..settings, detectors: [] },
    Settings { ..settings, detectors: [Noise { ..fit, dark_level: 41 }] },
    Settings { ..settings, detectors: [Noise { ..fit, dark_variance: 4.000001 }] },
    Settings { ..settings, detectors: [Noise { ..fit, gain: 0.250001 }] },
  ] {
    expect Codec(other).unpack(packet) fails :other_settings
  }

  expect Codec(Settings { ..settings, max_width: 199 }).unpack(packet) fails :too_wide(200)
}

test "every bit of the seed and the noise is in the fingerprint" {
  packet = Codec(settings).pack(sample_line(0, 1), 1)
  fit = settings.detectors[0]
  fits = List.filled_by(16, bit => Noise { ..fit, dark_level: fit.dark_level ^ (1 << bit) })
    + List.filled_by(52, bit => Noise {
      ..fit,
      dark_variance: Millionths.units(fit.dark_variance.units ^ (1 << bit)),
    })
    + List.filled_by(36, bit => Noise {
      ..fit,
      gain: Millionths.units(fit.gain.units ^ (1 << bit)),
    })

  others = fits.map(other_fit => Settings { ..settings, detectors: [other_fit] })
    + List.filled_by(64, bit => Settings { ..settings, seed: settings.seed ^ (u64(1) << bit) })
  for other in others { expect Codec(other).unpack(packet) fails :other_settings }
}

test "changing other detectors or tolerances doesn't disturb a packet" {
  packet = Codec(settings).pack(sample_line(0, 1), 1)
  changed = Settings { ..settings, detectors: [settings.detectors[0]], tolerances: [3, 1] }
  expect Codec(changed).unpack(packet) == Codec(settings).unpack(packet)
}

test "settings reach the ground unchanged, as JSON" (sent: Settings) {
  expect json.decode<Settings>(json.encode(sent)) == sent
}

const settings_json =
  `{"detectors":[{"dark_level":40,"dark_variance":4,"gain":0.25}],"max_count":1023,"seed":7}`

test "impossible settings are refused as they're read" {
  expect json.decode<Settings>(settings_json).detectors[0] == settings.detectors[0]
  for (good, bad) in [("0.25", "-1"), ("1023", "65534"), (":7", `:7,"tolerances":[]`)] {
    expect json.decode<Settings>(settings_json.replace(good, bad)) fails json.Error { .. }
  }
}

test "a forged packet is refused, or gives readings in range" (changes: List<(u8, u8)>) {
  codec = Codec(settings)
  packet = codec.pack(sample_line(0, 1), 1)
  var body = copy packet[..packet.size - 4]
  for (at, byte) in changes.first_items(3) { body[Int(at) % body.size] = byte }

  received = codec.unpack(with_checksum(body)) catch _ { return }
  expect received.line.scene.all(sample => sample <= 1023 or sample == dead or sample == saturated)
}

// If this fails, stored packets would decode differently, so format_version has to change.
test "the format doesn't drift" {
  codec = Codec(settings)
  scene: List<u16> = [0, 45, 200, dead, 600, 610, 1023, saturated]
  packet = codec.pack(Line { detector: 0, number: 300, calibration: [[41, 39]], scene }, 1)
  expect bytes_codec.hex(packet)
    == "2c0392fe0064ac020801022900f1ffffff0f0203020303000084000118f0ffffff1f00000017000000ff9688ca"
  expect codec.unpack(packet).line.scene == [0, 47, 201, dead, 589, 603, 1023, saturated]
}
