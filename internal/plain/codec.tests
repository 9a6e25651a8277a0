import random
import ../../noisepack
import ../counts { saturated }
import ../noise { Millionths, Noise }

// Spreads evenly over the powers of two, so that small numbers are as likely as large ones.
fn any_below_power(edit rng: random.Rng, max_bits: Int) -> Int {
  rng.below(1 << rng.below(max_bits + 1))
}

fn any_settings(edit rng: random.Rng) -> Settings {
  max_count = [0, 1, 255, 1023, 4095, 16_383, 16_384, 65_533, rng.below(3000)][rng.below(9)]
  noise = Noise {
    dark_level: rng.below(max_count + 1) / 4,
    dark_variance: Millionths.units(100_000 * any_below_power(edit rng, 14)),
    gain: Millionths.units(10_000 * any_below_power(edit rng, 12)),
  }

  tolerances = List.filled_by(2, _ => Tolerance(Hundredths.units(25 * rng.below(20))))
  Settings { detectors: [noise], max_count, seed: u64(rng.below(1000)), tolerances }
}

// Stretches of ramps, noise, spikes and markers.
fn any_samples(edit rng: random.Rng, size: Size, max_count: Size) -> List<u16> {
  var samples = List<u16>()
  while samples.size < size {
    var level = rng.below(max_count + 1)
    slope = any_below_power(edit rng, 8) - any_below_power(edit rng, 8)
    spread = any_below_power(edit rng, 16) + 1
    kind = rng.below(8)
    for _ in 0..=any_below_power(edit rng, 9) {
      level += slope
      reading = u16((level + rng.below(spread)).clamp(0, max_count))
      samples.push(match kind {
        0 => saturated
        1 => [reading, dead, saturated][rng.below(3)]
        2 => if rng.below(30) == 0 { reading } else { 0 }
        else => reading
      })
    }
  }

  samples.truncate(size)
  samples
}

fn any_line(edit rng: random.Rng, max_count: Size) -> Line {
  Line {
    detector: 0,
    number: u64(any_below_power(edit rng, 40)),
    calibration: List.filled_by(rng.below(3), _ => {
      size = any_below_power(edit rng, 8)
      any_samples(edit rng, size, 65_533)
    }),
    scene: any_samples(edit rng, [rng.below(70), rng.below(3000)][rng.below(2)], max_count),
  }
}

fn outcome<T, E: Shown>(call: fn() -> T fails E) -> (T?, Text) {
  answer = call() catch refusal { return (none, "{refusal}") }
  (answer, "")
}

test "the tuned code packs and unpacks any line as the plain code does" (seed: u32) {
  var rng = random.new(seed)
  settings = any_settings(edit rng)
  (plain, tuned) = (Codec(settings), noisepack.Codec(settings))
  for _ in 0..6 {
    var line = any_line(edit rng, settings.max_count)
    for tolerance in settings.tolerances {
      packet = plain.pack(line, tolerance)
      expect tuned.pack(line, tolerance) == packet
      expect tuned.unpack(packet) == plain.unpack(packet)

      budget = packet.size - rng.below(2) * rng.below(packet.size / 4)
      expect outcome(() => tuned.pack_to_fit(line, budget))
        == outcome(() => plain.pack_to_fit(line, budget))
    }

    // These may be out of range.
    for _ in 0..min(line.scene.size, 2) {
      line.scene[rng.below(line.scene.size)] = u16(rng.below(65_536))
    }

    expect outcome(() => tuned.pack_to_fit(line, 9000))
      == outcome(() => plain.pack_to_fit(line, 9000))
  }
}

test "the tuned code treats a forged packet as the plain code does" (seed: u32) {
  var rng = random.new(seed)
  settings = any_settings(edit rng)
  (plain, tuned) = (Codec(settings), noisepack.Codec(settings))
  packet = plain.pack(any_line(edit rng, settings.max_count), settings.tolerances[0])
  for _ in 0..30 {
    var forged = copy packet[..packet.size - 4]
    at = forged.size - 1 - any_below_power(edit rng, 12) % forged.size
    match rng.below(4) {
      0 => forged[at] ^= u8(1) << rng.below(8)
      1 => forged[at] = forged[at].rotate_left(1)  // This keeps the number of unary numbers.
      2 => forged.replace_range(at, at, List.filled(rng.below(16), u8(0)))
      else => forged.truncate(at)
    }

    forged.put_le32(crc.crc32c(0, forged))
    expect outcome(() => tuned.unpack(forged)) == outcome(() => plain.unpack(forged))
  }
}
