// Calibrates a simulated imager, sends a picture down at each tolerance, and reports what it cost.
import noisepack { Codec, Line, Noise, Settings, dead, saturated }
import random
import ../simulator { Detector }

const max_count = 16_383
const width = 2048
const height = 128

// Only the brightest clouds saturate.
const brightest_signal = 18_000.0

// The last detector is dead.
const imager = [
  Detector { dark_level: 400.0, read_noise: 4.0, gain: 0.25, max_count },
  Detector { dark_level: 380.0, read_noise: 6.0, gain: 0.3, max_count },
  Detector { dark_level: 415.0, read_noise: 12.0, gain: 0.6, max_count },
  Detector { dark_level: 390.0, read_noise: 5.0, gain: 0.25, max_count, is_dead: true },
]

fn calibrate(index: Size, edit rng: random.Rng) -> Noise {
  detector = imager[index]
  space = detector.view(0.0, 4000, edit rng)
  blackbody = detector.view(9000.0, 4000, edit rng)
  noise = noisepack.fit_noise(space, [blackbody]) catch problem {
    Console.print("Detector {index} will be sent exactly, since {problem}.")
    return Noise.zero()
  }

  dark = u16(noise.dark_level)
  Console.print(
    "Detector {index} has noise of {noise.sigma(dark).to_fixed(1)} counts in the dark, "
      + "and {noise.sigma(max_count).to_fixed(1)} at full scale."
  )

  noise
}

fn scan(row: Size, edit rng: random.Rng) -> Line {
  detector = imager[row % imager.size]
  Line {
    detector: row % imager.size,
    number: u64(row),
    calibration: [detector.view(0.0, 16, edit rng), detector.view(9000.0, 16, edit rng)],
    scene: List.filled_by(width, column => {
      detector.observe(brightest_signal * simulator.weather(row, column), edit rng)
    }),
  }
}

// Prints the size of the packets, and how far the readings moved. The dead detector would flatter
// the size, so it's counted for each reading and not each sample.
fn report(codec: Codec, lines: [Line], tolerance: noisepack.Tolerance) {
  var bytes = 0, readings = 0, total_error = 0, worst = 0.0
  for line in lines {
    packet = codec.pack(line, tolerance)
    bytes += packet.size
    back = codec.unpack(packet).line
    for column, sample in line.scene {
      if sample == dead or sample == saturated { continue }
      error = Int(back.scene[column]) - sample
      readings += 1
      total_error += error
      worst = max(worst, F64(error.abs()) / codec.settings.detectors[line.detector].sigma(sample))
    }
  }

  print_row([
    "{tolerance}",
    (F64(8 * bytes) / F64(readings)).to_fixed(2),
    "{worst.to_fixed(2)} x noise",
    "{(F64(total_error) / F64(readings)).to_fixed(2)} counts",
  ])
}

fn print_row(cells: [Text]) {
  Console.print(cells.map(cell => cell.pad_start(16)).join(""))
}

// Sends each line in at most max_bytes, over a link that loses some and damages others.
fn send_over_bad_link(codec: Codec, lines: [Line], max_bytes: Size) {
  Console.print("\nWith {max_bytes} bytes for each line, and a bad link:")
  for line in lines {
    var packet = codec.pack_to_fit(line, max_bytes)
    if line.number == 1 { continue }
    if line.number == 4 { packet[100] ^= 1 }

    received = codec.unpack(packet) catch problem {
      Console.print("  One was dropped, since {problem}.")
      continue
    }

    Console.print(
      "  Line {received.line.number} came in {packet.size} bytes, within {received.tolerance} x noise."
    )
  }
}

fn main() {
  var rng = random.new(2027)
  detectors = List.filled_by(imager.size, index => calibrate(index, edit rng))
  codec = Codec(Settings { detectors, max_count, seed: 42, tolerances: [0, 0.25, 0.5, 1, 2, 4] })
  lines = List.filled_by(height, row => scan(row, edit rng))

  Console.print("\n{height} lines of {width} 14-bit samples:")
  print_row(["tolerance", "bits a reading", "worst error", "mean error"])
  for tolerance in codec.settings.tolerances { report(codec, lines, tolerance) }
  send_over_bad_link(codec, lines[..8], 860)
}
