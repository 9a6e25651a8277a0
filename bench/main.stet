// Times packing and unpacking on one core, for a full disk as a geostationary imager scans it.
import noisepack { Codec, Settings }
import random
import ../simulator { Detector }
import ../support/imagery { calibrate, scan_row, side }
import ../support/timing { best_of }

const detector_count = 16
const max_count = 16_383
const runs = 5

fn rate(time: Duration) -> Text { (F64(side * side) / time.float_seconds() / 1e6).to_fixed(0) }

fn main() {
  var rng = random.new(1)
  imager = List.filled_by(detector_count, index => {
    Detector { dark_level: 400.0, read_noise: 4.0 + F64(index) / 4.0, gain: 0.25, max_count }
  })

  detectors = imager.map(detector => calibrate(detector, edit rng))
  lines = List.filled_by(side, row => {
    position = row % detector_count
    scan_row(imager[position], row, edit rng, position, brightest: 17_000.0)
  })

  start = Clock.monotonic()
  codec = Codec(Settings { detectors, max_count, seed: 42, tolerances: [0, 0.5, 1, 2, 4] })
  Console.print("Built the tables in {(Clock.monotonic() - start).ms()} ms.")

  for tolerance in codec.settings.tolerances {
    var packets = List.filled(side, List<u8>()), checksum = 0
    packing = best_of(runs, () => {
      for row, line in lines { packets[row] = codec.pack(line, tolerance) }
    })

    unpacking = best_of(runs, () => {
      for packet in packets { checksum += codec.unpack(packet).line.scene[0] }
    })

    bits = F64(8 * packets.sum(packet => packet.size)) / F64(side * side)
    Console.print(
      "Tolerance {tolerance}: {bits.to_fixed(2)} bits a sample. Packs {rate(packing)} and unpacks "
        + "{rate(unpacking)} million samples a second (checksum {checksum})."
    )
  }
}
