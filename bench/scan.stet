// Times a whole full-disk scan on one core: fitting 320 detectors, building both ends' tables, and
// packing and unpacking 16 images. The argument is how many scans to run.
//
// Simulating an image takes far longer than sending it, so one image is sent 16 times, with new
// line numbers, tolerances and budgets. It's larger than the processor's caches.
import noisepack { Codec, Line, Noise, Settings }
import parallel
import random
import ../simulator { Detector }
import ../support/imagery { blackbody, scan_row, side }
import ../support/timing { time_of }

const image_count = 16
const detector_count = 320
const max_count = 16_383

data Views { space: List<u16>, lit: List<List<u16>> }

data Totals {
  fitting: Duration = 0s,
  building: Duration = 0s,
  packing: Duration = 0s,
  unpacking: Duration = 0s,
  bytes: Int = 0,
  lines_by_tolerance: [Int; 4] = [0; 4],
  checksum: u32 = 0,
}

fn make_imager(edit rng: random.Rng) -> List<Detector> {
  List.filled_by(detector_count, index => Detector {
    dark_level: 300.0 + 200.0 * rng.float(),
    read_noise: 2.0 + 8.0 * rng.float(),
    gain: 0.1 + 0.4 * rng.float(),
    max_count,
    is_dead: index % 70 == 33,
  })
}

fn make_line(imager: [Detector], row: Size) -> Line {
  var rng = random.stream(1, row)
  position = row % detector_count
  scan_row(imager[position], row, edit rng, position)
}

// Every fourth line has to fit a budget, of from 1.9 to 3.5 bits a sample.
fn pack(codec: Codec, line: Line, turn: Size) -> List<u8> {
  match turn % 4 {
    0 => codec.pack(line, 0.5)
    1 => codec.pack(line, 1)
    2 => codec.pack(line, if turn % 8 == 2 { 0.5 } else { 1 })
    else => codec.pack_to_fit(line, 1300 + turn * 37 % 1100)
  }
}

fn unpack_image(ground: Codec, packets: [List<u8>], edit totals: Totals) {
  for row, packet in packets {
    received = ground.unpack(packet)
    totals.bytes += packet.size
    totals.lines_by_tolerance[ground.settings.tolerances.find(received.tolerance) else 0] += 1
    totals.checksum = totals.checksum *% 31 +% packet.load_le32(packet.size - 4)
    totals.checksum +%= received.line.scene[row]
  }
}

fn scan(views: [Views], edit image: [Line], edit totals: Totals) {
  var detectors = List<Noise>()
  totals.fitting += time_of(() => {
    detectors =
      views.map(seen => noisepack.fit_noise(seen.space, seen.lit) catch _ { Noise.zero() })
  })

  settings = Settings { detectors, max_count, seed: 42 }
  var ends = List<Codec>()
  totals.building += time_of(() => { ends = [Codec(settings), Codec(settings)] })
  (satellite, ground) = (ends[0], ends[1])

  totals.checksum = 0
  for channel in 0..image_count {
    for row, edit line in image { line.number = u64(channel * side + row) }
    var packets = List<List<u8>>()
    totals.packing += time_of(() => {
      packets = List.filled_by(side, row => pack(satellite, image[row], row + channel))
    })

    totals.unpacking += time_of(() => unpack_image(ground, packets, edit totals))
  }
}

fn main() {
  scans = Env.args().first()?.to_int() else 10
  var rng = random.new(1)
  imager = make_imager(edit rng)
  views = imager.map(detector => Views {
    space: detector.view(0.0, 4000, edit rng),
    lit: [detector.view(blackbody, 4000, edit rng)],
  })

  var image = parallel.filled_by(side, row => make_line(imager, row))
  var totals = Totals {}
  for _ in 0..scans { scan(views, edit image, edit totals) }

  bits = F64(8 * totals.bytes) / F64(scans * image_count * side * side)
  Console.print("{bits.to_fixed(3)} bits a sample, checksum {totals.checksum}")
  Console.print("Lines at each tolerance: {totals.lines_by_tolerance.map(lines => lines / scans)}")
  for (part, time) in [
    ("fit", totals.fitting),
    ("tables", totals.building),
    ("pack", totals.packing),
    ("unpack", totals.unpacking),
    ("scan", totals.fitting + totals.building + totals.packing + totals.unpacking),
  ] {
    Console.print("{part}: {(time.float_seconds() * 1000.0 / F64(scans)).to_fixed(1)} ms")
  }
}
