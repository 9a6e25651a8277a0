// Fits a disk of 86,784 lines into budgets, and compares a smaller scan with the plain model. The
// lines are narrow, since the gate's build is slow. slow/full_width_scan.stet has real ones.
import noisepack { Codec, Line, Noise, PackedScan, ScanLine, Settings }
import parallel
import random
import ../internal/plain/scan as plain
import ../simulator { Detector }
import ../support/imagery { scan_row, side }

const image_count = 16
const overhead = 6
const detector = Detector { dark_level: 400.0, read_noise: 4.0, gain: 0.25, max_count: 16_383 }

fn make_line(row: Size, width: Size) -> Line {
  var rng = random.stream(1, row)
  scan_row(detector, row, edit rng, width: width)
}

fn vary_terms(edit lines: [ScanLine]) {
  var rng = random.new(2)
  for edit entry in lines {
    entry.priority = u8(85 * rng.below(4))
    entry.limit = if rng.below(4) == 0 { 1.5 } else { none }
    entry.is_optional = rng.below(2) == 0
  }
}

// Panics if the answer breaks a rule.
fn send(codec: Codec, lines: [ScanLine], budget: Size, is_even: Bool = false) -> PackedScan {
  packed = codec.pack_scan(lines, budget, overhead, is_even)
  if packed.lines.size != lines.size { panic("a line was lost") }
  if packed.cost != packed.lines.sum(sent => sent.packet.size + overhead) { panic("a wrong cost") }
  if packed.cost > budget { panic("a scan is over its budget") }

  for position, sent in packed.lines {
    var entry = copy lines[position]
    if entry.limit is some(limit) and sent.tolerance > limit { panic("a line passed its limit") }
    if sent.is_withheld and not entry.is_optional { panic("a needed scene was withheld") }
    if sent.is_withheld { entry.line.scene.clear() }
    if sent.packet != codec.pack(entry.line, sent.tolerance) { panic("a packet differs") }
  }

  packed
}

fn least_budget(codec: Codec, lines: [ScanLine]) -> Size {
  codec.pack_scan(lines, 0, overhead).cost catch :no_room(needed) { Size(needed) }
}

fn make_codec() -> Codec {
  noise = Noise { dark_level: 400, dark_variance: 16, gain: 0.25 }
  Codec(Settings { detectors: List.filled(image_count, noise), max_count: 16_383, seed: 42 })
}

pub fn send_full_disk(width: Size) {
  codec = make_codec()
  image = parallel.filled_by(side, row => make_line(row, width))
  var disk = List.filled_by(image_count * side, i => {
    ScanLine { line: Line { ..image[i % side], detector: i / side } }
  })

  budget = disk.sum(entry => codec.pack(entry.line, 1).size + overhead)

  // The lines have equal priorities and no limits, and they'd all fit at a tolerance of 1.
  packed = send(codec, disk, budget)
  if packed.lines.any(sent => sent.tolerance > 1) { panic("a line went coarser than it had to") }

  vary_terms(edit disk)
  least = least_budget(codec, disk)
  for is_even in [false, true] {
    if send(codec, disk, least, is_even).cost != least { panic("a smaller budget would have done") }
  }
}

fn compare_with_model() {
  codec = make_codec()
  var lines = List.filled_by(150, i => ScanLine { line: make_line(30 * i, 200) })
  vary_terms(edit lines)
  (least, most) = (least_budget(codec, lines), send(codec, lines, 1 << 56).cost)
  for budget in least..most by (most - least) / 8 {
    for is_even in [false, true] {
      expected = plain.pack_scan(codec, lines, budget, overhead, is_even)
      if send(codec, lines, budget, is_even) != expected {
        panic("the model differs at a budget of {budget}")
      }
    }
  }
}

fn main() {
  send_full_disk(width: 32)
  compare_with_model()
  Console.print("Every scan kept to its budget and its lines' terms.")
}
