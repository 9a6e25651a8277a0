// Times fitting a full disk into budgets from ample to impossible, against packing each line once
// at every tolerance, and what an even scan adds. The argument is the width of a line.
//
// Simulating an image takes far longer than sending it, so the disk is 16 copies of one image.
import noisepack { Codec, Line, Noise, ScanLine, Settings, Tolerance }
import parallel
import random
import ../simulator { Detector }
import ../support/imagery { scan_row, side }
import ../support/timing { time_of }

const image_count = 16
const detector_count = 320
const overhead = 6
const tolerance_lists: List<List<Tolerance>> = [[0.5, 1, 2, 4], [1]]
const detector = Detector { dark_level: 400.0, read_noise: 4.0, gain: 0.25, max_count: 16_383 }

fn make_disk(width: Size) -> List<ScanLine> {
  image = parallel.filled_by(side, row => {
    var rng = random.stream(1, row)
    scan_row(detector, row, edit rng, position: row % detector_count, width: width)
  })

  // With every scene optional, and no limits, there are the most moves.
  List.filled_by(image_count * side, number => ScanLine {
    line: Line { ..image[number % side], number: u64(number) },
    priority: u8(number % 3),
    is_optional: true,
  })
}

// Returns the scan's cost, or the budget that it needs.
fn cost_of(codec: Codec, disk: [ScanLine], budget: Size, is_even: Bool = false) -> Size {
  codec.pack_scan(disk, budget, overhead, is_even).cost catch :no_room(needed) { Size(needed) }
}

fn main() {
  disk = make_disk(Env.args().first()?.to_int() else side)
  noise = Noise { dark_level: 400, dark_variance: 16, gain: 0.25 }
  for tolerances in tolerance_lists {
    detectors = List.filled(detector_count, noise)
    codec = Codec(Settings { detectors, max_count: 16_383, seed: 42, tolerances })
    once_each = time_of(() => {
      for entry in disk {
        for tolerance in tolerances { _ = codec.pack(entry.line, tolerance) }
      }
    }).float_seconds()

    Console.print("Packing each line at {tolerances} takes {once_each.to_fixed(2)} s.")
    (least, most) = (cost_of(codec, disk, 0), cost_of(codec, disk, 1 << 56))
    for budget in [most, most - 1, (least + most) / 2, (3 * least + most) / 4, least, 0] {
      seconds = time_of(() => { _ = cost_of(codec, disk, budget) }).float_seconds()
      Console.print(
        "  A budget of {budget.with_commas()} takes {(seconds / once_each).to_fixed(2)} times that."
      )

      even_time = time_of(() => { _ = cost_of(codec, disk, budget, is_even: true) })
      added = even_time.float_seconds() - seconds
      packings = added / once_each * F64(tolerances.size)
      Console.print("    An even scan adds {packings.to_fixed(2)} packings of each line.")
    }
  }
}
