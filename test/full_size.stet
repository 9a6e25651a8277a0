// Sends a full-disk image, and the widest line, through one codec on all cores.
import noisepack { Codec, Line, Settings, Tolerance, dead, saturated }
import parallel
import random
import ../simulator { Detector }
import ../support/imagery { calibrate, scan_row, side }
import ../support/true_noise { sigma_at }

const max_count = 16_383

data Errors { total: Int = 0, total_square: Int = 0 }

// Panics if the line breaks a rule. The bound is checked against the detector's true noise, so this
// tries the fit as well.
fn send(codec: Codec, detector: Detector, line: Line, tolerance: Tolerance) -> Errors {
  back = codec.unpack(codec.pack(line, tolerance)).line
  if back.calibration != line.calibration { panic("a calibration view changed") }
  if back.scene.size != line.scene.size { panic("the width changed") }

  var errors = Errors {}
  for column, sample in line.scene {
    error = Int(back.scene[column]) - sample
    is_marker = sample == dead or sample == saturated
    limit = if is_marker { 0.0 } else { F64(tolerance.units) / 100.0 * sigma_at(sample, detector) }
    if F64(error.abs()) > limit { panic("{sample} came back as {back.scene[column]}") }
    errors.total += error
    errors.total_square += error * error
  }

  errors
}

fn scan(imager: [Detector], row: Size, width: Size) -> Line {
  var rng = random.stream(1, row)
  position = row % imager.size
  scan_row(imager[position], row, edit rng, position, width, brightest: 17_000.0)
}

fn main() {
  var rng = random.new(1)
  imager = List.filled_by(16, index => {
    Detector { dark_level: 400.0, read_noise: 4.0 + F64(index), gain: 0.25, max_count }
  })

  detectors = imager.map(detector => calibrate(detector, edit rng))
  settings = Settings { detectors, max_count, seed: 42 }
  codec = Codec(settings)
  by_row = parallel.map(List.filled_by(side, row => row), row => {
    line = scan(imager, row, side)
    send(codec, imager[line.detector], line, settings.tolerances[row / 16 % 4])
  })

  // Errors with no bias add up to about the root of their squares.
  drift = F64(by_row.sum(row => row.total)) / F64(by_row.sum(row => row.total_square)).sqrt()
  if drift.abs() > 4.0 { panic("the image's mean moved by {drift} standard errors") }

  _ = send(codec, imager[0], scan(imager, 0, settings.max_width), 1)
  Console.print("The image's mean moved by {drift.to_fixed(2)} standard errors.")
}
