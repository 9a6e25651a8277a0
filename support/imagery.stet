// The simulated imagery that the scripts and benchmarks send.
import noisepack { Line, Noise }
import random
import ../simulator { Detector }

// A full-disk image has this many lines, of this many samples.
pub const side = 5424

// The signal of the lit view, in counts above the dark level.
pub const blackbody = 9000.0

// Fits a detector to long views of space and the blackbody.
pub fn calibrate(detector: Detector, edit rng: random.Rng) -> Noise {
  space = detector.view(0.0, 4000, edit rng)
  noisepack.fit_noise(space, [detector.view(blackbody, 4000, edit rng)])
}

// Scans a row of the simulator's weather, after short views of space and the blackbody. The line's
// number is its row. `position` is the detector's in the settings, and `brightest` is the signal of
// the brightest cloud.
pub fn scan_row(
  detector: Detector,
  row: Size,
  edit rng: random.Rng,
  position: Size = 0,
  width: Size = side,
  brightest: F64 = 18_000.0,
) -> Line {
  Line {
    detector: position,
    number: u64(row),
    calibration: [detector.view(0.0, 32, edit rng), detector.view(blackbody, 32, edit rng)],
    scene: List.filled_by(width, column => {
      detector.observe(brightest * simulator.weather(row, column), edit rng)
    }),
  }
}
