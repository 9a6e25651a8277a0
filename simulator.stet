// A simulated detector, with read noise and shot noise, for trying the package without a satellite.

pub module

import random
import ./internal/counts { dead, saturated }

pub type Count = counts.Count

pub data Detector {
  dark_level: F64,   // The mean count with no signal.
  read_noise: F64,   // The standard deviation with no signal, in counts.
  gain: F64,         // Counts per electron.
  max_count: Count,  // Anything brighter is saturated.
  is_dead: Bool = false,
} where 0.0 <= dark_level <= 65_535.0, 0.0 <= read_noise <= 65_535.0, 0.0 <= gain <= 65_535.0

// The true standard deviation, for a signal in counts above the dark level.
pub fn Detector.sigma(self, signal: F64) -> F64 {
  (@read_noise * @read_noise + @gain * signal).sqrt()
}

// Returns one noisy sample of a signal, which is in counts above the dark level.
pub fn Detector.observe(self, signal: F64, edit rng: random.Rng) -> u16 {
  require signal >= 0.0 and signal.is_finite()

  if @is_dead { return dead }
  level = (@dark_level + signal + @sigma(signal) * rng.normal()).round()

  // Only a signal far above any range has noise that overflows.
  if level > F64(@max_count) or not level.is_finite() { return saturated }

  // A converter reads zero for anything below its range.
  u16(level.to_int_clamped(0, @max_count))
}

// Returns samples of a steady signal, such as deep space or a blackbody.
pub fn Detector.view(self, signal: F64, size: Size, edit rng: random.Rng) -> List<u16> {
  require signal >= 0.0 and signal.is_finite()

  List.filled_by(size, _ => @observe(signal, edit rng))
}

// Returns the brightness of a made-up Earth, from 0 to 1: a dim, smooth sea with bright, ragged
// clouds.
pub fn weather(row: Int, column: Int) -> F64 {
  (y, x) = (F64(row), F64(column))
  sea = 0.08 + 0.03 * (x / 700.0 + y / 450.0).sin()

  // Each wave is about half as long and half as high as the last, and points another way.
  var swirl = 0.0, length = 160.0, height = 1.0
  for wave in 0..5 {
    angle = 2.4 * F64(wave)
    swirl += height * ((x * angle.cos() + y * angle.sin()) / length + 1.5 * swirl).sin()
    (length, height) = (length / 2.1, height / 2.0)
  }

  cloud = ((swirl - 0.3) / 1.5).clamp(0.0, 1.0)
  sea + (1.0 - sea) * cloud * cloud
}
