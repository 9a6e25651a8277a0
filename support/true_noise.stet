// Sets a fit against the true noise of the simulated detector that it was made from.
import noisepack { Count, Noise }
import ../simulator { Detector }

// The true standard deviation of a reading, in counts.
pub fn sigma_at(reading: Count, detector: Detector) -> F64 {
  detector.sigma(max(F64(reading) - detector.dark_level, 0.0))
}

// The fitted noise of a reading, as a share of its true noise. Over 1 is too high.
pub fn ratio_at(reading: Count, fit: Noise, detector: Detector) -> F64 {
  fit.sigma(reading) / sigma_at(reading, detector)
}

// The highest of those ratios. Each variance bends up at its dark level, so a fit is highest at an
// end of the range or at the true bend.
pub fn worst_ratio(fit: Noise, detector: Detector) -> F64 {
  bend = detector.dark_level.to_int_clamped(0, detector.max_count)
  at_ends = max(ratio_at(0, fit, detector), ratio_at(detector.max_count, fit, detector))
  max(at_ends, ratio_at(bend, fit, detector))
}
