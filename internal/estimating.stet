// Estimates a detector's noise from the views that fitting.stet has chosen.
//
// Too much noise would round real signal away, while too little only costs bits. So each estimate
// errs low. They're worked out in steps, and only turned into counts at the end.
import ./counts { Count }
import ./noise { Gain, Millionths, Noise, Variance, max_gain }
import ./single_view { Range, Summary, summarize }

// How many standard errors each estimate is moved by, toward less noise.
const caution = 3.0

// A difference of this many standard errors isn't chance.
const significance = 5.0

// The most variance that the converter's rounding adds. A detector with next to no noise shows this
// much when its level is halfway between two counts, and none when it's on one.
const max_rounding_variance = 0.25

// How far apart a converter's codes are, in counts. It's 16 for 12 bits at the top of a 16-bit
// word.
pub type Step = u16 where it >= 1

// The views that a fit rests on.
pub data Calibration {
  step: Step,
  highest_above_floor: Count,  // The dark view's highest reading, in counts above the floor.

  // The rest are in steps.
  dark_in_steps: List<u16>,
  dark_range: Range,
  dark: Summary,
  lit: List<Summary>,
}

// The dark level is in counts above the floor.
pub fn Calibration.noise(self) -> Noise {
  claim result.dark_level <= @highest_above_floor

  // No proof follows these floats, though tests find them always in range. If one weren't, the
  // satellite should spend more bits, and not stop. So it gets the value that gives the least
  // noise.
  Noise {
    dark_level: @dark_level().to_int(0, @highest_above_floor) else @highest_above_floor,
    dark_variance: Variance.of(Millionths.from_float(@dark_variance(), :down) else 0) else 0,
    gain: Gain.of(Millionths.from_float(@gain(), :down) else 0) else 0,
  }
}

// Noise starts to grow at the dark level, so that errs high, though not past the view's readings.
pub fn Calibration.dark_level(self) -> F64 {
  level = min(@dark.mean + caution * @dark.error_of_mean(), F64(@dark_range.highest)).ceil()
  level * F64(@step) + F64(@remainder())
}

pub fn Calibration.dark_variance(self) -> F64 {
  variance = max(lowered(@dark.variance, @dark.relative_error()) - max_rounding_variance, 0.0)
  variance * F64(@step) * F64(@step)
}

// A slope errs low if it starts from the noisiest and dimmest that the dark view could have been.
pub fn Calibration.gain(self) -> F64 {
  reaches_floor = @dark_range.lowest == 0 and @remainder() == 0
  unclipped = if reaches_floor { before_clipping(@dark_in_steps, @dark.mean) } else { @dark }
  slope = unclipped.map(start => cautious_slope(before_rounding(start), @lit)) else 0.0
  min(slope * F64(@step), F64(max_gain))
}

// Every reading is this many counts above a whole number of steps.
fn Calibration.remainder(self) -> Int { @highest_above_floor % @step }

// A converter reads 0 for anything below its range, which hides some of a view's noise. This gives
// such a view the most variance that it could have had, or returns none if there's no telling.
fn before_clipping(view: [u16], mean: F64) -> Summary? {
  claim if result is some(summary) { summary.size >= 2 }

  // If a share q of normal noise isn't clipped, at least q^2 of its variance is left. The zeros are
  // set apart to work that out, since many of them would make the other readings look like spikes.
  rest = try summarize(view.filter(sample => sample > 0))
  odds = F64(view.count(sample => sample == 0)) / F64(rest.size)
  variance = rest.variance + odds * (rest.variance + rest.mean * rest.mean)
  Summary { mean, variance, size: rest.size }
}

fn before_rounding(dark: Summary) -> Summary {
  Summary { ..dark, mean: dark.mean - 0.5, variance: dark.variance + max_rounding_variance }
}

// Fits a line through the dark view by weighted least squares, and returns a low estimate of its
// slope.
fn cautious_slope(dark: Summary, lit: [Summary]) -> F64 {
  // A chance difference between two dim views would be a wild slope at the top of the range.
  if not lit.any(view => is_clearly_noisier(view, dark)) { return 0.0 }

  rise = lit.sum(view => pull(view, dark) * (view.variance - dark.variance))
  if rise <= 0.0 { return 0.0 }
  slope = rise / lit.sum(view => pull(view, dark) * (view.mean - dark.mean))

  // The lit views' errors partly cancel. The dark view's is in every term, so it doesn't.
  lit_error = lit.sum(view => (pull(view, dark) * view.error_about(slope)).powi(2)).sqrt()
  dark_error = lit.sum(view => pull(view, dark)) * dark.error_about(slope)
  lowered(slope, lit_error.hypot(dark_error) / rise)
}

// How much a lit view's variance counts toward the slope, which is its weight times its signal.
fn pull(lit: Summary, dark: Summary) -> F64 {
  (lit.mean - dark.mean) / (lit.standard_error().powi(2) + dark.standard_error().powi(2))
}

fn lowered(estimate: F64, relative_error: F64) -> F64 {
  estimate / (1.0 + caution * relative_error)
}

// This is the likelihood ratio test. Unlike a count of standard errors, it allows for how often a
// few readings are close together by chance.
fn is_clearly_noisier(lit: Summary, dark: Summary) -> Bool {
  if lit.variance <= dark.variance { return false }

  (freedom, dark_freedom) = (F64(lit.size - 1), F64(dark.size - 1))
  pooled = (freedom * lit.variance + dark_freedom * dark.variance) / (freedom + dark_freedom)
  evidence = freedom * (pooled / lit.variance).ln() + dark_freedom * (pooled / dark.variance).ln()
  evidence > significance * significance
}
