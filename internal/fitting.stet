// Fits a detector's noise to its calibration views.
//
// Too much noise in a fit would round real signal away, while too little only costs bits. So each
// choice here errs low.
part proofs/fitting

import ./counts { Count, is_marker }
import ./noise { Gain, Millionths, Noise, Variance, max_gain }
import ./single_view {
  Summary, distance, highest_reading, is_clipped, is_thin, max_marker_tenths, min_readings,
  range_without_spikes, summarize,
}

pub type FitError = no_dark_readings | no_brighter_view

pub FitError is Shown {
  fn text(self) -> Text {
    rule = "fewer than {min_readings} of its samples are readings, "
      + "or more than {max_marker_tenths} in 10 are markers"
    match self {
      :no_dark_readings => "the dark view is thin: {rule}"
      :no_brighter_view => "each lit view is no brighter than the dark view, or is thin: {rule}"
    }
  }
}

// How many standard errors each estimate is moved by, toward less noise.
const caution = 3.0

// A difference of this many standard errors isn't chance.
const significance = 5.0

// The most variance that the converter's rounding adds. A detector with next to no noise shows this
// much when its level is halfway between two counts, and none when it's on one.
const max_rounding_variance = 0.25

// How far apart a converter's codes are, in counts. It's 16 for 12 bits at the top of a 16-bit
// word. Views are divided by it before they're summarized, so "a count" in a rule for those means a
// step.
type Step = u16 where it >= 1

// The dark view is of no signal, such as deep space. Each lit view is of a steady source, such as a
// blackbody or a lamp. Markers, spikes and thin lit views are left out.
pub fn fit(dark_view: [u16], lit_views: [List<u16>], floor: Count = 0) -> Noise fails FitError {
  dark = less_floor(dark_view, floor)
  if is_thin(dark) { fail :no_dark_readings }
  noise = fit_preferring_unclipped(dark, prepared(lit_views, floor))
  Noise { ..noise, dark_level: noise.dark_level + floor }
}

// Returns the lit views that aren't thin, less the floor.
pub fn prepared(lit_views: [List<u16>], floor: Count) -> List<List<u16>> {
  claim never panics

  lit_views.map(view => less_floor(view, floor)).filter(view => not is_thin(view))
}

// A reading below the floor is taken to be at it.
pub simd fn less_floor(view: [u16], floor: Count) -> List<u16> {
  claim never panics

  view.map(sample => if is_marker(sample) { sample } else { max(sample, u16(floor)) - u16(floor) })
}

fn fit_preferring_unclipped(dark_view: [u16], lit_views: [List<u16>]) -> Noise fails FitError {
  // Clipped views count only if the others give no gain.
  spec preferred = fit_all(dark_view, lit_views.filter(view => not is_clipped(view)))
  claim if preferred succeeds and preferred.gain > 0 {
    succeeds and result == preferred
  } else {
    fails or result == fit_all(dark_view, lit_views)
  }

  // Leaving them out never costs a detector its fit, or its gain.
  claim if fit_all(dark_view, lit_views) returns noise {
    succeeds and (result.gain > 0 or result == noise)
  }

  // A clipped view has lost the top of its noise. So it looks quiet, and would outweigh the others.
  if lit_views.any(view => is_clipped(view)) {
    unclipped = lit_views.filter(view => not is_clipped(view))
    noise = fit_all(dark_view, unclipped) catch _ { Noise.zero() }
    if noise.gain > 0 { return noise }
  }

  fit_all(dark_view, lit_views)
}

// Fits the lit views whether or not they're clipped.
fn fit_all(dark_view: [u16], lit_views: [List<u16>]) -> Noise fails FitError {
  claim if succeeds { result.dark_level <= highest_reading(dark_view) }

  (level, variance, gain) = estimate(dark_view, lit_views)
  highest = highest_reading(dark_view)

  // No proof follows these floats, though tests find them always in range. If one weren't, the
  // satellite should spend more bits, and not stop. So it gets the value that gives the least
  // noise.
  Noise {
    dark_level: level.to_int(0, highest) else highest,
    dark_variance: Variance.of(Millionths.from_float(variance, :down) else 0) else 0,
    gain: Gain.of(Millionths.from_float(gain, :down) else 0) else 0,
  }
}

// Returns the dark level, the dark variance and the gain, in counts. They're worked out in steps.
fn estimate(dark_view: [u16], lit_views: [List<u16>]) -> (F64, F64, F64) fails FitError {
  (step, dark, lit) = summarize_in_steps(dark_view, lit_views)
  dark_steps = in_steps(dark_view, step)
  (lowest, highest) = range_without_spikes(dark_steps) else fail :no_dark_readings

  // Every reading is this many counts above a whole number of steps.
  remainder = highest_reading(dark_view) % step

  // Noise starts to grow at the dark level, so that errs high, though not past the view's readings.
  level = min(dark.mean + caution * dark.error_of_mean(), F64(highest)).ceil()
  variance = max(lowered(dark.variance, dark.relative_error()) - max_rounding_variance, 0.0)

  // A slope errs low if it starts from the noisiest and dimmest that the dark view could have been.
  reaches_zero = lowest == 0 and remainder == 0
  unclipped = if reaches_zero { before_clipping(dark_steps, dark.mean) } else { dark }
  gain = unclipped.map(start => cautious_gain(before_rounding(start), lit)) else 0.0

  scale = F64(step)
  (level * scale + F64(remainder), variance * scale * scale, min(gain * scale, F64(max_gain)))
}

// Returns the step of the views that are fitted, and their summaries in those steps. They are the
// dark view, and the lit ones that are at least a step brighter.
fn summarize_in_steps(dark_view: [u16], lit_views: [List<u16>]) -> (Step, Summary, List<Summary>)
    fails FitError {
  var candidates = copy lit_views
  loop {
    decreases candidates.size

    step = step_of(dark_view, candidates)
    dark = summarize(in_steps(dark_view, step)) else fail :no_dark_readings
    var brighter = List<List<u16>>(), lit = List<Summary>()
    for view in candidates {
      if summarize(in_steps(view, step)) is some(summary) and summary.mean >= dark.mean + 1.0 {
        brighter.push(view)
        lit.push(summary)
      }
    }

    if brighter.is_empty() { fail :no_brighter_view }
    if brighter.size == candidates.size { return (step, dark, lit) }

    // A view that's left out may have hidden a larger step.
    candidates = brighter
  }
}

// The largest number that divides the difference of any two readings, or 1 if they're all equal.
fn step_of(dark_view: [u16], lit_views: [List<u16>]) -> Step {
  origin = u16(highest_reading(dark_view))
  var divisor = common_divisor(0, dark_view, origin)
  for view in lit_views { divisor = common_divisor(divisor, view, origin) }
  max(divisor, 1)
}

// The greatest common divisor of a number and each reading's distance from the origin.
fn common_divisor(number: u16, view: [u16], origin: u16) -> u16 {
  var divisor = number
  for sample in view {
    if divisor == 1 { break }
    if not is_marker(sample) { divisor = divisor.gcd(distance(sample, origin)) }
  }

  divisor
}

simd fn in_steps(view: [u16], step: Step) -> List<u16> {
  view.map(sample => if is_marker(sample) { sample } else { sample / step })
}

// A converter reads 0 for anything below its range, which hides some of a view's noise. This gives
// such a view the most variance that it could have had, or returns none if there's no telling.
fn before_clipping(view: [u16], mean: F64) -> Summary? {
  claim if result is some(summary) { summary.size >= 2 }

  // If a share q of normal noise isn't clipped, at least q^2 of its variance is left. The zeros are
  // set apart to work that out, since many of them would make the other readings look like spikes.
  rest = try summarize(view.filter(sample => sample > 0))
  odds = F64(view.count(sample => sample == 0)) / F64(rest.size)
  variance = rest.variance + odds * (rest.variance + rest.mean * rest.mean)
  Summary { mean, variance, size: rest.size }
}

fn before_rounding(dark: Summary) -> Summary {
  Summary { ..dark, mean: dark.mean - 0.5, variance: dark.variance + max_rounding_variance }
}

// Fits a line through the dark view by weighted least squares, and returns a low estimate of its
// slope.
fn cautious_gain(dark: Summary, lit: [Summary]) -> F64 {
  // A chance difference between two dim views would be a wild slope at the top of the range.
  if not lit.any(view => is_clearly_noisier(view, dark)) { return 0.0 }

  rise = lit.sum(view => pull(view, dark) * (view.variance - dark.variance))
  if rise <= 0.0 { return 0.0 }
  slope = rise / lit.sum(view => pull(view, dark) * (view.mean - dark.mean))

  // The lit views' errors partly cancel. The dark view's is in every term, so it doesn't.
  lit_error = lit.sum(view => (pull(view, dark) * view.error_about(slope)).powi(2)).sqrt()
  dark_error = lit.sum(view => pull(view, dark)) * dark.error_about(slope)
  lowered(slope, lit_error.hypot(dark_error) / rise)
}

// How much a lit view's variance counts toward the slope, which is its weight times its signal.
fn pull(lit: Summary, dark: Summary) -> F64 {
  (lit.mean - dark.mean) / (lit.standard_error().powi(2) + dark.standard_error().powi(2))
}

fn lowered(estimate: F64, relative_error: F64) -> F64 {
  estimate / (1.0 + caution * relative_error)
}

// This is the likelihood ratio test. Unlike a count of standard errors, it allows for how often a
// few readings are close together by chance.
fn is_clearly_noisier(lit: Summary, dark: Summary) -> Bool {
  if lit.variance <= dark.variance { return false }

  (freedom, dark_freedom) = (F64(lit.size - 1), F64(dark.size - 1))
  pooled = (freedom * lit.variance + dark_freedom * dark.variance) / (freedom + dark_freedom)
  evidence = freedom * (pooled / lit.variance).ln() + dark_freedom * (pooled / dark.variance).ln()
  evidence > significance * significance
}
