// Fits a detector's noise to its calibration views.
//
// Too much noise in a fit would round real signal away, while too little only costs bits. So each
// choice here errs low.
part proofs/fitting

import ./counts { Count, dead, is_marker, saturated }
import ./noise { Gain, Millionths, Noise, Variance, max_gain }

pub type FitError = no_dark_readings | no_brighter_view

pub FitError is Shown {
  fn text(self) -> Text {
    rule = "fewer than {min_readings} of its samples are readings, "
      + "or more than {max_marker_tenths} in 10 are markers"
    match self {
      :no_dark_readings => "the dark view is thin: {rule}"
      :no_brighter_view => "each lit view is no brighter than the dark view, or is thin: {rule}"
    }
  }
}

// How many standard errors each estimate is moved by, toward less noise.
const caution = 3.0

// A difference of this many standard errors isn't chance.
const significance = 5.0

// The most variance that the converter's rounding adds. A detector with next to no noise shows this
// much when its level is halfway between two counts, and none when it's on one.
const max_rounding_variance = 0.25

// A sample is a spike if it's this many median deviations from the median, which is about 6 sigma.
const spike_deviations = 9

// A difference between neighbors is a jump if it's over this many times their upper quartile, which
// is about 8 sigma, plus a margin for a quiet detector, whose quartile is 0.
const jump_quartiles = 5
const jump_margin = 4

// Cosmic rays may saturate this much of a lit view. With any more, the view is clipped.
const max_saturated_percent = 1

// A view is thin if it has fewer readings than this, or if more of it than this is markers.
const min_readings = 16
const max_marker_tenths = 9

// How far apart a converter's codes are, in counts. It's 16 for 12 bits at the top of a 16-bit
// word. Views are divided by it before they're summarized, so "a count" in a rule for those means a
// step.
type Step = u16 where it >= 1

pub data Summary { mean: F64, variance: F64, size: Size }

// The dark view is of no signal, such as deep space. Each lit view is of a steady source, such as a
// blackbody or a lamp. Markers, spikes and thin lit views are left out.
pub fn fit(dark_view: [u16], lit_views: [List<u16>], floor: Count = 0) -> Noise fails FitError {
  dark = less_floor(dark_view, floor)
  if is_thin(dark) { fail :no_dark_readings }
  noise = fit_preferring_unclipped(dark, prepared(lit_views, floor))
  Noise { ..noise, dark_level: noise.dark_level + floor }
}

// Returns the lit views that aren't thin, less the floor.
pub fn prepared(lit_views: [List<u16>], floor: Count) -> List<List<u16>> {
  claim never panics

  lit_views.map(view => less_floor(view, floor)).filter(view => not is_thin(view))
}

// A reading below the floor is taken to be at it.
pub simd fn less_floor(view: [u16], floor: Count) -> List<u16> {
  claim never panics

  view.map(sample => if is_marker(sample) { sample } else { max(sample, u16(floor)) - u16(floor) })
}

// A thin view's few readings may well be strays, and there aren't enough others to show that.
pub simd fn is_thin(view: [u16]) -> Bool {
  marker_count = count_between(view, dead, saturated)
  view.size - marker_count < min_readings or 10 * marker_count > max_marker_tenths * view.size
}

fn fit_preferring_unclipped(dark_view: [u16], lit_views: [List<u16>]) -> Noise fails FitError {
  // Clipped views count only if the others give no gain.
  spec preferred = fit_all(dark_view, lit_views.filter(view => not is_clipped(view)))
  claim if preferred succeeds and preferred.gain > 0 {
    succeeds and result == preferred
  } else {
    fails or result == fit_all(dark_view, lit_views)
  }

  // Leaving them out never costs a detector its fit, or its gain.
  claim if fit_all(dark_view, lit_views) returns noise {
    succeeds and (result.gain > 0 or result == noise)
  }

  // A clipped view has lost the top of its noise. So it looks quiet, and would outweigh the others.
  if lit_views.any(view => is_clipped(view)) {
    unclipped = lit_views.filter(view => not is_clipped(view))
    noise = fit_all(dark_view, unclipped) catch _ { Noise.zero() }
    if noise.gain > 0 { return noise }
  }

  fit_all(dark_view, lit_views)
}

pub simd fn is_clipped(lit_view: [u16]) -> Bool {
  live_count = lit_view.size - count_between(lit_view, dead, dead)
  100 * count_between(lit_view, saturated, saturated) > max_saturated_percent * live_count
}

// Fits the lit views whether or not they're clipped.
fn fit_all(dark_view: [u16], lit_views: [List<u16>]) -> Noise fails FitError {
  claim if succeeds { result.dark_level <= highest_reading(dark_view) }

  (level, variance, gain) = estimate(dark_view, lit_views)
  highest = highest_reading(dark_view)

  // No proof follows these floats, though tests find them always in range. If one weren't, the
  // satellite should spend more bits, and not stop. So it gets the value that gives the least
  // noise.
  Noise {
    dark_level: level.to_int(0, highest) else highest,
    dark_variance: Variance.of(Millionths.from_float(variance, :down) else 0) else 0,
    gain: Gain.of(Millionths.from_float(gain, :down) else 0) else 0,
  }
}

// Returns 0 if the view has no readings.
simd fn highest_reading(view: [u16]) -> Count {
  claim result == 0 or view.has(u16(result))

  var highest = u16(0)
  for sample in view {
    highest = max(highest, if is_marker(sample) { 0 } else { sample })
  }

  highest
}

// Returns the dark level, the dark variance and the gain, in counts. They're worked out in steps.
fn estimate(dark_view: [u16], lit_views: [List<u16>]) -> (F64, F64, F64) fails FitError {
  (step, dark, lit) = summarize_in_steps(dark_view, lit_views)
  dark_steps = in_steps(dark_view, step)
  (lowest, highest) = range_without_spikes(dark_steps) else fail :no_dark_readings

  // Every reading is this many counts above a whole number of steps.
  remainder = highest_reading(dark_view) % step

  // Noise starts to grow at the dark level, so that errs high, though not past the view's readings.
  level = min(dark.mean + caution * dark.error_of_mean(), F64(highest)).ceil()
  variance = max(lowered(dark.variance, dark.relative_error()) - max_rounding_variance, 0.0)

  // A slope errs low if it starts from the noisiest and dimmest that the dark view could have been.
  reaches_zero = lowest == 0 and remainder == 0
  unclipped = if reaches_zero { before_clipping(dark_steps, dark.mean) } else { dark }
  gain = unclipped.map(start => cautious_gain(start.before_rounding(), lit)) else 0.0

  scale = F64(step)
  (level * scale + F64(remainder), variance * scale * scale, min(gain * scale, F64(max_gain)))
}

// Returns the step of the views that are fitted, and their summaries in those steps. They are the
// dark view, and the lit ones that are at least a step brighter.
fn summarize_in_steps(dark_view: [u16], lit_views: [List<u16>]) -> (Step, Summary, List<Summary>)
    fails FitError {
  var candidates = copy lit_views
  loop {
    decreases candidates.size

    step = step_of(dark_view, candidates)
    dark = summarize(in_steps(dark_view, step)) else fail :no_dark_readings
    var brighter = List<List<u16>>(), lit = List<Summary>()
    for view in candidates {
      if summarize(in_steps(view, step)) is some(summary) and summary.mean >= dark.mean + 1.0 {
        brighter.push(view)
        lit.push(summary)
      }
    }

    if brighter.is_empty() { fail :no_brighter_view }
    if brighter.size == candidates.size { return (step, dark, lit) }

    // A view that's left out may have hidden a larger step.
    candidates = brighter
  }
}

// The largest number that divides the difference of any two readings, or 1 if they're all equal.
fn step_of(dark_view: [u16], lit_views: [List<u16>]) -> Step {
  origin = u16(highest_reading(dark_view))
  var divisor = common_divisor(0, dark_view, origin)
  for view in lit_views { divisor = common_divisor(divisor, view, origin) }
  max(divisor, 1)
}

// The greatest common divisor of a number and each reading's distance from the origin.
fn common_divisor(number: u16, view: [u16], origin: u16) -> u16 {
  var divisor = number
  for sample in view {
    if divisor == 1 { break }
    if not is_marker(sample) { divisor = divisor.gcd(distance(sample, origin)) }
  }

  divisor
}

simd fn in_steps(view: [u16], step: Step) -> List<u16> {
  view.map(sample => if is_marker(sample) { sample } else { sample / step })
}

// A converter reads 0 for anything below its range, which hides some of a view's noise. This gives
// such a view the most variance that it could have had, or returns none if there's no telling.
fn before_clipping(view: [u16], mean: F64) -> Summary? {
  claim if result is some(summary) { summary.size >= 2 }

  // If a share q of normal noise isn't clipped, at least q^2 of its variance is left. The zeros are
  // set apart to work that out, since many of them would make the other readings look like spikes.
  rest = try summarize(view.filter(sample => sample > 0))
  odds = F64(view.count(sample => sample == 0)) / F64(rest.size)
  variance = rest.variance + odds * (rest.variance + rest.mean * rest.mean)
  Summary { mean, variance, size: rest.size }
}

fn Summary.before_rounding(self) -> Summary {
  Summary { mean: @mean - 0.5, variance: @variance + max_rounding_variance, size: @size }
}

// Fits a line through the dark view by weighted least squares, and returns a low estimate of its
// slope.
fn cautious_gain(dark: Summary, lit: [Summary]) -> F64 {
  // A chance difference between two dim views would be a wild slope at the top of the range.
  if not lit.any(view => view.is_clearly_noisier_than(dark)) { return 0.0 }

  rise = lit.sum(view => view.pull_from(dark) * (view.variance - dark.variance))
  if rise <= 0.0 { return 0.0 }
  slope = rise / lit.sum(view => view.pull_from(dark) * (view.mean - dark.mean))

  // The lit views' errors partly cancel. The dark view's is in every term, so it doesn't.
  lit_error = lit.sum(view => (view.pull_from(dark) * view.error_about(slope)).powi(2)).sqrt()
  dark_error = lit.sum(view => view.pull_from(dark)) * dark.error_about(slope)
  lowered(slope, lit_error.hypot(dark_error) / rise)
}

// How much a lit view's variance counts toward the slope, which is its weight times its signal.
fn Summary.pull_from(self, dark: Summary) -> F64 {
  (@mean - dark.mean) / (@standard_error().powi(2) + dark.standard_error().powi(2))
}

fn lowered(estimate: F64, relative_error: F64) -> F64 {
  estimate / (1.0 + caution * relative_error)
}

// This is the likelihood ratio test. Unlike a count of standard errors, it allows for how often a
// few readings are close together by chance.
fn Summary.is_clearly_noisier_than(self, other: Summary) -> Bool {
  if @variance <= other.variance { return false }

  (freedom, other_freedom) = (F64(@size - 1), F64(other.size - 1))
  pooled = (freedom * @variance + other_freedom * other.variance) / (freedom + other_freedom)
  evidence = freedom * (pooled / @variance).ln() + other_freedom * (pooled / other.variance).ln()
  evidence > significance * significance
}

// The standard error of the variance, as a share of it.
fn Summary.relative_error(self) -> F64 { (2.0 / F64(@size - 1)).sqrt() }

fn Summary.standard_error(self) -> F64 { @variance * @relative_error() }

fn Summary.error_of_mean(self) -> F64 { (@variance / F64(@size)).sqrt() }

// The standard error of a view's height above a line of this slope.
fn Summary.error_about(self, slope: F64) -> F64 {
  @standard_error().hypot(slope * @error_of_mean())
}

// Only a view's longest stretch between jumps is summarized. A mean of several would be a level
// that the detector never saw.
simd fn summarize(view: [u16]) -> Summary? {
  claim if result is some(summary) { summary.size >= 2 }
  claim never panics

  (low, high) = try range_without_spikes(view)
  readings = view.filter(sample => low <= sample <= high)
  stretch = longest_stretch(readings, try jump_limit(view))
  size = stretch.size
  if size < 2 { return none }
  mean = F64(stretch.sum(reading => u64(reading))) / F64(size)

  // A source that drifts widens the spread about the mean, but hardly changes that of neighbors.
  var about_mean = 0.0, between_neighbors = 0.0
  var previous = F64(stretch[0])
  for sample in stretch {
    reading = F64(sample)
    about_mean += (reading - mean) * (reading - mean)
    between_neighbors += (reading - previous) * (reading - previous) / 2.0
    previous = reading
  }

  variance = min(about_mean, between_neighbors) / F64(size - 1)
  Summary { mean, variance, size }
}

// Cuts the readings wherever neighbors differ by more than the limit. A tie goes to the first.
fn longest_stretch(readings: [u16], limit: Int) -> [u16] {
  var longest = readings[..0], longest_length = 0, start = 0
  for end in 1..readings.size + 1 {
    if end < readings.size and distance(readings[end - 1], readings[end]) <= limit { continue }

    stretch = readings[start..end]
    length = trusted_length(stretch)
    if length > longest_length { (longest, longest_length) = (stretch, length) }
    start = end
  }

  longest
}

// A stretch that's all one count may be a lost frame's filler. In the dark view, that would pass
// for no noise and steepen the slope. So it only counts as too few readings to fit.
fn trusted_length(stretch: [u16]) -> Int {
  is_flat = stretch.all(reading => reading == stretch[0])
  if is_flat { min(stretch.size, min_readings - 1) } else { stretch.size }
}

// Returns the most that neighboring readings can differ by without that being a jump.
//
// Where many readings are stuck at one count, most of the differences can be 0, and the noise of
// the others mustn't pass for jumps. So this goes by the upper quartile, and leaves the spikes in.
inline fn jump_limit(view: [u16]) -> Int? {
  readings = view.filter(sample => not is_marker(sample))
  if readings.size < 2 { return none }
  differences = List.filled_by(readings.size - 1, i => distance(readings[i], readings[i + 1]))
  quartile = first_true(0, try differences.max(), top => {
    4 * count_between(differences, 0, u16(top)) > 3 * differences.size
  })

  jump_quartiles * quartile + jump_margin
}

inline fn distance(a: u16, b: u16) -> u16 { max(a, b) - min(a, b) }

// Returns the lowest and highest samples that are neither spikes nor markers. One cosmic ray in a
// view could otherwise multiply its variance.
//
// Each median is found by halving a range and counting what's in it, which is faster than a sort.
inline fn range_without_spikes(view: [u16]) -> (u16, u16)? {
  claim if result is some((_, high)) { high < dead }
  claim never panics

  lowest = try view.min()
  highest = u16(highest_reading(view))
  if lowest > highest { return none }
  half = count_between(view, lowest, highest) / 2
  center = first_true(lowest, highest, top => count_between(view, lowest, u16(top)) > half)
  deviation = first_true(0, highest - lowest, reach => {
    count_between(view, u16(max(center - reach, lowest)), u16(min(center + reach, highest))) > half
  })

  // The median of whole deviations can be half a count too low, and is 0 for a quiet detector.
  limit = spike_deviations * (2 * deviation + 1) / 2
  (u16(max(center - limit, lowest)), u16(min(center + limit, highest)))
}

// Returns the first number that passes a test which `last` passes, as do all after one that does.
inline fn first_true(first: Int, last: Int, passes: fn(Int) -> Bool) -> Int {
  require 0 <= first <= last
  claim first <= result <= last

  var low = first, high = last
  while low < high {
    decreases high - low
    invariant first <= low <= high <= last

    middle = low + (high - low) / 2
    if passes(middle) { high = middle } else { low = middle + 1 }
  }

  low
}

// A part's size fits in 16 bits and its total in 32, so vectors can add them up without a guard.
const max_part = 1 << 15

inline fn count_between(view: [u16], low: u16, high: u16) -> Int {
  claim result == view.count(sample => low <= sample <= high)
  claim never panics

  var count = 0
  for part in view.chunks(max_part) {
    var part_count = u16(0)
    for i, sample in part {
      invariant part_count == part[..i].count(earlier => low <= earlier <= high)

      part_count += u16((low <= sample) & (sample <= high))
    }

    count += part_count
  }

  count
}
