// What a fit needs to know of one calibration view: whether it's thin or clipped, and its level and
// variance without its spikes and jumps. "A count" here is one of whatever unit the view is in.
import ./counts { Count, dead, is_marker, saturated }

// A sample is a spike if it's this many median deviations from the median, which is about 6 sigma.
const spike_deviations = 9

// A difference between neighbors is a jump if it's over this many times their upper quartile, which
// is about 8 sigma, plus a margin for a quiet detector, whose quartile is 0.
const jump_quartiles = 5
const jump_margin = 4

// Cosmic rays may saturate this much of a lit view. With any more, the view is clipped.
const max_saturated_percent = 1

// A view is thin if it has fewer readings than this, or if more of it than this is markers.
pub const min_readings = 16
pub const max_marker_tenths = 9

// The lowest and highest samples of a view that are neither spikes nor markers.
pub data Range { lowest: u16, highest: u16 }

pub data Summary { mean: F64, variance: F64, size: Size }

// The standard error of the variance, as a share of it.
pub fn Summary.relative_error(self) -> F64 { (2.0 / F64(@size - 1)).sqrt() }

pub fn Summary.standard_error(self) -> F64 { @variance * @relative_error() }

pub fn Summary.error_of_mean(self) -> F64 { (@variance / F64(@size)).sqrt() }

// The standard error of a view's height above a line of this slope.
pub fn Summary.error_about(self, slope: F64) -> F64 {
  @standard_error().hypot(slope * @error_of_mean())
}

// A thin view's few readings may well be strays, and there aren't enough others to show that.
pub simd fn is_thin(view: [u16]) -> Bool {
  marker_count = count_between(view, dead, saturated)
  view.size - marker_count < min_readings or 10 * marker_count > max_marker_tenths * view.size
}

pub simd fn is_clipped(lit_view: [u16]) -> Bool {
  live_count = lit_view.size - count_between(lit_view, dead, dead)
  100 * count_between(lit_view, saturated, saturated) > max_saturated_percent * live_count
}

// Returns 0 if the view has no readings.
pub simd fn highest_reading(view: [u16]) -> Count {
  claim result == 0 or view.has(u16(result))

  var highest = u16(0)
  for sample in view {
    highest = max(highest, if is_marker(sample) { 0 } else { sample })
  }

  highest
}

pub fn summarize(view: [u16]) -> Summary? {
  claim if result is some(summary) { summary.size >= 2 }
  claim never panics

  summarize_within(view, try range_without_spikes(view))
}

// Only a view's longest stretch between jumps is summarized. A mean of several would be a level
// that the detector never saw.
pub simd fn summarize_within(view: [u16], range: Range) -> Summary? {
  claim if result is some(summary) { summary.size >= 2 }
  claim never panics

  readings = view.filter(sample => range.lowest <= sample <= range.highest)
  stretch = longest_stretch(readings, try jump_limit(view))
  size = stretch.size
  if size < 2 { return none }
  mean = F64(stretch.sum(reading => u64(reading))) / F64(size)

  // A source that drifts widens the spread about the mean, but hardly changes that of neighbors.
  var about_mean = 0.0, between_neighbors = 0.0
  var previous = F64(stretch[0])
  for sample in stretch {
    reading = F64(sample)
    about_mean += (reading - mean) * (reading - mean)
    between_neighbors += (reading - previous) * (reading - previous) / 2.0
    previous = reading
  }

  variance = min(about_mean, between_neighbors) / F64(size - 1)
  Summary { mean, variance, size }
}

// Cuts the readings wherever neighbors differ by more than the limit. A tie goes to the first.
fn longest_stretch(readings: [u16], limit: Int) -> [u16] {
  var longest = readings[..0], longest_length = 0, start = 0
  for end in 1..readings.size + 1 {
    if end < readings.size and distance(readings[end - 1], readings[end]) <= limit { continue }

    stretch = readings[start..end]
    length = trusted_length(stretch)
    if length > longest_length { (longest, longest_length) = (stretch, length) }
    start = end
  }

  longest
}

// A stretch that's all one count may be a lost frame's filler. In the dark view, that would pass
// for no noise and steepen the slope. So it only counts as too few readings to fit.
fn trusted_length(stretch: [u16]) -> Int {
  is_flat = stretch.all(reading => reading == stretch[0])
  if is_flat { min(stretch.size, min_readings - 1) } else { stretch.size }
}

// Returns the most that neighboring readings can differ by without that being a jump.
//
// Where many readings are stuck at one count, most of the differences can be 0, and the noise of
// the others mustn't pass for jumps. So this goes by the upper quartile, and leaves the spikes in.
inline fn jump_limit(view: [u16]) -> Int? {
  readings = view.filter(sample => not is_marker(sample))
  if readings.size < 2 { return none }
  differences = List.filled_by(readings.size - 1, i => distance(readings[i], readings[i + 1]))
  quartile = first_true(0, try differences.max(), top => {
    4 * count_between(differences, 0, u16(top)) > 3 * differences.size
  })

  jump_quartiles * quartile + jump_margin
}

pub inline fn distance(a: u16, b: u16) -> u16 { max(a, b) - min(a, b) }

// Spikes are left out because one cosmic ray in a view could multiply its variance.
//
// Each median is found by halving a range and counting what's in it, which is faster than a sort.
pub simd fn range_without_spikes(view: [u16]) -> Range? {
  claim if result is some(range) { range.highest < dead }
  claim never panics

  lowest = try view.min()
  highest = u16(highest_reading(view))
  if lowest > highest { return none }
  half = count_between(view, lowest, highest) / 2
  center = first_true(lowest, highest, top => count_between(view, lowest, u16(top)) > half)
  deviation = first_true(0, highest - lowest, reach => {
    count_between(view, u16(max(center - reach, lowest)), u16(min(center + reach, highest))) > half
  })

  // The median of whole deviations can be half a count too low, and is 0 for a quiet detector.
  limit = spike_deviations * (2 * deviation + 1) / 2
  Range { lowest: u16(max(center - limit, lowest)), highest: u16(min(center + limit, highest)) }
}

// Returns the first number that passes a test which `last` passes, as do all after one that does.
inline fn first_true(first: Int, last: Int, passes: fn(Int) -> Bool) -> Int {
  require 0 <= first <= last
  claim first <= result <= last

  var low = first, high = last
  while low < high {
    decreases high - low
    invariant first <= low <= high <= last

    middle = low + (high - low) / 2
    if passes(middle) { high = middle } else { low = middle + 1 }
  }

  low
}

// A part's size fits in 16 bits and its total in 32, so vectors can add them up without a guard.
const max_part = 1 << 15

inline fn count_between(view: [u16], low: u16, high: u16) -> Int {
  claim result == view.count(sample => low <= sample <= high)
  claim never panics

  var count = 0
  for part in view.chunks(max_part) {
    var part_count = u16(0)
    for i, sample in part {
      invariant part_count == part[..i].count(earlier => low <= earlier <= high)

      part_count += u16((low <= sample) & (sample <= high))
    }

    count += part_count
  }

  count
}
