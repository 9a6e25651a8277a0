// Fits a detector's noise to its calibration views. This module chooses the views and their units.
// single_view.stet summarizes each one, and estimating.stet turns the summaries into a Noise.
//
// A view is in one of three units, and its name says which:
//
//   dark_view          counts, as the caller gave them
//   dark_above_floor   counts less the floor
//   dark_in_steps      those, divided by the converter's step
part proofs/fitting

import ./counts { Count, is_marker }
import ./estimating { Calibration, Step }
import ./noise { Noise }
import ./single_view {
  Summary, distance, highest_reading, is_clipped, is_thin, max_marker_tenths, min_readings,
  range_without_spikes, summarize, summarize_within,
}

pub type FitError = no_dark_readings | no_brighter_view

pub FitError is Shown {
  fn text(self) -> Text {
    rule = "fewer than {min_readings} of its samples are readings, "
      + "or more than {max_marker_tenths} in 10 are markers"
    match self {
      :no_dark_readings => "the dark view is thin: {rule}"
      :no_brighter_view => "each lit view is no brighter than the dark view, or is thin: {rule}"
    }
  }
}

// The dark view is of no signal, such as deep space. Each lit view is of a steady source, such as a
// blackbody or a lamp.
pub fn fit(dark_view: [u16], lit_views: [List<u16>], floor: Count) -> Noise fails FitError {
  claim (fails :no_dark_readings) == is_thin(dark_view)

  if is_thin(dark_view) { fail :no_dark_readings }
  noise = choose_and_estimate(less_floor(dark_view, floor), each_less_floor(lit_views, floor))
    else fail :no_brighter_view
  Noise { ..noise, dark_level: noise.dark_level + floor }
}

// Settles which lit views count, and estimates the noise from those. Returns none if none does.
//
// 1. A thin view never counts.
// 2. A clipped view counts only if the others give no gain. It has lost the top of its noise, so it
//    looks quiet, and would outweigh them.
// 3. Of those that are left, a view counts if it's at least a step brighter than the dark view.
fn choose_and_estimate(dark_above_floor: [u16], lit_above_floor: [List<u16>]) -> Noise? {
  spec not_thin = lit_above_floor.filter(view => not is_thin(view))
  spec with_clipped = keep_brighter(dark_above_floor, not_thin)?.noise()
  spec without_clipped =
    keep_brighter(dark_above_floor, not_thin.filter(view => not is_clipped(view)))?.noise()
  claim result == if has_gain(without_clipped) { without_clipped } else { with_clipped }

  // Leaving clipped views out never costs a detector its fit, or its gain.
  claim if with_clipped is not none { has_gain(result) or result == with_clipped }

  usable = lit_above_floor.filter(view => not is_thin(view))
  if usable.any(view => is_clipped(view)) {
    unclipped = usable.filter(view => not is_clipped(view))
    preferred = keep_brighter(dark_above_floor, unclipped)?.noise()
    if preferred is some(noise) and noise.gain > 0 { return noise }
  }

  keep_brighter(dark_above_floor, usable)?.noise()
}

// Leaves out the lit views that aren't a step brighter than the dark view. The step is that of the
// views that are kept. Returns none if there are none.
fn keep_brighter(dark_above_floor: [u16], take lit_above_floor: List<List<u16>>) -> Calibration? {
  claim if result is some(chosen) {
    chosen.highest_above_floor == highest_reading(dark_above_floor)
  }

  highest_above_floor = highest_reading(dark_above_floor)
  var kept = lit_above_floor
  loop {
    decreases kept.size

    step = step_of(dark_above_floor, kept, origin: u16(highest_above_floor))
    dark_in_steps = in_steps(dark_above_floor, step)

    // Only a thin view has no summary, and `fit` refuses a thin dark view.
    dark_range = try range_without_spikes(dark_in_steps)
    dark = try summarize_within(dark_in_steps, dark_range)

    tried = kept.size
    var brighter = List<List<u16>>(), lit = List<Summary>()
    for view in take kept {
      if summarize(in_steps(view, step)) is some(summary) and summary.mean >= dark.mean + 1.0 {
        brighter.push(view)
        lit.push(summary)
      }
    }

    if brighter.is_empty() { return none }
    if brighter.size == tried {
      return Calibration { step, highest_above_floor, dark_in_steps, dark_range, dark, lit }
    }

    // A view that's left out may have hidden a larger step.
    kept = brighter
  }
}

// The largest number that divides the difference of any two readings, or 1 if they're all equal.
// The origin is any one of those readings.
fn step_of(dark_above_floor: [u16], lit_above_floor: [List<u16>], origin: u16) -> Step {
  var divisor = common_divisor(0, dark_above_floor, origin)
  for view in lit_above_floor { divisor = common_divisor(divisor, view, origin) }
  max(divisor, 1)
}

// The greatest common divisor of a number and each reading's distance from the origin.
fn common_divisor(number: u16, view: [u16], origin: u16) -> u16 {
  var divisor = number
  for sample in view {
    if divisor == 1 { break }
    if not is_marker(sample) { divisor = divisor.gcd(distance(sample, origin)) }
  }

  divisor
}

// A reading below the floor is taken to be at it.
pub simd fn less_floor(view: [u16], floor: Count) -> List<u16> {
  claim never panics

  view.map(sample => if is_marker(sample) { sample } else { max(sample, u16(floor)) - u16(floor) })
}

pub fn each_less_floor(views: [List<u16>], floor: Count) -> List<List<u16>> {
  claim never panics

  views.map(view => less_floor(view, floor))
}

simd fn in_steps(above_floor: [u16], step: Step) -> List<u16> {
  above_floor.map(sample => if is_marker(sample) { sample } else { sample / step })
}
