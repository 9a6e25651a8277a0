// Fits a detector's noise to its calibration views.
//
// Too much noise in a fit would round real signal away, while too little only costs bits. So each
// choice here errs low.
part proofs/fitting

import ./counts { Count, is_marker }
import ./estimating { Calibration, Step }
import ./noise { Noise }
import ./single_view {
  Summary, distance, highest_reading, is_clipped, is_thin, max_marker_tenths, min_readings,
  range_without_spikes, summarize, summarize_within,
}

pub type FitError = no_dark_readings | no_brighter_view

pub FitError is Shown {
  fn text(self) -> Text {
    rule = "fewer than {min_readings} of its samples are readings, "
      + "or more than {max_marker_tenths} in 10 are markers"
    match self {
      :no_dark_readings => "the dark view is thin: {rule}"
      :no_brighter_view => "each lit view is no brighter than the dark view, or is thin: {rule}"
    }
  }
}

// The dark view is of no signal, such as deep space. Each lit view is of a steady source, such as a
// blackbody or a lamp. Markers, spikes and thin lit views are left out.
pub fn fit(dark_view: [u16], lit_views: [List<u16>], floor: Count = 0) -> Noise fails FitError {
  dark = less_floor(dark_view, floor)
  if is_thin(dark) { fail :no_dark_readings }
  noise = fit_preferring_unclipped(dark, prepared(lit_views, floor))
  Noise { ..noise, dark_level: noise.dark_level + floor }
}

// Returns the lit views that aren't thin, less the floor.
pub fn prepared(lit_views: [List<u16>], floor: Count) -> List<List<u16>> {
  claim never panics

  lit_views.map(view => less_floor(view, floor)).filter(view => not is_thin(view))
}

// A reading below the floor is taken to be at it.
pub simd fn less_floor(view: [u16], floor: Count) -> List<u16> {
  claim never panics

  view.map(sample => if is_marker(sample) { sample } else { max(sample, u16(floor)) - u16(floor) })
}

fn fit_preferring_unclipped(dark_view: [u16], lit_views: [List<u16>]) -> Noise fails FitError {
  // Clipped views count only if the others give no gain.
  spec preferred = fit_all(dark_view, lit_views.filter(view => not is_clipped(view)))
  claim if preferred succeeds and preferred.gain > 0 {
    succeeds and result == preferred
  } else {
    fails or result == fit_all(dark_view, lit_views)
  }

  // Leaving them out never costs a detector its fit, or its gain.
  claim if fit_all(dark_view, lit_views) returns noise {
    succeeds and (result.gain > 0 or result == noise)
  }

  // A clipped view has lost the top of its noise. So it looks quiet, and would outweigh the others.
  if lit_views.any(view => is_clipped(view)) {
    unclipped = lit_views.filter(view => not is_clipped(view))
    noise = fit_all(dark_view, unclipped) catch _ { Noise.zero() }
    if noise.gain > 0 { return noise }
  }

  fit_all(dark_view, lit_views)
}

// Fits the lit views whether or not they're clipped.
fn fit_all(dark_view: [u16], lit_views: [List<u16>]) -> Noise fails FitError {
  claim if succeeds { result.dark_level <= highest_reading(dark_view) }

  keep_brighter(dark_view, lit_views).noise()
}

// Leaves out the lit views that aren't a step brighter than the dark view. The step is that of the
// views that are kept.
fn keep_brighter(dark_above_floor: [u16], take lit_above_floor: List<List<u16>>) -> Calibration
    fails FitError {
  claim if succeeds {
    result.highest_above_floor == highest_reading(dark_above_floor)
  }

  highest_above_floor = highest_reading(dark_above_floor)
  var kept = lit_above_floor
  loop {
    decreases kept.size

    step = step_of(dark_above_floor, kept, origin: u16(highest_above_floor))
    dark_in_steps = in_steps(dark_above_floor, step)
    dark_range = range_without_spikes(dark_in_steps) else fail :no_dark_readings
    dark = summarize_within(dark_in_steps, dark_range) else fail :no_dark_readings

    tried = kept.size
    var brighter = List<List<u16>>(), lit = List<Summary>()
    for view in take kept {
      if summarize(in_steps(view, step)) is some(summary) and summary.mean >= dark.mean + 1.0 {
        brighter.push(view)
        lit.push(summary)
      }
    }

    if brighter.is_empty() { fail :no_brighter_view }
    if brighter.size == tried {
      return Calibration { step, highest_above_floor, dark_in_steps, dark_range, dark, lit }
    }

    // A view that's left out may have hidden a larger step.
    kept = brighter
  }
}

// The largest number that divides the difference of any two readings, or 1 if they're all equal.
// The origin is any one of those readings.
fn step_of(dark_above_floor: [u16], lit_above_floor: [List<u16>], origin: u16) -> Step {
  var divisor = common_divisor(0, dark_above_floor, origin)
  for view in lit_above_floor { divisor = common_divisor(divisor, view, origin) }
  max(divisor, 1)
}

// The greatest common divisor of a number and each reading's distance from the origin.
fn common_divisor(number: u16, view: [u16], origin: u16) -> u16 {
  var divisor = number
  for sample in view {
    if divisor == 1 { break }
    if not is_marker(sample) { divisor = divisor.gcd(distance(sample, origin)) }
  }

  divisor
}

simd fn in_steps(view: [u16], step: Step) -> List<u16> {
  view.map(sample => if is_marker(sample) { sample } else { sample / step })
}
