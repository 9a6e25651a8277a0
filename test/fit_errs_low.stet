// Calibrates simulated detectors of many kinds, many times each, and compares the fits with their
// true noise. The proofs take a fit as given, so one that's too high would move readings too far.
import noisepack
import parallel
import random
import ../simulator { Detector }
import ../support/true_noise { ratio_at, worst_ratio }

const max_count = 65_533
const repeats = 400

// A shorter view is thin, so it isn't fitted.
const min_view_size = 16

// A fit is an estimate, so a few are high by chance. Hardly any should have a wild slope, which
// doubles the noise at the top of the range.
const max_high_fits = repeats / 10
const max_wild_fits = repeats / 200

pub data Setup { detector: Detector, dark_size: Size, lit_size: Size, signals: List<F64> }

// Each power of ten is as likely as the next.
fn any_between(low: F64, high: F64, edit rng: random.Rng) -> F64 {
  low * (high / low).pow(rng.float())
}

fn any_size(low: Size, high: Size, edit rng: random.Rng) -> Size {
  any_between(F64(low), F64(high + 1), edit rng).to_int_clamped(low, high)
}

pub fn any_setup(edit rng: random.Rng) -> Setup {
  read_noise = any_between(0.02, 100.0, edit rng)
  gain = if rng.below(4) == 0 { 0.0 } else { any_between(0.001, 300.0, edit rng) }
  is_near_zero = rng.below(3) == 0
  dark_level = if is_near_zero { 3.0 * read_noise * rng.float() } else { 1000.0 + rng.float() }
  brightest = any_between(2.0, 40_000.0, edit rng)
  view_count = if rng.below(4) == 0 { any_size(2, 64, edit rng) } else { 1 }
  Setup {
    detector: Detector { dark_level, read_noise, gain, max_count },
    dark_size: any_size(min_view_size, 4000, edit rng),
    lit_size: any_size(min_view_size, 4000, edit rng),
    signals: List.filled_by(view_count, _ => brightest * any_between(0.5, 1.0, edit rng)),
  }
}

// Says what's wrong, if the fits are too high more often than chance explains.
fn complaint_about(setup: Setup, edit rng: random.Rng) -> Text? {
  detector = setup.detector
  var high_fits = 0, wild_fits = 0
  for _ in 0..repeats {
    dark = detector.view(0.0, setup.dark_size, edit rng)
    lit = setup.signals.map(signal => detector.view(signal, setup.lit_size, edit rng))

    // A dim view may not come out brighter than the dark one.
    fit = noisepack.fit_noise(dark, lit) catch :no_brighter_view { continue }
    if worst_ratio(fit, detector) > 1.0 { high_fits += 1 }
    if ratio_at(max_count, fit, detector) > 2.0 { wild_fits += 1 }
  }

  if high_fits <= max_high_fits and wild_fits <= max_wild_fits { return none }
  "Of {repeats} fits, {high_fits} are high and {wild_fits} are wild, for {setup}"
}

pub fn check_setups(setup_count: Size, draw: fn(edit random.Rng) -> Setup) {
  outcomes = parallel.map(List.filled_by(setup_count, index => index), index => {
    var rng = random.stream(1, index)
    setup = draw(edit rng)
    complaint_about(setup, edit rng)
  })

  complaints = outcomes.filter_map(complaint => complaint)
  for complaint in complaints.first_items(3) { Console.print(complaint) }
  Console.print("{complaints.size} of {setup_count} setups were fitted with too much noise.")
  if not complaints.is_empty() { panic("the fit doesn't err low") }
}

fn main() { check_setups(4000, any_setup) }
