// Every rule of a fit, as a caller sees it. A fit that's too high would round real signal away.
import noisepack {
  Codec, FitError, Gain, Line, Noise, Settings, Tolerance, dead, fit_noise, saturated,
}
import random
import ../simulator { Detector }
import ../support/true_noise { ratio_at, sigma_at, worst_ratio }

const space = [u16(398), 404, 401, 395, 400, 406, 397, 402].repeat(50)
const blackbody = [u16(9010), 8935, 9062, 8990, 9048, 8951, 9003, 8977].repeat(50)
const warm = [u16(15_010), 14_915, 15_082, 14_990, 15_068, 14_931, 15_003, 14_967].repeat(50)
const clean_fit = Noise { dark_level: 401, dark_variance: 9.452908, gain: 0.160228 }

const typical = Detector { dark_level: 400.0, read_noise: 4.0, gain: 0.25, max_count: 16_383 }

// Returns a dark view and then a view of each signal.
fn typical_views(seed: Int, size: Size, signals: [F64]) -> List<List<u16>> {
  var rng = random.new(seed)
  [typical.view(0.0, size, edit rng)] + signals.map(signal => typical.view(signal, size, edit rng))
}

fn shifted(view: [u16], offset: Int) -> List<u16> {
  view.map(sample => if sample >= dead { sample } else { u16(sample + offset) })
}

// Adds a count after every so many samples.
fn drifting(view: [u16], samples_per_count: Size) -> List<u16> {
  List.filled_by(view.size, i => view[i] + u16(i / samples_per_count))
}

// Expects a fit of the typical detector to be between these shares of its noise, across its range.
fn expect_ratios(fit: Noise, low: F64, high: F64) {
  for reading in [400, 410, 500, 1400, 15_400] {
    expect low <= ratio_at(reading, fit, typical) <= high
  }
}

// Draws 200 fits' worst ratios, with 0 for a refusal. A few may be a little high by chance, and
// most have to be of some use.
fn expect_errs_low<E>(draw: fn(edit random.Rng) -> F64 fails E) fails E {
  var rng = random.new(1), ratios = List<F64>()
  for _ in 0..200 { ratios.push(draw(edit rng)) }

  expect ratios.count(ratio => ratio > 1.2) == 0
  expect ratios.count(ratio => ratio > 1.0) <= 4
  expect ratios.count(ratio => ratio > 0.6) >= 100
}

// ## Clean views

test "a fit worked by hand" {
  // The variances are 1 and 100, and with 201 readings each has a relative error of 0.1.
  dark = [u16(99), 101].repeat(100) + [100]
  lit = [u16(1090), 1110].repeat(100) + [1100]

  // The level is 100 + 3 / sqrt(201), rounded up. The variance is 1 / (1 + 3 * 0.1) - 0.25.
  // The slope starts from a variance of 1.25 at 99.5, so it is s = 98.75 / 1000.5. The gain is
  // s / (1 + 3 * sqrt(10^2 + 0.125^2 + s^2 * 101.25 / 201) / 98.75).
  expect fit_noise(dark, [lit]) == Noise { dark_level: 101, dark_variance: 0.51923, gain: 0.0757 }
}

test "the fit is close to the true noise, and errs low" {
  all = typical_views(each(0..20), 2000, [1000.0, 4000.0, 12_000.0])
  expect_ratios(fit_noise(all[0], all[1..]), 0.9, 1.02)
}

test "a lit view near the dark level doesn't give a wild slope" {
  all = typical_views(each(0..20), 200, [3.0])
  expect_ratios(fit_noise(all[0], all[1..]), 0.0, 1.05)
}

test "short views still find that noise grows" {
  all = typical_views(each(0..20), 32, [12_000.0])
  expect_ratios(fit_noise(all[0], all[1..]), 0.3, 1.1)
}

test "a detector without noise gets none" {
  expect fit_noise(List.filled(16, u16(7)), [List.filled(16, u16(900))])
    == Noise { dark_level: 7, dark_variance: 0, gain: 0 }
}

test "the order of lit views doesn't matter, and useless ones are left out" {
  all = typical_views(2, 500, [2000.0, 9000.0, 30_000.0])
  expect all[3].all(sample => sample == saturated)
  expect fit_noise(all[0], [all[3], all[2], [], all[0], all[1]]) == fit_noise(all[0], all[1..3])
}

// ## From a fit to the readings that come back

fn simulated(dark_level: F64, read_noise: F64, gain: F64) -> Detector {
  Detector { dark_level, read_noise, gain, max_count: 16_383 }
}

// Calibrates a detector, and sends readings from all over its range. The limit is its true noise.
fn expect_within_true_noise(
  detector: Detector,
  dark_size: Size,
  signals: [F64],
  seed: Int,
  tolerance: Tolerance = 4,
) {
  var rng = random.new(seed)
  dark = detector.view(0.0, dark_size, edit rng)
  fit = fit_noise(dark, signals.map(signal => detector.view(signal, 2000, edit rng)))

  codec = Codec(Settings { detectors: [fit], max_count: 16_383, seed: 7, tolerances: [tolerance] })
  scene = List.filled_by(16_384, reading => u16(reading))
  back = codec.unpack(codec.pack(Line { detector: 0, number: 0, scene }, tolerance)).line.scene
  var worst = 0.0
  for reading, restored in back {
    worst = max(worst, F64((restored - reading).abs()) / sigma_at(reading, detector))
  }

  expect worst <= F64(tolerance.units) / 100.0
}

test "a quiet detector's readings stay within its true noise" {
  // One view's level is on a count, and the other's is halfway between two.
  expect_within_true_noise(simulated(each(400.0, 400.5), 0.2, 0.0), 2000, [100.5], 1)
}

test "readings stay within the true noise when the dark view is clipped at 0" {
  expect_within_true_noise(simulated(each(0.0, 6.0, 12.0), 12.0, 0.25), 2000, [200.0], 1)
}

test "readings stay within the true noise when a short dark view is quiet by chance" {
  expect_within_true_noise(simulated(400.0, 12.0, 0.0), 16, [100.0], each(111, 1064))
}

test "readings stay within the true noise when many lit views share a dark view" {
  expect_within_true_noise(simulated(400.0, 12.0, 0.02), 300, List.filled(64, 4000.0), each(1, 2))
}

test "readings near the dark level stay within the true noise when the gain is high" {
  expect_within_true_noise(
    simulated(400.0, 4.0, 30.0),
    16,
    [9000.0],
    each(1134, 1164),
    tolerance: 1,
  )
}

// ## Refusals

test "views that can't give a fit are refused" {
  expect fit_noise([dead, dead, dead], [[dead, dead]]) fails :no_dark_readings
  expect fit_noise([5], [[90, 95]]) fails :no_dark_readings

  dark = [u16(5), 6].repeat(8)
  expect fit_noise(dark, []) fails :no_brighter_view
  expect fit_noise(dark, [[saturated, 90], [u16(1), 2].repeat(8)]) fails :no_brighter_view
}

test "views that are swapped are refused" {
  expect fit_noise(blackbody, [space]) fails :no_brighter_view
}

test "each refusal says what a thin view is" {
  expect "{each(FitError.all)}".ends_with(
    "is thin: fewer than 16 of its samples are readings, or more than 9 in 10 are markers"
  )
}

test "no views cause a panic" (dark: List<u16>, lit: List<List<u16>>) {
  // Most generated views are thin until they're repeated.
  for times in [1, 16] {
    noise = fit_noise(dark.repeat(times), lit.map(view => view.repeat(times))) catch _ { continue }
    expect dark.any(sample => sample >= noise.dark_level)
  }
}

test "a dark view that isn't thin is never refused" (start: [u16; 16], rest: List<u16>) {
  dark = start[..] + rest
  marker_count = dark.count(sample => sample >= dead)
  is_thin = dark.size - marker_count < 16 or 10 * marker_count > 9 * dark.size
  if not is_thin { expect fit_noise(dark, []) fails :no_brighter_view }
}

// ## Thin views

test "a lit view with hardly any readings is left out" {
  var strays = List.filled(400, saturated)
  (strays[7], strays[200]) = (16_000, 0)
  expect fit_noise(space, [strays]) fails :no_brighter_view
  expect fit_noise(space, [blackbody, strays]) == clean_fit
  expect fit_noise(space, [strays, blackbody]) == clean_fit
  expect fit_noise(space, [blackbody, [9004, 9001]]) == clean_fit
}

test "a dark view with hardly any readings is refused" {
  dark = [u16(400), 9000] + List.filled(398, dead)
  expect fit_noise(dark, [blackbody]) fails :no_dark_readings
  expect fit_noise(dark, []) fails :no_dark_readings
}

test "a view is thin if it has fewer than 16 readings" {
  expect fit_noise(space, [blackbody[..16]]).gain == 0.098459
  expect fit_noise(space, [blackbody[..15]]) fails :no_brighter_view

  expect fit_noise(space[..16], [blackbody])
    == Noise { dark_level: 404, dark_variance: 5.723273, gain: 0.160122 }
  expect fit_noise(space[..15], [blackbody]) fails :no_dark_readings

  // A spike counts as a reading.
  expect fit_noise(space[..15] + [9000], [blackbody[..15] + [0]]) succeeds
}

test "a view is thin if over 9 in 10 of its samples are markers" {
  marker = each(dead, saturated)
  expect fit_noise(space, [blackbody[..40] + List.filled(360, marker)]).gain == 0.118177
  expect fit_noise(space, [blackbody[..40] + List.filled(361, marker)]) fails :no_brighter_view
}

test "a fit errs low, however few readings a view has among its markers and strays" {
  faulty = each(0, 1)
  expect_errs_low((edit rng) => {
    var views = [typical.view(0.0, 100, edit rng), typical.view(9000.0, 100, edit rng)]
    views[faulty][rng.below(100)..].fill(if rng.below(2) == 0 { dead } else { saturated })
    for _ in 0..2 {
      views[faulty][rng.below(100)] = u16(12_000 + rng.below(4000))
    }

    worst_ratio(fit_noise(views[0], views[1..]), typical) catch _ { 0.0 }
  })
}

// ## Clipped lit views

const dim = [u16(408), 414, 411, 405, 410, 416, 407, 412].repeat(50)

const hot =
  [16_380, saturated, saturated, 16_371, saturated, saturated, saturated, 16_362].repeat(50)

const half = [16_380, saturated, 16_321, saturated, 16_362, saturated, 16_290, saturated].repeat(50)

fn expect_gain(lit_views: [List<u16>], gain: Gain) {
  expect fit_noise(space, lit_views) == Noise { ..clean_fit, gain }
}

test "a lit view that saturates doesn't spoil a good fit" {
  expect_gain([blackbody], 0.160228)
  expect_gain([blackbody, hot], 0.160228)
  expect_gain([hot, blackbody], 0.160228)

  expect_gain([blackbody, warm], 0.174989)
  expect_gain([half, blackbody, hot, warm], 0.174989)
}

test "a view is clipped if over 1 in 100 of its samples are saturated, not counting dead ones" {
  var view = copy warm
  view[..4].fill(saturated)
  expect_gain([blackbody, view], 0.174775)

  view[4] = each(saturated, dead)
  expect_gain([blackbody, view], 0.160228)
}

test "clipped views count if the others give no gain" {
  expect_gain([half], 0.059068)
  expect_gain([dim], 0)
  expect_gain([dim, half], 0.058647)
  expect fit_noise(space, [List.filled(400, saturated)]) fails :no_brighter_view
}

test "a view that's stuck at full scale wipes out the gain, unless it's marked saturated" {
  expect_gain([blackbody, List.filled(400, u16(16_383))], 0)
  expect_gain([blackbody, List.filled(400, saturated)], 0.160228)
}

test "a dark view's saturated samples are just left out" {
  expect fit_noise(space + List.filled(40, saturated), [blackbody]) == clean_fit
}

// ## Spikes, drift and jumps

test "spikes, markers and drift don't pass for noise" {
  var all = typical_views(1, 2000, [8000.0])
  for edit view in all {
    for i, edit sample in view { sample += u16(i / 20) }
    (view[7], view[500], view[501], view[900]) = (16_000, dead, saturated, 0)
  }

  expect_ratios(fit_noise(all[0], all[1..]), 0.5, 1.02)
  expect fit_noise(all[0], all[1..]).sigma(8450) > 0.9 * typical.sigma(8000.0)
}

fn expect_dark_noise(dark: [u16], low: F64, high: F64) {
  fit = fit_noise(dark, [blackbody])
  expect low <= fit.sigma(400) <= high
  expect 30.0 <= fit.sigma(9000) <= 41.0
}

test "jumps in a dark view's level aren't noise" {
  at = each(199, 200, 201)
  expect_dark_noise(space[..at] + shifted(space[at..], 1000), 2.0, 4.0)
  expect_dark_noise(space + shifted(space, 300) + shifted(space, 600), 2.0, 4.0)
}

test "the jump to a lit view's lost half isn't noise" {
  at = each(200, 201)
  lit = blackbody[..at] + List.filled(400 - at, u16(0))
  expect 30.0 <= fit_noise(space, [lit]).sigma(9000) <= 41.0
}

test "of two looks in a lit view, the longer is fitted, or else the first" {
  expect_gain([blackbody[..192] + warm[..208]], 0.161956)
  expect_gain([warm[..208]], 0.161956)
  expect_gain([blackbody[..200] + warm[..200]], 0.149663)
  expect_gain([warm[..200] + blackbody[..200]], 0.161254)
}

test "a lost frame's filler doesn't pass for the dark view" {
  expect_dark_noise(List.filled(400, u16(8192)) + space, 2.0, 4.0)
}

test "drift across a dropout isn't noise" {
  var dark = drifting([u16(399), 401, 401, 399].repeat(500), 10)
  dark[500..1500].fill(dead)
  expect_dark_noise(dark, 0.6, 1.0)
}

test "a cosmic ray in a drifting view isn't noise" {
  var dark = drifting(space, 4)
  dark[200] = 650
  expect_dark_noise(dark, 2.0, 4.0)
}

type Fault = offset | lost_frame | dropout | cosmic_ray

// Splits a drifting view into two to four equal looks, with a fault where each meets the next.
// Equal looks are the hardest, since none is small enough to pass for spikes.
fn with_faults(view: [u16], edit rng: random.Rng) -> List<u16> {
  var faulty = drifting(view, 1 + rng.below(4))
  look_size = view.size / (2 + rng.below(3))
  for start in reverse 1..view.size / look_size {
    at = start * look_size + rng.below(3) - 1
    height = 500 + rng.below(500)
    match Fault.all[rng.below(Fault.all.size)] {
      :offset => faulty = faulty[..at] + shifted(faulty[at..], height)
      :lost_frame => faulty[at..].fill(0)
      :dropout => faulty[at - look_size / 3..at + look_size / 3].fill(dead)
      :cosmic_ray => faulty[at] += u16(height)
    }
  }

  faulty
}

// Such a dark view is just what a noiseless detector gives when the Moon crosses part of it.
fn is_mostly_one_count_above_0(view: [u16]) -> Bool {
  readings = view.filter(sample => sample < dead).sorted()
  median = readings[readings.size / 2]
  median > 0 and 2 * readings.count(reading => reading == median) > readings.size
}

test "a fit errs low, whatever jumps a drifting view has" {
  // With no gain, the true noise is the same at every level that a view drifts or jumps to.
  detector = Detector { ..typical, read_noise: each(4.0, 12.0), gain: 0.0 }
  faulty = each(0, 1)
  expect_errs_low((edit rng) => {
    var views = [detector.view(0.0, 600, edit rng), detector.view(9000.0, 600, edit rng)]
    views[faulty] = with_faults(views[faulty], edit rng)
    if is_mostly_one_count_above_0(views[0]) { return 0.0 }
    worst_ratio(fit_noise(views[0], views[1..]), detector) catch :no_brighter_view { 0.0 }
  })
}

// ## The floor

test "a clipped dark view still finds that noise grows" {
  var rng = random.new(each(0..5))
  clipped = Detector { ..typical, dark_level: each(0.0, 2.0, 8.0) }
  noise = fit_noise(clipped.view(0.0, 2000, edit rng), [clipped.view(9000.0, 2000, edit rng)])
  expect 0.9 < noise.sigma(15_000) / clipped.sigma(15_000.0) <= 1.0
}

test "a dark view of only zeros could hide any noise, so it gives no slope" {
  expect fit_noise(List.filled(200, u16(0)), [[u16(1090), 1110].repeat(100)]) == Noise.zero()
}

// This is space less 399, from a converter whose lowest code is 1.
const clipped_space = [u16(1), 5, 2, 1, 1, 7, 1, 3].repeat(50)

test "a dark view that's clipped at the floor gives no false gain" {
  rise = each(0, 99)
  expect fit_noise(shifted(clipped_space, rise), [shifted(space, 1 + rise)], floor: 1 + rise)
    == Noise { dark_level: 3 + rise, dark_variance: 3.458035, gain: 0 }
}

test "a reading below the floor is taken to be at it" {
  var dark = copy clipped_space
  dark[0] = each(1, 0)
  expect fit_noise(dark, [blackbody], floor: 1).gain == 0.152472
}

test "a dark view that's all at the floor gives no gain" {
  expect fit_noise(List.filled(400, u16(1)), [blackbody], floor: 1)
    == Noise { dark_level: 1, dark_variance: 0, gain: 0 }
}

test "a floor below every reading changes nothing, and one above them all leaves no fit" {
  expect fit_noise(space, [blackbody], floor: each(1, 394)) == clean_fit
  expect fit_noise(space, [blackbody], floor: 65_533) fails :no_brighter_view
}

test "markers stay markers above a floor" {
  markers = List.filled(300, each(dead, saturated))
  expect fit_noise(space + markers + markers, [blackbody, markers], floor: 5) == clean_fit
}

test "a fit errs low, whatever floor its dark view is clipped at" {
  expect_errs_low((edit rng) => {
    detector = Detector { ..typical, dark_level: 12.0 * rng.float(), gain: 0.0 }
    floor = rng.below(40_000)
    dark = shifted(detector.view(0.0, 400, edit rng), floor)
    fit = fit_noise(dark, [shifted(detector.view(400.0, 400, edit rng), floor)], floor)
    worst_ratio(Noise { ..fit, dark_level: fit.dark_level - floor }, detector)
  })
}

// ## Counts that go in steps

fn stepped(view: [u16], step: Int, offset: Int) -> List<u16> {
  view.map(reading => u16(reading * step + offset))
}

const quiet_dark = [u16(100), 101, 100, 99, 100, 101, 100, 99, 100].repeat(50)
const quiet_lit = [u16(350), 351, 350, 349].repeat(100)

test "counts that go in steps are fitted in steps" {
  expect fit_noise(quiet_dark, [quiet_lit])
    == Noise { dark_level: 101, dark_variance: 0.121126, gain: 0 }

  offset = each(0, 5)
  fit = fit_noise(stepped(quiet_dark, 16, offset), [stepped(quiet_lit, 16, offset)])
  expect fit.gain == 0
  expect 31.005 <= fit.dark_variance < 31.015
  expect fit.dark_level == 101 * 16 + offset
}

test "markers, and views that are left out, don't hide the step" {
  (dark, lit) = (stepped(space, 4, 1), stepped(blackbody, 4, 1))
  fit = fit_noise(dark, [lit])
  expect fit.dark_level == 401 * 4 + 1
  expect fit_noise([dead] + dark, [lit + [saturated]]) == fit

  // These are thin, clipped, and no brighter than the dark view.
  left_out = each(copy blackbody[..15], blackbody + List.filled(5, saturated), space)
  expect fit_noise(dark, [left_out, lit]) == fit
}

test "every reading of a fitted view counts toward the step, even a spike" {
  (dark, lit) = (stepped(space, 6, 0), stepped(blackbody, 6, 0))
  expect fit_noise(dark, [lit]).dark_variance.units / 1000 == 340_304

  // A step of 2 allows 1 for rounding, where one of 6 allows 9.
  expect fit_noise(dark, [lit + [2]]).dark_variance.units / 1000 == 348_304
  expect fit_noise(dark + [2], [lit]).dark_variance.units / 1000 == 348_304
}

test "counts that go in steps are clipped only at a floor that's stated" {
  (dark, lit) = (stepped(clipped_space, 4, -3), stepped(blackbody, 4, -3))
  expect fit_noise(dark, [lit], floor: 1).gain.units / 4 == 152_472
  expect fit_noise(dark, [lit]).gain.units / 4 == 153_927
}

test "a fit errs low, whatever step its counts go in" {
  expect_errs_low((edit rng) => {
    detector = Detector { ..typical, read_noise: 0.5 + rng.float(), gain: 0.0, max_count: 2000 }
    step = 2 + rng.below(31)
    dark = stepped(detector.view(0.0, 400, edit rng), step, 0)
    fit = fit_noise(dark, [stepped(detector.view(250.0, 400, edit rng), step, 0)])
    fit.sigma(detector.max_count * step) / (detector.read_noise * F64(step))
  })
}

test "any step just scales a fit" (seed: Int) {
  var rng = random.new(seed)
  detector = Detector { ..typical, read_noise: 3.0 * rng.float(), gain: 0.01 + rng.float() }
  (step, offset) = (2 + rng.below(31), rng.below(100))
  dark = detector.view(0.0, 100, edit rng)
  lit = detector.view(1000.0, 100, edit rng)

  plain = fit_noise(dark, [lit])
  scaled = fit_noise(stepped(dark, step, offset), [stepped(lit, step, offset)])
  expect scaled.dark_level == plain.dark_level * step + offset

  // Each is rounded down to millionths.
  expect scaled.dark_variance.units / (step * step) == plain.dark_variance.units
  expect scaled.gain.units / step == plain.gain.units
}

test "the step is found across a jump, though only one stretch is fitted" {
  (dark, lit) = (stepped(space, 4, 0), stepped(blackbody, 4, 0))
  expect fit_noise(dark[..200] + shifted(dark[200..], 4000), [lit])
    == Noise { dark_level: 1608, dark_variance: 141.064814, gain: 0.640898 }
  expect fit_noise(dark[..200] + shifted(dark[200..], 4001), [lit])
    == Noise { dark_level: 1605, dark_variance: 144.814814, gain: 0.641032 }
}

test "the floor is taken off before the step is found" {
  (dark, lit) = (stepped(space, 4, 3), stepped(blackbody, 4, 3))
  expect fit_noise(dark, [lit], floor: 3)
    == Noise { dark_level: 1607, dark_variance: 151.246543, gain: 0.640914 }
  expect fit_noise(dark, [lit], floor: 1601)
    == Noise { dark_level: 1611, dark_variance: 67.165842, gain: 0.640438 }
}
