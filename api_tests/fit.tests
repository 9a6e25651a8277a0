// Fits of views with faults. A fit that's too high would round real signal away.
import noisepack { Noise, dead, fit_noise, saturated }
import random
import ../simulator { Detector }

const space = [u16(398), 404, 401, 395, 400, 406, 397, 402].repeat(50)
const blackbody = [u16(9010), 8935, 9062, 8990, 9048, 8951, 9003, 8977].repeat(50)
const clean_fit = Noise { dark_level: 401, dark_variance: 9.452908, gain: 0.160228 }

const typical = Detector { dark_level: 400.0, read_noise: 4.0, gain: 0.25, max_count: 16_383 }

fn shifted(view: [u16], offset: Int) -> List<u16> {
  view.map(sample => if sample >= dead { sample } else { u16(sample + offset) })
}

// Adds a count after every so many samples.
fn drifting(view: [u16], samples_per_count: Size) -> List<u16> {
  List.filled_by(view.size, i => view[i] + u16(i / samples_per_count))
}

// The fitted noise as a share of the true noise, where that's highest.
fn worst_ratio(fit: Noise, detector: Detector) -> F64 {
  level = detector.dark_level.to_int_clamped(0, detector.max_count)
  max(
    fit.sigma(level) / detector.sigma(0.0),
    fit.sigma(detector.max_count) / detector.sigma(F64(detector.max_count - level)),
  )
}

// Draws 200 fits' worst ratios, with 0 for a refusal. A few may be a little high by chance, and
// most have to be of some use.
fn expect_errs_low<E>(draw: fn(edit random.Rng) -> F64 fails E) fails E {
  var rng = random.new(1), ratios = List<F64>()
  for _ in 0..200 { ratios.push(draw(edit rng)) }

  expect ratios.count(ratio => ratio > 1.2) == 0
  expect ratios.count(ratio => ratio > 1.0) <= 4
  expect ratios.count(ratio => ratio > 0.6) >= 100
}

test "a lit view with hardly any readings is left out" {
  var strays = List.filled(400, saturated)
  (strays[7], strays[200]) = (16_000, 0)
  expect fit_noise(space, [strays]) fails :no_brighter_view
  expect fit_noise(space, [blackbody, strays]) == clean_fit
  expect fit_noise(space, [strays, blackbody]) == clean_fit
  expect fit_noise(space, [blackbody, [9004, 9001]]) == clean_fit
}

test "a dark view with hardly any readings is refused" {
  dark = [u16(400), 9000] + List.filled(398, dead)
  expect fit_noise(dark, [blackbody]) fails :no_dark_readings
  expect fit_noise(dark, []) fails :no_dark_readings
}

test "a view is thin if it has fewer than 16 readings" {
  expect fit_noise(space, [blackbody[..16]]).gain == 0.098459
  expect fit_noise(space, [blackbody[..15]]) fails :no_brighter_view

  expect fit_noise(space[..16], [blackbody])
    == Noise { dark_level: 404, dark_variance: 5.723273, gain: 0.160122 }
  expect fit_noise(space[..15], [blackbody]) fails :no_dark_readings

  // A spike counts as a reading.
  expect fit_noise(space[..15] + [9000], [blackbody[..15] + [0]]) succeeds
}

test "a view is thin if over 9 in 10 of its samples are markers" {
  marker = each(dead, saturated)
  expect fit_noise(space, [blackbody[..40] + List.filled(360, marker)]).gain == 0.118177
  expect fit_noise(space, [blackbody[..40] + List.filled(361, marker)]) fails :no_brighter_view
}

test "a fit errs low, however few readings a view has among its markers and strays" {
  faulty = each(0, 1)
  expect_errs_low((edit rng) => {
    var views = [typical.view(0.0, 100, edit rng), typical.view(9000.0, 100, edit rng)]
    views[faulty][rng.below(100)..].fill(if rng.below(2) == 0 { dead } else { saturated })
    for _ in 0..2 {
      views[faulty][rng.below(100)] = u16(12_000 + rng.below(4000))
    }

    worst_ratio(fit_noise(views[0], views[1..]), typical) catch _ { 0.0 }
  })
}

fn expect_dark_noise(dark: [u16], low: F64, high: F64) {
  fit = fit_noise(dark, [blackbody])
  expect low <= fit.sigma(400) <= high
  expect 30.0 <= fit.sigma(9000) <= 41.0
}

test "jumps in a dark view's level aren't noise" {
  at = each(199, 200, 201)
  expect_dark_noise(space[..at] + shifted(space[at..], 1000), 2.0, 4.0)
  expect_dark_noise(space + shifted(space, 300) + shifted(space, 600), 2.0, 4.0)
}

test "the jump to a lit view's lost half isn't noise" {
  at = each(200, 201)
  lit = blackbody[..at] + List.filled(400 - at, u16(0))
  expect 30.0 <= fit_noise(space, [lit]).sigma(9000) <= 41.0
}

test "a lost frame's filler doesn't pass for the dark view" {
  expect_dark_noise(List.filled(400, u16(8192)) + space, 2.0, 4.0)
}

test "drift across a dropout isn't noise" {
  var dark = drifting([u16(399), 401, 401, 399].repeat(500), 10)
  dark[500..1500].fill(dead)
  expect_dark_noise(dark, 0.6, 1.0)
}

test "a cosmic ray in a drifting view isn't noise" {
  var dark = drifting(space, 4)
  dark[200] = 650
  expect_dark_noise(dark, 2.0, 4.0)
}

type Fault = offset | lost_frame | dropout | cosmic_ray

// Splits a drifting view into two to four equal looks, with a fault where each meets the next.
// Equal looks are the hardest, since none is small enough to pass for spikes.
fn with_faults(view: [u16], edit rng: random.Rng) -> List<u16> {
  var faulty = drifting(view, 1 + rng.below(4))
  look_size = view.size / (2 + rng.below(3))
  for start in reverse 1..view.size / look_size {
    at = start * look_size + rng.below(3) - 1
    height = 500 + rng.below(500)
    match Fault.all[rng.below(Fault.all.size)] {
      :offset => faulty = faulty[..at] + shifted(faulty[at..], height)
      :lost_frame => faulty[at..].fill(0)
      :dropout => faulty[at - look_size / 3..at + look_size / 3].fill(dead)
      :cosmic_ray => faulty[at] += u16(height)
    }
  }

  faulty
}

// Such a dark view is just what a noiseless detector gives when the Moon crosses part of it.
fn is_mostly_one_count_above_0(view: [u16]) -> Bool {
  readings = view.filter(sample => sample < dead).sorted()
  median = readings[readings.size / 2]
  median > 0 and 2 * readings.count(reading => reading == median) > readings.size
}

test "a fit errs low, whatever jumps a drifting view has" {
  // With no gain, the true noise is the same at every level that a view drifts or jumps to.
  detector = Detector { ..typical, read_noise: each(4.0, 12.0), gain: 0.0 }
  faulty = each(0, 1)
  expect_errs_low((edit rng) => {
    var views = [detector.view(0.0, 600, edit rng), detector.view(9000.0, 600, edit rng)]
    views[faulty] = with_faults(views[faulty], edit rng)
    if is_mostly_one_count_above_0(views[0]) { return 0.0 }
    worst_ratio(fit_noise(views[0], views[1..]), detector) catch :no_brighter_view { 0.0 }
  })
}

// This is space less 399, from a converter whose lowest code is 1.
const clipped_space = [u16(1), 5, 2, 1, 1, 7, 1, 3].repeat(50)

test "a dark view that's clipped at the floor gives no false gain" {
  rise = each(0, 99)
  expect fit_noise(shifted(clipped_space, rise), [shifted(space, 1 + rise)], floor: 1 + rise)
    == Noise { dark_level: 3 + rise, dark_variance: 3.458035, gain: 0 }
}

test "a reading below the floor is taken to be at it" {
  var dark = copy clipped_space
  dark[0] = each(1, 0)
  expect fit_noise(dark, [blackbody], floor: 1).gain == 0.152472
}

test "a dark view that's all at the floor gives no gain" {
  expect fit_noise(List.filled(400, u16(1)), [blackbody], floor: 1)
    == Noise { dark_level: 1, dark_variance: 0, gain: 0 }
}

test "a floor below every reading changes nothing, and one above them all leaves no fit" {
  expect fit_noise(space, [blackbody], floor: each(1, 394)) == clean_fit
  expect fit_noise(space, [blackbody], floor: 65_533) fails :no_brighter_view
}

test "markers stay markers above a floor" {
  markers = List.filled(300, each(dead, saturated))
  expect fit_noise(space + markers + markers, [blackbody, markers], floor: 5) == clean_fit
}

test "a fit errs low, whatever floor its dark view is clipped at" {
  expect_errs_low((edit rng) => {
    detector = Detector { ..typical, dark_level: 12.0 * rng.float(), gain: 0.0 }
    floor = rng.below(40_000)
    dark = shifted(detector.view(0.0, 400, edit rng), floor)
    fit = fit_noise(dark, [shifted(detector.view(400.0, 400, edit rng), floor)], floor)
    worst_ratio(Noise { ..fit, dark_level: fit.dark_level - floor }, detector)
  })
}

fn stepped(view: [u16], step: Int, offset: Int) -> List<u16> {
  view.map(reading => u16(reading * step + offset))
}

const quiet_dark = [u16(100), 101, 100, 99, 100, 101, 100, 99, 100].repeat(50)
const quiet_lit = [u16(350), 351, 350, 349].repeat(100)

test "counts that go in steps are fitted in steps" {
  expect fit_noise(quiet_dark, [quiet_lit])
    == Noise { dark_level: 101, dark_variance: 0.121126, gain: 0 }

  offset = each(0, 5)
  fit = fit_noise(stepped(quiet_dark, 16, offset), [stepped(quiet_lit, 16, offset)])
  expect fit.gain == 0
  expect 31.005 <= fit.dark_variance < 31.015
  expect fit.dark_level == 101 * 16 + offset
}

test "markers, and views that are left out, don't hide the step" {
  (dark, lit) = (stepped(space, 4, 1), stepped(blackbody, 4, 1))
  fit = fit_noise(dark, [lit])
  expect fit.dark_level == 401 * 4 + 1
  expect fit_noise([dead] + dark, [lit + [saturated]]) == fit

  // These are thin, clipped, and no brighter than the dark view.
  left_out = each(copy blackbody[..15], blackbody + List.filled(5, saturated), space)
  expect fit_noise(dark, [left_out, lit]) == fit
}

test "every reading of a fitted view counts toward the step, even a spike" {
  (dark, lit) = (stepped(space, 6, 0), stepped(blackbody, 6, 0))
  expect fit_noise(dark, [lit]).dark_variance.units / 1000 == 340_304

  // A step of 2 allows 1 for rounding, where one of 6 allows 9.
  expect fit_noise(dark, [lit + [2]]).dark_variance.units / 1000 == 348_304
  expect fit_noise(dark + [2], [lit]).dark_variance.units / 1000 == 348_304
}

test "counts that go in steps are clipped only at a floor that's stated" {
  (dark, lit) = (stepped(clipped_space, 4, -3), stepped(blackbody, 4, -3))
  expect fit_noise(dark, [lit], floor: 1).gain.units / 4 == 152_472
  expect fit_noise(dark, [lit]).gain.units / 4 == 153_927
}

test "a fit errs low, whatever step its counts go in" {
  expect_errs_low((edit rng) => {
    detector = Detector { ..typical, read_noise: 0.5 + rng.float(), gain: 0.0, max_count: 2000 }
    step = 2 + rng.below(31)
    dark = stepped(detector.view(0.0, 400, edit rng), step, 0)
    fit = fit_noise(dark, [stepped(detector.view(250.0, 400, edit rng), step, 0)])
    fit.sigma(detector.max_count * step) / (detector.read_noise * F64(step))
  })
}

test "any step just scales a fit" (seed: Int) {
  var rng = random.new(seed)
  detector = Detector { ..typical, read_noise: 3.0 * rng.float(), gain: 0.01 + rng.float() }
  (step, offset) = (2 + rng.below(31), rng.below(100))
  dark = detector.view(0.0, 100, edit rng)
  lit = detector.view(1000.0, 100, edit rng)

  plain = fit_noise(dark, [lit])
  scaled = fit_noise(stepped(dark, step, offset), [stepped(lit, step, offset)])
  expect scaled.dark_level == plain.dark_level * step + offset

  // Each is rounded down to millionths.
  expect scaled.dark_variance.units / (step * step) == plain.dark_variance.units
  expect scaled.gain.units / step == plain.gain.units
}
