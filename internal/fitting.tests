import random
import ../simulator { Detector }
import ./counts { saturated }
import ./plain/fitting as plain

const detector = Detector { dark_level: 400.0, read_noise: 4.0, gain: 0.25, max_count: 16_383 }

// Returns a dark view and then a view of each signal.
fn views(seed: Int, size: Size, signals: [F64]) -> List<List<u16>> {
  var rng = random.new(seed)
  [detector.view(0.0, size, edit rng)]
    + signals.map(signal => detector.view(signal, size, edit rng))
}

// Whether the fitted noise is between these shares of the true noise, over the whole range.
fn is_between(noise: Noise, low: F64, high: F64) -> Bool {
  [0, 10, 100, 1000, 15_000].all(signal => {
    low <= noise.sigma(400 + signal) / detector.sigma(F64(signal)) <= high
  })
}

test "a fit worked by hand" {
  // The variances are 1 and 100, and with 201 readings each has a relative error of 0.1.
  dark = [u16(99), 101].repeat(100) + [100]
  lit = [u16(1090), 1110].repeat(100) + [1100]

  // The level is 100 + 3 / sqrt(201), rounded up. The variance is 1 / (1 + 3 * 0.1) - 0.25.
  // The slope starts from a variance of 1.25 at 99.5, so it is s = 98.75 / 1000.5. The gain is
  // s / (1 + 3 * sqrt(10^2 + 0.125^2 + s^2 * 101.25 / 201) / 98.75).
  expect fit(dark, [lit]) == Noise { dark_level: 101, dark_variance: 0.51923, gain: 0.0757 }
}

test "the fit is close to the true noise, and errs low" {
  all = views(each(0..20), 2000, [1000.0, 4000.0, 12_000.0])
  expect is_between(fit(all[0], all[1..]), 0.9, 1.02)
}

test "spikes, markers and drift don't pass for noise" {
  var all = views(1, 2000, [8000.0])
  for edit view in all {
    for i, edit sample in view { sample += u16(i / 20) }
    (view[7], view[500], view[501], view[900]) = (16_000, dead, saturated, 0)
  }

  expect is_between(fit(all[0], all[1..]), 0.5, 1.02)
  expect fit(all[0], all[1..]).sigma(8450) > 0.9 * detector.sigma(8000.0)
}

test "a lit view near the dark level doesn't give a wild slope" {
  all = views(each(0..20), 200, [3.0])
  expect is_between(fit(all[0], all[1..]), 0.0, 1.05)
}

test "short views still find that noise grows" {
  all = views(each(0..20), 32, [12_000.0])
  expect is_between(fit(all[0], all[1..]), 0.3, 1.1)
}

test "a clipped dark view still finds that noise grows" {
  var rng = random.new(each(0..5))
  clipped = Detector { ..detector, dark_level: each(0.0, 2.0, 8.0) }
  noise = fit(clipped.view(0.0, 2000, edit rng), [clipped.view(9000.0, 2000, edit rng)])
  expect 0.9 < noise.sigma(15_000) / clipped.sigma(15_000.0) <= 1.0
}

test "a dark view of only zeros could hide any noise, so it gives no slope" {
  expect fit(List.filled(200, u16(0)), [[u16(1090), 1110].repeat(100)]) == Noise.zero()
}

test "the order of lit views doesn't matter, and useless ones are left out" {
  all = views(2, 500, [2000.0, 9000.0, 30_000.0])
  expect all[3].all(sample => sample == saturated)
  expect fit(all[0], [all[3], all[2], [], all[0], all[1]]) == fit(all[0], all[1..3])
}

test "views that can't give a fit are refused" {
  expect fit([dead, dead, dead], [[dead, dead]]) fails :no_dark_readings
  expect fit([5], [[90, 95]]) fails :no_dark_readings

  dark = [u16(5), 6].repeat(8)
  expect fit(dark, []) fails :no_brighter_view
  expect fit(dark, [[saturated, 90], [u16(1), 2].repeat(8)]) fails :no_brighter_view
}

test "each refusal says what a thin view is" {
  expect "{each(FitError.all)}".ends_with(
    "is thin: fewer than 16 of its samples are readings, or more than 9 in 10 are markers"
  )
}

test "a detector without noise gets none" {
  expect fit(List.filled(16, u16(7)), [List.filled(16, u16(900))])
    == Noise { dark_level: 7, dark_variance: 0, gain: 0 }
}

test "no views cause a panic" (dark: List<u16>, lit: List<List<u16>>) {
  // Most generated views are thin until they're repeated.
  for times in [1, min_readings] {
    noise = fit(dark.repeat(times), lit.map(view => view.repeat(times))) catch _ { continue }
    expect dark.any(sample => sample >= noise.dark_level)
  }
}

test "a dark view that isn't thin is never refused" (start: [u16; 16], rest: List<u16>) {
  dark = start[..] + rest
  if not is_thin(dark) { expect fit(dark, []) fails :no_brighter_view }
}

// `fit` has a fallback for an estimate that's out of range, which no views should need.
fn expect_in_range(dark: [u16], lit: [List<u16>]) {
  (level, variance, gain) = estimate(dark, lit) catch _ { return }
  expect 0.0 <= level <= 65_533.0
  expect 0.0 <= variance <= 4_294_967_296.0
  expect 0.0 <= gain <= 65_536.0
}

test "any views give estimates in range" (dark: List<u16>, lit: List<List<u16>>) {
  expect_in_range(dark, lit)
}

test "the most extreme views give estimates in range" {
  ends = [u16(0), 1, 2, 65_531, 65_533]
  size = each(1, 300)
  dark = [ends[each(0..5)], ends[each(0..5)]].repeat(size)
  expect_in_range(dark, [[ends[each(0..5)], ends[each(0..5)]].repeat(size)])
}

test "any view has the plain summary" (view: List<u16>, shift: u8) {
  expect summarize(view) == plain.summarize(view)

  // These are closer together, and some are markers.
  close = view.map(sample => saturated - (sample >> (shift % 16)))
  expect summarize(close) == plain.summarize(close)
}

test "a long view with spikes and markers has the plain summary" {
  var view = copy views(3, each(4000, 70_000), [15_000.0])[each(0, 1)]
  (view[0], view[1], view[500], view[901]) = (dead, 60_000, saturated, 0)
  expect summarize(view) == plain.summarize(view)
}

test "a view with jumps has the plain summary" (seed: Int, jumps: [(u8, i8); 4]) {
  var view = copy views(seed, 256, [])[0]
  for (at, height) in jumps {
    for edit sample in view[at..] { sample = u16(Int(sample) + height / 2) }
  }

  view[128] = dead
  expect summarize(view) == plain.summarize(view)
}

test "a jump is over 5 upper quartiles plus 4, and the first longest stretch is kept" {
  // Neighbors differ by 2, so the limit is 14.
  look = [u16(100), 102].repeat(10)
  expect summarize(look + [u16(116), 118].repeat(10))?.size == 40
  expect summarize(look + [u16(117), 119].repeat(10)) == summarize(look)
}

test "jumps are found while they're under a quarter of the differences" {
  // These have 3 jumps in 15 differences, and then 4 in 16.
  view = [u16(100), 100, 100, 100, 201, 201, 201, 201].repeat(2)
  expect summarize(view)?.size == 4
  expect summarize(view + [302])?.size == 17
}
