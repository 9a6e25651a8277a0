// What a caller can't see of a fit. Its rules are tested in api_tests/fit.tests.

// `Calibration.noise` has a fallback for an estimate that's out of range, which no views should
// need.
fn expect_in_range(dark: [u16], lit: [List<u16>]) {
  calibration = keep_brighter(dark, lit) else return
  expect 0.0 <= calibration.dark_level() <= 65_533.0
  expect 0.0 <= calibration.dark_variance() <= 4_294_967_296.0
  expect 0.0 <= calibration.gain() <= 65_536.0
}

test "any views give estimates in range" (dark: List<u16>, lit: List<List<u16>>) {
  expect_in_range(dark, lit)
}

test "the most extreme views give estimates in range" {
  ends = [u16(0), 1, 2, 65_531, 65_533]
  size = each(1, 300)
  dark = [ends[each(0..5)], ends[each(0..5)]].repeat(size)
  expect_in_range(dark, [[ends[each(0..5)], ends[each(0..5)]].repeat(size)])
}
