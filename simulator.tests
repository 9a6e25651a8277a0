const detector = Detector { dark_level: 100.0, read_noise: 3.0, gain: 0.25, max_count: 4095 }

test "a view has the detector's level and noise" {
  var rng = random.new(1)
  errors = detector.view(1564.0, 10_000, edit rng).map(sample => Int(sample) - 1664)
  expect (errors.sum() / 10_000).abs() < 1
  expect 380 < errors.sum(error => error * error) / 10_000 < 420
}

test "a dead or overloaded detector gives markers" {
  var rng = random.new(1)
  expect detector.view(5000.0, 2, edit rng) == [saturated, saturated]
  expect Detector { ..detector, is_dead: true }.view(10.0, 2, edit rng) == [dead, dead]
}

test "a signal whose variance overflows is still saturated" {
  var rng = random.new(1)
  view = Detector { ..detector, gain: 4.0 }.view(F64.max_value(), 8, edit rng)
  expect view == List.filled(8, saturated)
}

test "any signal far above the range is saturated" (read_noise: u16, gain: u16) {
  var rng = random.new(1)
  noisy = Detector { ..detector, read_noise: F64(read_noise), gain: F64(gain) }
  for power in 8..=308 {
    expect noisy.observe(10.0.powi(power), edit rng) == saturated
  }
}

test "the converter's range includes both ends" {
  var rng = random.new(1)
  quiet = Detector { dark_level: 0.0, read_noise: 0.0, gain: 0.0, max_count: 4095 }
  expect quiet.observe(4095.0, edit rng) == 4095 and quiet.observe(4096.0, edit rng) == saturated
  expect Detector { ..quiet, read_noise: 5.0 }.view(0.0, 100, edit rng).min() == 0
}

test "the weather has both sea and cloud" {
  row = List.filled_by(4000, column => weather(700, column))
  expect row.all(brightness => 0.0 < brightness <= 1.0)
  expect row.count(brightness => brightness < 0.12) > 1000
  expect row.count(brightness => brightness > 0.3) > 200
}
