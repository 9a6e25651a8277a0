const noise = Noise { dark_level: 100, dark_variance: 9, gain: 0.25 }

test "noise grows with the square root of the signal" {
  expect noise.sigma(0) == 3.0 and noise.sigma(100) == 3.0
  expect noise.sigma(164) == 5.0
  expect noise.sigma(10_064) == 50.0
}

test "the allowed error is rounded down" {
  expect noise.allowed_error(164, 1) == 5 and noise.allowed_error(163, 1) == 4
  expect noise.allowed_error(164, 0.5) == 2 and noise.allowed_error(164, 0.19) == 0
}

test "no noise or no tolerance allows no error" (
  other: Noise,
  reading: Count,
  tolerance: Tolerance,
) {
  expect Noise.zero().allowed_error(reading, tolerance) == 0
  expect other.allowed_error(reading, 0) == 0
}

test "the largest noise and tolerance don't overflow" {
  loudest = Noise { dark_level: 0, dark_variance: max_variance, gain: max_gain }
  expect loudest.allowed_error(0, 1000) == 65_536_000
  expect loudest.allowed_error(65_533, 1000) == 92_680_839
}

test "the last reading that's allowed an error" {
  expect noise.last_reading_allowed(4, 1) == 163 and noise.last_reading_allowed(3, 1) == 127
  expect noise.last_reading_allowed(0, 0) >= dead
  expect Noise { dark_level: 7, dark_variance: 0, gain: max_gain }.last_reading_allowed(0, 1000)
    == 7
}
