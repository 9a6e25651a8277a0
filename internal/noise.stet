// A detector's noise, and how far it lets a reading move. There are no floats here, so that the
// satellite and the ground get the same tables from the same numbers.
import ./counts { Count, dead }

pub type Millionths = Decimal(6)
pub type Hundredths = Decimal(2)

// In counts squared. The limit is the square of a sample's whole range.
pub const max_variance = 1 << 32
pub type Variance = Millionths where 0 <= it <= max_variance

// The variance that each count of signal adds. For shot noise that's the counts per electron, and
// the limit is a sample's whole range.
pub const max_gain = 1 << 16
pub type Gain = Millionths where 0 <= it <= max_gain

// The most that a reading may move, as a multiple of its noise's standard deviation. 0 is lossless.
pub type Tolerance = Hundredths where 0 <= it <= 1000

// The variance is dark_variance up to dark_level, and then grows in step with the signal.
pub data Noise { dark_level: Count, dark_variance: Variance, gain: Gain }

// For a detector whose noise couldn't be fitted. Its readings come back exactly.
pub fn Noise.zero() -> Noise { Noise { dark_level: 0, dark_variance: 0, gain: 0 } }

// The standard deviation of a reading, in counts.
pub fn Noise.sigma(self, reading: Count) -> F64 { (F64(@variance_units(reading)) / 1e6).sqrt() }

// The tolerance times the standard deviation, rounded down to whole counts.
pub fn Noise.allowed_error(self, reading: Count, tolerance: Tolerance) -> Size {
  claim is_within(self, tolerance, reading, result)
  claim not is_within(self, tolerance, reading, result + 1)

  square = i128(tolerance.units * tolerance.units) * @variance_units(reading)
  Int(square / 10_000_000_000).isqrt()
}

// The highest reading whose allowed error is at most this, which the reading 0's has to be. It may
// be above any real reading.
pub fn Noise.last_reading_allowed(self, error: Size, tolerance: Tolerance) -> Size {
  require error < 1 << 15
  proved require not is_within(self, tolerance, 0, error + 1)
  claim result >= dead or is_within(self, tolerance, result + 1, error + 1)
  claim result <= 2 * dead
  claim never panics

  // Growth that doesn't fit in a u64 would use up any room in less than a count.
  scale = u64(tolerance.units * tolerance.units)
  growth = scale.checked_mul(u64(@gain.units)) else return @dark_level
  if growth == 0 { return dead }
  room = u64((error + 1) * (error + 1)) * 10_000_000_000 - scale * u64(@dark_variance.units)
  @dark_level + Int(min((room - 1) / growth, dead))
}

fn Noise.variance_units(self, reading: Count) -> Size {
  @dark_variance.units + @gain.units * max(reading - @dark_level, 0)
}

// Whether |error| <= tolerance * sigma. Both sides are squared, and scaled to whole numbers.
pub spec fn is_within(noise: Noise, tolerance: Tolerance, reading: Int, error: Int) -> Bool {
  signal = if reading > noise.dark_level { reading - noise.dark_level } else { 0 }
  variance = noise.dark_variance.units + noise.gain.units * signal
  error * error * 100 * 100 * 1_000_000 <= tolerance.units * tolerance.units * variance
}

pub proof fn allowed_error_grows(noise: Noise, tolerance: Tolerance, low: Count, high: Count) {
  require low <= high
  claim noise.allowed_error(low, tolerance) <= noise.allowed_error(high, tolerance)
}

pub proof fn smaller_error_is_within(
  noise: Noise,
  tolerance: Tolerance,
  reading: Count,
  error: Int,
) {
  require -noise.allowed_error(reading, tolerance)
    <= error
    <= noise.allowed_error(reading, tolerance)
  claim is_within(noise, tolerance, reading, error)
}

// A brighter reading is allowed any error that's no larger.
pub proof fn within_widens(
  noise: Noise,
  tolerance: Tolerance,
  dim: Int,
  allowed: Int,
  reading: Int,
  error: Int,
) {
  require is_within(noise, tolerance, dim, allowed), dim <= reading, error.abs() <= allowed
  claim is_within(noise, tolerance, reading, error)

  prove error * error <= allowed * allowed
}
