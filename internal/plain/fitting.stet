// How a calibration view was summarized before that was tuned.
import ../counts { is_marker }
import ../fitting { Summary }

const spike_deviations = 9

pub fn summarize(view: [u16]) -> Summary? {
  readings = without_spikes(view.filter(sample => not is_marker(sample)))
  if readings.size < 2 { return none }

  mean = readings.sum(reading => F64(reading)) / F64(readings.size)
  about_mean = readings.sum(reading => (F64(reading) - mean).powi(2))

  var between_neighbors = 0.0
  for i in 1..readings.size {
    between_neighbors += (F64(readings[i]) - F64(readings[i - 1])).powi(2) / 2.0
  }

  variance = min(about_mean, between_neighbors) / F64(readings.size - 1)
  Summary { mean, variance, size: readings.size }
}

fn without_spikes(readings: [u16]) -> List<u16> {
  center = median(readings.map(reading => Int(reading))) else return []
  deviation = median(readings.map(reading => (Int(reading) - center).abs())) else return []
  limit = spike_deviations * (2 * deviation + 1) / 2
  readings.filter(reading => (Int(reading) - center).abs() <= limit)
}

fn median(take values: List<Int>) -> Int? {
  values.sort_by_int(value => value)
  values.get(values.size / 2)
}
