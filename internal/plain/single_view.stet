// How a calibration view is summarized, without the tuning.
import ../counts { is_marker }
import ../single_view { Summary }

const spike_deviations = 9

pub fn summarize(view: [u16]) -> Summary? {
  with_spikes = view.filter(sample => not is_marker(sample))
  if with_spikes.size < 2 { return none }

  stretches = cut_at_jumps(without_spikes(with_spikes), jump_limit(with_spikes))
  lengths = stretches.map(one => if one.min() == one.max() { min(one.size, 15) } else { one.size })
  readings = stretches[try lengths.find(try lengths.max())]
  if readings.size < 2 { return none }

  mean = readings.sum(reading => F64(reading)) / F64(readings.size)
  about_mean = readings.sum(reading => (F64(reading) - mean).powi(2))

  var between_neighbors = 0.0
  for i in 1..readings.size {
    between_neighbors += (F64(readings[i]) - F64(readings[i - 1])).powi(2) / 2.0
  }

  variance = min(about_mean, between_neighbors) / F64(readings.size - 1)
  Summary { mean, variance, size: readings.size }
}

fn without_spikes(readings: [u16]) -> List<u16> {
  center = median(readings.map(reading => Int(reading))) else return []
  deviation = median(readings.map(reading => (Int(reading) - center).abs())) else return []
  limit = spike_deviations * (2 * deviation + 1) / 2
  readings.filter(reading => (Int(reading) - center).abs() <= limit)
}

fn jump_limit(readings: [u16]) -> Int {
  differences = List.filled_by(readings.size - 1, i => (Int(readings[i + 1]) - readings[i]).abs())
  5 * differences.sorted()[3 * differences.size / 4] + 4
}

fn cut_at_jumps(readings: [u16], limit: Int) -> List<List<u16>> {
  var stretches = List<List<u16>>()
  for i, reading in readings {
    if i == 0 or (Int(reading) - readings[i - 1]).abs() > limit { stretches.push([]) }
    stretches[stretches.size - 1].push(reading)
  }

  stretches
}

fn median(take values: List<Int>) -> Int? {
  values.sort_by_int(value => value)
  values.get(values.size / 2)
}
