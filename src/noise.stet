// Measures the part of a channel's readings that no other drive could predict.

// Hum is looked for at periods of up to this many rows. A slower one hardly bends the readings.
const longest_period = 64

// A median of this many values is close enough, however long the recording is.
const most_rows = 200

// The typical step that noise causes before, during or after the rows `first..end`, whichever is
// least. A deck that rings after the truck has left would otherwise pass for noise.
pub fn typical_step(levels: [F64], first: Int, end: Int) -> F64 {
  loaded = levels[first..end]
  var least = min(from_bends(loaded), min(from_bends(levels[..first]), from_bends(levels[end..])))
  for period in 1..=min(longest_period, (loaded.size - 2) / 4) {
    least = min(least, without_hum(loaded, period))
  }

  least
}

// A bend leaves out any smooth change.
fn bend(levels: [F64], row: Int) -> F64 { levels[row] - 2.0 * levels[row + 1] + levels[row + 2] }

// In white noise, bends are sqrt(3) times the steps. Their median is 0 on a logger that's too
// coarse to show its noise.
fn from_bends(levels: [F64]) -> F64 {
  if levels.size < 3 { return 0.0 }
  median_magnitude(levels.size - 2, row => bend(levels, row)) / F64(3).sqrt()
}

// Hum comes back in the next drive, so it isn't noise. This cancels any whose cycles about fit into
// `period` rows. It leaves sqrt(18) times the steps of white noise, but the least of many medians
// comes out low, at about 3 times.
fn without_hum(levels: [F64], period: Int) -> F64 {
  left = median_magnitude(levels.size - 2 - 2 * period, row => {
    bend(levels, row) - 2.0 * bend(levels, row + period) + bend(levels, row + 2 * period)
  })

  left / 3.0
}

fn median_magnitude(rows: Int, value: fn(Int) -> F64) -> F64 {
  count = min(rows, most_rows)
  var magnitudes = List.filled_by(count, index => value(index * rows / count).abs())
  magnitudes.sort_by(magnitude => magnitude)
  magnitudes[count / 2]
}
