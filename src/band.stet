// Finds the rows of a stretch in which the whole band rises or dips, so that its noise can be
// measured without them.
import ./noise { Noise, scale, Survey }
import ./plan { Plan }
import ./series { Rows, Series }

// A run of rows is disturbed if the band's total over it is this many standard deviations off.
// A fainter one changes no pulse's strength by more than about 0.7.
const least_disturbance = 5.0

// Says for each row whether it's calm. A channel that may be masked has no say.
pub fn calm_rows(plan: Plan, columns: [List<u8>], survey: Survey) -> List<Bool> {
  mask = noise.choose_mask(plan, survey, _ => false)
  rows = columns[0].size
  var levels = List.filled(rows, i32(0)), outliers = List.filled(rows, i32(0))
  var voters = 0, variance = 0
  for channel, column in columns {
    if mask[channel] { continue }
    add_channel(edit levels, edit outliers, column, survey.noises[channel])
    voters += 1
    variance += survey.noises[channel].variance
  }

  var calm = outliers.map(count => 2 * count <= voters)
  max_count = min(plan.stretch_rows / 4, rows / 2)
  while most_disturbed(levels, variance, calm, max_count) is some(run) {
    // If more than half of the rows were disturbed, there would be no telling which.
    left = calm.count(is_calm => is_calm) - calm[run.first..run.end].count(is_calm => is_calm)
    if 2 * left < rows { break }
    calm[run.first..run.end].fill(false)
  }

  calm
}

// Outliers are only counted, so that a bright pulse doesn't disturb the rows that it sweeps across.
simd fn add_channel(edit levels: [i32], edit outliers: [i32], column: [u8], measured: Noise) {
  require levels.size == column.size and outliers.size == column.size

  (low, high, baseline) = (measured.lowest, measured.highest, i32(measured.baseline))
  for row, value in column {
    is_ordinary = low <= value <= high
    levels[row] += if is_ordinary { scale * i32(value) - baseline } else { 0 }
    outliers[row] += if is_ordinary { 0 } else { 1 }
  }
}

// The run that is furthest above or below the other calm rows, if it's far enough.
fn most_disturbed(levels: [i32], variance: Int, calm: [Bool], max_count: Int) -> Rows? {
  var total = 0, count = 0
  for row, level in levels {
    if not calm[row] { continue }
    total += level
    count += 1
  }

  mean = total / count
  variances = calm.map(is_calm => if is_calm { variance } else { 0 })
  var worst: Rows? = none, worst_strength = least_disturbance
  for sign in [1, -1] {
    offsets =
      List.filled_by(calm.size, row => if calm[row] { sign * (levels[row] - mean) } else { 0 })
    series = Series(offsets, variances)
    run = try strongest(series, calm.size, max_count)

    // The run's own rows pulled the mean toward them.
    share = F64(calm[run.first..run.end].count(is_calm => is_calm)) / F64(count)
    strength = series.strength(run) / (1.0 - share).sqrt()
    if strength > worst_strength {
      worst = run
      worst_strength = strength
    }
  }

  worst
}

fn strongest(series: Series, rows: Int, max_count: Int) -> Rows? {
  var guesses = List<Rows>(), count = 1
  while count <= max_count {
    guesses.push(series.highest(count, Rows { first: 0, end: rows }))
    count *= 2
  }

  series.fitted(try guesses.max_by(guess => series.strength(guess)), max_count)
}
