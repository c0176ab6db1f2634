// Finds the rows of a stretch in which the whole band rises or dips, so that its noise can be
// measured without them.
import ./noise { Noise, scale, Survey }
import ./plan { Plan }
import ./series { Rows, Series }

// A run of rows is disturbed if the band's total over it is this many standard deviations off.
// A fainter one changes no pulse's strength by more than about 0.7.
const least_disturbance = 5.0

// Says for each row whether it's calm. A channel that may be masked has no say.
pub fn calm_rows(plan: Plan, is_listed: [Bool], columns: [List<u8>], survey: Survey) -> List<Bool> {
  mask = noise.choose_mask(plan, is_listed, survey, _ => false)
  unmasked = List.filled_by(plan.channels, channel => channel).filter(channel => not mask[channel])
  voters = noise.without_dead(survey.noises, unmasked)
  levels = levels_of(columns, survey, voters)
  variance = voters.sum(channel => survey.noises[channel].variance)

  // A run that isn't the whole band's stays calm, but is left out of the search for the next.
  var calm = List.filled(levels.size, true), unexplained = List.filled(levels.size, true)
  max_count = min(plan.stretch_rows / 4, levels.size / 2)
  while most_disturbed(levels, variance, unexplained, max_count) is some(run) {
    rows = List.filled_by(run.count(), at => run.first + at).filter(row => unexplained[row])
    for row in rows { unexplained[row] = false }
    if not is_whole_band(columns, survey, voters, rows) { continue }

    // If more than half of the rows were disturbed, there would be no telling which.
    if 2 * (count_in(calm) - rows.size) < calm.size { break }
    for row in rows { calm[row] = false }
  }

  calm
}

fn count_in(flags: [Bool]) -> Int { flags.count(flag => flag) }

// Adds up each row. Values beyond plain noise are left out unless they fill two fifths of it, so
// that a bright pulse doesn't stand out in the rows that it sweeps across.
fn levels_of(columns: [List<u8>], survey: Survey, channels: [Int]) -> List<i32> {
  zeros = List.filled(columns[0].size, i32(0))
  var plain = copy zeros, beyond = copy zeros, outliers = copy zeros
  for channel in channels {
    add_channel(edit plain, edit beyond, edit outliers, columns[channel], survey.noises[channel])
  }

  List.filled_by(zeros.size, row => {
    plain[row] + if 5 * outliers[row] > 2 * channels.size { beyond[row] } else { 0 }
  })
}

simd fn add_channel(
  edit plain: [i32],
  edit beyond: [i32],
  edit outliers: [i32],
  column: [u8],
  measured: Noise,
) {
  require plain.size == column.size and beyond.size == column.size and outliers.size == column.size

  (low, high, baseline) = (measured.lowest, measured.highest, i32(measured.baseline))
  for row, value in column {
    (is_plain, offset) = (low <= value <= high, scale * i32(value) - baseline)
    plain[row] += if is_plain { offset } else { 0 }
    beyond[row] += if is_plain { 0 } else { offset }
    outliers[row] += if is_plain { 0 } else { 1 }
  }
}

// The run that is furthest above or below the other counted rows, if it's far enough.
fn most_disturbed(levels: [i32], variance: Int, is_counted: [Bool], max_count: Int) -> Rows? {
  var total = 0, count = 0
  for row, level in levels {
    if not is_counted[row] { continue }
    total += level
    count += 1
  }

  if count == 0 { return none }
  mean = total / count
  rises = List.filled_by(levels.size, row => if is_counted[row] { levels[row] - mean } else { 0 })
  variances = is_counted.map(counts => if counts { variance } else { 0 })
  var worst: Rows? = none, worst_strength = least_disturbance
  for series in [Series(rises, variances), Series(rises.map(rise => -rise), variances)] {
    run = try strongest(series, rises.size, max_count)

    // The run's own rows pulled the mean toward them.
    share = F64(count_in(is_counted[run.first..run.end])) / F64(count)
    strength = series.strength(run) / (1.0 - share).sqrt()
    if strength > worst_strength {
      worst = run
      worst_strength = strength
    }
  }

  worst
}

fn strongest(series: Series, rows: Int, max_count: Int) -> Rows? {
  var guesses = List<Rows>(), count = 1
  while count <= max_count {
    guesses.push(series.highest(count, Rows { first: 0, end: rows }))
    count *= 2
  }

  series.fitted(try guesses.max_by(guess => series.strength(guess)), max_count)
}

// A pulse reaches the bottom quarter of the band late in its run, and leaves the top quarter early.
// An even burst has an eighth of its total in each of those corners, and this asks for a 40th.
fn is_whole_band(columns: [List<u8>], survey: Survey, voters: [Int], rows: [Int]) -> Bool {
  (quarter, half) = (voters.size.ceil_div(4), rows.size.ceil_div(2))
  total = sum_in(columns, survey, voters, rows)
  late_top = sum_in(columns, survey, voters.first_items(quarter), rows.last_items(half))
  early_bottom = sum_in(columns, survey, voters.last_items(quarter), rows.first_items(half))
  [late_top, early_bottom].all(corner => 40 * corner * total.sign() >= total.abs())
}

fn sum_in(columns: [List<u8>], survey: Survey, channels: [Int], rows: [Int]) -> Int {
  channels.sum(channel => {
    rows.sum(row => scale * Int(columns[channel][row]) - survey.noises[channel].baseline)
  })
}
