// Finds the rows of a stretch in which the whole band rises or dips, so that its noise can be
// measured without them.
import ./noise { Noise, scale, Survey }
import ./plan { Plan }
import ./series { Rows, running_totals }
import ./totals { Totals }

// Says for each row whether it's calm. A channel that may be masked has no say.
pub fn calm_rows(plan: Plan, is_listed: [Bool], columns: [List<u8>], survey: Survey) -> List<Bool> {
  mask = noise.choose_mask(plan, is_listed, survey, _ => false)
  unmasked = List.filled_by(plan.channels, channel => channel).filter(channel => not mask[channel])
  voters = noise.without_dead(survey.noises, unmasked)
  variance = voters.sum(channel => survey.noises[channel].variance)

  var calm = List.filled(columns[0].size, true)
  totals = Totals(levels_of(columns, survey, voters), variance)
  for rows in totals.disturbances(run => lean_in(columns, voters, run)) {
    each_row = List.filled_by(rows.count(), at => rows.first + at)
    if is_whole_band(columns, survey, voters, each_row) { calm[rows.first..rows.end].fill(false) }
  }

  calm
}

// Adds up each row. Values beyond plain noise are left out unless they fill two fifths of it, so
// that a bright pulse doesn't stand out in the rows that it sweeps across.
fn levels_of(columns: [List<u8>], survey: Survey, channels: [Int]) -> List<i32> {
  zeros = List.filled(columns[0].size, i32(0))
  var plain = copy zeros, beyond = copy zeros, outliers = copy zeros
  for channel in channels {
    add_channel(edit plain, edit beyond, edit outliers, columns[channel], survey.noises[channel])
  }

  List.filled_by(zeros.size, row => {
    plain[row] + if 5 * outliers[row] > 2 * channels.size { beyond[row] } else { 0 }
  })
}

simd fn add_channel(
  edit plain: [i32],
  edit beyond: [i32],
  edit outliers: [i32],
  column: [u8],
  measured: Noise,
) {
  require plain.size == column.size and beyond.size == column.size and outliers.size == column.size

  (low, high, baseline) = (measured.lowest, measured.highest, i32(measured.baseline))
  for row, value in column {
    (is_plain, offset) = (low <= value <= high, scale * i32(value) - baseline)
    plain[row] += if is_plain { offset } else { 0 }
    beyond[row] += if is_plain { 0 } else { offset }
    outliers[row] += if is_plain { 0 } else { 1 }
  }
}

// A sweep is in the higher channels early in a run, and in the lower ones late. This is twice the
// most that the channels above any one have more in its first half than in its second.
fn lean_in(columns: [List<u8>], voters: [Int], rows: Rows) -> Int {
  half = rows.count() / 2
  falls = running_totals(voters.map(channel => {
    values = columns[channel][rows.first..rows.end]
    values.first_items(half).sum(value => Int(value))
      - values.last_items(half).sum(value => Int(value))
  }))

  // A burst that fades in the whole band has no lean.
  leans = List.filled_by(voters.size, at => falls[at] - falls[voters.size] * at / voters.size)
  2 * scale * (leans.max() else 0)
}

// A pulse reaches the bottom quarter of the band late in its run, and leaves the top quarter early.
// An even burst has an eighth of its total in each of those corners, and this asks for a 40th.
fn is_whole_band(columns: [List<u8>], survey: Survey, voters: [Int], rows: [Int]) -> Bool {
  (quarter, half) = (voters.size.ceil_div(4), rows.size.ceil_div(2))
  total = sum_in(columns, survey, voters, rows)
  late_top = sum_in(columns, survey, voters.first_items(quarter), rows.last_items(half))
  early_bottom = sum_in(columns, survey, voters.last_items(quarter), rows.first_items(half))
  [late_top, early_bottom].all(corner => 40 * corner * total.sign() >= total.abs())
}

fn sum_in(columns: [List<u8>], survey: Survey, channels: [Int], rows: [Int]) -> Int {
  channels.sum(channel => {
    rows.sum(row => scale * Int(columns[channel][row]) - survey.noises[channel].baseline)
  })
}
