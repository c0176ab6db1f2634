// Finds the rows of a stretch in which the whole band rises or dips, and the values of its bright
// pulses, so that its noise can be measured without them.
import ./bright
import ./noise { Noise, Ordinary, scale, Survey }
import ./plan { Plan }
import ./series { Rows, running_totals }
import ./totals { Totals }

pub fn ordinary(plan: Plan, is_listed: [Bool], columns: [List<u8>], overall: Survey) -> Ordinary {
  ordinary_among(plan, is_listed, columns, overall, List.filled(columns[0].size, true))
}

// With `drift`, some rows are already known not to be `calm`.
//
// Whatever isn't noise inflates the noise, which can hide a jammed channel or something fainter.
// So if there's any such thing, this looks again with the noise of the rest.
pub fn ordinary_among(
  plan: Plan,
  is_listed: [Bool],
  columns: [List<u8>],
  overall: Survey,
  calm: [Bool],
) -> Ordinary {
  known = Ordinary { calm, bright: List.filled(columns.size, List<Bool>()) }
  first = look(plan, is_listed, columns, overall.within(columns, known), calm)
  if first == known { return first }
  look(plan, is_listed, columns, overall.within(columns, first), calm)
}

// A channel that may be masked has no say.
fn look(
  plan: Plan,
  is_listed: [Bool],
  columns: [List<u8>],
  survey: Survey,
  known: [Bool],
) -> Ordinary {
  mask = noise.choose_mask(plan, is_listed, survey, _ => false)
  unmasked = List.filled_by(plan.channels, channel => channel).filter(channel => not mask[channel])
  voters = noise.without_dead(survey.noises, unmasked)
  is_bright = bright.find(plan, columns, survey.noises, voters)
  if plan.drift { return Ordinary { calm: known, bright: is_bright } }
  variance = voters.sum(channel => survey.noises[channel].variance)

  var calm = copy known
  totals = Totals(levels_of(columns, survey, is_bright, voters), variance)
  for rows in totals.disturbances(run => lean_in(columns, voters, run)) {
    each_row = List.filled_by(rows.count(), at => rows.first + at)
    if is_whole_band(columns, survey, voters, each_row) { calm[rows.first..rows.end].fill(false) }
  }

  Ordinary { calm, bright: is_bright }
}

// Adds up each row. Bright values are left out unless they fill two thirds of it, so that a
// bright pulse doesn't stand out in the rows that it sweeps across.
fn levels_of(
  columns: [List<u8>],
  survey: Survey,
  is_bright: [List<Bool>],
  channels: [Int],
) -> List<i32> {
  count = columns[0].size
  var levels = List.filled(count, i32(-channels.sum(channel => survey.noises[channel].baseline)))
  var in_bright = List.filled(count, 0), brights = List.filled(count, 0)
  for channel in channels {
    add_channel(edit levels, columns[channel])
    Noise { baseline, variance, .. } = survey.noises[channel]
    for row, flag in is_bright[channel] {
      if not flag { continue }
      height = scale * Int(columns[channel][row]) - baseline
      in_bright[row] += height

      // A patch can overhang its pulse.
      if height > 0 and height * height > variance { brights[row] += 1 }
    }
  }

  for row, edit level in levels {
    if 3 * brights[row] < 2 * channels.size { level -= i32(in_bright[row]) }
  }

  levels
}

simd fn add_channel(edit levels: [i32], column: [u8]) {
  require levels.size == column.size

  for row, value in column { levels[row] += scale * i32(value) }
}

// A sweep is in the higher channels early in a run, and in the lower ones late. This is twice the
// most that the channels above any one have more in its first half than in its second.
fn lean_in(columns: [List<u8>], voters: [Int], rows: Rows) -> Int {
  half = rows.count() / 2
  falls = running_totals(voters.map(channel => {
    values = columns[channel][rows.first..rows.end]
    values.first_items(half).sum(value => Int(value))
      - values.last_items(half).sum(value => Int(value))
  }))

  // A burst that fades in the whole band has no lean.
  leans = List.filled_by(voters.size, at => falls[at] - falls[voters.size] * at / voters.size)
  2 * scale * (leans.max() else 0)
}

// A pulse reaches the bottom quarter of the band late in its run, and leaves the top quarter early.
// An even burst has an eighth of its total in each of those corners, and this asks for a 40th.
fn is_whole_band(columns: [List<u8>], survey: Survey, voters: [Int], rows: [Int]) -> Bool {
  (quarter, half) = (voters.size.ceil_div(4), rows.size.ceil_div(2))
  total = sum_in(columns, survey, voters, rows)
  late_top = sum_in(columns, survey, voters.first_items(quarter), rows.last_items(half))
  early_bottom = sum_in(columns, survey, voters.last_items(quarter), rows.first_items(half))
  [late_top, early_bottom].all(corner => 40 * corner * total.sign() >= total.abs())
}

fn sum_in(columns: [List<u8>], survey: Survey, channels: [Int], rows: [Int]) -> Int {
  channels.sum(channel => {
    rows.sum(row => scale * Int(columns[channel][row]) - survey.noises[channel].baseline)
  })
}
