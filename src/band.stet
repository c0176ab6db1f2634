// Finds the rows of a stretch in which all or part of the band rises or dips, and the values of its
// bright pulses, so that its noise can be measured without them.
import ./bright
import ./gauge { Voter }
import ./noise { Noise, Ordinary, scale, Survey }
import ./plan { Plan }
import ./slices { indexes_where }
import ./totals { Totals }

// With `drift`, this much is already known of each row.
pub data Known {
  calm: List<Bool>,     // false in a sudden burst or dip
  left_in: List<Int>,   // the fraction of the level that's still in each value, scaled
  swept: [List<Bool>],  // for each channel, the values in a slow pulse, or empty if none is
}

pub fn ordinary(plan: Plan, is_listed: [Bool], columns: [List<u8>], overall: Survey) -> Ordinary {
  rows = columns[0].size
  swept = List.filled(columns.size, List<Bool>())
  known = Known { calm: List.filled(rows, true), left_in: List.filled(rows, 0), swept }
  ordinary_given(plan, is_listed, columns, overall, known)
}

// Whatever isn't noise inflates the noise, which can hide a jammed channel or something fainter.
// So if there's any such thing, this looks again with the noise of the rest.
pub fn ordinary_given(
  plan: Plan,
  is_listed: [Bool],
  columns: [List<u8>],
  overall: Survey,
  known: Known,
) -> Ordinary {
  guess = Ordinary { calm: known.calm, bright: known.swept }
  first = look(plan, is_listed, columns, overall.within(columns, guess), known, seems_calm: [])
  if first == guess { return first }
  look(plan, is_listed, columns, overall.within(columns, first), known, first.calm)
}

// The channels that have a say, and the values in them that are taken for a pulse's.
data Band { columns: [List<u8>], noises: [Noise], voters: [Voter], in_pulse: List<List<Bool>> }

// A channel that may be masked has no say. With `drift`, those have already been chosen.
fn look(
  plan: Plan,
  is_listed: [Bool],
  columns: [List<u8>],
  survey: Survey,
  known: Known,
  seems_calm: [Bool],
) -> Ordinary {
  mask = if plan.drift {
    copy is_listed
  } else {
    noise.choose_mask(plan, is_listed, survey, _ => false)
  }

  unmasked = indexes_where(plan.channels, channel => not mask[channel])
  live = noise.without_dead(survey.noises, unmasked)
  is_bright = bright.find_besides(plan, columns, survey.noises, live, known.swept)

  // Any high value is taken for a pulse's. But a low rise is bright in just some patches, and what
  // those left of it could pass for calm, so patches only count in rows that seemed calm last time.
  in_pulse = List.filled_by(columns.size, channel => {
    var flags = over(columns[channel], survey.noises[channel].limit(deviations: 4))
    if not is_bright[channel].is_empty() { flags.grow_to(columns[channel].size, false) }
    for row, flag in is_bright[channel] {
      is_swept = known.swept[channel].get(row) == true
      if flag and (is_swept or seems_calm.get(row) == true) { flags[row] = true }
    }

    flags
  })

  voters = gauge.voters_among(live, survey.noises)
  calm = Band { columns, noises: survey.noises, voters, in_pulse }.calm_rows(known)
  Ordinary { calm, bright: is_bright }
}

// Says for each value whether it's over a limit. The list is empty if none is.
simd fn over(column: [u8], most: u8) -> List<Bool> {
  if bright.highest(column) <= most { return [] }
  var flags = List.filled(column.size, false)
  for row, value in column { flags[row] = value > most }

  flags
}

fn Band.calm_rows(self, known: Known) -> List<Bool> {
  in_all = @row_totals()
  rows = indexes_where(in_all.size, row => known.calm[row])
  in_calm = Totals(
    rows.map(row => in_all[row] - @voters.size * known.left_in[row]),
    variance: @voters.sum(voter => voter.variance),
  )

  var calm = copy known.calm
  for run in in_calm.disturbances(run => @lean_in(rows[run.first..run.end])) {
    for row in rows[run.first..run.end] { calm[row] = false }
  }

  calm
}

// A pulse's values are left out of a row unless they fill two thirds of it, so that a bright one
// doesn't stand out in the rows that it sweeps across.
fn Band.row_totals(self) -> List<Int> {
  count = @columns[0].size
  var of_pulse = List.filled(count, i32(0)), filled = List.filled(count, i32(0))
  for Voter { channel, .. } in @voters {
    add_pulse(edit of_pulse, edit filled, @columns[channel], @in_pulse[channel], @noises[channel])
  }

  var in_all = gauge.row_totals(@columns, @voters)
  for row, edit total in in_all {
    if 3 * filled[row] < 2 * @voters.size { total -= of_pulse[row] }
  }

  in_all
}

// There are too few channels for this to wrap.
simd fn add_pulse(
  edit totals: [i32],
  edit filled: [i32],
  column: [u8],
  in_pulse: [Bool],
  measured: Noise,
) {
  require totals.size == column.size and filled.size == column.size and in_pulse.size <= column.size

  // A patch can hang over its pulse's edge, and the noise there fills nothing.
  (baseline, most_noise) = (i32(measured.baseline), measured.limit(deviations: 1))
  for row, is_pulse in in_pulse {
    value = column[row]
    totals[row] +%= if is_pulse { scale * i32(value) - baseline } else { 0 }
    filled[row] +%= if is_pulse & (value > most_noise) { 1 } else { 0 }
  }
}

fn Band.lean_in(self, rows: [Int]) -> Int {
  half = rows.size / 2
  totals.lean_of(@voters.map(voter => {
    @without_pulse(voter, rows.first_items(half)) - @without_pulse(voter, rows.last_items(half))
  }))
}

fn Band.without_pulse(self, voter: Voter, rows: [Int]) -> Int {
  Voter { channel, baseline, .. } = voter
  rows.sum(row => if @in_pulse[channel].get(row) == true {
    0
  } else {
    scale * Int(@columns[channel][row]) - baseline
  })
}
