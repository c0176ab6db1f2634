// Finds the rows of a stretch in which all or part of the band rises or dips, and the values of its
// bright pulses, so that its noise can be measured without them.
import ./bright
import ./gauge { Voter }
import ./marks { Marks }
import ./noise { Noise, Ordinary, scale, Survey }
import ./plan { Plan }
import ./slices { indexes_where }
import ./totals { Totals }

// With `drift`, this much is already known of each row.
pub data Known {
  calm: List<Bool>,    // false in a sudden burst or dip
  left_in: List<Int>,  // the fraction of the level that's still in each value, scaled
  swept: read Marks,   // the values in a slow pulse
}

pub fn ordinary(plan: Plan, is_listed: [Bool], columns: [List<u8>], overall: Survey) -> Ordinary {
  rows = columns[0].size
  swept = Marks.none_of(columns)
  known = Known { calm: List.filled(rows, true), left_in: List.filled(rows, 0), swept }
  ordinary_given(plan, is_listed, columns, overall, known)
}

// Whatever isn't noise inflates the noise, which can hide a jammed channel or something fainter.
// So if there's any such thing, this looks again with the noise of the rest.
pub fn ordinary_given(
  plan: Plan,
  is_listed: [Bool],
  columns: [List<u8>],
  overall: Survey,
  known: Known,
) -> Ordinary {
  guess = Ordinary { calm: known.calm, bright: known.swept }
  first = look(plan, is_listed, columns, overall.within(columns, guess), known, seemed_calm: none)
  if first == guess { return first }
  look(plan, is_listed, columns, overall.within(columns, first), known, first.calm)
}

// The channels that have a say, and the values in them that may be a pulse's.
data Band { columns: [List<u8>], noises: [Noise], voters: [Voter], set_aside: Marks }

// A channel that may be masked has no say. With `drift`, those have already been chosen.
fn look(
  plan: Plan,
  is_listed: [Bool],
  columns: [List<u8>],
  survey: Survey,
  known: Known,
  seemed_calm: [Bool]?,
) -> Ordinary {
  mask = if plan.drift {
    copy is_listed
  } else {
    noise.choose_mask(plan, is_listed, survey, _ => false)
  }

  unmasked = indexes_where(plan.channels, channel => not mask[channel])
  live = noise.without_dead(survey.noises, unmasked)
  is_bright = bright.find_besides(plan, columns, survey.noises, live, known.swept)

  var set_aside = pulse_like(columns, survey.noises, is_bright, seemed_calm)
  set_aside.add_all(known.swept)
  voters = gauge.voters_among(live, survey.noises)
  calm = Band { columns, noises: survey.noises, voters, set_aside }.calm_rows(known)
  Ordinary { calm, bright: is_bright }
}

// Any high value is taken for a pulse's. But a low rise is bright in just some patches, and what
// those left of it could pass for calm, so patches only count in rows that seemed calm last time.
fn pulse_like(columns: [List<u8>], noises: [Noise], patches: Marks, seemed_calm: [Bool]?) -> Marks {
  var marks = if seemed_calm is some(calm) { patches.in_rows(calm) } else { Marks.none_of(columns) }
  for channel, column in columns {
    most = noises[channel].limit(deviations: 4)
    if bright.highest(column) > most { marks.add_flagged(channel, over(column, most)) }
  }

  marks
}

// Says for each value whether it's over a limit.
simd fn over(column: [u8], most: u8) -> List<Bool> {
  var flags = List.filled(column.size, false)
  for row, value in column { flags[row] = value > most }

  flags
}

fn Band.calm_rows(self, known: Known) -> List<Bool> {
  in_all = @row_totals()
  rows = indexes_where(in_all.size, row => known.calm[row])
  in_calm = Totals(
    rows.map(row => in_all[row] - @voters.size * known.left_in[row]),
    variance: @voters.sum(voter => voter.variance),
  )

  var calm = copy known.calm
  for run in in_calm.disturbances(run => @lean_in(rows[run.first..run.end])) {
    for row in rows[run.first..run.end] { calm[row] = false }
  }

  calm
}

// A pulse's values are left out of a row unless they fill two thirds of it, so that a bright one
// doesn't stand out in the rows that it sweeps across.
fn Band.row_totals(self) -> List<Int> {
  count = @columns[0].size
  var of_pulse = List.filled(count, i32(0)), filled = List.filled(count, i32(0))
  for Voter { channel, .. } in @voters {
    flags = @set_aside.flags_in(channel) else continue
    add_pulse(edit of_pulse, edit filled, @columns[channel], flags, @noises[channel])
  }

  var in_all = gauge.row_totals(@columns, @voters)
  for row, edit total in in_all {
    if 3 * filled[row] < 2 * @voters.size { total -= of_pulse[row] }
  }

  in_all
}

// There are too few channels for this to wrap.
simd fn add_pulse(
  edit totals: [i32],
  edit filled: [i32],
  column: [u8],
  is_set_aside: [Bool],
  measured: Noise,
) {
  require totals.size == column.size
    and filled.size == column.size
    and is_set_aside.size == column.size

  // A patch can hang over its pulse's edge, and the noise there fills nothing.
  (baseline, most_noise) = (i32(measured.baseline), measured.limit(deviations: 1))
  for row, is_pulse in is_set_aside {
    value = column[row]
    totals[row] +%= if is_pulse { scale * i32(value) - baseline } else { 0 }
    filled[row] +%= if is_pulse & (value > most_noise) { 1 } else { 0 }
  }
}

fn Band.lean_in(self, rows: [Int]) -> Int {
  half = rows.size / 2
  totals.lean_of(@voters.map(voter => {
    @without_pulse(voter, rows.first_items(half)) - @without_pulse(voter, rows.last_items(half))
  }))
}

fn Band.without_pulse(self, voter: Voter, rows: [Int]) -> Int {
  Voter { channel, baseline, .. } = voter
  rows.sum(row => if @set_aside.has(channel, row) {
    0
  } else {
    scale * Int(@columns[channel][row]) - baseline
  })
}
