// Finds the rows of a stretch in which all or part of the band rises or dips, and the values of its
// bright pulses, so that its noise can be measured without them.
import ./bright
import ./gauge { Voter }
import ./marks { Marks }
import ./noise { Noise, Ordinary, scale, Survey }
import ./plan { Plan }
import ./slices { indexes, indexes_where }
import ./totals { Totals }

// A value that's this many deviations high is set aside as a pulse's.
const pulse_deviations = 4

// Whatever isn't noise inflates the noise, which can hide a jammed channel or something fainter.
// So if there's any such thing, this looks again with the noise of the rest.
pub fn ordinary(plan: Plan, is_listed: [Bool], columns: [List<u8>], overall: Survey) -> Ordinary {
  first = look(plan, is_listed, columns, overall, seemed_calm: none)
  if first.is_all() { return first }
  look(plan, is_listed, columns, overall.within(columns, first), first.calm)
}

// The mask hasn't been chosen yet, so a channel that may be masked has no say.
fn look(
  plan: Plan,
  is_listed: [Bool],
  columns: [List<u8>],
  survey: Survey,
  seemed_calm: [Bool]?,
) -> Ordinary {
  noises = survey.noises
  mask = noise.choose_mask(plan, is_listed, survey, _ => false)
  live = noise.without_dead(noises, indexes_where(plan.channels, channel => not mask[channel]))
  found = bright.find(plan, columns, noises, live)

  set_aside = pulse_like(columns, noises, found, seemed_calm)
  band = Band { columns, noises, voters: gauge.voters_among(live, noises), set_aside }
  var calm = List.filled(columns[0].size, true)
  band.strike_disturbed(edit calm, indexes(calm.size), band.row_totals())
  Ordinary { calm, bright: found }
}

// With `drift`, this much is known of a stretch once its level has been followed.
pub data Known {
  live: [Int],        // the channels that are neither masked nor dead
  calm: [Bool],       // for each row, false in a sudden burst or dip
  left_in: [Int],     // for each row, the fraction of the level that's still in a value, scaled
  swept: read Marks,  // the values in a slow pulse
}

// Like `ordinary`, but it only adds to what's known.
pub fn ordinary_with_drift(
  plan: Plan,
  known: Known,
  columns: [List<u8>],
  overall: Survey,
) -> Ordinary {
  guess = Ordinary { calm: known.calm, bright: known.swept }
  first = look_with_drift(plan, known, columns, overall.within(columns, guess), seemed_calm: none)
  if first == guess { return first }
  look_with_drift(plan, known, columns, overall.within(columns, first), first.calm)
}

fn look_with_drift(
  plan: Plan,
  known: Known,
  columns: [List<u8>],
  survey: Survey,
  seemed_calm: [Bool]?,
) -> Ordinary {
  noises = survey.noises
  live = noise.without_dead(noises, known.live)
  found = bright.find_besides(plan, columns, noises, live, known.swept)

  var set_aside = pulse_like(columns, noises, found, seemed_calm)
  set_aside.add_all(known.swept)
  band = Band { columns, noises, voters: gauge.voters_among(live, noises), set_aside }

  in_all = band.row_totals()
  rows = indexes_where(in_all.size, row => known.calm[row])
  in_rows = rows.map(row => in_all[row] - live.size * known.left_in[row])
  var calm = copy known.calm
  band.strike_disturbed(edit calm, rows, in_rows)
  Ordinary { calm, bright: found }
}

// Any high value is taken for a pulse's. But a low rise is bright in just some patches, and what
// those left of it could pass for calm, so patches only count in rows that seemed calm last time.
fn pulse_like(columns: [List<u8>], noises: [Noise], patches: Marks, seemed_calm: [Bool]?) -> Marks {
  var marks = if seemed_calm is some(calm) { patches.in_rows(calm) } else { Marks.none_of(columns) }
  for channel, column in columns {
    most = noises[channel].limit(pulse_deviations)
    if bright.highest(column) > most { marks.add_flagged(channel, over(column, most)) }
  }

  marks
}

// Says for each value whether it's over a limit.
simd fn over(column: [u8], most: u8) -> List<Bool> {
  var flags = List.filled(column.size, false)
  for row, value in column { flags[row] = value > most }

  flags
}

// The channels that have a say, and the values that may be a pulse's.
data Band { columns: [List<u8>], noises: [Noise], voters: [Voter], set_aside: Marks }

// Takes the disturbed ones among some rows out of `calm`. `in_rows` has the band's total in each.
fn Band.strike_disturbed(self, edit calm: [Bool], rows: [Int], in_rows: [Int]) {
  whole_band = Totals(in_rows, variance: @voters.sum(voter => voter.variance))
  for run in whole_band.disturbances(run => @lean_in(rows[run.first..run.end])) {
    for row in rows[run.first..run.end] { calm[row] = false }
  }
}

// A pulse's values are left out of a row unless they fill two thirds of it, so that a bright one
// doesn't stand out in the rows that it sweeps across.
fn Band.row_totals(self) -> List<Int> {
  count = @columns[0].size
  var of_pulse = List.filled(count, i32(0)), filled = List.filled(count, i32(0))
  for Voter { channel, .. } in @voters {
    flags = @set_aside.flags_in(channel) else continue
    add_pulse(edit of_pulse, edit filled, @columns[channel], flags, @noises[channel])
  }

  var in_all = gauge.row_totals(@columns, @voters)
  for row, edit total in in_all {
    if 3 * filled[row] < 2 * @voters.size { total -= of_pulse[row] }
  }

  in_all
}

// There are too few channels for this to wrap.
simd fn add_pulse(
  edit totals: [i32],
  edit filled: [i32],
  column: [u8],
  is_set_aside: [Bool],
  measured: Noise,
) {
  require totals.size == column.size
    and filled.size == column.size
    and is_set_aside.size == column.size

  // A patch can hang over its pulse's edge, and the noise there fills nothing.
  (baseline, most_noise) = (i32(measured.baseline), measured.limit(deviations: 1))
  for row, is_pulse in is_set_aside {
    value = column[row]
    totals[row] +%= if is_pulse { scale * i32(value) - baseline } else { 0 }
    filled[row] +%= if is_pulse & (value > most_noise) { 1 } else { 0 }
  }
}

fn Band.lean_in(self, rows: [Int]) -> Int {
  half = rows.size / 2
  totals.lean_of(@voters.map(voter => {
    @without_pulse(voter, rows.first_items(half)) - @without_pulse(voter, rows.last_items(half))
  }))
}

fn Band.without_pulse(self, voter: Voter, rows: [Int]) -> Int {
  rows.sum(row => {
    if @set_aside.has(voter.channel, row) { return 0 }
    scale * Int(@columns[voter.channel][row]) - voter.baseline
  })
}
