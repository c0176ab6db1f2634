// Finds the values of a stretch's strong, slow pulses, by summing the whole band along each trial.
// A pulsar lights the same share of every row for as long as it's on, which looks just like a rise
// in the level. Patches can't be relied on for this, since they find only part of a low or a close
// train.
import ./bright
import ./gauge { Gauge, mean_in, put_each_at, Voter }
import ./marks { Marks }
import ./noise { scale }
import ./plan { Delay, Plan }
import ./series { Rows }
import ./slices { indexes_where }

// A pulse is slow if its delay is this many times the power of two that fits it best, less a row.
// That row is for one that's smeared, because its delay is between two trials.
const least_widths = 12

// Noise hardly ever makes a pulse that's this strong.
const first_strength = 6.5

// Once a trial has a train, it takes just this much to find the rest of it.
const further_strength = 4.5

// A pulse that's this many deviations high can be taken for bright, and left out of the baselines.
const least_height = 1.3

// Each round takes all the pulses of one trial.
const max_rounds = 4

// A value counts for at most this many deviations each way, so that a strip's sum fits in a byte.
const most_deviations = 3
const strip_voters = 42

// A pulse is covered from at least this many voters on each side of it, if there are that many.
const least_neighbors = 8

pub type Swept {
  pub readonly marks: Marks,  // the values in the pulses that have been found
  delays: List<Delay>,        // the trials that may have more pulses
  rounds: Int = 0,
}

pub fn Swept.new(plan: Plan, columns: [List<u8>]) -> Swept {
  Swept {
    marks: Marks.none_of(columns),
    delays: plan.delays.filter(delay => delay >= least_widths),
  }
}

// Adds the pulses of the trial that fits best, and says whether there were any. Those that were
// found before have to be covered, or the trials that cross them would pick them up again.
pub fn Swept.find_more(edit self, plan: Plan, gauge: Gauge, covered: [List<u8>]) -> Bool {
  if @rounds == max_rounds or @delays.is_empty() { return false }
  readings = gauge.readings(covered)
  grades = gauge.voters.map(voter => grades_of(covered[voter.channel], voter, readings))
  trials = @delays
    .map(delay => Trial.of(plan, Profile(plan, gauge, grades, delay)))
    .filter(trial => not trial.pulses.is_empty())
  best = trials.max_by(trial => trial.pulses.sum(pulse => pulse.strength.powi(2))) else return false

  pulses = if best.is_train() {
    Profile(plan, gauge, grades, best.delay).pulses(plan, further_strength)
  } else {
    copy best.pulses
  }

  @mark(plan, Trial { ..best, pulses })
  @delays = trials.map(trial => trial.delay).filter(delay => delay != best.delay)
  @rounds += 1
  true
}

fn Swept.mark(edit self, plan: Plan, trial: Trial) {
  for channel in 0..plan.channels {
    lag = trial.delay - plan.shift(trial.delay, channel)
    for pulse in trial.pulses {
      Rows { first, end } = pulse.with_margins()
      @marks.add(channel, Rows { first: first - lag, end: end - lag })
    }
  }
}

// A channel's other values, or all of them if there are no others.
pub fn Swept.rest_of(self, channel: Int, column: [u8]) -> List<u8> {
  var rest = List<u8>()
  for row, value in column {
    if not @marks.has(channel, row) { rest.push(value) }
  }

  if rest.is_empty() { column } else { rest }
}

// Returns the columns with each pulse's values at the height of the nearest others in their row. So
// they still follow a burst or a dip, in all or part of the band.
pub fn Swept.covered(self, gauge: Gauge, columns: [List<u8>]) -> List<List<u8>> {
  var values = copy columns
  for row in 0..columns[0].size {
    unlit = gauge.voters.filter(voter => not @marks.has(voter.channel, row))
    if unlit.is_empty() or unlit.size == gauge.voters.size { continue }

    var lit = List<Voter>(), heights = List<F64>(), unlit_above = 0
    for run in gauge.voters.chunks_by(voter => @marks.has(voter.channel, row)) {
      if @marks.has(run[0].channel, row) {
        reach = max(run.size, least_neighbors)
        nearest = unlit[max(unlit_above - reach, 0)..min(unlit_above + reach, unlit.size)]
        lit.extend(run)
        heights.grow_by(run.size, mean_in(columns, nearest, row))
      } else {
        unlit_above += run.size
      }
    }

    put_each_at(edit values, lit, row, at => heights[at])
  }

  values
}

// A value's grade is how many deviations it's above its row, plus `most_deviations`.
simd fn grades_of(column: [u8], voter: Voter, readings: [i32]) -> List<u8> {
  require readings.size == column.size

  (baseline, deviation) = (i32(voter.baseline), F32(voter.variance.isqrt()))
  var grades = List.filled(column.size, u8(0))
  for row, value in column {
    height = F32(scale * i32(value) - baseline - readings[row]) / deviation
    grades[row] = u8((height + F32(most_deviations) + 0.5).to_int_clamped(0, 2 * most_deviations))
  }

  grades
}

// Its rows are those in which it reaches the bottom channel.
data Pulse {
  rows: Rows,
  strength: F64,
  values: Int,  // how many of them are in the stretch
}

// A close train of fainter pulses is better left in the level. They'd be stronger together with no
// delay, and be sent as interference.
fn Pulse.is_strong(self, plan: Plan) -> Bool {
  is_high = @strength >= least_height * F64(@values).sqrt()
  is_high or @strength >= 2.0 * plan.threshold
}

// That takes 9 deviations over `max_width` rows, and about half of a pulse counts toward them.
fn Pulse.makes_uneven(self, plan: Plan) -> Bool {
  @strength * (F64(@rows.count()) / F64(plan.max_width)).sqrt() > 18.0
}

// Its true width is seldom a power of two, and its delay may be between two trials.
fn Pulse.with_margins(self) -> Rows {
  margin = @rows.count().ceil_div(4)
  Rows { first: @rows.first - margin, end: @rows.end + margin }
}

data Trial { delay: Delay, pulses: List<Pulse> }

// One or two pulses hardly move the level or the baselines, unless each would make the band uneven.
// So the others are left as they'd be if nothing had set this search off.
fn Trial.of(plan: Plan, profile: Profile) -> Trial {
  pulses = profile.pulses(plan, first_strength).filter(pulse => pulse.is_strong(plan))
  var trial = Trial { delay: profile.delay, pulses }
  if not trial.is_train() { trial.pulses.retain(pulse => pulse.makes_uneven(plan)) }

  trial
}

fn Trial.is_train(self) -> Bool { @pulses.size >= 3 }

// For each row of a trial's sums, how many of its values are in the stretch, and their strength.
data Profile { delay: Delay, counts: List<i32>, strengths: List<F32> }

simd fn Profile.new(plan: Plan, gauge: Gauge, grades: [List<u8>], delay: Delay) -> Profile {
  rows = grades[0].size
  lags = gauge.voters.map(voter => delay - plan.shift(delay, voter.channel))
  var totals = List.filled(rows + delay, i32(0))
  for first in 0..lags.size by strip_voters {
    end = min(first + strip_voters, lags.size)
    least = lags[end - 1]
    scores = bright.scores_along(grades[first..end], lags[first..end].map(lag => lag - least), 1)
    edit reached = totals[least..][..scores.size]

    // There are too few voters for this to wrap.
    for at, score in scores { reached[at] +%= i32(score) }
  }

  var counts = List.filled(totals.size + 1, i32(0))
  for lag in lags {
    counts[lag] += 1
    counts[lag + rows] -= 1
  }

  for at in 1..counts.size { counts[at] += counts[at - 1] }

  var strengths = List.filled(totals.size, F32(0.0))
  for at, count in counts[..totals.size] {
    total = F32(totals[at]) - F32(most_deviations) * F32(count)
    strengths[at] = total / F32(max(count, 1)).sqrt()
  }

  Profile { delay, counts, strengths }
}

// A pulse is measured against the higher of its two sides, so a sweep that crosses a burst is none.
fn Profile.pulses(self, plan: Plan, least_strength: F64) -> List<Pulse> {
  widest = min(plan.max_width, @delay / least_widths + 1)

  // This goes one width further, or the middle of a wider pulse would pass for a whole one.
  padding = 2 * widest
  silence = List.filled(padding, F32(0.0))
  var sums = silence + @strengths + silence, found = List<Pulse>(), width = 1
  while width <= padding {
    heights = above_sides(sums[padding - width..], width)[..@strengths.size - width + 1]
    deviation = F64(width).sqrt()
    for first in positions_over(heights, F32(least_strength * deviation)) {
      found.push(Pulse {
        rows: Rows { first, end: first + width },
        strength: F64(heights[first]) / deviation,
        values: width * @counts[first + width / 2],
      })
    }

    sums = doubled(sums, width)
    width *= 2
  }

  var kept = List<Pulse>()
  for pulse in found.sorted_by(one => -one.strength) {
    if not kept.any(other => other.with_margins().overlaps(pulse.with_margins())) {
      kept.push(pulse)
    }
  }

  kept.filter(pulse => pulse.rows.count() <= widest)
}

// Given the sums of each `width` rows, how far each is above the higher of those beside it.
simd fn above_sides(sums: [F32], width: Size) -> List<F32> {
  var heights = copy sums[width..sums.size - width]
  (before, after) = (sums[..heights.size], sums[2 * width..][..heights.size])
  for at, edit height in heights {
    (early, late) = (before[at], after[at])
    height -= if early > late { early } else { late }
  }

  heights
}

// The sums of twice as many rows.
simd fn doubled(sums: [F32], width: Size) -> List<F32> {
  var wider = copy sums[width..]
  for at, sum in sums[..wider.size] { wider[at] += sum }

  wider
}

// There are seldom any, and it's far quicker to count them.
simd fn positions_over(heights: [F32], least: F32) -> List<Int> {
  var count: u32 = 0
  for height in heights {
    count +%= if height > least { 1 } else { 0 }
  }

  if count == 0 { return [] }
  indexes_where(heights.size, at => heights[at] > least)
}
