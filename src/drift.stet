// Measures a stretch whose level wanders. The level is read against the baselines of the unmasked
// channels, and those are measured without the level, so this begins with a guess.
import ./band { Known }
import ./bright
import ./cover { Cover }
import ./dim
import ./gauge { Gauge, Voter }
import ./level { Course }
import ./marks { Marks }
import ./noise { least_variance, Noise, scale, Survey }
import ./plan { Plan }
import ./slices { indexes_where }
import ./swept { Swept }
import ./trail { Surroundings }
import ./uneven

pub data Steadied {
  mask: List<Bool>,
  is_live: List<Bool>,
  levels: List<i32>,  // what's taken from each row of the live channels, scaled
  survey: Survey,     // of what that leaves
  gauge: Gauge?,      // none if no unmasked channel is live
}

pub fn measure(plan: Plan, around: Surroundings, columns: [List<u8>]) -> Steadied {
  require around.listed.here.size == plan.channels
  claim every channel in 0..plan.channels {
    if around.listed.here[channel] { result.mask[channel] }
  }

  tallies = columns.map(column => Tally.of(column))
  var steadied = under_mask(plan, around, columns, tallies, around.listed.here)

  // The first mask is chosen while loud channels still blur the level, so it can miss some others.
  for _ in 0..2 {
    mask = steadied.next_mask(plan, around)
    if mask == steadied.mask { break }
    steadied = under_mask(plan, around, columns, tallies, mask)
  }

  steadied
}

// A burst's trail is followed above the level. That's only worth working out if one seems alone.
fn Steadied.next_mask(self, plan: Plan, around: Surroundings) -> List<Bool> {
  claim every channel in 0..plan.channels {
    if around.listed.here[channel] { result[channel] }
  }

  is_listed = around.listed.here
  if_alone = noise.choose_mask(plan, is_listed, @survey, _ => false)
  if if_alone == is_listed { return if_alone }
  if if_alone == noise.choose_mask(plan, is_listed, @survey, _ => true) { return if_alone }

  levels = if @gauge is some(whole) {
    level.in_surroundings(plan, whole, around).levels()
  } else {
    List.filled((around.before.size + around.rows.size + around.after.size) / plan.channels, 0)
  }

  with_levels = Surroundings { ..around, levels }
  noise.choose_mask(
    plan,
    is_listed,
    @survey,
    near => trail.leads_on(plan, with_levels, @survey.noises, near),
  )
}

// This starts afresh, so that a masked channel has as little say as a listed one.
fn under_mask(
  plan: Plan,
  around: Surroundings,
  columns: [List<u8>],
  tallies: [Tally],
  mask: [Bool],
) -> Steadied {
  claim result.mask == mask

  unmasked = indexes_where(mask.size, channel => not mask[channel])
  most_changes = unmasked.map(channel => tallies[channel].changes).max() else 0
  is_live = tallies.map(tally => 8 * tally.changes > most_changes)
  live = unmasked.filter(channel => is_live[channel])
  count = columns[0].size
  if live.is_empty() {
    return Steadied {
      mask,
      is_live,
      levels: List.filled(count, i32(0)),
      survey: noise.survey(columns),
      gauge: none,
    }
  }

  guess = Gauge { voters: live.map(channel => tallies[channel].guess(channel, count)) }
  var found = Subject { plan, around, columns, is_live, live }.settle(guess)
  for channel in live {
    keep_in_range(edit found.levels, columns[channel], found.survey.noises[channel].baseline)
  }

  Steadied { mask, is_live, levels: found.levels, survey: found.survey, gauge: found.gauge }
}

// What stays the same, however often a stretch is measured under one mask.
data Subject {
  plan: read Plan,
  around: read Surroundings,
  columns: [List<u8>],
  is_live: [Bool],
  live: [Int],  // the unmasked ones
}

// The level and the baselines have to leave out the same pulses. If just the level had a pulsar in
// it, the baselines would sink by as much, and the noise would stand out wherever the pulsar is
// off.
fn Subject.settle(self, first_guess: Gauge) -> Leveled {
  var guess = first_guess, swept = Swept(@plan, @columns), cover = Cover.bare(@columns)
  var found = @without_level(guess, @columns, swept)

  // Plain noise gives none of these signs, and so is measured just once.
  if found.may_have_pulses
      or not guess.is_like(found.gauge)
      or uneven.is_uneven(@plan, found.gauge, @columns) {
    // A close train spoils all that was measured with it in, so that begins again with a new guess.
    while swept.find_more(@plan, found.gauge, cover.values()) {
      guess = guess_without(swept, guess, @columns)
      found = @without_level(guess, swept.covered(guess, @columns), swept)
      cover.set(swept.covered(found.gauge, @columns))
    }

    dim.bright_pulses(edit cover, @plan, found.gauge, found.bright, swept.marks)
    uneven.even_out(edit cover, @plan, found.gauge)
  }

  // Bright bursts spoil the guess, and it's then worth another try with what was measured. So it is
  // if some values should have had no say in the level.
  if cover.is_bare() and guess.is_like(found.gauge) { return found }
  again = @without_level(found.gauge, cover.values(), swept)
  Leveled { ..again, gauge: improved(guess, again.survey) }
}

// What can be told of a channel before the level is known.
data Tally {
  sum: Int,
  changes: Int,          // how many values differ from the one before
  squared_changes: Int,  // wandering adds next to nothing to this
}

simd fn Tally.of(column: [u8]) -> Tally {
  require 1 <= column.size <= 4096

  var sum = i32(column[0]), changes: i32 = 0, squared_changes: i32 = 0
  for row in 1..column.size {
    change = i32(column[row]) - i32(column[row - 1])
    sum += column[row]
    changes += if change == 0 { 0 } else { 1 }
    squared_changes += change * change
  }

  Tally { sum, changes, squared_changes }
}

fn Tally.guess(self, channel: Int, rows: Int) -> Voter {
  variance = max(scale * scale * @squared_changes / (2 * rows), least_variance)
  Voter { channel, baseline: scale * @sum / rows, variance }
}

fn guess_without(swept: Swept, gauge: Gauge, columns: [List<u8>]) -> Gauge {
  voters = gauge.voters.map(voter => {
    rest = swept.rest_of(voter.channel, columns[voter.channel])
    Tally.of(rest).guess(voter.channel, rest.size)
  })

  Gauge { voters }
}

// A wide pulse adds more to the variance that was measured, and a spark to the one that was
// guessed.
fn improved(guess: Gauge, survey: Survey) -> Gauge {
  voters = guess.voters.map(voter => {
    Noise { baseline, variance, .. } = survey.noises[voter.channel]
    Voter { ..voter, baseline, variance: min(variance, voter.variance) }
  })

  Gauge { voters }
}

data Leveled {
  levels: List<i32>,
  survey: Survey,
  bright: Marks,
  gauge: Gauge,  // with the noise that was measured
  may_have_pulses: Bool,
}

// The level is read from `covered`. Noise is measured on bytes, so it's the level's whole units
// that are taken out for that. The fractions that are left in are then allowed for.
fn Subject.without_level(self, guess: Gauge, covered: [List<u8>], swept: Swept) -> Leveled {
  Subject { plan, around, columns, is_live, live } = self
  course = level.follow(plan, guess, covered, around)
  levels = course.levels()
  middle = levels.sum() / levels.size
  units = levels.map(height => i16((height - middle + scale / 2).floor_div(scale)))
  steady = List.filled_by(columns.size, channel => {
    if is_live[channel] { lowered(columns[channel], units) } else { copy columns[channel] }
  })

  left_in = List.filled_by(levels.size, row => levels[row] - scale * Int(units[row]))
  overall = noise.survey(steady)
  known = Known { live, calm: course.calm_rows(), left_in, swept: swept.marks }
  ordinary = band.ordinary_with_drift(plan, known, steady, overall)
  var survey = overall.within(steady, ordinary)
  var count = 0, total = 0, squares = 0
  for row, height in left_in {
    if not ordinary.calm[row] { continue }
    count += 1
    total += height
    squares += height * height
  }

  variance = (count * squares - total * total) / (count * count)
  for channel, edit measured in survey.noises {
    if is_live[channel] {
      measured.variance = max(measured.variance - variance, least_variance)
    }
  }

  // The baselines have the mean of what was left in. The rows share even a fraction of that, which
  // would add up in a wide sum of many channels.
  (mean, fraction) = (total.floor_div(count), total.floor_mod(count))
  var taken = List.filled(levels.size, i32(0)), owed = 0
  for row, height in levels {
    owed += fraction
    extra = if owed >= count { 1 } else { 0 }
    owed -= extra * count
    taken[row] = i32(height - mean - extra)
  }

  may_have_pulses = not ordinary.bright.is_empty()
    or bright.comes_and_goes(steady, survey.noises, guess.voters.map(voter => voter.channel))
  Leveled {
    levels: taken,
    gauge: improved(guess, survey),
    survey,
    bright: ordinary.bright,
    may_have_pulses,
  }
}

// What a channel would have held in a steady band, where it would have clipped too.
simd fn lowered(column: [u8], units: [i16]) -> List<u8> {
  require units.size == column.size

  var steady = List.filled(column.size, u8(0))
  for row, value in column { steady[row] = u8((i32(value) - units[row]).clamp(0, 255)) }

  steady
}

// A value has 16 bits. They only run out where the level has carried a channel out of the range of
// a byte, and the byte is at the other end. Less is then taken from that whole row.
simd fn keep_in_range(edit levels: [i32], column: [u8], baseline: noise.Baseline) {
  require levels.size == column.size

  for row, value in column {
    height = scale * i32(value) - i32(baseline)
    levels[row] = min(max(levels[row], height - 32_767), height + 32_767)
  }
}
