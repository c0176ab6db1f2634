// Measures a stretch whose level wanders. The level is read against the baselines of the unmasked
// channels, and those are measured without the level, so this begins with a guess.
import ./bright
import ./cover { Cover }
import ./dim
import ./gauge { Gauge, Voter }
import ./level
import ./leveled { Leveled, Lowered }
import ./marks { Marks }
import ./noise { least_variance, Noise, scale, Survey }
import ./plan { Plan }
import ./slices { indexes_where }
import ./swept { Swept }
import ./trail { Surroundings }
import ./uneven

pub data Steadied {
  mask: List<Bool>,
  is_live: List<Bool>,
  levels: List<i32>,  // what's taken from each row of the live channels, scaled
  survey: Survey,     // of what that leaves
  gauge: Gauge?,      // none if no unmasked channel is live
}

pub fn measure(plan: Plan, around: Surroundings, columns: [List<u8>]) -> Steadied {
  require around.listed.here.size == plan.channels
  claim every channel in 0..plan.channels {
    if around.listed.here[channel] { result.mask[channel] }
  }

  tallies = columns.map(column => Tally.of(column))
  var steadied = under_mask(plan, around, columns, tallies, around.listed.here)

  // The first mask is chosen while loud channels still blur the level, so it can miss some others.
  for _ in 0..2 {
    mask = steadied.next_mask(plan, around)
    if mask == steadied.mask { break }
    steadied = under_mask(plan, around, columns, tallies, mask)
  }

  steadied
}

// A burst's trail is followed above the level. That's only worth working out if one seems alone.
fn Steadied.next_mask(self, plan: Plan, around: Surroundings) -> List<Bool> {
  claim every channel in 0..plan.channels {
    if around.listed.here[channel] { result[channel] }
  }

  is_listed = around.listed.here
  if_alone = noise.choose_mask(plan, is_listed, @survey, _ => false)
  if if_alone == is_listed { return if_alone }
  if if_alone == noise.choose_mask(plan, is_listed, @survey, _ => true) { return if_alone }

  levels = if @gauge is some(whole) {
    level.in_surroundings(plan, whole, around).levels()
  } else {
    List.filled((around.before.size + around.rows.size + around.after.size) / plan.channels, 0)
  }

  with_levels = Surroundings { ..around, levels }
  noise.choose_mask(
    plan,
    is_listed,
    @survey,
    near => trail.leads_on(plan, with_levels, @survey.noises, near),
  )
}

// This starts afresh, so that a masked channel has as little say as a listed one.
fn under_mask(
  plan: Plan,
  around: Surroundings,
  columns: [List<u8>],
  tallies: [Tally],
  mask: [Bool],
) -> Steadied {
  claim result.mask == mask

  unmasked = indexes_where(mask.size, channel => not mask[channel])
  most_changes = unmasked.map(channel => tallies[channel].changes).max() else 0
  is_live = tallies.map(tally => 8 * tally.changes > most_changes)
  live = unmasked.filter(channel => is_live[channel])
  count = columns[0].size
  if live.is_empty() {
    return Steadied {
      mask,
      is_live,
      levels: List.filled(count, i32(0)),
      survey: noise.survey(columns),
      gauge: none,
    }
  }

  guess = Gauge { voters: live.map(channel => tallies[channel].guess(channel, count)) }
  Attempt { found, gauge, .. } = Subject { plan, around, columns, is_live, live }.settle(guess)
  var levels = take found.levels
  for channel in live {
    keep_in_range(edit levels, columns[channel], found.survey.noises[channel].baseline)
  }

  Steadied { mask, is_live, levels, survey: found.survey, gauge }
}

// What stays the same, however often a stretch is measured under one mask.
data Subject {
  plan: read Plan,
  around: read Surroundings,
  columns: [List<u8>],
  is_live: [Bool],
  live: [Int],  // the unmasked ones
}

// What was found from one guess at the voters' noise.
data Attempt {
  guess: Gauge,
  found: Leveled,
  gauge: Gauge,  // the same voters, with the noise that was found
}

// A wide pulse adds more to the variance that was measured, and a spark to the one that was
// guessed. So the gauge takes the lesser.
fn Attempt.new(take guess: Gauge, take found: Leveled) -> Attempt {
  voters = guess.voters.map(voter => {
    Noise { baseline, variance, .. } = found.survey.noises[voter.channel]
    Voter { ..voter, baseline, variance: min(variance, voter.variance) }
  })

  Attempt { guess, found, gauge: Gauge { voters } }
}

// Bright bursts spoil a guess.
fn Attempt.guessed_well(self) -> Bool { @guess.is_like(@gauge) }

// Plain noise is measured just once. Anything else is measured again, with what the first try
// found, and with the values that should have had no say in the level covered.
fn Subject.settle(self, guess: Gauge) -> Attempt {
  (first, is_plain) = @first_attempt(guess)
  if is_plain { return first }

  var swept = Swept(@plan, @columns), cover = Cover.bare(@columns)
  best = @without_pulsars(first, edit swept, edit cover)
  dim.bright_pulses(edit cover, @plan, best.gauge, best.found.bright, swept.marks)
  uneven.even_out(edit cover, @plan, best.gauge)
  if cover.is_bare() and best.guessed_well() { return best }

  Attempt(best.guess, @lowered(best.gauge, cover.values()).measure(@plan, @live, swept.marks))
}

// Also says whether the stretch is plain noise, with no sign of a pulse or a burst.
fn Subject.first_attempt(self, guess: Gauge) -> (Attempt, Bool) {
  lowered = @lowered(guess, @columns)
  first = Attempt(guess, lowered.measure(@plan, @live, swept: Marks.none_of(@columns)))
  is_plain = first.found.bright.is_empty()
    and not bright.comes_and_goes(lowered.columns, first.found.survey.noises, @live)
    and first.guessed_well()
    and not uneven.is_uneven(@plan, first.gauge, @columns)
  (first, is_plain)
}

// Sweeps up and covers each pulsar in turn. The level and the baselines have to leave out the same
// pulses. If just the level had a pulsar in it, the baselines would sink by as much, and the noise
// would stand out wherever the pulsar is off.
fn Subject.without_pulsars(
  self,
  take attempt: Attempt,
  edit swept: Swept,
  edit cover: Cover,
) -> Attempt {
  while swept.find_more(@plan, attempt.gauge, cover.values()) {
    // A close train spoils all that was measured with it in, so this begins again with a new guess.
    guess = @guess_without(swept)
    lowered = @lowered(guess, swept.covered(guess, @columns))
    attempt = Attempt(guess, lowered.measure(@plan, @live, swept.marks))
    cover.set(swept.covered(attempt.gauge, @columns))
  }

  attempt
}

// The stretch, less the level that a gauge reads in `covered`.
fn Subject.lowered(self, gauge: Gauge, covered: [List<u8>]) -> Lowered {
  Lowered(@columns, @is_live, level.follow(@plan, gauge, covered, @around))
}

fn Subject.guess_without(self, swept: Swept) -> Gauge {
  voters = @live.map(channel => {
    rest = swept.rest_of(channel, @columns[channel])
    Tally.of(rest).guess(channel, rest.size)
  })

  Gauge { voters }
}

// What can be told of a channel before the level is known.
data Tally {
  sum: Int,
  changes: Int,          // how many values differ from the one before
  squared_changes: Int,  // wandering adds next to nothing to this
}

simd fn Tally.of(column: [u8]) -> Tally {
  require 1 <= column.size <= 4096

  var sum = i32(column[0]), changes: i32 = 0, squared_changes: i32 = 0
  for row in 1..column.size {
    change = i32(column[row]) - i32(column[row - 1])
    sum += column[row]
    changes += if change == 0 { 0 } else { 1 }
    squared_changes += change * change
  }

  Tally { sum, changes, squared_changes }
}

fn Tally.guess(self, channel: Int, rows: Int) -> Voter {
  variance = max(scale * scale * @squared_changes / (2 * rows), least_variance)
  Voter { channel, baseline: scale * @sum / rows, variance }
}

// A value has 16 bits. They only run out where the level has carried a channel out of the range of
// a byte, and the byte is at the other end. Less is then taken from that whole row.
simd fn keep_in_range(edit levels: [i32], column: [u8], baseline: noise.Baseline) {
  require levels.size == column.size

  for row, value in column {
    height = scale * i32(value) - i32(baseline)
    levels[row] = min(max(levels[row], height - 32_767), height + 32_767)
  }
}
