// The recent stretches of every channel. Before the stream began, they were silent.
import ./detect { Detection }
import ./plan { Delay, Plan }
import ./signal { fits, Stretch, value_left, variance_at }
import ./stretch { Channel }

// A channel's variance in the first `rows` of a stretch. The stream has ended before any others.
pub data Variance { of_value: Size, rows: Size }

pub fn Variance.of(channel: Channel) -> Variance {
  Variance { of_value: channel.variance, rows: channel.rows }
}

pub data Track {
  values: List<i16>,          // one for each row
  variances: List<Variance>,  // one for each stretch
}

pub type History {
  pub readonly tracks: List<Track>,
  pub readonly first_row: Int,
  pub readonly end_row: Int = 0,
  pub readonly signal: ProofOnly<List<Stretch>> = proof_only([]),  // every stretch so far
}

// Whether it holds the signal's latest rows, as far back as a sweep that hasn't settled can begin,
// apart from the values that some detections have taken.
pub spec fn History.shows(self, plan: Plan, takers: [Detection]) -> Bool {
  @end_row == @signal.size * plan.stretch_rows
    and @end_row - @first_row >= plan.settling_rows() + plan.stretch_rows
    and @tracks.size == plan.channels
    and every channel, track in @tracks {
      track.values.size == @end_row - @first_row
        and track.variances.size * plan.stretch_rows == @end_row - @first_row
        and (every at, value in track.values {
          value == value_left(plan, @signal, takers, channel, @first_row + at)
        })
        and has_variances(track.variances, plan, @signal, channel, @first_row)
    }
}

pub spec fn has_variances(
  variances: [Variance],
  plan: Plan,
  signal: [Stretch],
  channel: Int,
  first_row: Int,
) -> Bool {
  (every variance in variances { variance.rows <= plan.stretch_rows })
    and every at in 0..variances.size * plan.stretch_rows {
      variances.get(at / plan.stretch_rows) is some(variance)
        and variance_at(plan, signal, channel, first_row + at)
          == if at % plan.stretch_rows < variance.rows { variance.of_value } else { 0 }
    }
}

// It holds the newest stretch, and enough before it for every sweep that hasn't settled.
pub fn History.new(plan: Plan) -> History {
  claim result.signal == [] and result.shows(plan, [])

  stretches = plan.settling_rows().ceil_div(plan.stretch_rows) + 1
  rows = stretches * plan.stretch_rows
  silence = Track {
    values: List.filled(rows, i16(0)),
    variances: List.filled(stretches, Variance { of_value: 0, rows: 0 }),
  }

  History { tracks: List.filled(plan.channels, silence), first_row: -rows }
}

// Whether a track is an earlier one, moved on by a stretch of `rows` that held `channel`.
pub spec fn Track.follows(self, earlier: Track, channel: Channel, rows: Size) -> Bool {
  earlier.values.size >= rows
    and earlier.variances.size >= 1
    and @values == earlier.values[rows..] + channel.values
    and @variances == earlier.variances[1..] + [Variance.of(channel)]
}

// Adds the next stretch, and forgets the oldest.
pub fn History.push(edit self, plan: Plan, channels: Stretch) {
  // Each track keeps its rows' numbers, and gains just what its own channel holds.
  claim @first_row == old @first_row + plan.stretch_rows and @tracks.size == old @tracks.size
  claim every at, track in @tracks {
    track.follows((old @tracks)[at], channels[at], plan.stretch_rows)
  }

  claim @signal == old @signal + [channels]
  claim if (old self).shows(plan, []) and fits(plan, channels) { @shows(plan, []) }

  spec earlier = self
  for at, edit track in @tracks {
    track.values.remove_range(0, plan.stretch_rows)
    track.values.extend(channels[at].values)
    track.variances.remove_range(0, 1)
    track.variances.push(Variance.of(channels[at]))
  }

  @first_row += plan.stretch_rows
  @end_row += plan.stretch_rows
  @signal = proof_only(@signal + [channels])
  prove if earlier.shows(plan, []) and fits(plan, channels) { @shows(plan, []) }
}

// Whether a track is an earlier one, with zeros for `count` values from `first` on.
pub spec fn Track.is_silenced(self, earlier: Track, first: Int, count: Int) -> Bool {
  @variances == earlier.variances
    and @values.size == earlier.values.size
    and every at, value in @values {
      value == if first <= at < first + count { 0 } else { earlier.values[at] }
    }
}

// Silences `count` neighboring sweeps, from the one that begins at `first_row`, as far as they're
// in the history.
pub fn History.erase(edit self, plan: Plan, delay: Delay, first_row: Int, count: Size) {
  claim @first_row == old @first_row and @end_row == old @end_row and @signal == old @signal
  claim @tracks.size == old @tracks.size
  claim every channel, track in @tracks {
    track.is_silenced(
      (old @tracks)[channel],
      signal.arrival(plan, delay, first_row, channel) - @first_row,
      count,
    )
  }

  for channel, edit track in @tracks {
    first = first_row + plan.shift(delay, channel) - @first_row
    size = track.values.size
    track.values[first.clamp(0, size)..(first + count).clamp(0, size)].fill(0)
  }
}
