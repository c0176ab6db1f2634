// The recent stretches of every channel. Before the stream began, they were silent.
import ./plan { Delay, Plan }
import ./stretch { Channel }

pub data Track {
  values: List<i16>,      // one for each row
  variances: List<Size>,  // one for each stretch
}

pub type History {
  pub readonly tracks: List<Track>,
  pub readonly first_row: Int,
  pub readonly end_row: Int = 0,
}

// It holds the newest stretch, and enough before it for every sweep that hasn't settled.
pub fn History.new(plan: Plan) -> History {
  stretches = plan.settling_rows().ceil_div(plan.stretch_rows) + 1
  rows = stretches * plan.stretch_rows
  silence = Track { values: List.filled(rows, i16(0)), variances: List.filled(stretches, 0) }
  History { tracks: List.filled(plan.channels, silence), first_row: -rows }
}

// Whether a track is an earlier one, moved on by a stretch of `rows` that held `channel`.
pub spec fn Track.follows(self, earlier: Track, channel: Channel, rows: Size) -> Bool {
  earlier.values.size >= rows
    and earlier.variances.size >= 1
    and @values == earlier.values[rows..] + channel.values
    and @variances == earlier.variances[1..] + [channel.variance]
}

// Adds the next stretch, and forgets the oldest.
pub fn History.push(edit self, plan: Plan, channels: [Channel]) {
  // Each track keeps its rows' numbers, and gains just what its own channel holds.
  claim @first_row == old @first_row + plan.stretch_rows and @tracks.size == old @tracks.size
  claim every at, track in @tracks {
    track.follows((old @tracks)[at], channels[at], plan.stretch_rows)
  }

  for at, edit track in @tracks {
    track.values.remove_range(0, plan.stretch_rows)
    track.values.extend(channels[at].values)
    track.variances.remove_range(0, 1)
    track.variances.push(channels[at].variance)
  }

  @first_row += plan.stretch_rows
  @end_row += plan.stretch_rows
}

// Silences `count` neighboring sweeps, from the one that begins at `first_row`, as far as they're
// in the history.
pub fn History.erase(edit self, plan: Plan, delay: Delay, first_row: Int, count: Size) {
  for channel, edit track in @tracks {
    first = first_row + plan.shift(delay, channel) - @first_row
    size = track.values.size
    track.values[first.clamp(0, size)..(first + count).clamp(0, size)].fill(0)
  }
}
