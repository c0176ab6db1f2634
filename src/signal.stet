// The terms that claims use for the whole of a stream, once its stretches have been cleaned. The
// code only keeps the recent part, and shares nothing with these but the plan's shifts.
import ./detect { Detection }
import ./plan { Delay, fringe, Plan }
import ./stretch { Channel }

pub type Stretch = List<Channel>

pub spec fn fits(plan: Plan, stretch: Stretch) -> Bool {
  stretch.size == plan.channels
    and every channel in stretch { channel.values.size == plan.stretch_rows }
}

// How far a channel is above its baseline in one row. Outside the stream, it's silent.
pub spec fn value_at(plan: Plan, signal: [Stretch], channel: Int, row: Int) -> Int {
  opaque

  if row < 0 { return 0 }
  found = signal.get(row / plan.stretch_rows)?.get(channel) else return 0
  found.values.get(row % plan.stretch_rows) else 0
}

pub spec fn variance_at(plan: Plan, signal: [Stretch], channel: Int, row: Int) -> Int {
  opaque

  claim result >= 0

  if row < 0 { return 0 }
  found = signal.get(row / plan.stretch_rows)?.get(channel) else return 0
  found.variance
}

// The row at which a sweep that begins at `time` reaches a channel.
pub spec fn arrival(plan: Plan, delay: Delay, time: Int, channel: Int) -> Int {
  claim time <= result <= time + delay

  if 0 <= channel < plan.channels { time + plan.shift(delay, channel) } else { time }
}

// Whether a value lies along a detection or in its fringe.
pub spec fn takes(plan: Plan, taker: Detection, channel: Int, row: Int) -> Bool {
  spill = fringe(taker.width)
  -spill <= row - arrival(plan, taker.delay, taker.time, channel) < taker.width + spill
}

// A value, unless one of some detections has taken it.
pub spec fn value_left(
  plan: Plan,
  signal: [Stretch],
  takers: [Detection],
  channel: Int,
  row: Int,
) -> Int {
  if takers.any(taker => takes(plan, taker, channel, row)) { return 0 }
  value_at(plan, signal, channel, row)
}

// The total of what's left along a sweep that's one row wide.
pub spec fn line_sum(
  plan: Plan,
  signal: [Stretch],
  takers: [Detection],
  delay: Delay,
  time: Int,
) -> Int {
  range_list(0, plan.channels).sum(channel => {
    value_left(plan, signal, takers, channel, arrival(plan, delay, time, channel))
  })
}

// The variance of such a total, in the first `channels` channels.
pub spec fn line_variance(
  plan: Plan,
  signal: [Stretch],
  delay: Delay,
  time: Int,
  channels: Int,
) -> Int {
  claim result >= 0

  if channels <= 0 { return 0 }
  line_variance(plan, signal, delay, time, channels - 1)
    + variance_at(plan, signal, channels - 1, arrival(plan, delay, time, channels - 1))
}

// Another stretch leaves the earlier rows as they were, and supplies the next ones.
pub proof fn grows_at_the_end(
  plan: Plan,
  signal: [Stretch],
  next: Stretch,
  channel: Int,
  row: Int,
) {
  spec offset = row - signal.size * plan.stretch_rows
  claim if offset < 0 {
    value_at(plan, signal + [next], channel, row) == value_at(plan, signal, channel, row)
      and variance_at(plan, signal + [next], channel, row)
        == variance_at(plan, signal, channel, row)
  }

  claim if 0 <= offset < plan.stretch_rows and 0 <= channel < next.size {
    value_at(plan, signal + [next], channel, row) == (next[channel].values.get(offset) else 0)
      and variance_at(plan, signal + [next], channel, row) == next[channel].variance
  }
}
