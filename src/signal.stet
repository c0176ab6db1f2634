// The terms that claims use for the whole of a stream, once its stretches have been cleaned. The
// code only keeps the recent part, and shares nothing with these but the plan's shifts.
part proofs/signal

import ./detect { Detection }
import ./plan { Delay, Plan }
import ./stretch { Channel }

pub type Stretch = List<Channel>

pub spec fn fits(plan: Plan, stretch: Stretch) -> Bool {
  stretch.size == plan.channels
    and every channel in stretch { channel.rows <= channel.values.size == plan.stretch_rows }
}

// How far a channel is above its baseline in one row. Outside the stream, it's silent.
pub spec fn value_at(plan: Plan, signal: [Stretch], channel: Int, row: Int) -> Int {
  opaque

  if row < 0 { return 0 }
  found = signal.get(row / plan.stretch_rows)?.get(channel) else return 0
  found.values.get(row % plan.stretch_rows) else 0
}

pub spec fn variance_at(plan: Plan, signal: [Stretch], channel: Int, row: Int) -> Int {
  opaque

  claim result >= 0

  if row < 0 { return 0 }
  found = signal.get(row / plan.stretch_rows)?.get(channel) else return 0
  if row % plan.stretch_rows < found.rows { found.variance } else { 0 }
}

// With `drift`, what a value is measured from. The baseline is one for the channel's whole stretch,
// and the level is one for the row's whole band.
pub spec fn floor_at(plan: Plan, signal: [Stretch], channel: Int, row: Int) -> Int? {
  opaque

  if row < 0 { return none }
  channels = try signal.get(row / plan.stretch_rows)
  found = try channels.get(channel)
  level = channels[0].levels.get(row % plan.stretch_rows) else 0
  found.baseline + if found.is_live { level } else { 0 }
}

// The row at which a sweep that begins at `time` reaches a channel.
pub spec fn arrival(plan: Plan, delay: Delay, time: Int, channel: Int) -> Int {
  claim time <= result <= time + delay

  if 0 <= channel < plan.channels { time + plan.shift(delay, channel) } else { time }
}

pub spec fn is_interference(sweep: Detection) -> Bool { 2 * sweep.delay <= sweep.width }

// Whether a value lies along a detection or in its margin.
pub spec fn takes(plan: Plan, taker: Detection, channel: Int, row: Int) -> Bool {
  spill = if is_interference(taker) { taker.delay + taker.slope_rows + 1 } else { taker.width + 1 }
  -spill <= row - arrival(plan, taker.delay, taker.time, channel) < taker.width + spill
}

// A value, unless one of some detections has taken it.
pub spec fn value_left(
  plan: Plan,
  signal: [Stretch],
  takers: [Detection],
  channel: Int,
  row: Int,
) -> Int {
  if takers.any(taker => takes(plan, taker, channel, row)) { return 0 }
  value_at(plan, signal, channel, row)
}

// The total of what's left along a sweep that's one row wide.
pub spec fn line_sum(
  plan: Plan,
  signal: [Stretch],
  takers: [Detection],
  delay: Delay,
  time: Int,
) -> Int {
  range_list(0, plan.channels).sum(channel => {
    value_left(plan, signal, takers, channel, arrival(plan, delay, time, channel))
  })
}

// The variance of such a total, in the first `channels` channels.
pub spec fn line_variance(
  plan: Plan,
  signal: [Stretch],
  delay: Delay,
  time: Int,
  channels: Int,
) -> Int {
  claim result >= 0

  if channels <= 0 { return 0 }
  line_variance(plan, signal, delay, time, channels - 1)
    + variance_at(plan, signal, channels - 1, arrival(plan, delay, time, channels - 1))
}

// The total of what's left along a detection's sweep.
pub spec fn sum_left(plan: Plan, signal: [Stretch], takers: [Detection], sweep: Detection) -> Int {
  range_list(0, sweep.width)
    .sum(row => line_sum(plan, signal, takers, sweep.delay, sweep.time + row))
}

pub spec fn variance_of(plan: Plan, signal: [Stretch], sweep: Detection) -> Int {
  range_list(0, sweep.width)
    .sum(row => line_variance(plan, signal, sweep.delay, sweep.time + row, plan.channels))
}

pub spec fn tries_width(plan: Plan, width: Int) -> Bool {
  width <= plan.max_width and width is 1 | 2 | 4 | 8 | 16 | 32 | 64 | 128 | 256
}

// Whether it's a sweep that every trial has, and not interference that was fitted.
pub spec fn is_plain(plan: Plan, sweep: Detection) -> Bool {
  tries_width(plan, sweep.width) and sweep.slope_rows == 0
}

// The row after a sweep's last, in the bottom channel.
pub spec fn end_of(sweep: Detection) -> Int { sweep.time + sweep.delay + sweep.width }

// Whether a sweep has one of the trials and widths, has ended, and has the right variance. With no
// delay, it can have any width up to four times the widest, and slopes of half its own.
pub spec fn is_tried(plan: Plan, signal: [Stretch], sweep: Detection) -> Bool {
  plan.delays.has(sweep.delay)
    and (is_plain(plan, sweep)
      or (sweep.delay == 0
        and sweep.width <= 4 * plan.max_width
        and 2 * sweep.slope_rows <= sweep.width))
    and end_of(sweep) <= signal.size * plan.stretch_rows
    and sweep.variance == variance_of(plan, signal, sweep)
}

// Whether its sum is also just what some detections have left of it, and reaches the threshold.
pub spec fn stands_out(
  plan: Plan,
  signal: [Stretch],
  takers: [Detection],
  sweep: Detection,
) -> Bool {
  is_tried(plan, signal, sweep)
    and sweep.sum == sum_left(plan, signal, takers, sweep)
    and sweep.strength() >= plan.threshold
}

// Whether `rival` is a better time for the same trial and width, less than that width away.
pub spec fn fits_better(rival: Detection, sweep: Detection) -> Bool {
  rival.delay == sweep.delay
    and rival.width == sweep.width
    and rival.slope_rows == sweep.slope_rows
    and -sweep.width < rival.time - sweep.time < sweep.width
    and rival.outranks(sweep)
}

// Whether a sweep stands out at one of the widths that every trial has, and no nearby time fits it
// better.
pub spec fn is_peak(plan: Plan, signal: [Stretch], sweep: Detection) -> Bool {
  is_plain(plan, sweep) and stands_out(plan, signal, [], sweep) and every rival: Detection {
    not (fits_better(rival, sweep) and stands_out(plan, signal, [], rival))
  }
}

// Whether the gap between two sweeps is at most their two widths plus two rows, at both ends of the
// band. They're then one pulse. Only the first `max_width` rows of a wider one count, and a pulse
// is never part of stronger interference.
pub spec fn runs_alongside(plan: Plan, a: Detection, b: Detection) -> Bool {
  (a_width, b_width) = (min(a.width, plan.max_width), min(b.width, plan.max_width))
  are_close(a.time, a_width, b.time, b_width)
    and are_close(a.time + a.delay, a_width, b.time + b.delay, b_width)
    and not (is_pulse_beside(a, b) or is_pulse_beside(b, a))
}

// Whether a sweep is a pulse, and `other` is stronger interference with under half its delay.
pub spec fn is_pulse_beside(sweep: Detection, other: Detection) -> Bool {
  not is_interference(sweep)
    and is_interference(other)
    and 2 * other.delay < sweep.delay
    and other.outranks(sweep)
}

spec fn are_close(a: Int, a_width: Int, b: Int, b_width: Int) -> Bool {
  max(b - (a + a_width), a - (b + b_width)) <= a_width + b_width + 2
}

// Whether `taker` would take any of a sweep's values.
pub spec fn crosses(plan: Plan, taker: Detection, sweep: Detection) -> Bool {
  opaque

  any channel in 0..plan.channels {
    any row in 0..sweep.width {
      takes(plan, taker, channel, arrival(plan, sweep.delay, sweep.time + row, channel))
    }
  }
}

// Whether a sweep could be a tail of `other`: that's interference, the rows between them are at
// most the sweep's width, and they're close at both ends of the band.
pub spec fn borders(other: Detection, sweep: Detection) -> Bool {
  is_interference(other)
    and sweep.time <= end_of(other) + sweep.width
    and other.time <= end_of(sweep) + sweep.width
    and are_close(other.time, other.width, sweep.time, sweep.width)
    and are_close(other.time + other.delay, other.width, sweep.time + sweep.delay, sweep.width)
}

pub spec fn meets(plan: Plan, other: Detection, sweep: Detection) -> Bool {
  runs_alongside(plan, other, sweep) or crosses(plan, other, sweep) or borders(other, sweep)
}

// Whether a sweep is a pulse that's at most an eighth as wide as another, and at least twice as
// high. The other may then be a train of such pulses. With `drift`, the height of one that the
// stream's start cuts off is that of the values that it has.
pub spec fn is_sharper(plan: Plan, sweep: Detection, wide: Detection) -> Bool {
  not is_interference(sweep)
    and 8 * sweep.width <= wide.width
    and if plan.drift and sweep.time < 0 {
      sweep.sum * wide.variance >= 2 * wide.sum * sweep.variance
    } else {
      sweep.sum * wide.width >= 2 * wide.sum * sweep.width
    }
}

// A wide sweep that was found to be a train, and the pulses in its rows. Each has the sum that was
// left of it then.
pub data Train { wide: Detection, pulses: List<Detection> }

// Whether they're separate, sharper pulses, and three or more of them make up half of its sum.
//
// With `drift` there's an exception for a fine train, whose first pulse is at most a 32nd as wide.
// Any share will do if it has eight pulses, or if the stream's start cuts that one off. A pulsar
// has to give each of its turns there, and its shares fall short where it's cut off or still
// arriving. So with `drift` the claims say less: a real burst may give way to pulses that are
// little of its sum. The numbers are written out so that a slip in trains.stet's constants can't
// change them.
pub spec fn is_train(plan: Plan, train: Train) -> Bool {
  opaque

  Train { wide, pulses } = train
  shares = pulses.map(pulse => share_along(plan, pulse, wide)).filter(share => share > 0)
  shares.size >= 3
    and (2 * shares.sum() >= wide.sum
      or (plan.drift
        and pulses.first() is some(first)
        and 32 * first.width <= wide.width
        and (shares.size >= 8 or first.time < 0)))
    and are_separate(plan, pulses)
    and every pulse in pulses {
      is_sharper(plan, pulse, wide) and pulse.time < end_of(wide) and wide.time < end_of(pulse)
    }
}

// Whether no two of them overlap at either end of the band, cross, or run alongside each other.
pub spec fn are_separate(plan: Plan, pulses: [Detection]) -> Bool {
  every at, b in pulses {
    every a in pulses[..at] {
      (precedes(a, b) or precedes(b, a)) and not runs_alongside(plan, a, b)
    }
  }
}

spec fn precedes(a: Detection, b: Detection) -> Bool {
  a.time + a.width <= b.time and end_of(a) <= b.time + b.delay
}

// How much of a pulse's sum lies along another sweep, if it's evenly spread.
pub spec fn share_along(plan: Plan, pulse: Detection, other: Detection) -> Int {
  pulse.sum * shared_values(plan, pulse, other, plan.channels) / (pulse.width * plan.channels)
}

// How many values lie along both sweeps, in the first `channels` channels.
pub spec fn shared_values(plan: Plan, a: Detection, b: Detection, channels: Int) -> Int {
  claim if end_of(a) <= b.time or end_of(b) <= a.time { result == 0 }

  if channels <= 0 { return 0 }
  a_first = arrival(plan, a.delay, a.time, channels - 1)
  b_first = arrival(plan, b.delay, b.time, channels - 1)
  shared_values(plan, a, b, channels - 1)
    + max(min(a_first + a.width, b_first + b.width) - max(a_first, b_first), 0)
}

// The stronger goes first, unless the weaker is a sharper pulse of a train. That train is the
// stronger sweep itself, or one that's at least as strong.
pub spec fn goes_before(plan: Plan, trains: [Train], sweep: Detection, other: Detection) -> Bool {
  sweep.outranks(other)
    and not (is_sharper(plan, other, sweep)
      and any train in trains { train.pulses.has(other) and not sweep.outranks(train.wide) })
}

// Whether a sweep goes before each of the others that crosses it or runs alongside it.
pub spec fn is_unrivaled(
  plan: Plan,
  trains: [Train],
  others: [Detection],
  sweep: Detection,
) -> Bool {
  every other in others {
    if other != sweep and meets(plan, other, sweep) { goes_before(plan, trains, sweep, other) }
  }
}
