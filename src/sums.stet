// Shifts the channels by each trial's delay, and adds them up.
part proofs/sums

import ./detect { Detection }
import ./history { History, Track, Variance }
import ./plan { Delay, Plan }
import ./signal { line_sum, line_variance, variance_at }

// This many channels are added in one pass over the sums.
const gang = 8

// The sums of this many spans fit in the cache together.
const spans_per_call = 32

// The sweeps of one trial that begin, in the top channel, at `count` rows from `first_row` on.
pub data Span { delay: Delay, first_row: Int, count: Size }

pub spec fn Span.is_within(self, history: History) -> Bool {
  history.first_row <= @first_row and @first_row + @count + @delay <= history.end_row
}

// Divides trials into as many as suit one call of `along`.
pub fn in_batches<T>(trials: [T]) -> List<[T]> {
  claim every batch in result {
    every trial in batch {
      any other in trials { identical(other, trial) }
    }
  }

  claim every trial in trials {
    any batch in result {
      any other in batch { identical(other, trial) }
    }
  }

  trials.chunks(spans_per_call).list()
}

// Where a span begins in a channel's track.
fn start(plan: Plan, history: History, span: Span, channel: Int) -> Int {
  span.first_row + plan.shift(span.delay, channel) - history.first_row
}

// What the first `channels` channels hold along the sweep that begins at `row`.
pub spec fn sweep_sum(plan: Plan, history: History, delay: Delay, row: Int, channels: Int) -> Int {
  if channels <= 0 { return 0 }
  sweep_sum(plan, history, delay, row, channels - 1)
    + on_sweep(plan, history, delay, row, channels - 1)
}

pub spec fn on_sweep(plan: Plan, history: History, delay: Delay, row: Int, channel: Int) -> Int {
  track = history.tracks.get(channel) else return 0
  if channel >= plan.channels { return 0 }
  track.values.get(row + plan.shift(delay, channel) - history.first_row) else 0
}

// What the history holds along a detection's sweep.
pub spec fn window_sum(plan: Plan, history: History, sweep: Detection) -> Int {
  range_list(0, sweep.width)
    .sum(row => sweep_sum(plan, history, sweep.delay, sweep.time + row, plan.channels))
}

pub spec fn are_sums(
  totals: [i32],
  plan: Plan,
  history: History,
  span: Span,
  channels: Int,
) -> Bool {
  totals.size == span.count and every at in 0..span.count {
    totals[at] == sweep_sum(plan, history, span.delay, span.first_row + at, channels)
  }
}

// Returns the sum along each sweep of each span. Neighboring trials read nearly the same values, so
// each gang of channels is added to all the spans while it's in the cache.
pub fn along(plan: Plan, history: History, spans: [Span]) -> List<List<i32>> {
  // The history can be hundreds of stretches long, and no call should cost that much for a span.
  proved require every span in spans { span.count <= 2 * plan.stretch_rows }
  claim result.size == spans.size
  claim every at, span in spans { are_sums(result[at], plan, history, span, plan.channels) }

  var totals = spans.map(span => List.filled(span.count, i32(0)))
  var channel = 0
  while channel < plan.channels {
    step = if channel + gang <= plan.channels { gang } else { 1 }
    for at, span in spans {
      invariant every other in 0..spans.size {
        are_sums(
          totals[other],
          plan,
          history,
          spans[other],
          if other < at { channel + step } else { channel },
        )
      }

      if step == gang {
        add_gang(edit totals[at], plan, history, span, channel)
      } else {
        add_channel(edit totals[at], plan, history, span, channel)
      }
    }

    channel += step
  }

  totals
}

fn shifted(plan: Plan, history: History, span: Span, channel: Int) -> [i16] {
  from history
  claim result.size == span.count
  claim every at in 0..span.count {
    result[at] == on_sweep(plan, history, span.delay, span.first_row + at, channel)
  }

  first = start(plan, history, span, channel)
  history.tracks[channel].values[first..first + span.count]
}

simd fn add_channel(edit totals: [i32], plan: Plan, history: History, span: Span, channel: Size) {
  require totals.size == span.count
  proved require are_sums(totals, plan, history, span, channel)
  claim are_sums(totals, plan, history, span, channel + 1)

  values = shifted(plan, history, span, channel)
  for at in 0..totals.size { totals[at] += i32(values[at]) }
}

simd fn add_gang(edit totals: [i32], plan: Plan, history: History, span: Span, first: Size) {
  require totals.size == span.count
  proved require are_sums(totals, plan, history, span, first)
  claim are_sums(totals, plan, history, span, first + gang)

  a = shifted(plan, history, span, first)
  b = shifted(plan, history, span, first + 1)
  c = shifted(plan, history, span, first + 2)
  d = shifted(plan, history, span, first + 3)
  e = shifted(plan, history, span, first + 4)
  f = shifted(plan, history, span, first + 5)
  g = shifted(plan, history, span, first + 6)
  h = shifted(plan, history, span, first + 7)
  for at in 0..totals.size {
    totals[at] += i32(a[at])
      + i32(b[at])
      + i32(c[at])
      + i32(d[at])
      + i32(e[at])
      + i32(f[at])
      + i32(g[at])
      + i32(h[at])
  }
}

// Returns the variance of each sum in a span, which is the sum of its values' variances. A
// channel's variance only changes between stretches and where the stream ends, so this adds up the
// changes.
pub fn variances_along(plan: Plan, history: History, span: Span) -> List<Int> {
  spec is_shown = history.shows(plan, []) and span.is_within(history)
  claim result.size == span.count
  claim if is_shown {
    every at, variance in result {
      variance
        == line_variance(plan, history.signal, span.delay, span.first_row + at, plan.channels)
    }
  }

  var variances = List.filled(span.count, 0)
  for channel, track in history.tracks {
    invariant if is_shown { are_rises(variances, plan, history, span, channel, 0) }

    first = start(plan, history, span, channel)
    var stretch = first / plan.stretch_rows
    while stretch * plan.stretch_rows < first + span.count {
      invariant if is_shown {
        are_rises(variances, plan, history, span, channel, stretch * plan.stretch_rows - first)
      }

      Variance { of_value, rows } = track.variances[stretch]
      edge = stretch * plan.stretch_rows - first
      (begin, end) = (max(edge, 0), edge + rows)
      if begin < min(end, span.count) {
        variances[begin] += of_value
        if end < span.count { variances[end] -= of_value }
      }

      proof steady_in_stretch(plan, history, span, channel, stretch)
      stretch += 1
    }
  }

  for at in 1..span.count {
    invariant if is_shown {
      every other, variance in variances {
        variance
          == variance_so_far(plan, history, span, other, plan.channels)
            - if other < at {
              0
            } else {
              variance_so_far(plan, history, span, other - 1, plan.channels)
            }
      }
    }

    variances[at] += variances[at - 1]
  }

  variances
}
