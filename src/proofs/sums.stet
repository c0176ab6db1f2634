// Why the variances add up, and how sums over the history relate to the whole signal.
part of sums

// Whether these are the rises in the channels before `channel`, and for the first `done`, in it
// too.
spec fn are_rises(
  rises: [Int],
  plan: Plan,
  history: History,
  span: Span,
  channel: Int,
  done: Int,
) -> Bool {
  every at in 0..rises.size {
    rises[at] == rise(plan, history, span, at, if at < done { channel + 1 } else { channel })
  }
}

// How much more variance a span's sweep has than the one before it, in the first `channels`.
spec fn rise(plan: Plan, history: History, span: Span, at: Int, channels: Int) -> Int {
  opaque

  here = line_variance(plan, history.signal, span.delay, span.first_row + at, channels)
  if at == 0 { return here }
  here - line_variance(plan, history.signal, span.delay, span.first_row + at - 1, channels)
}

// A channel only adds to the rise where a span begins, or enters a stretch.
proof fn steady_in_stretch(plan: Plan, history: History, span: Span, channel: Int, stretch: Int) {
  require 0 <= channel < min(plan.channels, history.tracks.size)

  spec variances = history.tracks[channel].variances

  require 0 <= stretch < variances.size

  spec first = span.first_row + plan.shift(span.delay, channel) - history.first_row
  spec edge = stretch * plan.stretch_rows
  claim every at in 0..span.count {
    if history.shows(plan, [])
        and span.is_within(history)
        and edge <= first + at < edge + plan.stretch_rows {
      rise(plan, history, span, at, channel + 1) - rise(plan, history, span, at, channel)
        == if at == 0 {
          variances[stretch]
        } else if first + at == edge {
          variances[stretch] - variances[stretch - 1]
        } else {
          0
        }
    }
  } by {
    prove (first + at) / plan.stretch_rows == stretch
  }
}

pub proof fn window_of_sums(
  plan: Plan,
  history: History,
  span: Span,
  totals: [i32],
  sweep: Detection,
) {
  spec first = sweep.time - span.first_row

  require are_sums(totals, plan, history, span, plan.channels)
  require sweep.delay == span.delay and 0 <= first and first + sweep.width <= span.count

  claim totals[first..first + sweep.width].sum() == window_sum(plan, history, sweep)
}

pub proof fn window_is_the_signals(
  plan: Plan,
  history: History,
  takers: [Detection],
  sweep: Detection,
) {
  require history.shows(plan, takers)
  require history.first_row <= sweep.time and signal.end_of(sweep) <= history.end_row
  claim window_sum(plan, history, sweep) == signal.sum_left(plan, history.signal, takers, sweep)

  prove every row in 0..sweep.width {
    sweep_sum(plan, history, sweep.delay, sweep.time + row, plan.channels)
      == line_sum(plan, history.signal, takers, sweep.delay, sweep.time + row)
  }
}
