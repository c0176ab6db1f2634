// Why the variances add up, and how sums over the history relate to the whole signal.
part of sums

// The variance of one of a span's sums, in the first `channels`.
spec fn variance_so_far(plan: Plan, history: History, span: Span, at: Int, channels: Int) -> Int {
  opaque

  if at < 0 { return 0 }
  line_variance(plan, history.signal, span.delay, span.first_row + at, channels)
}

// Whether each number is how much more variance a sum has than the one before it. That counts the
// channels before `channel`, and for the first `done` sums, that one too.
spec fn are_rises(
  rises: [Int],
  plan: Plan,
  history: History,
  span: Span,
  channel: Int,
  done: Int,
) -> Bool {
  every at in 0..rises.size {
    rises[at]
      == variance_so_far(plan, history, span, at, if at < done { channel + 1 } else { channel })
        - variance_so_far(
          plan,
          history,
          span,
          at - 1,
          if at - 1 < done { channel + 1 } else { channel },
        )
  }
}

// A channel adds the same variance for each of a stretch's rows, and none for its padding.
proof fn steady_in_stretch(plan: Plan, history: History, span: Span, channel: Int, stretch: Int) {
  require 0 <= channel < min(plan.channels, history.tracks.size)
  require 0 <= stretch < history.tracks[channel].variances.size

  spec variance = history.tracks[channel].variances[stretch]
  spec first = span.first_row + plan.shift(span.delay, channel) - history.first_row
  spec edge = stretch * plan.stretch_rows - first
  claim every at in 0..span.count {
    if history.shows(plan, [])
        and span.is_within(history)
        and edge <= at < edge + plan.stretch_rows {
      variance_so_far(plan, history, span, at, channel + 1)
          - variance_so_far(plan, history, span, at, channel)
        == if at < edge + variance.rows { variance.of_value } else { 0 }
    }
  }
}

pub proof fn window_of_sums(
  plan: Plan,
  history: History,
  span: Span,
  totals: [i32],
  sweep: Detection,
) {
  spec first = sweep.time - span.first_row

  require are_sums(totals, plan, history, span, plan.channels)
  require sweep.delay == span.delay and 0 <= first and first + sweep.width <= span.count

  claim totals[first..first + sweep.width].sum() == window_sum(plan, history, sweep)
}

pub proof fn window_is_the_signals(
  plan: Plan,
  history: History,
  takers: [Detection],
  sweep: Detection,
) {
  require history.shows(plan, takers)
  require history.first_row <= sweep.time and signal.end_of(sweep) <= history.end_row
  claim window_sum(plan, history, sweep) == signal.sum_left(plan, history.signal, takers, sweep)

  prove every row in 0..sweep.width {
    sweep_sum(plan, history, sweep.delay, sweep.time + row, plan.channels)
      == line_sum(plan, history.signal, takers, sweep.delay, sweep.time + row)
  }
}
