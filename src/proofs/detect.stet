// Terms and lemmas that only detect.stet's own proofs use.
part of detect

spec fn comes_before(sweep: Detection, width: Int, time: Int) -> Bool {
  sweep.width < width or (sweep.width == width and sweep.time < time)
}

// Like `stands_out` and `is_peak`, in terms of one span's sums.
spec fn is_strong_in(
  plan: Plan,
  span: Span,
  totals: [i32],
  variances: [Int],
  sweep: Detection,
) -> Bool {
  first = sweep.time - span.first_row
  end = first + sweep.width
  sweep.delay == span.delay
    and is_plain(plan, sweep)
    and plan.max_width <= end <= min(totals.size, variances.size)
    and sweep.sum == totals[first..end].sum()
    and sweep.variance == variances[first..end].sum()
    and sweep.strength() >= plan.threshold
}

spec fn is_peak_in(
  plan: Plan,
  span: Span,
  totals: [i32],
  variances: [Int],
  sweep: Detection,
) -> Bool {
  is_strong_in(plan, span, totals, variances, sweep) and every rival: Detection {
    not (fits_better(rival, sweep) and is_strong_in(plan, span, totals, variances, rival))
  }
}

// The sums that `in_trial` skips are all below the threshold, however the floats round.
proof fn is_too_low(sweep: Detection, floor: Size, threshold: Threshold) {
  claim if floor <= sweep.variance and F64(sweep.sum) <= 0.99 * threshold * F64(floor).sqrt() {
    sweep.strength() < threshold
  } by {
    if sweep.variance > 0 {
      prove F64(floor) <= F64(sweep.variance)
      prove 1.0 <= F64(sweep.variance).sqrt() <= 1e9
      prove F64(floor).sqrt() <= 1.001 * F64(sweep.variance).sqrt() by { cases floor == 0 }
      prove F64(sweep.sum) <= 0.995 * threshold * F64(sweep.variance).sqrt()
    }
  }
}

proof fn span_covers_newest(
  plan: Plan,
  history: History,
  span: Span,
  totals: [i32],
  variances: [Int],
) {
  require history.shows(plan, []) and span.is_within(history) and plan.delays.has(span.delay)
  require span.count == plan.stretch_rows + plan.max_width - 1
    and span.first_row == history.end_row - span.count - span.delay
  require sums.are_sums(totals, plan, history, span, plan.channels)
  require variances.size == span.count and every at, variance in variances {
    variance
      == signal.line_variance(plan, history.signal, span.delay, span.first_row + at, plan.channels)
  }

  claim every sweep: Detection {
    is_strong_in(plan, span, totals, variances, sweep)
      == (sweep.delay == span.delay
        and is_plain(plan, sweep)
        and ends_in_newest(plan, history, sweep)
        and stands_out(plan, history.signal, [], sweep))
  } by {
    spec first = sweep.time - span.first_row
    if sweep.delay == span.delay and 0 <= first and first + sweep.width <= span.count {
      sums.window_of_sums(plan, history, span, totals, sweep)
      sums.window_is_the_signals(plan, history, [], sweep)
    }
  }
}
