// Finds the places where a trial's sums stand out from the noise.
part proofs/detect

import ./history { History }
import ./plan { BurstWidth, Delay, Plan, Threshold }
import ./series { running_totals }
import ./signal { end_of, fits_better, is_peak, is_plain, stands_out }
import ./sums { Span }

// The trials of one stretch share this many detections evenly, which bounds the work of grouping.
const max_detections = 1 << 18

// `width` rows of a trial's sums. In the top channel, they begin at the row `time`.
pub data Detection {
  time: Int,
  delay: Delay,
  width: BurstWidth,
  sum: Int,
  variance: Size,  // of the sum, if it were only noise

  // How many rows interference takes to fall away on either side, if that was measured.
  slope_rows: Size = 0,
}

// How many standard deviations the sum is above the baseline.
pub fn Detection.strength(self) -> F64 {
  claim not result.is_nan()

  if @variance == 0 { return 0.0 }  // All its channels are masked, or outside the stream.
  F64(@sum) / F64(@variance).sqrt()
}

// A tie goes to the shorter delay, so a burst is only a pulse if a delay really improves it.
pub fn Detection.outranks(self, other: Detection) -> Bool {
  claim if @strength() > other.strength() { result }
  claim if @strength() < other.strength() { not result }
  claim if @strength() == other.strength() and @delay != other.delay {
    result == (@delay < other.delay)
  }

  (mine, theirs) = (@strength(), other.strength())
  if mine != theirs { return mine > theirs }

  // The narrower goes first too, since overhanging the stream's start adds nothing to a sum.
  (@delay, @width, @time, other.slope_rows) < (other.delay, other.width, other.time, @slope_rows)
}

pub data Found {
  detections: List<Detection> = [],
  dropped: Int = 0,  // how many more there were than the quota
}

// Searches these trials for the sweeps that end in the newest stretch.
pub fn in_newest_stretch(plan: Plan, history: History, delays: [Delay]) -> Found {
  spec is_shown = history.shows(plan, []) and delays.all(delay => plan.delays.has(delay))

  // Each detection has its sweep's exact sum and variance.
  claim if is_shown {
    every peak in result.detections {
      stands_out(plan, history.signal, [], peak) and ends_in_newest(plan, history, peak)
    }
  }

  // Every time and width is tried, and a peak is only left out if that's reported.
  claim result.dropped >= 0
  claim if is_shown { has_peaks(result, plan, history, delays) }

  spans = delays.map(delay => newest_span(plan, history, delay))
  totals = sums.along(plan, history, spans)

  var found = Found {}
  for trial, span in spans {
    invariant found.dropped >= 0
    invariant if is_shown {
      every peak in found.detections {
        stands_out(plan, history.signal, [], peak) and ends_in_newest(plan, history, peak)
      }
    }

    invariant if is_shown { has_peaks(found, plan, history, delays[..trial]) }

    variances = sums.variances_along(plan, history, span)
    var peaks = in_trial(plan, span, totals[trial], variances)
    prove if is_shown {
      every sweep: Detection {
        is_strong_in(plan, span, totals[trial], variances, sweep)
          == (sweep.delay == span.delay
            and is_plain(plan, sweep)
            and ends_in_newest(plan, history, sweep)
            and stands_out(plan, history.signal, [], sweep))
      }
    } by {
      span_covers_newest(plan, history, span, totals[trial], variances)
    }

    // Interference is never dropped, since what was left of it would cast shadows.
    if span.delay > 0 and peaks.size > quota(plan) {
      found.dropped += peaks.size - quota(plan)
      peaks = within_quota(plan, peaks)
    }

    found.detections.append(peaks)
  }

  found
}

// Like `in_newest_stretch`, but it chooses the peaks by what `cleared` has left of the history.
// Their sums are still the history's own. Any over the quota were already reported as crowded.
pub fn in_cleared(
  plan: Plan,
  history: History,
  cleared: History,
  delays: [Delay],
) -> List<Detection> {
  spec is_shown = history.shows(plan, []) and delays.all(delay => plan.delays.has(delay))
  claim if is_shown {
    every peak in result {
      stands_out(plan, history.signal, [], peak) and ends_in_newest(plan, history, peak)
    }
  }

  spans = delays.map(delay => newest_span(plan, history, delay))
  totals_left = sums.along(plan, cleared, spans)
  var found = List<Detection>()
  for trial, span in spans {
    variances = sums.variances_along(plan, history, span)
    peaks = in_trial(plan, span, totals_left[trial], variances)
    if peaks.is_empty() { continue }

    totals = sums.along(plan, history, [span])[0]
    strongest = within_quota(plan, peaks)
    prove every peak in strongest {
      is_strong_in(plan, span, totals_left[trial], variances, peak)
    }

    whole = summed_in(plan, span, totals, strongest)
    prove if is_shown {
      every peak in whole {
        stands_out(plan, history.signal, [], peak) and ends_in_newest(plan, history, peak)
      }
    } by {
      span_covers_newest(plan, history, span, totals, variances)
    }

    found.append(whole)
  }

  found
}

// Gives some peaks their sums in these totals, and keeps those that still reach the threshold.
fn summed_in(plan: Plan, span: Span, totals: [i32], peaks: [Detection]) -> List<Detection> {
  claim every whole in result {
    first = whole.time - span.first_row
    (any peak in peaks { whole == Detection { ..peak, sum: whole.sum } })
      and whole.sum == totals[first..first + whole.width].sum()
      and whole.strength() >= plan.threshold
  }

  peaks
    .map(peak => {
      first = peak.time - span.first_row
      Detection { ..peak, sum: totals[first..first + peak.width].sum(total => Int(total)) }
    })
    .filter(peak => peak.strength() >= plan.threshold)
}

// A trial's sums for the sweeps of any width that end in the newest stretch.
pub fn newest_span(plan: Plan, history: History, delay: Delay) -> Span {
  count = plan.stretch_rows + plan.max_width - 1
  Span { delay, first_row: history.end_row - count - delay, count }
}

fn quota(plan: Plan) -> Int { max_detections / plan.delays.size }

// Up to half of the quota goes to the strongest peak in each few rows, and the rest to the
// strongest of the others. So one burst's shadows can't crowd out a pulse that's clear of it.
fn within_quota(plan: Plan, peaks: [Detection]) -> List<Detection> {
  claim every peak in result { peaks.has(peak) }

  var ordered = copy peaks
  ordered.sort_with((a, b) => a.outranks(b))
  rows = (2 * plan.stretch_rows).ceil_div(quota(plan))
  var places = Set<Int>(), leaders = List<Detection>(), others = List<Detection>()
  for peak in ordered {
    if places.add(peak.time.floor_div(rows)) { leaders.push(peak) } else { others.push(peak) }
  }

  leaders.append(others)
  leaders.truncate(quota(plan))
  leaders
}

pub spec fn ends_in_newest(plan: Plan, history: History, sweep: Detection) -> Bool {
  0 <= history.end_row - end_of(sweep) < plan.stretch_rows
}

pub spec fn has_peaks(found: Found, plan: Plan, history: History, delays: [Delay]) -> Bool {
  every sweep: Detection {
    if delays.has(sweep.delay)
        and ends_in_newest(plan, history, sweep)
        and is_peak(plan, history.signal, sweep) {
      found.detections.has(sweep) or (found.dropped > 0 and sweep.delay > 0)
    }
  }
}

// Tries each width that's a power of two, and keeps the best of those that overlap at that width.
fn in_trial(plan: Plan, span: Span, totals: [i32], variances: [Int]) -> List<Detection> {
  require totals.size == span.count and variances.size == span.count
  claim every peak in result { is_strong_in(plan, span, totals, variances, peak) }
  claim every sweep: Detection {
    if is_peak_in(plan, span, totals, variances, sweep) { result.has(sweep) }
  }

  sum_before = running_totals(totals.map(total => Int(total)))
  variance_before = running_totals(variances)
  least_variance = Size(variances.min() else panic("a span is never empty"))

  var peaks = List<Detection>(), width = 1
  while width <= plan.max_width {
    invariant width is 1 | 2 | 4 | 8 | 16 | 32 | 64 | 128 | 256 | 512
    invariant every peak in peaks {
      is_strong_in(plan, span, totals, variances, peak) and peak.width < width
    }

    invariant every sweep: Detection {
      if is_peak_in(plan, span, totals, variances, sweep) and sweep.width < width {
        peaks.has(sweep)
      }
    }

    // Nearly every sum is below this, and so doesn't need its strength worked out.
    floor = Size(width * least_variance)
    too_low = 0.99 * plan.threshold * F64(floor).sqrt()
    for end in plan.max_width..span.count + 1 {
      spec next_time = span.first_row + end - width

      invariant every peak in peaks {
        is_strong_in(plan, span, totals, variances, peak) and comes_before(peak, width, next_time)
      }

      invariant every sweep: Detection {
        if is_peak_in(plan, span, totals, variances, sweep)
            and comes_before(sweep, width, next_time) {
          peaks.has(sweep)
        }
      }

      sum = sum_before[end] - sum_before[end - width]
      prove sum == totals[end - width..end].sum()
      prove variance_before[end] - variance_before[end - width] == variances[end - width..end].sum()
      prove floor <= variances[end - width..end].sum()
      prove every sweep: Detection {
        if sweep.width == width
            and sweep.time == next_time
            and is_strong_in(plan, span, totals, variances, sweep) {
          not (F64(sum) <= too_low)
        }
      } by {
        is_too_low(sweep, floor, plan.threshold)
      }

      if F64(sum) <= too_low { continue }
      variance = variance_before[end] - variance_before[end - width]
      time = span.first_row + end - width
      detection = Detection { time, delay: span.delay, width, sum, variance }
      if detection.strength() >= plan.threshold { add_peak(edit peaks, detection) }
    }

    width *= 2
  }

  peaks
}

fn add_peak(edit peaks: List<Detection>, next: Detection) {
  proved require every peak in peaks {
    peak.delay == next.delay
      and peak.slope_rows == next.slope_rows
      and comes_before(peak, next.width, next.time)
  }

  claim every peak in peaks { peak == next or (old peaks).has(peak) }
  claim every peak in old peaks { peaks.has(peak) or fits_better(next, peak) }
  claim peaks.has(next) or any peak in old peaks { fits_better(peak, next) }

  if edit peaks.last() is some(last)
      and last.width == next.width
      and next.time < last.time + last.width {
    if next.outranks(last) { last = next }
  } else {
    peaks.push(next)
  }
}
