// Finds the places where a trial's sums stand out from the noise.
import ./history { History }
import ./plan { Delay, Plan, Width }
import ./sums { Span }

// The trials of one stretch share this many detections evenly, which bounds the work of grouping.
const max_detections = 1 << 18

// `width` rows of a trial's sums. In the top channel, they begin at the row `time`.
pub data Detection {
  time: Int,
  delay: Delay,
  width: Width,
  sum: Int,
  variance: Int,  // of the sum, if it were only noise
}

// How many standard deviations the sum is above the baseline.
pub fn Detection.strength(self) -> F64 {
  if @variance == 0 { return 0.0 }  // All its channels are masked, or outside the stream.
  F64(@sum) / F64(@variance).sqrt()
}

// A tie goes to the shorter delay, so a burst is only a pulse if a delay really improves it.
pub fn Detection.outranks(self, other: Detection) -> Bool {
  claim if @strength() > other.strength() { result }
  claim if @strength() < other.strength() { not result }
  claim if @strength() == other.strength() and @delay != other.delay {
    result == (@delay < other.delay)
  }

  (mine, theirs) = (@strength(), other.strength())
  if mine != theirs { return mine > theirs }

  // The narrower goes first too, since overhanging the stream's start adds nothing to a sum.
  (@delay, @width, @time) < (other.delay, other.width, other.time)
}

pub data Found {
  detections: List<Detection> = [],
  dropped: Int = 0,  // how many more there were than the quota
}

// Searches these trials for the sweeps that end in the newest stretch.
pub fn in_newest_stretch(plan: Plan, history: History, delays: [Delay]) -> Found {
  count = plan.stretch_rows + plan.max_width - 1
  spans = delays.map(delay => Span { delay, first_row: history.end_row - count - delay, count })
  totals = sums.along(plan, history, spans)
  quota = max_detections / plan.delays.size

  var found = Found {}
  for trial, span in spans {
    var peaks = in_trial(plan, span, totals[trial], sums.variances_along(plan, history, span))

    // Interference is never dropped, since what was left of it would cast shadows.
    if span.delay > 0 and peaks.size > quota {
      peaks.sort_with((a, b) => a.outranks(b))
      found.dropped += peaks.size - quota
      peaks.truncate(quota)
    }

    found.detections.append(peaks)
  }

  found
}

// Tries each width that's a power of two, and keeps the best of those that overlap at that width.
fn in_trial(plan: Plan, span: Span, totals: [i32], variances: [Int]) -> List<Detection> {
  sum_before = running_totals(totals.map(total => Int(total)))
  variance_before = running_totals(variances)
  least_variance = variances.min() else panic("a span is never empty")

  var peaks = List<Detection>(), width = 1
  while width <= plan.max_width {
    // Nearly every sum is below this, and so doesn't need its strength worked out.
    too_low = 0.99 * plan.threshold * F64(width * least_variance).sqrt()
    for end in plan.max_width..span.count + 1 {
      sum = sum_before[end] - sum_before[end - width]
      if F64(sum) <= too_low { continue }
      variance = variance_before[end] - variance_before[end - width]
      time = span.first_row + end - width
      detection = Detection { time, delay: span.delay, width, sum, variance }
      if detection.strength() >= plan.threshold { add_peak(edit peaks, detection) }
    }

    width *= 2
  }

  peaks
}

fn add_peak(edit peaks: List<Detection>, next: Detection) {
  if edit peaks.last() is some(last)
      and last.width == next.width
      and next.time < last.time + last.width {
    if next.outranks(last) { last = next }
  } else {
    peaks.push(next)
  }
}

// Item n of the result is the sum of the first n numbers.
fn running_totals(numbers: [Int]) -> List<Int> {
  var totals = List.filled(numbers.size + 1, 0)
  for at, number in numbers { totals[at + 1] = totals[at] + number }
  totals
}
