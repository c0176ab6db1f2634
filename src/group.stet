// Groups detections, so that each pulse gives one candidate.
//
// A bright pulse is detected by many trials, since every sweep that crosses it picks up part of it.
// So the strongest detection takes the values along its sweep, and each of the others is summed
// again from what's left. One that was only a shadow fades, but a separate pulse that crosses it
// doesn't. Of those that remain, one that runs alongside a stronger one is part of the same pulse.
import ./detect { Detection }
import ./history { History }
import ./plan { fringe, Plan }
import ./sums { Span }

// With more pieces than this, those that fade are forgotten at once.
const max_waiting = 1 << 16

pub type Label = pulse | interference

// A delay of up to half the width can't be told from none. A local burst that's narrower than the
// width fits those trials equally well, and noise picks one of them.
pub fn label(candidate: Detection) -> Label {
  claim if candidate.delay == 0 { result == :interference }
  claim if candidate.delay > candidate.width { result == :pulse }

  if 2 * candidate.delay <= candidate.width { :interference } else { :pulse }
}

// A detection that may be all or part of a pulse.
pub data Piece { detection: Detection, is_reported: Bool = false }

pub data Grouped {
  candidates: List<Detection>,  // in order of time
  held: List<Piece>,            // for the next stretch
}

// No sweep that's still to come can touch one that began before this row.
pub fn settled_before(plan: Plan, history: History) -> Int {
  history.end_row - plan.settling_rows()
}

// A sweep that has settled can't be part of the same pulse as one that ends in a later stretch.
pub proof fn settled_is_final(plan: Plan, history: History, settled: Detection, later: Detection) {
  require settled.width <= plan.max_width and settled.time < settled_before(plan, history)
  require later.width <= plan.max_width and later.delay <= plan.longest_delay
  require later.time + later.delay + later.width > history.end_row
  claim not are_alongside(settled, later) and not are_alongside(later, settled)
}

// Adds the newest stretch's detections to those that were held, and reports what has now settled.
pub fn regroup(plan: Plan, history: History, held: [Piece], fresh: [Detection]) -> Grouped {
  // Each stretch reports its own range of times, so nothing is reported twice.
  claim every candidate in result.candidates {
    0 < settled_before(plan, history) - candidate.time <= plan.stretch_rows
  }

  until = settled_before(plan, history)
  since = until - plan.stretch_rows
  all = held + fresh.map(detection => Piece { detection })
  var pieces = remove_shadows(plan, history, all, since)

  var candidates = List<Detection>()
  for at in 0..pieces.size {
    if since <= pieces[at].detection.time < until and leads(pieces, at) {
      pieces[at].is_reported = true
      candidates.push(pieces[at].detection)
    }
  }

  candidates.sort_by(candidate => (candidate.time, candidate.delay))
  Grouped { candidates, held: still_needed(plan, all, pieces, until) }
}

// A piece that faded gets another chance until it settles, since what took its values may prove to
// be the shadow of a sweep that's still arriving. A settled one stays while it can touch others.
fn still_needed(plan: Plan, all: [Piece], kept: [Piece], until: Int) -> List<Piece> {
  waiting = if all.size <= max_waiting { all } else { kept }
  settled = kept.filter(piece => {
    piece.detection.time < until <= end_of_reach(piece.detection) + fringe(plan.max_width)
  })

  settled + waiting.filter(piece => piece.detection.time >= until)
}

// Returns the pieces that have strength of their own, in the order that they took their values.
fn remove_shadows(
  plan: Plan,
  history: History,
  take pieces: List<Piece>,
  since: Int,
) -> List<Piece> {
  if pieces.is_empty() { return [] }  // This saves a copy of the history.

  var unclaimed = history, queue = Heap.of(pieces, goes_first), kept = List<Piece>()
  var misses = 0, patience = plan.delays.size
  while queue.pop(goes_first) is some(next) {
    if survivors(plan, unclaimed, [next], since) is [piece] {
      // One that has lost some of its sum may no longer be the strongest.
      if queue.peek() is some(rival) and goes_first(rival, piece) {
        queue.push(piece, goes_first)
      } else {
        erase(edit unclaimed, plan, piece.detection)
        kept.push(piece)
        continue
      }
    }

    // Heavy interference casts so many shadows that it's far quicker to sum them all together.
    misses += 1
    if misses == patience {
      queue = Heap.of(survivors(plan, unclaimed, queue.unordered(), since), goes_first)
      patience *= 4
    }
  }

  kept
}

// Sums the pieces again, and returns those that are still strong enough. Those from before `since`
// have settled, and stay as they are.
fn survivors(plan: Plan, unclaimed: History, pieces: [Piece], since: Int) -> List<Piece> {
  var kept = pieces.filter(piece => piece.detection.time < since)
  open = pieces.filter(piece => piece.detection.time >= since)
  by_delay = open.sorted_by(piece => piece.detection.delay)
  by_trial = by_delay.chunks_by(piece => piece.detection.delay)
  for trials in by_trial.chunks(sums.spans_per_call) {
    spans = trials.map(trial => span_of(trial))
    for at, totals in sums.along(plan, unclaimed, spans) {
      for piece in trials[at] {
        first = piece.detection.time - spans[at].first_row
        sum = totals[first..first + piece.detection.width].sum(total => Int(total))
        detection = Detection { ..piece.detection, sum }
        if detection.strength() >= plan.threshold { kept.push(Piece { ..piece, detection }) }
      }
    }
  }

  kept
}

// The span that covers some pieces of one trial.
fn span_of(trial: [Piece]) -> Span {
  var first_row = Int.max_value(), end_row = Int.min_value()
  for piece in trial {
    first_row = min(first_row, piece.detection.time)
    end_row = max(end_row, piece.detection.time + piece.detection.width)
  }

  Span { delay: trial[0].detection.delay, first_row, count: end_row - first_row }
}

fn erase(edit unclaimed: History, plan: Plan, detection: Detection) {
  spill = fringe(detection.width)
  unclaimed.erase(plan, detection.delay, detection.time - spill, detection.width + 2 * spill)
}

fn goes_first(a: Piece, b: Piece) -> Bool { a.detection.outranks(b.detection) }

// Whether a piece stands for its pulse.
fn leads(pieces: [Piece], at: Int) -> Bool {
  for other_at, other in pieces {
    has_priority = other_at < at or other.is_reported
    if has_priority and are_alongside(other.detection, pieces[at].detection) { return false }
  }

  true
}

// Whether two sweeps, with their fringes, touch at both the top and the bottom of the band.
fn are_alongside(a: Detection, b: Detection) -> Bool {
  gap = fringe(a.width) + fringe(b.width)
  at_top = b.time - a.time
  at_bottom = at_top + b.delay - a.delay
  -b.width - gap <= min(at_top, at_bottom) and max(at_top, at_bottom) <= a.width + gap
}

fn end_of_reach(detection: Detection) -> Int {
  detection.time + detection.delay + detection.width + fringe(detection.width)
}

expect label(Detection { time: 0, delay: 4, width: 8, sum: 9, variance: 1 }) == :interference
expect label(Detection { time: 0, delay: 5, width: 8, sum: 9, variance: 1 }) == :pulse
