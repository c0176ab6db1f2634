// Groups detections, so that each pulse gives one candidate.
//
// A bright pulse is detected by many trials, since every sweep that crosses it picks up part of it.
// So the strongest detection takes the values along its sweep, and each of the others is summed
// again from what's left. One that was only a shadow fades, but a separate pulse that crosses it
// doesn't. Of those that remain, one that runs alongside a stronger one is part of the same pulse.
part proofs/group

import ./detect { Detection }
import ./history { History }
import ./plan { fringe, Plan }
import ./signal { is_tried, stands_out }
import ./sums { Span, window_sum }

// With more pieces than this, those that fade are forgotten at once.
const max_waiting = 1 << 16

pub type Label = pulse | interference

// A delay of up to half the width can't be told from none. A local burst that's narrower than the
// width fits those trials equally well, and noise picks one of them.
pub fn label(candidate: Detection) -> Label {
  claim if candidate.delay == 0 { result == :interference }
  claim if candidate.delay > candidate.width { result == :pulse }

  if 2 * candidate.delay <= candidate.width { :interference } else { :pulse }
}

// A detection that may be all or part of a pulse.
pub data Piece { detection: Detection, is_reported: Bool = false }

pub data Grouped {
  candidates: List<Detection>,  // in order of time
  held: List<Piece>,            // for the next stretch

  // The detections that had strength of their own, in the order that they took their values.
  accepted: ProofOnly<List<Detection>>,
}

// No sweep that's still to come can touch one that began before this row.
pub fn settled_before(plan: Plan, history: History) -> Int {
  history.end_row - plan.settling_rows()
}

// A sweep that has settled can't be part of the same pulse as one that ends in a later stretch.
pub proof fn settled_is_final(plan: Plan, history: History, settled: Detection, later: Detection) {
  require settled.width <= plan.max_width and settled.time < settled_before(plan, history)
  require later.width <= plan.max_width and later.delay <= plan.longest_delay
  require later.time + later.delay + later.width > history.end_row
  claim not are_alongside(settled, later) and not are_alongside(later, settled)
}

pub spec fn detections_of(pieces: [Piece]) -> [Detection] { pieces.map(piece => piece.detection) }

// Whether a piece that hadn't settled before `since` is one of the signal's sweeps, and unreported.
pub spec fn is_sound(plan: Plan, history: History, piece: Piece, since: Int) -> Bool {
  piece.detection.time < since
    or (is_tried(plan, history.signal, piece.detection) and not piece.is_reported)
}

// Whether each detection from `since` on has exactly what those before it left of its sweep.
pub spec fn took_turns(plan: Plan, history: History, accepted: [Detection], since: Int) -> Bool {
  every at, sweep in accepted {
    sweep.time < since or stands_out(plan, history.signal, accepted[..at], sweep)
  }
}

// Adds the newest stretch's detections to those that were held, and reports what has now settled.
pub fn regroup(plan: Plan, history: History, held: [Piece], fresh: [Detection]) -> Grouped {
  // Each stretch reports its own range of times, so nothing is reported twice.
  claim every candidate in result.candidates {
    0 < settled_before(plan, history) - candidate.time <= plan.stretch_rows
  }

  spec start = history.end_row - plan.settling_rows() - plan.stretch_rows
  spec is_shown = history.shows(plan, [])
    and (every piece in held { is_sound(plan, history, piece, start) })
    and every sweep in fresh { is_tried(plan, history.signal, sweep) }

  // Each candidate has the exact sum of what the detections before it left along its sweep.
  claim every candidate in result.candidates { result.accepted.has(candidate) }
  claim if is_shown { took_turns(plan, history, result.accepted, start) }

  until = settled_before(plan, history)
  since = until - plan.stretch_rows
  all = held + fresh.map(detection => Piece { detection })
  var pieces = remove_shadows(plan, history, all, since)

  spec accepted = detections_of(pieces)

  var candidates = List<Detection>()
  for at in 0..pieces.size {
    invariant detections_of(pieces) == accepted
    invariant every candidate in candidates {
      accepted.has(candidate) and since <= candidate.time < until
    }

    if since <= pieces[at].detection.time < until and leads(pieces, at) {
      pieces[at].is_reported = true
      candidates.push(pieces[at].detection)
    }
  }

  candidates.sort_by(candidate => (candidate.time, candidate.delay))
  Grouped {
    candidates,
    held: still_needed(plan, all, pieces, until),
    accepted: proof_only(accepted),
  }
}

// A piece that faded gets another chance until it settles, since what took its values may prove to
// be the shadow of a sweep that's still arriving. A settled one stays while it can touch others.
fn still_needed(plan: Plan, all: [Piece], kept: [Piece], until: Int) -> List<Piece> {
  waiting = if all.size <= max_waiting { all } else { kept }
  settled = kept.filter(piece => {
    piece.detection.time < until <= end_of_reach(piece.detection) + fringe(plan.max_width)
  })

  settled + waiting.filter(piece => piece.detection.time >= until)
}

// Returns the pieces that have strength of their own, in the order that they took their values.
fn remove_shadows(
  plan: Plan,
  history: History,
  take pieces: List<Piece>,
  since: Int,
) -> List<Piece> {
  spec is_shown = history.shows(plan, [])
    and since >= history.first_row
    and every piece in old pieces { is_sound(plan, history, piece, since) }
  claim if is_shown { took_turns(plan, history, detections_of(result), since) }

  if pieces.is_empty() { return [] }  // This saves a copy of the history.

  var unclaimed = history, queue = Heap.of(pieces, goes_first), kept = List<Piece>()
  var misses = 0, patience = plan.delays.size
  while queue.pop(goes_first) is some(next) {
    invariant unclaimed.signal == history.signal and unclaimed.first_row == history.first_row
    invariant if is_shown { unclaimed.shows(plan, detections_of(kept)) }
    invariant if is_shown {
      every piece in queue.items() { is_sound(plan, history, piece, since) }
    }

    invariant if is_shown { took_turns(plan, history, detections_of(kept), since) }

    if survivors(plan, unclaimed, [next], since).first() is some(piece) {
      // One that has lost some of its sum may no longer be the strongest.
      if queue.peek() is some(rival) and goes_first(rival, piece) {
        queue.push(piece, goes_first)
      } else {
        spec takers = detections_of(kept)
        prove if is_shown and piece.detection.time >= since {
          stands_out(plan, history.signal, takers, piece.detection)
        } by {
          sums.window_is_the_signals(plan, unclaimed, takers, piece.detection)
        }

        erase(edit unclaimed, plan, piece.detection, proof_only(takers))
        kept.push(piece)
        prove detections_of(kept) == takers + [piece.detection]
        continue
      }
    }

    // Heavy interference casts so many shadows that it's far quicker to sum them all together.
    misses += 1
    if misses == patience {
      queue = Heap.of(survivors(plan, unclaimed, queue.unordered(), since), goes_first)
      patience *= 4
    }
  }

  kept
}

// Sums the pieces again, and returns those that are still strong enough. Those from before `since`
// have settled, and stay as they are.
fn survivors(plan: Plan, unclaimed: History, pieces: [Piece], since: Int) -> List<Piece> {
  claim every left in result {
    if left.detection.time < since {
      pieces.has(left)
    } else {
      any piece in pieces { is_left_of(plan, unclaimed, left, piece) }
    }
  }

  claim every piece in pieces {
    if piece.detection.time < since or is_left_of(plan, unclaimed, piece, piece) {
      result.has(piece)
    }
  }

  settled = pieces.filter(piece => piece.detection.time < since)
  open = pieces.filter(piece => piece.detection.time >= since)
  by_delay = open.sorted_by(piece => piece.detection.delay)
  by_trial = by_delay.chunks_by(piece => piece.detection.delay)
  batches = sums.in_batches(by_trial)
  prove every trials in batches {
    every trial in trials {
      is_one_trial(trial) and every piece in trial { by_delay.has(piece) }
    }
  }

  prove every piece in by_delay {
    any trial in by_trial { trial.has(piece) }
  }

  strong = batches.flat_map(trials => summed_again(plan, unclaimed, trials))
  prove every left in strong {
    any trials in batches { summed_again(plan, unclaimed, trials).has(left) }
  }

  prove every left in strong {
    any piece in by_delay { is_left_of(plan, unclaimed, left, piece) }
  }

  prove every trials in batches {
    every left in summed_again(plan, unclaimed, trials) { strong.has(left) }
  }

  prove every trials in batches {
    every trial in trials { has_the_whole(strong, plan, unclaimed, trial) }
  }

  prove every trial in by_trial { has_the_whole(strong, plan, unclaimed, trial) }
  prove has_the_whole(strong, plan, unclaimed, by_delay)
  settled + strong
}

fn summed_again(plan: Plan, unclaimed: History, trials: [[Piece]]) -> List<Piece> {
  spec are_trials = every trial in trials { is_one_trial(trial) }
  claim if are_trials {
    every left in result { is_left_in(plan, unclaimed, left, trials) }
  }

  claim if are_trials {
    every trial in trials { has_the_whole(result, plan, unclaimed, trial) }
  }

  spans = trials.map(trial => span_of(trial))
  var kept = List<Piece>()
  for at, totals in sums.along(plan, unclaimed, spans) {
    invariant if are_trials {
      every left in kept { is_left_in(plan, unclaimed, left, trials) }
    }

    invariant if are_trials {
      every trial in trials[..at] { has_the_whole(kept, plan, unclaimed, trial) }
    }

    for done, piece in trials[at] {
      invariant if are_trials {
        every left in kept { is_left_in(plan, unclaimed, left, trials) }
      }

      invariant if are_trials {
        every trial in trials[..at] { has_the_whole(kept, plan, unclaimed, trial) }
      }

      invariant if are_trials { has_the_whole(kept, plan, unclaimed, trials[at][..done]) }

      first = piece.detection.time - spans[at].first_row
      sum = totals[first..first + piece.detection.width].sum(total => Int(total))
      prove if are_trials { sum == window_sum(plan, unclaimed, piece.detection) } by {
        sums.window_of_sums(plan, unclaimed, spans[at], totals, piece.detection)
      }

      detection = Detection { ..piece.detection, sum }
      if detection.strength() >= plan.threshold { kept.push(Piece { ..piece, detection }) }
    }
  }

  kept
}

// The span that covers some pieces of one trial.
fn span_of(trial: [Piece]) -> Span {
  var first_row = Int.max_value(), end_row = Int.min_value()
  for piece in trial {
    first_row = min(first_row, piece.detection.time)
    end_row = max(end_row, piece.detection.time + piece.detection.width)
  }

  Span { delay: trial[0].detection.delay, first_row, count: end_row - first_row }
}

fn erase(
  edit unclaimed: History,
  plan: Plan,
  detection: Detection,
  takers: ProofOnly<List<Detection>>,
) {
  claim unclaimed.signal == old unclaimed.signal and unclaimed.first_row == old unclaimed.first_row
  claim if (old unclaimed).shows(plan, takers) { unclaimed.shows(plan, takers + [detection]) }

  spill = fringe(detection.width)
  unclaimed.erase(plan, detection.delay, detection.time - spill, detection.width + 2 * spill)
}

fn goes_first(a: Piece, b: Piece) -> Bool { a.detection.outranks(b.detection) }

// Whether a piece stands for its pulse.
fn leads(pieces: [Piece], at: Int) -> Bool {
  for other_at, other in pieces {
    has_priority = other_at < at or other.is_reported
    if has_priority and are_alongside(other.detection, pieces[at].detection) { return false }
  }

  true
}

// Whether two sweeps, with their fringes, touch at both the top and the bottom of the band.
fn are_alongside(a: Detection, b: Detection) -> Bool {
  gap = fringe(a.width) + fringe(b.width)
  at_top = b.time - a.time
  at_bottom = at_top + b.delay - a.delay
  -b.width - gap <= min(at_top, at_bottom) and max(at_top, at_bottom) <= a.width + gap
}

fn end_of_reach(detection: Detection) -> Int {
  detection.time + detection.delay + detection.width + fringe(detection.width)
}

expect label(Detection { time: 0, delay: 4, width: 8, sum: 9, variance: 1 }) == :interference
expect label(Detection { time: 0, delay: 5, width: 8, sum: 9, variance: 1 }) == :pulse
