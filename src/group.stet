// Groups detections, so that each pulse gives one candidate.
//
// A bright pulse is detected by many trials, since every sweep that crosses it picks up part of it.
// So the strongest detection takes the values along its sweep, and each of the others is summed
// again from what's left. One that was only a shadow fades, but a separate pulse that crosses it
// doesn't. Of those that remain, one that runs alongside a stronger one is part of the same pulse.
part proofs/group

import ./detect { Detection }
import ./history { History }
import ./plan { fringe, Plan }
import ./signal { end_of, is_tried, is_unrivaled, meets, runs_alongside, stands_out }
import ./sums { Span, window_sum }

// With more pieces than this, those that fade are forgotten at once.
const max_waiting = 1 << 16

pub type Label = pulse | interference

// A delay of up to half the width can't be told from none. A local burst that's narrower than the
// width fits those trials equally well, and noise picks one of them.
pub fn label(candidate: Detection) -> Label {
  claim if candidate.delay == 0 { result == :interference }
  claim if candidate.delay > candidate.width { result == :pulse }

  if 2 * candidate.delay <= candidate.width { :interference } else { :pulse }
}

// A detection that may be all or part of a pulse.
pub data Piece { detection: Detection, is_reported: Bool = false }

pub data Grouped {
  candidates: List<Detection>,  // in order of time
  held: List<Piece>,            // for the next stretch

  // The detections that had strength of their own, in the order that they took their values.
  accepted: ProofOnly<List<Detection>>,
}

// No sweep that's still to come can touch one that began before this row.
pub fn settled_before(plan: Plan, history: History) -> Int {
  history.end_row - plan.settling_rows()
}

// A sweep that has settled can't be part of the same pulse as one that ends in a later stretch.
pub proof fn settled_is_final(plan: Plan, history: History, settled: Detection, later: Detection) {
  require settled.width <= plan.max_width and settled.time < history.end_row - plan.settling_rows()
  require later.width <= plan.max_width and later.delay <= plan.longest_delay
  require later.time + later.delay + later.width > history.end_row
  claim not runs_alongside(settled, later) and not runs_alongside(later, settled)
}

pub spec fn detections_of(pieces: [Piece]) -> [Detection] { pieces.map(piece => piece.detection) }

// Whether a piece that hadn't settled before `since` is one of the signal's sweeps, and unreported.
pub spec fn is_sound(plan: Plan, history: History, piece: Piece, since: Int) -> Bool {
  piece.detection.time < since
    or (is_tried(plan, history.signal, piece.detection) and not piece.is_reported)
}

// Whether each detection from `since` on has exactly what those before it left of its sweep.
pub spec fn took_turns(plan: Plan, history: History, accepted: [Detection], since: Int) -> Bool {
  every at, sweep in accepted {
    sweep.time < since or stands_out(plan, history.signal, accepted[..at], sweep)
  }
}

// Whether a sweep may still run alongside one that begins at `row` or later.
pub spec fn reaches(plan: Plan, sweep: Detection, row: Int) -> Bool {
  row <= end_of(sweep) + fringe(sweep.width) + fringe(plan.max_width)
}

pub spec fn are_apart(candidates: [Detection]) -> Bool {
  every i, a in candidates {
    every j, b in candidates { i == j or not runs_alongside(a, b) }
  }
}

// Whether a detection is among these, and has either settled or lost nothing.
pub spec fn competes(
  plan: Plan,
  history: History,
  pieces: [Piece],
  sweep: Detection,
  since: Int,
) -> Bool {
  detections_of(pieces).has(sweep)
    and (sweep.time < since or stands_out(plan, history.signal, [], sweep))
}

pub spec fn has_reported(pieces: [Piece], sweep: Detection) -> Bool {
  pieces.has(Piece { detection: sweep, is_reported: true })
}

// Adds the newest stretch's detections to those that were held, and reports what has now settled.
pub fn regroup(plan: Plan, history: History, held: [Piece], fresh: [Detection]) -> Grouped {
  // Each stretch reports its own range of times, so nothing is reported twice.
  claim every candidate in result.candidates {
    0 < settled_before(plan, history) - candidate.time <= plan.stretch_rows
  }

  spec start = history.end_row - plan.settling_rows() - plan.stretch_rows
  spec is_shown = history.shows(plan, [])
    and (every piece in held { is_sound(plan, history, piece, start) })
    and every sweep in fresh { is_tried(plan, history.signal, sweep) }

  // Each candidate has the exact sum of what the detections before it left along its sweep.
  claim every candidate in result.candidates { result.accepted.has(candidate) }
  claim if is_shown { took_turns(plan, history, result.accepted, start) }

  // One that outranks all that it meets is reported when it settles, unless its pulse already has
  // been. It's held for as long as it matters, and nothing else is reported for its pulse.
  spec stop = start + plan.stretch_rows
  spec given = held + fresh.map(detection => Piece { detection })
  claim every sweep: Detection {
    if is_shown
        and competes(plan, history, given, sweep, start)
        and is_unrivaled(plan, result.accepted, sweep) {
      (if start <= sweep.time < stop {
        result.candidates.has(sweep)
          or any piece in held { piece.is_reported and runs_alongside(piece.detection, sweep) }
      })
        and (if reaches(plan, sweep, stop) { detections_of(result.held).has(sweep) })
        and every candidate in result.candidates {
          candidate == sweep or not runs_alongside(candidate, sweep)
        }
    }
  }

  // No pulse is reported twice.
  claim are_apart(result.candidates)
  claim every later, candidate in result.candidates {
    every earlier in 0..later { result.candidates[earlier].time <= candidate.time }
  }

  claim every piece in held {
    if is_shown and piece.is_reported {
      (every candidate in result.candidates { not runs_alongside(piece.detection, candidate) })
        and if reaches(plan, piece.detection, stop) { result.held.has(piece) }
    }
  }

  claim every candidate in result.candidates {
    if reaches(plan, candidate, stop) { has_reported(result.held, candidate) }
  }

  // Nothing is made up.
  claim every sweep in result.accepted {
    if is_shown and sweep.time < start { detections_of(held).has(sweep) or fresh.has(sweep) }
  }

  claim every piece in result.held {
    if is_shown {
      (result.accepted.has(piece.detection) or (piece.detection.time >= stop and given.has(piece)))
        and if piece.is_reported { result.candidates.has(piece.detection) or held.has(piece) }
    }
  }

  until = settled_before(plan, history)
  since = until - plan.stretch_rows
  all = held + fresh.map(detection => Piece { detection })
  var pieces = remove_shadows(plan, history, all, since)
  spec ordered = pieces
  spec accepted = detections_of(pieces)

  var candidates = List<Detection>()
  for at in 0..pieces.size {
    invariant pieces.size == ordered.size and every other, piece in pieces {
      piece.detection == ordered[other].detection
        and piece.is_reported
          == (ordered[other].is_reported or (other < at and wins(ordered, other, since, until)))
    }

    invariant every candidate in candidates {
      any other in 0..at {
        wins(ordered, other, since, until) and ordered[other].detection == candidate
      }
    }

    invariant every other in 0..at {
      if wins(ordered, other, since, until) { candidates.has(ordered[other].detection) }
    }

    invariant are_apart(candidates)

    if since <= pieces[at].detection.time < until and leads(pieces, at) {
      prove wins(ordered, at, since, until)
      pieces[at].is_reported = true
      candidates.push(pieces[at].detection)
    }
  }

  candidates.sort_by(candidate => (candidate.time, candidate.delay))
  prove are_apart(candidates)
  prove every candidate in candidates {
    any at in 0..ordered.size {
      wins(ordered, at, since, until) and ordered[at].detection == candidate
    }
  }

  prove every at in 0..ordered.size {
    if wins(ordered, at, since, until) { candidates.has(ordered[at].detection) }
  }

  prove detections_of(pieces) == accepted
  prove every sweep: Detection {
    if is_shown
        and competes(plan, history, given, sweep, start)
        and is_unrivaled(plan, accepted, sweep) {
      accepted.has(sweep)
        and (if start <= sweep.time < stop {
          candidates.has(sweep)
            or any piece in held { piece.is_reported and runs_alongside(piece.detection, sweep) }
        })
        and every candidate in candidates {
          candidate == sweep or not runs_alongside(candidate, sweep)
        }
    }
  } by {
    unrivaled_leads(plan, ordered, sweep, since, until)
  }

  Grouped {
    candidates,
    held: still_needed(plan, all, pieces, until),
    accepted: proof_only(accepted),
  }
}

// A piece that faded gets another chance until it settles, since what took its values may prove to
// be the shadow of a sweep that's still arriving. A settled one stays while it can touch others.
fn still_needed(plan: Plan, all: [Piece], kept: [Piece], until: Int) -> List<Piece> {
  claim every piece in result {
    kept.has(piece) or (all.has(piece) and piece.detection.time >= until)
  }

  claim every piece in kept {
    if piece.detection.time < until and reaches(plan, piece.detection, until) { result.has(piece) }
  }

  claim every sweep in detections_of(kept) {
    if sweep.time >= until and detections_of(all).has(sweep) { detections_of(result).has(sweep) }
  }

  waiting = if all.size <= max_waiting { all } else { kept }
  settled = kept.filter(piece => {
    piece.detection.time < until <= end_of_reach(piece.detection) + fringe(plan.max_width)
  })

  settled + waiting.filter(piece => piece.detection.time >= until)
}

// Returns the pieces that have strength of their own, in the order that they took their values.
fn remove_shadows(
  plan: Plan,
  history: History,
  take pieces: List<Piece>,
  since: Int,
) -> List<Piece> {
  spec is_shown = history.shows(plan, [])
    and since >= history.first_row
    and every piece in old pieces { is_sound(plan, history, piece, since) }
  claim if is_shown { took_turns(plan, history, detections_of(result), since) }
  claim if is_shown {
    every piece in result { comes_from(plan, history, piece, old pieces, since) }
  }

  claim every piece in old pieces {
    if piece.detection.time < since { result.has(piece) }
  }

  // The first to meet a detection is that detection itself, or one that's at least as strong.
  claim every sweep: Detection {
    if is_shown and competes(plan, history, old pieces, sweep, since) {
      had_its_turn(plan, detections_of(result), sweep)
    }
  }

  if pieces.is_empty() { return [] }  // This saves a copy of the history.

  spec given = pieces
  proof pieces_are_ordered(given)
  var unclaimed = history, queue = Heap.of(pieces, goes_first), kept = List<Piece>()
  var misses = 0, patience = plan.delays.size
  loop {
    invariant unclaimed.signal == history.signal and unclaimed.first_row == history.first_row
    invariant is_heap(queue.items(), goes_first)
    invariant if is_shown { unclaimed.shows(plan, detections_of(kept)) }
    invariant if is_shown {
      every piece in queue.items() { comes_from(plan, history, piece, given, since) }
    }

    invariant if is_shown {
      every piece in kept { comes_from(plan, history, piece, given, since) }
    }

    invariant if is_shown { took_turns(plan, history, detections_of(kept), since) }
    invariant every piece in given {
      if piece.detection.time < since { kept.has(piece) or queue.items().has(piece) }
    }

    invariant if is_shown {
      are_in_line(plan, history, given, queue.items(), detections_of(kept), since)
    }

    spec takers = detections_of(kept)
    spec waiting = queue.items()
    next = take_first(edit queue) else break
    prove if is_shown { stay_whole(plan, history, unclaimed, given, takers, since) } by {
      unmet_stay_whole(plan, history, unclaimed, given, takers, since)
    }

    if survivors(plan, unclaimed, [next], since).first() is some(piece) {
      prove if is_shown { comes_from(plan, history, piece, given, since) }
      prove if next.detection.time < since or is_left_of(plan, unclaimed, next, next) {
        piece == next
      }

      // One that has lost some of its sum may no longer be the strongest.
      if is_outranked(piece, queue) {
        put_back(edit queue, piece)
      } else {
        prove if is_shown and piece.detection.time >= since {
          stands_out(plan, history.signal, takers, piece.detection)
        } by {
          sums.window_is_the_signals(plan, unclaimed, takers, piece.detection)
        }

        prove if is_shown {
          are_in_line(plan, history, given, queue.items(), takers + [piece.detection], since)
        } by {
          prove every sweep: Detection {
            if competes(plan, history, given, sweep, since) {
              is_in_line(plan, queue.items(), takers + [piece.detection], sweep)
            }
          } by {
            takes_its_turn(plan, takers, piece.detection, sweep)
          }
        }

        erase(edit unclaimed, plan, piece.detection, proof_only(takers))
        kept.push(piece)
        prove detections_of(kept) == takers + [piece.detection]
        continue
      }
    }

    prove if is_shown {
      are_in_line(plan, history, given, queue.items(), takers, since)
    }

    // Heavy interference casts so many shadows that it's far quicker to sum them all together.
    misses += 1
    if misses == patience {
      left = survivors(plan, unclaimed, queue.unordered(), since)
      prove if is_shown { are_in_line(plan, history, given, left, takers, since) }
      prove if is_shown {
        every piece in left { comes_from(plan, history, piece, given, since) }
      }

      proof pieces_are_ordered(left)
      queue = Heap.of(left, goes_first)
      patience *= 4
    }
  }

  kept
}

fn take_first(edit queue: Heap<Piece>) -> Piece? {
  proved require is_heap(queue.items(), goes_first)
  claim is_heap(queue.items(), goes_first)
  claim if result is none { (old queue).items() == [] }
  claim every piece: Piece {
    (old queue).items().has(piece) == (result == piece or queue.items().has(piece))
  }

  proof pieces_are_ordered(queue.items())
  queue.pop(goes_first)
}

fn put_back(edit queue: Heap<Piece>, piece: Piece) {
  proved require is_heap(queue.items(), goes_first)
  claim is_heap(queue.items(), goes_first)
  claim every other: Piece {
    queue.items().has(other) == (other == piece or (old queue).items().has(other))
  }

  proof pieces_are_ordered(queue.items() + [piece])
  queue.push(piece, goes_first)
}

fn is_outranked(piece: Piece, queue: Heap<Piece>) -> Bool {
  proved require is_heap(queue.items(), goes_first)
  claim result == queue.items().any(rival => goes_first(rival, piece))

  queue.peek() is some(rival) and goes_first(rival, piece)
}

// Sums the pieces again, and returns those that are still strong enough. Those from before `since`
// have settled, and stay as they are.
fn survivors(plan: Plan, unclaimed: History, pieces: [Piece], since: Int) -> List<Piece> {
  claim every left in result {
    if left.detection.time < since {
      pieces.has(left)
    } else {
      any piece in pieces { is_left_of(plan, unclaimed, left, piece) }
    }
  }

  claim every piece in pieces {
    if piece.detection.time < since or is_left_of(plan, unclaimed, piece, piece) {
      result.has(piece)
    }
  }

  settled = pieces.filter(piece => piece.detection.time < since)
  open = pieces.filter(piece => piece.detection.time >= since)
  by_delay = open.sorted_by(piece => piece.detection.delay)
  by_trial = by_delay.chunks_by(piece => piece.detection.delay)
  batches = sums.in_batches(by_trial)
  prove every trials in batches {
    every trial in trials {
      is_one_trial(trial) and every piece in trial { by_delay.has(piece) }
    }
  }

  prove every piece in by_delay {
    any trial in by_trial { trial.has(piece) }
  }

  strong = batches.flat_map(trials => summed_again(plan, unclaimed, trials))
  prove every left in strong {
    any trials in batches { summed_again(plan, unclaimed, trials).has(left) }
  }

  prove every left in strong {
    any piece in by_delay { is_left_of(plan, unclaimed, left, piece) }
  }

  prove every trials in batches {
    every left in summed_again(plan, unclaimed, trials) { strong.has(left) }
  }

  prove every trials in batches {
    every trial in trials { has_the_whole(strong, plan, unclaimed, trial) }
  }

  prove has_the_whole(strong, plan, unclaimed, by_delay)
  settled + strong
}

fn summed_again(plan: Plan, unclaimed: History, trials: [[Piece]]) -> List<Piece> {
  spec are_trials = every trial in trials { is_one_trial(trial) }
  claim if are_trials {
    every left in result { is_left_in(plan, unclaimed, left, trials) }
  }

  claim if are_trials {
    every trial in trials { has_the_whole(result, plan, unclaimed, trial) }
  }

  spans = trials.map(trial => span_of(trial))
  var kept = List<Piece>()
  for at, totals in sums.along(plan, unclaimed, spans) {
    for done, piece in trials[at] {
      invariant if are_trials {
        every left in kept { is_left_in(plan, unclaimed, left, trials) }
      }

      invariant if are_trials {
        every trial in trials[..at] { has_the_whole(kept, plan, unclaimed, trial) }
      }

      invariant if are_trials { has_the_whole(kept, plan, unclaimed, trials[at][..done]) }

      first = piece.detection.time - spans[at].first_row
      sum = totals[first..first + piece.detection.width].sum(total => Int(total))
      prove if are_trials { sum == window_sum(plan, unclaimed, piece.detection) } by {
        sums.window_of_sums(plan, unclaimed, spans[at], totals, piece.detection)
      }

      detection = Detection { ..piece.detection, sum }
      if detection.strength() >= plan.threshold { kept.push(Piece { ..piece, detection }) }
    }
  }

  kept
}

// The span that covers some pieces of one trial.
fn span_of(trial: [Piece]) -> Span {
  var first_row = Int.max_value(), end_row = Int.min_value()
  for piece in trial {
    first_row = min(first_row, piece.detection.time)
    end_row = max(end_row, piece.detection.time + piece.detection.width)
  }

  Span { delay: trial[0].detection.delay, first_row, count: end_row - first_row }
}

fn erase(
  edit unclaimed: History,
  plan: Plan,
  detection: Detection,
  takers: ProofOnly<List<Detection>>,
) {
  claim unclaimed.signal == old unclaimed.signal and unclaimed.first_row == old unclaimed.first_row
  claim if (old unclaimed).shows(plan, takers) { unclaimed.shows(plan, takers + [detection]) }

  spill = fringe(detection.width)
  unclaimed.erase(plan, detection.delay, detection.time - spill, detection.width + 2 * spill)
}

fn goes_first(a: Piece, b: Piece) -> Bool { a.detection.outranks(b.detection) }

// Whether a piece stands for its pulse.
fn leads(pieces: [Piece], at: Int) -> Bool {
  require 0 <= at < pieces.size
  claim result == is_leader(pieces, at)

  for other_at, other in pieces {
    has_priority = other_at < at or other.is_reported
    if has_priority and are_alongside(other.detection, pieces[at].detection) { return false }
  }

  true
}

// Whether two sweeps, with their fringes, touch at both the top and the bottom of the band.
fn are_alongside(a: Detection, b: Detection) -> Bool {
  claim result == runs_alongside(a, b)

  gap = fringe(a.width) + fringe(b.width)
  at_top = b.time - a.time
  at_bottom = at_top + b.delay - a.delay
  -b.width - gap <= min(at_top, at_bottom) and max(at_top, at_bottom) <= a.width + gap
}

fn end_of_reach(detection: Detection) -> Int {
  detection.time + detection.delay + detection.width + fringe(detection.width)
}

expect label(Detection { time: 0, delay: 4, width: 8, sum: 9, variance: 1 }) == :interference
expect label(Detection { time: 0, delay: 5, width: 8, sum: 9, variance: 1 }) == :pulse
