// Groups detections, so that each pulse gives one candidate.
//
// A bright pulse is detected by many trials, since every sweep that crosses it picks up part of it.
// So the strongest detection takes the values along its sweep, and each of the others is summed
// again from what's left. One that was only a shadow fades, but a separate pulse that crosses it
// doesn't. Of those that remain, one that runs alongside a stronger one is part of the same pulse.
part shadows, trains, undelayed, proofs/group

import ./detect { Detection }
import ./history { History }
import ./plan { BurstWidth, fringe, Plan }
import ./series { Rows, Series }
import ./signal {
  borders, end_of, is_tried, is_unrivaled, meets, runs_alongside, stands_out, Train,
}
import ./sums { Span, window_sum }

// If more pieces than this haven't settled, those that have faded are forgotten.
const max_waiting = 1 << 18

pub type Label = pulse | interference

// A delay of up to half the width can't be told from none. A local burst that's narrower than the
// width fits those trials equally well, and noise picks one of them.
pub fn label(candidate: Detection) -> Label {
  claim if candidate.delay == 0 { result == :interference }
  claim if candidate.delay > candidate.width { result == :pulse }

  if 2 * candidate.delay <= candidate.width { :interference } else { :pulse }
}

// How many rows a detection takes on each side of its own. Interference was measured by its own
// rows, so it needs just one more, unless it's slanted. Its tails are pieces of their own.
fn margin(taker: Detection) -> Size {
  match label(taker) {
    :pulse => fringe(taker.width)
    :interference => taker.delay + taker.slope_rows + 1
  }
}

// Whether a pulse is a burst of its own however near it is to stronger interference. One with much
// the same delay would only be its tail.
fn stands_apart(pulse: Detection, other: Detection) -> Bool {
  label(pulse) == :pulse
    and label(other) == :interference
    and pulse.delay > 2 * other.delay
    and other.outranks(pulse)
}

// A detection that may be all or part of a pulse.
pub data Piece { detection: Detection, is_reported: Bool = false }

pub data Grouped {
  candidates: List<Detection>,    // in order of time
  held: List<Piece>,              // for the next stretch
  interference: List<Detection>,  // what took values, whether or not it has settled
  forgotten: Int,                 // how many faded pieces there was no room to hold

  // The detections that had strength of their own, in the order that they took their values.
  accepted: ProofOnly<List<Detection>>,
  trains: ProofOnly<List<Train>>,  // those that let a pulse go first
}

// No sweep that's still to come can touch one that began before this row.
pub fn settled_before(plan: Plan, history: History) -> Int {
  history.end_row - plan.settling_rows()
}

// A sweep that has settled can't be part of the same pulse as one that ends in a later stretch. No
// proof calls this. It checks `Plan.settling_rows` on its own, so that a change that makes that too
// short is refused here, where the reason is plain.
pub proof fn settled_is_final(plan: Plan, history: History, settled: Detection, later: Detection) {
  require settled.time < history.end_row - plan.settling_rows()
  require later.width <= plan.max_width and later.delay <= plan.longest_delay
  require later.time + later.delay + later.width > history.end_row
  claim not runs_alongside(plan, settled, later) and not runs_alongside(plan, later, settled)
}

// Adds the newest stretch's detections to those that were held, and reports what has now settled.
pub fn regroup(plan: Plan, history: History, held: [Piece], fresh: [Detection]) -> Grouped {
  // Each stretch reports its own range of times, so nothing is reported twice.
  claim every candidate in result.candidates {
    0 < settled_before(plan, history) - candidate.time <= plan.stretch_rows
  }

  spec start = history.end_row - plan.settling_rows() - plan.stretch_rows
  spec is_shown = history.shows(plan, [])
    and (every piece in held { is_sound(plan, history, piece, start) })
    and every sweep in fresh { is_tried(plan, history.signal, sweep) }

  // Each candidate has the exact sum of what the detections before it left along its sweep.
  claim every candidate in result.candidates { result.accepted.has(candidate) }
  claim if is_shown { took_turns(plan, history, result.accepted, start) }

  // One that outranks all that it meets is reported when it settles, unless its pulse already has
  // been. It's held for as long as it matters, and nothing else is reported for its pulse.
  spec stop = start + plan.stretch_rows
  spec given = held + fresh.map(detection => Piece { detection })
  claim every sweep: Detection {
    if is_shown
        and competes(plan, history, given, sweep, start)
        and is_unrivaled(plan, result.trains, result.accepted, sweep) {
      is_reported_alone(plan, result.candidates, held, sweep, start <= sweep.time < stop)
        and if reaches(plan, sweep, stop) { detections_of(result.held).has(sweep) }
    }
  }

  claim if is_shown {
    are_trains(plan, result.trains, history, given, result.accepted, start)
  }

  // Any other is held until it settles too, unless some were forgotten.
  claim every piece in given {
    if piece.detection.time >= stop { result.held.has(piece) or result.forgotten > 0 }
  }

  // Candidates come in order, and no pulse is reported twice.
  claim are_apart(plan, result.candidates)
  claim every later, candidate in result.candidates {
    every earlier in 0..later { result.candidates[earlier].time <= candidate.time }
  }

  claim every piece in held {
    if is_shown and piece.is_reported {
      (every candidate in result.candidates {
        not runs_alongside(plan, piece.detection, candidate)
      }) and if reaches(plan, piece.detection, stop) { result.held.has(piece) }
    }
  }

  claim every candidate in result.candidates {
    if reaches(plan, candidate, stop) { has_reported(result.held, candidate) }
  }

  // Nothing is made up.
  claim every sweep in result.accepted {
    if is_shown and sweep.time < start { detections_of(held).has(sweep) or fresh.has(sweep) }
  }

  claim every piece in result.held {
    if is_shown {
      (result.accepted.has(piece.detection) or (piece.detection.time >= stop and given.has(piece)))
        and if piece.is_reported { result.candidates.has(piece.detection) or held.has(piece) }
    }
  }

  until = settled_before(plan, history)
  since = until - plan.stretch_rows
  all = held + fresh.map(detection => Piece { detection })
  turns = remove_shadows(plan, history, all, since)
  trains = turns.trains
  var pieces = turns.kept
  spec ordered = pieces
  spec accepted = detections_of(pieces)

  var candidates = List<Detection>()
  for at in 0..pieces.size {
    invariant pieces.size == ordered.size and every other, piece in pieces {
      piece.detection == ordered[other].detection
        and piece.is_reported
          == (ordered[other].is_reported
            or (other < at and wins(plan, ordered, other, since, until)))
    }

    invariant every candidate in candidates {
      any other in 0..at {
        wins(plan, ordered, other, since, until) and ordered[other].detection == candidate
      }
    }

    invariant every other in 0..at {
      if wins(plan, ordered, other, since, until) { candidates.has(ordered[other].detection) }
    }

    invariant are_apart(plan, candidates)

    if since <= pieces[at].detection.time < until and leads(plan, pieces, at, since, until) {
      pieces[at].is_reported = true
      candidates.push(pieces[at].detection)
    }
  }

  candidates.sort_by(candidate => (candidate.time, candidate.delay))
  prove every sweep: Detection {
    if is_shown
        and competes(plan, history, given, sweep, start)
        and is_unrivaled(plan, trains, accepted, sweep) {
      accepted.has(sweep)
        and is_reported_alone(plan, candidates, held, sweep, start <= sweep.time < stop)
    }
  } by {
    unrivaled_leads(plan, trains, ordered, sweep, since, until)
  }

  forgotten = count_forgotten(all, pieces, until)
  Grouped {
    candidates,
    held: still_needed(
      plan,
      if forgotten > 0 { pieces } else { all + heirs(plan, pieces, until) },
      pieces,
      until,
    ),
    interference: sure_interference(pieces),
    forgotten,
    accepted: proof_only(accepted),
    trains,
  }
}

fn count_forgotten(all: [Piece], kept: [Piece], until: Int) -> Int {
  waiting = all.count(piece => piece.detection.time >= until)
  if waiting <= max_waiting { return 0 }
  waiting - kept.count(piece => piece.detection.time >= until)
}

// The unsettled pieces that a settled one may have given way to. If they're fitted interference,
// the next stretch might not find them again, and then nothing would be sent for either.
fn heirs(plan: Plan, kept: [Piece], until: Int) -> List<Piece> {
  claim every piece in result { kept.has(piece) }

  passed_over = kept.filter(piece => piece.detection.time < until and not piece.is_reported)
  kept.filter(piece => {
    piece.detection.time >= until
      and piece.detection.delay == 0
      and passed_over.any(other => are_alongside(plan, other.detection, piece.detection))
  })
}

// A piece that faded gets another chance until it settles, since what took its values may prove to
// be the shadow of a sweep that's still arriving. A settled one stays while it can touch others.
fn still_needed(plan: Plan, waiting: [Piece], kept: [Piece], until: Int) -> List<Piece> {
  claim every piece in result {
    kept.has(piece) or (waiting.has(piece) and piece.detection.time >= until)
  }

  claim every piece in kept {
    if piece.detection.time < until and reaches(plan, piece.detection, until) { result.has(piece) }
  }

  claim every piece in waiting {
    if piece.detection.time >= until { result.has(piece) }
  }

  settled = kept.filter(piece => {
    piece.detection.time < until <= end_of_reach(piece.detection) + fringe(plan.max_width)
  })

  settled + waiting.filter(piece => piece.detection.time >= until)
}

// Whether a piece stands for its pulse. Fitted interference can take its turn after a weaker piece,
// and before it in the next stretch. So it only gives way to a weaker one that settles with it, or
// each could give way to the other.
fn leads(plan: Plan, pieces: [Piece], at: Int, since: Int, until: Int) -> Bool {
  require 0 <= at < pieces.size
  claim result == is_leader(plan, pieces, at, since, until)

  for other_at, other in pieces {
    if not are_alongside(plan, other.detection, pieces[at].detection) { continue }
    is_rival = since <= other.detection.time < until or not goes_first(pieces[at], other)
    has_priority = (other_at < at and is_rival) or other.is_reported
    if has_priority { return false }
  }

  true
}

// Whether two sweeps are one burst. Only the start of wide interference counts, since its end can
// touch sweeps that arrive after it has settled.
fn are_alongside(plan: Plan, a: Detection, b: Detection) -> Bool {
  claim result == runs_alongside(plan, a, b)

  not (stands_apart(a, b) or stands_apart(b, a)) and are_close(a, b, plan.max_width)
}

// Whether the first `rows` of two sweeps, with their fringes, touch at both ends of the band.
fn are_close(a: Detection, b: Detection, rows: BurstWidth) -> Bool {
  (a_width, b_width) = (min(a.width, rows), min(b.width, rows))
  gap = fringe(a_width) + fringe(b_width)
  at_top = b.time - a.time
  at_bottom = at_top + b.delay - a.delay
  -b_width - gap <= min(at_top, at_bottom) and max(at_top, at_bottom) <= a_width + gap
}

fn end_of_reach(detection: Detection) -> Int {
  detection.time + detection.delay + detection.width + fringe(detection.width)
}

// The rest are terms for the claims of `regroup`.

pub spec fn detections_of(pieces: [Piece]) -> [Detection] { pieces.map(piece => piece.detection) }

// Whether a piece that hadn't settled before `since` is one of the signal's sweeps, and unreported.
pub spec fn is_sound(plan: Plan, history: History, piece: Piece, since: Int) -> Bool {
  piece.detection.time < since
    or (is_tried(plan, history.signal, piece.detection) and not piece.is_reported)
}

// Whether each detection from `since` on has exactly what those before it left of its sweep.
pub spec fn took_turns(plan: Plan, history: History, accepted: [Detection], since: Int) -> Bool {
  every at, sweep in accepted {
    sweep.time < since or stands_out(plan, history.signal, accepted[..at], sweep)
  }
}

// Whether each is a train, and none of its sweeps is made up.
pub spec fn are_trains(
  plan: Plan,
  trains: [Train],
  history: History,
  given: [Piece],
  accepted: [Detection],
  since: Int,
) -> Bool {
  opaque

  every train in trains {
    signal.is_train(plan, train)
      and was_left(plan, history, given, accepted, train.wide, since)
      and every pulse in train.pulses { was_left(plan, history, given, accepted, pulse, since) }
  }
}

// Whether a sweep had settled, or has just what was left of it at some turn.
pub spec fn was_left(
  plan: Plan,
  history: History,
  given: [Piece],
  accepted: [Detection],
  sweep: Detection,
  since: Int,
) -> Bool {
  opaque

  if sweep.time < since { return detections_of(given).has(sweep) }
  any turn in 0..accepted.size + 1 { stands_out(plan, history.signal, accepted[..turn], sweep) }
}

// Whether a sweep may still run alongside one that begins at `row` or later.
pub spec fn reaches(plan: Plan, sweep: Detection, row: Int) -> Bool {
  row <= end_of(sweep) + fringe(sweep.width) + fringe(plan.max_width)
}

pub spec fn are_apart(plan: Plan, candidates: [Detection]) -> Bool {
  every i, a in candidates {
    every j, b in candidates { i == j or not runs_alongside(plan, a, b) }
  }
}

// Whether a detection is among these, and has either settled or lost nothing.
pub spec fn competes(
  plan: Plan,
  history: History,
  pieces: [Piece],
  sweep: Detection,
  since: Int,
) -> Bool {
  detections_of(pieces).has(sweep)
    and (sweep.time < since or stands_out(plan, history.signal, [], sweep))
}

// Whether no other candidate runs alongside a sweep, and if it's due, its pulse has been reported.
pub spec fn is_reported_alone(
  plan: Plan,
  candidates: [Detection],
  held: [Piece],
  sweep: Detection,
  is_due: Bool,
) -> Bool {
  (every candidate in candidates {
    candidate == sweep or not runs_alongside(plan, candidate, sweep)
  })
    and if is_due {
      candidates.has(sweep) or any piece in held {
        piece.is_reported and runs_alongside(plan, piece.detection, sweep)
      }
    }
}

pub spec fn has_reported(pieces: [Piece], sweep: Detection) -> Bool {
  pieces.has(Piece { detection: sweep, is_reported: true })
}

expect label(Detection { time: 0, delay: 4, width: 8, sum: 9, variance: 1 }) == :interference
expect label(Detection { time: 0, delay: 5, width: 8, sum: 9, variance: 1 }) == :pulse
