// Groups detections, so that each pulse gives one candidate.
//
// A bright pulse is detected by many trials, since every sweep that crosses it picks up part of it.
// So the strongest detection takes the values along its sweep, and each of the others is summed
// again from what's left. One that was only a shadow fades, but a separate pulse that crosses it
// doesn't. Of those that remain, one that runs alongside a stronger one is part of the same pulse.
import ./detect { Detection }
import ./history { History, Track }
import ./plan { fringe, Plan }

pub type Label = pulse | interference

pub fn label(candidate: Detection) -> Label {
  if candidate.delay == 0 { :interference } else { :pulse }
}

// A detection that had strength of its own, the last time that it was summed.
pub data Piece { detection: Detection, is_reported: Bool = false }

pub data Grouped {
  candidates: List<Detection>,  // in order of time
  held: List<Piece>,            // for the next stretch
}

// No sweep that's still to come can touch one that began before this row.
pub fn settled_before(plan: Plan, history: History) -> Int {
  history.end_row - plan.settling_rows()
}

// Adds the newest stretch's detections to those that were held, and reports what has now settled.
pub fn regroup(plan: Plan, history: History, held: [Piece], fresh: [Detection]) -> Grouped {
  until = settled_before(plan, history)
  since = until - plan.stretch_rows
  var pieces =
    remove_shadows(plan, history, held + fresh.map(detection => Piece { detection }), since)

  var candidates = List<Detection>()
  for at in 0..pieces.size {
    if since <= pieces[at].detection.time < until and leads(pieces, at) {
      pieces[at].is_reported = true
      candidates.push(pieces[at].detection)
    }
  }

  candidates.sort_by(candidate => (candidate.time, candidate.delay))
  pieces.retain(piece => end_of_reach(piece.detection) + fringe(plan.max_width) >= until)
  Grouped { candidates, held: pieces }
}

// Returns the pieces that have strength of their own, in the order that they took their values.
// Those from before `since` have settled, so they take their values without being summed again.
fn remove_shadows(
  plan: Plan,
  history: History,
  take pieces: List<Piece>,
  since: Int,
) -> List<Piece> {
  if pieces.is_empty() { return [] }  // This saves a copy of the history.

  var unclaimed = Unclaimed { tracks: history.tracks, first_row: history.first_row }
  var queue = Heap.of(pieces, goes_first), kept = List<Piece>()
  while queue.pop(goes_first) is some(next) {
    var piece = next
    if piece.detection.time >= since {
      piece.detection.sum = unclaimed.sum(plan, piece.detection)
      if piece.detection.strength() < plan.threshold { continue }

      // One that has lost some of its sum may no longer be the strongest.
      if queue.peek() is some(rival) and goes_first(rival, piece) {
        queue.push(piece, goes_first)
        continue
      }
    }

    unclaimed.erase(plan, piece.detection)
    kept.push(piece)
  }

  kept
}

fn goes_first(a: Piece, b: Piece) -> Bool { a.detection.outranks(b.detection) }

// Whether a piece stands for its pulse.
fn leads(pieces: [Piece], at: Int) -> Bool {
  for other_at, other in pieces {
    has_priority = other_at < at or other.is_reported
    if has_priority and are_alongside(other.detection, pieces[at].detection) { return false }
  }

  true
}

// Whether two sweeps, with their fringes, touch at both the top and the bottom of the band.
fn are_alongside(a: Detection, b: Detection) -> Bool {
  gap = fringe(a.width) + fringe(b.width)
  at_top = b.time - a.time
  at_bottom = at_top + b.delay - a.delay
  -b.width - gap <= min(at_top, at_bottom) and max(at_top, at_bottom) <= a.width + gap
}

fn end_of_reach(detection: Detection) -> Int {
  detection.time + detection.delay + detection.width + fringe(detection.width)
}

// The history, with zeros where a piece has taken the values.
type Unclaimed { tracks: List<Track>, first_row: Int }

fn Unclaimed.sum(self, plan: Plan, detection: Detection) -> Int {
  var sum = 0
  for channel, track in @tracks {
    first = detection.time + plan.shift(detection.delay, channel) - @first_row
    for value in track.values[first..first + detection.width] { sum += value }
  }

  sum
}

fn Unclaimed.erase(edit self, plan: Plan, detection: Detection) {
  spill = fringe(detection.width)
  for channel, edit track in @tracks {
    first = detection.time + plan.shift(detection.delay, channel) - @first_row

    // A fringe can reach past the newest row, and a settled sweep can begin before the oldest.
    low = (first - spill).clamp(0, track.values.size)
    high = (first + detection.width + spill).clamp(0, track.values.size)
    track.values[low..high].fill(0)
  }
}
