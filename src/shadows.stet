// Lets the pieces take their values in turn, strongest first, so that mere shadows fade.
part of group

data Turns {
  kept: List<Piece>,  // those with strength of their own, in the order that they took their values
  trains: ProofOnly<List<Train>>,  // those that let a pulse go first
}

fn remove_shadows(plan: Plan, history: History, take pieces: List<Piece>, since: Int) -> Turns {
  spec is_shown = history.shows(plan, [])
    and since >= history.first_row
    and every piece in old pieces { is_sound(plan, history, piece, since) }
  claim if is_shown { took_turns(plan, history, detections_of(result.kept), since) }
  claim if is_shown {
    every piece in result.kept { comes_from(plan, history, piece, old pieces, since) }
  }

  claim every piece in old pieces {
    if piece.detection.time < since { result.kept.has(piece) }
  }

  // The first to meet a detection is that detection itself, one that's at least as strong, or a
  // sharper pulse of a train.
  claim if is_shown {
    are_trains(plan, result.trains, history, old pieces, detections_of(result.kept), since)
  }

  claim every sweep: Detection {
    if is_shown and competes(plan, history, old pieces, sweep, since) {
      had_its_turn(plan, result.trains, detections_of(result.kept), sweep)
    }
  }

  var trains: ProofOnly<List<Train>> = proof_only([])
  if pieces.is_empty() { return Turns { kept: [], trains } }  // This saves a copy of the history.

  spec given = pieces
  proof pieces_are_ordered(given)
  var unclaimed = history, queue = Heap.of(pieces, goes_first), kept = List<Piece>()
  var misses = 0, patience = plan.delays.size
  loop {
    // The prover can find some of these for itself. They're kept since they say what the loop does.
    invariant unclaimed.signal == history.signal and unclaimed.first_row == history.first_row
    invariant is_heap(queue.items(), goes_first)
    invariant if is_shown { unclaimed.shows(plan, detections_of(kept)) }
    invariant if is_shown {
      every piece in queue.items() { comes_from(plan, history, piece, given, since) }
    }

    invariant if is_shown {
      every piece in kept { comes_from(plan, history, piece, given, since) }
    }

    invariant if is_shown { took_turns(plan, history, detections_of(kept), since) }
    invariant if is_shown {
      are_trains(plan, trains, history, given, detections_of(kept), since)
    }

    invariant every piece in given {
      if piece.detection.time < since { kept.has(piece) or queue.items().has(piece) }
    }

    invariant if is_shown {
      are_in_line(plan, trains, history, given, queue.items(), detections_of(kept), since)
    }

    spec takers = detections_of(kept)
    spec waiting = queue.items()
    next = take_first(edit queue) else break
    prove if is_shown { stay_whole(plan, history, unclaimed, given, takers, since) } by {
      unmet_stay_whole(plan, history, unclaimed, given, takers, since)
    }

    // Only a piece that an earlier one has met can fade.
    prove if is_shown
        and competes(plan, history, given, next.detection, since)
        and is_unmet(plan, takers, next.detection) {
      next.detection.time < since or is_left_of(plan, unclaimed, next, next)
    }

    if survivors(plan, unclaimed, [next], since).first() is some(piece) {
      prove if is_shown { comes_from(plan, history, piece, given, since) }
      prove if next.detection.time < since or is_left_of(plan, unclaimed, next, next) {
        piece == next
      }

      // One that has lost some of its sum may no longer be the strongest.
      if is_outranked(piece, queue) {
        put_back(edit queue, piece)
      } else if pulse_within(plan, history, unclaimed, piece.detection, queue.unordered(), since)
          is some(Forerunner { pulse, train }) {
        // The pulse goes first, and the piece waits for whatever is left.
        spec others = queue.items()
        put_back(edit queue, piece)
        take_out(edit queue, pulse)
        prove if is_shown { comes_from(plan, history, pulse, given, since) } by {
          survivor_comes_from(plan, history, unclaimed, pulse, others, given, since)
        }

        prove if is_shown and pulse.detection.time >= since {
          stands_out(plan, history.signal, takers, pulse.detection)
        } by {
          sums.window_is_the_signals(plan, unclaimed, takers, pulse.detection)
        }

        prove if is_shown {
          are_in_line(
            plan,
            trains + [train],
            history,
            given,
            queue.items(),
            takers + [pulse.detection],
            since,
          )
        } by {
          line_stays(plan, trains, history, given, waiting, others + [piece], takers, since)
          line_is_passed(
            plan,
            trains,
            history,
            unclaimed,
            given,
            others + [piece],
            queue.items(),
            takers,
            since,
            pulse,
            train,
          )
        }

        prove if is_shown {
          are_trains(plan, trains + [train], history, given, takers + [pulse.detection], since)
        } by {
          survivor_was_left(plan, history, unclaimed, piece.detection, [next], given, takers, since)
          train_is_added(plan, trains, history, unclaimed, others, given, takers, since, train)
          trains_stay(plan, trains + [train], history, given, takers, pulse.detection, since)
        }

        trains = proof_only(trains + [train])
        erase(edit unclaimed, plan, pulse.detection)
        kept.push(pulse)
        prove detections_of(kept) == takers + [pulse.detection]
        continue
      } else if undelayed(plan, history, unclaimed, piece.detection, since) is some(found)
          and (found.contains(piece.detection) or found.is_tail(piece.detection, kept)) {
        // A part takes its turn after the whole, but a tail would come first again.
        if found.contains(piece.detection) { put_back(edit queue, piece) }
        put_back(edit queue, Piece { detection: found.burst })
      } else {
        // Its sum in what's unclaimed is just what the takers have left of the signal.
        prove if is_shown and piece.detection.time >= since {
          stands_out(plan, history.signal, takers, piece.detection)
        } by {
          sums.window_is_the_signals(plan, unclaimed, takers, piece.detection)
        }

        prove if is_shown {
          are_in_line(
            plan,
            trains,
            history,
            given,
            queue.items(),
            takers + [piece.detection],
            since,
          )
        } by {
          line_moves_on(
            plan,
            trains,
            history,
            given,
            waiting,
            queue.items(),
            takers,
            since,
            next,
            piece,
          )
        }

        prove if is_shown {
          are_trains(plan, trains, history, given, takers + [piece.detection], since)
        } by {
          trains_stay(plan, trains, history, given, takers, piece.detection, since)
        }

        erase(edit unclaimed, plan, piece.detection)
        kept.push(piece)
        prove detections_of(kept) == takers + [piece.detection]
        continue
      }
    }

    prove if is_shown {
      are_in_line(plan, trains, history, given, queue.items(), takers, since)
    } by {
      line_stays(plan, trains, history, given, waiting, queue.items(), takers, since)
    }

    // Heavy interference casts so many shadows that it's far quicker to sum them all together.
    misses += 1
    if misses == patience {
      left = survivors(plan, unclaimed, queue.unordered(), since)
      prove if is_shown {
        are_in_line(plan, trains, history, given, left, takers, since)
      }

      prove if is_shown {
        every piece in left { comes_from(plan, history, piece, given, since) }
      }

      queue = Heap.of(left, goes_first)
      patience *= 4
    }
  }

  Turns { kept, trains }
}

// These four say what the heap does in terms of which pieces it has.
fn take_first(edit queue: Heap<Piece>) -> Piece? {
  proved require is_heap(queue.items(), goes_first)
  claim is_heap(queue.items(), goes_first)
  claim if result is none { (old queue).items() == [] }
  claim every piece: Piece {
    (old queue).items().has(piece) == (result == piece or queue.items().has(piece))
  }

  proof pieces_are_ordered(queue.items())
  queue.pop(goes_first)
}

fn put_back(edit queue: Heap<Piece>, piece: Piece) {
  proved require is_heap(queue.items(), goes_first)
  claim is_heap(queue.items(), goes_first)
  claim every other: Piece {
    queue.items().has(other) == (other == piece or (old queue).items().has(other))
  }

  proof pieces_are_ordered(queue.items() + [piece])
  queue.push(piece, goes_first)
}

fn take_out(edit queue: Heap<Piece>, piece: Piece) {
  claim is_heap(queue.items(), goes_first)
  claim every other: Piece {
    queue.items().has(other) == (other != piece and (old queue).items().has(other))
  }

  rest = queue.unordered().filter(other => other != piece)
  queue = Heap.of(rest, goes_first)
}

fn is_outranked(piece: Piece, queue: Heap<Piece>) -> Bool {
  proved require is_heap(queue.items(), goes_first)
  claim result == queue.items().any(rival => goes_first(rival, piece))

  queue.peek() is some(rival) and goes_first(rival, piece)
}

// Sums the pieces again, and returns those that are still strong enough. Those from before `since`
// have settled, and stay as they are.
fn survivors(plan: Plan, unclaimed: History, pieces: [Piece], since: Int) -> List<Piece> {
  claim every left in result {
    if left.detection.time < since {
      pieces.has(left)
    } else {
      any piece in pieces { is_left_of(plan, unclaimed, left, piece) }
    }
  }

  claim every piece in pieces {
    if piece.detection.time < since or is_left_of(plan, unclaimed, piece, piece) {
      result.has(piece)
    }
  }

  settled = pieces.filter(piece => piece.detection.time < since)
  open = pieces.filter(piece => piece.detection.time >= since)
  ordered = open.sorted_by(piece => cluster_of(plan, piece))
  clusters = ordered.chunks_by(piece => cluster_of(plan, piece))
  batches = sums.in_batches(clusters)
  prove every batch in batches {
    every cluster in batch {
      is_cluster(plan, cluster) and every piece in cluster { ordered.has(piece) }
    }
  }

  prove every piece in ordered {
    any cluster in clusters { cluster.has(piece) }
  }

  strong = batches.flat_map(batch => summed_again(plan, unclaimed, batch))
  prove every left in strong {
    any batch in batches { summed_again(plan, unclaimed, batch).has(left) }
  }

  prove every left in strong {
    any piece in ordered { is_left_of(plan, unclaimed, left, piece) }
  }

  prove every batch in batches {
    every left in summed_again(plan, unclaimed, batch) { strong.has(left) }
  }

  prove every batch in batches {
    every cluster in batch { has_the_whole(strong, plan, unclaimed, cluster) }
  }

  prove has_the_whole(strong, plan, unclaimed, ordered)
  settled + strong
}

// Pieces are summed together if they share a trial and a stretch. One span for a whole trial would
// cover all the rows between its bursts, which can be most of the history.
fn cluster_of(plan: Plan, piece: Piece) -> (Int, Int) {
  (piece.detection.time.floor_div(plan.stretch_rows), piece.detection.delay)
}

fn summed_again(plan: Plan, unclaimed: History, batch: [[Piece]]) -> List<Piece> {
  require every cluster in batch {
    every piece in cluster { piece.detection.width <= plan.stretch_rows }
  }

  proved require every cluster in batch { is_cluster(plan, cluster) }
  claim every left in result { is_left_in(plan, unclaimed, left, batch) }
  claim every cluster in batch { has_the_whole(result, plan, unclaimed, cluster) }

  spans = batch.map(cluster => span_of(cluster))
  var kept = List<Piece>()
  for at, totals in sums.along(plan, unclaimed, spans) {
    for done, piece in batch[at] {
      invariant every left in kept { is_left_in(plan, unclaimed, left, batch) }
      invariant every cluster in batch[..at] { has_the_whole(kept, plan, unclaimed, cluster) }
      invariant has_the_whole(kept, plan, unclaimed, batch[at][..done])

      first = piece.detection.time - spans[at].first_row
      sum = totals[first..first + piece.detection.width].sum(total => Int(total))

      detection = Detection { ..piece.detection, sum }
      if detection.strength() >= plan.threshold { kept.push(Piece { ..piece, detection }) }
    }
  }

  kept
}

// The span that covers a cluster.
fn span_of(cluster: [Piece]) -> Span {
  claim result.delay == cluster[0].detection.delay
  claim any piece in cluster { piece.detection.time == result.first_row }
  claim any piece in cluster {
    piece.detection.time + piece.detection.width == result.first_row + result.count
  }

  first = cluster[0].detection
  var first_row = first.time, end_row = first.time + first.width
  for piece in cluster {
    first_row = min(first_row, piece.detection.time)
    end_row = max(end_row, piece.detection.time + piece.detection.width)
  }

  Span { delay: first.delay, first_row, count: end_row - first_row }
}

// Silences the values along a detection and in its margin.
pub fn erase(edit unclaimed: History, plan: Plan, detection: Detection) {
  claim unclaimed.signal == old unclaimed.signal and unclaimed.first_row == old unclaimed.first_row
  claim every takers: List<Detection> {
    if (old unclaimed).shows(plan, takers) { unclaimed.shows(plan, takers + [detection]) }
  }

  spill = margin(detection)
  unclaimed.erase(plan, detection.delay, detection.time - spill, detection.width + 2 * spill)
}

fn goes_first(a: Piece, b: Piece) -> Bool { a.detection.outranks(b.detection) }
