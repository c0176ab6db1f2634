// Terms and lemmas that only the group module's own proofs use.
part of group

// Whether `left` is a piece summed again, and is still strong enough.
spec fn is_left_of(plan: Plan, unclaimed: History, left: Piece, piece: Piece) -> Bool {
  left == Piece { ..piece, detection: Detection { ..piece.detection, sum: left.detection.sum } }
    and left.detection.sum == window_sum(plan, unclaimed, piece.detection)
    and left.detection.strength() >= plan.threshold
}

spec fn is_left_in(plan: Plan, unclaimed: History, left: Piece, batch: [[Piece]]) -> Bool {
  any cluster in batch {
    any piece in cluster { is_left_of(plan, unclaimed, left, piece) }
  }
}

// Whether `kept` has each of the pieces that has lost nothing.
spec fn has_the_whole(kept: [Piece], plan: Plan, unclaimed: History, pieces: [Piece]) -> Bool {
  every piece in pieces {
    if is_left_of(plan, unclaimed, piece, piece) { kept.has(piece) }
  }
}

// Whether `left` is one of some pieces that has settled, or what's left of one that hasn't.
spec fn is_survivor(
  plan: Plan,
  unclaimed: History,
  left: Piece,
  pieces: [Piece],
  since: Int,
) -> Bool {
  if left.detection.time < since { return pieces.has(left) }
  any piece in pieces { is_left_of(plan, unclaimed, left, piece) }
}

spec fn is_surviving(
  plan: Plan,
  unclaimed: History,
  sweep: Detection,
  pieces: [Piece],
  since: Int,
) -> Bool {
  is_survivor(plan, unclaimed, Piece { detection: sweep }, pieces, since)
    or is_survivor(plan, unclaimed, Piece { detection: sweep, is_reported: true }, pieces, since)
}

// Whether a pulse meets no piece that has lost nothing and has to go before it.
spec fn may_go_ahead(
  plan: Plan,
  unclaimed: History,
  pulse: Detection,
  pieces: [Piece],
  since: Int,
) -> Bool {
  every piece in pieces {
    if piece.detection.time < since or is_left_of(plan, unclaimed, piece, piece) {
      not (meets(plan, pulse, piece.detection)
        and piece.detection.outranks(pulse)
        and not signal.is_sharper(plan, pulse, piece.detection))
    }
  }
}

spec fn is_cluster(plan: Plan, pieces: [Piece]) -> Bool {
  every piece in pieces {
    piece.detection.delay == pieces[0].detection.delay
      and piece.detection.time.floor_div(plan.stretch_rows)
        == pieces[0].detection.time.floor_div(plan.stretch_rows)
  }
}

// Whether no piece that has priority runs alongside this one.
spec fn is_leader(plan: Plan, pieces: [Piece], at: Int, since: Int, until: Int) -> Bool {
  0 <= at < pieces.size and every other_at, other in pieces {
    is_rival = since <= other.detection.time < until or not goes_first(pieces[at], other)
    if (other_at < at and is_rival) or other.is_reported {
      not runs_alongside(plan, other.detection, pieces[at].detection)
    }
  }
}

spec fn wins(plan: Plan, pieces: [Piece], at: Int, since: Int, until: Int) -> Bool {
  is_leader(plan, pieces, at, since, until) and since <= pieces[at].detection.time < until
}

spec fn comes_from(plan: Plan, history: History, piece: Piece, given: [Piece], since: Int) -> Bool {
  is_sound(plan, history, piece, since) and if piece.detection.time < since { given.has(piece) }
}

proof fn survivor_comes_from(
  plan: Plan,
  history: History,
  unclaimed: History,
  left: Piece,
  pieces: [Piece],
  given: [Piece],
  since: Int,
) {
  require is_survivor(plan, unclaimed, left, pieces, since)
  require every piece in pieces { comes_from(plan, history, piece, given, since) }
  claim comes_from(plan, history, left, given, since)
}

spec fn is_unmet(plan: Plan, accepted: [Detection], sweep: Detection) -> Bool {
  every other in accepted { not meets(plan, other, sweep) }
}

// Whether the first accepted detection that meets a sweep is at least as strong, or a sharper
// pulse. It may be the sweep itself.
spec fn had_its_turn(plan: Plan, trains: [Train], accepted: [Detection], sweep: Detection) -> Bool {
  opaque

  any at, other in accepted {
    meets(plan, other, sweep)
      and not signal.goes_before(plan, trains, sweep, other)
      and is_unmet(plan, accepted[..at], sweep)
  }
}

// Until a sweep has had its turn, it waits in the queue and nothing has met it.
spec fn is_in_line(
  plan: Plan,
  trains: [Train],
  queue: [Piece],
  accepted: [Detection],
  sweep: Detection,
) -> Bool {
  had_its_turn(plan, trains, accepted, sweep)
    or (is_unmet(plan, accepted, sweep) and any piece in queue { piece.detection == sweep })
}

spec fn are_in_line(
  plan: Plan,
  trains: [Train],
  history: History,
  given: [Piece],
  queue: [Piece],
  accepted: [Detection],
  since: Int,
) -> Bool {
  opaque

  every sweep: Detection {
    if competes(plan, history, given, sweep, since) {
      is_in_line(plan, trains, queue, accepted, sweep)
    }
  }
}

// Whether summing again changes nothing for the sweeps that no accepted one has met.
spec fn stay_whole(
  plan: Plan,
  history: History,
  unclaimed: History,
  given: [Piece],
  accepted: [Detection],
  since: Int,
) -> Bool {
  every sweep: Detection {
    if competes(plan, history, given, sweep, since)
        and is_unmet(plan, accepted, sweep)
        and sweep.time >= since {
      sweep.sum == window_sum(plan, unclaimed, sweep)
    }
  }
}

proof fn unmet_stay_whole(
  plan: Plan,
  history: History,
  unclaimed: History,
  given: [Piece],
  accepted: [Detection],
  since: Int,
) {
  require unclaimed.shows(plan, accepted)
    and unclaimed.signal == history.signal
    and unclaimed.first_row <= since
  claim stay_whole(plan, history, unclaimed, given, accepted, since)

  prove every sweep: Detection {
    if competes(plan, history, given, sweep, since)
        and is_unmet(plan, accepted, sweep)
        and sweep.time >= since {
      sweep.sum == window_sum(plan, unclaimed, sweep)
    }
  } by {
    signal.is_left_whole(plan, history.signal, accepted, sweep)
    sums.window_is_the_signals(plan, unclaimed, accepted, sweep)
  }
}

// Dropping pieces that have been met loses no sweep its turn.
proof fn line_stays(
  plan: Plan,
  trains: [Train],
  history: History,
  given: [Piece],
  before: [Piece],
  after: [Piece],
  accepted: [Detection],
  since: Int,
) {
  require are_in_line(plan, trains, history, given, before, accepted, since)
  require every piece in before {
    if competes(plan, history, given, piece.detection, since)
        and is_unmet(plan, accepted, piece.detection) {
      after.has(piece)
    }
  }

  claim are_in_line(plan, trains, history, given, after, accepted, since)
}

// Nor does accepting `piece`, which is what's left of `next`, if nothing in the queue outranks it.
proof fn line_moves_on(
  plan: Plan,
  trains: [Train],
  history: History,
  given: [Piece],
  before: [Piece],
  after: [Piece],
  accepted: [Detection],
  since: Int,
  next: Piece,
  piece: Piece,
) {
  require are_in_line(plan, trains, history, given, before, accepted, since)
  require every other in before { other == next or after.has(other) }
  require every other in after { not goes_first(other, piece) }
  require if competes(plan, history, given, next.detection, since)
      and is_unmet(plan, accepted, next.detection) {
    piece == next
  }

  claim are_in_line(plan, trains, history, given, after, accepted + [piece.detection], since)

  prove every sweep: Detection {
    if competes(plan, history, given, sweep, since) {
      is_in_line(plan, trains, after, accepted + [piece.detection], sweep)
    }
  } by {
    // If it was still waiting, it's the piece itself or doesn't outrank it.
    prove is_in_line(plan, trains, before, accepted, sweep)
  }
}

// Nor does accepting a train's pulse that may go ahead of the queue.
proof fn line_is_passed(
  plan: Plan,
  trains: [Train],
  history: History,
  unclaimed: History,
  given: [Piece],
  before: [Piece],
  after: [Piece],
  accepted: [Detection],
  since: Int,
  pulse: Piece,
  train: Train,
) {
  require are_in_line(plan, trains, history, given, before, accepted, since)
  require stay_whole(plan, history, unclaimed, given, accepted, since)
  require may_go_ahead(plan, unclaimed, pulse.detection, before, since)
  require every other in before { other == pulse or after.has(other) }
  require train.pulses.has(pulse.detection)
  require every other in before { not other.detection.outranks(train.wide) }
  claim are_in_line(
    plan,
    trains + [train],
    history,
    given,
    after,
    accepted + [pulse.detection],
    since,
  )

  prove every sweep: Detection {
    if competes(plan, history, given, sweep, since) {
      is_in_line(plan, trains + [train], after, accepted + [pulse.detection], sweep)
    }
  }
}

proof fn survivor_was_left(
  plan: Plan,
  history: History,
  unclaimed: History,
  sweep: Detection,
  pieces: [Piece],
  given: [Piece],
  accepted: [Detection],
  since: Int,
) {
  require unclaimed.shows(plan, accepted)
    and unclaimed.signal == history.signal
    and unclaimed.first_row <= since
  require is_surviving(plan, unclaimed, sweep, pieces, since)
  require every piece in pieces { comes_from(plan, history, piece, given, since) }
  claim was_left(plan, history, given, accepted, sweep, since)

  if sweep.time >= since {
    sums.window_is_the_signals(plan, unclaimed, accepted, sweep)
    prove stands_out(plan, history.signal, accepted[..accepted.size], sweep)
  }
}

proof fn trains_stay(
  plan: Plan,
  trains: [Train],
  history: History,
  given: [Piece],
  accepted: [Detection],
  next: Detection,
  since: Int,
) {
  require are_trains(plan, trains, history, given, accepted, since)
  claim are_trains(plan, trains, history, given, accepted + [next], since)

  prove every sweep: Detection {
    if was_left(plan, history, given, accepted, sweep, since) {
      was_left(plan, history, given, accepted + [next], sweep, since)
    }
  }
}

proof fn train_is_added(
  plan: Plan,
  trains: [Train],
  history: History,
  unclaimed: History,
  pieces: [Piece],
  given: [Piece],
  accepted: [Detection],
  since: Int,
  train: Train,
) {
  require unclaimed.shows(plan, accepted)
    and unclaimed.signal == history.signal
    and unclaimed.first_row <= since
  require every piece in pieces { comes_from(plan, history, piece, given, since) }
  require are_trains(plan, trains, history, given, accepted, since) and signal.is_train(plan, train)
  require was_left(plan, history, given, accepted, train.wide, since)
  require every sweep in train.pulses { is_surviving(plan, unclaimed, sweep, pieces, since) }
  claim are_trains(plan, trains + [train], history, given, accepted, since)

  prove every sweep in train.pulses { was_left(plan, history, given, accepted, sweep, since) } by {
    survivor_was_left(plan, history, unclaimed, sweep, pieces, given, accepted, since)
  }
}

proof fn unrivaled_leads(
  plan: Plan,
  trains: [Train],
  pieces: [Piece],
  sweep: Detection,
  since: Int,
  until: Int,
) {
  spec accepted = detections_of(pieces)

  require had_its_turn(plan, trains, accepted, sweep)
    and is_unrivaled(plan, trains, accepted, sweep)

  claim any at, piece in pieces {
    piece.detection == sweep
      and every other in 0..at { not runs_alongside(plan, pieces[other].detection, sweep) }
  }

  claim every at, piece in pieces {
    if wins(plan, pieces, at, since, until) and runs_alongside(plan, piece.detection, sweep) {
      piece.detection == sweep
    }
  }
}

proof fn pieces_are_ordered(pieces: [Piece]) { claim is_strict_weak_order(pieces, goes_first) }
