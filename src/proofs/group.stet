// Terms and lemmas that only group.stet's own proofs use.
part of group

// Whether `left` is a piece summed again, and is still strong enough.
spec fn is_left_of(plan: Plan, unclaimed: History, left: Piece, piece: Piece) -> Bool {
  left == Piece { ..piece, detection: Detection { ..piece.detection, sum: left.detection.sum } }
    and left.detection.sum == window_sum(plan, unclaimed, piece.detection)
    and left.detection.strength() >= plan.threshold
}

spec fn is_left_in(plan: Plan, unclaimed: History, left: Piece, trials: [[Piece]]) -> Bool {
  any trial in trials {
    any piece in trial { is_left_of(plan, unclaimed, left, piece) }
  }
}

// Whether `kept` has each of the pieces that has lost nothing.
spec fn has_the_whole(kept: [Piece], plan: Plan, unclaimed: History, pieces: [Piece]) -> Bool {
  every piece in pieces {
    if is_left_of(plan, unclaimed, piece, piece) { kept.has(piece) }
  }
}

spec fn is_one_trial(pieces: [Piece]) -> Bool {
  every piece in pieces { piece.detection.delay == pieces[0].detection.delay }
}
