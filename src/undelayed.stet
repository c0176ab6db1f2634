// Measures interference by its own rows. It can be wider than any trial, and every delay that stays
// inside it then fits equally well, so the trials alone would leave its label to the noise.
part of group

// Interference that's no wider than this is left at the power of two that fits it best.
const spark_rows = 8

// What the sums with no delay show in a piece's rows.
data Undelayed {
  burst: Detection,    // of whatever width fits best
  at_same_width: F64,  // the most strength that they have at the piece's own width
}

// It's none for a piece that has settled, or that takes over a stretch and a half. Interference
// can't fill much of that, and its rows would be too many to sum.
fn undelayed(
  plan: Plan,
  history: History,
  unclaimed: History,
  piece: Detection,
  since: Int,
) -> Undelayed? {
  claim if result is some(found) { piece.time >= since and found.burst.time >= since }
  claim if result is some(found) and history.shows(plan, []) and since >= history.first_row {
    is_tried(plan, history.signal, found.burst)
  }

  if piece.time < since or 2 * (piece.delay + piece.width) > 3 * plan.stretch_rows { return none }
  reach = plan.max_interference_width()
  first_row = max(piece.time - reach, since)
  span = Span {
    delay: 0,
    first_row,
    count: min(end_row(piece) + reach, history.end_row) - first_row,
  }

  totals = sums.along(plan, unclaimed, [span])[0].map(total => Int(total))
  variances = sums.variances_along(plan, history, span)

  series = Series(totals, variances)
  guess = series.highest(piece.width, Rows {
    first: piece.time - first_row,
    end: end_row(piece) - first_row,
  })

  Rows { first, end } = series.fitted(guess, reach)

  // A slanted burst falls away one channel at a time, and the last few would fit any delay. The
  // limit keeps what's left of a longer tail alongside it.
  slope_rows = max(series.slope_rows(first, -1), series.slope_rows(end - 1, 1))
  burst = Detection {
    time: first_row + first,
    delay: 0,
    width: end - first,
    sum: totals[first..end].sum(),
    variance: variances[first..end].sum(),
    slope_rows: min(slope_rows, min(end - first, plan.max_width) / 2),
  }

  Undelayed { burst, at_same_width: series.strength(guess) }
}

// Whether a piece is only a part of the burst.
fn Undelayed.contains(self, piece: Detection) -> Bool {
  if not @burst.outranks(piece) { return false }
  match label(piece) {
    :interference =>
      piece.delay > 0 or @burst.slope_rows > 0 or max(piece.width, @burst.width) > spark_rows

    // A row of pulses can add up to more than any one of them. But then the delay improves each by
    // more than the luckiest of many trials gains from noise, or from a burst that flickers.
    :pulse => piece.strength() <= 1.1 * @at_same_width + 6.0
  }
}

// Whether a piece is the tail of interference that has already taken its own rows. There are many
// trials, so noise often gives one of them a little more of a faint tail than no delay does.
fn Undelayed.is_tail(self, piece: Detection, kept: [Piece]) -> Bool {
  claim if result {
    any other in kept { borders(other.detection, piece) }
  }

  if label(piece) == :interference or piece.strength() >= @burst.strength() + 3.0 { return false }
  kept.any(other => could_be_tail(piece, other.detection)) and kept.any(other => {
    label(other.detection) == :interference
      and gap(other.detection, @burst) <= margin(other.detection) + 1 + @burst.width / 8
  })
}

fn could_be_tail(piece: Detection, other: Detection) -> Bool {
  claim result == borders(other, piece)

  label(other) == :interference
    and gap(other, piece) <= piece.width
    and are_close(other, piece, max(other.width, piece.width))
}

// How many rows lie between two sweeps. It's negative if they share some.
fn gap(a: Detection, b: Detection) -> Int { max(a.time - end_row(b), b.time - end_row(a)) }

fn end_row(detection: Detection) -> Int { detection.time + detection.delay + detection.width }

// The interference among the accepted pieces. This leaves out a wide one that borders a far
// stronger one, since it may be all that was found of a pulse there.
fn sure_interference(accepted: [Piece]) -> List<Detection> {
  bursts = accepted.map(piece => piece.detection).filter(one => label(one) == :interference)
  bursts.filter(burst => {
    burst.width <= spark_rows or not bursts.any(other => {
      gap(other, burst) <= burst.width and other.strength() > 2.0 * burst.strength()
    })
  })
}
