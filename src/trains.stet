// Tells a train of pulses from one wide burst. Together they can be stronger than any one of them,
// so a sweep that spans several would take them all if it went first.
part of group

// Fewer pulses than this are never stronger together, if they're far enough apart to be told apart.
const least_train = 3

data Forerunner { pulse: Piece, train: ProofOnly<Train> }

// If most of a piece is a train of pulses that are still waiting, this is one to take before it.
fn pulse_within(
  plan: Plan,
  history: History,
  unclaimed: History,
  wide: Detection,
  waiting: [Piece],
  since: Int,
) -> Forerunner? {
  claim if result is some(Forerunner { pulse, .. }) {
    label(pulse.detection) == :pulse
      and is_survivor(plan, unclaimed, pulse, waiting, since)
      and may_go_ahead(plan, unclaimed, pulse.detection, waiting, since)
      and signal.is_sharper(plan, pulse.detection, wide)
  }

  claim if result is some(Forerunner { pulse, train }) {
    signal.is_train(plan, train)
      and train.wide == wide
      and train.pulses.has(pulse.detection)
      and every sweep in train.pulses { is_surviving(plan, unclaimed, sweep, waiting, since) }
  }

  if wide.time < since or wide.width < 8 { return none }
  near =
    waiting.filter(one => gap(wide, one.detection) < 0 and is_sharper(plan, one.detection, wide))
  sharp =
    survivors(plan, unclaimed, near, since).filter(one => is_sharper(plan, one.detection, wide))
  train = in_succession(plan, sharp)
  shares = train.map(pulse => share_of(plan, pulse.detection, wide)).filter(share => share > 0)
  if shares.size < least_train { return none }

  // The shares fall short where the stream cuts a train off, or its last pulses haven't arrived. A
  // close train of very narrow pulses is then lost to sweeps that are stronger than any of them.
  strongest = train[0].detection
  is_fine =
    plan.drift and 32 * strongest.width <= wide.width and (shares.size >= 8 or strongest.time < 0)
  if 2 * shares.sum() < wide.sum and not is_fine { return none }

  spec noted = Train { wide, pulses: detections_of(train) }
  prove every one in train {
    is_survivor(plan, unclaimed, one, waiting, since) and gap(wide, one.detection) < 0
  }

  prove every sweep in noted.pulses { is_surviving(plan, unclaimed, sweep, waiting, since) }
  prove train.map(pulse => share_of(plan, pulse.detection, wide))
    == noted.pulses.map(pulse => signal.share_along(plan, pulse, wide))
  prove signal.is_train(plan, noted)

  for pulse in train {
    // Sparks in a few channels fit almost any delay, but gain nothing from it.
    is_local = undelayed(plan, history, unclaimed, pulse.detection, since) is some(found)
      and pulse.detection.strength() <= 1.1 * found.at_same_width + 3.0
    if not is_local and has_a_clear_way(plan, unclaimed, pulse.detection, waiting, since) {
      return Forerunner { pulse, train: proof_only(noted) }
    }
  }

  none
}

// Whether a piece is a pulse that's far narrower than another, and at least twice as high. With
// `drift`, one that the stream's start cuts off is judged by its variance, which counts just the
// values that it has.
fn is_sharper(plan: Plan, piece: Detection, wide: Detection) -> Bool {
  claim result == signal.is_sharper(plan, piece, wide)

  8 * piece.width <= wide.width
    and label(piece) == :pulse
    and if plan.drift and piece.time < 0 {
      i128(piece.sum) * i128(wide.variance) >= 2 * i128(wide.sum) * i128(piece.variance)
    } else {
      piece.sum * wide.width >= 2 * wide.sum * piece.width
    }
}

// From the strongest down, keeps each piece that neither crosses a kept one nor runs alongside it.
fn in_succession(plan: Plan, take pieces: List<Piece>) -> List<Piece> {
  claim every piece in result { (old pieces).has(piece) }
  claim signal.are_separate(plan, detections_of(result))

  pieces.sort_with(goes_first)
  var train = List<Piece>()
  for piece in pieces {
    next = piece.detection
    is_apart = train.all(kept => {
      (ends_before(kept.detection, next) or ends_before(next, kept.detection))
        and not are_alongside(plan, kept.detection, next)
    })

    if is_apart { train.push(piece) }
  }

  train
}

// At both ends of the band.
fn ends_before(a: Detection, b: Detection) -> Bool {
  a.time + a.width <= b.time and end_row(a) <= b.time + b.delay
}

// How much of a pulse's sum lies along another sweep, if it's evenly spread.
fn share_of(plan: Plan, pulse: Detection, other: Detection) -> Int {
  claim result == signal.share_along(plan, pulse, other)

  pulse.sum * overlap(plan, pulse, 0, other) / (pulse.width * plan.channels)
}

// A pulse mustn't get ahead of any other stronger piece that it touches, since it may only be a
// shadow of that.
fn has_a_clear_way(
  plan: Plan,
  unclaimed: History,
  pulse: Detection,
  waiting: [Piece],
  since: Int,
) -> Bool {
  claim if result and label(pulse) == :pulse {
    may_go_ahead(plan, unclaimed, pulse, waiting, since)
  }

  rivals = waiting.filter(rival => is_in_the_way(plan, rival.detection, pulse))
  survivors(plan, unclaimed, rivals, since)
    .all(left => not is_in_the_way(plan, left.detection, pulse))
}

fn is_in_the_way(plan: Plan, rival: Detection, pulse: Detection) -> Bool {
  claim if label(pulse) == :pulse
      and meets(plan, pulse, rival)
      and rival.outranks(pulse)
      and not signal.is_sharper(plan, pulse, rival) {
    result
  }

  not is_sharper(plan, pulse, rival)
    and rival.outranks(pulse)
    and (are_alongside(plan, pulse, rival) or overlap(plan, pulse, margin(pulse), rival) > 0)
}

// How many values of `other` lie along a pulse, or within `spill` rows of it.
fn overlap(plan: Plan, pulse: Detection, spill: Size, other: Detection) -> Int {
  spec is_margin = not signal.is_interference(pulse) and spill == pulse.width + 1
  claim if is_margin and signal.crosses(plan, pulse, other) { result > 0 }
  claim if spill == 0 {
    result == signal.shared_values(plan, pulse, other, plan.channels)
  }

  if gap(pulse, other) >= spill { return 0 }
  var count = 0
  for channel in 0..plan.channels {
    first = pulse.time + plan.shift(pulse.delay, channel)
    other_first = other.time + plan.shift(other.delay, channel)
    end = min(first + pulse.width + spill, other_first + other.width)
    count += max(end - max(first - spill, other_first), 0)
  }

  count
}
