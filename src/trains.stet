// Tells a train of pulses from one wide burst. Together they can be stronger than any one of them,
// so a sweep that spans several would take them all if it went first.
part of group

// Fewer pulses than this are never stronger together, if they're far enough apart to be told apart.
const least_train = 3

// A sweep is at least this many times as wide as each pulse of its train.
const train_width_ratio = 8

// It's at least this many times as wide as the strongest pulse of a fine train.
const fine_width_ratio = 32

// A fine train has at least this many pulses, unless the stream's start cuts it off.
const least_fine_train = 8

data Forerunner { pulse: Piece, train: ProofOnly<Train> }

// If a piece is a train of pulses that are still waiting, this is one to take before it.
fn pulse_within(
  plan: Plan,
  history: History,
  unclaimed: History,
  wide: Detection,
  waiting: [Piece],
  since: Int,
) -> Forerunner? {
  claim if result is some(Forerunner { pulse, .. }) {
    label(pulse.detection) == :pulse
      and is_survivor(plan, unclaimed, pulse, waiting, since)
      and may_go_ahead(plan, unclaimed, pulse.detection, waiting, since)
      and signal.is_sharper(plan, pulse.detection, wide)
  }

  claim if result is some(Forerunner { pulse, train }) {
    signal.is_train(plan, train)
      and train.wide == wide
      and train.pulses.has(pulse.detection)
      and every sweep in train.pulses { is_surviving(plan, unclaimed, sweep, waiting, since) }
  }

  if wide.time < since or wide.width < train_width_ratio { return none }
  near =
    waiting.filter(one => gap(wide, one.detection) < 0 and is_sharper(plan, one.detection, wide))
  sharp =
    survivors(plan, unclaimed, near, since).filter(one => is_sharper(plan, one.detection, wide))
  train = in_succession(plan, sharp)
  shares = train.map(pulse => share_of(plan, pulse.detection, wide)).filter(share => share > 0)
  if shares.size < least_train { return none }
  if 2 * shares.sum() < wide.sum
      and not is_fine_train(plan, wide, train[0].detection, shares.size) {
    return none
  }

  spec noted = Train { wide, pulses: detections_of(train) }
  prove every one in train {
    is_survivor(plan, unclaimed, one, waiting, since) and gap(wide, one.detection) < 0
  }

  prove every sweep in noted.pulses { is_surviving(plan, unclaimed, sweep, waiting, since) }
  prove train.map(pulse => share_of(plan, pulse.detection, wide))
    == noted.pulses.map(pulse => signal.share_along(plan, pulse, wide))
  prove signal.is_train(plan, noted)

  for pulse in train {
    // Sparks in a few channels fit almost any delay, but gain nothing from it.
    is_local = undelayed(plan, history, unclaimed, pulse.detection, since) is some(found)
      and pulse.detection.strength() <= 1.1 * found.at_same_width + 3.0
    if not is_local and has_a_clear_way(plan, unclaimed, pulse.detection, waiting, since) {
      return Forerunner { pulse, train: proof_only(noted) }
    }
  }

  none
}

// Whether some pulses are a train even though they're under half of a wide sweep's sum. Their
// shares fall short where the stream cuts them off, or the last ones haven't arrived, and a close
// train of very narrow pulses would then be lost to sweeps that are stronger than any of them.
//
// The price is that a real burst gives way to such pulses, however little of its sum they are, and
// loses the values that they take. That's only paid with `drift`, where a pulsar has to give a
// pulse for each turn (NOTES.md, rule 6). It has nothing to do with the level, so it would work
// without `drift` too, but it would change those searches' replies.
fn is_fine_train(plan: Plan, wide: Detection, strongest: Detection, count: Int) -> Bool {
  plan.drift
    and fine_width_ratio * strongest.width <= wide.width
    and (count >= least_fine_train or is_cut_off(strongest))
}

// Whether a piece is a pulse that's far narrower than another, and at least twice as high.
fn is_sharper(plan: Plan, piece: Detection, wide: Detection) -> Bool {
  claim result == signal.is_sharper(plan, piece, wide)

  train_width_ratio * piece.width <= wide.width
    and label(piece) == :pulse
    and is_twice_as_high(plan, piece, wide)
}

// A height is a sum over a width, which is too low for a pulse that has only part of the band. So
// one that's cut off is judged by its variance, which counts just the values that it has. That's
// only with `drift`, for the same reason as in `is_fine_train`.
fn is_twice_as_high(plan: Plan, piece: Detection, wide: Detection) -> Bool {
  if plan.drift and is_cut_off(piece) {
    i128(piece.sum) * i128(wide.variance) >= 2 * i128(wide.sum) * i128(piece.variance)
  } else {
    piece.sum * wide.width >= 2 * wide.sum * piece.width
  }
}

// Whether a sweep begins before the stream.
fn is_cut_off(sweep: Detection) -> Bool { sweep.time < 0 }

// From the strongest down, keeps each piece that neither crosses a kept one nor runs alongside it.
fn in_succession(plan: Plan, take pieces: List<Piece>) -> List<Piece> {
  claim every piece in result { (old pieces).has(piece) }
  claim signal.are_separate(plan, detections_of(result))

  pieces.sort_with(goes_first)
  var train = List<Piece>()
  for piece in pieces {
    next = piece.detection
    is_apart = train.all(kept => {
      (ends_before(kept.detection, next) or ends_before(next, kept.detection))
        and not are_alongside(plan, kept.detection, next)
    })

    if is_apart { train.push(piece) }
  }

  train
}

// At both ends of the band.
fn ends_before(a: Detection, b: Detection) -> Bool {
  a.time + a.width <= b.time and end_row(a) <= b.time + b.delay
}

// How much of a pulse's sum lies along another sweep, if it's evenly spread.
fn share_of(plan: Plan, pulse: Detection, other: Detection) -> Int {
  claim result == signal.share_along(plan, pulse, other)

  pulse.sum * overlap(plan, pulse, 0, other) / (pulse.width * plan.channels)
}

// A pulse mustn't get ahead of any other stronger piece that it touches, since it may only be a
// shadow of that.
fn has_a_clear_way(
  plan: Plan,
  unclaimed: History,
  pulse: Detection,
  waiting: [Piece],
  since: Int,
) -> Bool {
  claim if result and label(pulse) == :pulse {
    may_go_ahead(plan, unclaimed, pulse, waiting, since)
  }

  rivals = waiting.filter(rival => is_in_the_way(plan, rival.detection, pulse))
  survivors(plan, unclaimed, rivals, since)
    .all(left => not is_in_the_way(plan, left.detection, pulse))
}

fn is_in_the_way(plan: Plan, rival: Detection, pulse: Detection) -> Bool {
  claim if label(pulse) == :pulse
      and meets(plan, pulse, rival)
      and rival.outranks(pulse)
      and not signal.is_sharper(plan, pulse, rival) {
    result
  }

  not is_sharper(plan, pulse, rival)
    and rival.outranks(pulse)
    and (are_alongside(plan, pulse, rival) or overlap(plan, pulse, margin(pulse), rival) > 0)
}

// How many values of `other` lie along a pulse, or within `spill` rows of it.
fn overlap(plan: Plan, pulse: Detection, spill: Size, other: Detection) -> Int {
  spec is_margin = not signal.is_interference(pulse) and spill == pulse.width + 1
  claim if is_margin and signal.crosses(plan, pulse, other) { result > 0 }
  claim if spill == 0 {
    result == signal.shared_values(plan, pulse, other, plan.channels)
  }

  if gap(pulse, other) >= spill { return 0 }
  var count = 0
  for channel in 0..plan.channels {
    first = pulse.time + plan.shift(pulse.delay, channel)
    other_first = other.time + plan.shift(other.delay, channel)
    end = min(first + pulse.width + spill, other_first + other.width)
    count += max(end - max(first - spill, other_first), 0)
  }

  count
}
