// What a search's replies say about the bytes that were sent. `Search.add` and `Search.finish`
// claim these.
part proofs/bytes, proofs/candidates

import ./detect { Detection }
import ./group
import ./history { History }
import ./lists { Change, Listed }
import ./noise { scale }
import ./plan { Plan }
import ./replay { Run, stretch_bytes }
import ./search { Event }
import ./signal {
  end_of, is_peak, is_unrivaled, runs_alongside, stands_out, Stretch, value_at, variance_at,
}
import ./stretch { column_of }

// Each value that goes into a sum is its own byte, less its channel's baseline, and with `drift`
// less its row's level too if the channel is live. A channel that the `mask` lines name is left
// out, along with its noise, and no other is. They include all that are on its stretch's list.
pub spec fn reflects_bytes(plan: Plan, changes: [Change], stream: [u8], run: Run) -> Bool {
  every row in 0..run.history.end_row {
    every channel in 0..plan.channels { reflects_byte(plan, changes, stream, run, row, channel) }
  }
}

pub spec fn reflects_byte(
  plan: Plan,
  changes: [Change],
  stream: [u8],
  run: Run,
  row: Int,
  channel: Int,
) -> Bool {
  opaque

  value = value_at(plan, run.history.signal, channel, row)
  variance = variance_at(plan, run.history.signal, channel, row)
  byte = stream.get(row * plan.channels + channel) else return value == 0 and variance == 0
  if mask_at(run.sent, row).has(channel) { return value == 0 and variance == 0 }

  is_listed = lists.list_at(plan, changes, start_of_stretch(plan, row))
  if is_listed.get(channel) != false { return false }
  if plan.drift {
    return signal.floor_at(plan, run.history.signal, channel, row) is some(floor)
      and value == scale * byte - floor
  }

  measured_bytes(plan, changes, stream, row) is some(rows)
    and stretch.noise_of(plan, is_listed, rows, channel) is some(measured)
    and value == scale * byte - measured.baseline
    and variance == measured.variance
}

// How many bytes of the stream come before a row's stretch.
pub spec fn start_of_stretch(plan: Plan, row: Int) -> Int {
  row / plan.stretch_rows * stretch_bytes(plan)
}

// The channels that the latest `mask` line for a row names.
pub spec fn mask_at(sent: [Event], row: Int) -> [Int] {
  last = sent.last() else return []
  if last is :mask(from_row, channels) and from_row <= row { return channels }
  mask_at(sent[..sent.size - 1], row)
}

// A row's noise is measured on its stretch, or on the stream's last rows if that's cut short.
pub spec fn measured_bytes(plan: Plan, changes: [Change], stream: [u8], row: Int) -> List<u8>? {
  if row < 0 { return none }
  end = (row / plan.stretch_rows + 1) * stretch_bytes(plan)
  listed = lists.around(plan, changes, start_of_stretch(plan, row))
  replay.last_measured(plan, listed, stream.first_items(end))
}

pub spec fn was_sent(run: Run, candidate: Detection) -> Bool { run.sent.has(:candidate(candidate)) }

// Each candidate is a sweep at one of the trials and widths that reaches the threshold. Its sum is
// exactly the values along it, except for any that the detections accepted just before it took.
// Those are such sweeps too.
pub spec fn sums_are_exact(plan: Plan, run: Run) -> Bool {
  (every event in run.sent {
    if event is :candidate(found) { run.accepted.has(found) }
  }) and every sweep in run.accepted { is_exact(plan, run.history.signal, run.accepted, sweep) }
}

pub spec fn is_exact(
  plan: Plan,
  signal: [Stretch],
  accepted: [Detection],
  sweep: Detection,
) -> Bool {
  opaque

  any at in 0..accepted.size {
    accepted[at] == sweep
      and any first in 0..at + 1 { stands_out(plan, signal, accepted[first..at], sweep) }
  }
}

// Nothing is taken for a train unless it is one. It and its pulses reach the threshold, with the
// exact sums of what some accepted detections had left of them.
pub spec fn trains_are_real(plan: Plan, run: Run) -> Bool {
  opaque

  every train in run.trains {
    signal.is_train(plan, train)
      and is_real(plan, run.history.signal, run.accepted, train.wide)
      and every pulse in train.pulses { is_real(plan, run.history.signal, run.accepted, pulse) }
  }
}

pub spec fn is_real(
  plan: Plan,
  signal: [Stretch],
  accepted: [Detection],
  sweep: Detection,
) -> Bool {
  opaque

  any end in 0..accepted.size + 1 {
    any first in 0..end + 1 { stands_out(plan, signal, accepted[first..end], sweep) }
  }
}

// Whether a sweep is a burst's strongest trial: it reaches the threshold, no nearby time fits it
// better, and it outranks each other accepted detection that crosses it or runs alongside it. This
// leaves out one that gives way to a train's pulse, and a sweep with a delay that ends in a stretch
// that was reported as crowded.
pub spec fn is_strongest(plan: Plan, run: Run, sweep: Detection) -> Bool {
  is_peak(plan, run.history.signal, sweep)
    and is_unrivaled(plan, run.trains, run.accepted, sweep)
    and (sweep.delay == 0 or every event in run.sent {
      if event is :crowded(from_row, _) { not (0 < end_of(sweep) - from_row <= plan.stretch_rows) }
    })
}

pub spec fn settled_before(plan: Plan, run: Run) -> Int {
  run.history.end_row - plan.settling_rows()
}

// Wherever it falls, a burst's strongest trial is sent once it has settled, with its whole sum. No
// other candidate is sent for that burst.
pub spec fn loses_nothing(plan: Plan, run: Run) -> Bool {
  every sweep: Detection {
    if is_strongest(plan, run, sweep) { stands_for_its_burst(plan, run, sweep) }
  }
}

pub spec fn stands_for_its_burst(plan: Plan, run: Run, sweep: Detection) -> Bool {
  (was_sent(run, sweep) or sweep.time >= settled_before(plan, run)) and every event in run.sent {
    if event is :candidate(found) and runs_alongside(plan, found, sweep) { found == sweep }
  }
}

// Any peak, even one that has faded, is held until it settles, unless the client has been warned.
pub spec fn drops_nothing_silently(plan: Plan, run: Run) -> Bool {
  opaque

  every sweep: Detection {
    if is_peak(plan, run.history.signal, sweep) and sweep.time >= settled_before(plan, run) {
      is_held_or_warned_of(plan, run, sweep)
    }
  }
}

pub spec fn is_held_or_warned_of(plan: Plan, run: Run, sweep: Detection) -> Bool {
  group.detections_of(run.held).has(sweep) or any event in run.sent {
    (event is :crowded(from_row, _) | :forgot(from_row, _))
      and end_of(sweep) <= from_row + plan.stretch_rows
  }
}

// A burst that is strongest with no delay is never called a pulse.
pub spec fn sets_interference_aside(plan: Plan, run: Run) -> Bool {
  every sweep: Detection {
    if sweep.delay == 0 and is_strongest(plan, run, sweep) {
      every event in run.sent {
        if event is :candidate(found) and runs_alongside(plan, found, sweep) {
          group.label(found) == :interference
        }
      }
    }
  }
}

// Only interference is ever wider than the widest pulse, and by four times at most.
pub spec fn widths_are_as_asked(plan: Plan, run: Run) -> Bool {
  every event in run.sent {
    if event is :candidate(found) {
      found.width <= if group.label(found) == :pulse { plan.max_width } else { 4 * plan.max_width }
    }
  }
}

// No two candidates are the same pulse. They come in order of time, and none is earlier than a
// `searched` line that came before it.
pub spec fn are_in_order(plan: Plan, sent: [Event]) -> Bool {
  every later in 0..sent.size {
    every earlier in 0..later { may_follow(plan, sent[later], sent[earlier]) }
  }
}

pub spec fn may_follow(plan: Plan, later: Event, earlier: Event) -> Bool {
  :candidate(found) = later else return true
  match earlier {
    :candidate(other) => other.time <= found.time and not runs_alongside(plan, other, found)
    :searched(before_row) => before_row <= found.time
    :mask(_, _) | :crowded(_, _) | :forgot(_, _) => true
  }
}

// All that is promised of a search that has worked on `stream`.
pub spec fn are_kept(plan: Plan, changes: [Change], stream: [u8], run: Run) -> Bool {
  opaque

  run.history.end_row * plan.channels >= stream.size
    and reflects_bytes(plan, changes, stream, run)
    and sums_are_exact(plan, run)
    and trains_are_real(plan, run)
    and loses_nothing(plan, run)
    and drops_nothing_silently(plan, run)
    and sets_interference_aside(plan, run)
    and widths_are_as_asked(plan, run)
    and are_in_order(plan, run.sent)
}

// Every row has settled, no detection is still waiting, and every burst has been sent.
pub spec fn nothing_is_left(plan: Plan, stream: [u8], run: Run) -> Bool {
  opaque

  settled_before(plan, run) * plan.channels >= stream.size
    and (every piece in run.held { piece.detection.time < settled_before(plan, run) })
    and every sweep: Detection {
      if is_strongest(plan, run, sweep) { was_sent(run, sweep) }
    }
}

pub proof fn are_kept_so_far(plan: Plan, changes: [Change], bytes: [u8], after: [u8], run: Run) {
  require bytes.size % stretch_bytes(plan) == 0
    and identical(replay.of_stretches(plan, changes, bytes, after), some(run))
  claim are_kept(plan, changes, bytes, run)

  stretches_are_reflected(plan, changes, bytes, after)
  stretches_are_accounted_for(plan, changes, bytes, after)
}

pub proof fn are_kept_at_the_end(plan: Plan, changes: [Change], stream: [u8], run: Run) {
  require stream.size % plan.channels == 0
    and identical(replay.complete(plan, changes, stream), some(run))
  claim are_kept(plan, changes, stream, run) and nothing_is_left(plan, stream, run)

  stream_is_reflected(plan, changes, stream, run)
  stream_is_accounted_for(plan, changes, stream, run)
  all_has_settled(plan, changes, stream, run)
}
