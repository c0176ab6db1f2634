// Why a search's candidates are exact, and none is lost or repeated.
part of promises

// What holds between one stretch and the next.
spec fn is_accounted_for(plan: Plan, run: Run) -> Bool {
  run.history.shows(plan, [])
    and sums_are_exact(plan, run)
    and trains_are_real(plan, run)
    and loses_nothing(plan, run)
    and drops_nothing_silently(plan, run)
    and are_in_order(plan, run.sent)
    and sent_has_settled(plan, run)
    and held_is_real(plan, run)
    and strongest_are_held(plan, run)
}

spec fn sent_has_settled(plan: Plan, run: Run) -> Bool {
  until = settled_before(plan, run)
  every event in run.sent {
    match event {
      :candidate(found) => found.time < until
        and if group.reaches(plan, found, until) { group.has_reported(run.held, found) }
      :searched(before_row) => before_row <= until
      :mask(_, _) | :crowded(_, _) | :forgot(_, _) => true
    }
  }
}

spec fn held_is_real(plan: Plan, run: Run) -> Bool {
  every piece in run.held {
    sweep = piece.detection
    (run.accepted.has(sweep)
        or (sweep.time >= settled_before(plan, run)
          and stands_out(plan, run.history.signal, [], sweep)))
      and if piece.is_reported { was_sent(run, sweep) }
  }
}

spec fn strongest_are_held(plan: Plan, run: Run) -> Bool {
  every sweep: Detection {
    if is_strongest(plan, run, sweep) and group.reaches(plan, sweep, settled_before(plan, run)) {
      group.detections_of(run.held).has(sweep)
    }
  }
}

// One stretch's search, with its intermediate results named.
spec data Step { channels: Stretch, fresh: List<Detection>, dropped: Int, grouped: group.Grouped }

spec fn is_step(plan: Plan, run: Run, step: Step, next: Run) -> Bool {
  warning = replay.warnings(run.history.end_row, step.dropped, step.grouped.forgotten)
  next.history.shows(plan, [])
    and next.history.signal == run.history.signal + [step.channels]
    and next.history.end_row == run.history.end_row + plan.stretch_rows
    and step.dropped <= Int.max_value()
    and max(step.fresh.size, run.held.size) <= Size.max_items()
    and (every sweep in step.fresh {
      stands_out(plan, next.history.signal, [], sweep)
        and detect.ends_in_newest(plan, next.history, sweep)
    })
    and (every sweep: Detection {
      if detect.ends_in_newest(plan, next.history, sweep)
          and is_peak(plan, next.history.signal, sweep) {
        step.fresh.has(sweep) or (step.dropped > 0 and sweep.delay > 0)
      }
    })
    and (every piece in run.held {
      group.is_sound(plan, next.history, piece, settled_before(plan, run))
    })
    and identical(replay.regrouped(plan, next.history, run.held, step.fresh), some(step.grouped))
    and next.held == step.grouped.held
    and next.accepted == run.accepted + step.grouped.accepted
    and next.trains == run.trains + step.grouped.trains
    and next.sent
      == run.sent + warning + step.grouped.candidates.map(candidate => Event.candidate(candidate))
}

// The step of the induction: searching one more stretch keeps all of that true.
proof fn stretch_is_accounted_for(plan: Plan, run: Run, channels: Stretch, next: Run) {
  require is_accounted_for(plan, run) and signal.fits(plan, channels)
  require identical(replay.with_stretch(plan, run, channels), some(next))
  claim is_accounted_for(plan, next)

  spec found = replay.found_by_jobs(plan, next.history) else []
  spec fresh = found.flat_map(job => job.detections)
  spec dropped = found.sum(job => job.dropped)
  prove next.history.shows(plan, []) and next.history.signal == run.history.signal + [channels]
  jobs_cover_the_stretch(plan, next.history, found)
  prove every piece in run.held {
    group.is_sound(plan, next.history, piece, settled_before(plan, run))
  } by {
    signal.ended_sweep_stays(plan, run.history.signal, channels, [], piece.detection)
  }

  if replay.with_missed(plan, next.history, run.held, fresh) is some(all)
      and max(all.size, run.held.size) <= Size.max_items()
      and replay.regrouped(plan, next.history, run.held, all) is some(grouped) {
    second_search_only_adds(plan, next.history, run.held, fresh, all)
    spec step = Step { channels, fresh: all, dropped, grouped }
    prove is_step(plan, run, step, next)
    step_keeps_sums(plan, run, step, next)
    step_keeps_trains(plan, run, step, next)
    step_keeps_held(plan, run, step, next)
    step_keeps_order(plan, run, step, next)
    step_keeps_peaks(plan, run, step, next)
    prove every sweep: Detection {
      if is_strongest(plan, next, sweep) {
        stands_for_its_burst(plan, next, sweep)
          and if group.reaches(plan, sweep, settled_before(plan, next)) {
            group.detections_of(next.held).has(sweep)
          }
      }
    } by {
      step_keeps_strongest(plan, run, step, next, sweep)
    }
  }
}

proof fn jobs_cover_the_stretch(plan: Plan, history: History, found: [detect.Found]) {
  require history.shows(plan, []) and identical(replay.found_by_jobs(plan, history), some(found))

  spec fresh = found.flat_map(job => job.detections)
  claim every sweep in fresh {
    stands_out(plan, history.signal, [], sweep) and detect.ends_in_newest(plan, history, sweep)
  }

  claim every sweep: Detection {
    if detect.ends_in_newest(plan, history, sweep) and is_peak(plan, history.signal, sweep) {
      fresh.has(sweep) or (found.sum(job => job.dropped) > 0 and sweep.delay > 0)
    }
  }

  if replay.batches_of(plan.delays) is some(jobs) {
    prove found.size == jobs.size
    prove every at, job in found {
      job.dropped >= 0
        and detect.has_peaks(job, plan, history, jobs[at])
        and every sweep in job.detections {
          stands_out(plan, history.signal, [], sweep)
            and detect.ends_in_newest(plan, history, sweep)
        }
    }

    prove every job in found { job.dropped <= found.sum(other => other.dropped) }
    prove every job in found {
      every sweep in job.detections { fresh.has(sweep) }
    }
  }
}

proof fn second_search_only_adds(
  plan: Plan,
  history: History,
  held: [group.Piece],
  fresh: [Detection],
  all: [Detection],
) {
  require history.shows(plan, []) and replay.with_missed(plan, history, held, fresh) == some(all)
  claim every sweep in fresh { all.has(sweep) }
  claim every sweep in all {
    fresh.has(sweep)
      or (stands_out(plan, history.signal, [], sweep)
        and detect.ends_in_newest(plan, history, sweep))
  }
}

proof fn exact_stays(
  plan: Plan,
  earlier: [Stretch],
  channels: Stretch,
  accepted: [Detection],
  more: [Detection],
  sweep: Detection,
) {
  require is_exact(plan, earlier, accepted, sweep)
  claim is_exact(plan, earlier + [channels], accepted + more, sweep)

  prove every at in 0..accepted.size {
    every first in 0..at + 1 {
      if stands_out(plan, earlier, accepted[first..at], sweep) {
        stands_out(plan, earlier + [channels], (accepted + more)[first..at], sweep)
      }
    }
  } by {
    signal.ended_sweep_stays(plan, earlier, channels, accepted[first..at], sweep)
  }
}

proof fn step_keeps_sums(plan: Plan, run: Run, step: Step, next: Run) {
  require run.history.shows(plan, [])
    and sums_are_exact(plan, run)
    and held_is_real(plan, run)
    and is_step(plan, run, step, next)
  claim sums_are_exact(plan, next)

  spec more = step.grouped.accepted
  prove every sweep in run.accepted {
    is_exact(plan, next.history.signal, next.accepted, sweep)
  } by {
    exact_stays(plan, run.history.signal, step.channels, run.accepted, more, sweep)
  }

  prove every at, sweep in more { is_exact(plan, next.history.signal, next.accepted, sweep) } by {
    if sweep.time < settled_before(plan, run) {} else {
      prove stands_out(
        plan,
        next.history.signal,
        next.accepted[run.accepted.size..run.accepted.size + at],
        sweep,
      )
    }
  }
}

proof fn step_keeps_trains(plan: Plan, run: Run, step: Step, next: Run) {
  require run.history.shows(plan, [])
    and sums_are_exact(plan, run)
    and trains_are_real(plan, run)
    and held_is_real(plan, run)
    and is_step(plan, run, step, next)
  claim trains_are_real(plan, next)

  spec more = step.grouped.accepted
  spec since = settled_before(plan, run)
  spec given = run.held + step.fresh.map(detection => group.Piece { detection })
  prove every sweep: Detection {
    if is_real(plan, run.history.signal, run.accepted, sweep) {
      is_real(plan, next.history.signal, next.accepted, sweep)
    }
  } by {
    real_stays(plan, run.history.signal, step.channels, run.accepted, more, sweep)
  }

  prove every sweep: Detection {
    if group.was_left(plan, next.history, given, more, sweep, since) {
      is_real(plan, next.history.signal, next.accepted, sweep)
    }
  } by {
    if sweep.time < since {
      prove run.accepted.has(sweep)
      prove is_real(plan, run.history.signal, run.accepted, sweep)
    } else {
      prove every turn in 0..more.size + 1 {
        next.accepted[run.accepted.size..run.accepted.size + turn] == more[..turn]
      }
    }
  }
}

proof fn real_stays(
  plan: Plan,
  earlier: [Stretch],
  channels: Stretch,
  accepted: [Detection],
  more: [Detection],
  sweep: Detection,
) {
  require is_real(plan, earlier, accepted, sweep)
  claim is_real(plan, earlier + [channels], accepted + more, sweep)

  prove every end in 0..accepted.size + 1 {
    every first in 0..end + 1 {
      if stands_out(plan, earlier, accepted[first..end], sweep) {
        stands_out(plan, earlier + [channels], (accepted + more)[first..end], sweep)
      }
    }
  } by {
    signal.ended_sweep_stays(plan, earlier, channels, accepted[first..end], sweep)
  }
}

proof fn step_keeps_held(plan: Plan, run: Run, step: Step, next: Run) {
  require run.history.shows(plan, []) and held_is_real(plan, run) and is_step(plan, run, step, next)
  claim held_is_real(plan, next)

  prove every piece in run.held {
    if stands_out(plan, run.history.signal, [], piece.detection) {
      stands_out(plan, next.history.signal, [], piece.detection)
    }
  } by {
    signal.ended_sweep_stays(plan, run.history.signal, step.channels, [], piece.detection)
  }
}

proof fn step_keeps_order(plan: Plan, run: Run, step: Step, next: Run) {
  require run.history.shows(plan, [])
    and are_in_order(plan, run.sent)
    and sent_has_settled(plan, run)
    and is_step(plan, run, step, next)
  claim are_in_order(plan, next.sent) and sent_has_settled(plan, next)
}

proof fn step_keeps_peaks(plan: Plan, run: Run, step: Step, next: Run) {
  require run.history.shows(plan, [])
    and drops_nothing_silently(plan, run)
    and is_step(plan, run, step, next)
  claim drops_nothing_silently(plan, next)

  prove every sweep: Detection {
    if is_peak(plan, next.history.signal, sweep) and sweep.time >= settled_before(plan, next) {
      is_held_or_warned_of(plan, next, sweep)
    }
  } by {
    if end_of(sweep) <= run.history.end_row {
      was_peak_before(plan, run, step, next, sweep)
      prove is_held_or_warned_of(plan, run, sweep)
    }
  }
}

proof fn step_keeps_strongest(plan: Plan, run: Run, step: Step, next: Run, sweep: Detection) {
  require is_accounted_for(plan, run)
    and is_step(plan, run, step, next)
    and is_strongest(plan, next, sweep)
  claim stands_for_its_burst(plan, next, sweep)
  claim if group.reaches(plan, sweep, settled_before(plan, next)) {
    group.detections_of(next.held).has(sweep)
  }

  spec since = settled_before(plan, run)
  if end_of(sweep) <= run.history.end_row {
    was_strongest_before(plan, run, step, next, sweep)
    prove stands_for_its_burst(plan, run, sweep)
    prove if group.reaches(plan, sweep, since) { group.detections_of(run.held).has(sweep) }
  } else {
    prove sweep.time >= since and step.fresh.has(sweep)
  }

  spec given = run.held + step.fresh.map(detection => group.Piece { detection })
  prove if group.reaches(plan, sweep, since) {
    group.competes(plan, next.history, given, sweep, since)
  }

  prove is_unrivaled(plan, step.grouped.trains, step.grouped.accepted, sweep)
  prove every candidate in step.grouped.candidates { since <= candidate.time }

  prove if since <= sweep.time < settled_before(plan, next) {
    step.grouped.candidates.has(sweep) or was_sent(run, sweep)
  }
}

proof fn was_strongest_before(plan: Plan, run: Run, step: Step, next: Run, sweep: Detection) {
  require run.history.shows(plan, [])
    and is_step(plan, run, step, next)
    and is_strongest(plan, next, sweep)
  require end_of(sweep) <= run.history.end_row
  claim is_strongest(plan, run, sweep)

  was_peak_before(plan, run, step, next, sweep)
}

proof fn was_peak_before(plan: Plan, run: Run, step: Step, next: Run, sweep: Detection) {
  require run.history.shows(plan, [])
    and is_step(plan, run, step, next)
    and is_peak(plan, next.history.signal, sweep)
  require end_of(sweep) <= run.history.end_row
  claim is_peak(plan, run.history.signal, sweep)

  signal.ended_sweep_stays(plan, run.history.signal, step.channels, [], sweep)
  prove every rival: Detection {
    if stands_out(plan, run.history.signal, [], rival) {
      stands_out(plan, next.history.signal, [], rival)
    }
  } by {
    signal.ended_sweep_stays(plan, run.history.signal, step.channels, [], rival)
  }
}

proof fn rows_are_accounted_for(
  plan: Plan,
  run: Run,
  listed: Listed,
  rows: [u8],
  fresh: Int,
  before: [u8],
  after: [u8],
  next: Run,
) {
  require is_accounted_for(plan, run)
    and identical(replay.with_rows(plan, run, listed, rows, fresh, before, after), some(next))
  claim is_accounted_for(plan, next)

  if max(rows.size, max(before.size, after.size)) <= Size.max_items()
      and 1 <= fresh <= min(rows.size / plan.channels, plan.stretch_rows)
      and replay.cleaned(plan, listed, rows, fresh, before, after) is some(channels)
      and replay.masked_in(channels) is some(mask) {
    if mask == run.mask {
      stretch_is_accounted_for(plan, run, channels, next)
    } else {
      spec line = Event.mask(run.history.end_row, mask)
      spec told = Run { ..run, mask, sent: run.sent + [line] }
      stretch_is_accounted_for(plan, told, channels, next)
    }
  }
}

proof fn stretches_are_accounted_for(plan: Plan, changes: [Change], bytes: [u8], after: [u8]) {
  decreases bytes.size
  claim if replay.of_stretches(plan, changes, bytes, after) is some(run) {
    is_accounted_for(plan, run)
  }

  spec last = bytes.size - stretch_bytes(plan)
  spec before = replay.before_last_stretch(plan, bytes)
  spec listed = lists.around(plan, changes, last)
  if last >= 0
      and replay.of_stretches(plan, changes, bytes[..last], bytes[last..]) is some(run)
      and replay.with_rows(plan, run, listed, bytes[last..], plan.stretch_rows, before, after)
        is some(next) {
    stretches_are_accounted_for(plan, changes, bytes[..last], bytes[last..])
    rows_are_accounted_for(plan, run, listed, bytes[last..], plan.stretch_rows, before, after, next)
  }

  if last < 0 {
    prove every sweep: Detection { not stands_out(plan, [], [], sweep) } by {
      signal.silence_is_quiet(plan, [], [], sweep)
    }
  }
}

proof fn silence_is_accounted_for(plan: Plan, run: Run, end: Int) {
  require is_accounted_for(plan, run)
  decreases end + plan.settling_rows() - run.history.end_row
  claim if replay.settled(plan, run, end) is some(last) { is_accounted_for(plan, last) }

  if settled_before(plan, run) < end
      and replay.silence(plan) is some(channels)
      and replay.with_stretch(plan, run, channels) is some(next) {
    stretch_is_accounted_for(plan, run, channels, next)
    silence_is_accounted_for(plan, next, end)
  }
}

proof fn stream_is_accounted_for(plan: Plan, changes: [Change], stream: [u8], last: Run) {
  require identical(replay.complete(plan, changes, stream), some(last))
  claim is_accounted_for(plan, last)

  spec rest = stream.size % stretch_bytes(plan)
  spec whole = stream[..stream.size - rest]
  spec fresh = rest / plan.channels
  spec listed = lists.around(plan, changes, whole.size)
  spec rows = replay.last_measured(plan, listed, stream) else []
  spec before = replay.before_ending(plan, changes, stream, rows)
  stretches_are_accounted_for(plan, changes, whole, stream[whole.size..])
  if replay.of_stretches(plan, changes, whole, stream[whole.size..]) is some(run) {
    if fresh == 0 {
      silence_is_accounted_for(plan, run, run.history.end_row)
    } else if replay.with_rows(plan, run, listed, rows, fresh, before, []) is some(next) {
      rows_are_accounted_for(plan, run, listed, rows, fresh, before, [], next)
    }
  }
}

proof fn all_has_settled(plan: Plan, changes: [Change], stream: [u8], run: Run) {
  require is_accounted_for(plan, run) and reflects_bytes(plan, changes, stream, run)
  require settled_before(plan, run) * plan.channels >= stream.size
  claim nothing_is_left(plan, stream, run)

  prove every sweep: Detection {
    if stands_out(plan, run.history.signal, [], sweep) { sweep.time < settled_before(plan, run) }
  } by {
    begins_in_the_stream(plan, changes, stream, run, [], sweep)
  }

  prove every at in 0..run.accepted.size {
    every first in 0..at + 1 {
      if stands_out(plan, run.history.signal, run.accepted[first..at], run.accepted[at]) {
        run.accepted[at].time < settled_before(plan, run)
      }
    }
  } by {
    begins_in_the_stream(plan, changes, stream, run, run.accepted[first..at], run.accepted[at])
  }
}

proof fn begins_in_the_stream(
  plan: Plan,
  changes: [Change],
  stream: [u8],
  run: Run,
  takers: [Detection],
  sweep: Detection,
) {
  require run.history.shows(plan, []) and reflects_bytes(plan, changes, stream, run)
  require stands_out(plan, run.history.signal, takers, sweep)
  claim sweep.time * plan.channels < stream.size

  if sweep.time * plan.channels >= stream.size {
    signal.silence_is_quiet(plan, run.history.signal, takers, sweep)
  }
}
