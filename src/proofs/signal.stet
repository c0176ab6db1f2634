// Lemmas about the terms in signal.stet.
part of signal

// A sweep that nothing crosses has its whole sum.
pub proof fn is_left_whole(plan: Plan, signal: [Stretch], takers: [Detection], sweep: Detection) {
  require every taker in takers { not crosses(plan, taker, sweep) }
  claim sum_left(plan, signal, takers, sweep) == sum_left(plan, signal, [], sweep)

  prove every row in 0..sweep.width {
    line_sum(plan, signal, takers, sweep.delay, sweep.time + row)
      == line_sum(plan, signal, [], sweep.delay, sweep.time + row)
  } by {
    prove every channel in 0..plan.channels {
      every taker in takers {
        not takes(plan, taker, channel, arrival(plan, sweep.delay, sweep.time + row, channel))
      }
    }
  }
}

// Another stretch leaves the earlier rows as they were, and supplies the next ones.
pub proof fn grows_at_the_end(
  plan: Plan,
  signal: [Stretch],
  next: Stretch,
  channel: Int,
  row: Int,
) {
  spec offset = row - signal.size * plan.stretch_rows
  claim if offset < 0 {
    value_at(plan, signal + [next], channel, row) == value_at(plan, signal, channel, row)
      and variance_at(plan, signal + [next], channel, row)
        == variance_at(plan, signal, channel, row)
      and floor_at(plan, signal + [next], channel, row) == floor_at(plan, signal, channel, row)
  }

  claim if 0 <= offset < plan.stretch_rows and 0 <= channel < next.size {
    value_at(plan, signal + [next], channel, row) == (next[channel].values.get(offset) else 0)
      and variance_at(plan, signal + [next], channel, row)
        == if offset < next[channel].rows { next[channel].variance } else { 0 }
      and if next[channel].levels == next[0].levels {
        floor_at(plan, signal + [next], channel, row) == next[channel].floor(offset)
      }
  }
}

// So it changes nothing about a sweep that has already ended.
pub proof fn ended_sweep_stays(
  plan: Plan,
  signal: [Stretch],
  next: Stretch,
  takers: [Detection],
  sweep: Detection,
) {
  require end_of(sweep) <= signal.size * plan.stretch_rows
  claim is_tried(plan, signal + [next], sweep) == is_tried(plan, signal, sweep)
  claim stands_out(plan, signal + [next], takers, sweep) == stands_out(plan, signal, takers, sweep)

  prove every row in 0..sweep.width {
    line_sum(plan, signal + [next], takers, sweep.delay, sweep.time + row)
        == line_sum(plan, signal, takers, sweep.delay, sweep.time + row)
      and line_variance(plan, signal + [next], sweep.delay, sweep.time + row, plan.channels)
        == line_variance(plan, signal, sweep.delay, sweep.time + row, plan.channels)
  } by {
    ended_line_stays(plan, signal, next, takers, sweep.delay, sweep.time + row)
  }
}

proof fn ended_line_stays(
  plan: Plan,
  signal: [Stretch],
  next: Stretch,
  takers: [Detection],
  delay: Delay,
  time: Int,
) {
  require time + delay < signal.size * plan.stretch_rows
  claim line_sum(plan, signal + [next], takers, delay, time)
    == line_sum(plan, signal, takers, delay, time)
  claim every channels in 0..plan.channels + 1 {
    line_variance(plan, signal + [next], delay, time, channels)
      == line_variance(plan, signal, delay, time, channels)
  }

  prove every channel in 0..plan.channels {
    row = arrival(plan, delay, time, channel)
    value_at(plan, signal + [next], channel, row) == value_at(plan, signal, channel, row)
      and variance_at(plan, signal + [next], channel, row)
        == variance_at(plan, signal, channel, row)
  }
}

// A sweep that only crosses zeros doesn't stand out.
pub proof fn silence_is_quiet(
  plan: Plan,
  signal: [Stretch],
  takers: [Detection],
  sweep: Detection,
) {
  require every channel in 0..plan.channels {
    every row in sweep.time..end_of(sweep) { value_at(plan, signal, channel, row) == 0 }
  }

  claim not stands_out(plan, signal, takers, sweep)

  prove every row in 0..sweep.width {
    line_sum(plan, signal, takers, sweep.delay, sweep.time + row) == 0
  }

  prove sum_left(plan, signal, takers, sweep) == 0
  prove if sweep.sum == 0 { sweep.strength() < 1.0 }
}
