import /test/sky { Sky }
import ./feed
import ./plan { Request }

// Searches a sky of one stretch.
fn search(plan: Plan, observed: Sky, delays: [Delay]) -> Found {
  var history = History(plan)
  history.push(plan, feed.clean(plan, observed.cells, 256))
  in_newest_stretch(plan, history, delays)
}

test "the strongest detection has the pulse's time, delay, width and sum" {
  (time, width) = each((0, 1), (100, 4), (200, 16))
  var observed = sky.flat(16, 256)
  observed.add_pulse(time, delay: 40, width, height: 10)
  plan = feed.plan_for(16, [20, 40, 60])
  best = search(plan, observed, plan.delays).detections.max_by(found => found.strength())
    else panic("nothing was found")
  expect (best.time, best.delay, best.width, best.sum) == (time, 40, width, 16 * width * 10 * 128)
}

test "strength is counted in the noise's standard deviations" {
  // 64 channels of 4 rows that are each one deviation high make 16 deviations.
  var observed = sky.noisy(64, 256, each(0..4))
  observed.add_pulse(time: 100, delay: 40, width: 4, height: 4)
  found = search(feed.plan_for(64, [40]), observed, [40])
  expect 13.0 < (found.detections.map(peak => peak.strength()).max() else 0.0) < 19.0
}

test "noise alone isn't detected" {
  plan = feed.plan_for(32, [20, 40, 60])
  expect search(plan, sky.noisy(32, 256, each(0..8)), plan.delays) == Found {}
}

test "a sum that is exactly at the threshold is detected" {
  plan = Plan(Request { ..feed.request(2, [0]), max_width: 1 })
  peaks = in_trial(plan, Span { delay: 0, first_row: 0, count: 3 }, [69, 70, 71], [100, 100, 121])
  expect peaks.map(peak => peak.time) == [1]
}

// Searches one trial for 32 pulses with its delay, as the only trial or as one of 4096.
fn search_pulsar(delay: Delay, trials: Int) -> Found {
  var observed = sky.flat(4, 256)
  for time in 0..256 by 8 { observed.add_pulse(time, delay, width: 1, height: 100) }
  search(feed.plan_for(4, feed.trials(trials)), observed, [delay])
}

test "a trial over its quota keeps its strongest, and counts the rest" {
  all = search_pulsar(delay: 1, trials: 1)
  some_of = search_pulsar(delay: 1, trials: 4096)
  expect all.dropped == 0 and some_of.detections.size == 64
  expect some_of.dropped == all.detections.size - 64
  expect some_of.detections.count(peak => peak.width == 1) == 32
}

// The gap is between the pulse's rows and those of a burst with no delay.
data Distant { delay: u8, width_power: u8, height: u8, gap: u8, is_before: Bool }

test "however a burst crowds its trial, a pulse that's clear of it is still detected" (
  distant: Distant,
  seed: u8,
) {
  (delay, width) = (1 + Int(distant.delay) % 40, 1 << (distant.width_power % 4))
  gap = 8 + Int(distant.gap) % 40
  time = if distant.is_before { 96 - gap - delay - width } else { 96 + 64 + gap }
  var observed = sky.noisy(16, 256, seed)
  observed.add_pulse(time, delay, width, height: 16 + Int(distant.height) / 4)
  observed.add_pulse(time: 96, delay: 0, width: 64, height: 150)

  found = search(feed.plan_for(16, feed.trials(4096)), observed, [delay])
  expect found.dropped > 0
  expect found.detections.any(peak => (peak.time, Int(peak.width)) == (time, width))
}

test "the trial with no delay has no quota" {
  found = search_pulsar(delay: 0, trials: 4096)
  expect found.dropped == 0 and found.detections.size > 64
}

test "a tie goes to the shorter delay" {
  undelayed = Detection { time: 9, delay: 0, width: 2, sum: 100, variance: 4 }
  delayed = Detection { ..undelayed, time: 8, delay: 1 }
  expect undelayed.outranks(delayed) and not delayed.outranks(undelayed)
}
