// With `drift`, a pulsar gives one pulse for each turn and nothing else, wherever it starts or
// stops.
import /test/sky { Sky }
import /test/strength { keeps_strength }
import ./detect { Detection }
import ./feed { labeled }
import ./plan { Plan, Request }

// Stretches are 256 rows, and the trials are 0, 20, ... 320.
fn plan_for(observed: Sky) -> Plan {
  request = feed.request(observed.channels, feed.trials(17, step: 20))
  Plan(Request { ..request, drift: true })
}

data Pulsar { delay: Int, width: Int, period: Int, height: Int }

// Returns the times of its turns, from `first` until `end`.
fn Pulsar.add_to(self, edit observed: Sky, first: Int, end: Int) -> List<Int> {
  times = List.filled_by((end - first).ceil_div(@period), turn => first + turn * @period)
  for time in times { observed.add_pulse(time, @delay, @width, @height) }
  times
}

// A turn that the stream cuts off may be sent with another time and delay, or not at all.
fn Pulsar.expect_just(self, times: [Int], found: [Detection], rows: Int) {
  (first, last) = (times[0], times[times.size - 1])
  latest = rows - @delay - @width
  sent =
    found.filter(one => (one.time >= 0 or first >= 0) and (one.time <= latest or last <= latest))
  whole = times.filter(time => 0 <= time <= latest)
  expect labeled(found, :interference) == []
  expect sent.map(one => (one.time, Int(one.delay))) == whole.map(time => (time, @delay))
}

// Any pulsar that's on for at most an eighth of the time, and whose delay is at least 20 widths.
data Drawn { width_power: u8, trial: u8, rest: u8, height: u8, is_wide_band: Bool }

fn Drawn.channels(self) -> Int {
  if @is_wide_band { 512 } else { 128 }
}

// It has a strength of 24 or more, up to one that saturates. The low ones are the hardest.
fn Drawn.pulsar(self) -> Pulsar {
  width = 1 << ((Int(@width_power) + 2) % 5)
  Pulsar {
    delay: 20 * (width + Int(@trial) % (17 - width)),
    width,
    period: 8 * width + Int(@rest).pow(2) * width / 4096,
    height: 96.ceil_div((@channels() * width).isqrt())
      + Int(@height) % 16
      + Int(@height).pow(3) / 100_000,
  }
}

test "a pulsar that falls silent and comes back gives just its pulses" (
  drawn: Drawn,
  stop: u8,
  silence: u8,
  seed: u8,
) {
  pulsar = drawn.pulsar()
  var observed = sky.noisy(drawn.channels(), 1024, seed)
  times = pulsar.add_to(edit observed, first: -pulsar.delay, end: stop)
    + pulsar.add_to(edit observed, first: Int(stop) + pulsar.period + silence, end: 1024)
  pulsar.expect_just(times, feed.candidates(plan_for(observed), observed), observed.rows())
}

test "a pulse that's clear of a pulsar keeps its strength, before it or after it" (
  drawn: Drawn,
  start: u8,
  rows_on: u8,
  is_after: Bool,
  seed: u8,
) {
  pulsar = drawn.pulsar()
  first = 180 + Int(start)
  end = first + 256 - rows_on
  time = if is_after { end + pulsar.delay + 2 * pulsar.width } else { first - 180 }
  var observed = sky.noisy(drawn.channels(), max(time + 180, end + 400), seed)
  observed.add_pulse(time, delay: 160, width: 8, height: if drawn.is_wide_band { 1 } else { 2 })
  [alone] = feed.candidates(plan_for(observed), observed) else panic("expected one candidate")

  times = pulsar.add_to(edit observed, first, end)
  var found = feed.candidates(plan_for(observed), observed)
  faint = found.remove(if is_after { found.size - 1 } else { 0 })
  expect (faint.time - time).abs() <= 2 and keeps_strength(faint.strength(), alone.strength())
  pulsar.expect_just(times, found, observed.rows())
}

// A sweep of 256 rows is twice as strong as any one pulse of such a train.
fn expect_fine_train(pulsar: Pulsar, first: Int, end: Int, seed: Int) {
  var observed = sky.noisy(256, 2304, seed)
  times = pulsar.add_to(edit observed, first, end)
  plan = Plan(Request { ..feed.request(256, [pulsar.delay]), max_width: 64, drift: true })
  pulsar.expect_just(times, feed.candidates(plan, observed), observed.rows())
}

test "a close train of one-row pulses isn't interference where the stream's start cuts it off" {
  (delay, height, end, seed) = each((760, 7, 1200, 1), (1040, 27, 2304, 160))
  expect_fine_train(Pulsar { delay, width: 1, period: 8, height }, first: -delay, end, seed)
}

test "nor is any such train, wherever it starts and stops, with a delay of about a stretch" (
  longer: u8,
  rest: u8,
  height: u8,
  start: u8,
  stop: u8,
) {
  pulsar = Pulsar {
    delay: 760 + 2 * Int(longer),
    width: 1,
    period: 8 + rest % 3,
    height: 7 + height / 8,
  }

  expect_fine_train(
    pulsar,
    first: 4 * Int(start) - pulsar.delay,
    end: 2304 - 4 * Int(stop),
    seed: height,
  )
}

test "a burst that such a train crosses is still sent as interference" {
  var observed = sky.noisy(256, 1024, 1)
  pulsar = Pulsar { delay: 400, width: 1, period: 8, height: 16 }
  times = pulsar.add_to(edit observed, first: 100, end: 600)
  observed.add_pulse(time: 500, delay: 0, width: 100, height: each(2, 5, 20))
  plan = Plan(Request { ..feed.request(256, [400]), max_width: 64, drift: true })
  found = feed.candidates(plan, observed)
  expect labeled(found, :pulse).map(one => one.time) == times
  expect labeled(found, :interference) is [burst] and 500 <= burst.time + burst.width / 2 < 600
}

test "a pulsar that's only left in the bottom of the band isn't taken for its noise" {
  var observed = sky.noisy(128, 836, 0)
  observed.add_pulse(time: 598, delay: 160, width: 8, height: 2)
  [alone] = feed.candidates(plan_for(observed), observed) else panic("expected one candidate")

  _ = Pulsar { delay: 160, width: 1, period: 8, height: 19 }.add_to(edit observed, 180, end: 436)
  expect feed.candidates(plan_for(observed), observed).last() is some(faint)
    and keeps_strength(faint.strength(), alone.strength())
}
