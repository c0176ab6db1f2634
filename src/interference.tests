// A burst with no delay is labeled as interference, and spares the pulses around it.
import /test/sky { Sky }
import /test/strength { keeps_strength }
import ./feed { candidates, labeled, shapes, wide_plan }
import ./group

test "a burst with no delay is interference, even if no trial asks for that" {
  var observed = sky.noisy(16, 400, 5)
  observed.add_pulse(time: 100, delay: 0, width: 2, height: 60)
  observed.add_pulse(time: 300, delay: 50, width: 2, height: 60)
  found = candidates(feed.plan_for(16, [25, 50]), observed)
  expect found.map(one => (one.time, group.label(one))) == [(100, :interference), (300, :pulse)]
}

test "a faint pulse survives bright interference that crosses it" {
  (time, seed) = each((310, 1), (400, 2), (510, 3), (590, 4))
  var observed = sky.noisy(64, 900, seed)
  observed.add_pulse(time: 300, delay: 300, width: 2, height: 5)
  observed.add_pulse(time, delay: 0, width: 4, height: 150)
  expect shapes(observed) == [(300, 300, 2), (time, 0, 4)]
}

test "a sweep that crosses many bursts doesn't add them up into a pulse" {
  var observed = sky.noisy(32, 900, 6)
  for time in 200..600 by 40 { observed.add_pulse(time, delay: 0, width: 1, height: 120) }
  expect shapes(observed) == List.filled_by(10, i => (200 + 40 * i, 0, 1))
}

test "noise can't pass a local burst off as a pulse with a slight delay" {
  var observed = sky.noisy(16, 256, each(0..3))
  observed.add_pulse(time: 100, delay: 0, width: each(3, 6, 12, 20), height: 60)
  found = candidates(feed.plan_for(16, feed.trials(10)), observed)
  expect found.map(one => group.label(one)) == [:interference]
}

test "a local burst in a few channels gets a delay that crosses them within about its width" {
  var observed = sky.noisy(64, 256, each(0..6))
  for channel in 24..28 {
    for row in 200..208 { observed.raise(row, channel, 40) }
  }

  [(_, delay, _)] = shapes(observed) else panic("expected one candidate")
  expect observed.arrival(0, delay, 27) - observed.arrival(0, delay, 24) <= 8
}

type Profile = steady | rising | flickering | sloped

// Adds a burst with no delay, which is up to `height` high.
fn add_interference(edit observed: Sky, profile: Profile, time: Int, width: Int, height: Int) {
  for row in 0..width {
    for channel in 0..observed.channels {
      observed.raise(time + row, channel, match profile {
        :steady => height
        :rising => height * (width + row) / (2 * width)
        :flickering => height - height * (row % 3) / 4
        :sloped => height - height * channel / (2 * observed.channels)
      })
    }
  }
}

test "interference of up to four times the widest pulse is never called a pulse" (
  profile: Profile,
  time: u8,
  width: u8,
  height: u8,
) {
  var observed = sky.noisy(16, 600, width % 4)
  add_interference(edit observed, profile, 2 * Int(time), 1 + width % 64, 24 + Int(height) / 2)
  found = candidates(feed.plan_for(16, feed.trials(25, step: 4)), observed)
  expect labeled(found, :pulse) == [] and labeled(found, :interference) != []
}

test "faint interference that's wider than the widest pulse isn't called one either" {
  var observed = sky.noisy(16, 400, each(0..6))
  observed.add_pulse(time: 220, delay: 0, width: each(20, 40, 64), height: 3)
  found = candidates(feed.plan_for(16, feed.trials(25, step: 4)), observed)
  expect found.map(one => group.label(one)) == [:interference]
}

test "close bursts that settle in different stretches don't all give way to each other" {
  var observed = sky.noisy(64, 600, each(0..12))
  (times, width) = each(([338, 382, 426], 37), ([376, 394, 412], 12))
  for time in times { observed.add_pulse(time, delay: 0, width, height: 8) }
  expect labeled(candidates(feed.plan_for(64, [20, 320]), observed), :interference) != []
}

test "the rows beside interference count toward a pulse that crosses it" (time: u8, width: u8) {
  (first, count) = (320 + Int(time) % 180, 1 + Int(width) % 64)
  var observed = sky.flat(32, 900)
  observed.add_pulse(time: 300, delay: 300, width: 2, height: 8)
  observed.add_pulse(first, delay: 0, count, height: 120)

  // What it has outside the interference, and what it has three rows or more from it.
  rows = List.filled_by(64, at => observed.arrival(300 + at % 2, 300, at / 2))
  sums_beyond = [0, 3].map(gap => {
    8 * 128 * rows.count(row => row < first - gap or row >= first + count + gap)
  })

  [found] = labeled(candidates(wide_plan(32), observed), :pulse) else panic("expected one pulse")
  expect (found.time, found.delay) == (300, 300) and sums_beyond[1] <= found.sum <= sums_beyond[0]
}

// Puts interference three or more rows from a pulse, before it if `gap` is negative and otherwise
// after it. The pulse has to be unharmed.
fn expect_unharmed(delay: Int, width: Int, gap: Int, rows: Int, height: Int) {
  plan = feed.plan_for(32, feed.trials(16, step: 10))
  var observed = sky.noisy(32, 600, 1)
  observed.add_pulse(time: 230, delay, width, height: 16 / width.isqrt())
  [alone] = candidates(plan, observed) else panic("expected one candidate")

  time = if gap < 0 { 228 + gap - rows } else { 233 + delay + width + gap }
  observed.add_pulse(time, delay: 0, rows, height)
  expect labeled(candidates(plan, observed), :pulse) is [found]
    and (found.time, found.delay, found.width) == (alone.time, alone.delay, alone.width)
    and keeps_strength(found.strength(), alone.strength())
}

test "a pulse that's clear of a rise or a dip keeps its strength, however near it is" (
  trial: u8,
  width_power: u8,
  gap: i8,
  rows: u8,
  height: i8,
) {
  width = 1 << (width_power % 5)
  delay = width.round_up(10) + 10 * (Int(trial) % 14)
  expect_unharmed(delay, width, gap / 2, 1 + Int(rows) % 64, height)
}

type Fade = bell | sudden_start | sudden_end

test "the tails of interference that fades in or out aren't pulses, or lines of their own" (
  fade: Fade,
  time: u8,
  half_width: u8,
  height: u8,
) {
  var observed = sky.noisy(32, 500, time % 4)
  for offset in -60..=60 {
    distance = 2.0 * F64(offset) / F64(2 + half_width % 15)
    share = match fade {
      :bell => 0.5.pow(distance * distance)
      :sudden_start => if offset < 0 { 0.0 } else { 0.5.pow(distance) }
      :sudden_end => if offset > 0 { 0.0 } else { 0.5.pow(-distance) }
    }

    here = (F64(20 + height / 2) * share).round().to_int_clamped(0, 255)
    observed.add_pulse(120 + Int(time) + offset, delay: 0, width: 1, here)
  }

  found = candidates(feed.plan_for(32, feed.trials(25, step: 2)), observed)
  expect found.map(one => group.label(one)) == [:interference]
}

test "the widest pulse keeps its strength near a rise or a dip, however bright it is" {
  plan = feed.plan_for(256, [150])
  var observed = sky.noisy(256, 256, 1)
  observed.add_pulse(time: 10, delay: 150, width: 16, height: each(4, 12, 20, 32, 36, 40, 60))
  [alone] = candidates(plan, observed) else panic("expected one candidate")

  observed.add_pulse(time: 190, delay: 0, width: 64, height: each(-20, 20))
  expect labeled(candidates(plan, observed), :pulse) is [found]
    and keeps_strength(found.strength(), alone.strength())
}

test "a wide pulse that ends just before bright interference is found" {
  expect_unharmed(delay: 20, width: 16, gap: 2, rows: 13, height: 120)
}

test "a wide pulse is unharmed by the edge of bright interference" (trial: u8, gap: i8, rows: u8) {
  expect_unharmed(20 + 10 * (Int(trial) % 4), each(8, 16), gap % 4, 1 + Int(rows) % 64, height: 150)
}

test "bright interference with a slight delay leaves no slivers that become pulses" (
  delay: u8,
  width: u8,
  height: u8,
) {
  rows = 8 + Int(width) % 9
  var observed = sky.noisy(64, 256, width % 4)
  observed.add_pulse(time: 100, Int(delay) % (rows / 2), rows, height: 20 + Int(height) / 2)
  found = candidates(feed.plan_for(64, feed.trials(12, step: 3)), observed)
  expect found.map(one => group.label(one)) == [:interference]
}
