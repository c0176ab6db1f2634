import ./feed { candidates, events_of, labeled }
import ./plan { Request }
import ./sky { Sky }

// Stretches are 256 rows, and the trials are 0, 10, ... 300.
fn wide_plan(channels: Int) -> Plan { sky.plan_for(channels, List.filled_by(31, i => 10 * i)) }

// Each candidate's time, delay and width.
fn shapes(observed: Sky) -> List<(Int, Int, Int)> {
  candidates(wide_plan(observed.channels), observed)
    .map(found => { (Int(found.time), Int(found.delay), Int(found.width)) })
}

test "noise gives no candidates, however long the stream is" {
  expect shapes(sky.noisy(16, each(0, 1, 2, 9, 255, 256, 257, 2000), 1)) == []
}

test "a pulse gives one candidate, from faint to saturating" {
  (width, height) = each((1, 12), (4, 8), (16, 12), (1, 150), (4, 150), (16, 200))
  var observed = sky.noisy(32, 900, 2)
  observed.add_pulse(time: 400, delay: 200, width, height)
  expect shapes(observed) == [(400, 200, width)]
}

test "a pulse gives one candidate wherever it falls" (time: u16, trial: u8, seed: u8) {
  delay = 10 * (Int(trial) % 31)
  start = Int(time) % (797 - delay)
  var observed = sky.noisy(16, 800, seed)
  observed.add_pulse(start, delay, width: 4, height: 30)
  expect shapes(observed) == [(start, delay, 4)]
}

test "a pulse is found whole as either of its ends crosses a stretch's boundary" {
  time = each(221, 251) + each(0..7)
  var observed = sky.noisy(16, 400, 3)
  observed.add_pulse(time, delay: 30, width: 4, height: 15)
  expect shapes(observed) == [(time, 30, 4)]
}

test "a burst in the stream's very first or last rows has its own time and width" {
  (time, rows) = each((0, 300), (296, 300), (508, 512))
  var observed = sky.noisy(16, rows, 0)
  observed.add_pulse(time, delay: 0, width: 4, height: 30)
  expect shapes(observed) == [(time, 0, 4)]
}

test "a sweep that the stream's start or end cuts off is still found" {
  time = each(-60, 400)
  var observed = sky.noisy(32, 520, 4)
  observed.add_pulse(time, delay: 200, width: 2, height: 30)
  expect shapes(observed) == [(time, 200, 2)]
}

test "a burst with no delay is interference, even if no trial asks for that" {
  var observed = sky.noisy(16, 400, 5)
  observed.add_pulse(time: 100, delay: 0, width: 2, height: 60)
  observed.add_pulse(time: 300, delay: 50, width: 2, height: 60)
  found = candidates(sky.plan_for(16, [25, 50]), observed)
  expect found.map(one => (one.time, group.label(one))) == [(100, :interference), (300, :pulse)]
}

test "a faint pulse survives bright interference that crosses it" {
  (time, seed) = each((310, 1), (400, 2), (510, 3), (590, 4))
  var observed = sky.noisy(64, 900, seed)
  observed.add_pulse(time: 300, delay: 300, width: 2, height: 5)
  observed.add_pulse(time, delay: 0, width: 4, height: 150)
  expect shapes(observed) == [(300, 300, 2), (time, 0, 4)]
}

test "a sweep that crosses many bursts doesn't add them up into a pulse" {
  var observed = sky.noisy(32, 900, 6)
  for time in 200..600 by 40 { observed.add_pulse(time, delay: 0, width: 1, height: 120) }
  expect shapes(observed) == List.filled_by(10, i => (200 + 40 * i, 0, 1))
}

test "a pulsar whose sweeps overlap in time gives a candidate for each turn" {
  var observed = sky.noisy(32, 1100, 7)
  for turn in 0..20 {
    observed.add_pulse(100 + 33 * turn, delay: 250, width: 2, height: 40)
  }

  expect shapes(observed) == List.filled_by(20, turn => (100 + 33 * turn, 250, 2))
}

test "a bright pulse in part of the band gives one candidate" {
  (first, last) = each((0, 15), (24, 39), (48, 63))
  var observed = sky.noisy(64, 800, 8)
  for channel in first..=last {
    observed.raise(observed.arrival(300, 150, channel), channel, 150)
  }

  expect shapes(observed) == [(300, 150, 1)]
}

test "a bright pulse with a long tail, between two trials, gives one candidate" {
  (time, delay) = each((200, 154), (240, 35), (330, 295))
  var observed = sky.noisy(64, 800, time)
  for row in 0..25 {
    observed.add_pulse(time + row, delay, width: 1, height: 150 >> (row / 3))
  }

  [(found_time, found_delay, _)] = shapes(observed) else panic("expected one candidate")
  expect (found_time - time).abs() <= 5 and (found_delay - delay).abs() <= 6
}

test "a pulse that's wider than the widest that's tried gives one candidate" {
  var observed = sky.noisy(32, 800, 9)
  observed.add_pulse(time: each(200, 240, 300), delay: 100, width: 30, height: 60)
  expect shapes(observed).size == 1
}

test "what a listed channel holds changes nothing" (seed: u8, channel: u8) {
  listed = Int(channel) % 16
  plan = Plan(Request { ..sky.request(16, [20, 40]), mask: [listed] })
  var observed = sky.noisy(16, 400, seed)
  observed.add_pulse(time: 230, delay: 40, width: 2, height: 20)
  before = events_of(plan, observed)
  observed.jam(listed, seed)
  expect events_of(plan, observed) == before and before.any(event => event is :candidate(_))
}

test "a noisy channel contributes as little as a listed one" {
  var observed = sky.noisy(16, 600, 10)
  observed.jam(5, 1)
  observed.add_pulse(time: 230, delay: 40, width: 2, height: 20)
  listing = Plan(Request { ..sky.request(16, [20, 40]), mask: [5] })
  expect events_of(sky.plan_for(16, [20, 40]), observed) == events_of(listing, observed)
  expect candidates(listing, observed).size == 1
}

test "with every channel masked, nothing is found" {
  var observed = sky.noisy(2, 300, 11)
  observed.add_pulse(time: 100, delay: 0, width: 1, height: 150)
  expect candidates(Plan(Request { ..sky.request(2, [20]), mask: [0, 1] }), observed) == []
}

data Flash { time: u8, delay: u8, width: u8, height: i8 }

test "any sky is reported in order, and the same in pieces of any size" (
  flashes: List<Flash>,
  piece: u8,
  widest: u8,
) {
  var observed = sky.flat(6, 700)
  for flash in flashes {
    observed.add_pulse(3 * Int(flash.time), flash.delay, flash.width % 20, flash.height)
  }

  plan = Plan(Request { ..sky.request(6, [3, 50, 120, 255]), max_width: 1 << (widest % 5) })
  events = events_of(plan, observed)
  expect events_of(plan, observed, 1 + Int(piece)) == events

  var earliest = Int.min_value()
  for event in events {
    if event is :searched(row) { earliest = max(earliest, row) }
    if event is :candidate(found) {
      expect found.time >= earliest and found.strength() >= 7.0
      earliest = found.time
    }
  }
}

test "noise can't pass a local burst off as a pulse with a slight delay" {
  var observed = sky.noisy(16, 256, each(0..3))
  observed.add_pulse(time: 100, delay: 0, width: each(3, 6, 12, 20), height: 60)
  found = candidates(sky.plan_for(16, List.filled_by(10, delay => delay)), observed)
  expect found.map(one => group.label(one)) == [:interference]
}

test "a faint pulse isn't lost to the shadows of a bright one that's still arriving" {
  // The faint one ends just before the boundary at 512, and the bright one after it.
  time = each(200, 204, 208)
  var observed = sky.noisy(32, 700, 12)
  observed.add_pulse(time, delay: 300, width: 1, height: 8)
  observed.add_pulse(time + 20, delay: 300, width: 4, height: 150)
  expect shapes(observed) == [(time, 300, 1), (time + 20, 300, 4)]
}

test "a local burst in a few channels gets a delay that crosses them within about its width" {
  var observed = sky.noisy(64, 256, each(0..6))
  for channel in 24..28 {
    for row in 200..208 { observed.raise(row, channel, 40) }
  }

  [(_, delay, _)] = shapes(observed) else panic("expected one candidate")
  expect observed.arrival(0, delay, 27) - observed.arrival(0, delay, 24) <= 8
}

test "a bright pulse in five channels is found on a boundary" {
  time = each(222..240)
  var observed = sky.noisy(16, 400, 1)
  for channel in 6..11 {
    for row in 0..4 {
      observed.raise(observed.arrival(time, 60, channel) + row, channel, 120)
    }
  }

  expect shapes(observed) == [(time, 60, 4)]
}

test "a sweep that the stream's end cuts off is as strong wherever in a stretch that is" {
  strengths = [512, 513, 540, 700].map(rows => {
    var observed = sky.flat(32, rows)
    observed.add_pulse(time: rows - 50, delay: 300, width: 2, height: 8)
    candidates(sky.plan_for(32, [300]), observed).map(found => found.strength().round())
  })

  expect strengths[0].size == 1 and strengths.all(strength => strength == strengths[0])
}

test "a faint pulse on a boundary isn't lost among the shadows of a bright pulsar" {
  // The faint one ends just before the boundary at 1024, and the last turn after it.
  time = 720
  var observed = sky.noisy(32, 1100, 12)
  observed.add_pulse(time, delay: 300, width: 1, height: 11)
  for turn in [170, 370, 570, 740] { observed.add_pulse(turn, delay: 300, width: 4, height: 150) }
  found = candidates(sky.plan_for(32, List.filled_by(601, delay => delay)), observed)
  expect found.map(one => (one.time, Int(one.delay)))
    == [170, 370, 570, time, 740].map(start => (start, 300))
}

// The channels that are masked in a row.
fn mask_in(events: [Event], row: Int) -> List<Int> {
  var mask = List<Int>()
  for event in events {
    if event is :mask(from_row, channels) and from_row <= row { mask = channels }
  }

  mask
}

test "a bright pulse in three or more channels is found whole, wherever a boundary cuts it" (
  first: u8,
  count: u8,
  trial: u8,
  width_power: u8,
  offset: u8,
  rows_after: u8,
) {
  (lit, delay, width) = (3 + Int(count) % 3, 300 + 100 * (Int(trial) % 6), 1 << (width_power % 5))
  top = Int(first) % (17 - lit)

  // The boundary at 256 is somewhere among its rows, and the last stretch can be a short one.
  band = sky.flat(16, 0)
  lit_rows = band.arrival(width, delay, top + lit - 1) - band.arrival(0, delay, top)
  before = Int(offset) * lit_rows / 255 % 256
  time = 256 - before - band.arrival(0, delay, top)
  var observed = sky.noisy(16, 256 - before + lit_rows + rows_after + 1, first)
  observed.add_in(top, lit, time, delay, width, height: 140)

  events = events_of(sky.plan_for(16, [delay, 800]), observed)
  found = events.filter(event => event is not :searched(_))
  expect found is [:candidate(only)] and (only.time, only.delay, only.width) == (time, delay, width)
}

type Beyond = nothing | same_channels | higher_channels | whole_band

test "a lone burst beside a boundary is masked, unless a sweep carries it on" (
  beyond: Beyond,
  channel: u8,
  is_pair: Bool,
  before: u8,
  after: u8,
) {
  (first, count) = (2 + Int(channel) % 13, if is_pair { 2 } else { 1 })
  var observed = sky.noisy(16, 600, channel)
  observed.add_in(first, count, time: 248 - Int(before) % 20, delay: 0, width: 8, height: 120)

  time = 260 + Int(after) % 20
  match beyond {
    :nothing => {}
    :same_channels => observed.add_in(first, count, time, delay: 0, width: 8, height: 120)
    :higher_channels => observed.add_in(first - 2, 2, time, delay: 0, width: 8, height: 120)
    :whole_band => observed.add_pulse(time, delay: 0, width: 8, height: 120)
  }

  events = events_of(sky.plan_for(16, [300]), observed)
  expect mask_in(events, 0) == List.filled_by(count, at => first + at)
}

type Profile = steady | rising | flickering | sloped

// Adds a burst with no delay, which is up to `height` high.
fn add_interference(edit observed: Sky, profile: Profile, time: Int, width: Int, height: Int) {
  for row in 0..width {
    for channel in 0..observed.channels {
      observed.raise(time + row, channel, match profile {
        :steady => height
        :rising => height * (width + row) / (2 * width)
        :flickering => height - height * (row % 3) / 4
        :sloped => height - height * channel / (2 * observed.channels)
      })
    }
  }
}

test "interference of up to four times the widest pulse is never called a pulse" (
  profile: Profile,
  time: u8,
  width: u8,
  height: u8,
) {
  var observed = sky.noisy(16, 600, width % 4)
  add_interference(edit observed, profile, 2 * Int(time), 1 + width % 64, 24 + Int(height) / 2)
  found = candidates(sky.plan_for(16, List.filled_by(25, trial => 4 * trial)), observed)
  expect labeled(found, :pulse) == [] and labeled(found, :interference) != []
}

test "faint interference that's wider than the widest pulse isn't called one either" {
  var observed = sky.noisy(16, 400, each(0..6))
  observed.add_pulse(time: 220, delay: 0, width: each(20, 40, 64), height: 3)
  found = candidates(sky.plan_for(16, List.filled_by(25, trial => 4 * trial)), observed)
  expect found.map(one => group.label(one)) == [:interference]
}

test "pulses that follow closely aren't taken for one wide burst of interference" {
  var observed = sky.noisy(32, 400, 1)
  for turn in 0..8 {
    observed.add_pulse(100 + 7 * turn, delay: 20, width: 1, height: 20)
  }

  for turn in 0..5 {
    observed.add_pulse(280 + 10 * turn, delay: 20, width: 2, height: 20)
  }

  expect shapes(observed)
    == List.filled_by(8, turn => (100 + 7 * turn, 20, 1))
      + List.filled_by(5, turn => (280 + 10 * turn, 20, 2))
}

test "each pulse of a close train is sent, though they're stronger together" (
  time: u8,
  count: u8,
  spacing: u8,
  trial: u8,
  height: u8,
) {
  (times, delay) = (train_times(time, count, spacing), 20 + 20 * (Int(trial) % 3))
  var observed = sky.noisy(64, 1400, time % 4)
  for start in times {
    observed.add_pulse(start, delay, width: 2, height: 8 + height / 2)
  }

  found = candidates(Plan(Request { ..sky.request(64, [20, 40, 60]), max_width: 64 }), observed)
  expect found.map(one => (one.time, Int(one.delay), Int(one.width)))
    == times.map(start => (start, delay, 2))
}

// Up to 24 times, somewhere near the boundary at 1024.
fn train_times(first: u8, count: u8, spacing: u8) -> List<Int> {
  List.filled_by(3 + count % 22, turn => 520 + 2 * Int(first) + (9 + spacing % 4) * turn)
}

test "a burst keeps its whole sum under sharper pulses, unless they make a stronger train" {
  // They all settle in the first stretch.
  count = each(1, 2, 3, 7)
  var observed = sky.flat(32, 1024)
  observed.add_pulse(time: 300, delay: 0, width: 64, height: 6)
  for turn in 0..count {
    observed.add_pulse(100 + 9 * turn, delay: 400, width: 2, height: 30)
  }

  found = candidates(Plan(Request { ..sky.request(32, [400]), max_width: 64 }), observed)
  whole_sum = observed.cells[300 * 32..364 * 32].sum(cell => 128 * (Int(cell) - 100))
  expect labeled(found, :pulse).size == count
  expect labeled(found, :interference) is [burst]
    and (burst.time, burst.width) == (300, 64)
    and (burst.sum == whole_sum) == (count < 7)
}

test "a close train of sparks isn't split into pulses" (
  time: u8,
  count: u8,
  spacing: u8,
  height: u8,
) {
  var observed = sky.noisy(32, 1400, time % 4)
  for start in train_times(time, count, spacing) {
    observed.add_pulse(start, delay: 0, width: 2, height: 8 + height / 2)
  }

  found = candidates(Plan(Request { ..sky.request(32, [2, 4, 20, 60]), max_width: 64 }), observed)

  // Noise can make a delay the best fit for the widest sweep across them.
  expect found != [] and labeled(found, :pulse).all(pulse => pulse.width == 64)
}

test "close bursts that settle in different stretches don't all give way to each other" {
  var observed = sky.noisy(64, 600, each(0..12))
  (times, width) = each(([338, 382, 426], 37), ([376, 394, 412], 12))
  for time in times { observed.add_pulse(time, delay: 0, width, height: 8) }
  expect labeled(candidates(sky.plan_for(64, [20, 320]), observed), :interference) != []
}

test "the rows beside interference count toward a pulse that crosses it" (time: u8, width: u8) {
  (first, count) = (320 + Int(time) % 180, 1 + Int(width) % 64)
  var observed = sky.flat(32, 900)
  observed.add_pulse(time: 300, delay: 300, width: 2, height: 8)
  observed.add_pulse(first, delay: 0, count, height: 120)

  // What it has outside the interference, and what it has three rows or more from it.
  rows = List.filled_by(64, at => observed.arrival(300 + at % 2, 300, at / 2))
  sums_beyond = [0, 3].map(gap => {
    8 * 128 * rows.count(row => row < first - gap or row >= first + count + gap)
  })

  [found] = labeled(candidates(wide_plan(32), observed), :pulse) else panic("expected one pulse")
  expect (found.time, found.delay) == (300, 300) and sums_beyond[1] <= found.sum <= sums_beyond[0]
}

// Puts interference three or more rows from a pulse, before it if `gap` is negative and otherwise
// after it. The pulse has to be unharmed.
fn expect_unharmed(delay: Int, width: Int, gap: Int, rows: Int, height: Int) {
  plan = sky.plan_for(32, List.filled_by(16, trial => 10 * trial))
  var observed = sky.noisy(32, 600, 1)
  observed.add_pulse(time: 230, delay, width, height: 16 / width.isqrt())
  [alone] = candidates(plan, observed) else panic("expected one candidate")

  time = if gap < 0 { 228 + gap - rows } else { 233 + delay + width + gap }
  observed.add_pulse(time, delay: 0, rows, height)
  expect labeled(candidates(plan, observed), :pulse) is [found]
    and (found.time, found.delay, found.width) == (alone.time, alone.delay, alone.width)
    and 0.9 < found.strength() / alone.strength() < 1.1
}

test "a pulse that's clear of a rise or a dip keeps its strength, however near it is" (
  trial: u8,
  width_power: u8,
  gap: i8,
  rows: u8,
  height: i8,
) {
  width = 1 << (width_power % 5)
  delay = width.round_up(10) + 10 * (Int(trial) % 14)
  expect_unharmed(delay, width, gap / 2, 1 + Int(rows) % 64, height)
}

type Fade = bell | sudden_start | sudden_end

test "the tails of interference that fades in or out aren't pulses, or lines of their own" (
  fade: Fade,
  time: u8,
  half_width: u8,
  height: u8,
) {
  var observed = sky.noisy(32, 500, time % 4)
  for offset in -60..=60 {
    distance = 2.0 * F64(offset) / F64(2 + half_width % 15)
    share = match fade {
      :bell => 0.5.pow(distance * distance)
      :sudden_start => if offset < 0 { 0.0 } else { 0.5.pow(distance) }
      :sudden_end => if offset > 0 { 0.0 } else { 0.5.pow(-distance) }
    }

    here = (F64(20 + height / 2) * share).round().to_int_clamped(0, 255)
    observed.add_pulse(120 + Int(time) + offset, delay: 0, width: 1, here)
  }

  found = candidates(sky.plan_for(32, List.filled_by(25, trial => 2 * trial)), observed)
  expect found.map(one => group.label(one)) == [:interference]
}

test "the widest pulse keeps its strength near a rise or a dip, however bright it is" {
  plan = sky.plan_for(256, [150])
  var observed = sky.noisy(256, 256, 1)
  observed.add_pulse(time: 10, delay: 150, width: 16, height: each(4, 12, 20, 32, 36, 40, 60))
  [alone] = candidates(plan, observed) else panic("expected one candidate")

  observed.add_pulse(time: 190, delay: 0, width: 64, height: each(-20, 20))
  expect labeled(candidates(plan, observed), :pulse) is [found]
    and 0.9 < found.strength() / alone.strength() < 1.1
}

test "a wide pulse that ends just before bright interference is found" {
  expect_unharmed(delay: 20, width: 16, gap: 2, rows: 13, height: 120)
}

test "a wide pulse is unharmed by the edge of bright interference" (trial: u8, gap: i8, rows: u8) {
  expect_unharmed(20 + 10 * (Int(trial) % 4), each(8, 16), gap % 4, 1 + Int(rows) % 64, height: 150)
}

test "bright interference with a slight delay leaves no slivers that become pulses" (
  delay: u8,
  width: u8,
  height: u8,
) {
  rows = 8 + Int(width) % 9
  var observed = sky.noisy(64, 256, width % 4)
  observed.add_pulse(time: 100, Int(delay) % (rows / 2), rows, height: 20 + Int(height) / 2)
  found = candidates(sky.plan_for(64, List.filled_by(12, trial => 3 * trial)), observed)
  expect found.map(one => group.label(one)) == [:interference]
}
