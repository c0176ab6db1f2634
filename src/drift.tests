import random
import /test/sky { Flash, Sky }
import /test/strength { keeps_strength }
import ./detect { Detection }
import ./feed { events_of, labeled }
import ./plan { ChannelCount, Request }
import ./stretch

// Stretches are 256 rows, and the trials are 0, 20, ... 320.
fn request(channels: ChannelCount) -> Request {
  Request { ..feed.request(channels, feed.trials(17, step: 20)), drift: true }
}

fn candidates(observed: Sky, drift: Bool = true) -> List<Detection> {
  feed.candidates(Plan(Request { ..request(observed.channels), drift }), observed)
}

// The level moves as fast as it may in noise of 4, and turns after each of these runs of rows.
fn zigzag(rows: Int, runs: [u8]) -> List<F64> {
  var levels: List<F64> = [0.0], pace = 0.04
  for run in runs {
    for _ in 0..run { levels.push(levels[levels.size - 1] + pace) }
    pace = -pace
  }

  while levels.size < rows { levels.push(levels[levels.size - 1] + pace) }
  copy levels[..rows]
}

test "wandering gives no candidates and no masks, in a stream of any length" (
  runs: List<u8>,
  size_power: u8,
  rows: u16,
) {
  observed = sky.wandering(2 << (size_power % 7), zigzag(rows % 800, runs), rows)
  events = events_of(Plan(request(observed.channels)), observed)

  // In just a few rows, some channels look loud by chance, with or without `drift`.
  expect events.all(
    event => event is :searched(_) or (event is :mask(_, _) and observed.rows() < 32)
  )
}

test "a pulse with a long delay keeps its strength, wherever it is and however the level wanders" (
  runs: List<u8>,
  time: u16,
  width_power: u8,
  trial: u8,
  height: u8,
) {
  width = 1 << (width_power % 4)
  delay = max(20 * width, 20 * (Int(trial) % 17))
  start = Int(time) % (601 - delay - width)
  var steady = sky.noisy(64, 600, trial), observed = sky.wandering(64, zigzag(600, runs), trial)
  steady.add_pulse(start, delay, width, 12 / width.isqrt() + Int(height) / 3)
  observed.add_pulse(start, delay, width, 12 / width.isqrt() + Int(height) / 3)

  [alone] = candidates(steady, drift: false) else panic("expected one candidate")
  expect candidates(observed) is [found]
    and (found.time, found.delay, found.width) == (start, delay, width)
    and keeps_strength(found.strength(), alone.strength())
}

test "a bright pulse keeps its strength in a band of just a few channels" {
  var observed = sky.noisy(each(2, 3, 5), 512, each(0..12))
  observed.add_pulse(time: 100, delay: 300, width: each(2, 8), height: 40)
  [alone] = candidates(observed, drift: false) else panic("expected one candidate")

  // It can be stronger, since without `drift` some of it may be counted in the noise.
  expect candidates(observed) is [found]
    and found.strength() > 0.9 * alone.strength()
    and 0.9 < F64(found.sum) / F64(alone.sum) < 1.1
}

test "a bright pulse has no echo, even if it's faint in each channel and a boundary cuts it" {
  var observed = sky.noisy(1024, 400, 1)
  observed.add_pulse(time: 80, delay: 240, width: 16, height: each(8, 12, 40))
  expect candidates(observed).map(one => (one.time, Int(one.delay))) == [(80, 240)]
}

test "such a pulse hardly moves what the channels that it hasn't reached measure" {
  plan = Plan(request(256))
  var observed = sky.noisy(256, 256, 1)
  before = feed.clean(plan, observed.cells, 256)
  observed.add_pulse(time: 128, delay: 320, width: 16, height: each(8, 12, 40))
  after = feed.clean(plan, observed.cells, 256)

  // These are the rows before it, in the bottom half of the band.
  [was, is_now] = [before, after].map(
    channels => channels[128..].sum(one => one.values[..100].sum(value => Int(value)))
  ) else panic("there are two")
  expect (is_now - was).abs() < 128 * 100 * scale / 20
}

test "wandering doesn't count toward a channel's noise" {
  plan = Plan(request(32))
  steady = feed.clean(feed.plan_for(32, [0]), sky.noisy(32, 256, 1).cells, 256)
  moving = feed.clean(plan, sky.wandering(32, zigzag(256, []), 1).cells, 256)
  ratio = F64(moving.sum(one => one.variance)) / F64(steady.sum(one => one.variance))
  expect 0.99 < ratio < 1.01
}

test "the level that's taken out is the band's own, to within its noise" (runs: List<u8>) {
  levels = zigzag(256, runs)
  observed = sky.wandering(64, levels, 1)
  for channel, cleaned in feed.clean(Plan(request(64)), observed.cells, 256) {
    for row, value in cleaned.values {
      taken = F64(observed.cells[row * 64 + channel]) - F64(value) / 128.0
      expect (taken - 100.0 - levels[row]).abs() < 1.5
    }
  }
}

test "a masked channel has no say in the level, whether or not it's listed" (seed: u8, at: u8) {
  channel = Int(at) % 16
  listing = Plan(Request { ..request(16), mask: [channel] })
  var observed = sky.wandering(16, zigzag(600, [200]), seed)
  observed.add_pulse(time: 230, delay: 40, width: 2, height: 20)
  expected = events_of(listing, observed)
  expect expected.count(event => event is :candidate(_)) == 1

  observed.jam(channel, seed)
  expect events_of(listing, observed) == expected
    and events_of(Plan(request(16)), observed) == expected
}

test "wandering neither gets a pulse on a boundary masked, nor a lone burst left in" {
  // The level is ten deviations from its mean at the boundary, and still moving away.
  plan = Plan(Request { ..request(16), delays: [8000], max_width: 256 })
  pace = each(-0.01, 0.01)
  var observed = sky.wandering(16, List.filled_by(8192, row => pace * F64(row)), 1, deviation: 1.0)
  time = 3800 - observed.arrival(0, 8000, 2)
  observed.add_in(first: 2, count: 3, time, delay: 8000, width: 256, height: 16)
  observed.add_in(first: 12, count: 1, time: 3830, delay: 0, width: 256, height: 16)
  masks = events_of(plan, observed).filter(event => event is :mask(_, _))
  expect masks == [:mask(0, [12]), :mask(4096, [])]
}

test "dead channels have no say in the level, and stay silent" {
  (channels, live) = each((4, 3), (32, 24), (32, 8))
  var observed = sky.wandering(channels, zigzag(256, []), 1)
  dead = List.filled_by(channels - live, at => live + at)
  for channel in dead { observed.kill(channel) }
  cleaned = feed.clean(Plan(request(channels)), observed.cells, 256)
  listed = feed.clean(Plan(Request { ..request(channels), mask: dead }), observed.cells, 256)
  expect cleaned.map(one => one.values) == listed.map(one => one.values)
  expect stretch.masked_channels(cleaned) == []
}

test "a channel that goes against the level from one end of its range to the other is survived" {
  var observed = sky.wandering(8, List.filled_by(256, row => F64(row) / 2.0 - 64.0), 1)
  for row in 0..256 { observed.raise(row, 0, -100) }
  observed.raise(row: 0, channel: 0, height: 255)
  plan = Plan(Request { ..request(8), noisy_factor: 1000.0 })
  expect feed.clean(plan, observed.cells, 256)[0].values[0] == 32_767
}

// A burst with no delay, which is within the limit, and too high or deep to be wandering.
data Sudden { width: u8, height: u8, is_dip: Bool }

fn Sudden.rows(self) -> Int { 1 + @width % 64 }

fn Sudden.add_to(self, edit observed: Sky, time: Int) {
  height = 3 + 6 / @rows().isqrt() + Int(@height) / 4
  observed.add_pulse(time, delay: 0, @rows(), if @is_dip { -height } else { height })
}

test "a sudden rise is interference and a dip is nothing, and neither harms a pulse" (
  runs: List<u8>,
  burst: Sudden,
  time: u8,
) {
  var observed = sky.wandering(64, zigzag(600, runs), time)
  observed.add_pulse(time: 350, delay: 160, width: 2, height: 8)
  [alone] = candidates(observed) else panic("expected one candidate")

  burst.add_to(edit observed, time)
  found = candidates(observed)
  expect labeled(found, :interference).is_empty() == burst.is_dip
  expect labeled(found, :pulse) is [pulse]
    and (pulse.time, pulse.delay) == (350, 160)
    and keeps_strength(pulse.strength(), alone.strength())
}

// How far a row is above the baselines and the level, on average.
fn left_in(observed: Sky, row: Int) -> Int {
  (channels, cells) = (observed.channels, observed.cells)
  fresh = min(observed.rows() - row / 256 * 256, 256)
  end = (row / 256 * 256 + fresh) * channels
  first = end - 256 * channels
  (before, after) = (cells[..first].last_items(end - first), cells[end..].first_items(end - first))
  cleaned = feed.clean(Plan(request(channels)), cells[first..end], fresh, before, after)
  cleaned.sum(channel => Int(channel.values[row % 256])) / (channels * scale)
}

test "close bursts are each left in, and the gaps between close dips aren't interference" (
  runs: List<u8>,
  first: u8,
  width: u8,
  gap: u8,
  height: i8,
) {
  rows = 10 + Int(width) % 30
  times = List.filled_by(3, turn => 150 + Int(first) + turn * (rows + 4 + gap % 40))
  var observed = sky.wandering(64, zigzag(600, runs), gap)
  full = Int(height) / 2 + if height < 0 { -8 } else { 8 }
  for time in times { observed.add_pulse(time, delay: 0, rows, full) }
  found = candidates(observed)
  expect labeled(found, :pulse) == [] and found.is_empty() == (height < 0)
  for time in times {
    expect (left_in(observed, time + rows / 2) - full).abs() <= 3
  }

  // One line can span a short gap, as it can without `drift`.
  expect found.all(one => times.has(one.time) and times.has(one.time + one.width - rows))
}

test "nor are the gaps between dips of different depths" {
  var rng = random.new(each(0..30)), observed = sky.noisy(64, 256, 1), time = 20
  for _ in 0..7 {
    width = 1 + rng.below(16)
    observed.add_pulse(time, delay: 0, width, height: [-4, -8, -20][rng.below(3)])
    time += width + 2 + rng.below(14)
  }

  expect candidates(observed) == []
}

test "a burst in half of the band is one line of interference, and a dip there is nothing" {
  height = each(12, 80, -12, -80)
  var observed = sky.wandering(64, zigzag(256, [110]), 1)
  observed.add_in(first: each(0, 16, 32), count: 32, time: 100, delay: 0, width: 8, height)
  expect candidates(observed).map(one => (one.time, Int(one.delay)))
    == if height > 0 { [(100, 0)] } else { [] }
}

test "so is one on a boundary, that's just so bright that its values are no longer plain" {
  height = each(-1, 1) * each(26, 30, 32, 34)
  var observed = sky.wandering(64, zigzag(512, [110]), 1)
  observed.add_in(first: each(0, 32), count: 32, time: 240, delay: 0, width: 40, height)
  expect candidates(observed).map(one => (one.time, Int(one.delay)))
    == if height > 0 { [(240, 0)] } else { [] }
}

test "a step that stays gives no pulse" (runs: List<u8>, time: u16, height: i8) {
  var observed = sky.wandering(64, zigzag(600, runs), time)
  observed.add_pulse(time % 600, delay: 0, width: 600, height / 2)
  expect labeled(candidates(observed), :pulse) == []
}

test "a step costs nothing to a pulse that's clear of it, even one between it and a boundary" {
  (step, time) = each((310, 260), (200, 212), (256, 200))
  var observed = sky.noisy(64, 600, 1)
  observed.add_pulse(time, delay: 40, width: 1, height: 12)
  [alone] = candidates(observed) else panic("expected one candidate")

  observed.add_pulse(step, delay: 0, width: 600, height: each(-20, 20))
  expect labeled(candidates(observed), :pulse) is [found]
    and 0.95 < found.strength() / alone.strength() < 1.05
}

test "a burst is sent whole if a boundary or the stream's start or end cuts it" {
  (time, height) = (each(0, 192, 193, 230, 255, 256, 500, 536), each(10, -10))
  var observed = sky.wandering(64, zigzag(600, [240]), 1)
  observed.add_pulse(time, delay: 0, width: 64, height)
  expect candidates(observed).map(one => (one.time, Int(one.delay), Int(one.width)))
    == if height > 0 { [(time, 0, 64)] } else { [] }
}

test "so is a faint one in the stream's first rows, against a rising level" {
  var observed = sky.wandering(64, zigzag(600, []), 0)
  observed.add_pulse(time: 0, delay: 0, width: 35, height: 3)
  expect candidates(observed).map(one => (one.time, Int(one.width))) == [(0, 35)]
}

test "a burst that begins suddenly is interference, however slowly it fades" {
  var observed = sky.noisy(16, 600, each(0..4))
  for row in 0..64 {
    observed.add_pulse(300 + row, delay: 0, width: 1, height: (71 - row) / 8)
  }

  found = candidates(observed)
  expect labeled(found, :pulse) == [] and labeled(found, :interference) != []
}

test "a dip that flickers is no candidate" {
  var rng = random.new(each(0..12)), observed = sky.noisy(64, 300, 1)
  for row in 100..160 {
    observed.add_pulse(row, delay: 0, width: 1, height: -4 - rng.below(8))
  }

  expect candidates(observed) == []
}

test "the end of a dip that's over the limit isn't a burst" {
  var observed = sky.noisy(64, 600, 1)
  observed.add_pulse(time: each(100, 200), delay: 0, width: 110, height: -20)
  expect candidates(observed) == []
}

test "any sky gives the same replies in pieces of any size" (
  flashes: List<(Flash, u8)>,
  rows: u16,
  is_flat: Bool,
  piece: u8,
  widest: u8,
) {
  var observed = if is_flat { sky.flat(6, rows % 800) } else { sky.noisy(6, rows % 800, piece) }
  for (Flash { time, delay, width, height }, unlit) in flashes {
    observed.add_in(0, 6 - unlit % 6, 3 * Int(time), delay, width, 2 * Int(height))
  }

  plan = Plan(Request { ..request(6), delays: [3, 120], max_width: 1 << (widest % 5) })
  expect events_of(plan, observed, 1 + Int(piece)) == events_of(plan, observed)
}
