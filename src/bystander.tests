// Whatever else is in its stretch, within the limits, a pulse that's clear of it is sent as it
// would be alone. Stretches are 256 rows, and this pulse is in the first 48 of the second one.
import /test/sky { Burst, Sky }
import /test/strength { keeps_strength }
import ./detect { Detection }
import ./feed { labeled }
import ./plan { Plan, Request }

const channels = 64
const first_free_row = 312

fn request(drift: Bool) -> Request {
  Request { ..feed.request(channels, feed.trials(9, step: 20)), drift }
}

fn with_pulse(seed: Int) -> Sky {
  var observed = sky.noisy(channels, 768, seed)
  observed.add_pulse(time: 256, delay: 40, width: 8, height: 3)
  observed
}

// The strength that it's sent with, or 0.
fn strength_among(found: [Detection]) -> F64 {
  near = labeled(found, :pulse).first_where(one => (one.time - 256).abs() <= 4 and one.delay == 40)
  if near is some(pulse) { pulse.strength() } else { 0.0 }
}

fn is_unharmed(plan: Plan, seed: Int, found: [Detection]) -> Bool {
  keeps_strength(strength_among(found), strength_among(feed.candidates(plan, with_pulse(seed))))
}

fn is_sent_as(burst: Burst, found: Detection) -> Bool {
  burst.height > 0.0 and found.time < burst.time + burst.width and burst.time < end_row(found)
}

// Up to five equal bursts, which together fill from a quarter to just under half of the stretch.
data Crowd { count: u8, unfilled: u8, gap: u8, height: i8 }

fn Crowd.bursts(self) -> List<Burst> {
  count = 2 + Int(@count) % 4
  width = (124 - Int(@unfilled) % 60) / count
  gap = 4 + Int(@gap) % ((512 - first_free_row) / count - width - 4)
  height = F64(Int(@height) / 2 + if @height < 0 { -2 } else { 2 })
  List.filled_by(count, turn => Burst {
    time: first_free_row + turn * (width + gap),
    width,
    height,
  })
}

test "bursts in under half of a stretch are sent as they are, and cost a pulse nothing" (
  crowd: Crowd,
  seed: u8,
) {
  (plan, bursts) = (Plan(request(drift: false)), crowd.bursts())
  var observed = with_pulse(seed)
  for burst in bursts { observed.add_burst(burst, first: 0, count: channels) }
  found = feed.candidates(plan, observed)
  expect is_unharmed(plan, seed, found) and labeled(found, :pulse).size == 1

  interference = labeled(found, :interference)
  expect interference.all(one => bursts.any(burst => is_sent_as(burst, one)))

  // Close bursts may be one candidate, which is then at least as strong as each.
  strength = bursts[0].height / 4.0 * F64(channels * bursts[0].width).sqrt()
  expect strength < 0.0 or interference.any(one => one.strength() > 0.8 * strength)
}

// It's at least twice as high as the noise, in a quarter of the band or more.
data Bright { time: u8, trial: u8, width: u8, height: u8, quarters: u8, first: u8 }

test "a bright pulse costs nothing to a fainter one that it doesn't touch" (
  bright: Bright,
  drift: Bool,
  seed: u8,
) {
  (time, delay) = (360 + Int(bright.time) / 2, 160 - 20 * (Int(bright.trial) % 6))
  (width, height) = (16 - Int(bright.width) % 16, 8 + Int(bright.height).pow(2) / 512)
  count = channels - Int(bright.quarters) % 4 * channels / 4
  var observed = with_pulse(seed)
  observed.add_in(Int(bright.first) % (channels - count + 1), count, time, delay, width, height)

  plan = Plan(request(drift))
  found = feed.candidates(plan, observed)
  expect is_unharmed(plan, seed, found)

  // Nor does the noise around it give a candidate.
  expect found.count(one => end_row(one) < time or one.time > time + delay + width) == 1
}

fn end_row(found: Detection) -> Int { found.time + found.delay + found.width }

// A burst in some neighboring channels, or in every second or third of those.
data Partial { time: u8, rows: u8, height: u8, count: u8, first: u8, step: u8 }

// Returns the burst, which is at least `least_height` high or deep.
fn Partial.add_to(self, edit observed: Sky, least_height: Int) -> Burst {
  size = (Int(@height) - 128).pow(2) / 128 + least_height  // The faint ones are the hardest.
  height = F64(if @height < 128 { -size } else { size })
  burst = Burst { time: first_free_row + @time / 2, width: 64 - Int(@rows) % 64, height }
  count = 1 + (Int(@count) + channels / 4) % channels
  first = Int(@first) % (channels - count + 1)
  for channel in first..first + count by 1 + Int(@step) % 3 {
    observed.add_burst(burst, channel, count: 1)
  }

  burst
}

test "a rise or a dip in part of the band costs a pulse nothing, and the noise gives no candidate" (
  partial: Partial,
  drift: Bool,
  seed: u8,
) {
  // No channel is masked for it, which would cost the pulse that channel.
  plan = Plan(Request { ..request(drift), noisy_factor: 1000.0 })
  var observed = with_pulse(seed)
  burst = partial.add_to(edit observed, least_height: if drift { 8 } else { 0 })
  found = feed.candidates(plan, observed)
  expect is_unharmed(plan, seed, found)
  expect found.count(one => not is_sent_as(burst, one)) == 1
}

// From a tenth of the noise up to all of it, in at least half of the band.
data Faint { time: u8, rows: u8, tenths: u8, is_dip: Bool, more: u8, first: u8 }

test "with drift, a burst in half of the band or more is never a pulse, and a dip is nothing" (
  faint: Faint,
  is_falling: Bool,
  seed: u8,
) {
  // The noise is 10, so that the burst can be faint, and the level moves as fast as it may.
  levels =
    List.filled_by(512, row => F64(256 - (row - 100).abs()) * if is_falling { 0.1 } else { 0.0 })
  var observed = sky.wandering(512, levels, seed, deviation: 10.0)
  count = 256 + Int(faint.more)
  size = 1 + (Int(faint.tenths) + 3) % 10
  burst = Burst {
    time: 70 + Int(faint.time),
    width: 64 - Int(faint.rows) % 48,
    height: F64(if faint.is_dip { -size } else { size }),
  }

  observed.add_burst(burst, first: Int(faint.first) % (513 - count), count)

  found = feed.candidates(Plan(Request { ..request(drift: true), channels: 512 }), observed)
  expect labeled(found, :pulse) == [] and found.all(one => is_sent_as(burst, one))
}

test "a narrow rise isn't taken for a slow sweep that would cross a pulse" {
  // This trial takes about 30 rows to cross the rise's channels, so it fits as well as no delay.
  plan = Plan(Request { ..request(drift: false), delays: [40, 300] })
  seed = each(0..8)
  var observed = with_pulse(seed)
  observed.add_in(first: 60, count: 4, time: 360, delay: 0, width: 64, height: 12)
  found = feed.candidates(plan, observed)
  expect labeled(found, :pulse).size == 1 and is_unharmed(plan, seed, found)
}

test "a pulse and a faint rise that fill half of a stretch between them aren't its usual level" {
  plan = Plan(request(drift: false))
  (seed, count, time) = each((138, 18, 321), (0, 15, 419))
  var observed = with_pulse(seed)
  observed.add_in(first: 0, count, time, delay: 0, width: 64, height: 2)
  expect is_unharmed(plan, seed, feed.candidates(plan, observed))
}

test "with drift, the channels that didn't lose their packets aren't taken for a bright pulse" {
  var observed = with_pulse(0)
  observed.add_in(first: 0, count: 19, first_free_row, delay: 0, width: 64, height: -255)
  plan = Plan(Request { ..request(drift: true), noisy_factor: 1000.0 })
  expect feed.candidates(plan, observed).map(one => one.time) == [256]
}

test "nor is a faint pulse beside such a dip" {
  plan = Plan(Request { ..request(drift: true), noisy_factor: 1000.0 })
  var observed = with_pulse(1)
  observed.add_in(first: 0, count: 18, first_free_row, delay: 0, width: 62, height: -136)
  expect is_unharmed(plan, 1, feed.candidates(plan, observed))
}

test "calm rows aren't taken for dips, where bursts make a pulse's rows the median" {
  plan = Plan(request(drift: false))
  var observed = with_pulse(116)
  for time in 312..=460 by 37 { observed.add_pulse(time, delay: 0, width: 18, height: 2) }
  expect is_unharmed(plan, 116, feed.candidates(plan, observed))
}

test "the calm rows between bright bursts are still measured" {
  plan = Plan(request(drift: false))
  var observed = with_pulse(177)
  for time in 312..=452 by 35 { observed.add_pulse(time, delay: 0, width: 24, height: 18) }
  expect is_unharmed(plan, 177, feed.candidates(plan, observed))
}
