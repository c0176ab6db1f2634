import /test/sky { Sky }
import /test/strength { keeps_strength }
import ./feed
import ./plan { Request }
import ./slices { indexes }

fn mask_of(observed: Sky, longest_delay: u16 = 100) -> List<Int> {
  plan = feed.plan_for(observed.channels, [longest_delay])
  masked_channels(feed.clean(plan, observed.cells, 256))
}

test "ordinary noise isn't masked" { expect mask_of(sky.noisy(32, 256, each(0..5))) == [] }

test "a band of loud channels is masked, and left with nothing" {
  var observed = sky.noisy(16, 256, 1)
  for channel in 3..9 { observed.jam(channel, channel) }
  channels = feed.clean(feed.plan_for(16, [100]), observed.cells, 256)
  expect masked_channels(channels) == [3, 4, 5, 6, 7, 8]
  expect channels[3].values == List.filled(256, i16(0)) and channels[3].variance == 0
}

test "a channel that bursts alone is masked" {
  channel = each(0, 7, 15)
  var observed = sky.noisy(16, 256, 1)
  for row in 100..104 { observed.raise(row, channel, 150) }
  expect mask_of(observed) == [channel]
}

test "a bright pulse isn't masked, even if only part of its sweep is in the stretch" {
  (time, delay) = each((50, 0), (50, 100), (230, 100), (-50, 100), (100, 5000))
  var observed = sky.noisy(16, 256, 1)
  observed.add_pulse(time, delay, width: 16, height: 150)
  expect mask_of(observed, u16(delay)) == []
}

test "dead channels don't get the live ones masked" {
  var observed = sky.noisy(16, 256, 1)
  for row in 0..256 {
    for channel in 0..10 { observed.raise(row, channel, -255) }
  }

  expect mask_of(observed) == []
}

test "listed channels are masked, and have no say in the rest of the mask" {
  listed = indexes(10)
  var observed = sky.noisy(16, 256, 1)
  for channel in listed + [12] { observed.jam(channel, channel) }
  plan = Plan(Request { ..feed.request(16, [100]), mask: listed })
  expect masked_channels(feed.clean(plan, observed.cells, 256)) == listed + [12]
}

test "a short stretch is measured with the rows before it, and padded" {
  var observed = sky.flat(4, 256)
  observed.add_pulse(time: 255, delay: 0, width: 1, height: 20)
  channels = feed.clean(feed.plan_for(4, [0]), observed.cells, 2)
  expect channels[0].values == [0, 20 * scale] + List.filled(254, i16(0))
}

test "a channel that bursts alone is masked beside loud ones too" {
  var observed = sky.noisy(16, 256, 1)
  for channel in [5, 6] { observed.jam(channel, channel) }
  for row in 100..104 { observed.raise(row, 7, 150) }
  expect mask_of(observed) == [5, 6, 7]
}

test "steady channels between dead ones aren't masked" {
  var observed = sky.noisy(32, 256, 1)
  for channel in 0..32 {
    if channel % 8 > 1 { observed.kill(channel) }
  }

  expect mask_of(observed) == []
}

type Fault = sound | dead | jammed | bursting

fn add_fault(edit observed: Sky, channel: Int, fault: Fault) {
  match fault {
    :sound => {}
    :dead => observed.kill(channel)
    :jammed => observed.jam(channel, channel)
    :bursting => for row in 100..104 { observed.raise(row, channel, 150) }
  }
}

// The rest of the band is sound, so it's plain which channels are loud.
test "a jammed or dead channel has no more say in the mask than a listed one" (
  faults: [Fault; 10],
  first: u8,
  longest_delay: u8,
) {
  var observed = sky.noisy(24, 256, 1), dead = List<Int>(), jammed = List<Int>()
  for at, fault in faults {
    channel = Int(first) % 15 + at
    add_fault(edit observed, channel, fault)
    if fault == :dead { dead.push(channel) }
    if fault == :jammed { jammed.push(channel) }
  }

  request = feed.request(24, [4 * Int(longest_delay)])
  masked_if_listed = masked_channels(
    feed.clean(Plan(Request { ..request, mask: dead + jammed }), observed.cells, 256)
  )
  expect masked_channels(feed.clean(Plan(request), observed.cells, 256))
    == masked_if_listed.filter(channel => not dead.has(channel))
}

test "in a band with no noise, a channel that's jammed or bursts is masked" {
  var observed = sky.flat(16, 256)
  observed.jam(3, 1)
  for row in 100..104 { observed.raise(row, 10, 150) }
  expect mask_of(observed) == [3, 10]
}

// The strength of 16 rows of every channel.
fn strength_at(channels: [Channel], first_row: Int) -> F64 {
  sum = channels.sum(channel => channel.values[first_row..first_row + 16].sum(value => Int(value)))
  F64(sum) / F64(16 * channels.sum(channel => channel.variance)).sqrt()
}

test "however the whole band rises and dips in a quarter of a stretch, the rest measure the same" (
  heights: [i8; 2],
  widths: [u8; 2],
  gap: u8,
) {
  // The stretch has a jammed channel, and begins with a burst that's 20 or more deviations strong.
  (channels, seed) = each((8, 1), (8, 2), (32, 3), (32, 4))
  var observed = sky.noisy(channels, 256, seed)
  observed.add_pulse(time: 0, delay: 0, width: 16, height: 8)
  observed.jam(3, seed)
  plan = feed.plan_for(observed.channels, [100])
  before = feed.clean(plan, observed.cells, 256)

  first_width = Int(widths[0]) % 65
  observed.add_pulse(40, delay: 0, first_width, heights[0])
  observed.add_pulse(40 + first_width + gap / 2, 0, Int(widths[1]) % (65 - first_width), heights[1])
  after = feed.clean(plan, observed.cells, 256)

  expect masked_channels(after) == [3]
  expect keeps_strength(strength_at(after, 0), strength_at(before, 0))
  expect (strength_at(after, 20) - strength_at(before, 20)).abs() < 2.0
}

test "interference elsewhere in the stretch doesn't let a lone burst in" {
  var observed = sky.noisy(16, 256, 1)
  observed.add_in(first: 7, count: 2, time: 200, delay: 0, width: 8, height: 120)
  observed.add_pulse(time: 50, delay: 0, width: 18, height: 100)
  expect mask_of(observed) == [7, 8]
}

test "a rise or a dip in the whole band changes nothing about the mask" (
  faults: [Fault; 10],
  width: u8,
  height: i8,
) {
  var observed = sky.noisy(24, 256, width)
  for at, fault in faults { add_fault(edit observed, 7 + at, fault) }
  expected = mask_of(observed)

  // Dead channels stay dead.
  observed.add_pulse(time: 150, delay: 0, Int(width) % 65, height)
  for at, fault in faults {
    if fault == :dead { observed.kill(7 + at) }
  }

  expect mask_of(observed) == expected
}

test "a lone burst during a dip is masked" {
  var observed = sky.noisy(16, 256, 1)
  observed.add_pulse(time: 50, delay: 0, width: 60, height: -40)
  observed.add_in(first: 7, count: 2, time: 80, delay: 0, width: 8, height: 120)
  expect mask_of(observed) == [7, 8]
}

test "plain noise has no disturbed rows, but for a rare fluke" {
  plan = feed.plan_for(8, [100])
  flukes = indexes(200).count(seed => {
    columns = transposed(sky.noisy(8, 256, seed).cells, 8)
    band.ordinary(plan, plan.is_listed, columns, noise.survey(columns)).calm.has(false)
  })

  expect flukes <= 1
}

test "a bright pulse's sweep doesn't count as disturbed" {
  var observed = sky.noisy(32, 256, 1)
  observed.add_pulse(
    time: 50,
    delay: each(60, 150, 600),
    width: each(4, 16),
    height: each(20, 40, 150),
  )
  columns = transposed(observed.cells, 32)
  plan = feed.plan_for(32, [600])
  expect not band.ordinary(plan, plan.is_listed, columns, noise.survey(columns)).calm.has(false)
}
