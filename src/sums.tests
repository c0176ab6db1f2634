import random
import ./sky
import ./stretch { Channel }

fn random_channel(edit rng: random.Rng) -> Channel {
  var values = List<i16>()
  for _ in 0..256 { values.push(i16(rng.between(-32_640, 32_640))) }
  Channel { is_masked: false, values, variance: rng.below(1000) }
}

test "sums and variances are those of a plain walk along each sweep" (seed: u8, size: u8) {
  var rng = random.new(seed)
  channels = 2 + Int(size) % 18
  delays: List<Delay> = [0, rng.below(300), 300]
  plan = sky.plan_for(channels, delays)

  // The fourth stretch pushes the first out of the history.
  var history = History(plan), stretches = List<List<Channel>>()
  for _ in 0..4 {
    var stretch = List<Channel>()
    for _ in 0..channels { stretch.push(random_channel(edit rng)) }
    history.push(plan, stretch)
    stretches.push(stretch)
  }

  spans = delays.map(delay => Span { delay, first_row: 753 - delay, count: 271 })
  totals = along(plan, history, spans)
  band = sky.flat(channels, 0)
  for trial, span in spans {
    var sums = List.filled(span.count, 0), variances = List.filled(span.count, 0)
    for channel in 0..channels {
      first = band.arrival(span.first_row, span.delay, channel)
      for row in first..first + span.count {
        sums[row - first] += stretches[row / 256][channel].values[row % 256]
        variances[row - first] += stretches[row / 256][channel].variance
      }
    }

    expect totals[trial].map(total => Int(total)) == sums
    expect variances_along(plan, history, span) == variances
  }
}

test "the most channels at full strength fit in a sum" {
  value = each(i16(32_640), -32_640)
  plan = sky.plan_for(8192, [0])
  var history = History(plan)
  loud = Channel { is_masked: false, values: List.filled(256, value), variance: 1 }
  history.push(plan, List.filled(8192, loud))
  expect along(plan, history, [Span { delay: 0, first_row: 0, count: 1 }]) == [[8192 * i32(value)]]
}
