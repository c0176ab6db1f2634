import random
import /test/sky
import ./feed
import ./noise { Baseline, Noise }
import ./stretch { Channel }

fn noise_with(baseline: Baseline, variance: Size) -> Noise {
  Noise { baseline, variance, lowest: 0, highest: 255, spread: 0, burst_variance: 0 }
}

fn random_channel(edit rng: random.Rng) -> Channel {
  measured = noise_with(baseline: rng.below(32_641), variance: rng.below(1000))
  stretch.above_baseline(feed.plan_for(2, [0]), rng.bytes(256), measured)
}

test "sums and variances are those of a plain walk along each sweep" (seed: u8, size: u8) {
  var rng = random.new(seed)
  channels = 2 + Int(size) % 18
  delays: List<Delay> = [0, rng.below(300), 300]
  plan = feed.plan_for(channels, delays)

  // The fourth stretch pushes the first out of the history.
  var history = History(plan), stretches = List<List<Channel>>()
  for _ in 0..4 {
    var next = List<Channel>()
    for _ in 0..channels { next.push(random_channel(edit rng)) }
    history.push(plan, next)
    stretches.push(next)
  }

  spans = delays.map(delay => Span { delay, first_row: 753 - delay, count: 271 })
  totals = along(plan, history, spans)
  empty = sky.flat(channels, 0)
  for trial, span in spans {
    var sums = List.filled(span.count, 0), variances = List.filled(span.count, 0)
    for channel in 0..channels {
      first = empty.arrival(span.first_row, span.delay, channel)
      for row in first..first + span.count {
        sums[row - first] += stretches[row / 256][channel].values[row % 256]
        variances[row - first] += stretches[row / 256][channel].variance
      }
    }

    expect totals[trial].map(total => Int(total)) == sums
    expect variances_along(plan, history, span) == variances
  }
}

test "the most channels at full strength fit in a sum" {
  (raw, baseline, value) = each((u8(255), 0, 32_640), (0, 32_640, -32_640))
  plan = feed.plan_for(8192, [0])
  var history = History(plan)
  loud = stretch.above_baseline(plan, List.filled(256, raw), noise_with(baseline, variance: 1))
  history.push(plan, List.filled(8192, loud))
  expect along(plan, history, [Span { delay: 0, first_row: 0, count: 1 }]) == [[8192 * i32(value)]]
}
