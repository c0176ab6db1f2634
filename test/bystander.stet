// Searches for a pulse that's clear of whatever else is in its stretch, at a real observation's
// size.
import net
import ./client
import ./scene { Replies, Scene }
import ./sky { Burst }

fn main() {
  client.with_server(port => {
    quiet = scene.usual(rows: 4096)
    check_three_bursts(port, quiet)
    for either in quiet.with_and_without_drift() {
      check_bright_pulse(port, either)
      check_lost_packets(port, either)
      check_partial_rise(port, either)
      check_half_pulses(port, either)
    }

    check_half_bursts(port, quiet.with_drift())
    check_crowding(port, quiet.with_every_trial())
  })
}

// Together they fill 480 of the stretch's 1024 rows.
fn check_three_bursts(port: net.Port, quiet: Scene) {
  pulse = Burst { time: 1050, delay: 160, width: 16, height: 2.5 }
  alone = quiet.plus(pulse).search(port)
  for height in [4.0, 8.0, 20.0] {
    var observed = quiet.plus(pulse)
    for time in [1300, 1490, 1680] { observed = observed.plus(Burst { time, width: 160, height }) }
    replies = observed.search(port)
    replies.check_kept(pulse, alone)
    check_interference(replies, first_row: 1300, end_row: 1840)
    replies.check(replies.interference.any(burst => burst.strength > 50.0), "a strength over 50")
  }
}

fn check_bright_pulse(port: net.Port, quiet: Scene) {
  wide = Burst { time: 1100, delay: 300, width: 32, height: 1.6 }
  narrow = Burst { time: 1100, delay: 400, width: 16, height: 2.5 }
  pairs = [
    (wide, Burst { ..wide, time: 1650, height: 30.0 }),
    (Burst { ..wide, time: 1650 }, Burst { ..wide, height: 30.0 }),
    (narrow, Burst { ..narrow, time: 1600, height: 48.0 }),
  ]

  for (faint, bright) in pairs {
    replies = quiet.plus(faint).plus(bright).search(port)
    replies.check_kept(faint, quiet.plus(faint).search(port))
    replies.check_just([faint, bright].sorted_by(pulse => pulse.time))
  }
}

fn check_lost_packets(port: net.Port, quiet: Scene) {
  pulse = Burst { time: 1100, delay: 200, width: 4, height: 7.5 }
  alone = quiet.plus(pulse).search(port)
  for (end, step) in [(64, 1), (16, 1), (192, 1), (256, 4)] {
    var lossy = copy quiet
    for channel in 0..end by step {
      lossy.sky.add_in(channel, count: 1, time: 1700, delay: 0, width: 100, height: -255)
    }

    lossy.search(port).check_just([])

    replies = lossy.plus(pulse).search(port)
    replies.check_kept(pulse, alone)
    replies.check_just([pulse])
  }
}

fn check_partial_rise(port: net.Port, quiet: Scene) {
  pulse = Burst { time: 1100, delay: 400, width: 16, height: 2.5 }
  rise = Burst { time: 1800, width: 200, height: 12.0 }
  replies = quiet.plus(pulse).plus_in(0, 191, rise).search(port)
  replies.check_kept(pulse, quiet.plus(pulse).search(port))
  check_interference(replies, first_row: 1800, end_row: 2000)
}

fn check_half_bursts(port: net.Port, quiet: Scene) {
  for height in [4.0, 6.0] {
    for first in [0, 128, 64] {
      burst = Burst { time: 1800, width: 100, height }
      replies = quiet.plus_in(first, first + 127, burst).search(port)
      replies.check(replies.pulses.is_empty(), "no pulse")
    }
  }
}

fn check_half_pulses(port: net.Port, quiet: Scene) {
  in_top = Burst { time: 1500, delay: 400, width: 4, height: 10.0 }
  in_bottom = Burst { time: 1500, delay: 800, width: 16, height: 6.0 }
  for (first, pulse, strength) in [(0, in_top, 13.0), (128, in_bottom, 15.0)] {
    replies = quiet.plus_in(first, first + 127, pulse).search(port)
    replies.check_just([pulse])
    replies.check_strength(pulse, about: strength)
  }
}

// The burst's shadows fill every trial's quota, in the stretch where the pulse ends.
fn check_crowding(port: net.Port, quiet: Scene) {
  burst = Burst { time: 1100, width: 256, height: 60.0 }
  pulse = Burst { time: 1800, delay: 80, width: 4, height: 15.0 }
  check_distant(port, quiet, burst, pulse)

  lower = Burst { ..burst, width: 200, height: 30.0 }
  check_distant(port, quiet, lower, Burst { ..pulse, delay: 20, height: 7.5 })

  narrow = Burst { ..pulse, delay: 8, width: 2, height: 20.0 }
  check_distant(port, quiet.with_drift(), burst, narrow)

  longer = scene.usual(rows: 8192).with_every_trial().set(asked => asked.max_width = 256)
  check_distant(port, longer, Burst { ..burst, width: 800 }, Burst { ..pulse, time: 3000 })
}

fn check_distant(port: net.Port, quiet: Scene, burst: Burst, pulse: Burst) {
  replies = quiet.plus(pulse).plus(burst).search(port)
  replies.check_kept(pulse, quiet.plus(pulse).search(port))
  check_interference(replies, burst.time, burst.time + burst.width)
}

// There's one pulse, and some interference, which is all in these rows.
fn check_interference(replies: Replies, first_row: Int, end_row: Int) {
  is_inside = replies.interference.all(burst => {
    first_row - 4 <= burst.time and burst.time + burst.width <= end_row + 4
  })

  replies.check(replies.pulses.size == 1, "one pulse")
  replies.check(is_inside and not replies.interference.is_empty(), "interference from {first_row}")
}
