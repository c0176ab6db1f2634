// Searches for a faint pulse near interference across the whole band, at a real observation's size.
import net
import ./client
import ./scene { Replies, Scene }
import ./sky { Burst }

const faint: Burst = Burst { time: 1100, delay: 300, width: 4, height: 6.0 }

fn main() {
  client.with_server(port => {
    for seed in 0..2 {
      quiet = scene.usual(rows: 3072, seed)
      alone = quiet.plus(faint).search(port)
      check_later_burst(port, quiet, alone)
      check_dip(port, quiet, alone)
      check_wide_burst(port, quiet, alone)
      check_crossing(port, quiet)
      check_crowding(port, quiet)
      check_short_delay(port, quiet)
      check_train(port, quiet)
      check_too_few_for_a_train(port, quiet)
    }
  })
}

fn check_later_burst(port: net.Port, quiet: Scene, alone: Replies) {
  for height in [12.0, 24.0, 48.0, 100.0] {
    replies = quiet.plus(faint).plus(Burst { time: 1800, width: 64, height }).search(port)
    check_faint(replies, alone)
    replies.check(not replies.interference.is_empty(), "interference")
  }
}

fn check_dip(port: net.Port, quiet: Scene, alone: Replies) {
  dipped = quiet.plus(Burst { time: 1800, width: 64, height: -24.0 })
  dipped.search(port).check_just([])

  replies = dipped.plus(faint).search(port)
  check_faint(replies, alone)
  replies.check(replies.interference.is_empty(), "no interference")
}

fn check_wide_burst(port: net.Port, quiet: Scene, alone: Replies) {
  for time in [1700, 1950] {
    for width in [128, 192, 256] {
      replies = quiet.plus(Burst { time, width, height: 24.0 }).search(port)
      replies.check(replies.pulses.is_empty() and not replies.interference.is_empty(), "no pulse")
    }
  }

  replies = quiet.plus(faint).plus(Burst { time: 1750, width: 256, height: 24.0 }).search(port)
  check_faint(replies, alone)
  replies.check(not replies.interference.is_empty(), "interference")
}

fn check_crossing(port: net.Port, quiet: Scene) {
  observed = quiet.plus(Burst { ..faint, height: 8.0 })
  replies = observed.plus(Burst { time: 1200, width: 64, height: 120.0 }).search(port)
  replies.check_pulses([faint])
  replies.check(replies.strength_of(faint) >= 12.0, "a strength of 12")
  replies.check(not replies.interference.is_empty(), "interference")

  for half_width in [8, 40, 64] {
    bell = quiet.plus_bell(time: 1232, half_width, height: 100).search(port)
    bell.check(bell.pulses.is_empty() and bell.interference.size == 1, "one line of interference")
  }
}

// The burst's shadows fill every trial's quota, in the stretch where the pulse ends.
fn check_crowding(port: net.Port, quiet: Scene) {
  observed = quiet.with_every_trial().plus(faint)
  replies = observed.plus(Burst { time: 1500, width: 256, height: 100.0 }).search(port)
  replies.check(replies.text.contains("crowded from=1024 "), "a crowded stretch")
  check_faint(replies, observed.search(port))
}

// With no delay, this pulse still has three quarters of its strength, as a burst's tail might.
fn check_short_delay(port: net.Port, quiet: Scene) {
  observed = quiet.plus(Burst { time: 1100, delay: 40, width: 32, height: 3.0 })
  for time in [1175, 1179, 1016] {
    replies = observed.plus(Burst { time, width: 80, height: 100.0 }).search(port)
    replies.check(replies.pulses is [pulse] and pulse.strength > 20.0, "one pulse, of strength 22")
  }
}

// With no delay, these pulses are stronger together than each is with its own.
fn check_train(port: net.Port, quiet: Scene) {
  train = List.filled_by(20, turn => Burst { ..faint, time: 1100 + 20 * turn, delay: 60 })
  quiet.plus_all(train).search(port).check_just(train)
}

// The pulses are far sharper than the burst, but it still takes its values first.
fn check_too_few_for_a_train(port: net.Port, quiet: Scene) {
  var observed = quiet.plus(Burst { time: 1300, width: 64, height: 3.0 })
  for times in [List.filled(1, 1200), [1100, 1200]] {
    observed = observed.plus(Burst { time: times[0], delay: 400, width: 2, height: 12.0 })
    replies = observed.search(port)
    replies.check(replies.pulses.map(pulse => pulse.time) == times, "pulses at {times}")
    is_right = replies.interference is [burst] and (burst.time - 1300).abs() <= 4
    replies.check(is_right, "interference at 1300")
  }
}

// It's the only pulse, with the burst and without it.
fn check_faint(replies: Replies, alone: Replies) {
  for either in [alone, replies] { either.check_pulses([faint]) }
  replies.check_kept(faint, alone)
}
