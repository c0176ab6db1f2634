// Searches for six faint pulses in a band whose level wanders, at a real observation's size.
import math { tau }
import net
import random
import ./client { Sending }
import ./scene { Replies, Scene }
import ./sky { Burst }

const rows = 8192

const six: List<Burst> =
  [600, 1900, 3070, 4500, 6100, 7200].map(time => Burst { time, delay: 400, width: 4, height: 6.0 })

fn main() {
  client.with_server(port => {
    steady = swing(0.0, 3000).plus_all(six)
    swinging = swing(12.0, 3000).plus_all(six)
    alone = steady.search(port)
    gentle = [3000, 200].map(period => swing(3.0, period).plus_all(six))
    for observed in [steady, swinging] + gentle {
      check_found(observed.with_drift().search(port), alone, interference: [])
    }

    check_six(random_walk().plus_all(six).with_drift().search(port), alone)
    check_bursts(port, swinging, alone)

    half_lit = swinging.plus_in(0, 127, Burst { time: 1400, width: 8, height: 40.0 })
    check_found(half_lit.with_drift().search(port), alone, interference: [1400])
    stepped = steady.plus(Burst { time: 2600, width: rows - 2600, height: 20.0 })
    check_six(stepped.with_drift().search(port), alone)

    check_faults(port, steady, swinging)
    check_one(port, Burst { time: 1500, delay: 400, width: 8, height: 100.0 }, least_share: 0.9)
    check_one(port, Burst { time: 1500, delay: 800, width: 64, height: 2.0 }, least_share: 0.8)
    check_one(port, Burst { time: 1500, delay: 40, width: 8, height: 6.0 }, least_share: 2.0 / 3.0)
  })
}

fn swing(height: F64, period: Int) -> Scene {
  scene.wandering(List.filled_by(rows, row => height * (tau * F64(row) / F64(period)).sin()))
}

fn random_walk() -> Scene {
  var rng = random.new(1), levels = List.filled(rows, 0.0)
  for row in 1..rows {
    levels[row] = levels[row - 1] + if rng.below(2) == 0 { 0.1 } else { -0.1 }
  }

  scene.wandering(levels)
}

fn check_bursts(port: net.Port, swinging: Scene, alone: Replies) {
  observed = swinging
    .plus(Burst { time: 2100, width: 2, height: 40.0 })
    .plus(Burst { time: 3950, width: 256, height: 24.0 })
    .plus(Burst { time: 5500, width: 64, height: -24.0 })
  replies = observed.with_drift().search(port)
  check_found(replies, alone, interference: [2100, 3950])
  for block_rows in [1, 1000] {
    in_blocks = observed.with_drift().search(port, Sending { block_rows })
    replies.check(in_blocks == replies, "the same lines")
  }

  unset = observed.search(port)
  unset.check(observed.set(asked => asked.drift = false).search(port) == unset, "the same lines")
}

fn check_faults(port: net.Port, steady: Scene, swinging: Scene) {
  replies = with_faults(swinging, 1).with_drift().search(port)
  check_found(replies, with_faults(steady, 1).search(port), interference: [])
  replies.check(replies.masks() == ["mask from=0 channels=20"], "channel 20 to be masked")

  listing = swinging.with_drift().set(asked => asked.mask = [20])
  listed = with_faults(listing, 1).search(port)
  listed.check(with_faults(listing, 2).search(port) == listed, "the same lines")
}

// Channel 20 is jammed, and the bottom quarter of the band is dead.
fn with_faults(take observed: Scene, seed: Int) -> Scene {
  observed.sky.jam(20, seed)
  for channel in 192..256 { observed.sky.kill(channel) }
  observed
}

fn check_one(port: net.Port, pulse: Burst, least_share: F64) {
  replies = swing(12.0, 3000).plus(pulse).with_drift().search(port)
  replies.check_just([pulse])
  replies.check_kept(pulse, swing(0.0, 3000).plus(pulse).search(port), least_share)
}

fn check_found(replies: Replies, alone: Replies, interference: [Int]) {
  check_six(replies, alone)
  replies.check(
    replies.interference.map(one => one.time) == interference,
    "interference at {interference}",
  )
}

// `alone` has the same pulses in a steady band.
fn check_six(replies: Replies, alone: Replies) {
  replies.check_pulses(six)
  for pulse in six { replies.check_kept(pulse, alone) }
}
