// Searches for a bright pulsar that turns on and off, at a real observation's size.
import net
import ./client
import ./scene { Replies, Scene }
import ./sky { Burst }

const rows = 4096
const delay = 400

fn main() {
  client.with_server(port => {
    for quiet in scene.usual(rows).with_and_without_drift() {
      for pulses in pulsars() { check_turns(quiet.plus_all(pulses).search(port), pulses) }
      check_faint_pulses(port, quiet)
    }

    check_crossed_burst(port, scene.usual(rows).with_drift())
  })
}

fn turns(first: Int, count: Int, period: Int, width: Int = 4, height: F64 = 24.0) -> List<Burst> {
  List.filled_by(count, turn => Burst { time: first + period * turn, delay, width, height })
}

fn pulsars() -> List<List<Burst>> {
  [18.0, 24.0, 36.0, 48.0].map(height => turns(1300, count: 34, period: 33, width: 4, height)) + [
    turns(1300, count: 18, period: 60),
    turns(1300, count: 18, period: 60, width: 8),
    turns(1300, count: 55, period: 20, width: 1),
    turns(-400, count: 58, period: 33) + turns(2504, count: 49, period: 33),
    turns(10, count: 200, period: 12, width: 1),
  ]
}

fn check_faint_pulses(port: net.Port, quiet: Scene) {
  before = Burst { time: 1100, delay: 200, width: 4, height: 5.0 }
  after = Burst { time: 2720, delay: 320, width: 16, height: 2.5 }
  for (faint, first, at) in [(before, 1500, 0), (after, 1300, 30)] {
    var pulses = turns(first, count: 30, period: 33)
    pulses.insert(at, faint)
    replies = quiet.plus_all(pulses).search(port)
    check_turns(replies, pulses)
    replies.check_kept(faint, quiet.plus(faint).search(port))
  }
}

fn check_crossed_burst(port: net.Port, quiet: Scene) {
  burst = Burst { time: 1500, width: 200, height: 20.0 }
  replies = quiet.plus_all(turns(1000, count: 40, period: 20, width: 1)).plus(burst).search(port)
  replies.check(replies.pulses.size == 40, "40 pulses")
  replies.check(replies.pulses.all(one => (one.delay - delay).abs() <= 4), "delays near {delay}")

  is_in_burst = replies.interference.all(one => one.time < 1700 and 1500 < one.time + one.width)
  replies.check(is_in_burst and not replies.interference.is_empty(), "interference in the burst")
}

// A turn that the stream cuts off may be sent with another time and delay, or not at all.
fn check_turns(replies: Replies, pulses: [Burst]) {
  whole = pulses.filter(pulse => is_whole(pulse.time))
  sent = replies.pulses.filter(one => whole.size == pulses.size or is_whole(one.time))
  Replies { ..replies, pulses: sent }.check_just(whole)
}

fn is_whole(time: Int) -> Bool { 0 <= time <= rows - delay - 4 }
