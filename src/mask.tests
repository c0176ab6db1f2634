// A masked channel adds nothing to a search. stretch.tests has which channels a stretch masks, and
// lists.tests has the changes of list.
import /test/sky
import ./feed { candidates, events_of }
import ./plan { Plan, Request }
import ./search { Event }

test "what a listed channel holds changes nothing" (seed: u8, channel: u8) {
  listed = Int(channel) % 16
  plan = Plan(Request { ..feed.request(16, [20, 40]), mask: [listed] })
  var observed = sky.noisy(16, 400, seed)
  observed.add_pulse(time: 230, delay: 40, width: 2, height: 20)
  before = events_of(plan, observed)
  observed.jam(listed, seed)
  expect events_of(plan, observed) == before and before.any(event => event is :candidate(_))
}

test "a noisy channel contributes as little as a listed one" {
  var observed = sky.noisy(16, 600, 10)
  observed.jam(5, 1)
  observed.add_pulse(time: 230, delay: 40, width: 2, height: 20)
  listing = Plan(Request { ..feed.request(16, [20, 40]), mask: [5] })
  expect events_of(feed.plan_for(16, [20, 40]), observed) == events_of(listing, observed)
  expect candidates(listing, observed).size == 1
}

test "with every channel masked, nothing is found" {
  var observed = sky.noisy(2, 300, 11)
  observed.add_pulse(time: 100, delay: 0, width: 1, height: 150)
  expect candidates(Plan(Request { ..feed.request(2, [20]), mask: [0, 1] }), observed) == []
}

// The channels that are masked in a row.
fn mask_in(events: [Event], row: Int) -> List<Int> {
  var mask = List<Int>()
  for event in events {
    if event is :mask(from_row, channels) and from_row <= row { mask = channels }
  }

  mask
}

type Beyond = nothing | same_channels | higher_channels | whole_band

test "a lone burst beside a boundary is masked, unless a sweep carries it on" (
  beyond: Beyond,
  channel: u8,
  is_pair: Bool,
  before: u8,
  after: u8,
) {
  (first, count) = (2 + Int(channel) % 13, if is_pair { 2 } else { 1 })
  var observed = sky.noisy(16, 600, channel)
  observed.add_in(first, count, time: 248 - Int(before) % 20, delay: 0, width: 8, height: 120)

  time = 260 + Int(after) % 20
  match beyond {
    :nothing => {}
    :same_channels => observed.add_in(first, count, time, delay: 0, width: 8, height: 120)
    :higher_channels => observed.add_in(first - 2, 2, time, delay: 0, width: 8, height: 120)
    :whole_band => observed.add_pulse(time, delay: 0, width: 8, height: 120)
  }

  events = events_of(feed.plan_for(16, [300]), observed)
  expect mask_in(events, 0) == List.filled_by(count, at => first + at)
}
