import /test/sky { Flash, Sky }
import ./feed { events_of, Relisting }
import ./plan { ChannelCount, Request }
import ./search { Event }
import ./slices { indexes, indexes_where }

// Stretches are 256 rows.
fn plan_with(channels: ChannelCount, mask: [Int], drift: Bool) -> Plan {
  Plan(Request { ..feed.request(channels, [40, 80]), mask, drift })
}

fn masks_in(events: [Event]) -> List<Event> { events.filter(event => event is :mask(_, _)) }

test "a list takes effect at the first stretch that hasn't begun, if the stream has it" {
  (rows, from_row) = each((0, 0), (1, 256), (255, 256), (256, 256), (257, 512), (512, 512))
  total = each(512, 513, 768)
  plan = plan_with(8, [], drift: each(false, true))
  events = events_of(plan, sky.noisy(8, total, 1), relistings: [Relisting { rows, mask: [3] }])
  expect masks_in(events) == if from_row < total { [:mask(from_row, [3])] } else { [] }
}

test "each stretch has the last list that came before it, in pieces of any size" (
  sent: List<(u8, List<u8>)>,
  piece: u8,
  drift: Bool,
) {
  var relistings = List<Relisting>(), rows = 0
  for (gap, mask) in sent.first_items(10) {
    relistings.push(Relisting { rows, mask: mask.map(channel => Int(channel) % 6) })
    rows += [0, 1, 127, 128, 255, 256, 600][gap % 7]
  }

  var expected = List<Event>(), told = List<Int>()
  for from_row in 0..rows by 256 {
    var mask: List<Int> = [4]
    for relisting in relistings {
      if relisting.rows <= from_row { mask = Set.of(relisting.mask).keys().sorted() }
    }

    if mask != told { expected.push(:mask(from_row, mask)) }
    told = mask
  }

  events = events_of(plan_with(6, [4], drift), sky.flat(6, rows), 1 + Int(piece), relistings)
  expect masks_in(events) == expected
}

test "a sweep in progress loses just the rows in which its channels are listed" (offset: u8) {
  time = 170 + Int(offset) % 90
  var observed = sky.flat(16, 600)
  observed.add_pulse(time, delay: 80, width: 2, height: 10)
  (first, second) = ([2, 7, 12], [7, 8, 13, 15])
  counted = indexes(32).count(at => {
    is_early = observed.arrival(time + at % 2, 80, at / 2) < 256
    not if is_early { first.has(at / 2) } else { second.has(at / 2) }
  })

  relistings = [Relisting { rows: 100, mask: second }]
  events = events_of(plan_with(16, first, drift: false), observed, relistings: relistings)
  expect events.filter(event => event is :candidate(_)) is [:candidate(found)]
    and (found.time, found.delay, found.sum) == (time, 80, 128 * 10 * counted)
}

test "a channel that comes off the list stays masked while it's jammed" {
  var jammed = sky.noisy(16, 512, 1)
  jammed.jam(5, 1)
  observed = Sky { channels: 16, cells: jammed.cells + sky.noisy(16, 256, 2).cells }
  plan = plan_with(16, [5, 9], drift: each(false, true))
  expect masks_in(events_of(plan, observed, relistings: [Relisting { rows: 10, mask: [] }]))
    == [:mask(0, [5, 9]), :mask(256, [5]), :mask(512, [])]
}

fn candidates_in(events: [Event]) -> List<Event> { events.filter(event => event is :candidate(_)) }

// The channels are listed in just the second of three stretches.
fn events_listing(plan: Plan, observed: Sky, mask: [Int]) -> List<Event> {
  relistings = [Relisting { rows: 256, mask }, Relisting { rows: 512, mask: [] }]
  events_of(plan, observed, relistings: relistings)
}

test "a trail in listed channels is no company for a lone burst beside them" {
  (time, lone, listed) = each((239, [3, 4], [5, 6, 7]), (491, [6, 7], [3, 4, 5]))
  var observed = sky.noisy(16, 768, 1)
  observed.add_in(lone[0], count: 2, time, delay: 80, width: 4, height: 150)
  plan = plan_with(16, [], drift: each(false, true))
  before = events_listing(plan, observed, listed)
  observed.add_in(listed[0], count: 3, time, delay: 80, width: 4, height: 150)
  expect events_listing(plan, observed, listed) == before and candidates_in(before) == []
}

test "with drift, a listed transmitter doesn't turn a step beside it into a burst" {
  var observed = sky.noisy(32, 768, 1)
  (time, height) = each((220, 12), (550, -12))
  observed.add_pulse(time, delay: 0, width: 768, height)
  (plan, mask) = (plan_with(32, [], drift: true), List.filled_by(12, at => 10 + at))
  before = events_listing(plan, observed, mask)
  observed.add_in(first: 10, count: 12, time: 256, delay: 0, width: 256, height: -40)
  expect events_listing(plan, observed, mask) == before
}

test "with drift, a burst is interference though a list cuts it off" {
  (lit, listed) = each((16, 16), (32, 4), (32, 16), (32, 31), (32, 32))
  (time, width, found_at) = each((248, 8, 248), (240, 30, 240), (500, 28, 512))
  var observed = sky.noisy(32, 768, 1)
  observed.add_in(first: 0, count: lit, time, delay: 0, width, height: 30)
  mask = indexes(listed)
  expect candidates_in(events_listing(plan_with(32, [], drift: true), observed, mask))
      is [:candidate(found)]
    and found.delay == 0
    and time <= found.time <= found_at
}

test "what a channel holds while it's listed changes no reply" (
  masks: [u8; 4],
  flashes: List<Flash>,
  last_rows: u8,
  garbage: List<u8>,
  drift: Bool,
) {
  var observed = sky.noisy(8, 769 + Int(last_rows), last_rows)
  for flash in flashes.first_items(8) {
    observed.add_pulse(4 * Int(flash.time), flash.delay % 3 * 40, flash.width, flash.height)
  }

  relistings = List.filled_by(4, at => {
    mask = indexes_where(8, bit => ((masks[at] >> bit) & 1) == 1)
    Relisting { rows: 256 * at, mask }
  })

  before = events_of(plan_with(8, [], drift), observed, relistings: relistings)
  values = garbage + [0]
  for row in 0..observed.rows() {
    for channel in relistings[row / 256].mask {
      observed.cells[8 * row + channel] = values[row / 3 % values.size]
    }
  }

  expect events_of(plan_with(8, [], drift), observed, relistings: relistings) == before
}

// The first `count` of 32 channels are zeroed and listed until row 512.
fn events_returning(take observed: Sky, count: Int, drift: Bool) -> List<Event> {
  observed.add_in(first: 0, count, time: 0, delay: 0, width: 512, height: -255)
  plan = plan_with(32, indexes(count), drift)
  events_of(plan, observed, relistings: [Relisting { rows: 500, mask: [] }])
}

// With drift, the level climbs as fast as it may.
fn climbing(rows: Int, seed: Int, drift: Bool) -> Sky {
  sky.wandering(32, List.filled_by(rows, row => if drift { 0.04 * F64(row) } else { 0.0 }), seed)
}

test "channels that come off the list for the stream's last few rows make no false candidate" {
  (fresh, drift) = (each(1, 2, 3, 8, 30, 100, 255), each(false, true))
  events = events_returning(climbing(512 + fresh, fresh, drift), each(1, 16, 17, 32), drift)
  expect candidates_in(events) == []
}

test "they're searched in a short last stretch, also beside a rise or a dip" {
  (count, drift) = (each(1, 8, 16, 32), each(false, true))
  var observed = climbing(700, count, drift)
  observed.add_pulse(time: 520, delay: 80, width: 2, height: 12)
  observed.add_pulse(time: 630, delay: 0, width: 40, height: each(-20, 0, 20))
  events = events_returning(observed, count, drift)
  expect masks_in(events)[1..] == [:mask(512, [])]
  expect events.filter(event => event is :candidate(one) and one.delay > 0) is [:candidate(found)]
    and (found.time, found.delay) == (520, 80)
    and 21.0 < found.strength() < 27.0
}
