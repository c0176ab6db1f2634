import ./plan { Request }
import ./sky { Sky }

// Stretches are 256 rows, and the trials are 0, 10, ... 300.
fn wide_plan(channels: Int) -> Plan { sky.plan_for(channels, List.filled_by(31, i => 10 * i)) }

// Feeds the sky in pieces of at most `piece` bytes.
fn events_of(plan: Plan, observed: Sky, piece: Int = 1 << 30) -> List<Event> {
  var running = Search(plan), events = List<Event>(), at = 0
  while at < observed.cells.size {
    bytes = observed.cells[at..].first_items(min(piece, running.room()))
    events.append(running.add(bytes))
    at += bytes.size
  }

  events + running.finish()
}

fn candidates(plan: Plan, observed: Sky) -> List<Detection> {
  events_of(plan, observed).filter_map(event => {
    if event is :candidate(found) { found } else { none }
  })
}

// Each candidate's time, delay and width.
fn shapes(observed: Sky) -> List<(Int, Int, Int)> {
  candidates(wide_plan(observed.channels), observed)
    .map(found => { (Int(found.time), Int(found.delay), Int(found.width)) })
}

test "noise gives no candidates, however long the stream is" {
  expect shapes(sky.noisy(16, each(0, 1, 2, 9, 255, 256, 257, 2000), 1)) == []
}

test "a pulse gives one candidate, from faint to saturating" {
  (width, height) = each((1, 12), (4, 8), (16, 12), (1, 150), (4, 150), (16, 200))
  var observed = sky.noisy(32, 900, 2)
  observed.add_pulse(time: 400, delay: 200, width, height)
  expect shapes(observed) == [(400, 200, width)]
}

test "a pulse gives one candidate wherever it falls" (time: u16, trial: u8, seed: u8) {
  delay = 10 * (Int(trial) % 31)
  start = Int(time) % (797 - delay)
  var observed = sky.noisy(16, 800, seed)
  observed.add_pulse(start, delay, width: 4, height: 30)
  expect shapes(observed) == [(start, delay, 4)]
}

test "a pulse is found whole as either of its ends crosses a stretch's boundary" {
  time = each(221, 251) + each(0..7)
  var observed = sky.noisy(16, 400, 3)
  observed.add_pulse(time, delay: 30, width: 4, height: 15)
  expect shapes(observed) == [(time, 30, 4)]
}

test "a sweep that the stream's start or end cuts off is still found" {
  time = each(-60, 400)
  var observed = sky.noisy(32, 520, 4)
  observed.add_pulse(time, delay: 200, width: 2, height: 30)
  expect shapes(observed) == [(time, 200, 2)]
}

test "a burst with no delay is interference, even if no trial asks for that" {
  var observed = sky.noisy(16, 400, 5)
  observed.add_pulse(time: 100, delay: 0, width: 2, height: 60)
  observed.add_pulse(time: 300, delay: 50, width: 2, height: 60)
  found = candidates(sky.plan_for(16, [25, 50]), observed)
  expect found.map(one => (one.time, group.label(one))) == [(100, :interference), (300, :pulse)]
}
