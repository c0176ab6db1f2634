// A pulse is found whole wherever it falls among the stretches, and at the stream's ends.
import /test/sky
import ./feed { candidates, events_of, shapes }

test "a pulse gives one candidate wherever it falls" (time: u16, trial: u8, seed: u8) {
  delay = 10 * (Int(trial) % 31)
  start = Int(time) % (797 - delay)
  var observed = sky.noisy(16, 800, seed)
  observed.add_pulse(start, delay, width: 4, height: 30)
  expect shapes(observed) == [(start, delay, 4)]
}

test "a pulse is found whole as either of its ends crosses a stretch's boundary" {
  time = each(221, 251) + each(0..7)
  var observed = sky.noisy(16, 400, 3)
  observed.add_pulse(time, delay: 30, width: 4, height: 15)
  expect shapes(observed) == [(time, 30, 4)]
}

test "a burst in the stream's very first or last rows has its own time and width" {
  (time, rows) = each((0, 300), (296, 300), (508, 512))
  var observed = sky.noisy(16, rows, 0)
  observed.add_pulse(time, delay: 0, width: 4, height: 30)
  expect shapes(observed) == [(time, 0, 4)]
}

test "a sweep that the stream's start or end cuts off is still found" {
  time = each(-60, 400)
  var observed = sky.noisy(32, 520, 4)
  observed.add_pulse(time, delay: 200, width: 2, height: 30)
  expect shapes(observed) == [(time, 200, 2)]
}

test "a faint pulse isn't lost to the shadows of a bright one that's still arriving" {
  // The faint one ends just before the boundary at 512, and the bright one after it.
  time = each(200, 204, 208)
  var observed = sky.noisy(32, 700, 12)
  observed.add_pulse(time, delay: 300, width: 1, height: 8)
  observed.add_pulse(time + 20, delay: 300, width: 4, height: 150)
  expect shapes(observed) == [(time, 300, 1), (time + 20, 300, 4)]
}

test "a bright pulse in five channels is found on a boundary" {
  time = each(222..240)
  var observed = sky.noisy(16, 400, 1)
  for channel in 6..11 {
    for row in 0..4 {
      observed.raise(observed.arrival(time, 60, channel) + row, channel, 120)
    }
  }

  expect shapes(observed) == [(time, 60, 4)]
}

test "a sweep that the stream's end cuts off is as strong wherever in a stretch that is" {
  strengths = [512, 513, 540, 700].map(rows => {
    var observed = sky.flat(32, rows)
    observed.add_pulse(time: rows - 50, delay: 300, width: 2, height: 8)
    candidates(feed.plan_for(32, [300]), observed).map(found => found.strength().round())
  })

  expect strengths[0].size == 1 and strengths.all(strength => strength == strengths[0])
}

test "a faint pulse on a boundary isn't lost among the shadows of a bright pulsar" {
  // The faint one ends just before the boundary at 1024, and the last turn after it.
  time = 720
  var observed = sky.noisy(32, 1100, 12)
  observed.add_pulse(time, delay: 300, width: 1, height: 11)
  for turn in [170, 370, 570, 740] { observed.add_pulse(turn, delay: 300, width: 4, height: 150) }
  found = candidates(feed.plan_for(32, feed.trials(601)), observed)
  expect found.map(one => (one.time, Int(one.delay)))
    == [170, 370, 570, time, 740].map(start => (start, 300))
}

test "a bright pulse in three or more channels is found whole, wherever a boundary cuts it" (
  first: u8,
  count: u8,
  trial: u8,
  width_power: u8,
  offset: u8,
  rows_after: u8,
) {
  (lit, delay, width) = (3 + Int(count) % 3, 300 + 100 * (Int(trial) % 6), 1 << (width_power % 5))
  top = Int(first) % (17 - lit)

  // The boundary at 256 is somewhere among its rows, and the last stretch can be a short one.
  empty = sky.flat(16, 0)
  lit_rows = empty.arrival(width, delay, top + lit - 1) - empty.arrival(0, delay, top)
  before = Int(offset) * lit_rows / 255 % 256
  time = 256 - before - empty.arrival(0, delay, top)
  var observed = sky.noisy(16, 256 - before + lit_rows + rows_after + 1, first)
  observed.add_in(top, lit, time, delay, width, height: 140)

  events = events_of(feed.plan_for(16, [delay, 800]), observed)
  found = events.filter(event => event is not :searched(_))
  expect found is [:candidate(only)] and (only.time, only.delay, only.width) == (time, delay, width)
}
