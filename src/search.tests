// Noise gives nothing, and one pulse gives one candidate.
import /test/sky { Flash }
import ./feed { events_of, shapes }
import ./plan { Request }

test "noise gives no candidates, however long the stream is" {
  expect shapes(sky.noisy(16, each(0, 1, 2, 9, 255, 256, 257, 2000), 1)) == []
}

test "a pulse gives one candidate, from faint to saturating" {
  (width, height) = each((1, 12), (4, 8), (16, 12), (1, 150), (4, 150), (16, 200))
  var observed = sky.noisy(32, 900, 2)
  observed.add_pulse(time: 400, delay: 200, width, height)
  expect shapes(observed) == [(400, 200, width)]
}

test "a bright pulse in part of the band gives one candidate" {
  (first, last) = each((0, 15), (24, 39), (48, 63))
  var observed = sky.noisy(64, 800, 8)
  for channel in first..=last {
    observed.raise(observed.arrival(300, 150, channel), channel, 150)
  }

  expect shapes(observed) == [(300, 150, 1)]
}

test "a bright pulse with a long tail, between two trials, gives one candidate" {
  (time, delay) = each((200, 154), (240, 35), (330, 295))
  var observed = sky.noisy(64, 800, time)
  for row in 0..25 {
    observed.add_pulse(time + row, delay, width: 1, height: 150 >> (row / 3))
  }

  [(found_time, found_delay, _)] = shapes(observed) else panic("expected one candidate")
  expect (found_time - time).abs() <= 5 and (found_delay - delay).abs() <= 6
}

test "a pulse that's wider than the widest that's tried gives one candidate" {
  var observed = sky.noisy(32, 800, 9)
  observed.add_pulse(time: each(200, 240, 300), delay: 100, width: 30, height: 60)
  expect shapes(observed).size == 1
}

test "any sky is reported in order, and the same in pieces of any size" (
  flashes: List<Flash>,
  piece: u8,
  widest: u8,
) {
  var observed = sky.flat(6, 700)
  for flash in flashes {
    observed.add_pulse(3 * Int(flash.time), flash.delay, flash.width % 20, flash.height)
  }

  plan = Plan(Request { ..feed.request(6, [3, 50, 120, 255]), max_width: 1 << (widest % 5) })
  events = events_of(plan, observed)
  expect events_of(plan, observed, 1 + Int(piece)) == events

  var earliest = Int.min_value()
  for event in events {
    if event is :searched(row) { earliest = max(earliest, row) }
    if event is :candidate(found) {
      expect found.time >= earliest and found.strength() >= 7.0
      earliest = found.time
    }
  }
}
