// Pulses that follow each other closely are each sent, and not taken for one wide burst.
import /test/sky
import ./feed { candidates, labeled, shapes }
import ./plan { Plan, Request }

test "a pulsar whose sweeps overlap in time gives a candidate for each turn" {
  var observed = sky.noisy(32, 1100, 7)
  for turn in 0..20 {
    observed.add_pulse(100 + 33 * turn, delay: 250, width: 2, height: 40)
  }

  expect shapes(observed) == List.filled_by(20, turn => (100 + 33 * turn, 250, 2))
}

test "pulses that follow closely aren't taken for one wide burst of interference" {
  var observed = sky.noisy(32, 400, 1)
  for turn in 0..8 {
    observed.add_pulse(100 + 7 * turn, delay: 20, width: 1, height: 20)
  }

  for turn in 0..5 {
    observed.add_pulse(280 + 10 * turn, delay: 20, width: 2, height: 20)
  }

  expect shapes(observed)
    == List.filled_by(8, turn => (100 + 7 * turn, 20, 1))
      + List.filled_by(5, turn => (280 + 10 * turn, 20, 2))
}

test "each pulse of a close train is sent, though they're stronger together" (
  time: u8,
  count: u8,
  spacing: u8,
  trial: u8,
  height: u8,
) {
  (times, delay) = (train_times(time, count, spacing), 20 + 20 * (Int(trial) % 3))
  var observed = sky.noisy(64, 1400, time % 4)
  for start in times {
    observed.add_pulse(start, delay, width: 2, height: 8 + height / 2)
  }

  found = candidates(Plan(Request { ..feed.request(64, [20, 40, 60]), max_width: 64 }), observed)
  expect found.map(one => (one.time, Int(one.delay), Int(one.width)))
    == times.map(start => (start, delay, 2))
}

// Up to 24 times, somewhere near the boundary at 1024.
fn train_times(first: u8, count: u8, spacing: u8) -> List<Int> {
  List.filled_by(3 + count % 22, turn => 520 + 2 * Int(first) + (9 + spacing % 4) * turn)
}

test "a burst keeps its whole sum under sharper pulses, unless they make a stronger train" {
  // They all settle in the first stretch.
  count = each(1, 2, 3, 7)
  var observed = sky.flat(32, 1024)
  observed.add_pulse(time: 300, delay: 0, width: 64, height: 6)
  for turn in 0..count {
    observed.add_pulse(100 + 9 * turn, delay: 400, width: 2, height: 30)
  }

  found = candidates(Plan(Request { ..feed.request(32, [400]), max_width: 64 }), observed)
  whole_sum = observed.cells[300 * 32..364 * 32].sum(cell => 128 * (Int(cell) - 100))
  expect labeled(found, :pulse).size == count
  expect labeled(found, :interference) is [burst]
    and (burst.time, burst.width) == (300, 64)
    and (burst.sum == whole_sum) == (count < 7)
}

test "a close train of sparks isn't split into pulses" (
  time: u8,
  count: u8,
  spacing: u8,
  height: u8,
) {
  var observed = sky.noisy(32, 1400, time % 4)
  for start in train_times(time, count, spacing) {
    observed.add_pulse(start, delay: 0, width: 2, height: 8 + height / 2)
  }

  found = candidates(Plan(Request { ..feed.request(32, [2, 4, 20, 60]), max_width: 64 }), observed)

  // Noise can make a delay the best fit for the widest sweep across them.
  expect found != [] and labeled(found, :pulse).all(pulse => pulse.width == 64)
}
