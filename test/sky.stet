// Made-up observations, for the tests in src/ and for the scripts. They work out a sweep for
// themselves, and share no code with the server.
import random

pub data Sky { channels: Int, cells: List<u8>, top_mhz: Int = 1500, bottom_mhz: Int = 1000 }

// A rise, or a dip if its height is negative. It begins at `time` in the top channel.
pub data Burst { time: Int, delay: Int = 0, width: Int, height: F64 }

// A burst whose every part is drawn, for a test to scale as it needs.
pub data Flash { time: u8, delay: u8, width: u8, height: i8 }

// Every value is 100.
pub fn flat(channels: Int, rows: Int) -> Sky {
  Sky { channels, cells: List.filled(channels * rows, u8(100)) }
}

// Noise around 100, with a standard deviation of 4.
pub fn noisy(channels: Int, rows: Int, seed: Int) -> Sky {
  wandering(channels, List.filled(rows, 0.0), seed)
}

// The same noise, with a level added to each row before it's rounded.
pub fn wandering(
  channels: Int,
  levels: [F64],
  seed: Int,
  deviation: F64 = 4.0,
  mean: F64 = 100.0,
) -> Sky {
  var rng = random.new(seed), cells = List<u8>()
  for level in levels {
    for _ in 0..channels {
      cells.push(u8((mean + level + deviation * rng.normal()).round().to_int_clamped(0, 255)))
    }
  }

  Sky { channels, cells }
}

pub fn Sky.rows(self) -> Int { @cells.size / @channels }

// Adds to one value, which saturates as a receiver's does.
pub fn Sky.raise(edit self, row: Int, channel: Int, height: Int) {
  if not (0 <= row < @rows()) { return }
  edit cell = @cells[row * @channels + channel]
  cell = u8((Int(cell) + height).clamp(0, 255))
}

pub fn Sky.arrival(self, time: Int, delay: Int, channel: Int) -> Int {
  // Frequencies are counted in whole steps, which keeps this exact. Half a row rounds up.
  step = @top_mhz.gcd(@bottom_mhz)
  (high, low) = (@top_mhz / step, @bottom_mhz / step)
  top = high * (@channels - 1)
  here = top - (high - low) * channel
  (share, whole) = (low * low * (top * top - here * here), (high * high - low * low) * here * here)
  time + (2 * delay * share + whole) / (2 * whole)
}

pub fn Sky.add_pulse(edit self, time: Int, delay: Int, width: Int, height: Int) {
  @add_in(first: 0, count: @channels, time, delay, width, height)
}

// Adds a pulse to `count` neighboring channels.
pub fn Sky.add_in(
  edit self,
  first: Int,
  count: Int,
  time: Int,
  delay: Int,
  width: Int,
  height: Int,
) {
  @add_burst(Burst { time, delay, width, height: F64(height) }, first, count)
}

// The same, at a height that needn't be whole. The fraction is carried to the next value.
pub fn Sky.add_burst(edit self, burst: Burst, first: Int, count: Int) {
  var owed = 0.0
  for channel in first..first + count {
    start = @arrival(burst.time, burst.delay, channel)
    for row in max(start, 0)..min(start + burst.width, @rows()) {
      owed += burst.height
      @raise(row, channel, owed.floor().to_int() else panic("a height is finite"))
      owed -= owed.floor()
    }
  }
}

// Replaces a channel with values from all over the range.
pub fn Sky.jam(edit self, channel: Int, seed: Int) {
  var rng = random.new(seed)
  for row in 0..@rows() { @cells[row * @channels + channel] = u8(rng.below(256)) }
}

// Replaces a channel with zeros, as a client does with one that it has flagged.
pub fn Sky.kill(edit self, channel: Int) {
  for row in 0..@rows() { @cells[row * @channels + channel] = 0 }
}
