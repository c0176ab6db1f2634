// Observations in normal noise, and what the built server says of them.
import net
import random
import ./client { Options }

pub data Scene { channels: Int, max_width: Int, delays: List<Int>, cells: List<u8> }

pub data Burst { time: Int, delay: Int = 0, width: Int, height: F64 }

pub data Candidate { time: Int, width: Int, delay: Int, strength: F64 }

pub data Replies { pulses: List<Candidate>, interference: List<Candidate>, text: Text }

// Values around 96.
pub fn noise(count: Int, deviation: F64, seed: Int) -> List<u8> {
  wandering(count, [0.0], deviation, seed)
}

// The same, with a level added to each row before it's rounded.
pub fn wandering(channels: Int, levels: [F64], deviation: F64, seed: Int) -> List<u8> {
  var rng = random.new(seed), cells = List<u8>()
  for level in levels {
    for _ in 0..channels {
      cells.push(u8((96.0 + level + deviation * rng.normal()).round().to_int_clamped(0, 255)))
    }
  }

  cells
}

// The same scene, with a burst in every channel, as far as it lies in the stream.
pub fn Scene.plus(self, burst: Burst) -> Scene { @plus_in(0, @channels - 1, burst) }

pub fn Scene.plus_in(self, first_channel: Int, last_channel: Int, burst: Burst) -> Scene {
  var cells = copy @cells, owed = 0.0  // A fraction of the height is carried to the next value.
  for channel in first_channel..=last_channel {
    first = burst.time + client.shift(@channels, burst.delay, channel)
    for row in max(first, 0)..min(first + burst.width, @cells.size / @channels) {
      edit cell = cells[row * @channels + channel]
      owed += burst.height
      cell = u8((F64(cell) + owed.floor()).to_int_clamped(0, 255))
      owed -= owed.floor()
    }
  }

  Scene { channels: @channels, max_width: @max_width, delays: copy @delays, cells }
}

// Adds interference that peaks at `time`, and is `half_width` rows wide at half its height.
pub fn Scene.plus_bell(self, time: Int, half_width: Int, height: Int) -> Scene {
  var observed = copy self
  for offset in -2 * half_width..=2 * half_width {
    share = 0.5.pow((2.0 * F64(offset) / F64(half_width)).powi(2))
    here = (F64(height) * share).round()
    observed = observed.plus(Burst { time: time + offset, width: 1, height: here })
  }

  observed
}

pub fn Scene.search(self, port: net.Port, options: Options = Options {}) -> Replies {
  text = client.search(port, @channels, @max_width, @delays, @cells, options)
  replies = Replies {
    pulses: candidates(text, "pulse "),
    interference: candidates(text, "interference "),
    text,
  }

  replies.check(text.ends_with("done rows={@cells.size / @channels}\n"), "the search to finish")
  replies
}

pub fn Replies.check(self, is_right: Bool, wanted: Str) {
  if is_right { return }
  Console.print("expected {wanted} in:\n{@text}")
  panic("a search went wrong")
}

fn candidates(text: Str, label: Str) -> List<Candidate> {
  text.lines()
    .filter(line => line.starts_with(label))
    .map(line => { parse(line) else panic("a candidate's line is malformed") })
}

fn parse(line: Str) -> Candidate? {
  [_, time, width, delay, strength, _] = line.words().list() else return none
  Candidate {
    time: try time.strip_prefix("time=")?.to_int(),
    width: try width.strip_prefix("width=")?.to_int(),
    delay: try delay.strip_prefix("delay=")?.to_int(),
    strength: try strength.strip_prefix("strength=")?.to_float(),
  }
}
