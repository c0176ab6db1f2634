// Observations in normal noise, and what the built server says of them.
import net
import /src/slices { indexes }
import ./client { Sending, Settings }
import ./sky { Burst, Sky }
import ./strength { keeps_strength }

pub data Scene { sky: Sky, settings: Settings }

pub data Candidate { time: Int, width: Int, delay: Int, strength: F64 }

pub data Replies { pulses: List<Candidate>, interference: List<Candidate>, text: Text }

// A real observation's size: 256 channels with noise of 12 around 96, and the trials 0, 4, ... 996.
pub fn usual(rows: Int, seed: Int = 1) -> Scene { wandering(List.filled(rows, 0.0), seed) }

// The same, with a level added to each row.
pub fn wandering(levels: [F64], seed: Int = 1) -> Scene {
  Scene {
    sky: sky.wandering(256, levels, seed, deviation: 12.0, mean: 96.0),
    settings: Settings { delays: List.filled_by(250, trial => 4 * trial) },
  }
}

// The same sky, with other settings.
pub fn Scene.set(self, change: fn(edit Settings)) -> Scene {
  var changed = copy self
  change(edit changed.settings)
  changed
}

pub fn Scene.with_drift(self) -> Scene { @set(asked => asked.drift = true) }

pub fn Scene.with_and_without_drift(self) -> List<Scene> { [@with_drift(), self] }

// With the trials 0, 1, ... 999, a bright burst's shadows fill every quota.
pub fn Scene.with_every_trial(self) -> Scene { @set(asked => asked.delays = indexes(1000)) }

// The same scene, with a burst in every channel, as far as it lies in the stream.
pub fn Scene.plus(self, burst: Burst) -> Scene { @plus_all([burst]) }

pub fn Scene.plus_all(self, bursts: [Burst]) -> Scene {
  var observed = copy self
  for burst in bursts {
    observed.sky.add_burst(burst, first: 0, count: @sky.channels)
  }

  observed
}

pub fn Scene.plus_in(self, first_channel: Int, last_channel: Int, burst: Burst) -> Scene {
  var observed = copy self
  observed.sky.add_burst(burst, first_channel, count: last_channel - first_channel + 1)
  observed
}

// Adds interference that peaks at `time`, and is `half_width` rows wide at half its height.
pub fn Scene.plus_bell(self, time: Int, half_width: Int, height: Int) -> Scene {
  var observed = copy self
  for offset in -2 * half_width..=2 * half_width {
    share = 0.5.pow((2.0 * F64(offset) / F64(half_width)).powi(2))
    here = (F64(height) * share).round().to_int_clamped(0, 255)
    observed.sky.add_pulse(time + offset, delay: 0, width: 1, here)
  }

  observed
}

pub fn Scene.search(self, port: net.Port, sending: Sending = Sending {}) -> Replies {
  replies = Replies(client.search(port, @sky, @settings, sending))
  replies.check(replies.text.ends_with("done rows={@sky.rows()}\n"), "the search to finish")
  replies
}

pub fn Replies.new(text: Str) -> Replies {
  Replies {
    pulses: candidates(text, "pulse "),
    interference: candidates(text, "interference "),
    text,
  }
}

pub fn Replies.masks(self) -> List<Str> { @text.lines().filter(line => line.starts_with("mask ")) }

pub fn Replies.check(self, is_right: Bool, wanted: Str) {
  if is_right { return }
  Console.print("expected {wanted} in:\n{@text}")
  panic("a search went wrong")
}

// The pulses that were sent are these, in order.
pub fn Replies.check_pulses(self, pulses: [Burst]) {
  @check(@pulses.size == pulses.size, "{pulses.size} pulses")
  for at, pulse in pulses { @check(@pulses[at].is_near(pulse), "a pulse like {pulse}") }
}

// The same, and there's no interference.
pub fn Replies.check_just(self, pulses: [Burst]) {
  @check_pulses(pulses)
  @check(@interference.is_empty(), "no interference")
}

// A pulse keeps the strength that it has in the replies where it's `alone`.
pub fn Replies.check_kept(self, pulse: Burst, alone: Replies, least_share: F64 = 0.9) {
  expected = alone.strength_of(pulse)
  @check(keeps_strength(@strength_of(pulse), expected, least_share), "a strength of {expected}")
}

// Noise moves a strength by about 1, so this allows three times that.
pub fn Replies.check_strength(self, pulse: Burst, about: F64) {
  @check((@strength_of(pulse) - about).abs() < 3.0, "a strength of about {about}")
}

pub fn Replies.strength_of(self, pulse: Burst) -> F64 {
  near = @pulses.filter(one => one.is_near(pulse))
  @check(near.size == 1, "one pulse like {pulse}")
  near[0].strength
}

// Its time and its delay are right, to within the pulse's width.
fn Candidate.is_near(self, pulse: Burst) -> Bool {
  (@time - pulse.time).abs() <= pulse.width and (@delay - pulse.delay).abs() <= pulse.width
}

fn candidates(text: Str, label: Str) -> List<Candidate> {
  text.lines()
    .filter(line => line.starts_with(label))
    .map(line => { parse(line) else panic("a candidate's line is malformed") })
}

fn parse(line: Str) -> Candidate? {
  [_, time, width, delay, strength, _] = line.words().list() else return none
  Candidate {
    time: try time.strip_prefix("time=")?.to_int(),
    width: try width.strip_prefix("width=")?.to_int(),
    delay: try delay.strip_prefix("delay=")?.to_int(),
    strength: try strength.strip_prefix("strength=")?.to_float(),
  }
}
