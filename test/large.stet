// Searches at the server's limits, for run.stet and slow/largest.stet.
import net
import random
import ./client { Sending, Settings }
import ./sky { Sky }

const pulse_time = 1000

// A stream of noise with one pulse, which is at the longest of `trials` evenly spaced delays.
pub data Case {
  channels: Int,
  rows: Int,
  trials: Int,
  delay: Int,
  max_width: Int = 64,
  width: Int = 1,
  listed: Int = 0,      // how many channels a `mask` line lists until the last stretch
  drift: Bool = false,  // The stream then has a step down too, which takes more memory to follow.
}

pub fn check(port: net.Port, case: Case) {
  delays = List.filled_by(case.trials, trial => case.delay * (trial + 1) / case.trials)
  asked = Settings { delays, max_width: case.max_width, drift: case.drift }
  var sending = Sending {}, masks = List<Text>()
  if case.listed > 0 {
    last_stretch = case.rows - case.rows % (16 * case.max_width)
    list = List.filled_by(case.listed, channel => "{channel}").join(",")
    sending.lines = [(0, "mask [{list}]"), (last_stretch, "mask []")]
    masks = ["mask from=0 channels={list}", "mask from={last_stretch} channels="]
  }

  text = client.search(port, observe(case), asked, sending)
  expected = "pulse time={pulse_time} width={case.width} delay={case.delay} "
  others = text.lines().filter(line => not is_progress(line) and not line.starts_with("mask "))
  is_right = text.lines().filter(line => line.starts_with("mask ")).join("\n") == masks.join("\n")
    and others is [_, found, last]
    and found.starts_with(expected)
    and last == "done rows={case.rows}"
  if not is_right {
    Console.print("expected {expected}in:\n{text}")
    panic("a search went wrong")
  }
}

// A pulse this bright can fill a trial's quota with its shadows, when there are thousands of
// trials.
fn is_progress(line: Str) -> Bool {
  line.starts_with("searched ") or line.starts_with("crowded ")
}

fn observe(case: Case) -> Sky {
  var rng = random.new(case.delay)
  var cells = rng.bytes(case.channels * case.rows)
  for edit cell in cells { cell = 100 + cell % 16 }
  if case.drift {
    for edit cell in cells[case.rows * 3 / 4 * case.channels..] { cell -= 20 }
  }

  var observed = Sky { channels: case.channels, cells }
  observed.add_pulse(pulse_time, case.delay, case.width, height: 20)
  observed
}
