// Drives the built server over real sockets, for the scripts.
import error
import exec
import net
import random
import settings

// A stream of noise with one pulse, which is at the longest of `trials` evenly spaced delays.
pub data Case {
  channels: Int,
  rows: Int,
  trials: Int,
  delay: Int,
  max_width: Int = 64,
  width: Int = 1,
  listed: Int = 0,      // how many channels a `mask` line lists until the last stretch
  drift: Bool = false,  // The stream then has a step down too, which takes more memory to follow.
}

// How to search. Any `settings` are more of the JSON, and begin with a comma.
pub data Options {
  settings: Text = "",
  block_rows: Int = 1_000_000_000,
  lines: List<(Int, Text)> = [],  // each is sent after that many rows
}

const pulse_time = 1000

// Runs the server that PROGRAM names on PORT, and checks that it stops cleanly afterward.
pub fn with_server(work: fn(net.Port) fails error.Error) {
  program = Env.get("PROGRAM") else panic("PROGRAM isn't set")
  port = settings.port("PORT") else panic("PORT isn't set")
  command = exec.any_program(program, ["--listen", "127.0.0.1:{port}"])
  :started(server) = exec.start(command, exec.Start { output: :pipe, error: :inherit })
    else panic("the server didn't start")
  if Exec.stream(server, :output)?.next() is none { panic("the server didn't start") }

  work(port)
  if exec.stop(server, :term, 10s) is not :exited(0) { panic("the server didn't stop cleanly") }
}

// Searches a band from 1500 to 1000 MHz, and returns all the replies.
pub fn search(
  port: net.Port,
  channels: Int,
  max_width: Int,
  delays: [Int],
  cells: [u8],
  options: Options,
) -> Text {
  band = `"top_mhz":1500,"bottom_mhz":1000`
  size = "\"channels\":{channels},\"max_width\":{max_width}"
  trials = delays.map(delay => "{delay}").join(",")

  client = net.connect("127.0.0.1", port)
  client.add("search \{{band},{size},\"delays\":[{trials}]{options.settings}}\n".bytes)
  var sent_rows = 0
  for (rows, line) in options.lines + [(cells.size / channels, "end")] {
    for block in cells[sent_rows * channels..rows * channels].chunks(
      options.block_rows * channels
    ) {
      client.add("rows {block.size / channels}\n".bytes)
      client.add(block)
    }

    client.add("{line}\n".bytes)
    sent_rows = rows
  }

  var received = List<u8>()
  while client.next() is some(bytes) { received.extend(bytes) }

  received.utf8_lossy()
}

// How many rows later than the top channel a pulse reaches `channel`.
pub fn shift(channels: Int, delay: Int, channel: Int) -> Int {
  // Frequencies are counted in channel steps.
  top = 3 * (channels - 1)
  here = top - channel
  (8 * delay * (top * top - here * here) + 5 * here * here) / (10 * here * here)
}

pub fn check(port: net.Port, case: Case) {
  delays = List.filled_by(case.trials, trial => case.delay * (trial + 1) / case.trials)
  var options = Options { settings: if case.drift { `,"drift":true` } else { "" } }
  var masks = List<Text>()
  if case.listed > 0 {
    last_stretch = case.rows - case.rows % (16 * case.max_width)
    list = List.filled_by(case.listed, channel => "{channel}").join(",")
    options.lines = [(0, "mask [{list}]"), (last_stretch, "mask []")]
    masks = ["mask from=0 channels={list}", "mask from={last_stretch} channels="]
  }

  text = search(port, case.channels, case.max_width, delays, observe(case), options)
  expected = "pulse time={pulse_time} width={case.width} delay={case.delay} "
  others = text.lines().filter(line => not is_progress(line) and not line.starts_with("mask "))
  is_right = text.lines().filter(line => line.starts_with("mask ")).join("\n") == masks.join("\n")
    and others is [_, found, last]
    and found.starts_with(expected)
    and last == "done rows={case.rows}"
  if not is_right {
    Console.print("expected {expected}in:\n{text}")
    panic("a search went wrong")
  }
}

// A pulse this bright can fill a trial's quota with its shadows, when there are thousands of
// trials.
fn is_progress(line: Str) -> Bool {
  line.starts_with("searched ") or line.starts_with("crowded ")
}

fn observe(case: Case) -> List<u8> {
  var rng = random.new(case.delay)
  var cells = rng.bytes(case.channels * case.rows)
  for edit cell in cells { cell = 100 + cell % 16 }
  if case.drift {
    for edit cell in cells[case.rows * 3 / 4 * case.channels..] { cell -= 20 }
  }

  for channel in 0..case.channels {
    first = pulse_time + shift(case.channels, case.delay, channel)
    for row in first..first + case.width { cells[row * case.channels + channel] += 20 }
  }

  cells
}
