// Changes the mask partway through a stream, at a real observation's size.
import net
import random
import ./client { Options }
import ./scene { Burst, Replies, Scene }

const rows = 8192

fn main() {
  delays = List.filled_by(250, trial => 4 * trial)
  quiet = Scene { channels: 256, max_width: 64, delays, cells: scene.noise(256 * rows, 12.0, 1) }
  client.with_server(port => {
    for settings in ["", `,"drift":true`] {
      check_bursts(port, copy quiet, settings)
      check_replacing(port, quiet, settings)
      check_jammed(port, copy quiet, settings)
      check_lists(port, quiet, settings)
    }
  })
}

fn check_bursts(port: net.Port, take observed: Scene, settings: Str) {
  for time in [1500, 3500, 5600] {
    observed = observed.plus_in(100, 115, Burst { time, width: 8, height: 100.0 })
  }

  check(observed.search(port, Options { settings }), masks: [], times: [1500, 3500, 5600])

  lit = run_of(100, 16)
  [first, early, middle, last, late] = [0, 1025, 2000, 2048, 2049].map(sent => {
    observed.search(port, Options { settings, lines: [(sent, "mask [{lit}]")] })
  }) else panic("there are five")

  check(middle, masks: ["from=2048 channels={lit}"], times: [1500])
  middle.check(early == middle and last == middle, "the same lines")
  check(late, masks: ["from=3072 channels={lit}"], times: [1500])
  check(first, masks: ["from=0 channels={lit}"], times: [])
  in_settings = observed.search(port, Options { settings: "{settings},\"mask\":[{lit}]" })
  first.check(first == in_settings, "the same lines")
}

fn check_replacing(port: net.Port, quiet: Scene, settings: Str) {
  replaced = quiet.search(port, Options {
    settings: "{settings},\"mask\":[20]",
    lines: [(1000, "mask [30,5,30]"), (2000, "mask [5,30]"), (3000, "mask []")],
  })

  check(replaced, ["from=0 channels=20", "from=1024 channels=5,30", "from=3072 channels="], [])

  overtaken = Options {
    settings,
    lines: [(1100, "mask [1]"), (1200, "mask [2]"), (8000, "mask [3]")],
  }

  check(quiet.search(port, overtaken), masks: ["from=2048 channels=2"], times: [])
}

fn check_jammed(port: net.Port, take observed: Scene, settings: Str) {
  var rng = random.new(1)
  for row in 0..rows { observed.cells[row * 256 + 20] = u8(rng.below(256)) }
  replies = observed.search(port, Options { settings, lines: [(2000, "mask [30]")] })
  check(replies, masks: ["from=0 channels=20", "from=2048 channels=20,30"], times: [])
}

fn check_lists(port: net.Port, quiet: Scene, settings: Str) {
  for line in ["mask [256]", "mask [-1]", "mask 20", "mask [1,", "mask"] {
    options = Options { settings, lines: [(10, line)] }
    text = client.search(port, 256, 64, quiet.delays, quiet.cells[..10 * 256], options)
    is_refused = text.lines() is [_, last] and last.starts_with("error ") and last.contains("mask")
    if not is_refused { panic("a bad list wasn't refused") }
  }

  widest = Scene { ..quiet, channels: 8192, cells: [] }
  options = Options { settings, lines: [(0, "mask [{run_of(0, 8192)}]")] }
  check(widest.search(port, options), masks: [], times: [])
}

fn run_of(first: Int, count: Int) -> Text { List.filled_by(count, at => "{first + at}").join(",") }

// A burst in a few channels fits many delays, so its time is only roughly right.
fn check(replies: Replies, masks: [Text], times: [Int]) {
  told = replies.text.lines().filter(line => line.starts_with("mask "))
  replies.check(told.join("\n") == masks.map(mask => "mask {mask}").join("\n"), "the masks {masks}")

  found = (replies.pulses + replies.interference).map(one => one.time).sorted()
  replies.check(found.size == times.size, "candidates at {times}")
  for at, time in times {
    replies.check((found[at] - time).abs() <= 40, "a candidate at {time}")
  }
}
