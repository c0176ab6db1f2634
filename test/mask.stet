// Changes the mask partway through a stream, at a real observation's size.
import net
import /src/slices { indexes }
import ./client { Sending }
import ./scene { Replies, Scene }
import ./sky { Burst, Sky }

fn main() {
  client.with_server(port => {
    for quiet in scene.usual(rows: 8192).with_and_without_drift() {
      check_bursts(port, quiet)
      check_replacing(port, quiet)
      check_jammed(port, quiet)
      check_lists(port, quiet)
    }
  })
}

fn check_bursts(port: net.Port, take observed: Scene) {
  for time in [1500, 3500, 5600] {
    observed = observed.plus_in(100, 115, Burst { time, width: 8, height: 100.0 })
  }

  check(observed.search(port), masks: [], times: [1500, 3500, 5600])

  lit = List.filled_by(16, at => 100 + at)
  list = joined(lit)
  [first, early, middle, last, late] = [0, 1025, 2000, 2048, 2049].map(sent => {
    observed.search(port, Sending { lines: [(sent, "mask [{list}]")] })
  }) else panic("there are five")

  check(middle, masks: ["from=2048 channels={list}"], times: [1500])
  middle.check(early == middle and last == middle, "the same lines")
  check(late, masks: ["from=3072 channels={list}"], times: [1500])
  check(first, masks: ["from=0 channels={list}"], times: [])
  in_settings = observed.set(asked => asked.mask = lit).search(port)
  first.check(first == in_settings, "the same lines")
}

fn check_replacing(port: net.Port, quiet: Scene) {
  replacing = Sending {
    lines: [(1000, "mask [30,5,30]"), (2000, "mask [5,30]"), (3000, "mask []")],
  }

  replaced = quiet.set(asked => asked.mask = [20]).search(port, replacing)
  check(replaced, ["from=0 channels=20", "from=1024 channels=5,30", "from=3072 channels="], [])

  overtaken = Sending { lines: [(1100, "mask [1]"), (1200, "mask [2]"), (8000, "mask [3]")] }
  check(quiet.search(port, overtaken), masks: ["from=2048 channels=2"], times: [])
}

fn check_jammed(port: net.Port, take observed: Scene) {
  observed.sky.jam(20, seed: 1)
  replies = observed.search(port, Sending { lines: [(2000, "mask [30]")] })
  check(replies, masks: ["from=0 channels=20", "from=2048 channels=20,30"], times: [])
}

fn check_lists(port: net.Port, quiet: Scene) {
  ten_rows = Sky { channels: 256, cells: quiet.sky.cells[..10 * 256] }
  for line in ["mask [256]", "mask [-1]", "mask 20", "mask [1,", "mask"] {
    text = client.search(port, ten_rows, quiet.settings, Sending { lines: [(10, line)] })
    is_refused = text.lines() is [_, last] and last.starts_with("error ") and last.contains("mask")
    if not is_refused { panic("a bad list wasn't refused") }
  }

  widest = Scene { ..quiet, sky: sky.flat(8192, rows: 0) }
  all = joined(indexes(8192))
  check(widest.search(port, Sending { lines: [(0, "mask [{all}]")] }), masks: [], times: [])
}

fn joined(channels: [Int]) -> Text { channels.map(channel => "{channel}").join(",") }

// A burst in a few channels fits many delays, so its time is only roughly right.
fn check(replies: Replies, masks: [Text], times: [Int]) {
  told = replies.masks()
  replies.check(told.join("\n") == masks.map(mask => "mask {mask}").join("\n"), "the masks {masks}")

  found = (replies.pulses + replies.interference).map(one => one.time).sorted()
  replies.check(found.size == times.size, "candidates at {times}")
  for at, time in times {
    replies.check((found[at] - time).abs() <= 40, "a candidate at {time}")
  }
}
