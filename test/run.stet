// Takes the built server to each of its limits, and then runs several searches at once.
import tasks
import ./client
import ./large { Case }

const at_limits: List<Case> = [
  Case { channels: 8192, rows: 6200, trials: 4, delay: 5120 },
  Case { channels: 32, rows: 6000, trials: 4096, delay: 4096 },
  Case { channels: 978, rows: 67_000, trials: 4, delay: 65_535, width: 4 },
  Case { channels: 5376, rows: 5000, trials: 1, delay: 195, max_width: 256, width: 256 },
]

fn main() {
  client.with_server(port => {
    for case in at_limits {
      for drift in [false, true] { large.check(port, Case { ..case, drift }) }
    }

    // The last stretch is short, and nearly half of the band comes off the list for it.
    large.check(port, Case { ..at_limits[0], drift: true, listed: 4000 })

    _ = tasks.map([100, 200, 300], delay => {
      large.check(port, Case { channels: 256, rows: 20_000, trials: 50, delay, width: 2 })
    })
  })
}
