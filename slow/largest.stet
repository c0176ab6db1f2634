// Searches with the most trials and the most memory together. It takes about 6 minutes with an
// optimized server. Set PROGRAM to that server's path, and PORT to a free port.
import /test/client
import /test/large { Case }

const largest: List<Case> = [
  Case { channels: 8192, rows: 6200, trials: 4096, delay: 5120 },
  Case { channels: 978, rows: 67_000, trials: 4096, delay: 65_535, width: 4 },
  Case { channels: 4096, rows: 6000, trials: 4096, delay: 4096, max_width: 256, width: 2 },
]

fn main() {
  client.with_server(port => {
    for case in largest {
      for drift in [false, true] { large.check(port, Case { ..case, drift }) }
    }
  })
}
