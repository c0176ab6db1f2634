// Searches with another threshold, another `noisy_factor` and another band.
import net
import ./client
import ./scene { Scene }
import ./sky { Burst }

const rows = 4096

fn main() {
  client.with_server(port => {
    for quiet in scene.usual(rows).with_and_without_drift() {
      check_threshold(port, quiet)
      check_noisy_factor(port, quiet)
      check_band(port, quiet)
    }
  })
}

fn check_threshold(port: net.Port, quiet: Scene) {
  faint = Burst { time: 1100, delay: 200, width: 4, height: 4.5 }
  strong = Burst { time: 2300, delay: 400, width: 4, height: 9.0 }
  observed = quiet.plus_all([faint, strong])
  replies = observed.search(port)
  replies.check_just([faint, strong])
  replies.check_strength(faint, about: 12.0)
  replies.check_strength(strong, about: 24.0)

  observed.set(asked => asked.threshold = 17.0).search(port).check_just([strong])
}

// Channel 40 is twice as noisy as the others.
fn check_noisy_factor(port: net.Port, take observed: Scene) {
  louder = sky.wandering(1, List.filled(rows, 0.0), seed: 2, deviation: 24.0, mean: 96.0)
  for row, value in louder.cells { observed.sky.cells[row * 256 + 40] = value }

  lenient = observed.search(port)
  lenient.check_just([])
  lenient.check(lenient.masks().is_empty(), "no mask")

  strict = observed.set(asked => asked.noisy_factor = 1.5).search(port)
  strict.check_just([])
  strict.check(strict.masks() == ["mask from=0 channels=40"], "channel 40 to be masked")
}

fn check_band(port: net.Port, take quiet: Scene) {
  quiet.sky.top_mhz = 800
  quiet.sky.bottom_mhz = 400
  pulse = Burst { time: 1500, delay: 600, width: 4, height: 8.0 }
  replies = quiet.plus(pulse).search(port)
  replies.check_just([pulse])
  replies.check_strength(pulse, about: 21.0)
}
