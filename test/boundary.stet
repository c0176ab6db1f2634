// Moves a bright pulse in a few channels across the place where two stretches meet.
import net
import ./client { Settings }
import ./scene { Scene }
import ./sky { Burst }

fn main() {
  client.with_server(port => {
    for time in 200..=260 {
      pulse = Burst { time, delay: 800, width: 8, height: 120.0 }
      check_found(port, quiet(64, 800, time).plus_in(30, 33, pulse), pulse)
    }

    for time in 470..=510 {
      pulse = Burst { time, delay: 60, width: 4, height: 120.0 }
      check_found(port, quiet(16, 60, time).plus_in(6, 8, pulse), pulse)
    }

    for (time, until) in [(500, 512), (508, 768)] {
      lone = Burst { time, width: 8, height: 120.0 }
      replies = quiet(64, 800, time).plus_in(30, 31, lone).search(port)
      masks = replies.masks()
      replies.check(
        masks == ["mask from=256 channels=30,31", "mask from={until} channels="],
        "masks",
      )
      replies.check_just([])
    }
  })
}

fn quiet(channels: Int, delay: Int, seed: Int) -> Scene {
  Scene {
    sky: sky.wandering(channels, List.filled(1536, 0.0), seed, mean: 96.0),
    settings: Settings { delays: [delay], max_width: 16 },
  }
}

fn check_found(port: net.Port, observed: Scene, sent: Burst) {
  replies = observed.search(port)
  is_right = replies.interference.is_empty()
    and replies.pulses is [found]
    and (found.time, found.width, found.delay) == (sent.time, sent.width, sent.delay)
  replies.check(is_right, "one pulse, at time {sent.time}")
}
