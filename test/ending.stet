// Ends a stream without `end`, and before its first row.
import net
import ./client { Sending }
import ./scene { Replies, Scene }
import ./sky { Burst }

const ready = "ready trials=250 stretch=1024"

fn main() {
  client.with_server(port => {
    for quiet in scene.usual(rows: 4096).with_and_without_drift() { check_no_end(port, quiet) }
    for empty in scene.usual(rows: 0).with_and_without_drift() {
      replies = empty.search(port)
      replies.check(replies.text == "{ready}\ndone rows=0\n", "just ready and done")
    }
  })
}

// The client gets what had settled, and then neither `done` nor `error`.
fn check_no_end(port: net.Port, quiet: Scene) {
  early = Burst { time: 500, delay: 400, width: 4, height: 8.0 }
  observed = quiet.plus_all([early, Burst { ..early, time: 3500 }])
  replies =
    Replies(client.search(port, observed.sky, observed.settings, Sending { has_end: false }))
  replies.check_just([early])

  is_right = replies.text.lines() is [first, _, "searched before=794", "searched before=1818"]
    and first == ready
  replies.check(is_right, "ready, the pulse and two searched lines")
}
