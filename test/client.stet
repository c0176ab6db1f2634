// Drives the built server over real sockets, for the scripts.
import error
import exec
import net
import settings

// How to search. Any `settings` are more of the JSON, and begin with a comma.
pub data Options {
  settings: Text = "",
  block_rows: Int = 1_000_000_000,
  lines: List<(Int, Text)> = [],  // each is sent after that many rows
}

// Runs the server that PROGRAM names on PORT, and checks that it stops cleanly afterward.
pub fn with_server(work: fn(net.Port) fails error.Error) {
  program = Env.get("PROGRAM") else panic("PROGRAM isn't set")
  port = settings.port("PORT") else panic("PORT isn't set")
  command = exec.any_program(program, ["--listen", "127.0.0.1:{port}"])
  :started(server) = exec.start(command, exec.Start { output: :pipe, error: :inherit })
    else panic("the server didn't start")
  if Exec.stream(server, :output)?.next() is none { panic("the server didn't start") }

  work(port)
  if exec.stop(server, :term, 10s) is not :exited(0) { panic("the server didn't stop cleanly") }
}

// Searches a band from 1500 to 1000 MHz, and returns all the replies.
pub fn search(
  port: net.Port,
  channels: Int,
  max_width: Int,
  delays: [Int],
  cells: [u8],
  options: Options,
) -> Text {
  band = `"top_mhz":1500,"bottom_mhz":1000`
  size = "\"channels\":{channels},\"max_width\":{max_width}"
  trials = delays.map(delay => "{delay}").join(",")

  client = net.connect("127.0.0.1", port)
  client.add("search \{{band},{size},\"delays\":[{trials}]{options.settings}}\n".bytes)
  var sent_rows = 0
  for (rows, line) in options.lines + [(cells.size / channels, "end")] {
    for block in cells[sent_rows * channels..rows * channels].chunks(
      options.block_rows * channels
    ) {
      client.add("rows {block.size / channels}\n".bytes)
      client.add(block)
    }

    client.add("{line}\n".bytes)
    sent_rows = rows
  }

  var received = List<u8>()
  while client.next() is some(bytes) { received.extend(bytes) }

  received.utf8_lossy()
}

// How many rows later than the top channel a pulse reaches `channel`.
pub fn shift(channels: Int, delay: Int, channel: Int) -> Int {
  // Frequencies are counted in channel steps.
  top = 3 * (channels - 1)
  here = top - channel
  (8 * delay * (top * top - here * here) + 5 * here * here) / (10 * here * here)
}
