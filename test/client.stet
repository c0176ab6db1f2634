// Drives the built server over real sockets, for the scripts.
import error
import exec
import format { Flat }
import json { Json }
import net
import settings
import ./sky { Sky }

// The band comes from the sky. A setting that's none isn't sent, so it has the server's default.
pub data Settings is Json {
  delays: List<Int>,
  mask: List<Int>? = none,
  max_width: Int? = none,
  threshold: F64? = none,
  noisy_factor: F64? = none,
  drift: Bool? = none,
}

data SearchLine is Json { channels: Int, top_mhz: Int, bottom_mhz: Int, others: Flat<Settings> }

// How to send the rows.
pub data Sending {
  block_rows: Int = 1_000_000_000,
  lines: List<(Int, Text)> = [],  // each is sent after that many rows
  has_end: Bool = true,           // If not, the client closes its sending side after the last row.
}

// Runs the server that PROGRAM names on PORT, and checks that it stops cleanly afterward.
pub fn with_server(work: fn(net.Port) fails error.Error) {
  program = Env.get("PROGRAM") else panic("PROGRAM isn't set")
  port = settings.port("PORT") else panic("PORT isn't set")
  command = exec.any_program(program, ["--listen", "127.0.0.1:{port}"])
  :started(server) = exec.start(command, exec.Start { output: :pipe, error: :inherit })
    else panic("the server didn't start")
  if Exec.stream(server, :output)?.next() is none { panic("the server didn't start") }

  work(port)
  if exec.stop(server, :term, 10s) is not :exited(0) { panic("the server didn't stop cleanly") }
}

// Returns all the replies.
pub fn search(port: net.Port, observed: Sky, asked: Settings, sending: Sending) -> Text {
  Sky { channels, cells, top_mhz, bottom_mhz } = observed
  first_line = SearchLine { channels, top_mhz, bottom_mhz, others: Flat(asked) }
  client = net.connect("127.0.0.1", port)
  client.add("search {json.encode(first_line)}\n".bytes)

  var sent_rows = 0
  for (rows, line) in sending.lines {
    send_rows(client, cells[sent_rows * channels..rows * channels], channels, sending.block_rows)
    client.add("{line}\n".bytes)
    sent_rows = rows
  }

  send_rows(client, cells[sent_rows * channels..], channels, sending.block_rows)
  if sending.has_end { client.add("end\n".bytes) } else { Net.shutdown(client) }

  var received = List<u8>()
  while client.next() is some(bytes) { received.extend(bytes) }

  received.utf8_lossy()
}

fn send_rows(client: net.Conn, cells: [u8], channels: Int, block_rows: Int) {
  for block in cells.chunks(block_rows * channels) {
    client.add("rows {block.size / channels}\n".bytes)
    client.add(block)
  }
}
