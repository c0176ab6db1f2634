// Handles one connection, which is one search. Connections share nothing.
import json
import net
import tasks
import server/listener
import ./group
import ./plan { listing, Plan, Refusal, Request }
import ./search { Event, Interrupted, Search }

const max_search_line = 128 << 10
const max_command_line = 64

type BlockRows = Int where 0 <= it <= 1_000_000_000
type Command = rows(BlockRows) | mask(is_listed: List<Bool>) | end

pub const options: listener.Options = listener.Options {
  shutdown_timeout: 4s,
  files_per_connection: 0,
  memory_per_connection: 512 << 20,  // what the largest search needs
  limits: tasks.Limits { cpu: :per_slice(60s), memory: 1 << 30 },
}

// The client broke the protocol. It's told why, and the connection is closed.
data Mistake { reason: Text }

pub fn handle_connection(edit connection: listener.Connection) {
  run_search(edit connection) catch e {
    match e {
      Mistake(mistake) => connection.send("error {mistake.reason}\n")
      Interrupted(_) => fail listener.EndReason.draining
      listener.EndReason(reason) => fail reason
    }
  }
}

fn run_search(edit connection: listener.Connection) {
  // The search gets the bytes and the lists that were just read, and all that it returns is passed
  // on.
  claim before Search.add(_, bytes) {
    last listener.Connection.read_some returned read and read == bytes
  }

  claim if succeeds {
    Search.add.calls.size == listener.Connection.read_some.calls.size
  }

  claim before Search.relist(_, is_listed) {
    last read_command returned :mask(given) and given == is_listed
  }

  claim after read_command returned :mask(given) { Search.relist(is_listed: given) called }
  claim if succeeds { Search.finish returned _ }
  claim after Search.add returned events { send_events(events: events) called }
  claim after Search.finish returned events { send_events(events: events) called }

  connection.mark_idle()
  plan = parse_search(connection.read_line(max_search_line))
  connection.send("ready trials={plan.delays.size} stretch={plan.stretch_rows}\n")

  var running = Search(plan), total_rows = 0
  loop {
    invariant running.is_open() and identical(running.plan, plan)

    count = match read_command(edit connection, plan) {
      :rows(rows) => rows
      :mask(is_listed) => {
        running.relist(is_listed)
        continue
      }
      :end => break
    }

    // A block is never held whole, so it can be of any size.
    var left = count * plan.channels
    while left > 0 {
      invariant running.stream().size + left == (total_rows + count) * plan.channels

      bytes = connection.read_some(min(left, running.room()))
      left -= bytes.size
      send_events(edit connection, running.add(bytes))
    }

    total_rows += count
  }

  send_events(edit connection, running.finish())
  connection.send("done rows={total_rows}\n")
}

fn send_events(edit connection: listener.Connection, events: [Event]) {
  if events.is_empty() { return }
  connection.send(events.map(event => "{event_line(event)}\n").join(""))
  connection.flush()  // They mustn't wait for the search of rows that have already arrived.
}

fn event_line(event: Event) -> Text {
  match event {
    :mask(from_row, channels) =>
      "mask from={from_row} channels={channels.map(channel => "{channel}").join(",")}"
    :crowded(from_row, dropped) | :forgot(from_row, dropped) =>
      "crowded from={from_row} dropped={dropped}"
    :candidate(found) =>
      "{group.label(found).name} time={found.time} width={found.width} delay={found.delay}"
        + " strength={found.strength().to_fixed(2)} sum={found.sum}"
    :searched(before_row) => "searched before={before_row}"
  }
}

fn read_command(edit connection: listener.Connection, plan: Plan) -> Command {
  connection.mark_idle()  // A shutdown doesn't wait for a connection that is between blocks.
  line = connection.read_line(max_command_line) catch :too_long { read_long_line(edit connection) }
  if is_about_mask(line) { return :mask(parse_mask(line, plan)) }
  parse_command(line) else fail Mistake { reason: "expected rows COUNT or end" }
}

// A `mask` line has room for any list that the settings have.
fn read_long_line(edit connection: listener.Connection) -> List<u8> {
  if not is_about_mask(connection.buffered()) { fail listener.EndReason.too_long }
  connection.read_line(max_search_line) catch :too_long {
    fail Mistake { reason: "the mask line is too long" }
  }
}

fn is_about_mask(line: [u8]) -> Bool { line.trim_start().starts_with("mask") }

fn parse_mask(line: [u8], plan: Plan) -> List<Bool> {
  list = line.trim_start().strip_prefix("mask ")
    else fail Mistake { reason: "expected mask CHANNELS" }
  mask = json.decode_strict<List<Int>>(list) catch e { fail Mistake { reason: "mask: {e}" } }
  listing(plan.channels, mask) catch refusal { fail Mistake { reason: refusal.reason } }
}

fn parse_command(line: [u8]) -> Command? {
  match (try line.utf8()).words().list() {
    ["rows", count] => :rows(try BlockRows.of(try count.parse_digits(10)))
    ["end"] => :end
    else => none
  }
}

fn parse_search(line: [u8]) -> Plan {
  settings = line.strip_prefix("search ") else fail Mistake { reason: "expected search SETTINGS" }
  request = json.decode_strict<Request>(settings) catch e { fail Mistake { reason: "{e}" } }
  Plan(request) catch refusal { fail Mistake { reason: refusal.reason } }
}

// The listener calls this whenever a connection ends, unless handle_connection returned normally.
pub fn send_goodbye(socket: net.Conn, reason: listener.EndReason) {
  _ = Net.write(socket, match reason {
    :full => "error the server is full\n"
    :idle => "error timed out\n"
    :draining => "error the server is shutting down\n"
    :too_long => "error the line is too long\n"
    :stopped(_) | :closed | :aborted => return
  })
}
