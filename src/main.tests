// These tests run the real main on a simulated network and clock.
import tasks
import server/scenarios { checkpoint, send_sigterm, wait, write_bytes, write_bytes_until }
import /test/sky

const band = `"channels":16,"top_mhz":1500,"bottom_mhz":1000`

fn with_server(scenario: fn()) {
  scenarios.run(main, settings: ["--listen", "127.0.0.1:8090"], scenario)
}

// Sends bytes on the named connection, and returns what arrives within a second.
fn send(connection: Str, bytes: [u8]) -> Text {
  write_bytes(connection, bytes, 1s).bytes().utf8_lossy()
}

// Returns the server's last words on a connection that it has to close.
fn refusal(connection: Str, bytes: [u8]) -> Text {
  reply = write_bytes(connection, bytes, 1s)
  expect reply.is_closed()
  reply.bytes().utf8_lossy()
}

fn search_line(settings: Str) -> Text { "search \{{band},{settings}}\n" }

test "a search is answered with its trials and its stretch" with scenarios {
  with_server(() => {
    expect send("a", search_line(`"delays":[10,20]`)) == "ready trials=3 stretch=1024\n"
    expect send("b", search_line(`"delays":[0],"max_width":4`)) == "ready trials=1 stretch=256\n"
  })
}

test "bad settings are refused with a reason" with scenarios {
  (settings, reason) = each(
    (`"delays":[-1]`, `"delays[0]": must be 0 to 65535`),
    (`"delays":[]`, `"delays": must have 1 to 4096 items`),
    (`"delays":[1],"threshold":1`, `"threshold": must be 5 to 1000000`),
    (`"delays":[1],"mask":[16]`, "mask names a channel that doesn't exist"),
    (`"delays":[1],"drift":1`, `"drift": must be true or false`),
    (`"delays":[1],"drift":"yes"`, `"drift": must be true or false`),
    (`"delays":[1],"drift":null`, `"drift": is null`),
  )

  with_server(() => {
    expect refusal("a", search_line(settings)) == "error {reason}\n"
  })
}

test "a misspelled setting is refused in one line, whatever its name holds" with scenarios {
  with_server(() => {
    reply = refusal("a", search_line(`"delays":[1],"max\nwidth":4`))
    expect reply.starts_with("error ") and reply.lines().size == 1
  })
}

test "a connection has to begin with a search" with scenarios {
  with_server(() => {
    expect refusal("a", "hello\n") == "error expected search SETTINGS\n"
    expect refusal("b", "x".repeat(129 << 10)) == "error the line is too long\n"
  })
}

fn block(rows: [u8]) -> List<u8> { concat(["rows {rows.size / 16}\n", rows]) }

fn open_search(connection: Str) {
  settings = `"delays":[20,40,60],"max_width":4`
  expect send(connection, search_line(settings)) == "ready trials=4 stretch=256\n"
}

test "blocks hold any bytes, and the end counts their rows" with scenarios {
  with_server(() => {
    open_search("a")
    expect send("a", concat([block("end\n".repeat(8)), block([]), block([0; 16])])) == ""
    reply = write_bytes("a", "end\n", 1s)
    expect reply.bytes().ends_with("done rows=3\n") and reply.is_closed()
  })
}

test "a bad command ends the search" with scenarios {
  line = each("rows", "rows -1", "rows 1000000001", "rows 99999999999999999999", "", "end now")
  with_server(() => {
    open_search("a")
    expect refusal("a", "{line}\nend\n") == "error expected rows COUNT or end\n"
  })
}

test "a client that stalls in a block is timed out" with scenarios {
  with_server(() => {
    open_search("a")
    expect send("a", "rows 1\nabc") == ""
    wait(61s)
    expect refusal("a", "") == "error timed out\n"
  })
}

test "a shutdown tells an open search that it didn't finish" with scenarios {
  with_server(() => {
    open_search("a")
    since = checkpoint()
    send_sigterm()
    expect refusal("a", "") == "error the server is shutting down\n"
    expect since.exit_codes() == [0]
  })
}

test "the client is told when the mask changes" with scenarios {
  var jammed = sky.noisy(16, 512, 1)
  for channel in [2, 9] { jammed.jam(channel, channel) }
  with_server(() => {
    open_search("a")
    replies = send("a", concat([block(jammed.cells), block(sky.noisy(16, 512, 2).cells)]))
    masks = replies.lines().filter(line => line.starts_with("mask "))
    expect masks == ["mask from=0 channels=2,9", "mask from=512 channels="]
  })
}

test "a mask line has no reply of its own, and replaces the whole list" with scenarios {
  rows = block(sky.flat(16, 250).cells)
  with_server(() => {
    _ = send("a", search_line(`"delays":[20],"max_width":4,"mask":[2]`))
    expect send("a", concat([rows, "mask [9,5,9]\n"])) == ""
    replies =
      send("a", concat([rows, "mask [5, 9]\r\n", rows, "mask []\n", rows, "mask [1]\nend\n"]))
    expect replies.lines().filter(line => not line.starts_with("searched ")) == [
      "mask from=0 channels=2",
      "mask from=256 channels=5,9",
      "mask from=768 channels=",
      "done rows=1000",
    ]
  })
}

test "a bad mask line ends the search with an error that names mask" with scenarios {
  list =
    each(" [16]", " [-1]", " 2", " [1,", "", " ", "[1]", " [1] 2", " null", " [1.5]", ` ["\n"]`)
  with_server(() => {
    open_search("a")
    reply = refusal("a", concat([block([0; 160]), "mask{list}\nend\n"]))
    expect reply.starts_with("error ") and reply.contains("mask") and reply.lines().size == 1
  })
}

test "a mask line can be as long as the search line, and no other command can" with scenarios {
  with_server(() => {
    for name in ["a", "b", "c"] { open_search(name) }
    longest = "mask [1".pad_end((128 << 10) - 1) + "]"
    expect send("a", "{longest}\nend\n") == "done rows=0\n"
    expect refusal("b", "{longest} \nend\n") == "error the mask line is too long\n"
    expect refusal("c", "rows 1".pad_end(70)) == "error the line is too long\n"
  })
}

test "a candidate is sent a stretch after it has settled, and the rest at the end" with scenarios {
  var observed = sky.flat(16, 512)
  observed.add_pulse(time: 50, delay: 40, width: 2, height: 10)
  observed.add_pulse(time: 450, delay: 0, width: 1, height: 5)
  with_server(() => {
    open_search("a")
    expect send("a", block(observed.cells)).lines()
      == ["pulse time=50 width=2 delay=40 strength=195.98 sum=40960", "searched before=178"]
    expect send("a", "end\n").lines() == [
      "searched before=434",
      "interference time=450 width=1 delay=0 strength=69.29 sum=10240",
      "done rows=512",
    ]
  })
}

test "clients that stream at once, in different blocks, get the same replies" with scenarios {
  var observed = sky.noisy(16, 400, 1)
  observed.jam(3, 1)
  observed.add_pulse(time: 230, delay: 40, width: 4, height: 20)
  with_server(() => {
    replies = simulate(only: [], () => tasks.map([400, 256, 7], rows => {
      open_search("client-{rows}")
      blocks = observed.cells.chunks(16 * rows).list().flat_map(part => block(part))
      stream = concat([blocks, "end\n"])
      write_bytes_until("client-{rows}", stream, 10s, reply => reply.is_closed()).bytes()
    }))

    expect replies[0] == replies[1] and replies[0] == replies[2]
    expect replies[0].utf8_lossy().count("pulse time=230 width=4 delay=40 ") == 1
  })
}

test "the client is told when a stretch has too many detections to keep" with scenarios {
  delays = List.filled_by(4096, trial => if trial < 4 { "{trial}" } else { "{300 + trial}" })
  settings = `"channels":2,"top_mhz":1500,"bottom_mhz":1000,"max_width":4`
  var observed = sky.flat(2, 512)
  for row in 0..256 by 8 { observed.raise(row, 0, 100) }
  with_server(() => {
    _ = send("a", "search \{{settings},\"delays\":[{delays.join(",")}]}\n")
    expect send("a", concat(["rows 512\n", observed.cells])).starts_with("crowded from=0 dropped=")
  })
}

test "the client is told when too many faded detections are waiting to settle" with scenarios {
  // Each spark casts two shadows on every trial, which keeps them all under their quota of 64.
  delays = List.filled_by(4095, trial => "{trial + 1}")
  settings = `"channels":2,"top_mhz":1500,"bottom_mhz":1000,"max_width":1`
  var observed = sky.flat(2, 1024)
  for row in 0..1024 by 10 { observed.add_pulse(row, delay: 0, width: 1, height: 100) }
  with_server(() => {
    _ = send("a", "search \{{settings},\"delays\":[{delays.join(",")}]}\n")
    replies = send("a", concat(["rows 1024\n", observed.cells, "end\n"]))
    expect replies.starts_with("crowded from=")
    expect replies.count("interference ") == 103 and replies.count("pulse ") == 0
  })
}

// The scaled mean and variance of a channel in one stretch, leaving out anything bright.
fn plain_noise(observed: sky.Sky, channel: Int, stretch: Int) -> (Int, F64) {
  end = min(256 * (stretch + 1), observed.rows())
  values = List
    .filled_by(256, at => Int(observed.cells[(end - 256 + at) * 16 + channel]))
    .filter(value => value < 130)
  mean = 128.0 * F64(values.sum()) / F64(values.size)
  squares = values.sum(value => (128.0 * F64(value) - mean).powi(2))
  (mean.round().to_int() else panic("it's a mean of bytes"), squares / F64(values.size))
}

// This covers what the proofs take as given: the shifts, the noise, the framing and the text.
test "a pulse's line is what a plain walk over the bytes gives, in blocks of any size" (
  offset: u8,
  trial: u8,
  seed: u8,
  block_rows: u8,
) with scenarios {
  // The pulse is near the first boundary or the second, after which the stretch is short.
  (time, delay) = (200 + 256 * (Int(seed) % 2) + Int(offset) % 60, 20 + 20 * (Int(trial) % 3))
  var observed = sky.noisy(16, 600, seed)
  observed.add_pulse(time, delay, width: 4, height: 60)
  for row in 0..256 { observed.cells[row * 16 + 5] = u8(row) }

  var sum = 0, variance = 0.0
  for channel in 0..16 {
    first = observed.arrival(time, delay, channel)
    for row in first..first + 4 {
      if channel == 5 and row < 256 { continue }
      (baseline, noise) = plain_noise(observed, channel, row / 256)
      sum += 128 * Int(observed.cells[row * 16 + channel]) - baseline
      variance += noise
    }
  }

  with_server(() => {
    open_search("a")
    blocks = observed.cells.chunks(16 * (1 + Int(block_rows))).list().flat_map(part => block(part))
    replies = send("a", concat([blocks, "end\n"])).lines()
    expect replies.filter(line => line.starts_with("mask "))
      == ["mask from=0 channels=5", "mask from=256 channels="]

    [line] = replies.filter(reply => reply.contains(" time=")) else panic("expected one candidate")
    strength = line.strip_prefix("pulse time={time} width=4 delay={delay} strength=")
      ?.strip_suffix(" sum={sum}")
      ?.to_float()
    expect strength is some(told) and (told - F64(sum) / variance.sqrt()).abs() < 0.006
  })
}
