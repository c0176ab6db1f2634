import ./feed { events_of, Relisting }
import ./plan { ChannelCount, Request }
import ./search { Event }
import ./sky

// Stretches are 256 rows.
fn plan_with(channels: ChannelCount, mask: [Int], drift: Bool) -> Plan {
  Plan(Request { ..sky.request(channels, [40, 80]), mask, drift })
}

fn masks_in(events: [Event]) -> List<Event> { events.filter(event => event is :mask(_, _)) }

test "a list takes effect at the first stretch that hasn't begun, if the stream has it" {
  (rows, from_row) = each((0, 0), (1, 256), (255, 256), (256, 256), (257, 512), (512, 512))
  total = each(512, 513, 768)
  plan = plan_with(8, [], drift: each(false, true))
  events = events_of(plan, sky.noisy(8, total, 1), relistings: [Relisting { rows, mask: [3] }])
  expect masks_in(events) == if from_row < total { [:mask(from_row, [3])] } else { [] }
}

test "each stretch has the last list that came before it, in pieces of any size" (
  sent: List<(u8, List<u8>)>,
  piece: u8,
  drift: Bool,
) {
  var relistings = List<Relisting>(), rows = 0
  for (gap, mask) in sent.first_items(10) {
    relistings.push(Relisting { rows, mask: mask.map(channel => Int(channel) % 6) })
    rows += [0, 1, 127, 128, 255, 256, 600][gap % 7]
  }

  var expected = List<Event>(), told = List<Int>()
  for from_row in 0..rows by 256 {
    var mask: List<Int> = [4]
    for relisting in relistings {
      if relisting.rows <= from_row { mask = Set.of(relisting.mask).keys().sorted() }
    }

    if mask != told { expected.push(:mask(from_row, mask)) }
    told = mask
  }

  events = events_of(plan_with(6, [4], drift), sky.flat(6, rows), 1 + Int(piece), relistings)
  expect masks_in(events) == expected
}

test "a sweep in progress loses just the rows in which its channels are listed" (offset: u8) {
  time = 170 + Int(offset) % 90
  var observed = sky.flat(16, 600)
  observed.add_pulse(time, delay: 80, width: 2, height: 10)
  (first, second) = ([2, 7, 12], [7, 8, 13, 15])
  counted = List.filled_by(32, at => at).count(at => {
    is_early = observed.arrival(time + at % 2, 80, at / 2) < 256
    not if is_early { first.has(at / 2) } else { second.has(at / 2) }
  })

  relistings = [Relisting { rows: 100, mask: second }]
  events = events_of(plan_with(16, first, drift: false), observed, relistings: relistings)
  expect events.filter(event => event is :candidate(_)) is [:candidate(found)]
    and (found.time, found.delay, found.sum) == (time, 80, 128 * 10 * counted)
}

test "a channel that comes off the list stays masked while it's jammed" {
  var jammed = sky.noisy(16, 512, 1)
  jammed.jam(5, 1)
  observed = sky.Sky { channels: 16, cells: jammed.cells + sky.noisy(16, 256, 2).cells }
  plan = plan_with(16, [5, 9], drift: each(false, true))
  expect masks_in(events_of(plan, observed, relistings: [Relisting { rows: 10, mask: [] }]))
    == [:mask(0, [5, 9]), :mask(256, [5]), :mask(512, [])]
}
