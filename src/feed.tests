// Plans a search, and runs all of it or cleans one stretch, for the other tests.
import /test/sky { Sky }
import ./detect { Detection }
import ./group
import ./lists { Listed }
import ./plan { ChannelCount, Delays, listing, Plan, Request }
import ./search { Event, Search }
import ./stretch { Channel }

// The band is a sky's usual one, and stretches are 256 rows.
pub fn request(channels: ChannelCount, delays: Delays) -> Request {
  Request { channels, top_mhz: 1500.0, bottom_mhz: 1000.0, delays, max_width: 16 }
}

pub fn plan_for(channels: ChannelCount, delays: Delays) -> Plan { Plan(request(channels, delays)) }

// The trials 0, `step` and so on.
pub fn trials(count: Int, step: Int = 1) -> Delays { List.filled_by(count, trial => step * trial) }

// Cleans a stretch under the list from the settings.
pub fn clean(
  plan: Plan,
  rows: [u8],
  fresh: Size,
  before: [u8] = [],
  after: [u8] = [],
) -> List<Channel> {
  stretch.clean(plan, Listed.throughout(plan.is_listed), rows, fresh, before, after)
}

// A new list, to be sent after some rows.
pub data Relisting { rows: Int, mask: List<Int> }

// Feeds the sky in pieces of at most `piece` bytes. The relistings have to be in order.
pub fn events_of(
  plan: Plan,
  observed: Sky,
  piece: Int = 1 << 30,
  relistings: [Relisting] = [],
) -> List<Event> {
  var running = Search(plan), events = List<Event>(), at = 0
  for relisting in relistings {
    end = relisting.rows * plan.channels
    events.append(add_in_pieces(edit running, observed.cells[at..end], piece))
    running.relist(listing(plan.channels, relisting.mask))
    at = end
  }

  events.append(add_in_pieces(edit running, observed.cells[at..], piece))
  events + running.finish()
}

fn add_in_pieces(edit running: Search, cells: [u8], piece: Int) -> List<Event> {
  var events = List<Event>(), at = 0
  while at < cells.size {
    bytes = cells[at..].first_items(min(piece, running.room()))
    events.append(running.add(bytes))
    at += bytes.size
  }

  events
}

pub fn candidates(plan: Plan, observed: Sky) -> List<Detection> {
  events_of(plan, observed).filter_map(event => {
    if event is :candidate(found) { found } else { none }
  })
}

pub fn labeled(found: [Detection], label: group.Label) -> List<Detection> {
  found.filter(one => group.label(one) == label)
}

// Stretches are 256 rows, and the trials are 0, 10, ... 300.
pub fn wide_plan(channels: Int) -> Plan { plan_for(channels, trials(31, step: 10)) }

// Each candidate's time, delay and width, under that plan.
pub fn shapes(observed: Sky) -> List<(Int, Int, Int)> {
  candidates(wide_plan(observed.channels), observed)
    .map(found => { (Int(found.time), Int(found.delay), Int(found.width)) })
}
