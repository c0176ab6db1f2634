// Runs a whole search, or cleans one stretch, for the other tests.
import ./detect { Detection }
import ./group
import ./lists { Listed }
import ./plan { Plan }
import ./search { Event, Search }
import ./sky { Sky }
import ./stretch { Channel }

// Cleans a stretch under the list from the settings.
pub fn clean(
  plan: Plan,
  rows: [u8],
  fresh: Size,
  before: [u8] = [],
  after: [u8] = [],
) -> List<Channel> {
  stretch.clean(plan, Listed.throughout(plan.is_listed), rows, fresh, before, after)
}

// Feeds the sky in pieces of at most `piece` bytes.
pub fn events_of(plan: Plan, observed: Sky, piece: Int = 1 << 30) -> List<Event> {
  var running = Search(plan), events = List<Event>(), at = 0
  while at < observed.cells.size {
    bytes = observed.cells[at..].first_items(min(piece, running.room()))
    events.append(running.add(bytes))
    at += bytes.size
  }

  events + running.finish()
}

pub fn candidates(plan: Plan, observed: Sky) -> List<Detection> {
  events_of(plan, observed).filter_map(event => {
    if event is :candidate(found) { found } else { none }
  })
}

pub fn labeled(found: [Detection], label: group.Label) -> List<Detection> {
  found.filter(one => group.label(one) == label)
}
