// One client's search. It takes bytes as they arrive, and works on them a stretch at a time.
import cores
import ./cutter { Cutter }
import ./history { History }
import ./plan { Plan }
import ./stretch

pub type Event = mask(from_row: Int, channels: List<Int>)

// The server is stopping, so the work was dropped and the search can't go on.
pub data Interrupted {}

pub type Search {
  pub readonly plan: Plan,
  cutter: Cutter,
  last_stretch: List<u8> = [],
  history: History,
  mask: List<Int> = [],
}

pub fn Search.new(plan: Plan) -> Search {
  Search { plan, cutter: Cutter(plan.stretch_rows * plan.channels), history: History(plan) }
}

// The most that the next call of `add` can take.
pub fn Search.room(self) -> Int { @cutter.room() }

pub fn Search.add(edit self, bytes: [u8]) -> List<Event> {
  rows = @cutter.add(bytes) else return []
  events = @search_stretch(rows, @plan.stretch_rows)
  @last_stretch = rows
  events
}

// Searches what's left at the end of the stream, which has to be whole rows.
pub fn Search.finish(edit self) -> List<Event> {
  if @cutter.rest.is_empty() { return [] }
  rows = @last_stretch + @cutter.rest
  @search_stretch(rows.last_items(@cutter.size), @cutter.rest.size / @plan.channels)
}

fn Search.search_stretch(edit self, rows: [u8], fresh: Size) -> List<Event> {
  channels = cores.compute(() => stretch.clean(@plan, rows, fresh)) else fail Interrupted {}

  var events = List<Event>()
  mask = stretch.masked_channels(channels)
  if mask != @mask { events.push(:mask(@history.end_row, mask)) }
  @mask = mask
  @history.push(@plan, channels)
  events
}
