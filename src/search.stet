// One client's search. It takes bytes as they arrive, and works on them a stretch at a time.
import cores
import ./cutter { Cutter }
import ./detect { Detection }
import ./group { Piece }
import ./history { History }
import ./plan { Plan }
import ./signal { Stretch }
import ./stretch
import ./sums

pub type Event =
  | mask(from_row: Int, channels: List<Int>)
  | crowded(from_row: Int, dropped: Int)
  | candidate(Detection)
  | searched(before_row: Int)

// The server is stopping, so the work was dropped and the search can't go on.
pub data Interrupted {}

pub type Search {
  pub readonly plan: Plan,
  cutter: Cutter,
  last_stretch: List<u8> = [],
  history: History,
  mask: List<Int> = [],
  held: List<Piece> = [],
}

// Whether it can take more of the stream, which it can't once it has finished or been interrupted.
pub spec fn Search.is_open(self) -> Bool { @history.shows(@plan, []) }

pub fn Search.new(plan: Plan) -> Search {
  claim result.is_open()

  Search { plan, cutter: Cutter(plan.stretch_rows * plan.channels), history: History(plan) }
}

// The most that the next call of `add` can take.
pub fn Search.room(self) -> Int { @cutter.room() }

pub fn Search.add(edit self, bytes: [u8]) -> List<Event> {
  proved require @is_open()
  claim if succeeds { @is_open() }

  rows = @cutter.add(bytes) else return []
  var events = @add_stretch(rows, @plan.stretch_rows)
  @last_stretch = rows
  if @settled_before() > 0 { events.push(:searched(@settled_before())) }
  events
}

// Searches what's left at the end of the stream, which has to be whole rows.
pub fn Search.finish(edit self) -> List<Event> {
  proved require @is_open()

  fresh = @cutter.rest.size / @plan.channels
  end_of_stream = @history.end_row + fresh
  var events = List<Event>()
  if fresh > 0 {
    rows = @last_stretch + @cutter.rest
    events = @add_stretch(rows.last_items(@cutter.size), fresh)
  }

  // Silence lets the sweeps that were cut off end, and the last pulses settle.
  silence = List.filled(@plan.channels, stretch.masked(@plan))
  while @settled_before() < end_of_stream { events.append(@search(silence)) }
  events
}

fn Search.settled_before(self) -> Int { group.settled_before(@plan, @history) }

fn Search.add_stretch(edit self, rows: [u8], fresh: Size) -> List<Event> {
  proved require @is_open()
  claim if succeeds { @is_open() }

  channels = cores.compute(() => stretch.clean(@plan, rows, fresh)) else fail Interrupted {}

  var events = List<Event>()
  mask = stretch.masked_channels(channels)
  if mask != @mask { events.push(:mask(@history.end_row, mask)) }
  @mask = mask
  events + @search(channels)
}

fn Search.search(edit self, channels: Stretch) -> List<Event> {
  proved require @is_open() and signal.fits(@plan, channels)
  claim if succeeds { @is_open() }

  from_row = @history.end_row
  @history.push(@plan, channels)

  jobs = sums.in_batches(@plan.delays)
  found = cores.map(jobs, delays => detect.in_newest_stretch(@plan, @history, delays))
  fresh = found.flat_map(job => job.detections)
  grouped = cores.compute(() => group.regroup(@plan, @history, @held, fresh))
    else fail Interrupted {}
  @held = grouped.held

  var events = List<Event>()
  dropped = found.sum(job => job.dropped)
  if dropped > 0 { events.push(:crowded(from_row, dropped)) }
  for candidate in grouped.candidates { events.push(:candidate(candidate)) }
  events
}
