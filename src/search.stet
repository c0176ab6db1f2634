// One client's search. It takes bytes as they arrive, and works on them a stretch at a time.
// It stays one stretch behind, since a stretch's mask depends on the rows that follow it.
import cores
import ./again
import ./cutter { Cutter }
import ./detect { Detection, Found }
import ./ending
import ./group { Grouped, Piece }
import ./history { History }
import ./lists { Change, Listed }
import ./plan { Delay, Plan }
import ./promises
import ./replay { Run }
import ./signal { Stretch, Train }
import ./stretch
import ./sums

pub type Event =
  | mask(from_row: Int, channels: List<Int>)
  | crowded(from_row: Int, dropped: Int)  // over their trials' quotas
  | forgot(from_row: Int, dropped: Int)   // faded, with no room to wait
  | candidate(Detection)
  | searched(before_row: Int)

// The server is stopping, so the work was dropped and the search can't go on.
pub data Interrupted {}

pub type Search {
  pub readonly plan: Plan,
  cutter: Cutter,
  last_searched: List<u8> = [],
  waiting: List<u8> = [],   // the latest whole stretch
  listed: Listed,           // for that stretch
  latest_list: List<Bool>,  // for the stretches that haven't begun
  pub readonly changes: ProofOnly<List<Change>> = proof_only([]),
  history: History,
  mask: List<Int> = [],
  held: List<Piece> = [],
  pub readonly sent: ProofOnly<List<Event>> = proof_only([]),  // all that it has returned
  accepted: ProofOnly<List<Detection>> = proof_only([]),
  trains: ProofOnly<List<Train>> = proof_only([]),
}

// All the bytes that have been added.
pub spec fn Search.stream(self) -> [u8] { @cutter.stream() }

// Those of them that are in whole stretches, but for the latest.
pub spec fn Search.searched_bytes(self) -> [u8] { replay.but_last_stretch(@plan, @cutter.cut) }

pub spec fn Search.run(self) -> Run {
  Run {
    history: @history,
    held: @held,
    mask: @mask,
    accepted: @accepted,
    trains: @trains,
    sent: @sent,
  }
}

// Whether it can take more of the stream, which it can't once it has finished or been interrupted.
pub spec fn Search.is_open(self) -> Bool {
  @cutter.size == replay.stretch_bytes(@plan)
    and @last_searched == @searched_bytes().last_items(@cutter.size)
    and @waiting == @cutter.cut.last_items(@cutter.size)
    and (every change in @changes { change.position <= @stream().size })
    and @listed == lists.around(@plan, @changes, @cutter.cut.size - @cutter.size)
    and @latest_list == lists.list_at(@plan, @changes, @stream().size)
    and identical(replay.of_stretches(@plan, @changes, @searched_bytes(), @waiting), some(@run()))
}

pub fn Search.new(plan: Plan) -> Search {
  claim result.is_open() and identical(result.plan, plan)
  claim result.stream() == [] and result.sent == [] and result.changes == []

  Search {
    plan,
    cutter: Cutter(plan.stretch_rows * plan.channels),
    listed: Listed.throughout(plan.is_listed),
    latest_list: plan.is_listed,
    history: History(plan),
  }
}

// The most that the next call of `add` can take.
pub fn Search.room(self) -> Int { @cutter.room() }

// Replaces the client's list, from the first stretch that hasn't begun to arrive.
pub fn Search.relist(edit self, is_listed: [Bool]) {
  proved require @is_open()
  claim @is_open() and identical(@plan, old @plan)
  claim @stream() == (old self).stream() and @sent == old @sent
  claim @changes == old @changes + [Change { position: @stream().size, is_listed }]

  spec change = Change { position: @stream().size, is_listed }
  proof replay.searched_stays(@plan, @changes, change, @searched_bytes(), @waiting)
  @changes = proof_only(@changes + [change])
  @latest_list = is_listed
  if @cutter.rest.is_empty() { @listed.after = is_listed }
}

pub fn Search.add(edit self, bytes: [u8]) -> List<Event> {
  proved require @is_open()
  claim identical(@plan, old @plan) and @changes == old @changes
  claim if succeeds { @is_open() and @stream() == (old self).stream() + bytes }
  claim if succeeds { @sent == old @sent + result }

  // What it has returned depends only on the lists and the stream, however that was divided.
  claim if succeeds {
    identical(replay.so_far(@plan, @changes, @stream()), some(@run()))
  }

  claim if succeeds {
    promises.are_kept(@plan, @changes, @searched_bytes(), @run())
  } by {
    promises.are_kept_so_far(@plan, @changes, @searched_bytes(), @waiting, @run())
  }

  spec earlier = @cutter.cut
  rows = @cutter.add(bytes) else return []
  prove @cutter.cut == earlier + rows and rows.size == @cutter.size
  (before, waiting) = @take_stretches()
  events = @add_whole(waiting, before, rows)
  @last_searched = waiting
  @waiting = rows
  @listed = @listed.next(@latest_list)
  events
}

// Searches what's left at the end of the stream, which has to be whole rows.
pub fn Search.finish(edit self) -> List<Event> {
  proved require @is_open() and @stream().size % @plan.channels == 0
  claim identical(@plan, old @plan) and @stream() == (old self).stream()
  claim @changes == old @changes
  claim if succeeds { @sent == old @sent + result }
  claim if succeeds {
    identical(replay.complete(@plan, @changes, @stream()), some(@run()))
  }

  claim if succeeds {
    promises.are_kept(@plan, @changes, @stream(), @run())
      and promises.nothing_is_left(@plan, @stream(), @run())
  } by {
    promises.are_kept_at_the_end(@plan, @changes, @stream(), @run())
  }

  prove @stream().size % @cutter.size == @cutter.rest.size
  fresh = @cutter.rest.size / @plan.channels
  (before, waiting) = @take_stretches()
  var events = @add_whole(waiting, before, @cutter.rest)
  prove identical(replay.of_stretches(@plan, @changes, @cutter.cut, @cutter.rest), some(@run()))
  end_of_stream = @history.end_row + fresh
  if fresh > 0 {
    // All the rows before the stretch's own have to be under one list.
    recent =
      concat([if @listed.before == @listed.here { before[..] } else { [] }, waiting, @cutter.rest])
    first = max(recent.size - @cutter.size, 0)
    listed = @listed.next(@latest_list)
    prove listed == lists.around(@plan, @changes, @cutter.cut.size)
    prove recent[first..] == @stream().last_items(@cutter.size)
    rows = measurable_on_helper(@plan, listed, recent[first..], fresh)
    earlier = if rows.size == @cutter.size { recent[..first].last_items(@cutter.size) } else { [] }
    prove replay.last_measured(@plan, listed, @stream()) == some(rows)
    prove earlier == replay.before_ending(@plan, @changes, @stream(), rows)
    events.append(@add_stretch(listed, rows, fresh, earlier, []))
  }

  // Silence lets the sweeps that were cut off end, and the last pulses settle.
  silence = stretch.silence(@plan)
  while @settled_before() < end_of_stream {
    invariant identical(
      replay.complete(@plan, @changes, @stream()),
      replay.settled(@plan, @run(), end_of_stream),
    )

    events.append(@search(silence))
  }

  events
}

fn Search.settled_before(self) -> Int { group.settled_before(@plan, @history) }

// Adds an event to those that are about to be returned.
fn Search.announce(edit self, edit events: List<Event>, take event: Event) {
  @sent = proof_only(@sent + [event])
  events.push(event)
}

// Moves the last stretch that was searched and the waiting one out, so that neither is copied.
fn Search.take_stretches(edit self) -> (List<u8>, List<u8>) {
  (replace(edit @last_searched, []), replace(edit @waiting, []))
}

// Searches a whole stretch. Before the stream has one, `rows` is empty.
fn Search.add_whole(edit self, rows: [u8], before: [u8], after: [u8]) -> List<Event> {
  claim identical(@plan, old @plan) and identical(@cutter, old @cutter)
  claim if succeeds { @sent == old @sent + result }
  claim if succeeds and rows.is_empty() { identical(@run(), (old self).run()) }
  claim if succeeds and not rows.is_empty() {
    identical(
      replay.with_whole_stretch(@plan, (old self).run(), @listed, rows, before, after),
      some(@run()),
    )
  }

  if rows.is_empty() { return [] }
  var events = @add_stretch(@listed, rows, @plan.stretch_rows, before, after)
  if @settled_before() > 0 { @announce(edit events, :searched(@settled_before())) }
  events
}

fn Search.add_stretch(
  edit self,
  listed: Listed,
  rows: [u8],
  fresh: Size,
  before: [u8],
  after: [u8],
) -> List<Event> {
  claim identical(@plan, old @plan) and identical(@cutter, old @cutter)
  claim if succeeds { @sent == old @sent + result }
  claim if succeeds {
    identical(
      replay.with_rows(@plan, (old self).run(), listed, rows, fresh, before, after),
      some(@run()),
    )
  }

  channels = cores.compute(() => stretch.clean(@plan, listed, rows, fresh, before, after))
    else fail Interrupted {}

  var events = List<Event>()
  mask = stretch.masked_channels(channels)
  if mask != @mask { @announce(edit events, :mask(@history.end_row, mask)) }
  @mask = mask
  events + @search(channels)
}

fn Search.search(edit self, channels: Stretch) -> List<Event> {
  claim identical(@plan, old @plan) and identical(@cutter, old @cutter)
  claim if succeeds { @sent == old @sent + result }
  claim if succeeds {
    identical(replay.with_stretch(@plan, (old self).run(), channels), some(@run()))
  }

  from_row = @history.end_row
  @history.push(@plan, channels)

  found = detect_on_cores(@plan, @history)
  grouped = group_twice(@plan, @history, @held, found.flat_map(job => job.detections))
  @accepted = proof_only(@accepted + grouped.accepted)
  @trains = proof_only(@trains + grouped.trains)
  @held = grouped.held

  var events = List<Event>()
  dropped = found.sum(job => job.dropped)
  if dropped > 0 { events.push(:crowded(from_row, dropped)) }
  if grouped.forgotten > 0 { events.push(:forgot(from_row, grouped.forgotten)) }
  events.append(grouped.candidates.map(candidate => Event.candidate(candidate)))
  @sent = proof_only(@sent + events)
  events
}

fn measurable_on_helper(plan: Plan, listed: Listed, rows: [u8], fresh: Size) -> List<u8> {
  claim if succeeds {
    identical(replay.measurable(plan, listed, rows, fresh), some(result))
  }

  cores.compute(() => ending.measurable(plan, listed, rows, fresh)) else fail Interrupted {}
}

fn detect_on_cores(plan: Plan, history: History) -> List<Found> {
  claim if succeeds { identical(replay.found_by_jobs(plan, history), some(result)) }

  cores.map(sums.in_batches(plan.delays), delays => detect.in_newest_stretch(plan, history, delays))
}

// Grouping says what's interference, and the search without that may find more to group.
fn group_twice(plan: Plan, history: History, held: [Piece], fresh: [Detection]) -> Grouped {
  claim if succeeds {
    identical(replay.grouped_twice(plan, history, held, fresh), some(result))
  }

  first = regroup_on_helper(plan, history, held, fresh)
  missed = look_again(plan, history, first.interference, fresh)
  if missed.is_empty() { first } else { regroup_on_helper(plan, history, held, fresh + missed) }
}

fn look_again(
  plan: Plan,
  history: History,
  interference: [Detection],
  known: [Detection],
) -> List<Detection> {
  claim if succeeds {
    identical(replay.found_again(plan, history, interference, known), some(result))
  }

  delays = again.delays_near(plan, history, interference)
  if delays.is_empty() { return [] }

  // A helper's result is copied back, which would make three histories at once.
  cleared = again.without(plan, history, interference)
  jobs = detect_cleared_on_cores(plan, history, cleared, delays)
  missed = cores.compute(() => again.missed(jobs, known)) else fail Interrupted {}
  prove replay.missed(jobs, known) == some(missed)
  missed
}

fn detect_cleared_on_cores(
  plan: Plan,
  history: History,
  cleared: History,
  delays: [Delay],
) -> List<List<Detection>> {
  claim if succeeds {
    identical(replay.found_by_jobs_in(plan, history, cleared, delays), some(result))
  }

  cores.map(sums.in_batches(delays), batch => detect.in_cleared(plan, history, cleared, batch))
}

fn regroup_on_helper(plan: Plan, history: History, held: [Piece], fresh: [Detection]) -> Grouped {
  claim if succeeds {
    identical(replay.regrouped(plan, history, held, fresh), some(result))
  }

  cores.compute(() => group.regroup(plan, history, held, fresh)) else fail Interrupted {}
}
