// What a search has done after some bytes, for claims. It only sees the plan, the changes of list
// and the bytes, so it can't depend on how they arrived. `Search` is proved to give the same
// replies.
//
// It's none where a step would panic, as it does if a number overflows.
import ./again
import ./detect { Detection, Found }
import ./ending
import ./group { Piece }
import ./history { History }
import ./lists { Change, Listed }
import ./plan { Delay, Plan }
import ./search { Event }
import ./signal { Stretch, Train }
import ./stretch
import ./sums

pub spec data Run {
  history: History,
  held: List<Piece> = [],
  mask: List<Int> = [],
  accepted: List<Detection> = [],  // all that have had strength of their own, in any stretch
  trains: List<Train> = [],        // all that have let a pulse go first
  sent: List<Event> = [],
}

pub spec fn stretch_bytes(plan: Plan) -> Int {
  claim result >= 512

  plan.stretch_rows * plan.channels
}

pub spec fn but_last_stretch(plan: Plan, bytes: [u8]) -> [u8] {
  bytes[..max(bytes.size - stretch_bytes(plan), 0)]
}

// The stretch's worth of bytes before the last.
pub spec fn before_last_stretch(plan: Plan, bytes: [u8]) -> [u8] {
  but_last_stretch(plan, bytes).last_items(stretch_bytes(plan))
}

// The rows that a stream's last stretch is measured on. If it's short, they're not all its own.
pub spec fn last_measured(plan: Plan, listed: Listed, stream: [u8]) -> List<u8>? {
  rows = stream.last_items(stretch_bytes(plan))
  fresh = stream.size % stretch_bytes(plan) / plan.channels
  if fresh == 0 { return rows }
  if rows.size > Size.max_items() or not (1 <= fresh <= plan.stretch_rows) { return none }
  measurable(plan, listed, rows, fresh)
}

// What's in view before the `rows` that a short last stretch is measured on.
pub spec fn before_ending(plan: Plan, changes: [Change], stream: [u8], rows: [u8]) -> [u8] {
  if rows.size != stretch_bytes(plan) { return [] }
  rest = stream.size % stretch_bytes(plan)
  listed = lists.around(plan, changes, stream.size - rest - stretch_bytes(plan))
  before = before_last_stretch(plan, stream)
  if listed.before == listed.here { before } else { before.last_items(rest) }
}

// The search once `stream` has arrived. Its latest whole stretch is waiting for the next.
pub spec fn so_far(plan: Plan, changes: [Change], stream: [u8]) -> Run? {
  whole = stream[..stream.size - stream.size % stretch_bytes(plan)]
  of_stretches(plan, changes, but_last_stretch(plan, whole), whole.last_items(stretch_bytes(plan)))
}

// The search once `stream` has arrived and ended.
pub spec fn complete(plan: Plan, changes: [Change], stream: [u8]) -> Run? {
  rest = stream.size % stretch_bytes(plan)
  var run =
    try of_stretches(plan, changes, stream[..stream.size - rest], stream[stream.size - rest..])
  fresh = rest / plan.channels
  end = run.history.end_row + fresh
  if fresh > 0 {
    listed = lists.around(plan, changes, stream.size - rest)
    rows = try last_measured(plan, listed, stream)
    run = try with_rows(
      plan,
      run,
      listed,
      rows,
      fresh,
      before_ending(plan, changes, stream, rows),
      [],
    )
  }

  settled(plan, run, end)
}

// The search of some whole stretches, which `after` follows.
pub spec fn of_stretches(plan: Plan, changes: [Change], bytes: [u8], after: [u8]) -> Run? {
  decreases bytes.size

  last = bytes.size - stretch_bytes(plan)
  if last < 0 { return Run { history: try new_history(plan) } }
  earlier = try of_stretches(plan, changes, bytes[..last], bytes[last..])
  listed = lists.around(plan, changes, last)
  with_whole_stretch(plan, earlier, listed, bytes[last..], before_last_stretch(plan, bytes), after)
}

// A new list changes nothing about the stretches that have been searched.
pub proof fn searched_stays(
  plan: Plan,
  changes: [Change],
  change: Change,
  bytes: [u8],
  after: [u8],
) {
  require bytes.is_empty() or change.position > bytes.size
  decreases bytes.size
  claim identical(
    of_stretches(plan, changes + [change], bytes, after),
    of_stretches(plan, changes, bytes, after),
  )

  spec last = bytes.size - stretch_bytes(plan)
  if last >= 0 {
    searched_stays(plan, changes, change, bytes[..last], bytes[last..])
  }
}

pub spec fn with_whole_stretch(
  plan: Plan,
  run: Run,
  listed: Listed,
  rows: [u8],
  before: [u8],
  after: [u8],
) -> Run? {
  next = try with_rows(plan, run, listed, rows, plan.stretch_rows, before, after)
  until = next.history.end_row - plan.settling_rows()
  if until > 0 { Run { ..next, sent: next.sent + [:searched(until)] } } else { next }
}

// Adds silence until all before the row `end` has settled.
pub spec fn settled(plan: Plan, run: Run, end: Int) -> Run? {
  decreases end + plan.settling_rows() - run.history.end_row

  if run.history.end_row - plan.settling_rows() >= end { return run }
  settled(plan, try with_stretch(plan, run, try silence(plan)), end)
}

pub spec fn with_rows(
  plan: Plan,
  run: Run,
  listed: Listed,
  rows: [u8],
  fresh: Int,
  before: [u8],
  after: [u8],
) -> Run? {
  opaque

  if max(rows.size, max(before.size, after.size)) > Size.max_items()
      or not (1 <= fresh <= min(rows.size / plan.channels, plan.stretch_rows)) {
    return none
  }

  channels = try cleaned(plan, listed, rows, fresh, before, after)
  mask = try masked_in(channels)
  sent = if mask == run.mask { run.sent } else { run.sent + [:mask(run.history.end_row, mask)] }
  with_stretch(plan, Run { ..run, mask, sent }, channels)
}

pub spec fn with_stretch(plan: Plan, run: Run, channels: Stretch) -> Run? {
  opaque

  claim if result is some(next) {
    next.history.end_row == run.history.end_row + plan.stretch_rows
  }

  if channels.size > Size.max_items() { return none }
  history = try pushed(run.history, plan, channels)
  found = try found_by_jobs(plan, history)
  fresh = found.flat_map(job => job.detections)
  dropped = found.sum(job => job.dropped)
  if dropped > Int.max_value() { return none }
  grouped = try grouped_twice(plan, history, run.held, fresh)

  warning = warnings(run.history.end_row, dropped, grouped.forgotten)
  Run {
    ..run,
    history,
    held: grouped.held,
    accepted: run.accepted + grouped.accepted,
    trains: run.trains + grouped.trains,
    sent: run.sent + warning + grouped.candidates.map(candidate => Event.candidate(candidate)),
  }
}

pub spec fn warnings(from_row: Int, dropped: Int, forgotten: Int) -> [Event] {
  crowded: [Event] = if 0 < dropped <= Int.max_value() { [:crowded(from_row, dropped)] } else { [] }
  forgot: [Event] = if forgotten > 0 { [:forgot(from_row, forgotten)] } else { [] }
  crowded + forgot
}

pub spec fn found_by_jobs(plan: Plan, history: History) -> List<Found>? {
  jobs = try batches_of(plan.delays)
  if jobs.any(delays => found_in(plan, history, delays) is none) { return none }
  jobs.map(delays => found_in(plan, history, delays) else Found {})
}

pub spec fn grouped_twice(
  plan: Plan,
  history: History,
  held: [Piece],
  fresh: [Detection],
) -> group.Grouped? {
  all = try with_missed(plan, history, held, fresh)
  if max(all.size, held.size) > Size.max_items() { return none }
  regrouped(plan, history, held, all)
}

// The detections of both searches of a stretch.
pub spec fn with_missed(
  plan: Plan,
  history: History,
  held: [Piece],
  fresh: [Detection],
) -> List<Detection>? {
  if max(fresh.size, held.size) > Size.max_items() { return none }
  first = try regrouped(plan, history, held, fresh)
  fresh + try found_again(plan, history, first.interference, fresh)
}

pub spec fn found_again(
  plan: Plan,
  history: History,
  interference: [Detection],
  known: [Detection],
) -> List<Detection>? {
  if max(interference.size, known.size) > Size.max_items() { return none }
  delays = try delays_near(plan, history, interference)
  if delays.is_empty() { return [] }
  cleared = try without(plan, history, interference)
  missed(try found_by_jobs_in(plan, history, cleared, delays), known)
}

pub spec fn found_by_jobs_in(
  plan: Plan,
  history: History,
  cleared: History,
  delays: [Delay],
) -> List<List<Detection>>? {
  if delays.size > Size.max_items() { return none }
  jobs = try batches_of(delays)
  if jobs.any(batch => found_in_cleared(plan, history, cleared, batch) is none) { return none }
  jobs.map(batch => found_in_cleared(plan, history, cleared, batch) else [])
}

// These are the server's own steps. To a proof, each is none if its step doesn't return.
pub fn new_history(plan: Plan) -> History? { History(plan) }
pub fn silence(plan: Plan) -> Stretch? { stretch.silence(plan) }
pub fn masked_in(channels: Stretch) -> List<Int>? { stretch.masked_channels(channels) }
pub fn batches_of(delays: [Delay]) -> List<[Delay]>? { sums.in_batches(delays) }

pub fn measurable(plan: Plan, listed: Listed, rows: [u8], fresh: Size) -> List<u8>? {
  ending.measurable(plan, listed, rows, fresh)
}

pub fn cleaned(
  plan: Plan,
  listed: Listed,
  rows: [u8],
  fresh: Size,
  before: [u8],
  after: [u8],
) -> Stretch? {
  stretch.clean(plan, listed, rows, fresh, before, after)
}

pub fn pushed(history: History, plan: Plan, channels: Stretch) -> History? {
  claim if result is some(moved) { moved.end_row == history.end_row + plan.stretch_rows }

  var next = copy history
  next.push(plan, channels)
  next
}

pub fn found_in(plan: Plan, history: History, delays: [Delay]) -> Found? {
  detect.in_newest_stretch(plan, history, delays)
}

pub fn regrouped(
  plan: Plan,
  history: History,
  held: [Piece],
  fresh: [Detection],
) -> group.Grouped? {
  group.regroup(plan, history, held, fresh)
}

pub fn delays_near(plan: Plan, history: History, interference: [Detection]) -> List<Delay>? {
  again.delays_near(plan, history, interference)
}

pub fn without(plan: Plan, history: History, interference: [Detection]) -> History? {
  again.without(plan, history, interference)
}

pub fn found_in_cleared(
  plan: Plan,
  history: History,
  cleared: History,
  delays: [Delay],
) -> List<Detection>? {
  detect.in_cleared(plan, history, cleared, delays)
}

pub fn missed(jobs: [List<Detection>], known: [Detection]) -> List<Detection>? {
  again.missed(jobs, known)
}
