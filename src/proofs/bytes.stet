// Why a search's values and `mask` lines reflect its bytes.
part of promises

// What holds between one stretch and the next.
spec fn is_in_step(plan: Plan, changes: [Change], stream: [u8], run: Run) -> Bool {
  reflects_bytes(plan, changes, stream, run)
    and run.history.end_row == run.history.signal.size * plan.stretch_rows
    and every row: Int {
      if row >= run.history.end_row { mask_at(run.sent, row) == run.mask }
    }
}

proof fn mask_stays(sent: [Event], more: [Event], row: Int) {
  require every event in more { event is not :mask(_, _) }
  decreases more.size
  claim mask_at(sent + more, row) == mask_at(sent, row)

  if more.size > 0 { mask_stays(sent, more[..more.size - 1], row) }
}

proof fn search_leaves_masks(plan: Plan, run: Run, channels: Stretch, next: Run) {
  require identical(replay.with_stretch(plan, run, channels), some(next))
  claim next.history.signal == run.history.signal + [channels] and next.mask == run.mask
  claim every row: Int { mask_at(next.sent, row) == mask_at(run.sent, row) } by {
    prove next.sent == run.sent + next.sent[run.sent.size..]
    mask_stays(run.sent, next.sent[run.sent.size..], row)
  }
}

proof fn rows_are_masked(
  plan: Plan,
  run: Run,
  listed: Listed,
  rows: [u8],
  fresh: Int,
  before: [u8],
  after: [u8],
  next: Run,
) {
  require identical(replay.with_rows(plan, run, listed, rows, fresh, before, after), some(next))
  require every row: Int {
    if row >= run.history.end_row { mask_at(run.sent, row) == run.mask }
  }

  claim next.history.end_row == run.history.end_row + plan.stretch_rows
  claim every row: Int {
    mask_at(next.sent, row)
      == if row < run.history.end_row { mask_at(run.sent, row) } else { next.mask }
  }

  claim next.history.signal.last() is some(channels)
    and next.history.signal == run.history.signal + [channels]
    and stretch.are_clean(plan, listed.here, rows, fresh, channels)
    and every at in 0..plan.channels { next.mask.has(at) == channels[at].is_masked }

  if max(rows.size, max(before.size, after.size)) <= Size.max_items()
      and 1 <= fresh <= min(rows.size / plan.channels, plan.stretch_rows)
      and replay.cleaned(plan, listed, rows, fresh, before, after) is some(channels)
      and replay.masked_in(channels) is some(mask) {
    spec sent = if mask == run.mask {
      run.sent
    } else {
      run.sent + [:mask(run.history.end_row, mask)]
    }

    search_leaves_masks(plan, Run { ..run, mask, sent }, channels, next)
  }
}

proof fn rows_are_reflected(
  plan: Plan,
  changes: [Change],
  stream: [u8],
  run: Run,
  rows: [u8],
  fresh: Int,
  before: [u8],
  after: [u8],
  next: Run,
) {
  spec first = run.history.end_row
  spec listed = lists.around(plan, changes, first * plan.channels)

  require first >= 0 and fresh >= 1 and stream.size == (first + fresh) * plan.channels
  require is_in_step(plan, changes, stream[..first * plan.channels], run)
  require replay.last_measured(plan, listed, stream) == some(rows)
  require identical(replay.with_rows(plan, run, listed, rows, fresh, before, after), some(next))

  claim is_in_step(plan, changes, stream, next)
    and next.history.end_row == first + plan.stretch_rows
  claim fresh <= plan.stretch_rows

  rows_are_masked(plan, run, listed, rows, fresh, before, after, next)
  if next.history.signal.last() is some(channels) {
    prove every row in 0..next.history.end_row {
      every channel in 0..plan.channels { reflects_byte(plan, changes, stream, next, row, channel) }
    } by {
      signal.grows_at_the_end(plan, run.history.signal, channels, channel, row)
      if row < first {
        earlier_byte_stays(plan, changes, stream, run.history.signal.size, row, channel)
        prove reflects_byte(plan, changes, stream[..first * plan.channels], run, row, channel)
      } else {
        fresh_byte_is_found(
          plan, changes, stream, rows, run.history.signal.size, fresh, row, channel,
        )
      }
    }
  }
}

proof fn earlier_byte_stays(
  plan: Plan,
  changes: [Change],
  stream: [u8],
  stretches: Int,
  row: Int,
  channel: Int,
) {
  spec first = stretches * plan.stretch_rows

  require 0 <= row < first and first * plan.channels <= stream.size and 0 <= channel < plan.channels

  spec earlier = stream[..first * plan.channels]
  claim stream.get(row * plan.channels + channel) == earlier.get(row * plan.channels + channel)
  claim measured_bytes(plan, changes, stream, row) == measured_bytes(plan, changes, earlier, row)
}

proof fn fresh_byte_is_found(
  plan: Plan,
  changes: [Change],
  stream: [u8],
  rows: [u8],
  stretches: Int,
  fresh: Int,
  row: Int,
  channel: Int,
) {
  spec first = stretches * plan.stretch_rows
  spec listed = lists.around(plan, changes, first * plan.channels)

  require stretches >= 0
    and 1 <= fresh <= plan.stretch_rows
    and stream.size == (first + fresh) * plan.channels
  require first <= row < first + plan.stretch_rows and 0 <= channel < plan.channels
  require replay.last_measured(plan, listed, stream) == some(rows)

  claim measured_bytes(plan, changes, stream, row) == some(rows)
  claim stream.get(row * plan.channels + channel)
    == column_of(rows, plan.channels, channel).last_items(fresh).get(row - first)

  prove row / plan.stretch_rows == stretches
  prove start_of_stretch(plan, row) == first * plan.channels
  prove stream.size % stretch_bytes(plan)
    == if fresh == plan.stretch_rows { 0 } else { fresh * plan.channels }
  prove rows.last_items(fresh * plan.channels) == stream.last_items(fresh * plan.channels)
  spec count = if rows.size == fresh * plan.channels {
    fresh
  } else {
    min(first + fresh, plan.stretch_rows)
  }

  prove rows.size == count * plan.channels
  prove rows.size / plan.channels == count
  spec at = count - fresh + row - first
  prove (at * plan.channels + channel < rows.size) == (row - first < fresh)
}

proof fn stretches_are_reflected(plan: Plan, changes: [Change], bytes: [u8], after: [u8]) {
  require bytes.size % stretch_bytes(plan) == 0
  decreases bytes.size
  claim if replay.of_stretches(plan, changes, bytes, after) is some(run) {
    is_in_step(plan, changes, bytes, run) and bytes.size == run.history.end_row * plan.channels
  }

  spec last = bytes.size - stretch_bytes(plan)
  spec before = replay.before_last_stretch(plan, bytes)
  spec listed = lists.around(plan, changes, last)
  if last >= 0
      and replay.of_stretches(plan, changes, bytes[..last], bytes[last..]) is some(run)
      and replay.with_rows(plan, run, listed, bytes[last..], plan.stretch_rows, before, after)
        is some(next) {
    stretches_are_reflected(plan, changes, bytes[..last], bytes[last..])
    rows_are_reflected(
      plan,
      changes,
      bytes,
      run,
      bytes[last..],
      plan.stretch_rows,
      before,
      after,
      next,
    )
  }
}

proof fn silence_is_reflected(plan: Plan, changes: [Change], stream: [u8], run: Run, end: Int) {
  require is_in_step(plan, changes, stream, run)
    and stream.size <= run.history.end_row * plan.channels
  decreases end + plan.settling_rows() - run.history.end_row
  claim if replay.settled(plan, run, end) is some(last) {
    is_in_step(plan, changes, stream, last) and settled_before(plan, last) >= end
  }

  if run.history.end_row - plan.settling_rows() < end
      and replay.silence(plan) is some(channels)
      and replay.with_stretch(plan, run, channels) is some(next) {
    search_leaves_masks(plan, run, channels, next)

    silence_is_reflected(plan, changes, stream, next, end)
  }
}

proof fn stream_is_reflected(plan: Plan, changes: [Change], stream: [u8], last: Run) {
  require stream.size % plan.channels == 0
    and identical(replay.complete(plan, changes, stream), some(last))
  claim is_in_step(plan, changes, stream, last)
    and settled_before(plan, last) * plan.channels >= stream.size

  spec rest = stream.size % stretch_bytes(plan)
  spec whole = stream[..stream.size - rest]
  spec fresh = rest / plan.channels
  spec listed = lists.around(plan, changes, whole.size)
  spec rows = replay.last_measured(plan, listed, stream) else []
  spec before = replay.before_ending(plan, changes, stream, rows)
  stretches_are_reflected(plan, changes, whole, stream[whole.size..])
  if replay.of_stretches(plan, changes, whole, stream[whole.size..]) is some(run) {
    spec end = run.history.end_row + fresh
    if fresh == 0 {
      silence_is_reflected(plan, changes, stream, run, end)
    } else if replay.with_rows(plan, run, listed, rows, fresh, before, []) is some(next) {
      rows_are_reflected(plan, changes, stream, run, rows, fresh, before, [], next)
      silence_is_reflected(plan, changes, stream, next, end)
    }
  }
}
