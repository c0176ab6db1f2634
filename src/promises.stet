// What a search's replies say about the bytes that were sent. `Search.add` and `Search.finish`
// claim these.
part proofs/bytes

import ./noise { scale }
import ./plan { Plan }
import ./replay { Run, stretch_bytes }
import ./search { Event }
import ./signal { Stretch, value_at, variance_at }
import ./stretch { column_of }

// Each value that goes into a sum is its own byte, less its channel's baseline. A channel that the
// `mask` lines name is left out, along with its noise, and no other is.
pub spec fn reflects_bytes(plan: Plan, stream: [u8], run: Run) -> Bool {
  every row in 0..run.history.end_row {
    every channel in 0..plan.channels { reflects_byte(plan, stream, run, row, channel) }
  }
}

pub spec fn reflects_byte(plan: Plan, stream: [u8], run: Run, row: Int, channel: Int) -> Bool {
  opaque

  value = value_at(plan, run.history.signal, channel, row)
  variance = variance_at(plan, run.history.signal, channel, row)
  byte = stream.get(row * plan.channels + channel) else return value == 0
  if mask_at(run.sent, row).has(channel) { return value == 0 and variance == 0 }

  column = column_of(measured_bytes(plan, stream, row), plan.channels, channel)
  plan.is_listed.get(channel) == false
    and stretch.noise_of(column) is some(measured)
    and value == scale * byte - measured.baseline
    and variance == measured.variance
}

// The channels that the latest `mask` line for a row names.
pub spec fn mask_at(sent: [Event], row: Int) -> [Int] {
  last = sent.last() else return []
  if last is :mask(from_row, channels) and from_row <= row { return channels }
  mask_at(sent[..sent.size - 1], row)
}

// A row's noise is measured on its stretch, or on the stream's last rows if that's cut short.
pub spec fn measured_bytes(plan: Plan, stream: [u8], row: Int) -> [u8] {
  if row < 0 { return [] }
  end = (row / plan.stretch_rows + 1) * stretch_bytes(plan)
  stream.first_items(end).last_items(stretch_bytes(plan))
}

// All that is promised of a search that has worked on `stream`.
pub spec fn are_kept(plan: Plan, stream: [u8], run: Run) -> Bool {
  opaque

  reflects_bytes(plan, stream, run)
}

pub proof fn are_kept_so_far(plan: Plan, bytes: [u8], run: Run) {
  require bytes.size % stretch_bytes(plan) == 0
    and identical(replay.of_stretches(plan, bytes), some(run))
  claim are_kept(plan, bytes, run)

  stretches_are_reflected(plan, bytes)
}

pub proof fn are_kept_at_the_end(plan: Plan, stream: [u8], run: Run) {
  require stream.size % plan.channels == 0 and identical(replay.complete(plan, stream), some(run))
  claim are_kept(plan, stream, run)

  stream_is_reflected(plan, stream, run)
}
