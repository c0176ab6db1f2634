// Turns a stretch of raw rows into channels that are ready to be summed.
import ./noise { Noise, scale }
import ./plan { Plan }

pub type Channel {
  pub readonly is_masked: Bool,
  pub readonly values: List<i16>,  // for each row, how far it's above the baseline, scaled
  pub readonly variance: Size,     // of one of those values
}
  // A masked channel has nothing to contribute, to a sum or to its noise.
  claim if @is_masked {
    @variance == 0 and every value in @values { value == 0 }
  }

// The stretch is the last `fresh` of `rows`. It's only short at the end of a stream, where the rows
// before it help to measure the noise, and its channels are padded with zeros.
pub fn clean(plan: Plan, rows: [u8], fresh: Size) -> List<Channel> {
  require 1 <= fresh <= rows.size / plan.channels
  claim result.size == plan.channels
  claim every channel in 0..plan.channels {
    if plan.is_listed[channel] { result[channel].is_masked }
  }

  columns = transposed(rows, plan.channels)
  noises = columns.map(values => noise.measure(values))
  mask = noise.choose_mask(plan, noises)
  List.filled_by(plan.channels, channel => {
    if mask[channel] { return masked(plan) }
    leveled(plan, columns[channel].last_items(fresh), noises[channel])
  })
}

// Returns each channel's values. It takes a few rows at a time, which then stay in the cache.
fn transposed(rows: [u8], channels: Size) -> List<List<u8>> {
  count = rows.size / channels
  var columns = List.filled(channels, List.filled(count, u8(0)))
  for first in 0..count by 8 {
    for channel, edit column in columns {
      for row in first..min(first + 8, count) { column[row] = rows[row * channels + channel] }
    }
  }

  columns
}

pub fn masked(plan: Plan) -> Channel {
  Channel { is_masked: true, values: List.filled(plan.stretch_rows, i16(0)), variance: 0 }
}

pub fn leveled(plan: Plan, raw: [u8], measured: Noise) -> Channel {
  claim every row, value in raw { result.values[row] == scale * value - measured.baseline }

  var values = raw.map(value => i16(scale * Int(value) - measured.baseline))
  values.grow_to(plan.stretch_rows, 0)
  Channel { is_masked: false, values, variance: measured.variance }
}

pub fn masked_channels(channels: [Channel]) -> List<Int> {
  List.filled_by(channels.size, at => at).filter(at => channels[at].is_masked)
}
