// A short last stretch is measured with the rows before it. But if a channel has just come off the
// list, those are the very rows that the client didn't trust.
import ./gauge { Gauge }
import ./lists { Listed }
import ./noise { scale }
import ./plan { Plan }
import ./slices { indexes_where }
import ./stretch

// Returns the rows to measure the last `fresh` of these on. Where such a channel was listed, it's
// taken to have done what the rest of the band did. If too little of the band is left to say what
// that was, there are only the fresh rows.
pub fn measurable(plan: Plan, listed: Listed, rows: [u8], fresh: Size) -> List<u8> {
  require 1 <= fresh and fresh * plan.channels <= rows.size
  claim result.size == rows.size or result.size == fresh * plan.channels
  claim result.last_items(fresh * plan.channels) == rows.last_items(fresh * plan.channels)
  claim if listed.before == listed.here { result == rows }
  claim if result.size == rows.size {
    every at, byte in rows { result[at] == byte or listed.before[at % plan.channels] }
  }

  returning =
    indexes_where(plan.channels, channel => listed.before[channel] and not listed.here[channel])
  if returning.is_empty() { return rows }

  first = rows.size - fresh * plan.channels
  unmasked = unmasked_throughout(plan, listed, rows)
  columns = stretch.transposed(rows, plan.channels)
  noises = noise.survey(columns).noises
  voters = gauge.voters_among(noise.without_dead(noises, unmasked), noises)
  if voters.size < returning.size { return rows[first..] }
  heights = Gauge { voters }.readings(columns)
  var measured = copy rows
  for channel in returning {
    stand_in(edit measured[..first], plan, channel, columns[channel].last_items(fresh), heights)
  }

  measured
}

fn unmasked_throughout(plan: Plan, listed: Listed, rows: [u8]) -> List<Int> {
  in_either =
    List.filled_by(plan.channels, channel => listed.before[channel] or listed.here[channel])
  cleaned = stretch.clean(plan, Listed.throughout(in_either), rows, 1, [], [])
  indexes_where(plan.channels, channel => not cleaned[channel].is_masked)
}

// Fills a channel's earlier rows with the band's height in each, plus the noise of its `own`
// values.
fn stand_in(edit earlier: [u8], plan: Plan, channel: Int, own: [u8], heights: [i32]) {
  require 0 <= channel < plan.channels
  claim every at, byte in old earlier { earlier[at] == byte or at % plan.channels == channel }

  is_dead = noise.measure(own).spread == 0
  followed = heights.map(height => if is_dead { 0 } else { Int(height) })
  count = heights.size - own.size
  plain = plain_among(List.filled_by(own.size, at => scale * Int(own[at]) - followed[count + at]))

  // Fractions are carried over, since the same error in many channels would add up in a wide sum.
  var owed = channel % scale
  for row in 0..count {
    value = plain[row % plain.size] + followed[row] + owed
    owed = value.floor_mod(scale)
    earlier[row * plan.channels + channel] = clipped(value)
  }
}

// Leaves out any pulse, which mustn't be repeated.
fn plain_among(values: [Int]) -> List<Int> {
  measured = noise.measure(values.map(value => clipped(value)))
  values.filter(value => measured.lowest <= clipped(value) <= measured.highest)
}

// The byte that a receiver would give for a scaled value.
fn clipped(value: Int) -> u8 { u8(value.floor_div(scale).clamp(0, 255)) }
