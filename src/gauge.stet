// Reads the whole band's level in each row, from the channels that have a say in it.
import ./noise { Baseline, Noise, scale }
import ./slices { even_parts, indexes_where }

// A value counts toward its row's level if it's within this many standard deviations of it. That
// has to be less than a baseline allows, or the level would add what a bright pulse took from some
// rows to all the others.
const plain_deviations = 4

// A pulse that's fainter than that in each channel can still be bright in all, and would do the
// same between the top of the band and the bottom. So a band with enough voters for four sections
// is read in sections, and one that stands out from the rest is left out.
const section_voters = 16
const max_sections = 16

// A channel that has a say, with the noise that it's read against.
pub data Voter { channel: Int, baseline: Baseline, variance: Int }

pub fn voters_among(channels: [Int], noises: [Noise]) -> List<Voter> {
  channels.map(channel => {
    Voter { channel, baseline: noises[channel].baseline, variance: noises[channel].variance }
  })
}

pub data Gauge { voters: List<Voter> } where voters.size > 0

pub fn Gauge.top_half(self) -> Gauge {
  Gauge { voters: @voters.first_items(@voters.size.ceil_div(2)) }
}

// The standard deviation of an average voter.
pub fn Gauge.channel_noise(self) -> F64 {
  (F64(@voters.sum(voter => voter.variance)) / F64(@voters.size)).sqrt()
}

// Whether it would read much the same as another with the same voters.
pub fn Gauge.is_like(self, other: Gauge) -> Bool {
  deviation = other.channel_noise()
  var moved = 0
  for at, voter in @voters { moved += (voter.baseline - other.voters[at].baseline).abs() }

  F64(moved) <= 2.0 * deviation * F64(@voters.size).sqrt()
    and (@channel_noise() - deviation).abs() <= deviation / 10.0
}

// For each row, how far its plain values are above their baselines, on average.
pub fn Gauge.readings(self, columns: [List<u8>]) -> List<i32> {
  typical = noise.median(@voters.map(voter => voter.variance)) else panic("there are no voters")
  reach = i32(plain_deviations * typical.isqrt())
  plain_means = all_of(columns, @voters).means()

  sections = @sections()
  var centers = copy plain_means
  var parts = sections.map(voters => near_to(columns, voters, centers, reach))
  var all = merged(parts), readings = all.means()
  if @move_centers(edit centers, columns, all, readings, reach) {
    parts = sections.map(voters => near_to(columns, voters, centers, reach))
    all = merged(parts)
    readings = all.means()
  }

  if sections.size > 1 { leave_out_outliers(edit readings, sections, parts) }

  // A quarter of the band is no pulse, and counts in full. That sets in gradually from an eighth
  // on, or the readings would flit back and forth all through a burst.
  size = @voters.size
  for row, count in all.counts {
    excess = min(8 * (size - count) - size, size)
    is_one_odd = count >= 2 and count == size - 1
    if excess > 0 and not is_one_odd {
      readings[row] += i32(Int(plain_means[row] - readings[row]) * excess / size)
    }
  }

  readings
}

fn Gauge.sections(self) -> List<[Voter]> {
  size = @voters.size
  count = if size < 4 * section_voters { 1 } else { min(size / section_voters, max_sections) }
  even_parts(@voters, count)
}

// A few bright values can pull a row's mean away from the rest. This moves those centers back, and
// says whether there were any.
fn Gauge.move_centers(
  self,
  edit centers: [i32],
  columns: [List<u8>],
  near: Near,
  means: [i32],
  reach: i32,
) -> Bool {
  var has_moved = false
  for row, count in near.counts {
    if count == @voters.size { continue }
    if 2 * count < @voters.size {
      centers[row] = @median_in(columns, row)
      has_moved = true
    } else if 4 * (means[row] - centers[row]).abs() > reach {
      centers[row] = means[row]
      has_moved = true
    }
  }

  has_moved
}

fn Gauge.median_in(self, columns: [List<u8>], row: Int) -> i32 {
  @voters
    .map(voter => height_of(columns[voter.channel][row], voter.baseline))
    .sorted()[@voters.size / 2]
}

inline fn height_of(value: u8, baseline: Baseline) -> i32 { scale * i32(value) - i32(baseline) }

// How far some voters are above their baselines in each row, in all.
pub simd fn row_totals(columns: [List<u8>], voters: [Voter]) -> List<Int> {
  var bytes = List.filled(columns[0].size, u32(0))
  for voter in voters {
    // There are too few voters for this to wrap.
    for row, value in columns[voter.channel][..bytes.size] { bytes[row] +%= value }
  }

  baselines = voters.sum(voter => voter.baseline)
  bytes.map(sum => scale * Int(sum) - baselines)
}

// How far some voters are above their baselines in one row, on average.
pub fn mean_in(columns: [List<u8>], voters: [Voter], row: Int) -> F64 {
  F64(voters.sum(voter => Int(height_of(columns[voter.channel][row], voter.baseline))))
    / F64(voters.size)
}

// Puts some voters at a level in one row.
pub fn put_at(edit columns: [List<u8>], voters: [Voter], row: Int, level: F64) {
  put_each_at(edit columns, voters, row, _ => level)
}

// The same, with a level for each position among them. Fractions are carried over, or they'd add
// up.
pub fn put_each_at(edit columns: [List<u8>], voters: [Voter], row: Int, level: fn(Int) -> F64) {
  var owed = 0.0
  for at, voter in voters {
    wanted = (F64(voter.baseline) + level(at)) / F64(scale) + owed
    owed = wanted - wanted.round()
    columns[voter.channel][row] = u8(wanted.round().to_int_clamped(0, 255))
  }
}

// For each row, how many values are near its center, and the total of their heights.
data Near { counts: List<i32>, totals: List<i32> }

fn all_of(columns: [List<u8>], voters: [Voter]) -> Near {
  totals = row_totals(columns, voters).map(total => i32(total))
  Near { counts: List.filled(totals.size, i32(voters.size)), totals }
}

simd fn near_to(columns: [List<u8>], voters: [Voter], centers: [i32], reach: i32) -> Near {
  var counts = List.filled(centers.size, i32(0)), totals = List.filled(centers.size, i32(0))
  (lows, highs) = (centers.map(center => center - reach), centers.map(center => center + reach))
  for Voter { channel, baseline, .. } in voters {
    for row, value in columns[channel][..centers.size] {
      height = height_of(value, baseline)
      (low, high) = (lows[row], highs[row])
      is_near = low <= height <= high
      counts[row] += if is_near { 1 } else { 0 }
      totals[row] += if is_near { height } else { 0 }
    }
  }

  Near { counts, totals }
}

simd fn merged(parts: [Near]) -> Near {
  var counts = copy parts[0].counts, totals = copy parts[0].totals
  for part in parts[1..] {
    for row, count in part.counts[..counts.size] { counts[row] += count }
    for row, total in part.totals[..totals.size] { totals[row] += total }
  }

  Near { counts, totals }
}

// It's 0 for a row with no values.
simd fn Near.means(self) -> List<i32> {
  totals = @totals[..@counts.size]
  var means = List.filled(totals.size, i32(0))
  for row, count in @counts {
    means[row] = i32(
      (F64(totals[row]) / F64(max(count, 1)) + 0.5).floor()
        .to_int_clamped(-255 * scale, 255 * scale)
    )
  }

  means
}

// Keeps the sections that are near the middle half of them. So it keeps all of a band that's tilted
// or split in two, and doesn't flit between its sides.
fn leave_out_outliers(edit readings: [i32], sections: [[Voter]], parts: [Near]) {
  deviations =
    sections.map(voters => i32(voters.sum(voter => voter.variance).isqrt().ceil_div(voters.size)))
  means = parts.map(part => part.means())
  var is_even = List.filled(readings.size, true)
  for at, deviation in deviations {
    for row, mean in means[at] {
      if (mean - readings[row]).abs() > 3 * deviation { is_even[row] = false }
    }
  }

  for row, edit reading in readings {
    if is_even[row] { continue }
    present = indexes_where(parts.size, at => parts[at].counts[row] > 0)
    ordered = present.map(at => means[at][row]).sorted()
    (low, high) = (ordered[ordered.size / 4], ordered[ordered.size - 1 - ordered.size / 4])
    kept =
      present.filter(at => low - 2 * deviations[at] <= means[at][row] <= high + 2 * deviations[at])
    reading = i32(kept.sum(at => parts[at].totals[row]) / kept.sum(at => parts[at].counts[row]))
  }
}
