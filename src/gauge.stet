// Reads the whole band's level in each row, from the channels that have a say in it.
import ./noise { Baseline, scale }

// A value counts toward its row's level if it's within this many standard deviations of it. That
// has to be less than a baseline allows, or the level would add what a bright pulse took from some
// rows to all the others.
const plain_deviations = 4

// No value of a channel with this baseline is ever that near.
const no_say = 1 << 20

// A pulse that's fainter than that in each channel can still be bright in all, and would do the
// same between the top of the band and the bottom. So the band is read in up to this many sections,
// each of at least as many voters, and one that stands out from the rest is left out.
const max_sections = 16

pub data Voter { channel: Int, baseline: Baseline, variance: Int }

// Some neighboring channels, and the standard deviation of their voters' mean.
data Section { first: Int, end: Int, deviation: Int }

pub type Gauge {
  pub readonly voters: List<Voter>,
  baselines: List<i32>,  // for every channel
  reach: i32,
  sections: List<Section>,
} where voters.size > 0

pub fn Gauge.new(channels: Size, voters: [Voter]) -> Gauge {
  var baselines = List.filled(channels, i32(no_say))
  for voter in voters { baselines[voter.channel] = i32(voter.baseline) }

  typical = noise.median(voters.map(voter => voter.variance)) else panic("there are no voters")
  count = (voters.size / max_sections).clamp(1, max_sections)
  sections = List.filled_by(count, at => {
    own = voters[voters.size * at / count..voters.size * (at + 1) / count]
    deviation = own.sum(voter => voter.variance).isqrt().ceil_div(own.size)
    Section { first: own[0].channel, end: own[own.size - 1].channel + 1, deviation }
  })

  Gauge { voters, baselines, reach: i32(plain_deviations * typical.isqrt()), sections }
}

pub fn Gauge.top_half(self) -> Gauge {
  Gauge(@baselines.size, @voters.first_items(@voters.size.ceil_div(2)))
}

// The standard deviation of an average voter.
pub fn Gauge.channel_noise(self) -> F64 {
  (F64(@voters.sum(voter => voter.variance)) / F64(@voters.size)).sqrt()
}

// Whether it would read much the same as another with the same voters.
pub fn Gauge.is_like(self, other: Gauge) -> Bool {
  deviation = other.channel_noise()
  var moved = 0
  for at, voter in @voters { moved += (voter.baseline - other.voters[at].baseline).abs() }

  F64(moved) <= 2.0 * deviation * F64(@voters.size).sqrt()
    and (@channel_noise() - deviation).abs() <= deviation / 10.0
}

// For each row, how far its plain values are above their baselines, on average.
pub simd fn Gauge.readings(self, rows: [u8]) -> List<Int> {
  var readings = List<Int>(), level: i32 = 0, parts = @sections.map(_ => Near {})
  readings.reserve(rows.size / @baselines.size)
  for row in rows.chunks(@baselines.size) {
    var near = @read(row, level, edit parts)
    if 2 * near.count < @voters.size {
      level = @median_of(row, level)
      near = @read(row, level, edit parts)
    }

    // After a long move, the values that were out of reach were all on one side.
    if near.count < @voters.size and 4 * near.mean().abs() > @reach {
      level += near.mean()
      near = @read(row, level, edit parts)
    }

    level += @without_outliers(near, parts).mean()
    readings.push(level)
  }

  readings
}

// Of two in the middle, it's the one that's nearer to `level`.
fn Gauge.median_of(self, row: [u8], level: i32) -> i32 {
  heights = @voters.map(voter => scale * i32(row[voter.channel]) - i32(voter.baseline)).sorted()
  (low, high) = (heights[(heights.size - 1) / 2], heights[heights.size / 2])
  if level - low <= high - level { low } else { high }
}

// Some values, and how far they're above a level in all.
data Near { count: i32 = 0, total: i32 = 0 }

inline fn Near.mean(self) -> i32 { (@total + @count / 2).floor_div(@count) }

inline fn Near.add(edit self, other: Near) {
  @count += other.count
  @total += other.total
}

// Finds the values that are near a level, in each section and in all.
inline fn Gauge.read(self, row: [u8], level: i32, edit parts: [Near]) -> Near {
  var all = Near {}
  for at, Section { first, end, .. } in @sections {
    parts[at] = near_to(row[first..end], @baselines[first..end], level, @reach)
    all.add(parts[at])
  }

  all
}

inline fn Gauge.without_outliers(self, all: Near, parts: [Near]) -> Near {
  if parts.size < 4 { return all }
  mean = Int(all.mean())
  for at, part in parts {
    if (part.total - mean * part.count).abs() > 3 * @sections[at].deviation * part.count {
      return @near_the_middle(parts)
    }
  }

  all
}

// Keeps the sections that are near the middle half of them. So it keeps all of a band that's tilted
// or split in two, and doesn't flit between its sides.
fn Gauge.near_the_middle(self, parts: [Near]) -> Near {
  means = parts.filter(part => part.count > 0).map(part => part.mean()).sorted()
  (low, high) = (means[means.size / 4], means[means.size - 1 - means.size / 4])
  var kept = Near {}
  for at, part in parts {
    reach = 2 * @sections[at].deviation
    if part.count > 0 and low - reach <= part.mean() <= high + reach { kept.add(part) }
  }

  kept
}

inline fn near_to(row: [u8], baselines: [i32], level: i32, reach: i32) -> Near {
  require row.size == baselines.size

  var count: i32 = 0, total: i32 = 0
  for channel, value in row {
    above = scale * i32(value) - baselines[channel] - level
    is_near = -reach <= above <= reach
    count += if is_near { 1 } else { 0 }
    total += if is_near { above } else { 0 }
  }

  Near { count, total }
}
