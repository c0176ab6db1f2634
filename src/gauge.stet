// Reads the whole band's level in each row, from the channels that have a say in it.
import ./noise { Baseline, scale }

// A value counts toward its row's level if it's within this many standard deviations of it. That
// has to be less than a baseline allows, or the level would add what a bright pulse took from some
// rows to all the others.
const plain_deviations = 4

// No value of a channel with this baseline is ever that near.
const no_say = 1 << 20

pub data Voter { channel: Int, baseline: Baseline, variance: Int }

pub type Gauge {
  pub readonly voters: List<Voter>,
  baselines: List<i32>,  // for every channel
  reach: i32,
} where voters.size > 0

pub fn Gauge.new(channels: Size, voters: [Voter]) -> Gauge {
  var baselines = List.filled(channels, i32(no_say))
  for voter in voters { baselines[voter.channel] = i32(voter.baseline) }

  typical = noise.median(voters.map(voter => voter.variance)) else panic("there are no voters")
  Gauge { voters, baselines, reach: i32(plain_deviations * typical.isqrt()) }
}

pub fn Gauge.top_half(self) -> Gauge {
  Gauge(@baselines.size, @voters.first_items(@voters.size.ceil_div(2)))
}

// The standard deviation of an average voter.
pub fn Gauge.channel_noise(self) -> F64 {
  (F64(@voters.sum(voter => voter.variance)) / F64(@voters.size)).sqrt()
}

// Whether it would read much the same as another with the same voters.
pub fn Gauge.is_like(self, other: Gauge) -> Bool {
  deviation = other.channel_noise()
  for at, voter in @voters {
    if F64((voter.baseline - other.voters[at].baseline).abs()) > deviation { return false }
  }

  (@channel_noise() - deviation).abs() <= deviation / 10.0
}

// For each row, how far its plain values are above their baselines, on average.
pub simd fn Gauge.readings(self, rows: [u8]) -> List<Int> {
  var readings = List<Int>(), level: i32 = 0
  for row in rows.chunks(@baselines.size) {
    var near = near_to(row, @baselines, level, @reach)
    if 2 * near.count < @voters.size {
      level = @median_of(row)
      near = near_to(row, @baselines, level, @reach)
    }

    // After a long move, the values that were out of reach were all on one side.
    move = near.total / near.count
    level += move
    if 4 * move.abs() > @reach and near.count < @voters.size {
      near = near_to(row, @baselines, level, @reach)
      level += near.total / near.count
    }

    readings.push(level)
  }

  readings
}

fn Gauge.median_of(self, row: [u8]) -> i32 {
  heights = @voters.map(voter => scale * Int(row[voter.channel]) - voter.baseline)
  i32(noise.median(heights) else panic("there are no voters"))
}

// Some values, and how far they're above a level in all.
data Near { count: i32, total: i32 }

inline fn near_to(row: [u8], baselines: [i32], level: i32, reach: i32) -> Near {
  require row.size == baselines.size

  var count: i32 = 0, total: i32 = 0
  for channel, value in row {
    above = scale * i32(value) - baselines[channel] - level
    is_near = -reach <= above <= reach
    count += if is_near { 1 } else { 0 }
    total += if is_near { above } else { 0 }
  }

  Near { count, total }
}
