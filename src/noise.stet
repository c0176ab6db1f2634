// Measures each channel's noise over a stretch of rows, and decides which channels to mask.
import ./marks { Marks }
import ./plan { Plan }
import ./slices { indexes, indexes_where }

// Sums count in fractions of a channel's unit, so that a baseline can be subtracted exactly.
pub const scale = 128

// Rounding to whole units adds this much variance, so even a constant channel has some noise.
pub const least_variance = scale * scale / 12

// A channel is compared with this many around it, itself included.
const neighborhood = 5

pub type Baseline = Int where 0 <= it <= 255 * scale

pub data Noise {
  // The scaled mean and variance of the ordinary values, which leaves out a bright pulse.
  baseline: Baseline,
  variance: Size,

  // Plain noise is from `lowest` to `highest`, which is about three standard deviations each way.
  lowest: u8,
  highest: u8,

  spread: Int,          // seven values in eight are at most this far from the median
  burst_variance: Int,  // the scaled variance of all the values
}

// The highest byte that's no more than so many deviations above the baseline.
pub fn Noise.limit(self, deviations: Int) -> u8 {
  u8(min((@baseline + deviations * @variance.isqrt()) / scale, 255))
}

pub fn measure(values: [u8]) -> Noise {
  require 1 <= values.size <= 1 << 16

  var counts = [u32(0); 256]
  for value in values { counts[value] +%= 1 }

  var median = 0, below = Int(counts[0])
  while 2 * below < values.size {
    median += 1
    below += counts[median]
  }

  var spread = 0, near = Int(counts[median])
  while 8 * near < 7 * values.size {
    spread += 1
    if median - spread >= 0 { near += counts[median - spread] }
    if median + spread <= 255 { near += counts[median + spread] }
  }

  reach = 4 * (spread + 1)  // over six standard deviations of normal noise
  (baseline, variance) =
    mean_and_variance(counts, u8(max(median - reach, 0)), u8(min(median + reach, 255)))
  (_, burst_variance) = mean_and_variance(counts, 0, 255)
  Noise {
    baseline,
    variance: max(variance, least_variance),
    lowest: u8(max(median - 2 * spread - 1, 0)),
    highest: u8(min(median + 2 * spread + 1, 255)),
    spread,
    burst_variance,
  }
}

// Both are scaled, and cover the values from `low` to `high`, of which there has to be one.
simd fn mean_and_variance(counts: [u32; 256], low: u8, high: u8) -> (Int, Int) {
  // There are too few values for these to wrap.
  var in_range: u32 = 0, total: u32 = 0, total_of_squares: u32 = 0
  for value in 0..256 {
    here = if low <= value <= high { counts[value] } else { 0 }
    in_range +%= here
    total +%= here *% u32(value)
    total_of_squares +%= here *% u32(value * value)
  }

  (count, sum, squares) = (Int(in_range), Int(total), Int(total_of_squares))
  mean = (scale * sum + count / 2) / count
  (mean, scale * scale * (count * squares - sum * sum) / (count * count))
}

// What was measured of each channel in a stretch.
pub data Survey {
  noises: List<Noise>,

  // Each of these lists has a variance for every channel, and any of them can show a lone burst.
  burst_variances: List<List<Int>>,
}

pub fn survey(columns: [List<u8>]) -> Survey {
  claim result.noises.size == columns.size
  claim every channel, column in columns {
    measure(column) returns _ and result.noises[channel] == measure(column)
  }

  noises = columns.map(values => measure(values))
  Survey { noises, burst_variances: [noises.map(measured => measured.burst_variance)] }
}

// Which of a stretch's values are noise: those in the calm rows that no bright pulse has raised.
pub data Ordinary {
  calm: List<Bool>,  // for each row
  bright: Marks,
}

pub fn Ordinary.is_all(self) -> Bool { not @calm.has(false) and @bright.is_empty() }

// Measures the noise in the ordinary values alone. The steps between the calm rows and the others
// would hide a lone burst, so bursts are also measured in each kind of row, as if the rest were
// plain noise.
pub fn Survey.within(self, columns: [List<u8>], ordinary: Ordinary) -> Survey {
  claim if ordinary.is_all() {
    result.noises == @noises
  } else {
    result.noises.size == columns.size and every channel, column in columns {
      ordinary.measure(channel, column) returns _
        and result.noises[channel] == ordinary.measure(channel, column)
    }
  }

  if ordinary.is_all() { return self }
  noises = List.filled_by(columns.size, channel => ordinary.measure(channel, columns[channel]))
  calm = ordinary.calm
  if not calm.has(false) { return Survey { ..self, noises } }
  calm_count = calm.count(is_calm => is_calm)
  rows = indexes(calm.size)
  disturbed_runs = rows.chunks_by(row => calm[row]).filter(run => not calm[run[0]])
  in_disturbed = List.filled_by(columns.size, channel => {
    squares = disturbed_runs.sum(run => squares_about_mean(columns[channel][run[0]..][..run.size]))
    (squares + noises[channel].variance * calm_count) / rows.size
  })

  in_calm = noises.map(measured => measured.burst_variance)
  Survey { noises, burst_variances: @burst_variances + [in_calm, in_disturbed] }
}

// Bright values still count toward a channel's spread and its bursts, which are what get it masked.
// And if they leave under a quarter of its values, they're taken for its noise.
pub fn Ordinary.measure(self, channel: Int, values: [u8]) -> Noise {
  measured = if @calm.has(false) { measure_calm(values, @calm) } else { measure(values) }
  is_bright = @bright.flags_in(channel) else return measured

  var kept = List<u8>()
  for row, value in values {
    if @calm[row] and not is_bright[row] { kept.push(value) }
  }

  if 4 * kept.size < values.size { return measured }
  Noise { ..measure(kept), spread: measured.spread, burst_variance: measured.burst_variance }
}

// Plain values from the calm rows stand in for the others. If those were just left out, a pulse
// would be a larger share of the rest, and so would add more to the noise.
fn measure_calm(values: [u8], calm: [Bool]) -> Noise {
  var kept = List<u8>()
  for row, value in values {
    if calm[row] { kept.push(value) }
  }

  measured = measure(kept)
  plain = kept.filter(value => measured.lowest <= value <= measured.highest)
  missing = values.size - kept.size
  measure(kept + List.filled_by(missing, at => plain[at * plain.size / missing]))
}

fn squares_about_mean(values: [u8]) -> Int {
  (sum, squares) = (values.sum(value => Int(value)), values.sum(value => Int(value) * value))
  scale * scale * (values.size * squares - sum * sum) / values.size
}

// A channel, and the others that decide whether it bursts alone.
pub data Neighborhood {
  channel: Int,
  burst_variance: Int,
  neighbors: [Int],  // in order, and including the channel
  far: List<Int>,    // a few from all over the rest of the band
}

// How many rows the longest sweep takes to cross the neighbors.
pub fn Neighborhood.crossing_rows(self, plan: Plan) -> Int {
  plan.shift(plan.longest_delay, @neighbors[@neighbors.size - 1])
    - plan.shift(plan.longest_delay, @neighbors[0])
}

// Says for each channel whether it's masked. Those that the client listed have no say in it.
// A channel that seems to burst alone is left in if `has_company` says so.
pub fn choose_mask(
  plan: Plan,
  is_listed: [Bool],
  survey: Survey,
  has_company: fn(Neighborhood) -> Bool,
) -> List<Bool> {
  require is_listed.size == plan.channels
  claim result.size == plan.channels
  claim every channel in 0..plan.channels {
    if is_listed[channel] { result[channel] }
  }

  noises = survey.noises
  unlisted = indexes_where(plan.channels, c => not is_listed[c])

  // Dead channels are left out, or a band that's half dead would have its live half masked.
  typical_spread = median(unlisted.map(c => noises[c].spread).filter(spread => spread > 0))

  var mask = copy is_listed
  if typical_spread is some(typical) {
    for channel in unlisted {
      if F64(noises[channel].spread) > plan.noisy_factor * F64(typical) { mask[channel] = true }
    }
  }

  peers = without_dead(noises, unlisted.filter(channel => not mask[channel]))
  for at, channel in peers {
    first = max(min(at - neighborhood / 2, peers.size - neighborhood), 0)
    neighbors = peers[first..].first_items(neighborhood)

    for variances in survey.burst_variances {
      if mask[channel] or not is_alone(plan, variances[channel], neighbors.map(c => variances[c])) {
        continue
      }

      far = far_from(neighbors, peers)
      near = Neighborhood { channel, burst_variance: variances[channel], neighbors, far }

      // A sweep that's slow enough could reach the neighbors in stretches that aren't in view.
      mask[channel] = near.crossing_rows(plan) <= plan.stretch_rows and not has_company(near)
    }
  }

  mask
}

fn far_from(neighbors: [Int], peers: [Int]) -> List<Int> {
  spread_out = [0, 1, 2, 3, 4].map(quarter => peers[(peers.size - 1) * quarter / 4])
  spread_out.filter(channel => not neighbors.has(channel))
}

// A dead channel can't show whether a burst is local. But if hardly any channels have noise, the
// others are taken to be quiet and not dead.
pub fn without_dead(noises: [Noise], channels: [Int]) -> List<Int> {
  is_quiet_band = channels.count(c => noises[c].spread > 0) < neighborhood
  channels.filter(c => is_quiet_band or noises[c].burst_variance > least_variance)
}

// A pulse lights up a run of channels, so bursts in only one or two are local.
pub fn is_alone(plan: Plan, burst_variance: Int, of_neighbors: [Int]) -> Bool {
  typical = median(of_neighbors) else panic("it's its own neighbor")
  F64(burst_variance) > plan.noisy_factor * plan.noisy_factor * F64(max(typical, scale * scale))
}

// Of two in the middle, it's the larger.
pub fn median(numbers: [Int]) -> Int? { numbers.sorted().get(numbers.size / 2) }
