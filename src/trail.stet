// Follows a channel's burst into its neighbors. A stretch may hold only one or two channels of a
// pulse, and the rest of its trail is what tells that from a burst that's really alone.
import ./lists { Listed }
import ./noise { Neighborhood, Noise, scale }
import ./plan { Plan }
import ./series { Rows, RunningTotals }

// A trail may be this many rows off a sweep, since shifts are rounded.
const slack = 2

// A stretch's rows, and up to a stretch of the stream on each side of them.
pub data Surroundings {
  before: [u8],
  rows: [u8],
  after: [u8],
  listed: read Listed,
  levels: [Int] = [],  // with `drift`, the band's level in each of all those rows
}

// Whether one of a channel's bursts has enough company, along some sweep, not to count as alone.
pub fn leads_on(plan: Plan, around: Surroundings, noises: [Noise], near: Neighborhood) -> Bool {
  count = around.rows.size / plan.channels
  own = powers(plan, around, noises, near, near.channel, Rows { first: 0, end: count })

  // A burst that makes up little of the channel's variance isn't why it would be masked.
  least_power = (near.burst_variance - noises[near.channel].variance) * count / 8
  var first = 0
  for run in own.chunks_by(power => power > 0) {
    burst = Rows { first, end: first + run.size }
    if run[0] > 0 and run.sum() >= least_power and is_on_sweep(plan, around, noises, near, burst) {
      return true
    }

    first = burst.end
  }

  false
}

fn is_on_sweep(
  plan: Plan,
  around: Surroundings,
  noises: [Noise],
  near: Neighborhood,
  burst: Rows,
) -> Bool {
  count = around.rows.size / plan.channels
  crossing = max(near.crossing_rows(plan), 1)
  reach = Rows { first: burst.first - crossing - 2 * slack, end: burst.end + crossing + 2 * slack }
  in_neighbors = near.neighbors.map(channel => {
    RunningTotals(powers(plan, around, noises, near, channel, reach))
  })

  // Each of these sweeps takes a row longer than the one before to cross the neighbors.
  for step in 0..=crossing {
    delay = plan.longest_delay * step / crossing
    variances = List.filled_by(near.neighbors.size, at => {
      channel = near.neighbors[at]
      lag = plan.shift(delay, channel) - plan.shift(delay, near.channel)
      first = burst.first + lag - slack - reach.first
      power = in_neighbors[at].over(Rows { first, end: first + burst.count() + 2 * slack })
      noises[channel].variance + power / count
    })

    if not noise.is_alone(plan, near.burst_variance, variances) { return true }
  }

  false
}

// For each row, the square of how far a channel is above the rest of the band, or 0 if that's
// within three deviations of its noise. So interference across the whole band is no company for a
// burst. Nor is what a channel holds while it's listed.
fn powers(
  plan: Plan,
  around: Surroundings,
  noises: [Noise],
  near: Neighborhood,
  channel: Int,
  rows: Rows,
) -> List<Int> {
  List.filled_by(rows.count(), at => {
    values = around.row(plan, rows.first + at) else return 0
    drift = around.level(plan, rows.first + at)
    var excess = scale * Int(values[channel]) - noises[channel].baseline - drift
    if not is_clear(excess, noises[channel]) { return 0 }

    is_listed = around.list_in(plan, rows.first + at)
    if is_listed[channel] { return 0 }

    level = near.far
        .filter(far => not is_listed[far])
        .map(far => scale * Int(values[far]) - noises[far].baseline - drift)
        .min()
      else 0
    excess -= max(level, 0)
    if is_clear(excess, noises[channel]) { excess * excess } else { 0 }
  })
}

fn is_clear(excess: Int, measured: Noise) -> Bool {
  excess > 0 and excess * excess > 9 * measured.variance
}

// Rows are numbered from the stretch's first. It's none for one that's outside the surroundings.
fn Surroundings.row(self, plan: Plan, row: Int) -> [u8]? {
  at = row * plan.channels
  if at < 0 {
    return @before.slice(@before.size + at, @before.size + at + plan.channels)
  }

  if at < @rows.size { return @rows.slice(at, at + plan.channels) }
  @after.slice(at - @rows.size, at - @rows.size + plan.channels)
}

fn Surroundings.list_in(self, plan: Plan, row: Int) -> [Bool] {
  if row < 0 { return @listed.before }
  if row * plan.channels < @rows.size { @listed.here } else { @listed.after }
}

fn Surroundings.level(self, plan: Plan, row: Int) -> Int {
  if plan.drift { @levels[@before.size / plan.channels + row] } else { 0 }
}
