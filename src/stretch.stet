// Turns a stretch of raw rows into channels that are ready to be summed.
import ./band
import ./drift
import ./lists { Listed }
import ./noise { Baseline, Noise, Ordinary, scale }
import ./plan { Plan }
import ./slices { indexes_where }
import ./trail { Surroundings }

pub type Channel {
  pub readonly is_masked: Bool,
  pub readonly values: List<i16>,  // for each row, how far it's above the baseline, scaled
  pub readonly variance: Size,     // of one of those values
  pub readonly rows: Size,         // how many of them aren't padding, which has no noise
  pub readonly baseline: ProofOnly<Baseline>,

  // With `drift`, the band's level in each row, and whether it was taken from this channel.
  pub readonly levels: ProofOnly<List<i32>> = proof_only([]),
  pub readonly is_live: ProofOnly<Bool> = proof_only(false),
}
  // A masked channel has nothing to contribute, to a sum or to its noise.
  claim if @is_masked {
    @variance == 0 and every value in @values { value == 0 }
  }

// What one channel holds in each of these rows.
pub spec fn column_of(rows: [u8], channels: Int, channel: Int) -> [u8] {
  require channels > 0

  range_list(0, rows.size / channels).map(row => rows.get(row * channels + channel) else 0)
}

// What a channel's value in a row is measured from.
pub spec fn Channel.floor(self, row: Int) -> Int {
  @baseline + if @is_live { @levels.get(row) else 0 } else { 0 }
}

// Whether a channel has these raw values, less their floor, and then zeros to fill the stretch.
pub spec fn Channel.holds(self, plan: Plan, raw: [u8]) -> Bool {
  @values.size == plan.stretch_rows
    and @rows == (if @is_masked { 0 } else { raw.size })
    and every row, value in @values {
      value == if @is_masked or row >= raw.size { 0 } else { scale * raw[row] - @floor(row) }
    }
}

// A channel's noise, which is measured on its own ordinary values.
pub spec fn noise_of(plan: Plan, is_listed: [Bool], rows: [u8], channel: Int) -> Noise? {
  opaque

  raw = column_of(rows, plan.channels, channel)
  if raw.size < 1 or max(raw.size, rows.size) > Size.max_items() { return none }
  ordinary = try ordinary_in(plan, is_listed, rows)
  if not ordinary.is_all() and ordinary.measure(channel, raw) returns measured { return measured }
  if ordinary.is_all() and noise.measure(raw) returns measured { return measured }
  none
}

spec fn ordinary_in(plan: Plan, is_listed: [Bool], rows: [u8]) -> Ordinary? {
  if max(rows.size, is_listed.size) <= Size.max_items()
      and transposed(rows, plan.channels) returns columns
      and noise.survey(columns) returns overall
      and band.ordinary(plan, is_listed, columns, overall) returns ordinary {
    return ordinary
  }

  none
}

// Whether each channel has its own column's last `fresh` values, unless it's masked, as a listed
// one is. With `drift` they all have the same levels. Without it, each has just its own baseline
// and variance.
pub spec fn are_clean(
  plan: Plan,
  is_listed: [Bool],
  rows: [u8],
  fresh: Int,
  channels: [Channel],
) -> Bool {
  fresh >= 0 and channels.size == plan.channels and every at, channel in channels {
    column = column_of(rows, plan.channels, at)
    channel.holds(plan, column.last_items(fresh))
      and channel.levels == channels[0].levels
      and (channel.is_masked or is_listed.get(at) == false)
      and (channel.is_masked
        or plan.drift
        or (not channel.is_live
          and noise_of(plan, is_listed, rows, at) is some(measured)
          and channel.baseline == measured.baseline
          and channel.variance == measured.variance))
  }
}

// The stretch is the last `fresh` of `rows`. It's only short at the end of a stream, where the rows
// before it help to measure the noise, and its channels are padded with zeros. The bytes `before`
// and `after` those rows only help to choose the mask.
pub fn clean(
  plan: Plan,
  listed: Listed,
  rows: [u8],
  fresh: Size,
  before: [u8],
  after: [u8],
) -> List<Channel> {
  require 1 <= fresh <= min(rows.size / plan.channels, plan.stretch_rows)
  claim are_clean(plan, listed.here, rows, fresh, result)

  columns = transposed(rows, plan.channels)
  around = Surroundings { before, rows, after, listed }
  if plan.drift { return clean_with_drift(plan, around, columns, fresh) }

  overall = noise.survey(columns)
  ordinary = band.ordinary(plan, listed.here, columns, overall)
  survey = overall.within(columns, ordinary)
  prove ordinary_in(plan, listed.here, rows) == some(ordinary)
  prove every at, column in columns {
    column == column_of(rows, plan.channels, at) and 1 <= column.size <= rows.size
  }

  prove every at in 0..plan.channels {
    noise_of(plan, listed.here, rows, at) == some(survey.noises[at])
  }

  mask = noise.choose_mask(
    plan,
    listed.here,
    survey,
    near => trail.leads_on(plan, around, survey.noises, near),
  )
  List.filled_by(plan.channels, channel => {
    if mask[channel] { return masked(plan) }
    above_baseline(plan, columns[channel].last_items(fresh), survey.noises[channel])
  })
}

fn clean_with_drift(
  plan: Plan,
  around: Surroundings,
  columns: [List<u8>],
  fresh: Size,
) -> List<Channel> {
  require fresh <= plan.stretch_rows
  claim result.size == plan.channels
  claim every at, channel in result {
    channel.holds(plan, columns[at].last_items(fresh))
      and channel.levels == result[0].levels
      and (channel.is_masked or around.listed.here.get(at) == false)
  }

  steadied = drift.measure(plan, around, columns)
  levels = steadied.levels.last_items(fresh)
  noted: ProofOnly<List<i32>> = proof_only(levels)
  List.filled_by(plan.channels, at => {
    (raw, measured) = (columns[at].last_items(fresh), steadied.survey.noises[at])
    if steadied.mask[at] { return Channel { ..masked(plan), levels: noted } }
    if steadied.is_live[at] { return above_level(plan, raw, measured, levels) }
    Channel { ..above_baseline(plan, raw, measured), levels: noted }
  })
}

// Returns each channel's values. It takes a few rows at a time, which then stay in the cache.
pub fn transposed(rows: [u8], channels: Size) -> List<List<u8>> {
  require channels > 0
  claim result.size == channels
  claim every channel, column in result { column == column_of(rows, channels, channel) }

  count = rows.size / channels
  var columns = List.filled(channels, List.filled(count, u8(0)))
  for block in 0..count.ceil_div(8) {
    first = 8 * block
    for channel, edit column in columns {
      invariant every at in 0..channels {
        is_filled(columns[at], rows, channels, at, if at < channel { first + 8 } else { first })
      }

      for row in first..min(first + 8, count) {
        invariant is_filled(column, rows, channels, channel, row)

        column[row] = rows[row * channels + channel]
      }
    }
  }

  columns
}

spec fn is_filled(column: [u8], rows: [u8], channels: Int, channel: Int, until: Int) -> Bool {
  channels > 0 and column.size == rows.size / channels and every row in 0..min(until, column.size) {
    column[row] == column_of(rows, channels, channel)[row]
  }
}

pub fn silence(plan: Plan) -> List<Channel> { List.filled(plan.channels, masked(plan)) }

fn masked(plan: Plan) -> Channel {
  claim result.is_masked and result.holds(plan, [])

  values = List.filled(plan.stretch_rows, i16(0))
  Channel { is_masked: true, values, variance: 0, rows: 0, baseline: proof_only(0) }
}

// A channel from which only its own baseline is taken.
pub fn above_baseline(plan: Plan, raw: [u8], measured: Noise) -> Channel {
  claim every row, value in raw { result.values[row] == scale * value - measured.baseline }
  claim if raw.size <= plan.stretch_rows { result.holds(plan, raw) }
  claim not result.is_masked
  claim result.baseline == measured.baseline and result.variance == measured.variance

  var values = raw.map(value => i16(scale * Int(value) - measured.baseline))
  values.grow_to(plan.stretch_rows, 0)
  Channel {
    is_masked: false,
    values,
    variance: measured.variance,
    rows: raw.size,
    baseline: proof_only(measured.baseline),
  }
}

// One from which the band's level is taken too.
simd fn above_level(plan: Plan, raw: [u8], measured: Noise, levels: [i32]) -> Channel {
  require levels.size == raw.size and raw.size <= plan.stretch_rows
  claim result.holds(plan, raw) and result.levels == levels

  var values = List.filled(plan.stretch_rows, i16(0))
  baseline = i32(measured.baseline)
  for row, value in raw {
    values[row] = i16(scale * i32(value) - baseline - levels[row])
  }

  Channel {
    is_masked: false,
    values,
    variance: measured.variance,
    rows: raw.size,
    baseline: proof_only(measured.baseline),
    levels: proof_only(levels),
    is_live: proof_only(true),
  }
}

pub fn masked_channels(channels: [Channel]) -> List<Int> {
  claim every at: Int {
    result.has(at) == (0 <= at < channels.size and channels[at].is_masked)
  }

  indexes_where(channels.size, at => channels[at].is_masked)
}
