// What a client asks to search for, and the geometry that follows from it.
import json { Json }

// A search keeps its recent rows in memory, and this limits how many values that is.
const max_cells = 1 << 26

// A channel's share of a delay is a fixed-point number, in which this is the whole delay.
const whole_share = 1 << 32

pub type ChannelCount = Int where 2 <= it <= 8192
pub type Delay = Int where 0 <= it <= 65_535
pub type Width = Int where 1 <= it <= 256
pub type BurstWidth = Int where 1 <= it <= 1024  // interference can be wider than a pulse
pub type StretchRows = Int where 256 <= it <= 4096
type Share = Int where 0 <= it <= whole_share
type Megahertz = F64 where 1.0 <= it <= 1_000_000.0, "must be 1 to 1000000"
pub type Threshold = F64 where 5.0 <= it <= 1_000_000.0, "must be 5 to 1000000"
type NoisyFactor = F64 where 1.5 <= it <= 1_000_000.0, "must be 1.5 to 1000000"
pub type Delays = List<Delay> where 1 <= it.size <= 4096, "must have 1 to 4096 items"

// The settings of a `search` command.
pub data Request is Json {
  channels: ChannelCount,
  top_mhz: Megahertz,
  bottom_mhz: Megahertz,
  delays: Delays,
  mask: List<Int> = [],
  max_width: Width = 64,
  threshold: Threshold = 7.0,
  noisy_factor: NoisyFactor = 3.0,
  drift: Bool = false,
}

pub table Refusal | reason: Str {
  narrow_band     | "top_mhz must be at least 0.001 above bottom_mhz"
  no_such_channel | "mask names a channel that doesn't exist"
  odd_width       | "max_width must be a power of two"
  too_large       | "too large: use fewer channels, shorter delays or a smaller max_width"
}

pub type Plan {
  pub readonly channels: ChannelCount,
  pub readonly delays: List<Delay>,  // rising from 0, with no repeats
  pub readonly longest_delay: Delay,
  pub readonly is_listed: List<Bool>,  // for each channel, whether the settings mask it
  pub readonly max_width: Width,
  pub readonly threshold: Threshold,
  pub readonly noisy_factor: F64,
  pub readonly drift: Bool,  // whether to take out the wandering of the whole band's level

  // Rows are measured and searched this many at a time, whatever blocks they came in.
  pub readonly stretch_rows: StretchRows,
  shares: List<Share>,
}
  claim 16 * @max_width <= @stretch_rows
  claim @shares.size == @channels and @is_listed.size == @channels
  claim @delays.has(0) and @delays.all(delay => delay <= @longest_delay)

pub fn Plan.new(request: Request) -> Plan fails Refusal {
  // The trials are those that were asked for, and the one with no delay.
  claim if succeeds {
    every delay: Delay {
      result.delays.has(delay) == (delay == 0 or request.delays.has(delay))
    }
  }

  claim if succeeds {
    every channel in request.mask { result.is_listed[channel] }
  }

  // No other channel is listed, and the search has the limits that were asked for.
  claim if succeeds {
    every channel, is_listed in result.is_listed { is_listed == request.mask.has(channel) }
  }

  claim if succeeds {
    result.channels == request.channels
      and result.max_width == request.max_width
      and result.threshold == request.threshold
      and result.drift == request.drift
  }

  Request { channels, top_mhz, bottom_mhz, mask, max_width, threshold, noisy_factor, .. } = request
  if top_mhz < bottom_mhz + 0.001 { fail Refusal.narrow_band }
  is_listed = listing(channels, mask)
  if (max_width & (max_width - 1)) != 0 { fail Refusal.odd_width }

  // Interference is recognized by the trial with no delay, so that one is always searched.
  var delays: List<Delay> = copy request.delays
  delays.push(0)
  delays.sort()
  delays.dedup()
  longest_delay = delays[delays.size - 1]

  // The widest pulse fills a 16th of a stretch at most, so it can't be mistaken for noise.
  stretch_rows = max(256, 16 * max_width)
  if channels * (longest_delay + 3 * stretch_rows) > max_cells { fail Refusal.too_large }

  Plan {
    channels,
    delays,
    longest_delay,
    is_listed,
    max_width,
    threshold,
    noisy_factor,
    drift: request.drift,
    stretch_rows,
    shares: List.filled_by(channels, channel => share_of_delay(request, channel)),
  }
}

// Says for each channel whether a client's list has it.
pub fn listing(channels: ChannelCount, mask: [Int]) -> List<Bool> fails Refusal {
  claim succeeds == mask.all(channel => 0 <= channel < channels)
  claim if succeeds {
    result.size == channels
      and every channel, is_listed in result { is_listed == mask.has(channel) }
  }

  if mask.any(channel => not (0 <= channel < channels)) { fail Refusal.no_such_channel }
  listed = Set.of(mask)
  List.filled_by(channels, channel => listed.has(channel))
}

// Gas delays a pulse in proportion to the inverse square of its frequency.
fn Request.lateness(self, mhz: F64) -> F64 { 1.0 / (mhz * mhz) - 1.0 / (@top_mhz * @top_mhz) }

fn share_of_delay(request: Request, channel: Int) -> Share {
  steps_up = F64(request.channels - 1 - channel) / F64(request.channels - 1)
  mhz = request.bottom_mhz + (request.top_mhz - request.bottom_mhz) * steps_up
  share = request.lateness(mhz) / request.lateness(request.bottom_mhz)

  // This rounds up so that a shift of exactly half a row does too. The clamp is for the top
  // channel, whose share can come out a hair below 0.
  (share * F64(whole_share)).ceil().to_int_clamped(0, whole_share)
}

// How many rows later than the top channel a pulse with this delay reaches `channel`.
pub fn Plan.shift(self, delay: Delay, channel: Int) -> Delay {
  require 0 <= channel < @channels
  claim never panics
  claim result <= delay

  (delay * @shares[channel] + whole_share / 2) / whole_share
}

// Interference is measured whole if it's no wider than this.
pub fn Plan.max_interference_width(self) -> Int { 4 * @max_width }

// A pulse's edges spill this many rows past each side of the width that fits it best.
pub fn fringe(width: BurstWidth) -> Int { width + 1 }

// Once this many more rows have come, no later sweep can touch one that began at a given row.
pub fn Plan.settling_rows(self) -> Int { @longest_delay + 2 * (@max_width + fringe(@max_width)) }
