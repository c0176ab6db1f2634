fn request(channels: ChannelCount, delays: Delays) -> Request {
  Request { channels, top_mhz: 1500.0, bottom_mhz: 1000.0, delays }
}

test "the trials are sorted, and include no delay" {
  plan = Plan(request(8, [30, 10, 30, 20]))
  expect plan.delays == [0, 10, 20, 30]
  expect plan.longest_delay == 30
}

test "shifts follow the inverse square of the frequency" {
  // At 1400 MHz, 1000 * (1/1400² - 1/1500²) / (1/1000² - 1/1500²) is 118.4.
  plan = Plan(request(6, [1000]))
  expect List.filled_by(6, channel => plan.shift(1000, channel)) == [0, 118, 265, 450, 688, 1000]
}

test "a shift of exactly half a row is rounded up" {
  // Channel 9 is at 1200 MHz, where the share is 0.45.
  expect Plan(request(16, [10])).shift(10, 9) == 5
}

test "in any band, a sweep runs down from no shift to the whole delay" (
  delay: Delay,
  channels: u8,
  bottom_khz: u32,
  span_khz: u16,
) {
  bottom_mhz = 1.0 + F64(bottom_khz % 999_000_000) / 1000.0
  top_mhz = bottom_mhz + 0.001 + F64(span_khz) / 1000.0
  plan = Plan(Request { channels: 2 + Int(channels), top_mhz, bottom_mhz, delays: [delay] })
  shifts = List.filled_by(plan.channels, channel => plan.shift(delay, channel))
  expect shifts.first() == 0 and shifts.last() == delay and shifts.is_sorted()
}

test "settings that make no sense are refused" {
  good = request(8, [10])
  expect Plan(Request { ..good, top_mhz: each(1000.0, 900.0) }) fails :narrow_band
  expect Plan(Request { ..good, mask: [each(-1, 8)] }) fails :no_such_channel
  expect Plan(Request { ..good, max_width: 48 }) fails :odd_width
}

test "the largest search is accepted, and one more row of delay isn't" {
  expect Plan(request(4096, [13_312])).stretch_rows == 1024
  expect Plan(request(4096, [13_313])) fails :too_large
}
