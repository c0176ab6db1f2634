import /test/sky { Sky }
import ./feed
import ./slices { indexes, indexes_where }
import ./stretch

// The bright rows of each channel. The noise is measured without whatever was added.
fn bright_rows(quiet: Sky, observed: Sky) -> List<List<Int>> {
  noises = noise.survey(stretch.transposed(quiet.cells, quiet.channels)).noises
  columns = stretch.transposed(observed.cells, quiet.channels)
  live = indexes(quiet.channels)
  bright = find(feed.plan_for(quiet.channels, [40, 80, 120]), columns, noises, live)
  live.map(channel => indexes_where(quiet.rows(), row => bright.has(channel, row)))
}

test "plain noise has no bright values" {
  quiet = sky.noisy(each(2, 16, 160), 256, each(0..8))
  expect bright_rows(quiet, quiet).all(rows => rows.is_empty())
}

test "a pulse of twice the noise is bright, however narrow, and little else is" {
  (quiet, width) = (sky.noisy(160, 256, 1), each(1, 2, 4, 16))
  var observed = copy quiet
  observed.add_pulse(time: 50, delay: 80, width, height: 8)
  for channel, rows in bright_rows(quiet, observed) {
    first = quiet.arrival(50, 80, channel)
    expect rows.count(row => first <= row < first + width) == width
    expect rows.all(row => first - 16 < row < first + width + 16)
  }
}

test "the noise beside a glaring pulse isn't bright, even where it's high" {
  quiet = sky.noisy(16, 256, 1)
  var observed = copy quiet
  observed.add_pulse(time: 50, delay: 80, width: 4, height: 60)
  observed.cells[54 * 16] = 118
  expect bright_rows(quiet, observed)[0] == [50, 51, 52, 53]
}
