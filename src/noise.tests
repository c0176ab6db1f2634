test "the baseline and the variance are those of the values" {
  noise = measure([9, 11, 9, 11, 10, 10, 10, 10])
  expect noise.baseline == 10 * scale and noise.variance == scale * scale / 2
}

test "a bright pulse isn't counted as noise" {
  noise = measure([u8(9), 11].repeat(15) + [250, 250])
  expect noise.baseline == 10 * scale and noise.variance == scale * scale
  expect noise.burst_variance > 3000 * scale * scale
}

test "any values have a baseline among them, and some noise" (first: u8, rest: List<u8>) {
  values = (rest + [first]).sorted()
  noise = measure(values)
  expect scale * Int(values[0]) <= noise.baseline <= scale * Int(values[values.size - 1])
  expect noise.variance > 0
}
