// Keeps bright pulses out of the level. One would add to it, and a fainter one in the same rows
// would lose that much. So its values take the mean of the rest of their row.
import ./cover { Cover }
import ./gauge { Gauge, mean_in, put_at, Voter }
import ./marks { Marks }
import ./plan { Plan }

// Covers the `bright` values. Those that are `swept` have been covered already.
pub fn bright_pulses(edit cover: Cover, plan: Plan, gauge: Gauge, bright: Marks, swept: Marks) {
  voters = gauge.voters
  if voters.all(voter => bright.flags_in(voter.channel) == swept.flags_in(voter.channel)) { return }

  columns = cover.values()
  lighting = Lighting { plan, columns, voters, deviation: gauge.channel_noise(), bright, swept }
  var dimmed = copy columns
  for row in 0..columns[0].size {
    rest = lighting.height_beside_pulse(row) else continue

    // This takes the swept values too, since they may have been covered from these.
    put_at(edit dimmed, voters.filter(voter => bright.has(voter.channel, row)), row, rest)
  }

  if dimmed != columns { cover.set(dimmed) }
}

// Which of the voters' values are lit.
data Lighting {
  plan: read Plan,
  columns: [List<u8>],
  voters: [Voter],
  deviation: F64,  // of an average voter
  bright: read Marks,
  swept: read Marks,
}

// How high the rest of a row is, if it has bright values that are a pulse's and aren't covered yet.
fn Lighting.height_beside_pulse(self, row: Int) -> F64? {
  lit = @voters.filter(
    voter => @bright.has(voter.channel, row) and not @swept.has(voter.channel, row)
  )
  if lit.is_empty() { return none }
  unlit = @voters.filter(voter => not @bright.has(voter.channel, row))
  if lit.size >= 2 * unlit.size { return none }

  // In a rise of the whole band, they're hardly higher than the rest. And if they only looked
  // bright because the level followed the rest down, they're no higher than in nearby rows.
  rest = mean_in(@columns, unlit, row)
  nearby = [-1, 1].filter_map(step => @height_nearby(lit, row, step)).min() else rest
  if mean_in(@columns, lit, row) > max(rest, nearby) + @deviation { rest } else { none }
}

// How high some voters are `max_width` rows before a row or after it, if the stretch goes that far.
// A pulsar's other turns may be there, so this goes on past any that are bright.
fn Lighting.height_nearby(self, lit: [Voter], row: Int, step: Int) -> F64? {
  var other = row + step * @plan.max_width
  while @bright.has(lit[lit.size / 2].channel, other) { other += step }
  if not (0 <= other < @columns[0].size) { return none }
  mean_in(@columns, lit.filter(voter => not @bright.has(voter.channel, other)), other)
}
