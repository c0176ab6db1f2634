import ./feed

// Summing each trial from one end of the history to the other would take minutes.
test "shadows that are far apart are summed again without the rows between them" {
  plan = feed.plan_for(1024, feed.trials(4000) + [60_000])
  history = History(plan)
  shadows = plan.delays[..4000].flat_map(delay => [-60_000, -5000].map(time => {
    Detection { time, delay, width: 1, sum: 100, variance: 1 }
  }))

  expect regroup(plan, history, [], shadows).candidates == []
}
