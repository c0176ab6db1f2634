// A lemma that only history.stet's own proofs use.
part of history

proof fn variances_move_on(
  variances: [Variance],
  plan: Plan,
  earlier: [Stretch],
  next: Stretch,
  channel: Int,
  first_row: Int,
) {
  require variances.size >= 1
    and 0 <= channel < next.size
    and next[channel].rows <= plan.stretch_rows
  require first_row + variances.size * plan.stretch_rows == earlier.size * plan.stretch_rows
  require has_variances(variances, plan, earlier, channel, first_row)
  claim has_variances(
    variances[1..] + [Variance.of(next[channel])],
    plan,
    earlier + [next],
    channel,
    first_row + plan.stretch_rows,
  )

  spec rows = plan.stretch_rows
  spec moved = variances[1..] + [Variance.of(next[channel])]
  prove every at in 0..moved.size * rows {
    moved.get(at / rows) is some(variance)
      and variance_at(plan, earlier + [next], channel, first_row + rows + at)
        == if at % rows < variance.rows { variance.of_value } else { 0 }
  } by {
    signal.grows_at_the_end(plan, earlier, next, channel, first_row + rows + at)
    prove (at + rows) / rows == at / rows + 1 and (at + rows) % rows == at % rows
  }
}
