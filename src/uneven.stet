// Finds the rows in which just a part of the band rises or dips. That may move the band's mean too
// little to be told from wandering, but wandering adds the same to every channel.
import ./cover { Cover }
import ./gauge { Gauge, put_at, row_totals, Voter }
import ./noise { scale }
import ./plan { Plan }
import ./series { Rows, RunningTotals }
import ./slices { even_parts }
import ./totals { Totals }
import ./trace { Trace }

// The band is compared in sections of about this many voters, or more.
const section_voters = 4
const max_sections = 16

// The sections are uneven if, over `max_width` rows, the squares of their deviations add up to this
// much more than their number. Less than that leaves no sweep a strength of over 4.5.
const least_unevenness = 81.0

// Each turn deals with the bursts in one part of the band, or finds that some rows hold a pulse.
const max_turns = 8

// Where a part of the band rises or dips, covers it with what the rest does.
pub fn even_out(edit cover: Cover, plan: Plan, gauge: Gauge) {
  span = trace.span_for(gauge)
  var passed_over = List<Rows>()
  for _ in 0..max_turns {
    sections = sections_of(gauge, cover.values())
    rows = most_uneven(plan, sections, passed_over) else break
    split = split_in(sections, rows).refined(cover.values(), rows)
    runs = split.bursts(plan, sections, span)
    if runs.any(run => run.overlaps(rows)) {
      cover.change(values => split.cover(edit values, gauge, runs))
    } else {
      passed_over.push(rows)
    }
  }
}

// Whether the sections differ in any rows, for a burst or for a pulse.
pub fn is_uneven(plan: Plan, gauge: Gauge, columns: [List<u8>]) -> Bool {
  most_uneven(plan, sections_of(gauge, columns), []) is not none
}

// Some voters, and the total of their heights in each row.
data Part { voters: List<Voter>, heights: RunningTotals }

fn Part.new(voters: [Voter], columns: [List<u8>]) -> Part {
  Part { voters, heights: RunningTotals(row_totals(columns, voters)) }
}

fn Part.mean(self, rows: Rows) -> F64 {
  F64(@heights.over(rows)) / F64(rows.count() * @voters.size)
}

// How much higher it is just inside a run than just outside, at the edges that are in the stretch.
fn Part.jump(self, run: Rows, span: Int) -> F64 {
  inside = min(span, run.count())
  before = Rows { first: max(run.first - span, 0), end: run.first }
  after = Rows { first: run.end, end: min(run.end + span, @heights.size()) }
  jumps = [(before, run.first), (after, run.end - inside)]
    .filter(((outer, _)) => outer.count() > 0)
    .map(((outer, first)) => @mean(Rows { first, end: first + inside }) - @mean(outer))
  jumps.sum() / F64(jumps.size)
}

// Of its mean in one row.
fn Part.variance(self) -> F64 {
  F64(@voters.sum(voter => voter.variance)) / F64(@voters.size * @voters.size)
}

fn sections_of(gauge: Gauge, columns: [List<u8>]) -> List<Part> {
  count = min(gauge.voters.size.ceil_div(section_voters), max_sections)
  even_parts(gauge.voters, count).map(voters => Part(voters, columns))
}

// The rows in which the sections differ most, if they differ enough.
fn most_uneven(plan: Plan, sections: [Part], passed_over: [Rows]) -> Rows? {
  weights = sections.map(section => 1.0 / section.variance())
  count = sections[0].heights.size()
  var worst: Rows? = none, most = F64(sections.size) + least_unevenness
  for first in 0..=count - plan.max_width by plan.max_width.ceil_div(4) {
    rows = Rows { first, end: first + plan.max_width }
    unevenness = squared_deviations(sections, weights, rows)
    if unevenness > most and not passed_over.any(other => other.overlaps(rows)) {
      worst = rows
      most = unevenness
    }
  }

  worst
}

// From their common mean.
fn squared_deviations(sections: [Part], weights: [F64], rows: Rows) -> F64 {
  var weight = 0.0, total = 0.0, squares = 0.0
  for at, section in sections {
    mean = section.mean(rows)
    weight += weights[at]
    total += weights[at] * mean
    squares += weights[at] * mean * mean
  }

  (squares - total * total / weight) * F64(rows.count())
}

// Two parts that make up the band.
data Split { first: Part, second: Part }

// Into the sections that are low in some rows, and those that are high.
fn split_in(sections: [Part], rows: Rows) -> Split {
  ordered = sections.sorted_by(section => section.mean(rows))
  (means, count) = (ordered.map(section => section.mean(rows)), sections.size)
  low = List.filled_by(count - 1, at => at + 1).max_by(at => {
    step = means[at..].sum() / F64(count - at) - means[..at].sum() / F64(at)
    step * step * F64(at * (count - at))
  }) else panic("one section is never uneven")

  Split { first: joined(ordered[..low]), second: joined(ordered[low..]) }
}

fn joined(parts: [Part]) -> Part {
  heights = List.filled_by(parts[0].heights.size(), row => parts.sum(part => part.heights.at(row)))
  Part {
    voters: parts.flat_map(part => part.voters).sorted_by(voter => voter.channel),
    heights: RunningTotals(heights),
  }
}

// A section can have voters of both parts. This moves those that are clearly in the wrong one.
fn Split.refined(self, columns: [List<u8>], rows: Rows) -> Split {
  in_first = Set.of(@first.voters.map(voter => voter.channel))
  var first = List<Voter>(), second = List<Voter>()
  for voter in (@first.voters + @second.voters).sorted_by(voter => voter.channel) {
    values = columns[voter.channel][rows.first..rows.end]
    mean = F64(scale * values.sum(value => Int(value))) / F64(values.size) - F64(voter.baseline)
    (to_first, to_second) = ((mean - @first.mean(rows)).abs(), (mean - @second.mean(rows)).abs())
    is_clear = (to_first - to_second).abs() > 4.0 * (F64(voter.variance) / F64(values.size)).sqrt()
    is_first = if is_clear { to_first < to_second } else { in_first.has(voter.channel) }
    if is_first { first.push(voter) } else { second.push(voter) }
  }

  if first.is_empty() or second.is_empty() { return self }
  Split { first: Part(first, columns), second: Part(second, columns) }
}

// How far the first part is above the second.
fn Split.gap(self, rows: Rows) -> F64 { @first.mean(rows) - @second.mean(rows) }

// The runs in which the gap isn't what it usually is, and not because of a pulse.
fn Split.bursts(self, plan: Plan, sections: [Part], span: Int) -> List<Rows> {
  gaps = List.filled_by(@first.heights.size(), row => {
    @gap(Rows { first: row, end: row + 1 }).round().to_int() else panic("it comes from bytes")
  })

  variance = (@first.variance() + @second.variance()).ceil().to_int() else panic("so does this")

  // Noise can cut a run in two.
  var runs = List<Rows>()
  for run in Totals(gaps, variance).disturbances(_ => 0).sorted_by(run => run.first) {
    if edit runs.last() is some(last) and run.first - last.end < span {
      last.end = run.end
    } else {
      runs.push(run)
    }
  }

  usual_gap = @gap_outside(runs)
  smaller = F64(min(@first.voters.size, @second.voters.size))
  runs.filter(run => {
    height = @gap(run) - usual_gap
    unevenness = height * height * F64(min(run.count(), plan.max_width)) / F64(variance)
    unevenness > 0.75 * least_unevenness
      and (@first.jump(run, span) - @second.jump(run, span)) / height > 0.5
      and not is_swept(sections, run, height.abs() * smaller * F64(run.count()))
  })
}

// The baselines are off by this much, since they were measured with those runs in.
fn Split.gap_outside(self, runs: [Rows]) -> F64 {
  all = @first.heights.all_rows()
  total = @gap(all) * F64(all.count()) - runs.sum(run => @gap(run) * F64(run.count()))
  total / F64(all.count() - runs.sum(run => run.count()))
}

// A pulse is in the higher sections before the middle of a run, and in the lower ones after it.
// This looks as far again on each side too, for a lean that's clear of the noise and a good share
// of `size`.
fn is_swept(sections: [Part], run: Rows, size: F64) -> Bool {
  count = sections[0].heights.size()
  half = run.count() / 2
  early = Rows { first: max(run.first - run.count(), 0), end: run.first + half }
  late = Rows { first: run.end - half, end: min(run.end + run.count(), count) }
  falls = sections.map(section => section.heights.over(early) - section.heights.over(late))
  variance = sections.sum(section => section.voters.sum(voter => voter.variance))
    * (early.count() + late.count())
  F64(totals.lean_of(falls)) > max(2.0 * F64(variance).sqrt(), size / 3.0)
}

// In each run, the part that moved takes the other's level.
fn Split.cover(self, edit columns: [List<u8>], gauge: Gauge, runs: [Rows]) {
  usual_gap = @gap_outside(runs)
  whole = Trace(gauge, columns)
  (of_first, of_second) = (smoothed(@first, columns), smoothed(@second, columns))
  for run in runs {
    does_first_move = if @gap(run) > usual_gap {
      is_rise(whole, run, high: @first, low: @second)
    } else {
      not is_rise(whole, run, high: @second, low: @first)
    }

    for row in run.first..run.end {
      if does_first_move {
        put_at(edit columns, @first.voters, row, of_second[row] + usual_gap)
      } else {
        put_at(edit columns, @second.voters, row, of_first[row] - usual_gap)
      }
    }
  }
}

// Whether the high part rose, or else the low one dipped. Where their jumps don't say, it's a dip
// unless the high part is an eighth or less, since a dip that's taken for a rise is a false
// burst.
fn is_rise(whole: Trace, run: Rows, high: Part, low: Part) -> Bool {
  (up, down) = (high.jump(run, whole.span), -low.jump(run, whole.span))
  is_clear = (up - down).abs() > whole.pace * F64(whole.span)
    and min(up.abs(), down.abs()) < (up + down) / 2.0
  if is_clear { up > down } else { 7 * high.voters.size <= low.voters.size }
}

// All that a part does in each row, without its noise.
fn smoothed(part: Part, columns: [List<u8>]) -> List<F64> {
  readings = Trace(Gauge { voters: part.voters }, columns)
  var levels = List.filled(readings.size(), 0.0)
  for run in readings.runs() { readings.smooth(run, edit levels[run.first..run.end]) }

  levels
}
