// A gauge's readings, and where they jump by more than noise and wandering can explain.
import ./gauge { Gauge }
import ./series { Rows, RunningTotals }

// A jump is this many standard deviations high, so a steady band has hardly any.
const least_deviations = 5.0

// It's also this many beyond the fastest wandering. That lets a few false ones through.
const least_beyond_wandering = 2.5

pub type Trace {
  readings: RunningTotals,
  noise: F64,               // of one reading
  pub readonly pace: F64,   // the most that the level wanders in a row
  pub readonly span: Size,  // the level is averaged over this many rows on each side
}

pub fn Trace.new(gauge: Gauge, columns: [List<u8>]) -> Trace {
  noise = gauge.channel_noise() / F64(gauge.voters.size).sqrt()
  pace = gauge.channel_noise() / 100.0
  span = span_for(gauge)
  readings = RunningTotals(gauge.readings(columns).map(reading => Int(reading)))
  Trace { readings, noise, pace, span }
}

// A longer span takes less from a pulse. With this one, what's left of the sharpest turn that
// wandering can make has a strength of 1.6.
pub fn span_for(gauge: Gauge) -> Size {
  (500.0 / F64(gauge.voters.size).sqrt()).pow(2.0 / 3.0).round().to_int() else panic("it's 3 to 63")
}

pub fn Trace.size(self) -> Int { @readings.size() }

// Wandering and noise seldom put the means of two neighboring runs as far apart as this.
pub fn Trace.doubt(self, before: Rows, after: Rows) -> F64 {
  (first, second) = (F64(before.count()), F64(after.count()))
  @pace * (first + second) / 2.0 + 4.0 * @noise * (1.0 / first + 1.0 / second).sqrt()
}

pub fn Trace.mean(self, rows: Rows) -> F64 { F64(@readings.over(rows)) / F64(rows.count()) }

// A run's running totals, which stand still for a span beyond each of its ends. They're whole
// numbers, and exact.
fn Trace.padded_totals(self, run: Rows) -> List<F64> {
  var totals = List.filled(run.count() + 2 * @span + 1, F64(@readings.before[run.end]))
  totals[..@span].fill(F64(@readings.before[run.first]))
  before = @readings.before[run.first..run.end]
  for at, edit total in totals[@span..][..before.size] { total = F64(before[at]) }

  totals
}

// The level in each row of a run that has no jumps.
pub fn Trace.smooth(self, run: Rows, edit levels: [F64]) {
  require levels.size == run.count()

  totals = @padded_totals(run)
  for at, edit level in levels {
    count = min(at, @span) + 1 + min(run.count() - 1 - at, @span)
    level = (totals[at + 2 * @span + 1] - totals[at]) / F64(count)
  }
}

// Cuts the rows at each jump, and returns the runs between those, in order.
pub fn Trace.runs(self) -> List<Rows> {
  var runs = List<Rows>(), uncut: List<Rows> = [@readings.all_rows()]
  while uncut.pop() is some(run) {
    if @clearest_jump(run) is some(row) {
      uncut.extend([Rows { ..run, first: row }, Rows { ..run, end: row }])
    } else if runs.last() is some(last) and not @are_apart(last, run) {
      // A brief burst can draw the first cut to a row beside its edge.
      runs[runs.size - 1].end = run.end
    } else {
      runs.push(run)
    }
  }

  runs
}

// The rows on which the jump between two runs is measured.
pub fn Trace.sides(self, earlier: Rows, later: Rows) -> (Rows, Rows) {
  before = Rows { ..earlier, first: max(earlier.end - @span, earlier.first) }
  (before, Rows { ..later, end: min(later.first + @span, later.end) })
}

fn Trace.are_apart(self, earlier: Rows, later: Rows) -> Bool {
  (before, after) = @sides(earlier, later)
  (@mean(after) - @mean(before)).abs() > 0.7 * @doubt(before, after)
}

// This compares a span of rows on one side with as many on the other, and also with fewer, since a
// burst can be brief.
fn Trace.clearest_jump(self, run: Rows) -> Int? {
  totals = @padded_totals(run)
  var scores = List.filled(run.count(), 0.0)
  @score_jumps(edit scores, totals, @span, @span)
  for third in 0..3 {
    count = F64(@span).pow(F64(third) / 3.0).round().to_int() else panic("it's within the span")
    @score_jumps(edit scores, totals, @span, count)
    @score_jumps(edit scores, totals, count, @span)
  }

  least = (least_deviations * @noise).powi(2)
  if not scores.any(score => score > least) { return none }
  run.first + try scores.find_max_by(score => score)
}

// A row's score is the square of the noise in which a jump there would be one deviation high.
simd fn Trace.score_jumps(
  self,
  edit scores: [F64],
  totals: [F64],
  rows_before: Size,
  rows_after: Size,
) {
  require scores.size <= 1 << 16

  size = scores.size
  earlier = totals[@span - rows_before..][..size]
  here = totals[@span..][..size]
  later = totals[@span + rows_after..][..size]
  (pace, least) = (@pace, (least_beyond_wandering * @noise).powi(2))
  (most_before, most_after) = (i32(rows_before), i32(rows_after))
  for at in 1..size {
    (before, after) = (F64(min(i32(at), most_before)), F64(min(i32(size - at), most_after)))
    weight = before * after * (before + after)
    contrast = ((later[at] - here[at]) * before - (here[at] - earlier[at]) * after).abs()
    beyond = contrast - pace * weight / 2.0
    score = if beyond * beyond.abs() > least * weight { contrast * contrast / weight } else { 0.0 }
    scores[at] = if score > scores[at] { score } else { scores[at] }
  }
}
