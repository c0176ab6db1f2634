// A gauge's readings, and where they jump by more than noise and wandering can explain.
import ./gauge { Gauge }
import ./series { Rows, running_totals }

// A jump is this many standard deviations high, so a steady band has hardly any.
const least_deviations = 5.0

// It's also this many beyond the fastest wandering. That lets a few false ones through.
const least_beyond_wandering = 2.5

pub type Trace {
  total_before: List<Int>,
  noise: F64,               // of one reading
  pub readonly pace: F64,   // the most that the level wanders in a row
  pub readonly span: Size,  // the level is averaged over this many rows on each side
}

pub fn Trace.new(band: Gauge, rows: [u8]) -> Trace {
  noise = band.channel_noise() / F64(band.voters.size).sqrt()
  pace = band.channel_noise() / 100.0

  // A longer span takes less from a pulse. With this one, what's left of the sharpest turn that
  // wandering can make has a strength of 1.6.
  span = (5.0 * noise / pace).pow(2.0 / 3.0).round().to_int() else panic("it's 3 to 63")
  Trace { total_before: running_totals(band.readings(rows)), noise, pace, span }
}

pub fn Trace.size(self) -> Int { @total_before.size - 1 }

// Wandering and noise seldom put the means of two neighboring runs as far apart as this.
pub fn Trace.doubt(self, before: Rows, after: Rows) -> F64 {
  (first, second) = (F64(before.count()), F64(after.count()))
  @pace * (first + second) / 2.0 + 4.0 * @noise * (1.0 / first + 1.0 / second).sqrt()
}

pub fn Trace.mean(self, rows: Rows) -> F64 {
  F64(@total_before[rows.end] - @total_before[rows.first]) / F64(rows.count())
}

// The level in each row of a run that has no jumps.
pub fn Trace.smoothed(self, run: Rows) -> List<F64> {
  List.filled_by(run.count(), at => {
    row = run.first + at
    @mean(Rows { first: max(row - @span, run.first), end: min(row + @span + 1, run.end) })
  })
}

// Cuts the rows at each jump, and returns the runs between those, in order.
pub fn Trace.runs(self) -> List<Rows> {
  var runs = List<Rows>(), uncut: List<Rows> = [Rows { first: 0, end: @size() }]
  while uncut.pop() is some(run) {
    if @clearest_jump(run) is some(row) {
      uncut.extend([Rows { ..run, first: row }, Rows { ..run, end: row }])
    } else {
      runs.push(run)
    }
  }

  runs
}

data Clearest { row: Int? = none, variance: F64 }

// This compares a span of rows on one side with as many on the other, and also with fewer, since a
// burst can be brief.
fn Trace.clearest_jump(self, run: Rows) -> Int? {
  var best = Clearest { variance: (least_deviations * @noise).powi(2) }
  @try_jumps(run, @span, @span, edit best)
  var count = 1
  while 2 * count <= @span {
    @try_jumps(run, @span, count, edit best)
    @try_jumps(run, count, @span, edit best)
    count *= 2
  }

  best.row
}

fn Trace.try_jumps(self, run: Rows, rows_before: Size, rows_after: Size, edit best: Clearest) {
  totals = @total_before[run.first..run.end + 1]
  for at in 1..totals.size - 1 {
    (first, end) = (max(at - rows_before, 0), min(at + rows_after, totals.size - 1))
    (before, after) = (at - first, end - at)

    // Nearly every row fails the first test, which is put so that it needs no division.
    contrast = F64((totals[end] - totals[at]) * before - (totals[at] - totals[first]) * after)
    weight = F64(before * after * (before + after))
    if contrast * contrast <= best.variance * weight { continue }

    wandering = @pace * weight / 2.0
    if contrast.abs() > wandering + least_beyond_wandering * @noise * weight.sqrt() {
      best = Clearest { row: run.first + at, variance: contrast * contrast / weight }
    }
  }
}
