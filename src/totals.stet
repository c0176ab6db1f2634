// A total for each row of a stretch, and the runs of rows in which that's above or below the usual.
import ./series { Rows, running_totals, RunningTotals, Series }

// A stretch is disturbed if the total of some run of rows is this many standard deviations off. A
// fainter run changes no pulse's strength by more than about 0.7.
const first_deviations = 5.0

// Several can add up, so once there's one, it takes just this many to find another.
const further_deviations = 4.5

// This many is clear of the noise in a run that has already been found.
const clear_deviations = 4.0

pub type Totals {
  sums: RunningTotals,
  variance: Int,  // of one row's total, in plain noise
}

pub fn Totals.new(totals: [Int], variance: Int) -> Totals {
  Totals { sums: RunningTotals(totals), variance }
}

// A sweep is in the higher channels early in a run, and in the lower ones late. Given how much more
// each part of the band has in the first half than in the second, this is twice the most that the
// parts above any one have, or lack. A burst that fades in the whole band has no lean.
pub fn lean_of(falls: [Int]) -> Int {
  (above, size) = (running_totals(falls), falls.size)
  2
    * (List.filled_by(size, at => above[at] - above[size] * at / size).max_by(lean => lean.abs())
      else 0)
}

// Rows in which the totals don't change. Its lean is how much of them moves down the band.
data Steady { rows: Rows, level: F64, lean: Int }

// The runs that are off the usual level, but not for a pulse's sweep. They never fill more than
// nine sixteenths of the rows.
pub fn Totals.disturbances(self, lean_in: fn(Rows) -> Int) -> List<Rows> {
  runs = @steady_runs()
  if runs.size == 1 { return [] }
  steady = runs.map(rows => Steady { rows, level: @mean([rows]), lean: lean_in(rows) })
  usual = @usual_level(steady)
  by_distance = steady.sorted_by(run => {
    if @is_sweep(run, usual) { 0.0 } else { (run.level - usual).abs() }
  })

  // This keeps a little under half, since the gap between two faint bursts can be missed.
  kept = first_to_fill(by_distance, (7 * count_in(runs)).ceil_div(16))
  by_distance[kept.size..]
    .filter(run => run.rise(usual).abs() > clear_deviations * @noise_in(run.rows))
    .filter(run => not @is_sweep(run, usual))
    .map(run => run.rows)
}

// The median level. The mean is no guide, since it's as far from the calm rows as from bursts that
// nearly fill half.
fn Totals.usual_level(self, runs: [Steady]) -> F64 {
  floors = runs.map(run => Steady { ..run, level: @floor_of(run) }).sorted_by(run => run.level)
  lower_half = first_to_fill(floors, (@sums.size() + 1) / 2)
  median = lower_half[lower_half.size - 1]

  // A pulse's floor is only a rough guess. So this takes the nearest level that has no pulse,
  // unless the run's own is nearer.
  runs
      .filter(run => @floor_of(run) == run.level or run.rows == median.rows)
      .min_by(run => (run.level - median.level).abs())?.level
    else panic("the median is one of the runs")
}

// About what a run's level would be without any pulse in it. If a faint burst shares the run, it
// can lean either way.
fn Totals.floor_of(self, run: Steady) -> F64 {
  lean = F64(run.lean.abs())

  // Noise leans this much in about one run of twelve, which hardly moves the median.
  if lean < 2.5 * @noise_in(run.rows) { return run.level }
  run.level - 1.25 * lean / F64(run.rows.count())
}

// A sweep's lean is nearly all of its rise. A burst's is just noise.
fn Totals.is_sweep(self, run: Steady, usual: F64) -> Bool {
  0.0 < run.rise(usual) < 4.0 * (F64(run.lean) - @noise_in(run.rows))
}

fn Steady.rise(self, level: F64) -> F64 { (@level - level) * F64(@rows.count()) }

// The standard deviation of some rows' sum.
fn Totals.noise_in(self, rows: Rows) -> F64 { F64(@variance * rows.count()).sqrt() }

// As few of the first runs as have this many rows.
fn first_to_fill(runs: [Steady], rows: Int) -> [Steady] {
  filled = running_totals(runs.map(run => run.rows.count()))
  runs[..filled.partition_point(count => count < rows)]
}

fn Totals.mean(self, runs: [Rows]) -> F64 {
  F64(runs.sum(run => @sums.over(run))) / F64(count_in(runs))
}

fn count_in(runs: [Rows]) -> Int { runs.sum(run => run.count()) }

// How many standard deviations the mean of some rows is above that of some others.
fn Totals.deviations(self, runs: [Rows], others: [Rows]) -> F64 {
  variance = F64(@variance) / F64(count_in(runs)) + F64(@variance) / F64(count_in(others))
  (@mean(runs) - @mean(others)) / variance.sqrt()
}

// Divides the rows into runs, no part of which stands out from the rest of it.
fn Totals.steady_runs(self) -> List<Rows> {
  var steady = List<Rows>(), uncut: List<Rows> = [@sums.all_rows()]
  while uncut.pop() is some(run) {
    is_first = steady.is_empty() and uncut.is_empty()
    if @odd_part(run, if is_first { first_deviations } else { further_deviations }) is some(part) {
      uncut.push(part)
      uncut.extend(beside(part, run))
    } else {
      steady.push(run)
    }
  }

  steady
}

fn beside(part: Rows, whole: Rows) -> List<Rows> {
  [Rows { ..whole, end: part.first }, Rows { ..whole, first: part.end }].filter(
    side => side.count() > 0
  )
}

// The part of a run that's furthest above or below the rest, if it's far enough.
fn Totals.odd_part(self, run: Rows, least_deviations: F64) -> Rows? {
  if @is_plain(run, least_deviations) { return none }
  mean = @sums.over(run) / run.count()
  rises = List.filled_by(run.count(), at => @sums.at(run.first + at) - mean)
  variances = List.filled(rises.size, @variance)
  var worst: Rows? = none, worst_deviations = least_deviations
  for series in [Series(rises, variances), Series(rises.map(rise => -rise), variances)] {
    Rows { first, end } = try strongest(series, rises.size)
    part = Rows { first: run.first + first, end: run.first + end }
    deviations = @deviations([part], beside(part, run)).abs()
    if deviations > worst_deviations {
      worst = part
      worst_deviations = deviations
    }
  }

  worst
}

// A quick test, for plain noise. A part that stands out would have four fifths of that at some
// power of two.
simd fn Totals.is_plain(self, run: Rows, least_deviations: F64) -> Bool {
  before = @sums.before[run.first..run.end + 1].map(total => F64(total))
  mean = @mean([run])
  var count = 1
  while count <= run.count() / 2 {
    share = F64(count) / F64(run.count())
    most = 0.8 * least_deviations * (F64(@variance * count) * (1.0 - share)).sqrt()
    (later, usual) = (before[count..], mean * F64(count))
    var beyond = 0
    for at, total in before[..later.size] {
      beyond +%= Int((later[at] - total - usual).abs() > most)
    }

    if beyond > 0 { return false }
    count *= 2
  }

  true
}

// The strongest run that has at most half of the rows.
fn strongest(series: Series, rows: Int) -> Rows? {
  var guesses = List<Rows>(), count = 1
  while count <= rows / 2 {
    guesses.push(series.highest(count, Rows { first: 0, end: rows }))
    count *= 2
  }

  series.fitted(try guesses.max_by(guess => series.strength(guess)), rows / 2)
}

// The noise of each total is 1, and a sweep leans by 5 in each row.
fn disturbed_in(runs: [(Int, Int)], sweep: Rows? = none) -> List<(Int, Int)> {
  totals = Totals(runs.flat_map(((count, total)) => List.filled(count, total)), variance: 1)
  totals
    .disturbances(rows => if rows == sweep { 5 * rows.count() } else { 0 })
    .map(rows => (rows.first, rows.end))
    .sorted()
}

test "the level that most rows have is the usual one, though the others make a longer run" {
  expect disturbed_in([(20, 0), (40, 9), (5, 0), (8, 9), (27, 0)]) == [(20, 60), (65, 73)]
  expect disturbed_in([(26, 9), (48, 0), (26, 9)]) == [(26, 74)]
}

test "a sweep is no disturbance, and its rows count toward the level that it rises from" {
  expect disturbed_in([(40, 0), (12, 5), (48, 9)], Rows { first: 40, end: 52 }) == [(52, 100)]
}

test "a burst isn't the usual level, even if all the other runs lean" {
  totals = Totals(List.filled(50, 0) + List.filled(10, 90) + List.filled(40, 0), variance: 1)
  expect totals.disturbances(rows => if rows.count() > 10 { 20 } else { 0 })
    == [Rows { first: 50, end: 60 }]
}

test "totals that never change have no disturbance" {
  expect disturbed_in([(each(1, 2, 100), 7)]) == []
}
