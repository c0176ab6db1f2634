// A number for each row, and which run of those rows stands out most from their noise.

// A run isn't extended across rows that would take this much from the square of its strength. Noise
// alone hardly ever does, so what lies beyond them is another burst.
const clear_gap = 20.0

pub data Rows { first: Int, end: Int }

pub fn Rows.count(self) -> Int { @end - @first }

pub fn Rows.overlaps(self, other: Rows) -> Bool { @first < other.end and other.first < @end }

// Item n of the result is the sum of the first n numbers.
pub fn running_totals(numbers: [Int]) -> List<Int> {
  claim result.size == numbers.size + 1
  claim every at, total in result { total == numbers[..at].sum() }

  var totals = List.filled(numbers.size + 1, 0), so_far = 0
  for at, number in numbers {
    so_far += number
    totals[at + 1] = so_far
  }

  totals
}

// A number for each row, kept so that any run of them is summed in one step.
pub type RunningTotals { pub readonly before: List<Int> }

pub fn RunningTotals.new(numbers: [Int]) -> RunningTotals {
  RunningTotals { before: running_totals(numbers) }
}

pub fn RunningTotals.size(self) -> Int { @before.size - 1 }

pub fn RunningTotals.all_rows(self) -> Rows { Rows { first: 0, end: @size() } }

pub fn RunningTotals.over(self, rows: Rows) -> Int { @before[rows.end] - @before[rows.first] }

pub fn RunningTotals.at(self, row: Int) -> Int { @before[row + 1] - @before[row] }

pub type Series { sums: RunningTotals, variances: RunningTotals }

pub fn Series.new(numbers: [Int], variances: [Int]) -> Series {
  require numbers.size == variances.size

  Series { sums: RunningTotals(numbers), variances: RunningTotals(variances) }
}

// How many standard deviations the rows' sum is above 0.
pub fn Series.strength(self, rows: Rows) -> F64 {
  variance = @variances.over(rows)
  if variance == 0 { return 0.0 }
  F64(@sums.over(rows)) / F64(variance).sqrt()
}

// The run of `count` rows that has the highest sum.
pub fn Series.highest(self, count: Int, within: Rows) -> Rows {
  require 1 <= count <= within.count()

  var best = within.first, best_sum = Int.min_value()
  for first in within.first..=within.end - count {
    sum = @sums.over(Rows { first, end: first + count })
    if sum > best_sum {
      best = first
      best_sum = sum
    }
  }

  Rows { first: best, end: best + count }
}

// Moves each edge of a run to where it's strongest, which for a steady burst is the burst's own.
pub fn Series.fitted(self, guess: Rows, max_count: Int) -> Rows {
  require guess.count() <= max_count
  claim result.count() <= max_count

  var best = guess
  loop {
    before = best
    for end in best.first + 1..=min(best.first + max_count, @sums.size()) {
      if not @try_rows(Rows { ..best, end }, edit best) { break }
    }

    for first in reverse max(best.end - max_count, 0)..best.end {
      if not @try_rows(Rows { ..best, first }, edit best) { break }
    }

    if best == before { return best }
  }
}

// Steps away from a row, and counts how many in turn are three deviations high, but falling.
pub fn Series.slope_rows(self, edge: Int, step: Int) -> Size {
  var count = 0, last = F64.infinity(), row = edge + step
  while 0 <= row < @sums.size() {
    strength = @strength(Rows { first: row, end: row + 1 })
    if not (3.0 < strength < last) { break }
    count += 1
    last = strength
    row += step
  }

  count
}

// Keeps the stronger of two runs, and says whether it's worth trying a longer one.
fn Series.try_rows(self, rows: Rows, edit best: Rows) -> Bool {
  claim best == rows or best == old best

  (strength, to_beat) = (@strength(rows), @strength(best))
  if strength > to_beat { best = rows }
  rows.count() <= best.count() or to_beat * to_beat - strength * strength.abs() < clear_gap
}

test "running totals give the sum of any run" (bytes: List<i8>, from: u8, count: u8) {
  numbers = bytes.map(byte => Int(byte))
  first = min(Int(from), numbers.size)
  rows = Rows { first, end: min(first + count, numbers.size) }
  totals = RunningTotals(numbers)
  expect totals.over(rows) == numbers[rows.first..rows.end].sum()
  expect List.filled_by(totals.size(), row => totals.at(row)) == numbers
}

fn series_of(numbers: [Int]) -> Series { Series(numbers, numbers.map(_ => 1)) }

test "a guess that overlaps a steady burst is fitted to it" {
  series = series_of([0, 0, 0, 9, 9, 9, 9, 9, 9, 0, 0, 0])
  (first, end) = each((4, 5), (1, 9), (3, 11), (0, 12), (8, 10))
  expect series.fitted(Rows { first, end }, 12) == Rows { first: 3, end: 9 }
}

test "a run crosses a gap that could be noise, but not a clear one" {
  guess = Rows { first: 0, end: 2 }
  expect series_of([2, 2, 0, 2, 2]).fitted(guess, 5).end == 5
  expect series_of([9, 9, 0, 9, 9]).fitted(guess, 5).end == 2
}
