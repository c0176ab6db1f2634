// Measures a stretch's noise without its level. Noise is measured on bytes, so it's the level's
// whole units that are taken out for that. The fractions that are left in are then allowed for.
import ./band { Known }
import ./level { Course }
import ./marks { Marks }
import ./noise { least_variance, scale, Survey }
import ./plan { Plan }

// A stretch whose live channels have lost the level's whole units.
pub type Lowered {
  pub readonly columns: List<List<u8>>,
  is_live: List<Bool>,
  levels: List<Int>,   // for each row, scaled
  left_in: List<Int>,  // how much of that is still in each value
  calm: List<Bool>,    // false in a sudden burst or dip
}

pub fn Lowered.new(columns: [List<u8>], is_live: [Bool], course: Course) -> Lowered {
  levels = course.levels()
  middle = levels.sum() / levels.size
  units = levels.map(height => i16((height - middle + scale / 2).floor_div(scale)))
  var left_in = copy levels
  for row, unit in units { left_in[row] -= scale * Int(unit) }

  Lowered {
    columns: List.filled_by(columns.size, channel => {
      if is_live[channel] { less_units(columns[channel], units) } else { copy columns[channel] }
    }),
    is_live,
    levels,
    left_in,
    calm: course.calm_rows(),
  }
}

// What a channel would have held in a steady band, where it would have clipped too.
simd fn less_units(column: [u8], units: [i16]) -> List<u8> {
  require units.size == column.size

  var steady = List.filled(column.size, u8(0))
  for row, value in column { steady[row] = u8((i32(value) - units[row]).clamp(0, 255)) }

  steady
}

pub data Leveled {
  levels: List<i32>,  // what to take from each row of the live channels, scaled
  survey: Survey,     // of what that leaves
  bright: Marks,
}

// The `live` channels are those that are also unmasked, and the `swept` values are a pulsar's.
pub fn Lowered.measure(self, plan: Plan, live: [Int], swept: Marks) -> Leveled {
  overall = noise.survey(@columns)
  known = Known { live, calm: @calm, left_in: @left_in, swept }
  ordinary = band.ordinary_with_drift(plan, known, @columns, overall)

  leftover = Leftover.of(@left_in, ordinary.calm)
  var survey = overall.within(@columns, ordinary)
  for channel, edit measured in survey.noises {
    if @is_live[channel] {
      measured.variance = max(measured.variance - leftover.variance, least_variance)
    }
  }

  Leveled { levels: leftover.taken_from(@levels), survey, bright: ordinary.bright }
}

// What was left of the level in the calm rows, and so was measured along with their noise.
data Leftover { rows: Int, total: Int, variance: Int }

fn Leftover.of(left_in: [Int], calm: [Bool]) -> Leftover {
  var rows = 0, total = 0, squares = 0
  for row, height in left_in {
    if not calm[row] { continue }
    rows += 1
    total += height
    squares += height * height
  }

  Leftover { rows, total, variance: (rows * squares - total * total) / (rows * rows) }
}

// The baselines already have its mean, so that comes off the levels. The rows share even a fraction
// of it, which would add up in a wide sum of many channels.
fn Leftover.taken_from(self, levels: [Int]) -> List<i32> {
  (mean, fraction) = (@total.floor_div(@rows), @total.floor_mod(@rows))
  var taken = List.filled(levels.size, i32(0)), owed = 0
  for row, height in levels {
    owed += fraction
    extra = if owed >= @rows { 1 } else { 0 }
    owed -= extra * @rows
    taken[row] = i32(height - mean - extra)
  }

  taken
}

test "the calm rows' mean comes off the levels, with its fraction shared out" {
  leftover = Leftover.of([1, 2, 99, 1, 2], calm: [true, true, false, true, true])
  expect leftover.taken_from([10, 10, 10, 10]) == [9, 8, 9, 8]
}
