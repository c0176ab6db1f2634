// Works out the band's level. It wanders, and it takes any step that stays. But where the band
// jumps and soon jumps back, that's a burst or a dip, and no part of the level.
import ./gauge { Gauge }
import ./noise { scale }
import ./plan { Plan }
import ./series { Rows }
import ./stretch
import ./trace { Trace }
import ./trail { Surroundings }

// Two jumps are in the same channels if their tilts are closer than this.
const same_tilt = 0.5

// This many rows of a step up count as a burst, which is enough for it to be detected.
const onset_rows = 8

// A burst flickers where at least this many brief runs follow each other.
const least_flickers = 8

data Jump {
  row: Int,  // the first after it
  height: F64,
  doubt: F64,  // a lower jump could well be noise and wandering
  slack: F64,  // how far the level can wander in the rows that it was measured on

  // It's 1 if only the top half of the band jumps, -1 if only the bottom, and 0 if both do.
  tilt: F64,
  is_rest: Bool = false,  // whether it's what the edges of a burst left over
}

// Whether it can be believed without another jump to match it.
fn Jump.is_sure(self) -> Bool { @height.abs() >= 1.25 * @doubt }

// Whether it's all of one jump, in the whole band.
fn Jump.is_whole(self) -> Bool { @tilt.abs() < same_tilt and not @is_rest }

// Whether another jump takes the band back to where it was before this one.
fn Jump.matches(self, other: Jump) -> Bool {
  (@height + other.height).abs()
    <= min(@slack + other.slack, min(@height.abs(), other.height.abs()))
}

pub type Course {
  readings: Trace,
  runs: List<Rows>,
  longest_burst: Int,
  smoothed: List<F64>,  // for each row, all that the band does
  bursts: List<F64>,    // how much of that is a burst or a dip
  steps: List<Jump>,    // the jumps that are no edge of one
}

// The course of a stretch. Its heights all come from its own rows, since the channels that are read
// may be masked in the others. Those only say whether a step is the edge of a burst.
pub fn follow(plan: Plan, gauge: Gauge, columns: [List<u8>], around: Surroundings) -> Course {
  var course = Course(plan, gauge, columns)
  if course.steps.is_empty() { return course }

  wider = in_surroundings(plan, gauge, around)
  bursts = wider.bursts[around.before.size / plan.channels..]
  course.add_cut_off(
    (_, rows, height) => [rows.first, rows.end - 1].all(row => bursts[row] * height > 0.0)
  )
  course.add_onsets(plan, step => bursts[step.row] > 0.0)
  course.bridge_flickers()
  course
}

// The course of a stretch together with the rows on each side of it.
pub fn in_surroundings(plan: Plan, gauge: Gauge, around: Surroundings) -> Course {
  var bytes = concat([around.before, around.rows, around.after])
  (first, end) = (around.before.size, around.before.size + around.rows.size)
  cover_listed(edit bytes[..first], plan, gauge, around.listed.before)
  cover_listed(edit bytes[end..], plan, gauge, around.listed.after)

  var course = Course(plan, gauge, stretch.transposed(bytes, plan.channels))
  span = course.readings.span
  course.add_cut_off(
    (edge, rows, _) => edge.is_sure() and (rows.count() <= 2 * span or edge.is_whole())
  )

  course.add_onsets(plan, _ => true)
  course
}

// Where a voter is listed, it's taken to do what the others do. So a step or a burst in the whole
// band carries on past the boundary, and one in just those channels stops there.
fn cover_listed(edit rows: [u8], plan: Plan, gauge: Gauge, is_listed: [Bool]) {
  listed = gauge.voters.filter(voter => is_listed[voter.channel])
  if listed.is_empty() or rows.is_empty() { return }

  others = gauge.voters.filter(voter => not is_listed[voter.channel])
  heights = if others.is_empty() {
    List.filled(rows.size / plan.channels, i32(0))
  } else {
    Gauge { voters: others }.readings(stretch.transposed(rows, plan.channels))
  }

  for row, height in heights {
    for voter in listed {
      value = (voter.baseline + height + scale / 2) / scale
      rows[row * plan.channels + voter.channel] = u8(value.clamp(0, 255))  // It would have clipped.
    }
  }
}

fn Course.new(plan: Plan, gauge: Gauge, columns: [List<u8>]) -> Course {
  readings = Trace(gauge, columns)
  runs = readings.runs()
  var course = Course {
    longest_burst: plan.max_interference_width() + readings.span,  // Noise can move a faint edge.
    smoothed: List.filled(readings.size(), 0.0),
    bursts: List.filled(readings.size(), 0.0),
    steps: if runs.size == 1 {
      []
    } else {
      jumps_between(runs, readings, Trace(gauge.top_half(), columns))
    },
    readings,
    runs,
  }

  for run in runs {
    course.readings.smooth(run, edit course.smoothed[run.first..run.end])
  }

  course.pair_edges()
  course
}

pub fn Course.levels(self) -> List<Int> {
  List.filled_by(@bursts.size, row => {
    (@smoothed[row] - @bursts[row]).round().to_int() else panic("it comes from bytes")
  })
}

// If hardly any rows are calm, they're no guide to the noise of the rest, so all count as calm.
pub fn Course.calm_rows(self) -> List<Bool> {
  calm = @bursts.map(height => height == 0.0)
  if 4 * calm.count(is_calm => is_calm) < calm.size { List.filled(calm.size, true) } else { calm }
}

fn jumps_between(runs: [Rows], whole: Trace, top: Trace) -> List<Jump> {
  var jumps = List<Jump>()
  for at in 1..runs.size {
    row = runs[at].first
    (before, after) = whole.sides(runs[at - 1], runs[at])
    height = whole.mean(after) - whole.mean(before)
    if height == 0.0 { continue }

    tilt = (top.mean(after) - top.mean(before)) / height - 1.0
    slack = whole.pace * F64(after.end - before.first)
    jumps.push(Jump { row, height, doubt: whole.doubt(before, after), slack, tilt })
  }

  jumps
}

// Takes opposite jumps for the edges of one burst. Those that match go first, and then the closest.
fn Course.pair_edges(edit self) {
  while @likeliest_pair() is some(at) {
    (first, second) = (@steps[at], @steps[at + 1])
    greater = if first.height.abs() >= second.height.abs() { first } else { second }
    @steps.remove_range(at, at + 2)
    height = @height_between(first, second) else {
      @steps.insert(at, greater)
      continue
    }

    lift(edit @bursts[first.row..second.row], height)
    rest = first.height + second.height
    if rest.abs() > first.slack + second.slack {
      @steps.insert(at, Jump { ..greater, height: rest, is_rest: true })
    }
  }
}

fn Course.likeliest_pair(self) -> Int? {
  var best: Int? = none, best_rank = (true, @bursts.size)
  for at in 1..@steps.size {
    (first, second) = (@steps[at - 1], @steps[at])
    rows = Rows { first: first.row, end: second.row }
    rank = (not first.matches(second), rows.count())
    if rank < best_rank and first.height * second.height < 0.0 and @is_brief(rows, first.height) {
      best = at - 1
      best_rank = rank
    }
  }

  best
}

// It's none unless the jumps are clearly one burst's. A mistake would make up a burst as wide as
// the rows between them, so it takes more where they're far apart. A pulse, in particular, begins
// at the top of the band and ends at the bottom, and isn't as high all the way.
fn Course.height_between(self, first: Jump, second: Jump) -> F64? {
  least = min(first.height.abs(), second.height.abs())
  mismatch = (first.height + second.height).abs()
  is_matched = first.matches(second)
  height = if is_matched { least + mismatch / 2.0 } else { least }
  is_close = second.row - first.row <= 2 * @readings.span
  doubt = (first.doubt + second.doubt) / 2.0 * if is_close { 1.0 } else { 1.1 }
  is_sure = (first.is_sure() and second.is_sure()) or (is_matched and height >= doubt)
  if not is_sure or not (is_close or (first.tilt - second.tilt).abs() < same_tilt) { return none }
  if first.height > 0.0 { height } else { -height }
}

// Takes steps near the ends for edges of bursts that the ends cut off, where `is_burst` agrees.
fn Course.add_cut_off(edit self, is_burst: fn(Jump, Rows, F64) -> Bool) {
  for is_start in [true, false] {
    var left = List<Jump>()
    for step in if is_start { copy @steps } else { @steps.reversed() } {
      (rows, height) = if is_start {
        (Rows { first: 0, end: step.row }, -step.height)
      } else {
        (Rows { first: step.row, end: @bursts.size }, step.height)
      }

      if is_burst(step, rows, height) and @is_brief(rows, height) {
        lift(edit @bursts[rows.first..rows.end], height)
      } else {
        left.push(step)
      }
    }

    @steps = left.sorted_by(step => step.row)
  }
}

// A burst that begins suddenly and fades slowly looks just like a step up. So the first rows of a
// step count as a burst, unless it may only be the end of a dip.
fn Course.add_onsets(edit self, plan: Plan, is_onset: fn(Jump) -> Bool) {
  var last_height = 0.0
  for step in @steps.filter(one => one.is_whole() and one.height.abs() >= 2.0 * one.doubt) {
    follows_dip = step.height < -2.0 * last_height
      or @bursts[..step.row].last_items(@longest_burst).any(height => height < 0.0)
    if step.height > 0.0 and not follows_dip and is_onset(step) {
      end = min(step.row + min(onset_rows, plan.max_interference_width()), @bursts.size)
      lift(edit @bursts[step.row..end], step.height)
    }

    last_height = step.height
  }
}

// Where a burst flickers, the errors in its many jumps add up, so the level goes straight across.
fn Course.bridge_flickers(edit self) {
  for group in @runs.chunks_by(run => run.count() < @readings.span) {
    (first, end) = (group[0].first, group[group.size - 1].end)
    is_flicker = group.size >= least_flickers and group[0].count() < @readings.span
    if not is_flicker or end - first > min(@longest_burst, @bursts.size / 2) { continue }

    before = if first > 0 { first - 1 } else { end }
    after = if end < @bursts.size { end } else { before }
    start = @smoothed[before] - @bursts[before]
    slope = (@smoothed[after] - @bursts[after] - start) / F64(end - first + 1)
    for row in first..end {
      @bursts[row] = @smoothed[row] - start - slope * F64(row - first + 1)
    }
  }
}

// Whether a burst in these rows would be within the limits, along with those that are in them.
fn Course.is_brief(self, rows: Rows, height: F64) -> Bool {
  var bursts = copy @bursts[rows.first..rows.end]
  lift(edit bursts, height)
  runs = bursts.chunks_by(here => here * height > 0.0).filter(run => run[0] * height > 0.0)
  runs.all(run => run.size <= @longest_burst) and 2 * runs.sum(run => run.size) < @bursts.size
}

// The gap between two close bursts is first taken for a dip, and is calm again once both are known.
fn lift(edit bursts: [F64], height: F64) {
  for edit here in bursts {
    here = if (here + height).abs() < height.abs() / 2.0 { 0.0 } else { here + height }
  }
}
