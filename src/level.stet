// Works out the band's level. It wanders, and it takes any step that stays. But where the band
// jumps and soon jumps back, that's a burst or a dip, and no part of the level.
import ./gauge { Gauge }
import ./plan { Plan }
import ./series { Rows }
import ./trace { Trace }

// Two jumps are in the same channels if their leans are closer than this.
const same_lean = 0.5

data Jump {
  row: Int,  // the first after it
  height: F64,
  slack: F64,  // how far wandering and noise may have put its height off

  // It's 1 if only the top half of the band jumps, -1 if only the bottom, and 0 if both do.
  lean: F64,
}

pub type Course {
  readings: Trace,
  longest_burst: Int,
  smoothed: List<F64>,  // for each row, all that the band does
  bursts: List<F64>,    // how much of that is a burst or a dip
  steps: List<Jump>,    // the jumps that are no edge of one
}

pub fn Course.new(plan: Plan, band: Gauge, rows: [u8]) -> Course {
  readings = Trace(band, rows)
  runs = readings.runs()
  var course = Course {
    readings,
    longest_burst: plan.max_interference_width() + readings.span,  // Noise can move a faint edge.
    smoothed: runs.flat_map(run => readings.smoothed(run)),
    bursts: List.filled(readings.size(), 0.0),
    steps: if runs.size == 1 {
      []
    } else {
      jumps_between(runs, readings, Trace(band.top_half(), rows))
    },
  }

  course.pair_edges()
  course
}

pub fn Course.levels(self) -> List<Int> {
  List.filled_by(@bursts.size, row => {
    (@smoothed[row] - @bursts[row]).round().to_int() else panic("it comes from bytes")
  })
}

pub fn Course.calm_rows(self) -> List<Bool> { @bursts.map(height => height == 0.0) }

fn jumps_between(runs: [Rows], whole: Trace, top: Trace) -> List<Jump> {
  var jumps = List<Jump>()
  for at in 1..runs.size {
    row = runs[at].first
    before = Rows { first: max(row - whole.span, runs[at - 1].first), end: row }
    after = Rows { first: row, end: min(row + whole.span, runs[at].end) }
    height = whole.mean(after) - whole.mean(before)
    if height == 0.0 { continue }

    lean = (top.mean(after) - top.mean(before)) / height - 1.0
    jumps.push(Jump { row, height, slack: whole.pace * F64(after.end - before.first), lean })
  }

  jumps
}

// Takes opposite jumps for the edges of one burst, the closest first.
fn Course.pair_edges(edit self) {
  while @closest_pair() is some(at) {
    (first, second) = (@steps[at], @steps[at + 1])
    greater = if first.height.abs() >= second.height.abs() { first } else { second }
    @steps.remove_range(at, at + 2)
    height = @height_between(first, second) else {
      @steps.insert(at, greater)
      continue
    }

    lift(edit @bursts[first.row..second.row], height)
    rest = Jump {
      ..greater,
      height: first.height + second.height,
      slack: first.slack + second.slack,
    }

    if rest.height.abs() > rest.slack { @steps.insert(at, rest) }
  }
}

fn Course.closest_pair(self) -> Int? {
  var closest: Int? = none, least_count = @bursts.size
  for at in 1..@steps.size {
    (first, second) = (@steps[at - 1], @steps[at])
    rows = Rows { first: first.row, end: second.row }
    if rows.count() < least_count
        and first.height * second.height < 0.0
        and @is_brief(rows, first.height) {
      closest = at - 1
      least_count = rows.count()
    }
  }

  closest
}

// It's none unless the jumps are clearly one burst's. A mistake would make up a burst as wide as
// the rows between them, so it takes more where they're far apart. A pulse, in particular, begins
// at the top of the band and ends at the bottom, and isn't as high all the way.
fn Course.height_between(self, first: Jump, second: Jump) -> F64? {
  least = min(first.height.abs(), second.height.abs())
  mismatch = (first.height + second.height).abs()
  is_matched = mismatch <= min(first.slack + second.slack, least)
  height = if is_matched { least + mismatch / 2.0 } else { least }
  is_sure = height >= @readings.sure_height()
  is_burst = if second.row - first.row <= 2 * @readings.span {
    is_sure or is_matched
  } else {
    is_sure and (first.lean - second.lean).abs() < same_lean
  }

  if not is_burst { return none }
  if first.height > 0.0 { height } else { -height }
}

// Whether a burst in these rows would be within the limits, along with those that are in them.
fn Course.is_brief(self, rows: Rows, height: F64) -> Bool {
  var bursts = copy @bursts[rows.first..rows.end]
  lift(edit bursts, height)
  runs = bursts.chunks_by(here => here * height > 0.0).filter(run => run[0] * height > 0.0)
  runs.all(run => run.size <= @longest_burst) and 2 * runs.sum(run => run.size) < @bursts.size
}

// The gap between two close bursts is first taken for a dip, and is calm again once both are known.
fn lift(edit bursts: [F64], height: F64) {
  for edit here in bursts {
    here = if (here + height).abs() < height.abs() / 2.0 { 0.0 } else { here + height }
  }
}
