// Searches the newest stretch again without its interference. A pulse near interference can be
// passed over for a sweep that grazes that, or be crowded out by its shadows.
import ./detect { Detection }
import ./group
import ./history { History }
import ./plan { Delay, Plan }

// The trials that reach back far enough to touch any of it.
pub fn delays_near(plan: Plan, history: History, interference: [Detection]) -> List<Delay> {
  claim every delay in result { plan.delays.has(delay) }

  end_row = interference.map(burst => burst.time + burst.delay + burst.width).max() else return []
  plan.delays.filter(delay => detect.newest_span(plan, history, delay).first_row < end_row)
}

pub fn without(plan: Plan, history: History, interference: [Detection]) -> History {
  var cleared = copy history
  for burst in interference { group.erase(edit cleared, plan, burst) }
  cleared
}

// Those of the jobs' detections that the first search missed.
pub fn missed(jobs: [List<Detection>], known: [Detection]) -> List<Detection> {
  claim every sweep in result {
    any job in jobs { job.has(sweep) }
  }

  found = jobs.flat_map(job => job)
  if found.is_empty() { return [] }
  places = Set.of(known.map(sweep => (sweep.time, sweep.delay, sweep.width)))
  found.filter(sweep => not places.has((sweep.time, sweep.delay, sweep.width)))
}
