// Keeps track of which of the client's lists goes with which stretch. A search runs behind the
// stream, so a list is still needed for a while after it has been replaced.
import ./plan { Plan }

// For each channel, whether the client listed it in a stretch, and in those on each side.
pub data Listed { before: List<Bool>, here: List<Bool>, after: List<Bool> }

pub fn Listed.throughout(is_listed: [Bool]) -> Listed {
  Listed { before: is_listed, here: is_listed, after: is_listed }
}

// The same for the next stretch, which is followed by one with the list `after`.
pub fn Listed.next(take self, after: [Bool]) -> Listed {
  Listed { before: @here, here: @after, after }
}

// A new list, which came after `position` bytes of the stream.
pub spec data Change { position: Int, is_listed: List<Bool> }
  where is_listed.size <= Size.max_items()

// The list for the stretch that begins at the byte `start` is the last that came before any of it.
pub spec fn list_at(plan: Plan, changes: [Change], start: Int) -> [Bool] {
  claim result.size <= Size.max_items()

  last = changes.last() else return plan.is_listed
  if last.position <= start { return last.is_listed }
  list_at(plan, changes[..changes.size - 1], start)
}

pub spec fn around(plan: Plan, changes: [Change], start: Int) -> Listed {
  size = plan.stretch_rows * plan.channels
  Listed {
    before: list_at(plan, changes, start - size),
    here: list_at(plan, changes, start),
    after: list_at(plan, changes, start + size),
  }
}
