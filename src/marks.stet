// A set of a stretch's values, such as those that a pulse has raised.
import ./series { Rows }

pub type Marks {
  rows: Size,

  // Most channels have no marks, so a channel only gets its flags along with its first. Two sets
  // with the same values are then equal.
  by_channel: List<List<Bool>>,
}

pub fn Marks.none_of(columns: [List<u8>]) -> Marks {
  Marks { rows: columns[0].size, by_channel: List.filled(columns.size, List<Bool>()) }
}

pub fn Marks.is_empty(self) -> Bool { @by_channel.all(flags => flags.is_empty()) }

// It's false for a row that's outside the stretch.
pub fn Marks.has(self, channel: Int, row: Int) -> Bool { @by_channel[channel].get(row) == true }

// Says for each row whether a channel's value is marked, unless it has no marks at all.
pub fn Marks.flags_in(self, channel: Int) -> [Bool]? {
  if @by_channel[channel].is_empty() { none } else { @by_channel[channel][..] }
}

// Marks a run of a channel's values, as far as it's in the stretch.
pub fn Marks.add(edit self, channel: Int, run: Rows) {
  (first, end) = (max(run.first, 0), min(run.end, @rows))
  if first >= end { return }
  edit flags = @by_channel[channel]
  flags.grow_to(@rows, false)
  flags[first..end].fill(true)
}

// Marks those of a channel's values that are flagged.
pub simd fn Marks.add_flagged(edit self, channel: Int, more: [Bool]) {
  require more.size == @rows

  if not more.has(true) { return }
  edit flags = @by_channel[channel]
  flags.grow_to(more.size, false)
  for row, edit flag in flags[..more.size] { flag = flag | more[row] }
}

pub fn Marks.add_all(edit self, other: Marks) {
  for channel in 0..@by_channel.size {
    if other.flags_in(channel) is some(flags) { @add_flagged(channel, flags) }
  }
}

// Just the marks in some of the rows.
pub fn Marks.in_rows(self, is_kept: [Bool]) -> Marks {
  var kept = Marks { rows: @rows, by_channel: List.filled(@by_channel.size, List<Bool>()) }
  for channel in 0..@by_channel.size {
    flags = @flags_in(channel) else continue
    kept.add_flagged(channel, List.filled_by(@rows, row => flags[row] & is_kept[row]))
  }

  kept
}
