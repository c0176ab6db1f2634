import ./slices { indexes }

const columns: List<List<u8>> = List.filled(3, List.filled(8, u8(0)))

// It can be empty, or hang over either end of the stretch.
data Run { channel: u8, first: u8, count: u8 }

fn Run.rows(self) -> Rows {
  first = Int(@first) % 12 - 2
  Rows { first, end: first + Int(@count) % 5 }
}

fn marks_of(runs: [Run]) -> Marks {
  var marks = Marks.none_of(columns)
  for run in runs { marks.add(run.channel % 3, run.rows()) }

  marks
}

test "marks have just the values that were added, in the rows that are kept" (
  runs: List<Run>,
  is_kept: [Bool; 8],
) {
  marks = marks_of(runs).in_rows(is_kept)
  for channel in 0..3 {
    expected = indexes(8).map(row => {
      is_kept[row]
        and runs.any(run => run.channel % 3 == channel and run.rows().first <= row < run.rows().end)
    })

    expect indexes(8).map(row => marks.has(channel, row)) == expected
    expect not marks.has(channel, -1) and not marks.has(channel, 8)
    expect marks.flags_in(channel) == if expected.has(true) { some(expected[..]) } else { none }
  }

  expect marks.is_empty() == indexes(3).all(channel => marks.flags_in(channel) is none)
}

test "the same values make equal marks, however they were added" (
  first: List<Run>,
  second: List<Run>,
) {
  var joined = marks_of(second)
  joined.add_all(marks_of(first))
  expect joined == marks_of(first + second)
}
