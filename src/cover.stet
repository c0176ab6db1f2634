// What a stretch's level is read from. That's its own values, but any that should have no say are
// covered with others. They're only copied once that happens, which it doesn't in plain noise.

pub type Cover { columns: [List<u8>], covered: List<List<u8>>? = none }

pub fn Cover.bare(columns: [List<u8>]) -> Cover { Cover { columns } }

pub fn Cover.is_bare(self) -> Bool { @covered is none }

pub fn Cover.values(self) -> [List<u8>] { @covered else @columns }

pub fn Cover.set(edit self, take values: List<List<u8>>) { @covered = values }

pub fn Cover.change(edit self, work: fn(edit [List<u8>])) {
  var values = @covered.take() else copy @columns
  work(edit values)
  @covered = values
}

test "changes add up, and leave the stretch's own values alone" {
  columns: List<List<u8>> = [[1, 2], [3, 4]]
  var cover = Cover.bare(columns)
  expect cover.is_bare() and cover.values() == columns

  cover.change(values => values[0][0] = 9)
  cover.change(values => values[1][1] = 9)
  expect not cover.is_bare() and cover.values() == [[9, 2], [3, 9]] and columns[0][0] == 1
}
