// Helpers for lists of any kind, which the standard library lacks.

// The numbers from 0 up to `count`.
pub fn indexes(count: Int) -> List<Int> { List.filled_by(count, at => at) }

// Those of them that pass a test.
pub fn indexes_where(count: Int, is_kept: fn(Int) -> Bool) -> List<Int> {
  claim every at in result { 0 <= at < count and is_kept(at) }
  claim every at in 0..count {
    if is_kept(at) { result.has(at) }
  }

  var kept = List<Int>()
  kept.reserve(count)
  for at in 0..count {
    if is_kept(at) { kept.push(at) }
  }

  kept
}

// Cuts a list into `count` parts, whose sizes differ by one at most.
pub fn even_parts<T>(items: [T], count: Int) -> List<[T]> {
  List.filled_by(count, at => items[items.size * at / count..items.size * (at + 1) / count])
}

expect indexes(3) == [0, 1, 2] and indexes_where(5, at => at % 2 == 1) == [1, 3]
expect even_parts(indexes(7), 3).map(part => part.list()) == [[0, 1], [2, 3], [4, 5, 6]]
