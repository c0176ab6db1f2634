// Cuts a stream of bytes into stretches of one size. This is the only code that sees where a
// client's blocks begin and end, which is why they can't affect a search.

pub type Cutter {
  pub readonly size: Size,
  pub readonly rest: List<u8> = [],  // what has arrived since the last whole stretch
} where size > 0

pub fn Cutter.new(size: Size) -> Cutter {
  require size > 0

  Cutter { size }
}

// How many more bytes complete the stretch.
pub fn Cutter.room(self) -> Int { @size - @rest.size }

// Returns the stretch, if these bytes complete it.
pub fn Cutter.add(edit self, bytes: [u8]) -> List<u8>? {
  require bytes.size <= @room()

  @rest.extend(bytes)
  if @rest.size < @size { return none }
  replace(edit @rest, [])
}

test "the stretches don't depend on how the bytes arrive" (stream: List<u8>, pieces: List<u8>) {
  var cutter = Cutter(5), stretches = List<List<u8>>(), at = 0
  for piece in pieces + List.filled(stream.size, u8(1)) {
    end = min(at + min(Int(piece), cutter.room()), stream.size)
    if cutter.add(stream[at..end]) is some(stretch) { stretches.push(stretch) }
    at = end
  }

  whole = stream.size / 5
  expect stretches == List.filled_by(whole, i => copy stream[5 * i..5 * i + 5])
  expect cutter.rest == stream[5 * whole..]
}
