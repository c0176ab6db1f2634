// Cuts a stream of bytes into stretches of one size. This is the only code that sees where a
// client's blocks begin and end, which is why they can't affect a search.

pub type Cutter {
  pub readonly size: Size,
  pub readonly rest: List<u8> = [],  // what has arrived since the last whole stretch
  pub readonly cut: ProofOnly<List<u8>> = proof_only([]),  // all the whole stretches, joined
} where size > 0
  claim @rest.size < @size and @cut.size % @size == 0

// All that has been added.
pub spec fn Cutter.stream(self) -> [u8] { @cut + @rest }

pub fn Cutter.new(size: Size) -> Cutter {
  require size > 0
  claim result.size == size and result.stream() == []

  Cutter { size }
}

// How many more bytes complete the stretch.
pub fn Cutter.room(self) -> Int { @size - @rest.size }

// Returns the stretch, if these bytes complete it.
pub fn Cutter.add(edit self, bytes: [u8]) -> List<u8>? {
  require bytes.size <= @room()
  claim @size == old @size and @stream() == (old self).stream() + bytes

  // A stretch is returned whenever the stream reaches a multiple of the size, and is the stream's
  // last bytes. So the stretches depend only on the stream.
  claim (result is not none) == (@stream().size / @size > (old self).stream().size / @size)
  claim if result is some(stretch) {
    @stream().size % @size == 0 and stretch == @stream()[@stream().size - @size..]
  }

  claim @rest == @stream()[@stream().size - @stream().size % @size..]

  @rest.extend(bytes)
  if @rest.size < @size { return none }
  @cut = proof_only(@cut + @rest)
  replace(edit @rest, [])
}

test "the stretches don't depend on how the bytes arrive" (stream: List<u8>, pieces: List<u8>) {
  var cutter = Cutter(5), stretches = List<List<u8>>(), at = 0
  for piece in pieces + List.filled(stream.size, u8(1)) {
    end = min(at + min(Int(piece), cutter.room()), stream.size)
    if cutter.add(stream[at..end]) is some(stretch) { stretches.push(stretch) }
    at = end
  }

  whole = stream.size / 5
  expect stretches == List.filled_by(whole, i => copy stream[5 * i..5 * i + 5])
  expect cutter.rest == stream[5 * whole..]
}
