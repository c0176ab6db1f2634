// Keeps track of which of the client's lists goes with which stretch. A search runs behind the
// stream, so a list is still needed for a while after it has been replaced.

// For each channel, whether the client listed it in a stretch, and in those on each side.
pub data Listed { before: List<Bool>, here: List<Bool>, after: List<Bool> }

pub fn Listed.throughout(is_listed: [Bool]) -> Listed {
  Listed { before: is_listed, here: is_listed, after: is_listed }
}
