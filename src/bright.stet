// Finds the values that a bright pulse has raised, so that noise can be measured without them.
// One value that's two deviations high could well be noise, but a patch of them along a sweep
// isn't.
import ./marks { Marks }
import ./noise { Noise }
import ./plan { Plan }
import ./series { Rows }
import ./slices { even_parts, indexes, indexes_where }

// A value that's this many deviations above its baseline is high. About one in forty is, in noise.
const high_deviations = 2

// Noise hardly ever has a value that's this many deviations high.
const outlier_deviations = 5

// A value that's this many deviations high is bright on its own.
const glaring_deviations = 10

// So are those that it's in a run with, if they're over this many.
const flank_deviations = 6

// A patch has some rows of some neighboring channels, along a trial. Noise hardly ever scores its
// points. A line finds a pulse of any width, and the others one that has few channels in a stretch.
table Patch | channels: Int | rows: Int | points: Int {
  column    | 1             | 16        | 19
  block     | 4             | 4         | 21
  line      | 36            | 1         | 36
}

// Searching the whole band for patches would take about as long as the search for pulses. So until
// there's a sign of one, only one strip of this many is searched, and only for lines.
const strips_per_probe = 8

// The bright values of every channel, if any of the `live` ones shows a sign of a pulse.
pub fn find(plan: Plan, columns: [List<u8>], noises: [Noise], live: [Int]) -> Marks {
  var finder = Finder { plan, columns, noises, bright: Marks.none_of(columns) }
  strips = divided(live, Patch.line.channels)
  if finder.probe(strips) {
    for strip in strips { finder.mark_strip(strip) }

    // The others have no say, but bright pulses may be all that makes them look noisy.
    for channel in Set.of(indexes(columns.size)).difference(Set.of(live)) {
      finder.mark_strip([channel])
    }
  }

  finder.bright
}

// The same, where some values are already known to be a pulse's. They're hidden from the patches,
// which would hang over their edges and take the highest of the noise there.
pub fn find_besides(
  plan: Plan,
  columns: [List<u8>],
  noises: [Noise],
  live: [Int],
  known: Marks,
) -> Marks {
  if known.is_empty() { return find(plan, columns, noises, live) }
  var hidden = copy columns
  for channel, edit column in hidden {
    flags = known.flags_in(channel) else continue
    for row, is_known in flags {
      if is_known { column[row] = 0 }
    }
  }

  var bright = find(plan, hidden, noises, live)
  bright.add_all(known)
  bright
}

// Whether high values are clearly more common in some rows than in others, as they are where a
// pulsar turns on or off. That shows even if its pulses add so much to the noise that none is
// bright.
pub simd fn comes_and_goes(columns: [List<u8>], noises: [Noise], live: [Int]) -> Bool {
  var in_row = List.filled(columns[0].size, u8(0))

  // This many channels from all over the band are enough to tell, and too few for a count to wrap.
  for at in 0..live.size by live.size.ceil_div(128) {
    channel = live[at]
    most = noises[channel].limit(high_deviations)
    for row, value in columns[channel][..in_row.size] {
      in_row[row] +%= if value > most { 1 } else { 0 }
    }
  }

  rows = in_row.size / 8
  highs = List.filled_by(8, at => in_row[at * rows..][..rows].sum(count => Int(count)))

  // Noise makes these squares about seven times the mean, and hardly ever five times that.
  mean = F64(highs.sum()) / 8.0
  highs.sum(count => (F64(count) - mean).powi(2)) > 35.0 * mean
}

// Into even parts that have at least `least` each, if there are that many.
fn divided(items: [Int], least: Int) -> List<[Int]> {
  even_parts(items, min(max(items.size / least, 1), items.size))
}

// A stretch, and the bright values that have been found in it so far.
data Finder { plan: read Plan, columns: [List<u8>], noises: [Noise], bright: Marks }

// Searches the likeliest strips until one has a bright value, and says whether any did.
fn Finder.probe(edit self, strips: [[Int]]) -> Bool {
  for at, strip in strips {
    if @is_bunched(strip) {
      @mark_strip(strip)
    } else if at % strips_per_probe == 0 and (strips.size >= 4 or @has_outlier(strip)) {
      @mark_patches(strip, :line)
    }

    if strip.any(channel => @bright.flags_in(channel) is not none) { return true }
  }

  false
}

// In a band of few strips, a pulse of one row does little harm unless it has such a value.
fn Finder.has_outlier(self, channels: [Int]) -> Bool {
  channels.any(channel => highest(@columns[channel]) > @noises[channel].limit(outlier_deviations))
}

// Whether high values follow each other more often than they would by chance, as they do in a pulse
// of more than one row.
fn Finder.is_bunched(self, channels: [Int]) -> Bool {
  var pairs = 0, by_chance = 0.0
  for channel in channels {
    (highs, high_pairs) = count_over(@columns[channel], @noises[channel].limit(high_deviations))
    pairs += high_pairs
    by_chance += F64(highs * highs) / F64(@columns[channel].size)
  }

  F64(pairs) > by_chance + 2.5 * by_chance.sqrt()
}

// How many values are over a limit, and how many of those follow another.
simd fn count_over(column: [u8], most: u8) -> (Int, Int) {
  require 1 <= column.size <= 4096

  var highs: u16 = 0, pairs: u16 = 0
  earlier = column[..column.size - 1]
  for row, value in column[1..] {
    highs +%= if value > most { 1 } else { 0 }
    pairs +%= if min(value, earlier[row]) > most { 1 } else { 0 }
  }

  (highs, pairs)
}

fn Finder.mark_strip(edit self, strip: [Int]) {
  for channel in strip { @mark_glaring(channel) }
  for patch in Patch.all {
    for channels in divided(strip, patch.channels) { @mark_patches(channels, patch) }
  }
}

fn Finder.mark_glaring(edit self, channel: Int) {
  glaring = @noises[channel].limit(glaring_deviations)
  if highest(@columns[channel]) <= glaring { return }
  flank = @noises[channel].limit(flank_deviations)
  is_bright = @columns[channel]
    .chunks_by(value => value > flank)
    .flat_map(run => List.filled(run.size, highest(run) > glaring))
  @bright.add_flagged(channel, is_bright)
}

// The trials that fit best go first, and what they mark loses its points. So a sweep that only
// crosses a bright pulse isn't marked.
fn Finder.mark_patches(edit self, channels: [Int], patch: Patch) {
  var points = channels.map(channel => points_of(@columns[channel], @noises[channel]))
  highs = channels.map(channel => @noises[channel].limit(high_deviations))
  enough = patch.points_in(channels.size)
  for lags in best_first(sweeps_across(@plan, channels), points, patch.rows, enough) {
    for last, score in scores_along(points, lags, patch.rows) {
      if score < enough { continue }
      for at, channel in channels {
        lit = patch.lit_rows(@columns[channel], last - lags[at], highs[at]) else continue
        points[at][lit.first..lit.end].fill(0)
        @bright.add(channel, lit)
      }
    }
  }
}

// The points that it takes in this many channels. Each one over the patch's own adds some noise.
fn Patch.points_in(self, channels: Int) -> Int {
  @points + max(channels - @channels, 0) * @rows / 2
}

// The sweeps that have any patch with enough points, from the one that fits best down.
fn best_first(sweeps: [List<Int>], points: [List<u8>], rows: Int, enough: Int) -> List<List<Int>> {
  fits = sweeps.map(lags => {
    scores = scores_along(points, lags, rows)
    if highest(scores) < enough { return 0 }
    scores.sum(score => max(score - enough + 1, 0).pow(2))
  })

  indexes_where(sweeps.size, at => fits[at] > 0)
    .sorted_by(at => -fits[at])
    .map(at => copy sweeps[at])
}

// The rows to mark in one channel of a patch that ends at the row `last`, if there are any.
fn Patch.lit_rows(self, column: [u8], last: Int, high: u8) -> Rows? {
  end = last + 1
  in_patch = Rows { first: (end - @rows).clamp(0, column.size), end: end.clamp(0, column.size) }
  lit = if @rows == 1 { in_patch } else { trimmed(in_patch, column, high) }
  if lit.count() == 0 { return none }

  // The row on each side is for a pulse whose delay is between two trials.
  Rows { first: max(lit.first - 1, 0), end: min(lit.end + 1, column.size) }
}

// From the first of some rows that's over a limit to the last. A patch can hang far over a pulse's
// edge, and would take much of the noise with it.
fn trimmed(rows: Rows, column: [u8], most: u8) -> Rows {
  values = column[rows.first..rows.end]
  first = values.find_where(value => value > most) else 0
  last = values.find_last_where(value => value > most) else -1
  Rows { first: rows.first + first, end: rows.first + last + 1 }
}

// For each trial, how many rows before the last of some channels it reaches each of them. Of those
// that take the same time, there's only the first, and there's none that takes over two stretches.
fn sweeps_across(plan: Plan, channels: [Int]) -> List<List<Int>> {
  var sweeps: List<List<Int>> = [List.filled(channels.size, 0)]
  if channels.size == 1 { return sweeps }
  for delay in plan.delays {
    last = plan.shift(delay, channels[channels.size - 1])
    crossing = last - plan.shift(delay, channels[0])
    if crossing > 2 * plan.stretch_rows { break }
    if crossing > sweeps[sweeps.size - 1][0] {
      sweeps.push(channels.map(channel => last - plan.shift(delay, channel)))
    }
  }

  sweeps
}

// A value scores a point for each whole deviation that it's above its baseline, up to three. Noise
// averages under a fifth of a point, and a pulse of two deviations has one and a half. A glaring
// value has none, so that the noise around it is left in.
simd fn points_of(column: [u8], measured: Noise) -> List<u8> {
  (one, two, three) = (measured.limit(1), measured.limit(2), measured.limit(3))
  most = measured.limit(glaring_deviations)
  var points = List.filled(column.size, u8(0))
  for row, value in column {
    scored = u8(Int(value > one) + Int(value > two) + Int(value > three))
    points[row] = if value > most { 0 } else { scored }
  }

  points
}

// The points of each patch, by its last row in its last channel. The stretch cuts some of them off.
pub simd fn scores_along(points: [List<u8>], lags: [Int], rows: Int) -> List<u8> {
  var scores = List.filled(points[0].size + lags[0] + rows - 1, u8(0))
  for at, column in points {
    for first in lags[at]..lags[at] + rows {
      edit reached = scores[first..][..column.size]

      // No patch has over 85 values, so this never wraps.
      for row, value in column { reached[row] +%= value }
    }
  }

  scores
}

pub simd fn highest(values: [u8]) -> u8 {
  var most: u8 = 0
  for value in values { most = max(most, value) }

  most
}
