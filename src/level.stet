// Works out the band's level from a gauge's readings, which have noise in them.
import ./gauge { Gauge }
import ./series { Rows, running_totals }

// Readings, and what it takes to tell their noise from their wandering.
type Trace {
  total_before: List<Int>,
  span: Int,  // the level is averaged over this many rows on each side
}

fn Trace.new(band: Gauge, rows: [u8]) -> Trace {
  noise = band.channel_noise() / F64(band.voters.size).sqrt()
  pace = band.channel_noise() / 100.0

  // A longer span takes less from a pulse. With this one, what's left of the sharpest turn that
  // wandering can make has a strength of 1.6.
  span = (5.0 * noise / pace).pow(2.0 / 3.0).round().to_int() else panic("it's 3 to 63")
  Trace { total_before: running_totals(band.readings(rows)), span }
}

fn Trace.size(self) -> Int { @total_before.size - 1 }

fn Trace.mean(self, first: Int, end: Int) -> Int {
  (@total_before[end] - @total_before[first] + (end - first) / 2).floor_div(end - first)
}

fn Trace.smoothed(self, rows: Rows) -> List<Int> {
  List.filled_by(rows.count(), at => {
    row = rows.first + at
    @mean(max(row - @span, rows.first), min(row + @span + 1, rows.end))
  })
}

// The level in each row.
pub fn follow(band: Gauge, rows: [u8]) -> List<Int> {
  trace = Trace(band, rows)
  trace.smoothed(Rows { first: 0, end: trace.size() })
}
