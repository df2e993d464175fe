// Lays a band's candidates out along one side of the chart. Lengths are in screen pixels.
import ./bands { Band }

const ideal_length = 720

// Each candidate gets a cell that's a whole number of pixels long, so that none is blurred or lost.
pub data Axis { band: Band, cell: Int }

pub fn Axis.new(band: Band) -> Axis {
  count = band.count()
  Axis { band, cell: max((ideal_length + count / 2) / count, 1) }
}

pub fn Axis.length(self) -> Int { @cell * @band.count() }

// The middle of a candidate's cell.
pub fn Axis.position(self, khz: Int) -> F64 {
  (F64((khz - @band.low) / @band.step) + 0.5) * F64(@cell)
}

// Room for the longest label, in a 13 px font.
pub fn Axis.label_width(self) -> Int { 9 * "{@band.high}".size }

// The candidates to label, which are a round number of steps and at least `spacing` pixels apart.
pub fn Axis.ticks(self, spacing: Int) -> List<Int> {
  stride = round_number_from(spacing.ceil_div(@cell))
  List.filled_by(@band.count().ceil_div(stride), i => Int(@band.at(i * stride)))
}

// The first of 1, 2, 5, 10, 20, 50 and so on that's at least `least`.
fn round_number_from(least: Int) -> Int {
  var power = 1
  loop {
    for digit in [1, 2, 5] {
      if digit * power >= least { return digit * power }
    }

    power *= 10
  }
}
