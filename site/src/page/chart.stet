// Where everything goes on the logbook's chart, in the units of its drawing.
import ../life/logbook { Line, Logbook }
import ../life/species { Species }

pub const width = 340.0
pub const height = 122.0

// The edges of the plot, which leave room for the axes' labels and the marks' flags.
pub const left = 40.0
pub const right = 328.0
pub const top = 12.0
pub const bottom = 94.0

// The time axis is never shorter than this, so that a young reef's lines have room to grow.
const fewest_slots = 12

// What became of the shrimp in each span on the chart.
pub data Series { key line: Line, counts: List<Int> }

// It has the spans from `first` up to `current`. That one isn't finished, so it has only a slot for
// a mark. `ceiling` is the count at the top of the plot.
pub data Chart { first: Size, current: Size, series: List<Series>, ceiling: Int }

pub fn Chart.of(book: Logbook) -> Chart {
  first = book.first_charted()
  lines = Species.all.map(species => Line.ate(species))
  series = ([Line.ate(none)] + lines + [Line.got_away]).map(line => Series {
    line,
    counts: book.finished[first..].map(span => span.count(line)),
  })

  highest = series.flat_map(one => one.counts).max() else 0
  Chart { first, current: book.finished.size, series, ceiling: round_number_above(highest) }
}

// Half of it is a round number too.
fn round_number_above(count: Int) -> Int {
  var scale = 1
  loop {
    for round in [10, 12, 16, 20, 30, 40, 60, 80] {
      if round * scale >= count { return round * scale }
    }

    scale *= 10
  }
}

fn Chart.slots(self) -> Int { max(@current - @first + 1, fewest_slots) }

pub fn Chart.start_x(self, span: Int) -> F64 {
  left + (right - left) * F64(span - @first) / F64(@slots())
}

pub fn Chart.middle_x(self, span: Int) -> F64 { (@start_x(span) + @start_x(span + 1)) / 2 }

pub fn Chart.y_of(self, count: Int) -> F64 { bottom - (bottom - top) * F64(count) / F64(@ceiling) }

// The first point is given twice, so that a line with only one still shows as a dot.
pub fn Chart.points(self, series: Series) -> Text {
  var points = List<Text>()
  for index, count in series.counts {
    points.push("{@middle_x(@first + index).to_fixed(1)},{@y_of(count).to_fixed(1)}")
  }

  (points.first_items(1).list() + points).join(" ")
}

// The spans whose starts are labeled.
pub fn Chart.ticks(self) -> List<Size> {
  spacing = if @slots() <= 18 { 3 } else if @slots() <= 36 { 6 } else { 12 }
  List<Size>.filled_by(@slots() + 1, slot => @first + slot).filter(span => span % spacing == 0)
}

test round_number_above {
  0   => 10
  80  => 80
  81  => 100
  161 => 200
}
