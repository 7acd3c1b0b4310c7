// What has happened on the whole reef in each ten seconds, and what the viewer did in them.
import ./habitat { Event, Happening }
import ./species { Species }
import ./tally { escapes_in, meals_in, punches_in }

pub const span_seconds = 10

const charted_spans = 60

// A figure is worked out from this many spans, which make a minute.
pub const averaged_spans = 6

// What the logbook counts. The octopuses have no species.
pub type Line = ate(Species?) | led(Species?) | helped(Species) | punched(Species) | got_away

pub type Change = hid_shrimp | scooped_shrimp | added(Species) | netted(Species) | put_back(Species)

// `changes` has the number of shrimp or fish in each kind of change, in the order that they came.
pub type Span { counts: Map<Line, Size> = Map(), pub readonly changes: Map<Change, Size> = Map() }

pub fn Span.count(self, line: Line) -> Size { @counts.get(line) else 0 }

fn Span.add(edit self, line: Line, amount: Size) {
  claim every other: Line {
    @count(other) == (old self).count(other) + (if other == line { amount } else { 0 })
  }

  @counts[line] = @count(line) + amount
}

// `species` has that of each fish, by its id. The news names only the fish, which may have been
// netted by then.
pub type Logbook {
  pub readonly finished: List<Span> = [],
  pub readonly current: Span = Span {},
  pub readonly species: List<Species> = [],
}

pub fn Logbook.new() -> Logbook { Logbook {} }

pub spec fn Logbook.total(self, line: Line) -> Int {
  @finished.sum(span => span.count(line)) + @current.count(line)
}

pub spec fn Logbook.meals(self) -> Int {
  @total(:ate(none)) + Species.all.sum(kind => @total(:ate(kind)))
}

pub spec fn Logbook.punches(self) -> Int { Species.all.sum(kind => @total(:punched(kind))) }

// How many shrimp or fish the mark of the span that's going on has for this kind of change.
pub spec fn Logbook.marked(self, change: Change) -> Int { @current.changes.get(change) else 0 }

// ## Writing

pub fn Logbook.enroll(edit self, species: Species) { @species.push(species) }

// Finishes each span that's over at this time.
fn Logbook.turn_to(edit self, time: F64) {
  claim every line: Line { @total(line) == (old self).total(line) }

  while F64((@finished.size + 1) * span_seconds) <= time {
    @finished.push(replace(edit @current, Span {}))
  }
}

// How much one happening should add to a line.
spec fn worth(what: Happening, line: Line, species: [Species]) -> Int {
  match (what, line) {
    (:eaten(_, :octopus(_), _), :ate(none)) => 1
    (:eaten(_, :fish(who), _), :ate(some(kind))) if species.get(who) == kind => 1
    (:escaped(_), :got_away) => 1
    (:punched(_, who), :punched(kind)) if species.get(who) == kind => 1
    (:pounced(_, none, _, _), :led(none)) => 1
    (:pounced(_, some(who), _, _), :led(some(kind))) if species.get(who) == kind => 1
    (:pounced(_, _, flushed, finders), :helped(kind)) =>
      finders.keys().sum(who => if species.get(who) == kind { flushed } else { 0 })
    (:blocked(_, who), :helped(kind)) if species.get(who) == kind => 1
    else => 0
  }
}

fn Logbook.record(edit self, what: Happening) {
  claim identical(self, Logbook { ..old self, current: @current })
  claim every line: Line {
    @current.count(line) == (old @current).count(line) + worth(what, line, @species)
  }

  claim @meals() == (old self).meals() + Int(what is :eaten(_, _, _))
  claim @punches() == (old self).punches() + Int(what is :punched(_, _))

  match what {
    :eaten(_, :octopus(_), _) => @current.add(:ate(none), 1)
    :eaten(_, :fish(eater), _) => @current.add(:ate(@species[eater]), 1)
    :escaped(_) => @current.add(:got_away, 1)
    :punched(_, fish) => @current.add(:punched(@species[fish]), 1)
    :pounced(_, leader, flushed, finders) => {
      @current.add(:led(leader.map(fish => @species[fish])), 1)
      for finder in finders.keys() { @current.add(:helped(@species[finder]), flushed) }
    }
    :blocked(_, blocker) => @current.add(:helped(@species[blocker]), 1)
    :stocked(_) => {}
  }
}

// Enters the news of the step that has reached this time.
pub fn Logbook.write_up(edit self, news: [Event], time: F64) {
  claim every line: Line {
    @total(line) == (old self).total(line) + news.sum(event => worth(event.what, line, @species))
  }

  claim @meals() == (old self).meals() + meals_in(news)
  claim @total(:got_away) == (old self).total(:got_away) + escapes_in(news)
  claim @punches() == (old self).punches() + punches_in(news)

  @turn_to(time)
  for event in news { @record(event.what) }
}

// A change to no shrimp or fish leaves no mark.
pub fn Logbook.mark(edit self, change: Change, count: Size) {
  claim every line: Line { @total(line) == (old self).total(line) }
  claim if count == 0 { identical(self, old self) }
  claim every other: Change {
    @marked(other) == (old self).marked(other) + (if other == change { count } else { 0 })
  }

  if count > 0 { @current.changes.get_or_insert(change, 0) += count }
}

// ## Reading

// The figure for the minute before the span that has this number, or for as much of it as there
// was.
pub fn Logbook.per_minute(self, line: Line, before: Size) -> Int? {
  require before <= @finished.size
  claim (result is none) == (before == 0)

  // It's the nearest whole number, and a half goes up.
  claim if result is some(figure) {
    seconds = min(before * 10, 60)
    count = @finished[before - min(before, 6)..before].sum(span => span.count(line))
    (figure * 2 - 1) * seconds <= count * 120 < (figure * 2 + 1) * seconds
  }

  spans = @finished[max(before - averaged_spans, 0)..before]
  if spans.is_empty() { return none }
  (spans.sum(span => span.count(line)) * averaged_spans * 2 + spans.size) / (spans.size * 2)
}

// The number of the oldest span that's on the chart.
pub fn Logbook.first_charted(self) -> Size { max(@finished.size - charted_spans, 0) }

// The span that's going on comes after the finished ones.
pub fn Logbook.span(self, number: Size) -> read Span {
  require number <= @finished.size

  if number < @finished.size { @finished[number] } else { @current }
}

// The numbers of the spans that have a mark on the chart, with the oldest first.
pub fn Logbook.marks(self) -> List<Size> {
  var marked = List<Size>()
  for number in @first_charted()..=@finished.size {
    if @span(number).changes.size > 0 { marked.push(number) }
  }

  marked
}

// The mark that the figures are compared with: the one that was `picked` while it's on the chart,
// or else the newest.
pub fn Logbook.compared_mark(self, picked: Size?) -> Size? {
  marked = @marks()
  if picked is some(number) and marked.has(number) { number } else { marked.last() }
}
