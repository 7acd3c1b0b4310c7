// What the page says from the logbook. It's worked out here, so that the views only have to show
// it.
import fields
import ../life/logbook { Change, Line, Logbook, averaged_spans, span_seconds }
import ../life/species { Species }
import ../life/world { World }
import ./chart { Chart }

// A figure as it's written. It has nothing from `before` unless there's a mark.
pub data Figure { now: Text, before: Text? }

// The octopuses' row has no `species`, and only two figures.
pub data Row {
  name: Text,
  species: Species? = none,
  on_reef: Int? = none,
  in_bucket: Int? = none,
  ate: Figure,
  led: Figure,
  helped: Figure? = none,
  punched: Figure? = none,
}

pub Row is fields.Fields

// `story` says what the viewer did in that span.
pub data Mark { key span: Size, story: Text }

// `period` is the stretch of reef time that the figures are for. The newest of the `marks` comes
// first.
pub data Findings {
  chart: Chart,
  rows: List<Row>,
  got_away: Figure,
  period: Text?,
  marks: List<Mark>,
  compared: Size?,
}

pub fn Findings.of(world: World, picked: Size?) -> Findings {
  book = world.logbook
  compared = book.compared_mark(picked)
  octopuses = Row {
    name: name_of(none),
    ate: figure(book, :ate(none), compared),
    led: figure(book, :led(none), compared),
  }

  Findings {
    chart: Chart.of(book),
    rows: [octopuses] + Species.all.map(species => row_for(species, world, compared)),
    got_away: figure(book, :got_away, compared),
    period: period_before(book.finished.size),
    marks: book.marks()
      .reversed()
      .map(span => Mark { span, story: story_of(book.span(span).changes) }),
    compared,
  }
}

fn row_for(species: Species, world: World, mark: Size?) -> Row {
  book = world.logbook
  in_bucket = world.bucket.count(stray => stray.fish.species == species)
  Row {
    name: name_of(species),
    species,
    on_reef: book.species.count(other => other == species) - in_bucket,
    in_bucket,
    ate: figure(book, :ate(species), mark),
    led: figure(book, :led(species), mark),
    helped: figure(book, :helped(species), mark),
    punched: figure(book, :punched(species), mark),
  }
}

pub table name_of(species: Species?) -> Str {
  none            => "Octopuses"
  some(:goatfish) => "Goatfish"
  some(:wrasse)   => "Wrasses"
  some(:grouper)  => "Groupers"
  some(:sergeant) => "Sergeants"
}

fn figure(book: Logbook, line: Line, mark: Size?) -> Figure {
  Figure {
    now: written(book.per_minute(line, book.finished.size)),
    before: mark.map(span => written(book.per_minute(line, span))),
  }
}

fn written(count: Int?) -> Text { count?.with_commas() else "–" }

// The reef's time as this span begins.
pub fn start_of(span: Size) -> Text {
  seconds = span * span_seconds
  "{seconds / 60}:{(seconds % 60).zero_pad(2)}"
}

pub fn period_before(span: Size) -> Text? {
  if span == 0 { return none }
  "{start_of(max(span - averaged_spans, 0))}–{start_of(span)}"
}

fn story_of(changes: Map<Change, Size>) -> Text {
  changes
    .map((change, count) => match change {
      :hid_shrimp => "Hid {count.with_commas()} shrimp."
      :scooped_shrimp => "Scooped up {count.with_commas()} shrimp."
      :added(species) => "Added {so_many(count, species)}."
      :netted(species) => "Netted {so_many(count, species)}."
      :put_back(species) => "Put back {so_many(count, species)}."
    })
    .join(" ")
}

fn so_many(count: Int, species: Species) -> Text {
  count.with_noun(species.name, name_of(species).lower_ascii())
}
