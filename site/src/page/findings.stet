// What the page says from the logbook. It's worked out here, so that the views only have to show
// it.
import fields
import ../life/logbook { Line, Logbook, averaged_spans, span_seconds }
import ../life/species { Species }
import ../life/world { World }

// A figure as it's written.
pub data Figure { now: Text }

// The octopuses' row has no `species`, and only two figures.
pub data Row {
  name: Text,
  species: Species? = none,
  on_reef: Int? = none,
  in_bucket: Int? = none,
  ate: Figure,
  led: Figure,
  helped: Figure? = none,
  punched: Figure? = none,
}

pub Row is fields.Fields

// `period` is the stretch of reef time that the figures are for.
pub data Findings { rows: List<Row>, got_away: Figure, period: Text? }

pub fn Findings.of(world: World) -> Findings {
  book = world.logbook
  octopuses = Row {
    name: name_of(none),
    ate: figure(book, :ate(none)),
    led: figure(book, :led(none)),
  }

  Findings {
    rows: [octopuses] + Species.all.map(species => row_for(species, world)),
    got_away: figure(book, :got_away),
    period: period_before(book.finished.size),
  }
}

fn row_for(species: Species, world: World) -> Row {
  book = world.logbook
  in_bucket = world.bucket.count(stray => stray.fish.species == species)
  Row {
    name: name_of(species),
    species,
    on_reef: book.species.count(other => other == species) - in_bucket,
    in_bucket,
    ate: figure(book, :ate(species)),
    led: figure(book, :led(species)),
    helped: figure(book, :helped(species)),
    punched: figure(book, :punched(species)),
  }
}

table name_of(species: Species?) -> Str {
  none            => "Octopuses"
  some(:goatfish) => "Goatfish"
  some(:wrasse)   => "Wrasses"
  some(:grouper)  => "Groupers"
  some(:sergeant) => "Sergeants"
}

fn figure(book: Logbook, line: Line) -> Figure {
  Figure { now: written(book.per_minute(line, book.finished.size)) }
}

fn written(count: Int?) -> Text { count?.with_commas() else "–" }

// The reef's time as this span begins.
pub fn start_of(span: Size) -> Text {
  seconds = span * span_seconds
  "{seconds / 60}:{(seconds % 60).zero_pad(2)}"
}

fn period_before(span: Size) -> Text? {
  if span == 0 { return none }
  "{start_of(max(span - averaged_spans, 0))}–{start_of(span)}"
}
