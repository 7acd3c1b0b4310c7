// The views of the logbook.
import icons { Icon }
import extra/data_table
import ../life/species { Species }
import ./chart_view { ChartView }
import ./findings { Figure, Findings, Mark, Row, period_before, start_of }
import ./ink { ink_of }
import ./session

pub view LogbookPanel(findings: Findings) {
  <aside class="panel logbook" aria-label="The reef's logbook">
    <header>
      <h2>"Logbook"</h2>
      <button
        class="ghost icon"
        aria-label="Shut the logbook"
        on.click={session.order(:toggle_logbook)}
      >
        <Icon name={icons.x}/>
      </button>
    </header>
    <div class="pages">
      <ChartView plot={findings.chart} marks={findings.marks} compared={findings.compared}/>
      <Marks marks={findings.marks} compared={findings.compared}/>
      <p class="period">
        <b>"Per minute"</b>
        if findings.period is some(period) {
          ", over {period}"
        } else {
          ", once ten seconds have passed"
        }
      </p>
      <Figures rows={findings.rows}/>
      <p class="got-away ink-shrimp">
        <b>"Shrimp that got away"</b>" "<Rate figure={findings.got_away}/>
      </p>
      <div class="footnote">
        if findings.compared is some(span) {
          <p class="period before">
            "“was” is from before the mark, {period_before(span).map(period => "over {period}") else "when no span had finished"}"
          </p>
        }
      </div>
    </div>
  </aside>
}

view Marks(marks: List<Mark>, compared: Size?) {
  <div class="marks" role="group" aria-label="Marks to compare with" tabindex="-1">
    if marks.is_empty() {
      <p>"Change the reef to leave a mark, and compare before with after."</p>
    }
    for mark in marks {
      <button
        class="plain"
        aria-pressed={mark.span == compared}
        on.click={session.order(:pick_mark(mark.span))}
      >
        <Icon name={icons.flag}/><b>{start_of(mark.span)}</b>" "<span>{mark.story}</span>
      </button>
    }
  </div>
}

view Figures(rows: List<Row>) {
  live columns = [
    data_table.column("name", "Animal", sortable: false),
    data_table.column("on_reef", "On reef", sortable: false, numeric: true),
    data_table.column("in_bucket", "In bucket", sortable: false, numeric: true),
    data_table.column("ate", "Ate", sortable: false, numeric: true, has_data: false),
    data_table.column("led", "Led", sortable: false, numeric: true, has_data: false),
    data_table.column("helped", "Helped", sortable: false, numeric: true, has_data: false),
    data_table.column("punched", "Punched", sortable: false, numeric: true, has_data: false),
    data_table.actions_column("Bucket"),
  ]
  live table = data_table.table(rows, row => row.name, @columns)

  <data_table.Table table={@table} label="Figures" cards={false} class="figures">
    view cell(row, field) {
      match field {
        "name" => <b class={ink_of(row.species)}>{row.name}</b>
        "on_reef" => "{row.on_reef?.with_commas() else ""}"
        "in_bucket" => "{row.in_bucket?.with_commas() else ""}"
        "ate" => <Rate figure={row.ate}/>
        "led" => <Rate figure={row.led}/>
        "helped" => if row.helped is some(figure) { <Rate figure={figure}/> }
        "punched" => if row.punched is some(figure) { <Rate figure={figure}/> }
        else => if row.species is some(species) { <BucketButtons row={row} species={species}/> }
      }
    }
  </data_table.Table>
}

// A button with nothing to do is only dimmed, so that it keeps the keyboard's focus.
view BucketButtons(row: Row, species: Species) {
  <button
    aria-label="Take all out: {row.name}"
    class.idle={row.on_reef == 0}
    on.click={session.order(:take_out(species))}
  >
    "Take all out"
  </button>
  <button
    aria-label="Put back: {row.name}"
    class.idle={row.in_bucket == 0}
    on.click={session.order(:put_back(species))}
  >
    "Put back"
  </button>
}

view Rate(figure: Figure) {
  <span class="now">{figure.now}</span>
  if figure.before is some(before) { " "<span class="before">"was {before}"</span> }
}
