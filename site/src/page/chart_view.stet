// The drawing of the logbook's chart, and its key.
import ./chart { Chart, bottom, height, left, right, top, width }
import ./findings { Mark, name_of, start_of }
import ./ink { ink_of }
import ./session

pub view ChartView(plot: Chart, marks: List<Mark>, compared: Size?) {
  // A flag is too small for a finger, so a tap anywhere picks the nearest. The keyboard has the
  // list of marks.
  fn pick_near(x: F64) {
    mark = marks.min_by(one => (plot.middle_x(one.span) - x).abs()) else return
    session.order(:pick_mark(mark.span))
  }

  <div role="presentation" on.click={pick_near(event.x * width / event.width)}>
    <svg
      class="chart"
      viewBox="0 0 {width} {height}"
      role="img"
      aria-label="A chart of the shrimp that were eaten, or got away, in each ten seconds"
    >
      <Axes plot={plot}/>
      for mark in marks {
        <path
          class="flag"
          class.compared={mark.span == compared}
          d="M {plot.middle_x(mark.span)} {bottom} V 1 l 7 4 l -7 4"
          data-tip={mark.story}
        />
      }
      for series in plot.series {
        if series.line is :ate(eater) {
          <polyline class={ink_of(eater)} points={plot.points(series)}/>
        } else {
          <polyline class="ink-shrimp" points={plot.points(series)}/>
        }
      }
    </svg>
  </div>
  <ul class="key" aria-label="Key">
    for series in plot.series {
      if series.line is :ate(eater) {
        <li class={ink_of(eater)}>"{name_of(eater)} ate"</li>
      } else {
        <li class="ink-shrimp">"Got away"</li>
      }
    }
  </ul>
}

view Axes(plot: Chart) {
  <g class="counts">
    for count in [0, plot.ceiling / 2, plot.ceiling] {
      <line x1={left} x2={right} y1={plot.y_of(count)} y2={plot.y_of(count)}/>
      <text x={left - 3} y={plot.y_of(count) + 3}>{count.with_commas()}</text>
    }
  </g>
  <g class="times">
    for span in plot.ticks() {
      <line x1={plot.start_x(span)} x2={plot.start_x(span)} y1={bottom} y2={bottom + 3}/>
      <text x={plot.start_x(span)} y={bottom + 13}>{start_of(span)}</text>
    }
  </g>
  <text class="axis" transform="rotate(-90)" x={-(top + bottom) / 2} y="9">"Shrimp per 10 s"</text>
  <text class="axis" x={(left + right) / 2} y={height - 3}>"Reef time (minutes:seconds)"</text>
}
