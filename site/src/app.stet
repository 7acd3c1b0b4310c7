// The page: the reef fills the window, and the controls float over it.
import browser
import shading { vec2 }
import extra/gestures
import widgets/toasts
import widgets/tooltips
import ./page/commands
import ./page/field_guide { FieldGuide }
import ./page/lens
import ./page/logbook_panel { LogbookPanel }
import ./page/masthead { Masthead }
import ./page/party_panel { PartyPanel }
import ./page/reading
import ./page/session
import ./page/tags_view { Tags }
import ./page/tool_use
import ./page/toolbar { Toolbar }
import ./page/watching

view Page() {
  var shows_guide = false

  <main class="dark" on.keydown={commands.press(event)}>
    <Lagoon/>
    if session.lacks_gpu {
      <p class="panel no-gpu" role="alert">"This reef needs a browser that has WebGPU."</p>
    } else {
      <Tags/>
      if session.census is some(census) {
        <Masthead census={census} on.help={@shows_guide = true}/>
      }
      if reading.findings is some(findings) { <LogbookPanel findings={findings}/> }
      if watching.party_report is some(report) { <PartyPanel report={report}/> }
      <Toolbar/>
    }

    if @shows_guide { <FieldGuide on.close={@shows_guide = false}/> }
    <tooltips.Tooltips/>
    <toasts.ToastList/>
  </main>
}

view Lagoon() {
  var pointers = gestures.Pointers.new()

  <canvas
    role="img"
    aria-label="A coral reef from above, where octopuses hunt shrimp with parties of fish."
    on.mount={session.show_on(element)}
    on.pointerdown={if event.button == 0 { @pointers.press(event) }}
    on.pointermove={
      tool_use.aim_at(if event.touch { none } else { vec2(F32(event.x), F32(event.y)) })
      if @pointers.move(event) is some(motion) { lens.move(motion) }
    }
    on.pointerleave={tool_use.aim_at(none)}
    on.pointerup={if @pointers.lift(event) { session.tap(event.x, event.y) }}
    on.pointercancel={@pointers.cancel(event)}
    on.wheel.prevent={lens.move(gestures.wheel(event, always_zooms: true))}
  ></canvas>
}
