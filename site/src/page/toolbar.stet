// The bar along the bottom, where the viewer picks a tool and sets the pace.
import icons { Icon }
import ./lens
import ./reading
import ./session
import ./tools { Tool }

pub view Toolbar() {
  <footer class="toolbar">
    <p class="hint" role="status">{session.tool.hint}</p>
    <div class="panel">
      <div class="tools" role="group" aria-label="Tools">
        for tool in Tool.all { <ToolButton tool={tool}/> }
      </div>
      <div class="tools ink-watch" role="group" aria-label="View">
        <button
          class="ghost"
          aria-pressed={reading.findings is not none}
          on.click={session.order(:toggle_logbook)}
        >
          <Icon name={icons.chart_line}/><span>"Logbook"</span>
        </button>
        <button class="ghost" aria-pressed={lens.is_overview} on.click={lens.toggle_overview()}>
          <Icon name={icons.map}/><span>"Whole reef"</span>
        </button>
        <button
          class="ghost"
          aria-pressed={session.pace is :paused}
          on.click={session.toggle_pace(:paused)}
        >
          <Icon name={icons.pause}/><span>"Pause"</span>
        </button>
        <button
          class="ghost"
          aria-pressed={session.pace is :fast}
          on.click={session.toggle_pace(:fast)}
        >
          <Icon name={icons.fast_forward}/><span>"Faster"</span>
        </button>
      </div>
    </div>
  </footer>
}

view ToolButton(tool: Tool) {
  <button
    class="ghost ink-{tool.name}"
    aria-pressed={session.tool == tool}
    on.click={session.pick(tool)}
  >
    <Icon name={tool.icon}/><span>{tool.label}</span>
  </button>
}
