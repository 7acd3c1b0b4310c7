// The bar along the bottom, where the viewer picks a tool and sets the pace.
import icons { Icon }
import ./session
import ./tools { Tool }

pub view Toolbar() {
  <footer class="toolbar">
    <p class="hint" role="status">{session.tool.hint}</p>
    <div class="panel">
      <div class="tools" role="group" aria-label="Tools">
        for tool in Tool.all {
          <button
            class="ghost ink-{tool.name}"
            aria-pressed={session.tool == tool}
            on.click={session.pick(tool)}
          >
            <Icon
              name={match tool {
                :watch => icons.eye
                :shrimp => icons.shrimp
                else => icons.fish
              }}
            />
            <span>{tool.label}</span>
          </button>
        }
      </div>
    </div>
  </footer>
}
