// The keyboard's shortcuts.
import browser
import widgets/shortcuts { Command }
import ./lens
import ./session
import ./tools { Tool }

pub type Action = pick(Tool) | tap_middle | pause | hurry | overview | next_party | logbook

pub live all: List<Command<Action>> = Tool.all.map(tool => Command {
  id: Action.pick(tool),
  label: tool.label,
  keys: "{Int(tool) + 1}",
})
  + [
    Command { id: Action.tap_middle, label: "Tap the middle", keys: "t" },
    Command { id: Action.pause, label: "Pause", keys: "p" },
    Command { id: Action.hurry, label: "Faster", keys: "f" },
    Command { id: Action.overview, label: "Whole reef", keys: "w" },
    Command { id: Action.next_party, label: "Next party", keys: "n" },
    Command { id: Action.logbook, label: "Logbook", keys: "l" },
  ]

var listener = shortcuts.Listener()

// The arrows, plus and minus aren't commands, and move the camera. Only they repeat when held.
pub fn press(event: KeyEvent) {
  if @listener.press(event, @all) is some(chosen) {
    if not event.repeat { run(chosen) }
  } else {
    lens.press_key(event)
  }
}

fn run(chosen: Action) {
  match chosen {
    :pick(tool) => session.pick(tool)
    :tap_middle => session.tap_middle()
    :pause => session.toggle_pace(:paused)
    :hurry => session.toggle_pace(:fast)
    :overview => lens.toggle_overview()
    :next_party => session.order(:next_party)
    :logbook => session.order(:toggle_logbook)
  }
}
