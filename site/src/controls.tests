// The keyboard and the mouse.
import test_tabs { BrowserTab, css, wait }
import ./browsing { paused_reef, press_at, press_button, press_keys, shrimp_counts }
import ./page/tools { Tool }

with test_tabs

// ## The keyboard

test "the arrows still roam after a tool has been picked" {
  set_time_limit(16m)
  tab = paused_reef(800, 600)
  tab.click("Shrimp")
  expect not tab.is_visible("Follow")
  tab.press("left")
  expect tab.is_visible("Follow")
}

// The octopus's name is drawn at a fixed place on a paused reef.
fn landmark(tab: BrowserTab) -> (F64, F64) {
  wait(100ms)
  box = tab.bounding_box(css(".tags .ink-octopus"))
  (box.x, box.y)
}

test "each of the camera's keys moves it, whichever control has the focus" {
  set_time_limit(16m)
  tab = paused_reef(800, 600)
  tab.press("up")

  // That's enough presses of Tab to go round all the controls.
  for _ in 0..=tab.count(css("button, [tabindex]")) {
    for key in ["left", "right", "up", "down", "+", "-"] {
      before = landmark(tab)
      tab.press(key)
      expect landmark(tab) != before
    }

    tab.press("tab")
  }

  tab.focus("Pause")
  tab.press("0")
  expect tab.attribute("Whole reef", "aria-pressed") == "true"
}

test "shrimp can be hidden with only a keyboard" {
  set_time_limit(16m)
  tab = paused_reef(800, 600)
  before = shrimp_counts(tab).hiding
  press_keys(tab, ["2", "t"])
  expect shrimp_counts(tab).hiding == before + 12
}

// Returns what the page says once a tool has been used, somewhere away from the first party.
fn after_using(tool: Tool, with_pointer: Bool) -> Text {
  tab = paused_reef(800, 600)
  for _ in 0..12 { tab.press("left") }
  tab.press("{Int(tool) + 1}")
  wait(300ms)
  before = tab.screen()
  if with_pointer { press_at(tab, css("canvas"), 400, 300) } else { tab.press("t") }

  wait(300ms)
  after = tab.screen()
  tab.close()
  expect after != before
  after
}

test "with each tool, the keyboard does just what a tap in the middle of the window does" {
  set_time_limit(16m)
  tool = each(Tool.all)
  expect after_using(tool, false) == after_using(tool, true)
}

test "a key that's held down acts once, unless it moves the camera" {
  set_time_limit(16m)
  tab = paused_reef(800, 600)
  before = shrimp_counts(tab).hiding
  tab.press("2")
  for key in ["t", "w"] {
    tab.key_down(key)
    tab.key_repeat(key)
    tab.key_up(key)
  }

  wait(300ms)
  expect tab.attribute("Whole reef", "aria-pressed") == "true"
  expect shrimp_counts(tab).hiding == before + 12

  // An arrow lets go of the party, so that the camera moves only for the key.
  tab.press("left")
  tab.key_down("+")
  zoomed = landmark(tab)
  tab.key_repeat("+")
  expect landmark(tab) != zoomed
}

// ## The mouse

test "a right click doesn't use the tool, and a left click after it does" {
  set_time_limit(16m)
  tab = paused_reef(800, 600)
  before = shrimp_counts(tab).hiding
  tab.press("2")
  tab.right_click(css("canvas"))
  wait(300ms)
  expect shrimp_counts(tab).hiding == before
  press_button(tab, css("canvas"))
  expect shrimp_counts(tab).hiding == before + 12
}
