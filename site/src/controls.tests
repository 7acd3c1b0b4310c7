// The keyboard, the mouse's other buttons, and the window's size.
import test_tabs { BrowserTab, css, wait }
import ./viewer { open_reef }

with test_tabs

// Nothing moves on it until the viewer does something.
fn paused_reef() -> BrowserTab {
  tab = open_reef(800, 600)
  tab.set_frame_rate(12)
  tab.press("p")
  wait(300ms)
  tab
}

// ## The keyboard

test "the arrows still roam after a tool has been picked" {
  set_time_limit(16m)
  tab = paused_reef()
  tab.click("Shrimp")
  expect not tab.is_visible("Follow")
  tab.press("left")
  expect tab.is_visible("Follow")
}

// The octopus's name is drawn at a fixed place on a paused reef.
fn landmark(tab: BrowserTab) -> (F64, F64) {
  wait(100ms)
  box = tab.bounding_box(css(".tags .ink-octopus"))
  (box.x, box.y)
}

test "each of the camera's keys moves it, whichever control has the focus" {
  set_time_limit(16m)
  tab = paused_reef()
  tab.press("up")

  // That's enough presses of Tab to go round all the controls.
  for _ in 0..=tab.count(css("button, [tabindex]")) {
    for key in ["left", "right", "up", "down", "+", "-"] {
      before = landmark(tab)
      tab.press(key)
      expect landmark(tab) != before
    }

    tab.press("tab")
  }

  tab.focus("Pause")
  tab.press("0")
  expect tab.attribute("Whole reef", "aria-pressed") == "true"
}

test "shrimp can be hidden with only a keyboard" {
  set_time_limit(16m)
  tab = paused_reef()
  before = hiding(tab)
  tab.press("2")
  tab.press("t")
  expect hiding(tab) == before + 12
}

fn hiding(tab: BrowserTab) -> Int {
  wait(300ms)
  tab.texts(css(".fates dd"))[0].replace(",", "").to_int() else panic("it isn't a number")
}
